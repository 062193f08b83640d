// Finds the dates in a phrase, and decides which of them each stray mark of doubt belongs to.

import ./grammar { Draft }
import ./tokens { Token }
import ./vocabulary { Marks }

// What a phrase says about one date. `tokens` has the positions of the tokens that say it.
pub data Statement { drafts: List<Draft>, tokens: List<Size> }

pub fn find(all: [Token]) -> List<Statement> {
  var finder = Finder {}, at = 0
  while at < all.size {
    word = all[at].word
    if word is :mark(marks) | :trailing_mark(marks) {
      finder.loose.add(marks, at)
      at += 1
    } else if grammar.read_drafts(all, at) is some((drafts, end)) {
      finder.add_statement(drafts, at, end)
      at = end
    } else {
      if word is :stop {
        finder.end_sentence()
      } else if word.is_punctuation() {
        finder.end_clause()
      }

      at += 1
    }
  }

  finder.end_sentence()
  finder.found
}

// Words that are waiting to learn which date they belong to.
type Waiting { marks: Marks = Marks {}, tokens: List<Size> = [] }

fn Waiting.add(edit self, marks: Marks, at: Size) {
  @marks.add(marks)
  @tokens.push(at)
}

fn Waiting.give_to(edit self, edit statement: Statement) {
  statement.drafts[0].marks.add(@marks)
  statement.tokens.extend(@tokens)
  self = Waiting {}
}

type Finder {
  found: List<Statement> = [],
  // The marks that no date has taken yet.
  loose: Waiting = Waiting {},
  sentence_has_date: Bool = false,
}

fn Finder.add_statement(edit self, take drafts: List<Draft>, start: Size, end: Size) {
  var statement = Statement { drafts, tokens: List.filled_by(end - start, i => start + i) }
  @loose.give_to(edit statement)
  @found.push(statement)
  @sentence_has_date = true
}

// A mark with no date after it in its clause looks back, as in "1850, probably".
fn Finder.end_clause(edit self) {
  if @sentence_has_date { @look_back() }
}

fn Finder.end_sentence(edit self) {
  @look_back()
  @sentence_has_date = false
}

fn Finder.look_back(edit self) {
  if edit @found.last() is some(statement) { @loose.give_to(edit statement) }
}
