// Carries each mark that stands apart, such as "probably" or "?", to the statement that it's about.
// An "or" that no date took in casts doubt too.

import ../dates { Certainty }
import ../statements { Statement, Waiting }
import ../tokens { Token }
import ../vocabulary { Marks }
import ./found { Found }

// Whether an "or" outside any date makes the next date just one of the possibilities.
type Choice = absent | in_clause | in_sentence

pub type Doubts {
  // The marks in this clause that no date has taken yet.
  loose: Waiting = Waiting {},
  // The same, from clauses that have ended.
  stray: Waiting = Waiting {},
  // The position of the statement that the last one says again, as in "Edo period (1700-1750)".
  restated: Size? = none,
  choice: Choice = :absent,
}

pub fn Doubts.new() -> Doubts { Doubts {} }

pub spec fn Doubts.is_faithful_to(self, all: [Token]) -> Bool {
  @loose.is_faithful_to(all) and @stray.is_faithful_to(all)
}

pub spec fn Doubts.points_into(self, found: Found) -> Bool {
  if @restated is some(at) { at < found.statements.size }
}

pub fn Doubts.add_mark(edit self, all: [Token], at: Size) {
  word = tokens.word_at(all, at)
  :mark(marks) | :trailing_mark(marks) = word else return
  @loose.marks.add(marks)
  @loose.tokens.push(at)
  if word is :trailing_mark(_) { @loose.may_trail = true }
}

// Reads the "or" or slash at `at`, which is in no date.
pub fn Doubts.add_choice(edit self, edit found: Found, all: [Token], at: Size) {
  proved require @points_into(found)

  follows_date = found.end_of_date == at
    or (tokens.word_at(all, at - 1).is_punctuation() and found.end_of_date == at - 1)
  if follows_date or found.clause_has_date {
    if edit found.statements.last() is some(last) { last.marks.add(vocabulary.possibly) }
    @doubt_restated(edit found, :possible)
  }

  @choice = if follows_date { :in_sentence } else { :in_clause }
}

// Gives a written date the marks that were waiting for one. It shares the doubt of any statement
// that it restates.
pub fn Doubts.give_to_date(edit self, edit statement: Statement, found: Found, restated: Size?) {
  proved require if restated is some(at) { at < found.statements.size }

  if restated is some(at) {
    statement.marks.add(Marks { certainty: found.statements[at].certainty() })
  }

  @loose.give_to(edit statement)
  statement.aside.take_over(edit @stray)
  @give_choice_to(edit statement)
  @restated = restated
}

// An event that's only "later" has gathered its own marks already.
pub fn Doubts.give_to_later(edit self, edit statement: Statement) {
  @give_choice_to(edit statement)
  @restated = none
}

fn Doubts.give_choice_to(edit self, edit statement: Statement) {
  if @choice != :absent { statement.marks.add(vocabulary.possibly) }
  @choice = :absent
}

// Leaves this clause's marks with an event, to wait for its date.
pub fn Doubts.hand_over(edit self, edit waiting: Waiting) { waiting.take_over(edit @loose) }

pub fn Doubts.take_back(edit self, edit waiting: Waiting) { @stray.take_over(edit waiting) }

// Whether a mark from an earlier clause is one that usually follows its date.
pub fn Doubts.has_trailing_mark(self) -> Bool { @stray.may_trail }

// A mark with no date after it in its clause goes to the last statement, if that's what the clause
// is about, as in "1850 probably". Otherwise it strays.
pub fn Doubts.end_clause(edit self, edit found: Found, is_about_last: Bool) {
  if is_about_last and edit found.statements.last() is some(last) { @loose.give_to(edit last) }
  @stray.take_over(edit @loose)
  if @choice == :in_clause { @choice = :absent }
}

pub fn Doubts.end_sentence(edit self, edit found: Found) {
  proved require @points_into(found)

  @look_back(edit found)
  @choice = :absent
}

// Gives the marks that have strayed to the last statement, as in "1850, probably".
pub fn Doubts.look_back(edit self, edit found: Found) {
  proved require @points_into(found)
  claim @points_into(found) and every all: [Token] {
    if (old self).is_faithful_to(all) and (old found).is_faithful_to(all) {
      @is_faithful_to(all) and found.is_faithful_to(all)
    }
  }

  @doubt_restated(edit found, @stray.marks.certainty)
  if edit found.statements.last() is some(last) { last.aside.take_over(edit @stray) }
}

fn Doubts.doubt_restated(self, edit found: Found, certainty: Certainty) {
  proved require @points_into(found)

  if @restated is some(at) { found.statements[at].marks.add(Marks { certainty }) }
}

// Returns the statements that aren't spoiled. Doubt from another clause passes over a spoiled one
// to the nearest of them, as in "1750, Tudor style, date uncertain". "About" doesn't, since it may
// be said of a size.
pub fn pass_over_spoiled(take said: List<Statement>, all: [Token]) -> List<Statement> {
  proved require every statement in said { statement.is_faithful_to(all) }
  claim every statement in result { statement.is_faithful_to(all) }

  var kept = List<Statement>(), passed = Waiting {}
  for statement in take said {
    invariant passed.is_faithful_to(all)

    var aside = copy statement.aside
    if not statement.is_spoiled or aside.marks.certainty != :certain {
      passed.take_over(edit aside)
    }

    if not statement.is_spoiled { kept.push(Statement { ..statement, aside: Waiting {} }) }
    if edit kept.last() is some(last) { passed.give_to(edit last) }
  }

  kept
}
