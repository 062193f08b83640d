// What a phrase says about each event, before any years are worked out. finder/ finds it.

import ./dates { Certainty, Topic }
import ./grammar { Draft }
import ./lists
import ./tokens { Token }
import ./vocabulary { Marks, Word }

// An event's date is either written out, or only said to be later, as in "with later additions".
pub type When = written(List<Draft>) | later

// What a statement's date is tied to.
pub type Tie =
  | event        // It has an event of its own.
  | alternative  // It's offered in place of the last date, as in "1750 (Paris) or 1760".
  | side         // It begins a side, as Qing does in "Ming, 15th century, or Qing, 19th century".
  | addition     // It adds to the last date, as in "1750 (Paris) and 1760" or "Ming (1400-1450)".
  | nothing

// What a phrase says about one event.
pub data Statement {
  topic: Topic,
  when: When,
  // The event in the brackets of "1750 and 1850 (restored)", which only the last date and its
  // alternatives get.
  last_topic: Topic? = none,
  tie: Tie = :event,
  // Whether its first date and the date before it are written as a pair is.
  is_linked: Bool = false,
  // The marks that stood apart from the date.
  marks: Marks = Marks {},
  // The positions of the tokens that say all this.
  tokens: List<Size> = [],
  is_spoiled: Bool = false,
  // The marks from other clauses, until it's known whether this is spoiled.
  aside: Waiting = Waiting {},
}

// Whether a statement uses no word that's unknown, and has every mark that it uses.
pub spec fn Statement.is_faithful_to(self, all: [Token]) -> Bool {
  (if @when is :written(drafts) { grammar.are_faithful(drafts, all) })
    and @aside.is_faithful_to(all)
    and every at in @tokens {
      tokens.word_at(all, at) is not :unknown and @keeps(tokens.word_at(all, at))
    }
}

pub spec fn Statement.keeps(self, word: Word) -> Bool {
  @marks.keeps(word)
    or (@when is :written(drafts) and drafts.last() is some(last) and last.marks.keeps(word))
}

pub spec fn Statement.has_drafts(self) -> Bool {
  if @when is :written(drafts) { drafts.size > 0 }
}

// Whether it has just one date, and any alternatives to that.
pub fn Statement.is_one_date(self) -> Bool {
  @when is :written(drafts) and lists.is_one_date(drafts)
}

// The position of its first date, if that's written out.
pub fn Statement.start(self) -> Size? {
  if @when is :written(drafts) { drafts.first()?.start } else { none }
}

// The position after its last date, if that's written out.
pub fn Statement.end(self) -> Size? {
  if @when is :written(drafts) { drafts.last()?.end } else { none }
}

// The most doubt that's been put on any of its dates so far.
pub fn Statement.certainty(self) -> Certainty {
  var marks = @marks
  marks.add(@aside.marks)
  if @when is :written(drafts) and drafts.last() is some(last) { marks.add(last.marks) }
  marks.certainty
}

// What only a reading of the whole phrase can tell.
pub data Hints {
  // The position after a date that doesn't get the event in the brackets there.
  described: Size? = none,
  // The positions of commas that end a date, even if the next one is like it, in order.
  partings: List<Size> = [],
  // Where the object's date starts and ends, if it comes among another event's.
  making: (Size, Size)? = none,
  // The positions of the links that part two sides, in order. Each is a parting too.
  sides: List<Size> = [],
  // Whether each date with no event of its own is to be tried as the object's.
  assumes_making: Bool = false,
}

pub fn Hints.add_partings(edit self, commas: [Size]) {
  @partings.extend(commas)
  @partings.sort()
}

pub fn Hints.add_sides(edit self, links: [Size]) {
  @sides.extend(links)
  @add_partings(links)
}

// Words that are waiting to learn which date they belong to. They may trail it if one of them
// usually does, as "uncertain" does.
pub data Waiting { marks: Marks = Marks {}, tokens: List<Size> = [], may_trail: Bool = false }

pub spec fn Waiting.is_faithful_to(self, all: [Token]) -> Bool {
  every at in @tokens {
    tokens.word_at(all, at) is not :unknown and @marks.keeps(tokens.word_at(all, at))
  }
}

pub fn Waiting.take_over(edit self, edit other: Waiting) {
  @marks.add(other.marks)
  @tokens.extend(other.tokens)
  if other.may_trail { @may_trail = true }
  other = Waiting {}
}

pub fn Waiting.give_to(edit self, edit statement: Statement) {
  statement.marks.add(@marks)
  statement.tokens.extend(@tokens)
  self = Waiting {}
}

// Returns the positions from `start` to `end`, but for the "slightly" of "or slightly later".
pub fn known_words(all: [Token], start: Size, end: Size) -> List<Size> {
  claim every at in result {
    start <= at < end and tokens.word_at(all, at) is not :unknown
  }

  var known = List<Size>()
  for at in start..end {
    if tokens.word_at(all, at) is not :unknown { known.push(at) }
  }

  known
}
