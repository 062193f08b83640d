// Gives a date the open end that other words or brackets part from it, as in "1850 (Paris) or
// later". The grammar only reads one that stands beside its date.

import ../statements { Statement }
import ../tokens { Token }
import ../vocabulary { Direction, Marks }
import ./anchors { Anchor }
import ./found { Found }

// Returns the position of the statement that the open end from `start` to `end` is said of. In
// "1850, frame contemporary or later", it's said of something else.
pub fn find_date(found: Found, anchor: Anchor, all: [Token], start: Size, end: Size) -> Size? {
  if not found.sentence_has_date or anchor.has_code { return none }
  if not found.clause_has_date and not tokens.word_at(all, start - 1).is_punctuation() {
    return none
  }

  next = tokens.word_at(all, end)
  if next.ends_clause() or next is :trailing_mark(_) { anchor.statement } else { none }
}

// Opens that statement's last date, unless it has a limit already. Returns whether it did.
pub fn open_outer(edit statement: Statement, direction: Direction, marks: Marks) -> Bool {
  :written(drafts) = edit statement.when else return false
  edit last = drafts.last() else return false
  if last.opener is not none or last.open_end is not none { return false }
  last.open_end = direction
  statement.marks.add(marks)
  true
}

// Opens the last date of a statement in the brackets after it. One that's limited the other way
// ends up refused.
pub fn open_inner(edit statement: Statement, direction: Direction, marks: Marks) {
  statement.marks.add(marks)
  :written(drafts) = edit statement.when else return
  if edit drafts.get(drafts.size - 2) is some(start) and start.opener == :between {
    start.opener = none
  }

  edit last = drafts.last() else return
  is_open = last.joint != :to and last.opener == if direction == :later { :after } else { :before }
  if last.open_end is some(other) {
    if other != direction { statement.is_spoiled = true }
  } else if not is_open {
    last.open_end = direction
  }
}
