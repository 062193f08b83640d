// Follows the brackets that are open, and the dates in them.

import ../dates { Topic }
import ../statements { Statement }
import ../tokens { Token }
import ../vocabulary { Direction, Marks }
import ./anchors { Anchor }
import ./found { Found }
import ./open_ends

// Where a bracket opened, and what to go back to when it closes.
pub data Bracket { at: Size, topic: Topic, anchor: Anchor? }

pub type Brackets {
  unclosed: List<Bracket> = [],
  // The positions of the statements in brackets that name no event, until an open end follows them.
  inner: List<Size> = [],
}

pub fn Brackets.new() -> Brackets { Brackets {} }

pub fn Brackets.depth(self) -> Size { @unclosed.size }

pub fn Brackets.open(edit self, take bracket: Bracket) { @unclosed.push(bracket) }

pub fn Brackets.close(edit self) -> Bracket? { @unclosed.pop() }

// Takes note of the statement that will be added next.
pub fn Brackets.add_date(edit self, statement: Statement, found: Found) {
  if not @unclosed.is_empty() and statement.tie != :event and statement.last_topic is none {
    @inner.push(found.statements.size)
  }
}

// A date in brackets says the one just before them again, if their event is the same. Returns the
// position of that one's statement.
pub fn Brackets.restated_by(self, statement: Statement, found: Found) -> Size? {
  claim if result is some(at) { at < found.statements.size }

  bracket = try @unclosed.last()
  is_same =
    found.end_of_date == bracket.at and (try found.statements.last()).topic == statement.topic
  if is_same { found.statements.size - 1 } else { none }
}

// Opens the century of "Qing dynasty (18th century) or later" too, or it would close the dynasty.
// `outer` is the position of the statement that the brackets follow, and `topic` is the event that
// applies outside them.
pub fn Brackets.open_dates_after(
  edit self,
  edit found: Found,
  outer: Size,
  topic: Topic,
  direction: Direction,
  marks: Marks,
) {
  claim found.statements.size == old found.statements.size
  claim every all: [Token] {
    if (old found).is_faithful_to(all) { found.is_faithful_to(all) }
  }

  outer_topic = found.statements.get(outer)?.topic
  while @inner.last() is some(at) and at > outer {
    decreases @inner.size

    _ = @inner.pop()
    edit statement = found.statements.get(at) else continue

    // Any other event was named inside the brackets, before an earlier date.
    if statement.topic == topic or statement.topic == outer_topic {
      open_ends.open_inner(edit statement, direction, marks)
    }
  }
}
