// Builds a phrase's ranges and its label, one statement at a time.

import ./conventions { Conventions }
import ./dates { Date }
import ./kinds
import ./meaning
import ./narrowing
import ./ranges { Origin, Range }
import ./statements { Statement }

pub type Timeline {
  pub readonly ranges: List<Range> = [],
  pub readonly label: Text = "",
  pub readonly dates_disagree: Bool = false,
  origin: Origin? = none,
  // The date that the last range comes from, with its alternatives, if it's a date of making.
  last_dates: List<List<Date>> = [],
}

pub fn Timeline.new() -> Timeline { Timeline {} }

// What became of a statement's first date.
pub type Outcome =
  | refused
  | alone  // It isn't a pair with the date before it.
  | disagreeing

pub fn Timeline.add(edit self, statement: Statement, house: Conventions) -> Outcome {
  proved require statement.has_drafts()

  meant = meaning.of_statement(statement, @ranges, @origin, house) else return :refused
  has_making = meant.ranges.any(range => range.role == :making)
  first = dates.with_alternatives(meant.dates)
  is_pair = statement.is_linked and @suits(meant.ranges[0], first)
  disagrees = is_pair
    and narrowing.disagree(@ranges[@ranges[@ranges.size - 1].group..], meant.ranges[..first.size])
  if disagrees { @dates_disagree = true }
  @append(meant.ranges, meant.dates)

  // Looking back for it from each later event would take quadratic time.
  if has_making { @origin = ranges.origin_of(@ranges) }
  if disagrees { :disagreeing } else { :alone }
}

// Adds ranges just as they are. Each comes from the date at its position in `said`.
fn Timeline.append(edit self, take made: List<Range>, said: [Date]) {
  proved require made.size == said.size

  for at, range in take made {
    if said[at].is_alternative {
      @label.add(" or ")
    } else {
      alternatives = dates.with_alternatives(said[at..])
      @label.add(@separator(range, alternatives))
      @last_dates.clear()
      if range.role == :making { @last_dates.push(copy alternatives) }
    }

    @label.add(range.wording)
    @ranges.push(range)
  }
}

// Returns what goes before a date that stays apart. `next` is its first range.
fn Timeline.separator(self, next: Range, alternatives: [Date]) -> Str {
  from constants

  previous = @ranges.last() else return ""

  // With only a comma between them, two bare dates would look like a list.
  are_bare = previous.event == dates.made.event and next.event == dates.made.event
  if are_bare or @suits(next, alternatives) { "; " } else { ", " }
}

// Whether a date would be a pair with the last one, if just a comma parted them.
fn Timeline.suits(self, next: Range, alternatives: [Date]) -> Bool {
  @ranges.last() is some(previous)
    and previous.event == next.event
    and kinds.suits_all(alternatives, @last_dates)
}
