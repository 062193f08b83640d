// Builds a phrase's ranges and its label, one statement at a time.

import ./conventions { Conventions }
import ./dates { Date, Topic }
import ./kinds
import ./meaning { Meaning }
import ./narrowing { Side, Sources }
import ./ranges { Origin, Range }
import ./statements { Statement }
import ./wording

pub type Timeline {
  pub readonly ranges: List<Range> = [],
  pub readonly label: Text = "",
  pub readonly dates_disagree: Bool = false,
  origin: Origin? = none,
  // The dates that the last range comes from, each with its alternatives, if they're of a making.
  last_dates: List<List<Date>> = [],
  // What narrowing needs to know of them, for that range and each of its alternatives.
  last_sources: List<Sources> = [],
}

pub fn Timeline.new() -> Timeline { Timeline {} }

// What became of a statement's first date.
pub type Outcome =
  | refused
  | alone  // It isn't a pair with the date before it.
  | narrowed
  | doubtful
  | disagreeing

pub fn Timeline.add(edit self, statement: Statement, house: Conventions) -> Outcome {
  proved require statement.has_drafts()

  meant = meaning.of_statement(statement, @ranges, @origin, house) else return :refused
  Meaning { dates: said, ranges: made } = take meant
  has_making = made.any(range => range.role == :making)
  first = dates.with_alternatives(said)
  is_pair = statement.is_linked and @suits(made[0], first)
  outcome: Outcome = if is_pair { @narrow(made[0], first, house) } else { :alone }
  if outcome == :narrowed {
    // The pair has one range fewer than its dates had.
    @append(made[first.size..].map(it => Range { ..it, group: it.group - 1 }), said[first.size..])
  } else {
    @append(made, said)
  }

  // Looking back for it from each later event would take quadratic time.
  if has_making { @origin = ranges.origin_of(@ranges) }
  outcome
}

// Narrows the last date by the next, unless they have to stay apart. `next` is its first range.
fn Timeline.narrow(edit self, next: Range, alternatives: [Date], house: Conventions) -> Outcome {
  start = @ranges.size - @last_sources.size
  previous = @last_dates[@last_dates.size - 1]
  names_event = wording.run_together(previous, alternatives)
  topic = Topic { event: next.event, role: next.role }
  worded = ranges.of_alternatives(topic, names_event, start, alternatives, house) else never
  first = List.filled_by(@last_sources.size, at => Side {
    range: @ranges[start + at],
    sources: @last_sources[at],
  })

  second = List.filled_by(worded.size, at => Side {
    range: worded[at],
    sources: Sources.of(alternatives[at]),
  })

  match narrowing.narrow(first, second) {
    :narrowed(sides) => {
      @ranges.truncate(start)
      @ranges.append(sides.map(side => side.range))
      @last_sources = sides.map(side => side.sources)
      @last_dates.push(copy alternatives)
      for at, range in worded {
        @label.add("{if at == 0 { ", " } else { " or " }}{range.wording}")
      }

      :narrowed
    }
    :doubtful => :doubtful
    :disagreeing => {
      @dates_disagree = true
      :disagreeing
    }
  }
}

// Adds ranges just as they are. Each comes from the date at its position in `said`.
fn Timeline.append(edit self, take made: List<Range>, said: [Date]) {
  proved require made.size == said.size

  for at, range in take made {
    if said[at].is_alternative {
      @label.add(" or ")
    } else {
      alternatives = dates.with_alternatives(said[at..])
      @label.add(@separator(range, alternatives))
      @last_dates.clear()
      @last_sources.clear()
      if range.role == :making { @last_dates.push(copy alternatives) }
    }

    @label.add(range.wording)
    @last_sources.push(Sources.of(said[at]))
    @ranges.push(range)
  }
}

// Returns what goes before a date that stays apart. `next` is its first range.
fn Timeline.separator(self, next: Range, alternatives: [Date]) -> Str {
  from constants

  previous = @ranges.last() else return ""

  // With only a comma between them, two bare dates would look like a list.
  are_bare = previous.event == dates.made.event and next.event == dates.made.event
  if are_bare or @suits(next, alternatives) { "; " } else { ", " }
}

// Whether a date would be a pair with the last one, if just a comma parted them.
fn Timeline.suits(self, next: Range, alternatives: [Date]) -> Bool {
  @ranges.last() is some(previous)
    and previous.event == next.event
    and kinds.suits_all(alternatives, @last_dates)
}
