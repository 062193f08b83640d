// Builds a phrase's ranges and its label, one statement at a time.

import ./conventions { Conventions }
import ./dates { Date, Topic }
import ./kinds
import ./meaning { Meaning }
import ./narrowing { Sourced, Sources }
import ./ranges { Origin, Range }
import ./sides
import ./statements { Statement }
import ./vocabulary { Marks }
import ./wording
import ./years { Year }

// What the last range and its alternatives come from.
data Chain {
  // The dates that have narrowed each other, each with its alternatives, if they're of a making.
  dates: List<List<Date>> = [],
  // What narrowing needs to know of them, for each of those ranges.
  sources: List<Sources> = [],
  // How many of the dates come before the last place where the label names their event.
  before_event: Size = 0,
}

// Whether a date would be a pair with these, if just a comma parted them. `previous` is their last
// range, and `next` is its first.
fn Chain.suits(self, previous: Range, next: Range, alternatives: [Date]) -> Bool {
  previous.event == next.event
    and not @dates.is_empty()
    and min(@sources.size, alternatives.size) == 1
    and kinds.suits_all(alternatives, @dates)
}

pub type Timeline {
  pub readonly ranges: List<Range> = [],
  pub readonly label: Text = "",
  pub readonly dates_disagree: Bool = false,
  // Looking back for it after each side of an "or", or from each later event, would take quadratic
  // time. So it's only found when a later event needs it, and kept until the next date of making.
  origin: Origin? = none,
  knows_origin: Bool = true,
  last: Chain = Chain {},
  // Whether each range was narrowed. A comma in its wording doesn't tell, since a house's name
  // for a period or an event may have one.
  narrowed: ProofOnly<List<Bool>> = proof_only([]),
}
  claim @narrowed.size == @ranges.size
  claim every at, range in @ranges { is_labeled(range, @label, @narrowed[at]) }
  claim if @knows_origin { @origin == ranges.origin_of(@ranges) }
  claim @last.sources.size <= @ranges.size
  claim every at, sources in @last.sources {
    not @ranges[@ranges.size - @last.sources.size + at].certainty.is_surer_than(sources.surest)
  }
  claim every alternatives in @last.dates { alternatives.size > 0 }
  claim @last.before_event <= @last.dates.size

spec fn is_labeled(range: Range, label: Str, was_narrowed: Bool) -> Bool {
  range.is_marked()
    and range.is_marked_in(label)
    and if was_narrowed {
      range.has_comma()
    } else {
      range.is_faithful() and label.contains(range.wording)
    }
}

pub fn Timeline.new() -> Timeline { Timeline {} }

// Whether the range at this position comes from narrowing. `add` says just which ones do.
pub spec fn Timeline.was_narrowed(self, at: Int) -> Bool {
  0 <= at < @narrowed.size and @narrowed[at]
}

// How many ranges come before those that the next date may narrow.
pub fn Timeline.settled(self) -> Size { @ranges.size - @last.sources.size }

// Whether the label names the event between the last dates that narrowed, as in "after the Ming
// dynasty, made before 1700".
pub fn Timeline.names_event_in_pair(self) -> Bool { @last.before_event > 0 }

// Whether a range has these marks, and will keep them however it's narrowed.
pub spec fn Timeline.shows(self, marks: Marks) -> Bool {
  any at, range in @ranges { range.has(marks) or (at < @settled() and range.shows(marks)) }
}

// Whether each range narrows one of the first date's and one of the second's, none has a year that
// their alternatives rule out, and no doubtful one takes a year from a surer one.
pub spec fn are_narrowed(all: [Range], first: [Range], second: [Range]) -> Bool {
  min(first.size, second.size) == 1
    and all.size == max(first.size, second.size)
    and every at, range in all {
      one = first[min(at, first.size - 1)]
      other = second[min(at, second.size - 1)]
      narrowing.is_narrowing(range, one, other)
        and narrowing.fills_no_gap(range, first)
        and narrowing.fills_no_gap(range, second)
        and (if one.certainty.is_surer_than(other.certainty) { keep_each_year(all, one) })
        and if other.certainty.is_surer_than(one.certainty) { keep_each_year(all, other) }
    }
}

spec fn keep_each_year(all: [Range], sure: Range) -> Bool {
  every year: Year {
    if sure.covers(year) {
      any range in all { range.covers(year) }
    }
  }
}

// What became of a statement's first date.
pub type Outcome =
  | refused
  | alone  // It isn't a pair with the date before it.
  | narrowed
  | doubtful
  | too_wide
  | disagreeing

pub fn Timeline.add(edit self, statement: Statement, house: Conventions) -> Outcome {
  proved require statement.has_drafts()

  // A statement's ranges are added just as they are, unless its first date narrows the last one.
  spec origin = ranges.origin_of(old @ranges)
  spec own = meaning.ranges_of(statement, old @ranges, origin, house) else []
  claim if result != :narrowed { @ranges == old @ranges + own }
  claim if not statement.is_linked { result is :refused | :alone }

  // Then that date's ranges and the last one's are narrowed, and its other ranges follow them.
  claim if result == :narrowed
      and meaning.of_statement(statement, old @ranges, origin, house) is some(meant) {
    count = dates.with_alternatives(meant.dates).size
    start = (old self).settled()
    end = old @ranges.size + count - 1
    @ranges.size == old @ranges.size + own.size - 1
      and are_narrowed(@ranges[start..end], (old @ranges)[start..], own[..count])
      and every at in count..own.size {
        Range { ..@ranges[end + at - count], group: own[at].group } == own[at]
      }
  }

  // Just the ranges of that pair become narrowed ones.
  claim if result != :narrowed {
    every at: Int { @was_narrowed(at) == (old self).was_narrowed(at) }
  }

  claim if result == :narrowed
      and meaning.of_statement(statement, old @ranges, origin, house) is some(meant) {
    end = old @ranges.size + dates.with_alternatives(meant.dates).size - 1
    every at: Int {
      @was_narrowed(at) == ((old self).was_narrowed(at) or (old self).settled() <= at < end)
    }
  }

  // No earlier date changes, and no mark is lost.
  claim @ranges.size >= old @ranges.size
  claim every at in 0..(old self).settled() { @ranges[at] == (old @ranges)[at] }
  claim every marks: Marks {
    if (old self).shows(marks) or (result != :refused and statement.keeps(:mark(marks))) {
      @shows(marks)
    }
  }

  claim @dates_disagree == (old @dates_disagree or result == :disagreeing)

  if statement.when is :later and not @knows_origin {
    (@origin, @knows_origin) = (ranges.origin_of(@ranges), true)
  }

  meant = meaning.of_statement(statement, @ranges, @origin, house) else return :refused
  Meaning { dates: said, ranges: made } = take meant
  first = dates.with_alternatives(said)
  is_pair = statement.is_linked
    and statement.tie != :side
    and @ranges.last() is some(previous)
    and @last.suits(previous, made[0], first)
  outcome: Outcome = if is_pair { @narrow(made[..first.size], first, house) } else { :alone }
  if outcome == :narrowed {
    // The pair has one range fewer than its dates had.
    @append(made[first.size..].map(it => Range { ..it, group: it.group - 1 }), said[first.size..])
  } else {
    @append(made, said)
  }

  outcome
}

// Narrows the last date by the next, unless they have to stay apart. `next` has the ranges of
// `alternatives`.
fn Timeline.narrow(edit self, next: [Range], alternatives: [Date], house: Conventions) -> Outcome {
  proved require @last.dates.size > 0 and min(@last.sources.size, alternatives.size) == 1
  proved require next.size == alternatives.size
    and every at, range in next { ranges.is_range_of(range, alternatives[at], house) }
  claim result is :narrowed | :doubtful | :too_wide | :disagreeing
  claim @dates_disagree == (old @dates_disagree or result == :disagreeing)
  claim (result == :disagreeing) == any one in (old @ranges)[(old self).settled()..] {
    any other in next { not narrowing.share_a_year(one, other) }
  }

  claim @settled() == (old self).settled()
  claim if result != :narrowed { @ranges == old @ranges }

  claim if result == :narrowed {
    every marks: Marks {
      if (old self).shows(marks) or next.any(range => range.has(marks)) { @shows(marks) }
    }
  }

  // The last date's ranges give way to their narrowing, and the ones before them stay.
  claim every at in 0..@settled() { @ranges[at] == (old @ranges)[at] }
  claim if result == :narrowed {
    are_narrowed(@ranges[@settled()..], (old @ranges)[@settled()..], next)
  }

  claim every at: Int {
    @was_narrowed(at)
      == ((old self).was_narrowed(at) or (result == :narrowed and @settled() <= at < @ranges.size))
  }

  start = @settled()
  names_event = wording.run_together(@last.dates[@last.dates.size - 1], alternatives)
    or sides.look_like_sides(@last.dates[@last.before_event..], alternatives)
  topic = Topic { event: next[0].event, role: next[0].role }
  worded = ranges.of_alternatives(topic, names_event, start, alternatives, house) else never
  first = List.filled_by(@last.sources.size, at => {
    Sourced { range: @ranges[start + at], sources: @last.sources[at] }
  })

  second = List.filled_by(worded.size, at => {
    Sourced { range: worded[at], sources: Sources.of(alternatives[at]) }
  })

  match narrowing.narrow(first, second) {
    :narrowed(results) => {
      // `first` and `second` have the years of these ranges, and so leave the same gaps.
      prove every item in results {
        narrowing.fills_no_gap(item.range, @ranges[start..])
          and narrowing.fills_no_gap(item.range, next)
      }

      add_wordings(edit @label, worded)
      @ranges.truncate(start)
      @ranges.append(results.map(item => item.range))
      @narrowed = proof_only(@narrowed[..start] + results.map(_ => true))
      @knows_origin = false
      if names_event { @last.before_event = @last.dates.size }
      @last.dates.push(copy alternatives)
      @last.sources = results.map(item => item.sources)
      :narrowed
    }
    :doubtful => :doubtful
    :too_wide => :too_wide
    :disagreeing => {
      @dates_disagree = true
      :disagreeing
    }
  }
}

// Adds the second date of a pair to a label.
fn add_wordings(edit label: Text, alternatives: [Range]) {
  claim label.starts_with(old label)
  claim every range in alternatives { label.contains(range.wording) }

  for at, range in alternatives {
    label.add(if at == 0 { ", " } else { " or " })
    label.add(range.wording)
  }
}

// Adds ranges just as they are. Each comes from the date at its position in `said`.
fn Timeline.append(edit self, take made: List<Range>, said: [Date]) {
  proved require made.size == said.size and every at, range in made {
    range.is_faithful() and range.certainty == said[at].certainty
  }

  claim @ranges == old @ranges + old made and @dates_disagree == old @dates_disagree
  claim @settled() >= (old self).settled()
  claim every at: Int { @was_narrowed(at) == (old self).was_narrowed(at) }
  claim if said is [only] and only.shape is :later(_) { @settled() == @ranges.size }

  has_making = made.any(range => range.role == :making)
  for at, range in take made {
    if said[at].is_alternative and at > 0 {
      @label.add(" or ")
    } else {
      alternatives = dates.with_alternatives(said[at..])
      if said[at].is_alternative and @last.dates.last() is some(others) {
        @label.add(wording.between_sides(others, alternatives))
      } else if @ranges.last() is some(previous) {
        @label.add(separator(previous, range, @last.suits(previous, range, alternatives)))
      }

      @last.dates.clear()
      @last.sources.clear()
      @last.before_event = 0
      if range.role == :making { @last.dates.push(copy alternatives) }
    }

    @label.add(range.wording)
    if said[at].shape is :later(_) {
      @last.sources.clear()  // It has no years of its own to narrow.
    } else {
      @last.sources.push(Sources.of(said[at]))
    }

    @ranges.push(range)
    @narrowed = proof_only(@narrowed + [false])
  }

  if has_making { @knows_origin = false }
}

// Returns what goes between two dates that stay apart.
fn separator(previous: Range, next: Range, would_be_pair: Bool) -> Str {
  from constants

  // With only a comma between them, two bare dates would look like a list.
  are_bare = previous.event == dates.made.event and next.event == dates.made.event
  if are_bare or would_be_pair { "; " } else { ", " }
}
