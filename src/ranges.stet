// The ranges that the caller gets.

import ./conventions { Conventions, Role }
import ./dates { Certainty, Date, Topic }
import ./runs { Span }
import ./vocabulary { Marks }
import ./wording { Style }
import ./years { Year }

// The years that one date allows, or that several allow once they've narrowed each other.
pub data Range {
  // What this is the date of, such as "made" or "altered".
  event: Text,
  role: Role,
  // Ranges with the same number are alternatives: one of them is right. The number is the position
  // of the first of them.
  group: Size,
  // The first year, or none if the start is open. Years BC are negative, and there's no year zero.
  earliest: Year?,
  // The last year, or none if the end is open. It's never before `earliest`.
  latest: Year?,
  // Whether the phrase doubts the date. Doubt doesn't move the years.
  certainty: Certainty,
  // Whether the phrase says "about" or states a margin. The years already include the margin.
  is_approximate: Bool,
  // This range's part of the label. A narrowed range's has each of its dates, without their other
  // alternatives.
  wording: Text,
}

pub spec fn Range.runs_forward(self) -> Bool { years.runs_forward(@earliest, @latest) }

pub fn Range.span(self) -> Span {
  Span { from: @earliest else Int.min_value(), to: @latest else Int.max_value() }
}

// Whether some text has the words for a range's marks.
pub spec fn Range.is_marked_in(self, text: Str) -> Bool {
  (if @certainty == :probable { text.contains("probably ") })
    and (if @certainty == :possible { text.contains("possibly ") })
    and (if @is_approximate { text.contains("about ") })
}

// Whether a range runs forward, and its wording has its marks.
pub spec fn Range.is_marked(self) -> Bool { @runs_forward() and @is_marked_in(@wording) }

// Whether its wording has a comma. That of two narrowed dates does, but so may a house's name for
// a period or an event.
pub spec fn Range.has_comma(self) -> Bool { @wording.contains(", ") }

// The same as `is_marked`, for a single date, whose doubt comes first.
pub spec fn Range.is_faithful(self) -> Bool {
  @runs_forward()
    and (if @certainty == :probable { @wording.starts_with("probably ") })
    and (if @certainty == :possible { @wording.starts_with("possibly ") })
    and (if @is_approximate { @wording.contains("about ") })
}

// Whether a range is marked as doubtful and as approximate as these marks say. An event that's only
// "later" has no year for "about" to widen, so it's marked as possible.
pub spec fn Range.shows(self, marks: Marks) -> Bool {
  is_vague = @is_approximate or (@certainty == :possible and @latest is none)
  Marks { certainty: @certainty, is_approximate: is_vague }.includes(marks)
}

// The same, with no such allowance.
pub spec fn Range.has(self, marks: Marks) -> Bool {
  Marks { certainty: @certainty, is_approximate: @is_approximate }.includes(marks)
}

pub spec fn Range.covers(self, year: Int) -> Bool {
  (@earliest else year) <= year <= (@latest else year)
}

// The year that a date names, if it's just one year with no "about".
spec fn single_year(date: Date) -> Int? {
  if date.shape is :during(extent) and extent.end is none {
    extent.start.exact_year()
  } else {
    none
  }
}

// Returns the ranges that follow `earlier`, or none if any of the dates runs backward. Any
// `last_topic` is for the last date and its alternatives. If the first date is an alternative, it's
// one to the last of `earlier`.
pub fn of_dates(
  topic: Topic,
  last_topic: Topic?,
  all: [Date],
  earlier: [Range],
  house: Conventions,
) -> List<Range>? {
  claim if result is some(ranges) {
    every range in ranges { range.is_faithful() }
  }

  // Every date gets its own range, which shares a group only with its alternatives.
  claim if result is some(ranges) {
    ranges.size == all.size
      and (every at, range in ranges { is_range_of(range, all[at], house) })
      and (every range in ranges { range.group >= earlier.size or all[0].is_alternative })
      and every at in 1..all.size {
        if all[at].is_alternative {
          ranges[at].group == ranges[at - 1].group
        } else {
          ranges[at].group == earlier.size + at
        }
      }
  }

  var ranges = List<Range>()
  for at in 0..all.size {
    invariant ranges.size <= at
      and every later in ranges.size + 1..min(at + 1, all.size) { all[later].is_alternative }
    invariant at == all.size or ranges.size == 0 or not all[ranges.size].is_alternative

    invariant every done in 1..ranges.size {
      ranges[done].group
        == if all[done].is_alternative { ranges[done - 1].group } else { earlier.size + done }
    }

    if all.get(at + 1) is some(next) and next.is_alternative { continue }
    own = if at + 1 == all.size { last_topic else topic } else { topic }

    // "Made" goes without saying, unless it would be taken for more of the event before it.
    follows_other_event =
      (ranges.last() else earlier.last()) is some(last) and last.event != own.event
    (names_event, group) = if ranges.is_empty()
        and all[0].is_alternative
        and earlier.last() is some(last) {
      (false, last.group)
    } else {
      (own != dates.made or follows_other_event, earlier.size + ranges.size)
    }

    ranges.append(try of_alternatives(own, names_event, group, all[ranges.size..at + 1], house))
  }

  ranges
}

// Returns the ranges of a date and its alternatives, or none if any of them runs backward.
pub fn of_alternatives(
  topic: Topic,
  names_event: Bool,
  group: Size,
  alternatives: [Date],
  house: Conventions,
) -> List<Range>? {
  claim if result is some(ranges) {
    every range in ranges { range.is_faithful() }
  }

  // Each alternative gets a range of its own, with the years and marks that it would have alone.
  claim (result is none) == alternatives.any(date => date.shape.bounds(house) is none)
  claim if result is some(ranges) {
    ranges.size == alternatives.size and every at, range in ranges {
      range.group == group and is_range_of(range, alternatives[at], house)
    }
  }

  // "1850 or 1860" says nothing of 1855, however many years are offered and in whatever order.
  claim if result is some(ranges) and every date in alternatives { single_year(date) is not none } {
    every year: Int {
      every range in ranges {
        if range.covers(year) {
          any date in alternatives { single_year(date) == year }
        }
      }
    }
  }

  is_beside_bc = dates.any_bc(alternatives)
  var ranges = List<Range>()
  for at, date in alternatives {
    bounds = try date.shape.bounds(house)
    says_ad = is_beside_bc
      or (alternatives.get(at + 1) is some(next)
        and wording.would_shorten(date, next, house.era_style))
    style = Style { eras: house.era_style, says_ad, periods: house.periods }
    shows_event = at == 0 and (names_event or date.shape is :later(_))
    ranges.push(Range {
      event: topic.event,
      role: topic.role,
      group,
      earliest: bounds.earliest,
      latest: bounds.latest,
      certainty: date.certainty,
      is_approximate: date.shape.is_approximate(),
      wording: wording.of_date(date, if shows_event { "{topic.event} " } else { "" }, style),
    })
  }

  ranges
}

pub spec fn is_range_of(range: Range, date: Date, house: Conventions) -> Bool {
  date.shape.bounds(house) is some(bounds)
    and range.earliest == bounds.earliest
    and range.latest == bounds.latest
    and range.certainty == date.certainty
    and range.is_approximate == date.shape.is_approximate()
}

// Returns the first year that any of them covers, or none if one has an open start.
pub fn earliest_of(ranges: [Range]) -> Year? {
  claim every range in ranges { years.starts_by(result, range.earliest) }

  var earliest = (try ranges.first()).earliest
  for range in ranges { earliest = years.earlier_start(earliest, range.earliest) }
  earliest
}

// Returns the first year of the last range and its alternatives.
pub fn start_of_last(ranges: [Range]) -> Year? {
  group = (try ranges.last()).group
  other = ranges.find_last_where(range => range.group != group) else return earliest_of(ranges)
  earliest_of(ranges[other + 1..])
}

// Where the last date of making begins, counting all its alternatives.
pub data Origin { earliest: Year? }

// Returns none if there's no date of making.
pub fn origin_of(ranges: [Range]) -> Origin? {
  last = try ranges.find_last_where(range => range.role == :making)
  Origin { earliest: start_of_last(ranges[..last + 1]) }
}
