// The historians' calendar, in which 1 BC is followed by AD 1.

// A year AD, or a year BC if it's negative: -44 is 44 BC.
pub type Year = Int where it != 0, "there's no year zero"

// This is far beyond the age of the universe. It only keeps arithmetic on years from overflowing.
const horizon = 1_000_000_000_000

pub type NamedYear = Year where -horizon <= it <= horizon
pub type Distance = Int where -2 * horizon <= it <= 2 * horizon

// Every year from `first` to `last`, including both.
pub data Years { first: NamedYear, last: NamedYear } where first <= last

// The same, where either end may be open.
pub data Bounds { earliest: Year?, latest: Year? } where runs_forward(earliest, latest)

pub fn runs_forward(earliest: Int?, latest: Int?) -> Bool {
  if earliest is some(first) and latest is some(last) { first <= last } else { true }
}

// Returns the earlier of two first years. An open start is earlier than any.
pub fn earlier_start(one: Year?, other: Year?) -> Year? { min(try one, try other) }

// Returns the later of two first years.
pub fn later_start(one: Year?, other: Year?) -> Year? {
  max(one else return other, other else return one)
}

// Returns the earlier of two last years. An open end is later than any.
pub fn earlier_end(one: Year?, other: Year?) -> Year? {
  min(one else return other, other else return one)
}

// Returns the later of two last years.
pub fn later_end(one: Year?, other: Year?) -> Year? { max(try one, try other) }

// Returns the years of both, and any between them.
pub fn Bounds.spanning(self, other: Bounds) -> Bounds {
  Bounds {
    earliest: earlier_start(@earliest, other.earliest),
    latest: later_end(@latest, other.latest),
  }
}

// Whether one first year is no later than another.
pub spec fn starts_by(one: Int?, other: Int?) -> Bool {
  if one is some(year) { other is some(limit) and year <= limit }
}

// Whether one last year is no later than another.
pub spec fn ends_by(one: Int?, other: Int?) -> Bool {
  if other is some(limit) { one is some(year) and year <= limit }
}

pub spec fn Bounds.covers(self, year: Int) -> Bool {
  (@earliest else year) <= year <= (@latest else year)
}

pub type Percent = Int where 0 <= it <= 100

// Returns the year that comes `distance` years after `year`, or before it if that's negative.
pub fn shift(year: NamedYear, distance: Distance) -> Year {
  claim steps_between(year, result) == distance

  moved = year + distance
  if year < 0 <= moved { moved + 1 } else if moved <= 0 < year { moved - 1 } else { moved }
}

// Whether any year comes after `end` and before `start`.
pub fn has_year_between(end: Int, start: Int) -> Bool {
  claim every year: Year {
    if end < year < start { result }
  }

  start > end and (if start == 1 { -1 } else { start - 1 }) > end
}

// How many times the year changes on the way from one year to another.
pub spec fn steps_between(from: Int, to: Int) -> Int {
  if from < 0 < to { to - from - 1 } else if to < 0 < from { to - from + 1 } else { to - from }
}

// Returns the years that lie from `from / whole` to `to / whole` of the way through these. A year
// that's only partly inside is included, so the result is never empty.
pub fn Years.portion(self, from: Percent, to: Percent, whole: Percent) -> Years {
  require from < to <= whole
  claim @first <= result.first and result.last <= @last
  claim if from == 0 { result.first == @first }
  claim if to == whole { result.last == @last }

  count = years_apart(@first, @last) + 1
  skipped_at_start = count * from / whole
  skipped_at_end = count * (whole - to) / whole
  Years { first: shift(@first, skipped_at_start), last: shift(@last, -skipped_at_end) }
}

// Whether each end differs from the usual one by at most a tenth of the usual length.
pub fn Years.is_near(self, usual: Years) -> Bool {
  claim result
    == (10 * steps_between(@first, usual.first).abs() <= usual.length()
      and 10 * steps_between(@last, usual.last).abs() <= usual.length())

  tenth = (years_apart(usual.first, usual.last) + 1) / 10
  years_apart(@first, usual.first) <= tenth and years_apart(@last, usual.last) <= tenth
}

spec fn Years.length(self) -> Int { steps_between(@first, @last) + 1 }

fn years_apart(one: NamedYear, other: NamedYear) -> Int {
  (one - other).abs() - if (one < 0) == (other < 0) { 0 } else { 1 }
}
