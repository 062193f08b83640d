// Whether one period lies within another. Every rule that asks goes by `Periods.holds`, but they
// don't all ask the same thing:
// - A comma makes no list if the period before it holds the one after it, as in "Qing, Qianlong"
//   (grammar.stet). One that the grammar did take for a list's may still part a pair if the period
//   after it holds the one before it, as in "Tudor, Ming" (lists.stet). So each asks one way round.
//   Equal periods count for both, since their parts may differ, as in "Edo, late Edo".
// - Narrowing (kinds.stet) asks either way round, and sides (sides.stet) ask for a finer period.
//   For both, a period is no finer than itself unless just one of the two is a part.
//
// Those differences are meant. No rule calls for these two, but answers depend on them:
// - Narrowing tells periods apart by their names, and sides by their years. So two names for the
//   same years narrow each other, but neither is finer than the other.
// - Narrowing takes a span from the start of its first period to the end of its last, and only if
//   both ends are periods. Sides take all the years of each period that a date names.

import ./dates { Part, Point }
import ./years { Years }

// The years of the whole periods that a date names, and whether it's only a part of them.
pub type Periods { first: Int, last: Int, is_part: Bool }

pub fn Periods.new(years: Years, part: Part = :whole) -> Periods {
  Periods { first: years.first, last: years.last, is_part: part != :whole }
}

// Whether each of the other's years is one of these.
pub fn Periods.holds(self, other: Periods) -> Bool { @first <= other.first and other.last <= @last }

pub fn Periods.is_finer_than(self, other: Periods) -> Bool { self != other and other.holds(self) }

// Returns these together with any others that the same date names.
pub fn Periods.along_with(self, others: Periods?) -> Periods {
  other = others else return self
  Periods {
    first: min(@first, other.first),
    last: max(@last, other.last),
    is_part: @is_part or other.is_part,
  }
}

// A date that begins and ends in a period, with the names of those two.
pub type Named { names: (Str, Str), periods: Periods }

pub fn Named.between(start: Point, end: Point) -> Named? {
  :period(start_name, start_years) = start.unit else return none
  :period(end_name, end_years) = end.unit else return none
  is_part = start.part != :whole or end.part != :whole
  Named {
    names: (start_name, end_name),
    periods: Periods { first: start_years.first, last: end_years.last, is_part },
  }
}

// Whether either is inside the other.
pub fn Named.nests_with(self, other: Named) -> Bool {
  // "Late Edo" is inside "Edo", but "early Edo" and "mid-Edo" are two dates.
  if @names == other.names and @periods.is_part == other.periods.is_part { return false }
  @periods.holds(other.periods) or other.periods.holds(@periods)
}
