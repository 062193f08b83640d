// Which dates can say more about each other, going by their kinds.

import ./dates { Date, Unit }
import ./nesting { Named }

// From finest to coarsest.
pub type Kind = year | decade | century | millennium | period

pub fn Kind.is_finer_than(self, other: Kind) -> Bool { Int(self) < Int(other) }

// A span has the kind of its coarser end. "Later" is as coarse as can be.
pub fn of_date(date: Date) -> Kind {
  (start, end) = date.shape.outer_points() else return :period
  (first, last) = (of_unit(start.unit), of_unit(end.unit))
  if first.is_finer_than(last) { last } else { first }
}

table of_unit(unit: Unit) -> Kind {
  :numbered(:year, _, _)               => :year
  :numbered(:decade, _, _)             => :decade
  :numbered(:hundred | :century, _, _) => :century
  :numbered(:millennium, _, _)         => :millennium
  :period(_, _)                        => :period
}

// Whether a date, with its alternatives, suits each of the `earlier` ones with theirs.
pub fn suits_all(alternatives: [Date], earlier: [List<Date>]) -> Bool {
  claim if result and earlier.size > 0 and earlier[0].size > 0 {
    every date in alternatives { date.shape is not :later(_) }
  }

  earlier.all(others => alternatives.all(date => others.all(other => suit(date, other))))
}

// Whether two dates have no kind in common, or are periods with one inside the other.
fn suit(one: Date, other: Date) -> Bool {
  (start, end) = one.shape.outer_points() else return false
  (other_start, other_end) = other.shape.outer_points() else return false
  if Named.between(start, end) is some(periods)
      and Named.between(other_start, other_end) is some(others) {
    return periods.nests_with(others)
  }

  kinds = [of_unit(start.unit), of_unit(end.unit)]
  not kinds.has(of_unit(other_start.unit)) and not kinds.has(of_unit(other_end.unit))
}
