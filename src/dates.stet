// What a date says, apart from how it was spelled, and the years that it allows.

import ./years { Years }

pub type Era = bc | ad

// Nine digits reach back well past the first stone tools.
pub type Number = Int where 0 <= it <= 999_999_999
pub type Count = Int where 1 <= it <= 999_999_999

// A stretch of time that has a name.
pub type Unit = year(Count, Era)

pub fn Unit.years(self) -> Years {
  match self {
    :year(number, era) => counted(number, number, era)
  }
}

// Returns the years that are numbered from `low` to `high` in an era. Those BC count down.
fn counted(low: Int, high: Int, era: Era) -> Years {
  require 1 <= low <= high <= 1_000_000_000_000

  match era {
    :ad => Years { first: low, last: high }
    :bc => Years { first: -high, last: -low }
  }
}
