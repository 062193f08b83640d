// What a museum means by its words.

import ./years { NamedYear, Percent }

// How a label writes eras. A phrase may use either way.
pub type EraStyle = bc_ad | bce_ce

// Whether the 18th century is 1700–1799 or 1701–1800. Millennia follow suit.
pub type CenturyStart = year_00 | year_01

// Whether "the 1800s" is 1800–1899 or 1800–1809.
pub type Hundreds = century | decade

// A stretch of a century, decade or period, in percent of the way from its start to its end.
pub data Share { from: Percent, to: Percent } where from < to, "a share has to run forward"

// A museum's house conventions.
pub data Conventions {
  early: Share = Share { from: 0, to: 33 },
  mid: Share = Share { from: 33, to: 67 },
  late: Share = Share { from: 67, to: 100 },
  // As in "the beginning of the 18th century".
  beginning: Share = Share { from: 0, to: 10 },
  // As in "the end of the 18th century".
  end: Share = Share { from: 90, to: 100 },
  century_start: CenturyStart = :year_00,
  hundreds: Hundreds = :century,
  // A number, decade or century that begins after this year isn't taken for a date.
  latest_year: NamedYear = 2100,
  era_style: EraStyle = :bc_ad,
}

// Returns conventions to start from. Change the ones that differ in your museum.
export fn Conventions.standard() -> Conventions { Conventions {} }
