// What a museum means by its words.

import ./years { NamedYear }

// How a label writes eras. A phrase may use either way.
pub type EraStyle = bc_ad | bce_ce

// Whether the 18th century is 1700–1799 or 1701–1800. Millennia follow suit.
pub type CenturyStart = year_00 | year_01

// Whether "the 1800s" is 1800–1899 or 1800–1809.
pub type Hundreds = century | decade

// A museum's house conventions.
pub data Conventions {
  century_start: CenturyStart = :year_00,
  hundreds: Hundreds = :century,
  // A number, decade or century that begins after this year isn't taken for a date.
  latest_year: NamedYear = 2100,
  era_style: EraStyle = :bc_ad,
}

// Returns conventions to start from. Change the ones that differ in your museum.
export fn Conventions.standard() -> Conventions { Conventions {} }
