// What a museum means by its words.

import ./years { NamedYear }

// How a label writes eras. A phrase may use either way.
pub type EraStyle = bc_ad | bce_ce

// A museum's house conventions.
pub data Conventions {
  // A number, decade or century that begins after this year isn't taken for a date.
  latest_year: NamedYear = 2100,
  era_style: EraStyle = :bc_ad,
}

// Returns conventions to start from. Change the ones that differ in your museum.
export fn Conventions.standard() -> Conventions { Conventions {} }
