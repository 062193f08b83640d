// The standard wording of a date.

import ./conventions { EraStyle }
import ./dates { Era, Unit }

pub fn of_unit(unit: Unit, style: EraStyle) -> Text {
  match unit {
    :year(number, era) => of_year(number, era, style)
  }
}

// A year before 1000 shows its era, so that a visitor can tell that it's a year.
fn of_year(number: Int, era: Era, style: EraStyle) -> Text {
  if era == :ad and number >= 1000 { return digits(number) }
  if era == :ad and style == :bc_ad { return "AD {digits(number)}" }
  "{digits(number)} {of_era(era, style)}"
}

fn digits(number: Int) -> Text {
  if number < 10_000 { "{number}" } else { number.with_commas() }
}

table of_era(era: Era, style: EraStyle) -> Str {
  :bc | :bc_ad  => "BC"
  :ad | :bc_ad  => "AD"
  :bc | :bce_ce => "BCE"
  :ad | :bce_ce => "CE"
}
