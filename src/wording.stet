// The standard wording of a date.

import ./conventions { EraStyle }
import ./dates { Era, Unit }

pub fn of_unit(unit: Unit, style: EraStyle) -> Text {
  match unit {
    :numbered(:year, number, era) => of_year(number, era, style)
    :numbered(:decade | :hundred, number, era) => {
      "{digits(number)}s{era_suffix(era, style, shows_ad: number < 1000)}"
    }
    :numbered(scale, number, era) => {
      "{ordinal(number)} {scale.name}{era_suffix(era, style, shows_ad: false)}"
    }
  }
}

// A year before 1000 shows its era, so that a visitor can tell that it's a year.
fn of_year(number: Int, era: Era, style: EraStyle) -> Text {
  shows_ad = number < 1000
  if era == :ad and shows_ad and style == :bc_ad { return "AD {digits(number)}" }
  "{digits(number)}{era_suffix(era, style, shows_ad)}"
}

fn era_suffix(era: Era, style: EraStyle, shows_ad: Bool) -> Text {
  if era == :bc or shows_ad { " {of_era(era, style)}" } else { "" }
}

fn ordinal(number: Int) -> Text {
  suffix = match number % 10 {
    _ if 11 <= number % 100 <= 13 => "th"
    1 => "st"
    2 => "nd"
    3 => "rd"
    else => "th"
  }

  "{number}{suffix}"
}

fn digits(number: Int) -> Text {
  if number < 10_000 { "{number}" } else { number.with_commas() }
}

table of_era(era: Era, style: EraStyle) -> Str {
  :bc | :bc_ad  => "BC"
  :ad | :bc_ad  => "AD"
  :bc | :bce_ce => "BCE"
  :ad | :bce_ce => "CE"
}
