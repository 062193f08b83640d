// The standard wording of a date.

import ./conventions { EraStyle }
import ./dates { Era, Part, Point, Unit }

pub fn of_point(point: Point, style: EraStyle) -> Text {
  article = if point.unit is :numbered(:year, _, _) { "" } else { "the " }
  of_part(point.part, article) + of_unit(point.unit, style)
}

// Returns the words that go before the unit.
fn of_part(part: Part, article: Str) -> Text {
  match part {
    :whole => ""
    :stage(:mid) => "mid-"
    :stage(stage) if stage is :early | :late => "{stage.name} "
    :stage(stage) => "{stage.name} of {article}"
    :fraction(fraction) => "{of_position(fraction.position)} {fraction.slice.name} of {article}"
    :month(name, some(day)) => "{day} {name} "
    :month(name, none) => "{name} "
  }
}

table of_position(position: Int) -> Str {
  1    => "first"
  2    => "second"
  3    => "third"
  else => "last"
}

fn of_unit(unit: Unit, style: EraStyle) -> Text {
  match unit {
    :numbered(:year, number, era) => of_year(number, era, style)
    :numbered(:decade | :hundred, number, era) => {
      "{digits(number)}s{era_suffix(era, style, shows_ad: number < 1000)}"
    }
    :numbered(scale, number, era) => {
      "{ordinal(number)} {scale.name}{era_suffix(era, style, shows_ad: false)}"
    }
  }
}

// A year before 1000 shows its era, so that a visitor can tell that it's a year.
fn of_year(number: Int, era: Era, style: EraStyle) -> Text {
  shows_ad = number < 1000
  if era == :ad and shows_ad and style == :bc_ad { return "AD {digits(number)}" }
  "{digits(number)}{era_suffix(era, style, shows_ad)}"
}

fn era_suffix(era: Era, style: EraStyle, shows_ad: Bool) -> Text {
  if era == :bc or shows_ad { " {of_era(era, style)}" } else { "" }
}

fn ordinal(number: Int) -> Text {
  suffix = match number % 10 {
    _ if 11 <= number % 100 <= 13 => "th"
    1 => "st"
    2 => "nd"
    3 => "rd"
    else => "th"
  }

  "{number}{suffix}"
}

fn digits(number: Int) -> Text {
  if number < 10_000 { "{number}" } else { number.with_commas() }
}

table of_era(era: Era, style: EraStyle) -> Str {
  :bc | :bc_ad  => "BC"
  :ad | :bc_ad  => "AD"
  :bc | :bce_ce => "BCE"
  :ad | :bce_ce => "CE"
}
