// The standard wording of a date.

import ./conventions { EraStyle, Period }
import ./dates { Certainty, Date, Era, Extent, Fraction, Limit, Part, Point, Shape, Stage, Unit }
import ./years { Bounds, Year, Years }

// `says_ad` makes a date AD say so, where it would seem to share its neighbor's era.
pub data Style { eras: EraStyle, says_ad: Bool, periods: [Period] }

// `event` goes between the doubt and the years, as in "possibly altered about 1850".
pub fn of_date(date: Date, event: Str, style: Style) -> Text {
  claim if date.certainty == :probable { result.starts_with("probably ") }
  claim if date.certainty == :possible { result.starts_with("possibly ") }
  claim if date.shape.is_approximate() { result.contains("about ") }

  "{of_certainty(date.certainty)}{event}{of_shape(date.shape, style)}"
}

// Whether two dates of a pair, each with its alternatives, would be misread if just a comma parted
// their wordings.
pub fn run_together(first: [Date], second: [Date]) -> Bool {
  one = first.last() else return false
  next = second.first() else return false
  are_opposite_limits(one, next)
    or (dates.any_bc(first) != dates.any_bc(second) and look_alike(one, next))
}

// Whether a date has to say that it's AD, lest its next alternative read as shortened from it, as
// in "1556 or 57 CE".
pub fn would_shorten(date: Date, next: Date, eras: EraStyle) -> Bool {
  (start, end) = date.shape.outer_points() else return false
  (other, _) = next.shape.outer_points() else return false
  next.shape.ends() is none
    and start.unit is not :numbered(:year | :decade | :hundred, 1..=999, _)
    and is_shortened_by(end, other, eras)
}

// Whether one point is written with no era, and the next with two digits at most and an era after
// it.
fn is_shortened_by(point: Point, next: Point, eras: EraStyle) -> Bool {
  :numbered(:year | :decade | :hundred, number, :ad) = point.unit else return false
  :numbered(scale, short, :ad) = next.unit else return false
  number >= 1000 and short < 100 and (scale == :decade or (scale == :year and eras == :bce_ce))
}

// Returns the "or" between two sides, given the dates that it touches. A comma keeps those of "Ming
// dynasty, 1500, or 100 BC, Han dynasty" from sharing an era or any digits.
pub fn between_sides(first: [Date], second: [Date]) -> Str {
  from constants

  (_, end) = first.last()?.shape.outer_points() else return " or "
  (start, _) = second.first()?.shape.outer_points() else return " or "
  if end.unit is :period(_, _) or start.unit is :period(_, _) { return " or " }
  is_short = start.unit is :numbered(:year | :decade, 1..=99, _)
  if is_short or dates.any_bc(first) or dates.any_bc(second) { ", or " } else { " or " }
}

// "After the Ming dynasty, before 1700" reads as one date.
fn are_opposite_limits(one: Date, next: Date) -> Bool {
  if next.certainty != :certain { return false }
  match (one.shape, next.shape) {
    (:after(lower), :before(upper)) | (:before(upper), :after(lower)) =>
      not lower.is_inclusive and not upper.is_inclusive
    (:before(upper), :between(_, _)) => not upper.is_inclusive
    else => false
  }
}

// The first of "1st millennium, 1st century BC or later" could borrow its era from the second.
fn look_alike(one: Date, next: Date) -> Bool {
  (_, end) = one.shape.outer_points() else return false
  (start, _) = next.shape.outer_points() else return false
  match (end.unit, start.unit) {
    (:numbered(:century | :millennium, _, _), :numbered(:century | :millennium, _, _)) => true
    (:numbered(:decade | :hundred, _, _), :numbered(:decade | :hundred, _, _)) => true
    else => false
  }
}

table of_certainty(certainty: Certainty) -> Str {
  :certain  => ""
  :probable => "probably "
  :possible => "possibly "
}

fn of_shape(shape: Shape, style: Style) -> Text {
  claim if shape.is_approximate() { result.contains("about ") }

  match shape {
    :during(extent) => of_extent(extent, style)
    :after(limit) if limit.is_inclusive => "{of_extent(limit.extent, style)} or later"
    :before(limit) if limit.is_inclusive => "{of_extent(limit.extent, style)} or earlier"
    :after(limit) => "after {of_limit(limit, style)}"
    :before(limit) => "before {of_limit(limit, style)}"
    :later(_) => "later"
    :between(lower, upper) => {
      after = if lower.is_inclusive { "no earlier than" } else { "after" }
      before = if upper.is_inclusive { "no later than" } else { "before" }
      says_ad = style.says_ad or is_shortened_by(lower.extent.start, upper.extent.start, style.eras)
      "{after} {of_limit(lower, Style { ..style, says_ad })} and {before} {of_limit(upper, style)}"
    }
  }
}

fn of_limit(limit: Limit, style: Style) -> Text {
  start = limit.extent.start
  the = if start.is_approximate { "" } else { article(start.unit) }
  "{the}{of_extent(limit.extent, style)}"
}

fn article(unit: Unit) -> Str {
  if unit is :numbered(:year, _, _) { "" } else { "the " }
}

fn of_extent(extent: Extent, style: Style) -> Text {
  claim if extent.start.is_approximate or extent.last_point().is_approximate {
    result.contains("about ")
  }

  start = extent.start
  end = extent.end else return of_about(start) + of_point(start, style)
  if end.is_approximate and not start.is_approximate {
    return "{of_point(start, style)} to {of_about(end)}{of_point(end, style)}"
  }

  // An "about" at the start of a span covers its end too.
  span = of_short_span(start, end, style) else "{of_point(start, style)} to {of_point(end, style)}"
  of_about(start) + span
}

fn of_about(point: Point) -> Text {
  if point.is_approximate { "about {article(point.unit)}" } else { "" }
}

// Writes what both ends share just once, as in "500–400 BC" or "late 18th to early 19th century".
fn of_short_span(start: Point, end: Point, style: Style) -> Text? {
  :numbered(scale, from, era) = start.unit else return none
  :numbered(end_scale, to, end_era) = end.unit else return none
  if scale != end_scale or era != end_era { return none }

  match scale {
    :year if start.part == :whole and end.part == :whole => {
      of_year("{digits(from)}–{digits(to)}", from, era, style)
    }
    :century | :millennium if end.part is not :fraction(_) => {
      "{of_part(start.part, "the ")}{ordinal(from)} to {of_point(end, style)}"
    }
    else => none
  }
}

fn of_point(point: Point, style: Style) -> Text {
  // A house's "Late Bronze Age" isn't the late part of its "Bronze Age".
  if point.unit is :period(name, _)
      and point.part is :stage(stage)
      and style.periods.any(period => is_named(period, stage, name)) {
    return "{in_full(stage)} of the {of_unit(point.unit, style)}"
  }

  margin = if point.stated_margin is some(years) { " ± {digits(years)}" } else { "" }
  of_part(point.part, article(point.unit)) + of_unit(point.unit, style) + margin
}

// Whether one of a period's names is a stage, a space or a hyphen, and `rest`.
fn is_named(period: Period, stage: Stage, rest: Str) -> Bool {
  has_parts(period.name, stage.name, rest)
    or period.other_names.any(name => has_parts(name, stage.name, rest))
}

fn has_parts(name: Str, first: Str, last: Str) -> Bool {
  name.size == first.size + 1 + last.size
    and name.first_bytes(first.size).equals_no_case_ascii(first)
    and name.last_bytes(last.size).equals_no_case_ascii(last)
}

table in_full(stage: Stage) -> Str {
  :early     => "early part"
  :mid       => "middle"
  :late      => "latter part"
  :beginning => "beginning"
  :end       => "end"
}

// Returns the words that go before the unit.
fn of_part(part: Part, the: Str) -> Text {
  match part {
    :whole => ""
    :stage(:mid) => "mid-"
    :stage(stage) if stage is :early | :late => "{stage.name} "
    :stage(stage) => "{stage.name} of {the}"
    :fraction(fraction) => "{of_position(fraction)} {fraction.slice.name} of {the}"
    :month(name, some(day)) => "{day} {name} "
    :month(name, none) => "{name} "
  }
}

fn of_position(fraction: Fraction) -> Text {
  match fraction.position {
    1 => "first"
    2 => "second"
    last if last == fraction.slice.per_unit => "last"
    3 => "third"
    other => ordinal(other)
  }
}

fn of_unit(unit: Unit, style: Style) -> Text {
  match unit {
    :numbered(:year, number, era) => of_year(digits(number), number, era, style)
    :numbered(:decade | :hundred, number, era) => {
      "{digits(number)}s{era_suffix(era, style, is_unclear: number < 1000)}"
    }
    :numbered(scale, number, era) => {
      "{ordinal(number)} {scale.name}{era_suffix(era, style, is_unclear: false)}"
    }
    :period(name, years) => name + of_own_years(name, years, style)
  }
}

// Returns a period's years in brackets, unless they're the house's.
fn of_own_years(name: Str, years: Years, style: Style) -> Text {
  usual = style.periods.first_where(period => period.name == name)
  if (usual?.first, usual?.last) == (years.first, years.last) { return "" }
  " ({of_span(years.first, years.last, style.eras)})"
}

// Writes a span in figures, as in "1615–1868" or "206 BC to AD 220".
fn of_span(first: Year, last: Year, eras: EraStyle) -> Text {
  (first_era, last_era) = (era_of(first), era_of(last))
  alone = Style { eras, says_ad: first_era != last_era, periods: [] }
  if first_era == last_era {
    return of_year("{digits(first)}–{digits(last)}", first, first_era, alone)
  }

  "{of_year(digits(first), first, :bc, alone)} to {of_year(digits(last), last, :ad, alone)}"
}

// Writes some years in figures. Returns none if both ends are open.
pub fn of_bounds(bounds: Bounds, eras: EraStyle) -> Text? {
  claim (result is none) == (bounds.earliest is none and bounds.latest is none)

  // Each end is written, or else said to be open.
  claim if result is some(text) {
    not text.is_empty()
      and (if bounds.earliest is some(year) {
        text.contains(digits(year))
      } else {
        text.ends_with(" or earlier")
      })
      and if bounds.latest is some(year) {
        text.contains(digits(year))
      } else {
        text.ends_with(" or later")
      }
  }

  match (bounds.earliest, bounds.latest) {
    (some(first), some(last)) if first == last => of_lone_year(first, eras)
    (some(first), some(last)) => of_span(first, last, eras)
    (some(first), none) => "{of_lone_year(first, eras)} or later"
    (none, some(last)) => "{of_lone_year(last, eras)} or earlier"
    (none, none) => none
  }
}

fn of_lone_year(year: Year, eras: EraStyle) -> Text {
  of_year(digits(year), year, era_of(year), Style { eras, says_ad: false, periods: [] })
}

fn era_of(year: Year) -> Era {
  if year < 0 { :bc } else { :ad }
}

// A year before 1000 shows its era, so that a visitor can tell that it's a year.
fn of_year(written: Str, number: Int, era: Era, style: Style) -> Text {
  suffix = era_suffix(era, style, is_unclear: number < 1000)
  if suffix == " AD" { "AD {written}" } else { "{written}{suffix}" }
}

fn era_suffix(era: Era, style: Style, is_unclear: Bool) -> Text {
  if era == :bc or is_unclear or style.says_ad { " {of_era(era, style.eras)}" } else { "" }
}

fn ordinal(number: Int) -> Text {
  suffix = match number % 10 {
    _ if 11 <= number % 100 <= 13 => "th"
    1 => "st"
    2 => "nd"
    3 => "rd"
    else => "th"
  }

  "{number}{suffix}"
}

// Leaves out the minus of a year BC, since its era says that.
fn digits(number: Int) -> Text {
  if -10_000 < number < 10_000 { "{number.abs()}" } else { number.with_commas().trim_prefix("-") }
}

table of_era(era: Era, style: EraStyle) -> Str {
  :bc | :bc_ad  => "BC"
  :ad | :bc_ad  => "AD"
  :bc | :bce_ce => "BCE"
  :ad | :bce_ce => "CE"
}
