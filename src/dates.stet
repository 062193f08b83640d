// What a date says, apart from how it was spelled, and the years that it allows.

import ./conventions { CenturyStart, Conventions, Margin, Margins, Role, Share }
import ./years { Bounds, Year, Years }

pub type Era = bc | ad

// Nine digits reach back well past the first stone tools.
pub type Number = Int where 0 <= it <= 999_999_999
pub type Count = Int where 1 <= it <= 999_999_999

// `hundred` is "the 1800s" when that means a hundred years.
pub type Scale = year | decade | hundred | century | millennium

// A stretch of time that has a name. Its number is the one that's written, such as 1850 for the
// 1850s and 18 for the 18th century.
pub type Unit = numbered(Scale, Count, Era) | period(Text, Years)

pub fn Unit.years(self, start: CenturyStart) -> Years {
  match self {
    :numbered(:year, number, era) => counted(number, number, era)
    :numbered(:decade, number, era) => counted(number, number + 9, era)
    :numbered(:hundred, number, era) => counted(number, number + 99, era)
    :numbered(:century, number, era) => nth(number, 100, era, start)
    :numbered(:millennium, number, era) => nth(number, 1000, era, start)
    :period(_, years) => years
  }
}

fn nth(number: Count, length: Int, era: Era, start: CenturyStart) -> Years {
  require length == 100 or length == 1000

  match start {
    // With no year zero to begin on, the first one is a year short.
    :year_00 => counted(max((number - 1) * length, 1), number * length - 1, era)
    :year_01 => counted((number - 1) * length + 1, number * length, era)
  }
}

// Returns the years that are numbered from `low` to `high` in an era. Those BC count down.
fn counted(low: Int, high: Int, era: Era) -> Years {
  require 1 <= low <= high <= 1_000_000_000_000

  match era {
    :ad => Years { first: low, last: high }
    :bc => Years { first: -high, last: -low }
  }
}

pub type Stage = early | mid | late | beginning | end

pub table Slice | per_unit: Int {
  half          | 2
  third         | 3
  quarter       | 4
  decade        | 10
}

// The third quarter, say.
pub data Fraction { position: Int, slice: Slice } where 1 <= position <= slice.per_unit

pub type Day = Int where 1 <= it <= 31

// Which part of a unit is meant. A month or a season is only kept for the label.
pub type Part = whole | stage(Stage) | fraction(Fraction) | month(Text, Day?)

// A unit or a part of one, such as "late 18th century".
pub data Point {
  unit: Unit,
  part: Part,
  is_approximate: Bool,
  // The 100 of "1200 ± 100", which takes the place of the house's margin.
  stated_margin: Margin? = none,
} where stated_margin is none or is_approximate

// The year that a point names, if it's a year with no "about".
pub spec fn Point.exact_year(self) -> Int? {
  :numbered(:year, number, era) = @unit else return none
  if @is_approximate { none } else if era == :bc { -number } else { number }
}

fn Point.margin(self, about: Margins) -> Margin {
  if @stated_margin is some(stated) { return stated }
  if not @is_approximate { return 0 }
  match @unit {
    :numbered(:year, _, :ad) => about.year
    :numbered(:year, _, :bc) => about.year_bc
    :numbered(:decade, _, _) => about.decade
    :numbered(:hundred | :century, _, _) => about.century
    :numbered(:millennium, _, _) => about.millennium
    :period(_, _) => about.period
  }
}

// Returns its years without any margin for "about".
fn Point.years(self, house: Conventions) -> Years {
  whole = @unit.years(house.century_start)
  match @part {
    :whole | :month(_, _) => whole
    :stage(stage) => {
      share = share_of(stage, house)
      whole.portion(share.from, share.to, 100)
    }
    :fraction(Fraction { position, slice }) => whole.portion(position - 1, position, slice.per_unit)
  }
}

// One point, or a span from one to another.
pub data Extent { start: Point, end: Point? = none }

pub fn Extent.last_point(self) -> Point { @end else @start }

pub fn Extent.years(self, house: Conventions) -> Years? {
  first = @start.years(house).first
  last = @last_point().years(house).last
  if first <= last { Years { first, last } } else { none }
}

fn Extent.has(self, test: fn(Point) -> Bool) -> Bool { test(@start) or test(@last_point()) }

// One end of a date. "1850 or later" is inclusive, and "after 1850" isn't.
pub data Limit { extent: Extent, is_inclusive: Bool }

pub type Shape =
  | during(Extent)
  | after(Limit)
  | before(Limit)
  | between(Limit, Limit)
  // "Altered later" holds the earliest year of the date that it counts from.
  | later(Year?)

// Returns none if it runs backward. Swapping the ends would be a guess at which was mistyped.
pub fn Shape.bounds(self, house: Conventions) -> Bounds? {
  // An open end stays open, and no other end is.
  claim if result is some(bounds) {
    (bounds.earliest is none) == (self is :before(_) | :later(none))
      and (bounds.latest is none) == (self is :after(_) | :later(_))
  }

  // "1850" is that year alone, and "1850-1860" is refused only if it runs backward.
  claim if self is :during(extent)
      and extent.start.exact_year() is some(first)
      and extent.last_point().exact_year() is some(last) {
    if first <= last {
      result is some(bounds) and bounds.earliest == first and bounds.latest == last
    } else {
      result is none
    }
  }

  // "1200 ± 100" is approximate, and reaches just that far each way whatever the house's margin is.
  claim if self is :during(extent)
      and extent.end is none
      and extent.start.unit is :numbered(:year, number, era)
      and extent.start.stated_margin is some(margin) {
    @is_approximate()
      and result is some(bounds)
      and bounds.earliest is some(earliest)
      and bounds.latest is some(latest)
      and years.steps_between(earliest, if era == :bc { -number } else { number }) == margin
      and years.steps_between(if era == :bc { -number } else { number }, latest) == margin
  }

  match self {
    :during(extent) => {
      limit = Limit { extent, is_inclusive: true }
      bounds_between(limit, limit, house)
    }
    :after(limit) => Bounds { earliest: try limit.earliest(house), latest: none }
    :before(limit) => Bounds { earliest: none, latest: try limit.latest(house) }
    :between(lower, upper) => bounds_between(lower, upper, house)
    :later(earliest) => Bounds { earliest, latest: none }
  }
}

fn bounds_between(lower: Limit, upper: Limit, house: Conventions) -> Bounds? {
  earliest = try lower.earliest(house)
  latest = try upper.latest(house)
  if earliest <= latest { Bounds { earliest, latest } } else { none }
}

fn Limit.earliest(self, house: Conventions) -> Year? {
  named = try @extent.years(house)
  margin = @extent.start.margin(house.about)
  if @excludes_its_years() {
    years.shift(named.last, 1 - margin)
  } else {
    years.shift(named.first, -margin)
  }
}

fn Limit.latest(self, house: Conventions) -> Year? {
  named = try @extent.years(house)
  margin = @extent.last_point().margin(house.about)
  if @excludes_its_years() {
    years.shift(named.first, margin - 1)
  } else {
    years.shift(named.last, margin)
  }
}

// "Before March 1850" may still be in 1850, and "before the end of the 18th century" in 1799.
fn Limit.excludes_its_years(self) -> Bool {
  not @is_inclusive and not @extent.has(point => point.is_a_moment())
}

fn Point.is_a_moment(self) -> Bool {
  @part is :stage(:beginning | :mid | :end) or (@unit is :numbered(:year, _, _) and @part != :whole)
}

pub fn Shape.has(self, test: fn(Point) -> Bool) -> Bool {
  match self {
    :during(extent) => extent.has(test)
    :after(limit) | :before(limit) => limit.extent.has(test)
    :between(lower, upper) => lower.extent.has(test) or upper.extent.has(test)
    :later(_) => false
  }
}

// Returns its two points, if it has two.
pub fn Shape.ends(self) -> (Point, Point)? {
  match self {
    :during(extent) => (extent.start, try extent.end)
    :after(limit) | :before(limit) => (limit.extent.start, try limit.extent.end)
    :between(lower, upper) => (lower.extent.start, upper.extent.last_point())
    :later(_) => none
  }
}

// Returns its first and last points, which may be the same one. "Later" has none.
pub fn Shape.outer_points(self) -> (read Point, read Point)? {
  match self {
    :during(extent) => (extent.start, extent.end else extent.start)
    :after(limit) | :before(limit) => (limit.extent.start, limit.extent.end else limit.extent.start)
    :between(lower, upper) => (lower.extent.start, upper.extent.end else upper.extent.start)
    :later(_) => none
  }
}

pub fn Shape.is_approximate(self) -> Bool { @has(point => point.is_approximate) }

// How sure the phrase is of a date, from most to least.
pub type Certainty = certain | probable | possible

pub fn Certainty.is_surer_than(self, other: Certainty) -> Bool { Int(self) < Int(other) }

// It's an alternative if it's offered in place of the date before it.
pub data Date { shape: Shape, certainty: Certainty, is_alternative: Bool = false }

// Returns the first date and its alternatives.
pub fn with_alternatives(all: [Date]) -> [Date] {
  claim min(all.size, 1) <= result.size <= all.size and result == all[..result.size]

  others = all.slice(1, all.size) else return all
  all[..1 + (others.find_where(date => not date.is_alternative) else others.size)]
}

pub fn any_bc(all: [Date]) -> Bool { all.any(date => date.shape.has(point => point.is_bc())) }

// What a date is the date of.
pub data Topic { event: Text, role: Role }

pub const made = Topic { event: "made", role: :making }

pub fn Point.is_bc(self) -> Bool { @unit is :numbered(_, _, :bc) }

fn share_of(stage: Stage, house: Conventions) -> Share {
  match stage {
    :early => house.early
    :mid => house.mid
    :late => house.late
    :beginning => house.beginning
    :end => house.end
  }
}
