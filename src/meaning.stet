// Works out the date that some drafts stand for, or refuses them.

import ./conventions { Conventions, Hundreds, Slash }
import ./dates { Certainty, Count, Date, Era, Extent, Limit, Point, Scale, Shape, Unit }
import ./grammar { Draft }
import ./ranges { Origin, Range }
import ./shorthand
import ./statements { Statement }
import ./vocabulary { Marks }

// A statement's dates, and the range of each.
pub data Meaning { dates: List<Date>, ranges: List<Range> }

// Returns none if the statement is refused. `earlier` has the ranges that the phrase gave before
// it, and `origin` is theirs.
pub fn of_statement(
  statement: Statement,
  earlier: [Range],
  origin: Origin?,
  house: Conventions,
) -> Meaning? {
  proved require if statement.when is :written(drafts) { drafts.size > 0 }
  claim if result?.ranges is some(made) {
    made.size > 0 and every range in made { range.is_faithful() }
  }

  claim if result is some(meant) {
    meant.dates.size == meant.ranges.size and every at, range in meant.ranges {
      ranges.is_range_of(range, meant.dates[at], house)
        and (range.group >= earlier.size or statement.tie == :side)
    }
  }

  // The marks that stood apart from the date are on all of its ranges.
  claim if result?.ranges is some(made) {
    every range in made {
      range.shows(statement.marks)
        and if statement.when is :written(_) { range.has(statement.marks) }
    }
  }

  claim if result is some(meant) and statement.when is :later {
    meant.dates is [date] and date.shape is :later(_)
  }

  // Each draft is in its own range, or its span's, which has its marks and its open end.
  claim if result?.ranges is some(made) and statement.when is :written(drafts) {
    made.size == runs_in(drafts, house.slash) and every at, draft in drafts {
      made.get(runs_in(drafts[..at + 1], house.slash) - 1) is some(range)
        and is_range_for(draft, range)
    }
  }

  // "After 1850" has no last year and "before 1850" no first, unless it's one end of a span. An
  // event that's only "later" has no last year.
  claim if result?.ranges is some(made) and statement.when is :written(drafts) {
    every at, draft in drafts {
      if stands_alone(drafts, at, house.slash) {
        made.get(runs_in(drafts[..at + 1], house.slash) - 1) is some(range)
          and (if draft.opener is some(:after | :since | :not_before) { range.latest is none })
          and (if draft.opener is some(:before | :by | :not_after) { range.earliest is none })
      }
    }
  }

  claim if result?.ranges is some(made) and statement.when is :later {
    every range in made { range.latest is none }
  }

  // It's open from the last date of making, whatever has happened since.
  claim if result?.ranges is some(made) and statement.when is :later and origin is some(making) {
    every range in made { range.earliest == making.earliest }
  }

  // No end is open unless a word opens it.
  claim if result?.ranges is some(made)
      and statement.when is :written(drafts)
      and are_closed(drafts) {
    every range in made { range.earliest is not none and range.latest is not none }
  }

  var found: List<Date> = match statement.when {
    :written(written) => try dates_of(written, statement.marks, house)
    :later => [try later_than(earlier, origin, statement.marks)]
  }

  if edit found.first() is some(date) { date.is_alternative = statement.tie == :side }
  made = try ranges.of_dates(statement.topic, statement.last_topic, found, earlier, house)
  Meaning { dates: found, ranges: made }
}

pub fn ranges_of(
  statement: Statement,
  earlier: [Range],
  origin: Origin?,
  house: Conventions,
) -> List<Range>? {
  proved require statement.has_drafts()

  (try of_statement(statement, earlier, origin, house)).ranges
}

// Counts the spans, and the drafts that are in none.
pub spec fn runs_in(drafts: [Draft], slash: Slash) -> Int {
  if drafts.size == 0 {
    0
  } else {
    1 + drafts[1..].count(draft => not shorthand.makes_span(draft.joint, slash))
  }
}

// Whether the draft at `at` is in no span.
spec fn stands_alone(drafts: [Draft], at: Size, slash: Slash) -> Bool {
  (at == 0 or not shorthand.makes_span(drafts[at].joint, slash))
    and (at + 1 == drafts.size or not shorthand.makes_span(drafts[at + 1].joint, slash))
}

spec fn is_opened_by(draft: Draft, shape: Shape) -> Bool {
  (if draft.opener is some(:after | :since | :not_before) { shape is :after(_) })
    and (if draft.opener is some(:before | :by | :not_after) { shape is :before(_) })
}

pub spec fn is_range_for(draft: Draft, range: Range) -> Bool {
  marks_of(range.certainty, range.is_approximate).includes(draft.marks)
    and (if draft.open_end == :later { range.latest is none })
    and (if draft.open_end == :earlier { range.earliest is none })
}

spec fn is_date_for(draft: Draft, date: Date) -> Bool {
  marks_of(date.certainty, date.shape.is_approximate()).includes(draft.marks)
    and (if draft.open_end == :later { date.shape is :after(_) })
    and (if draft.open_end == :earlier { date.shape is :before(_) })
}

spec fn marks_of(certainty: Certainty, is_approximate: Bool) -> Marks {
  Marks { certainty, is_approximate }
}

pub spec fn are_closed(drafts: [Draft]) -> Bool {
  every draft in drafts { draft.opener is none and draft.open_end is none }
}

// Returns a date for each span, and for each draft that's in none.
pub fn dates_of(written: [Draft], marks: Marks, house: Conventions) -> List<Date>? {
  claim if result is some(found) {
    found.size == runs_in(written, house.slash) and every at, draft in written {
      found.get(runs_in(written[..at + 1], house.slash) - 1) is some(date)
        and is_date_for(draft, date)
        and if stands_alone(written, at, house.slash) { is_opened_by(draft, date.shape) }
    }
  }

  claim if result is some(found) {
    every date in found {
      marks_of(date.certainty, date.shape.is_approximate()).includes(marks)
        and if are_closed(written) { date.shape is :during(_) }
    }
  }

  drafts = try shorthand.expand(written, marks, house.slash)
  var found = List<Date>(), start = 0
  for at in 0..drafts.size {
    invariant start <= at and (at < drafts.size or start == at)
    invariant found.size == runs_in(written[..start], house.slash)
    invariant every within in start..min(at + 1, drafts.size) {
      runs_in(written[..within + 1], house.slash) == found.size + 1
    }

    invariant every done in 0..start {
      found.get(runs_in(written[..done + 1], house.slash) - 1) is some(date)
        and is_date_for(written[done], date)
        and if stands_alone(written, done, house.slash) { is_opened_by(written[done], date.shape) }
    }

    // The drafts that are waiting are the ends of a span, and never alternatives.
    invariant every within in start + 1..min(at + 1, drafts.size) { drafts[within].joint == :to }

    next = drafts.get(at + 1)?.joint
    if next == :to { continue }
    run = drafts[start..at + 1]
    is_alternative = drafts[start].joint == :otherwise
    if (is_alternative or next == :otherwise) and grammar.is_bare_from(run) { return none }
    if next == :otherwise and may_share_a_not(run, drafts[at + 1]) { return none }
    found.push(Date { ..try date_of(run, house), is_alternative })
    start = at + 1
  }

  found
}

// All that's known of something "later" is that it didn't come before the making, or else before
// the last date.
fn later_than(earlier: [Range], origin: Origin?, marks: Marks) -> Date? {
  if earlier.is_empty() { return none }
  earliest = if origin is some(making) { making.earliest } else { ranges.start_of_last(earlier) }

  // There's no year for "about" to widen, so it counts as doubt.
  Date {
    shape: :later(earliest),
    certainty: if marks.is_approximate { :possible } else { marks.certainty },
  }
}

// The "not" of "not before 1850 or after 1860" denies both limits. Read as alternatives, they'd
// claim the very years that it rules out.
fn may_share_a_not(drafts: [Draft], next: Draft) -> Bool {
  [only] = drafts else return false
  (only.opener == :not_before and next.opener == :after)
    or (only.opener == :not_after and next.opener == :before)
}

fn date_of(drafts: [Draft], house: Conventions) -> Date? {
  // Two drafts only ever become one date if they're the ends of a span.
  proved require every at in 1..drafts.size { drafts[at].joint == :to }
  claim if result is some(date) {
    (every draft in drafts { is_date_for(draft, date) })
      and (if drafts is [only] { is_opened_by(only, date.shape) })
      and if are_closed(drafts) { date.shape is :during(_) }
  }

  var marks = (try drafts.first()).marks
  marks.add((try drafts.last()).marks)
  shape = try shape_of(drafts, house)
  if runs_backward_in_year(shape) { none } else { Date { shape, certainty: marks.certainty } }
}

// "November-February 1890" could begin in 1889 or end in 1891. Seasons have no order.
fn runs_backward_in_year(shape: Shape) -> Bool {
  (start, end) = shape.ends() else return false
  :month(start_name, start_day) = start.part else return false
  :month(end_name, end_day) = end.part else return false
  first = vocabulary.month_of(start_name) else return false
  last = vocabulary.month_of(end_name) else return false
  has_backward_days = start_day is some(from) and end_day is some(to) and from > to
  start.unit == end.unit and (first > last or (first == last and has_backward_days))
}

fn shape_of(drafts: [Draft], house: Conventions) -> Shape? {
  // "After 1850" has no last year, and "before 1850" no first.
  claim if result is some(shape) and drafts is [only] { is_opened_by(only, shape) }

  extent = try extent_of(drafts, house)
  first = try drafts.first()
  last = try drafts.last()
  is_single = extent.end is none and first.opener is none and first.open_end is none
  if not is_single and drafts.any(draft => draft.margin is not none) { return none }
  if extent.end is some(end) {
    if first.open_end is not none { return none }
    if last.opener is not none { return two_limits(first, extent.start, last, end) }
  }

  inclusive = Limit { extent, is_inclusive: true }
  exclusive = Limit { extent, is_inclusive: false }
  is_span = extent.end is not none
  match (first.opener, last.open_end) {
    (none, none) => :during(extent)
    (some(:between), none) if is_span => :during(extent)
    // "From 1850" has no end, but an object "from the 18th century" was made in it.
    (some(:from), none) if is_span or extent.start.unit is not :numbered(:year, _, _) =>
      :during(extent)
    (some(:from | :since | :not_before), none | some(:later)) | (none, some(:later)) =>
      :after(inclusive)
    (some(:by | :not_after), none | some(:earlier)) | (none, some(:earlier)) => :before(inclusive)
    // "Before 1850-1860" could end in 1849 or in 1860, so only a single point is taken.
    (some(:after), none) if not is_span => :after(exclusive)
    (some(:before), none) if not is_span => :before(exclusive)
    else => none
  }
}

// Reads "after 1850 and before 1860" in either order, or "1850 until 1860".
fn two_limits(first: Draft, start: Point, last: Draft, end: Point) -> Shape? {
  if last.open_end is not none { return none }
  one = Limit { extent: Extent { start }, is_inclusive: first.opener is not some(:after | :before) }
  other = Limit {
    extent: Extent { start: end },
    is_inclusive: last.opener is not some(:after | :before),
  }

  if grammar.is_upper(first.opener) {
    if grammar.is_lower(last.opener) { between(other, one) } else { none }
  } else {
    if grammar.is_upper(last.opener) { between(one, other) } else { none }
  }
}

fn between(lower: Limit, take upper: Limit) -> Shape {
  // The label puts the lower limit first, where its "about" covers both.
  if lower.extent.start.is_approximate { upper.extent.start.is_approximate = true }
  if not lower.is_inclusive or not upper.is_inclusive { return :between(lower, upper) }
  :during(Extent { start: lower.extent.start, end: upper.extent.start })
}

fn extent_of(drafts: [Draft], house: Conventions) -> Extent? {
  match drafts {
    [only] => Extent { start: try point_of(only, house.hundreds, house) }
    [start, end] => {
      // In "1890s-1900s" both are decades, whatever the house means by "1900s" alone.
      has_decade = [start, end].any(it => it.core is :decade(numeral) and numeral.value % 100 != 0)
      hundreds: Hundreds = if has_decade { :decade } else { house.hundreds }
      Extent {
        start: try point_of(start, hundreds, house),
        end: try point_of(end, hundreds, house),
      }
    }
    else => none
  }
}

fn point_of(draft: Draft, hundreds: Hundreds, house: Conventions) -> Point? {
  unit = try unit_of(draft, hundreds)
  if unit.years(house.century_start).first > house.latest_year { return none }
  if draft.part is :month(_, _) and unit is not :numbered(:year, _, _) { return none }

  // A decade is counted as a tenth, which it only is of a century.
  is_decade = draft.part is :fraction(fraction) and fraction.slice == :decade
  if is_decade and unit is not :numbered(:century | :hundred, _, _) { return none }
  match (draft.margin, unit) {
    (none, _) => Point { unit, part: draft.part, is_approximate: draft.marks.is_approximate }
    (some(:years(margin)), :numbered(:year, _, _)) => Point {
      unit,
      part: draft.part,
      is_approximate: true,
      stated_margin: margin,
    }
    else => none
  }
}

fn unit_of(draft: Draft, hundreds: Hundreds) -> Unit? {
  era = draft.era else :ad
  match draft.core {
    :number(numeral) | :decade(numeral)
        if draft.era is none and numeral.value < grammar.smallest_bare_year => {
      return none
    }
    :number(numeral) => :numbered(:year, try Count.of(numeral.value), era)
    :decade(numeral) => {
      :numbered(try scale_of_plural(numeral.value, era, hundreds), try Count.of(numeral.value), era)
    }
    :ordinal(count, scale) => :numbered(try scale, count, era)
    :period(name, years) => :period(name, years)
    :refused_period | :missing => none
  }
}

// Whether a word like "1850s" or "1800s" means ten years or a hundred. Nobody means a hundred by
// "the 2000s".
fn scale_of_plural(number: Int, era: Era, hundreds: Hundreds) -> Scale? {
  if number % 10 != 0 { return none }
  is_hundred = number % 100 == 0 and hundreds == :century and (era == :bc or number < 2000)
  if is_hundred { :hundred } else { :decade }
}
