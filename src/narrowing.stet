// What the ranges of a pair say together.

import ./dates { Certainty, Date }
import ./kinds { Kind }
import ./ranges { Range }
import ./years { Year }

// What narrowing needs to know of the dates that a range comes from.
pub data Sources {
  finest: Kind,
  // The finest of those that are a year, a decade or a span of them, with no open end.
  written: Kind?,
  // The least doubt that any of them has. The range has the most.
  surest: Certainty,
  has_stated_margin: Bool,
}

pub fn Sources.of(date: Date) -> Sources {
  kind = kinds.of_date(date)
  is_written = kind is :year | :decade and date.shape is :during(_) | :between(_, _)
  Sources {
    finest: kind,
    written: if is_written { kind } else { none },
    surest: date.certainty,
    has_stated_margin: date.shape.has(point => point.stated_margin is not none),
  }
}

fn Sources.with(self, other: Sources) -> Sources {
  Sources {
    finest: if @finest.is_finer_than(other.finest) { @finest } else { other.finest },
    written: if @keeps_years_beside(other.written) { @written } else { other.written },
    surest: if @surest.is_surer_than(other.surest) { @surest } else { other.surest },
    has_stated_margin: @has_stated_margin or other.has_stated_margin,
  }
}

// Whether the curator wrote years that are finer than this kind, if there's one, and so mustn't be
// cut.
fn Sources.keeps_years_beside(self, other: Kind?) -> Bool {
  @written is some(kind)
    and if other is some(other_kind) { kind.is_finer_than(other_kind) } else { true }
}

// One date of a pair, or one of its alternatives, or the result of narrowing them.
pub data Side { range: Range, sources: Sources }

pub type Verdict =
  | narrowed(List<Side>)  // There's one for each alternative.
  | doubtful              // A doubtful date would take a year from a surer one.
  | too_wide              // A stated margin covers a gap between alternatives, and mustn't be cut.
  | disagreeing

// Whether a range loses no year that two others both allow, adds none that neither allows, and has
// the marks of both.
pub spec fn is_narrowing(range: Range, one: Range, other: Range) -> Bool {
  (every year: Int {
    (if one.covers(year) and other.covers(year) { range.covers(year) })
      and if range.covers(year) { one.covers(year) or other.covers(year) }
  })
    and Int(range.certainty) == max(Int(one.certainty), Int(other.certainty))
    and range.is_approximate == (one.is_approximate or other.is_approximate)
}

// Whether each year of a range is in one of the parts.
pub spec fn is_covered(whole: Range, parts: [Side]) -> Bool {
  every year: Year {
    if whole.covers(year) {
      any part in parts { part.range.covers(year) }
    }
  }
}

// Whether a range has no year that lies between two alternatives and is in none of them.
pub spec fn fills_no_gap(range: Range, alternatives: [Range]) -> Bool {
  every year: Year {
    if range.covers(year)
        and (any one in alternatives { one.latest is some(end) and end < year })
        and (any other in alternatives { other.earliest is some(start) and year < start }) {
      any alternative in alternatives { alternative.covers(year) }
    }
  }
}

// Narrows two dates, of which at most one has alternatives.
pub fn narrow(first: [Side], second: [Side]) -> Verdict {
  proved require min(first.size, second.size) == 1
  proved require every side in first { side.range.runs_forward() }
  proved require every side in second { side.range.runs_forward() }

  // Each alternative is narrowed, and stays a range of its own.
  claim if result is :narrowed(sides) {
    sides.size == max(first.size, second.size)
      and every at, side in sides { side.comes_from(side_at(first, at), side_at(second, at)) }
  }

  // Alternatives never become a claim about the years between them.
  claim if result is :narrowed(sides) {
    every side in sides {
      fills_no_gap(side.range, first.map(it => it.range))
        and fills_no_gap(side.range, second.map(it => it.range))
    }
  }

  // A doubtful date never takes a year from a surer one.
  claim if result is :narrowed(sides) {
    every at in 0..sides.size {
      (if side_at(first, at).is_surer_than(side_at(second, at)) {
        is_covered(side_at(first, at).range, sides)
      })
        and if side_at(second, at).is_surer_than(side_at(first, at)) {
          is_covered(side_at(second, at).range, sides)
        }
    }
  }

  // The dates disagree just if an alternative shares no year with the other date, whatever their
  // doubt. Otherwise only doubt or a stated margin keeps them apart.
  claim (result is :disagreeing) == any at in 0..max(first.size, second.size) {
    not share_a_year(side_at(first, at).range, side_at(second, at).range)
  }

  claim if result is :doubtful {
    any one in first {
      any other in second { one.is_surer_than(other) or other.is_surer_than(one) }
    }
  }

  claim if result is :too_wide {
    side_at(first, 0).sources.has_stated_margin or side_at(second, 0).sources.has_stated_margin
  }

  // Even written years are cut, if the other date's alternatives rule some of them out.
  (cuts_first, cuts_second) = (leave_a_gap(second), leave_a_gap(first))
  var narrowed = List<Side>()
  for at in 0..max(first.size, second.size) {
    (one, other) = (side_at(first, at), side_at(second, at))
    if not share_a_year(one.range, other.range) { return :disagreeing }
    narrowed.push(combine(one, other, cuts_first, cuts_second))
  }

  if (cuts_first and first[0].sources.has_stated_margin)
      or (cuts_second and second[0].sources.has_stated_margin) {
    return :too_wide
  }

  if is_spared(first, second, narrowed) and is_spared(second, first, narrowed) {
    :narrowed(narrowed)
  } else {
    :doubtful
  }
}

// Whether some year between two alternatives is in none of them.
fn leave_a_gap(alternatives: [Side]) -> Bool {
  proved require every side in alternatives { side.range.runs_forward() }
  claim every range: Range {
    result or fills_no_gap(range, alternatives.map(it => it.range))
  }

  [first, _, ..] = alternatives else return false
  var whole = copy first.range
  for done, side in alternatives {
    invariant every earlier in alternatives[..done] {
      years.starts_by(whole.earliest, earlier.range.earliest)
        and years.ends_by(earlier.range.latest, whole.latest)
    }

    whole.earliest = years.earlier_start(whole.earliest, side.range.earliest)
    whole.latest = years.later_end(whole.latest, side.range.latest)
  }

  not cover(alternatives, whole)
}

// A date with no alternatives stands beside each of the other's.
pub fn side_at(sides: [Side], at: Size) -> read Side {
  proved require sides.size == 1 or at < sides.size

  sides[if sides.size == 1 { 0 } else { at }]
}

pub fn share_a_year(one: Range, other: Range) -> Bool {
  claim every year: Int {
    if one.covers(year) and other.covers(year) { result }
  }

  claim if result and one.runs_forward() and other.runs_forward() {
    year = years.later_start(one.earliest, other.earliest)
      else years.earlier_end(one.latest, other.latest)
      else 1
    one.covers(year) and other.covers(year)
  }

  years.runs_forward(one.earliest, other.latest) and years.runs_forward(other.earliest, one.latest)
}

pub spec fn Side.comes_from(self, one: Side, other: Side) -> Bool {
  is_narrowing(@range, one.range, other.range)
    and (if one.range.is_marked() and other.range.is_marked() { @range.is_marked() })
    and @range.is_of_a_pair()
    and Int(@sources.surest) == min(Int(one.sources.surest), Int(other.sources.surest))
}

fn combine(one: Side, other: Side, cuts_one: Bool, cuts_other: Bool) -> Side {
  proved require share_a_year(one.range, other.range)
  claim result.comes_from(one, other)

  // Only written years reach beyond the other date.
  claim if one.sources.written is none and other.sources.written is none {
    every year: Int {
      result.range.covers(year) == (one.range.covers(year) and other.range.covers(year))
    }
  }

  claim every year: Int {
    if result.range.covers(year) {
      (if cuts_one { other.range.covers(year) }) and if cuts_other { one.range.covers(year) }
    }
  }

  (left, right) = (one.range, other.range)
  (earliest, latest) = if not cuts_one and one.sources.keeps_years_beside(other.sources.finest) {
    (left.earliest, left.latest)
  } else if not cuts_other and other.sources.keeps_years_beside(one.sources.finest) {
    (right.earliest, right.latest)
  } else {
    (years.later_start(left.earliest, right.earliest), years.earlier_end(left.latest, right.latest))
  }

  range = Range {
    ..left,
    earliest,
    latest,
    certainty: if left.certainty.is_surer_than(right.certainty) {
      right.certainty
    } else {
      left.certainty
    },
    is_approximate: left.is_approximate or right.is_approximate,
    wording: "{left.wording}, {right.wording}",
  }

  Side { range, sources: one.sources.with(other.sources) }
}

// Whether a date keeps all its years wherever it's surer than the other.
fn is_spared(own: [Side], others: [Side], narrowed: [Side]) -> Bool {
  proved require min(own.size, others.size) == 1 and narrowed.size == max(own.size, others.size)
  claim if result {
    every at in 0..narrowed.size {
      if side_at(own, at).is_surer_than(side_at(others, at)) {
        is_covered(side_at(own, at).range, narrowed)
      }
    }
  }

  claim result or any side in own {
    any other in others { side.is_surer_than(other) }
  }

  if own is [only] {
    is_surer = others.any(other => only.is_surer_than(other))
    return not is_surer or cover(narrowed, only.range)
  }

  for at, side in own {
    if side.is_surer_than(others[0]) and not cover(narrowed[at..at + 1], side.range) {
      return false
    }
  }

  true
}

pub fn Side.is_surer_than(self, other: Side) -> Bool {
  @sources.surest.is_surer_than(other.range.certainty)
}

// Sweeps through the parts in order, where `next` is the first year that none has covered yet.
fn cover(parts: [Side], whole: Range) -> Bool {
  claim if result { is_covered(whole, parts) }

  var (next, last) = whole.ends()
  for (from, to) in parts.map(part => part.range.ends()).sorted() {
    invariant every year: Year {
      if whole.covers(year) and year < next {
        any part in parts { part.range.covers(year) }
      }
    }

    if from > next { break }
    if to >= last { return true }
    next = max(next, if to == -1 { 1 } else { to + 1 })
  }

  false
}
