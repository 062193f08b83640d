// What the ranges of a pair say together.

import ./dates { Certainty, Date }
import ./kinds { Kind }
import ./ranges { Range }
import ./runs { Span }
import ./years { Year }

// What narrowing needs to know of the dates that a range comes from.
pub data Sources {
  finest: Kind,
  // The finest of those that are a year, a decade or a span of them, with no open end.
  written: Kind?,
  // The least doubt that any of them has. The range has the most.
  surest: Certainty,
  has_stated_margin: Bool,
}

pub fn Sources.of(date: Date) -> Sources {
  kind = kinds.of_date(date)
  is_written = kind is :year | :decade and date.shape is :during(_) | :between(_, _)
  Sources {
    finest: kind,
    written: if is_written { kind } else { none },
    surest: date.certainty,
    has_stated_margin: date.shape.has(point => point.stated_margin is not none),
  }
}

fn Sources.with(self, other: Sources) -> Sources {
  Sources {
    finest: if @finest.is_finer_than(other.finest) { @finest } else { other.finest },
    written: if @keeps_years_beside(other.written) { @written } else { other.written },
    surest: if @surest.is_surer_than(other.surest) { @surest } else { other.surest },
    has_stated_margin: @has_stated_margin or other.has_stated_margin,
  }
}

// Whether the curator wrote years that are finer than this kind, if there's one, and so mustn't be
// cut.
fn Sources.keeps_years_beside(self, other: Kind?) -> Bool {
  @written is some(kind)
    and if other is some(other_kind) { kind.is_finer_than(other_kind) } else { true }
}

// A range with its sources. It's that of one date of a pair, or of one of its alternatives, or the
// result of narrowing them.
pub data Sourced { range: Range, sources: Sources }

pub type Verdict =
  | narrowed(List<Sourced>)  // There's one for each alternative.
  | doubtful  // A doubtful date would take a year from a surer one.
  | too_wide  // A stated margin covers a gap between alternatives, and mustn't be cut.
  | disagreeing

// Whether a range loses no year that two others both allow, adds none that neither allows, and has
// the marks of both.
pub spec fn is_narrowing(range: Range, one: Range, other: Range) -> Bool {
  (every year: Int {
    (if one.covers(year) and other.covers(year) { range.covers(year) })
      and if range.covers(year) { one.covers(year) or other.covers(year) }
  })
    and Int(range.certainty) == max(Int(one.certainty), Int(other.certainty))
    and range.is_approximate == (one.is_approximate or other.is_approximate)
}

// Whether each year of a range is in one of the parts.
pub spec fn is_covered(whole: Range, parts: [Sourced]) -> Bool {
  every year: Year {
    if whole.covers(year) {
      any part in parts { part.range.covers(year) }
    }
  }
}

// Whether a range has no year that lies between two alternatives and is in none of them.
pub spec fn fills_no_gap(range: Range, alternatives: [Range]) -> Bool {
  every year: Year {
    if range.covers(year)
        and (any one in alternatives { one.latest is some(end) and end < year })
        and (any other in alternatives { other.earliest is some(start) and year < start }) {
      any alternative in alternatives { alternative.covers(year) }
    }
  }
}

// Narrows two dates, of which at most one has alternatives.
pub fn narrow(first: [Sourced], second: [Sourced]) -> Verdict {
  proved require min(first.size, second.size) == 1
  proved require every item in first { item.range.runs_forward() }
  proved require every item in second { item.range.runs_forward() }

  // Each alternative is narrowed, and stays a range of its own.
  claim if result is :narrowed(results) {
    results.size == max(first.size, second.size) and every at, item in results {
      item.comes_from(alternative_at(first, at), alternative_at(second, at))
    }
  }

  // Alternatives never become a claim about the years between them.
  claim if result is :narrowed(results) {
    every item in results {
      fills_no_gap(item.range, first.map(it => it.range))
        and fills_no_gap(item.range, second.map(it => it.range))
    }
  }

  // A doubtful date never takes a year from a surer one.
  claim if result is :narrowed(results) {
    every at in 0..results.size {
      (if alternative_at(first, at).is_surer_than(alternative_at(second, at)) {
        is_covered(alternative_at(first, at).range, results)
      })
        and if alternative_at(second, at).is_surer_than(alternative_at(first, at)) {
          is_covered(alternative_at(second, at).range, results)
        }
    }
  }

  // The dates disagree just if an alternative shares no year with the other date, whatever their
  // doubt. Otherwise only doubt or a stated margin keeps them apart.
  claim (result is :disagreeing) == any at in 0..max(first.size, second.size) {
    not share_a_year(alternative_at(first, at).range, alternative_at(second, at).range)
  }

  claim if result is :doubtful {
    any one in first {
      any other in second { one.is_surer_than(other) or other.is_surer_than(one) }
    }
  }

  claim if result is :too_wide {
    alternative_at(first, 0).sources.has_stated_margin
      or alternative_at(second, 0).sources.has_stated_margin
  }

  // Even written years are cut, if the other date's alternatives rule some of them out.
  (cuts_first, cuts_second) = (leave_a_gap(second), leave_a_gap(first))
  var narrowed = List<Sourced>()
  for at in 0..max(first.size, second.size) {
    (one, other) = (alternative_at(first, at), alternative_at(second, at))
    if not share_a_year(one.range, other.range) { return :disagreeing }
    narrowed.push(combine(one, other, cuts_first, cuts_second))
  }

  if (cuts_first and first[0].sources.has_stated_margin)
      or (cuts_second and second[0].sources.has_stated_margin) {
    return :too_wide
  }

  if is_spared(first, second, narrowed) and is_spared(second, first, narrowed) {
    :narrowed(narrowed)
  } else {
    :doubtful
  }
}

// Whether some year between two alternatives is in none of them.
fn leave_a_gap(alternatives: [Sourced]) -> Bool {
  proved require every item in alternatives { item.range.runs_forward() }
  claim every range: Range {
    result or fills_no_gap(range, alternatives.map(it => it.range))
  }

  alternatives.size > 1 and runs_of(alternatives).size > 1
}

// A date with no alternatives stands beside each of the other's.
pub fn alternative_at(alternatives: [Sourced], at: Size) -> read Sourced {
  proved require alternatives.size == 1 or at < alternatives.size

  alternatives[if alternatives.size == 1 { 0 } else { at }]
}

pub fn share_a_year(one: Range, other: Range) -> Bool {
  claim every year: Int {
    if one.covers(year) and other.covers(year) { result }
  }

  claim if result and one.runs_forward() and other.runs_forward() {
    year = years.later_start(one.earliest, other.earliest)
      else years.earlier_end(one.latest, other.latest)
      else 1
    one.covers(year) and other.covers(year)
  }

  years.runs_forward(one.earliest, other.latest) and years.runs_forward(other.earliest, one.latest)
}

pub spec fn Sourced.comes_from(self, one: Sourced, other: Sourced) -> Bool {
  is_narrowing(@range, one.range, other.range)
    and (if one.range.is_marked() and other.range.is_marked() { @range.is_marked() })
    and @range.has_comma()
    and Int(@sources.surest) == min(Int(one.sources.surest), Int(other.sources.surest))
}

fn combine(one: Sourced, other: Sourced, cuts_one: Bool, cuts_other: Bool) -> Sourced {
  proved require share_a_year(one.range, other.range)
  claim result.comes_from(one, other)

  // Only written years reach beyond the other date.
  claim if one.sources.written is none and other.sources.written is none {
    every year: Int {
      result.range.covers(year) == (one.range.covers(year) and other.range.covers(year))
    }
  }

  claim every year: Int {
    if result.range.covers(year) {
      (if cuts_one { other.range.covers(year) }) and if cuts_other { one.range.covers(year) }
    }
  }

  (left, right) = (one.range, other.range)
  (earliest, latest) = if not cuts_one and one.sources.keeps_years_beside(other.sources.finest) {
    (left.earliest, left.latest)
  } else if not cuts_other and other.sources.keeps_years_beside(one.sources.finest) {
    (right.earliest, right.latest)
  } else {
    (years.later_start(left.earliest, right.earliest), years.earlier_end(left.latest, right.latest))
  }

  range = Range {
    ..left,
    earliest,
    latest,
    certainty: if left.certainty.is_surer_than(right.certainty) {
      right.certainty
    } else {
      left.certainty
    },
    is_approximate: left.is_approximate or right.is_approximate,
    wording: "{left.wording}, {right.wording}",
  }

  Sourced { range, sources: one.sources.with(other.sources) }
}

// Whether a date keeps all its years wherever it's surer than the other.
fn is_spared(own: [Sourced], others: [Sourced], narrowed: [Sourced]) -> Bool {
  proved require min(own.size, others.size) == 1 and narrowed.size == max(own.size, others.size)
  claim if result {
    every at in 0..narrowed.size {
      if alternative_at(own, at).is_surer_than(alternative_at(others, at)) {
        is_covered(alternative_at(own, at).range, narrowed)
      }
    }
  }

  claim result or any item in own {
    any other in others { item.is_surer_than(other) }
  }

  if own is [only] {
    is_surer = others.any(other => only.is_surer_than(other))
    return not is_surer or cover(narrowed, only.range)
  }

  for at, item in own {
    if item.is_surer_than(others[0]) and not cover(narrowed[at..at + 1], item.range) {
      return false
    }
  }

  true
}

pub fn Sourced.is_surer_than(self, other: Sourced) -> Bool {
  @sources.surest.is_surer_than(other.range.certainty)
}

fn cover(parts: [Sourced], whole: Range) -> Bool {
  claim if result { is_covered(whole, parts) }

  runs.cover(runs_of(parts), whole.span())
}

fn runs_of(parts: [Sourced]) -> List<Span> { runs.join(parts.map(part => part.range.span())) }
