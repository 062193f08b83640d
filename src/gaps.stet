// Finds the years that alternatives rule out, which a span across them would claim.

import ./ranges { Range }
import ./tokens { Token }
import ./years { Year }

// Whether the making is one step, and a year between two of its alternatives is in none of its
// ranges. With several steps, as in "begun 1503 or 1505, completed 1519", a span has that year even
// if just one of the alternatives is right. If it's in any doubt, as in "1850, possibly 1870", all
// its ranges count as alternatives.
pub fn in_making(all: [Range], has_loose_or: Bool) -> Bool {
  proved require every range in all { range.runs_forward() }

  if all.size < 2 or not is_one_step(all, has_loose_or) { return false }
  parts_a_group(all, all.any(range => range.role == :making and range.certainty != :certain))
}

// Whether each year after one range and before another is in some range of making.
pub spec fn is_filled_between(one: Range, other: Range, all: [Range]) -> Bool {
  every year: Year {
    if one.latest is some(end) and other.earliest is some(start) and end < year < start {
      any range in all { range.role == :making and range.covers(year) }
    }
  }
}

// Whether an unused "or" or slash stands between dates, as in "1850 (Paris) or 1860". The dates
// beside it are alternatives that share no group, and are each only possible.
pub fn has_unused_or(all: [Token], used: Set<Size>) -> Bool {
  var follows_date = false, follows_or = false
  for at, token in all {
    if used.has(at) {
      if follows_or { return true }
      follows_date = true
    } else if follows_date and token.word is :otherwise | :slash {
      follows_or = true
    }
  }

  false
}

// The events of "painted 1850 or printed 1860" are alternatives too, and not steps.
fn is_one_step(all: [Range], has_loose_or: Bool) -> Bool {
  first = all.first_where(range => range.role == :making) else return true
  all.all(range => range.role != :making or range.event == first.event)
    or (has_loose_or and all.all(range => range.role != :making or range.certainty == :possible))
}

// Whether some year that no range of making has lies between two of one group.
fn parts_a_group(all: [Range], is_one_group: Bool) -> Bool {
  proved require every range in all { range.runs_forward() }
  claim result or every one in all {
    every other in all {
      if one.role == :making
          and other.role == :making
          and group_of(one, is_one_group) == group_of(other, is_one_group) {
        is_filled_between(one, other, all)
      }
    }
  }

  spans = spans_of_making(all, is_one_group)
  prove every year: Year {
    if has_year(spans, year) {
      any range in all { range.role == :making and range.covers(year) }
    }
  }

  has_group_in_two_runs(spans)
}

// Returns a span for each range of making, in the order that they begin.
fn spans_of_making(all: [Range], is_one_group: Bool) -> List<Span> {
  claim every range in all {
    if range.role == :making { result.has(Span.of(range, is_one_group)) }
  }

  claim every span in result {
    any range in all {
      range.role == :making and span == Span.of(range, is_one_group)
    }
  }

  var spans = List<Span>()
  for range in all {
    if range.role == :making { spans.push(Span.of(range, is_one_group)) }
  }

  spans.sort_by(span => span.from)
  spans
}

data Span { from: Int, to: Int, group: Int }

fn Span.of(range: Range, is_one_group: Bool) -> Span {
  (from, to) = range.ends()
  Span { from, to, group: group_of(range, is_one_group) }
}

spec fn has_year(spans: [Span], year: Int) -> Bool {
  any span in spans { span.from <= year <= span.to }
}

// Sweeps through sorted spans, where `start` to `end` is the latest unbroken run of years.
fn has_group_in_two_runs(spans: [Span]) -> Bool {
  proved require every at, span in spans {
    every later in spans[at..] { span.from <= later.from }
  }

  claim result or every one in spans {
    every other in spans {
      every year: Year {
        if one.group == other.group and one.from <= year < other.from { has_year(spans, year) }
      }
    }
  }

  first = spans.first() else return false
  var start = first.from, end = first.to, run_starts = Map<Int, Int>()
  for done, span in spans {
    invariant every later in spans[done..] { start <= later.from }
    invariant every year: Year {
      if start <= year <= end { has_year(spans, year) }
    }

    invariant every earlier in spans[..done] {
      run_starts.get(earlier.group) is some(run_start)
        and run_start <= earlier.from
        and every year: Year {
          if run_start <= year < earlier.from { has_year(spans, year) }
        }
    }

    if span.from > end and (if span.from == 1 { -1 } else { span.from - 1 }) > end {
      start = span.from
    }

    end = max(end, span.to)
    if run_starts.get(span.group) is some(other) and other != start { return true }
    run_starts[span.group] = start
  }

  false
}

fn group_of(range: Range, is_one_group: Bool) -> Int {
  if is_one_group { 0 } else { range.group }
}
