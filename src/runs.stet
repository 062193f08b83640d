// Joins ranges of years into unbroken runs. A gap is the years between one run and the next.

import ./years { Year }

// Every year from `from` to `to`. The furthest Ints stand for open ends.
pub data Span { from: Int, to: Int }

pub spec fn Span.has(self, year: Int) -> Bool { @from <= year <= @to }

pub fn Span.holds(self, other: Span) -> Bool { @from <= other.from and other.to <= @to }

// Returns the years of both, and any between them.
pub fn Span.spanning(self, other: Span) -> Span {
  Span { from: min(@from, other.from), to: max(@to, other.to) }
}

// Whether each year of a span is in one of the parts.
pub spec fn is_filled(whole: Span, parts: [Span]) -> Bool {
  every year: Year {
    if whole.has(year) {
      any part in parts { part.has(year) }
    }
  }
}

// Returns the runs that some spans make, in order.
pub fn join(take spans: List<Span>) -> List<Span> {
  // The runs have just the years of the spans.
  claim every run in result { is_filled(run, old spans) }
  claim every span in old spans {
    any run in result { run.holds(span) }
  }

  spans.sort_by(span => span.from)
  var runs = List<Span>()
  for done, span in spans {
    invariant every run in runs {
      every later in spans[done..] { run.from <= later.from }
    }

    if edit runs.last() is some(run) and not years.has_year_between(run.to, span.from) {
      run.to = max(run.to, span.to)
    } else {
      runs.push(span)
    }
  }

  runs
}

// Whether a span lies within one of some runs, which are in order.
pub fn cover(runs: [Span], span: Span) -> Bool {
  claim if result {
    any run in runs { run.holds(span) }
  }

  runs.get(runs.partition_point(run => run.to < span.from)) is some(found) and found.holds(span)
}
