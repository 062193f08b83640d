// What the ranges of a pair say together.

import ./ranges { Range }
import ./years

// Whether some alternative on one side shares no year with the other side.
pub fn disagree(first: [Range], second: [Range]) -> Bool {
  first.any(one => second.any(other => not share_a_year(one, other)))
}

fn share_a_year(one: Range, other: Range) -> Bool {
  years.runs_forward(one.earliest, other.latest) and years.runs_forward(other.earliest, one.latest)
}
