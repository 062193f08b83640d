// Finds the years that alternatives rule out, which a span across them would claim.

import ./ranges { Range }
import ./runs { Span }
import ./tokens { Token }
import ./years { Year }

// Whether the making is one step, and a year between two of its alternatives is in none of its
// ranges. With several steps, as in "begun 1503 or 1505, completed 1519", a span has that year even
// if just one of the alternatives is right. If it's in any doubt, as in "1850, possibly 1870", all
// its ranges count as alternatives.
pub fn in_making(all: [Range], has_loose_or: Bool) -> Bool {
  proved require every range in all { range.runs_forward() }

  if all.size < 2 or not is_one_step(all, has_loose_or) { return false }
  parts_a_group(all, all.any(range => range.role == :making and range.certainty != :certain))
}

// Whether each year after one range and before another is in some range of making.
pub spec fn is_filled_between(one: Range, other: Range, all: [Range]) -> Bool {
  every year: Year {
    if one.latest is some(end) and other.earliest is some(start) and end < year < start {
      any range in all { range.role == :making and range.covers(year) }
    }
  }
}

// Whether an unused "or" or slash stands between dates, as in "1850 (Paris) or 1860". The dates
// beside it are alternatives that share no group, and are each only possible.
pub fn has_unused_or(all: [Token], used: Set<Size>) -> Bool {
  var follows_date = false, follows_or = false
  for at, token in all {
    if used.has(at) {
      if follows_or { return true }
      follows_date = true
    } else if follows_date and token.word is :otherwise | :slash {
      follows_or = true
    }
  }

  false
}

// The events of "painted 1850 or printed 1860" are alternatives too, and not steps.
fn is_one_step(all: [Range], has_loose_or: Bool) -> Bool {
  first = all.first_where(range => range.role == :making) else return true
  all.all(range => range.role != :making or range.event == first.event)
    or (has_loose_or and all.all(range => range.role != :making or range.certainty == :possible))
}

// Whether some year that no range of making has lies between two of one group.
fn parts_a_group(all: [Range], is_one_group: Bool) -> Bool {
  proved require every range in all { range.runs_forward() }
  claim result or every one in all {
    every other in all {
      if one.role == :making
          and other.role == :making
          and group_of(one, is_one_group) == group_of(other, is_one_group) {
        is_filled_between(one, other, all)
      }
    }
  }

  making = runs_of_making(all)

  // A group has no gap if one run holds each of its ranges together with its first.
  var firsts = Map<Int, Span>()
  for done, range in all {
    invariant every _, first in firsts { first.from <= first.to }
    invariant every earlier in all[..done] {
      if earlier.role == :making {
        firsts.get(group_of(earlier, is_one_group)) is some(first)
          and is_all_making(first.spanning(earlier.span()), all)
      }
    }

    if range.role != :making { continue }
    own = range.span()
    both = firsts.get_or_insert(group_of(range, is_one_group), own).spanning(own)
    if not runs.cover(making, both) { return true }
  }

  false
}

// Whether each year of a span is in some range of making.
spec fn is_all_making(span: Span, all: [Range]) -> Bool {
  every year: Year {
    if span.has(year) {
      any range in all { range.role == :making and range.covers(year) }
    }
  }
}

fn runs_of_making(all: [Range]) -> List<Span> {
  claim every run in result { is_all_making(run, all) }

  runs.join(all.filter_map(range => if range.role == :making { range.span() } else { none }))
}

fn group_of(range: Range, is_one_group: Bool) -> Int {
  if is_one_group { 0 } else { range.group }
}
