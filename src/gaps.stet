// Finds the years that alternatives rule out, which a span across them would claim.

import ./ranges { Range }
import ./tokens { Token }

// Whether the making is one step, and a year between two of its alternatives is in none of its
// ranges. With several steps, as in "begun 1503 or 1505, completed 1519", a span has that year even
// if just one of the alternatives is right.
pub fn in_making(all: [Range], has_loose_or: Bool) -> Bool {
  all.size > 1
    and is_one_step(all, has_loose_or)
    and (parts_a_group(all, false) or (has_loose_or and parts_a_group(all, true)))
}

// Whether an unused "or" or slash stands between dates, as in "1850 (Paris) or 1860". The dates
// beside it are alternatives that share no group, and are each only possible.
pub fn has_unused_or(all: [Token], used: Set<Size>) -> Bool {
  var follows_date = false, follows_or = false
  for at, token in all {
    if used.has(at) {
      if follows_or { return true }
      follows_date = true
    } else if follows_date and token.word is :otherwise | :slash {
      follows_or = true
    }
  }

  false
}

// The events of "painted 1850 or printed 1860" are alternatives too, and not steps.
fn is_one_step(all: [Range], has_loose_or: Bool) -> Bool {
  first = all.first_where(range => range.role == :making) else return true
  all.all(range => range.role != :making or range.event == first.event)
    or (has_loose_or and all.all(range => range.role != :making or range.certainty == :possible))
}

// Sweeps through the ranges of making in order, to see if a group is in two unbroken runs of years.
fn parts_a_group(all: [Range], groups_possible: Bool) -> Bool {
  making = all
    .filter_map(range => if range.role == :making {
      (range.ends(), group_of(range, groups_possible))
    } else {
      none
    })
    .sorted()
  var (start, end) = (making.first() else return false).0
  var run_starts = Map<Int, Int>()
  for ((from, to), group) in making {
    if from > end and (if from == 1 { -1 } else { from - 1 }) > end { start = from }
    end = max(end, to)
    if run_starts.get(group) is some(other) and other != start { return true }
    run_starts[group] = start
  }

  false
}

// With `groups_possible`, the ranges that are only possible are a group of their own.
fn group_of(range: Range, groups_possible: Bool) -> Int {
  if groups_possible and range.certainty == :possible { -1 } else { range.group }
}
