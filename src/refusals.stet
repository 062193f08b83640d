// Refuses the dates that would claim the years between alternatives, because they didn't narrow.
// A date that's bad in itself is refused sooner, as it's found or when its years are worked out.

import ./conventions { Conventions }
import ./replay { Step }
import ./sides
import ./statements { Statement }
import ./tokens { Token }

// Returns the statements that are left. They have to be linked already, so that they can narrow.
pub fn apply(take said: List<Statement>, all: [Token], house: Conventions) -> List<Statement> {
  proved require every statement in said { statement.is_faithful_to(all) }
  claim every statement in result { statement.is_faithful_to(all) }

  // Few phrases have either kind, and it takes a replay to tell.
  has_sides = said.any(statement => statement.tie == :side)
  if not has_sides and not (said.any(it => it.is_linked) and said.any(has_margin)) { return said }
  steps = replay.of(said, house).steps
  var refused = find_wide_margins(steps)
  if has_sides { refused.add_all(find_unnarrowed_sides(said, steps, all)) }

  var kept = List<Statement>()
  for at, statement in take said {
    if refused.has(at) { continue }

    // A date that was linked to a refused one mustn't narrow the one before that instead.
    is_linked = statement.is_linked and not refused.has(at - 1)
    kept.push(Statement { ..statement, is_linked })
  }

  kept
}

// Returns the positions of the statements in "17th or 19th century, 1750 ± 100", and of any that
// narrow with them. The margin can neither be cut nor claim the years between the alternatives.
fn find_wide_margins(steps: [Step]) -> Set<Size> {
  var refused = Set<Size>(), first = 0, is_too_wide = false
  for at, step in steps {
    match step.outcome {
      :narrowed => {}
      :too_wide => is_too_wide = true
      else => (first, is_too_wide) = (at, false)
    }

    if is_too_wide {
      for within in first..=at { refused.add(within) }
      first = at
    }
  }

  refused
}

fn has_margin(statement: Statement) -> Bool {
  statement.when is :written(drafts) and drafts.any(draft => draft.margin is not none)
}

// Returns the positions of the statements in each row that has sides, unless each side is just two
// dates that narrow, or the last is one. Kept apart, its periods would claim the years between its
// finer dates.
fn find_unnarrowed_sides(said: [Statement], steps: [Step], all: [Token]) -> Set<Size> {
  proved require steps.size == said.size

  junctions = sides.junctions_before(said, all)
  var rows = List<Row>()
  for at, statement in said {
    outcome = steps[at].outcome
    is_side = statement.tie == :side
    if outcome is :alone | :refused and not is_side and junctions[at].link == :other {
      rows.push(Row { start: at, end: at })
    }

    edit row = rows.last() else continue
    is_in_place = if (at - row.start) % 2 == 0 {
      outcome == :alone and (at == row.start or (is_side and junctions[at].link == :choice))
    } else {
      // A label that names the event within a pair wouldn't read back as a side.
      outcome == :narrowed and junctions[at].link == :comma and not steps[at].names_event
    }

    row.end = at + 1
    if is_side { row.has_sides = true }
    if not is_in_place or not statement.is_one_date() { row.is_sound = false }
  }

  var refused = Set<Size>()
  for row in rows {
    if not row.has_sides or row.is_sound { continue }
    for at in row.start..row.end { refused.add(at) }
  }

  refused
}

// The statements from `start` to `end`, which only commas, brackets and "or" link.
data Row { start: Size, end: Size, has_sides: Bool = false, is_sound: Bool = true }
