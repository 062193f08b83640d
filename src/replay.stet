// Adds a phrase's statements to a timeline in turn, and keeps what became of each.

import ./conventions { Conventions }
import ./meaning
import ./ranges { Range }
import ./statements { Statement }
import ./timeline { Outcome, Timeline }
import ./vocabulary { Marks }

// What became of one statement.
pub data Step {
  outcome: Outcome,
  // How many ranges there were before it.
  position: Size,
  // Whether the label names the event within the pair that it ends, if it ends one.
  names_event: Bool,
}

pub data Replay { timeline: Timeline, steps: List<Step> }

pub fn of(said: [Statement], house: Conventions) -> Replay {
  proved require every statement in said { statement.has_drafts() }
  claim result.steps.size == said.size and are_in_order(result.steps, result.timeline.ranges.size)
  claim keeps_marks(result.timeline, said, result.steps)
  claim if every statement in said { not statement.is_linked } {
    result.timeline.ranges == ranges_in(said, house)
      and not result.timeline.dates_disagree
      and every at: Int { not result.timeline.was_narrowed(at) }
  }

  var found = Timeline.new(), steps = List<Step>()
  for done, statement in said {
    invariant if every earlier in said[..done] { not earlier.is_linked } {
      found.ranges == ranges_in(said[..done], house)
        and not found.dates_disagree
        and every at: Int { not found.was_narrowed(at) }
    }

    position = found.ranges.size
    outcome = found.add(statement, house)
    steps.push(Step { outcome, position, names_event: found.names_event_in_pair() })
  }

  Replay { timeline: found, steps }
}

// Returns the positions of the tokens in the statements that aren't refused.
pub fn used_by(said: [Statement], steps: [Step]) -> Set<Size> {
  proved require steps.size == said.size
  claim every token in result {
    any at, statement in said {
      steps[at].outcome != :refused and statement.tokens.has(token)
    }
  }

  var used = Set<Size>()
  for at, statement in said {
    if steps[at].outcome != :refused { used.extend(statement.tokens) }
  }

  used
}

pub spec fn are_in_order(steps: [Step], range_count: Int) -> Bool {
  every at, step in steps {
    step.position <= range_count
      and every earlier in 0..at { steps[earlier].position <= step.position }
  }
}

// Whether a timeline shows each mark of the statements that these steps didn't refuse.
pub spec fn keeps_marks(found: Timeline, said: [Statement], steps: [Step]) -> Bool {
  steps.size <= said.size and every at, step in steps {
    every marks: Marks {
      if step.outcome != :refused and said[at].keeps(:mark(marks)) { found.shows(marks) }
    }
  }
}

// The ranges that some statements have if none of them narrow.
pub spec fn ranges_in(said: [Statement], house: Conventions) -> List<Range> {
  require every statement in said {
    if statement.when is :written(drafts) { drafts.size > 0 }
  }

  last = said.last() else return []
  earlier = ranges_in(said[..said.size - 1], house)
  if earlier.size > Size.max_items() { return earlier }  // No real list is this long.
  earlier + (meaning.ranges_of(last, earlier, ranges.origin_of(earlier), house) else [])
}
