// Finds the dates that are written as a pair is, as in "Edo period, 18th century".

import ./clauses
import ./conventions { Conventions }
import ./lists
import ./meaning
import ./replay
import ./statements { Statement }
import ./tokens { Token }

// Sets `is_linked` on each statement that only a comma or a bracket parts from a date of making.
pub fn link(edit said: List<Statement>, all: [Token], house: Conventions) {
  proved require every statement in said { statement.has_drafts() }

  // Few phrases need this, and it takes a reading of its own.
  var unclear: List<Bool>? = none
  for at in 1..said.size {
    (start, end) = extent_of_pair(said[at - 1], said[at], all) else continue
    if unclear is none {
      unclear = clauses.find_unclear(all, replay.used_by(said, replay.of(said, house).steps))
    }

    said[at].is_linked = unclear?.slice(start, end)?.has(true) == false
  }
}

// Returns where the last date of one statement starts and the first date of the next ends, if
// they may be of one making and their punctuation is a pair's.
fn extent_of_pair(one: Statement, next: Statement, all: [Token]) -> (Size, Size)? {
  topic = one.last_topic else one.topic
  if topic.role != :making or (next.topic != topic and next.last_topic != topic) { return none }
  :written(left) = one.when else return none
  :written(right) = next.when else return none
  if not is_link(try all.slice(try one.end(), (try right.first()).start)) { return none }
  start = lists.boundaries(left).last() else (try left.first()).start
  (start, lists.boundaries(right).first() else try next.end())
}

// Whether what stands between two dates is a comma, or puts the second in brackets.
pub fn is_link(between: [Token]) -> Bool {
  if between.any(token => token.word is :stop | :also or token.is_implied()) { return false }
  between.any(token => token.word is :comma and not token.is_colon)
    or between.last_where(token => token.word is :open_bracket | :close_bracket)?.word
      == :open_bracket
}

// Returns the commas that may join a pair into one statement, in order. Parting it there gives each
// of its dates its own marks.
pub fn commas_to_try(said: [Statement], house: Conventions) -> List<Size> {
  said.flat_map(statement => commas_in(statement, house))
}

fn commas_in(statement: Statement, house: Conventions) -> List<Size> {
  :written(drafts) = statement.when else return []
  if statement.topic.role != :making or drafts.size < 2 { return [] }
  commas = lists.commas_of_pairs(drafts)

  // "2nd millennium, 15th century BC" stays refused, since both may be BC.
  if commas.is_empty() or meaning.ranges_of(statement, [], none, house) is none {
    []
  } else {
    commas
  }
}

// Returns the commas that part a pair, given statements that were parted at all of them and linked.
pub fn between_pairs(commas: [Size], said: [Statement], house: Conventions) -> List<Size> {
  proved require every statement in said { statement.has_drafts() }

  steps = replay.of(said, house).steps
  var pairs_at = Set<Size>()
  for at in 1..said.size {
    is_pair = steps[at].outcome is not :refused | :alone
    if is_pair and said[at - 1].end() is some(end) { pairs_at.add(end) }
  }

  commas.filter(comma => pairs_at.has(comma))
}
