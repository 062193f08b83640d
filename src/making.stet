// Looks for the object's own date in a phrase that would otherwise have no date of making.

import ./conventions { Conventions }
import ./lists
import ./meaning
import ./ranges { Range }
import ./replay { Replay }
import ./statements { Hints, Statement, Tie }
import ./tokens { Token }
import ./years { Year }

// Where a phrase's date of making may be.
pub type Search {
  // The commas among an event's dates that could lead to it.
  commas: List<Size>,
  // The position after a first date that's the object's if no other is, as in "1850 (restored)".
  described: Size?,
}

// Returns none if the phrase has a date of making, or no date that could be one.
pub fn plan_search(said: [Statement], house: Conventions) -> Search? {
  proved require every statement in said { statement.has_drafts() }

  if not said.any(may_be_objects) { return none }
  var found = List<Range>(), described: Size? = none
  for statement in said {
    made = meaning.ranges_of(statement, found, none, house) else continue
    if made.any(range => range.role == :making) { return none }

    // The brackets of "1850 (restored)" may only describe the object.
    if found.is_empty() and statement.last_topic is not none and statement.is_one_date() {
      described = statement.end()
    }

    found.append(made)
  }

  Search { commas: said.flat_map(partings_in), described }
}

// Only dates of making narrow, so each one that could be the object's is tried as that.
pub fn Search.hints_for_trial(self) -> Hints { Hints { partings: @commas, assumes_making: true } }

// Returns the hints that give the phrase a date of making, if any do. `trial` has the statements
// that were found for the trial, and linked.
pub fn Search.finish(
  self,
  take trial: List<Statement>,
  all: [Token],
  house: Conventions,
) -> Hints? {
  proved require every statement in trial { statement.has_drafts() }

  find_earlier_date(entries_of(trial, house), @commas, all) else Hints { described: try @described }
}

// Whether a date that it gives to another event could be the object's. That's seldom so, and asking
// saves working out each phrase's years twice.
fn may_be_objects(statement: Statement) -> Bool {
  if statement.last_topic is some(topic) and topic.role != :making { return true }
  statement.topic.role != :making and (statement.tie != :event or partings_in(statement).size > 0)
}

// Returns the commas among an event's dates that could lead to the object's. There's none if the
// event is the noun after them all, as in "with 1950, 1900 and 1850 repairs".
fn partings_in(statement: Statement) -> List<Size> {
  :written(drafts) = statement.when else return []
  if statement.end() is some(end) and statement.tokens.has(end) { return [] }
  if statement.tie == :event { lists.partings_after_event(drafts) } else { lists.partings(drafts) }
}

// Finds the last date of "acquired 1950, 18th century" or "acquired 1950, 1750".
fn find_earlier_date(entries: [Entry], commas: [Size], all: [Token]) -> Hints? {
  // The first year of all the dates that the last event has had, unless that's open.
  var begins: Year? = none, start = 0
  for at, entry in entries {
    follows_comma =
      (try all.slice(start, entry.start)).any(token => token.word is :comma and not token.is_colon)
    if entry.tie == :nothing and follows_comma and begins is some(year) {
      if end_of_earlier(entries[at..], year) is some(end) {
        partings = commas.filter(comma => start <= comma <= end)
        return Hints { partings, making: (entry.start, end) }
      }
    }

    if entry.tie == :event { begins = entry.earliest }
    begins = years.earlier_start(begins, entry.earliest)
    start = entry.end
  }

  none
}

// If the first entry and its alternatives are over before `year`, this returns the position after
// them, and after any such entries that are tied to them.
fn end_of_earlier(entries: [Entry], year: Year) -> Size? {
  var end: Size? = none
  for at, entry in entries {
    if at > 0 and entry.tie is :event | :nothing { break }
    is_earlier = entry.ranges.all(range => range.latest is some(last) and last < year)
    if not is_earlier {
      return if entry.tie is :alternative | :side { none } else { end }
    }

    end = entry.end
  }

  end
}

// A statement's dates and any that narrow with them, which are written from `start` to `end`.
data Entry {
  tie: Tie,
  start: Size,
  end: Size,
  // The first year of its dates if they stay the event's, and so don't narrow.
  earliest: Year?,
  // Its ranges if they're the object's, and the position of the first among the phrase's.
  ranges: List<Range> = [],
  position: Size,
}

// Leaves out the dates that are refused, and the events that are only "later".
fn entries_of(take said: List<Statement>, house: Conventions) -> List<Entry> {
  proved require every statement in said { statement.has_drafts() }

  said.retain(statement => statement.when is :written(_))
  Replay { timeline: found, steps } = replay.of(said, house)
  var entries = List<Entry>()
  for done, statement in said {
    invariant every at, entry in entries {
      entry.position <= found.ranges.size
        and (every step in steps[done..] { entry.position <= step.position })
        and every earlier in 0..at { entries[earlier].position <= entry.position }
    }

    :written(drafts) = statement.when else continue
    earliest = ranges.earliest_of(meaning.ranges_of(statement, [], none, house) else continue)
    (start, end, position) = (drafts[0].start, drafts[drafts.size - 1].end, steps[done].position)
    if steps[done].outcome is :narrowed | :too_wide and edit entries.last() is some(entry) {
      (entry.end, entry.earliest) = (end, years.earlier_start(entry.earliest, earliest))
    } else {
      entries.push(Entry { tie: statement.tie, start, end, earliest, position })
    }
  }

  var rest = copy found.ranges
  for at in reverse 0..entries.size { entries[at].ranges = rest.split_off(entries[at].position) }

  entries
}
