// Tells the commas of a list from those that part the object's date from something else's.

import ./dates { Era, Scale }
import ./grammar { Draft }
import ./nesting { Periods }

// Whether a draft ends a list, so that the commas before it part no dates.
pub fn ends_list(draft: Draft) -> Bool { draft.joint is :otherwise | :also }

// Whether the drafts are one date and its alternatives, as "1850, 1855 or 1860" is.
pub fn is_one_date(drafts: [Draft]) -> Bool {
  last_link = drafts.last_where(draft => draft.joint is :comma | :otherwise)?.joint
  last_link != :comma and not drafts.any(draft => draft.joint == :also)
}

// Returns each position where a date and its alternatives end and another date begins, in order.
pub fn boundaries(drafts: [Draft]) -> List<Size> {
  var found = List<Size>(), is_choice = false
  for draft in reverse drafts {
    if ends_list(draft) { is_choice = draft.joint == :otherwise }
    if draft.joint is :comma | :also and not is_choice { found.push(draft.start) }
  }

  found.reversed()
}

// Returns the position of each comma that could part two dates, in order. There's none if a date
// borrows a word across one, as in "16th, 17th century style".
pub fn partings(drafts: [Draft]) -> List<Size> {
  var commas = List<Size>(), next_era: Era? = none
  for at in reverse 1..drafts.size {
    if ends_list(drafts[at]) { break }
    next_era = drafts[at].era else next_era
    if drafts[at].joint != :comma { continue }
    if may_borrow(drafts[at - 1], drafts[0], next_era) { return [] }
    commas.push(drafts[at - 1].end)
  }

  commas.reversed()
}

// Returns the position of each comma that the grammar took for a list's, but that could part a
// pair, as in "2nd millennium, 18th century", "1800s, 1850s" or "Tudor, Ming".
pub fn commas_of_pairs(drafts: [Draft]) -> List<Size> {
  has_span = drafts.any(draft => draft.joint is :to | :slash)
  var commas = List<Size>(), next_scale: Scale? = none
  for at in reverse 1..drafts.size {
    if drafts[at].core is :ordinal(_, some(scale)) { next_scale = scale }
    if drafts[at].joint != :comma { continue }
    may_differ = match (drafts[at - 1].core, drafts[at].core) {
      (:ordinal(_, some(scale)), _) => scale != next_scale
      (:decade(one), :decade(other)) => one.value % 100 == 0 or other.value % 100 == 0
      (:period(_, one), :period(_, other)) => has_span or Periods(other).holds(Periods(one))
      else => false
    }

    if may_differ { commas.push(drafts[at].start) }
  }

  commas.reversed()
}

// Returns the position of the first comma, even in a list, if the date before it is complete.
pub fn first_parting(drafts: [Draft]) -> Size? {
  at = try drafts.find_where(draft => draft.joint == :comma)
  previous = try drafts.get(at - 1)
  next_era = drafts[at..].filter_map(draft => draft.era).first()
  if may_borrow(previous, drafts[0], next_era) { none } else { previous.end }
}

// Returns the partings of drafts that begin with an event's own date. That one is apart even from a
// list, and borrows no BC if it has four digits, as in "excavated 1920, 500 BC".
pub fn partings_after_event(drafts: [Draft]) -> List<Size> {
  at = drafts.find_where(draft => draft.joint == :comma) else return []
  own = drafts.get(at - 1) else return []
  is_complete =
    first_parting(drafts) is not none or (own.core.year() is some(year) and year >= 1000)
  if is_complete { [own.end] + partings(drafts) } else { partings(drafts) }
}

// Returns the position of the comma in "1750, 120 cm". There's none in "120, 130 cm".
pub fn parting_before_size(drafts: [Draft]) -> Size? {
  first = try drafts.first()
  is_year =
    first.era is not none or (try first.core.year()) >= 1000 > (try drafts.last()?.core.year())
  if is_year { partings(drafts).last() } else { none }
}

// Whether a draft may need a word from the next. `first` begins its list.
fn may_borrow(draft: Draft, first: Draft, next_era: Era?) -> Bool {
  if draft.core is :period(_, _) { return false }
  draft.core is :missing | :ordinal(_, none)
    or (draft.era is none and next_era == :bc)
    or (needs_era(draft) and needs_era(first))
}

// The 60 of "50-60" does, though after "1850-" it would be filled out instead.
fn needs_era(draft: Draft) -> Bool {
  draft.era is none and draft.core is :number(numeral) | :decade(numeral) and numeral.digits < 3
}
