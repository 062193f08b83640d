// Tells the dates of a style from the object's, where only commas part them.

import ./dates { Era }
import ./grammar { Draft }
import ./tokens { Token }

// Whether "style" or "(style)" stands at `at`, and says that the date before it is a style's.
pub fn is_named_at(all: [Token], at: Size) -> Bool {
  is_bracketed =
    tokens.word_at(all, at) is :open_bracket and tokens.word_at(all, at + 2) is :close_bracket
  tokens.word_at(all, if is_bracketed { at + 1 } else { at }) is :spoiler(:previous | :both, :style)
}

// Whether a draft ends a list, so that the commas before it part no dates.
pub fn ends_list(draft: Draft) -> Bool { draft.joint is :otherwise | :also }

// Whether a list of dates ends at `at` with a name, as "1740, 1750 or Louis XV" does.
pub fn ends_list_with_name(all: [Token], at: Size) -> Bool {
  link = if tokens.word_at(all, at) is :comma { at + 1 } else { at }
  tokens.word_at(all, link) is :otherwise | :also and tokens.word_at(all, link + 1) is :unknown
}

// Returns the position of each comma that could part a style's date from the object's, in order.
// There's none if a date borrows a word across one, as in "16th, 17th century style".
pub fn partings(drafts: [Draft]) -> List<Size> {
  var commas = List<Size>(), next_era: Era? = none
  for at in reverse 1..drafts.size {
    if ends_list(drafts[at]) { break }
    next_era = drafts[at].era else next_era
    if drafts[at].joint != :comma { continue }

    previous = drafts[at - 1]
    borrows_core = previous.core is :missing | :ordinal(_, none)
    may_borrow_era =
      (previous.era is none and next_era == :bc) or (needs_era(previous) and needs_era(drafts[0]))
    if borrows_core or may_borrow_era { return [] }
    commas.push(previous.end)
  }

  commas.reversed()
}

// The 60 of "50-60" does, though after "1850-" it would be filled out instead.
fn needs_era(draft: Draft) -> Bool {
  draft.era is none and draft.core is :number(numeral) | :decade(numeral) and numeral.digits < 3
}
