// Tells how a date with no event of its own is tied to the one before it, where the grammar didn't
// join the two, as in "1850 (Paris) or 1860".

import ../dates { Topic }
import ../grammar { Draft }
import ../lists
import ../statements { Hints }
import ../tokens { Token }
import ../vocabulary
import ./anchors { Anchors }
import ./found { Found }

// If the link at `at` parts two sides, this returns the position of its "or" or slash.
pub fn between_sides(hints: Hints, all: [Token], at: Size) -> Size? {
  claim if result is some(choice) {
    at <= choice and tokens.word_at(all, choice) is :otherwise | :slash
  }

  if hints.sides.get(hints.sides.partition_point(link => link < at)) != at { return none }
  at + try (try all.slice(at, all.size)).find_where(token => token.word is :otherwise | :slash)
}

// If the date at `start` is an alternative to the last one, this returns the position of that one's
// statement.
pub fn offered_for(found: Found, anchors: Anchors, all: [Token], start: Size) -> Size? {
  link = try link_before(all, start)
  if tokens.word_at(all, link) is not :otherwise | :slash { return none }
  if not found.sentence_has_date and tokens.word_at(all, link - 1) is not :stop { return none }
  anchors.current()?.statement
}

// Whether the date at `start` adds to the last one, as in "1750 (Paris) and 1760".
pub fn is_addition(found: Found, all: [Token], start: Size) -> Bool {
  link = link_before(all, start) else return false
  word = tokens.word_at(all, link)
  word is :also or (word is :open_bracket and found.end_of_date == link)
}

// Returns the position of the word before the date at `start` and its marks.
fn link_before(all: [Token], start: Size) -> Size? {
  all.first_items(start).find_last_where(token => token.word is not :mark(_))
}

// The event in "1850 (restored) or 1860" is 1860's too. `other` is the position of 1850's
// statement.
pub fn event_of_alternative(found: Found, other: Size, drafts: [Draft]) -> Topic? {
  topic = try (try found.statements.get(other)).last_topic
  if lists.is_one_date(drafts) { topic } else { none }
}

// Doubts the statement at `at`, which the drafts are an alternative to. Returns whether an open end
// would fill the gap between them, which spoils both.
pub fn offer_in_place_of(edit found: Found, at: Size, drafts: [Draft]) -> Bool {
  edit other = found.statements.get(at) else return false
  :written(others) = other.when else return false
  fills_gap = grammar.is_bare_from(others.last_items(1)) or grammar.is_bare_from(drafts)
  other.marks.add(vocabulary.possibly)
  if fills_gap { other.is_spoiled = true }
  fills_gap
}
