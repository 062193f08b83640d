// Finds each "or" that parts two sides with periods of their own, as in "Ming dynasty, 15th
// century, or Qing dynasty, 19th century". Any other only joins the two dates beside it.

import ./conventions { Slash }
import ./dates { Date }
import ./grammar { Core, Draft }
import ./lists
import ./neighbors
import ./nesting { Periods }
import ./statements { Statement }
import ./tokens { Token }

// What stands between two dates.
pub type Link =
  | comma   // Or a bracket, with no words but marks.
  | choice  // An "or" that may part two sides.
  | slash   // It may too, but only if they couldn't be anything else.
  | list    // A link between alternatives that can't.
  | other

// Unless one period holds the other, no dates that go with them can all narrow each other.
fn are_apart(one: Periods?, other: Periods?) -> Bool {
  one is some(left)
    and other is some(right)
    and not left.is_finer_than(right)
    and not right.is_finer_than(left)
}

// A date or an alternative, and its link to the one before it. That's at the token `start`. It's a
// finer date if it has no periods.
data Item { link: Link, periods: Periods?, start: Size = 0 }

fn are_alike(one: Item, other: Item) -> Bool { (one.periods is none) == (other.periods is none) }

// Returns the position of each such "or", or of a comma or the like that the grammar reads with it.
pub fn find(said: [Statement], all: [Token], slash: Slash) -> List<Size> {
  if said.size < 2 or not all.any(token => token.word is :otherwise | :slash) { return [] }
  junctions = junctions_before(said, all)
  var items = List<Item>()
  for at, statement in said {
    :written(drafts) = statement.when else continue

    // The "or" of "17th century (Ming or Qing), 1640s" is only between the periods.
    is_enclosed =
      junctions[at].opened > 0 or (junctions.get(at + 1) is some(next) and next.opened < 0)
    items.append(items_of(drafts, junctions[at], is_enclosed, all, slash))
  }

  partings(items).map(item => item.start)
}

// Whether some dates, each with its alternatives, would read as sides with commas between them.
pub fn look_like_sides(earlier: [List<Date>], last: [Date]) -> Bool {
  if last.size == 1 and earlier.all(alternatives => alternatives.size == 1) { return false }
  items = earlier.flat_map(alternatives => alternatives.map(item_of)) + last.map(item_of)
  not partings(items).is_empty()
}

fn item_of(date: Date) -> Item {
  var item = Item { link: if date.is_alternative { :choice } else { :comma }, periods: none }
  (start, end) = date.shape.outer_points() else return item
  for point in [start, end] {
    if point.unit is :period(_, years) {
      item.periods = Periods(years, point.part).along_with(item.periods)
    }
  }

  item
}

// Returns the items that begin a side, apart from the first side's.
fn partings(items: [Item]) -> List<Item> {
  // For each item, the period of the pair that it begins, if it does.
  var ahead: List<Periods?> = List.filled(items.size, none)
  for at in reverse 1..items.size {
    ahead[at - 1] = pair_across(items[at - 1], items[at], ahead[at])
  }

  var found = List<Item>(), behind: Periods? = none
  for at in 1..items.size {
    (one, next) = (items[at - 1], items[at])
    is_plain = not are_alike(one, next) and are_apart(behind, next.periods else ahead[at])
    is_parting = match next.link {
      :choice => is_plain or has_just_sides_around(items, at) or is_between_reigns(items, at)
      :slash => is_plain
      else => false
    }

    if is_parting {
      found.push(next)
      behind = none
    } else {
      behind = pair_across(one, next, behind)
    }
  }

  found
}

// Returns the period of the pair that two neighbors make. If they're alike, they carry on the pair
// that one of them is already in.
fn pair_across(one: Item, next: Item, carried: Periods?) -> Periods? {
  if are_alike(one, next) {
    return if next.link == :other { none } else { carried }
  }

  if next.link == :comma { one.periods else next.periods } else { none }
}

// Whether just a period and a finer date come before the item at `at`, and it begins just two more,
// or is a period by itself after the finer date.
fn has_just_sides_around(items: [Item], at: Size) -> Bool {
  [first, second, third] = items.slice(at - 2, at + 1) else return false
  if at > 2 and first.link == :comma { return false }
  if second.link != :comma or are_alike(first, second) { return false }
  if items.get(at + 1) is some(fourth) and fourth.link == :comma {
    not are_alike(third, fourth) and items.get(at + 2)?.link != :comma
  } else {
    second.periods is none and third.periods is not none
  }
}

// A period within another is a finer date too, as in "Ming, Wanli, or Qing, Kangxi".
fn is_between_reigns(items: [Item], at: Size) -> Bool {
  [first, second, third, fourth] = items.slice(at - 2, at + 2) else return false
  is_finer(second, first) and is_finer(fourth, third) and are_apart(first.periods, third.periods)
}

fn is_finer(item: Item, previous: Item) -> Bool {
  whole = previous.periods else return false
  item.link == :comma and if item.periods is some(part) { part.is_finer_than(whole) } else { true }
}

// What stands between two statements. `opened` is how many more brackets it opens than it closes.
pub data Junction { link: Link = :other, start: Size = 0, opened: Int = 0 }

pub fn junctions_before(said: [Statement], all: [Token]) -> List<Junction> {
  claim result.size == said.size

  used = Set.of(said.flat_map(statement => statement.tokens))
  List.filled_by(said.size, at => {
    (if at > 0 { junction_between(said[at - 1], said[at], all, used) } else { none })
      else Junction {}
  })
}

// Returns none unless they're of one making, and just a comma, a bracket or an "or" links them.
fn junction_between(one: Statement, next: Statement, all: [Token], used: Set<Size>) -> Junction? {
  topics = [next.topic, one.last_topic else one.topic, next.last_topic else next.topic]
  if one.topic.role != :making or topics.any(topic => topic != one.topic) { return none }
  start = try one.end()
  between = try all.slice(start, try next.start())
  var choice: Size? = none
  for at, token in between {
    match token.word {
      :comma | :open_bracket | :close_bracket if not token.is_colon and not token.is_implied() => {}
      :verb(_) | :noun(_) => return none
      :otherwise | :slash if next.tie == :side => choice = start + at
      _ if used.has(start + at) => {}
      :dash | :stop if tokens.word_at(between, at + 1) is :otherwise => {}
      :otherwise if choice is none => {
        follows_dash = tokens.word_at(between, at - 1) is :dash
        choice = if follows_dash { start + at - 1 } else { start + at }
      }
      else => return none
    }
  }

  if choice is some(at) { return Junction { link: :choice, start: at } }
  if not neighbors.is_link(between) { return none }
  opening = between.count(token => token.word is :open_bracket)
  closing = between.count(token => token.word is :close_bracket)
  Junction { link: :comma, opened: opening - closing }
}

fn items_of(
  drafts: [Draft],
  junction: Junction,
  is_enclosed: Bool,
  all: [Token],
  slash: Slash,
) -> List<Item> {
  has_bc = drafts.any(draft => draft.era == :bc)
  commas_of_pairs = Set.of(lists.commas_of_pairs(drafts))
  var items = List<Item>(), periods: Periods? = none, core = Core.missing
  for at in reverse 0..drafts.size {
    draft = drafts[at]
    if draft.core is not :missing { core = draft.core }
    if core is :period(_, years) { periods = Periods(years, draft.part).along_with(periods) }
    if draft.joint == :to or (draft.joint == :slash and slash == :span) { continue }
    (link, start): (Link, Size) = match draft.joint {
      _ if at == 0 => (junction.link, junction.start)
      :also => (:other, draft.start)
      :comma if commas_of_pairs.has(draft.start) => (:comma, draft.start)
      :otherwise | :slash if not is_enclosed and may_part(drafts[at - 1], draft, has_bc, all) =>
        (if draft.joint == :slash { :slash } else { :choice }, draft.start)
      else => (:list, draft.start)
    }

    items.push(Item { link, periods: periods.take(), start })
  }

  items.reversed()
}

// Whether neither of two drafts may need a word from the other, as they do in "17th or 18th
// century", "300 or 100 BC" and "1650 or 60". A comma or a dash before the "or" says that two
// numbers don't.
fn may_part(one: Draft, next: Draft, has_bc: Bool, all: [Token]) -> Bool {
  if one.core is :missing | :ordinal(_, none) { return false }
  if one.core is :period(_, _) or next.core is :period(_, _) { return true }
  is_short = next.core is :number(numeral) | :decade(numeral) and numeral.digits < 3
  (not has_bc and not is_short)
    or (one.era is not none and next.era is not none)
    or tokens.word_at(all, next.start) is :comma | :dash
}
