// Tells the tilde of "1850~1860", which is a dash, from one that means "about".

import ../grammar { Draft }
import ../tokens { Token }
import ../vocabulary

// Whether a token is a tilde with a space on both sides, or on neither.
pub fn is_even(phrase: Str, token: Token) -> Bool {
  if token.word is not :mark(_) or phrase.slice(token.start, token.end) is not some("~" | "～") {
    return false
  }

  // No character has more than four bytes.
  before = phrase.first_bytes(token.start).last_bytes(4).char_list().last() else return false
  after = phrase.slice(token.end, phrase.size)?.first_bytes(4).char_list().first() else return false
  before.is_space() == after.is_space()
}

// Returns the position of each such tilde that would join two dates if it were a dash.
pub fn find_dashes(phrase: Str, all: [Token]) -> List<Size> {
  claim every at in result { at < all.size }

  if not all.any(token => is_even(phrase, token)) { return [] }
  dashed =
    all.map(token => if is_even(phrase, token) { Token { ..token, word: :dash } } else { token })
  var found = List<Size>()
  for drafts in grammar.read_all(dashed) {
    for at in 1..drafts.size {
      (left, right) = (drafts[at - 1], drafts[at])
      is_tilde = all.get(right.start) is some(token) and is_even(phrase, token)
      if not is_tilde or not is_alone(all, right.start) { continue }
      if is_start(left, right) and not is_catalog_number(phrase, left, all) and is_end(right, all) {
        found.push(right.start)
      }
    }
  }

  found
}

// The tildes of "1200 ± ~ 100" and "1850 ~ to 1860" go with the sign beside them.
fn is_alone(all: [Token], at: Size) -> Bool {
  tokens.word_at(all, at - 1) != :trailing_mark(vocabulary.plus_minus)
    and tokens.word_at(all, at + 1) is not :dash | :to | :otherwise | :also | :slash | :comma
}

// Whether a draft is a date, if need be with words from the next. The first ones of "50~150 AD" and
// "March~June 1850" are, but not those of "Dynasty 18 ~ 1390 BC" and "March ~ 1850".
fn is_start(draft: Draft, next: Draft) -> Bool {
  if draft.may_be_date(Int.max_value()) { return true }
  match (draft.core, next.core) {
    (:missing, _) => next.part != :whole
    (:ordinal(_, _), other) => other is :ordinal(_, _)
    _ if next.era == :ad or draft.joint is :to | :slash | :otherwise => true
    (:number(numeral), :ordinal(count, _)) => (numeral.value - count).abs() < 10
    (_, other) => other is :number(numeral) | :decade(numeral) and numeral.digits < 3
  }
}

// The 1234 of "no. 1234 ~ 1850" isn't a date, but the 1850 of "not 1850~1860" is.
fn is_catalog_number(phrase: Str, draft: Draft, all: [Token]) -> Bool {
  before = all.get(draft.start - 1) else return false
  draft.core is :number(_)
    and before.word is :spoiler(:next, :other)
    and not tokens.is_spelled(phrase, before, "not")
}

// Whether a draft is a date, if need be with words from its neighbors. The last ones of "1750 ~ 30
// cm" and "1750 ~ 2nd state" aren't.
fn is_end(draft: Draft, all: [Token]) -> Bool {
  after = tokens.word_at(all, draft.end)
  if draft.core is :missing | :ordinal(_, none) { return after is :slash | :otherwise | :also }
  after is not :spoiler(_, :size | :duration)
}
