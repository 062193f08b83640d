// Reads a period's own years, as in "Edo period (1615-1868)".

import ../conventions { Conventions }
import ../dates { Point }
import ../grammar
import ../meaning
import ../tokens { Token }
import ../vocabulary { Word }
import ../years { Years }
import ./tildes

// The years in "late Edo (1615-1868)" or "Edo style (1615-1868)" only say when the period was.
pub fn take_own_years(phrase: Str, edit all: List<Token>, house: Conventions) {
  claim if tokens.are_in_order(old all) { tokens.are_in_order(all) }

  for at in 0..all.size {
    :period(name, usual) = all[at].word else continue
    start = if tokens.word_at(all, at + 1) is :spoiler(_, :style) { at + 2 } else { at + 1 }
    written = in_brackets(phrase, all, start) else continue
    own = own_years(written, usual, house) else continue
    closing = start + written.size + 1
    all[at].word = :period(name, own)
    for within in start..=closing { all[within].word = :filler }

    // Years that aren't the house's have to come back if their period is refused.
    if own != usual { stretch(edit all, start - 1, closing) }
  }

  all.retain(token => token.word is not :filler)
}

// Makes the token at `at` take in the text of those that follow, as far as the one at `last`.
fn stretch(edit all: List<Token>, at: Size, last: Size) {
  proved require at < last < all.size
  claim all.size == old all.size
  claim if tokens.are_in_order(old all) { tokens.are_in_order(all) }

  end = all[last].end
  for within in reverse at + 1..last + 1 { (all[within].start, all[within - 1].end) = (end, end) }
}

// Returns what's in the brackets that open at `start`, if it's short enough to be a span of years.
fn in_brackets(phrase: Str, all: [Token], start: Size) -> List<Token>? {
  claim if result is some(written) { start + written.size + 1 < all.size }

  if tokens.word_at(all, start) is not :open_bracket { return none }
  longest = (try all.slice(start + 1, all.size)).first_items(7)  // "from 206 BC to AD 220)"
  size = try longest.find_where(token => token.word is :close_bracket)
  longest[..size].map(token => {
    if tildes.is_even(phrase, token) { Token { ..token, word: :dash } } else { token }
  })
}

// Returns the years that `written` gives a period, unless they're a date of their own. `usual` has
// the house's years for it.
fn own_years(written: [Token], usual: Years, house: Conventions) -> Years? {
  if are_just(written.map(token => token.word), usual) { return usual }
  own = try unmarked_span(written, house)
  if own.is_near(usual) { own } else { none }
}

// The house's own numbers need no era, so this takes more than a span would, as in "206 BC-220".
fn are_just(words: [Word], usual: Years) -> Bool {
  [:number(first), :dash | :to, :number(last)] =
    words.filter(word => word is not :era(_)) else return false
  (first.value, last.value) == (usual.first.abs(), usual.last.abs())
    and words.has(:era(:bc)) == (usual.first < 0)
}

fn unmarked_span(written: [Token], house: Conventions) -> Years? {
  (drafts, end) = try grammar.read_drafts(written, 0)
  if end < written.size { return none }
  [date] = try meaning.dates_of(drafts, vocabulary.Marks {}, house) else return none
  :during(extent) = date.shape else return none
  if date.certainty != :certain or extent.end is none or date.shape.has(is_more_than_a_year) {
    return none
  }

  extent.years(house)
}

fn is_more_than_a_year(point: Point) -> Bool {
  point.unit is not :numbered(:year, _, _) or point.part != :whole or point.is_approximate
}
