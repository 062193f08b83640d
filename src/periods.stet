// Reads a period's own years, as in "Edo period (1615-1868)".

import ./conventions { Conventions }
import ./dates { Point }
import ./grammar
import ./meaning
import ./tokens { Token }
import ./vocabulary { Word }
import ./years { Years }

// Returns the years that `written` gives a period, unless they're a date of their own. `usual` has
// the house's years for it.
pub fn own_years(written: [Token], usual: Years, house: Conventions) -> Years? {
  if are_just(written.map(token => token.word), usual) { return usual }
  own = try unmarked_span(written, house)
  if own.is_near(usual) { own } else { none }
}

// The house's own numbers need no era, so this takes more than a span would, as in "206 BC-220".
fn are_just(words: [Word], usual: Years) -> Bool {
  [:number(first), :dash | :to, :number(last)] =
    words.filter(word => word is not :era(_)) else return false
  (first.value, last.value) == (usual.first.abs(), usual.last.abs())
    and words.has(:era(:bc)) == (usual.first < 0)
}

fn unmarked_span(written: [Token], house: Conventions) -> Years? {
  (drafts, end) = try grammar.read_drafts(written, 0)
  if end < written.size { return none }
  [date] = try meaning.dates_of(drafts, vocabulary.Marks {}, house) else return none
  :during(extent) = date.shape else return none
  if date.certainty != :certain or extent.end is none or date.shape.has(is_more_than_a_year) {
    return none
  }

  extent.years(house)
}

fn is_more_than_a_year(point: Point) -> Bool {
  point.unit is not :numbered(:year, _, _) or point.part != :whole or point.is_approximate
}
