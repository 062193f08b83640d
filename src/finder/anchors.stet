// Remembers which date a margin may belong to, when other words part the two, as in
// "1200 (TL) ± 100". The grammar only reads a margin that stands beside its year.

import ../grammar { StatedMargin }
import ../tokens { Token }
import ../vocabulary { Word }

// A date that came earlier in the phrase.
pub data Anchor {
  // The position of its statement. It has none if it's only a code, such as "2500calBC".
  statement: Size?,
  // The number that it ends with, unless that's a decade, a century or a period.
  year: Int?,
  // Whether something since then, such as a comma, could begin another date.
  is_parted: Bool = false,
  // Whether a code or a small number has come since it was last parted, as in "1200, sample 3".
  has_code: Bool = false,
}

// Returns the anchor as it stands after a code or a small number.
pub fn after_code(anchor: Anchor?) -> Anchor {
  Anchor { ..(anchor else Anchor { statement: none, year: none }), has_code: true }
}

// Takes note of a word that isn't part of a date.
pub fn Anchor.pass(edit self, word: Word) {
  if word is :comma | :stop | :dash or introduces_date(word) {
    (@is_parted, @has_code) = (true, false)
  }
}

// Straight after one of these, "±" means "about".
fn introduces_date(word: Word) -> Bool {
  word is :verb(_) | :noun(_) | :also | :otherwise | :slash | :to | :until | :opener(_)
    or word is :in_style_of | :spoiler(_, :style)
}

// Whether the margin that's written from `start` to `end` may be this date's.
pub fn Anchor.may_have(self, all: [Token], margin: StatedMargin, start: Size, end: Size) -> Bool {
  if introduces_date(tokens.word_at(all, start - 1)) or grammar.is_size(all, end) { return false }
  if grammar.is_likelier_margin(all, end, margin, @year) { return true }

  // "Han (TL) ± 200" may state a margin, but "Ming vase ± 1500" doesn't.
  is_small = margin is :years(0..=999)
  if @is_parted { @has_code and is_small } else { @year is not none or is_small }
}
