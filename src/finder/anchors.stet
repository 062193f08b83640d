// Remembers which date a margin may belong to, when other words part the two, as in
// "1200 (TL) ± 100". The grammar only reads a margin that stands beside its year. An "or", an open
// end or a BC that's parted from its date looks for it here too.

import ../grammar { Draft, StatedMargin }
import ../tokens { Token }
import ../vocabulary { Word }
import ./found { Found }
import ./spoilers { Spoilers }

// A date that came earlier in the phrase.
pub data Anchor {
  // The position of its statement. It has none if it's only a code, such as "2500calBC".
  statement: Size?,
  // The number that it ends with, unless that's a decade, a century or a period.
  year: Int?,
  // Whether something since then, such as a comma, could begin another date.
  is_parted: Bool = false,
  // Whether a code or a small number has come since it was last parted, as in "1200, sample 3".
  has_code: Bool = false,
}

// Returns the anchor as it stands after a code or a small number.
fn after_code(anchor: Anchor?) -> Anchor {
  Anchor { ..(anchor else Anchor { statement: none, year: none }), has_code: true }
}

// Takes note of a word that isn't part of a date.
fn Anchor.pass(edit self, word: Word) {
  if word is :comma | :stop | :dash or introduces_date(word) {
    (@is_parted, @has_code) = (true, false)
  }
}

// Straight after one of these, "±" means "about".
fn introduces_date(word: Word) -> Bool {
  word is :verb(_) | :noun(_) | :also | :otherwise | :slash | :to | :until | :opener(_)
    or word is :in_style_of | :spoiler(_, :style)
}

// Whether the margin that's written from `start` to `end` may be this date's.
fn Anchor.may_have(self, all: [Token], margin: StatedMargin, start: Size, end: Size) -> Bool {
  if introduces_date(tokens.word_at(all, start - 1)) or grammar.is_size(all, end) { return false }
  if grammar.is_likelier_margin(all, end, margin, @year) { return true }

  // "Han (TL) ± 200" may state a margin, but "Ming vase ± 1500" doesn't.
  is_small = margin is :years(0..=999)
  if @is_parted { @has_code and is_small } else { @year is not none or is_small }
}

fn Anchor.spoil(self, edit found: Found) {
  at = @statement else return
  if edit found.statements.get(at) is some(statement) { statement.is_spoiled = true }
}

// The last date, and the one before the last brackets, as in "1200 (Oxford, 1987) ± 100".
pub type Anchors { last: Anchor? = none, outer: Anchor? = none }

pub fn Anchors.new() -> Anchors { Anchors {} }

pub fn Anchors.has_date(self) -> Bool { @last?.statement is not none }

// The last date, leaving out any in brackets that have closed.
pub fn Anchors.current(self) -> Anchor? { @outer else @last }

// `outer` was the current one when the brackets opened.
pub fn Anchors.leave_brackets(edit self, outer: Anchor?) { @outer = outer }

// Takes note of a word that isn't part of a date.
pub fn Anchors.add_word(edit self, edit found: Found, all: [Token], at: Size) {
  proved require at < all.size

  word = all[at].word
  if edit @last is some(anchor) { anchor.pass(word) }
  if edit @outer is some(anchor) { anchor.pass(word) }
  match word {
    // "1500 cal BC" and "1500, BC" aren't AD 1500, but "1900, Vancouver, BC" is AD 1900.
    :era(:bc) => if @last is some(anchor)
        and (not anchor.is_parted or is_just_after_date(found, all, at)) {
      anchor.spoil(edit found)
    }
    :unknown | :cut_year(_) if all[at].is_numeric => @last = after_code(@last)
    else => {}
  }
}

// Whether only punctuation stands between the last date and `at`.
fn is_just_after_date(found: Found, all: [Token], at: Size) -> Bool {
  end = found.end_of_date else return false
  for between in reverse end..at {
    word = tokens.word_at(all, between)
    if not word.is_punctuation() and word is not :dash { return false }
  }

  true
}

// Makes the drafts the anchor, unless they're only a code or a small number. Their statement has to
// be the next that's added. Returns whether they hold the last anchor's margin, as "BC ± 150" does
// in "2500 cal BC ± 150".
pub fn Anchors.move_to(
  edit self,
  edit found: Found,
  edit spoilers: Spoilers,
  all: [Token],
  drafts: [Draft],
) -> Bool {
  proved require drafts.size > 0

  last = drafts[drafts.size - 1]
  is_code = spoilers.rules_out_next() or not drafts.any(draft => draft.may_be_date(Int.max_value()))
  var is_margin = false
  for at in drafts[0].start..last.end {
    if not is_code and vocabulary.is_core(tokens.word_at(all, at)) { break }
    if @refuse_parted_margin(edit found, edit spoilers, all, at) is not none { is_margin = true }
  }

  if is_code {
    if drafts.any(draft => draft.core is not :missing) { @last = after_code(@last) }
  } else {
    @last = Anchor { statement: found.statements.size, year: last.core.year() }
    @outer = none
  }

  is_margin
}

// If there's a margin at `at` that may be an earlier date's, this spoils that date, and returns the
// position after the margin. Reading them together would be a guess at what's between them.
pub fn Anchors.refuse_parted_margin(
  self,
  edit found: Found,
  edit spoilers: Spoilers,
  all: [Token],
  at: Size,
) -> Size? {
  claim if result is some(end) { at < end }

  (margin, end) = try grammar.read_margin(all, at)
  var is_parted = is_close_behind_date(found, all, at)
  for candidate in [@last, @outer] {
    if candidate is some(anchor) and anchor.may_have(all, margin, at, end) {
      anchor.spoil(edit found)
      is_parted = true
    }
  }

  if not is_parted { return none }
  found.spoil_last()

  // "± 100 - 150"
  if tokens.word_at(all, end) is :dash | :to and tokens.word_at(all, end + 1) is :number(_) {
    spoilers.spoil_next(:other)
  }

  end
}

// Whether a margin at `at` is the last date's, though the date ended without it, as in
// "4500 BP ± 120" or "1200 (or later) ± 100".
fn is_close_behind_date(found: Found, all: [Token], at: Size) -> Bool {
  last = found.statements.last() else return false
  end = found.end_of_date else return false
  if last.when is :written(drafts) and drafts.last()?.core == :missing { return false }
  for between in reverse end..at {
    word = tokens.word_at(all, between)
    if word is not :open_bracket | :close_bracket | :spoiler(_, :duration | :reckoning) {
      return false
    }
  }

  true
}
