// Follows the words that make the date beside them unsafe to read, such as "not", "cm" and "style".

import ../tokens { Token }
import ../vocabulary { Reason }
import ./found { Found }

pub type Spoilers {
  // Why the next date will be refused, if it will be.
  pub readonly next: Reason? = none,
}

pub fn Spoilers.new() -> Spoilers { Spoilers {} }

// Whether what comes next is denied, or is a code or a size, and so is no one's date.
pub fn Spoilers.rules_out_next(self) -> Bool { @next is some(:size | :other) }

pub fn Spoilers.spoil_next(edit self, reason: Reason) { @next = reason }

// A spoiler reaches just one statement, and only in its own clause.
pub fn Spoilers.clear(edit self) { @next = none }

// Takes note of a word that isn't part of a date.
pub fn Spoilers.add_word(edit self, edit found: Found, all: [Token], at: Size) {
  proved require at < all.size

  before = tokens.word_at(all, at - 1)
  after = tokens.word_at(all, at + 1)
  follows_date = found.end_of_date == at
  match all[at].word {
    :spoiler(neighbor, reason) => {
      is_bracketed =
        before is :open_bracket and after is :close_bracket and found.end_of_date == at - 1
      if neighbor != :next and (follows_date or is_bracketed) { found.spoil_last() }
      if neighbor != :previous { @next = reason }
    }
    :in_style_of => @next = :style
    // The end of "1750 to (1760)" is no date by itself.
    :open_bracket if before is :to and found.end_of_date == at - 1 => @next = :other
    // The date is one end of a span whose other end is unknown, or it has a minus sign.
    :to | :dash => {
      is_joining =
        all[at].word is :to or (all.get(at + 1) is some(next) and tokens.touch(all[at], next))
      if is_joining and follows_date { found.spoil_last() }
      is_leading = before.is_punctuation() or before is :trailing_mark(_)
      if (is_joining or is_leading) and vocabulary.begins_date(after) { @next = :other }
    }
    else => {}
  }
}
