// Gives each word of a phrase its meaning.

import ./conventions { Conventions }
import ./dots
import ./passes/amounts
import ./passes/last_words
import ./passes/limits
import ./passes/numbers
import ./passes/periods
import ./passes/shared_names
import ./passes/tildes
import ./vocabulary { Vocabulary, Word }
import ./words

// `start` and `end` are byte offsets in the phrase. It's numeric if it begins with a digit. A
// colon's word is a comma.
pub data Token {
  word: Word,
  start: Size,
  end: Size,
  is_numeric: Bool = false,
  is_colon: Bool = false,
}

// Whether it's a comma or a stop that stands for the end of a sentence, and isn't written.
pub fn Token.is_implied(self) -> Bool { @start == @end }

// Returns the phrase's tokens, without its fillers. Each pass settles some words by their
// neighbors, and so comes after the passes that settle those neighbors.
pub fn read(phrase: Str, known: Vocabulary, house: Conventions) -> List<Token> {
  claim are_in_order(result)

  var tokens = words.look_up(phrase, known)
  events = dots.find_events(phrase, tokens)

  // First go the words that would hide one neighbor from another, as the years do in "Ming
  // (1368-1644)~Qing", and the "on" in "before: on 5 March 1850". But that "on" still shows that
  // something follows "in the style of".
  periods.take_own_years(phrase, edit tokens, house)
  last_words.settle_bare_style_of(edit tokens)
  last_words.settle_on(edit tokens)

  // Codes are told by the unknown words that they touch, so they go before any pass that makes more
  // words unknown. A Roman numeral needs its "c." to be a century already, as in "XVIII c.".
  numbers.forget_codes(edit tokens)
  numbers.forget_cut_years(phrase, edit tokens)
  numbers.expand_letter_c(edit tokens)
  numbers.settle_roman_numerals(phrase, edit tokens)

  // The amount of "± 10%" is now a code, and the "c." of "± c. fifty" a mark. The plus of "1200
  // +100/-150" has to be taken before the next pass gives up on it.
  amounts.find_odd_amounts(phrase, edit tokens)
  amounts.find_uneven_margins(edit tokens)

  // Dashes and headings ask whether a date follows, as in "at the latest XVIII c.", so the numbers
  // have to be settled. The plus goes first, or "+ 1850" would be taken for a heading.
  limits.settle_plus_signs(phrase, edit tokens)
  limits.settle_dashes(phrase, edit tokens)
  limits.settle_headings(phrase, edit tokens)

  // These have the grammar read whole dates, which needs every other word settled. Stops are last,
  // since names and tildes may still join two dates into one.
  shared_names.settle(phrase, edit tokens, known)
  for tilde in tildes.find_dashes(phrase, tokens) { tokens[tilde].word = :dash }
  dots.add_stops(phrase, tokens, events, known)
}

pub spec fn are_in_order(tokens: [Token]) -> Bool {
  every at, token in tokens {
    token.start <= token.end and every earlier in 0..at { tokens[earlier].end <= token.start }
  }
}

// Whether a token is joined to the one before it, and not to the one after it.
pub fn is_hanging(tokens: [Token], at: Size) -> Bool {
  [before, token, after] = tokens.slice(at - 1, at + 2) else return false
  touch(before, token) and not touch(token, after)
}

// Whether a date begins at `at`, perhaps with a mark.
pub fn is_date_at(tokens: [Token], at: Int) -> Bool {
  vocabulary.begins_date(word_at(tokens, if word_at(tokens, at) is :mark(_) { at + 1 } else { at }))
}

pub fn is_spelled(phrase: Str, token: Token, spelling: Str) -> Bool {
  phrase.slice(token.start, token.end) is some(text) and text.equals_no_case_ascii(spelling)
}

pub fn touch(left: Token, right: Token) -> Bool { left.end == right.start }

// The edges of a phrase count as full stops.
pub fn word_at(tokens: [Token], at: Int) -> Word { tokens.get(at)?.word else :stop }
