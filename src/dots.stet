// Settles what each dot means. That takes three turns, since each needs more of the phrase to have
// been read than the one before:
// 1. As the phrase is cut into pieces, `read_sign` makes a sign of a row of dots, and of a dot
//    straight after a number, which is a full stop. Every other dot is left out.
// 2. As words are looked up, `implied_comma` ends a clause at a dot after a mark or an open end.
//    The passes over the tokens have to see that comma.
// 3. Once dates can be read, `add_stops` ends a sentence at a dot between a date and an event, as
//    in "Ming dynasty. Restoration: 1950". That takes the place of any such comma.
//
// A dot that none of them takes is an abbreviation's, as in "19th c. mounts", or means nothing. One
// among digits, as in "1985.12.3", is just part of that word.

import scan { Scanner }
import ./dates
import ./grammar { Draft }
import ./pieces { Kind }
import ./tokens { Token }
import ./vocabulary { Vocabulary }

// Moves past any dots that follow one, and returns the key of the sign that they make, if any.
// `follows` is the kind of piece that the first one touches.
pub fn read_sign(edit scanner: Scanner, follows: Kind?) -> Text? {
  claim scanner.remaining() <= old scanner.remaining() and scanner.offset() >= old scanner.offset()

  // A row may stand for an open end or a span, as "…" may. But "n.d.." only ends with a full stop.
  if scanner.eat_while(".").size > (if follows == :letters { 1 } else { 0 }) { return "..." }
  if follows == :digits { "." } else { none }
}

// A mark or an open end that ends a sentence mustn't go to the next one, so it's given a comma, as
// in "date uncertain. Restored" or "and later. Restored". There's none in "prob. restored".
pub fn implied_comma(earlier: [Token], next: Token, phrase: Str) -> Token? {
  last = try earlier.last()
  has_dot = phrase.get(last.end) == '.'
  ends_sentence = match last.word {
    :direction(_) | :open_end(_) | :on => has_dot and not next.word.is_punctuation()
    // "and after. Restored", but not "aft. c. 1850"
    :opener(_) => has_dot and next.word is :verb(_) | :noun(_) | :direction(_) | :unknown
    _ if next.word is not :verb(_) | :noun(_) | :direction(:later) | :mark(_) | :trailing_mark(_) =>
      false
    :mark(_) =>
      has_dot and is_capitalized(phrase, last.end + 1) and not is_capitalized(phrase, last.start)
    :trailing_mark(_) if has_dot => true
    // "oak? Restored", but not "?restored"
    :trailing_mark(marks) if not marks.is_approximate => {
      earlier.get(earlier.size - 2) is some(other)
        and other.word is :unknown
        and tokens.touch(other, last)
    }
    else => false
  }

  if ends_sentence { Token { word: :comma, start: last.end, end: last.end } } else { none }
}

// Whether the next word from this offset on begins with a capital.
fn is_capitalized(phrase: Str, offset: Int) -> Bool {
  phrase.slice(offset, phrase.size)?.trim_start().get(0) is some('A'..='Z')
}

// Returns the offset of each event that a dot parts from the token before it, in order. It has to
// be asked before any pass takes tokens out, or it would find the dots in those too, as in "Han
// (206 B.C.–A.D. 220) mounts".
pub fn find_events(phrase: Str, all: [Token]) -> List<Size> {
  var offsets = List<Size>()
  for at in 1..all.size {
    if all[at].word is :verb(_) | :noun(_)
        and phrase.slice(all[at - 1].end, all[at].start)?.contains(".") == true {
      offsets.push(all[at].start)
    }
  }

  offsets
}

// Returns the tokens with a stop between each date and an event that a full stop parts from it.
// `events` is what `find_events` returned.
pub fn add_stops(
  phrase: Str,
  take all: List<Token>,
  events: [Size],
  known: Vocabulary,
) -> List<Token> {
  claim if tokens.are_in_order(old all) { tokens.are_in_order(result) }

  if events.is_empty() { return all }
  var result = List<Token>(), start = 0
  for at, token in all {
    invariant if tokens.are_in_order(all) {
      tokens.are_in_order(result)
        and every done in result { at > 0 and done.end <= all[at - 1].end }
    }

    if events.get(events.partition_point(offset => offset < token.start)) == token.start {
      if ends_with_date(all[start..at]) and offset_of_stop(phrase, all, at, known) is some(offset) {
        if result.last() is some(last) and last.is_implied() { _ = result.pop() }
        result.push(Token { word: :stop, start: offset, end: offset })
      }

      start = at
    }

    result.push(token)
  }

  result
}

fn ends_with_date(all: [Token]) -> Bool {
  drafts = grammar.read_all(all).pop() else return false
  rest = all.slice(drafts.last()?.end else all.size, all.size) else return false
  is_date(drafts) and rest.all(token => token.word is :close_bracket or token.is_implied())
}

fn is_date(drafts: [Draft]) -> Bool { drafts.any(draft => draft.may_be_date(Int.max_value())) }

// Returns where the sentence before the event at `at` ends, if it does. An abbreviation keeps its
// dot.
fn offset_of_stop(phrase: Str, all: [Token], at: Size, known: Vocabulary) -> Size? {
  [last, event] = all.slice(at - 1, at + 1) else return none
  if not is_abbreviation(phrase, last, event, known) { return last.end }
  if has_own_date(all, at) { event.start } else { none }
}

fn is_abbreviation(phrase: Str, token: Token, next: Token, known: Vocabulary) -> Bool {
  written = phrase.slice(token.start, token.end) else return false
  phrase.get(token.end) == '.' and match token.word {
    :short_century(_) => written.last_bytes(1).equals_no_case_ascii("c")
    // "BC" and "BCE" need no dot, so only the next word can tell.
    :era(_) if written.size <= 3 and not written.contains(".") =>
      not is_capitalized(phrase, next.start)
    else => known.is_abbreviation(written)
  }
}

// Whether a date follows the event at `at` after a colon or "made in", whose "in" is a filler.
fn has_own_date(all: [Token], at: Size) -> Bool {
  var start = at + 1
  if tokens.word_at(all, start) == :verb(dates.made) { start += 1 }
  if all.get(start)?.is_colon == true { start += 1 }
  if start == at + 1 { return false }
  (drafts, end) = grammar.read_drafts(all, start) else return false
  is_date(drafts) and tokens.word_at(all, end) is not :spoiler(:previous | :both, _)
}
