// Tells the dot of "Ming dynasty. Restoration: 1950", which ends a sentence, from that of "19th c.
// mounts".

import ./dates
import ./grammar { Draft }
import ./tokens { Token }
import ./vocabulary { Vocabulary }

// Returns the tokens with a stop between each date and an event that a full stop parts from it.
pub fn add(phrase: Str, take all: List<Token>, known: Vocabulary) -> List<Token> {
  claim if tokens.are_in_order(old all) { tokens.are_in_order(result) }

  if not all.any(token => token.is_event_after_dot) { return all }
  var result = List<Token>(), start = 0
  for at, token in all {
    invariant if tokens.are_in_order(all) {
      tokens.are_in_order(result)
        and every done in result { at > 0 and done.end <= all[at - 1].end }
    }

    if token.is_event_after_dot {
      if ends_with_date(all[start..at]) and offset_of_stop(phrase, all, at, known) is some(offset) {
        if result.last() is some(last) and last.is_implied() { _ = result.pop() }
        result.push(Token { word: :stop, start: offset, end: offset })
      }

      start = at
    }

    result.push(token)
  }

  result
}

fn ends_with_date(all: [Token]) -> Bool {
  drafts = grammar.read_all(all).pop() else return false
  rest = all.slice(drafts.last()?.end else all.size, all.size) else return false
  is_date(drafts) and rest.all(token => token.word is :close_bracket or token.is_implied())
}

fn is_date(drafts: [Draft]) -> Bool { drafts.any(draft => draft.may_be_date(Int.max_value())) }

// Returns where the sentence before the event at `at` ends, if it does. An abbreviation keeps its
// dot.
fn offset_of_stop(phrase: Str, all: [Token], at: Size, known: Vocabulary) -> Size? {
  [last, event] = all.slice(at - 1, at + 1) else return none
  if not is_abbreviation(phrase, last, event, known) { return last.end }
  if has_own_date(all, at) { event.start } else { none }
}

fn is_abbreviation(phrase: Str, token: Token, next: Token, known: Vocabulary) -> Bool {
  written = phrase.slice(token.start, token.end) else return false
  phrase.get(token.end) == '.' and match token.word {
    :short_century(_) => written.last_bytes(1).equals_no_case_ascii("c")
    // "BC" and "BCE" need no dot, so only the next word can tell.
    :era(_) if written.size <= 3 and not written.contains(".") =>
      not tokens.is_capitalized(phrase, next.start)
    else => known.is_abbreviation(written)
  }
}

// Whether a date follows the event at `at` after a colon or "made in", whose "in" is a filler.
fn has_own_date(all: [Token], at: Size) -> Bool {
  var start = at + 1
  if tokens.word_at(all, start) == :verb(dates.made) { start += 1 }
  if all.get(start)?.is_colon == true { start += 1 }
  if start == at + 1 { return false }
  (drafts, end) = grammar.read_drafts(all, start) else return false
  is_date(drafts) and tokens.word_at(all, end) is not :spoiler(:previous | :both, _)
}
