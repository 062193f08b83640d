// The words of a phrase that no range accounts for.

import ./tokens { Token }
import ./vocabulary { Word }

// Some words that the reader couldn't use, exactly as they were written.
pub data Unused {
  text: Text,
  // Where they begin in the phrase, in bytes.
  offset: Size,
}

// Whether all of a token is in one of these.
pub spec fn has(found: [Unused], token: Token) -> Bool {
  any words in found {
    words.offset <= token.start and token.end <= words.offset + words.text.size
  }
}

// Whether a word has to come back if it isn't used. Only the ones that part dates, or say that
// there's none, needn't.
pub spec fn is_owed(word: Word) -> Bool {
  word is not :comma | :stop | :open_bracket | :close_bracket | :also | :along_with | :dash
    | :undated
}

// Gathers the tokens that aren't `used`. Neighbors stay together, unless punctuation parts them.
pub fn gather(phrase: Str, all: [Token], used: Set<Size>) -> List<Unused> {
  proved require tokens.are_in_order(all)
  claim every at, token in all {
    if is_owed(token.word) and not used.has(at) { has(result, token) }
  }

  claim every words in result {
    phrase.slice(words.offset, words.offset + words.text.size) == words.text
  }

  var found = List<Unused>(), first: Token? = none
  for at, token in all {
    invariant if first is not none { is_left_over(all, at, used) }
    invariant every done in 0..at {
      if is_left_over(all, done, used) {
        has(found, all[done]) or (first is some(open) and open.start <= all[done].start)
      }
    }

    invariant if first is some(open) and at < all.size { open.start <= all[at].start }

    if not is_left_over(all, at, used) { continue }
    start = (first else token).start
    if is_left_over(all, at + 1, used) {
      first = first else token
    } else {
      // An abbreviation's dot is in no token, but it belongs to its word.
      has_dot = phrase.get(token.end) == '.' and all.get(at + 1)?.start != token.end
      end = if has_dot { token.end + 1 } else { token.end }
      text = phrase.slice(start, end) else panic("tokens lie in their phrase, in order")
      found.push(Unused { text, offset: start })
      first = none
    }
  }

  found
}

pub fn is_left_over(all: [Token], at: Size, used: Set<Size>) -> Bool {
  word = tokens.word_at(all, at)

  // These only part one date from the next, as in "made 1750 and altered 1850".
  is_link = word.is_punctuation()
    or (word is :also | :along_with and used.has(at + 1))
    or (word is :dash and used.has(at + 1) and stands_apart(all, at))

  not used.has(at) and not is_link and not (word is :undated and is_whole_answer(all, at, used))
}

// "Undated" needs no range, even before a guess, as in "n.d. [c. 1850]". But "maker unknown" isn't
// about the date, and "1850, date unknown" may doubt it.
fn is_whole_answer(all: [Token], at: Size, used: Set<Size>) -> Bool {
  is_first = at == 0 or (at == 1 and tokens.word_at(all, 0) is :open_bracket)
  (is_first or (used.is_empty() and tokens.word_at(all, at - 1).is_punctuation()))
    and (tokens.word_at(all, at + 1).is_punctuation() or used.has(at + 1))
}

// In "1750 - altered 1850" the dash is punctuation, but in "1750- altered 1850" it may be an open
// end.
fn stands_apart(all: [Token], at: Size) -> Bool {
  all.get(at - 1) is some(before) and all.get(at) is some(dash) and not tokens.touch(before, dash)
}
