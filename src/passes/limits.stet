// Settles whether a plus, a dash or words such as "at the latest" limit a date, and at which end.

import ../tokens { Token }

// The plus of "1850+" is an open end, but that of "1750 + later mounts" isn't.
pub fn settle_plus_signs(phrase: Str, edit all: List<Token>) {
  claim if tokens.are_in_order(old all) { tokens.are_in_order(all) }

  for at in 0..all.size {
    is_plus = all[at].word is :open_end(_) and tokens.is_spelled(phrase, all[at], "+")
    if not is_plus or tokens.is_hanging(all, at) { continue }
    next = all.get(at + 1) else continue
    is_last = next.word is :comma | :stop | :close_bracket
      or (next.word is :trailing_mark(_) and not is_in_letters(phrase, next))
    if not is_last { all[at].word = :unknown }
  }
}

// Finds the dashes that only lead to a remark, and so mustn't be taken for open ends.
pub fn settle_dashes(phrase: Str, edit all: List<Token>) {
  claim if tokens.are_in_order(old all) { tokens.are_in_order(all) }

  for at in 1..all.size {
    if all[at].word is not :dash or tokens.is_hanging(all, at) { continue }
    next = all.get(at + 1) else continue
    is_apart = not tokens.touch(all[at - 1], all[at])
    all[at].word = match next.word {
      :open_bracket if is_unknown_end(phrase, all, at + 2) => :dash
      // "1750-(1760)" is a span, but "1750 - (or 1760)" isn't.
      :open_bracket => if tokens.is_date_at(all, at + 2) { :to } else { :filler }
      // "1750 - date uncertain", but not "1750 - ?"
      :trailing_mark(marks) if is_apart and not marks.is_approximate => {
        if not is_in_letters(phrase, next) or tokens.is_date_at(all, at + 2) { continue }

        // After a comma, the doubt would go to any date that's still to come in its clause.
        if tokens.word_at(all, at + 2).is_punctuation() { :comma } else { :filler }
      }
      // "1750 - unknown artist"
      :present | :undated if is_apart and tokens.word_at(all, at + 2) is :unknown => :comma
      else => :dash
    }
  }

  all.retain(token => token.word is not :filler)
}

// Whether brackets hold just the "?" or "present" at `at`, as in "1750 - (?)".
fn is_unknown_end(phrase: Str, all: [Token], at: Size) -> Bool {
  token = all.get(at) else return false
  is_sign = token.word is :trailing_mark(_) and not is_in_letters(phrase, token)
  (is_sign or token.word is :present | :undated) and tokens.word_at(all, at + 1) is :close_bracket
}

// "At the latest 1850" is "by 1850", and the colon of "before: 1850" parts nothing.
pub fn settle_headings(phrase: Str, edit all: List<Token>) {
  claim if tokens.are_in_order(old all) { tokens.are_in_order(all) }

  for at in 0..all.size {
    if all[at].word is not :open_end(_) | :opener(_) | :to | :until | :spoiler(:next, _) {
      continue
    }

    has_colon = all.get(at + 1) is some(next) and tokens.is_spelled(phrase, next, ":")
    if not tokens.is_date_at(all, if has_colon { at + 2 } else { at + 1 }) { continue }

    before = tokens.word_at(all, at - 1)
    is_heading = before.is_punctuation() or before is :verb(_) | :noun(_) | :mark(_)
    if all[at].word is :open_end(direction) and is_heading {
      all[at].word = :opener(if direction == :later { :since } else { :by })
    }

    if has_colon and all[at].word is :opener(_) | :to | :until | :spoiler(:next, _) {
      all[at + 1].word = :filler
    }
  }

  all.retain(token => token.word is not :filler)
}

fn is_in_letters(phrase: Str, token: Token) -> Bool {
  phrase.get(token.start) is some('A'..='Z' | 'a'..='z')
}
