// Settles which numbers may be years, and which are centuries.

import ../tokens { Token }
import ../vocabulary { Numeral }
import ./tildes

// A number that's joined to an unknown word is part of a code, such as "K1850" or "#1850".
pub fn forget_codes(edit all: List<Token>) {
  claim if tokens.are_in_order(old all) { tokens.are_in_order(all) }

  for at in 0..all.size {
    token = all[at]
    if token.word is not :number(_) | :decade(_) { continue }
    follows =
      all.get(at - 1) is some(other) and other.word is :unknown and tokens.touch(other, token)
    leads = all.get(at + 1) is some(other) and other.word is :unknown and tokens.touch(token, other)
    if follows or leads { all[at].word = :unknown }
  }
}

// Librarians write "185-", "185?" or "185x" for some year in the 1850s, so none is safe to read as
// AD 185.
pub fn forget_cut_years(phrase: Str, edit all: List<Token>) {
  claim if tokens.are_in_order(old all) { tokens.are_in_order(all) }

  for at in 1..all.size {
    :number(numeral) = all[at - 1].word else continue
    if numeral is not Numeral { value: 100..=209, digits: 3 } { continue }
    is_cut = tokens.touch(all[at - 1], all[at]) and all[at].word is :dash | :trailing_mark(_)
    is_continued = tokens.word_at(all, at + 1) is :number(_) | :era(_) | :letter_c | :mark(_)
      or (tokens.word_at(all, at + 1) is :decade(_) and tokens.word_at(all, at + 2) == :era(:ad))
    end = all[at - 1].end
    is_blanked = match phrase.get(end) {
      some('[' | 'x' | 'X') => all[at].word is not :era(_)
      some('(') => phrase.get(end + 1) == '?'
      else => false
    }

    if (is_blanked or (is_cut and not is_continued))
        and tokens.word_at(all, at - 2) is not :era(_) | :dash | :to {
      all[at - 1].word = :cut_year(numeral)
    }
  }
}

// It's "century" in "18th c.", but not in "Louis XV c. 1750".
pub fn expand_letter_c(edit all: List<Token>) {
  claim if tokens.are_in_order(old all) { tokens.are_in_order(all) }

  for at in 0..all.size {
    if all[at].word is not :letter_c { continue }
    before = tokens.word_at(all, if tokens.word_at(all, at - 1) is :dash { at - 2 } else { at - 1 })
    is_century = before is :ordinal(_) | :roman(_)
      and tokens.word_at(all, at + 1) is not :number(_) | :decade(_)
    all[at].word = if is_century { :scale(:century) } else { :mark(vocabulary.about) }
  }
}

// A Roman numeral has to lead to "century" through others of its kind, as in "XVII or XVIII c.", or
// "Louis XV or 19th century" would offer the 15th.
pub fn settle_roman_numerals(phrase: Str, edit all: List<Token>) {
  claim if tokens.are_in_order(old all) { tokens.are_in_order(all) }

  var leads_to_century = false
  for at in reverse 0..all.size {
    match all[at].word {
      :scale(_) => leads_to_century = true
      :roman(count) => {
        // "Napoleon III, XIX c."
        is_name = tokens.word_at(all, at - 1) is :unknown
          and tokens.word_at(all, at + 1) is :comma | :stage(_) | :ordinal(_)
        all[at].word = if leads_to_century and not is_name { :ordinal(count) } else { :unknown }
      }
      :dash | :to | :also | :otherwise | :slash | :comma | :stage(_) => {}
      :mark(_) if tildes.is_even(phrase, all[at]) => {}
      else => leads_to_century = false
    }
  }
}
