// Finds the margins that aren't one whole number of years, so that their dates are refused.

import ../tokens { Token }
import ../vocabulary

const in_words = """
  one two three four five six seven eight nine ten eleven twelve thirteen fourteen fifteen sixteen
  seventeen eighteen nineteen twenty thirty forty fifty sixty seventy eighty ninety
  dozen hundred thousand decade decades generation generations
  """

// Finds the amounts in "± 2.5", "± 10%", "± 2 decades" and "± fifty", which would otherwise leave a
// date with less of a margin than they state.
pub fn find_odd_amounts(phrase: Str, edit all: List<Token>) {
  claim if tokens.are_in_order(old all) { tokens.are_in_order(all) }

  var awaits_amount = false
  for at in 0..all.size {
    token = all[at]
    follows_sign = tokens.word_at(all, at - 1) == :trailing_mark(vocabulary.plus_minus)
    awaits_amount =
      follows_sign or (awaits_amount and tokens.word_at(all, at - 1) is :unknown | :mark(_))
    is_odd = match token.word {
      :unknown if token.is_numeric => follows_sign
      :unknown | :slice(_) =>
        awaits_amount and in_words.words().any(it => tokens.is_spelled(phrase, token, it))
      :number(_) => follows_sign
        and all.get(at + 1) is some(unit)
        and tokens.is_spelled(phrase, unit, "decades")
      else => false
    }

    if is_odd { all[at].word = :odd_amount }
  }
}

// The plus of "1200 +100/-150" is no open end, and neither of its amounts is a year.
pub fn find_uneven_margins(edit all: List<Token>) {
  claim if tokens.are_in_order(old all) { tokens.are_in_order(all) }

  for at in 1..all.size {
    if all[at - 1].word is not :open_end(:later) or not tokens.touch(all[at - 1], all[at]) {
      continue
    }

    minus = if tokens.word_at(all, at + 1) is :slash | :comma { at + 2 } else { at + 1 }
    if not all[at].is_numeric or tokens.word_at(all, minus) is not :dash { continue }
    edit other = all.get(minus + 1) else continue
    if not other.is_numeric { continue }
    other.word = :odd_amount
    (all[at - 1].word, all[at].word) = (:trailing_mark(vocabulary.plus_minus), :odd_amount)
  }
}
