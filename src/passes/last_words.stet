// Settles the words that mean something else when nothing follows them in their clause.

import ../tokens { Token }

// With nothing after it, as in "Victorian (in the style of)", it's said of what comes before it.
pub fn settle_bare_style_of(edit all: List<Token>) {
  claim if tokens.are_in_order(old all) { tokens.are_in_order(all) }

  for at in 0..all.size {
    if all[at].word is :in_style_of
        and tokens.word_at(all, at + 1) is :comma | :stop | :close_bracket {
      all[at].word = :spoiler(:both, :style)
    }
  }
}

// "On" is an open end in "from the 1850s on", and a filler anywhere else.
pub fn settle_on(edit all: List<Token>) {
  claim if tokens.are_in_order(old all) { tokens.are_in_order(all) }

  for at in 0..all.size {
    if all[at].word is :on and tokens.word_at(all, at + 1).ends_clause() {
      all[at].word = :open_end(:later)
    }
  }

  all.retain(token => token.word is not :on)
}
