// Finds the words after a date that say it's a style's.

import ../tokens { Token }

// Whether "style" or "(style)" stands at `at`, and says that the date before it is a style's.
pub fn is_named_at(all: [Token], at: Size) -> Bool {
  is_bracketed =
    tokens.word_at(all, at) is :open_bracket and tokens.word_at(all, at + 2) is :close_bracket
  tokens.word_at(all, if is_bracketed { at + 1 } else { at }) is :spoiler(:previous | :both, :style)
}

// Whether a list of dates ends at `at` with a name, as "1740, 1750 or Louis XV" does.
pub fn ends_list_with_name(all: [Token], at: Size) -> Bool {
  link = if tokens.word_at(all, at) is :comma { at + 1 } else { at }
  tokens.word_at(all, link) is :otherwise | :also and tokens.word_at(all, link + 1) is :unknown
}
