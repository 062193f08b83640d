// Finds the dates that are a style's, though no word for style is straight beside them.

import ../grammar { Draft }
import ../lists
import ../tokens { Token }
import ../vocabulary { Word }
import ./found { Found }

pub type Styles {
  // In "1880 in the style of Louis XV (1715-1774)", the rest of the clause describes the style,
  // with its brackets. This is how many were open where that began.
  depth: Size? = none,
  // The list that the last date ended, if that was a period.
  periods: PeriodList? = none,
}

// Periods with commas between them, which the grammar reads apart if one lies within another.
// `first` is the position of the first one's statement.
type PeriodList { first: Size, follows_style: Bool }

pub fn Styles.new() -> Styles { Styles {} }

pub fn Styles.is_in_description(self) -> Bool { @depth is not none }

// Reads the "in the style of" at `at`, where `depth` brackets are open.
pub fn Styles.begin_description(edit self, found: Found, all: [Token], at: Size, depth: Size) {
  if found.sentence_has_date or tokens.word_at(all, at + 1) is :open_bracket {
    @depth = @depth else depth
  }
}

// A description ends with the clause that it began in.
pub fn Styles.end_description_at(edit self, word: Word, depth: Size) {
  if word is :comma | :stop | :close_bracket and @depth == depth { @depth = none }
}

pub fn Styles.end_description(edit self) { @depth = none }

// Returns whether the drafts end a list of styles, as in "Tudor, Georgian or Victorian style", and
// if so spoils the statements before them in it. Their own has to be the next that's added.
pub fn Styles.add_to_list(
  edit self,
  edit found: Found,
  all: [Token],
  drafts: [Draft],
  follows_style: Bool,
) -> Bool {
  proved require drafts.size > 0

  if not drafts.all(draft => draft.core is :period(_, _)) {
    @periods = none
    return false
  }

  (start, end, count) = (drafts[0].start, drafts[drafts.size - 1].end, found.statements.size)
  follows_comma = found.end_of_date == start - 1 and tokens.word_at(all, start - 1) is :comma
  var list = (if follows_comma { @periods } else { none })
    else PeriodList { first: count, follows_style }
  is_last = drafts.any(lists.ends_list) and (list.follows_style or is_named_at(all, end))
  if is_last {
    for at in list.first..count { found.statements[at].is_spoiled = true }
    list.first = count + 1
  }

  @periods = list
  is_last
}

// Whether "style" or "(style)" stands at `at`, and says that the date before it is a style's.
pub fn is_named_at(all: [Token], at: Size) -> Bool {
  is_bracketed =
    tokens.word_at(all, at) is :open_bracket and tokens.word_at(all, at + 2) is :close_bracket
  tokens.word_at(all, if is_bracketed { at + 1 } else { at }) is :spoiler(:previous | :both, :style)
}

// Whether a list of dates ends at `at` with a name, as "1740, 1750 or Louis XV" does.
pub fn ends_list_with_name(all: [Token], at: Size) -> Bool {
  link = if tokens.word_at(all, at) is :comma { at + 1 } else { at }
  tokens.word_at(all, link) is :otherwise | :also and tokens.word_at(all, link + 1) is :unknown
}
