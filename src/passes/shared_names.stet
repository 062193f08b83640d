// Lets the "Middle" of "Middle to Late Bronze Age" borrow the rest of its name.

import ../dates { Stage }
import ../grammar { Draft }
import ./tildes
import ../tokens { Token }
import ../vocabulary { Name, Vocabulary, Word }

// Makes a period of each such word. If the house has none, the period that it's joined to is
// refused, and so takes the others with it.
pub fn settle(phrase: Str, edit all: List<Token>, known: Vocabulary) {
  claim if tokens.are_in_order(old all) { tokens.are_in_order(all) }

  if not all.any(it => it.word is :stage(_)) or not all.any(it => it.word is :period(_, _)) {
    return
  }

  for at in 0..all.size {
    if is_dash_of_span(phrase, all, at, known) { all[at].word = :to }
  }

  for drafts in grammar.read_all(all) {
    for (at, word) in find_changes(phrase, all, drafts, known) {
      if edit all.get(at) is some(token) { token.word = word }
    }
  }
}

// The dash of "Middle-Late Bronze Age" is a span's, but that of "mid-Late Bronze Age" is a hyphen.
fn is_dash_of_span(phrase: Str, all: [Token], at: Size, known: Vocabulary) -> Bool {
  [lone, dash, period] = all.slice(at - 1, at + 2) else return false
  :stage(stage) = lone.word else return false
  is_dash =
    dash.word is :dash and not (tokens.is_spelled(phrase, lone, "mid") and tokens.touch(lone, dash))
  (is_dash or tildes.is_even(phrase, dash))
    and written_name(phrase, period, known) is some(name)
    and may_borrow(stage, name)
}

fn may_borrow(stage: Stage, name: Name) -> Bool {
  stage is :early | :mid | :late and stage != name.stage
}

fn written_name(phrase: Str, token: Token, known: Vocabulary) -> Name? {
  if token.word is not :period(_, _) { return none }
  known.split_name(try phrase.slice(token.start, token.end))
}

// A period's position, and those of its names that begin with a word such as "Late".
data Lender { at: Size, names: List<Name> }

// Returns the new word for each token that one date's drafts change.
fn find_changes(
  phrase: Str,
  all: [Token],
  drafts: [Draft],
  known: Vocabulary,
) -> List<(Size, Word)> {
  var changes = List<(Size, Word)>(), lender: Lender? = none, is_choice = false
  for draft in reverse drafts {
    match (draft.core, draft.part) {
      (:period(name, _), :whole) => lender = lender_in(phrase, all, draft, name, known)
      (:missing, :stage(stage))
          if lender is some(period) and period.names.any(name => may_borrow(stage, name)) => {
        if period.names.filter_map(name => known.period_named(Name { ..name, stage })).first()
            is some(word) {
          if position_of(all, draft, it => it is :stage(_)) is some(at) { changes.push((at, word)) }
        } else {
          changes.push((period.at, :refused_period))
          lender = none
        }
      }
      else => lender = none
    }

    // Only a span or a choice lends a name. A comma means what the link that ends its list does.
    if draft.joint is :otherwise | :also { is_choice = draft.joint == :otherwise }
    if draft.joint is :also | :comma and not is_choice { lender = none }
  }

  changes
}

// The name that's written comes first, and then the one that a label gives it.
fn lender_in(phrase: Str, all: [Token], draft: Draft, name: Str, known: Vocabulary) -> Lender? {
  at = try position_of(all, draft, it => it is :period(_, _))
  names = [written_name(phrase, try all.get(at), known), known.split_name(name)]
  Lender { at, names: names.filter_map(it => it) }
}

fn position_of(all: [Token], draft: Draft, test: fn(Word) -> Bool) -> Size? {
  draft.start + try (try all.slice(draft.start, draft.end)).find_where(token => test(token.word))
}
