// Fills in what a phrase leaves for its reader to supply, as in "1850-60" or "5th-4th century BC".

import ./conventions { Slash }
import ./dates { Count, Fraction, Number }
import ./grammar { Core, Draft, Joint }
import ./vocabulary { Marks, Numeral }

// Whether a joint ties the two ends of a span. "Or" never does.
pub spec fn makes_span(joint: Joint, slash: Slash) -> Bool {
  joint == :to or (joint == :slash and slash == :span)
}

// Whether filling in the drafts has lost no mark, made no span and closed no end. It only opens one
// after a slash, with a word that's written earlier.
pub spec fn are_expansions(drafts: [Draft], written: [Draft], marks: Marks, slash: Slash) -> Bool {
  drafts.size == written.size and every at, draft in drafts {
    draft.marks.includes(written[at].marks)
      and draft.marks.includes(marks)
      and (draft.joint == :to) == makes_span(written[at].joint, slash)
      and (if written[at].joint == :otherwise { draft.joint == :otherwise })
      and draft.open_end == written[at].open_end
      and (draft.opener == written[at].opener or may_borrow_limit(written, at))
  }
}

spec fn may_borrow_limit(written: [Draft], at: Size) -> Bool {
  written.get(at) is some(draft)
    and draft.joint == :slash
    and draft.opener is none
    and any earlier in 0..at { written[earlier].opener is not none }
}

// Returns the drafts in full, or none if it's unclear what was left out.
pub fn expand(written: [Draft], marks: Marks, slash: Slash) -> List<Draft>? {
  claim if result is some(drafts) { are_expansions(drafts, written, marks, slash) }

  var drafts = copy written
  for edit draft in drafts { draft.marks.add(marks) }
  settle_joints(edit drafts, slash)

  // The 20 of "AD 10-20 or 30 BC" has its own span's era, and not the next date's.
  for at in 1..drafts.size {
    if drafts[at].joint == :to and drafts[at - 1].era == :ad {
      borrow_era(edit drafts[at], drafts[at - 1])
    }
  }

  for at in reverse 1..drafts.size {
    // In "1920, 1500-1200 BC", the first could be in either era.
    if drafts[at].joint == :comma and drafts[at].era == :bc and drafts[at - 1].era is none {
      return none
    }

    borrow_era(edit drafts[at - 1], drafts[at])
  }

  for at in 1..drafts.size {
    previous = drafts[at - 1]

    if written[at].joint == :slash and next_year(drafts[at], previous) is some(year) {
      (drafts[at].core, drafts[at].era) = (:number(year), previous.era)
    } else if may_be_shortened(drafts, written, at) {
      drafts[at].core = with_leading_digits(drafts[at].core, previous.core)
    }

    if drafts[at].era is none and drafts[at].core is not :period(_, _) {
      if previous.era == :bc { return none }  // "300 BC-200" could end in either era.
      drafts[at].era = previous.era
    }
  }

  for at in reverse 1..drafts.size {
    borrow_core(edit drafts[at - 1], drafts[at], has_own_era(written, at - 1, drafts[at - 1].joint))
  }

  for at in 1..drafts.size {
    if written[at].joint != :slash { continue }
    if joins_year_to_span(drafts, at) { return none }
    if is_under_limit(drafts, at) { drafts[at].opener = drafts[at - 1].opener }
  }

  drafts
}

// Whether the slash before a draft has a single year on one side, and a span of years on the other.
// "1850-60/62" may be one span with a doubtful end.
fn joins_year_to_span(drafts: [Draft], at: Size) -> Bool {
  [left, right] = drafts.slice(at - 1, at + 1) else return false
  if left.core is not :number(_) or right.core is not :number(_) { return false }
  if left.open_end is not none or right.joint == :to { return false }
  match (is_in_span(drafts, at - 1), is_in_span(drafts, at)) {
    (true, false) => right.opener is none and not is_same_year(drafts.get(at - 2), left)
    (false, true) => not is_same_year(drafts.get(at + 1), right)
    else => false
  }
}

fn is_same_year(one: Draft?, other: Draft) -> Bool {
  one?.core == other.core and one?.era == other.era
}

// Whether "before" or the like covers the draft after a slash, as in "before 1520/21" or "before
// the 16th/17th century".
fn is_under_limit(drafts: [Draft], at: Size) -> Bool {
  [previous, draft] = drafts.slice(at - 1, at + 1) else return false
  (grammar.is_lower(previous.opener) or grammar.is_upper(previous.opener))
    and draft.opener is none
    and draft.open_end is none
    and not is_in_span(drafts, at - 1)
    and not is_in_span(drafts, at)
}

fn is_in_span(drafts: [Draft], at: Size) -> Bool {
  drafts.get(at)?.joint == :to or drafts.get(at + 1)?.joint == :to
}

// Gives each slash the house's meaning, and each comma that of the "or" or "and" that ends its
// list.
fn settle_joints(edit drafts: List<Draft>, slash: Slash) {
  claim drafts.size == old drafts.size
  claim every at, draft in drafts { is_settled(draft, (old drafts)[at], slash) }

  var list_joint = Joint.comma
  for at in reverse 0..drafts.size {
    invariant list_joint != :to

    match drafts[at].joint {
      :slash => drafts[at].joint = if slash == :span { :to } else { :otherwise }
      :comma => drafts[at].joint = list_joint
      :otherwise | :also => list_joint = drafts[at].joint
      :first | :to => {}
    }
  }
}

spec fn is_settled(draft: Draft, written: Draft, slash: Slash) -> Bool {
  (draft.marks, draft.opener, draft.open_end) == (written.marks, written.opener, written.open_end)
    and (draft.joint == :to) == makes_span(written.joint, slash)
    and (if written.joint == :otherwise { draft.joint == :otherwise })
}

fn borrow_era(edit draft: Draft, other: Draft) {
  if draft.core is not :period(_, _) { draft.era = draft.era else other.era }
}

// Whether an era is written on the draft at `at`, or at the start of the span that it ends.
fn has_own_era(written: [Draft], at: Size, joint: Joint) -> Bool {
  written.get(at)?.era is not none or (joint == :to and written.get(at - 1)?.era is not none)
}

fn borrow_core(edit draft: Draft, next: Draft, has_era: Bool) {
  // The 5 of "5-4th century BC" is an ordinal. "AD 5-6th century" and "50-2nd century AD" begin
  // with years.
  if draft.core is :number(numeral) and next.core is :ordinal(other, _) and not has_era {
    if Count.of(numeral.value) is some(count) and count < other + 10 {
      draft.core = :ordinal(count, none)
    }
  }

  match (draft.core, next.core) {
    // In "March or June 1850 ± 2", the margin comes with its year.
    (:missing, _) => (draft.core, draft.margin) = (next.core, next.margin)
    (:ordinal(count, none), :ordinal(other, scale)) => {
      if draft.part is :whole and next.part is :fraction(fraction) {
        // In "1st to 2nd quarter of the 5th century", the 1st is a quarter too.
        if count < fraction.position {
          draft.part = :fraction(Fraction { position: count, slice: fraction.slice })
          draft.core = next.core
          return
        }

        // In "4th or 1st quarter of the 18th century", nothing says what the 4th is part of.
        is_far = (count - other).abs() != 1
        if count <= fraction.slice.per_unit and is_far and next.joint != :to { return }
      }

      draft.core = :ordinal(count, scale)
    }
    else => {}
  }
}

// Returns the year after `previous`, if a draft has just its last digits, as in "447/6 BC".
fn next_year(draft: Draft, previous: Draft) -> Numeral? {
  (:number(short), :number(full)) = (draft.core, previous.core) else return none
  if short.digits >= full.digits or (draft.era is not none and draft.era != previous.era) {
    return none
  }

  value = try Number.of(full.value + if previous.era == :bc { -1 } else { 1 })
  if "{value}".last_bytes(short.digits).to_int() != short.value { return none }
  Numeral { value, digits: full.digits }
}

// Whether the draft at `at` may leave out digits that the one before it has.
fn may_be_shortened(drafts: [Draft], written: [Draft], at: Size) -> Bool {
  proved require 0 < at < drafts.size == written.size

  if drafts[at].era == :bc or drafts[at].joint == :also { return false }

  // The 13 of "1782 or 13-1874 CE" has its span's era.
  if drafts.get(at + 1)?.joint == :to {
    return written[at].era is none and written[at + 1].era is none
  }

  // The era of "1556/57 CE" is both years', but not those of "1556/AD 57" and "850 CE/51 CE".
  written[at].era is none
    or (written[at].is_era_last and not has_own_era(written, at - 1, drafts[at - 1].joint))
}

fn with_leading_digits(core: Core, previous: Core) -> Core {
  :number(full) | :decade(full) = previous else return core
  match core {
    :number(short) => :number(lengthened(short, full) else short)
    :decade(short) => :decade(lengthened(short, full) else short)
    else => core
  }
}

// Reads the 60 of "1850-60" as 1860.
fn lengthened(short: Numeral, full: Numeral) -> Numeral? {
  if short.digits > 2 or full.value < 100 { return none }
  modulus = if short.digits == 1 { 10 } else { 100 }
  value = full.value - full.value % modulus + short.value

  // "1898-02" ends in 1902, but "1850-45" is likelier to be a slip than to end in 1945.
  rolls_over = value < full.value and value + modulus - full.value <= modulus / 10
  Numeral {
    value: try Number.of(if rolls_over { value + modulus } else { value }),
    digits: full.digits,
  }
}
