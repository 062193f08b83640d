// Reads the tokens of a date as they're written. The module `meaning` decides what they stand for.

import ./dates { Count, Day, Era, Fraction, Number, Part, Scale, Slice }
import ./nesting { Periods }
import ./tokens { Token }
import ./vocabulary { Direction, Marks, Numeral, Opener, Word, begins_date, is_core }
import ./years { Years }

// The main word of a draft. It's missing from the first draft of "early to mid 1850s".
pub type Core =
  | number(Numeral)
  | decade(Numeral)
  | ordinal(Count, Scale?)
  | period(Text, Years)
  | refused_period
  | missing

fn Core.has_era(self) -> Bool { self is :number(_) | :decade(_) | :ordinal(_, _) }

pub fn Core.year(self) -> Int? {
  if self is :number(numeral) { numeral.value } else { none }
}

// How a draft is tied to the one before it.
pub type Joint = first | to | otherwise | also | slash | comma

// What follows the sign in "1200 ± 100". It's unclear unless it's one whole number of years.
pub type StatedMargin = years(Number) | unclear

// One point in time, as it's written.
pub data Draft {
  joint: Joint,
  // Its own marks, those of the drafts before it, and any that trail one of them.
  marks: Marks,
  opener: Opener?,
  part: Part,
  core: Core,
  era: Era?,
  // Whether its era is written after it, and so may be that of the draft before it too.
  is_era_last: Bool = false,
  margin: StatedMargin? = none,
  open_end: Direction? = none,
  // The position of its first token, counting its joint, and the position after its last.
  start: Size = 0,
  end: Size = 0,
}

// Whether each mark from `start` to `end` is in one of two sets.
spec fn are_kept(all: [Token], start: Int, end: Int, one: Marks, other: Marks) -> Bool {
  every at in start..end {
    one.keeps(tokens.word_at(all, at)) or other.keeps(tokens.word_at(all, at))
  }
}

spec fn has_no_marks(all: [Token], start: Int, end: Int) -> Bool {
  every at in start..end { tokens.word_at(all, at) is not :mark(_) | :trailing_mark(_) }
}

spec fn Draft.extends(self, earlier: Draft) -> Bool {
  @marks.includes(earlier.marks)
    and (@joint, @start, @open_end) == (earlier.joint, earlier.start, earlier.open_end)
}

// Whether no word from `start` to `end` offers a choice or leaves an end open.
spec fn are_definite(all: [Token], start: Int, end: Int) -> Bool {
  every at in start..end {
    tokens.word_at(all, at) is not :otherwise | :slash | :open_end(_) | :direction(_)
  }
}

// Whether a joint and an open end account for each such word from `start` to `end`. An "or" is
// either the joint or part of the open end, as in "or later".
spec fn are_heeded(
  all: [Token],
  start: Int,
  end: Int,
  joint: Joint?,
  open_end: Direction?,
) -> Bool {
  every at in start..end {
    match tokens.word_at(all, at) {
      :otherwise => joint == :otherwise or open_end is not none
      :slash => joint == :slash
      :open_end(direction) | :direction(direction) => open_end == direction
      else => true
    }
  }
}

// Whether some drafts share out a run of tokens, each heeds its own words, and each has every mark
// that's written from the start of that run to its own end.
pub spec fn are_faithful(drafts: [Draft], all: [Token]) -> Bool {
  drafts.size > 0
    and (every at in 1..drafts.size { drafts[at].start == drafts[at - 1].end })
    and every draft in drafts {
      are_heeded(all, draft.start, draft.end, draft.joint, draft.open_end)
        and every at in drafts[0].start..draft.end { draft.marks.keeps(tokens.word_at(all, at)) }
    }
}

// Without an era, a smaller number is more likely a day or a count than a year.
pub const smallest_bare_year = 100

// Whether it could be a date without borrowing from a neighbor, as "30" and "March" can't.
pub fn Draft.may_be_date(self, latest_year: Int) -> Bool {
  match @core {
    :number(numeral) | :decade(numeral) => {
      @era is not none or smallest_bare_year <= numeral.value <= latest_year
    }
    :ordinal(_, scale) => scale is not none
    :period(_, _) => true
    :refused_period | :missing => false
  }
}

// "From 1850 or 1860" may be two single years, and an open end would fill the gap between them.
pub fn is_bare_from(drafts: [Draft]) -> Bool {
  drafts is [only] and only.opener == :from and only.core is :number(_) and only.open_end is none
}

// Reads the joined drafts that begin at `start`, and returns them with the position after them.
// It takes all that are joined, sensible or not, so that half of a bad span is never read alone.
pub fn read_drafts(all: [Token], start: Size) -> (List<Draft>, Size)? {
  claim if result is some((_, end)) { start < end <= all.size }
  claim if result is some((drafts, end)) {
    are_faithful(drafts, all) and drafts[0].start == start and drafts[drafts.size - 1].end == end
  }

  claim if result is some((drafts, end)) {
    every draft in drafts { draft.end <= end }
  }

  if start > all.size { return none }
  var cursor = Cursor { tokens: all, at: start }
  var drafts: List<Draft> = [try cursor.draft(:first, start, Marks {})]
  while drafts.last() is some(previous) {
    invariant identical(cursor.tokens, all)
    invariant drafts.size > 0
      and drafts[0].start == start
      and drafts[drafts.size - 1].end == cursor.at
    invariant every at in 1..drafts.size { drafts[at].start == drafts[at - 1].end }
    invariant every draft in drafts {
      draft.end <= cursor.at and are_kept(all, start, draft.end, draft.marks, cursor.trailing_marks)
    }

    invariant every draft in drafts {
      are_heeded(all, draft.start, draft.end, draft.joint, draft.open_end)
    }

    decreases cursor.tokens.size - cursor.at

    var ahead = copy cursor
    joint = ahead.joint(previous) else break
    draft = ahead.draft(joint, cursor.at, previous.marks) else break
    if joint == :comma and (not are_alike(previous, draft) or is_margin_of(previous, draft, all)) {
      break
    }

    drafts.push(draft)
    cursor = ahead
  }

  for edit draft in drafts { draft.marks.add(cursor.trailing_marks) }
  (drafts, cursor.at)
}

// Returns the joined drafts of each date, without any marks that come before it.
pub fn read_all(all: [Token]) -> List<List<Draft>> {
  var found = List<List<Draft>>(), start = 0
  while start < all.size {
    // A long row of marks mustn't be read again from each of them.
    is_mark = all[start].word is :mark(_) | :trailing_mark(_)
    (drafts, end) = (if is_mark { none } else { read_drafts(all, start) }) else {
      start += 1
      continue
    }

    found.push(drafts)
    start = end
  }

  found
}

// A comma makes a list of "1850, 1855 or 1860", but not of "18th century, 1750 or 1760".
fn are_alike(previous: Draft, next: Draft) -> Bool {
  match (previous.core, next.core) {
    (:number(a), :number(b)) | (:decade(a), :decade(b)) => {
      // The 60 of "1850-60, 1870" is a year, but the 18 of "Dynasty 18, 1390 BC" isn't.
      a.digits == b.digits or (b.digits >= 3 and (a.digits >= 3 or previous.joint != :first))
    }
    (:ordinal(_, _), :ordinal(_, _)) => true
    // A dynasty may be followed by reigns that lie within it.
    (:period(_, one), :period(_, other)) => not Periods(one).holds(Periods(other))
    (:missing, _) => next.part is not :whole
    else => false
  }
}

// Whether a draft's number is likelier to be the last one's margin, as in "1200, probably ± 100".
fn is_margin_of(previous: Draft, next: Draft, all: [Token]) -> Bool {
  for at in previous.end..next.end {
    if is_core(tokens.word_at(all, at)) { break }
    if read_margin(all, at) is some((margin, end)) {
      return is_likelier_margin(all, end, margin, previous.core.year())
    }
  }

  false
}

type Cursor { tokens: [Token], at: Size, trailing_marks: Marks = Marks {} } where at <= tokens.size
  claim every method {
    @at >= old @at
      and identical(@tokens, old @tokens)
      and @trailing_marks.includes(old @trailing_marks)
  }

fn Cursor.peek(self, ahead: Size = 0) -> Word { tokens.word_at(@tokens, @at + ahead) }

fn Cursor.eat(edit self, word: Word) -> Bool {
  claim if result { @at > old @at }

  token = @tokens.get(@at) else return false
  if token.word != word { return false }
  @at += 1
  true
}

fn Cursor.joint(edit self, previous: Draft) -> Joint? {
  claim has_no_marks(@tokens, old @at, @at)
  claim if result is not none { are_heeded(@tokens, old @at, @at, result, none) }

  if previous.joint != :to and previous.opener is some(opener) and @eat_link_to_opposite(opener) {
    return :to
  }

  if @peek() is :until { return :to }
  if @peek() is :comma | :open_bracket and @peek(1) is :otherwise { @at += 1 }  // "1850 (or 1860)"
  if @peek() is :comma and @peek(1) is :also { @at += 1 }
  has_dash = @eat(:dash)
  joint: Joint = match @peek() {
    :to => :to
    :also => if previous.opener == :between { :to } else { :also }
    :otherwise => :otherwise
    :slash => :slash
    :comma => :comma
    else => return if has_dash { :to } else { none }
  }

  @at += 1
  _ = @eat(:dash)  // "mid-to-late"
  joint
}

// The two limits in "after 1850, before 1860" are one date, which neither says alone.
fn Cursor.eat_link_to_opposite(edit self, opener: Opener) -> Bool {
  var link = 0
  if @peek(link) is :comma { link += 1 }
  if @peek(link) is :also { link += 1 }
  :opener(next) = @peek(link) else return false
  if not (is_lower(opener) and is_upper(next)) and not (is_upper(opener) and is_lower(next)) {
    return false
  }

  @at += link
  true
}

pub fn is_lower(opener: Opener?) -> Bool { opener is some(:after | :since | :not_before) }

pub fn is_upper(opener: Opener?) -> Bool { opener is some(:before | :by | :not_after) }

// Reads a draft whose joint began at `start`. The marks of the draft before it are passed along.
fn Cursor.draft(edit self, joint: Joint, start: Size, passed_along: Marks) -> Draft? {
  claim if result is some(draft) {
    @at > old @at
      and (draft.joint, draft.start, draft.end) == (joint, start, @at)
      and draft.marks.includes(passed_along)
      and are_kept(@tokens, old @at, @at, draft.marks, @trailing_marks)
  }

  claim if result is some(draft) { are_heeded(@tokens, old @at, @at, none, draft.open_end) }

  var marks = passed_along
  @eat_marks(edit marks)
  opener = @opener()
  @eat_marks(edit marks)
  part = @part()
  is_hyphen = @peek() is :dash and (is_core(@peek(1)) or @peek(1) is :era(_))
  if part is :stage(_) and is_hyphen { @at += 1 }  // "mid-1850s"
  era_before = @era()
  if era_before is not none { @eat_marks(edit marks) }
  core = @core()
  if core is :missing and part is :whole { return none }
  if era_before is not none and not core.has_era() { return none }

  var draft = Draft { joint, marks, opener, part, core, era: era_before, start }
  @eat_marks_and_margin(edit draft)  // "500? BC" or "2500 ± 150 BC"
  @eat_era(edit draft)
  @eat_marks_and_margin(edit draft)
  draft.open_end = @open_end(core)
  @eat_marks_and_margin(edit draft)
  Draft { ..draft, end: @at }
}

fn Cursor.eat_era(edit self, edit draft: Draft) {
  // In "Han dynasty AD 100", the era is the year's.
  if draft.core.has_era() and draft.era is none and @era() is some(era) {
    (draft.era, draft.is_era_last) = (era, true)
  }
}

fn Cursor.eat_marks(edit self, edit marks: Marks) {
  claim marks.includes(old marks) and are_kept(@tokens, old @at, @at, marks, marks)
  claim are_definite(@tokens, old @at, @at)

  while @peek() is :mark(more) | :trailing_mark(more) {
    marks.add(more)
    @at += 1
  }
}

fn Cursor.eat_marks_and_margin(edit self, edit draft: Draft) {
  claim draft.extends(old draft) and are_kept(@tokens, old @at, @at, draft.marks, @trailing_marks)
  claim are_definite(@tokens, old @at, @at)

  loop {
    if draft.core is :missing {
      if read_margin(@tokens, @at) is not none { return }  // The sign of "spring ± 1850" leads.
    } else if @eat_margin(edit draft) {
      continue
    }

    (marks, size): (Marks, Size) = match (@peek(), @peek(1), @peek(2)) {
      (:trailing_mark(marks), _, _) => (marks, 1)
      // "1850-ish", but not "1750 - ± 1850"
      (:dash, :trailing_mark(marks), next) if marks.is_approximate and not begins_date(next) =>
        (marks, 2)
      (:open_bracket, :mark(marks) | :trailing_mark(marks), :close_bracket) => (marks, 3)
      (:mark(marks), :dash | :to | :otherwise | :slash | :also, _) => (marks, 1)
      (:mark(marks), :verb(_) | :along_with, _) if marks.is_approximate => (marks, 1)
      else => return
    }

    @trailing_marks.add(marks)
    @at += size
  }
}

fn Cursor.eat_margin(edit self, edit draft: Draft) -> Bool {
  claim if result { @at > old @at }
  claim draft.extends(old draft) and are_kept(@tokens, old @at, @at, draft.marks, @trailing_marks)
  claim are_definite(@tokens, old @at, @at)

  opening = @peek()
  start = if opening is :comma | :dash | :open_bracket { @at + 1 } else { @at }
  (margin, end) = read_margin(@tokens, start) else return false
  if opening is :comma | :dash and not is_likelier_margin(@tokens, end, margin, draft.core.year()) {
    return false
  }

  // The sign itself is a mark, which makes the draft approximate.
  while @at < end {
    invariant draft.extends(old draft) and are_kept(@tokens, old @at, @at, draft.marks, draft.marks)

    if @peek() is :mark(marks) | :trailing_mark(marks) { draft.marks.add(marks) }
    @at += 1
  }

  // "1850 - ± 60" could also be a span that ends in about 1860, and "1850, ± 30 inches" a size.
  is_clear = match opening {
    :dash => false
    :comma => ends_date(@peek()) or tokens.word_at(@tokens, end - 1) is :spoiler(_, :duration)
    else => true
  }

  draft.margin = if draft.margin is none and is_clear { margin } else { :unclear }
  if opening is :open_bracket {
    @eat_era(edit draft)
    if @peek() is :trailing_mark(marks) and @peek(1) is :close_bracket {
      @trailing_marks.add(marks)
      @at += 1
    }

    if @eat(:close_bracket) { @eat_word_years() }
  }

  true
}

// Reads "± 100" or "± (100 years)" at `start`, and returns it with the position after it.
pub fn read_margin(all: [Token], start: Size) -> (StatedMargin, Size)? {
  claim if result is some((_, end)) { start < end <= all.size }
  claim if result is some((_, end)) { are_definite(all, start, end) }

  if start > all.size { return none }
  var cursor = Cursor { tokens: all, at: start }
  (try cursor.margin(), cursor.at)
}

fn Cursor.margin(edit self) -> StatedMargin? {
  claim if result is not none { @at > old @at }
  claim are_definite(@tokens, old @at, @at)

  _ = @eat(:mark(vocabulary.about))  // "1200 ca. ± 100"
  if not @eat(:trailing_mark(vocabulary.plus_minus)) { return none }
  _ = @eat(:mark(vocabulary.about))
  is_bracketed = @peek() is :open_bracket
  :number(numeral) | :cut_year(numeral) =
    @peek(if is_bracketed { 1 } else { 0 }) else return @unclear_amount()
  @at += if is_bracketed { 2 } else { 1 }
  if @peek() is :scale(_) | :slice(_) { return :unclear }  // "± 1 century"
  @eat_word_years()
  if is_bracketed and not @eat(:close_bracket) { return :unclear }
  @eat_word_years()
  :years(numeral.value)
}

// Reads what follows the sign in "± 2.5", "± max. 100" or "± a century".
fn Cursor.unclear_amount(edit self) -> StatedMargin? {
  claim are_definite(@tokens, old @at, @at)

  var is_bracketed = false
  while @tokens.get(@at) is some(token) {
    match token.word {
      :number(_) | :cut_year(_) | :odd_amount | :scale(_) | :spoiler(_, :duration) => {
        @at += 1
        return :unclear
      }
      :open_bracket => is_bracketed = true
      :close_bracket if is_bracketed => is_bracketed = false
      :mark(marks) | :trailing_mark(marks) if not marks.may_begin_margin => {}
      :unknown => {}
      else => break
    }

    @at += 1
  }

  none
}

fn Cursor.eat_word_years(edit self) { _ = @eat(:spoiler(:previous, :duration)) }

// After a comma or a dash the sign may begin another date, as in "1750, ± 1850". But "1200, ± 100"
// and "1200, ± 1500 years" state margins. `end` is the position after the margin, and `year` is the
// number before it.
pub fn is_likelier_margin(all: [Token], end: Size, margin: StatedMargin, year: Int?) -> Bool {
  if tokens.word_at(all, end - 1) is :spoiler(_, :duration) { return true }
  next = tokens.word_at(all, end)
  if is_size(all, end) or next is :era(_) | :month(_) { return false }
  :years(amount) = margin else return true
  (amount < smallest_bare_year and next is not :dash | :to)
    or (year is some(number) and amount < number and (amount < 1000 or amount <= number / 2))
}

pub fn is_size(all: [Token], at: Size) -> Bool { tokens.word_at(all, at) is :spoiler(_, :size) }

fn Cursor.opener(edit self) -> Opener? {
  opener: Opener = match @peek() {
    :opener(named) => named
    :until => :by
    else => return none
  }

  @at += 1
  if opener is :after | :before { _ = @eat(:dash) }  // "pre-1850"
  opener
}

// Reads what leaves a date open, such as "or later", "onward" or the dash of "1850-".
fn Cursor.open_end(edit self, core: Core) -> Direction? {
  claim are_kept(@tokens, old @at, @at, @trailing_marks, @trailing_marks)
  claim are_heeded(@tokens, old @at, @at, none, result)

  var ahead = copy self
  if ahead.peek() is :comma | :open_bracket { ahead.at += 1 }
  (direction, size): (Direction, Size) = match (ahead.peek(), ahead.peek(1)) {
    (:open_end(direction), _) => (direction, 1)
    (:dash | :to | :until, :present | :undated) => (:later, 2)
    (:to, :open_bracket) if tokens.is_date_at(@tokens, ahead.at + 2) => return none
    (:dash | :to, next) if next.is_punctuation() => (:later, 1)
    (:dash | :to, :trailing_mark(_)) if not ahead.has_draft_at(1) => (:later, 1)
    // Compare "1850- or 1860-" with "18th- or 19th-century" and "1850 - or 1860".
    (:dash, :otherwise) if core is :number(_) and tokens.is_hanging(@tokens, ahead.at) =>
      (:later, 1)
    else => (try ahead.or_later(), 0)
  }

  self = ahead
  @at += size
  direction
}

// Reads "onward" or "or possibly later" at `start`, and returns the position after it too.
pub fn read_open_end(all: [Token], start: Size) -> (Direction, Marks, Size)? {
  claim if result is some((_, marks, end)) {
    start < end and are_kept(all, start, end, marks, marks)
  }

  word = (try all.get(start)).word
  if word is :open_end(direction) { return (direction, Marks {}, start + 1) }
  if word is not :otherwise | :also { return none }
  var cursor = Cursor { tokens: all, at: start }
  (try cursor.or_later(), cursor.trailing_marks, cursor.at)
}

// Reads "or later", "and before", "or slightly later" or "but possibly earlier".
fn Cursor.or_later(edit self) -> Direction? {
  claim if result is not none {
    are_kept(@tokens, old @at, @at, @trailing_marks, @trailing_marks)
  }

  claim if result is not none { are_heeded(@tokens, old @at, @at, none, result) }

  link = @peek()
  if link is :otherwise | :also { @at += 1 }
  start = @at
  var marks = Marks {}
  @eat_marks(edit marks)
  if link is not :otherwise | :also and marks.certainty == :certain { return none }
  while link is :otherwise and @peek() is :unknown { @at += 1 }

  direction: Direction = match @peek() {
    :direction(named) => named
    :opener(:after) if not @has_draft_at(1) => :later
    :opener(:before) if not @has_draft_at(1) => :earlier
    else => return none
  }

  // In "1750 and later additions", it's the additions that are later, and in "16th century or later
  // 18th century" it's the other century.
  is_plain = link is :otherwise and @at == start and not @leads_to_core(1)
  if not is_plain and not ends_date(@peek(1)) { return none }
  @trailing_marks.add(marks)
  @at += 1
  direction
}

// Whether only words such as "c.", "mid-" and "AD" stand between this many tokens ahead and a core.
fn Cursor.leads_to_core(self, ahead: Size) -> Bool {
  for at in @at + ahead..@tokens.size {
    match @tokens[at].word {
      :stage(_) | :last | :slice(_) | :month(_) | :era(_) => {}
      :mark(marks) if marks.is_approximate => {}
      :dash if tokens.word_at(@tokens, at - 1) is :stage(_) => {}
      else => return is_core(@tokens[at].word)
    }
  }

  false
}

fn ends_date(word: Word) -> Bool { word.ends_clause() or word is :trailing_mark(_) | :otherwise }

fn Cursor.has_draft_at(self, ahead: Size) -> Bool {
  var next = ahead
  while @peek(next) is :dash | :mark(_) | :trailing_mark(_) {
    decreases @tokens.size - next

    next += 1
  }

  begins_date(@peek(next))
}

fn Cursor.part(edit self) -> Part {
  claim has_no_marks(@tokens, old @at, @at)
  claim are_definite(@tokens, old @at, @at)

  if @peek() is :stage(stage) {
    @at += 1
    :month(name) = @peek() else return :stage(stage)
    @at += 1
    return :month("{stage.name} {name}", none)
  }

  if @fraction() is some(fraction) { :fraction(fraction) } else { @month() else :whole }
}

// Reads "first half" or "last quarter".
fn Cursor.fraction(edit self) -> Fraction? {
  slice: Slice = match @peek(1) {
    :slice(named) => named
    :ordinal(3) => :third
    else => return none
  }

  position = match @peek() {
    :ordinal(count) if count <= slice.per_unit => count
    :last => slice.per_unit
    else => return none
  }

  @at += 2
  Fraction { position, slice }
}

// Reads "March", "12 March" or "March 12,".
fn Cursor.month(edit self) -> Part? {
  if day_of(@peek()) is some(day) and @peek(1) is :month(name) {
    @at += if @peek(2) is :comma and @peek(3) is :number(_) { 3 } else { 2 }
    return :month(name, day)
  }

  :month(name) = @peek() else return none
  commas = if @peek(2) is :comma { 1 } else { 0 }
  if day_of(@peek(1)) is some(day) and @peek(2 + commas) is :number(_) {
    @at += 2 + commas
    return :month(name, day)
  }

  @at += 1
  :month(name, none)
}

fn day_of(word: Word) -> Day? {
  match word {
    :number(numeral) => Day.of(numeral.value)
    :ordinal(count) => Day.of(count)
    else => none
  }
}

fn Cursor.core(edit self) -> Core {
  claim has_no_marks(@tokens, old @at, @at)
  claim are_definite(@tokens, old @at, @at)

  word = @peek()
  if not is_core(word) { return :missing }
  @at += 1
  match word {
    :number(numeral) => {
      if Count.of(numeral.value) is some(count) and @scale() is some(scale) {
        return :ordinal(count, scale)  // "18 century"
      }

      :number(numeral)
    }
    :decade(numeral) => :decade(numeral)
    :ordinal(count) => :ordinal(count, @scale())
    :short_century(count) => :ordinal(count, @scale() else :century)
    :period(name, years) => :period(name, years)
    :refused_period => :refused_period
    else => never
  }
}

// Reads the word after the number in "18th century" or "18th-century".
fn Cursor.scale(edit self) -> Scale? {
  dashes = if @peek() is :dash { 1 } else { 0 }
  :scale(scale) = @peek(dashes) else return none
  @at += dashes + 1
  scale
}

fn Cursor.era(edit self) -> Era? {
  if @peek() is :open_bracket and @peek(1) is :era(era) and @peek(2) is :close_bracket {
    @at += 3
    return era
  }

  :era(era) = @peek() else return none
  @at += 1
  era
}
