// Reads the tokens of a date as they're written. The module `meaning` decides what they stand for.

import ./dates { Count, Day, Era, Fraction, Part, Scale, Slice }
import ./tokens { Token }
import ./vocabulary { Numeral, Word }

// The main word of a draft.
pub type Core = number(Numeral) | decade(Numeral) | ordinal(Count, Scale?)

// One point in time, as it's written.
pub data Draft { part: Part, core: Core, era: Era? }

// Reads the date that begins at `start`, and returns it with the position of the token after it.
pub fn read_date(all: [Token], start: Size) -> (Draft, Size)? {
  var cursor = Cursor { tokens: all, at: start }
  draft = try cursor.draft()
  (draft, cursor.at)
}

type Cursor { tokens: [Token], at: Size }

fn Cursor.peek(self, ahead: Int = 0) -> Word { tokens.word_at(@tokens, @at + ahead) }

fn Cursor.draft(edit self) -> Draft? {
  part = @part()
  if part is not :whole and @peek() is :dash { @at += 1 }  // "mid-18th century"
  era_before = @era()
  core = try @core()
  Draft { part, core, era: era_before else @era() }
}

fn Cursor.part(edit self) -> Part {
  if @peek() is :stage(stage) {
    @at += 1
    return :stage(stage)
  }

  if @fraction() is some(fraction) { :fraction(fraction) } else { @month() else :whole }
}

// Reads "first half" or "last quarter".
fn Cursor.fraction(edit self) -> Fraction? {
  slice: Slice = match @peek(1) {
    :slice(named) => named
    :ordinal(3) => :third
    else => return none
  }

  position = match @peek() {
    :ordinal(count) if count <= slice.per_unit => count
    :last => slice.per_unit
    else => return none
  }

  @at += 2
  Fraction { position, slice }
}

// Reads "March", "12 March" or "March 12,".
fn Cursor.month(edit self) -> Part? {
  if day_of(@peek()) is some(day) and @peek(1) is :month(name) {
    @at += if @peek(2) is :comma and @peek(3) is :number(_) { 3 } else { 2 }
    return :month(name, day)
  }

  :month(name) = @peek() else return none
  commas = if @peek(2) is :comma { 1 } else { 0 }
  if day_of(@peek(1)) is some(day) and @peek(2 + commas) is :number(_) {
    @at += 2 + commas
    return :month(name, day)
  }

  @at += 1
  :month(name, none)
}

fn day_of(word: Word) -> Day? {
  match word {
    :number(numeral) => Day.of(numeral.value)
    :ordinal(count) => Day.of(count)
    else => none
  }
}

fn Cursor.core(edit self) -> Core? {
  word = @peek()
  @at += 1
  match word {
    :number(numeral) => {
      if Count.of(numeral.value) is some(count) and @scale() is some(scale) {
        return :ordinal(count, scale)  // "18 century"
      }

      :number(numeral)
    }
    :decade(numeral) => :decade(numeral)
    :ordinal(count) => :ordinal(count, @scale())
    :short_century(count) => :ordinal(count, @scale() else :century)
    else => none
  }
}

// Reads the word after the number in "18th century" or "18th-century".
fn Cursor.scale(edit self) -> Scale? {
  dashes = if @peek() is :dash { 1 } else { 0 }
  :scale(scale) = @peek(dashes) else return none
  @at += dashes + 1
  scale
}

fn Cursor.era(edit self) -> Era? {
  :era(era) = @peek() else return none
  @at += 1
  era
}
