// Reads the tokens of a date as they're written. The module `meaning` decides what they stand for.

import ./dates { Count, Era, Scale }
import ./tokens { Token }
import ./vocabulary { Numeral, Word }

// The main word of a draft.
pub type Core = number(Numeral) | decade(Numeral) | ordinal(Count, Scale?)

// One point in time, as it's written.
pub data Draft { core: Core, era: Era? }

// Reads the date that begins at `start`, and returns it with the position of the token after it.
pub fn read_date(all: [Token], start: Size) -> (Draft, Size)? {
  var cursor = Cursor { tokens: all, at: start }
  draft = try cursor.draft()
  (draft, cursor.at)
}

type Cursor { tokens: [Token], at: Size }

fn Cursor.peek(self, ahead: Int = 0) -> Word { tokens.word_at(@tokens, @at + ahead) }

fn Cursor.draft(edit self) -> Draft? {
  era_before = @era()
  core = try @core()
  Draft { core, era: era_before else @era() }
}

fn Cursor.core(edit self) -> Core? {
  word = @peek()
  @at += 1
  match word {
    :number(numeral) => {
      if Count.of(numeral.value) is some(count) and @scale() is some(scale) {
        return :ordinal(count, scale)  // "18 century"
      }

      :number(numeral)
    }
    :decade(numeral) => :decade(numeral)
    :ordinal(count) => :ordinal(count, @scale())
    :short_century(count) => :ordinal(count, @scale() else :century)
    else => none
  }
}

// Reads the word after the number in "18th century" or "18th-century".
fn Cursor.scale(edit self) -> Scale? {
  dashes = if @peek() is :dash { 1 } else { 0 }
  :scale(scale) = @peek(dashes) else return none
  @at += dashes + 1
  scale
}

fn Cursor.era(edit self) -> Era? {
  :era(era) = @peek() else return none
  @at += 1
  era
}
