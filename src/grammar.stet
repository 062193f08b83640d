// Reads the tokens of a date as they're written. The module `meaning` decides what they stand for.

import ./dates { Era }
import ./tokens { Token }
import ./vocabulary { Numeral, Word }

// The main word of a draft.
pub type Core = number(Numeral)

// One point in time, as it's written.
pub data Draft { core: Core, era: Era? }

// Reads the date that begins at `start`, and returns it with the position of the token after it.
pub fn read_date(all: [Token], start: Size) -> (Draft, Size)? {
  var cursor = Cursor { tokens: all, at: start }
  draft = try cursor.draft()
  (draft, cursor.at)
}

type Cursor { tokens: [Token], at: Size }

fn Cursor.peek(self, ahead: Int = 0) -> Word { tokens.word_at(@tokens, @at + ahead) }

fn Cursor.draft(edit self) -> Draft? {
  era_before = @era()
  :number(numeral) = @peek() else return none
  @at += 1
  Draft { core: :number(numeral), era: era_before else @era() }
}

fn Cursor.era(edit self) -> Era? {
  :era(era) = @peek() else return none
  @at += 1
  era
}
