// The words and short expressions that the reader knows, and what each one means.

import ./dates { Era, Number }
import ./pieces { Piece }

// The count of digits tells "1800-05" from "1800-5".
pub data Numeral { value: Number, digits: Size }

pub type Word =
  | number(Numeral)
  | era(Era)
  | comma
  | stop
  | open_bracket
  | close_bracket
  | filler  // It adds nothing to a date, as "the" doesn't.
  | unknown

pub fn Word.is_punctuation(self) -> Bool { self is :comma | :stop | :open_bracket | :close_bracket }

// An entry's key is the keys of its pieces, with a space between them.
pub type Vocabulary { entries: Map<Text, Word> = Map(), beginnings: Set<Text> = Set() }

pub fn Vocabulary.english() -> Vocabulary {
  var known = Vocabulary {}
  known.add_all(:era(:bc), "B.C.|BC|B.C.E.|BCE")
  known.add_all(:era(:ad), "A.D.|AD|C.E.|CE")
  known.add_all(:comma, ",|:")
  known.add_all(:stop, ";")
  known.add_all(:open_bracket, "(")
  known.add_all(:close_bracket, ")")
  known.add_all(:filler, "the|of|in|on|during|sometime|year|[|]|'|\"|‘|“|”")
  known.add_all(:filler, "date|dated|dated to|dates to|dating to|datable to")
  known.add_all(:filler, "date from|dates from|dating from")
  known.entries["."] = :stop  // On its own, a dot isn't a piece.
  known
}

fn Vocabulary.add_all(edit self, word: Word, spellings: Str) {
  for spelling in spellings.split('|') { @add(word, spelling) }
}

fn Vocabulary.add(edit self, word: Word, spelling: Str) {
  var key = ""
  for piece in pieces.split(spelling) {
    if not key.is_empty() {
      @beginnings.add(key)
      key.add(" ")
    }

    key.add(piece.key)
  }

  @entries[key] = word
}

// Returns the longest entry that begins at `start`, and the position of its last piece.
pub fn Vocabulary.longest_match(self, all: [Piece], start: Size) -> (Word, Size)? {
  var key = "", longest: (Word, Size)? = none
  for at in start..all.size {
    if at > start { key.add(" ") }
    key.add(all[at].key)
    if @entries.get(key) is some(word) { longest = (word, at) }
    if not @beginnings.has(key) { break }
  }

  longest
}
