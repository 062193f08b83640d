// Joins a phrase's pieces into words, and gives each the meaning that it has by itself.

import ./dates { Count, Number }
import ./dots
import ./pieces { Piece }
import ./tokens { Token }
import ./vocabulary { Numeral, Vocabulary, Word }

// Returns a token for each word that isn't a filler.
pub fn look_up(phrase: Str, known: Vocabulary) -> List<Token> {
  claim tokens.are_in_order(result)

  all = pieces.split(phrase)
  var found = List<Token>(), at = 0
  while at < all.size {
    invariant tokens.are_in_order(found)
    invariant if at < all.size {
      every token in found { token.end <= all[at].start }
    }

    decreases all.size - at

    (word, last) = read_short_century(phrase, all, at)
      else read_in_style_of(all, at, known)
      else read_size_word(phrase, all, at)
      else read_sign(all, at, known)
      else known.longest_match(all, at)
      else read_number(all, at)
      else (:unknown, at)
    is_numeric = phrase.get(all[at].start) is some('0'..='9')
    is_colon = word is :comma and all[at].key == ":"
    (start, end) = (all[at].start, all[last].end)
    token = Token { word, start, end, is_numeric, is_colon }
    if dots.implied_comma(found, token, phrase) is some(comma) { found.push(comma) }
    if word is not :filler { found.push(token) }
    at = last + 1
  }

  found
}

// Returns the number, ordinal or decade at `at`, and the position of its last piece.
fn read_number(all: [Piece], at: Size) -> (Word, Size)? {
  piece = try all.get(at)
  if piece.kind != :digits { return none }
  value = try Number.of(try piece.key.to_int())
  numeral = Numeral { value, digits: piece.key.size }
  match suffix(all, at) {
    "st" | "nd" | "rd" | "th" => (:ordinal(try Count.of(value)), at + 1)
    "stc" | "ndc" | "rdc" | "thc" => (:short_century(try Count.of(value)), at + 1)
    "s" => (:decade(numeral), at + 1)
    "'" if suffix(all, at + 1) == "s" => (:decade(numeral), at + 2)
    else => (:number(numeral), at)
  }
}

// Returns the key of the piece that's joined to the end of this one, or "" if there's none.
fn suffix(all: [Piece], at: Size) -> Str {
  if all.get(at + 1) is some(next) and pieces.touch(all[at], next) { next.key } else { "" }
}

// Reads "C18" or "C18th". With a small c, a dot or a larger number, it's "circa".
fn read_short_century(phrase: Str, all: [Piece], at: Size) -> (Word, Size)? {
  piece = try all.get(at)
  if piece.key != "c" or phrase.get(piece.start) != 'C' or suffix(all, at).is_empty() {
    return none
  }

  (word, last) = try read_number(all, at + 1)
  number = match word {
    :number(numeral) => try Count.of(numeral.value)
    :ordinal(count) => count
    else => return none
  }

  if number <= 21 { (:short_century(number), last) } else { none }
}

// Reads the "style" of "in the style of". The words around it are fillers, and so is a colon after
// them.
fn read_in_style_of(all: [Piece], at: Size, known: Vocabulary) -> (Word, Size)? {
  if not has_key(all, at - 1, "the") or not has_key(all, at - 2, "in") { return none }
  (word, last) = try known.longest_match(all, at)
  if word is not :spoiler(:both, :style) or not has_key(all, last + 1, "of") { return none }
  (:in_style_of, if has_key(all, last + 2, ":") { last + 2 } else { last })
}

// Reads the "x" of "120 x 80", or the "in." of "120 in.", which would otherwise be a filler.
fn read_size_word(phrase: Str, all: [Piece], at: Size) -> (Word, Size)? {
  piece = try all.get(at)
  if all.get(at - 1)?.kind != :digits { return none }
  match piece.key {
    "x" | "×" if all.get(at + 1)?.kind == :digits => (:spoiler(:both, :size), at)
    "in" if phrase.get(piece.end) == '.' => (:spoiler(:previous, :size), at)
    else => none
  }
}

// Reads a sign that means "±", or the dash of "1750 - +/- 1850", which mustn't take a piece of one.
fn read_sign(all: [Piece], at: Size, known: Vocabulary) -> (Word, Size)? {
  // In "1750--+/-1850", both dashes come before the sign.
  if has_key(all, at, "-") and end_of_sign(all, at + 1, known) is not none {
    if end_of_sign(all, at + 2, known) is none { return (:dash, at) }
  }

  (:trailing_mark(vocabulary.plus_minus), try end_of_sign(all, at, known))
}

// If a sign that means "±" begins at `at`, this returns the position of its last piece. "+-" and
// "-+" aren't in the vocabulary, which ignores spaces, since "1850+ - restored 1900" has no margin.
fn end_of_sign(all: [Piece], at: Size, known: Vocabulary) -> Size? {
  [first, second] = all.slice(at, at + 2) else return none
  if first.kind != :sign { return none }
  is_pair = match (first.key[..], second.key[..]) {
    ("+", "-") | ("-", "+") if pieces.touch(first, second) => true
    // "1200 + - 100"
    ("+", "-") => all.get(at - 1)?.end != first.start and all.get(at + 2)?.kind == :digits
    else => false
  }

  if is_pair { return at + 1 }
  (word, last) = try known.longest_match(all, at)
  if word == :trailing_mark(vocabulary.plus_minus) { last } else { none }
}

fn has_key(all: [Piece], at: Int, key: Str) -> Bool {
  all.get(at) is some(piece) and piece.key == key
}
