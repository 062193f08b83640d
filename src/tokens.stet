// Gives each word of a phrase its meaning.

import ./dates { Number }
import ./pieces { Piece }
import ./vocabulary { Numeral, Vocabulary, Word }

// `start` and `end` are byte offsets in the phrase.
pub data Token { word: Word, start: Size, end: Size }

// Returns the phrase's tokens, without its fillers.
pub fn read(phrase: Str, vocabulary: Vocabulary) -> List<Token> {
  all = pieces.split(phrase)
  var tokens = List<Token>(), at = 0
  while at < all.size {
    (word, last) = vocabulary.longest_match(all, at) else read_number(all, at) else (:unknown, at)
    token = Token { word, start: all[at].start, end: all[last].end }
    if word is not :filler { tokens.push(token) }
    at = last + 1
  }

  forget_codes(edit tokens)
  tokens
}

// Returns the number at `at`, and the position of its last piece.
fn read_number(all: [Piece], at: Size) -> (Word, Size)? {
  piece = try all.get(at)
  if piece.kind != :digits { return none }
  value = try Number.of(try piece.key.to_int())
  (:number(Numeral { value, digits: piece.key.size }), at)
}

// A number that's joined to an unknown word is part of a code, such as "K1850" or "#1850".
fn forget_codes(edit tokens: List<Token>) {
  for at in 0..tokens.size {
    token = tokens[at]
    if token.word is not :number(_) { continue }
    follows = tokens.get(at - 1) is some(other) and other.word is :unknown and touch(other, token)
    leads = tokens.get(at + 1) is some(other) and other.word is :unknown and touch(token, other)
    if follows or leads { tokens[at].word = :unknown }
  }
}

pub fn touch(left: Token, right: Token) -> Bool { left.end == right.start }

// The edges of a phrase count as full stops.
pub fn word_at(tokens: [Token], at: Int) -> Word { tokens.get(at)?.word else :stop }
