// Cuts a phrase into runs of letters, runs of digits and single signs, and evens out their
// spelling.

import scan { Scanner }
import unicode
import ./dots

pub type Kind = letters | digits | sign

// `key` is the spelling to look up. `start` and `end` are byte offsets in the phrase.
pub data Piece { kind: Kind, key: Text, start: Size, end: Size }

const digit = ascii_set_where(c => c is '0'..='9')

pub fn split(phrase: Str) -> List<Piece> {
  claim are_in_order(result)

  var scanner = scan.new(phrase), pieces = List<Piece>()
  loop {
    invariant are_in_order(pieces) and every piece in pieces { piece.end <= scanner.offset() }
    decreases scanner.remaining()

    start = scanner.offset()
    first = scanner.next() else break
    if first is '0'..='9' {
      (kind, key) = read_number(first, edit scanner)
      pieces.push(Piece { kind, key, start, end: scanner.offset() })
    } else if unicode.is_letter(first) {
      key = spelling("{first}{scanner.eat_chars_while(is_in_word)}")
      pieces.push(Piece { kind: :letters, key, start, end: scanner.offset() })
    } else if first == '.' {
      key = dots.read_sign(edit scanner, follows: kind_ending_at(pieces, start)) else continue
      pieces.push(Piece { kind: :sign, key, start, end: scanner.offset() })
    } else if not is_blank(first) {
      pieces.push(Piece { kind: :sign, key: sign_spelling(first), start, end: scanner.offset() })
    }
  }

  pieces
}

pub spec fn are_in_order(pieces: [Piece]) -> Bool {
  every at, piece in pieces {
    piece.start <= piece.end and every earlier in 0..at { pieces[earlier].end <= piece.start }
  }
}

pub fn touch(left: Piece, right: Piece) -> Bool { left.end == right.start }

// Reads "1850" or "10,000". Digits with dots among them, like the accession number 1985.12.3, are
// kept together as a word, so that no part of them is taken for a year.
fn read_number(first: Char, edit scanner: Scanner) -> (Kind, Text) {
  claim scanner.remaining() <= old scanner.remaining() and scanner.offset() >= old scanner.offset()

  var digits = "{first}{scanner.eat_while(digit)}", kind = Kind.digits
  if digits.size <= 3 {
    while eat_digits_after(edit scanner, ",", size: 3) is some(group) { digits.add(group) }
  }

  while eat_digits_after(edit scanner, ".", size: none) is some(group) {
    digits.add(".{group}")
    kind = :letters
  }

  (kind, digits)
}

// Moves past the separator only if digits follow it, and just `size` of them if that's given.
fn eat_digits_after(edit scanner: Scanner, separator: Str, size: Int?) -> Text? {
  var ahead = copy scanner
  if not ahead.eat(separator) { return none }
  digits: Text = ahead.eat_while(digit)
  if digits.is_empty() or (size is some(wanted) and digits.size != wanted) { return none }
  scanner = ahead
  digits
}

fn kind_ending_at(pieces: [Piece], offset: Size) -> Kind? {
  last = try pieces.last()
  if last.end == offset { last.kind } else { none }
}

fn is_in_word(c: Char) -> Bool {
  unicode.is_letter(c) or unicode.category(c) == :nonspacing_mark
}

fn is_blank(c: Char) -> Bool { c.is_space() or unicode.is_default_ignorable(c) }

fn spelling(text: Str) -> Text {
  if text.bytes.is_ascii() { text.lower_ascii() } else { unicode.name_key(unicode.nfkc(text)) }
}

fn sign_spelling(sign: Char) -> Text {
  if sign == '−' or unicode.category(sign) == :dash_punctuation { return "-" }
  if sign == '’' { "'" } else { spelling("{sign}") }
}
