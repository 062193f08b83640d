// Gives each word of a phrase its meaning.

import ./conventions { Conventions }
import ./dates { Count, Number }
import ./periods
import ./pieces { Piece }
import ./shared_names
import ./dots
import ./tildes
import ./vocabulary { Numeral, Vocabulary, Word }

// `start` and `end` are byte offsets in the phrase. It's numeric if it begins with a digit. A
// colon's word is a comma.
pub data Token {
  word: Word,
  start: Size,
  end: Size,
  is_numeric: Bool = false,
  is_colon: Bool = false,
}

// Whether it's a comma or a stop that stands for the end of a sentence, and isn't written.
pub fn Token.is_implied(self) -> Bool { @start == @end }

// Returns the phrase's tokens, without its fillers.
pub fn read(phrase: Str, known: Vocabulary, house: Conventions) -> List<Token> {
  claim are_in_order(result)

  all = pieces.split(phrase)
  var tokens = List<Token>(), at = 0
  while at < all.size {
    invariant are_in_order(tokens)
    invariant if at < all.size {
      every token in tokens { token.end <= all[at].start }
    }

    decreases all.size - at

    (word, last) = read_short_century(phrase, all, at)
      else read_in_style_of(all, at, known)
      else read_size_word(phrase, all, at)
      else read_sign(all, at, known)
      else known.longest_match(all, at)
      else read_number(all, at)
      else (:unknown, at)
    is_numeric = phrase.get(all[at].start) is some('0'..='9')
    is_colon = word is :comma and all[at].key == ":"
    (start, end) = (all[at].start, all[last].end)
    token = Token { word, start, end, is_numeric, is_colon }
    if dots.implied_comma(tokens, token, phrase) is some(comma) { tokens.push(comma) }
    if word is not :filler { tokens.push(token) }
    at = last + 1
  }

  events = dots.find_events(phrase, tokens)
  take_years_of_periods(phrase, edit tokens, house)
  settle_bare_style_of(edit tokens)
  settle_on(edit tokens)
  forget_codes(edit tokens)
  forget_cut_years(phrase, edit tokens)
  expand_letter_c(edit tokens)
  settle_roman_numerals(phrase, edit tokens)
  find_odd_amounts(phrase, edit tokens)
  find_uneven_margins(edit tokens)
  settle_plus_signs(phrase, edit tokens)
  settle_dashes(phrase, edit tokens)
  settle_headings(phrase, edit tokens)
  shared_names.settle(phrase, edit tokens, known)
  for tilde in tildes.find_dashes(phrase, tokens) { tokens[tilde].word = :dash }
  dots.add_stops(phrase, tokens, events, known)
}

pub spec fn are_in_order(tokens: [Token]) -> Bool {
  every at, token in tokens {
    token.start <= token.end and every earlier in 0..at { tokens[earlier].end <= token.start }
  }
}

// Returns the number, ordinal or decade at `at`, and the position of its last piece.
fn read_number(all: [Piece], at: Size) -> (Word, Size)? {
  piece = try all.get(at)
  if piece.kind != :digits { return none }
  value = try Number.of(try piece.key.to_int())
  numeral = Numeral { value, digits: piece.key.size }
  match suffix(all, at) {
    "st" | "nd" | "rd" | "th" => (:ordinal(try Count.of(value)), at + 1)
    "stc" | "ndc" | "rdc" | "thc" => (:short_century(try Count.of(value)), at + 1)
    "s" => (:decade(numeral), at + 1)
    "'" if suffix(all, at + 1) == "s" => (:decade(numeral), at + 2)
    else => (:number(numeral), at)
  }
}

// Returns the key of the piece that's joined to the end of this one, or "" if there's none.
fn suffix(all: [Piece], at: Size) -> Str {
  if all.get(at + 1) is some(next) and pieces.touch(all[at], next) { next.key } else { "" }
}

// Reads "C18" or "C18th". With a small c, a dot or a larger number, it's "circa".
fn read_short_century(phrase: Str, all: [Piece], at: Size) -> (Word, Size)? {
  piece = try all.get(at)
  if piece.key != "c" or phrase.get(piece.start) != 'C' or suffix(all, at).is_empty() {
    return none
  }

  (word, last) = try read_number(all, at + 1)
  number = match word {
    :number(numeral) => try Count.of(numeral.value)
    :ordinal(count) => count
    else => return none
  }

  if number <= 21 { (:short_century(number), last) } else { none }
}

// Reads the "style" of "in the style of". The words around it are fillers, and so is a colon after
// them.
fn read_in_style_of(all: [Piece], at: Size, known: Vocabulary) -> (Word, Size)? {
  if not has_key(all, at - 1, "the") or not has_key(all, at - 2, "in") { return none }
  (word, last) = try known.longest_match(all, at)
  if word is not :spoiler(:both, :style) or not has_key(all, last + 1, "of") { return none }
  (:in_style_of, if has_key(all, last + 2, ":") { last + 2 } else { last })
}

// Reads the "x" of "120 x 80", or the "in." of "120 in.", which would otherwise be a filler.
fn read_size_word(phrase: Str, all: [Piece], at: Size) -> (Word, Size)? {
  piece = try all.get(at)
  if all.get(at - 1)?.kind != :digits { return none }
  match piece.key {
    "x" | "×" if all.get(at + 1)?.kind == :digits => (:spoiler(:both, :size), at)
    "in" if phrase.get(piece.end) == '.' => (:spoiler(:previous, :size), at)
    else => none
  }
}

// Reads a sign that means "±", or the dash of "1750 - +/- 1850", which mustn't take a piece of one.
fn read_sign(all: [Piece], at: Size, known: Vocabulary) -> (Word, Size)? {
  // In "1750--+/-1850", both dashes come before the sign.
  if has_key(all, at, "-") and end_of_sign(all, at + 1, known) is not none {
    if end_of_sign(all, at + 2, known) is none { return (:dash, at) }
  }

  (:trailing_mark(vocabulary.plus_minus), try end_of_sign(all, at, known))
}

// If a sign that means "±" begins at `at`, this returns the position of its last piece. "+-" and
// "-+" aren't in the vocabulary, which ignores spaces, since "1850+ - restored 1900" has no margin.
fn end_of_sign(all: [Piece], at: Size, known: Vocabulary) -> Size? {
  [first, second] = all.slice(at, at + 2) else return none
  if first.kind != :sign { return none }
  is_pair = match (first.key[..], second.key[..]) {
    ("+", "-") | ("-", "+") if pieces.touch(first, second) => true
    // "1200 + - 100"
    ("+", "-") => all.get(at - 1)?.end != first.start and all.get(at + 2)?.kind == :digits
    else => false
  }

  if is_pair { return at + 1 }
  (word, last) = try known.longest_match(all, at)
  if word == :trailing_mark(vocabulary.plus_minus) { last } else { none }
}

fn has_key(all: [Piece], at: Int, key: Str) -> Bool {
  all.get(at) is some(piece) and piece.key == key
}

// The years in "late Edo (1615-1868)" or "Edo style (1615-1868)" only say when the period was.
fn take_years_of_periods(phrase: Str, edit tokens: List<Token>, house: Conventions) {
  claim if are_in_order(old tokens) { are_in_order(tokens) }

  for at in 0..tokens.size {
    :period(name, usual) = tokens[at].word else continue
    start = if word_at(tokens, at + 1) is :spoiler(_, :style) { at + 2 } else { at + 1 }
    written = in_brackets(phrase, tokens, start) else continue
    own = periods.own_years(written, usual, house) else continue
    closing = start + written.size + 1
    tokens[at].word = :period(name, own)
    for within in start..=closing { tokens[within].word = :filler }

    // Years that aren't the house's have to come back if their period is refused.
    if own != usual { stretch(edit tokens, start - 1, closing) }
  }

  tokens.retain(token => token.word is not :filler)
}

// Makes the token at `at` take in the text of those that follow, as far as the one at `last`.
fn stretch(edit tokens: List<Token>, at: Size, last: Size) {
  proved require at < last < tokens.size
  claim tokens.size == old tokens.size
  claim if are_in_order(old tokens) { are_in_order(tokens) }

  end = tokens[last].end
  for within in reverse at + 1..last + 1 {
    (tokens[within].start, tokens[within - 1].end) = (end, end)
  }
}

// Returns what's in the brackets that open at `start`, if it's short enough to be a span of years.
fn in_brackets(phrase: Str, tokens: [Token], start: Size) -> List<Token>? {
  claim if result is some(written) { start + written.size + 1 < tokens.size }

  if word_at(tokens, start) is not :open_bracket { return none }
  longest = (try tokens.slice(start + 1, tokens.size)).first_items(7)  // "from 206 BC to AD 220)"
  size = try longest.find_where(token => token.word is :close_bracket)
  longest[..size].map(token => {
    if tildes.is_even(phrase, token) { Token { ..token, word: :dash } } else { token }
  })
}

// With nothing after it, as in "Victorian (in the style of)", it's said of what comes before it.
fn settle_bare_style_of(edit tokens: List<Token>) {
  claim if are_in_order(old tokens) { are_in_order(tokens) }

  for at in 0..tokens.size {
    if tokens[at].word is :in_style_of
        and word_at(tokens, at + 1) is :comma | :stop | :close_bracket {
      tokens[at].word = :spoiler(:both, :style)
    }
  }
}

fn settle_on(edit tokens: List<Token>) {
  claim if are_in_order(old tokens) { are_in_order(tokens) }

  for at in 0..tokens.size {
    if tokens[at].word is :on and word_at(tokens, at + 1).ends_clause() {
      tokens[at].word = :open_end(:later)
    }
  }

  tokens.retain(token => token.word is not :on)
}

// It's "century" in "18th c.", but not in "Louis XV c. 1750".
fn expand_letter_c(edit tokens: List<Token>) {
  claim if are_in_order(old tokens) { are_in_order(tokens) }

  for at in 0..tokens.size {
    if tokens[at].word is not :letter_c { continue }
    before = word_at(tokens, if word_at(tokens, at - 1) is :dash { at - 2 } else { at - 1 })
    is_century =
      before is :ordinal(_) | :roman(_) and word_at(tokens, at + 1) is not :number(_) | :decade(_)
    tokens[at].word = if is_century { :scale(:century) } else { :mark(vocabulary.about) }
  }
}

// A Roman numeral has to lead to "century" through others of its kind, as in "XVII or XVIII c.", or
// "Louis XV or 19th century" would offer the 15th.
fn settle_roman_numerals(phrase: Str, edit tokens: List<Token>) {
  claim if are_in_order(old tokens) { are_in_order(tokens) }

  var leads_to_century = false
  for at in reverse 0..tokens.size {
    match tokens[at].word {
      :scale(_) => leads_to_century = true
      :roman(count) => {
        // "Napoleon III, XIX c."
        is_name = word_at(tokens, at - 1) is :unknown
          and word_at(tokens, at + 1) is :comma | :stage(_) | :ordinal(_)
        tokens[at].word = if leads_to_century and not is_name { :ordinal(count) } else { :unknown }
      }
      :dash | :to | :also | :otherwise | :slash | :comma | :stage(_) => {}
      :mark(_) if tildes.is_even(phrase, tokens[at]) => {}
      else => leads_to_century = false
    }
  }
}

// A number that's joined to an unknown word is part of a code, such as "K1850" or "#1850".
fn forget_codes(edit tokens: List<Token>) {
  claim if are_in_order(old tokens) { are_in_order(tokens) }

  for at in 0..tokens.size {
    token = tokens[at]
    if token.word is not :number(_) | :decade(_) { continue }
    follows = tokens.get(at - 1) is some(other) and other.word is :unknown and touch(other, token)
    leads = tokens.get(at + 1) is some(other) and other.word is :unknown and touch(token, other)
    if follows or leads { tokens[at].word = :unknown }
  }
}

// Librarians write "185-", "185?" or "185x" for some year in the 1850s, so none is safe to read as
// AD 185.
fn forget_cut_years(phrase: Str, edit tokens: List<Token>) {
  claim if are_in_order(old tokens) { are_in_order(tokens) }

  for at in 1..tokens.size {
    :number(numeral) = tokens[at - 1].word else continue
    if numeral is not Numeral { value: 100..=209, digits: 3 } { continue }
    is_cut = touch(tokens[at - 1], tokens[at]) and tokens[at].word is :dash | :trailing_mark(_)
    is_continued = word_at(tokens, at + 1) is :number(_) | :era(_) | :letter_c | :mark(_)
      or (word_at(tokens, at + 1) is :decade(_) and word_at(tokens, at + 2) == :era(:ad))
    end = tokens[at - 1].end
    is_blanked = match phrase.get(end) {
      some('[' | 'x' | 'X') => tokens[at].word is not :era(_)
      some('(') => phrase.get(end + 1) == '?'
      else => false
    }

    if (is_blanked or (is_cut and not is_continued))
        and word_at(tokens, at - 2) is not :era(_) | :dash | :to {
      tokens[at - 1].word = :cut_year(numeral)
    }
  }
}

const amounts = """
  one two three four five six seven eight nine ten eleven twelve thirteen fourteen fifteen sixteen
  seventeen eighteen nineteen twenty thirty forty fifty sixty seventy eighty ninety
  dozen hundred thousand decade decades generation generations
  """

// Finds the amounts in "± 2.5", "± 10%", "± 2 decades" and "± fifty", which would otherwise leave a
// date with less of a margin than they state.
fn find_odd_amounts(phrase: Str, edit tokens: List<Token>) {
  claim if are_in_order(old tokens) { are_in_order(tokens) }

  var awaits_amount = false
  for at in 0..tokens.size {
    token = tokens[at]
    follows_sign = word_at(tokens, at - 1) == :trailing_mark(vocabulary.plus_minus)
    awaits_amount =
      follows_sign or (awaits_amount and word_at(tokens, at - 1) is :unknown | :mark(_))
    is_odd = match token.word {
      :unknown if token.is_numeric => follows_sign
      :unknown | :slice(_) =>
        awaits_amount and amounts.words().any(it => is_spelled(phrase, token, it))
      :number(_) =>
        follows_sign and tokens.get(at + 1) is some(unit) and is_spelled(phrase, unit, "decades")
      else => false
    }

    if is_odd { tokens[at].word = :odd_amount }
  }
}

// The plus of "1200 +100/-150" is no open end, and neither of its amounts is a year.
fn find_uneven_margins(edit tokens: List<Token>) {
  claim if are_in_order(old tokens) { are_in_order(tokens) }

  for at in 1..tokens.size {
    if tokens[at - 1].word is not :open_end(:later) or not touch(tokens[at - 1], tokens[at]) {
      continue
    }

    minus = if word_at(tokens, at + 1) is :slash | :comma { at + 2 } else { at + 1 }
    if not tokens[at].is_numeric or word_at(tokens, minus) is not :dash { continue }
    edit other = tokens.get(minus + 1) else continue
    if not other.is_numeric { continue }
    other.word = :odd_amount
    (tokens[at - 1].word, tokens[at].word) = (:trailing_mark(vocabulary.plus_minus), :odd_amount)
  }
}

// The plus of "1850+" is an open end, but that of "1750 + later mounts" isn't.
fn settle_plus_signs(phrase: Str, edit tokens: List<Token>) {
  claim if are_in_order(old tokens) { are_in_order(tokens) }

  for at in 0..tokens.size {
    is_plus = tokens[at].word is :open_end(_) and is_spelled(phrase, tokens[at], "+")
    if not is_plus or is_hanging(tokens, at) { continue }
    next = tokens.get(at + 1) else continue
    is_last = next.word is :comma | :stop | :close_bracket
      or (next.word is :trailing_mark(_) and not is_in_letters(phrase, next))
    if not is_last { tokens[at].word = :unknown }
  }
}

// Finds the dashes that only lead to a remark, and so mustn't be taken for open ends.
fn settle_dashes(phrase: Str, edit tokens: List<Token>) {
  claim if are_in_order(old tokens) { are_in_order(tokens) }

  for at in 1..tokens.size {
    if tokens[at].word is not :dash or is_hanging(tokens, at) { continue }
    next = tokens.get(at + 1) else continue
    is_apart = not touch(tokens[at - 1], tokens[at])
    tokens[at].word = match next.word {
      :open_bracket if is_unknown_end(phrase, tokens, at + 2) => :dash
      // "1750-(1760)" is a span, but "1750 - (or 1760)" isn't.
      :open_bracket => if is_date_at(tokens, at + 2) { :to } else { :filler }
      // "1750 - date uncertain", but not "1750 - ?"
      :trailing_mark(marks) if is_apart and not marks.is_approximate => {
        if not is_in_letters(phrase, next) or is_date_at(tokens, at + 2) { continue }

        // After a comma, the doubt would go to any date that's still to come in its clause.
        if word_at(tokens, at + 2).is_punctuation() { :comma } else { :filler }
      }
      // "1750 - unknown artist"
      :present | :undated if is_apart and word_at(tokens, at + 2) is :unknown => :comma
      else => :dash
    }
  }

  tokens.retain(token => token.word is not :filler)
}

// Whether brackets hold just the "?" or "present" at `at`, as in "1750 - (?)".
fn is_unknown_end(phrase: Str, tokens: [Token], at: Size) -> Bool {
  token = tokens.get(at) else return false
  is_sign = token.word is :trailing_mark(_) and not is_in_letters(phrase, token)
  (is_sign or token.word is :present | :undated) and word_at(tokens, at + 1) is :close_bracket
}

// Whether a token is joined to the one before it, and not to the one after it.
pub fn is_hanging(tokens: [Token], at: Size) -> Bool {
  [before, token, after] = tokens.slice(at - 1, at + 2) else return false
  touch(before, token) and not touch(token, after)
}

// "At the latest 1850" is "by 1850", and the colon of "before: 1850" parts nothing.
fn settle_headings(phrase: Str, edit tokens: List<Token>) {
  claim if are_in_order(old tokens) { are_in_order(tokens) }

  for at in 0..tokens.size {
    has_colon = tokens.get(at + 1) is some(next) and is_spelled(phrase, next, ":")
    if not is_date_at(tokens, if has_colon { at + 2 } else { at + 1 }) { continue }

    before = word_at(tokens, at - 1)
    is_heading = before.is_punctuation() or before is :verb(_) | :noun(_) | :mark(_)
    if tokens[at].word is :open_end(direction) and is_heading {
      tokens[at].word = :opener(if direction == :later { :since } else { :by })
    }

    if has_colon and tokens[at].word is :opener(_) | :to | :until | :spoiler(:next, _) {
      tokens[at + 1].word = :filler
    }
  }

  tokens.retain(token => token.word is not :filler)
}

// Whether a date begins at `at`, perhaps with a mark.
pub fn is_date_at(tokens: [Token], at: Int) -> Bool {
  vocabulary.begins_date(word_at(tokens, if word_at(tokens, at) is :mark(_) { at + 1 } else { at }))
}

fn is_in_letters(phrase: Str, token: Token) -> Bool {
  phrase.get(token.start) is some('A'..='Z' | 'a'..='z')
}

pub fn is_spelled(phrase: Str, token: Token, spelling: Str) -> Bool {
  phrase.slice(token.start, token.end) is some(text) and text.equals_no_case_ascii(spelling)
}

pub fn touch(left: Token, right: Token) -> Bool { left.end == right.start }

// The edges of a phrase count as full stops.
pub fn word_at(tokens: [Token], at: Int) -> Word { tokens.get(at)?.word else :stop }
