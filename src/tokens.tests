import ./dates { Number }
import ./vocabulary { Numeral }

fn tokens_of(phrase: Str) -> List<Token> {
  read(phrase, Vocabulary.new(Conventions {}), Conventions {})
}

fn words(phrase: Str) -> List<Word> { tokens_of(phrase).map(token => token.word) }

fn number(value: Number, digits: Size) -> Word { :number(Numeral { value, digits }) }

test "the longest expression wins, however it's dotted" {
  expect words(each("44 B.C.E.", "44bce", "44 b. c.")) == [number(44, 2), :era(:bc)]
}

test "fillers are left out" {
  expect words("[dating from the year 0850]") == [number(850, 4)]
}

test "a number in a code, or one too long for a date, is unknown" {
  expect words(each("K1850", "1850er", "#1850", "1234567890", "1985.12.3"))
    .all(it => it is :unknown)
}

test "a token knows where it was written" {
  expect tokens_of("é A.D.")[1] == Token { word: :era(:ad), start: 3, end: 6 }
}

test "each pass sees what the ones before it have settled" {
  expect words("Ming (1368-1644)~Qing")[1] == :dash
  expect words("before: on 1850") == [:opener(:before), number(1850, 4)]
  expect words("in the style of on")[0] == :in_style_of
  expect words("1750 +1850") == [number(1750, 4), :unknown, number(1850, 4)]
  expect words(each("± 10%", "± c. fifty", "1200 +100/-150")).has(:odd_amount)
  expect words("at the latest XVIII c.") == [:opener(:by), :ordinal(18), :scale(:century)]
  expect words("+ 1850") == [:unknown, number(1850, 4)]
}
