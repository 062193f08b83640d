import random
import ../datephrase { Reader }
import ../src/conventions { Conventions }
import ./draws { House, choices, pick }
import ./helpers { is_refused, summary }
import ./model

test "alternatives have many spellings" {
  phrase = each(
    "1850 or 1860",
    "either 1850 or 60",
    "1850/1860",
    "1850/60",
    "1850 (or 1860)",
    "1850, or 1860",
    "1850, alternatively 1860",
    "1850 and/or 1860",
  )
  expect summary(phrase) == "1850..1850 / 1860..1860 | 1850 or 1860"
}

test summary {
  "1860 or 1850"         => "1860..1860 / 1850..1850 | 1860 or 1850"
  "1899/00"              => "1899..1899 / 1900..1900 | 1899 or 1900"
  "1850, 1855 or 1860"   => "1850..1850 / 1855..1855 / 1860..1860 | 1850 or 1855 or 1860"
  "1850-55 or 1870-75"   => "1850..1855 / 1870..1875 | 1850–1855 or 1870–1875"
  "16th or 19th century" => "1500..1599 / 1800..1899 | 16th century or 19th century"
  "XVI/XIX c."           => "1500..1599 / 1800..1899 | 16th century or 19th century"
  "early or late 1850s"  => "1850..1853 / 1856..1859 | early 1850s or late 1850s"
  "500 or 300 BC"        => "-500..-500 / -300..-300 | 500 BC or 300 BC"
  "AD 1850 or 500 BC"    => "1850..1850 / -500..-500 | AD 1850 or 500 BC"
  "Tang or Qing"         => "618..907 / 1644..1912 | Tang dynasty or Qing dynasty"
}

test "dates that are both true aren't alternatives, nor a span" {
  expect summary(each("1850 and 1860", "1850, 1860")) == "1850..1850, 1860..1860 | 1850; 1860"
  expect summary("16th and 19th centuries") == "1500..1599, 1800..1899 | 16th century; 19th century"
  expect summary("18th century, 1750 or 1760")
    == "1750..1750 / 1760..1760 | 18th century, 1750 or 1760"
}

test "a king's number isn't a century" {
  expect summary("Louis XV, 18th or 19th century")
    == "1700..1799 / 1800..1899 | 18th century or 19th century | Louis XV"
  expect summary("Napoleon III, XIX c.") == "1800..1899 | 19th century | Napoleon III"
}

test "the house says what a slash means" {
  house = Conventions { slash: :span }
  expect summary("1850/1860", house) == "1850..1860 | 1850–1860"
  expect summary("1850 or 1860", house) == "1850..1850 / 1860..1860 | 1850 or 1860"
}

test "if one alternative is bad, the other isn't offered as the date" {
  expect is_refused(each("1850 or 9999", "1850 or 1870-1860", "12/3/1850", "1850 or early"))
  expect summary("1920, 1500-1200 BC") == " |  | 1920 + 1500-1200 BC"
}

test "a dynasty's number doesn't begin a list of years" {
  expect summary("Dynasty 18, ca. 1390-1352 B.C.")
    == "~-1415..-1327 | about 1390–1352 BC | Dynasty 18"
  expect summary("1850-55, 1860 or 1870")
    == "1850..1855 / 1860..1860 / 1870..1870 | 1850–1855 or 1860 or 1870"
}

test "from doesn't fill the gap between alternatives" {
  expect is_refused("from 1850 or 1860")
  expect summary("dates from 1850 or 1860") == "1850..1850 / 1860..1860 | 1850 or 1860"
  expect summary("from the 16th or 19th century")
    == "1500..1599 / 1800..1899 | 16th century or 19th century"
}

test "an open end that isn't meant doesn't fill the gap either" {
  expect summary(each("1750 — or 1760", "1750—or 1760")) == "1750..1750 / 1760..1760 | 1750 or 1760"
  expect summary("16th century or later 18th century")
    == "1500..1599??, 1700..1799?? | possibly 16th century; possibly 18th century | or later"
}

test "alternatives of any form each get their own years and no more" (house: House, seed: u64) {
  reader = house.reader()
  var rng = random.new(seed)
  for _ in 0..100 {
    (dates, phrase) = model.draw_alternatives(edit rng, house)
    reading = reader.read(phrase)
    expect (phrase, reading.ranges.map(model.ends_of)) == (phrase, dates.map(date => date.ends()))
    expect reading.ranges.all(range => range.group == 0) and reading.unused.is_empty()
  }
}

test "no words around an or make its two years a span" (house: House, seed: u64) {
  reader = house.reader()
  var rng = random.new(seed)
  for _ in 0..200 {
    var phrase = "{pick(edit rng, "|between|either|probably|made")} 1234"
    words = "-|/|,|;|(|)|or|and|AD|?|altered|zebra"
    for _ in 0..rng.below(3) { phrase.add(" {pick(edit rng, words)}") }
    phrase.add(" or")

    // A part only goes on this side, since "1234 - early or late 1777" does write a span.
    for _ in 0..rng.below(3) { phrase.add(" {pick(edit rng, "{words}|early|March")}") }
    phrase.add(" 1777")

    // A dash with nothing after it, as in "1234 -, or 1777", is an open end and no span.
    for range in reader.read(phrase).ranges {
      if model.ends_of(range) is (some(first), some(last)) and first <= 1500 <= last {
        panic("'{phrase}' gives {range.wording}")
      }
    }
  }
}

test "a list of periods is a list of alternatives" {
  expect summary(each("Tang, Ming or Qing?", "possibly Tang, Ming or Qing"))
    .starts_with("618..907?? / 1368..1644?? / 1644..1912?? | ")
}

test "a period that holds the next one is no alternative to it" {
  expect summary("Qing, Victorian or Edwardian?")
    .starts_with("1644..1912, 1837..1901?? / 1901..1910?? | ")
}

const kinds: List<Text> = [
  "1750|1760|1770|1780",
  "1750-55|1760-65|1770-75|1780-85",
  "1750s|1760s|1770s|1780s",
  "15th century|late 16th century|17th century|early 19th century",
  "Han|Tang|late Ming|Qing dynasty",
]

test "the commas of a list mean what its last link does" {
  reader = Reader.new(Conventions {})
  items = choices(kinds[each(0..kinds.size)]).first_items(each(3, 4))
  (link, before, after) = (each(" or ", ", or ", " and "), each("", "probably c. "), each("", "?"))
  phrase = "{before}{items[..items.size - 1].join(", ")}{link}{items[items.size - 1]}{after}"
  reading = reader.read(phrase)
  expect reading.ranges.size == items.size
  if reading != reader.read("{before}{items.join(link)}{after}") {
    panic("'{phrase}' gives '{reading.label}'")
  }
}

test "a date is only possible though other words part it from its alternative" {
  phrase = each(
    "1850 (Paris) or 1860",
    "1850, Paris, or 1860",
    "1850, Paris or 1860",
    "1850 (Paris)/1860",
    "1850; Paris; or 1860",
  )
  expect summary(phrase).starts_with("1850..1850??, 1860..1860?? | ")
}

test "an alternative to something else casts no doubt on the date before it" {
  phrase = each("1850, restored in Paris or 1900", "1850; Showa/1930", "1850 (Paris) or London")
  expect summary(phrase).starts_with("1850..1850")
  expect not summary(phrase).contains("possibly 1850")
}

test "from doesn't fill the gap though other words stand in it" {
  expect summary(each("from 1750 in Paris or 1760", "1760 (Paris) or from 1750"))
    .starts_with(" |  | ")
}

test "no description before an or makes a fact of an alternative, or fills the gap" (
  house: House,
  seed: u64,
) {
  reader = house.reader()
  var rng = random.new(seed)
  for _ in 0..200 {
    var phrase = "{pick(edit rng, "|from|c.|made")} 1234"
    for _ in 0..rng.between(1, 3) {
      phrase.add(pick(edit rng, " in Paris|, Paris|, oak,| (Paris)| (Paris, oak)|, no. 12,"))
    }

    phrase.add(" oak or {pick(edit rng, "|c.|probably|early")} 1777")
    reading = reader.read(phrase)
    is_fact = reading.ranges.any(range => range.certainty != :possible)
    if is_fact or reading.ranges.any(range => range.latest is none) {
      panic("'{phrase}' gives '{reading.label}'")
    }
  }
}
