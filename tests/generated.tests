// Tries the rules in NOTES.md on phrases that nobody chose.

import random
import ../datephrase { Reader, Reading }
import ../src/conventions { Conventions, Margins }
import ./draws { House, choices, pick }
import ./helpers { expect_label_reads_back, walk, written }

const dates = """
  1|5|60|150|850|1800|1850|1860|1899|02|1800s|1850s|60s|1 BC|AD 1|500 BC|1st century|18th century|C19
  2nd millennium|1st|3rd|18th|XVIII|Han|Ming|Victorian
  """

const others = """
  -|-|/|or|or|and|to|,|,|;|(|)|BC|AD|century|early|mid|late|end of|first half|last quarter|March
  second decade|third|slightly|possibly
  before|after|by|since|from|between|until|later|earlier|or later|onward|?|c.|about|probably
  made|altered|additions|with|not|style|undated|zebra|±|± 30|(± 200)|years|in the style of
  acquired|(made)|(restored)|~
  """

// Returns 300 phrases of jumbled words, many of which make some sense.
fn jumbles(seed: u64) -> List<Text> {
  var rng = random.new(seed), phrases = List<Text>()
  (date_words, other_words) = (choices(dates), choices(others))
  for _ in 0..300 {
    var phrase = ""
    for _ in 0..=rng.below(9) {
      words = if rng.below(5) < 2 { date_words } else { other_words }
      phrase.add("{words[rng.below(words.size)]} ")
    }

    phrases.push(phrase)
  }

  phrases
}

test "a label reads back as the same ranges and the same label" (house: House, seed: u64) {
  reader = house.reader()
  for phrase in jumbles(seed) { expect_label_reads_back(reader, phrase) }
}

// How often a word comes back as unused.
fn times_unused(reading: Reading, word: Str) -> Int {
  reading.unused.sum(it => it.text.count(word))
}

test "doubt in a phrase reaches its label, or comes back as unused" (house: House, seed: u64) {
  reader = house.reader()
  for phrase in jumbles(seed) {
    reading = reader.read(phrase)
    has_doubt = reading.label.contains("probably") or reading.label.contains("possibly")
    for word in ["?", "probably"] {
      expect has_doubt or (phrase, times_unused(reading, word)) == (phrase, phrase.count(word))
    }

    has_about = reading.label.contains("about") or reading.label.contains("possibly")
    expect has_about or (phrase, times_unused(reading, "about")) == (phrase, phrase.count("about"))
  }
}

test "an unknown word always comes back" (house: House, seed: u64) {
  reader = house.reader()
  for phrase in jumbles(seed) {
    expect (phrase, times_unused(reader.read(phrase), "zebra")) == (phrase, phrase.count("zebra"))
  }
}

test "unused words are quoted exactly, in order" (phrase: Text) {
  var end = 0
  for unused in Reader.new(Conventions {}).read(phrase).unused {
    expect unused.offset >= end and not unused.text.is_empty()
    expect phrase[unused.offset..].starts_with(unused.text)
    end = unused.offset + unused.text.size
  }
}

type Year = Int where -3000 <= it <= 2100 and it != 0

fn covers(reading: Reading, year: Int) -> Bool {
  reading.ranges.any(range => (range.earliest else year) <= year <= (range.latest else year))
}

test "alternative years cover themselves and no other" (house: House, years: List<Year>) {
  reading = house.reader().read(years.map(year => written(year)).join(" or "))
  expect reading.ranges.all(range => range.group == 0)
  for year in -3001..=2101 { expect covers(reading, year) == years.any(it => it == year) }
}

test "years near the change of era agree with a walk through the calendar" {
  for margin in [0, 1, 5] {
    reader = Reader.new(Conventions { about: Margins { year: margin, year_bc: margin } })
    for year in -7..=7 {
      text = written(Year.of(year) else continue)
      (low, high) = (walk(year, -margin), walk(year, margin))
      expect ends(reader.read("about {text}")) == (low, high)
      expect ends(reader.read("after about {text}")) == (walk(low, 1), none)
      expect ends(reader.read("before about {text}")) == (none, walk(high, -1))
    }
  }
}

fn ends(reading: Reading) -> (Int?, Int?) { (reading.ranges[0].earliest, reading.ranges[0].latest) }

type EraPlace = before_year | after_year | after_margin

// A year with a margin, and the way that a curator wrote it.
data Measured {
  year: Year,
  margin: u16,
  has_ascii_sign: Bool,
  era_place: EraPlace,
  has_about: Bool,
  has_brackets: Bool,
  says_years: Bool,
}

fn Measured.text(self) -> Text {
  (number, era) = (@year.abs(), if @year < 0 { "BC" } else { "AD" })
  var margin = "{if @has_ascii_sign { "+/-" } else { "± " }}{@margin}"
  if @says_years { margin.add(" years") }
  if @has_brackets { margin = "({margin})" }
  about = if @has_about { "c. " } else { "" }
  match @era_place {
    :before_year => "{about}{era} {number} {margin}"
    :after_year => "{about}{number} {era} {margin}"
    :after_margin => "{about}{number} {margin} {era}"
  }
}

test "each year with a margin is one range of just that reach" (house: House, all: List<Measured>) {
  reader = house.reader()
  reading = reader.read(all.map(it => it.text()).join(" or "))
  expect reading.ranges.size == all.size and reading.unused.is_empty()
  for at, measured in all {
    range = reading.ranges[at]
    expect range.is_approximate and range.group == 0
    expect range.earliest == walk(measured.year, -Int(measured.margin))
    expect range.latest == walk(measured.year, measured.margin)
  }

  expect reader.read(reading.label) == reading
}

// Returns jumbles with `middle` in each one.
fn jumbles_around(middle: Str, seed: u64) -> List<Text> {
  jumbles(seed).chunks(2).map(pair => "{pair[0]}{middle} {pair[1]}")
}

test "no words around a margin make it a year, or narrow its date" (house: House, seed: u64) {
  reader = house.reader()
  middle = each("AD 1234 ± 777", "AD 1234 (± 777 years)", "AD 1234 - ± 777 years")
  for phrase in jumbles_around(middle, seed) {
    for range in reader.read(phrase).ranges {
      if not range.wording.contains("1234") and not range.wording.contains("777") { continue }
      year = if range.wording.contains("1234 BC") { -1234 } else { 1234 }
      expect (phrase, range.is_approximate, range.earliest, range.latest)
        == (phrase, true, year - 777, year + 777)
    }
  }
}

type RecentYear = Int where 1000 <= it <= 2000
type Form = year | about_year | doubted_year | span | decade | century | late_century | period

// A date that's complete in itself.
data WholeDate { form: Form, year: RecentYear }

fn WholeDate.text(self) -> Text {
  match @form {
    :year => "{@year}"
    :about_year => "c. {@year}"
    :doubted_year => "{@year}?"
    :span => "{@year}-{@year + 20}"
    :decade => "the {@year / 10}0s"
    :century => "{@year / 100}th century"
    :late_century => "late {@year / 100}th-century"
    :period => ["Ming", "Tudor", "Victorian"][@year % 3]
  }
}

test "naming a style changes nothing about the object's date" (
  house: House,
  pairs: List<(WholeDate, WholeDate)>,
) {
  reader = house.reader()
  for (object_date, style_date) in pairs {
    (object, style) = (object_date.text(), style_date.text())
    alone = reader.read(object)
    expect alone.ranges.size == 1
    for phrase in [
      "{object} in the style of {style}",
      "{object} in the manner of Boulle or Riesener ({style})",
      "{object}, in {style} style",
      "{object}, {style} revival",
      "in the manner of {style}, {object}",
      "{style} style, {object}",
      "imitating {style}, {object}, in {style} taste",
    ] {
      reading = reader.read(phrase)
      expect (phrase, reading.ranges, reading.label) == (phrase, alone.ranges, alone.label)
    }
  }
}

test "a list of styles gives no date" (house: House, form: Form, years: List<RecentYear>) {
  reader = house.reader()
  items = years.map(year => WholeDate { form, year }.text())
  [.., last] = items else return
  for link in ["or", "and"] {
    list = "{items.join(", ")} {link} {last}"
    for phrase in ["{list} style", "{list} styles", "in the style of {list}"] {
      expect (phrase, reader.read(phrase).label) == (phrase, "")
    }
  }
}

test "no words around a style make its date the object's" (house: House, seed: u64) {
  reader = house.reader()
  for phrase in jumbles_around(each("1234 style", "in the style of 1234"), seed) {
    expect (phrase, reader.read(phrase).label.contains("1234")) == (phrase, false)
  }
}

const signed = """
  1234 ± 77|1234±77|1234 (± 77)|1234, ± 77|1234-±77|1234 - ± 777|1234±,|c. ± 1234|123±7|1234±. Made
  """

test "a margin reads the same however its sign is spelled" (house: House, seed: u64) {
  reader = house.reader()
  var rng = random.new(seed)
  for jumble in jumbles_around("*", seed) {
    phrase = jumble.replace("*", pick(edit rng, signed))
    respelled = phrase.replace("±", pick(edit rng, "+/-|-/+|+-|-+|+−|+ or -|∓"))
    (reading, expected) = (reader.read(respelled), reader.read(phrase))
    if (reading.ranges, reading.unused.size) != (expected.ranges, expected.unused.size) {
      panic("'{respelled}' gives '{reading.label}'")
    }
  }
}
