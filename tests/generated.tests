// Tries the rules in NOTES.md on phrases that nobody chose.

import ../datephrase { Reader, Reading }
import ../src/conventions { Conventions, Margins }
import ./draws { House, Year, jumbles }
import ./helpers { expect_label_reads_back, walk, written }

test "a label reads back as the same ranges and the same label" (house: House, seed: u64) {
  reader = house.reader()
  for phrase in jumbles(seed) { expect_label_reads_back(reader, phrase) }
}

// How often a word comes back as unused.
fn times_unused(reading: Reading, word: Str) -> Int {
  reading.unused.sum(it => it.text.count(word))
}

test "doubt in a phrase reaches its label, or comes back as unused" (house: House, seed: u64) {
  reader = house.reader()
  for phrase in jumbles(seed) {
    reading = reader.read(phrase)
    has_doubt = reading.label.contains("probably") or reading.label.contains("possibly")
    for word in ["?", "probably"] {
      expect has_doubt or (phrase, times_unused(reading, word)) == (phrase, phrase.count(word))
    }

    has_about = reading.label.contains("about") or reading.label.contains("possibly")
    expect has_about or (phrase, times_unused(reading, "about")) == (phrase, phrase.count("about"))
  }
}

test "an unknown word always comes back" (house: House, seed: u64) {
  reader = house.reader()
  for phrase in jumbles(seed) {
    expect (phrase, times_unused(reader.read(phrase), "zebra")) == (phrase, phrase.count("zebra"))
  }
}

test "unused words are quoted exactly, in order" (phrase: Text) {
  var end = 0
  for unused in Reader.new(Conventions {}).read(phrase).unused {
    expect unused.offset >= end and not unused.text.is_empty()
    expect phrase[unused.offset..].starts_with(unused.text)
    end = unused.offset + unused.text.size
  }
}

fn covers(reading: Reading, year: Int) -> Bool {
  reading.ranges.any(range => (range.earliest else year) <= year <= (range.latest else year))
}

test "alternative years cover themselves and no other" (house: House, years: List<Year>) {
  reading = house.reader().read(years.map(year => written(year)).join(" or "))
  expect reading.ranges.all(range => range.group == 0)
  for year in -3001..=2101 { expect covers(reading, year) == years.any(it => it == year) }
}

test "years near the change of era agree with a walk through the calendar" {
  for margin in [0, 1, 5] {
    reader = Reader.new(Conventions { about: Margins { year: margin, year_bc: margin } })
    for year in -7..=7 {
      text = written(Year.of(year) else continue)
      (low, high) = (walk(year, -margin), walk(year, margin))
      expect ends(reader.read("about {text}")) == (low, high)
      expect ends(reader.read("after about {text}")) == (walk(low, 1), none)
      expect ends(reader.read("before about {text}")) == (none, walk(high, -1))
    }
  }
}

fn ends(reading: Reading) -> (Int?, Int?) { (reading.ranges[0].earliest, reading.ranges[0].latest) }
