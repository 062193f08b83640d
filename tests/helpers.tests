import ../datephrase { Reader, Reading }
import ../src/conventions { Conventions }
import ../src/ranges { Range }

// Reads a phrase, and returns "ranges | label", followed by " | unused words" if there are any,
// and by " | disagree" if its dates do.
pub fn summary(phrase: Str, house: Conventions = Conventions {}) -> Text {
  reader = Reader.new(house)
  reading = reader.read(phrase)

  // Every example also checks that its label says the same as its ranges.
  expect_label_reads_back(reader, phrase)

  var text = "{of_ranges(reading.ranges)} | {reading.label}"
  if not reading.unused.is_empty() {
    text.add(" | {reading.unused.map(it => it.text).join(" + ")}")
  }

  if reading.dates_disagree { text.add(" | disagree") }
  text
}

// A label reads as its phrase does, but it has no unused words, and it keeps dates that disagree
// apart with a semicolon. Those may then have a short date, where the phrase had none, and so may
// dates that had an unused "or" between them.
pub fn expect_label_reads_back(reader: Reader, phrase: Str) {
  reading = reader.read(phrase)
  again = reader.read(reading.label)
  has_unused_or = reading.unused.any(it => it.text.words().has("or") or it.text.contains("/"))
  is_withheld = reading.short_date.is_empty() and (reading.dates_disagree or has_unused_or)
  short_date = if is_withheld { again.short_date } else { reading.short_date }
  expect (phrase, again)
    == (phrase, Reading { ..reading, unused: [], short_date, dates_disagree: false })
}

// Whether a phrase gives no date, and all of it comes back.
pub fn is_refused(phrase: Str) -> Bool { summary(phrase) == " |  | {phrase}" }

pub fn short(phrase: Str, house: Conventions = Conventions {}) -> Text {
  Reader.new(house).read(phrase).short_date
}

pub fn unworded(range: Range) -> Range { Range { ..range, wording: "" } }

// Writes a year with its era.
pub fn written(year: Int) -> Text {
  if year < 0 { "{-year} BC" } else { "AD {year}" }
}

// Walks the calendar a year at a time, backward if `steps` is negative. It shares no arithmetic
// with the library.
pub fn walk(from: Int, steps: Int) -> Int {
  var year = from
  for _ in 0..steps.abs() {
    year += steps.sign() * if year == -steps.sign() { 2 } else { 1 }
  }

  year
}

fn of_ranges(ranges: [Range]) -> Text {
  ranges.chunks_by(range => range.group).map(of_group).join(", ")
}

fn of_group(group: [Range]) -> Text {
  event = if group[0].event == "made" { "" } else { "{group[0].event} " }
  "{event}{group.map(of_range).join(" / ")}"
}

// An approximate range has a ~ before it. A probable one has a ? after it, and a possible one two.
fn of_range(range: Range) -> Text {
  about = if range.is_approximate { "~" } else { "" }
  "{about}{of_end(range.earliest)}..{of_end(range.latest)}{"?".repeat(Int(range.certainty))}"
}

fn of_end(end: Int?) -> Text {
  if end is some(year) { "{year}" } else { "" }
}
