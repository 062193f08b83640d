// Draws dates of every form, and works out what each should give. It follows README.md and
// NOTES.md, and shares no code with the reader.

import random { Rng }
import ../src/ranges { Range }
import ./draws { House, pick }

// The model counts as astronomers do, with 1 BC as year 0, so that its sums need no special case.
fn to_calendar(year: Int) -> Int {
  if year <= 0 { year - 1 } else { year }
}

// A year, decade, century, millennium or period, or a part of one. `margin` is what "about" adds.
data Stretch { text: Text, first: Int, last: Int, margin: Int, is_year: Bool = false }

fn draw_stretch(edit rng: Rng, house: House) -> Stretch {
  is_bc = rng.chance(0.3)
  if rng.chance(0.5) { return draw_year(edit rng, is_bc, house) }
  whole = match rng.below(4) {
    0 => draw_decade(edit rng, is_bc, house)
    1 => numbered(edit rng, "century", 100, is_bc, house.about.century, house)
    2 => numbered(edit rng, "millennium", 1000, is_bc, house.about.millennium, house)
    else => {
      periods = [("Ptolemaic", -331, -29), ("Han", -205, 220), ("Ming", 1368, 1644)]
      (name, first, last) = periods[rng.below(periods.size)]
      Stretch { text: name, first, last, margin: house.about.period }
    }
  }

  match rng.below(8) {
    0 => whole.part("early", house.early.from, house.early.to)
    1 => whole.part("late", house.late.from, house.late.to)
    2 => whole.part("second half of the", 50, 100)
    3 => whole.part("third quarter of the", 50, 75)
    else => whole
  }
}

// Years of two, three and four digits are all written differently, so each is drawn as often.
fn draw_year(edit rng: Rng, is_bc: Bool, house: House) -> Stretch {
  number = rng.between(1, [99, 999, if is_bc { 12_000 } else { 2100 }][rng.below(3)])
  margin = if is_bc { house.about.year_bc } else { house.about.year }
  Stretch { ..in_era(edit rng, "{number}", number, number, is_bc, margin), is_year: true }
}

fn draw_decade(edit rng: Rng, is_bc: Bool, house: House) -> Stretch {
  number = 100 * [0, 4, 18][rng.below(3)] + 10 * rng.between(1, 9)
  in_era(edit rng, "{number}s", number, number + 9, is_bc, house.about.decade)
}

fn numbered(
  edit rng: Rng,
  name: Str,
  size: Int,
  is_bc: Bool,
  margin: Int,
  house: House,
) -> Stretch {
  ordinals = [(1, "1st"), (2, "2nd"), (3, "3rd"), (5, "5th"), (12, "12th"), (18, "18th")]
  (count, ordinal) = ordinals[rng.below(if size == 1000 { 3 } else { ordinals.size })]
  high = count * size - if house.century_start == :year_00 { 1 } else { 0 }
  in_era(edit rng, "{ordinal} {name}", max(high - size + 1, 1), high, is_bc, margin)
}

fn in_era(edit rng: Rng, text: Str, low: Int, high: Int, is_bc: Bool, margin: Int) -> Stretch {
  era = pick(edit rng, if is_bc { "BC|B.C.E." } else { "AD|CE" })
  Stretch {
    text: if era == "AD" and rng.chance(0.5) { "AD {text}" } else { "{text} {era}" },
    first: if is_bc { 1 - high } else { low },
    last: if is_bc { 1 - low } else { high },
    margin,
  }
}

// Keeps each year that's at least partly between two percentages of the way through.
fn Stretch.part(self, name: Str, from: Int, to: Int) -> Stretch {
  count = @last - @first + 1
  var (first, last) = (@first, @last)
  while (first - @first + 1) * 100 <= count * from { first += 1 }
  while (last - @first) * 100 >= count * to { last -= 1 }
  Stretch { text: "{name} {@text}", first, last, margin: @margin }
}

// An end of a date, and how far "about" moves it.
pub data End { year: Int, by_about: Int }

// A date that's complete in itself, with no marks. An end that's none is open.
pub data Drawn {
  text: Text,
  earliest: End?,
  latest: End?,
  form: Form,
  has_not: Bool,
  edges: (Edge, Edge),
}

// What a slash would touch at one side of a date.
pub type Edge = year | span_of_years | other

// What matters of a date when a slash is beside it. The limits are words before a single stretch.
pub type Form = stretch | after | since | before | other

// Returns a date as it's read after a slash, where the limit of the date before it covers it too.
fn Drawn.after_slash(self, previous: Drawn) -> Drawn {
  if @form != :stretch { return self }
  (some(from), some(to)) = (@earliest, @latest) else panic("a stretch has both ends")
  (earliest, latest): (End?, End?) = match previous.form {
    :after => (End { ..from, year: to.year + 1 }, none)
    :since => (@earliest, none)
    :before => (none, End { ..to, year: from.year - 1 })
    :stretch | :other => return self
  }

  Drawn { ..self, earliest, latest, form: previous.form, has_not: previous.has_not }
}

// Returns the first and last years that it should get.
pub fn Drawn.ends(self, is_approximate: Bool = false) -> (Int?, Int?) {
  times = if is_approximate { 1 } else { 0 }
  (
    @earliest.map(end => to_calendar(end.year + times * end.by_about)),
    @latest.map(end => to_calendar(end.year + times * end.by_about)),
  )
}

pub fn ends_of(range: Range) -> (Int?, Int?) { (range.earliest, range.latest) }

pub fn draw_date(edit rng: Rng, house: House) -> Drawn {
  var one = draw_stretch(edit rng, house), other = draw_stretch(edit rng, house)
  if other.first < one.first { swap(edit one, edit other) }
  if rng.chance(0.5) { (one, other) = (other, other) }
  is_span = one.text != other.text

  from = End { year: one.first, by_about: -one.margin }
  to = End { year: other.last, by_about: other.margin }
  after = End { ..from, year: one.last + 1 }
  before = End { ..to, year: other.first - 1 }
  link = pick(edit rng, "-| – | to ")
  whole = if is_span { "{one.text}{link}{other.text}" } else { one.text }
  choice = rng.below(10)
  (text, earliest, latest): (Text, End?, End?) = match choice {
    0 => ("{whole} {pick(edit rng, "or later|onward|at the earliest")}", from, none)
    1 => ("{whole} {pick(edit rng, "or earlier|at the latest")}", none, to)
    2 => ("{pick(edit rng, "after |post-")}{one.text}", after, none)
    3 => ("{pick(edit rng, "before |pre-")}{other.text}", none, before)
    4 if after.year <= before.year => ("after {one.text} and before {other.text}", after, before)
    5 if is_span => ("between {one.text} and {other.text}", from, to)
    6 => ("{pick(edit rng, "since|not before|beginning in|starting in")} {whole}", from, none)
    else => (whole, from, to)
  }

  form: Form = match choice {
    2 => :after
    3 => :before
    6 if not is_span => :since
    _ if text == one.text => :stretch
    else => :other
  }

  edge: Edge = if is_span and choice is not 2 | 3 { :span_of_years } else { :year }
  has_limit = form is :after | :since | :before
  ends_with_year = choice > 1 and if choice == 2 { one.is_year } else { other.is_year }
  edges: (Edge, Edge) = (
    if one.is_year and not has_limit { edge } else { :other },
    if ends_with_year { edge } else { :other },
  )
  Drawn { text, earliest, latest, form, has_not: text.starts_with("not before"), edges }
}

pub fn draw_closed(edit rng: Rng, house: House) -> Drawn {
  loop {
    date = draw_date(edit rng, house)
    if date.earliest is not none and date.latest is not none { return date }
  }
}

// Whether a date would be the next year after a slash, as in "447 BC/6 BC", and so isn't complete
// in itself. Those are tried in shortened.tests.
fn is_next_year(previous: Str, date: Str) -> Bool {
  (some(full), some(short)) =
    (numbers_in(previous).last(), numbers_in(date).first()) else return false
  year = full.to_int() else panic("it's all digits")
  short.size < full.size and ["{year - 1}", "{year + 1}"].any(it => it.ends_with(short))
}

fn numbers_in(text: Str) -> List<Str> {
  text.split_in(ascii_set(" -")).filter(word => word.to_u64() is not none)
}

// Returns two to four dates, and a phrase that offers them as alternatives.
pub fn draw_alternatives(edit rng: Rng, house: House) -> (List<Drawn>, Text) {
  var dates: List<Drawn> = [draw_date(edit rng, house)]
  var phrase = dates[0].text
  count = rng.between(2, 4)
  while dates.size < count {
    date = draw_date(edit rng, house)

    // "Not before 1850 or after 1860" offers no choice.
    is_after = date.text.starts_with("after") or date.text.starts_with("post-")
    previous = dates[dates.size - 1]
    if is_after and previous.has_not { continue }

    // Nor does "1850-60/62".
    is_mixed = (previous.edges.1, date.edges.0) is (:year, :span_of_years) | (:span_of_years, :year)
    is_slash = house.slash == :alternatives
      and not is_mixed
      and not is_next_year(previous.text, date.text)
      and rng.chance(0.2)
    link = if is_slash { "/" } else { pick(edit rng, " or |, or | — or |—or |, alternatively ") }
    phrase.add("{link}{date.text}")
    dates.push(if is_slash { date.after_slash(previous) } else { date })
  }

  (dates, phrase)
}

test "a date of any form gets the model's years, open ends included" (house: House, seed: u64) {
  reader = house.reader()
  var rng = random.new(seed)
  for _ in 0..100 {
    date = draw_date(edit rng, house)
    about = pick(edit rng, "about|about|circa|near|close to")
    for (phrase, is_approximate) in [(date.text, false), ("{about} {date.text}", true)] {
      reading = reader.read(phrase)
      if reading.ranges.map(ends_of) != [date.ends(is_approximate)] {
        panic("'{phrase}' gives '{reading.label}'")
      }

      expect reading.ranges[0].is_approximate == is_approximate and reading.unused.is_empty()
    }
  }
}
