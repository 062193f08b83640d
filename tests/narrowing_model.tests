// Draws rows of dates, and narrows them with plain sets of years. It follows NOTES.md, and only
// asks the reader what each date gives alone.

import random { Rng }
import ../datephrase { Reader }
import ../src/conventions { Conventions, Period }
import ../src/ranges { Range }
import ./draws { House, pick }
import ./helpers { expect_label_reads_back }

const decade = 1
const period = 4

// `kind` counts up from a year to a period. A period's `whole` is the house's.
data Drawn { text: Text, kind: Int, whole: Period? = none, is_part: Bool = false }

fn draw(edit rng: Rng, kind: Int, near: Int) -> Drawn {
  if kind == period {
    periods = Conventions {}.periods.filter(it => it.first - 50 <= near <= it.last + 50)
    whole = periods[rng.below(periods.size)]
    part = pick(edit rng, "|||early |late ")
    return Drawn { text: part + whole.name, kind, whole, is_part: not part.is_empty() }
  }

  chosen = near + rng.between(-12, 12)
  (number, era) = (max(chosen.abs(), 1), if chosen < 0 { "BC" } else { "AD" })
  text = match kind {
    0 => "{number} {era}"
    1 => "{number / 100}{max(number / 10 % 10, 1)}0s {era}"
    2 => "{pick(edit rng, "|||early |late ")}{number / 100 + 1}th century {era}"
    else => "{number / 1000 + 1}th millennium {era}"
  }

  Drawn { text, kind }
}

// Returns a date and any alternatives, which may each be open at one end.
fn draw_alternatives(edit rng: Rng, near: Int) -> List<Drawn> {
  List.filled_by(if rng.chance(0.25) { 2 } else { 1 }, _ => {
    kind = rng.below(period + 2)
    date = draw(edit rng, min(kind, period), near)
    form = pick(edit rng, "*|*|*|*|*|*|before *|after *|* or later|* or earlier")
    Drawn { ..date, text: form.replace("*", date.text) }
  })
}

fn suit(one: Drawn, other: Drawn) -> Bool {
  (some(a), some(b)) = (one.whole, other.whole) else return one.kind != other.kind
  if a == b { return one.is_part != other.is_part }
  (a.first <= b.first and b.last <= a.last) or (b.first <= a.first and a.last <= b.last)
}

// These stand for all years. An open end reaches further than any date that's drawn.
fn years_of(range: Range) -> Set<Int> {
  var years = Set<Int>()
  for year in (range.earliest else -1300)..=(range.latest else 2400) {
    if year != 0 { years.add(year) }
  }

  years
}

// A date's own range, and how it was drawn.
data Member { drawn: Drawn, range: Range }

fn Member.is_written(self) -> Bool {
  @drawn.kind <= decade and @range.earliest is not none and @range.latest is not none
}

// One alternative of a result, with the dates that are in it.
data Result { years: Set<Int>, members: List<Member> }

fn Result.doubt(self) -> Int { @members.map(it => Int(it.range.certainty)).max() else 0 }

fn Result.is_surer_than(self, other: Result) -> Bool {
  @members.any(it => Int(it.range.certainty) < other.doubt())
}

fn Result.stays_whole_beside(self, other: Result) -> Bool {
  @members.any(it => it.is_written() and other.members.all(of => it.drawn.kind < of.drawn.kind))
}

fn are_a_pair(first: [Result], second: [Result]) -> Bool {
  (first.size == 1 or second.size == 1) and first
    .flat_map(it => it.members)
    .all(one => { second.all(other => suit(one.drawn, other.members[0].drawn)) })
}

fn leave_a_gap(alternatives: [Result]) -> Bool {
  var all = Set<Int>()
  for result in alternatives { all.add_all(result.years) }
  (some(first), some(last)) = (all.keys().min(), all.keys().max()) else return false
  all.size < last - first + if first < 0 < last { 0 } else { 1 }
}

type Fate = narrowed(List<Result>) | apart | disagree

fn narrow(first: [Result], second: [Result]) -> Fate {
  pairs = first.flat_map(one => second.map(other => (one, other)))
  if pairs.any(((one, other)) => one.years.intersection(other.years).is_empty()) {
    return :disagree
  }

  results = pairs.map(((one, other)) => {
    years = if one.stays_whole_beside(other) and not leave_a_gap(second) {
      one.years
    } else if other.stays_whole_beside(one) and not leave_a_gap(first) {
      other.years
    } else {
      one.years.intersection(other.years)
    }

    Result { years, members: one.members + other.members }
  })

  var all = Set<Int>()
  for result in results { all.add_all(result.years) }
  for at, (one, other) in pairs {
    for (sure, doubtful, is_single) in [
      (one, other, first.size == 1),
      (other, one, second.size == 1),
    ] {
      kept = if is_single { all } else { results[at].years }
      if sure.is_surer_than(doubtful) and not kept.has_all(sure.years) { return :apart }
    }
  }

  :narrowed(results)
}

// Whether commas could make sides of these dates, as in "Edo, 1750 or late Edo" and "Edo, 18th
// century, 1750 or Meiji". Those are tried in sides.tests.
fn could_be_sides(row: [List<Drawn>]) -> Bool {
  periods = row.flat_map(dates => dates.filter(date => date.kind == period))
  has_mixed_or =
    row.any(dates => dates is [one, other] and (one.kind == period) != (other.kind == period))
  for at, one in periods {
    if has_mixed_or and periods[..at].any(other => not suit(one, other)) { return true }
  }

  match row.map(dates => dates.map(date => date.kind == period))[..] {
    [.., [first], [second, third]] => first and not second and third
    [.., [first], [second, third], [fourth]] => first != second and third != fourth
    else => false
  }
}

// Returns a phrase, the results that it should give in order, and whether its dates disagree.
fn draw_row(edit rng: Rng, reader: Reader) -> (Text, List<List<Result>>, Bool) {
  near = if rng.chance(0.3) { rng.between(-330, 230) } else { rng.between(1350, 1930) }
  event = pick(edit rng, "made|made|cast")
  var phrase = "", groups = List<List<Result>>(), disagree = false, ends_with_limit = false
  var row = List<List<Drawn>>()
  for _ in 0..rng.between(2, 4) {
    dates = draw_alternatives(edit rng, near)
    row.push(dates)
    text =
      pick(edit rng, "||||||about |probably |possibly ") + dates.map(it => it.text).join(" or ")
    next = List.filled_by(dates.size, at => {
      range = reader.read(text).ranges[at]
      Result { years: years_of(range), members: [Member { drawn: dates[at], range }] }
    })

    is_pair = groups.last() is some(last) and are_a_pair(last, next) and rng.chance(0.9)

    // Without the event between them, two limits could be one date, and an "or" could part sides.
    phrase.add(
      if is_pair and not ends_with_limit and not could_be_sides(row) {
        ", "
      } else if is_pair {
        ", {event} "
      } else {
        "; {event} "
      }
    )
    phrase.add(text)
    ends_with_limit = ["before", "after"].any(it => dates[dates.size - 1].text.starts_with(it))
    fate: Fate = if is_pair { narrow(groups[groups.size - 1], next) } else { :apart }
    if fate is :disagree { disagree = true }
    if fate is :narrowed(results) { groups[groups.size - 1] = results } else { groups.push(next) }
  }

  (phrase, groups, disagree)
}

test "a row of dates gets the model's years and marks, and its label reads back" (seed: u64) {
  reader = Reader.new(Conventions {})
  var rng = random.new(seed)
  for _ in 0..10 {
    (phrase, groups, disagree) = draw_row(edit rng, reader)
    reading = reader.read(phrase)
    found = reading.ranges.chunks_by(range => range.group).map(group => {
      group.map(range => (years_of(range), Int(range.certainty), range.is_approximate))
    })

    expected = groups.map(group => {
      group.map(it => (it.years, it.doubt(), it.members.any(one => one.range.is_approximate)))
    })

    if found != expected or reading.dates_disagree != disagree or not reading.unused.is_empty() {
      panic("'{phrase}' gives '{reading.label}'")
    }

    expect_label_reads_back(reader, phrase)
  }
}

const near_dates = """
  1750|1750-60|1755 ± 20|1750s|1700s|1690s-1700s|18th century|17th-18th century|17th or 18th century
  2nd millennium|1st millennium|1st millennium BC|1st century BC|1st century BC-1st century AD|50 BC
  Edo|late Edo|Edo (1615-1868)|Georgian|Qing|Ming-Qing|Meiji|Edwardian|Qing or Edo|Han|Ming to 1750
  """

test "the label of a pair reads back, however it's written" (house: House, seed: u64) {
  reader = house.reader()
  var rng = random.new(seed)
  for _ in 0..200 {
    var phrase: Text = pick(edit rng, "|||cast |acquired 1950, |1500; ")
    for at in 0..rng.between(2, 5) {
      form = pick(edit rng, "*|*|*|*|*|c. *|probably *|*?|before *|after *|* or later|*, perhaps")
      link = if at == 0 { "*" } else { pick(edit rng, ", *|, *| (*)| (*)|, made *|, cast *|; *") }
      phrase.add(link.replace("*", form.replace("*", pick(edit rng, near_dates))))
    }

    phrase.add(pick(edit rng, "|||, with later mounts|, cast later"))
    expect_label_reads_back(reader, phrase)
  }
}
