// Alternatives that each have a period, as in "Ming, 15th century, or Qing, 19th century".

import random { Rng }
import ../datephrase { Reader }
import ../src/conventions { Conventions }
import ../src/ranges { Range }
import ./helpers { expect_label_reads_back, summary }
import ./model { House, pick }

fn short(phrase: Str) -> Text { Reader.new(Conventions {}).read(phrase).short_date }

test "each side of an or narrows alone, and the results are alternatives" {
  phrase = each(
    "Ming dynasty, 15th century, or Qing dynasty, 19th century",
    "Ming dynasty (15th century) or Qing dynasty (19th century)",
    "(Ming, 15th century) or (Qing, 19th century)",
    "Ming, 15th century—or Qing, 19th century",
  )
  expect summary(phrase)
    == "1400..1499 / 1800..1899 | Ming dynasty, 15th century or Qing dynasty, 19th century"
  expect short(phrase) == ""
}

test "a side has its period and its finer date in either order" {
  (phrase, years) = each(
    ("15th century, Ming dynasty, or 19th century, Qing dynasty", "1400..1499 / 1800..1899"),
    ("15th century, Ming or Qing, 19th century", "1400..1499 / 1800..1899"),
    ("Ming, 15th century or 19th century (Qing)", "1400..1499 / 1800..1899"),
    ("Edo period, 1650, or Meiji period, 1900", "1650..1650 / 1900..1900"),
    ("Ming dynasty, 17th century, or Qing dynasty, 17th century", "1600..1644 / 1644..1699"),
  )
  expect summary(phrase).starts_with("{years} | ")
}

test "sides that touch have a short date" {
  expect short("Ming dynasty, 17th century, or Qing dynasty, 17th century") == "1600–1699"
}

test "the last side may be just a period, after a finer date" {
  expect summary(each("Ming dynasty, 15th century, or Qing dynasty", "Ming (15th century) or Qing"))
    == "1400..1499 / 1644..1912 | Ming dynasty, 15th century or Qing dynasty"
}

test "if a side's two dates don't narrow, they're all refused" {
  expect summary("Ming dynasty, 18th century, or Qing dynasty, 19th century")
    == " |  | Ming dynasty + 18th century + or Qing dynasty + 19th century"
  phrase = each(
    "Ming (15th century) or Qing (16th century)",
    "Ming, probably 15th century, or Qing, 19th century",
    "Ming, 15th century, or Qing, 19th-century hilt",
    "blade Ming, 15th century, or Qing",
  )
  expect summary(phrase).starts_with(" |  | ")
}

test "one date is still shared by alternatives that have none of their own" {
  expect summary("Edo period, 17th or 19th century").starts_with("1603..1699 / 1800..1868 | ")
  expect summary("Ming or Qing dynasty, 17th century").starts_with("1600..1644 / 1644..1699 | ")
  expect summary("17th century, Ming or Qing").starts_with("1600..1644 / 1644..1699 | ")
}

// Returns a period, and a finer date that's usually within it.
fn draw_side(edit rng: Rng) -> (Text, Text) {
  periods = Conventions {}.periods
  period = periods[rng.below(periods.size)]
  year = rng.between(period.first - 5, period.last + 5)
  number = max(year.abs(), 1)
  era = if year < 0 { " BC" } else if year < 100 { " AD" } else { "" }
  finer = match rng.below(4) {
    0 => "{number}{era}"
    1 => "{number / 100}{max(number / 10 % 10, 1)}0s{era}"
    2 if year > 1000 => "{number}-{(number + 3) % 100 / 10}{(number + 3) % 10}"
    else => "{number / 100 + 1}th century{era}"
  }

  (
    pick(edit rng, "*|*|*|*|*|late *|probably *").replace("*", period.name),
    pick(edit rng, "*|*|*|*|*|*|c. *|* or later|*?").replace("*", finer),
  )
}

fn unworded(range: Range) -> Range { Range { ..range, wording: "" } }

test "sides give just what each would alone, or nothing if one doesn't narrow" (
  house: House,
  seed: u64,
) {
  reader = house.reader()
  var rng = random.new(seed)
  for _ in 0..100 {
    event = pick(edit rng, "||cast ")
    sides = List.filled_by(rng.between(2, 3), _ => {
      (period, finer) = draw_side(edit rng)
      pick(edit rng, "<, >|<, >|>, <|< (>)|> (<)").replace("<", period).replace(">", finer)
    })

    alone = sides.map(side => reader.read(event + side))
    if alone.any(it => not it.unused.is_empty()) { panic("'{sides}' has unused words") }
    expected: List<Range> = if alone.all(it => it.ranges.size == 1) {
      alone.map(it => unworded(it.ranges[0]))
    } else {
      []
    }

    phrase = event + sides.join(", or ")
    reading = reader.read(phrase)
    expect (phrase, reading.ranges.map(unworded)) == (phrase, expected)
    expect reading.unused.is_empty() != expected.is_empty()
    expect_label_reads_back(reader, phrase)
  }
}
