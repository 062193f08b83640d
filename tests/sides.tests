// Alternatives that each have a period, as in "Ming, 15th century, or Qing, 19th century".

import random { Rng }
import ../datephrase { Reader }
import ../src/conventions { Conventions, Period }
import ../src/ranges { Range }
import ./draws { House, pick }
import ./helpers { expect_label_reads_back, short, summary, unworded }

test "each side of an or narrows alone, and the results are alternatives" {
  phrase = each(
    "Ming dynasty, 15th century, or Qing dynasty, 19th century",
    "Ming dynasty (15th century) or Qing dynasty (19th century)",
    "(Ming, 15th century) or (Qing, 19th century)",
    "Ming, 15th century—or Qing, 19th century",
    "Ming (15th century)—or Qing (19th century)",
    "Ming, 15th century; or Qing, 19th century",
    "Ming (15th century); or Qing (19th century)",
  )
  expect summary(phrase)
    == "1400..1499 / 1800..1899 | Ming dynasty, 15th century or Qing dynasty, 19th century"
  expect short(phrase) == ""
}

test "a side has its period and its finer date in either order" {
  (phrase, years) = each(
    ("15th century, Ming dynasty, or 19th century, Qing dynasty", "1400..1499 / 1800..1899"),
    ("15th century, Ming or Qing, 19th century", "1400..1499 / 1800..1899"),
    ("Ming, 15th century or 19th century (Qing)", "1400..1499 / 1800..1899"),
    ("Edo period, 1650, or Meiji period, 1900", "1650..1650 / 1900..1900"),
    ("Tang, 670s - or 170s BC, Ptolemaic", "670..679 / -179..-170"),
    ("Ming dynasty, 17th century, or Qing dynasty, 17th century", "1600..1644 / 1644..1699"),
  )
  expect summary(phrase).starts_with("{years} | ")
}

test "sides that touch have a short date" {
  expect short("Ming dynasty, 17th century, or Qing dynasty, 17th century") == "1600–1699"
}

test "the last side may be just a period, after a finer date" {
  expect summary(each("Ming dynasty, 15th century, or Qing dynasty", "Ming (15th century) or Qing"))
    == "1400..1499 / 1644..1912 | Ming dynasty, 15th century or Qing dynasty"
}

test "if a side's two dates don't narrow, they're all refused" {
  expect summary("Ming dynasty, 18th century, or Qing dynasty, 19th century")
    == " |  | Ming dynasty + 18th century + or Qing dynasty + 19th century"
  phrase = each(
    "Ming (15th century) or Qing (16th century)",
    "Ming, probably 15th century, or Qing, 19th century",
    "Ming, 15th century, or Qing, 19th-century hilt",
    "blade Ming, 15th century, or Qing",
  )
  expect summary(phrase).starts_with(" |  | ")
}

test "one date is still shared by alternatives that have none of their own" {
  expect summary("Edo period, 17th or 19th century").starts_with("1603..1699 / 1800..1868 | ")
  expect summary("Ming or Qing dynasty, 17th century").starts_with("1600..1644 / 1644..1699 | ")
  expect summary("17th century, Ming or Qing").starts_with("1600..1644 / 1644..1699 | ")
}

// Returns a period, and a finer date that's usually within it.
fn draw_side(edit rng: Rng) -> (Text, Text) {
  periods = Conventions {}.periods
  period = periods[rng.below(periods.size)]
  year = rng.between(period.first - 5, period.last + 5)
  number = max(year.abs(), 1)
  era = if year < 0 { " BC" } else if year < 210 { " AD" } else { "" }
  finer = match rng.below(4) {
    0 => "{number}{era}"
    1 => "{number / 100}{max(number / 10 % 10, 1)}0s{era}"
    2 if year > 1000 => "{number}-{(number + 3) % 100 / 10}{(number + 3) % 10}"
    else => "{number / 100 + 1}th century{era}"
  }

  (
    pick(edit rng, "*|*|*|*|*|late *|probably *").replace("*", period.name),
    pick(edit rng, "*|*|*|*|*|*|c. *|* or later|*?").replace("*", finer),
  )
}

test "sides give just what each would alone, or nothing if one doesn't narrow" (
  house: House,
  seed: u64,
) {
  reader = house.reader()
  var rng = random.new(seed)
  for _ in 0..100 {
    event = pick(edit rng, "||cast ")
    sides = List.filled_by(rng.between(2, 3), _ => {
      (period, finer) = draw_side(edit rng)
      pick(edit rng, "<, >|<, >|>, <|< (>)|> (<)").replace("<", period).replace(">", finer)
    })

    alone = sides.map(side => reader.read(event + side))
    if alone.any(it => not it.unused.is_empty()) { panic("'{sides}' has unused words") }
    expected: List<Range> = if alone.all(it => it.ranges.size == 1) {
      alone.map(it => unworded(it.ranges[0]))
    } else {
      []
    }

    // A semicolon would end the event.
    link = pick(edit rng, if event.is_empty() { ", or | - or |; or " } else { ", or | - or " })
    phrase = event + sides.join(link)
    reading = reader.read(phrase)
    expect (phrase, reading.ranges.map(unworded)) == (phrase, expected)
    expect reading.unused.is_empty() != expected.is_empty()
    expect_label_reads_back(reader, phrase)
  }
}

test "a side may have alternatives of its own" {
  expect summary("Ming, 15th or 16th century, or Qing, 19th century")
    .starts_with("1400..1499 / 1500..1599 / 1800..1899 | ")
  expect summary("15th century, Ming, or 18th or 19th century, Qing")
    .starts_with("1400..1499 / 1700..1799 / 1800..1899 | ")
  expect summary("Ming (15th century) or early or late Qing")
    .starts_with("1400..1499 / 1644..1732 / 1824..1912 | ")
}

test "a slash parts sides too, unless its dates may all narrow" {
  expect summary("Ming, 15th century / Qing, 19th century")
    == summary("Ming, 15th century, or Qing, 19th century")
  expect summary("Qing, 18th century/Victorian").contains(", made 18th century or ")
}

test "a reign is a finer date than its dynasty" {
  var house = Conventions {}
  house.periods.push(Period { name: "Wanli", first: 1573, last: 1620 })
  house.periods.push(Period { name: "Qianlong", first: 1736, last: 1795 })
  house.periods.push(Period { name: "Jiaqing", first: 1796, last: 1820 })
  expect summary(each("Ming, Wanli, or Qing, Qianlong", "Ming (Wanli) or Qing (Qianlong)"), house)
    == "1573..1620 / 1736..1795 | Ming dynasty, Wanli or Qing dynasty, Qianlong"
  expect summary("Ming, Wanli, or Qing, 1750", house).starts_with("1573..1620 / 1750..1750 | ")
  expect summary("Qing, Qianlong or Jiaqing, 18th century", house)
    == "1736..1795 / 1796..1799 | Qing dynasty, Qianlong or Jiaqing, 18th century"
}

test "sides are the making that follows another event's date, if they all end before it" {
  expect summary("acquired 1950, Ming, 15th century, or Qing, 19th century")
    .starts_with("acquired 1950..1950, 1400..1499 / 1800..1899 | ")
  expect not summary("acquired 1850, Ming, 15th century, or Qing, 19th century").contains("made")
}

test "sides may stand beside other dates" {
  expect summary("Tang; cast Ming, 15th century, or Qing, 19th century, with later mounts")
    == "618..907, cast 1400..1499 / 1800..1899, mounted 1400.."
      + " | Tang dynasty, cast Ming dynasty, 15th century or Qing dynasty, 19th century, mounted later"
  expect summary("Ming, 15th century, or Qing, 19th century, with 20th-century stand")
    .starts_with("1400..1499 / 1800..1899, 1900..1999 | ")
  expect summary("Tang; Ming, 18th century, or Qing, restored 1950")
    .starts_with("618..907, restored 1950..1950 | ")
}

test "sides are refused if one has a third date, or one that's no date" {
  phrase = each(
    "Edo, 18th century, 1750s, or Meiji, 1900",
    "Tang, 8th century, Ming, 15th century, or Qing, 19th century",
    "Ming, 15th century, or Qing, 19th century, 1850s",
    "15th century, Ming or 60, Han",
    "1850, Victorian, 60, or Edo",
  )
  expect summary(phrase).starts_with(" |  | ")
}

test "an or parts no sides in brackets of its own, or where a date borrows across it" {
  expect summary("17th century (Ming or Qing), 1640s")
    == "1640..1649 / 1640..1649 | 17th century, Ming dynasty or Qing dynasty, made 1640s"
  expect summary("Edo, 18th or 19th century, late Edo")
    == "1781..1799 / 1800..1868 | Edo period, 18th century or 19th century, made late Edo period"
  expect summary("Hellenistic, 300 or 100 BC, Ptolemaic").starts_with("-300..-300 / -100..-100 | ")
}

test "a label keeps two sides from sharing an era" {
  expect summary("Ming (1500) or 100 BC (Han)")
    == "1500..1500 / -100..-100 | Ming dynasty, 1500, or 100 BC, Han dynasty"
}

const dates = """
  Ming|Qing|Edo|late Edo|Meiji|Han|Ptolemaic|Tudor|Victorian|Ming-Qing|Ming to 1750|early|15th|60
  1450|1650|1750|1850|1650-1850|1750 ± 100|1750s|100 BC|AD 57|17th century|19th century|2nd millennium
  """

test "the label of any row of periods, dates and ors reads back" (house: House, seed: u64) {
  reader = house.reader()
  var rng = random.new(seed)
  for _ in 0..200 {
    var phrase: Text = pick(edit rng, "||||cast |acquired 1950, ")
    for at in 0..rng.between(3, 6) {
      form = pick(edit rng, "*|*|*|*|*|*|*|*|c. *|probably *|before *|after *|* or later")
      links = if at % 2 == 0 {
        " or *| or *|, or *|; or *| - or *|/*|, *|; *"
      } else {
        ", *|, *| (*)|, made *| or *"
      }

      link = if at == 0 { "*" } else { pick(edit rng, links) }
      phrase.add(link.replace("*", form.replace("*", pick(edit rng, dates))))
    }

    expect_label_reads_back(reader, phrase)
  }
}

test "a label names the event wherever its commas would make sides" {
  expect summary("Qing (18th century or Victorian)")
    .ends_with("| Qing dynasty, made 18th century or Victorian period")
  expect summary("before 1880 (after Tudor), made 17th century/Tudor-Qing").ends_with(
    "| before 1880, made after the Tudor period, made 17th century or Tudor period to Qing dynasty"
  )
}

test "sides may have other events before and after them" {
  phrase = "acquired 1950, Ming (15th century) or Qing (19th century), with later mounts"
  expect summary(phrase)
    == "acquired 1950..1950, 1400..1499 / 1800..1899, mounted 1400.. | acquired 1950,"
      + " made Ming dynasty, 15th century or Qing dynasty, 19th century, mounted later"
  expect short(phrase) == ""
}

test "a dot ends the last side" {
  phrase = "Ming (15th century) or Qing (19th century). Restoration: 1950"
  expect summary(phrase)
    == "1400..1499 / 1800..1899, restored 1950..1950"
      + " | Ming dynasty, 15th century or Qing dynasty, 19th century, restored 1950"
  expect short(phrase) == ""
}

test "a part of a period is a finer date than the whole of it" {
  phrase = "Edo period, late Edo, or Meiji, 1900"
  expect summary(phrase)
    == "1781..1868 / 1900..1900 | Edo period, late Edo period or Meiji period, 1900"
  expect short(phrase) == ""
}

test "sides are refused if the label would have to name the event within one" {
  expect summary("after Ming (before 1700) or Qing (19th century)").starts_with(" |  | ")
  expect summary("after Ming (1700) or Qing (19th century)")
    .starts_with("1700..1700 / 1800..1899 | ")
}

test "a period's name that happens to hold the event's word doesn't name the event" {
  readymade = Period { name: "Readymade era", first: 1913, last: 1923 }
  house = Conventions { periods: Conventions {}.periods + [readymade] }
  side = each("Readymade era, 1915", "1915, Readymade era")
  expect summary("{side}, or Qing, 19th century", house).starts_with("1915..1915 / 1800..1899 | ")
}
