import random
import ../datephrase { Reader }
import ../src/conventions { Conventions }
import ./draws { House, pick }
import ./helpers { is_refused, summary }
import ./model

test "a span has many spellings" {
  phrase = each(
    "1850-1860",
    "1850 – 1860",
    "1850--60",
    "1850 to 60",
    "from 1850 to 1860",
    "between 1850 and 1860",
    "between 1850-60",
  )
  expect summary(phrase) == "1850..1860 | 1850–1860"
}

test summary {
  "1850-5"                       => "1850..1855 | 1850–1855"
  "1898-02"                      => "1898..1902 | 1898–1902"
  "1850s-60s"                    => "1850..1869 | 1850s to 1860s"
  "1890s-1900s"                  => "1890..1909 | 1890s to 1900s"
  "1700s-1800s"                  => "1700..1899 | 1700s to 1800s"
  "AD 50-70"                     => "50..70 | AD 50–70"
  "50-70 CE"                     => "50..70 | AD 50–70"
  "500-400 BC"                   => "-500..-400 | 500–400 BC"
  "332-30 BC"                    => "-332..-30 | 332–30 BC"
  "1 BC-AD 1"                    => "-1..1 | 1 BC to AD 1"
  "100 BC - 1200 AD"             => "-100..1200 | 100 BC to AD 1200"
  "5th-4th century BC"           => "-499..-300 | 5th to 4th century BC"
  "1st c. BC - 1st c. AD"        => "-99..99 | 1st century BC to 1st century AD"
  "17-18th century"              => "1600..1799 | 17th to 18th century"
  "late 18th-early 19th century" => "1767..1832 | late 18th to early 19th century"
  "mid-to-late 18th century"     => "1733..1799 | mid-18th to late 18th century"
  "early-mid 1850s"              => "1850..1856 | early 1850s to mid-1850s"
  "1770 to late 18th century"    => "1770..1799 | 1770 to late 18th century"
  "March-June 1850"              => "1850..1850 | March 1850 to June 1850"
}

test "an ordinal can borrow a quarter" {
  expect summary("1st-2nd quarter of the 5th century")
    == "400..449 | first quarter of the 5th century to second quarter of the 5th century"
}

test "no half of a bad span is read" {
  expect is_refused(
    each(
      "1860-1850",
      "1850-45",
      "400-500 BC",
      "0-100",
      "1850-9999",
      "1850-60-70",
      "1850-03-12",
      "300 BC-200",
      "late to early 18th century",
      "between 1850",
    )
  )
}

test "a slash between a span of years and a single year is refused" {
  expect is_refused(
    each(
      "1850/52-1860/62",
      "480/470-450 BC",
      "1850-60/62",
      "50 BC-AD 50/52",
      "between 1850 and 1860/62",
    )
  )
}

test "other dates beside a slash are still alternatives" {
  expect summary("1850-55/1860-65").starts_with("1850..1855 / 1860..1865 | ")
  expect summary("1850/52 or 1860-65").starts_with("1850..1850 / 1852..1852 / 1860..1865 | ")
  expect summary("1850-55/1870s").starts_with("1850..1855 / 1870..1879 | ")
  expect summary("1850-55/after 1860").starts_with("1850..1855 / 1861.. | ")
  expect summary("March-April/May 1850").starts_with("1850..1850 / 1850..1850 | ")
}

test "years and spans with slashes between them are read only if they're all alike" (seed: u64) {
  reader = Reader.new(Conventions {})
  var rng = random.new(seed)
  for _ in 0..100 {
    (start, step, era) = if rng.chance(0.5) { (1800, 10, "") } else { (500, -10, " BC") }
    are_spans = List.filled_by(rng.between(2, 4), _ => rng.chance(0.5))
    var parts = List<Text>()
    for at, is_span in are_spans {
      year = start + 2 * at * step
      end = if era.is_empty() and rng.chance(0.5) { (year + step) % 100 } else { year + step }
      parts.push(if is_span { "{year}{pick(edit rng, "-|–| to ")}{end}" } else { "{year}" })
    }

    phrase = "{pick(edit rng, "||c. |probably |cast ")}{parts.join(pick(edit rng, "/| / "))}{era}"
    reading = reader.read(phrase)
    is_right = if are_spans.all(is_span => is_span == are_spans[0]) {
      reading.ranges.size == parts.size and reading.unused.is_empty()
    } else {
      reading.ranges.is_empty() and reading.unused.map(it => it.text) == [phrase]
    }

    if not is_right { panic("'{phrase}' gives '{reading.label}'") }
  }
}

test "a span can't run backward within its year" {
  expect is_refused(
    each(
      "November-February 1890",
      "November 1890 to February 1890",
      "20 March-10 March 1890",
      "late Nov.-early Feb. 1890 or later",
      "after November 1890 and before February 1890",
    )
  )
}

test "months in two years, and seasons, may come in any order" {
  expect summary("November 1889-February 1890") == "1889..1890 | November 1889 to February 1890"
  expect summary("winter-spring 1890") == "1890..1890 | winter 1890 to spring 1890"
  expect summary("November or February 1890").starts_with("1890..1890 / 1890..1890 | ")
}

const months = "Jan. February March April May June July Aug. Sept. October November Dec."

test "a span of months or days is read just if it runs forward" (seed: u64) {
  reader = Reader.new(Conventions {})
  names = months.words().list()
  var rng = random.new(seed)
  for _ in 0..200 {
    first = rng.below(12)
    last = if rng.chance(0.5) { first } else { rng.below(12) }
    (first_day, last_day) = (rng.below(5) * 7, rng.below(5) * 7)  // Day 0 isn't written.
    start = if first_day == 0 { "{names[first]}" } else { "{first_day} {names[first]}" }
    end = if last_day == 0 { "{names[last]}" } else { "{last_day} {names[last]}" }
    forms = """
      <-> #|< # to > #|between < and > #|c. <-> #|since <-> #|< # until > #
      after < # and before > #|before > # and after < #
      """
    year = pick(edit rng, "1890|44 BC")
    phrase = pick(edit rng, forms).replace("<", start).replace(">", end).replace("#", year)
    is_backward = first > last or (first == last and first_day > last_day > 0)
    reading = reader.read(phrase)
    if reading.ranges.is_empty() != is_backward { panic("'{phrase}' gives '{reading.label}'") }
  }
}

test "a tilde between two dates is a dash" {
  expect summary(each("1850~1860", "1850 ~ 1860", "1850～1860", "1850~60"))
    == "1850..1860 | 1850–1860"
  expect summary("late Ming (1368~1644)") == summary("late Ming")
  expect is_refused("not 1850~1860")
}

test "any other tilde means about" {
  expect summary(each("1750, ~1850", "1750 ~1850", "1750~ 1850", "1750, ~ 1850"))
    == "1750..1750, ~1845..1855 | 1750; about 1850"
  expect summary("1750 ~ 30 cm") == "1750..1750 | 1750 | ~ 30 cm"
  expect summary("no. 1234 ~ 1850") == "~1845..1855 | about 1850 | no. 1234"
  expect summary("vol. 2 ~ 18th century").starts_with("~1675..1824 | ")
  expect summary("1200 ± ~ 100") == "~1100..1300 | about 1200 ± 100"
  before =
    each("", "cast", "AD", "c.", "?", "vase", "Louis XV", "plate 12", "K1750", "March", "2nd")
  expect summary("{before} ~ 1850").starts_with(if before == "cast" { "cast ~" } else { "~1845" })
}

const spans = """
  1850*60|1850?*1860|1850 (?)*c. 1860|1850s*60s|50*150 AD|70*50 BC|500 B.C.*A.D. 50|1850*before 1860
  17*18th century|17th*18th c.|17th c.*18th c.|XVII*XVIII c.|late XVII*early XVIII c.|C17*C18
  1st*2nd quarter of the 5th century|early*mid 1850s|March*June 1850|Edo period*the Meiji period
  [1850]*[1860]|1850/52*1860/62|1850*55 or 60*65|1860*1850|1850*60*70|1850*1860 style
  """

test "the spaces around a tilde between dates say what it means" (house: House, seed: u64) {
  reader = house.reader()
  var rng = random.new(seed)
  for _ in 0..100 {
    (one, other) = (model.draw_date(edit rng, house), model.draw_date(edit rng, house))
    is_plain = [one, other].all(date => date.form == :stretch and date.edges.0 == :year)
    span = if is_plain { "{one.text}*{other.text}" } else { pick(edit rng, spans) }
    (left, right) = (pick(edit rng, "| |\u{3000}"), pick(edit rng, "| |\u{a0}"))
    meaning = if left.is_empty() == right.is_empty() { "-" } else { "≈" }
    form = pick(edit rng, "*|*|c. *|1750, restored *|Paris, *?").replace("*", span)
    phrase = form.replace("*", "{left}{pick(edit rng, "~|～")}{right}")
    reading = reader.read(phrase)
    expected = reader.read(form.replace("*", "{left}{meaning}{right}"))
    if (reading.ranges, reading.unused.size) != (expected.ranges, expected.unused.size) {
      panic("'{phrase}' gives '{reading.label}'")
    }
  }
}
