// The short date says in figures when the object was made.

import random
import ../datephrase { Reader, Reading }
import ../src/conventions { Conventions, Margins, Period }
import ../src/ranges { Range }
import ./draws { House, pick }
import ./helpers { short, summary, written }
import ./model

test "one range of making gives its years" {
  expect short("Edo period (1615–1868), late 18th century, restored about 1950") == "1767–1799"
  expect short("Ming dynasty, with later mounts") == "1368–1644"
  expect short("Sèvres, 1756") == "1756"
  expect short("June 5, 1889") == "1889"
  expect short("acquired 1950, 18th century") == "1700–1799"
}

test "several steps in the making run from the earliest year to the latest" {
  expect short("begun 1503, completed 1519") == "1503–1519"
  expect short("cast 1925, modeled 1880") == "1880–1925"
  expect short("modeled ca. 1880, cast 1925") == "c. 1875–1925"
  expect short("designed 1925, cast 1925") == "1925"
  expect short("designed 20th century, cast 1925") == "1900–1999"
}

test "alternatives with years between them have no short date" {
  phrase = each(
    "1790 or 1810",
    "1810 or 1790?",
    "1850 or 1852",
    "1850/1860",
    "2 BC or AD 1",
    "1850, 1851 or 1853",
    "before 1800 or 1850",
    "1750 or after 1850",
    "Edo period, 17th or 19th century",
    "17th or 19th century, 1650 or 1850",
    "1790 or 1810, restored 1700-1900",
    "1850 or possibly 1860; oak or elm; restored 1900",
  )
  expect short(phrase) == ""
}

test "alternatives that other words part have no short date either" {
  phrase = each(
    "1850 (Paris) or 1860",
    "1850 (Paris) / 1860",
    "cast 1850 or cast 1860",
    "painted 1850 or printed 1860",
    "Edo period; 1850 (Kyoto) or 1900",
  )
  expect short(phrase) == ""
}

test "a doubtful making whose ranges leave a gap has no short date" {
  expect summary("1850, possibly 1870") == "1850..1850, 1870..1870?? | 1850; possibly 1870"
  expect summary("probably 16th century but possibly 19th century")
    == "1500..1599?, 1800..1899?? | probably 16th century; possibly 19th century"
  expect short(each("1850, possibly 1870", "probably 16th century but possibly 19th century")) == ""
  expect short("possibly 1850 and 1860") == ""
}

test "a doubtful making has a short date if it leaves no gap, or has several steps" {
  expect short("18th century, probably 1750s") == "1700–1799?"
  expect short("begun 1503, possibly completed 1519") == "1503–1519?"
}

test "alternatives that leave no year out have a short date" {
  expect short("17th or 18th century") == "1600–1799"
  expect short("1850/51") == "1850–1851"
  expect short("1 BC or AD 1") == "1 BC to AD 1"
  expect short("1852 or 1850 or 1851") == "1850–1852"
  expect short("c. 1850 or 1860") == "c. 1845–1865"
  expect short("1850 (Paris) or 1851") == "1850–1851?"
  expect short("18th century; 1750 or 1760") == "1700–1799"
  expect short("1750 and 1790 or 1791") == "1750–1791"
  expect short("1750, restored 1850 or 1860") == "1750"
}

test "the steps of a making span their alternatives" {
  expect short("begun 1503 or 1505, completed 1519") == "1503–1519"
  expect short("modeled 1880, cast 1925 (Paris) or 1930") == "1880–1930?"
  expect short("1790 or 1810, printed later") == "1790 or later"
}

test "dates that aren't alternatives span the years between them" {
  expect short("1850 and 1860") == "1850–1860"
  expect short("oak or elm; possibly begun 1503, possibly completed 1519") == "1503–1519?"
  expect short("1850/1860", Conventions { slash: :span }) == "1850–1860"
}

test "a short date has the marks of any range of making" {
  expect short("probably 1750s") == "1750–1759?"
  expect short("ca. 1850?") == "c. 1845–1855?"
  expect short("1200 ± 100") == "c. 1100–1300"
  expect short("begun 1500; possibly carved about 1510; completed 1520") == "c. 1500–1520?"
  expect short("ca. 1850", Conventions { about: Margins { year: 0 } }) == "c. 1850"
}

test "the marks of other events stay out of a short date" {
  expect short("1750, possibly restored about 1900") == "1750"
  expect short("1750, probably acquired about 1900") == "1750"
}

test "an open end stays open in a short date" {
  expect short("after 1850") == "1851 or later"
  expect short("1936, printed later") == "1936 or later"
  expect short("possibly before 1850") == "1849 or earlier?"
  expect short("before 500 BC") == "501 BC or earlier"
  expect short("designed before 1900, cast 1925") == "1925 or earlier"
  expect short("c. 1936, printed later") == "c. 1931 or later"
}

test "a short date has its eras in the house's style" {
  expect short("5th century BC") == "499–400 BC"
  expect short("Han dynasty") == "206 BC to AD 220"
  expect short("Tang dynasty, 8th century") == "AD 700–799"

  house = Conventions { era_style: :bce_ce }
  expect short("5th century BC", house) == "499–400 BCE"
  expect short("Han dynasty", house) == "206 BCE to 220 CE"
  expect short("Tang dynasty, 8th century", house) == "700–799 CE"
}

test "a period with a comma in its name has a short date, and is its own label" {
  var house = Conventions {}
  house.periods.push(Period { name: "New Kingdom, Amarna period", first: -1353, last: -1336 })
  phrase = "probably New Kingdom, Amarna period"
  expect short(phrase, house) == "1353–1336 BC?"
  expect summary(phrase, house) == "-1353..-1336? | {phrase}"
}

test "a reading with no date of making has no short date" {
  expect short(each("acquired 1950", "n.d.", "Sèvres", "", "possibly restored c. 1900")) == ""
}

test "dates that disagree have no short date" {
  expect short(each("Ming dynasty, 18th century", "Ming, 18th century; cast 1925")) == ""
  expect short("Ming dynasty; 18th century") == "1368–1799"
}

test "a making that's open at both ends has no short date" {
  expect short("designed before 1900, cast after 1920") == ""
  expect short("possibly before about 1850, printed later") == ""
}

test "the short date of plain years is just their label" {
  reader = Reader.new(Conventions { era_style: each(:bc_ad, :bce_ce), latest_year: 20_000 })
  years = [-999_999_999, -10_000, -9999, -1000, -999, -1, 1, 99, 999, 1000, 9999, 10_000]
  for at, first in years {
    spans = years[at + 1..].map(last => " to {written(last)}")
    for rest in spans + ["", " or later", " or earlier"] {
      reading = reader.read(written(first) + rest)
      expect reading.ranges.size == 1 and reading.short_date == reading.label
    }
  }
}

// Follows README.md and NOTES.md, and shares no code with the reader.
fn modeled(reading: Reading) -> Text {
  made = reading.ranges.filter(range => range.role == :making)
  (starts, ends) = (made.filter_map(it => it.earliest), made.filter_map(it => it.latest))
  first = if starts.size == made.size { starts.min() } else { none }
  last = if ends.size == made.size { ends.max() } else { none }
  if reading.dates_disagree or has_gap(made, reading.unused.any(it => it.text == "or")) {
    return ""
  }

  figures = match (first, last) {
    (none, none) => return ""
    (some(from), none) => "{with_era([from])} or later"
    (none, some(to)) => "{with_era([to])} or earlier"
    (some(from), some(to)) if from == to => with_era([from])
    (some(from), some(to)) if from < 0 < to => "{number(from)} BC to AD {number(to)}"
    (some(from), some(to)) => with_era([from, to])
  }

  about = if made.any(it => it.is_approximate) { "c. " } else { "" }
  doubt = if made.all(it => it.certainty == :certain) { "" } else { "?" }
  "{about}{figures}{doubt}"
}

// Any gap begins just after a range ends, so only those years are tried.
fn has_gap(made: [Range], has_loose_or: Bool) -> Bool {
  loose = made.filter(it => has_loose_or and it.certainty == :possible)
  if loose.size < made.size and made.any(it => it.event != made[0].event) { return false }
  is_sure = made.all(it => it.certainty == :certain)
  choices = if is_sure { made.map(one => made.filter(it => it.group == one.group)) } else { [made] }
  made.filter_map(it => it.latest).any(end => {
    year = if end == -1 { 1 } else { end + 1 }
    not made.any(it => (it.earliest else year) <= year <= (it.latest else year))
      and choices.any(choice => {
        choice.any(it => (it.latest else year) < year)
          and choice.any(it => (it.earliest else year) > year)
      })
  })
}

fn with_era(years: [Int]) -> Text {
  span = years.map(number).join("–")
  if years[0] < 0 { "{span} BC" } else if years[0] < 1000 { "AD {span}" } else { span }
}

fn number(year: Int) -> Text {
  if year.abs() > 9999 { year.abs().with_commas() } else { "{year.abs()}" }
}

test "drawn dates of several events get the model's short date" (house: House, seed: u64) {
  reader = House { ..house, era_style: :bc_ad }.reader()
  var rng = random.new(seed)
  for _ in 0..100 {
    var phrase = ""
    for _ in 0..=rng.below(3) {
      before = pick(edit rng, "||cast|cast about|probably|restored|acquired|printed later;|Han,")
      phrase.add("{before} {model.draw_alternatives(edit rng, house).1}; ")
    }

    reading = reader.read(phrase)
    expect (phrase, reading.short_date) == (phrase, modeled(reading))
  }
}

test "drawn alternatives that nearly touch get the model's short date" (seed: u64) {
  reader = Reader.new(Conventions {})
  var rng = random.new(seed)
  for _ in 0..200 {
    var phrase = ""
    for at in 0..rng.between(2, 5) {
      if at > 0 {
        phrase.add(pick(edit rng, " or | or | or | (Rome) or |; |; cast |; restored "))
      }

      phrase.add(pick(edit rng, "3 BC|2 BC|1 BC|AD 1|AD 2|AD 3?|AD 4|2 BC to AD 2|AD 3 or later"))
    }

    reading = reader.read(phrase)
    expect (phrase, reading.short_date) == (phrase, modeled(reading))
  }
}
