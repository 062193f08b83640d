import random
import ../datephrase { Reader }
import ../src/conventions { Conventions, Margins, Synonym }
import ./draws { House, Year, choices, jumbles_around, pick }
import ./helpers { is_refused, summary, walk }
import ./model

test "a stated margin has many spellings" {
  phrase = each(
    "AD 1200 ± 100",
    "AD 1200 (± 100)",
    "1200+/-100 years",
    "c. 1200 ± 100",
    "1200 ca. ± 100",
    "1200 ± about 100",
    "1200 ± (100 yrs.)",
    "1200 (± 100) years",
    "1200 ± (100) years",
    "1200 [± 100]",
    "1200 plus or minus 100",
    "1200, give or take 100 years",
    "1200 -/+ 100",
    "1200 (+/- 100 years) AD",
  )
  expect summary(phrase) == "~1100..1300 | about 1200 ± 100"
}

test "the era may stand on either side of the margin" {
  phrase = each(
    "2500 ± 150 BC",
    "2500 BC ± 150",
    "BC 2500 ± 150",
    "2500 ± 150 years BC",
    "2500 (± 150) BC",
    "2500 (± 150 BC)",
    "2500 (BC) (± 150)",
  )
  expect summary(phrase) == "~-2650..-2350 | about 2500 BC ± 150"
}

test summary {
  "AD 50 ± 100"          => "~-51..150 | about AD 50 ± 100"
  "1850 ± 2"             => "~1848..1852 | about 1850 ± 2"
  "1850 ± 1 year"        => "~1849..1851 | about 1850 ± 1"
  "1850 ± 0"             => "~1850..1850 | about 1850 ± 0"
  "150±20"               => "~130..170 | about AD 150 ± 20"
  "90,000 ± 12000 BC"    => "~-102000..-78000 | about 90,000 BC ± 12,000"
  "March 1850 ± 2"       => "~1848..1852 | about March 1850 ± 2"
  "1200 (± 100, Oxford)" => "~1100..1300 | about 1200 ± 100 | Oxford"
}

test "the stated margin takes the place of the house's" {
  house = Conventions { about: Margins { year: 50 }, era_style: :bce_ce }
  expect summary("about AD 900 ± 30", house) == "~870..930 | about 900 CE ± 30"
}

test "doubt, events and alternatives work as for any approximate year" {
  expect summary("probably AD 900 ± 30 or AD 1400 ± 60, restored 1950")
    == "~870..930? / ~1340..1460?, restored 1950..1950"
      + " | probably about AD 900 ± 30 or probably about 1400 ± 60, restored 1950"
  expect summary(each("1200 ± 100?", "1200? ± 100", "1200 (?) ± 100", "1200 (± 100?)"))
    == "~1100..1300?? | possibly about 1200 ± 100"
  expect summary("(restored 1900 (± 10)) 1750")
    == "restored ~1890..1910, 1750..1750 | restored about 1900 ± 10, made 1750"
}

test "a margin belongs to its own year alone" {
  expect summary("1400 or 1200 ± 100") == "1400..1400 / ~1100..1300 | 1400 or about 1200 ± 100"
  expect summary("1200 (± 100) or 1400")
    == "~1100..1300 / ~1395..1405 | about 1200 ± 100 or about 1400"
  expect summary("March or June 1850 ± 20")
    == "~1830..1870 / ~1830..1870 | about March 1850 ± 20 or about June 1850 ± 20"
}

test "a margin on anything but a single year is refused, margin and all" {
  expect is_refused(
    each(
      "18th century ± 20",
      "1850-60 ± 10",
      "1200 ± 100 to 1400",
      "after 1200 ± 100",
      "1200 ± 100 or later",
      "1200 or later ± 100",
      "1850s ± 100",
      "2nd millennium ± 200 BC",
      "Ming ± 100",
      "4500 ± 120 BP",
      "1500 ± 120 years BP",
    )
  )
}

test "a margin that isn't one whole number of years is refused with its date" {
  expect is_refused(
    each("1200 ± 12.5", "1200 ± 10%", "1200 ± 2 centuries", "1200 ± 2 decades", "1200 ± 100 ± 200")
  )
}

test "a margin is never a year, even where its date ended without it" {
  phrase = each(
    "4500 BP ± 120",
    "1500 BP (± 120)",
    "1500 (± 120 BP)",
    "1500 years ago ± 120",
    "1500 ± 120 years old",
    "1500 ± 120 years before present",
    "1200 (or later) ± 100",
    "(AD 1200) ± 100",
    "1200 - ± 100",
  )
  expect summary(phrase).starts_with(" |  | ")
}

test "after a comma, a margin is told from the next date" {
  expect summary(each("AD 1200, ± 100", "1200, ± 100 years")) == "~1100..1300 | about 1200 ± 100"
  expect summary("AD 800, ± 850") == "800..800, ~845..855 | AD 800; about AD 850"
  expect summary("Tang, ± 750") == "~745..755 | Tang dynasty, about AD 750"
  expect summary("1850, ± 30 cm") == "1850..1850 | 1850 | ± 30 cm"
}

test "with no number after it, or no date just before it, the sign means about" {
  expect summary(each("± 1850", "1850±", "1850 (±)", "+/- 1850")) == "~1845..1855 | about 1850"
  expect summary(each("1750, ± 1850", "1750; ± 1850", "1750 and ± 1850"))
    == "1750..1750, ~1845..1855 | 1750; about 1850"
  expect summary("1750 altered ± 1850")
    == "1750..1750, altered ~1845..1855 | 1750, altered about 1850"
  expect summary("1750 - ± 1850") == "~1750..1855 | 1750 to about 1850"
  expect summary("Louis XV ± 1750") == "~1745..1755 | about 1750 | Louis XV"
  expect summary("Tudor revival ± 1920") == "~1915..1925 | about 1920 | Tudor revival"
  expect summary(each("spring (± 1850)", "spring ± 1850")) == "~1845..1855 | about 1850 | spring"
  expect is_refused("± 185?")
}

test "a margin that other words part from its date is refused with it" {
  phrase = each(
    "2500 cal BC ± 150",
    "2500 BC cal ± 150",
    "2500calBC ± 150",
    "40,000 cal BC ± 1500",
    "4500 radiocarbon years BP ± 120",
    "5th century cal BC ± 150",
    "1200 (TL) ± 100",
    "1200 (TL) ± 50",
    "1200 (TL) ± 100 - 150",
    "1200 (TL ± 1500)",
    "AD 50 (TL, Oxford) ± 100",
    "1200 (Oxford, 1987) ± 100",
    "1200 (OxA-1234) ± 100",
    "1200, sample 3 ± 100",
    "1200, TL, ± 100",
    "1200; ± 100",
    "1200, ± 100 Oxford",
    "1200, ± 2 centuries",
    "1200 probably ± 100",
    "1200, probably ± 100",
    "1200 March - ± 100",
    "1100 or 1200 (TL) ± 100",
    "Han (TL) ± 200",
    "18th century, ± 20",
  )
  expect summary(phrase).starts_with(" |  | ")
}

test "a margin that other words part from its sign is refused with its date" {
  phrase = each(
    "1200 ± max. 100",
    "1200 ± (TL) 100",
    "1200 ± (100, TL)",
    "1200 ± probably 100",
    "1200 (TL) ± at most 100",
    "1200 ± a century",
    "1200 ± one hundred years",
  )
  expect summary(phrase).starts_with(" |  | ")
  expect summary("1850± Paris") == "~1845..1855 | about 1850 | Paris"
  expect summary("± probably 1850") == "~1845..1855? | probably about 1850"
}

test "a margin that's different each way is refused with its date" {
  expect summary(each("1200 +100/-150", "1200 (+100, -150)", "1200 +100 -150 BC"))
    .starts_with(" |  | ")
}

test "a house can say that a word changes nothing" {
  house = Conventions { synonyms: [Synonym { word: "cal", means: "the" }] }
  expect summary("2500 cal BC ± 150", house) == "~-2650..-2350 | about 2500 BC ± 150"
}

test "a year isn't read as AD if other words part it from its BC" {
  expect is_refused(each("1500 cal BC", "1500 ± 100 cal BC"))
}

test "a parted margin leaves the other dates alone" {
  expect summary("1200 (TL) ± 100, restored 1950").starts_with("restored 1950..1950 | ")
  expect summary("1750; 2500 cal BC ± 150").starts_with("1750..1750 | ")
  expect summary("1850 oak ± 30 cm").starts_with("1850..1850 | ")
  expect summary("40,000 BC, ± 1500") == "~-41500..-38500 | about 40,000 BC ± 1500"
}

test "the sign still means about where its number is likelier to be a year" {
  expect summary("Ming vase ± 1500").contains("| Ming dynasty; about 1500 |")
  expect summary("Tang, China, ± 750").contains("| Tang dynasty; about AD 750 |")
  expect summary("1750, restored in Paris ± 1850").contains("| 1750, restored about 1850 |")
  expect summary("acquired 1950, made ± 900").ends_with("| acquired 1950, made about AD 900")
  expect summary("acquired 1950; Greek, ± 500 BC").contains("| acquired 1950, made about 500 BC |")
  expect summary("1880 in the style of ± 750").starts_with("1880..1880 | 1880 | ")
}

// None of these may complete another date, as "3 BC ± 777" and the span "1234 - BC ± 777" would.
const asides = """
  TL|cal|(TL)|(|)|,|,|;|TL -|- TL|?|probably|c.|BC|AD|BP|years|not|with|later|early|March|undated|K12
  sample 3 oak|no. 345|(Oxford, 1987)|(OxA-1987)|(restored 1950)|painted pottery|TL or OSL|style oak
  """

test "no words between a year and its margin make that a year, or narrow the date" (
  house: House,
  seed: u64,
) {
  reader = house.reader()
  var rng = random.new(seed)
  for _ in 0..300 {
    var phrase = pick(edit rng, "1234|AD 1234|1234 BC|c. 1234")
    for _ in 0..=rng.below(4) { phrase.add(" {pick(edit rng, asides)}") }
    phrase.add(pick(edit rng, " ± | (+/-| plus or minus "))
    for _ in 0..rng.below(3) { phrase.add(pick(edit rng, "||max. |(TL) |probably |? ")) }
    phrase.add(pick(edit rng, "777|777 years|777)|777 Oxford"))
    for range in reader.read(phrase).ranges {
      if not range.wording.contains("1234") and not range.wording.contains("777") { continue }
      year = if range.wording.contains("1234 BC") { -1234 } else { 1234 }
      if not range.is_approximate or model.ends_of(range) != (year - 777, year + 777) {
        panic("'{phrase}' gives {range.wording}")
      }
    }
  }
}

test "a margin in words is refused with its date" {
  expect is_refused(each("1200 ± fifty", "1200 give or take a decade", "1200 ± a few decades"))
}

test "no amount in words gives a date the house's margin" {
  reader = Reader.new(Conventions {})
  amount = each(
    choices(
      "ten|fifteen|Twenty-five|eighty|a hundred|two thousand|a dozen|a generation|a decade|decades"
    )
  )
  sign = each(" ± ", " give or take ", " (± ", ", +/- ", " ± about ", " ± at most ")
  phrase = "{each("1200", "c. 1200", "1200 BC", "1200 (TL)")}{sign}{amount}"
  reading = reader.read(phrase)
  expect reading.ranges.is_empty()
}

test "a plus and a minus need no slash between them" {
  phrase = each("AD 1200 +- 100", "1200+-100", "1200 (-+ 100)", "1200 + or - 100 years")
  expect summary(phrase) == "~1100..1300 | about 1200 ± 100"
  expect summary("1200 + - 100") == summary(phrase)
  expect summary("2500 +- 150 BC") == "~-2650..-2350 | about 2500 BC ± 150"
  expect summary("+- 1850") == "~1845..1855 | about 1850"
  expect is_refused("1850-60 +- 10")
}

test "a plus and a minus that aren't one sign keep their own meanings" {
  expect summary("1850+") == "1850.. | 1850 or later"
  expect summary("1850+ - restored 1900").ends_with("| 1850 or later, restored 1900")
  expect summary(each("1750 - +/- 1850", "1750-+/-1850", "1750--+/-1850"))
    == "~1750..1855 | 1750 to about 1850"
}

type EraPlace = before_year | after_year | after_margin

// A year with a margin, and the way that a curator wrote it.
data Measured {
  year: Year,
  margin: u16,
  has_ascii_sign: Bool,
  era_place: EraPlace,
  has_about: Bool,
  has_brackets: Bool,
  says_years: Bool,
}

fn Measured.text(self) -> Text {
  (number, era) = (@year.abs(), if @year < 0 { "BC" } else { "AD" })
  var margin = "{if @has_ascii_sign { "+/-" } else { "± " }}{@margin}"
  if @says_years { margin.add(" years") }
  if @has_brackets { margin = "({margin})" }
  about = if @has_about { "c. " } else { "" }
  match @era_place {
    :before_year => "{about}{era} {number} {margin}"
    :after_year => "{about}{number} {era} {margin}"
    :after_margin => "{about}{number} {margin} {era}"
  }
}

test "each year with a margin is one range of just that reach" (house: House, all: List<Measured>) {
  reader = house.reader()
  reading = reader.read(all.map(it => it.text()).join(" or "))
  expect reading.ranges.size == all.size and reading.unused.is_empty()
  for at, measured in all {
    range = reading.ranges[at]
    expect range.is_approximate and range.group == 0
    expect range.earliest == walk(measured.year, -Int(measured.margin))
    expect range.latest == walk(measured.year, measured.margin)
  }

  expect reader.read(reading.label) == reading
}

test "no words around a margin make it a year, or narrow its date" (house: House, seed: u64) {
  reader = house.reader()
  middle = each("AD 1234 ± 777", "AD 1234 (± 777 years)", "AD 1234 - ± 777 years")
  for phrase in jumbles_around(middle, seed) {
    for range in reader.read(phrase).ranges {
      if not range.wording.contains("1234") and not range.wording.contains("777") { continue }
      year = if range.wording.contains("1234 BC") { -1234 } else { 1234 }
      expect (phrase, range.is_approximate, range.earliest, range.latest)
        == (phrase, true, year - 777, year + 777)
    }
  }
}

const signed = """
  1234 ± 77|1234±77|1234 (± 77)|1234, ± 77|1234-±77|1234 - ± 777|1234±,|c. ± 1234|123±7|1234±. Made
  """

test "a margin reads the same however its sign is spelled" (house: House, seed: u64) {
  reader = house.reader()
  var rng = random.new(seed)
  for jumble in jumbles_around("*", seed) {
    phrase = jumble.replace("*", pick(edit rng, signed))
    respelled = phrase.replace("±", pick(edit rng, "+/-|-/+|+-|-+|+−|+ or -|∓"))
    (reading, expected) = (reader.read(respelled), reader.read(phrase))
    if (reading.ranges, reading.unused.size) != (expected.ranges, expected.unused.size) {
      panic("'{respelled}' gives '{reading.label}'")
    }
  }
}
