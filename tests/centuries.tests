import random
import ../datephrase { Reader }
import ../src/conventions { Conventions }
import ./draws { House, pick }
import ./helpers { is_refused, summary }

test summary {
  "1850s"                   => "1850..1859 | 1850s"
  "the 1850’s"              => "1850..1859 | 1850s"
  "440s BC"                 => "-449..-440 | 440s BC"
  "AD 60s"                  => "60..69 | 60s AD"
  "1800s"                   => "1800..1899 | 1800s"
  "2000s"                   => "2000..2009 | 2000s"
  "1st century"             => "1..99 | 1st century"
  "1st c. B.C."             => "-99..-1 | 1st century BC"
  "5th century BCE"         => "-499..-400 | 5th century BC"
  "11th century"            => "1000..1099 | 11th century"
  "twenty-first century"    => "2000..2099 | 21st century"
  "Twenty third century BC" => "-2299..-2200 | 23rd century BC"
  "3rd millennium BC"       => "-2999..-2000 | 3rd millennium BC"
  "George III, 1780"        => "1780..1780 | 1780 | George III"
}

test "a century has many spellings" {
  phrase = each(
    "18th century",
    "eighteenth century",
    "18th-century",
    "18TH CENT.",
    "18th c.",
    "18thC",
    "18th-c.",
    "C18",
    "C18th",
    "XVIII century",
    "XVIIIth century",
    "18 century",
  )
  expect summary(phrase) == "1700..1799 | 18th century"
}

test "the house says when a century begins" {
  house = Conventions { century_start: :year_01 }
  expect summary("18th century", house) == "1701..1800 | 18th century"
  expect summary("1st century", house) == "1..100 | 1st century"
  expect summary("5th century BC", house) == "-500..-401 | 5th century BC"
  expect summary("1st millennium BC", house) == "-1000..-1 | 1st millennium BC"
  expect summary("1700s", house) == "1700..1799 | 1700s"
}

test "the house says what the 1800s are" {
  expect summary("1800s", Conventions { hundreds: :decade }) == "1800..1809 | 1800s"
}

test "what names no decade or century is refused" {
  expect is_refused(each("18th", "century", "0th century", "25th century", "1855s", "60s", "0s BC"))
}

test "a number borrows its century along with its era" {
  expect summary("5-6th century AD") == "400..599 | 5th to 6th century"
  expect summary("12/13th century CE") == "1100..1199 / 1200..1299 | 12th century or 13th century"
  expect summary("5-4th century BC") == "-499..-300 | 5th to 4th century BC"
  expect summary(each("AD 5-6th century", "5 CE-6th century")) == "5..599 | AD 5 to 6th century"
  expect summary("50-2nd century AD") == "50..199 | AD 50 to 2nd century"
}

test "a number that may count quarters isn't taken for a far-off century" {
  expect is_refused("4th or 1st quarter of the 18th century")
  expect summary("3-4th quarter of the 18th century").starts_with("1750..1799 | ")
  expect summary("4th or 1st quarter of the 5th century").starts_with("300..399 / 400..424 | ")
  expect summary("2nd to first half of the 4th century").starts_with("100..349 | ")
}

const ordinals = "1st 2nd 3rd 4th 5th 6th 7th 8th 9th 10th 11th 12th 13th 14th 15th 16th 17th 18th"

fn ordinal(count: Int) -> Str { ordinals.words().list()[count - 1] }

test "leaving out the words that two dates share changes nothing" (house: House, seed: u64) {
  reader = house.reader()
  var rng = random.new(seed)
  for _ in 0..100 {
    era = pick(edit rng, "|AD|CE|BC")
    is_quarter = rng.chance(0.3)
    unit = if is_quarter { "quarter of the 18th century" } else { "century" }
    low = rng.between(1, if is_quarter { 2 } else { 16 })
    high = low + rng.between(1, 2)
    (one, other) = if era == "BC" and not is_quarter { (high, low) } else { (low, high) }
    rest = "{pick(edit rng, "-| to |/| or | and ")}{ordinal(other)} {unit} {era}"
    in_full = reader.read("{ordinal(one)} {unit} {era}{rest}")
    expect not in_full.ranges.is_empty()
    for phrase in ["{one}{rest}", "{ordinal(one)}{rest}"] {
      reading = reader.read(phrase)
      if reading != in_full { panic("'{phrase}' gives '{reading.label}'") }
    }
  }
}

test "naming a king changes nothing about the century after him" {
  reader = Reader.new(Conventions {})
  century =
    each("XIX c.", "XIXth century", "late XIX century", "XVIII or XIX c.", "XVI, XVII or XIX c.")
  phrase = "{each("Louis XV", "Napoleon III", "George I")}{each(", ", " ", "; ", ": ")}{century}"
  reading = reader.read(phrase)
  expect reading.ranges == reader.read(century).ranges
}
