import random
import ../datephrase { Reader }
import ../src/conventions { Conventions }
import ./draws { House, pick }
import ./helpers { is_refused, summary }

test "a date that isn't the object's is refused" {
  expect is_refused(
    each(
      "not 1850",
      "probably not 18th century",
      "18th-century style",
      "Victorian-style",
      "Tudor revival",
      "neo-Tudor",
      "manner of the 1850s",
      "inv. no. 1234",
      "500 years old",
      "120 cm",
    )
  )
}

test "a date that could mean very different years is refused" {
  expect is_refused(
    each(
      "AH 1250",
      "1250 A.H.",
      "2000 BP",
      "turn of the 19th century",
      "-500",
      "?-1850",
      "185-",
      "185?",
      "1850 to Showa",
      "Jomon to AD 300",
    )
  )
}

test summary {
  "1250 (AH)"                 => " |  | 1250 + AH"
  "1834 (AH 1250)"            => "1834..1834 | 1834 | AH 1250"
  "1850, not 1860"            => "1850..1850 | 1850 | not 1860"
  "Tudor style, 1920"         => "1920..1920 | 1920 | Tudor style"
  "Vase - 1850"               => "1850..1850 | 1850 | Vase"
  "1850 - gift to the museum" => "1850..1850 | 1850 | - gift to the museum"
  "Vase - (1850)"             => "1850..1850 | 1850 | Vase -"
  "Victorian-era"             => "1837..1901 | Victorian period"
  "500 (BC)"                  => "-500..-500 | 500 BC"
  "150-185?"                  => "150..185?? | possibly AD 150–185"
  "AD 185?"                   => "185..185?? | possibly AD 185"
}

test "a date whose alternative can't be read is only possible" {
  expect summary("1930 or Showa") == "1930..1930?? | possibly 1930 | or Showa"
  expect summary("Showa/1930") == "1930..1930?? | possibly 1930 | Showa/"
  expect summary("1850 in Paris or 1860")
    == "1850..1850??, 1860..1860?? | possibly 1850; possibly 1860 | Paris or"
  expect summary("1850 or, I think, 1860")
    == "1850..1850??, 1860..1860?? | possibly 1850; possibly 1860 | or + I think"
}

test "a choice in another clause casts no doubt" {
  expect summary(each("England or France, 1850", "1850, England or France"))
    == "1850..1850 | 1850 | England or France"
}

test "what a phrase denies isn't stated" {
  phrase = each("1750, no later additions", "1750, not altered later", "1750 without later mounts")
  expect summary(phrase).starts_with("1750..1750 | 1750 | ")
  expect is_refused(
    each("not before 1850 or after 1860", "no later than 1860 or earlier than 1850")
  )
}

test "an event that's denied gets no range" {
  reader = Reader.new(Conventions {})
  event = each("later additions", "later altered", "altered later", "altered 1850", "1850 repairs")
  denial = "{each(",", ";", " -", " but")} {each("not", "no", "never")}"
  phrase = "1750{denial} {event}{each("", ", oak")}"
  reading = reader.read(phrase)
  expect reading.label == "1750"
}

test "a limit that's denied doesn't become a claim" {
  reader = Reader.new(Conventions {})
  (lower, upper) = (each("before 1850", "earlier than 1850"), each("after 1860", "later than 1860"))
  phrase = each("not {lower} or {upper}", "not {upper} or {lower}", "not {lower} and not {upper}")
  reading = reader.read(phrase)
  expect reading.ranges.all(range => (range.earliest, range.latest) == (1850, 1860))
}

test "a year whose last digit is unknown isn't read as a shorter one" {
  expect summary(each("185[?]", "185[0]", "185x", "185(?)")).starts_with(" |  | ")
  expect summary("185 (?)") == "185..185?? | possibly AD 185"
  expect summary(each("185[BC]", "185(BC)")) == "-185..-185 | 185 BC"
}

test "no way of blanking a year's last digit moves it back to antiquity" {
  reader = Reader.new(Conventions {})
  blank = each("-", "?", "-?", "_", "u", "x", "X", "[?]", "[-]", "[0]", "[0?]", "(?)", "*", "…")
  phrase =
    each("*", "[*]", "c. *", "*, Paris", "printed *").replace("*", "{each(100, 185, 201)}{blank}")
  reading = reader.read(phrase)
  expect reading.ranges.is_empty()
}

test "a size isn't a date, and takes none with it" {
  size = each("120 cm", "120-130 cm", "120 x 80 cm", "120 × 180 cm", "120 in.")
  expect summary("1750, {size}") == "1750..1750 | 1750 | {size}"
  expect summary("120, 130 cm").starts_with(" |  | ")
}

test "giving a size changes nothing about the object's date" (house: House, seed: u64) {
  reader = house.reader()
  var rng = random.new(seed)
  for _ in 0..100 {
    date = pick(edit rng, "1750|c. 1750|1750-60|1750 or 1760|1750s|18th century|Ming|500 BC|AD 850")
    sides = List.filled_by(rng.between(1, 3), _ => "{rng.between(1, 999)}")
    size = "{sides.join(pick(edit rng, " x |x| × "))} {pick(edit rng, "cm|mm|in.")}"
    phrase = date + pick(edit rng, ", *|; *| (*)|, oak *").replace("*", size)
    reading = reader.read(phrase)
    if reading.ranges != reader.read(date).ranges { panic("'{phrase}' gives '{reading.label}'") }
  }
}
