import ../datephrase { Reader }
import ../src/conventions { Conventions }
import ../src/unused { Unused }
import ./helpers { is_refused, summary }

test summary {
  "1850"          => "1850..1850 | 1850"
  "dated [1850]." => "1850..1850 | 1850"
  "850"           => "850..850 | AD 850"
  "79 A.D."       => "79..79 | AD 79"
  "AD 1"          => "1..1 | AD 1"
  "1 BCE"         => "-1..-1 | 1 BC"
  "40,000 B.C."   => "-40000..-40000 | 40,000 BC"
  "1750; 1850"    => "1750..1750, 1850..1850 | 1750; 1850"
  ""              => " | "
}

test "a number that can't be a year is refused" {
  expect is_refused(each("0", "AD 0", "0 BC", "12", "2101", "1985.12.3", "K1850", "99999999999 BC"))
}

test "the house chooses how eras are written, and the latest year" {
  house = Conventions { era_style: :bce_ce, latest_year: 2027 }
  expect summary("44 BC; AD 79", house) == "-44..-44, 79..79 | 44 BCE; 79 CE"
  expect summary("2027; 2028", house) == "2027..2027 | 2027 | 2028"
}

test "unused words come back as they were written" {
  reading = Reader.new(Conventions {}).read("Sèvres, 1760 (Oil  on Canvas)")
  expect reading.unused
    == [Unused { text: "Sèvres", offset: 0 }, Unused { text: "Oil  on Canvas", offset: 15 }]
}

test "an undated object says so, unlike one whose date can't be read" {
  expect summary(each("n.d.", "Undated", "(date unknown)", "n.d..")) == " | undated"
  expect summary("n.d. [c. 1850]") == "~1845..1855 | about 1850"
  expect summary("1850-unknown") == "1850.. | 1850 or later"
  expect is_refused("maker unknown")
}

test "nothing that may cast doubt on a date is dropped" {
  expect summary(each("1850, date unknown", "1850 (date unknown)"))
    == "1850..1850 | 1850 | date unknown"
  expect summary("Unknown artist, 1850") == "1850..1850 | 1850 | Unknown artist"
  expect summary("n.d. - 1850") == "1850..1850 | 1850 | n.d."
  expect is_refused(each("1850...", "..1850", "1850..1860"))
}

test "whatever follows a date either changes its reading or comes back" {
  reader = Reader.new(Conventions {})
  date = each("1850", "18th century", "Ming", "500 BC")
  words =
    each("unknown", "date unknown", "n.d.", "...", "..", "later", "before", "now", "with", "+")
  phrase = date + each(" *", ", *", "; *", " (*)", ", *, oak").replace("*", words)
  reading = reader.read(phrase)
  is_changed = reading.label != reader.read(date).label
  expect is_changed or reading.unused.any(it => it.text.contains(words))
}

test "a date that says it's BC or BP isn't read as AD" {
  expect summary(each("5th century, B.C.", "500 - BC", "500 before present")).starts_with(" |  | ")
  expect summary(each("500 before Christ", "500 before the common era")) == "-500..-500 | 500 BC"
  expect summary("1900, Vancouver, BC").starts_with("1900..1900 | ")
}

test "whatever punctuation comes before a BC, its date is BC or refused" {
  reader = Reader.new(Conventions {})
  date = each("500", "c. 500", "500 or 400", "450s", "5th century", "late 1st millennium")
  era = each("B.C.", "BCE", "before Christ", "before the Common Era")
  phrase = date + each(" *", ", *", ": *", " - *", " (*)", ", (*)", " [*]", ". *").replace("*", era)
  reading = reader.read(phrase)
  expect reading.ranges.all(range => range.latest is some(last) and last < 0)
}
