// What a pair gives, as in "Edo period, 18th century".

import ../datephrase { Reader }
import ../src/conventions { Conventions, Period }
import ./helpers { short, summary }

test "a pair gives the years that both allow, and is its own label" {
  (phrase, years) = each(
    ("Edo period (1615–1868), 18th century", "1700..1799"),
    ("Ming dynasty, 17th century", "1600..1644"),
    ("18th century, before 1750", "1700..1749"),
    ("Edo period, after 1750", "1751..1868"),
    ("cast 20th century, 1925", "cast 1925..1925"),
    ("Ming dynasty, Tudor period", "1485..1603"),
    ("Tudor period, Ming dynasty", "1485..1603"),
    ("Edo period, late Edo period", "1781..1868"),
    ("2nd millennium BC, 15th to 14th century BC", "-1499..-1300"),
    ("after the Ming dynasty, 1600 or later", "1645.."),
    ("1750s, before 1755", "1750..1754"),
  )
  expect summary(phrase) == "{years} | {phrase}"
}

test summary {
  "Hellenistic, 1st century BC"        => "-99..-31 | Hellenistic period, 1st century BC"
  "1857 (Edo period)"                  => "1857..1857 | 1857, Edo period"
  "Edo period (1630-1868)"             => "1630..1868 | Edo period, 1630–1868"
  "Japan, Edo period, 18th century"    => "1700..1799 | Edo period, 18th century | Japan"
  "cast 20th century, cast 1925"       => "cast 1925..1925 | cast 20th century, 1925"
  "Edo, 18th century and 19th century" => "1700..1799, 1800..1899 | Edo period, 18th century; 19th century"
}

test "a reign narrows its dynasty" {
  qianlong = Period { name: "Qianlong period", first: 1736, last: 1795 }
  house = Conventions { periods: Conventions {}.periods + [qianlong] }
  expect summary("Qing dynasty (1644–1911), Qianlong period (1736–95)", house)
    == "1736..1795 | Qing dynasty (1644–1911), Qianlong period"
}

test "written years aren't cut" {
  expect summary("early 19th century, 1830s") == "1830..1839 | early 19th century, 1830s"
  expect summary("late Ming (1550-1644)") == "1550..1644 | late Ming dynasty, 1550–1644"
  expect summary("Victorian, c. 1900") == "~1895..1905 | Victorian period, about 1900"
  expect summary("Ming dynasty, 1500 ± 200") == "~1300..1700 | Ming dynasty, about 1500 ± 200"
  expect summary("Edo, after 1860 and before 1880").starts_with("1861..1879 | ")
}

test "alternatives are each narrowed" {
  expect summary("Edo period, 17th or 18th century")
    == "1603..1699 / 1700..1799 | Edo period, 17th century or 18th century"
  expect summary("Edo or Meiji period, 19th century")
    == "1800..1868 / 1868..1899 | Edo period or Meiji period, 19th century"
  expect summary("Edo, 1860s or 19th century").starts_with("1860..1869 / 1800..1868 | ")
  expect summary("Ming or Qing, 17th or 18th century")
    .starts_with("1368..1644 / 1644..1912, 1600..1699 / 1700..1799 | ")
}

test "years that cover a gap between alternatives are cut to each" {
  expect summary("17th or 19th century, 1650-1850")
    == "1650..1699 / 1800..1850 | 17th century or 19th century, 1650–1850"
  expect Reader.new(Conventions {}).read("17th or 19th century, 1650-1850").short_date == ""
  expect summary(
    each(
      "1650-1850 (17th or 19th century)",
      "1650-1850, Edo, 17th or 19th century",
      "Edo, 17th or 19th century, 1650-1850",
    )
  ).starts_with("1650..1699 / 1800..1850 | ")
  expect summary("Tang or Ming, 900s-1410s").starts_with("900..907 / 1368..1419 | ")
  expect summary("17th or 18th century, 1650-1750").starts_with("1650..1750 / 1650..1750 | ")
}

test "a margin that covers a gap between alternatives is refused with them" {
  expect summary("17th or 19th century, 1750 ± 100") == " |  | 17th or 19th century + 1750 ± 100"
  expect summary(
    each(
      "1750 ± 100 (17th or 19th century)",
      "1750 ± 100, Edo, 17th or 19th century",
      "17th or 19th century, 1750 ± 100, Edo",
      "probably 17th or 19th century, 1750 ± 100",
    )
  ).starts_with(" |  | ")
  expect summary("Tang; 17th or 19th century, 1750 ± 100, restored 1900")
    .starts_with("618..907, restored 1900..1900 | ")
  expect summary("acquired 1950, 17th or 19th century, 1750 ± 100")
    .starts_with("acquired 1950..1950 | ")
  expect summary("17th or 18th century, 1700 ± 50").starts_with("~1650..1750 / ~1650..1750 | ")
}

test "each narrowed alternative has its own wording, and each group its position" {
  reading = Reader.new(Conventions {}).read("1500; probably Edo, 1650 or 1750 and 1900 or 1910")
  expect reading.ranges.map(range => range.group) == [0, 1, 1, 3, 3]
  expect reading.ranges[1..3].map(range => range.wording)
    == ["probably Edo period, 1650", "probably Edo period, 1750"]
}

test "a narrowed range has the marks of both dates" {
  expect summary("probably Ming dynasty, 16th century")
    == "1500..1599? | probably Ming dynasty, 16th century"
  expect summary("1750, possibly Edo") == "1750..1750?? | 1750, possibly Edo period"
  expect summary("c. 18th century, 1750") == "~1750..1750 | about the 18th century, 1750"
  expect summary("Edo (1700-1750)?") == "1700..1750?? | possibly Edo period, possibly 1700–1750"
}

test "a doubtful date takes no year from a surer one" {
  expect summary("probably Ming dynasty, 17th century")
    == "1368..1644?, 1600..1699 | probably Ming dynasty; 17th century"
  expect summary("18th century, probably 1750s")
    == "1700..1799, 1750..1759? | 18th century; probably 1750s"
  expect summary("probably 18th century, possibly 1750s").starts_with("1700..1799?, 1750..1759?? ")
  expect summary("cast 20th century, probably 1925")
    .ends_with("| cast 20th century; probably cast 1925")
  expect summary("probably Edo, 17th or 18th century").starts_with("1603..1868?, 1600..1699 / ")
}

test "doubtful alternatives may cover a surer date between them" {
  expect summary("probably Edo or Meiji, 19th century").starts_with("1800..1868? / 1868..1899? | ")
  expect summary("Han, probably after 1 BC or before AD 1").starts_with("1..220? / -206..-1? | ")
  expect summary("Han, probably after AD 1 or before AD 1").starts_with("-206..220, 2..? / ..-1? ")
}

test "a further date narrows the result, if it suits each date in it" {
  expect summary("Edo period, 18th century, 1750s")
    == "1750..1759 | Edo period, 18th century, 1750s"
  expect summary("Edo, 17th or 18th century, after 1650").starts_with("1651..1699 / 1700..1799 | ")
  expect summary("1860s, 19th century, Edo").starts_with("1860..1869 | ")
  expect summary("Edo, after 1750, 18th century").starts_with("1751..1799 | ")
  expect summary("18th century, Edo, 19th century")
    == "1700..1799, 1800..1899 | 18th century, Edo period; 19th century"
  expect summary("cast 18th century, Edo, 19th century")
    .ends_with("| cast 18th century, Edo period, cast 19th century")
  expect summary("Edo, 18th century, 1850s")
    == "1700..1799, 1850..1859 | Edo period, 18th century; 1850s | disagree"
  expect summary("Ming, 18th century, 1750s")
    == "1368..1644, 1750..1759 | Ming dynasty; 18th century, 1750s | disagree"
}

test "a sure date keeps its years though it's part of a doubtful result" {
  expect summary("probably Ming, 16th century, probably 1550s")
    .starts_with("1500..1599?, 1550..1559? | ")
}

test "a label keeps opposite limits from reading as one date" {
  expect summary("after Ming (before 1700)")
    == "1645..1699 | after the Ming dynasty, made before 1700"
  expect summary("before Qing (after 1500 and before 1600)")
    == "1501..1599 | before the Qing dynasty, made after 1500 and before 1600"
}

test "a label keeps a millennium from borrowing a century's era" {
  expect summary("1st millennium AD, 1st century BC or later")
    == "1..999 | 1st millennium, made 1st century BC or later"
}

test "dates that aren't a pair keep their ranges" {
  (phrase, expected) = each(
    ("Ming dynasty; 18th century", "1368..1644, 1700..1799 | Ming dynasty; 18th century"),
    ("Edo period and 18th century", "1603..1868, 1700..1799 | Edo period; 18th century"),
    ("Ming, Qing", "1368..1644, 1644..1912 | Ming dynasty; Qing dynasty"),
    ("1850-1860, 1855", "1850..1860, 1855..1855 | 1850–1860; 1855"),
    ("Edo period, 19th-century hilt", "1603..1868, 1800..1899 | Edo period; 19th century | hilt"),
    (
      "1750, restored 19th century, about 1850",
      "1750..1750, restored 1800..1899, restored ~1845..1855"
        + " | 1750, restored 19th century, restored about 1850",
    ),
    (
      "Qing dynasty, Xuande mark (1426–35), 18th century",
      "1644..1912, 1426..1435, 1700..1799 | Qing dynasty; 1426–1435; 18th century | Xuande mark",
    ),
  )
  expect summary(phrase) == expected
}

test "a pair may stand beside other events" {
  expect summary("16th century, Ming dynasty, with later mounts")
    == "1500..1599, mounted 1500.. | 16th century, Ming dynasty, mounted later"
  expect summary("Edo period, 18th century (made)") == "1700..1799 | Edo period, 18th century"
  expect summary("Edo period, 18th century (restored)")
    == "1603..1868, restored 1700..1799 | Edo period, restored 18th century"
}

test "a pair still narrows after dates that are refused" {
  (refused, unused) = each(
    ("Ming, 18th century, or Qing, 19th century", "Ming + 18th century + or Qing + 19th century"),
    ("17th or 19th century, 1750 ± 100", "17th or 19th century + 1750 ± 100"),
  )
  phrase = "{refused}; Edo period, 18th century"
  expect summary(phrase) == "1700..1799 | Edo period, 18th century | {unused}"
  expect short(phrase) == "1700–1799"
}

test "the change of era is no gap" {
  touching = "1st century BC or 1st century AD, 50 BC-AD 50"
  expect summary(touching) == "-50..50 / -50..50 | 1st century BC or 1st century AD, 50 BC to AD 50"
  expect short(touching) == "50 BC to AD 50"

  apart = "1st century BC or 2nd century AD, 50 BC-AD 150"
  expect summary(apart) == "-50..-1 / 100..150 | 1st century BC or 2nd century AD, 50 BC to AD 150"
  expect short(apart) == ""
}
