import ../src/conventions { Conventions, Margins }
import ./helpers { is_refused, summary }

test "a stated margin has many spellings" {
  phrase = each(
    "AD 1200 ± 100",
    "AD 1200 (± 100)",
    "1200+/-100 years",
    "c. 1200 ± 100",
    "1200 ca. ± 100",
    "1200 ± about 100",
    "1200 ± (100 yrs.)",
    "1200 (± 100) years",
    "1200 ± (100) years",
    "1200 [± 100]",
    "1200 (+/- 100 years) AD",
  )
  expect summary(phrase) == "~1100..1300 | about 1200 ± 100"
}

test "the era may stand on either side of the margin" {
  phrase = each(
    "2500 ± 150 BC",
    "2500 BC ± 150",
    "BC 2500 ± 150",
    "2500 ± 150 years BC",
    "2500 (± 150) BC",
    "2500 (± 150 BC)",
    "2500 (BC) (± 150)",
  )
  expect summary(phrase) == "~-2650..-2350 | about 2500 BC ± 150"
}

test summary {
  "AD 50 ± 100"          => "~-51..150 | about AD 50 ± 100"
  "1850 ± 2"             => "~1848..1852 | about 1850 ± 2"
  "1850 ± 1 year"        => "~1849..1851 | about 1850 ± 1"
  "1850 ± 0"             => "~1850..1850 | about 1850 ± 0"
  "150±20"               => "~130..170 | about AD 150 ± 20"
  "90,000 ± 12000 BC"    => "~-102000..-78000 | about 90,000 BC ± 12,000"
  "March 1850 ± 2"       => "~1848..1852 | about March 1850 ± 2"
  "1200 (± 100, Oxford)" => "~1100..1300 | about 1200 ± 100 | Oxford"
}

test "the stated margin takes the place of the house's" {
  house = Conventions { about: Margins { year: 50 }, era_style: :bce_ce }
  expect summary("about AD 900 ± 30", house) == "~870..930 | about 900 CE ± 30"
}

test "doubt, events and alternatives work as for any approximate year" {
  expect summary("probably AD 900 ± 30 or AD 1400 ± 60, restored 1950")
    == "~870..930? / ~1340..1460?, restored 1950..1950"
      + " | probably about AD 900 ± 30 or probably about 1400 ± 60, restored 1950"
  expect summary(each("1200 ± 100?", "1200? ± 100", "1200 (?) ± 100", "1200 (± 100?)"))
    == "~1100..1300?? | possibly about 1200 ± 100"
  expect summary("(restored 1900 (± 10)) 1750")
    == "restored ~1890..1910, 1750..1750 | restored about 1900 ± 10, made 1750"
}

test "a margin belongs to its own year alone" {
  expect summary("1400 or 1200 ± 100") == "1400..1400 / ~1100..1300 | 1400 or about 1200 ± 100"
  expect summary("1200 (± 100) or 1400")
    == "~1100..1300 / ~1395..1405 | about 1200 ± 100 or about 1400"
  expect summary("March or June 1850 ± 20")
    == "~1830..1870 / ~1830..1870 | about March 1850 ± 20 or about June 1850 ± 20"
}

test "a margin on anything but a single year is refused, margin and all" {
  expect is_refused(
    each(
      "18th century ± 20",
      "1850-60 ± 10",
      "1200 ± 100 to 1400",
      "after 1200 ± 100",
      "1200 ± 100 or later",
      "1200 or later ± 100",
      "1850s ± 100",
      "2nd millennium ± 200 BC",
      "Ming ± 100",
      "4500 ± 120 BP",
      "1500 ± 120 years BP",
    )
  )
}

test "a margin that isn't one whole number of years is refused with its date" {
  expect is_refused(
    each("1200 ± 12.5", "1200 ± 10%", "1200 ± 2 centuries", "1200 ± 2 decades", "1200 ± 100 ± 200")
  )
}

test "a margin is never a year, even where its date ended without it" {
  phrase = each(
    "4500 BP ± 120",
    "1500 BP (± 120)",
    "1500 (± 120 BP)",
    "1500 years ago ± 120",
    "1500 ± 120 years old",
    "1500 ± 120 years before present",
    "1200 (or later) ± 100",
    "(AD 1200) ± 100",
    "1200 - ± 100",
  )
  expect summary(phrase).starts_with(" |  | ")
}

test "after a comma, a margin is told from the next date" {
  expect summary(each("AD 1200, ± 100", "1200, ± 100 years")) == "~1100..1300 | about 1200 ± 100"
  expect summary("AD 800, ± 850") == "800..800, ~845..855 | AD 800; about AD 850"
  expect summary("Tang, ± 750") == "618..907, ~745..755 | Tang dynasty; about AD 750"
  expect summary("1850, ± 30 cm") == "1850..1850 | 1850 | ± 30 cm"
}

test "with no number after it, or no date just before it, the sign means about" {
  expect summary(each("± 1850", "1850±", "1850 (±)", "+/- 1850")) == "~1845..1855 | about 1850"
  expect summary(each("1750, ± 1850", "1750; ± 1850", "1750 and ± 1850"))
    == "1750..1750, ~1845..1855 | 1750; about 1850"
  expect summary("1750 altered ± 1850")
    == "1750..1750, altered ~1845..1855 | 1750, altered about 1850"
  expect summary("Louis XV ± 1750") == "~1745..1755 | about 1750 | Louis XV"
  expect summary("Tudor revival ± 1920") == "~1915..1925 | about 1920 | Tudor revival"
  expect summary("spring (± 1850)") == "~1845..1855 | about 1850 | spring"
  expect is_refused("± 185?")
}
