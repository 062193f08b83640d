import ../src/conventions { Conventions, Margins }
import ./helpers { summary }

test "about has many spellings" {
  phrase = each(
    "about 1850",
    "c.1850",
    "c1850",
    "C. 1850",
    "[ca. 1850]",
    "~1850",
    "1850 ca.",
    "1850 or so",
    "1850ish",
    "1850-ish",
    "1850 (approx.)",
    "1850, approximately",
    "AD c. 1850",
  )
  expect summary(phrase) == "~1845..1855 | about 1850"
}

test "doubt has many spellings" {
  phrase = each(
    "1850?",
    "?1850",
    "1850 (?)",
    "[1850?]",
    "(1850)?",
    "perhaps 1850",
    "1850, possibly",
    "may be 1850",
    "1850; date uncertain",
    "Uncertain. 1850",
    "attributed to 1850",
  )
  expect summary(phrase) == "1850..1850?? | possibly 1850"
}

test summary {
  "probably c. 1850"           => "~1845..1855? | probably about 1850"
  "probably 1850?"             => "1850..1850?? | possibly 1850"
  "c. AD 3"                    => "~-3..8 | about AD 3"
  "c. 25 BC"                   => "~-50..1 | about 25 BC"
  "500? BC"                    => "-500..-500?? | possibly 500 BC"
  "c. 1850s"                   => "~1845..1864 | about the 1850s"
  "c. 18th c."                 => "~1675..1824 | about the 18th century"
  "c. 1850-60"                 => "~1845..1865 | about 1850–1860"
  "1850-c. 1860"               => "~1850..1865 | 1850 to about 1860"
  "1850(?)-1860"               => "1850..1860?? | possibly 1850–1860"
  "1850-?"                     => "1850..?? | possibly 1850 or later"
  "before c. 1850"             => "~..1854 | before about 1850"
  "1800 or after c. 1850"      => "1800..1800 / ~1846.. | 1800 or after about 1850"
  "1850 or later?"             => "1850..?? | possibly 1850 or later"
  "before 1900, after c. 1850" => "~1846..1904 | after about 1850 and before about 1900"
  "Louis XV c. 1750"           => "~1745..1755 | about 1750 | Louis XV"
  "probably Paris 1850"        => "1850..1850? | probably 1850 | Paris"
  "1750?; 1850"                => "1750..1750??, 1850..1850 | possibly 1750; 1850"
  "1750; probably, 1850"       => "1750..1750, 1850..1850? | 1750; probably 1850"
  "1750; about 12"             => "1750..1750 | 1750 | about 12"
  "probably"                   => " |  | probably"
}

test "a mark that may cover several alternatives does" {
  expect summary(each("possibly 1850 or 1860", "1850? or 1860", "1850 or 1860?"))
    == "1850..1850?? / 1860..1860?? | possibly 1850 or possibly 1860"
  expect summary("c. 1800 or 1860") == "~1795..1805 / ~1855..1865 | about 1800 or about 1860"
  expect summary("1850 or perhaps 1860") == "1850..1850 / 1860..1860?? | 1850 or possibly 1860"
}

test "the house says how wide about is, and the mark stays even if that's nothing" {
  expect summary("c. 1850", Conventions { about: Margins { year: 10 } })
    == "~1840..1860 | about 1850"
  expect summary("c. 1850", Conventions { about: Margins { year: 0 } })
    == "~1850..1850 | about 1850"
}
