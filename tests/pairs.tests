// Which neighboring dates are a pair. Only a pair's dates can disagree.

import ../datephrase { Reader }
import ../src/conventions { Conventions }
import ./helpers { summary }

fn disagrees(phrase: Str) -> Bool { Reader.new(Conventions {}).read(phrase).dates_disagree }

test summary {
  "Ming dynasty, 18th century"          => "1368..1644, 1700..1799 | Ming dynasty; 18th century | disagree"
  "Ming dynasty, probably 18th century" => "1368..1644, 1700..1799? | Ming dynasty; probably 18th century | disagree"
  "Edo period, 19th or 20th century"    => "1603..1868, 1800..1899 / 1900..1999 | Edo period; 19th century or 20th century | disagree"
  "cast 19th century, 1925"             => "cast 1800..1899, cast 1925..1925 | cast 19th century; cast 1925 | disagree"
}

test "a pair that shares no year disagrees" {
  expect disagrees(
    each(
      "Ming (18th century)",
      "(Ming), 1750",
      "(Ming) (probably 1750)",
      "1750 (Ming",
      "Ming (made), 1750 (made)",
      "Ming, date: 1750",
      "cast Ming, cast 1750",
      "Ming or Qing, 18th century",
      "Ming, after 1644",
      "late Qing, Georgian, 1700",
      "China, Ming, 1750, porcelain",
      "Ming, 1750 in the style of Boulle",
      "Ming, 1750, 1760 hilt",
      "hilt 1500, 1750, Ming",
      "1500; Ming, 1750; 1500",
    )
  )
}

test "dates that aren't a pair never disagree" {
  expect not disagrees(
    each(
      "Ming dynasty; 18th century",
      "Ming and 18th century",
      "Ming, and 18th century",
      "Ming, and made 18th century",
      "Ming: 18th century",
      "Ming 18th century",
      "(Ming) 18th century",
      "1750. (Ming)",
      "Ming or earlier. 18th century",
      "Ming, Qing",
      "Tang, Qing",
      "1850-1860, 1875",
      "Ming, cast 1750",
      "restored Ming, 1750",
      "Ming, restored 1500, made 1750",
      "Ming or Tang, 18th or 19th century",
      "18th century, 1850 or 19th century",
    )
  )
}

test "an unused word between two dates, or in either one's clause, keeps them from being a pair" {
  expect not disagrees(
    each(
      "Ming, China, 1750",
      "Ming (China), 1750",
      "Ming, 1850-45, 18th century",
      "Ming, 18th-century hilt",
      "Ming, 18th century (hilt)",
      "Ming (18th century) hilt",
      "blade Ming, 18th century",
      "blade: Ming, 18th century",
      "blade 17th, 18th or 19th century, Tang",
      "Tang, 17th, 18th or 19th century hilt",
      "mark (probably, 1426-35), 18th century",
      "mark (probably (made, Ming, 1750))",
      "Qing dynasty, Xuande mark (1426–35), 18th century",
    )
  )
}

test "a comma between a pair makes no list, even of dates that look alike" {
  expect summary("probably 2nd millennium BC, 5th or 4th century BC")
    .starts_with("-1999..-1000?, -499..-400 / -399..-300 | ")
  expect summary("c. 1800s, 1950s").starts_with("~1775..1924, 1950..1959 | ")
  expect summary("Tudor, early Ming?").starts_with("1485..1603, 1368..1459?? | ")
  expect disagrees(each("1st millennium, 18th century", "1800s, 1950s", "Tudor, early Ming"))
}

test "a list of dates that aren't a pair stays a list" {
  expect summary("Tudor, Ming or Qing").starts_with("1485..1603 / 1368..1644 / 1644..1912 | ")
  expect summary("Edwardian, Meiji, Qing or Edo")
    .ends_with("| Edwardian period or Meiji period or Qing dynasty or Edo period")
  expect summary("Tudor, Ming? hilt").starts_with("1485..1603??, 1368..1644?? | ")
  expect summary("restored Tudor, Ming?").starts_with("restored 1485..1603??, ")
  expect summary("1800s, 1850s or 1860s", Conventions { hundreds: :decade })
    == "1800..1809 / 1850..1859 / 1860..1869 | 1800s or 1850s or 1860s"
}

test "a millennium that may be BC like the century after it stays refused" {
  phrase = each(
    "2nd millennium, 15th century BC",
    "1st millennium, c. 1st century BC",
    "c. 1st century BC, 1st millennium",
  )
  expect summary(phrase).starts_with(" |  | ")
}
