// Periods that share their last words, as in "Middle to Late Bronze Age".

import ../datephrase { Reader }
import ../src/conventions { Conventions, Period }
import ./helpers { summary }

const early = Period { name: "Early Bronze Age", first: -3300, last: -2001 }
const middle = Period { name: "Middle Bronze Age", first: -2000, last: -1551 }
const late = Period { name: "Late Bronze Age", first: -1550, last: -1200, other_names: ["LBA"] }
const house = Conventions { periods: Conventions {}.periods + [early, middle, late] }

test "a lone word borrows the rest of a period's name" {
  phrase = each(
    "Middle to Late Bronze Age",
    "Middle-Late Bronze Age",
    "mid to Late Bronze Age",
    "Mid - Late Bronze Age",
    "Middle to LBA",
    "Middle to Late Bronze Age (1550-1200 BC)",
  )
  expect summary(phrase, house) == "-2000..-1200 | Middle Bronze Age to Late Bronze Age"
  expect summary("late Middle to Late Bronze Age", house).starts_with("-1699..-1200 | ")
}

test "alternatives borrow it too" {
  expect summary("Early or Late Bronze Age", house)
    == "-3300..-2001 / -1550..-1200 | Early Bronze Age or Late Bronze Age"
  expect Reader.new(house).read("Early or Late Bronze Age").short_date == ""
  expect summary("Early, Middle or Late Bronze Age", house)
    .starts_with("-3300..-2001 / -2000..-1551 / -1550..-1200 | ")
}

test "they're refused if they run backward, or the house has no such period" {
  expect summary("Late to Middle Bronze Age", house) == " |  | Late to Middle Bronze Age"
  phrase = each("Middle to Late Bronze Age", "Middle-Late Bronze Age", "Early or Late Bronze Age")
  expect summary(phrase, Conventions { periods: [late] }) == " |  | {phrase}"
}

test "a part of one period stays a part" {
  (phrase, years) = each(
    ("mid-Late Bronze Age", "-1435..-1315"),
    ("Mid-Late Bronze Age", "-1435..-1315"),
    ("early Middle Bronze Age", "-2000..-1852"),
    ("early to mid Late Bronze Age", "-1550..-1315"),
    ("early to mid-Late Bronze Age", "-1550..-1315"),
    ("early-LBA", "-1550..-1435"),
  )
  expect summary(phrase, house).starts_with("{years} | ")
}
