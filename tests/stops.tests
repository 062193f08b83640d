// A dot between a date and an event, as in "Ming dynasty. Restoration: 1950".

import ../datephrase { Reader }
import ../src/conventions { Conventions, Synonym }
import ./helpers { summary }

test summary {
  "Ming dynasty. Restoration: 1950"        => "1368..1644, restored 1950..1950 | Ming dynasty, restored 1950"
  "18th century. Alterations made in 1850" => "1700..1799, altered 1850..1850 | 18th century, altered 1850"
  "18th century. Mounts: 19th century"     => "1700..1799, mounted 1800..1899 | 18th century, mounted 19th century"
  "Ming dynasty. Restoration"              => "1368..1644 | Ming dynasty | Restoration"
}

test "the date before the dot is the short date" {
  expect Reader.new(Conventions {}).read("Ming dynasty. Restoration: 1950").short_date
    == "1368–1644"
}

const house = Conventions { synonyms: [Synonym { word: "Jh.", means: "century" }] }

const abbreviated = ["18th c.", "18th cent.", "18th cty.", "18thC.", "18 Jh.", "18th century A.D."]

test "an abbreviation's dot ends a sentence if the event has its own date" {
  event = each("Mounts: 19th century", "mounts made in the 19th century", "Mounts made: 19th c.")
  expect summary("{each(abbreviated)} {event}", house)
    == "1700..1799, mounted 1800..1899 | 18th century, mounted 19th century"
}

test "otherwise the abbreviated date is the event's" {
  rest = each("mounts", "Mounts", "mounts: gilt", "mounts: 120 cm", "mounts made in Paris")
  expect summary("1650, {each(abbreviated)} {rest}", house)
    .starts_with("1650..1650, mounted 1700..1799 | ")
  expect summary("1750, 19th c. mounts")
    == "1750..1750, mounted 1800..1899 | 1750, mounted 19th century"
}

test "an era without dots of its own ends a sentence before a capital" {
  expect summary("500 BC. Restoration") == "-500..-500 | 500 BC | Restoration"
  expect summary("Han, 1st century BC. repairs").starts_with("-206..220, repaired -99..-1 | ")
}

test "other dots end no sentence" {
  expect summary("Tang, Han (206 B.C.–A.D. 220) mounts").starts_with("618..907, mounted -206..220 ")
  expect summary("Acquired in the 1950s. Ming dynasty").contains("acquired Ming dynasty")
}
