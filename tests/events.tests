import random
import ../datephrase { Reader }
import ../src/conventions { Conventions, Event }
import ./draws { House, pick }
import ./helpers { summary }
import ./model

test "the example in the specification" {
  expect summary("late 18th century, altered about 1850")
    == "1767..1799, altered ~1845..1855 | late 18th century, altered about 1850"
}

test "an alteration has many spellings" {
  phrase = each(
    "1750, altered 1850",
    "made in 1750 and modified in 1850",
    "1750 (altered 1850)",
    "1750 — altered 1850",
    "1750. Altered: 1850",
    "1750 with alterations of 1850",
    "1750, with 1850 alterations",
    "1750; alterations made 1850",
  )
  expect summary(phrase) == "1750..1750, altered 1850..1850 | 1750, altered 1850"
}

test "an event lasts to the end of its sentence or its brackets" {
  expect summary("restored 1900 and 1950")
    == "restored 1900..1900, restored 1950..1950 | restored 1900, restored 1950"
  expect summary("restored 20th century, about 1950")
    == "restored 1900..1999, restored ~1945..1955 | restored 20th century, restored about 1950"
  expect summary(each("restored 1900; 1750", "(restored 1900) 1750", "Restored 1900. 1750"))
    == "restored 1900..1900, 1750..1750 | restored 1900, made 1750"
  expect summary("1750, altered by Smith (Paris), 1850")
    == "1750..1750, altered 1850..1850 | 1750, altered 1850 | by Smith + Paris"
}

test "doubt stays with its own event" {
  expect summary(
    each("1750?, altered 1850", "1750 (?) altered 1850", "possibly 1750, altered 1850")
  ) == "1750..1750??, altered 1850..1850 | possibly 1750, altered 1850"
  expect summary(
    each("1750 possibly altered 1850", "1750, altered, possibly, 1850", "1750, altered 1850?")
  ) == "1750..1750, altered 1850..1850?? | 1750, possibly altered 1850"
  expect summary("1750 ca. altered 1850")
    == "~1745..1755, altered 1850..1850 | about 1750, altered 1850"
}

test summary {
  "altered 1850 or 1860"               => "altered 1850..1850 / 1860..1860 | altered 1850 or 1860"
  "19th-century additions"             => "added to 1800..1899 | added to 19th century"
  "1750, possibly restored"            => "1750..1750 | 1750 | possibly restored"
  "18th century with repairs"          => "1700..1799 | 18th century | with repairs"
  "(restored) 1750"                    => "1750..1750 | 1750 | restored"
  "probably altered and restored 1850" => "restored 1850..1850? | probably restored 1850 | altered"
}

test "each range has its event's role" {
  reading =
    Reader.new(Conventions {}).read("designed 1925, made 1930, repaired 1950, acquired 1990")
  expect reading.ranges.map(range => range.role) == [:making, :making, :alteration, :history]
}

test "the house can name its own events" {
  house = Conventions { events: [Event { name: "rebound", role: :alteration, nouns: ["binding"] }] }
  expect summary("1480, 18th-century binding", house)
    == "1480..1480, rebound 1700..1799 | 1480, rebound 18th century"
}

test "an event that's named after its date doesn't take the object's date too" {
  expect summary("18th century, 19th-century mounts")
    == "1700..1799, mounted 1800..1899 | 18th century, mounted 19th century"
  expect summary(each("c. 1750, 1850 additions", "made c. 1750, 1850 additions"))
    == "~1745..1755, added to 1850..1850 | about 1750, added to 1850"
  expect summary("18th century, 19th or 20th century repairs")
    .ends_with("| 18th century, repaired 19th century or 20th century")
}

test "an event that's named after a list of dates takes them all" {
  phrase = each(
    "Ming, 17th, 18th and 19th century repairs",
    "Ming, with 17th-century, 18th-century and 19th-century repairs",
    "Ming; 17th century, 18th century and 19th century repairs",
  )
  expect summary(phrase)
    .ends_with("Ming dynasty, repaired 17th century, repaired 18th century, repaired 19th century")
}

test "the object and its alteration each get their own date" (house: House, seed: u64) {
  reader = house.reader()
  var rng = random.new(seed)
  for _ in 0..100 {
    (object, repair) = (model.draw_closed(edit rng, house), model.draw_closed(edit rng, house))
    start = "{pick(edit rng, "|made|Paris,|no. 12;")} {object.text}"
    for phrase in [
      "{start}, {repair.text} repairs",
      "{start}, with {repair.text} repairs",
      "{start} ({repair.text} repairs)",
      "{start}, repaired {repair.text}",
      "{start}, repairs: {repair.text}",
    ] {
      reading = reader.read(phrase)
      found = reading.ranges.map(range => (range.role, model.ends_of(range)))
      if found != [(:making, object.ends()), (:alteration, repair.ends())] {
        panic("'{phrase}' gives '{reading.label}'")
      }
    }
  }
}

test "a period borrows no era from an alteration's date" {
  expect summary("Han, Ptolemaic to 10 BC repairs").starts_with("-206..220, repaired -332..-10 | ")
}
