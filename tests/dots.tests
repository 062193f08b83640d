// A dot between a date and an event, as in "Ming dynasty. Restoration: 1950".

import random
import ../datephrase { Reader, Reading }
import ../src/conventions { Conventions, Synonym }
import ./draws { House, pick }
import ./helpers { summary }
import ./model

test summary {
  "Ming dynasty. Restoration: 1950"        => "1368..1644, restored 1950..1950 | Ming dynasty, restored 1950"
  "18th century. Alterations made in 1850" => "1700..1799, altered 1850..1850 | 18th century, altered 1850"
  "18th century. Mounts: 19th century"     => "1700..1799, mounted 1800..1899 | 18th century, mounted 19th century"
  "Ming dynasty. Restoration"              => "1368..1644 | Ming dynasty | Restoration"
}

test "the date before the dot is the short date" {
  expect Reader.new(Conventions {}).read("Ming dynasty. Restoration: 1950").short_date
    == "1368–1644"
}

const house = Conventions { synonyms: [Synonym { word: "Jh.", means: "century" }] }

const abbreviated = ["18th c.", "18th cent.", "18th cty.", "18thC.", "18 Jh.", "18th century A.D."]

test "an abbreviation's dot ends a sentence if the event has its own date" {
  event = each("Mounts: 19th century", "mounts made in the 19th century", "Mounts made: 19th c.")
  expect summary("{each(abbreviated)} {event}", house)
    == "1700..1799, mounted 1800..1899 | 18th century, mounted 19th century"
}

test "otherwise the abbreviated date is the event's" {
  rest = each("mounts", "Mounts", "mounts: gilt", "mounts: 120 cm", "mounts made in Paris")
  expect summary("1650, {each(abbreviated)} {rest}", house)
    .starts_with("1650..1650, mounted 1700..1799 | ")
  expect summary("1750, 19th c. mounts")
    == "1750..1750, mounted 1800..1899 | 1750, mounted 19th century"
}

test "an era without dots of its own ends a sentence before a capital" {
  expect summary("500 BC. Restoration") == "-500..-500 | 500 BC | Restoration"
  expect summary("Han, 1st century BC. repairs").starts_with("-206..220, repaired -99..-1 | ")
}

test "other dots end no sentence" {
  expect summary("Tang, Han (206 B.C.–A.D. 220) mounts").starts_with("618..907, mounted -206..220 ")
  expect summary("Acquired in the 1950s. Ming dynasty").contains("acquired Ming dynasty")
}

const endings = """
  Ming dynasty|Tokugawa era|Ming (1368-1644)|Edo (1615-1868)|Ming (15th century)|[1750]|1750 (?)|1750?
  1750s|C18th|500 (BC)|500 before Christ|1200 ± 100 years|1200 (± 100)|1850-present|1850 to date
  """

const dated_events = """
  Restoration: *|Date of restoration: *|Alterations made in *|mounts: probably *|Restored: *
  """

const other_events = "Restoration|Repairs *|Restored *|Mounts, *|Mounts later|Made *|Painted wood?"

// The dot of "not 1517 CE. mounts: 1870" comes back with its abbreviation.
fn unused_words(reading: Reading) -> List<Text> {
  reading.unused.map(it => it.text.trim_suffix("."))
}

test "a dot between any date and an event reads as a semicolon does" (drawn: House, seed: u64) {
  reader = drawn.reader()
  var rng = random.new(seed)
  for _ in 0..200 {
    date = if rng.chance(0.5) {
      pick(edit rng, endings)
    } else {
      model.draw_date(edit rng, drawn).text
    }

    is_abbreviated = date.ends_with(".")
    event =
      pick(edit rng, if is_abbreviated or rng.chance(0.5) { dated_events } else { other_events })
    start = pick(edit rng, "||probably |cast |acquired 2000, |not ") + date
    end = event.replace("*", model.draw_closed(edit rng, drawn).text)
    phrase = "{start.trim_suffix(".")}. {end}"
    (reading, expected) = (reader.read(phrase), reader.read("{start}; {end}"))
    if (reading.ranges, reading.label, unused_words(reading))
        != (expected.ranges, expected.label, unused_words(expected)) {
      panic("'{phrase}' gives '{reading.label}'")
    }
  }
}
