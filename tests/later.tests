import random
import ./draws { House, pick }
import ./helpers { is_refused, short, summary }
import ./model

test "an alteration with no date is open from the start of the date before it" {
  phrase = each(
    "18th century with later alterations",
    "18th century and later alterations",
    "18th century, later altered",
    "18th century (altered later)",
    "18th century; modified at a later date",
    "18th century alterations later",
  )
  expect summary(phrase) == "1700..1799, altered 1700.. | 18th century, altered later"
}

test summary {
  "1860 or 1850, later mounts"         => "1860..1860 / 1850..1850, mounted 1850.. | 1860 or 1850, mounted later"
  "by 1800, later mounts"              => "..1800, mounted .. | 1800 or earlier, mounted later"
  "1750, later altered, 1850"          => "1750..1750, altered 1850..1850 | 1750, altered 1850"
  "designed 1925, made later"          => "designed 1925..1925, 1925.. | designed 1925, made later"
  "18th century and later"             => "1700.. | 18th century or later"
  "later 18th century"                 => "1700..1799 | 18th century | later"
  "1750, painted wood, date uncertain" => "1750..1750?? | possibly 1750 | painted wood"
}

test "doubt about an alteration isn't doubt about the object" {
  expect summary(each("1750, possibly with later repairs", "1750, repairs perhaps later"))
    == "1750..1750, repaired 1750..?? | 1750, possibly repaired later"
}

test "a later alteration may have a date too" {
  expect summary("designed 1750, with later 19th-century additions")
    == "designed 1750..1750, added to 1800..1899 | designed 1750, added to 19th century"
  expect summary("1750, later mounts, restored 1900")
    == "1750..1750, mounted 1750.., restored 1900..1900 | 1750, mounted later, restored 1900"
}

test "later needs something to be later than" { expect is_refused("later additions") }

test "later counts from the last date of making" {
  expect summary("1750 or 1760, acquired 1950, with later mounts")
    == "1750..1750 / 1760..1760, acquired 1950..1950, mounted 1750.."
      + " | 1750 or 1760, acquired 1950, mounted later"
  expect summary("designed 1929, cast 1960, repaired 1990, later restored")
    .contains(", restored 1960.. | ")
  expect summary("acquired 1950, 18th century, later restored").contains(", restored 1700.. | ")
}

test "with no date of making before it, later counts from the last date" {
  expect summary(each("acquired 1950, restored later", "acquired 1950, restored later; 1750"))
    .starts_with("acquired 1950..1950, restored 1950..")
}

test "no other event's date cuts a later one short" (house: House, seed: u64) {
  reader = house.reader()
  var rng = random.new(seed)
  for _ in 0..50 {
    var phrase = "", starts = List<Int?>()
    for at in 0..rng.between(1, 5) {
      (dates, text) = model.draw_alternatives(edit rng, house)
      if at == 0 or rng.chance(0.3) {
        phrase.add(pick(edit rng, "*; |designed *; |* (cast); ").replace("*", text))
        starts = dates.map(date => date.ends().0)
      } else {
        phrase.add(pick(edit rng, "acquired *; |* (restored); |later repairs; ").replace("*", text))
      }
    }

    phrase.add(pick(edit rng, "with later mounts|altered later|later cast"))
    reading = reader.read(phrase)
    earliest = if starts.has(none) { none } else { starts.filter_map(it => it).min() }
    if reading.ranges.last().map(model.ends_of) != (earliest, none) {
      panic("'{phrase}' ends with the wrong years")
    }
  }
}

test "a later event counts from a pair that has an open end" {
  phrase = "Edo period (c. 1750) or later, with later mounts"
  expect summary(phrase)
    == "~1745.., mounted 1745.. | Edo period or later, about 1750 or later, mounted later"
  expect short(phrase) == "c. 1745 or later"
}
