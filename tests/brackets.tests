// An event that's alone in brackets after a date, as in "1750 (made), 1850 (altered)".

import random
import ./draws { House, pick }
import ./helpers { summary }
import ./model

test summary {
  "1750 (made), 1850 (altered)"    => "1750..1750, altered 1850..1850 | 1750, altered 1850"
  "1850 (published)"               => "published 1850..1850 | published 1850"
  "1750, 1850 (restored)"          => "1750..1750, restored 1850..1850 | 1750, restored 1850"
  "1850 (restored), 1750 (made)"   => "restored 1850..1850, 1750..1750 | restored 1850, made 1750"
  "1750, 1850 (possibly restored)" => "1750..1750, 1850..1850 | 1750; 1850 | possibly restored"
  "1750, 1850 in Paris (restored)" => "1750..1750, 1850..1850 | 1750; 1850 | Paris + restored"
}

test "the event belongs to its date's alternatives too" {
  expect summary("c. 1750 (made), 1850 or 1860 (altered)")
    == "~1745..1755, altered 1850..1850 / 1860..1860 | about 1750, altered 1850 or 1860"
  expect summary("1750 (made), 1850, 1855 or 1860 (altered)")
    .ends_with("| 1750, altered 1850 or 1855 or 1860")
  expect summary("1750; 1850 (altered) or 1860")
    .ends_with("| 1750, possibly altered 1850, possibly altered 1860 | or")
}

test "a comma before alternatives makes one list, which stays the object's" {
  expect summary("1750, 1850 or 1860 (altered)").ends_with("| 1750 or 1850 or 1860 | altered")
}

test "the event belongs to no other date" {
  expect summary(each("1929 (designed) 1960 (manufactured)", "designed 1929, 1960 (made)"))
    == "designed 1929..1929, 1960..1960 | designed 1929, made 1960"
  expect summary("1750 and 1850 (restored), 1760").ends_with("| 1750, restored 1850, made 1760")
  expect summary(each("17th, 18th century (restored)", "17th and 18th centuries (restored)"))
    .ends_with("| 17th century, restored 18th century")
  expect summary("restored 1900 and 1750 (made)").ends_with("| restored 1900, made 1750")
}

test "a comma before the event's date parts their marks and their eras" {
  expect summary("c. 1750, 1850? (restored)").ends_with("| about 1750, possibly restored 1850")
  expect summary("found 1920, 500 BC (made)").ends_with("| found 1920, made 500 BC")
  expect summary("found 1920, 1750 or 1760 (cast)").ends_with("| found 1920, cast 1750 or 1760")
  expect summary("500 BC, 1920 (excavated)").ends_with("| 500 BC, excavated 1920")
}

test "the event may follow a date's last mark or its own brackets" {
  expect summary("1750 ca. (made), 1850 ca. (altered)")
    .ends_with("| about 1750, altered about 1850")
  expect summary("1750; 1850 (or 1860) (altered)").ends_with("| 1750, altered 1850 or 1860")
  expect summary("1750, 1850 (or later) (altered)").ends_with("| 1750, altered 1850 or later")
  expect summary("Edo (1700-1750) (restored)").ends_with("| Edo period; 1700–1750 | restored")
  expect summary("Edo (1615-1868) (restored)").ends_with("| Edo period (1615–1868) | restored")
}

test "an event straight before the date comes first" {
  expect summary(each("cast 1925 (restored)", "cast in 1925 (restored)"))
    == "cast 1925..1925 | cast 1925 | restored"
  expect summary(each("1750, cast: c. 1925 (restored)", "1750, cast c. 1925 (restored)"))
    .ends_with("| 1750, cast about 1925 | restored")
  expect summary("1750, cast 1925 or 1926 (restored)").ends_with(", cast 1925 or 1926 | restored")
}

test "an event that's further from the date doesn't" {
  expect summary("painted wood, 1750 (made)") == "1750..1750 | 1750 | painted wood"
  expect summary("1750, later mounts, 1850 (restored)")
    .ends_with("| 1750, mounted later, restored 1850")
}

test "the first date stays the object's if it would have no other" {
  expect summary("1850 (restored)") == "1850..1850 | 1850 | restored"
  expect summary("1850 (restored), 1900 (acquired)").ends_with("| 1850, acquired 1900 | restored")
  expect summary("1850 (restored); made 1760-1750").starts_with("1850..1850 | 1850 | restored")
  expect summary("carved oak, 1850 (restored)").ends_with("| carved 1850 | oak + restored")
  expect summary("1850, 1855 or 1860 (restored)").ends_with("| 1850 or 1855 or 1860 | restored")
  expect summary("1850 (restored), cast 1750").ends_with("| restored 1850, cast 1750")
  expect summary("acquired 1950, 1850 (restored)").ends_with("| acquired 1950, restored 1850")
}

test "each date gets the event after it, and keeps its years and doubt" (house: House, seed: u64) {
  reader = house.reader()
  var rng = random.new(seed)
  for _ in 0..50 {
    count = rng.between(1, 4)
    making = rng.below(count)
    var phrase = "", plainly = "", is_bare = false, before_comma = ""
    for at in 0..count {
      event = pick(edit rng, if at == making { "made|cast" } else { "made|altered|repairs|found" })
      follows_bare = is_bare
      is_bare = at == 0 and event == "made" and rng.chance(0.5)

      // With only a comma between them, "1750, 1850 or 1860" and "before 1860, after 1850" are each
      // one date.
      date = if is_bare or follows_bare or rng.chance(0.5) {
        model.draw_closed(edit rng, house).text
      } else {
        model.draw_alternatives(edit rng, house).1
      }

      marked = pick(edit rng, "*|*|c. *|probably *|* (?)|* probably").replace("*", date)
      link = if is_bare { ", " } else { pick(edit rng, ", |; | ") }
      phrase.add(if is_bare { "{marked}{link}" } else { "{marked} ({event}){link}" })

      // Two dates for one event may be a pair, so a comma between them stays.
      if at > 0 {
        plainly.add(if event == before_comma { ", " } else { "; " })
      }

      plainly.add("{event} {marked}")
      before_comma = if link == ", " { event } else { "" }
    }

    reading = reader.read(phrase)
    if reading != reader.read(plainly) { panic("'{phrase}' gives '{reading.label}'") }
  }
}
