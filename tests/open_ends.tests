import random
import ../datephrase { Reader }
import ../src/conventions { Conventions }
import ./draws { House, pick }
import ./helpers { is_refused, summary }
import ./model

test "an open end has many spellings" {
  phrase = each(
    "1850 or later",
    "1850 (or later)",
    "1850 and after",
    "1850 onwards",
    "from 1850",
    "since 1850",
    "not before 1850",
    "in or after 1850",
    "1850-",
    "1850–present",
    "1850 to date",
    "1850+",
    "1850, at the earliest",
  )
  expect summary(phrase) == "1850.. | 1850 or later"
}

test "an open start has many spellings" {
  phrase = each("1850 or earlier", "1850 or before", "by 1850", "until 1850", "no later than 1850")
  expect summary(phrase) == "..1850 | 1850 or earlier"
}

test summary {
  "before 1850"                        => "..1849 | before 1850"
  "post-1850"                          => "1851.. | after 1850"
  "after 1 BC"                         => "1.. | after 1 BC"
  "before AD 1"                        => "..-1 | before AD 1"
  "after 18th century"                 => "1800.. | after the 18th century"
  "pre-Ming"                           => "..1367 | before the Ming dynasty"
  "before the late 18th century"       => "..1766 | before the late 18th century"
  "before the end of the 18th century" => "..1799 | before the end of the 18th century"
  "after 12 March 1850"                => "1850.. | after 12 March 1850"
  "1750 or later early copy"           => "1750.. | 1750 or later | early copy"
  "1850-60 or later"                   => "1850.. | 1850–1860 or later"
  "from the 18th century"              => "1700..1799 | 18th century"
  "from the 18th century on"           => "1700.. | 18th century or later"
  "on 1 May 1850"                      => "1850..1850 | 1 May 1850"
  "before 1800 or after 1850"          => "..1799 / 1851.. | before 1800 or after 1850"
  "1800 or aft. c. 1850"               => "1800..1800 / ~1846.. | 1800 or after about 1850"
  "since 1850 or after 1860"           => "1850.. / 1861.. | 1850 or later or after 1860"
  "1850- or 1860-"                     => "1850.. / 1860.. | 1850 or later or 1860 or later"
  "1850 until 1860"                    => "1850..1860 | 1850–1860"
  "1850-before 1860"                   => "1850..1859 | no earlier than 1850 and before 1860"
}

test "two limits make one range" {
  phrase =
    each("after 1850, before 1860", "after 1850 but before 1860", "before 1860 and after 1850")
  expect summary(phrase) == "1851..1859 | after 1850 and before 1860"
}

test "a second pair of limits is another date" {
  expect summary("after 1750 and before 1760, after 1850 and before 1860 repairs")
    .starts_with("1751..1759, repaired 1851..1859 | ")
}

test "limits that leave no year, or could be read two ways, are refused" {
  expect is_refused(
    each(
      "after 1850 and before 1851",
      "after 1860 but before 1850",
      "before 1850-1860",
      "1850-after 1860",
      "before 1850 or later",
      "1860-1850 or later",
    )
  )
}

test "a hedged open end is still open" {
  expect summary(each("1850 or possibly later", "1850, possibly later", "1850 (but perhaps after)"))
    == "1850..?? | possibly 1850 or later"
  expect summary("1850 or slightly earlier") == "..1850 | 1850 or earlier | slightly"
}

test "an open end stays open though other words part it from its date" {
  expect summary(
    each(
      "1850 (Paris) or later",
      "1850 in Paris or later",
      "1850, Paris, or later",
      "1850 (Paris) onward",
    )
  ) == "1850.. | 1850 or later | Paris"
  expect summary("1850 (restored 1900) or earlier")
    == "..1850, restored 1900..1900 | 1850 or earlier, restored 1900"
}

test "an open end after a date's brackets opens the date inside them too" {
  (phrase, years, short_date) = each(
    ("Qing dynasty (18th century) or later", "1700..", "1700 or later"),
    ("Qing dynasty (18th century) onward", "1700..", "1700 or later"),
    ("18th century (Qing dynasty) or later", "1700..", "1700 or later"),
    ("Edo period (1750) or later", "1750..", "1750 or later"),
    ("Qing dynasty (18th century) or earlier", "..1799", "1799 or earlier"),
    ("Qing (18th century (1750s)), or later", "1750..", "1750 or later"),
    ("Qing (between 1750 and 1760) or later", "1750..", "1750 or later"),
    ("Qing (after 1750) or later", "1751..", "1751 or later"),
    ("18th century (Qing) or possibly later", "1700..??", "1700 or later?"),
  )
  expect summary(phrase).starts_with("{years} | ")
  expect Reader.new(Conventions {}).read(phrase).short_date == short_date
}

test "a date in brackets that can't be opened is refused" {
  inside = each("before 1750", "18th century or earlier", "1750 ± 20")
  expect summary("Qing ({inside}) or later") == "1644.. | Qing dynasty or later | {inside}"
}

test "an open end stays within its brackets, and skips an event in them" {
  expect summary(
    each("Qing dynasty (18th century or later)", "Qing dynasty, 18th century or later")
  ).starts_with("1700..1912 | ")
  expect summary("1750 (restored 1850) or later").starts_with("1750.., restored 1850..1850 | ")
  expect summary("1750 (restored 19th century (1850)) or later")
    .starts_with("1750.., restored 1800..1899, restored 1850..1850 | ")
  expect summary("Qing (1850 (restored)) or later").starts_with("1644.., restored 1850..1850 | ")
}

test "an open end that's said of something else isn't the date's" {
  phrase = each(
    "1850, frame contemporary or later",
    "1850 oak + pine",
    "1850; or later",
    "1850; no. 12 or later",
    "1850 (Paris) or later copy",
  )
  expect summary(phrase).starts_with("1850..1850")
  expect summary("1850 in the style of Louis XV or later").starts_with("1850..1850 | ")
}

test "an open end isn't lost to the next sentence" {
  expect summary("18th century and later. Restored 1900")
    == "1700.., restored 1900..1900 | 18th century or later, restored 1900"
}

test "every spelling of an open end reaches back over other words" {
  expect summary("1850 (Paris) {each("and later", "or after", "or slightly later")}")
    .starts_with("1850.. | 1850 or later | Paris")
  expect summary("1850 (Paris) {each("or later?", "or possibly later")}")
    == "1850..?? | possibly 1850 or later | Paris"
}

test "an open end may be a heading for its date" {
  expect summary(each("terminus post quem: 1850", "at the earliest 1850", "at the earliest: 1850"))
    == "1850.. | 1850 or later"
  expect summary("from: 1850 to: 1860") == "1850..1860 | 1850–1860"
  expect is_refused("not: 1850")
}

const open_ends = """
  * or ~|* and ~|* or slightly ~|* or possibly ~|* (or ~)|* or ~?|* or ^|* and ^|* at the %
  at the % *|at the %: *|not # *|not #: *
  """

test "an open end stays open, however it's spelled and whatever is near" (house: House, seed: u64) {
  reader = house.reader()
  var rng = random.new(seed)
  for _ in 0..200 {
    is_later = rng.chance(0.5)
    date = pick(edit rng, "1850|c. 1850|1850-60|500 BC|the 1850s|late 18th century|Ming")
    place = pick(edit rng, "|| (Paris)| in Paris|, Paris,")
    spelling = pick(edit rng, open_ends)
      .replace("~", if is_later { "later" } else { "earlier" })
      .replace("^", if is_later { "after" } else { "before" })
      .replace("#", if is_later { "before" } else { "after" })
      .replace("%", if is_later { "earliest" } else { "latest" })
    rest = pick(edit rng, "|.|, oak|. Oak|; restored 1900|. Restored 1900|. Later mounts")
    phrase = spelling.replace("*", date + place) + rest
    reading = reader.read(phrase)
    ends = reading.ranges.first().map(range => (range.earliest is none, range.latest is none))
    if ends != (not is_later, is_later) { panic("'{phrase}' gives '{reading.label}'") }
  }
}

test "an open end after brackets reads as it would after each date" (house: House, seed: u64) {
  reader = house.reader()
  var rng = random.new(seed)
  for _ in 0..200 {
    var dates: List<Text> = [
      pick(edit rng, "Qing|late Edo|Georgian|Ming|probably Qing|Edo (1615-1868)"),
      pick(edit rng, "18th century|c. 18th century|17th-18th century|late 18th century"),
      pick(edit rng, "1750|1780-90|c. 1790|1790s|March 1790"),
    ]
    rng.shuffle(edit dates)
    is_later = rng.chance(0.5)
    ending = pick(edit rng, "or ~|and ~|or ^|at the %")
      .replace("~", if is_later { "later" } else { "earlier" })
      .replace("^", if is_later { "after" } else { "before" })
      .replace("%", if is_later { "earliest" } else { "latest" })
    var parted =
      pick(edit rng, "< (=)|< (=)|< (=),|< (=, >)|< (= (>))|< (=) (>)|cast < (=)|< (=) (Canton)")
    var in_each = copy parted
    for at, place in ["<", "=", ">"] {
      parted = parted.replace(place, dates[at])
      in_each = in_each.replace(place, "{dates[at]} {ending}")
    }

    phrase = "{parted} {ending}"
    reading = reader.read(phrase)
    is_open =
      reading.ranges.all(it => (it.earliest is none, it.latest is none) == (not is_later, is_later))
    if not is_open or reading.ranges.is_empty() or reading.ranges != reader.read(in_each).ranges {
      panic("'{phrase}' gives '{reading.label}'")
    }
  }
}

test "a dash or a plus that only parts two things is no open end" {
  expect summary("1750 - (or 1760)") == "1750..1750 / 1760..1760 | 1750 or 1760"
  expect summary("1750 — (restored 1900)")
    == "1750..1750, restored 1900..1900 | 1750, restored 1900"
  expect summary("1750 - date uncertain") == "1750..1750?? | possibly 1750"
  expect summary("1750 - date uncertain with 1850 repairs")
    .ends_with("possibly 1750, repaired 1850")
  expect summary(each("1750 - unknown artist", "1750 - now lost")).starts_with("1750..1750 | ")
  expect summary("1750 + later mounts") == "1750..1750, mounted 1750.. | 1750, mounted later | +"
  expect summary("1750, + AD 1850").starts_with("1750..1750, 1850..1850 | ")
  expect summary(each("1750-(1760)", "1750 to (c. 1760)")).starts_with(" |  | ")
}

test "a dash or a plus with nothing to lead to is an open end" {
  phrase = each("1750- (Paris)", "1750 - present (Paris)", "1750-present in Paris", "1750+ Paris")
  expect summary(phrase) == "1750.. | 1750 or later | Paris"
  expect summary(each("1750 - ?", "1750 - (?)", "1750 +?")) == "1750..?? | possibly 1750 or later"
  expect summary("1750 - (present)").starts_with("1750.. | ")
}

test "or later is no open end before a date, however that begins" {
  date = each("c. 1850", "mid-19th century", "AD 1850", "March 1850", "last quarter 19th century")
  expect summary("1750 or later {date}").starts_with("1750..1750??, ")
}

const remarks = """
  (Paris)|(restored 1900)|(or 1890)|(1890)|(date uncertain)|date uncertain|probably|unknown maker|now in Paris
  present location unknown|later mounts|1890|restored 1900|oak|or later early 1890s
  """

test "whatever parts a date from a remark, its ends stay closed" (house: House, seed: u64) {
  reader = house.reader()
  var rng = random.new(seed)
  for _ in 0..200 {
    date = model.draw_closed(edit rng, house).text
    phrase = "{date}{pick(edit rng, " |, |; | - | — | + ")}{pick(edit rng, remarks)}"
    reading = reader.read(phrase)
    if reading.ranges.any(range => range.role == :making and range.latest is none) {
      panic("'{phrase}' gives '{reading.label}'")
    }
  }
}

test "a limit covers each year that slashes join on" {
  expect summary("before 1520/21") == "..1519 / ..1520 | before 1520 or before 1521"
  expect summary("after 480/470 BC") == "-479.. / -469.. | after 480 BC or after 470 BC"
  expect summary("by 1520/21/22").starts_with("..1520 / ..1521 / ..1522 | ")
  expect summary("since c. 1520/21").starts_with("~1515.. / ~1516.. | ")
}

test "a limit covers decades, centuries and periods after a slash too" {
  expect summary("before the 16th/17th century")
    == "..1499 / ..1599 | before the 16th century or before the 17th century"
  expect summary("after the 1850s/60s").starts_with("1860.. / 1870.. | ")
  expect summary("by Ming/Qing").starts_with("..1644 / ..1912 | ")
  expect summary("since the early/late 18th century").starts_with("1700.. / 1767.. | ")
  expect summary("before the 2nd/1st millennium BC").starts_with("..-2000 / ..-1000 | ")
}

test "a limit covers nothing else" {
  expect summary("before 1520 or 1521") == "..1519 / 1521..1521 | before 1520 or 1521"
  expect summary("before 1520/21 or 1530").starts_with("..1519 / ..1520 / 1530..1530 | ")
  expect summary("before 1520/after 1530").starts_with("..1519 / 1531.. | ")
  expect summary("before 1520/30 or later").starts_with("..1519 / 1530.. | ")
  expect summary("before the 16th/17th-18th century").starts_with("..1499 / 1600..1799 | ")
  expect summary("by 1520/21", Conventions { slash: :span }) == "..1521 | 1520–1521 or earlier"
  expect is_refused(each("from 1520/21", "between 1520/21", "not before 1520/21 or after 1530"))
}

test "each limit means the same before years with slashes as before each of them" (seed: u64) {
  reader = Reader.new(Conventions {})
  var rng = random.new(seed)
  for _ in 0..100 {
    limit =
      pick(edit rng, "before|pre-|<|by|until|not after|after|post-|since|not before|in or after")
    form = pick(edit rng, "*|*|c. *|* BC|AD *|March *")
    var years = List.filled_by(rng.between(2, 4), _ => rng.between(100, 2000))
    written = years.map(year => form.replace("*", "{year}"))
    phrase = "{limit} {written.join(pick(edit rng, "/| / "))}"
    reading = reader.read(phrase)

    // The 963 of "1962/963" is the very next year.
    for at in 1..years.size {
      next = years[at - 1] + if form == "* BC" { -1 } else { 1 }
      if next % 1000 == years[at] { years[at] = next }
    }

    expected = reader.read(years.map(year => "{limit} {form.replace("*", "{year}")}").join(" or "))
    if reading != expected or reading.ranges.size != years.size {
      panic("'{phrase}' gives '{reading.label}'")
    }
  }
}
