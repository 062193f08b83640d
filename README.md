# datephrase

A museum can't search its catalog by date while the dates are phrases such as "late 18th century,
altered about 1850". This library reads such a phrase, and gives the museum's Rust importer ranges of
years to store and search. It keeps doubt, open ends and alternatives. It also returns any words that
it couldn't use, a standard wording for the gallery label, and a short date for lists.

| Phrase | Ranges | Label |
|-|-|-|
| late 18th century, altered about 1850 | made 1767..1799; altered 1845..1855, approximate | late 18th century, altered about 1850 |
| 1790 or 1810? | made 1790 or 1810, each possible | possibly 1790 or possibly 1810 |
| Ming dynasty, with later mounts | made 1368..1644; mounted 1368.. | Ming dynasty, mounted later |
| Edo period (1615-1868), 18th century | made 1700..1799 | Edo period (1615–1868), 18th century |
| Ming dynasty, 18th century | made 1368..1644; made 1700..1799, and the dates disagree | Ming dynasty; 18th century |
| Ming (15th century) or Qing (19th century) | made 1400..1499 or 1800..1899 | Ming dynasty, 15th century or Qing dynasty, 19th century |
| ca. 500-480 B.C. | made -525..-455, approximate | about 500–480 BC |
| 2500 ± 150 BC | made -2650..-2350, approximate | about 2500 BC ± 150 |
| 19th century, in 16th-century style | made 1800..1899, with "16th-century style" unused | 19th century |
| 1750 (made), 1850 (altered) | made 1750..1750; altered 1850..1850 | 1750, altered 1850 |
| Sèvres, not before 1756 | made 1756.., with "Sèvres" unused | 1756 or later |

Each range has an event, such as "made" or "altered". The events that helped to make the object, such
as "designed" and "cast", are its *making*. Two dates for one making can *narrow* each other to one
range, as the Edo period and the 18th century do above. A date that isn't safe to read is *refused*: it
gives no range, and its words come back as unused.

## Try it
You need `stet` and `cargo`. From this folder, build the library as a Rust crate:

    stet release --lib rust datephrase.stet -o dist/rust

hosts/rust is a small importer that uses it. Each line of its input has an object's number, a tab and
a date phrase.

    printf 'A1\tlate 18th c., altered ca. 1850\nA2\tSèvres, 1790 or 1810?\n' |
      cargo run -q --manifest-path hosts/rust/Cargo.toml

It prints each object's label, and then what else it read:

    A1: late 18th century, altered about 1850
      short date: 1767–1799
      made 1767..1799
      altered 1845..1855 approximate
    A2: possibly 1790 or possibly 1810
      made 1790..1790 possible
      or 1810..1810 possible
      unused: Sèvres

Add `-- 1790` to the command to list only what may have been made in that year. There's a longer
catalog to try in hosts/rust/sample.tsv.

## Use it in your importer
Add `stet_datephrase = { path = "dist/rust" }` to your dependencies, with the path from your
Cargo.toml. This program changes two conventions, and reads one phrase:

```rust
use stet_datephrase::{Conventions, Period, Reader};

fn main() -> Result<(), Box<dyn std::error::Error>> {
    let mut house = Conventions::standard()?;
    house.about.year = 10;
    house.periods.push(Period::with_defaults("Heian period".into(), 794, 1185));
    let reader = Reader::new(&house)?; // Make it once. Threads can share it.

    let reading = reader.read("Heian period, 12th c., modified ca. 1850")?;
    println!("{} ({})", reading.label, reading.short_date);
    for range in &reading.ranges {
        println!("{}: {:?} to {:?}", range.event, range.earliest, range.latest);
    }
    if !reading.unused.is_empty() || reading.dates_disagree {
        println!("Have a curator check this one.");
    }
    Ok(())
}
```

It prints:

    Heian period, 12th century, altered about 1850 (1100–1185)
    made: Some(1100) to Some(1185)
    altered: Some(1840) to Some(1860)

- **Have a person check any phrase with unused words.** They may change what it means.
- **Do the same if `dates_disagree` is true.** Two dates for one making share no year, and each has
  kept its own range.
- **Store each range as its own row.** Ranges with the same `group` are alternatives, and merging
  them would claim the years between. `role` tells making from alteration and later history.
- **In a list of results, show `short_date`, or the label if it's empty.** Search by the ranges.
- Years BC are negative, so -44 is 44 BC. Both ends are included, and `None` is an open end.

## Short dates
A short date says in figures when the object was made. It runs from the earliest year of the ranges
of making to their latest, margins included, and has its eras in the house's style. It says "or later"
or "or earlier" for an open end, begins with "c. " if any of those ranges is approximate, and ends with
"?" if any is probable or possible. Alterations and later history don't count.

| Phrase | Short date |
|-|-|
| Edo period (1615–1868), late 18th century, restored about 1950 | 1767–1799 |
| modeled ca. 1880, cast 1925 | c. 1875–1925 |
| probably 1750s | 1750–1759? |
| 1936, printed later | 1936 or later |
| Han dynasty | 206 BC to AD 220 |

It's empty if there's no date of making, if the dates disagree, or if the making is open at both ends.
It's also empty for "1790 or 1810" and "1850, possibly 1870", since a span would claim the years
between. Alternatives that leave no year out have one, so "17th or 18th century" gives "1600–1799".

## House conventions
The house is your museum, and `Conventions` holds what it means by its words.

| Field | Default |
|-|-|
| `early`, `mid`, `late` | 0–33%, 33–67% and 67–100% of a century, decade or period |
| `beginning`, `end` | Its first and last 10% |
| `about` | Years added on each side: 5 for a year AD or a decade, 25 for a year BC, a century or a period, and 250 for a millennium. A margin that the phrase states takes its place |
| `century_start` | The 18th century is 1700–1799, and not 1701–1800 |
| `hundreds` | "1800s" is a hundred years, and not ten |
| `slash` | "1850/1860" is two alternatives, and not a span |
| `latest_year` | A number after 2100 isn't a date |
| `era_style` | Labels and short dates say BC and AD, and not BCE and CE |
| `periods` | Fourteen well-known ones. Replace them with your own |
| `events` | Designed, cast, altered, restored, acquired and 22 more |
| `synonyms` | None. Each gives a known word another spelling, such as "Jh." for "century" |

The defaults are only a start, so check them against your museum's practice. NOTES.md says how
doubtful cases are read, and tests/ has many examples.

## What's proved, and what's tested
A proof holds for every phrase and all conventions, while a test only tries some. The proofs are about
what becomes of the dates once the reader has picked them out. Picking out the right dates, and working
out most of their years, are only tested. So a phrase can be misread and still meet every proof, as
those under Limits do. To check it all, run `stet prove --thorough`, and then
`stet test --thorough --scripts`.

### What a museum can rely on
These are proved.

- **Every range is a valid one.** It never runs backward, and never begins or ends on a year zero.
- **Doubt isn't lost.** If the reader recognizes a word such as "probably", "?" or "about", then some
  range is marked at least as strongly, or the word comes back as unused. On a range with no last year,
  "about" may become "possibly". If it's inside a date that isn't refused, it's on that date's own range.
- **The label shows that doubt.** It says "probably", "possibly" or "about" if any range is marked so.
  It holds the wording of each range that wasn't narrowed, and that wording has its doubt first.
- **Unknown words come back.** Each word that the reader doesn't recognize is returned as unused,
  exactly as it was written.
- **Alternatives stay separate.** Where the reader takes two dates to be joined by "or", and doesn't
  refuse them, each gets its own range, even if it's then narrowed. So two single years never cover the
  years between them. The same goes for a slash, unless the house makes that a span. The proof leaves
  out an "or" before a date that ends with "or later" or the like.
- **Narrowing is safe.** A narrowed range has every year that both dates allow, and none that neither
  allows or that lies in a gap between the alternatives of one. It has the greater doubt of the two,
  and is approximate if either is. If one of the two is surer, none of its years is lost. Dates are only
  said to disagree if one of them, or one of its alternatives, shares no year with the other.
- **A short date hides nothing of the making.** If there is one, it runs from the earliest year of the
  making to the latest, and shows any open end. It has "c." just if a range of making is approximate,
  and "?" just if one is doubtful. If the making has one event, it never spans a gap between ranges
  that share a `group`, or between any of them if one is doubtful. It's only empty if the reader finds a
  gap between alternatives, the dates disagree, or the making has no year to show.
- **No phrase hangs or crashes the import.** Reading always ends, and no index or sum in it can fail.
  One thing is checked on every call instead, which is that unused words lie within the phrase.

The rest is proved of each date that isn't refused, before any narrowing. Narrowing may then change its
years or close an open end, so "Ming dynasty, 16th century or later" ends in 1644.

- **Written years aren't moved.** Once its numbers are worked out, a span between two exact years gets
  just those ends, or is refused if they run backward. A year with a stated margin, such as "1200 ±
  100", is approximate, and reaches just that far each way.
- **Open ends stay open.** "Or later" straight after a date leaves it no last year, and "or earlier" no
  first. "After" and "before" do the same, unless they're one end of a span. No end is open unless the
  reader takes a word or a sign to open it.
- **"Later" isn't cut short.** An event that's only "later", as in "with later mounts", covers every
  year from the start of the last date of making before it.

### What's only tested
The tests use handwritten phrases and drawn ones, and compare many of the drawn ones with plain models
that share no code with the reader. They are all that checks these:

- Recognizing words and punctuation, and telling where a date begins and ends. That includes telling
  the object's date from a style's, a size or a margin, and whether a dash, a plus or "or later" is an
  open end.
- Working out eras, shortened years such as "1850-60", and the years of decades, centuries, periods,
  their parts and the house's "about".
- Which event a date belongs to, and which date gets a word of doubt or an open end that stands apart.
- Which dates are alternatives and share a `group`, as in "Ming, 15th century, or Qing, 19th century".
- Which dates narrow each other, that they narrow as far as they should, that a stated margin is never
  cut, and that a sure date keeps its years when a third date is added.
- That good dates are read at all, and bad ones refused. A reader that refused every date would keep
  most of the proved rules.
- That a known word which wasn't used comes back, if it isn't one of doubt.
- That a label reads back as the same ranges, and so keeps alternatives apart and ends open.
- How a short date's years and eras are written, that it isn't left empty for a gap that isn't there,
  and that it doesn't span two events that are alternatives, as in "painted 1850 or printed 1860".
- That huge phrases are read quickly, and that the Rust importer works.

## Limits
### Misread with no warning
These have no unused words, and their dates don't disagree, so nothing asks a curator to look.

- **Two limits can each get an open range,** so that a search for any year finds the object. That's so
  in "1750 at the earliest, 1760 at the latest", "from 1750, until 1760", "after 1750; before 1760" and
  "after 1520/21 and before 1530". "1740-1760, before 1756" keeps an open range too.
- **A day or a size can become a year.** "August 24, AD 79" was also made in AD 24, "24-25 August AD
  79" runs from AD 24, and `1750, 120"` was also made in AD 120.
- **"1800s" and its like can get the wrong length.** They're a decade in a span with a decade, so "late
  1800s to 1920s" begins in 1806. But "1890s or 1900s" reaches to 1999.
- **A word before a date can be misunderstood.** "Not dated later than 1750" gives the years after
  1750, and "may date from 1750" gets an open end.
- **An event can take the object's date,** since it takes the dates after it, to the end of its
  sentence. A date after a comma is only the object's if the phrase has no other date of making, and if
  it and its alternatives end before the event's date begins, as in "acquired 1950, 18th century". So
  "acquired 1950, 20th century", "acquired before 1950, 18th century", "with later mounts, 1750",
  "Restoration period, 1670" and "Acquired in the 1950s. Ming dynasty" have no date of making.
  "Acquired 1950, Ming dynasty, 18th century" was made in just the period, since the two don't narrow.
- **What's beside brackets can go to the wrong date.** "1750 (restored 1850), date uncertain" doubts
  only the restoration, and "Ming dynasty (restored), 16th century" was restored in the Ming dynasty.
- **A dash can make a span where it only parts two dates.** "Qing dynasty — 19th century" gives
  1644..1899, and "Ming dynasty - 18th-century mounts" has no date of making.
- **Alternatives can be divided in the wrong place.** "Between 1750 and 1760 or 1800 and 1810" loses
  its second span, and "18th century, second half, or early 19th century" offers the second half of the
  19th. If an event comes between a period and its date, the "or" only joins the two dates beside it,
  so "Ming, made 15th century, or Qing, made 19th century" has all of both periods.
- **A period can keep years that a finer date rules out.** Without a comma, as in "Ming dynasty 18th
  century", dates neither narrow nor disagree. "Ming dynasty, 1368-1644, 16th century" gives the whole
  dynasty, since its years aren't in round brackets.
- **The names of a house's own periods can be misread.** A lone "Early" only borrows the rest of a name
  in a span or a choice with the whole of that period, as in "Early to Late Bronze Age". In "Early and
  Late Bronze Age" and "Early to mid Late Bronze Age" it's the early part of the Late Bronze Age. And a
  "Late Period" takes those words everywhere, even in "Ming dynasty, late period".
- **A year BC is only taken as shortened if it's the very next one, after a slash,** as in "447/6 BC".
  So "447/5 BC" offers 5 BC, and "520-10 BC" ends in 10 BC.
- **A margin can be taken for a year** if it comes before its own, as in "± 100 1200". NOTES.md has the
  margins after a comma that are read as dates.
- **A short date spans all the steps of a making.** It's only for showing, and needn't read back. So
  "carved 1750 or 1850, painted 1750 or 1850" gives "1750–1850", though no range has 1800, and "begun
  1503, completed before 1519" gives just "1518 or earlier".

### Misread, with unused words
A curator who checks the phrases with unused words will see these.

- **A denial can be missed.** "Never restored, 18th century" was restored then, and "cannot be later
  than 1750" gives the years after 1750.
- **A style's date can be taken for the object's if other words or punctuation part it from "style".**
  That's so in "Victorian Gothic style", "Qing (1650-1700) style", "in the style of Louis XV
  (1715-1774)", "style: 18th century" and "20th century, Ming style (15th century)".
- **An alteration's date is taken for a date of making** unless its event is before it, a noun just
  after it, or alone in round brackets just after it. That's so in "1750, 1850 (partly restored)", "1750,
  with 19th-century gilt mounts" and "1750, re-painted 1850". It's also so for a phrase's first date if
  there would be no other date of making, as in "1850 (restored)", and for all of "1750, 1850 or 1860
  (altered)", which is one list of alternatives.
- **Other words can break a date in two.** "1850 (Paris) - 1860" gives just 1850, "500 (Athens) or 400
  BC" offers AD 500, and "10 500 BC" gives 500 BC. In "1850 (Paris) or 1860 (restored)", only 1860 is
  restored. In "18th century with 19th-century mounts, or 20th century", the first century is sure.
- **Words that aren't about the date can look as if they were,** as in "Han van Meegeren", "1850, near
  Paris" and "1750, 120 inches".
- **Two dates don't narrow or disagree if an unused word is between them or in either one's clause,**
  since it may name a part or a reign mark, as in "Edo period, 19th-century hilt". Brackets, a colon and
  a dot after a word don't end the clause, so "Edo period, 18th century (Japan)" and "hilt: Edo period,
  18th century" give two ranges, though "Japan, Edo period, 18th century" gives one.
- **A margin, doubt or an open end can miss its date.** The 1200 of "1200, Oxford 1987 ± 100" stays
  exact. "1750, restored vase of uncertain date" has a sure label, since the doubt is in the clause of
  an alteration with no date. And "1500; Vase (18th century) or later" opens the 1500 too.

### Refused, though a person could read them
- **Some common forms aren't known,** such as "1920s and 30s", "June 5-10, 1889" and "18c.".
- **A list of styles is refused whole, and may take the object's date with it.** "20th century, 17th
  or 18th century style" gives no range, since all three could be styles. Nor do "20th century, 16th,
  17th century style" and "19th century, 5th century BC style". A semicolon after the object's date
  keeps it.
- **Alternatives that each have a period take just one finer date each,** so "Edo period, 18th century,
  1750s, or Meiji period, 1900" is refused.
