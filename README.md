# datephrase

A library that turns a museum catalog's date phrases into labeled ranges of years, for a Rust
importer to store and search. It keeps doubt, open ends and alternatives, returns the words that it
couldn't use, and writes a standard wording for the gallery label and a short date for lists.

| Phrase | Ranges | Label |
|-|-|-|
| late 18th century, altered about 1850 | made 1767..1799; altered 1845..1855, approximate | late 18th century, altered about 1850 |
| 1790 or 1810? | made 1790 or 1810, each possible | possibly 1790 or possibly 1810 |
| Ming dynasty, with later mounts | made 1368..1644; mounted 1368.. | Ming dynasty, mounted later |
| Edo period (1615-1868), 18th century | made 1700..1799 | Edo period (1615–1868), 18th century |
| Ming dynasty, 18th century | made 1368..1644; made 1700..1799, and the dates disagree | Ming dynasty; 18th century |
| Ming (15th century) or Qing (19th century) | made 1400..1499 or 1800..1899 | Ming dynasty, 15th century or Qing dynasty, 19th century |
| ca. 500-480 B.C. | made -525..-455, approximate | about 500–480 BC |
| 2500 ± 150 BC | made -2650..-2350, approximate | about 2500 BC ± 150 |
| 19th century, in 16th-century style | made 1800..1899, with "16th-century style" unused | 19th century |
| 1750 (made), 1850 (altered) | made 1750..1750; altered 1850..1850 | 1750, altered 1850 |
| Sèvres, not before 1756 | made 1756.., with "Sèvres" unused | 1756 or later |

## Using it from Rust
Build the crate, and add `stet_datephrase = { path = "dist/rust" }` to your dependencies, with the
path from your Cargo.toml.

    stet release --lib rust datephrase.stet -o dist/rust

```rust
use stet_datephrase::{Conventions, Period, Reader};

fn main() -> Result<(), Box<dyn std::error::Error>> {
    let mut house = Conventions::standard()?;
    house.about.year = 10;
    house.periods.push(Period::with_defaults("Heian period".into(), 794, 1185));
    let reader = Reader::new(&house)?; // Make it once. Threads can share it.

    let reading = reader.read("late 18th c., modified ca. 1850")?;
    if !reading.unused.is_empty() {
        eprintln!("have a curator check {:?}", reading.unused);
    }

    assert_eq!(reading.label, "late 18th century, altered about 1850");
    assert_eq!(reading.short_date, "1767–1799");
    let range = &reading.ranges[1];
    assert_eq!((range.event.as_str(), range.earliest, range.latest), ("altered", Some(1840), Some(1860)));
    Ok(())
}
```

- **Have a person check any phrase with unused words.** They may change what it means.
- **Do the same if `dates_disagree` is true.** Two dates for one making share no year, and each has
  kept its own range.
- **Store each range as its own row.** Ranges with the same `group` are alternatives, and merging
  them would claim the years between. `role` tells making from alteration and later history.
- **In a list of results, show `short_date`, or the label if it's empty.** Search by the ranges.
- Years BC are negative, so -44 is 44 BC. Both ends are included, and `None` is an open end.

hosts/rust is a small importer. Once the crate is built, this prints what it makes of a sample
catalog. Add `-- 1790` to list only what may have been made in that year.

    cargo run -q --manifest-path hosts/rust/Cargo.toml < hosts/rust/sample.tsv

## Short dates
A short date says in figures when the object was made. It runs from the earliest year of the ranges
of making to their latest, margins included, and has its eras in the house's style. It says "or later"
or "or earlier" for an open end, begins with "c. " if any of those ranges is approximate, and ends with
"?" if any is probable or possible. Alterations and later history don't count.

| Phrase | Short date |
|-|-|
| Edo period (1615–1868), late 18th century, restored about 1950 | 1767–1799 |
| modeled ca. 1880, cast 1925 | c. 1875–1925 |
| probably 1750s | 1750–1759? |
| 1936, printed later | 1936 or later |
| Han dynasty | 206 BC to AD 220 |

It's empty if there's no date of making, if the dates disagree, or if the making is open at both ends.
It's also empty for "1790 or 1810" and "1850, possibly 1870", since a span would claim the years
between. Alternatives that leave no year out have one, so "17th or 18th century" gives "1600–1799".

## House conventions
| Field | Default |
|-|-|
| `early`, `mid`, `late` | 0–33%, 33–67% and 67–100% of a century, decade or period |
| `beginning`, `end` | Its first and last 10% |
| `about` | Years added on each side: 5 for a year AD or a decade, 25 for a year BC, a century or a period, and 250 for a millennium. A margin that the phrase states takes its place |
| `century_start` | The 18th century is 1700–1799, and not 1701–1800 |
| `hundreds` | "1800s" is a hundred years, and not ten |
| `slash` | "1850/1860" is two alternatives, and not a span |
| `latest_year` | A number after 2100 isn't a date |
| `era_style` | Labels and short dates say BC and AD, and not BCE and CE |
| `periods` | Fourteen well-known ones. Replace them with your own |
| `events` | Designed, cast, altered, restored, acquired and 22 more |
| `synonyms` | None. Each gives a known word another spelling, such as "Jh." for "century" |

The defaults are only a start, so check them against your museum's practice. NOTES.md says how
doubtful cases are read, and tests/ has many examples.

## Limits
- **A short date is only for showing, and needn't read back.** It spans all the steps of a making,
  so "modeled 1880, cast 1925 or 1930" gives "1880–1930", though no range has 1900 or 1927.
- **A list of styles is refused whole, and may take the object's date with it.** "20th century, 17th
  or 18th century style" gives no range, since all three could be styles. Nor do "20th century, 16th,
  17th century style" and "19th century, 5th century BC style". A semicolon after the object's date
  keeps it.
- **A style's date can be taken for the object's if other words part it from "style",** as in
  "Victorian Gothic style", "Qing (1650-1700) style" or "in the style of Louis XV (1715-1774)". Such a
  phrase always has unused words.
- **Two dates don't narrow each other if an unused word is between them or in either one's clause,**
  since it may name a part or a reign mark, as in "Edo period, 19th-century hilt". Nor do they
  disagree. Brackets, a colon and a dot after a word don't end the clause, so "Edo period, 18th century
  (Japan)" and "hilt: Edo period, 18th century" give two ranges, though "Japan, Edo period, 18th
  century" gives one.
- **Alternatives that each have a period take just one finer date each.** "Edo period, 18th century,
  1750s, or Meiji period, 1900" is refused. If an event or another word comes between a period and its
  date, the "or" only joins the two dates beside it. So "Ming, made 15th century, or Qing, made 19th
  century" has all of both periods, and no unused words.
- **"1750, 1850 or 1860 (altered)" is one list of alternatives,** since it has the shape of "1850, 1855
  or 1860 (altered)". They're all the object's, and "altered" is unused.
- **An alteration's date is taken for a date of making unless its event is before it, a noun just
  after it, or alone in round brackets just after it.** That's so in "1750, 1850 (partly restored)" and
  "1750, with 19th-century gilt mounts". It's also so for a phrase's first date if there would be no
  other date of making, as in "1850 (restored)". The event comes back as unused.
- **An event takes the dates after it, to the end of its sentence.** A date after a comma is only the
  object's if the phrase has no other date of making, and if it and its alternatives end before the
  event's date begins, as in "acquired 1950, 18th century". So "acquired 1950, 20th century",
  "acquired before 1950, 18th century" and "with later mounts, 1750" have no date of making, and
  "acquired 1950, Ming dynasty, 18th century" has just the period, since the two don't narrow. None has
  unused words.
- **Other words can break a date in two.** "1850 (Paris) - 1860" gives just 1850, "500 (Athens) or 400
  BC" offers AD 500, and "10 500 BC" gives 500 BC. In "1850 (Paris) or 1860 (restored)", only 1860 is
  restored. Each has unused words.
- **A year BC is only taken as shortened if it's the very next one, after a slash,** as in "447/6 BC".
  So "447/5 BC" offers 5 BC, and "520-10 BC" ends in 10 BC. Neither has unused words.
- **A lone "Early" only borrows a period's name in a span or a choice with the whole of that period,** as
  in "Early to Late Bronze Age". In "Early and Late Bronze Age" and "Early to mid Late Bronze Age" it's
  the early part of the Late Bronze Age, and there are no unused words.
- **Two limits make one range only if no slash is between them.** "After 1520/21 and before 1530" gives
  each limit its own open range, and has no unused words.
- **Words that aren't about the date can look as if they were,** as in "Han van Meegeren", "1850, near
  Paris" and "1750, 120 inches". Each has unused words, but a size such as 120" has none.
- **A margin can still be missed.** Its year stays exact if another date stands between them outside
  brackets, as in "1200, Oxford 1987 ± 100", or if the margin comes first. Such a phrase has
  unused words, unless the margin is a bare number before its year, which reads as "about". NOTES.md
  has the margins after a comma that are read as dates.
- **Doubt in the clause of an alteration with no date stays out of the label,** even if it was meant
  for the object, as in "1750, restored vase of uncertain date". It comes back as unused.

## What's proved, and what's tested
The proofs hold for every phrase and all conventions, but they start from the dates that the reader
finds. Finding those dates, working out their years, and telling which are alternatives and where
"or later" belongs, are only tested. So a phrase can be misread with no warning and still meet every
rule here. REVIEWS.md has some that are.

**Proved, of the reading that you get:**
- No range runs backward, or begins or ends on a year zero.
- Each date that's found and isn't refused has its own range, in order, unless it narrows with its
  neighbor, as in "Edo period, 18th century". Even then, alternatives stay separate ranges.
- A narrowed range has every year that both dates allow, and none that neither allows. It has the
  greater doubt of the two, and is approximate if either is. If one date is surer than the other,
  none of its years is lost. If one has alternatives, it has no year that lies between them.
- Dates disagree only if the reader tried to narrow them, and then just if one, or one of its
  alternatives, shares no year with the other.
- No mark that's recognized, such as "probably", "?" or "about", is dropped. It comes back as unused,
  or some range is marked at least as strongly. On a range with no last year, "about" may become
  "possibly".
- A range that's probable, possible or approximate has "probably", "possibly" or "about" in its
  wording and in the label.
- The label contains the wording of each range that wasn't narrowed, and that wording begins with any
  "probably" or "possibly".
- A short date runs from the earliest year of the ranges of making to their latest, and says "or
  later" or "or earlier" for an open end. It begins with "c. " just if one of them is approximate, and
  ends with "?" just if one is doubtful.
- A short date is empty just if there's no date of making, the dates disagree, the making is open at
  both ends, or the reader finds a gap between alternatives.
- If the making has one event, it finds each year that's in no range of making and lies between two
  that share a `group`, or between any two if some range of making is doubtful. Otherwise a short
  date may span alternatives.
- Each word that isn't recognized comes back as unused, exactly as it was written.
- Reading a phrase always ends, and no index or sum in it can fail. That unused words lie within the
  phrase is checked on every call.

**Proved, of each date before it's narrowed.** Narrowing may then change its years, and may close an
open end: "Ming dynasty, 16th century or later" ends in 1644.
- A mark that's written inside a date is on that date's range, and on those joined on after it.
- What follows an "or" gets a new range, and is never the end of a span. So does what follows a slash,
  unless the house makes that a span. The proof leaves out an "or" before a date that ends with "or
  later" or the like, as in "1750 or 1850 or later".
- "Or later" or "onward" straight after a date leaves it with no last year, and "or earlier" with no
  first.
- "Before" has no first year and "after" no last one, unless it's one end of a span.
- Dates have both ends unless something in them, such as "before", "from" or "or later", opens one.
- An event that's only "later" has no last year. It covers every year from the start of the last
  range of making before it, counting that one's alternatives, whatever other dates come between.
- Once shorthand such as "1850 or 60?" is filled out, each alternative has the years and marks that it
  would have alone. Alternatives that are single exact years cover no other year.
- A span between two exact years gets just those ends, or is refused if its years run backward.
- A single year with a stated margin is approximate, and reaches just that many years each way.

**Only tested:**
- Cutting a phrase into words, recognizing them, and finding where a date begins and ends. That
  includes which words are fillers, and whether a dash, a plus or "or later" is an open end.
- Which event a date belongs to. That includes an event in brackets, that its date keeps its years
  and its doubt, whether a dot before an event ends a sentence, and finding the object's date after
  another event's.
- That a margin reads the same however its sign is spelled, and whether a tilde is a dash.
- That "before" and its like cover the dates after a slash, and the refusal of backward months and of
  a slash between a span and a year.
- Which dates narrow each other, that they narrow as far as they should, that written years are only
  cut by a gap between alternatives and stated margins never are, and that a sure date keeps its years
  when a third date is added. Drawn rows of dates are compared with a model that uses sets of years,
  in tests/narrowing_model.tests.
- Telling the "or" of "Ming, 15th century, or Qing, 19th century" from one that only joins the dates
  beside it, and refusing its sides if one doesn't narrow. Drawn sides are compared with what each
  gives alone, in tests/sides.tests.
- Reading a period's own years, and a name that's shared, as in "Middle to Late Bronze Age".
- That good dates are read at all. A reader that refused them would keep most of the proved rules.
- That alternatives share a `group`, and that other dates don't.
- Which date gets a mark that stands apart, or that follows several alternatives, and which gets an
  open end that other words or brackets part from it.
- Working out numbers, eras and shorthand, and the years of decades, centuries, parts, periods and
  the house's margins. Drawn dates and alternatives of every form are compared with a plain model, in
  tests/model.tests.
- Finding each stated margin, and telling a style's date from the object's.
- That a known word which wasn't used comes back, if it isn't a mark.
- That a label reads back as the same ranges, and so keeps alternatives apart and ends open.
- A short date's eras, the order of its years, and how their digits and the dash are written. Drawn
  phrases are compared with a plain model, in tests/short_dates.tests.
- Finding a gap between two events that are alternatives, as in "painted 1850 or printed 1860", and
  finding none where alternatives touch, or where the making has several steps.
- That huge phrases are read quickly, and the Rust caller.
