# datephrase

A library that turns a museum catalog's date phrases into labeled ranges of years, for a Rust
importer to store and search. It keeps doubt, open ends and alternatives, returns the words that it
couldn't use, and writes a standard wording for the gallery label.

| Phrase | Ranges | Label |
|-|-|-|
| late 18th century, altered about 1850 | made 1767..1799; altered 1845..1855, approximate | late 18th century, altered about 1850 |
| 1790 or 1810? | made 1790 or 1810, each possible | possibly 1790 or possibly 1810 |
| Ming dynasty, with later mounts | made 1368..1644; mounted 1368.. | Ming dynasty, mounted later |
| ca. 500-480 B.C. | made -525..-455, approximate | about 500–480 BC |
| 2500 ± 150 BC | made -2650..-2350, approximate | about 2500 BC ± 150 |
| 19th century, in 16th-century style | made 1800..1899, with "16th-century style" unused | 19th century |
| Sèvres, not before 1756 | made 1756.., with "Sèvres" unused | 1756 or later |

## Using it from Rust
Build the crate, and add `stet_datephrase = { path = "dist/rust" }` to your dependencies, with the
path from your Cargo.toml.

    stet release --lib rust datephrase.stet -o dist/rust

```rust
use stet_datephrase::{Conventions, Period, Reader};

fn main() -> Result<(), Box<dyn std::error::Error>> {
    let mut house = Conventions::standard()?;
    house.about.year = 10;
    house.periods.push(Period::with_defaults("Heian period".into(), 794, 1185));
    let reader = Reader::new(&house)?; // Make it once. Threads can share it.

    let reading = reader.read("late 18th c., modified ca. 1850")?;
    if !reading.unused.is_empty() {
        eprintln!("have a curator check {:?}", reading.unused);
    }

    assert_eq!(reading.label, "late 18th century, altered about 1850");
    let range = &reading.ranges[1];
    assert_eq!((range.event.as_str(), range.earliest, range.latest), ("altered", Some(1840), Some(1860)));
    Ok(())
}
```

- **Have a person check any phrase with unused words.** They may change what it means.
- **Store each range as its own row.** Ranges with the same `group` are alternatives, and merging
  them would claim the years between. `role` tells making from alteration and later history.
- Years BC are negative, so -44 is 44 BC. Both ends are included, and `None` is an open end.

hosts/rust is a small importer. Once the crate is built, this prints what it makes of a sample
catalog. Add `-- 1790` to list only what may have been made in that year.

    cargo run -q --manifest-path hosts/rust/Cargo.toml < hosts/rust/sample.tsv

## House conventions
| Field | Default |
|-|-|
| `early`, `mid`, `late` | 0–33%, 33–67% and 67–100% of a century, decade or period |
| `beginning`, `end` | Its first and last 10% |
| `about` | Years added on each side: 5 for a year AD or a decade, 25 for a year BC, a century or a period, and 250 for a millennium. A margin that the phrase states takes its place |
| `century_start` | The 18th century is 1700–1799, and not 1701–1800 |
| `hundreds` | "1800s" is a hundred years, and not ten |
| `slash` | "1850/1860" is two alternatives, and not a span |
| `latest_year` | A number after 2100 isn't a date |
| `era_style` | Labels say BC and AD, and not BCE and CE |
| `periods` | Fourteen well-known ones. Replace them with your own |
| `events` | Designed, cast, altered, restored, acquired and 22 more |
| `synonyms` | None. Each gives a known word another spelling, such as "Jh." for "century" |

NOTES.md says how doubtful cases are read, and tests/ has many examples.

## Limits
- **A list of styles is refused whole, and may take the object's date with it.** "20th century, 17th
  or 18th century style" gives no range, since all three could be styles. Nor do "20th century, 16th,
  17th century style" and "19th century, 5th century BC style". A semicolon after the object's date
  keeps it.
- **A style's date can be taken for the object's if other words part it from "style",** as in
  "Victorian Gothic style" or "in the style of Louis XV (1715-1774)". Such a phrase always has unused
  words.

## What's proved, and what's tested
**Proved, for every phrase and all conventions:**
- No range runs backward, or begins or ends on a year zero.
- A range that's marked probable, possible or approximate has "probably", "possibly" or "about" in
  its wording, and the label contains that wording.
- Reading a phrase ends, and no index or sum in it can fail. That unused words are cut from within
  the phrase is checked at run time.

**Proved, once the words have been parsed:**
- Each alternative gets its own range, with the years and marks that it would have alone.
  Alternatives that are single exact years cover no other year.
- A span between two exact years gets just those ends, or is refused if it's written backward.
- A single year with a stated margin is approximate, and reaches just that many years each way.
- "Before" has no first year, "after" and "later" have no last one, and a plain date has both.

**Only tested:** the parsing itself, including finding each "or" and each stated margin, telling a
style's date from the object's, and deciding which date a mark of doubt belongs to; that every parsed
date reaches the result; the years of centuries, parts, periods and the house's margins; that unused
words come back; that a label reads back as the same ranges; that huge phrases are read quickly; and
the Rust caller.
