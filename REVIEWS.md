# Reviews

## 2027-01-07, at a4b3f44
I read the code, and ran about 700 handwritten phrases through the Rust importer, some of them under
other house conventions. In over a million drawn phrases, none crashed, and every label read back as
the same ranges. None of 1,500 phrases with 10,000 repeats took much over a tenth of a second.

### Bugs, worst first
The conventions are the standard ones, except in 3. In 1 to 6 there's no warning: no words are unused,
and the dates don't disagree.

1. **Two alternatives that each have a period and a date claim the years between them.**
   - Input: "Ming dynasty, 15th century, or Qing dynasty, 19th century".
   - Right: 1400..1499 or 1800..1899, with no short date, or else a warning. SPEC.md says that
     alternatives never become a claim about the years between them.
   - Got: four sure ranges, 1368..1644, then 1400..1499 or 1644..1912, then 1800..1899. The short date
     is "1368–1912", and a search for 1700 finds the object. The label offers the wrong choice: "Ming
     dynasty; 15th century or Qing dynasty; 19th century".
   - Likewise, "Edo period, 1650, or Meiji period, 1900" gives "1603–1912". "Ming dynasty (15th
     century) or Qing dynasty (19th century)" gives "1368–1912?", though its "or" is unused.
2. **"Or later" after a date in brackets is lost from the range.**
   - Input: "Qing dynasty (18th century) or later".
   - Right: a range from 1700 that goes on past 1799. SPEC.md keeps open ends. Rule 4 lets narrowing
     close one, but these words come after both dates, so the century can't be what closes them.
   - Got: 1700..1799 and the short date "1700–1799", just as without "or later". A search for 1850
     misses the object. The label is "Qing dynasty or later, 18th century".
   - Likewise with "or earlier" and "onward". "Edo period (1750) or later" gives exactly 1750.
3. **A span of periods that share their last words gets the wrong years.**
   - Input: "Middle to Late Bronze Age", in a house with an Early Bronze Age (3300–2001 BC), a Middle
     Bronze Age (2000–1551 BC) and a Late Bronze Age (1550–1200 BC).
   - Right: -2000..-1200, or a refusal. The phrase names both periods.
   - Got: -1435..-1200, which has no year of the Middle Bronze Age, labeled "mid-Late Bronze Age to
     Late Bronze Age".
   - Likewise, "Middle-Late Bronze Age" gives -1435..-1315, and "Early or Middle Bronze Age" has no
     year before 2000 BC.
4. **A day before "AD" becomes a year.**
   - Input: "August 24, AD 79".
   - Right: 79..79, labeled "24 August AD 79", as "August 24, 79 AD" is.
   - Got: two dates of making, 24..24 and 79..79. The label is "August AD 24; AD 79", and the short
     date is "AD 24–79". "March 15, AD 44" goes the same way.
5. **A second span after "between" falls apart.**
   - Input: "between 1750 and 1760 or 1800 and 1810".
   - Right: 1750..1760 or 1800..1810, as when "between" is repeated, or a refusal.
   - Got: 1750..1760 or 1800..1800, and a separate, sure 1810..1810. The label is "1750–1760 or 1800;
     1810", and a search for 1805 misses the object.
6. **"May date from" gets an open end.**
   - Input: "may date from 1750".
   - Right: 1750..1750, possible. NOTES.md gives "dates from 1850" no open end, and "probably dates
     from 1750" has none.
   - Got: 1750.., possible, labeled "possibly 1750 or later", so every later year finds it.
7. **An alteration between two alternatives makes the first sure, and the short date spans the gap.**
   - Input: "18th century with 19th-century mounts, or 20th century".
   - Right: each making is only possible and there's no short date, as for "18th century (restored
     1850) or 20th century". The reader itself takes both centuries for dates of making (rule 3).
   - Got: a sure 1700..1799, a possible 1900..1999, and the short date "1700–1999?". The "or" is unused.
   - Likewise, "1750, restored 1800; or 1900" gives "1750–1900?".
8. **An event that's denied is stated as a fact.**
   - Input: "never restored, 18th century".
   - Right: made 1700..1799, with "never restored" unused, as for "18th century, never restored".
     NOTES.md says that a denied event is refused.
   - Got: restored 1700..1799, no date of making, and the label "restored 18th century". Only "never"
     is unused.
   - Likewise, "Edo period, no later additions, 18th century" is labeled "Edo period, added to 18th
     century".

### For the owner to decide
These are named in README.md or NOTES.md, or could be deliberate, but each could hurt a user.

With no warning:
- Alternatives without an "or" are spanned. "Probably 16th century but possibly 19th century" has the
  short date "1500–1899?". Should it be empty, as that of "16th or 19th century" is?
- So are alternatives in a making of several steps, even where no choice of them needs the years
  between. "Carved 1750 or 1850, painted 1750 or 1850" gives "1750–1850".
- One open step hides a known year. "Begun 1503, completed before 1519" gives "1518 or earlier", as
  the ticket asks.
- An event takes the object's date, so that no search by making finds it. That's so in "acquired 1950,
  20th century", "with later mounts, 1750" and "Restoration period, 1670". A full stop after a word
  doesn't end the event, so "Acquired in the 1950s. Ming dynasty" was acquired in the Ming dynasty.
- "1890s or 1900s" and "1900s/10s" reach to 1999, since "1900s" is only a decade in a span.
- "After 1520/21 and before 1530" gives open ranges, so a search for any year finds it.
- `1750, 120"` was also made in AD 120, and has the short date "AD 120–1750".

With unused words:
- A style's date becomes the object's (rule 9). "20th century, Ming style (15th century)" gives
  "1400–1999", and "Victorian Gothic style" gives "1837–1901".
- So does an alteration's. "1750, with 19th-century gilt mounts" gives "1750–1899".
- Any unknown word stops narrowing. "Edo period, 18th century (Japan)" gives "1603–1868".
- Other words break a date in two. "500 (Athens) or 400 BC" offers AD 500.
- Some common forms are refused whole, such as "1920s and 30s", "June 5-10, 1889" and "18c.".
