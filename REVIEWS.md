# Reviews
Each review says what held at its commit. Since then, bugs 1 to 3 of the first and 1 and 2 of the
second have been fixed. So have the short date of "probably 16th century but possibly 19th century",
and "447/6 BC".

## 2027-01-07, at a4b3f44
I read the code, and ran about 700 handwritten phrases through the Rust importer, some of them under
other house conventions. In over a million drawn phrases, none crashed, and every label read back as
the same ranges. None of 1,500 phrases with 10,000 repeats took much over a tenth of a second.

### Bugs, worst first
The conventions are the standard ones, except in 3. In 1 to 6 there's no warning: no words are unused,
and the dates don't disagree.

1. **Two alternatives that each have a period and a date claim the years between them.**
   - Input: "Ming dynasty, 15th century, or Qing dynasty, 19th century".
   - Right: 1400..1499 or 1800..1899, with no short date, or else a warning. SPEC.md says that
     alternatives never become a claim about the years between them.
   - Got: four sure ranges, 1368..1644, then 1400..1499 or 1644..1912, then 1800..1899. The short date
     is "1368–1912", and a search for 1700 finds the object. The label offers the wrong choice: "Ming
     dynasty; 15th century or Qing dynasty; 19th century".
   - Likewise, "Edo period, 1650, or Meiji period, 1900" gives "1603–1912". "Ming dynasty (15th
     century) or Qing dynasty (19th century)" gives "1368–1912?", though its "or" is unused.
2. **"Or later" after a date in brackets is lost from the range.**
   - Input: "Qing dynasty (18th century) or later".
   - Right: a range from 1700 that goes on past 1799. SPEC.md keeps open ends. Rule 4 lets narrowing
     close one, but these words come after both dates, so the century can't be what closes them.
   - Got: 1700..1799 and the short date "1700–1799", just as without "or later". A search for 1850
     misses the object. The label is "Qing dynasty or later, 18th century".
   - Likewise with "or earlier" and "onward". "Edo period (1750) or later" gives exactly 1750.
3. **A span of periods that share their last words gets the wrong years.**
   - Input: "Middle to Late Bronze Age", in a house with an Early Bronze Age (3300–2001 BC), a Middle
     Bronze Age (2000–1551 BC) and a Late Bronze Age (1550–1200 BC).
   - Right: -2000..-1200, or a refusal. The phrase names both periods.
   - Got: -1435..-1200, which has no year of the Middle Bronze Age, labeled "mid-Late Bronze Age to
     Late Bronze Age".
   - Likewise, "Middle-Late Bronze Age" gives -1435..-1315, and "Early or Middle Bronze Age" has no
     year before 2000 BC.
4. **A day before "AD" becomes a year.**
   - Input: "August 24, AD 79".
   - Right: 79..79, labeled "24 August AD 79", as "August 24, 79 AD" is.
   - Got: two dates of making, 24..24 and 79..79. The label is "August AD 24; AD 79", and the short
     date is "AD 24–79". "March 15, AD 44" goes the same way.
5. **A second span after "between" falls apart.**
   - Input: "between 1750 and 1760 or 1800 and 1810".
   - Right: 1750..1760 or 1800..1810, as when "between" is repeated, or a refusal.
   - Got: 1750..1760 or 1800..1800, and a separate, sure 1810..1810. The label is "1750–1760 or 1800;
     1810", and a search for 1805 misses the object.
6. **"May date from" gets an open end.**
   - Input: "may date from 1750".
   - Right: 1750..1750, possible. NOTES.md gives "dates from 1850" no open end, and "probably dates
     from 1750" has none.
   - Got: 1750.., possible, labeled "possibly 1750 or later", so every later year finds it.
7. **An alteration between two alternatives makes the first sure, and the short date spans the gap.**
   - Input: "18th century with 19th-century mounts, or 20th century".
   - Right: each making is only possible and there's no short date, as for "18th century (restored
     1850) or 20th century". The reader itself takes both centuries for dates of making (rule 3).
   - Got: a sure 1700..1799, a possible 1900..1999, and the short date "1700–1999?". The "or" is unused.
   - Likewise, "1750, restored 1800; or 1900" gives "1750–1900?".
8. **An event that's denied is stated as a fact.**
   - Input: "never restored, 18th century".
   - Right: made 1700..1799, with "never restored" unused, as for "18th century, never restored".
     NOTES.md says that a denied event is refused.
   - Got: restored 1700..1799, no date of making, and the label "restored 18th century". Only "never"
     is unused.
   - Likewise, "Edo period, no later additions, 18th century" is labeled "Edo period, added to 18th
     century".

### For the owner to decide
These are named in README.md or NOTES.md, or could be deliberate, but each could hurt a user.

With no warning:
- Alternatives without an "or" are spanned. "Probably 16th century but possibly 19th century" has the
  short date "1500–1899?". Should it be empty, as that of "16th or 19th century" is?
- So are alternatives in a making of several steps, even where no choice of them needs the years
  between. "Carved 1750 or 1850, painted 1750 or 1850" gives "1750–1850".
- One open step hides a known year. "Begun 1503, completed before 1519" gives "1518 or earlier", as
  the ticket asks.
- An event takes the object's date, so that no search by making finds it. That's so in "acquired 1950,
  20th century", "with later mounts, 1750" and "Restoration period, 1670". A full stop after a word
  doesn't end the event, so "Acquired in the 1950s. Ming dynasty" was acquired in the Ming dynasty.
- "1890s or 1900s" and "1900s/10s" reach to 1999, since "1900s" is only a decade in a span.
- "After 1520/21 and before 1530" gives open ranges, so a search for any year finds it.
- `1750, 120"` was also made in AD 120, and has the short date "AD 120–1750".

With unused words:
- A style's date becomes the object's (rule 9). "20th century, Ming style (15th century)" gives
  "1400–1999", and "Victorian Gothic style" gives "1837–1901".
- So does an alteration's. "1750, with 19th-century gilt mounts" gives "1750–1899".
- Any unknown word stops narrowing. "Edo period, 18th century (Japan)" gives "1603–1868".
- Other words break a date in two. "500 (Athens) or 400 BC" offers AD 500.
- Some common forms are refused whole, such as "1920s and 30s", "June 5-10, 1889" and "18c.".

## 2027-01-07, a second review, at 13cd49d
I ran about 800 more handwritten phrases through a Rust caller, away from the cases above: shortened
years with eras, full stops, colons and dashes between events, two limits in other words, parts after
their century, odd Unicode, and a house's own periods, events and synonyms.

These held: every label read back as the same ranges. Eight threads on one reader agreed over 1.2
million readings, with no growth in memory. Extreme margins and 100,000 periods worked, and a negative
margin and a backward share were refused. The importer took CRLF, a repeated line and a file cut short.

### Bugs, worst first
The conventions are the standard ones. None has a warning: no words are unused, and the dates don't
disagree.

1. **The making and the alteration swap dates.**
   - Input: "Ming dynasty. Restoration: 1950".
   - Right: made 1368..1644 and restored 1950, as with a semicolon for the dot, or without the colon.
     The restoration has a date of its own, even if the dot is taken for an abbreviation's.
   - Got: restored 1368..1644 and made 1950..1950. The label is "restored Ming dynasty, made 1950", the
     short date is "1950", and a search for 1500 misses the object.
   - Likewise, "18th century. Alterations made in 1850" is labeled "altered 18th century, made 1850",
     and "18th century. Mounts: 19th century" is "mounted 18th century, made 19th century".
2. **A shortened alternative before "AD" or "CE" lands in the first century.**
   - Input: "1556/57 CE", a usual way to give a converted Islamic year.
   - Right: 1556 or 1557, as for "1556/7" and "AD 1556/7", or a refusal, as for "1556-7 AD". NOTES.md
     exempts only years BC, and a span that ends with an era, from being read as shortened.
   - Got: 1556..1556 or 57..57, labeled "1556 or AD 57", with no short date. A search for 1557 misses
     the object, and one for AD 57 finds it.
   - Likewise with "850/51 AD", "1556 or 57 AD" and "1550s/60s CE". "After 1556/57 CE" has the short
     date "AD 58 or later". Three digits go wrong with no era: "1799/800" is "1799 or AD 800".
3. **Two limits give every year if one of them follows its date.**
   - Input: "1750 at the earliest, 1760 at the latest".
   - Right: 1750..1760, as for "at the earliest 1750, at the latest 1760". README.md and NOTES.md make
     two limits one range unless a slash is between them.
   - Got: two sure ranges, 1750.. and ..1760, and no short date. A search for any year finds it.
   - Likewise with "1750 or later, but before 1760" and "after 1750, 1760 at the latest". So does "from
     1750, until 1760", though both its limits come first.
4. **A part that follows its century is given to the next century.**
   - Input: "18th century, second half, or early 19th century".
   - Right: 1750..1799 or 1800..1832, or else "second half" unused, as in "18th century, second half".
   - Got: 1700..1799, then 1850..1899 or 1800..1832. The label is "18th century; second half of the
     19th century or early 19th century", and a search for 1880 finds the object.
   - Likewise, "1850, autumn, or 1855" is labeled "1850; autumn 1855 or 1855". Its short date,
     "1850–1855", claims the years between the alternatives (rule 3).
5. **"Late 1800s" means 1806–1809 in a span with a decade.**
   - Input: "late 1800s to 1920s".
   - Right: 1867..1929. In this house "late 1800s" is 1867..1899, and "late 1800s to 1920" begins in
     1867. NOTES.md makes "1900s" a decade in a span with a decade, which suits "1890s-1900s", but no
     curator means 1806 here.
   - Got: 1806..1929, and the short date "1806–1929".
   - Likewise, "1750s to mid-1800s" ends in 1806, so a search for 1850 misses it.
6. **A dash before an alteration leaves no date of making.**
   - Input: "Ming dynasty - 18th-century mounts".
   - Right: made 1368..1644 and mounted 1700..1799, or a refusal. Such a dash only parts the events in
     "1750 - restored 1850".
   - Got: just mounted 1368..1799, labeled "mounted Ming dynasty to 18th century". No search by making
     finds it.
   - Likewise, "1750 – 19th-century additions" is labeled "added to 1750 to 19th century".
7. **The first of two days becomes a year.** This is like bug 4 above, but with the days first.
   - Input: "24-25 August AD 79".
   - Right: 79..79, or a refusal, as for "15-17 March 44 BC".
   - Got: 24..79, labeled "AD 24 to 25 August AD 79". Likewise, "5-10 June 1889 AD" gives 5..1889.
8. **"Not dated later than" gives the opposite years.**
   - Input: "not dated later than 1750".
   - Right: ..1750, as for "not later than 1750", or a refusal, as for "not made after 1750". NOTES.md
     refuses a date after "not".
   - Got: 1751.., labeled "after 1750". Likewise, "not dated earlier than 1750" gives ..1749.

### For the owner to decide
These follow from README.md or NOTES.md, or could be deliberate, but each could hurt a user.

With no warning:
- Years BC are never taken as shortened, though Greek dates often are. "447/6 BC" is "447 BC or 6 BC",
  and "c. 520-10 BC" has the short date "c. 545 BC to AD 16". Should they be refused?
- A dash with spaces makes a span of a period and a date within it. "Victorian - c. 1880" is labeled
  "Victorian period to about 1880", and "Qing dynasty — 19th century" gives 1644..1899.
- Without a comma, dates neither narrow nor disagree. "Ming dynasty 18th century" has the short date
  "1368–1799".
- A period's own years undo a finer date unless they're in round brackets. "Ming dynasty, 1368-1644,
  16th century" and "late Ming dynasty, 1368-1644" each give all of 1368..1644.
- Two limits also give every year in "after 1750; before 1760", "after 1750 (before 1760)" and "after
  1750, probably before 1760". A search for 1500 finds "1740-1760, before 1756" too.
- Doubt after brackets goes to the alteration inside them. "1750 (restored 1850), date uncertain" has a
  sure 1750.
- "Ming dynasty (restored), 16th century" was restored in the Ming dynasty.
- A house's "Late Period" takes those words everywhere, so "Ming dynasty, late period" has the short
  date "664 BC to AD 1644".

With unused words:
- An unknown denial reverses the label. "Cannot be later than 1750" is labeled "after 1750".
- A hyphen makes an alteration a making. "1750, re-painted 1850" has the short date "1750–1850".
