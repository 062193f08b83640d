# Notes

## Rules that must always hold
1. A range uses whole years, never runs backward and never includes a year zero.
2. A doubtful or approximate date stays that way in the label. The label holds the wording of each range that wasn't narrowed, and that wording has its doubt first.
3. Two alternative dates never become a claim about the years between them.
4. An open end stays open, unless a date that it narrows with closes it: "after 1850" gets no last year.
5. No word is dropped in silence. What couldn't be used comes back as it was written.
6. The label says what the ranges say: reading it again gives the same ranges.
7. No phrase crashes or hangs the import.
8. A stated margin is never taken for a year, and its date is never shown as exact or given a narrower range than the phrase states.
9. The date of a style that an object imitates never becomes the object's date.
10. A stated margin reads the same however its sign is spelled.
11. A date gets the event that's alone in brackets after it, and those brackets change neither its years nor its doubt. The two exceptions are under Events.
12. An event that's only "later" is never cut short by the date of an acquisition or of another alteration, where a date of making comes before it.
13. Narrowing never loses a year that both dates allow, and never adds one that neither allows.
14. Narrowing never hides doubt, and a doubtful date never takes a year from a surer one.
15. A short date that isn't empty leaves out no year of any range of making.
16. A short date never shows a doubtful making as sure, or an approximate one as exact.

## Other rules
These are the ones that neither SPEC.md nor README.md gives.

Refusing
- A date that's refused gives no range, and all its words come back as unused. If one end of a span or one alternative is bad, the dates joined to it are refused too.
- A backward span is refused, and never swapped. So is one whose months or days run backward within one year, as in "November-February 1890". Seasons may come in any order.
- Dates are refused where a slash joins a span of years to a single year, as in "1850/52-1860/62" and "1850-60/62". A slash may join two spans, or touch a decade, a century, a period or a span within one year.
- A number under 100 needs an era to be a year. A number has at most nine digits.
- These could mean very different years, and are refused: "turn of the 19th century", "-500", "185-", "185?", "185[?]", "185x", "1850...", "300 BC-200", "before 1850-1860", "from 1850 or 1860", "not before 1850 or after 1860", "12/3/1850", "1850-03-12", and dates AH or BP.
- A date is refused if unknown words or punctuation part it from "BC", as in "1500 cal BC" and "5th century, B.C.". It stays AD if both do, as in "1900, Vancouver, BC".
- A date is refused after words such as "not" and "no.", and before ones such as "years" and "cm". So is an event that's denied, as in "no later additions".
- The numbers of "120 x 80" and "120 in." are a size. A year that a comma parts from a size is kept if it has an era, or has four digits and the size has fewer.
- Fillers such as "the", "dated" and square brackets are never reported as unused, and cast no doubt.

Years
- "1850-60" ends in 1860. A short end rolls into the next century only within ten years, as in "1898-02".
- An "AD" or "CE" after a year or a decade counts as standing before the one that it's joined to, if that has no era of its own. So "1556/57 CE" is 1556 or 1557, but "850 CE or 51 CE" and "1556 or AD 57" offer the first century. A label then gives both their eras if it has to, as in "1556 CE or 57 CE".
- After a slash, fewer digits are the very next year whenever they can be, as in "447/6 BC" and "1799/800", unless they have the other era.
- Months are never read from digits, so "2001-09" is 2001 to 2009.
- A tilde between two dates, narrow or full-width, is a dash if it has a space on both sides or on neither. Elsewhere it means "about", as in "1750 ~1850", "plate 12 ~ 1850" and "1750 ~ 30 cm".
- A span's own era comes before a neighbor's, so "AD 10-20 or 30 BC" has one date in each era. A span that ends with an era isn't shortened from the date before it.
- A small number before a century is one too, so "5-6th century AD" begins in 400. It's a year if it has its own era, or is ten or more above that century's number.
- "1st or 2nd quarter" is two quarters. "4th or 1st quarter of the 5th century" offers the century before, but with any century that isn't next to the 4th it's refused.
- A Roman numeral between an unknown word and a comma is part of a name, as in "Napoleon III, XIX c.".
- "Early" is earlier in time, BC too. A year that's partly inside a part belongs to it.
- Where centuries begin on 00, the 1st is a year short in each era.
- "2000s" is always a decade, and so is "1900s" in a span with a decade.
- A lone "early", "middle", "mid" or "late" borrows the rest of a period's name that begins with another of those words, if it's joined to that period in a span or as an alternative, and comes before it. So "Middle-Late Bronze Age" and "Early, Middle or Late Bronze Age" name whole periods. If the house has no such period, the dates are refused.
- "Mid" and "middle" are one word for that, and the name is the one that's written, or else the label's. "Mid-Late Bronze Age", with its hyphen touching "mid", is a part of one period, and so are both ends of "early to mid Late Bronze Age".
- An unmarked span of years, in brackets straight after a period, gives that period's own years if each end differs from the house's by at most a tenth of the period's length, counting its first and last years. They replace the house's for that mention, so "late" and "before" work from them. The label keeps them in brackets, unless they equal the house's.
- A period's own years may follow "style", as in "Edo style (1615-1868)". If the period is refused, they come back with it, unless they equal the house's.
- A day, month or season stays in the label, and its range is the whole year.
- "Before" and "after" leave out what they name, unless it's part of a year, or a beginning, middle or end: "before March 1850" includes 1850.
- "From 1850" has an open end, but "from the 18th century" and "dates from 1850" don't.
- "After 1850, before 1860" is one range.
- "Before", "after", "by", "since" and their like cover each year, decade, century, millennium or period that slashes join on, so "before 1520/21" is before 1520 or before 1521. They don't cover a date after "or", a span, or a date with an open end of its own.
- "Or later" and its like reach back to their date across unknown words, if they end that date's clause or have one to themselves. So "1850 (Paris) or later" is open, and "1850, frame contemporary or later" isn't.
- After a date's brackets, they open each date inside them too, unless that has an event of its own. So "Qing dynasty (18th century) or later" runs from 1700. A date in there that can't be opened, such as "before 1750" or one with a stated margin, is refused.
- A colon doesn't part "before", "to", "not" and their like from a date, and "at the latest" may come before its date.
- A dash isn't an open end if it only leads to a remark, as in "1750 - (Paris)", "1750 - date uncertain" and "1750 - unknown artist". Nor is a plus with more words after it, unless it hangs from its year. "1750-(1760)" is refused.
- A dash before "or" is an open end only if it hangs from its year, as in "1850- or 1860-". "Or later" is none if a date follows straight on, as in "16th century or later 18th century".

Stated margins
- A single year followed by "±", "+/-", "plus or minus" or "give or take" and a whole number is one approximate range, reaching that many years each way. The margin may be in brackets and may say "years", and the era may come after it. It takes the place of the house's margin, even with "about".
- The sign may also be spelled "+-", "-+" or "+ or -". With a space in it, "+ -" is only the sign before a number, and not if the plus hangs from a year, so "1850+ - restored 1900" is open.
- A margin belongs to its own year, which otherwise acts as if "about" stood before it. So in "1200 ± 100 or 1400" the 1400 gets the house's margin, and in "1400 or 1200 ± 100" it's exact. A year with a month or a season counts as a single year.
- A margin on a span, an open end, a decade, a century, a millennium, a period or a date BP or AH is refused with its date. So is one that isn't a single whole number of years, as in "1200 ± 10%", "1200 ± fifty", "1200 ± max. 100" or "1200 +100/-150", or that's outside its date's brackets, as in "(AD 1200) ± 100".
- A margin that other words part from its date is refused with that date, as in "1200 (TL) ± 100". After a decade, a century, a period or a code, that's only so for a number under 1000, so "Ming vase ± 1500" is two dates. If a comma, a semicolon, a dash, a link or an event is among those words, the test for a comma decides.
- After a comma, the sign begins a margin if it says "years", or if its number has no era and is under 100, or under both 1000 and the year before it, or at most half that year. So "1200, ± 100" has a margin, but "1750, ± 1850", "AD 50, ± 100" and "Han, ± 200" are each two dates. What passes that test is refused after a dash, since "1850 - ± 60" could be a span, or if other words follow, as in "1850, ± 30 inches".
- "2500 cal BC ± 150" is refused, since an unknown word may change the years. A house that adds "cal" and "TL" as synonyms of "the" gets it read, and "1200 TL ± 100" too.
- Otherwise the sign means "about". It always does straight after an event, or a word such as "or" or "before". Any number just before it counts as a date, so the 1850 of "plate 12 (± 1850)" is refused.

Styles
- A style's date is refused. That's one beside "style", "styles" or "manner", before "revival" or "taste", or after "neo" or "imitating". So is "18th century in style".
- A date that's followed by "in the style of" or "in the manner of" is the object's, unless nothing follows those words, as in "Victorian (in the style of)".
- Once a sentence has a date, any other from "in the style of" to the end of that clause is the style's, brackets included, unless it has an event of its own. So "1880 in the style of Louis XV (1715-1774)" gives just 1880.
- A date that's complete in itself, and is parted by a comma from a style's date, is the object's, whichever comes first. Neither takes the doubt that's written in the other's clause.
- Dates beside a word for style are a list of styles if they end with "or" or "and", or if one may borrow a word from the next, such as "century" or "BC". Only dates of one kind make a list, so "20th century, Tudor or Georgian style" keeps its century.

Doubt
- "?" and "uncertain" are written as "possibly". Doubt never moves the years.
- A mark before a date covers the dates joined on after it, and a mark after a date covers all that are joined to it. So "1850 or 1860?" doubts both.
- Commas only join dates of one kind: years, decades, centuries or periods. They don't join a period to one after it that lies within it, or the two dates of a pair. So "Tang, Ming or Qing?" doubts all three, but "18th century, 1750 or 1760?" is sure of its century.
- A mark that stands apart goes to the next date in its clause, or else to the one before it, or else to the next. So "probably French, 1850" doubts the date. After a semicolon it tries the next date in its sentence first, unless it's a word such as "uncertain" and that date has an event.
- A date in brackets straight after another, with no event of its own, shares that one's doubt, and any that follows the brackets. So "Edo period (1700-1750)?" doubts both, but "18th century (probably 1750s)" only the decade.
- Doubt in a clause of its own passes over a style's date, a size or a catalog number, so "1750, Tudor style, date uncertain" doubts 1750. "About" doesn't, and is unused.
- An event with no date doesn't pass a mark from another clause along, so "1750, painted wood, date uncertain, restored 1950" doubts just 1750. A mark in the event's own clause is unused with it, unless there's no earlier date, or the next event follows in the same clause or in a list, as in "probably altered, restored and regilded 1950". So "1750, possibly restored, altered 1950" doubts 1950. But "uncertain", "?" and their like pass over an event of making, so "1750, painted wood of uncertain date" doubts 1750.
- A date beside an "or" whose other side can't be read is only possible. So are both dates of "1850 (Paris) or 1860", which don't share a group.

Dots
- A dot is a full stop, and reads as a semicolon, straight after a number, or between a date's last word and an event, even with fillers or a closing bracket beside it. After an abbreviation, that's only so if the event has its own date straight after a colon or "made". So "18th c. Mounts: 19th century" was made in the 18th, and "1750, 19th c. mounts" was mounted in the 19th.
- The abbreviations are words such as "c.", "cent.", "B.C." and "18thC.", and any name or synonym that the house lists with a dot at its end. "BC." and "AD." only count if the event has no capital.
- Otherwise a dot ends just a clause after "later" or another open end, or after a mark if an event or another mark comes next. A "?" on an unknown word does as such a mark does, and a mark such as "prob." only does if the next word alone has a capital. No other dot after a word ends anything.

Narrowing
- Two neighboring dates are a pair if they have the same event and its role is making, a comma parts them or the second is in brackets, their kinds suit, no unused word is between them or in either one's clause, and at most one has alternatives. A semicolon, a full stop or "and" keeps them apart, and a colon is no comma.
- A clause runs from one comma, semicolon, full stop or "in the style of" to the next. A date in brackets is also in the clause around them.
- The kinds are year, decade, century, millennium and period, from finest to coarsest. A part has the kind of its whole, "1800s" is a century if it's a hundred years, and a span has the kinds of both its ends. Two dates suit if they have no kind in common, or are periods with one inside the other. Each alternative has to suit.
- Whole periods are compared, so "late Qing, Qianlong" is a pair. A period only suits itself if just one of the two is a part, as in "Edo period, late Edo".
- A pair gives one range, of the years that both allow. But a finer date that's a year, a decade or a span of them, with no open end, keeps its whole range, margin included. Alternatives are each narrowed, and stay alternatives. The range has the greater doubt, and is approximate if either is.
- Even those years are cut to each alternative if the alternatives leave a gap, so "17th or 19th century, 1650-1850" is 1650 to 1699 or 1800 to 1850. A stated margin can't be cut, so it's refused with the alternatives and any date that narrows with them, whatever their doubt.
- A further date narrows the result in turn, if it suits each date already in it. Unless it leaves such a gap, it doesn't cut a result that has a finer year or decade with no open end. It's only kept whole itself if it's the finest.
- Both dates keep their own ranges if they share no year, or if one alternative shares none with the other date. The reading then says that its dates disagree. This comes before doubt, and nothing else makes a reading disagree.
- They also keep them if one is more doubtful, and narrowing would leave out a year of the surer one. Doubtful alternatives may cover those years between them, as in "probably Edo or Meiji, 19th century". A sure date still counts as sure in a doubtful result, so "probably Ming, 16th century, probably 1550s" keeps its whole century.
- The label gives a pair's dates in the phrase's order, each with its own marks, with a comma between, and names their event once at most. But it names the event between them if they'd otherwise read back wrongly: between opposite limits, as in "after the Ming dynasty, made before 1700", or where one could borrow the other's era, as in "1st millennium, made 1st century BC or later".
- "2nd millennium, 15th century BC" is refused, since both may be BC.
- A narrowed range's wording has both dates, with just its own alternative, as in "Edo period, 18th century" for the second range of "Edo period, 17th or 18th century".
- Dates that stay apart have a semicolon between them in the label wherever a comma would read back as a pair. So a label never disagrees.
- Narrowed dates, and the sides of an "or", count as one date, both when "later" counts from them and when the making follows another event's date. Two dates that don't narrow count as two, so the second stays the other event's, and doesn't disagree.

Sides
- An "or" parts two sides if each is a period with a finer date, in either order, after a comma or in brackets, with no words but marks between them. A comma, a dash or a semicolon may come before the "or", though a semicolon still ends an event. Each side narrows alone, with its own marks, and the results are alternatives. The last side may be just a period, if a finer date comes straight before the "or".
- A side's date may have alternatives, as in "Ming, 15th or 16th century, or Qing, 19th century", if the "or" between the sides has a period on just one hand, and neither side's period holds the other's. Then too a slash may stand for the "or" straight between two dates.
- A period after one that holds it counts as a finer date, as in "Ming, Wanli, or Qing, Qianlong", if each side begins with a period and neither of those holds the other.
- If a side's two dates don't narrow, for whatever reason, all the sides are refused. So they are if a comma or a bracket links a further date to them, as in "Edo, 18th century, 1750s, or Meiji, 1900". But where the dates could all narrow each other, a further date leaves the "or" an ordinary one.
- Nor does an "or" part sides if it's in brackets of its own, as in "17th century (Ming or Qing), 1640s", or if a date may borrow a word across it, as in "Edo, 18th or 19th century, late Edo". Their labels name the event, so as not to read as sides.
- A label has just "or" between sides. It has a comma too if two numbers there could share an era or digits, as in "Ming dynasty, 1500, or 100 BC, Han dynasty".

Short dates
- A short date is written as a label writes a span of years, as in "AD 960–1279". A single year is written once.
- A gap between alternatives only empties it if the making has one event, and a year of that gap is in none of its ranges. So "begun 1503 or 1505, completed 1519" gives "1503–1519".
- If any range of making is doubtful, they all count as alternatives for that, as in "1850 (Paris) or 1860". If all are possible, and an unused "or" or slash stands between the phrase's dates, they count as one event too, as in "painted 1850 or printed 1860".

Events
- A date with no event is "made". An event applies until the next one, a semicolon, a full stop, or the end of its brackets.
- Where the date of making follows an alteration's or a history's, as README.md's limits describe, it has no event of its own, and ends before all that event's dates begin. Other words may stand between them, as in "acquired 1950, French, 1750". It's read as if "made" stood before it, so "acquired c. 1950, 1750" has an exact 1750.
- Only the first such date is taken, with any earlier ones in brackets straight after it. Dates that "and" joins are taken or left together, so "restored 1950, 1900 and 1960" has three restorations. In "restored 500, 400 BC", the first could be in either era, and both are refused. A year of four digits is AD there.
- An event that's named after its date goes back only as far as a comma, so "18th century, 19th-century mounts" was made in the 18th. It takes a whole list that follows "with" or "later", borrows a word, or ends with "or" or "and", except that a phrase's first date stays the object's if it's complete and no "with" comes before it.
- An event that's alone in round brackets, straight after a date, belongs to that date and its alternatives, and to no other. So "1750 and 1850 (restored)" was made in 1750. After a comma, the date is read as if the event stood before it, so "c. 1750, 1850 (restored)" has an exact 1850.
- There are two exceptions, where the event in brackets is unused. One is a date with an event straight before it, as in "cast 1925 (restored)", or with only a colon or a mark between them. The other is a phrase's first date, if the phrase would be left with no date of making, as in "1850 (restored)". Any event whose role is making gives a date of making, and so does the 1750 of "1850 (restored), acquired 1950, 1750".
- An event that's only "later" is open from the earliest year of the last date of making before it, counting all its alternatives. With no such date, it counts from the date just before it. One with no date at all is unused.
- "n.d." has no range, and its label is "undated". After a date, as in "1850, date unknown", it's unused. A phrase where nothing could be read has an empty label. One with unused words gets a label from the part that was read, and the importer decides whether to show it.
- Conventions are refused if a name has no letters or already means something else. The longest name wins, so a house's "Late Bronze Age" isn't the late part of its "Bronze Age", which is then labeled "latter part of the Bronze Age".
