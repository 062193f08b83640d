# Notes

## Open questions
- The spec gives no numbers for "early" or "about", and no dates for any period. They're all house conventions, and the museum should check the defaults.

## Rules that must always hold
1. A range uses whole years, never runs backward and never includes a year zero.
2. A doubtful or approximate date stays that way in the label.
3. Two alternative dates never become a claim about the years between them.
4. An open end stays open: "after 1850" gets no last year.
5. No word is dropped in silence. What couldn't be used comes back as it was written.
6. The label says what the ranges say: reading it again gives the same ranges.
7. No phrase crashes or hangs the import.
