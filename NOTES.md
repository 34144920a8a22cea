# Notes

## Open questions
- **Should joined rows be refused when their lines have the wrong number of cells?** The comma rule in README.md can miss them, and we keep to that one rule. Under `name,platoon,kelly_group,station,unit`, the lines `Bob,A,2,"` and `Cy,A,3,",E1` are read as Bob with a two-line station that has three commas, so Cy is left out with no warning. Only refusing more notes of several lines would stop that.

## Rules that must always hold
1. Nobody works more than 204 hours in a 27-day work period.
2. Every shift has the same number of members off on kelly days, give or take one.
3. My kelly days fall only on my own platoon's shifts.
4. My kelly days come at the stated spacing, and no two are closer.
5. My hours in a period are 24 times the shifts that I work.
6. After 24 hours on, I get at least 48 off.
7. If a roster is accepted, everyone who has a row in it is on the calendar, with the platoon and kelly group of their own row.

## Other rules
- "Give or take one" is strict: the shift with the most members off has at most one more than the shift with the fewest, across all three platoons.
- The kelly groups are the scheduler's choice. If they can't give even shifts, the roster is refused with what's uneven, and nobody is moved to another group.
- The scheduler states the spacing, as 2 to 9 of a platoon's own shifts. It's 9 unless they say otherwise, which is the widest that keeps the cap.
- The first work period begins with the first shift, at shift change, so no shift is split between two periods.
- Each run sees one roster, so the rules aren't checked across a change of a member's group or platoon, or of the first shift.
- The calendar covers the 366 days from its start, widened to whole work periods, so that every hour in a total can be found on it. The first year has 14 periods, or 378 days.
- Work periods are numbered from the first shift, and the numbers carry on in later years.
- A calendar can't begin before the first shift, or run past the year 9999.
- A roster needs at least one member. A platoon may have none, and then has no table.
- Members are known by name, with no badge column, so one person under two different names counts as two.
- No name may be listed twice, since that member could work two platoons' shifts. Only letters, accents and digits make a name different, and case doesn't. So Jo Ann Lee, Jo-Ann Lee and Joann Lee are namesakes, who need an initial or a number in their names.
- A name needs a letter or a digit, and can't have control characters in it. Each run of whitespace in it is shown as one space.
- Column headings and platoon letters may be in either case, a heading may have a space for its underscore, and blank rows are skipped, even above the header.
- Any other row needs as many cells as the header, and the name, platoon and kelly group can each have only one column.
- A heading, a platoon or a kelly group is read as it looks: any run of whitespace is one space, and invisible characters are ignored.
- Only a roster's first problem is reported. Rows that may have been joined are reported at the line where they begin, ahead of any problem with their values or their number of cells.
- A line ends with LF or CR LF. A CR by itself inside a quoted cell doesn't make a row run over several lines.
- Members are listed by platoon, then by kelly group, and then in the roster's order. A month's grid begins its weeks on Sunday.
- The calendar needn't fit 80 columns.
