# Notes

## Open questions
None.

## Rules that must always hold
These hold across any changes.
1. Nobody works more than 204 hours in a 27-day work period.
2. On each date, after all of its changes, the largest kelly group in any platoon has at most one more member than the smallest, and the number off on kelly is within one of every group's size, recalls included.
3. My kelly days fall only on the shifts of the platoon that I'm in that day.
4. No two of my kelly days are closer than the stated spacing, counted in days. While I stay in one group, they come at exactly that spacing, apart from those that I'm recalled on.
5. My hours in a period are 24 times the shifts that I work.
6. After 24 hours on, I get at least 48 off.
7. If a roster is accepted, everyone who has a row in it is on the calendar, with the platoon and kelly group of their own row, until a change of their own says otherwise. The program never moves anyone to even the groups.
8. A change never alters anyone's duty on an earlier date, or anyone else's at all.
9. An accepted recall is always a shift worked, on what would have been my own kelly day.
10. "On duty" is exactly the number of that platoon's members who work that shift.
11. A run without `--changes` has no transition days and no "On duty" row, and its calendar and refusals say nothing of changes.

## Other rules
### The command line
- A second `--changes` is refused before any file is read. If any other option is repeated, its last value is used.
- A calendar can't begin before the first shift, or run past the year 9999.

### Reading both files
- Column headings, platoon letters and kinds of change may be in either case, and a heading may have a space for its underscore. A date is written as 2027-03-03.
- A cell other than a name is read as it looks: any run of whitespace is one space, and invisible characters are ignored.
- Blank rows are skipped, even above the header. Any other row needs as many cells as the header, and a column that's needed can be there only once.
- A line ends with LF or CR LF. A CR by itself inside a quoted cell doesn't make a row run over several lines.
- A roster needs at least one member. The changes need their header, but may have no rows.
- A name needs a letter or a digit, and an accent or other combining mark is neither. It can't have control characters in it. Each run of whitespace in it is shown as one space.
- A roster can't list a name twice. Only letters, accents and digits make a name different, and case doesn't.

### Changes
- Someone who rejoins is still bound by their hours, rest and kelly days from before they left.
- Only kelly days that a member really has can be too close, so a later change can mend an earlier one, and so can a recall on either day.
- Changes on the first shift's date count before the groups are compared, so they can mend an uneven roster. If that date has none, or only recalls, an uneven roster isn't blamed on the changes.
- Everyone may leave. The calendar then has its grids, and no members.

### Refusals
- Only a file's first problem is reported. Rows that may have been joined are reported at the line where they begin, ahead of any problem with their values or their number of cells.
- In the changes, a bad row or a second change on one date comes first, by line. Then come a join, move, leave or recall that doesn't fit, by date; kelly days that are too close, or else a recall that breaks the 48 hours or the cap, by member; the first date with uneven groups; and the first date whose recalls leave too few off.
- A refusal for close kelly days names the change that put the member in the group of the later day, even if that day is past the year 9999.
- If a recall breaks both the 48 hours and the cap, the message gives the 48 hours.
- A refusal for uneven groups names a largest group and a smallest, with their sizes. One for too few off names the first of the largest groups to have a kelly day in the rotation. Neither has a line, since several changes can share the blame.

### The calendar
- A work period begins at shift change, so no shift is split between two. Periods are numbered from the first shift, and the numbers carry on in later years.
- The calendar shows whole work periods, so that every hour in a total can be found on it. The first year has 14, or 378 days.
- Members are listed by platoon, and then by kelly group. Within a group, the roster's members come first, in its order, even if they've left and rejoined. Newcomers follow by their first join's date, and then its line.
- A month's platoon table has a row for each member and group that they're in on any of that platoon's shifts in the month.
- "Member by member" lists once everyone who's a member on any of the calendar's dates, under their platoon and group on the first such date.
- A month's grid begins its weeks on Sunday.
- The calendar needn't fit 80 columns, and none of its lines ends in a space.
