# Notes

## Open questions
None.

## Rules that must always hold
These hold across any changes.
1. Nobody works more than 204 hours in a 27-day work period.
2. On each date, after all of its changes, the kelly groups have the same number of members, give or take one.
3. My kelly days fall only on the shifts of the platoon that I'm in that day.
4. No two of my kelly days are closer than the stated spacing, counted in days. While I stay in one group, they come at exactly that spacing, apart from those that I'm recalled on.
5. My hours in a period are 24 times the shifts that I work.
6. After 24 hours on, I get at least 48 off.
7. If a roster is accepted, everyone who has a row in it is on the calendar, with the platoon and kelly group of their own row, until a change of their own says otherwise.
8. A change never alters anyone's duty on an earlier date, or anyone else's at all.
9. A run without `--changes` has no transition days and no "On duty" row, and its calendar and refusals say nothing of changes.
10. An accepted recall is always a shift worked, on what would have been my own kelly day.
11. On every date, the number off on kelly is within one of every group's size on that date, recalls included.
12. "On duty" is exactly the number of that platoon's members who work that shift.

## Other rules
- "Give or take one" is strict: the largest kelly group has at most one more member than the smallest, across all three platoons.
- The kelly groups are the scheduler's choice. If they can't give even shifts, the roster is refused with what's uneven, and nobody is moved to another group.
- The scheduler states the spacing, as 2 to 9 of a platoon's own shifts. It's 9 unless they say otherwise, which is the widest that keeps the cap.
- The first work period begins with the first shift, at shift change, so no shift is split between two periods.
- Each run sees one roster, so the rules aren't checked across an edit of the roster, or a change of the first shift or the spacing.
- The calendar covers the 366 days from its start, widened to whole work periods, so that every hour in a total can be found on it. The first year has 14 periods, or 378 days.
- Work periods are numbered from the first shift, and the numbers carry on in later years.
- A calendar can't begin before the first shift, or run past the year 9999.
- A roster needs at least one member. A platoon may have none on a month's shifts, and then has no table in that month, and so no "On duty" row.
- Members are known by name, with no badge column, so one person under two different names counts as two.
- No name may be listed twice, since that member could work two platoons' shifts. Only letters, accents and digits make a name different, and case doesn't. So Jo Ann Lee, Jo-Ann Lee and Joann Lee are namesakes, who need an initial or a number in their names.
- A name needs a letter or a digit, and an accent or other combining mark is neither. It can't have control characters in it. Each run of whitespace in it is shown as one space.
- Column headings and platoon letters may be in either case, a heading may have a space for its underscore, and blank rows are skipped, even above the header.
- Any other row needs as many cells as the header, and the name, platoon and kelly group can each have only one column.
- A heading, a platoon or a kelly group is read as it looks: any run of whitespace is one space, and invisible characters are ignored.
- Only a roster's first problem is reported. Rows that may have been joined are reported at the line where they begin, ahead of any problem with their values or their number of cells.
- A line ends with LF or CR LF. A CR by itself inside a quoted cell doesn't make a row run over several lines.
- Members are listed by platoon, and then by kelly group. Within a group, the roster's members come first, in its order, even if they've left and rejoined. Newcomers follow by their first join's date, and then its line.
- A month's grid begins its weeks on Sunday.
- The calendar needn't fit 80 columns.
- A second `--changes` is refused before any file is read. If any other option is repeated, its last value is used.
- Changes come in any order, and take effect as their date's shift begins. All are checked and applied, whatever year is shown.
- The changes are read by the roster's rules for headings, rows, cells and names. A date is written as 2027-03-03, and the kind of change may be in either case. The file needs its header, but may have no changes.
- Someone who leaves and rejoins is one member, under their earliest spelling. Their hours, rest and kelly days from before they left still count.
- A shift that isn't a kelly day is a transition day if working it would leave under 48 hours off since the last shift worked, or exceed its period's cap. It has no hours, and isn't a kelly day.
- A recall is refused, with its line, if working that shift would leave under 48 hours off since the last shift worked, or exceed its period's cap. If both, the message gives the 48 hours. A recall that's accepted counts like any shift worked, so it can make a later shift a transition day.
- A recalled member still counts in their group's size. A refusal for too few off gives the date, the number off and the first of the largest groups to have a kelly day in the rotation. It has no line, since several changes can share the blame.
- Only kelly days that a member really has can be too close, so a later change can mend an earlier one, and so can a recall on either day. The refusal names the change that put them in the group of the later day, even if that day is past the year 9999.
- Changes on the first shift's date count before the groups are compared, so they can mend an uneven roster. If that date has none, or only recalls, an uneven roster isn't blamed on the changes.
- Everyone may leave. The calendar then has its grids, and no members.
- Only one problem with the changes is reported. A bad row or a second change on one date comes first, by line. Then come a join, move, leave or recall that doesn't fit, by date; kelly days that are too close, or else a recall that breaks the 48 hours or the cap, by member; the first date with uneven groups; and the first date whose recalls leave too few off.
- A month's platoon table has a row for each member and group that they're in on any of that platoon's shifts in the month. Its hours are the member's total for the period, on all platoons.
- "Member by member" lists once everyone who's a member on any of the calendar's dates, under their platoon and group on the first such date.
- No line of the calendar ends in a space.
