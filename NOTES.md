# Notes

## Open questions
- **What does "give or take one" allow?** We take the stricter reading: the shift with the most members off has at most one more than the shift with the fewest, across all three platoons.
- **What if the roster's kelly groups can't give even shifts?** The groups are the scheduler's choice, so we refuse the roster and say what's uneven. We never move a member to another group.
- **Who states the spacing, and in what unit?** The scheduler does, counted in a platoon's own shifts. It's 9 unless they say otherwise, which is the widest that keeps the cap.
- **When does a work period begin?** The first begins with the first shift, at shift change, so no shift is split between two periods.
- **Should the rules be checked when a member changes group or platoon?** Each run sees one roster, so they aren't, and the calendar can be wrong with no warning. With a first shift of 2027-01-01, someone who moves from A9 to A1 on 2028-01-01 works 216 hours in P14, while both years' calendars say 192. Moving when P15 begins keeps the cap, but puts their kelly days one shift apart. Giving 2028-01-01 as a new first shift leaves platoon B only 24 hours off. To check these, the command would need the earlier roster and the date of the change.
- **Should members be known by badge number?** They're known by name, so one person who's listed as both Ann Lee and "Lee, Ann", as both José and Jose, or with a look-alike letter from another alphabet, can be on two platoons and work 384 hours. A required badge column would stop that.
- **Should joined rows be refused when their lines have the wrong number of cells?** The comma rule in README.md can miss them, and we keep to that one rule. Under `name,platoon,kelly_group,station,unit`, the lines `Bob,A,2,"` and `Cy,A,3,",E1` are read as Bob with a two-line station that has three commas, so Cy is left out with no warning. Only refusing more notes of several lines would stop that.

## Rules that must always hold
1. Nobody works more than 204 hours in a 27-day work period.
2. Every shift has the same number of members off on kelly days, give or take one.
3. My kelly days fall only on my own platoon's shifts.
4. My kelly days come at the stated spacing, and no two are closer.
5. My hours in a period are 24 times the shifts that I work.
6. After 24 hours on, I get at least 48 off.
7. If a roster is accepted, everyone who has a row in it is on the calendar, with the platoon and kelly group of their own row.

## Other rules
- The calendar covers the 366 days from its start, widened to whole work periods, so that every hour in a total can be found on it. The first year has 14 periods, or 378 days.
- Work periods are numbered from the first shift, and the numbers carry on in later years.
- A calendar can't begin before the first shift, or run past the year 9999.
- A roster needs at least one member. A platoon may have none, and then has no table.
- No name may be listed twice, since that member could work two platoons' shifts. Only letters, accents and digits make a name different, and case doesn't. So Jo Ann Lee, Jo-Ann Lee and Joann Lee are namesakes, who need an initial or a badge number.
- A name needs a letter or a digit, and can't have control characters in it. Each run of whitespace in it is shown as one space.
- Column headings and platoon letters may be in either case, a heading may have a space for its underscore, and blank rows are skipped, even above the header.
- Any other row needs as many cells as the header, and the name, platoon and kelly group can each have only one column.
- A heading, a platoon or a kelly group is read as it looks: any run of whitespace is one space, and invisible characters are ignored.
- Only a roster's first problem is reported. Rows that may have been joined are reported at the line where they begin, ahead of any problem with their values or their number of cells.
- A line ends with LF or CR LF. A CR by itself inside a quoted cell doesn't make a row run over several lines.
- Members are listed by platoon, then by kelly group, and then in the roster's order. A month's grid begins its weeks on Sunday.
