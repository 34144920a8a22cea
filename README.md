# kelly

Builds a fire department's year: three platoons that work 24 hours on and 48 off, with kelly days placed so that nobody goes over 204 hours in a 27-day work period. It shows the calendar in your pager, month by month and then member by member, with the hours per period beside each name.

## Running it
Build it with `stet build`, which writes tmp/main. Then:

    tmp/main examples/roster.csv --first-shift 2027-01-01
    tmp/main examples/roster.csv --first-shift 2027-01-01 --from 2028-01-01 > 2028.txt

The roster is a CSV file in UTF-8, with a row for each member. Other columns are ignored.

    name,platoon,kelly_group
    Maria Alvarez,A,1
    Omar Khan,B,1

- `--first-shift DATE` is platoon A's first shift, and begins the first work period. B works the next day, and C the day after.
- `--spacing N` gives each member a kelly day every N of their platoon's shifts. It's 9 by default, and can be 2 to 9, since anything wider would break the cap. Kelly groups run from 1 to N. Group 1 is off on its platoon's first shift, group 2 on its second, and so on.
- `--from DATE` shows a later year of the same rotation. Use it for next year, and keep `--first-shift` and `--spacing` as they were. Changing those, or a member's platoon or group, starts a new pattern, and the rules aren't checked across the change.

A roster is refused if any two kelly groups, in any platoons, differ in size by more than one member. An empty group counts.

Don't use ditto marks (`"`), since CSV reads all that's between two of them as one cell. To catch that, a roster is refused if a row, or the header, runs over several lines and its cells together hold at least as many commas as separate the header's cells: three, for four columns. Ignored columns count. This rule has two limits:
- A real note of several lines with that many commas is refused too. Put it on one line, where it can have any number.
- Joined rows with fewer commas look like a note, and a member can still be lost. That takes a line with the wrong number of cells, or stray quotes in both the header and the rows below.

Each month has a table like this for each platoon. P1 and P2 are the hours in those work periods, 24 is a shift worked, and K is a kelly day.

                                | Fr Mo Th Su We Sa Tu Fr Mo | Th Su
    Platoon A     Group  P1  P2 |  1  4  7 10 13 16 19 22 25 | 28 31
    Maria Alvarez     1 192 192 |  K 24 24 24 24 24 24 24 24 |  K 24
    Dana Jones        1 192 192 |  K 24 24 24 24 24 24 24 24 |  K 24
    Tom Brooks        2 192 192 | 24  K 24 24 24 24 24 24 24 | 24  K

The pager is the one in `PAGER`, or else `less`. Output to a file or a pipe isn't paged. The exit code is 1 for a refused roster, 2 for a wrong command line or a file that can't be read, and 3 if the calendar couldn't be shown.

## What one roster can't show
- **One person under two different names.** Members are known by name, so someone who's listed as both Ann Lee and "Lee, Ann", or as both José and Jose, can be on two platoons and work 384 hours in a period.
- **A change of a member's group or platoon, or of the first shift.** Check the work period of the change by hand. With a first shift of 2027-01-01, someone who moves from A9 to A1 on 2028-01-01 works 216 hours in P14, while both years' calendars say 192.

## What's proved
These hold for every platoon, group and spacing, with shifts counted by number from the first. They're about a member who is on the roster once, and stays in one platoon and group:
- Nobody works more than 204 hours in a work period, or in any other 27 shift days in a row.
- A member's hours in a period are 24 times the shifts that they work. The shifts and kelly days that are found for their own page are exactly theirs in that period.
- A member's kelly days fall only on their own platoon's shifts, and they work all of its other shifts.
- Group N's first kelly day is its platoon's Nth shift. Each kelly day is followed by the next at exactly the stated spacing, and never sooner.
- The group that's worked out for a day in the month's grid is the only one in that platoon that doesn't work it.
- Every shift worked is followed by at least 48 hours off.

These hold for every roster:
- A roster that's accepted has at least one member, and all of its members have the stated spacing.
- Every row below its header becomes one member, in order, with that row's name, platoon and kelly group. A row is skipped only if all of its cells are blank. This is about rows as CSV defines them, so catching those that ditto marks have joined is only tested. So is reading a single heading or cell as it looks, which decides what's blank.
- It has no name twice. Telling which spellings are the same name is only tested, and one person under two different names isn't noticed.
- A list of members becomes a schedule if, and only if, the numbers off on kelly days on any two shifts differ by one at most. A refusal gives the true sizes of two groups that differ by more.
- A platoon's list has each of its members once, and nobody else. Their order is only tested.

These hold for every first shift and start date:
- A year has exactly the work periods that the 366 days from its start touch, and all of their shifts. It's refused only if it would begin before the first shift or run past the year 9999.
- Shift number N falls N days after the first shift.
- Each of the year's shifts is in exactly one month, the one that its date is in, and that month lists its work period.

## What's only tested
The proofs stop before any text is written, and don't say which rosters are refused. So these are only tested:
- **The pages.** The tests read the whole printed calendar back, and hold it to the rules above: every month's grid and tables, the summary and every member's own page. They use generated rosters, spacings and dates. Written-out cases add a later year at every spacing, empty groups, empty platoons, groups of ten or eleven, and the years 0 and 9999.
- **Reading the roster,** including that a good one is accepted, the rule about joined rows, and the messages for a bad one. Stray quotes are tried in every pair of cells of small rosters, and ditto marks in generated ones.
- **The command line,** the exit codes and the pager. One script runs a pager on a real terminal, and another runs a roster of 20,000.
