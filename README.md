# kelly

Builds a fire department's year: three platoons that work 24 hours on and 48 off, with kelly days placed so that nobody goes over 204 hours in a 27-day work period. It shows the calendar in your pager, month by month and then member by member, with the hours per period beside each name.

## Running it
Build it with `stet build`, which writes tmp/main. Then:

    tmp/main examples/roster.csv --first-shift 2027-01-01
    tmp/main examples/roster.csv --first-shift 2027-01-01 --from 2028-01-01 > 2028.txt

The roster is a CSV file in UTF-8, with a row for each member. Other columns are ignored.

    name,platoon,kelly_group
    Maria Alvarez,A,1
    Omar Khan,B,1

- `--first-shift DATE` is platoon A's first shift, and begins the first work period. B works the next day, and C the day after.
- `--spacing N` gives each member a kelly day every N of their platoon's shifts. It's 9 by default, and can be 2 to 9, since anything wider would break the cap. Kelly groups run from 1 to N. Group 1 is off on its platoon's first shift, group 2 on its second, and so on.
- `--from DATE` shows a later year of the same rotation. Use it for next year, and keep `--first-shift` and `--spacing` as they were. Changing those, or editing the roster, starts a new pattern, and the rules aren't checked across the edit.
- `--changes FILE` gives the hires, transfers, retirements and recalls since the first shift, as described below. They all go in one file: giving `--changes` more than once is a wrong command line.

A roster is refused if any two kelly groups, in any platoons, differ in size by more than one member. An empty group counts.

Don't use ditto marks (`"`), since CSV reads all that's between two of them as one cell. To catch that, a roster is refused if a row, or the header, runs over several lines and its cells together hold at least as many commas as separate the header's cells: three, for four columns. Ignored columns count. This rule has two limits:
- A real note of several lines with that many commas is refused too. Put it on one line, where it can have any number.
- Joined rows with fewer commas look like a note, and a member can still be lost. That takes a line with the wrong number of cells, or stray quotes in both the header and the rows below.

Each month has a table like this for each platoon. P1 and P2 are the hours in those work periods, 24 is a shift worked, and K is a kelly day.

                                | Fr Mo Th Su We Sa Tu Fr Mo | Th Su
    Platoon A     Group  P1  P2 |  1  4  7 10 13 16 19 22 25 | 28 31
    Maria Alvarez     1 192 192 |  K 24 24 24 24 24 24 24 24 |  K 24
    Dana Jones        1 192 192 |  K 24 24 24 24 24 24 24 24 |  K 24
    Tom Brooks        2 192 192 | 24  K 24 24 24 24 24 24 24 | 24  K

The pager is the one in `PAGER`, or else `less`. Output to a file or a pipe isn't paged. The exit code is 1 for a refused roster or refused changes, 2 for a wrong command line or a file that can't be read, and 3 if the calendar couldn't be shown.

## Hires, transfers and retirements
Leave the roster as it stood at the first shift, and list what has happened since in a second CSV file, for `--changes`. It's read by the roster's rules, including the one about ditto marks.

    date,name,change,platoon,kelly_group
    2027-03-03,Ann Lee,move,A,1
    2027-06-01,Cy Dunn,leave,,
    2027-06-01,Eve Park,join,B,4

Changes come in any order, and take effect as their date's shift begins. All are checked and applied, whatever year is shown. Someone who leaves and rejoins is one member, under their earliest spelling.

A shift that isn't a kelly day becomes a *transition day* if working it would leave under 48 hours off since the last shift worked, or exceed that period's cap. It's off duty, with no hours. A month's table shows it as T, and has a row for each group that a member is in, with a dash under the shifts outside it. The hours are the member's total for the period, on all platoons. Below a member's own table come their changes and transition days.

                               | Tu Fr Mo Th Su We Sa | Tu Fr Mo
    Platoon A    Group  P3  P4 |  2  5  8 11 14 17 20 | 23 26 29
    Ann Lee          1 192 192 |  - 24 24 24 24 24  T |  K 24 24
    Bob Ray          2 192 192 | 24 24 24 24 24 24 24 | 24  K 24
    Ann Lee          9 192 192 | 24  -  -  -  -  -  - |  -  -  -
    Off on kelly               |  0  0  0  0  0  0  0 |  1  1  0
    On duty                    |  2  2  2  2  2  2  1 |  1  1  2

With `--changes`, every table ends with "On duty", the number of its members who work each shift. **Check it, since changes that leave a shift short, or even empty, are accepted.** Staffing is your decision.

The changes are refused, with the line, for:
- a bad cell, a date before the first shift, or a leave with a platoon or group
- a member's second change on one date
- a current member's join, anyone else's move or leave, or a move that changes nothing
- a change that brings two of a member's kelly days closer than the spacing, which is 27 days at a spacing of 9. The message gives both dates. A longer wait is fine.

They're also refused, with the date, if two groups differ by more than one member after all of that date's changes.

So a retirement that leaves the groups uneven needs a move or a hire to fill the gap. That move may be dated earlier, which helps when a move on the same day would bring two kelly days too close. With the example roster, Ben Cole can leave on 2027-06-01 if Linh Tran moves to C9 on 2027-05-29.

## Recalls
To call someone in on their kelly day, add a `recall` to the changes, with the platoon and kelly group left blank. It's read like any other change, and is that member's one change on its date.

    date,name,change,platoon,kelly_group
    2027-01-10,Ann Lee,recall,,

They work that shift, and it stops being a kelly day. They stay in their platoon and group, and their other kelly days stay where they were. The month's table shows 24 in place of K, "Off on kelly" doesn't count them that day, and the shift is in their shifts and hours. The recall is listed below their own table. The month's grid still names their group, and they still count in its size.

A recall is refused, with the line, if:
- it has a platoon or a kelly group
- the person isn't a member on that date
- the date isn't a kelly day of the group that they're in on that date
- working that shift would leave them under 48 hours off since their last, or take them over 204 hours in the period

**A shift can have only one recall, and only if no group is larger than that day's.** That's the cost of having the same number off on every shift, give or take one. After all of a date's changes, the number off on kelly is that day's group, less everyone who's recalled. If that's more than one below the size of that date's largest group, in any platoon, the changes are refused, with the earliest such date and both numbers. In the example roster, A1 and B5 have two members and the other groups have one, so only those four members can be recalled.

**A recall never adds overtime.** If it's accepted, but would make a later shift their ninth in the period, that later shift becomes a transition day. At a spacing of 9, that's so for anyone who works the whole period in groups 1 to 8. Group 9's kelly day is its last shift of the period, so there the recall is refused.

## What the program can't see
- **One person under two different names.** Members are known by name, so someone who's listed or joins as both Ann Lee and "Lee, Ann", or as both José and Jose, can be on two platoons and work 384 hours in a period.
- **An edit of the roster, or a new first shift.** With a first shift of 2027-01-01, someone whose row is edited from A9 to A1 on 2028-01-01 works 216 hours in P14, while both years' calendars say 192. Put the move in the changes instead. For a new first shift or spacing, check that work period by hand.

## What's proved
The proofs are about the schedule that's worked out, and not the text that's printed from it. They share three gaps, which are only tested:
- **Which spellings are the same name.** That decides whose change is whose, and whether someone is listed twice.
- **What each row of the changes says:** its date, name, kind, platoon and group. The rules below hold for the changes as they were read.
- **That good files are accepted,** and that a refusal's message gives the right line, date and reason.

For every member, across any changes that are accepted:
- Nobody works more than 204 hours in a work period.
- Every shift worked is followed by at least 48 hours off.
- A member's hours in a period are 24 times the shifts that they work. The shifts and kelly days that are found for their own page are exactly theirs in that period.
- A member is in the group that their latest join, move or leave gave them, or else the roster's.
- Their kelly days are exactly their group's, apart from those that they're recalled on. Their platoon's other shifts are worked or are transition days. They have no duty on another platoon's shifts.
- A shift that they're due to work is a transition day if, and only if, working it would break the cap or the 48 hours. No other day is one.
- Every recall is a shift worked, on a kelly day of the group that the member is in that day.
- No two of a member's kelly days are closer than the spacing.
- A member's duty depends only on their own row of the roster and their own changes, none of which is left out. A change never alters their duty on an earlier date.

For a member who has no changes, in any platoon and group, at any spacing:
- They have no transition days, and work no more than 204 hours in any 27 shift days in a row.
- Group N's first kelly day is its platoon's Nth shift. Each kelly day is followed by the next at exactly the stated spacing.
- The group that's worked out for a day in the month's grid is the only one in that platoon that doesn't work it.

For the department:
- On every date, the kelly groups are the same size, give or take one.
- On every date, the number off on kelly is within one of every group's size on that date, recalls included. So while everyone stays in their group, every shift has the same number off, give or take one. That doesn't make every shift equally staffed, since transition days aren't counted.
- A shift has one recall at most, and none if any group is larger than that day's.
- The number that's worked out for "Off on kelly" is the size of that day's group, less those who are recalled.
- The number that's worked out for "On duty" is exactly the members of that day's platoon who work the shift: all of them but those on a kelly day or a transition day.
- A platoon's table has a row for each member and each of its groups that they're in on the table's shifts, and no others. "Member by member" has everyone who's a member on any of the calendar's dates, once, under their first group. The order of both is only tested.

For a roster that's accepted:
- It has at least one member, and no name twice. All of its members have the stated spacing.
- Every row below the header that isn't blank becomes one member, in order, with that row's name, platoon and kelly group. Catching rows that ditto marks have joined is only tested. So is ignoring stray spaces and invisible characters, which decides what's blank.

For changes that are accepted:
- There are as many changes as there are rows below the header that aren't blank, and nobody has two on one date.
- Only someone who isn't a member can join. Only a member can move or leave, and a move is always to another group.

The checks on a member's changes, and on the groups' sizes, raise no false alarms:
- A recall is said to be on the wrong day only if that isn't a kelly day of the member's group.
- If each of a member's changes is allowed by itself, they're refused together only for two kelly days that really would be too close, or for a recalled shift that would break the cap or the 48 hours.
- Groups are called uneven only if two of them differ by more than one member on some date, and the sizes that are found are the true ones.
- If the groups are even on every date, the only other refusal is for a date that really has too few off. The date that's found is the earliest, and the number off and the largest group's size are the true ones.

For every first shift and start date:
- A year has exactly the work periods that the 366 days from its start touch, and all of their shifts. It's refused only if it would begin before the first shift or run past the year 9999.
- There's one shift a day, from the first shift's date on.
- Each of the year's shifts is in exactly one month, the one that its date is in, and that month lists its work period.

## What's only tested
- **The pages.** The tests read the whole printed calendar back, and hold it to the rules above: every month's grid and tables, the summary and every member's own page. They use generated rosters, spacings and dates. Written-out cases add a later year at every spacing, empty groups, empty platoons, groups of ten or eleven, and the years 0 and 9999.
- **Reading the roster,** including that a good one is accepted, the rule about joined rows, and the messages for a bad one. Stray quotes are tried in every pair of cells of small rosters, and ditto marks in generated ones. Every letter, digit, mark, symbol and piece of punctuation is tried as a name.
- **The pages and refusals with changes.** Drawn joins, moves, leaves and recalls are put through a slow model that goes a day at a time. The program has to refuse the same ones for close kelly days, faulty recalls, uneven groups or too few off, and print the same platoon tables and members' pages. Other draws crowd several changes onto one date, and compare only the refusals. Bad cells, second changes on one date and the other messages have written-out cases.
- **The command line,** the exit codes and the pager. Drawn command lines check that no file that's named is ignored. One script runs a pager on a real terminal, another runs a roster of 20,000, a third runs 100,000 changes that reach the year 9999, and a fourth runs 200,000 recalls.
