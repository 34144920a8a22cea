# kelly

This command builds a fire department's shift calendar for a year. Three platoons, A, B and C, take turns to work 24 hours on and 48 off. That comes to 216 hours in a 27-day work period, and anyone who works more than 204 is owed overtime. So each member regularly gets one of their shifts off, which is called a *kelly day*. The members of a platoon who share their kelly days are a *kelly group*.

You give the program a roster and the date of the first shift. It places the kelly days and shows the calendar in your pager, month by month and then member by member, with each work period's hours beside each name.

## Making a calendar
Build the program, which writes tmp/main, and run it on the example roster:

    stet build
    tmp/main examples/roster.csv --first-shift 2027-01-01

The roster is a CSV file in UTF-8 with a row for each member, and any other columns are ignored. The example begins like this:

    name,platoon,kelly_group
    Maria Alvarez,A,1
    Tom Brooks,A,2

Each month has a grid of its days and a table for each platoon. January's first table begins as shown here. P1 and P2 are the hours in those work periods, 24 is a shift worked, and K is a kelly day.

                                | Fr Mo Th Su We Sa Tu Fr Mo | Th Su
    Platoon A     Group  P1  P2 |  1  4  7 10 13 16 19 22 25 | 28 31
    Maria Alvarez     1 192 192 |  K 24 24 24 24 24 24 24 24 |  K 24
    Dana Jones        1 192 192 |  K 24 24 24 24 24 24 24 24 |  K 24
    Tom Brooks        2 192 192 | 24  K 24 24 24 24 24 24 24 | 24  K

Every shift needs the same number off, give or take one. So a roster is refused if any two kelly groups, in any platoons, differ in size by more than one member. An empty group counts.

There are four options:
- `--first-shift DATE` is platoon A's first shift, and begins the first work period. B works the next day, and C the day after.
- `--spacing N` gives each member a kelly day every N of their platoon's shifts. It's 9 by default, and can be 2 to 9, since anything wider would break the 204-hour cap. Kelly groups run from 1 to N. Group 1 is off on its platoon's first shift, group 2 on its second, and so on.
- `--from DATE` shows a later year of the same rotation. Use it for next year, and keep `--first-shift` and `--spacing` as they were.
- `--changes FILE` gives the hires, transfers, retirements and recalls since the first shift. They all go in one file, and giving the option twice is a wrong command line.

The pager is the one in `PAGER`, or else `less`. Output to a file or a pipe isn't paged, so this saves next year's calendar:

    tmp/main examples/roster.csv --first-shift 2027-01-01 --from 2028-01-01 > tmp/2028.txt

The exit code is 1 for a refused roster or refused changes, 2 for a wrong command line or a file that can't be read, and 3 if the calendar couldn't be shown.

## Recording changes
Leave the roster as it stood at the first shift, and list what has happened since in a second CSV file. A change is a `join`, a `move`, a `leave` or a `recall`, which calls someone in on their kelly day. This is examples/changes.csv:

    date,name,change,platoon,kelly_group
    2027-02-24,Dana Jones,recall,,
    2027-03-03,Maria Alvarez,move,A,2
    2027-05-29,Linh Tran,move,C,9
    2027-06-01,Ben Cole,leave,,
    2027-09-01,Eve Park,join,B,4

Give it to the program along with the roster:

    tmp/main examples/roster.csv --first-shift 2027-01-01 --changes examples/changes.csv

Platoon A's table for March is then:

                                | Tu Fr Mo Th Su We Sa | Tu Fr Mo
    Platoon A     Group  P3  P4 |  2  5  8 11 14 17 20 | 23 26 29
    Maria Alvarez     1 192 192 | 24  -  -  -  -  -  - |  -  -  -
    Dana Jones        1 192 192 | 24 24 24 24 24 24  T |  K 24 24
    Maria Alvarez     2 192 192 |  - 24 24 24 24 24 24 | 24  K 24
    Tom Brooks        2 192 192 | 24 24 24 24 24 24 24 | 24  K 24
    Wei Chen          3 192 192 |  K 24 24 24 24 24 24 | 24 24  K
    Kate Dunn         4 192 192 | 24  K 24 24 24 24 24 | 24 24 24
    Sam Eze           5 192 192 | 24 24  K 24 24 24 24 | 24 24 24
    Pat Flynn         6 192 192 | 24 24 24  K 24 24 24 | 24 24 24
    Luis Garcia       7 192 192 | 24 24 24 24  K 24 24 | 24 24 24
    Erin Hale         8 192 192 | 24 24 24 24 24  K 24 | 24 24 24
    Ken Ito           9 192 192 | 24 24 24 24 24 24  K | 24 24 24
    Off on kelly                |  1  1  1  1  1  1  1 |  1  2  1
    On duty                     |  9  9  9  9  9  9  8 |  9  8  9

Maria Alvarez has a row for each of her groups, with a dash under the shifts outside it. The hours are a member's total for the period, on all platoons.

The T is a *transition day*, which is off duty and has no hours. A shift that isn't a kelly day becomes one if working it would leave under 48 hours off since the last shift worked, or exceed that period's cap. Dana Jones worked her kelly day on February 24, so March 20 would have been her ninth shift in P3. Each member's changes and transition days are also listed below their own table.

With `--changes`, every table ends with "On duty", the number of its members who work each shift. **Check it, since changes that leave a shift short, or even empty, are accepted.** Staffing is your decision.

Changes come in any order, and take effect as their date's shift begins. All are checked and applied, whatever year is shown. Someone who leaves and rejoins is one member, under their earliest spelling.

The changes are refused, with the line, for:
- a bad cell, a date before the first shift, or a leave or a recall with a platoon or group
- a member's second change on one date
- a current member's join, anyone else's move, leave or recall, or a move that changes nothing
- a change that brings two of a member's kelly days closer than the spacing, which is 27 days at a spacing of 9. The message gives both dates. A longer wait is fine.
- a recall on a date that isn't a kelly day of the group that the member is in then
- a recall whose shift would leave them under 48 hours off since their last, or take them over 204 hours in the period

They're also refused, with the date, if two groups differ by more than one member after all of that date's changes. So a retirement that leaves the groups uneven needs a move or a hire to fill the gap. That move may be dated earlier, which helps when a move on the same day would bring two kelly days too close. That's why Linh Tran moves to C9 three days before Ben Cole leaves it.

### Recalls
A recalled member works that shift, and it stops being a kelly day. The table shows 24 in place of K, the shift is in their hours, and "Off on kelly" doesn't count them that day. They stay in their group and count in its size, the month's grid still names it, and their other kelly days stay where they were.

**A shift can have only one recall, and only if no group is larger than that day's.** That's the cost of having the same number off on every shift, give or take one. If a date's changes leave the number off more than one below the size of that date's largest group, in any platoon, they're refused, with the earliest such date and both numbers. In the example roster, A1 and B5 have two members and the other groups have one, so only those four members can be recalled.

**A recall never adds overtime.** If it would make a later shift the member's ninth in the period, that later shift becomes a transition day. At a spacing of 9, that's so for anyone who works the whole period in groups 1 to 8. Group 9's kelly day is its last shift of the period, so there the recall is refused.

## Limits
- **One person can be taken for two.** Members are known by name, so someone who's listed or joins as both Ann Lee and "Lee, Ann", or as both José and Jose, can be on two platoons and work 384 hours in a period. Letters that only look alike, such as a Latin A and a Cyrillic one, also make two members.
- **In the changes, two people can be taken for one** if their names differ only by spaces or punctuation. If Jo Ann Lee leaves and Joann Lee joins later, the newcomer is shown as Jo Ann Lee. The roster refuses such a pair, but the changes give no warning, so add an initial or a number to one name.
- **The rules aren't checked across an edit of the roster.** With a first shift of 2027-01-01, someone whose row is edited from A9 to A1 on 2028-01-01 works 216 hours in P14, while both years' calendars say 192. Put the move in the changes instead.
- **Nor are they checked across a new first shift or spacing,** so check that work period by hand. A new first shift can cut the 48 hours off. If next year is run with `--first-shift 2028-01-01` in place of `--from`, a member of A3 works both 2027-12-30 and 2028-01-01.
- **A platoon with no members gets no table and no warning.** That goes for any month in which it has nobody on its shifts, so no "On duty" row shows the gap.
- **Ditto marks (`"`) can join rows,** since CSV reads all that's between two of them as one cell. To catch that, either file is refused if a row, or the header, runs over several lines and its cells together hold at least as many commas as separate the header's cells. That's three for four columns, and ignored columns count.
  - A real note of several lines with that many commas is refused too. Put it on one line, where it can have any number.
  - Joined rows with fewer commas look like a note, so a member or a change can still be lost. That takes a line with the wrong number of cells, or stray quotes in both the header and the rows below.

## What's proved
`stet prove` shows that these rules hold for every roster and set of changes that's accepted. The proofs are about the schedule that's worked out from the changes as they were read, and not about the text that's printed from it.
1. Nobody works more than 204 hours in a work period.
2. A member's hours in a period are 24 times the shifts that they work.
3. Every shift worked is followed by at least 48 hours off.
4. A member's kelly days are exactly their group's, apart from those that they're recalled on, and they have no duty on another platoon's shifts.
5. No two of a member's kelly days are closer than the spacing.
6. On every date, the kelly groups are the same size, give or take one, and the number off on kelly is within one of every group's size, recalls included. That doesn't make every shift equally staffed, since transition days aren't counted.

These details are proved too:
- **Changes.** A member is in the group that their latest join, move or leave gave them, or else the roster's. Their duty depends only on their own row and their own changes, and a change never alters it on an earlier date. A shift that they're due to work is a transition day exactly when working it would break rule 1 or 3. Every recall is a kelly day worked, and a shift has one at most.
- **Members with no changes.** They have no transition days, their kelly days come at exactly the spacing, and they keep the cap in any 27 days in a row.
- **Totals and lists.** The numbers that are worked out for "Off on kelly" and "On duty" are right. So are the members who are found for each platoon's table and for "Member by member".
- **Reading.** Every row of the roster below its header that isn't blank becomes one member, with that row's name, platoon and group, and no name is there twice. There are as many changes as such rows in their file, and nobody has two on one date.
- **No false alarms.** The checks for uneven groups, too few off, close kelly days and faulty recalls refuse only what really breaks one of those rules.
- **Dates.** A calendar has exactly the work periods that the 366 days from its start touch, and each of their shifts is in the month of its date.

## What's only tested
No proof covers the things below. `stet test --scripts` runs their tests.
- **Which spellings are the same name.** That decides whose change is whose, and whether someone is listed twice. Every letter, digit, mark, symbol and piece of punctuation is tried as a name.
- **The rest of reading the files.** That covers what each row of the changes says, which spaces and invisible characters are ignored, whether ditto marks have joined rows, and that good files are accepted.
- **The printed pages,** and the order of their members. The tests read whole calendars back and hold them to the rules above, for generated rosters, spacings and dates. With drawn changes, the platoon tables and members' pages have to match those of a slow model that goes a day at a time.
- **The line, date and reason in each refusal's message.** The slow model has to refuse the same drawn changes, and the other messages have written-out cases.
- **The command as a whole.** That covers the code that joins the proved parts, the command line, the exit codes and the pager, which one script runs on a real terminal. Other scripts run 20,000 members, 100,000 changes and 200,000 recalls.

## Finding your way in the code
src/main.stet reads the command line and the files, and has `Plan.new` in src/plan.stet do the job, which has three steps:
1. roster.stet and changes.stet read the two files, with the table reader in sheet.stet and the rules for names in names.stet.
2. career.stet works out each member's duty, from their changes and the plain rotation in rotation.stet.
3. schedule.stet checks the whole department, by the counts from tally.stet and headcount.stet.

calendar.stet then prints the plan with month_page.stet and member_page.stet, for the dates in year.stet. The lemmas are in src/proofs/, and the slow model is src/model.tests. NOTES.md has the rules that must always hold, and the smaller ones that this page leaves out.
