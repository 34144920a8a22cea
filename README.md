# kelly

Builds a fire department's year: three platoons that work 24 hours on and 48 off, with kelly days placed so that nobody goes over 204 hours in a 27-day work period. It shows the calendar in your pager, month by month and then member by member, with the hours per period beside each name.

## Running it
Build it with `stet build`, which writes tmp/main. Then:

    tmp/main examples/roster.csv --first-shift 2027-01-01
    tmp/main examples/roster.csv --first-shift 2027-01-01 --from 2028-01-01 > 2028.txt

The roster is a CSV file in UTF-8, with a row for each member. Other columns are ignored.

    name,platoon,kelly_group
    Maria Alvarez,A,1
    Omar Khan,B,1

- `--first-shift DATE` is platoon A's first shift, and begins the first work period. B works the next day, and C the day after.
- `--spacing N` gives each member a kelly day every N of their platoon's shifts. It's 9 by default, and can be 2 to 9, since anything wider would break the cap. Kelly groups run from 1 to N. Group 1 is off on its platoon's first shift, group 2 on its second, and so on.
- `--from DATE` shows a later year of the same rotation. Use it for next year, and keep `--first-shift` and `--spacing` as they were. Changing those, or a member's platoon or group, starts a new pattern, and the rules aren't checked across the change.

A roster is refused if any two kelly groups, in any platoons, differ in size by more than one member. An empty group counts.

Each month has a table like this for each platoon. P1 and P2 are the hours in those work periods, 24 is a shift worked, and K is a kelly day.

                                | Fr Mo Th Su We Sa Tu Fr Mo | Th Su
    Platoon A     Group  P1  P2 |  1  4  7 10 13 16 19 22 25 | 28 31
    Maria Alvarez     1 192 192 |  K 24 24 24 24 24 24 24 24 |  K 24
    Dana Jones        1 192 192 |  K 24 24 24 24 24 24 24 24 |  K 24
    Tom Brooks        2 192 192 | 24  K 24 24 24 24 24 24 24 | 24  K

The pager is the one in `PAGER`, or else `less`. Output to a file or a pipe isn't paged. The exit code is 1 for a refused roster, 2 for a wrong command line or a file that can't be read, and 3 if the calendar couldn't be shown.

## What's proved
These hold for every platoon, group and spacing, with shifts counted by number from the first:
- Nobody works more than 204 hours in a work period, or in any other 27 shift days in a row.
- A member's hours in a period are 24 times the shifts that they work.
- A member's kelly days fall only on their own platoon's shifts, and they work all of its other shifts.
- Each kelly day is followed by the next at exactly the stated spacing, and never sooner.
- Every shift worked is followed by at least 48 hours off.
- A list of members becomes a schedule if, and only if, the numbers off on kelly days on any two shifts differ by one at most.

## What's only tested
Reading the roster, refusing a name that's listed twice, turning shift numbers into dates, printing the pages and running the pager are only tested. One test reads the months' printed tables back, for generated rosters, spacings and dates, and holds them to the rules above. That all members share the stated spacing is checked on every run.
