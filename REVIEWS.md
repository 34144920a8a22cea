# Reviews

## 2027-01-07, of 23629e9

### Bugs, worst first
1. **With `--changes` given twice, the first file is dropped without a word.**

       roster.csv    name,platoon,kelly_group
                     Ann Lee,A,1
                     Bob Ray,A,2
       hires.csv     date,name,change,platoon,kelly_group
                     2027-02-01,Bob Ray,leave,,
                     2027-02-01,Eve Park,join,B,4
       recalls.csv   date,name,change,platoon,kelly_group
                     2027-01-28,Ann Lee,recall,,

       tmp/main roster.csv --first-shift 2027-01-01 --changes hires.csv --changes recalls.csv

   - Right answer: exit 2 for a wrong command line, or a calendar with both files' changes. README.md says that all changes are checked and applied, and nothing says that a file can be ignored. Keeping the last value is usual for a setting, but here it loses the scheduler's data.
   - What it did: exit 0, with no message. Bob Ray, who has retired, works 192 hours in all 14 periods, and Eve Park isn't on the calendar. The result is the same if the first file doesn't exist.
2. **A name with no letter or digit is accepted if it has an accent.** This one is slight.
   - Input: a roster whose one row is `<U+0301>,A,1`, so that the name is just a combining acute accent.
   - Right answer: exit 1, with "the name has no letter or digit in it". NOTES.md says that a name needs one.
   - What it did: exit 0, with a calendar for a member whose name takes up no space.

### For the owner to decide
These follow README.md and NOTES.md, but could hurt. I ran each with a first shift of 2027-01-01.
- **Recalls pile up on one shift, and can empty it.** At a spacing of 9, every recall in a period costs that member the platoon's last shift of the period. Take one member in each of A1 to A9, and recall the first eight on their January kelly days (the 1st, 4th and so on to the 22nd). It's accepted, and nobody works on January 25: eight have T and one has K, while "Off on kelly" says 1. NOTES.md's open question says only "one short". Should that be refused, warned of or counted?
- **Some recalls that the ticket allows are refused.** Recalling a member of A9 on 2027-01-25 is refused for the cap. So is the second of two recalls of A1 at a spacing of 8, on January 1 and 25. If they really were called in, the calendar can't record it, or the overtime that's owed. This is the same open question.
- **Recalls can break "give or take one".** With two members in each of A1 and A2 at a spacing of 2, recalling both of A1 on January 1 makes "Off on kelly" read 0, 2, 2.
- **A ditto mark can still lose a member.** Under the header `name,platoon,kelly_group,station,notes`, the rows `Bob,A,2,"` and `Cy,A,3,",` give exit 0 and no Cy. It takes a row that's a cell short, as here, or a lone CR between the two rows.
- **Two people can be taken for one in the changes.** If Jo Ann Lee leaves in 2027 and Joann Lee joins in 2035, the newcomer is shown as Jo Ann Lee. A leave for "Tomas H." retires Tom Ash. The roster refuses such pairs, but the changes give no warning.
- **One person can be taken for two.** Ann Lee in A1 is accepted along with "Lee, Ann" or "Ann Lee (Capt)" in B1, which is 384 hours a period.
- **An edit of the roster isn't checked.** With a row edited from A9 to A1 on 2028-01-01, both calendars say 192 for P14, but the shifts on them add up to 216.

### What I tried, and found right
- The given cases, and 4,000 random rosters with joins, moves, leaves and recalls at every spacing, against a model of my own. It agreed on which to refuse, and for the 2,284 that were accepted, on every grid, table, total and member's page.
- Files: byte-order marks, CR LF and lone CRs, Latin-1, UTF-16, empty, cut short, one joined to another, quotes and ditto marks, a link, a pipe, and the calendar piped back in.
- Cells: odd dates and group numbers, names in several scripts and cases, invisible and control characters, and names that look like the calendar's own text.
- The years 0, 27 and 9999, the limits of each option, a full disk, and pagers that are missing or quit early.
- Size: 54,000 members with 108,000 changes took 5 s. A million blank rows, 16,000 columns and an 18 MB note each took under a second.
