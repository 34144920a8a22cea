# Reviews

## 2027-01-07, of 23629e9

### Bugs, worst first
1. **With `--changes` given twice, the first file is dropped without a word.**

       roster.csv    name,platoon,kelly_group
                     Ann Lee,A,1
                     Bob Ray,A,2
       hires.csv     date,name,change,platoon,kelly_group
                     2027-02-01,Bob Ray,leave,,
                     2027-02-01,Eve Park,join,B,4
       recalls.csv   date,name,change,platoon,kelly_group
                     2027-01-28,Ann Lee,recall,,

       tmp/main roster.csv --first-shift 2027-01-01 --changes hires.csv --changes recalls.csv

   - Right answer: exit 2 for a wrong command line, or a calendar with both files' changes. README.md says that all changes are checked and applied, and nothing says that a file can be ignored. Keeping the last value is usual for a setting, but here it loses the scheduler's data.
   - What it did: exit 0, with no message. Bob Ray, who has retired, works 192 hours in all 14 periods, and Eve Park isn't on the calendar. The result is the same if the first file doesn't exist.
2. **A name with no letter or digit is accepted if it has an accent.** This one is slight.
   - Input: a roster whose one row is `<U+0301>,A,1`, so that the name is just a combining acute accent.
   - Right answer: exit 1, with "the name has no letter or digit in it". NOTES.md says that a name needs one.
   - What it did: exit 0, with a calendar for a member whose name takes up no space.

### For the owner to decide
These follow README.md and NOTES.md, but could hurt. I ran each with a first shift of 2027-01-01.
- **Recalls pile up on one shift, and can empty it.** At a spacing of 9, every recall in a period costs that member the platoon's last shift of the period. Take one member in each of A1 to A9, and recall the first eight on their January kelly days (the 1st, 4th and so on to the 22nd). It's accepted, and nobody works on January 25: eight have T and one has K, while "Off on kelly" says 1. NOTES.md's open question says only "one short". Should that be refused, warned of or counted?
- **Some recalls that the ticket allows are refused.** Recalling a member of A9 on 2027-01-25 is refused for the cap. So is the second of two recalls of A1 at a spacing of 8, on January 1 and 25. If they really were called in, the calendar can't record it, or the overtime that's owed. This is the same open question.
- **Recalls can break "give or take one".** With two members in each of A1 and A2 at a spacing of 2, recalling both of A1 on January 1 makes "Off on kelly" read 0, 2, 2.
- **A ditto mark can still lose a member.** Under the header `name,platoon,kelly_group,station,notes`, the rows `Bob,A,2,"` and `Cy,A,3,",` give exit 0 and no Cy. It takes a row that's a cell short, as here, or a lone CR between the two rows.
- **Two people can be taken for one in the changes.** If Jo Ann Lee leaves in 2027 and Joann Lee joins in 2035, the newcomer is shown as Jo Ann Lee. A leave for "Tomas H." retires Tom Ash. The roster refuses such pairs, but the changes give no warning.
- **One person can be taken for two.** Ann Lee in A1 is accepted along with "Lee, Ann" or "Ann Lee (Capt)" in B1, which is 384 hours a period.
- **An edit of the roster isn't checked.** With a row edited from A9 to A1 on 2028-01-01, both calendars say 192 for P14, but the shifts on them add up to 216.

### What I tried, and found right
- The given cases, and 4,000 random rosters with joins, moves, leaves and recalls at every spacing, against a model of my own. It agreed on which to refuse, and for the 2,284 that were accepted, on every grid, table, total and member's page.
- Files: byte-order marks, CR LF and lone CRs, Latin-1, UTF-16, empty, cut short, one joined to another, quotes and ditto marks, a link, a pipe, and the calendar piped back in.
- Cells: odd dates and group numbers, names in several scripts and cases, invisible and control characters, and names that look like the calendar's own text.
- The years 0, 27 and 9999, the limits of each option, a full disk, and pagers that are missing or quit early.
- Size: 54,000 members with 108,000 changes took 5 s. A million blank rows, 16,000 columns and an 18 MB note each took under a second.

## 2027-01-07, a second look, of ef7bbba

### Bugs
I found no new one. The two above are still there, as the code hasn't changed.

### For the owner to decide
These follow README.md and NOTES.md, but could hurt. The first shift is 2027-01-01.
- **A real retirement can block every calendar.** With examples/roster.csv, `2027-06-01,Ben Cole,leave,,` is refused, since C9 would be empty while A1 has two. Moving any one member into C9 that day is refused too: for the four in A1 and B5, their kelly days would be too close. For the 25 members who are alone in a group, no move from A1 or B5 helps on a quarter of the dates in a cycle (169 of 675 cases). If he leaves on 2028-06-01 instead, 2027's calendar is refused as well. A join of a made-up "Vacant" gets through, but is then scheduled like a real member. Should a group be allowed to stand empty for a while?
- **Moves alone can empty a shift.** Take just Ann Lee in A9 and Bob Ray in B9, and swap them on 2027-01-05. It's accepted, and nobody works that day: she has T, he has a dash, and "Off on kelly" says 0. In a full platoon, the shift would be one short. The review above found this for recalls.
- **A ditto mark can lose a retirement.** Under the header `date,name,change,platoon,kelly_group,note`, the rows `2027-02-01,Bob,leave,,,"` and `2027-02-01,Cy,leave,,"` give exit 0, and Cy works 192 hours in all 14 periods. The second row is a comma short, which is easy to do in a leave or a recall, with their blank cells.
- **Names that look the same can be two members.** Ann Lee in A1 is accepted along with a second in B1 whose A is Cyrillic, or whose letters are full-width. So is O'Neil with OꞌNeil (U+A78C), and Ștefan with Ştefan.
- **A new first shift can cut the 48 hours off.** If next year is run with `--first-shift 2028-01-01` in place of `--from`, a member of A3 works 2027-12-30 on one calendar and 2028-01-01 on the other.
- **A roster that ends early is accepted.** The first ten lines of examples/roster.csv give exit 0, with nobody on platoons B and C and no warning.
- **An ordinary address can be blamed on ditto marks.** In a roster of four columns, "Lee, Ann" with "12 Main St, Apt 4" and "Salem, OR" on two lines of one cell is refused.

### What I tried, and found right
- What refusals say: 5,000 random pairs of files against a model of my own, with shuffled rows and columns, notes of several lines, blank rows, either line ending and respelled names. For the 3,917 that were refused, it agreed on which problem comes first, and on its line, dates and groups. For the rest, it agreed on the members' order, spelling and hours, with a random `--from` and first shifts around 2000, 2028, 2100 and 2400.
- The pager on a real terminal: `less` and `more`, Ctrl-C, Ctrl-Z and `fg`, saving from `less`, leaving it open for two minutes, an empty PAGER, a dumb terminal, and a roster on standard input.
- The command line: options in any order, empty and misspelled ones, odd file names, two pipes at once, closed standard streams, and other time zones and locales.
- A changes file that's cut short in a row, has only CRs, has ditto marks for its dates, or is swapped with the roster.
- Long names: 100,000 accents, 32,000 letters, and 5,400 names that share 200 letters each took under 2 s.
