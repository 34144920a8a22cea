// These tests run the real main on recalls.
import server/scenarios { CommandResult }
import ./main {
  changes_refusal, example_roster, header, run_changes, seven_members, three_members, two_members,
  with_roster,
}

// The other platoons are empty, so a second member in any of these groups would be uneven.
const one_in_each_group_of_a = """
  name,platoon,kelly_group
  Maria Alvarez,A,1
  Tom Brooks,A,2
  Wei Chen,A,3
  Kate Dunn,A,4
  Sam Eze,A,5
  Pat Flynn,A,6
  Luis Garcia,A,7
  Erin Hale,A,8
  Ken Ito,A,9
  """

// Returns the lines of `after` that aren't anywhere in `before`.
fn new_lines(before: Str, after: Str) -> Text {
  known = Set.of(before.lines().map(line => "{line}"))
  after.lines().filter(line => not known.has(line)).join("\n")
}

fn too_few_off(date: Str, off: Int, largest: Str) -> CommandResult {
  changes_refusal(
    "on {date}, the number off on kelly may be one below the largest group at most: "
      + "recalls leave {off} off, but {largest}"
  )
}

// Calendars

test "a recall alters only that shift, its hours and the member's own page" with scenarios {
  with_roster(two_members, () => {
    run = run_changes("2027-01-10,Ann Lee,recall,,\n", "--spacing 3")
    expect run.exit_code == 0 and run.stderr == ""
    expect run.stdout.contains("Wed Jan 5\n2027-01-10 recall\n\nBob Ray, platoon A")
    expect new_lines(run_changes("", "--spacing 3").stdout, run.stdout) == """
      Ann Lee          1 168 144 |  K 24 24 24 24 24  K 24 24 |  K 24
      Off on kelly               |  1  1  0  0  1  0  1  1  0 |  1  1
      On duty                    |  1  1  2  2  1  2  1  1  2 |  1  1
      Ann Lee 168 144 144 144 144 144 144 144 144 144 144 144 144 144
      P1      2027-01-01 to 2027-01-27       7    168  Fri Jan 1, Tue Jan 19
      2027-01-10 recall
      """
  })
}

test "a newcomer's recall may come above their join" with scenarios {
  with_roster("{header}Ann Lee,A,1\n", () => {
    calendar = run_changes("2027-01-26,EVE PARK,Recall,,\n2027-01-15,Eve Park,join,B,9\n").stdout
    expect calendar.contains("""
      Eve Park         9 96 192 |  -  -  -  -  - 24 24 24 24 | 24
      Off on kelly              |  0  0  0  0  0  0  0  0  0 |  0
      """)
    expect calendar.contains("\nP1      2027-01-01 to 2027-01-27       4     96\n")
    expect calendar.ends_with("Wed Jan 12\n2027-01-15 join B9\n2027-01-26 recall\n")
  })
}

test "a later year shows only its own recalls, in the group of their date" with scenarios {
  with_roster("{header}Ann Lee,A,1\nCy Dunn,C,2\n", () => {
    rows = """
      2028-02-22,Ann Lee,recall,,
      2027-01-07,Ann Lee,recall,,
      2028-01-30,Ann Lee,move,A,2
      2028-02-16,Ann Lee,recall,,
      """
    calendar = run_changes(rows, "--spacing 2 --from 2028-01-01").stdout
    expect calendar.contains(
      "\nAnn Lee 120 120 144 120  96 120  96 120  96 120  96 120  96 120  96\n"
    )
    expect calendar.contains("2028-03-07       6    144  Thu Feb 10, Mon Feb 28, Sun Mar 5\n")
    expect calendar.contains("""
      Tue Jan 23
      2028-01-30 move A2
      2028-02-16 recall
      2028-02-22 recall

      Cy Dunn, platoon C, kelly group 2
      """)
  })
}

test "a shift that recalls have emptied shows nobody on duty" with scenarios {
  with_roster(one_in_each_group_of_a, () => {
    run = run_changes("""
      2027-01-01,Maria Alvarez,recall,,
      2027-01-04,Tom Brooks,recall,,
      2027-01-07,Wei Chen,recall,,
      2027-01-10,Kate Dunn,recall,,
      2027-01-13,Sam Eze,recall,,
      2027-01-16,Pat Flynn,recall,,
      2027-01-19,Luis Garcia,recall,,
      2027-01-22,Erin Hale,recall,,
      """)
    expect run.exit_code == 0 and run.stderr == ""
    expect run.stdout.contains("""
      Erin Hale         8 192 192 | 24 24 24 24 24 24 24 24  T | 24 24
      Ken Ito           9 192 192 | 24 24 24 24 24 24 24 24  K | 24 24
      Off on kelly                |  0  0  0  0  0  0  0  0  1 |  1  1
      On duty                     |  9  9  9  9  9  9  9  9  0 |  8  8

      February 2027
      """)
  })
}

// The member's own rules

test "a faulty recall shows no calendar, whatever year is asked for" with scenarios {
  (rows, message) = each(
    (
      "2027-01-10,Ann Lee,recall,,\n2027-01-13,Ann Lee,recall,,\n",
      "line 3: that date isn't one of this member's kelly days",
    ),
    ("2030-01-01,Bob Ray,recall,,\n", "line 2: that date isn't one of this member's kelly days"),
    (
      "2027-01-10,Ann Lee,recall,,\n2027-01-13,Bob Ray,recall,,\n2027-01-05,Bob Ray,leave,,\n",
      "line 3: this person isn't a member on that date",
    ),
    (
      "2027-01-04,Bob Ray,recall,,\n2027-01-10,Ann Lee,recall,A,1\n",
      "line 3: a recall can't have a platoon or a kelly group",
    ),
    (
      "2027-01-10,Ann Lee,recall,,\n2027-01-13,Bob Ray,recall,,\n2027-01-10,Ann Lee,recall,,\n",
      "line 4: this member already has a change that day, on line 2",
    ),
    (
      "2027-01-12,Bob Ray,recall,,\n2027-01-11,Bob Ray,move,C,1\n",
      "line 2: this recall would leave the member under 48 hours off",
    ),
  )

  with_roster(two_members, () => {
    options = "--spacing 3 {each("", "--from 2029-01-01")}"
    expect run_changes(rows, options) == changes_refusal(message)
  })
}

test "a recall two days after a shift on another platoon is refused" with scenarios {
  with_roster("{header}Ann Lee,A,9\n", () => {
    expect run_changes("2027-01-05,Ann Lee,move,C,2\n2027-01-06,Ann Lee,recall,,\n")
      == changes_refusal("line 3: this recall would leave the member under 48 hours off")
  })
}

test "a recall never takes a member over the cap" with scenarios {
  with_roster(three_members, () => {
    expect run_changes("2027-01-25,Ann Lee,recall,,\n", each("", "--from 2029-01-01"))
      == changes_refusal(
        "line 2: this recall would put the member over 204 hours in the work period"
      )

    calendar = run_changes("2027-01-04,Bob Ray,recall,,\n").stdout
    expect calendar.contains("\nBob Ray          2 192 192 | 24 24 24 24 24 24 24 24  T | 24  K\n")
    expect calendar.contains("\n2027-01-04 recall\n2027-01-25 transition day\n")
  })
}

// The groups' sizes, and the number off

test "a recalled member still counts in their group's size" with scenarios {
  with_roster(seven_members, () => {
    rows = "2027-01-07,Ann Lee,recall,,\n2027-01-07,Tom Brooks,leave,,\n"
    expect run_changes(rows, "--spacing 2") == changes_refusal(
      "on 2027-01-07, kelly groups may differ in size by one at most: "
        + "platoon A's group 1 has 2, but platoon A's group 2 has 0"
    )
  })
}

test "an uneven roster is neither mended by a recall nor blamed on one" with scenarios {
  with_roster("{header}Ann,A,1\nBo,A,1\n", () => {
    run = run_changes("2027-01-01,Bo,recall,,\n")
    expect run.exit_code == 1 and run == run_changes("")
    expect run_changes("2027-01-01,Bo,recall,,\n2027-01-02,Bo,leave,,\n") == run
    expect run.stderr.contains("the roster is uneven on 2027-01-01, before any changes")
  })
}

test "a recall can't leave a shift with two fewer off than the largest group" with scenarios {
  with_roster(example_roster, () => {
    expect run_changes("2027-01-04,Tom Brooks,recall,,\n", each("", "--from 2029-01-01"))
      == too_few_off("2027-01-04", 0, "platoon A's group 1 has 2")
  })
}

test "the earliest shift with two recalls is the one that's refused" with scenarios {
  more = "Wei Chen,A,2\nJack Moore,B,1\nRaj Patel,B,2\nMei Xu,C,1\nBen Cole,C,2\n"
  with_roster("{seven_members}{more}", () => {
    rows = """
      2028-07-06,Ann Lee,recall,,
      2028-07-06,Dana Jones,recall,,
      2028-03-09,Omar Khan,recall,,
      2027-01-04,Tom Brooks,recall,,
      2028-03-09,Jack Moore,recall,,
      """
    expect run_changes(rows, "--spacing 2")
      == too_few_off("2028-03-09", 0, "platoon A's group 1 has 2")
  })
}

test "a recall is judged after all of its date's changes" with scenarios {
  with_roster(seven_members, () => {
    rows = """
      2027-01-07,Ann Lee,recall,,
      2027-02-09,Tom Brooks,recall,,
      2027-02-09,Dana Jones,leave,,
      """
    calendar = run_changes(rows, "--spacing 2").stdout
    expect calendar.contains("\nOff on kelly               |  2  1  1  1  2  1  2  1  2 |  1  2\n")
    expect calendar.contains("\nOff on kelly               |  1  2  0  1  1  1  1 |  1  1\n")
    expect run_changes(rows.replace("02-09,Dana", "02-10,Dana"), "--spacing 2")
      == too_few_off("2027-02-09", 0, "platoon A's group 1 has 2")
  })
}

test "a recall on the first shift counts once, against a group in any platoon" with scenarios {
  with_roster(seven_members, () => {
    recall = "2027-01-01,Ann Lee,recall,,\n"
    expect run_changes(recall, "--spacing 2").exit_code == 0
    rows = "{recall}2027-01-01,Dana Jones,move,C,2\n"
    expect run_changes(rows, "--spacing 2")
      == too_few_off("2027-01-01", 0, "platoon C's group 2 has 2")
  })
}

test "every other refusal comes ahead of too few off, even from a later date" with scenarios {
  later = each(
    "2030-01-01,Ben Cole,leave,,\n",
    "2030-01-01,Ben Cole,join,A,3\n",
    "2027-03-21,Ken Ito,move,A,1\n",
    "2027-01-25,Ken Ito,recall,,\n",
  )

  with_roster(example_roster, () => {
    alone = run_changes(later)
    expect alone.exit_code == 1
    expect run_changes("{later}2027-01-04,Tom Brooks,recall,,\n") == alone
  })
}
