// These tests run the real main on joins, moves and leaves.
import server/scenarios
import ./main {
  changes_refusal, example_roster, header, refusal, run_changes, run_kelly, seven_members,
  three_members, with_roster,
}

const example_changes: Str = embed "../examples/changes.csv"
const readme: Str = embed "../README.md"

// Calendars

test "README.md shows the example changes, and tables that the program prints" with scenarios {
  with_roster(example_roster, () => {
    scenarios.write_file("changes.csv", example_changes)
    (plain, changed) = (run_kelly(), run_kelly("--changes changes.csv"))
    expect plain.exit_code == 0 and changed.exit_code == 0

    // Its samples are indented by four spaces.
    shown = readme.replace("\n    ", "\n")
    expect shown.contains(example_changes)
    [january, march] = shown.split_text("\n\n").filter(block => block.has('|')) else {
      panic("it has two tables")
    }

    expect plain.stdout.contains(january) and changed.stdout.contains(march)
  })
}

test "a file with no changes adds only a line to the key, and who's on duty" with scenarios {
  with_roster(three_members, () => {
    key = "T is a transition day, off duty. A dash is a shift outside that row's group.\n"
    plain = run_kelly().stdout
    expect not plain.contains(key) and not plain.contains("On duty")

    changed = run_changes("").stdout
    expect changed.count("\nOn duty ") == plain.count("\nOff on kelly ")
    expect changed.split('\n').filter(line => not line.starts_with("On duty ")).join("\n")
      == plain.replace("divides periods.\n", "divides periods.\n{key}")
  })
}

test "a year with two moves, a retirement and a hire" with scenarios {
  with_roster(three_members, () => {
    run = run_changes("""
      2027-03-03,Ann Lee,move,A,1
      2027-06-01,Cy Dunn,leave,,
      2027-06-01,Eve Park,join,B,4
      2027-05-05,Bob Ray,move,B,5
      """)
    expect run.exit_code == 0 and run.stderr == ""
    expect run.stdout.contains("""
      Ann Lee          1 192 192 |  - 24 24 24 24 24  T |  K 24 24
      Bob Ray          2 192 192 | 24 24 24 24 24 24 24 | 24  K 24
      Ann Lee          9 192 192 | 24  -  -  -  -  -  - |  -  -  -
      """)
    expect run.stdout.contains("""
      Cy Dunn          4 192  96 | 24 24 24 24 24 | 24 24 24  K 24
      Bob Ray          5 192 192 |  -  T 24 24 24 | 24 24 24 24  K
      """)
    expect run.stdout.contains("""
      Bob Ray  192 192 192 192 192 192 192 192 192 192 192 192 192 192
      Ann Lee  192 192 192 192 192 192 192 192 192 192 192 192 192 192
      Cy Dunn  192 192 192 192 192  96   0   0   0   0   0   0   0   0
      Eve Park   0   0   0   0   0  96 192 192 192 192 192 192 192 192

      Bob Ray, platoon A, kelly group 2
      """)
    expect run.stdout.contains("""
      2027-05-05 move B5
      2027-05-05 transition day

      Ann Lee, platoon A, kelly group 9
      """)
    expect run.stdout.contains("""
      2027-03-03 move A1
      2027-03-20 transition day

      Cy Dunn, platoon B, kelly group 4
      """)
    expect run.stdout.contains("""
      P14     2027-12-18 to 2028-01-13       0      0
      2027-06-01 leave

      Eve Park, platoon B, kelly group 4
      Period  Dates                     Shifts  Hours  Kelly days
      P1      2027-01-01 to 2027-01-27       0      0
      """)
    expect run.stdout.ends_with("\n2027-06-01 join B4\n")
  })
}

test "a later year applies every change, and shows only its own" with scenarios {
  with_roster("{header}Ann Lee,A,9\nBob Ray,C,3\nCy Dunn,B,4\n", () => {
    rows = """
      2028-04-27,ANN LEE,join,c,2
      2029-06-01,Fay Gill,join,C,1
      2027-12-18,Bob Ray,move,A,5
      2028-04-26,Ann Lee,leave,,
      2027-08-01,Cy Dunn,leave,,
      2027-03-03,Ann Lee,move,A,1
      """
    calendar = run_changes(rows, "--from 2028-01-01").stdout
    for absent in ["Cy Dunn", "Fay Gill", "ANN LEE", "Platoon B", "2027-03-03"] {
      expect not calendar.contains(absent)
    }

    expect calendar.contains("\nBob Ray          5 168 |  T 24 24 24  K\n")
    expect calendar.contains("\nAnn Lee          2 192 192 |  - |  -  -  -  -  -  -  -  T 24\n")
    expect calendar.contains("\nAnn Lee, platoon A, kelly group 1\n")
    expect calendar.contains("""
      Thu Jan 4
      2028-04-26 leave
      2028-04-27 join C2
      2028-04-27 transition day

      Bob Ray, platoon A, kelly group 5
      """)
    expect calendar.ends_with("Thu Jan 11\n2027-12-18 move A5\n2027-12-18 transition day\n")
  })
}

test "everyone may leave" with scenarios {
  with_roster("{header}Ann,B,2\n", () => {
    run = run_changes("2027-01-01,Ann,leave,,\n")
    expect run.exit_code == 0 and not run.stdout.contains("Ann")
    expect run.stdout.ends_with("\nName P1 P2 P3 P4 P5 P6 P7 P8 P9 P10 P11 P12 P13 P14\n")
  })
}

test "a shift that a swap has emptied shows nobody on duty" with scenarios {
  with_roster("{header}Ann Lee,A,9\nBob Ray,B,9\n", () => {
    run = run_changes("2027-01-05,Ann Lee,move,B,9\n2027-01-05,Bob Ray,move,A,9\n")
    expect run.exit_code == 0 and run.stderr == ""
    expect run.stdout.contains("""
      Ann Lee          9 192 192 | 24 24  -  -  -  -  -  -  - |  -  -
      Bob Ray          9 168 192 |  -  - 24 24 24 24 24 24  K | 24 24
      Off on kelly               |  0  0  0  0  0  0  0  0  1 |  0  0
      On duty                    |  1  1  1  1  1  1  1  1  0 |  1  1

                                 | Sa Tu Fr Mo Th Su We Sa Tu | Fr
      Platoon B    Group  P1  P2 |  2  5  8 11 14 17 20 23 26 | 29
      Ann Lee          9 192 192 |  -  T 24 24 24 24 24 24  K | 24
      Bob Ray          9 168 192 | 24  -  -  -  -  -  -  -  - |  -
      Off on kelly               |  0  0  0  0  0  0  0  0  1 |  0
      On duty                    |  1  0  1  1  1  1  1  1  0 |  1

      February 2027
      """)
  })
}

// Changes that are refused

test "changes that can't be used show no calendar, whatever year is asked for" with scenarios {
  (rows, message) = each(
    (
      "2027-03-21,Ann Lee,move,A,1\n",
      "line 2: kelly days on 2027-03-20 and 2027-03-23 would be closer than the spacing",
    ),
    (
      "2027-03-21,Ann Lee,leave,,\n2027-03-25,Ann Lee,join,C,3\n",
      "line 3: kelly days on 2027-03-20 and 2027-03-31 would be closer than the spacing",
    ),
    (
      "2027-06-01,Eve Park,join,C,4\n2027-05-05,Bob Rey,move,B,5\n",
      "line 3: this person isn't a member on that date",
    ),
    (
      "2027-05-05,Bob Ray,leave,,\n2027-05-05,Bob Ray,join,B,5\n",
      "line 3: this member already has a change that day, on line 2",
    ),
    ("2040-01-01,Eve Park,leave,,\n", "line 2: this person isn't a member on that date"),
  )

  with_roster(three_members, () => {
    expect run_changes(rows, each("", "--from 2029-01-01")) == changes_refusal(message)
  })
}

test "changes whose ditto marks join two rows show no calendar" with scenarios {
  with_roster(three_members, () => {
    expect run_changes("2027-03-03,Ann Lee,leave,,\n\",Bob Ray,leave,,\n\",Cy Dunn,leave,,\n")
      == changes_refusal("line 3: a stray quote or a ditto mark may have joined rows")
  })
}

// The groups' sizes

test "groups have to be even after all of a date's changes" with scenarios {
  with_roster(seven_members, () => {
    rows = "2027-02-10,Tom Brooks,leave,,\n2027-02-10,Dana Jones,move,A,2\n"
    calendar = run_changes("{rows}2027-09-15,Eve Park,join,B,1\n", "--spacing 2").stdout
    expect calendar.contains("""
      Ann Lee          1 120  96 | 24  K 24  K 24  K 24 |  K 24
      Dana Jones       1 120 120 | 24  K 24  -  -  -  - |  -  -
      Dana Jones       2 120 120 |  -  -  - 24  K 24  K | 24  K
      Tom Brooks       2  48   0 |  K 24  K  -  -  -  - |  -  -
      Off on kelly               |  1  2  1  1  1  1  1 |  1  1
      """)
    expect calendar.contains("""
      Omar Khan   96 120  96 120  96 120  96 120  96 120  96 120  96 120
      Eve Park     0   0   0   0   0   0   0   0   0  48  96 120  96 120
      """)
    expect run_changes(rows.replace("02-10,Dana", "02-11,Dana"), "--spacing 2") == changes_refusal(
      "on 2027-02-10, kelly groups may differ in size by one at most: "
        + "platoon A's group 1 has 2, but platoon A's group 2 has 0"
    )
  })
}

test "an uneven roster isn't blamed on later changes" with scenarios {
  with_roster("{header}Ann,B,2\nBo,B,2\n", () => {
    expect run_changes("2027-01-01,Bo,move,C,2\n").exit_code == 0
    expect run_changes("2027-01-02,Bo,leave,,\n") == refusal(
      1,
      "the roster is uneven on 2027-01-01, before any changes: "
        + "kelly groups may differ in size by one at most: "
        + "platoon B's group 2 has 2, but platoon A's group 1 has 0",
    )
  })
}

test "the move that fills a retirement's gap may be dated earlier" with scenarios {
  with_roster(example_roster, () => {
    leave = "2027-06-01,Ben Cole,leave,,\n"
    expect run_changes(leave) == changes_refusal(
      "on 2027-06-01, kelly groups may differ in size by one at most: "
        + "platoon A's group 1 has 2, but platoon C's group 9 has 0"
    )
    expect run_changes("{leave}2027-06-01,Linh Tran,move,C,9\n") == changes_refusal(
      "line 3: kelly days on 2027-05-29 and 2027-06-11 would be closer than the spacing"
    )
    expect run_changes("{leave}2027-05-29,Linh Tran,move,C,9\n").exit_code == 0
  })
}
