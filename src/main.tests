// These tests run the real main on a simulated machine.
import server/scenarios { CommandResult, run_command }

const header = "name,platoon,kelly_group\n"

fn with_roster(text: Str, scene: fn()) {
  scenarios.run(main, autostart: false, files: [("roster.csv", text)], scene)
}

fn run_kelly(options: Str = "") -> CommandResult {
  run_command("roster.csv --first-shift 2027-01-01 {options}".trim())
}

fn refusal(exit_code: u8, message: Str) -> CommandResult {
  CommandResult { exit_code, stderr: "kelly: {message}\n" }
}

test "with no terminal, the calendar goes to standard output" with scenarios {
  with_roster("{header}Ann Lee,B,2\n", () => {
    run = run_kelly()
    expect run.exit_code == 0 and run.stderr == ""
    expect run.stdout.starts_with("Platoon calendar, 2027-01-01 to 2028-01-13\n")
    expect run.stdout.contains("a kelly day every 9 shifts (27 days)")
    expect run.stdout.contains("\nAnn Lee          2 192 192 | 24  K 24 24 24 24 24 24 24 | 24\n")
  })
}

test "a later year carries the rotation on" with scenarios {
  with_roster("{header}Ann Lee,B,2\n", () => {
    this_year = run_kelly("--spacing 8").stdout
    next_year = run_kelly("--spacing 8 --from 2027-12-01").stdout
    december = this_year.cut_text("December 2027").1?.cut_text("January 2028").0
    expect december is some(page) and page.contains("K") and next_year.contains(page)
    expect next_year.contains("November 2028")
  })
}

test "the first shift and the start can be any day of a month" with scenarios {
  with_roster("{header}Ann Lee,B,2\n", () => {
    run = run_command("roster.csv --first-shift 2027-03-17 --from 2029-06-20 --spacing 7")
    expect run.stdout.starts_with("Platoon calendar, 2029-06-04 to 2030-07-13\n")
    expect run.stdout.contains("\nP31     2029-06-04 to 2029-06-30       8    192  Sun Jun 17\n")
  })
}

test "a roster that can't be used shows no calendar" with scenarios {
  with_roster("{header}Ann,B,2\nBo,B,2\nCy,C,8\n", () => {
    expect run_kelly("--spacing 7")
      == refusal(1, "line 4: the kelly group must be from 1 to 7, which is the spacing")
    expect run_kelly() == refusal(
      1,
      "kelly groups may differ in size by one at most: "
        + "platoon B's group 2 has 2, but platoon A's group 1 has 0",
    )
  })
}

test "a roster whose ditto marks join two rows shows no calendar" with scenarios {
  roster = each(
    "name,platoon,kelly_group,station\nAnn Lee,A,1,Central\nBob Ray,A,2,\"\nCy Dunn,A,3,\"\n",
    "name,rank,platoon,kelly_group\nAnn Lee,Captain,A,1\nBob Ray,\",A,2\nCy Dunn,\",B,3\n",
  )

  with_roster(roster, () => {
    expect run_kelly() == refusal(1, "line 3: a stray quote or a ditto mark may have joined rows")
  })
}

test "what's in the ignored columns doesn't change the calendar" with scenarios {
  roster = each(
    "rank,name,platoon,kelly_group\nCaptain,Ann,A,1\n,Bob,A,2\n",
    "name,platoon,\"Kelly\nGroup\",notes\nAnn,A,1,\"Medic, driver,\ninstructor\"\n"
      + "Bob,A,2,\"Medic, driver, diver, pilot, instructor\"\n",
  )

  with_roster("{header}Ann,A,1\nBob,A,2\n", () => {
    plain = run_kelly()
    expect plain.stdout.contains("\nAnn, platoon A, kelly group 1\n")
    expect plain.stdout.contains("\nBob, platoon A, kelly group 2\n")
    scenarios.write_file("roster.csv", roster)
    expect run_kelly() == plain
  })
}

test "a wrong command line exits with 2" with scenarios {
  with_roster("{header}Ann,A,1\n", () => {
    expect run_kelly("--spacing {each(1, 10)}")
      == refusal(2, "--spacing must be 2 to 9 (see --help)")
    expect run_kelly("--from 2026-12-31")
      == refusal(2, "the calendar can't begin before the first shift (see --help)")
    expect run_kelly("--from 9999-01-02")
      == refusal(2, "the calendar would run past the year 9999 (see --help)")
    expect run_command("roster.csv") == refusal(2, "--first-shift is needed (see --help)")
    expect run_command("gone.csv --first-shift 2027-01-01")
      == refusal(2, "\"gone.csv\": no such file or folder")
  })
}

const changes_header = "date,name,change,platoon,kelly_group\n"
const three_members = "{header}Ann Lee,A,9\nBob Ray,A,2\nCy Dunn,B,4\n"

const seven_members = "{header}Ann Lee,A,1\nDana Jones,A,1\nTom Brooks,A,2\nOmar Khan,B,1\n"
  + "Ana Lopez,B,2\nRay Udall,C,1\nSofia Vega,C,2\n"

fn run_changes(rows: Str, options: Str = "") -> CommandResult {
  scenarios.write_file("changes.csv", "{changes_header}{rows}")
  run_kelly("--changes changes.csv {options}")
}

fn changes_refusal(message: Str) -> CommandResult {
  refusal(1, "the changes are at fault: {message}")
}

test "a year with two moves, a retirement and a hire" with scenarios {
  with_roster(three_members, () => {
    run = run_changes("""
      2027-03-03,Ann Lee,move,A,1
      2027-06-01,Cy Dunn,leave,,
      2027-06-01,Eve Park,join,B,4
      2027-05-05,Bob Ray,move,B,5
      """)
    expect run.exit_code == 0 and run.stderr == ""
    expect run.stdout.contains("""
      Ann Lee          1 192 192 |  - 24 24 24 24 24  T |  K 24 24
      Bob Ray          2 192 192 | 24 24 24 24 24 24 24 | 24  K 24
      Ann Lee          9 192 192 | 24  -  -  -  -  -  - |  -  -  -
      """)
    expect run.stdout.contains("""
      Cy Dunn          4 192  96 | 24 24 24 24 24 | 24 24 24  K 24
      Bob Ray          5 192 192 |  -  T 24 24 24 | 24 24 24 24  K
      """)
    expect run.stdout.contains("""
      Bob Ray  192 192 192 192 192 192 192 192 192 192 192 192 192 192
      Ann Lee  192 192 192 192 192 192 192 192 192 192 192 192 192 192
      Cy Dunn  192 192 192 192 192  96   0   0   0   0   0   0   0   0
      Eve Park   0   0   0   0   0  96 192 192 192 192 192 192 192 192

      Bob Ray, platoon A, kelly group 2
      """)
    expect run.stdout.contains("""
      2027-05-05 move B5
      2027-05-05 transition day

      Ann Lee, platoon A, kelly group 9
      """)
    expect run.stdout.contains("""
      2027-03-03 move A1
      2027-03-20 transition day

      Cy Dunn, platoon B, kelly group 4
      """)
    expect run.stdout.contains("""
      P14     2027-12-18 to 2028-01-13       0      0
      2027-06-01 leave

      Eve Park, platoon B, kelly group 4
      Period  Dates                     Shifts  Hours  Kelly days
      P1      2027-01-01 to 2027-01-27       0      0
      """)
    expect run.stdout.ends_with("\n2027-06-01 join B4\n")
  })
}

test "a later year applies every change, and shows only its own" with scenarios {
  with_roster("{header}Ann Lee,A,9\nBob Ray,C,3\nCy Dunn,B,4\n", () => {
    rows = """
      2028-04-27,ANN LEE,join,c,2
      2029-06-01,Fay Gill,join,C,1
      2027-12-18,Bob Ray,move,A,5
      2028-04-26,Ann Lee,leave,,
      2027-08-01,Cy Dunn,leave,,
      2027-03-03,Ann Lee,move,A,1
      """
    calendar = run_changes(rows, "--from 2028-01-01").stdout
    for absent in ["Cy Dunn", "Fay Gill", "ANN LEE", "Platoon B", "2027-03-03"] {
      expect not calendar.contains(absent)
    }

    expect calendar.contains("\nBob Ray          5 168 |  T 24 24 24  K\n")
    expect calendar.contains("\nAnn Lee          2 192 192 |  - |  -  -  -  -  -  -  -  T 24\n")
    expect calendar.contains("\nAnn Lee, platoon A, kelly group 1\n")
    expect calendar.contains("""
      Thu Jan 4
      2028-04-26 leave
      2028-04-27 join C2
      2028-04-27 transition day

      Bob Ray, platoon A, kelly group 5
      """)
    expect calendar.ends_with("Thu Jan 11\n2027-12-18 move A5\n2027-12-18 transition day\n")
  })
}

test "groups have to be even after all of a date's changes" with scenarios {
  with_roster(seven_members, () => {
    rows = "2027-02-10,Tom Brooks,leave,,\n2027-02-10,Dana Jones,move,A,2\n"
    calendar = run_changes("{rows}2027-09-15,Eve Park,join,B,1\n", "--spacing 2").stdout
    expect calendar.contains("""
      Ann Lee          1 120  96 | 24  K 24  K 24  K 24 |  K 24
      Dana Jones       1 120 120 | 24  K 24  -  -  -  - |  -  -
      Dana Jones       2 120 120 |  -  -  - 24  K 24  K | 24  K
      Tom Brooks       2  48   0 |  K 24  K  -  -  -  - |  -  -
      Off on kelly               |  1  2  1  1  1  1  1 |  1  1
      """)
    expect calendar.contains("""
      Omar Khan   96 120  96 120  96 120  96 120  96 120  96 120  96 120
      Eve Park     0   0   0   0   0   0   0   0   0  48  96 120  96 120
      """)
    expect run_changes(rows.replace("02-10,Dana", "02-11,Dana"), "--spacing 2") == changes_refusal(
      "on 2027-02-10, kelly groups may differ in size by one at most: "
        + "platoon A's group 1 has 2, but platoon A's group 2 has 0"
    )
  })
}

test "an uneven roster isn't blamed on later changes" with scenarios {
  with_roster("{header}Ann,B,2\nBo,B,2\n", () => {
    expect run_changes("2027-01-01,Bo,move,C,2\n").exit_code == 0
    expect run_changes("2027-01-02,Bo,leave,,\n") == refusal(
      1,
      "the roster is uneven on 2027-01-01, before any changes: "
        + "kelly groups may differ in size by one at most: "
        + "platoon B's group 2 has 2, but platoon A's group 1 has 0",
    )
  })
}

test "changes that can't be used show no calendar, whatever year is asked for" with scenarios {
  (rows, message) = each(
    (
      "2027-03-21,Ann Lee,move,A,1\n",
      "line 2: kelly days on 2027-03-20 and 2027-03-23 would be closer than the spacing",
    ),
    (
      "2027-03-21,Ann Lee,leave,,\n2027-03-25,Ann Lee,join,C,3\n",
      "line 3: kelly days on 2027-03-20 and 2027-03-31 would be closer than the spacing",
    ),
    (
      "2027-06-01,Eve Park,join,C,4\n2027-05-05,Bob Rey,move,B,5\n",
      "line 3: this person isn't a member on that date",
    ),
    (
      "2027-05-05,Bob Ray,leave,,\n2027-05-05,Bob Ray,join,B,5\n",
      "line 3: this member already has a change that day, on line 2",
    ),
    ("2040-01-01,Eve Park,leave,,\n", "line 2: this person isn't a member on that date"),
  )

  with_roster(three_members, () => {
    expect run_changes(rows, each("", "--from 2029-01-01")) == changes_refusal(message)
  })
}

test "a file with no changes adds only a line to the key, and who's on duty" with scenarios {
  with_roster(three_members, () => {
    key = "T is a transition day, off duty. A dash is a shift outside that row's group.\n"
    plain = run_kelly().stdout
    expect not plain.contains(key) and not plain.contains("On duty")

    changed = run_changes("").stdout
    expect changed.count("\nOn duty ") == plain.count("\nOff on kelly ")
    expect changed.split('\n').filter(line => not line.starts_with("On duty ")).join("\n")
      == plain.replace("divides periods.\n", "divides periods.\n{key}")
  })
}

test "everyone may leave" with scenarios {
  with_roster("{header}Ann,B,2\n", () => {
    run = run_changes("2027-01-01,Ann,leave,,\n")
    expect run.exit_code == 0 and not run.stdout.contains("Ann")
    expect run.stdout.ends_with("\nName P1 P2 P3 P4 P5 P6 P7 P8 P9 P10 P11 P12 P13 P14\n")
  })
}

test "a changes file that can't be read exits with 2" with scenarios {
  with_roster(three_members, () => {
    expect run_kelly("--changes gone.csv") == refusal(2, "\"gone.csv\": no such file or folder")
  })
}

const two_members = "{header}Ann Lee,A,1\nBob Ray,A,2\n"

// Returns the lines of `after` that aren't anywhere in `before`.
fn new_lines(before: Str, after: Str) -> Text {
  known = Set.of(before.lines().map(line => "{line}"))
  after.lines().filter(line => not known.has(line)).join("\n")
}

test "a recall alters only that shift, its hours and the member's own page" with scenarios {
  with_roster(two_members, () => {
    run = run_changes("2027-01-10,Ann Lee,recall,,\n", "--spacing 3")
    expect run.exit_code == 0 and run.stderr == ""
    expect run.stdout.contains("Wed Jan 5\n2027-01-10 recall\n\nBob Ray, platoon A")
    expect new_lines(run_changes("", "--spacing 3").stdout, run.stdout) == """
      Ann Lee          1 168 144 |  K 24 24 24 24 24  K 24 24 |  K 24
      Off on kelly               |  1  1  0  0  1  0  1  1  0 |  1  1
      On duty                    |  1  1  2  2  1  2  1  1  2 |  1  1
      Ann Lee 168 144 144 144 144 144 144 144 144 144 144 144 144 144
      P1      2027-01-01 to 2027-01-27       7    168  Fri Jan 1, Tue Jan 19
      2027-01-10 recall
      """
  })
}

test "a newcomer's recall may come above their join" with scenarios {
  with_roster("{header}Ann Lee,A,1\n", () => {
    calendar = run_changes("2027-01-26,EVE PARK,Recall,,\n2027-01-15,Eve Park,join,B,9\n").stdout
    expect calendar.contains("""
      Eve Park         9 96 192 |  -  -  -  -  - 24 24 24 24 | 24
      Off on kelly              |  0  0  0  0  0  0  0  0  0 |  0
      """)
    expect calendar.contains("\nP1      2027-01-01 to 2027-01-27       4     96\n")
    expect calendar.ends_with("Wed Jan 12\n2027-01-15 join B9\n2027-01-26 recall\n")
  })
}

test "a later year shows only its own recalls, in the group of their date" with scenarios {
  with_roster("{header}Ann Lee,A,1\nCy Dunn,C,2\n", () => {
    rows = """
      2028-02-22,Ann Lee,recall,,
      2027-01-07,Ann Lee,recall,,
      2028-01-30,Ann Lee,move,A,2
      2028-02-16,Ann Lee,recall,,
      """
    calendar = run_changes(rows, "--spacing 2 --from 2028-01-01").stdout
    expect calendar.contains(
      "\nAnn Lee 120 120 144 120  96 120  96 120  96 120  96 120  96 120  96\n"
    )
    expect calendar.contains("2028-03-07       6    144  Thu Feb 10, Mon Feb 28, Sun Mar 5\n")
    expect calendar.contains("""
      Tue Jan 23
      2028-01-30 move A2
      2028-02-16 recall
      2028-02-22 recall

      Cy Dunn, platoon C, kelly group 2
      """)
  })
}

test "a faulty recall shows no calendar, whatever year is asked for" with scenarios {
  (rows, message) = each(
    (
      "2027-01-10,Ann Lee,recall,,\n2027-01-13,Ann Lee,recall,,\n",
      "line 3: that date isn't one of this member's kelly days",
    ),
    ("2030-01-01,Bob Ray,recall,,\n", "line 2: that date isn't one of this member's kelly days"),
    (
      "2027-01-10,Ann Lee,recall,,\n2027-01-13,Bob Ray,recall,,\n2027-01-05,Bob Ray,leave,,\n",
      "line 3: this person isn't a member on that date",
    ),
    (
      "2027-01-04,Bob Ray,recall,,\n2027-01-10,Ann Lee,recall,A,1\n",
      "line 3: a recall can't have a platoon or a kelly group",
    ),
    (
      "2027-01-10,Ann Lee,recall,,\n2027-01-13,Bob Ray,recall,,\n2027-01-10,Ann Lee,recall,,\n",
      "line 4: this member already has a change that day, on line 2",
    ),
    (
      "2027-01-12,Bob Ray,recall,,\n2027-01-11,Bob Ray,move,C,1\n",
      "line 2: this recall would leave the member under 48 hours off",
    ),
  )

  with_roster(two_members, () => {
    options = "--spacing 3 {each("", "--from 2029-01-01")}"
    expect run_changes(rows, options) == changes_refusal(message)
  })
}

test "a recall never takes a member over the cap" with scenarios {
  with_roster(three_members, () => {
    expect run_changes("2027-01-25,Ann Lee,recall,,\n", each("", "--from 2029-01-01"))
      == changes_refusal(
        "line 2: this recall would put the member over 204 hours in the work period"
      )

    calendar = run_changes("2027-01-04,Bob Ray,recall,,\n").stdout
    expect calendar.contains("\nBob Ray          2 192 192 | 24 24 24 24 24 24 24 24  T | 24  K\n")
    expect calendar.contains("\n2027-01-04 recall\n2027-01-25 transition day\n")
  })
}

test "a recalled member still counts in their group's size" with scenarios {
  with_roster(seven_members, () => {
    rows = "2027-01-07,Ann Lee,recall,,\n2027-01-07,Tom Brooks,leave,,\n"
    expect run_changes(rows, "--spacing 2") == changes_refusal(
      "on 2027-01-07, kelly groups may differ in size by one at most: "
        + "platoon A's group 1 has 2, but platoon A's group 2 has 0"
    )
  })
}

test "an uneven roster is neither mended by a recall nor blamed on one" with scenarios {
  with_roster("{header}Ann,A,1\nBo,A,1\n", () => {
    run = run_changes("2027-01-01,Bo,recall,,\n")
    expect run.exit_code == 1 and run == run_changes("")
    expect run_changes("2027-01-01,Bo,recall,,\n2027-01-02,Bo,leave,,\n") == run
    expect run.stderr.contains("the roster is uneven on 2027-01-01, before any changes")
  })
}

const example_roster: Str = embed "../examples/roster.csv"

fn too_few_off(date: Str, off: Int, largest: Str) -> CommandResult {
  changes_refusal(
    "on {date}, the number off on kelly may be one below the largest group at most: "
      + "recalls leave {off} off, but {largest}"
  )
}

test "a recall can't leave a shift with two fewer off than the largest group" with scenarios {
  with_roster(example_roster, () => {
    expect run_changes("2027-01-04,Tom Brooks,recall,,\n", each("", "--from 2029-01-01"))
      == too_few_off("2027-01-04", 0, "platoon A's group 1 has 2")
  })
}

test "the earliest shift with two recalls is the one that's refused" with scenarios {
  more = "Wei Chen,A,2\nJack Moore,B,1\nRaj Patel,B,2\nMei Xu,C,1\nBen Cole,C,2\n"
  with_roster("{seven_members}{more}", () => {
    rows = """
      2028-07-06,Ann Lee,recall,,
      2028-07-06,Dana Jones,recall,,
      2028-03-09,Omar Khan,recall,,
      2027-01-04,Tom Brooks,recall,,
      2028-03-09,Jack Moore,recall,,
      """
    expect run_changes(rows, "--spacing 2")
      == too_few_off("2028-03-09", 0, "platoon A's group 1 has 2")
  })
}

test "a recall is judged after all of its date's changes" with scenarios {
  with_roster(seven_members, () => {
    rows = """
      2027-01-07,Ann Lee,recall,,
      2027-02-09,Tom Brooks,recall,,
      2027-02-09,Dana Jones,leave,,
      """
    calendar = run_changes(rows, "--spacing 2").stdout
    expect calendar.contains("\nOff on kelly               |  2  1  1  1  2  1  2  1  2 |  1  2\n")
    expect calendar.contains("\nOff on kelly               |  1  2  0  1  1  1  1 |  1  1\n")
    expect run_changes(rows.replace("02-09,Dana", "02-10,Dana"), "--spacing 2")
      == too_few_off("2027-02-09", 0, "platoon A's group 1 has 2")
  })
}

test "a recall on the first shift counts once, against a group in any platoon" with scenarios {
  with_roster(seven_members, () => {
    recall = "2027-01-01,Ann Lee,recall,,\n"
    expect run_changes(recall, "--spacing 2").exit_code == 0
    rows = "{recall}2027-01-01,Dana Jones,move,C,2\n"
    expect run_changes(rows, "--spacing 2")
      == too_few_off("2027-01-01", 0, "platoon C's group 2 has 2")
  })
}

test "every other refusal comes ahead of too few off, even from a later date" with scenarios {
  later = each(
    "2030-01-01,Ben Cole,leave,,\n",
    "2030-01-01,Ben Cole,join,A,3\n",
    "2027-03-21,Ken Ito,move,A,1\n",
    "2027-01-25,Ken Ito,recall,,\n",
  )

  with_roster(example_roster, () => {
    alone = run_changes(later)
    expect alone.exit_code == 1
    expect run_changes("{later}2027-01-04,Tom Brooks,recall,,\n") == alone
  })
}

test "a second changes file is a wrong command line" with scenarios {
  with_roster(two_members, () => {
    hires = "2027-02-01,Bob Ray,leave,,\n2027-02-01,Eve Park,join,B,4\n"
    scenarios.write_file("hires.csv", "{changes_header}{hires}")
    scenarios.write_file("recalls.csv", "{changes_header}2027-01-28,Ann Lee,recall,,\n")
    expect run_kelly("--changes hires.csv --changes {each("recalls.csv", "hires.csv")}")
      == refusal(2, "--changes can be given only once (see --help)")
  })
}

test "a file that's called --changes isn't a second use of the option" with scenarios {
  with_roster(two_members, () => {
    once = run_changes("")
    scenarios.write_file("--changes", two_members)
    expect once.exit_code == 0
    expect run_command("--first-shift 2027-01-01 --changes changes.csv -- --changes") == once
  })
}

test "any other option may be repeated, and its last value is used" with scenarios {
  with_roster(two_members, () => {
    once = run_kelly("--spacing 3 --from 2028-01-01")
    earlier = each("--first-shift 2026-01-01", "--spacing 4", "--from 2029-01-01")
    expect once.exit_code == 0
    expect run_command(
      "roster.csv {earlier} --first-shift 2027-01-01 --spacing 3 --from 2028-01-01"
    ) == once
  })
}

// The ways to name a file on the command line.
table Naming | prefix: Str {
  operand    | ""
  separate   | "--changes "
  joined     | "--changes="
}

type Namings = List<Naming> where it.size <= 4

// Each file brings one member of its own, so the calendar shows whether the file was used.
test "a calendar has what's in every file that the command line names" (
  namings: Namings,
  roster_at: u8,
) with scenarios {
  var files = copy namings[..]
  files.insert(Int(roster_at) % (files.size + 1), :operand)
  with_roster("", () => {
    var arguments = "--first-shift 2027-01-01"
    for at, naming in files {
      contents = if naming is :operand {
        "{header}Member {at},A,{at + 1}\n"
      } else {
        "{changes_header}2027-02-01,Member {at},join,A,{at + 1}\n"
      }

      scenarios.write_file("{at}.csv", contents)
      arguments.add(" {naming.prefix}{at}.csv")
    }

    run = run_command(arguments)
    if run.exit_code == 0 {
      for at in 0..files.size { expect run.stdout.contains("\nMember {at}, platoon A") }
    } else {
      // A roster, with one file of changes or none, is always right.
      expect run.exit_code == 2 and run.stdout == ""
      expect files.size > 2 or files.count(naming => naming is :operand) > 1
    }
  })
}

test "a shift that recalls have emptied shows nobody on duty" with scenarios {
  platoon_a = example_roster.lines()[..10].join("\n")
  with_roster(platoon_a, () => {
    run = run_changes("""
      2027-01-01,Maria Alvarez,recall,,
      2027-01-04,Tom Brooks,recall,,
      2027-01-07,Wei Chen,recall,,
      2027-01-10,Kate Dunn,recall,,
      2027-01-13,Sam Eze,recall,,
      2027-01-16,Pat Flynn,recall,,
      2027-01-19,Luis Garcia,recall,,
      2027-01-22,Erin Hale,recall,,
      """)
    expect run.exit_code == 0 and run.stderr == ""
    expect run.stdout.contains("""
      Erin Hale         8 192 192 | 24 24 24 24 24 24 24 24  T | 24 24
      Ken Ito           9 192 192 | 24 24 24 24 24 24 24 24  K | 24 24
      Off on kelly                |  0  0  0  0  0  0  0  0  1 |  1  1
      On duty                     |  9  9  9  9  9  9  9  9  0 |  8  8

      February 2027
      """)
  })
}

test "a shift that a swap has emptied shows nobody on duty" with scenarios {
  with_roster("{header}Ann Lee,A,9\nBob Ray,B,9\n", () => {
    run = run_changes("2027-01-05,Ann Lee,move,B,9\n2027-01-05,Bob Ray,move,A,9\n")
    expect run.exit_code == 0 and run.stderr == ""
    expect run.stdout.contains("""
      Ann Lee          9 192 192 | 24 24  -  -  -  -  -  -  - |  -  -
      Bob Ray          9 168 192 |  -  - 24 24 24 24 24 24  K | 24 24
      Off on kelly               |  0  0  0  0  0  0  0  0  1 |  0  0
      On duty                    |  1  1  1  1  1  1  1  1  0 |  1  1

                                 | Sa Tu Fr Mo Th Su We Sa Tu | Fr
      Platoon B    Group  P1  P2 |  2  5  8 11 14 17 20 23 26 | 29
      Ann Lee          9 192 192 |  -  T 24 24 24 24 24 24  K | 24
      Bob Ray          9 168 192 | 24  -  -  -  -  -  -  -  - |  -
      Off on kelly               |  0  0  0  0  0  0  0  0  1 |  0
      On duty                    |  1  0  1  1  1  1  1  1  0 |  1

      February 2027
      """)
  })
}

test "a name that's only an accent is refused, in the roster or the changes" with scenarios {
  reason = "the name has no letter or digit in it"
  with_roster("{header}\u{301},A,1\n", () => {
    expect run_kelly() == refusal(1, "line 2: {reason}")

    scenarios.write_file("roster.csv", "{header}Jose\u{301},A,1\n")
    expect run_changes("2027-02-01,Eve Park,join,B,4\n2027-02-01,-\u{301},join,C,1\n")
      == changes_refusal("line 3: {reason}")
  })
}

test "the move that fills a retirement's gap may be dated earlier" with scenarios {
  with_roster(example_roster, () => {
    leave = "2027-06-01,Ben Cole,leave,,\n"
    expect run_changes(leave) == changes_refusal(
      "on 2027-06-01, kelly groups may differ in size by one at most: "
        + "platoon A's group 1 has 2, but platoon C's group 9 has 0"
    )
    expect run_changes("{leave}2027-06-01,Linh Tran,move,C,9\n") == changes_refusal(
      "line 3: kelly days on 2027-05-29 and 2027-06-11 would be closer than the spacing"
    )
    expect run_changes("{leave}2027-05-29,Linh Tran,move,C,9\n").exit_code == 0
  })
}

test "both files may be a spreadsheet's exports" with scenarios {
  roster = "\u{feff},,,\r\nKelly Group,Rank,NAME,Platoon\r\n"
    + " 2 ,Captain,\"Lee,  Ann\",a\r\n,,,\r\n1,,Bob Ray, c \r\n"
  changes = "\u{feff}Name,Why,Date,Change,Kelly Group,Platoon\r\n"
    + "Eve Park,\"Hired,\r\nat last\",2027-03-10,JOIN,3,b\r\n,,,,,\r\n"
    + "bob ray,Retired,2027-04-01,Leave,,\r\n"
  with_roster(roster, () => {
    scenarios.write_file("changes.csv", changes)
    run = run_command(
      "roster.csv --first-shift 2027-01-30 --spacing 9 --spacing 4 --changes=changes.csv"
    )
    expect run.exit_code == 0 and run.stderr == ""
    expect run.stdout.contains("""
      Lee, Ann 168 144 168 168 168 144 168 168 168 144 168 168 168 144
      Eve Park   0  96 144 168 168 168 144 168 168 168 144 168 168 168
      Bob Ray  144 168  48   0   0   0   0   0   0   0   0   0   0   0

      Lee, Ann, platoon A, kelly group 2
      """)
    expect run.stdout.contains("\n2027-03-10 join B3\n\nBob Ray, platoon C, kelly group 1\n")
    expect run.stdout.ends_with("\n2027-04-01 leave\n")
  })
}

test "a roster that lists someone twice shows no calendar" with scenarios {
  with_roster("{header}Jo Ann Lee,A,1\nBob Ray,A,2\nJO-ANN LEE,B,1\n", () => {
    expect run_kelly() == refusal(1, "line 4: this name is already on line 2")
  })
}

test "changes whose ditto marks join two rows show no calendar" with scenarios {
  with_roster(three_members, () => {
    expect run_changes("2027-03-03,Ann Lee,leave,,\n\",Bob Ray,leave,,\n\",Cy Dunn,leave,,\n")
      == changes_refusal("line 3: a stray quote or a ditto mark may have joined rows")
  })
}

test "a recall two days after a shift on another platoon is refused" with scenarios {
  with_roster("{header}Ann Lee,A,9\n", () => {
    expect run_changes("2027-01-05,Ann Lee,move,C,2\n2027-01-06,Ann Lee,recall,,\n")
      == changes_refusal("line 3: this recall would leave the member under 48 hours off")
  })
}
