// These tests run the real main on a simulated machine. They cover the command line and the roster,
// and share their helpers with main_changes.tests and main_recalls.tests.
import server/scenarios { CommandResult, run_command }

pub const header = "name,platoon,kelly_group\n"
const changes_header = "date,name,change,platoon,kelly_group\n"

pub const two_members = "{header}Ann Lee,A,1\nBob Ray,A,2\n"
pub const three_members = "{header}Ann Lee,A,9\nBob Ray,A,2\nCy Dunn,B,4\n"

pub const seven_members = "{header}Ann Lee,A,1\nDana Jones,A,1\nTom Brooks,A,2\nOmar Khan,B,1\n"
  + "Ana Lopez,B,2\nRay Udall,C,1\nSofia Vega,C,2\n"

pub const example_roster: Str = embed "../examples/roster.csv"

pub fn with_roster(text: Str, scene: fn()) {
  scenarios.run(main, autostart: false, files: [("roster.csv", text)], scene)
}

pub fn run_kelly(options: Str = "") -> CommandResult {
  run_command("roster.csv --first-shift 2027-01-01 {options}".trim())
}

pub fn run_changes(rows: Str, options: Str = "") -> CommandResult {
  scenarios.write_file("changes.csv", "{changes_header}{rows}")
  run_kelly("--changes changes.csv {options}")
}

pub fn refusal(exit_code: u8, message: Str) -> CommandResult {
  CommandResult { exit_code, stderr: "kelly: {message}\n" }
}

pub fn changes_refusal(message: Str) -> CommandResult {
  refusal(1, "the changes are at fault: {message}")
}

// Calendars

test "with no terminal, the calendar goes to standard output" with scenarios {
  with_roster("{header}Ann Lee,B,2\n", () => {
    run = run_kelly()
    expect run.exit_code == 0 and run.stderr == ""
    expect run.stdout.starts_with("Platoon calendar, 2027-01-01 to 2028-01-13\n")
    expect run.stdout.contains("a kelly day every 9 shifts (27 days)")
    expect run.stdout.contains("\nAnn Lee          2 192 192 | 24  K 24 24 24 24 24 24 24 | 24\n")
  })
}

test "a later year carries the rotation on" with scenarios {
  with_roster("{header}Ann Lee,B,2\n", () => {
    this_year = run_kelly("--spacing 8").stdout
    next_year = run_kelly("--spacing 8 --from 2027-12-01").stdout
    december = this_year.cut_text("December 2027").1?.cut_text("January 2028").0
    expect december is some(page) and page.contains("K") and next_year.contains(page)
    expect next_year.contains("November 2028")
  })
}

test "the first shift and the start can be any day of a month" with scenarios {
  with_roster("{header}Ann Lee,B,2\n", () => {
    run = run_command("roster.csv --first-shift 2027-03-17 --from 2029-06-20 --spacing 7")
    expect run.stdout.starts_with("Platoon calendar, 2029-06-04 to 2030-07-13\n")
    expect run.stdout.contains("\nP31     2029-06-04 to 2029-06-30       8    192  Sun Jun 17\n")
  })
}

test "what's in the ignored columns doesn't change the calendar" with scenarios {
  roster = each(
    "rank,name,platoon,kelly_group\nCaptain,Ann,A,1\n,Bob,A,2\n",
    "name,platoon,\"Kelly\nGroup\",notes\nAnn,A,1,\"Medic, driver,\ninstructor\"\n"
      + "Bob,A,2,\"Medic, driver, diver, pilot, instructor\"\n",
  )

  with_roster("{header}Ann,A,1\nBob,A,2\n", () => {
    plain = run_kelly()
    expect plain.stdout.contains("\nAnn, platoon A, kelly group 1\n")
    expect plain.stdout.contains("\nBob, platoon A, kelly group 2\n")
    scenarios.write_file("roster.csv", roster)
    expect run_kelly() == plain
  })
}

test "both files may be a spreadsheet's exports" with scenarios {
  roster = "\u{feff},,,\r\nKelly Group,Rank,NAME,Platoon\r\n"
    + " 2 ,Captain,\"Lee,  Ann\",a\r\n,,,\r\n1,,Bob Ray, c \r\n"
  changes = "\u{feff}Name,Why,Date,Change,Kelly Group,Platoon\r\n"
    + "Eve Park,\"Hired,\r\nat last\",2027-03-10,JOIN,3,b\r\n,,,,,\r\n"
    + "bob ray,Retired,2027-04-01,Leave,,\r\n"
  with_roster(roster, () => {
    scenarios.write_file("changes.csv", changes)
    run = run_command(
      "roster.csv --first-shift 2027-01-30 --spacing 9 --spacing 4 --changes=changes.csv"
    )
    expect run.exit_code == 0 and run.stderr == ""
    expect run.stdout.contains("""
      Lee, Ann 168 144 168 168 168 144 168 168 168 144 168 168 168 144
      Eve Park   0  96 144 168 168 168 144 168 168 168 144 168 168 168
      Bob Ray  144 168  48   0   0   0   0   0   0   0   0   0   0   0

      Lee, Ann, platoon A, kelly group 2
      """)
    expect run.stdout.contains("\n2027-03-10 join B3\n\nBob Ray, platoon C, kelly group 1\n")
    expect run.stdout.ends_with("\n2027-04-01 leave\n")
  })
}

// Rosters that are refused

test "a roster that can't be used shows no calendar" with scenarios {
  with_roster("{header}Ann,B,2\nBo,B,2\nCy,C,8\n", () => {
    expect run_kelly("--spacing 7")
      == refusal(1, "line 4: the kelly group must be from 1 to 7, which is the spacing")
    expect run_kelly() == refusal(
      1,
      "kelly groups may differ in size by one at most: "
        + "platoon B's group 2 has 2, but platoon A's group 1 has 0",
    )
  })
}

test "a roster that lists someone twice shows no calendar" with scenarios {
  with_roster("{header}Jo Ann Lee,A,1\nBob Ray,A,2\nJO-ANN LEE,B,1\n", () => {
    expect run_kelly() == refusal(1, "line 4: this name is already on line 2")
  })
}

test "a roster whose ditto marks join two rows shows no calendar" with scenarios {
  roster = each(
    "name,platoon,kelly_group,station\nAnn Lee,A,1,Central\nBob Ray,A,2,\"\nCy Dunn,A,3,\"\n",
    "name,rank,platoon,kelly_group\nAnn Lee,Captain,A,1\nBob Ray,\",A,2\nCy Dunn,\",B,3\n",
  )

  with_roster(roster, () => {
    expect run_kelly() == refusal(1, "line 3: a stray quote or a ditto mark may have joined rows")
  })
}

test "a name that's only an accent is refused, in the roster or the changes" with scenarios {
  reason = "the name has no letter or digit in it"
  with_roster("{header}\u{301},A,1\n", () => {
    expect run_kelly() == refusal(1, "line 2: {reason}")

    scenarios.write_file("roster.csv", "{header}Jose\u{301},A,1\n")
    expect run_changes("2027-02-01,Eve Park,join,B,4\n2027-02-01,-\u{301},join,C,1\n")
      == changes_refusal("line 3: {reason}")
  })
}

// The command line

test "a wrong command line exits with 2" with scenarios {
  with_roster("{header}Ann,A,1\n", () => {
    expect run_kelly("--spacing {each(1, 10)}")
      == refusal(2, "--spacing must be 2 to 9 (see --help)")
    expect run_kelly("--from 2026-12-31")
      == refusal(2, "the calendar can't begin before the first shift (see --help)")
    expect run_kelly("--from 9999-01-02")
      == refusal(2, "the calendar would run past the year 9999 (see --help)")
    expect run_command("roster.csv") == refusal(2, "--first-shift is needed (see --help)")
    expect run_command("gone.csv --first-shift 2027-01-01")
      == refusal(2, "\"gone.csv\": no such file or folder")
  })
}

test "a changes file that can't be read exits with 2" with scenarios {
  with_roster(three_members, () => {
    expect run_kelly("--changes gone.csv") == refusal(2, "\"gone.csv\": no such file or folder")
  })
}

test "a second changes file is a wrong command line" with scenarios {
  with_roster(two_members, () => {
    hires = "2027-02-01,Bob Ray,leave,,\n2027-02-01,Eve Park,join,B,4\n"
    scenarios.write_file("hires.csv", "{changes_header}{hires}")
    scenarios.write_file("recalls.csv", "{changes_header}2027-01-28,Ann Lee,recall,,\n")
    expect run_kelly("--changes hires.csv --changes {each("recalls.csv", "hires.csv")}")
      == refusal(2, "--changes can be given only once (see --help)")
  })
}

test "a file that's called --changes isn't a second use of the option" with scenarios {
  with_roster(two_members, () => {
    once = run_changes("")
    scenarios.write_file("--changes", two_members)
    expect once.exit_code == 0
    expect run_command("--first-shift 2027-01-01 --changes changes.csv -- --changes") == once
  })
}

test "any other option may be repeated, and its last value is used" with scenarios {
  with_roster(two_members, () => {
    once = run_kelly("--spacing 3 --from 2028-01-01")
    earlier = each("--first-shift 2026-01-01", "--spacing 4", "--from 2029-01-01")
    expect once.exit_code == 0
    expect run_command(
      "roster.csv {earlier} --first-shift 2027-01-01 --spacing 3 --from 2028-01-01"
    ) == once
  })
}

// The ways to name a file on the command line.
table Naming | prefix: Str {
  operand    | ""
  separate   | "--changes "
  joined     | "--changes="
}

type Namings = List<Naming> where it.size <= 4

// Each file brings one member of its own, so the calendar shows whether the file was used.
test "a calendar has what's in every file that the command line names" (
  namings: Namings,
  roster_at: u8,
) with scenarios {
  var files = copy namings[..]
  files.insert(Int(roster_at) % (files.size + 1), :operand)
  with_roster("", () => {
    var arguments = "--first-shift 2027-01-01"
    for at, naming in files {
      contents = if naming is :operand {
        "{header}Member {at},A,{at + 1}\n"
      } else {
        "{changes_header}2027-02-01,Member {at},join,A,{at + 1}\n"
      }

      scenarios.write_file("{at}.csv", contents)
      arguments.add(" {naming.prefix}{at}.csv")
    }

    run = run_command(arguments)
    if run.exit_code == 0 {
      for at in 0..files.size { expect run.stdout.contains("\nMember {at}, platoon A") }
    } else {
      // A roster, with one file of changes or none, is always right.
      expect run.exit_code == 2 and run.stdout == ""
      expect files.size > 2 or files.count(naming => naming is :operand) > 1
    }
  })
}
