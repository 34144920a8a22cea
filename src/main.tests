// These tests run the real main on a simulated machine.
import server/scenarios { CommandResult, run_command }

const header = "name,platoon,kelly_group\n"

fn with_roster(text: Str, scene: fn()) {
  scenarios.run(main, autostart: false, files: [("roster.csv", text)], scene)
}

fn run_kelly(options: Str = "") -> CommandResult {
  run_command("roster.csv --first-shift 2027-01-01 {options}".trim())
}

fn refusal(exit_code: u8, message: Str) -> CommandResult {
  CommandResult { exit_code, stderr: "kelly: {message}\n" }
}

test "with no terminal, the calendar goes to standard output" with scenarios {
  with_roster("{header}Ann Lee,B,2\n", () => {
    run = run_kelly()
    expect run.exit_code == 0 and run.stderr == ""
    expect run.stdout.starts_with("Platoon calendar, 2027-01-01 to 2028-01-13\n")
    expect run.stdout.contains("a kelly day every 9 shifts (27 days)")
    expect run.stdout.contains("\nAnn Lee          2 192 192 | 24  K 24 24 24 24 24 24 24 | 24\n")
  })
}

test "a later year carries the rotation on" with scenarios {
  with_roster("{header}Ann Lee,B,2\n", () => {
    this_year = run_kelly("--spacing 8").stdout
    next_year = run_kelly("--spacing 8 --from 2027-12-01").stdout
    december = this_year.cut_text("December 2027").1?.cut_text("January 2028").0
    expect december is some(page) and page.contains("K") and next_year.contains(page)
    expect next_year.contains("November 2028")
  })
}

test "the first shift and the start can be any day of a month" with scenarios {
  with_roster("{header}Ann Lee,B,2\n", () => {
    run = run_command("roster.csv --first-shift 2027-03-17 --from 2029-06-20 --spacing 7")
    expect run.stdout.starts_with("Platoon calendar, 2029-06-04 to 2030-07-13\n")
    expect run.stdout.contains("\nP31     2029-06-04 to 2029-06-30       8    192  Sun Jun 17\n")
  })
}

test "a roster that can't be used shows no calendar" with scenarios {
  with_roster("{header}Ann,B,2\nBo,B,2\nCy,C,8\n", () => {
    expect run_kelly("--spacing 7")
      == refusal(1, "line 4: the kelly group must be from 1 to 7, which is the spacing")
    expect run_kelly() == refusal(
      1,
      "kelly groups may differ in size by one at most: "
        + "platoon B's group 2 has 2, but platoon A's group 1 has 0",
    )
  })
}

test "a roster whose ditto marks join two rows shows no calendar" with scenarios {
  roster = each(
    "name,platoon,kelly_group,station\nAnn Lee,A,1,Central\nBob Ray,A,2,\"\nCy Dunn,A,3,\"\n",
    "name,rank,platoon,kelly_group\nAnn Lee,Captain,A,1\nBob Ray,\",A,2\nCy Dunn,\",B,3\n",
  )

  with_roster(roster, () => {
    expect run_kelly() == refusal(1, "line 3: a stray quote or a ditto mark may have joined rows")
  })
}

test "what's in the ignored columns doesn't change the calendar" with scenarios {
  roster = each(
    "rank,name,platoon,kelly_group\nCaptain,Ann,A,1\n,Bob,A,2\n",
    "name,platoon,\"Kelly\nGroup\",notes\nAnn,A,1,\"Medic, driver,\ninstructor\"\n"
      + "Bob,A,2,\"Medic, driver, diver, pilot, instructor\"\n",
  )

  with_roster("{header}Ann,A,1\nBob,A,2\n", () => {
    plain = run_kelly()
    expect plain.stdout.contains("\nAnn, platoon A, kelly group 1\n")
    expect plain.stdout.contains("\nBob, platoon A, kelly group 2\n")
    scenarios.write_file("roster.csv", roster)
    expect run_kelly() == plain
  })
}

test "a wrong command line exits with 2" with scenarios {
  with_roster("{header}Ann,A,1\n", () => {
    expect run_kelly("--spacing {each(1, 10)}")
      == refusal(2, "--spacing must be 2 to 9 (see --help)")
    expect run_kelly("--from 2026-12-31")
      == refusal(2, "the calendar can't begin before the first shift (see --help)")
    expect run_kelly("--from 9999-01-02")
      == refusal(2, "the calendar would run past the year 9999 (see --help)")
    expect run_command("roster.csv") == refusal(2, "--first-shift is needed (see --help)")
    expect run_command("gone.csv --first-shift 2027-01-01")
      == refusal(2, "\"gone.csv\": no such file or folder")
  })
}
