must be proved

import cli
import io
import system
import time { Date }
import user
import ./calendar
import ./plan { Plan }
import ./rotation { Spacing }
import ./year { Year }

// Places the kelly days in a 24-on-48-off rotation, and shows the year's calendar in your pager.
data Options {
  roster: cli.File,      // a CSV file with the columns name, platoon and kelly_group
  first_shift: Date,     // the date of platoon A's first shift, such as 2027-01-01
  spacing: Spacing = 9,  // give each member a kelly day every N shifts
  from: Date?,           // show the year from this date, for a later year of the same rotation
  changes: cli.File?,    // a CSV file with the columns date, name, change, platoon and kelly_group
}

Options is cli.Cli {
  roster as "ROSTER",
  first_shift as "--first-shift DATE",
  from as "--from DATE",
  changes as "--changes FILE"
}

// std/cli keeps only a repeated option's last value. Its `reject_repeats` would cover every option,
// and a List would make --help say that this one can be repeated.
fn repeats_changes() -> Bool {
  arguments = Env.args()

  // All that follows `--` is a file's name.
  end = arguments.find_where(argument => argument == "--") else arguments.size
  arguments[..end].count(argument => argument.cut('=').0 == "--changes") > 1
}

fn report(exit_code: u8, message: Str) -> u8 {
  io.report(exit_code, "kelly: {system.unquoted_line(message)}")
}

fn main() -> u8 {
  options = cli.read<Options>("kelly") catch e { return cli.report(e) }
  if repeats_changes() {
    return cli.report(cli.invalid("kelly", "--changes can be given only once"))
  }

  dates = Year.new(options.first_shift, options.from else options.first_shift) catch e {
    return cli.report(cli.invalid("kelly", e.message))
  }

  roster_text = io.read_text(options.roster.path()) catch e { return report(2, "{e}") }
  changes_text = if options.changes is some(file) {
    some(io.read_text(file.path()) catch e { return report(2, "{e}") })
  } else {
    none
  }

  plan = Plan.new(roster_text, changes_text, options.spacing, dates) catch e {
    return report(1, e.message())
  }

  user.any_pager(add => calendar.write(plan, add)) catch e {
    return report(3, "couldn't show the calendar: {e}")
  }

  0
}
