must be proved

import cli
import io
import system
import time { Date }
import user
import ./calendar
import ./changes
import ./roster
import ./rotation { Spacing }
import ./schedule { Schedule }
import ./year { Year }

// Places the kelly days in a 24-on-48-off rotation, and shows the year's calendar in your pager.
data Options {
  roster: cli.File,      // a CSV file with the columns name, platoon and kelly_group
  first_shift: Date,     // the date of platoon A's first shift, such as 2027-01-01
  spacing: Spacing = 9,  // give each member a kelly day every N shifts
  from: Date?,           // show the year from this date, for a later year of the same rotation
}

Options is cli.Cli {
  roster as "ROSTER", first_shift as "--first-shift DATE", from as "--from DATE"
}

fn report(exit_code: u8, message: Str) -> u8 {
  io.report(exit_code, "kelly: {system.unquoted_line(message)}")
}

fn main() -> u8 {
  options = cli.read<Options>("kelly") catch e { return cli.report(e) }
  dates = Year.new(options.first_shift, options.from else options.first_shift) catch e {
    return cli.report(cli.invalid("kelly", e.message))
  }

  text = io.read_text(options.roster.path()) catch e { return report(2, "{e}") }
  members = roster.parse(text, options.spacing) catch e { return report(1, e.message()) }
  careers = changes.apply(members, [], options.first_shift) catch e {
    return report(1, e.message())
  }

  plan = Schedule.new(careers, options.spacing) catch e { return report(1, e.message()) }

  user.any_pager(add => calendar.write(plan, dates, add)) catch e {
    return report(3, "couldn't show the calendar: {e}")
  }

  0
}
