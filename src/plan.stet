// The program's whole job, from the text of its files to all that the calendar shows.
import time { Date }
import ./changes { Entry }
import ./roster
import ./rotation { Shift, Spacing }
import ./schedule { Schedule, TooFewOff, Uneven }
import ./sheet
import ./year { Year }

// A changes file alters the calendar's key and tables even if it has no rows.
pub data Plan { schedule: Schedule, dates: Year, has_changes_file: Bool }

pub type Refusal =
  | bad_roster(sheet.Invalid)
  | bad_changes(sheet.Invalid)
  | uneven_roster(Uneven)
  | uneven_before_changes(Date, Uneven)
  | uneven_after_changes(Date, Uneven)
  | too_few_off(Date, TooFewOff)

pub fn Refusal.message(self) -> Text {
  match self {
    :bad_roster(invalid) => invalid.message()
    :bad_changes(invalid) => blame_changes(invalid.message())
    :uneven_roster(uneven) => uneven.message()
    :uneven_before_changes(date, uneven) =>
      "the roster is uneven on {date}, before any changes: {uneven.message()}"
    :uneven_after_changes(date, uneven) => blame_changes("on {date}, {uneven.message()}")
    :too_few_off(date, few) => blame_changes("on {date}, {few.message()}")
  }
}

fn blame_changes(reason: Str) -> Text { "the changes are at fault: {reason}" }

pub fn Plan.new(roster_text: Str, changes_text: Str?, spacing: Spacing, dates: Year) -> Plan {
  members = roster.parse(roster_text, spacing) catch e { fail Refusal.bad_roster(e) }
  entries = if changes_text is some(text) {
    changes.parse(text, dates.first_shift, spacing) catch e { fail Refusal.bad_changes(e) }
  } else {
    List<Entry>()
  }

  careers = changes.apply(members, entries, dates.first_shift) catch e {
    fail Refusal.bad_changes(e)
  }

  has_changes_file = changes_text is not none
  schedule = Schedule.new(careers, spacing) catch e {
    fail match e {
      Uneven(uneven) if not has_changes_file => Refusal.uneven_roster(uneven)
      Uneven(uneven) if regroups_on(entries, uneven.shift) =>
        Refusal.uneven_after_changes(dates.date(uneven.shift), uneven)
      Uneven(uneven) => Refusal.uneven_before_changes(dates.date(uneven.shift), uneven)
      TooFewOff(few) => Refusal.too_few_off(dates.date(few.shift), few)
    }
  }

  Plan { schedule, dates, has_changes_file }
}

// A recall leaves every group as it was, so it's never to blame for their sizes.
fn regroups_on(entries: [Entry], shift: Shift) -> Bool {
  entries.any(entry => entry.change.shift == shift and entry.change.action is not :recall)
}
