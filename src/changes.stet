// Reads the changes, a CSV file with a row for each join, move or leave.
import csv
import time { Date }
import ./career { Action, Change }
import ./roster { as_seen }
import ./rotation { Spacing }

// A change, and whose it is.
pub data Entry { name: Text, change: Change }

pub type Problem =
  | against_roster_rules(roster.Problem)
  | bad_date
  | before_first_shift
  | bad_action
  | leave_with_group
  | second_change(first_line: Size)

pub data Invalid { line: Size, problem: Problem }

data Row { date: Text, name: Text, change: Text, platoon: Text, kelly_group: Text }

pub fn Invalid.message(self) -> Text {
  reason = match @problem {
    :against_roster_rules(problem) => return roster.Invalid { line: @line, problem }.message()
    :bad_date => "the date must be a real one, written like 2027-03-03"
    :before_first_shift => "the date is before the first shift"
    :bad_action => "the change must be join, move or leave"
    :leave_with_group => "a leave can't have a platoon or a kelly group"
    :second_change(first_line) => "this member already has a change that day, on line {first_line}"
  }

  "line {@line}: {reason}"
}

// Returns the changes in the file's order.
pub fn parse(text: Str, first_shift: Date, spacing: Spacing) -> List<Entry> {
  read_entries(text, first_shift, spacing) catch e {
    fail match e {
      Invalid(invalid) => invalid
      roster.Invalid(bad) => Invalid { line: bad.line, problem: :against_roster_rules(bad.problem) }
      csv.ParseError(bad) => Invalid {
        line: bad.line,
        problem: :against_roster_rules(:not_csv(bad.kind)),
      }
    }
  }
}

fn read_entries(text: Str, first_shift: Date, spacing: Spacing) -> List<Entry> {
  var rows = csv.reader(text, ',')
  header = roster.read_header(edit rows)
  date_at = roster.find_column(header, "date", rows.line)
  name_at = roster.find_column(header, "name", rows.line)
  change_at = roster.find_column(header, "change", rows.line)
  platoon_at = roster.find_column(header, "platoon", rows.line)
  group_at = roster.find_column(header, "kelly_group", rows.line)

  var entries = List<Entry>(), line_of_change = Map<(Text, Int), Size>()
  while roster.next_filled_row(edit rows) {
    line = rows.line
    cells = rows.row
    roster.check_shape(cells, header.size, line)
    row = Row {
      date: cells[date_at],
      name: cells[name_at],
      change: cells[change_at],
      platoon: cells[platoon_at],
      kelly_group: cells[group_at],
    }

    entry = row.entry(line, first_shift, spacing) catch e {
      fail match e {
        Problem(problem) => Invalid { line, problem }
        roster.Problem(problem) => Invalid { line, problem: :against_roster_rules(problem) }
      }
    }

    // Changes come in any order, so nothing says which of a day's two would be first.
    key = (roster.name_key(entry.name), Int(entry.change.shift))
    if line_of_change.get(key) is some(first_line) {
      fail Invalid { line, problem: :second_change(first_line) }
    }

    line_of_change[key] = line
    entries.push(entry)
  }

  entries
}

fn Row.entry(self, line: Size, first_shift: Date, spacing: Spacing) -> Entry {
  date = Date.parse(as_seen(@date)) else fail Problem.bad_date
  shift = time.days_between(first_shift, date)
  if shift < 0 { fail Problem.before_first_shift }
  Entry { name: roster.read_name(@name), change: Change { shift, action: @action(spacing), line } }
}

fn Row.action(self, spacing: Spacing) -> Action {
  match as_seen(@change).lower_ascii() {
    "join" => :join(roster.read_pattern(@platoon, @kelly_group, spacing))
    "move" => :move(roster.read_pattern(@platoon, @kelly_group, spacing))
    "leave" if as_seen(@platoon).is_empty() and as_seen(@kelly_group).is_empty() => :leave
    "leave" => fail Problem.leave_with_group
    else => fail Problem.bad_action
  }
}
