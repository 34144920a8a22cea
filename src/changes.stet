// Reads the changes, a CSV file with a row for each join, move or leave, and applies them.
import csv
import time { Date }
import ./career { Action, Career, Change, History }
import ./roster { as_seen }
import ./rotation { Spacing }
import ./schedule { Member }

// A change, and whose it is.
pub data Entry { name: Text, change: Change }

pub type Problem =
  | against_roster_rules(roster.Problem)
  | bad_date
  | before_first_shift
  | bad_action
  | leave_with_group
  | second_change(first_line: Size)
  | misfit(career.Misfit)
  | too_close(earlier: Date?, later: Date?)

pub data Invalid { line: Size, problem: Problem }

data Row { date: Text, name: Text, change: Text, platoon: Text, kelly_group: Text }

pub fn Invalid.message(self) -> Text {
  reason = match @problem {
    :against_roster_rules(problem) => return roster.Invalid { line: @line, problem }.message()
    :bad_date => "the date must be a real one, written like 2027-03-03"
    :before_first_shift => "the date is before the first shift"
    :bad_action => "the change must be join, move or leave"
    :leave_with_group => "a leave can't have a platoon or a kelly group"
    :second_change(first_line) => "this member already has a change that day, on line {first_line}"
    :misfit(:already_member) => "this person is already a member on that date"
    :misfit(:not_member) => "this person isn't a member on that date"
    :misfit(:same_group) => "this member is already in that platoon and kelly group"
    :too_close(earlier, later) =>
      "kelly days on {date_text(earlier)} and {date_text(later)} would be closer than the spacing"
  }

  "line {@line}: {reason}"
}

// A change late in the year 9999 can lead to a kelly day that has no date.
fn date_text(date: Date?) -> Text { date.map(known => "{known}") else "a day in January 10000" }

// Returns the roster's members in its order, and then newcomers in the order that they first join.
pub fn apply(members: [Member], entries: [Entry], first_shift: Date) -> List<Career> {
  var histories = Map<Text, History>()
  for member in members {
    histories[roster.name_key(member.name)] = History.new(member.name, member.pattern)
  }

  for Entry { name, change } in entries.sorted_by(entry => entry.change.shift) {
    edit history = histories.get_or_insert(roster.name_key(name), History.new(name, none))
    history.add(change) catch misfit {
      fail Invalid { line: change.line, problem: :misfit(misfit) }
    }
  }

  histories.map((_, history) => Career.new(history)) catch close {
    (earlier, later) = (first_shift.plus_days(close.earlier), first_shift.plus_days(close.later))
    fail Invalid { line: close.line, problem: :too_close(earlier, later) }
  }
}

// Returns the changes in the file's order.
pub fn parse(text: Str, first_shift: Date, spacing: Spacing) -> List<Entry> {
  read_entries(text, first_shift, spacing) catch e {
    fail match e {
      Invalid(invalid) => invalid
      roster.Invalid(bad) => Invalid { line: bad.line, problem: :against_roster_rules(bad.problem) }
      csv.ParseError(bad) => Invalid {
        line: bad.line,
        problem: :against_roster_rules(:not_csv(bad.kind)),
      }
    }
  }
}

fn read_entries(text: Str, first_shift: Date, spacing: Spacing) -> List<Entry> {
  var rows = csv.reader(text, ',')
  header = roster.read_header(edit rows)
  date_at = roster.find_column(header, "date", rows.line)
  name_at = roster.find_column(header, "name", rows.line)
  change_at = roster.find_column(header, "change", rows.line)
  platoon_at = roster.find_column(header, "platoon", rows.line)
  group_at = roster.find_column(header, "kelly_group", rows.line)

  var entries = List<Entry>(), line_of_change = Map<(Text, Int), Size>()
  while roster.next_filled_row(edit rows) {
    line = rows.line
    cells = rows.row
    roster.check_shape(cells, header.size, line)
    row = Row {
      date: cells[date_at],
      name: cells[name_at],
      change: cells[change_at],
      platoon: cells[platoon_at],
      kelly_group: cells[group_at],
    }

    entry = row.entry(line, first_shift, spacing) catch e {
      fail match e {
        Problem(problem) => Invalid { line, problem }
        roster.Problem(problem) => Invalid { line, problem: :against_roster_rules(problem) }
      }
    }

    // Changes come in any order, so nothing says which of a day's two would be first.
    key = (roster.name_key(entry.name), Int(entry.change.shift))
    if line_of_change.get(key) is some(first_line) {
      fail Invalid { line, problem: :second_change(first_line) }
    }

    line_of_change[key] = line
    entries.push(entry)
  }

  entries
}

fn Row.entry(self, line: Size, first_shift: Date, spacing: Spacing) -> Entry {
  date = Date.parse(as_seen(@date)) else fail Problem.bad_date
  shift = time.days_between(first_shift, date)
  if shift < 0 { fail Problem.before_first_shift }
  Entry { name: roster.read_name(@name), change: Change { shift, action: @action(spacing), line } }
}

fn Row.action(self, spacing: Spacing) -> Action {
  match as_seen(@change).lower_ascii() {
    "join" => :join(roster.read_pattern(@platoon, @kelly_group, spacing))
    "move" => :move(roster.read_pattern(@platoon, @kelly_group, spacing))
    "leave" if as_seen(@platoon).is_empty() and as_seen(@kelly_group).is_empty() => :leave
    "leave" => fail Problem.leave_with_group
    else => fail Problem.bad_action
  }
}
