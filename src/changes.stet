// Reads the changes, a CSV file with a row for each join, move, leave or recall, and applies them.
import csv
import time { Date }
import ./career { Action, Career, Change, History, Overworked, TooClose }
import ./names { name_key, read_name }
import ./roster { Member }
import ./rotation { Spacing }
import ./sheet { Invalid, as_seen }

// A change, and whose it is.
pub data Entry { name: Text, change: Change }

type Problem =
  | bad_date
  | before_first_shift
  | bad_action
  | leave_with_group
  | recall_with_group
  | second_change(first_line: Size)
  | misfit(career.Misfit)
  | too_close(earlier: Date?, later: Date?)
  | overworked(career.Limit)

Problem is Shown {
  fn text(self) -> Text {
    match self {
      :bad_date => "the date must be a real one, written like 2027-03-03"
      :before_first_shift => "the date is before the first shift"
      :bad_action => "the change must be join, move, leave or recall"
      :leave_with_group => "a leave can't have a platoon or a kelly group"
      :recall_with_group => "a recall can't have a platoon or a kelly group"
      :second_change(first_line) =>
        "this member already has a change that day, on line {first_line}"
      :misfit(:already_member) => "this person is already a member on that date"
      :misfit(:not_member) => "this person isn't a member on that date"
      :misfit(:same_group) => "this member is already in that platoon and kelly group"
      :misfit(:not_kelly_day) => "that date isn't one of this member's kelly days"
      :overworked(:rest) => "this recall would leave the member under 48 hours off"
      :overworked(:cap) => "this recall would put the member over 204 hours in the work period"
      :too_close(earlier, later) =>
        "kelly days on {date_text(earlier)} and {date_text(later)} would be closer than the spacing"
    }
  }
}

// A change late in the year 9999 can lead to a kelly day that has no date.
fn date_text(date: Date?) -> Text { date.map(known => "{known}") else "a day in January 10000" }

// Returns the roster's members in its order, and then newcomers in the order that they first join.
pub fn apply(members: [Member], entries: [Entry], first_shift: Date) -> List<Career> {
  proved require roster.has_no_repeats(members) and has_no_second_change(entries)

  claim if succeeds {
    are_histories_of(result.map(career => career.history), members, by_date(entries))
  }

  claim every spacing: Spacing {
    if succeeds and all_use_spacing(members, entries, spacing) {
      every career in result { career.history.uses_spacing(spacing) }
    }
  }

  histories = histories_of(members, by_date(entries))
  careers = histories.map(history => Career.new(history)) catch e {
    fail match e {
      TooClose { line, earlier, later } => Invalid.at(
        line,
        Problem.too_close(first_shift.plus_days(earlier), first_shift.plus_days(later)),
      )
      Overworked { line, limit } => Invalid.at(line, Problem.overworked(limit))
    }
  }

  prove careers.map(career => career.history) == histories
  prove every spacing: Spacing {
    if all_use_spacing(members, entries, spacing) {
      every history in histories { history.uses_spacing(spacing) }
    }
  } by {
    histories_use_spacing(histories, members, by_date(entries), spacing)
  }

  careers
}

// A date's changes stay in the file's order.
fn by_date(entries: [Entry]) -> List<Entry> {
  claim is_permutation(result, entries) and is_by_date(result)
  claim if has_no_second_change(entries) { has_no_second_change(result) }

  entries.sorted_by(entry => entry.change.shift)
}

spec fn is_by_date(entries: [Entry]) -> Bool {
  every later in 0..entries.size, earlier in 0..later {
    entries[earlier].change.shift <= entries[later].change.shift
  }
}

// Nobody has two changes on one date.
pub spec fn has_no_second_change(entries: [Entry]) -> Bool {
  every later in 0..entries.size, earlier in 0..later {
    entries[earlier].change.shift != entries[later].change.shift
      or name_key(entries[earlier].name) != name_key(entries[later].name)
  }
}

pub spec fn entries_use_spacing(entries: [Entry], spacing: Spacing) -> Bool {
  every entry in entries { (entry.change.pattern()?.spacing else spacing) == spacing }
}

spec fn all_use_spacing(members: [Member], entries: [Entry], spacing: Spacing) -> Bool {
  entries_use_spacing(entries, spacing)
    and every member in members { member.pattern.spacing == spacing }
}

proof fn histories_use_spacing(
  histories: [History],
  members: [Member],
  entries: [Entry],
  spacing: Spacing,
) {
  require are_histories_of(histories, members, entries)

  claim if all_use_spacing(members, entries, spacing) {
    every history in histories { history.uses_spacing(spacing) }
  }
}

// Each person has one history, with their own row of the roster and all of their own changes, and
// with nothing of anyone else's.
spec fn are_histories_of(histories: [History], members: [Member], entries: [Entry]) -> Bool {
  starts_with_roster(histories, members)
    and every later in 0..histories.size, earlier in 0..later {
      name_key(histories[earlier].name) != name_key(histories[later].name)
    }
    and every history in histories {
      history.changes == changes_of(name_key(history.name), entries)
    }
    and every entry in entries {
      any history in histories { name_key(history.name) == name_key(entry.name) }
    }
}

spec fn starts_with_roster(histories: [History], members: [Member]) -> Bool {
  members.size <= histories.size and every at, history in histories {
    if at < members.size {
      history.name == members[at].name and history.start == members[at].pattern
    } else {
      history.start is none
    }
  }
}

spec fn changes_of(key: Str, entries: [Entry]) -> List<Change> {
  entries.filter(entry => name_key(entry.name) == key).map(entry => entry.change)
}

fn histories_of(members: [Member], entries: [Entry]) -> List<History> {
  proved require roster.has_no_repeats(members) and is_by_date(entries)
  proved require has_no_second_change(entries)

  claim if succeeds { are_histories_of(result, members, entries) }

  var histories = Map<Text, History>()
  for at, member in members {
    invariant histories.size == at and starts_with_roster(histories.values(), members[..at])
    invariant every key, history in histories {
      key == name_key(history.name) and history.changes.is_empty()
    }

    histories[name_key(member.name)] = History.new(member.name, member.pattern)
  }

  for at, Entry { name, change } in entries {
    invariant starts_with_roster(histories.values(), members)
    invariant every key, history in histories { key == name_key(history.name) }
    invariant every key, history in histories { history.changes == changes_of(key, entries[..at]) }
    invariant every entry in entries[..at] { histories.has(name_key(entry.name)) }

    // Only this person's changes grow, and a newcomer had none.
    prove every key: Text {
      changes_of(key, entries[..at + 1])
        == changes_of(key, entries[..at]) + if key == name_key(name) { [change] } else { [] }
    }

    prove histories.has(name_key(name)) or changes_of(name_key(name), entries[..at]).is_empty()

    edit history = histories.get_or_insert_by(name_key(name), () => History.new(name, none))
    history.add(change) catch misfit { fail Invalid.at(change.line, Problem.misfit(misfit)) }
  }

  histories.values()
}

// Returns the changes in the file's order.
pub fn parse(text: Str, first_shift: Date, spacing: Spacing) -> List<Entry> {
  // The first row is the header, and no other is lost unless it's blank.
  spec file_rows = sheet.filled_rows(csv.without_bom(text, true))
  claim if succeeds { 1 + result.size == file_rows.size }
  claim if succeeds {
    entries_use_spacing(result, spacing) and has_no_second_change(result)
  }

  var rows = sheet.open(text, ["date", "name", "change", "platoon", "kelly_group"])
  var entries = List<Entry>(), line_of_change = Map<(Text, Int), Size>()
  while rows.next() {
    invariant 1 + entries.size + rows.remaining().size == file_rows.size
    invariant has_no_second_change(entries)
    invariant every seen in entries {
      line_of_change.has((name_key(seen.name), Int(seen.change.shift)))
    }

    row = rows.row()
    line = row.line
    entry = read_entry(row, first_shift, spacing) catch problem { fail Invalid.at(line, problem) }

    // Changes come in any order, so nothing says which of a day's two would be first.
    key = (name_key(entry.name), Int(entry.change.shift))
    if line_of_change.get(key) is some(first_line) {
      fail Invalid.at(line, Problem.second_change(first_line))
    }

    line_of_change[key] = line
    entries.push(entry)
  }

  entries
}

fn read_entry(row: sheet.Row<5>, first_shift: Date, spacing: Spacing) -> Entry {
  [date_cell, name_cell, kind, platoon, group] = row.cells
  date = Date.parse(as_seen(date_cell)) else fail Problem.bad_date
  shift = time.days_between(first_shift, date)
  if shift < 0 { fail Problem.before_first_shift }

  name = read_name(name_cell)
  action = read_action(kind, platoon, group, spacing)
  Entry { name, change: Change { shift, action, line: row.line } }
}

fn read_action(kind: Str, platoon: Str, group: Str, spacing: Spacing) -> Action {
  match as_seen(kind).lower_ascii() {
    "join" => :join(roster.read_pattern(platoon, group, spacing))
    "move" => :move(roster.read_pattern(platoon, group, spacing))
    "leave" if are_blank(platoon, group) => :leave
    "leave" => fail Problem.leave_with_group
    "recall" if are_blank(platoon, group) => :recall
    "recall" => fail Problem.recall_with_group
    else => fail Problem.bad_action
  }
}

fn are_blank(platoon: Str, group: Str) -> Bool {
  as_seen(platoon).is_empty() and as_seen(group).is_empty()
}
