// These tests read the printed calendar back, as a firefighter would, and hold it to the rules.
// They use none of the rotation's own arithmetic.
import time { Date }
import ./roster
import ./rotation { Spacing }

// What the calendar says about one member. Periods are named as they're printed.
data Reading { worked: List<Date> = [], kelly_days: List<Date> = [], hours: Map<Text, Int> = Map() }

data Printed {
  members: Map<Text, Reading> = Map(),
  periods: Map<Text, (Date, Date)> = Map(),
  off_counts: Map<Date, Int> = Map(),
}

fn number(word: Str) -> Int { word.to_int() else panic("that's a number") }

fn day(word: Str) -> Date { Date.parse(word) else panic("that's a date") }

// Splits a table's row into the words before its first bar, and those after.
fn split_row(line: Str) -> (List<Str>, List<Str>) {
  (left, right) = line.cut('|')
  (left.words().list(), (right else "").words().filter(word => word != "|"))
}

fn read_months(text: Str) -> Printed {
  var printed = Printed {}, year = 0, month = 0
  var period_columns = List<Text>(), date_columns = List<Date>()
  for line in text.lines() {
    (words, cells) = split_row(line)
    match words {
      ["Member", "by", "member"] => break
      [name, digits] if time.month_names.find(name) is some(index) => {
        (year, month) = (number(digits), index + 1)
      }
      ["Work", "period", name, first, "to", last] => {
        printed.periods[name.trim_suffix(":")] = (day(first), day(last))
      }
      ["Platoon", _, "Group", ..] => {
        period_columns = words[3..].map(word => "{word}")
        date_columns = cells.map(cell => Date.of(year, month, number(cell)) else panic("a date"))
      }
      ["Off", "on", "kelly"] => for at, cell in cells {
        printed.off_counts[date_columns[at]] = number(cell)
      }
      [name, ..] if name.starts_with("member") => {
        edit reading = printed.members.get_or_insert(name, Reading {})
        for at, period in period_columns {
          hours = number(words[2 + at])
          expect reading.hours.get_or_insert(period, hours) == hours
        }

        for at, cell in cells {
          expect cell == "K" or cell == "24"
          edit list = if cell == "K" { reading.kelly_days } else { reading.worked }
          list.push(date_columns[at])
        }
      }
      else => {}
    }
  }

  printed
}

// Fills every kelly group once, and then gives some of them a second member.
fn even_roster(spacing: Spacing, has_second: [Bool]) -> List<(Text, Int, Int)> {
  var members = List<(Text, Int, Int)>()
  for platoon in 0..3 {
    for group in 1..=spacing {
      size = if has_second.get(platoon * spacing + group - 1) == true { 2 } else { 1 }
      for _ in 0..size { members.push(("member{members.size}", platoon, group)) }
    }
  }

  members
}

fn print(members: [(Text, Int, Int)], spacing: Spacing, dates: Year) -> Text {
  rows = members.map(((name, platoon, group)) => "{name},{["A", "B", "C"][platoon]},{group}\n")
  plan = Schedule.new(roster.parse("name,platoon,kelly_group\n{rows.join("")}", spacing), spacing)
  var output = List<u8>()
  write(plan, dates, page => output.extend(page))
  output.into_text() else panic("the calendar is text")
}

fn check_member(printed: Printed, reading: Reading, platoon_start: Date, spacing: Spacing) {
  // Each of the platoon's shifts is worked or is a kelly day, and no other day is either.
  own_shifts =
    printed.off_counts.keys().filter(date => time.days_between(platoon_start, date) % 3 == 0)
  expect (reading.worked + reading.kelly_days).sorted() == own_shifts.sorted()

  for at in 1..reading.kelly_days.size {
    expect time.days_between(reading.kelly_days[at - 1], reading.kelly_days[at]) == 3 * spacing
  }

  for name, (first, last) in printed.periods {
    hours = 24 * reading.worked.count(date => first <= date <= last)
    expect time.days_between(first, last) == 26
    expect reading.hours.get(name) == hours and hours <= 204
  }
}

test "the printed calendar keeps every rule" (
  spacing: Spacing,
  has_second: [Bool; 27],
  first_day: u16,
  days_later: u16,
) {
  first_shift = Date.from_day_number(Int(first_day))
  start = Date.from_day_number(Int(first_day) + days_later)
  members = even_roster(spacing, has_second)
  text = print(members, spacing, Year.new(first_shift, start))
  printed = read_months(text)

  expect printed.off_counts.size == 27 * printed.periods.size and printed.off_counts.has(start)
  for date, count in printed.off_counts {
    expect count == printed.members.count((_, reading) => reading.kelly_days.has(date))
    expect count == 1 or count == 2
  }

  for (name, platoon, group) in members {
    reading = printed.members.get(name) else panic("every member is in the calendar")
    platoon_start = first_shift.plus_days(platoon) else panic("that's a date")
    check_member(printed, reading, platoon_start, spacing)
    days_to_kelly = time.days_between(platoon_start, reading.kelly_days[0])
    expect days_to_kelly / 3 % spacing == group - 1

    // The summary agrees with the months.
    summary_row = "{name} {reading.hours.values().map(hours => "{hours}").join(" ")}"
    row = text.lines().last_where(line => line.starts_with("{name} ")) else panic("it has a row")
    expect row.words().list().join(" ") == summary_row
  }
}
