// These tests read a calendar with no changes back, as a firefighter would, and hold it to the
// rules. They use none of the rotation's own arithmetic. For changes, see drawn_changes.tests.
import random
import time { Date }
import ./helpers { day }
import ./read_back { MonthPage, Printed, Row, Table, letters, number, short_date, weekday_name }
import ./rotation { Group, Spacing }
import ./year { Year }

// All that the scheduler gives the program.
data Request { roster: List<Row>, spacing: Spacing, first_shift: Date, start: Date }

fn days_after(date: Date, days: Int) -> Date { date.plus_days(days) else panic("that's a date") }

// Gives every kelly group the smallest size, and then one more member to the groups that are listed
// for each platoon. The seed shuffles the rows.
pub fn even_roster(
  spacing: Spacing,
  smallest: Int,
  larger: [List<Group>],
  seed: Int = 0,
) -> List<Row> {
  var rows = List<Row>()
  for platoon in 0..3 {
    for group in 1..=spacing {
      size = smallest + Int(larger[platoon].has(group))
      for _ in 0..size { rows.push(Row { name: "member{rows.size}", platoon, group }) }
    }
  }

  var rng = random.new(seed)
  rng.shuffle(edit rows)
  rows
}

pub fn roster_text(rows: [Row]) -> Text {
  lines = rows.map(row => "{row.name},{letters[row.platoon]},{row.group}\n")
  "name,platoon,kelly_group\n{lines.join("")}"
}

pub fn print(plan: Plan) -> Text {
  var output = List<u8>()
  write(plan, page => output.extend(page))
  output.into_text() else panic("the calendar is text")
}

fn Request.plan(self) -> Plan {
  Plan.new(roster_text(@roster), none, @spacing, Year.new(@first_shift, @start))
}

fn Request.platoon_on(self, date: Date) -> Int { time.days_between(@first_shift, date) % 3 }

// The periods are the ones that the year touches, and are numbered from the first shift.
fn check_periods(request: Request, printed: Printed) {
  for name, (first, last) in printed.periods {
    expect first == days_after(request.first_shift, 27 * (number(name[1..]) - 1))
    expect last == days_after(first, 26)
  }

  days = printed.days()
  expect days == days[0].through(days[days.size - 1])
  expect days.first_items(27).has(request.start)
  expect days.last_items(27).has(days_after(request.start, 365))
}

fn check_off_counts(request: Request, printed: Printed) {
  var off = Map.of(printed.days(), date => (date, 0))
  for _, reading in printed.members {
    for date in reading.kelly_days { off.increment(date) }
  }

  expect (off.values().max() else 0) - (off.values().min() else 0) <= 1

  // A platoon with no members has no table to give its count in.
  off.retain((date, _) => request.roster.any(row => row.platoon == request.platoon_on(date)))
  expect printed.off_counts == off
}

// Walks from the first shift a day at a time, as the platoons and then the groups take turns.
fn check_grid(request: Request, printed: Printed) {
  days = printed.days()
  expect printed.grid.map(cell => cell.0) == days

  var platoon = 0, group = 1
  days_before = time.days_between(request.first_shift, days[0])
  for at in -days_before..days.size {
    if at >= 0 {
      expect printed.grid[at] == (days[at], "{letters[platoon]}{group}")
    }

    platoon = (platoon + 1) % 3
    if platoon == 0 {
      group = if group == request.spacing { 1 } else { group + 1 }
    }
  }
}

fn check_member(request: Request, printed: Printed, row: Row) {
  reading = printed.reading(row)

  // Each of the platoon's shifts is worked or is a kelly day, and no other day is either.
  own_shifts = printed.days().filter(date => request.platoon_on(date) == row.platoon)
  expect (reading.worked + reading.kelly_days).sorted() == own_shifts

  days_to_kelly = time.days_between(request.first_shift, reading.kelly_days[0])
  expect days_to_kelly / 3 % request.spacing == row.group - 1
  for at in 1..reading.kelly_days.size {
    expect reading.kelly_days[at] == days_after(reading.kelly_days[at - 1], 3 * request.spacing)
  }

  // The grid names this member's group on their kelly days, and on no others.
  crew = "{letters[row.platoon]}{row.group}"
  expect printed.grid.filter(cell => cell.1 == crew).map(cell => cell.0) == reading.kelly_days

  for name, (first, last) in printed.periods {
    hours = 24 * reading.worked.count(date => first <= date <= last)
    expect reading.hours.get(name) == hours and hours <= 204
  }
}

// The calendar lists members by platoon, then by kelly group, and then in the roster's order.
fn Request.listed(self) -> List<Row> {
  var rows = List<Row>()
  for platoon in 0..3 {
    for group in 1..=@spacing {
      rows.append(@roster.filter(row => row.platoon == platoon and row.group == group))
    }
  }

  rows
}

// A month has a table for each platoon that has both members and shifts in it.
fn check_month(request: Request, printed: Printed, page: MonthPage) {
  days = printed.days().filter(date => date.year_month() == page.name)
  expect page.periods == Set.of(days.map(date => printed.period_on(date))).keys()

  var tables = List<Table>()
  for platoon in 0..3 {
    rows = request.listed().filter(row => row.platoon == platoon)
    shifts = days.filter(date => request.platoon_on(date) == platoon)
    if rows.is_empty() or shifts.is_empty() { continue }
    weekdays = shifts.map(date => "{weekday_name(date)[..2]}")
    between_bars = shifts.group_by(date => printed.period_on(date)).values()
    tables.push(Table { platoon, periods: page.periods, weekdays, between_bars, rows })
  }

  expect page.tables == tables
}

fn check_introduction(request: Request, printed: Printed, text: Str) {
  days = printed.days()
  expect text.lines()[..5] == [
    "Platoon calendar, {days[0]} to {days[days.size - 1]}",
    "",
    "24 hours on and 48 off, from platoon A's first shift on {request.first_shift}.",
    "Each member has a kelly day every {request.spacing} shifts ({3 * request.spacing} days).",
    "Nobody works more than 204 hours in a 27-day work period.",
  ]
}

// The summary that the months' tables call for.
fn summary(printed: Printed, rows: [Row]) -> List<Text> {
  periods = printed.periods.keys()
  var lines: List<Text> = ["Name {periods.join(" ")}"]
  for row in rows {
    hours =
      periods.map(period => "{printed.reading(row).hours.get(period) else panic("it has hours")}")
    lines.push("{row.name} {hours.join(" ")}")
  }

  lines
}

// The page that a member could make for themselves from the months' tables.
fn own_page(printed: Printed, row: Row) -> List<Text> {
  reading = printed.reading(row)
  var lines: List<Text> = [
    "{row.name}, platoon {letters[row.platoon]}, kelly group {row.group}",
    "Period Dates Shifts Hours Kelly days",
  ]

  for name, (first, last) in printed.periods {
    shifts = reading.worked.count(date => first <= date <= last)
    kelly_days = reading.kelly_days.filter(date => first <= date <= last).map(short_date)
    lines.push("{name} {first} to {last} {shifts} {24 * shifts} {kelly_days.join(", ")}")
  }

  lines
}

// The calendar ends with the summary and a page for each member, and nothing else.
fn check_member_pages(request: Request, printed: Printed, pages: Str) {
  listed = request.listed()
  expected = summary(printed, listed) + listed.flat_map(row => own_page(printed, row))
  lines = pages.lines().filter(line => not line.is_blank())
  expect lines.size == expected.size
  for at, line in lines { expect line.words().list().join(" ") == expected[at] }
}

fn check_calendar(request: Request) {
  text = print(request.plan())
  (introduction, some(rest)) = text.cut_text("A bar divides periods.\n\n") else {
    panic("the calendar begins with its key")
  }

  (months, some(pages)) = rest.cut_text("\nMember by member\n================\n") else {
    panic("the calendar goes member by member")
  }

  expect not text.contains(" \n")
  printed = read_back.read_months(months)
  check_introduction(request, printed, introduction)
  check_periods(request, printed)
  check_grid(request, printed)
  check_off_counts(request, printed)
  for page in printed.months { check_month(request, printed, page) }

  expect printed.members.size == request.roster.size
  for row in request.roster { check_member(request, printed, row) }
  check_member_pages(request, printed, pages)
}

type SmallestGroup = Int where 0 <= it <= 3

test "the printed calendar keeps every rule" (
  spacing: Spacing,
  smallest: SmallestGroup,
  larger: [List<Group>; 3],
  seed: Int,
  first_day: u16,
  days_later: u16,
) {
  first_shift = Date.from_day_number(Int(first_day))
  start = days_after(first_shift, days_later)
  rows = even_roster(spacing, smallest, larger, seed)
  request = Request { roster: rows, spacing, first_shift, start }
  if rows.is_empty() {
    expect request.plan() fails :bad_roster(invalid)
      and invalid.reason == "the header has no members below it"
  } else {
    check_calendar(request)
  }
}

// A quick run draws only a few inputs for the test above, so these cases are written out.
fn later_year(rows: [Row], spacing: Spacing) -> Request {
  Request { roster: rows, spacing, first_shift: day("2027-01-01"), start: day("2031-05-05") }
}

test "at every spacing, a later year with empty groups keeps the rules" {
  spacing = Spacing(each(2..=9))
  check_calendar(later_year(even_roster(spacing, 0, [[1], [2, 5, 8], [1, 2, spacing]]), spacing))
}

test "a calendar with one or two empty platoons keeps the rules" {
  staffed = each("A", "B", "C", "AB", "AC", "BC")
  rows = even_roster(4, 1, [[], [], []]).filter(row => staffed.contains(letters[row.platoon]))
  check_calendar(later_year(rows, 4))
}

test "a calendar with ten or eleven in each group keeps the rules" {
  check_calendar(later_year(even_roster(4, 10, [[], [2], [1, 2, 3, 4]]), 4))
}

test "the first and last years that there are keep the rules" {
  rows = even_roster(8, 0, [[1], [8], [3]])
  start = day(each("0000-01-01", "9998-12-01"))
  check_calendar(Request { roster: rows, spacing: 8, first_shift: day("0000-01-01"), start })
}
