// These tests read the printed calendar back, as a firefighter would, and hold it to the rules.
// They use none of the rotation's own arithmetic.
import random
import time { Date }
import ./helpers { day }
import ./model { Change, Department }
import ./read_back { MonthPage, Printed, Row, Table, letters, number, short_date, weekday_name }
import ./rotation { Group, Spacing }
import ./year { Year }

// All that the scheduler gives the program.
data Request { roster: List<Row>, spacing: Spacing, first_shift: Date, start: Date }

fn days_after(date: Date, days: Int) -> Date { date.plus_days(days) else panic("that's a date") }

// Gives every kelly group the smallest size, and then one more member to the groups that are listed
// for each platoon. The seed shuffles the rows.
fn even_roster(spacing: Spacing, smallest: Int, larger: [List<Group>], seed: Int = 0) -> List<Row> {
  var rows = List<Row>()
  for platoon in 0..3 {
    for group in 1..=spacing {
      size = smallest + Int(larger[platoon].has(group))
      for _ in 0..size { rows.push(Row { name: "member{rows.size}", platoon, group }) }
    }
  }

  var rng = random.new(seed)
  rng.shuffle(edit rows)
  rows
}

fn roster_text(rows: [Row]) -> Text {
  lines = rows.map(row => "{row.name},{letters[row.platoon]},{row.group}\n")
  "name,platoon,kelly_group\n{lines.join("")}"
}

fn print(plan: Plan) -> Text {
  var output = List<u8>()
  write(plan, page => output.extend(page))
  output.into_text() else panic("the calendar is text")
}

fn Request.plan(self) -> Plan {
  Plan.new(roster_text(@roster), none, @spacing, Year.new(@first_shift, @start))
}

fn Request.platoon_on(self, date: Date) -> Int { time.days_between(@first_shift, date) % 3 }

// The periods are the ones that the year touches, and are numbered from the first shift.
fn check_periods(request: Request, printed: Printed) {
  for name, (first, last) in printed.periods {
    expect first == days_after(request.first_shift, 27 * (number(name[1..]) - 1))
    expect last == days_after(first, 26)
  }

  days = printed.days()
  expect days == days[0].through(days[days.size - 1])
  expect days.first_items(27).has(request.start)
  expect days.last_items(27).has(days_after(request.start, 365))
}

fn check_off_counts(request: Request, printed: Printed) {
  var off = Map.of(printed.days(), date => (date, 0))
  for _, reading in printed.members {
    for date in reading.kelly_days { off.increment(date) }
  }

  expect (off.values().max() else 0) - (off.values().min() else 0) <= 1

  // A platoon with no members has no table to give its count in.
  off.retain((date, _) => request.roster.any(row => row.platoon == request.platoon_on(date)))
  expect printed.off_counts == off
}

// Walks from the first shift a day at a time, as the platoons and then the groups take turns.
fn check_grid(request: Request, printed: Printed) {
  days = printed.days()
  expect printed.grid.map(cell => cell.0) == days

  var platoon = 0, group = 1
  days_before = time.days_between(request.first_shift, days[0])
  for at in -days_before..days.size {
    if at >= 0 {
      expect printed.grid[at] == (days[at], "{letters[platoon]}{group}")
    }

    platoon = (platoon + 1) % 3
    if platoon == 0 {
      group = if group == request.spacing { 1 } else { group + 1 }
    }
  }
}

fn check_member(request: Request, printed: Printed, row: Row) {
  reading = printed.reading(row)

  // Each of the platoon's shifts is worked or is a kelly day, and no other day is either.
  own_shifts = printed.days().filter(date => request.platoon_on(date) == row.platoon)
  expect (reading.worked + reading.kelly_days).sorted() == own_shifts

  days_to_kelly = time.days_between(request.first_shift, reading.kelly_days[0])
  expect days_to_kelly / 3 % request.spacing == row.group - 1
  for at in 1..reading.kelly_days.size {
    expect reading.kelly_days[at] == days_after(reading.kelly_days[at - 1], 3 * request.spacing)
  }

  // The grid names this member's group on their kelly days, and on no others.
  crew = "{letters[row.platoon]}{row.group}"
  expect printed.grid.filter(cell => cell.1 == crew).map(cell => cell.0) == reading.kelly_days

  for name, (first, last) in printed.periods {
    hours = 24 * reading.worked.count(date => first <= date <= last)
    expect reading.hours.get(name) == hours and hours <= 204
  }
}

// The calendar lists members by platoon, then by kelly group, and then in the roster's order.
fn Request.listed(self) -> List<Row> {
  var rows = List<Row>()
  for platoon in 0..3 {
    for group in 1..=@spacing {
      rows.append(@roster.filter(row => row.platoon == platoon and row.group == group))
    }
  }

  rows
}

// A month has a table for each platoon that has both members and shifts in it.
fn check_month(request: Request, printed: Printed, page: MonthPage) {
  days = printed.days().filter(date => date.year_month() == page.name)
  expect page.periods == Set.of(days.map(date => printed.period_on(date))).keys()

  var tables = List<Table>()
  for platoon in 0..3 {
    rows = request.listed().filter(row => row.platoon == platoon)
    shifts = days.filter(date => request.platoon_on(date) == platoon)
    if rows.is_empty() or shifts.is_empty() { continue }
    weekdays = shifts.map(date => "{weekday_name(date)[..2]}")
    between_bars = shifts.group_by(date => printed.period_on(date)).values()
    tables.push(Table { platoon, periods: page.periods, weekdays, between_bars, rows })
  }

  expect page.tables == tables
}

fn check_introduction(request: Request, printed: Printed, text: Str) {
  days = printed.days()
  expect text.lines()[..5] == [
    "Platoon calendar, {days[0]} to {days[days.size - 1]}",
    "",
    "24 hours on and 48 off, from platoon A's first shift on {request.first_shift}.",
    "Each member has a kelly day every {request.spacing} shifts ({3 * request.spacing} days).",
    "Nobody works more than 204 hours in a 27-day work period.",
  ]
}

// The summary that the months' tables call for.
fn summary(printed: Printed, rows: [Row]) -> List<Text> {
  periods = printed.periods.keys()
  var lines: List<Text> = ["Name {periods.join(" ")}"]
  for row in rows {
    hours =
      periods.map(period => "{printed.reading(row).hours.get(period) else panic("it has hours")}")
    lines.push("{row.name} {hours.join(" ")}")
  }

  lines
}

// The page that a member could make for themselves from the months' tables.
fn own_page(printed: Printed, row: Row) -> List<Text> {
  reading = printed.reading(row)
  var lines: List<Text> = [
    "{row.name}, platoon {letters[row.platoon]}, kelly group {row.group}",
    "Period Dates Shifts Hours Kelly days",
  ]

  for name, (first, last) in printed.periods {
    shifts = reading.worked.count(date => first <= date <= last)
    kelly_days = reading.kelly_days.filter(date => first <= date <= last).map(short_date)
    lines.push("{name} {first} to {last} {shifts} {24 * shifts} {kelly_days.join(", ")}")
  }

  lines
}

// The calendar ends with the summary and a page for each member, and nothing else.
fn check_member_pages(request: Request, printed: Printed, pages: Str) {
  listed = request.listed()
  expected = summary(printed, listed) + listed.flat_map(row => own_page(printed, row))
  lines = pages.lines().filter(line => not line.is_blank())
  expect lines.size == expected.size
  for at, line in lines { expect line.words().list().join(" ") == expected[at] }
}

fn check_calendar(request: Request) {
  text = print(request.plan())
  (introduction, some(rest)) = text.cut_text("A bar divides periods.\n\n") else {
    panic("the calendar begins with its key")
  }

  (months, some(pages)) = rest.cut_text("\nMember by member\n================\n") else {
    panic("the calendar goes member by member")
  }

  expect not text.contains(" \n")
  printed = read_back.read_months(months)
  check_introduction(request, printed, introduction)
  check_periods(request, printed)
  check_grid(request, printed)
  check_off_counts(request, printed)
  for page in printed.months { check_month(request, printed, page) }

  expect printed.members.size == request.roster.size
  for row in request.roster { check_member(request, printed, row) }
  check_member_pages(request, printed, pages)
}

type SmallestGroup = Int where 0 <= it <= 3

test "the printed calendar keeps every rule" (
  spacing: Spacing,
  smallest: SmallestGroup,
  larger: [List<Group>; 3],
  seed: Int,
  first_day: u16,
  days_later: u16,
) {
  first_shift = Date.from_day_number(Int(first_day))
  start = days_after(first_shift, days_later)
  rows = even_roster(spacing, smallest, larger, seed)
  request = Request { roster: rows, spacing, first_shift, start }
  if rows.is_empty() {
    expect request.plan() fails :bad_roster(invalid)
      and invalid.reason == "the header has no members below it"
  } else {
    check_calendar(request)
  }
}

// A quick run draws only a few inputs for the test above, so these cases are written out.
fn later_year(rows: [Row], spacing: Spacing) -> Request {
  Request { roster: rows, spacing, first_shift: day("2027-01-01"), start: day("2031-05-05") }
}

test "at every spacing, a later year with empty groups keeps the rules" {
  spacing = Spacing(each(2..=9))
  check_calendar(later_year(even_roster(spacing, 0, [[1], [2, 5, 8], [1, 2, spacing]]), spacing))
}

test "a calendar with one or two empty platoons keeps the rules" {
  staffed = each("A", "B", "C", "AB", "AC", "BC")
  rows = even_roster(4, 1, [[], [], []]).filter(row => staffed.contains(letters[row.platoon]))
  check_calendar(later_year(rows, 4))
}

test "a calendar with ten or eleven in each group keeps the rules" {
  check_calendar(later_year(even_roster(4, 10, [[], [2], [1, 2, 3, 4]]), 4))
}

test "the first and last years that there are keep the rules" {
  rows = even_roster(8, 0, [[1], [8], [3]])
  start = day(each("0000-01-01", "9998-12-01"))
  check_calendar(Request { roster: rows, spacing: 8, first_shift: day("0000-01-01"), start })
}

// The calendar's year begins this many days after the first shift.
fn plan_of(department: Department, days_later: Int = 0) -> Plan {
  var changes = "date,name,change,platoon,kelly_group\n"
  for Change { day: shift, name, kind, group } in department.changes {
    cells = "{name},{kind},{group.first_bytes(1)},{group.last_bytes(1)}"
    changes.add("{department.date(shift)},{cells}\n")
  }

  dates = Year.new(department.first_shift, department.date(days_later))
  Plan.new(roster_text(department.roster), changes, Spacing(department.spacing), dates)
}

// Words the program's refusal as the model does.
fn refusal_of(department: Department) -> Text? {
  _ = plan_of(department) catch plan.Refusal(refusal) {
    return match refusal {
      :bad_changes(invalid) => invalid.message()
      :uneven_after_changes(_, uneven) => "uneven on {uneven.shift}"
      :too_few_off(_, few) => "{few.off} off on {few.shift}, against {few.largest.size}"
      else => panic("the roster is good")
    }
  }

  none
}

// Returns a recall after this day, which is usually on the person's next kelly day.
fn drawn_recall(department: Department, name: Str, after: Int, edit rng: random.Rng) -> Change {
  group = department.group_of(name, after)
  days = List.filled_by(3 * department.spacing, at => after + 1 + at)
  kelly_day = days.first_where(day => department.group_off(day) == group)
  chosen = if kelly_day is some(next) and rng.below(6) > 0 {
    next
  } else {
    days[rng.below(days.size)]
  }

  Change { day: chosen, name, kind: "recall", group: "" }
}

// Tries changes by a few people, often only days apart, and keeps those that the model accepts. The
// program has to agree about each. A date's changes are tried together, and land on any lines. A
// recall is tried along with the changes before it, so that it can mend them or clash with them.
fn with_drawn_changes(
  take start: Department,
  has_recalls: Bool,
  edit rng: random.Rng,
) -> Department {
  names: List<Text> = ["member0", "member1", "new0", "new1"]
  var department = start, today = rng.below(2)
  while today < 560 {
    var next = copy department
    count = rng.below(3) + Int(not has_recalls)
    for name in Set.of(List.filled_by(count, _ => names[rng.below(names.size)])) {
      current = department.group_of(name, today)

      // A recall can only come too soon after a shift if the new group's kelly day is at once.
      is_off_tomorrow = has_recalls and rng.below(3) == 0
      turn = if is_off_tomorrow { today + 1 } else { rng.below(3 * department.spacing) }
      drawn = department.group_off(turn)
      (kind, group) = if current.is_empty() {
        ("join", drawn)
      } else if drawn == current or rng.below(5) == 0 {
        ("leave", "")
      } else {
        ("move", drawn)
      }

      next.changes.insert(rng.below(next.changes.size + 1), Change {
        day: today,
        name,
        kind,
        group,
      })
    }

    if has_recalls and rng.below(3) > 0 {
      recall = drawn_recall(next, names[rng.below(names.size)], today, edit rng)
      today = recall.day
      next.changes.insert(rng.below(next.changes.size + 1), recall)
    }

    refusal = next.refusal()
    expect refusal_of(next) == refusal
    if refusal is none { department = next }
    today += 1 + rng.below(if rng.below(4) == 0 { 50 } else { 3 })
  }

  department
}

fn check_against_model(
  spacing: Spacing,
  smallest: Int,
  days_later: Int,
  seed: Int,
  has_recalls: Bool = false,
) {
  first_shift = day("2027-01-01")
  rows = even_roster(spacing, smallest, [[1], [2], []], seed)
  var rng = random.new(seed)
  department = with_drawn_changes(
    Department { first_shift, spacing, roster: rows, changes: [] },
    has_recalls,
    edit rng,
  )

  text = print(plan_of(department, days_later))
  expect not text.contains(" \n")

  (months, some(pages)) = text.cut_text("\nMember by member\n================\n") else {
    panic("the calendar goes member by member")
  }

  first = days_later / 27 * 27
  days = List.filled_by((days_later + 365) / 27 * 27 + 27 - first, at => first + at)
  table_rows = months.lines().filter(line => {
    line.has('|') and not line.starts_with(" ") and not line.starts_with("Platoon")
  })

  expect table_rows.map(bare_words) == department.tables(days)
  expect pages.lines().filter(line => not line.is_blank()).map(bare_words)
    == department.member_pages(days)
}

fn bare_words(line: Str) -> Text { line.words().filter(word => word != "|").join(" ") }

type DaysLater = Int where 0 <= it <= 180

test "with drawn changes, the refusals and the calendar match a slow model's" (
  spacing: Spacing,
  is_staffed: Bool,
  days_later: DaysLater,
  seed: Int,
) {
  check_against_model(spacing, Int(is_staffed), days_later, seed)
}

test "at every spacing, the first year and a later one match the slow model" {
  (spacing, days_later) = (Spacing(each(2..=9)), each(0, 100))
  check_against_model(spacing, 0, days_later, seed: spacing + days_later)
}

test "with drawn recalls too, the refusals and the calendar match the slow model's" (
  spacing: Spacing,
  is_staffed: Bool,
  days_later: DaysLater,
  seed: Int,
) {
  check_against_model(spacing, Int(is_staffed), days_later, seed, has_recalls: true)
}

test "at every spacing, recalls match the slow model" {
  (spacing, seed) = (Spacing(each(2..=9)), each(0..3))
  check_against_model(spacing, 0, 0, seed: 10 * spacing + seed, has_recalls: true)
}

// Crowds recalls, leaves and joins onto three dates, and checks them only once they're all in. So a
// shift can have several recalls, the groups can change under them, and several dates can be bad.
fn with_crowded_dates(spacing: Spacing, seed: Int) -> Department {
  var rng = random.new(seed)
  larger = List.filled_by(3, _ => [Group(1), 2].filter(_ => rng.below(2) == 0))
  rows = even_roster(spacing, 1 + rng.below(2), larger, seed)
  var department = Department { first_shift: day("2027-01-01"), spacing, roster: rows, changes: [] }
  var staying = copy rows, today = rng.below(2)
  for _ in 0..3 {
    var made = List<Change>()
    if rng.below(3) == 0 {
      name = staying.remove(rng.below(staying.size)).name
      made.push(Change { day: today, name, kind: "leave", group: "" })
    }

    if rng.below(3) == 0 {
      group = department.group_off(today + rng.below(2))
      made.push(Change { day: today, name: "new{today}", kind: "join", group })
    }

    for Row { name, platoon, group } in staying {
      if "{letters[platoon]}{group}" == department.group_off(today) and rng.below(3) == 0 {
        made.push(Change { day: today, name, kind: "recall", group: "" })
      }
    }

    for change in made {
      department.changes.insert(rng.below(department.changes.size + 1), change)
    }

    today += 1 + rng.below(150)
  }

  department
}

test "with many changes on one date, the refusals match the slow model's" (
  spacing: Spacing,
  seed: Int,
) {
  department = with_crowded_dates(spacing, seed)
  expect refusal_of(department) == department.refusal()
}

test "at narrow spacings, crowded dates are refused as the slow model refuses them" {
  department = with_crowded_dates(Spacing(each(2, 3)), each(0..60))
  expect refusal_of(department) == department.refusal()
}
