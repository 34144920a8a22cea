// The calendar's page for one month.
import unicode
import ./layout
import ./plan { Plan }
import ./rotation { Duty, Platoon, Shift }
import ./schedule { Place }
import ./year { Month }

pub fn render(plan: Plan, month: Month) -> Text {
  var page = layout.heading(layout.format_date("%B %Y", month.name.first_day()))
  for period in month.periods {
    span = layout.period_dates(plan.dates, period)
    page.add("Work period {layout.period_name(period)}: {span}\n")
  }

  page.add(wall_calendar(plan, month))
  for platoon in Platoon.all { page.add(platoon_table(plan, month, platoon)) }

  page
}

// Has a row for each week, and gives each day's platoon and the kelly group that's off.
fn wall_calendar(plan: Plan, month: Month) -> Text {
  Plan { schedule, dates, .. } = plan
  days_since_sunday = dates.date(month.shifts[0]).weekday() % 7
  var cells: List<Text> = List.filled(days_since_sunday, "")
  for shift in month.shifts {
    crew = "{rotation.platoon_on(shift).letter}{rotation.group_off(shift, schedule.spacing)}"
    cells.push("{dates.date(shift).day} {crew}".pad_start(6))
  }

  var rows: List<List<Text>> = [["Sun", "Mon", "Tue", "Wed", "Thu", "Fri", "Sat"]]
  for week in cells.chunks(7) { rows.push(week) }
  "\n{unicode.format_table(rows, [unicode.Align.right; 7])}"
}

// Has a row for each member and group, and a column for each of the platoon's shifts. A platoon can
// have no shift when the calendar has only a day or two of the month, and then it has no rows.
fn platoon_table(plan: Plan, month: Month, platoon: Platoon) -> Text {
  Plan { schedule, dates, .. } = plan
  shifts = month.shifts.filter(shift => rotation.platoon_on(shift) == platoon)
  places = schedule.places_in(platoon, shifts)
  if places.is_empty() { return "" }

  no_hours: List<Text> = List.filled(month.periods.size, "")
  weekdays = day_cells(shifts, shift => layout.format_date("%a", dates.date(shift))[..2])
  days = day_cells(shifts, shift => "{dates.date(shift).day}")
  var rows: List<List<Text>> = [
    row("", "", no_hours, weekdays),
    row("Platoon {platoon.letter}", "Group", month.periods.map(layout.period_name), days),
  ]

  for Place { career, pattern } in places {
    hours = month.periods.map(period => "{career.hours(period)}")
    duties = day_cells(shifts, shift => {
      if career.history.pattern_on(shift) == pattern { mark(career.duty(shift)) } else { "-" }
    })

    rows.push(row(career.history.name, "{pattern.group}", hours, duties))
  }

  counts = day_cells(shifts, shift => "{schedule.members_off(shift)}")
  rows.push(row("Off on kelly", "", no_hours, counts))
  if plan.has_changes_file {
    on_duty = day_cells(shifts, shift => "{schedule.members_on_duty(shift)}")
    rows.push(row("On duty", "", no_hours, on_duty))
  }

  "\n{layout.figures_table(rows)}"
}

fn row(name: Text, group: Text, hours: [Text], days: [Text]) -> List<Text> {
  [name, group] + hours + days
}

// Makes a cell for each shift, with a bar before each work period's shifts.
fn day_cells(shifts: [Shift], cell: fn(Shift) -> Text) -> List<Text> {
  var cells = List<Text>()
  for in_period in shifts.chunks_by(rotation.period_of) {
    cells.push("|")
    cells.append(in_period.map(cell))
  }

  cells
}

table mark(duty: Duty) -> Str {
  :working        => "24"
  :kelly_day      => "K"
  :transition_day => "T"
  :off            => ""
}
