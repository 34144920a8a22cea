// Puts the calendar's pages in order.
import ./member_page
import ./month_page
import ./plan { Plan }

const changes_key = "T is a transition day, off duty. A dash is a shift outside that row's group.\n"

// Passes `add` one page at a time, so that a pager can show the first at once.
pub fn write<E>(plan: Plan, add: fn([u8]) fails E) {
  Plan { schedule, dates, .. } = plan
  add(introduction(plan))
  if plan.has_changes_file { add(changes_key) }
  for month in dates.months() { add(month_page.render(plan, month)) }

  members = schedule.first_places(dates.shifts())
  add(member_page.summary(members, dates))
  for member in members { add(member_page.render(member, dates)) }
}

fn introduction(plan: Plan) -> Text {
  Plan { schedule, dates, .. } = plan
  shifts = dates.shifts()
  """
    Platoon calendar, {dates.date(shifts[0])} to {dates.date(shifts[shifts.size - 1])}

    24 hours on and 48 off, from platoon A's first shift on {dates.first_shift}.
    Each member has a kelly day every {schedule.spacing} shifts ({schedule.spacing_days()} days).
    Nobody works more than 204 hours in a 27-day work period.

    In a month's grid, B4 means that platoon B is on and its kelly group 4 is off.
    Under P1, P2 and so on are a member's hours in that whole work period.
    Under a date, 24 is a shift worked and K is a kelly day. A bar divides periods.

    """
}
