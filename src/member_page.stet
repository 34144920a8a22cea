// The calendar's pages that go member by member.
import unicode
import ./career { Action, Career }
import ./layout
import ./rotation { Shift }
import ./schedule { Place }
import ./year { Year }

// Has a row for each member, with their hours in every period.
pub fn summary(members: [Place], dates: Year) -> Text {
  periods = dates.periods()
  var rows: List<List<Text>> = [row("Name", periods.map(layout.period_name))]
  for Place { career, .. } in members {
    rows.push(row(career.history.name, periods.map(period => "{career.hours(period)}")))
  }

  "{layout.heading("Member by member")}\n{layout.figures_table(rows)}"
}

fn row(name: Text, figures: [Text]) -> List<Text> { [name] + figures }

// One member's own year, with a row for each period.
pub fn render(member: Place, dates: Year) -> Text {
  Place { career, pattern } = member
  var rows: List<List<Text>> = [["Period", "Dates", "Shifts", "Hours", "Kelly days"]]
  for period in dates.periods() {
    kelly_days = career.shifts_with(period, :kelly_day)
    rows.push([
      layout.period_name(period),
      layout.period_dates(dates, period),
      "{career.shifts_with(period, :working).size}",
      "{career.hours(period)}",
      kelly_days.map(shift => layout.format_date("%a %b %-d", dates.date(shift))).join(", "),
    ])
  }

  title = "{career.history.name}, platoon {pattern.platoon.letter}, kelly group {pattern.group}"
  "\n{title}\n{unicode.format_table(rows, [:left, :left, :right, :right])}{events(career, dates)}"
}

// Has a line for each change and transition day that's on the calendar.
fn events(career: Career, dates: Year) -> Text {
  var all = career.history.changes.map(change => (Shift(change.shift), action_text(change.action)))
  for shift in career.transition_days { all.push((shift, "transition day")) }

  // The sort is stable, so a change stays ahead of a transition day on its date.
  shown = all.filter(((shift, _)) => dates.has(shift)).sorted_by(((shift, _)) => shift)
  shown.map(((shift, what)) => "{dates.date(shift)} {what}\n").join("")
}

fn action_text(action: Action) -> Text {
  match action {
    :join(pattern) => "join {pattern.platoon.letter}{pattern.group}"
    :move(pattern) => "move {pattern.platoon.letter}{pattern.group}"
    :leave => "leave"
    :recall => "recall"
  }
}
