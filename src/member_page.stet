// The calendar's pages that go member by member.
import unicode
import ./layout
import ./schedule { Member }
import ./year { Year }

// Has a row for each member, with their hours in every period.
pub fn summary(members: [Member], dates: Year) -> Text {
  periods = dates.periods()
  var rows: List<List<Text>> = [row("Name", periods.map(layout.period_name))]
  for member in members {
    rows.push(row(member.name, periods.map(period => "{member.pattern.hours(period)}")))
  }

  "{layout.heading("Member by member")}\n{layout.figures_table(rows)}"
}

fn row(name: Text, figures: [Text]) -> List<Text> { [name] + figures }

// One member's own year, with a row for each period.
pub fn render(member: Member, dates: Year) -> Text {
  pattern = member.pattern
  var rows: List<List<Text>> = [["Period", "Dates", "Shifts", "Hours", "Kelly days"]]
  for period in dates.periods() {
    kelly_days = pattern.shifts_with(period, :kelly_day)
    rows.push([
      layout.period_name(period),
      layout.period_dates(dates, period),
      "{pattern.shifts_with(period, :working).size}",
      "{pattern.hours(period)}",
      kelly_days.map(shift => layout.format_date("%a %b %-d", dates.date(shift))).join(", "),
    ])
  }

  title = "{member.name}, platoon {pattern.platoon.letter}, kelly group {pattern.group}"
  "\n{title}\n{unicode.format_table(rows, [:left, :left, :right, :right])}"
}
