// The pieces that the calendar's pages share.
import time { Date }
import unicode
import zone
import ./rotation { Period }
import ./year { Year }

pub fn heading(title: Str) -> Text { "\n{title}\n{"=".repeat(title.size)}\n" }

// The pattern is strftime's.
pub fn format_date(pattern: Str, date: Date) -> Text { zone.format(pattern, date.start_of_day()) }

pub fn period_name(period: Period) -> Text { "P{period + 1}" }

pub fn period_dates(dates: Year, period: Period) -> Text {
  "{dates.date(rotation.period_start(period))} to {dates.date(rotation.period_end(period))}"
}

// Lines up rows that each have a name and then figures. The columns are one space apart, and not
// `unicode.format_table`'s two, so that a month or a year fits an 80-column terminal.
pub fn figures_table(rows: [List<Text>]) -> Text {
  var widths = List<Int>()
  for row in rows {
    widths.grow_to(row.size, 0)
    for column, cell in row {
      widths[column] = max(widths[column], unicode.display_width(cell))
    }
  }

  var text = ""
  for row in rows {
    var line = unicode.pad_end(row[0], widths[0])
    for column in 1..row.size {
      for _ in unicode.display_width(row[column])..=widths[column] { line.push(' ') }
      line.add(row[column])
    }

    text.add("{line.trim_end()}\n")
  }

  text
}

test "names line up by their width on the screen" {
  expect figures_table([["李明", "1", ""], ["Zoë", "192", "K"]]) == "李明   1\nZoë  192 K\n"
}
