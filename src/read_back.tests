// Reads the months' pages back from their text, for the tests in calendar.tests.
import time { Date, YearMonth }
import ./helpers { day }

pub const letters = ["A", "B", "C"]
const weekday_names = ["Mon", "Tue", "Wed", "Thu", "Fri", "Sat", "Sun"]

// A row of the roster. Platoon A is number 0.
pub data Row { name: Text, platoon: Int, group: Int }

// What the calendar says about one member. Periods are named as they're printed.
pub data Reading {
  worked: List<Date> = [],
  kelly_days: List<Date> = [],
  hours: Map<Text, Int> = Map(),
}

// The labels of one platoon's table in one month.
pub data Table {
  platoon: Int,
  periods: List<Text>,
  weekdays: List<Text>,
  between_bars: List<List<Date>>,
  rows: List<Row> = [],
}

// The work periods that a month's page begins with, and its tables.
pub data MonthPage { name: YearMonth, periods: List<Text> = [], tables: List<Table> = [] }

pub data Printed {
  months: List<MonthPage> = [],
  members: Map<Text, Reading> = Map(),
  periods: Map<Text, (Date, Date)> = Map(),
  off_counts: Map<Date, Int> = Map(),
  grid: List<(Date, Text)> = [],  // Each day, with its platoon and kelly group, such as B4.
}

pub fn number(word: Str) -> Int { word.to_int() else panic("that's a number") }

fn day_in(month: YearMonth, word: Str) -> Date {
  Date.of(month.year, month.month, number(word)) else panic("that's a date")
}

pub fn weekday_name(date: Date) -> Str { weekday_names[date.weekday() - 1] }

pub fn short_date(date: Date) -> Text {
  "{weekday_name(date)} {time.month_names[date.month - 1][..3]} {date.day}"
}

// Splits a table's row into the words before its first bar, and those after.
fn split_row(line: Str) -> (List<Str>, List<Str>) {
  (left, right) = line.cut('|')
  (left.words().list(), (right else "").words().filter(word => word != "|"))
}

// Reads a row of a month's grid. Each cell ends where the heading of its weekday does.
fn read_week(line: Str, headings: Str, month: YearMonth) -> List<(Date, Text)> {
  var week = List<(Date, Text)>(), cell_start = 0
  for weekday in headings.words() {
    cell_end = min(headings.cut_text(weekday).0.size + weekday.size, line.size)
    cell = line[cell_start..cell_end].trim()
    cell_start = cell_end
    if cell.is_empty() { continue }

    (digits, some(crew)) = cell.cut(' ') else panic("a cell has a day and a crew")
    date = day_in(month, digits)
    expect weekday_name(date) == weekday
    week.push((date, crew))
  }

  expect cell_start == line.size
  week
}

// Reads a table from its lines: the weekdays, the headings, the members and the numbers off.
fn Printed.read_table(edit self, lines: [Str], month: YearMonth) -> Table {
  (headings, _) = split_row(lines[1])
  expect headings[0] == "Platoon" and headings[2] == "Group"
  runs = lines[1].split('|').list()[1..].map(run => run.words().map(word => day_in(month, word)))
  dates = runs.flat_map(run => run)
  var labels = Table {
    platoon: letters.find(headings[1]) else panic("that's a platoon"),
    periods: headings[3..].map(word => "{word}"),
    weekdays: split_row(lines[0]).1.map(word => "{word}"),
    between_bars: runs,
  }

  // The bars line up, and so do the ends of the rows.
  widths = lines[1].split('|').map(part => part.size)
  for line in lines { expect line.split('|').map(part => part.size) == widths }

  for line in lines[2..lines.size - 1] {
    (words, cells) = split_row(line)
    labels.rows.push(Row { name: words[0], platoon: labels.platoon, group: number(words[1]) })
    edit reading = @members.get_or_insert(words[0], Reading {})
    for at, period in labels.periods {
      hours = number(words[2 + at])
      expect reading.hours.get_or_insert(period, hours) == hours
    }

    for at, cell in cells {
      expect cell == "K" or cell == "24"
      edit list = if cell == "K" { reading.kelly_days } else { reading.worked }
      list.push(dates[at])
    }
  }

  (words, counts) = split_row(lines[lines.size - 1])
  expect words == ["Off", "on", "kelly"]
  for at, count in counts { @off_counts[dates[at]] = number(count) }
  labels
}

// Reads a month's heading, and the work periods below it.
fn Printed.read_heading(edit self, lines: [Str]) -> MonthPage {
  [month_name, year] = lines[0].words().list() else panic("that's a month")
  index = time.month_names.find(month_name) else panic("that's a month")
  var page = MonthPage { name: YearMonth { year: number(year), month: index + 1 } }
  for line in lines[2..] {
    ["Work", "period", label, first, "to", last] = line.words().list() else panic("that's a period")
    name = label.trim_suffix(":")
    page.periods.push(name)
    expect @periods.get_or_insert(name, (day(first), day(last))) == (day(first), day(last))
  }

  page
}

pub fn read_months(text: Str) -> Printed {
  var printed = Printed {}
  for block in text.split_text("\n\n") {
    lines = block.lines()
    if lines[1].starts_with("=") {
      page = printed.read_heading(lines)
      printed.months.push(page)
      continue
    }

    newest = printed.months.size - 1
    month = printed.months[newest].name
    if lines[0].has('|') {
      labels = printed.read_table(lines, month)
      printed.months[newest].tables.push(labels)
    } else {
      expect lines[0].words().list() == ["Sun", "Mon", "Tue", "Wed", "Thu", "Fri", "Sat"]
      for line in lines[1..] { printed.grid.append(read_week(line, lines[0], month)) }
    }
  }

  printed
}

pub fn Printed.reading(self, row: Row) -> read Reading {
  @members.get(row.name) else panic("every member is in the calendar")
}

// Returns every day of the work periods that the calendar names.
pub fn Printed.days(self) -> List<Date> {
  @periods.values().flat_map(((first, last)) => first.through(last))
}

pub fn Printed.period_on(self, date: Date) -> Text {
  entry = @periods.entry_list().first_where(entry => entry.value.0 <= date <= entry.value.1)
  entry?.key else panic("every day is in a period")
}
