// The dates that a calendar covers, and which shifts and work periods fall on them.
import time { Date, YearMonth }
import ./rotation { Period, Shift }

const longest_year_days = 366

// A year, widened to whole work periods so that every hour in a total is on the calendar.
pub type Year { pub readonly first_shift: Date, first_period: Period, last_period: Period }

// The part of one month that's in a Year.
pub data Month { name: YearMonth, shifts: List<Shift>, periods: List<Period> }

pub table BadStart | message: LogLine {
  too_early        | "the calendar can't begin before the first shift"
  too_late         | "the calendar would run past the year 9999"
}

pub fn Year.new(first_shift: Date, start: Date) -> Year {
  if start < first_shift { fail BadStart.too_early }
  start_shift = time.days_between(first_shift, start)
  last_period = rotation.period_of(start_shift + longest_year_days - 1)
  if first_shift.plus_days(rotation.period_end(last_period)) is none { fail BadStart.too_late }
  Year { first_shift, first_period: rotation.period_of(start_shift), last_period }
}

pub fn Year.date(self, shift: Shift) -> Date {
  @first_shift.plus_days(shift) else panic("a Year's shifts all have dates")
}

pub fn Year.periods(self) -> List<Period> {
  List.filled_by(@last_period - @first_period + 1, index => Period(@first_period + index))
}

pub fn Year.shifts(self) -> List<Shift> {
  first = rotation.period_start(@first_period)
  List.filled_by(rotation.period_end(@last_period) - first + 1, index => Shift(first + index))
}

pub fn Year.months(self) -> List<Month> {
  var months = List<Month>()
  for shifts in @shifts().chunks_by(shift => @date(shift).year_month()) {
    var periods = shifts.map(rotation.period_of)
    periods.dedup()
    months.push(Month { name: @date(shifts[0]).year_month(), shifts, periods })
  }

  months
}
