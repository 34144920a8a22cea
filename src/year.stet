// The dates that a calendar covers, and which shifts and work periods fall on them.
import time { Date, YearMonth }
import ./rotation { Period, Shift }

const longest_year_days = 366

// A year, widened to whole work periods so that every hour in a total is on the calendar.
pub type Year { pub readonly first_shift: Date, first_period: Period, last_period: Period }
  claim @first_period <= @last_period
  claim @first_shift.plus_days(27 * @last_period + 26) is not none

// The part of one month that's in a Year.
pub data Month { name: YearMonth, shifts: List<Shift>, periods: List<Period> }

pub table BadStart | message: LogLine {
  too_early        | "the calendar can't begin before the first shift"
  too_late         | "the calendar would run past the year 9999"
}

pub fn Year.new(first_shift: Date, start: Date) -> Year {
  claim never panics

  // It has the periods that the 366 days from the start touch, and is only refused if those days
  // begin before the first shift or their last period has no date to end on.
  spec days_in = time.days_between(first_shift, start)
  claim succeeds
    == (days_in >= 0 and first_shift.plus_days((days_in + 365) / 27 * 27 + 26) is not none)
  claim if succeeds {
    result.first_shift == first_shift
      and 27 * result.first_period <= days_in < 27 * result.first_period + 27
      and 27 * result.last_period <= days_in + 365 < 27 * result.last_period + 27
  }

  if start < first_shift { fail BadStart.too_early }
  start_shift = time.days_between(first_shift, start)
  last_period = rotation.period_of(start_shift + longest_year_days - 1)
  if first_shift.plus_days(rotation.period_end(last_period)) is none { fail BadStart.too_late }
  Year { first_shift, first_period: rotation.period_of(start_shift), last_period }
}

pub fn Year.date(self, shift: Shift) -> Date {
  claim time.days_between(@first_shift, result) == shift

  @first_shift.plus_days(shift) else panic("a Year's shifts all have dates")
}

pub fn Year.periods(self) -> List<Period> {
  claim result == range_list(@first_period, @last_period + 1)

  List.filled_by(@last_period - @first_period + 1, index => Period(@first_period + index))
}

pub fn Year.shifts(self) -> List<Shift> {
  claim result == range_list(27 * @first_period, 27 * @last_period + 27)

  first = rotation.period_start(@first_period)
  List.filled_by(rotation.period_end(@last_period) - first + 1, index => Shift(first + index))
}

pub fn Year.has(self, shift: Shift) -> Bool {
  claim result == (27 * @first_period <= shift < 27 * @last_period + 27)

  @first_period <= rotation.period_of(shift) <= @last_period
}

pub fn Year.months(self) -> List<Month> {
  claim never panics

  // Each shift is in exactly one month, and its work period is listed there.
  claim result.flat_map(month => month.shifts) == @shifts()
  claim every month in result, shift in month.shifts {
    @date(shift).year_month() == month.name and month.periods.has(shift / 27)
  }

  runs = @shifts().chunks_by(shift => @date(shift).year_month())
  var months = List<Month>()
  for at, shifts in runs {
    invariant months.flat_map(month => month.shifts) == runs[..at].flat_map(run => run)

    var periods = shifts.map(rotation.period_of)
    periods.dedup()
    months.push(Month { name: @date(shifts[0]).year_month(), shifts, periods })
  }

  months
}
