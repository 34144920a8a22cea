import ./helpers { day }

fn span(year: Year) -> Text {
  shifts = year.shifts()
  "{year.date(shifts[0])} to {year.date(shifts[shifts.size - 1])}"
}

test "the first year runs to the end of its 14th period" {
  year = Year.new(day("2027-01-01"), day("2027-01-01"))
  expect span(year) == "2027-01-01 to 2028-01-13"
  expect year.periods().size == 14
}

test "a later year keeps the work periods that the first shift began" {
  year = Year.new(day("2027-01-01"), day("2028-01-01"))
  expect span(year) == "2027-12-18 to 2029-01-25"
  expect year.periods()[0] == 13
  expect year.months().map(month => month.shifts.size)
    == [14, 31, 29, 31, 30, 31, 30, 31, 31, 30, 31, 30, 31, 25]
}

test "a month can touch three periods" {
  months = Year.new(day("2027-01-01"), day("2027-01-01")).months()
  expect "{months[6].name}" == "2027-07"
  expect months[6].periods == [6, 7]
  expect months[7].periods == [7, 8]
  expect Year.new(day("2027-02-03"), day("2027-02-03")).months()[1].periods == [0, 1, 2]
}

test "a year has to fit between the first shift and the last date" {
  expect Year.new(day("2027-01-02"), day("2027-01-01")) fails :too_early
  expect span(Year.new(day("9998-12-19"), day("9998-12-19"))) == "9998-12-19 to 9999-12-31"
  expect Year.new(day("9998-12-20"), day("9998-12-20")) fails :too_late
  expect Year.new(day("0000-01-01"), day("9999-12-31")) fails :too_late
}

test "the months hold each day of the year once, in whole periods" (one: Date, other: Date) {
  (first_shift, start) = if one < other { (one, other) } else { (other, one) }
  year = Year.new(first_shift, start) catch _ {
    expect start.year >= 9998
    return
  }

  shifts = year.months().flat_map(month => month.shifts)
  expect shifts == year.shifts()
  expect shifts[0] % 27 == 0 and shifts.size == 27 * year.periods().size
  expect year.date(shifts[0]) <= start
  expect time.days_between(start, year.date(shifts[shifts.size - 1])) >= 365
}
