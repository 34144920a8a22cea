import ./career { Action, Career, Change, History }
import ./helpers { day }
import ./rotation { Pattern }

const b1 = Pattern { platoon: :b, group: 1, spacing: 7 }

fn ann() -> Career { Career.new(History.new("Ann Lee", b1)) }

fn year_2027() -> Year {
  first = day("2027-01-01")
  Year.new(first, first)
}

test "the summary has every period's hours beside the name" {
  career = ann()
  expect summary([Place { career, pattern: b1 }], year_2027()) == """

    Member by member
    ================

    Name     P1  P2  P3  P4  P5  P6  P7  P8  P9 P10 P11 P12 P13 P14
    Ann Lee 168 192 192 168 192 192 192 168 192 192 168 192 192 192

    """
}

test "a member's page lists their kelly days by period" {
  career = ann()
  page = render(Place { career, pattern: b1 }, year_2027())
  expect page.starts_with("""

    Ann Lee, platoon B, kelly group 1
    Period  Dates                     Shifts  Hours  Kelly days
    P1      2027-01-01 to 2027-01-27       7    168  Sat Jan 2, Sat Jan 23
    P2      2027-01-28 to 2027-02-23       8    192  Sat Feb 13

    """)
  expect page.ends_with("P14     2027-12-18 to 2028-01-13       8    192  Sat Dec 25\n")
}

test "below a member's table come their changes and transition days on the calendar" {
  c1 = Pattern { platoon: :c, group: 1, spacing: 7 }
  var history = History.new("Ann Lee", b1)
  changes: List<(Int, Action)> = [
    (26, :move(c1)),
    (27, :leave),
    (29, :join(c1)),
    (106, :leave),
    (145, :join(b1)),
    (146, :move(c1)),
    (404, :leave),
    (405, :join(c1)),
  ]

  for (shift, action) in changes { history.add(Change { shift, action, line: 2 }) }
  career = Career.new(history)
  dates = Year.new(day("2027-01-01"), day("2027-01-28"))
  expect render(Place { career, pattern: c1 }, dates).ends_with("""
    P15     2028-01-14 to 2028-02-09       6    144  Sun Jan 16, Sun Feb 6
    2027-01-28 leave
    2027-01-30 join C1
    2027-04-17 leave
    2027-05-26 join B1
    2027-05-27 move C1
    2027-05-27 transition day
    2028-02-09 leave

    """)
}
