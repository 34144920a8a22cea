import time { Date }
import ./career { Career, History }
import ./rotation { Pattern }

const b1 = Pattern { platoon: :b, group: 1, spacing: 7 }

fn ann() -> Career { Career.new(History.new("Ann Lee", b1)) }

fn year_2027() -> Year {
  first = Date { year: 2027, month: 1, day: 1 }
  Year.new(first, first)
}

test "the summary has every period's hours beside the name" {
  career = ann()
  expect summary([Place { career, pattern: b1 }], year_2027()) == """

    Member by member
    ================

    Name     P1  P2  P3  P4  P5  P6  P7  P8  P9 P10 P11 P12 P13 P14
    Ann Lee 168 192 192 168 192 192 192 168 192 192 168 192 192 192

    """
}

test "a member's page lists their kelly days by period" {
  career = ann()
  page = render(Place { career, pattern: b1 }, year_2027())
  expect page.starts_with("""

    Ann Lee, platoon B, kelly group 1
    Period  Dates                     Shifts  Hours  Kelly days
    P1      2027-01-01 to 2027-01-27       7    168  Sat Jan 2, Sat Jan 23
    P2      2027-01-28 to 2027-02-23       8    192  Sat Feb 13

    """)
  expect page.ends_with("P14     2027-12-18 to 2028-01-13       8    192  Sat Dec 25\n")
}
