import ./helpers { day }
import ./year { Year }

const members = "name,platoon,kelly_group\nBo Chen,A,3\nAnn Lee,A,1\nCy Diaz,C,7\n"

fn first_page(first_shift: Str, changed: Str? = none) -> Text {
  first = day(first_shift)
  changes = changed.map(rows => "date,name,change,platoon,kelly_group\n{rows}")
  plan = Plan.new(members, changes, 7, Year.new(first, first))
  render(plan, plan.dates.months()[0])
}

test "a month has each member's hours, shifts and kelly days" {
  expect first_page("2027-01-01") == """

    January 2027
    ============
    Work period P1: 2027-01-01 to 2027-01-27
    Work period P2: 2027-01-28 to 2027-02-23

       Sun     Mon     Tue     Wed     Thu     Fri     Sat
                                              1 A1    2 B1
      3 C1    4 A2    5 B2    6 C2    7 A3    8 B3    9 C3
     10 A4   11 B4   12 C4   13 A5   14 B5   15 C5   16 A6
     17 B6   18 C6   19 A7   20 B7   21 C7   22 A1   23 B1
     24 C1   25 A2   26 B2   27 C2   28 A3   29 B3   30 C3
     31 A4

                               | Fr Mo Th Su We Sa Tu Fr Mo | Th Su
    Platoon A    Group  P1  P2 |  1  4  7 10 13 16 19 22 25 | 28 31
    Ann Lee          1 168 192 |  K 24 24 24 24 24 24  K 24 | 24 24
    Bo Chen          3 192 168 | 24 24  K 24 24 24 24 24 24 |  K 24
    Off on kelly               |  1  0  1  0  0  0  0  1  0 |  1  0

                               | Su We Sa Tu Fr Mo Th Su We | Sa
    Platoon C    Group  P1  P2 |  3  6  9 12 15 18 21 24 27 | 30
    Cy Diaz          7 192 192 | 24 24 24 24 24 24  K 24 24 | 24
    Off on kelly               |  0  0  0  0  0  0  1  0  0 |  0

    """
}

test "a platoon with no shift in a short month is left out" {
  page = first_page("2027-01-30")
  expect page.contains("Platoon A") and not page.contains("Platoon C")
}

test "a month that begins on a Sunday has no blank week" {
  expect first_page("2027-01-31").contains("Sat\n 31 A1\n")
}

test "a member has one row for each group, with a dash under the shifts outside it" {
  page = first_page(
    "2027-01-01",
    """
      2027-01-05,Ann Lee,move,C,2
      2027-01-06,Ann Lee,move,C,1
      2027-01-13,Ann Lee,move,A,2
      2027-01-11,Bo Chen,leave,,
      2027-01-20,Bo Chen,join,A,3
      2027-01-03,Cy Diaz,leave,,
      """,
  )
  expect page.ends_with("""
     31 A4

                               | Fr Mo Th Su We Sa Tu Fr Mo | Th Su
    Platoon A    Group  P1  P2 |  1  4  7 10 13 16 19 22 25 | 28 31
    Ann Lee          1 144 192 |  K 24  -  -  -  -  -  -  - |  -  -
    Ann Lee          2 144 192 |  -  -  -  -  T 24 24 24  K | 24 24
    Bo Chen          3 120 168 | 24 24  K 24  -  -  - 24 24 |  K 24
    Off on kelly               |  1  0  1  0  0  0  0  0  1 |  1  0
    On duty                    |  1  2  0  1  0  1  1  2  1 |  1  2

                               | Su We Sa Tu Fr Mo Th Su We | Sa
    Platoon C    Group  P1  P2 |  3  6  9 12 15 18 21 24 27 | 30
    Ann Lee          1 144 192 |  -  T 24 24  -  -  -  -  - |  -
    Off on kelly               |  0  0  0  0  0  0  0  0  0 |  0
    On duty                    |  0  0  1  1  0  0  0  0  0 |  0

    """)
}

test "a table with no members on its shifts is left out" {
  page = first_page("2027-01-01", "2027-01-03,Cy Diaz,leave,,\n2027-01-30,Di,join,B,1\n")
  expect page.contains("Platoon A") and not page.contains("Platoon B")
  expect not page.contains("Platoon C")
}
