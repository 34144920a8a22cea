import time { Date }
import ./roster

const members = "name,platoon,kelly_group\nBo Chen,A,3\nAnn Lee,A,1\nCy Diaz,C,7\n"

fn first_page(first_shift: Str) -> Text {
  first = Date.parse(first_shift) else panic("that's a date")
  dates = Year.new(first, first)
  render(Schedule.new(roster.parse(members, 7), 7), dates, dates.months()[0])
}

test "a month has each member's hours, shifts and kelly days" {
  expect first_page("2027-01-01") == """

    January 2027
    ============
    Work period P1: 2027-01-01 to 2027-01-27
    Work period P2: 2027-01-28 to 2027-02-23

                               | Fr Mo Th Su We Sa Tu Fr Mo | Th Su
    Platoon A    Group  P1  P2 |  1  4  7 10 13 16 19 22 25 | 28 31
    Ann Lee          1 168 192 |  K 24 24 24 24 24 24  K 24 | 24 24
    Bo Chen          3 192 168 | 24 24  K 24 24 24 24 24 24 |  K 24
    Off on kelly               |  1  0  1  0  0  0  0  1  0 |  1  0

                               | Su We Sa Tu Fr Mo Th Su We | Sa
    Platoon C    Group  P1  P2 |  3  6  9 12 15 18 21 24 27 | 30
    Cy Diaz          7 192 192 | 24 24 24 24 24 24  K 24 24 | 24
    Off on kelly               |  0  0  0  0  0  0  1  0  0 |  0

    """
}

test "a platoon with no shift in a short month is left out" {
  page = first_page("2027-01-30")
  expect page.contains("Platoon A") and not page.contains("Platoon C")
}
