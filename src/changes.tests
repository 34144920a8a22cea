import ./helpers { at }

const header = "date,name,change,platoon,kelly_group\n"
const new_year = Date { year: 2027, month: 1, day: 1 }

fn refusal(text: Str, spacing: Spacing = 9) -> Text {
  _ = parse(text, new_year, spacing) catch e { return e.message() }
  "accepted"
}

test "each row becomes a change, on its date's shift" {
  rows = "2027-03-03,Ann Lee,move,A,1\n2027-01-01,Cy Dunn,leave,,\n2028-01-01,Eve Park,join,B,4\n"
  expect parse("{header}{rows}", new_year, 9) == [
    Entry { name: "Ann Lee", change: Change { shift: 61, action: :move(at(:a, 1)), line: 2 } },
    Entry { name: "Cy Dunn", change: Change { shift: 0, action: :leave, line: 3 } },
    Entry { name: "Eve Park", change: Change { shift: 365, action: :join(at(:b, 4)), line: 4 } },
  ]
}

test "a spreadsheet's export of changes is read as it looks" {
  export = "\u{feff},,\r\nKelly Group,why, NAME ,Change,PLATOON,Date\r\n"
    + " 3 ,\"Hired,\r\nat last\", Ann  Lee , JOIN\u{200b}, b ,\u{a0}2027-01-02 \r\n ,\r\n"
    + "\u{a0},,Bo,Leave, \u{200b},2027-01-03"
  expect parse(export, new_year, 9) == [
    Entry { name: "Ann Lee", change: Change { shift: 1, action: :join(at(:b, 3)), line: 3 } },
    Entry { name: "Bo", change: Change { shift: 2, action: :leave, line: 6 } },
  ]
}

test "a recall is read as it looks" {
  expect parse("{header}2027-01-10,Ann Lee, ReCall\u{200b},\u{a0}, \n", new_year, 9)
    == [Entry { name: "Ann Lee", change: Change { shift: 9, action: :recall, line: 2 } }]
}

test "the changes need each of their columns once, but no rows" {
  expect parse(header, new_year, 9) == []
  expect refusal("") == "line 1: the header has no date column"
  column = each("date", "name", "change", "platoon", "kelly_group")
  expect refusal("\n{header.replace(column, "other")}")
    == "line 2: the header has no {column} column"
  expect refusal("{column},{header}") == "line 1: two columns have the same name"
}

test "a bad cell is refused with its line" {
  (row, reason) = each(
    ("2026-12-31,Bo,leave,,", "the date is before the first shift"),
    ("2027-03-03, ,leave,,", "the name is blank"),
    ("2027-03-03,-,leave,,", "the name has no letter or digit in it"),
    ("2027-03-03,Bo\u{1b},leave,,", "the name has a control character in it"),
    ("2027-03-03,Bo,retire,,", "the change must be join, move, leave or recall"),
    ("2027-03-03,Bo,,A,1", "the change must be join, move, leave or recall"),
    ("2027-03-03,Bo,move,,1", "the platoon must be A, B or C"),
    ("2027-03-03,Bo,join,A,", "the kelly group must be from 1 to 7, which is the spacing"),
    ("2027-03-03,Bo,move,A,8", "the kelly group must be from 1 to 7, which is the spacing"),
    ("2027-03-03,Bo,leave,A,", "a leave can't have a platoon or a kelly group"),
    ("2027-03-03,Bo,leave,,1", "a leave can't have a platoon or a kelly group"),
    ("2027-03-03,Bo,recall,A,", "a recall can't have a platoon or a kelly group"),
    ("2027-03-03,Bo,recall,,1", "a recall can't have a platoon or a kelly group"),
    ("2026-12-31,Bo,recall,,", "the date is before the first shift"),
    ("2027-03-03,\"Bo,leave,,", "a quote isn't closed"),
  )

  expect refusal("{header}2027-01-01,Ann,leave,,\n\n{row}\n", 7) == "line 4: {reason}"
}

test "a date has to be a real one, in one form" {
  date = each("", "2027-02-29", "3/3/2027", "2027-3-3", "2027-03-03 08:00", "10000-01-01")
  expect refusal("{header}{date},Bo,leave,,\n")
    == "line 2: the date must be a real one, written like 2027-03-03"
}

test "a row of changes needs the header's width, and can't be joined to another" {
  expect refusal("{header}2027-03-03,Bo,leave{each("", ",,,")}\n")
    == "line 2: a row has a different number of cells than the header"
  expect refusal("{header}2027-03-03,Bo,move,\",1\n2027-03-03,Cy,move,\",2\n")
    == "line 2: a stray quote or a ditto mark may have joined rows"
}

test "a member has one change on a date, however their name is typed" {
  first = "{header}2027-05-05,Bob Ray,join,B,5\n2027-05-06,Bob Ray,leave,,\n2027-05-05,Al,leave,,\n"
  expect refusal(first) == "accepted"
  expect refusal("{first}2027-05-05,BOB-RAY,{each("leave", "recall")},,\n")
    == "line 5: this member already has a change that day, on line 2"
}

test "damaged changes are refused, or still fit the spacing" (position: u8, insert: Text) {
  text = "{header}2027-03-03,Ann,move,A,1\n2027-06-01,\"Ng, Al\",leave,,\n"
  cut = Int(position) % text.size
  entries = parse("{text[..cut]}{insert}{text[cut..]}", new_year, 5) catch _ { return }
  expect entries.all(entry => (entry.change.pattern()?.spacing else 5) == 5)
}

fn applied(rows: Str) -> List<Career> {
  members = roster.parse("name,platoon,kelly_group\nAnn Lee,A,9\nBob Ray,A,2\n", 9)
  apply(members, parse("{header}{rows}", new_year, 9), new_year)
}

fn refusal_to_apply(rows: Str) -> Text {
  _ = applied(rows) catch e { return e.message() }
  "accepted"
}

test "changes are applied in date order, each to its own member" {
  careers = applied("2027-01-09,Ann Lee,join,C,9\n2027-01-05,Ann Lee,leave,,\n")
  expect [3, 4, 7, 8].map(shift => careers[0].history.pattern_on(shift))
    == [some(at(:a, 9)), none, none, some(at(:c, 9))]
  expect careers[1].history == History.new("Bob Ray", at(:a, 2))
}

test "newcomers follow the roster by their first join, under their earliest spelling" {
  careers = applied("""
    2027-09-01,EVE PARK,join,B,1
    2027-05-01,Zed,join,B,2
    2027-05-01,Al,join,B,3
    2027-04-01,eve park,leave,,
    2027-03-01,Eve Park,join,B,1
    2027-10-01,ANN LEE,join,A,9
    2027-01-01,ann lee,leave,,
    """)
  expect careers.map(career => career.history.name)
    == ["Ann Lee", "Bob Ray", "Eve Park", "Zed", "Al"]
}

test "a change that doesn't fit its member is refused with its line" {
  (row, reason) = each(
    ("2027-05-05,Bob Ray,join,B,5", "this person is already a member on that date"),
    ("2027-01-01,Bob Ray,join,A,2", "this person is already a member on that date"),
    ("2027-06-02,Eve,join,C,4", "this person is already a member on that date"),
    ("2027-05-05,Bob Rey,move,B,5", "this person isn't a member on that date"),
    ("2027-05-31,Eve,leave,,", "this person isn't a member on that date"),
    ("2027-05-28,Eve,recall,,", "this person isn't a member on that date"),
    ("2027-01-01,Bob Ray,recall,,", "that date isn't one of this member's kelly days"),
    ("2027-05-05,Bob Ray,move,a,2", "this member is already in that platoon and kelly group"),
  )

  expect refusal_to_apply("2027-06-01,Eve,join,C,4\n{row}\n") == "line 3: {reason}"
}

test "kelly days that are too close are refused with both dates" {
  expect refusal_to_apply("2027-03-25,Ann Lee,join,C,3\n2027-03-21,Ann Lee,leave,,\n")
    == "line 2: kelly days on 2027-03-20 and 2027-03-31 would be closer than the spacing"
}

test "a change on the last date that there is gets checked too" {
  expect refusal_to_apply("9999-12-31,Bob Ray,move,B,2\n") == "accepted"
  expect refusal_to_apply("9999-12-31,Bob Ray,move,A,1\n")
    == "line 2: kelly days on 9999-12-15 and a day in January 10000 would be closer than the spacing"
}
