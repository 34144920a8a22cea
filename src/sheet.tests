// These tests read rosters, since the changes go through the same reader.
import random
import ./names { characters }
import ./roster { Member, header, parse, quoted, refusal }
import ./rotation { Group, Pattern, Platoon }

// Returns a roster's cells, header first, with some ignored columns. The seed orders the columns.
fn cells_of(members: [Member], ignored_columns: Size, seed: Int) -> List<List<Text>> {
  var rows: List<List<Text>> = [["name", "platoon", "kelly_group"]]
  for Member { name, pattern } in members {
    rows.push([name, pattern.platoon.letter, "{pattern.group}"])
  }

  for edit cells in rows {
    cells.grow_by(ignored_columns, "other")
    var rng = random.new(seed)
    rng.shuffle(edit cells)
  }

  rows
}

fn members_in(groups: [(Platoon, Group)]) -> List<Member> {
  var members = List<Member>()
  for at, (platoon, group) in groups {
    members.push(Member { name: "Member {at}", pattern: Pattern { platoon, group, spacing: 9 } })
  }

  members
}

// Writes the cells as someone would type them, with no quoting.
fn typed(rows: [List<Text>]) -> Text { rows.map(cells => cells.join(",")).join("\n") }

type IgnoredColumns = Int where 0 <= it <= 12

// Cells, columns and blank rows

test "a spreadsheet's export is read as it is" {
  export = "\u{feff}Rank, Kelly Group ,Name,PLATOON\r\n,,,\r\nCaptain, 3 , Ann  Lee , b \r\n"
  expect parse(export, 9)
    == [Member { name: "Ann Lee", pattern: Pattern { platoon: :b, group: 3, spacing: 9 } }]
}

test "a tab, a line break or a no-break space is read as a space" {
  space = each("\t", "\r\n", "\u{a0}")
  expect parse("{header}\"Ann{space}{space}Lee\",\"{space}B\",\"3{space}\"\n", 9)
    == parse("{header}Ann Lee,B,3\n", 9)
}

// Pads one cell at a time, in the header, a blank row and a member's row.
test "spaces and invisible characters around a cell don't change how it's read" {
  rows: List<List<Text>> = [["Name", "Platoon", "Kelly Group"], ["", "", ""], ["Ann", "B", "3"]]
  (row, column) = (each(0..3), each(0..3))
  for c in characters("Z") + characters("Cc") + characters("Cf") {
    // A name keeps its invisible characters, which some scripts need.
    is_name = row == 2 and column == 0
    if not (c.is_space() or (unicode.is_default_ignorable(c) and not is_name)) { continue }

    var padded = copy rows
    padded[row][column] = "{c}{rows[row][column].replace(" ", "{c} {c}")}{c}"
    text = padded.map(cells => cells.map(cell => quoted(cell)).join(",")).join("\n")
    expect parse(text, 9) == parse("{header}Ann,B,3\n", 9)
  }
}

test "other columns are ignored, even if they share a heading" {
  expect parse("phone,name,Phone,platoon,kelly_group,,\n1,Ann,2,B,3,,\n", 9)
    == parse("{header}Ann,B,3\n", 9)
}

test "a column that's needed can't be there twice" {
  expect refusal("name,platoon,kelly_group,{each("name", "Platoon", "Kelly Group")}\nAnn,A,1,2\n")
    == "line 1: two columns have the same name"
}

test "a heading may be wrapped, or have a no-break space" {
  heading = each("\"Kelly\nGroup\"", "Kelly\u{a0}Group", "Kelly  Group", "kelly_group\u{a0}")
  expect refusal("name,platoon,{heading}\nAnn,A,1\n") == "accepted"
  expect refusal("name,platoon,kelly_group,{heading}\nAnn,A,1,2\n")
    == "line 1: two columns have the same name"
}

// What a spreadsheet's other columns might hold, including what looks like a comment or a heading.
const remarks: List<Text> = ["", " ", "\u{a0}", "-", "#", "0", "\"", ",", "name", "A", "Member 0"]

test "every member is read, whatever the columns' order and whatever the ignored ones hold" (
  groups: List<(Platoon, Group)>,
  ignored_columns: IgnoredColumns,
  seed: Int,
  drawn: List<Text>,
) {
  members = members_in([(Platoon.a, Group(1))] + groups)
  var rows = cells_of(members, ignored_columns, seed), rng = random.new(seed)

  // Each row stays on one line, so it may have any number of commas.
  contents = remarks + drawn.map(text => text.replace("\n", " "))
  for edit cells in rows[1..] {
    for edit cell in cells {
      if cell == "other" { cell = quoted(contents[rng.below(contents.size)]) }
    }
  }

  expect parse(typed(rows), 9) == members
}

test "a blank row is skipped, wherever it is and however many cells it has" {
  blank = each("", " ", "\t", ",", ",,", " , ,,,", "\u{a0},,")
  roster = "{blank}\n{header}{blank}\nAnn,A,1\n{blank}\nBo,B,2\n{blank}"
  expect parse(roster, 9) == parse("{header}Ann,A,1\nBo,B,2\n", 9)
  expect refusal("{roster}\nCy,D,1\n") == "line 8: the platoon must be A, B or C"
  expect refusal("{blank}\n{header}{blank}\n") == "line 2: the header has no members below it"
}

test "a member whose first cell is blank isn't skipped" {
  expect parse("rank,name,platoon,kelly_group\nCaptain,Ann,A,1\n,Bob,A,2\n", 9)
    == parse("{header}Ann,A,1\nBob,A,2\n", 9)
}

test "a row with anything in it isn't skipped, whichever cell that's in" {
  var rows = cells_of(members_in([(:a, 1)]), ignored_columns: each(0..=3), seed: each(0..4))
  var cells: List<Text> = List.filled(each(1..=7), "")
  cells[each(0..cells.size)] = each("x", "0", "-", "#", quoted(","), quoted("\""))
  rows.push(cells)
  expect parse(typed(rows), 9) fails Invalid { line: 3, .. }
}

// Stray quotes, and the rows that they join

fn is_refused_or_has(text: Str, members: [Member]) -> Bool {
  (parse(text, 9) catch _ { return true }) == members
}

type StrayQuote = ditto | before | after

fn StrayQuote.put_in(self, edit cell: Text) {
  cell = match self {
    :ditto => "\""
    :before => "\"{cell}"
    :after => "{cell}\""
  }
}

test "no two stray quotes lose a member, or give them another's platoon or group" {
  members = members_in([(:a, 1), (:b, 2), (:c, 3)])
  rows = cells_of(members, ignored_columns: each(0..=2), seed: each(0..4))
  (opening, closing) = (each(StrayQuote.ditto, :before), each(StrayQuote.ditto, :after))
  width = rows[0].size
  for second in 0..rows.size * width {
    for first in 0..second {
      var marked = copy rows
      opening.put_in(edit marked[first / width][first % width])
      closing.put_in(edit marked[second / width][second % width])
      expect is_refused_or_has(typed(marked), members)
    }
  }
}

test "no number of ditto marks loses a member, or gives them another's platoon or group" (
  groups: List<(Platoon, Group)>,
  ignored_columns: IgnoredColumns,
  seed: Int,
  runs: List<(u8, u8, u8)>,
) {
  members = members_in(groups)
  var rows = cells_of(members, ignored_columns, seed)
  for (column, top, length) in runs {
    for edit cells in rows[1 + Int(top) % rows.size..].first_items(length) {
      StrayQuote.ditto.put_in(edit cells[Int(column) % cells.size])
    }

    expect is_refused_or_has(typed(rows), members)
  }
}

fn joined_at(line: Int) -> Text {
  "line {line}: a stray quote or a ditto mark may have joined rows"
}

const notes_header = "name,platoon,kelly_group,notes\n"

test "joined rows are refused at the line where they begin" {
  wide = "name,platoon,kelly_group,rank,station,unit\r\nAnn Lee,A,1,Driver,Central,E1\r\n\r\n"
  expect refusal("{wide}Bob Ray,A,2,\",\",\"\r\nCy Dunn,A,3,\",\",\"\r\n") == joined_at(4)
  expect refusal("{notes_header}Ann,A,1,\"Medic,\ndriver\"\nBob,A,2,\"\nCy,A,3,\"\n")
    == joined_at(4)
}

test "a header that's joined to a row is refused, ahead of its other problems" {
  joined = each(
    "name,platoon,kelly_group,\"station\nAnn Lee,A,1,\"\nBob Ray,A,2,North\n",
    "\"rank,name,platoon,kelly_group\n\",Ann Lee,A,1\n",
    "name,name,\"kelly_group\nAnn Lee,A,\"\n",
  )

  expect refusal(joined) == joined_at(1)
  expect refusal("\n,,\n{joined}") == joined_at(3)
}

test "joined rows come ahead of that row's other problems, and after an earlier row's" {
  joined = each(
    "Bob Ray,\",2\nCy Dunn,\",3\n",
    "Bob Ray,A,\"\nCy Dunn,A,3\n\",x,y\n",
    "\"Bob Ray,A,2\nCy Dunn,A,3\"\n",
    "\"Ann,,\nLee\",A,2\n",
  )

  expect refusal("{header}Ann Lee,A,1\n{joined}Di,\"") == joined_at(3)
  expect refusal("{header}Ann Lee,D,1\n{joined}") == "line 2: the platoon must be A, B or C"
}

test "a note of several lines needs fewer commas than the header has between its cells" {
  expect refusal("{notes_header}Ann,A,1,\"Medic, driver, diver,\ninstructor\"\nBob,A,2,\n")
    == joined_at(2)

  roster = """
    name,platoon,"Kelly
    Group",notes
    Ann,A,1,"Medic, driver,
    instructor"
    Bob,A,2,"Medic, driver, diver, pilot, instructor"
    """

  expect parse(roster, 9) == parse("{header}Ann,A,1\nBob,A,2\n", 9)
}

test "commas count in all of a row's cells, but only if it runs over several lines" {
  members = members_in([(:b, 2)])
  (columns, commas) = (each(6..=9), each(0..=9))
  (row, gap) = (each(0, 1), each("\n", "\r\n", "\n\n\n", "\r", " "))
  var rows = cells_of(members, ignored_columns: columns - 6, seed: 0)
  notes = [",".repeat(commas / 2), "a{gap}b", ",".repeat(commas - commas / 2)]
  rows[row].append(notes.map(note => quoted(note)))
  rows[1 - row].grow_to(columns, "")

  if gap.has('\n') and commas >= columns - 1 {
    expect refusal(typed(rows)) == joined_at(row + 1)
  } else {
    expect parse(typed(rows), 9) == members
  }
}

test "a blank row of several lines isn't taken for joined rows" {
  expect refusal("\"\n\"") == "line 1: the header has no name column"
  expect refusal("\"\n\"\n{header}\"\n\",,\nAnn,A,1\n") == "accepted"
}
