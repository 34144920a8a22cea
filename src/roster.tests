import random
import unicode
import ./names
import ./rotation { Group }

const header = "name,platoon,kelly_group\n"

fn refusal(text: Str, spacing: Spacing = 9) -> Text {
  _ = parse(text, spacing) catch e { return e.message() }
  "accepted"
}

test "members keep the roster's order" {
  expect parse("{header}Zoë Ruiz,C,7\n\"Ng, Al\",A,1\n", 7) == [
    Member { name: "Zoë Ruiz", pattern: Pattern { platoon: :c, group: 7, spacing: 7 } },
    Member { name: "Ng, Al", pattern: Pattern { platoon: :a, group: 1, spacing: 7 } },
  ]
}

test "a name is shown with its punctuation" {
  name = each("Sean O’Brien", "J. Smith-Lee*", "Kai Ka\u{2bb}aihue")
  expect parse("{header}{name},A,1\n", 9)[0].name == name
}

test "a spreadsheet's export is read as it is" {
  export = "\u{feff}Rank, Kelly Group ,Name,PLATOON\r\n,,,\r\nCaptain, 3 , Ann  Lee , b \r\n"
  expect parse(export, 9)
    == [Member { name: "Ann Lee", pattern: Pattern { platoon: :b, group: 3, spacing: 9 } }]
}

test "a tab, a line break or a no-break space is read as a space" {
  space = each("\t", "\r\n", "\u{a0}")
  expect parse("{header}\"Ann{space}{space}Lee\",\"{space}B\",\"3{space}\"\n", 9)
    == parse("{header}Ann Lee,B,3\n", 9)
}

test "a blank row is skipped, wherever it is and however many cells it has" {
  blank = each("", " ", "\t", ",", ",,", " , ,,,", "\u{a0},,")
  roster = "{blank}\n{header}{blank}\nAnn,A,1\n{blank}\nBo,B,2\n{blank}"
  expect parse(roster, 9) == parse("{header}Ann,A,1\nBo,B,2\n", 9)
  expect refusal("{roster}\nCy,D,1\n") == "line 8: the platoon must be A, B or C"
  expect refusal("{blank}\n{header}{blank}\n") == "line 2: the header has no members below it"
}

test "other columns are ignored, even if they share a heading" {
  expect parse("phone,name,Phone,platoon,kelly_group,,\n1,Ann,2,B,3,,\n", 9)
    == parse("{header}Ann,B,3\n", 9)
}

test "a column that's needed can't be there twice" {
  expect refusal("name,platoon,kelly_group,{each("name", "Platoon", "Kelly Group")}\nAnn,A,1,2\n")
    == "line 1: two columns have the same name"
}

test "a heading may be wrapped, or have a no-break space" {
  heading = each("\"Kelly\nGroup\"", "Kelly\u{a0}Group", "Kelly  Group", "kelly_group\u{a0}")
  expect refusal("name,platoon,{heading}\nAnn,A,1\n") == "accepted"
  expect refusal("name,platoon,kelly_group,{heading}\nAnn,A,1,2\n")
    == "line 1: two columns have the same name"
}

test "a roster needs its columns and a member" {
  expect refusal("") == "line 1: the header has no name column"
  expect refusal("name,platoon\nAnn,A\n") == "line 1: the header has no kelly_group column"
  expect refusal(header) == "line 1: the header has no members below it"
}

test "a bad row is refused with its line" {
  expect refusal("{header}Ann,A,1\n\n ,A,2\n") == "line 4: the name is blank"
  expect refusal("{header}Ann\u{1b}[2J,A,1\n") == "line 2: the name has a control character in it"
  expect refusal("{header}\u{200b},A,1\n") == "line 2: the name is blank"
  expect refusal("{header}Ann,D,1\n") == "line 2: the platoon must be A, B or C"
  expect refusal("{header}\"Ann,A,1\n") == "line 2: a quote isn't closed"
  expect refusal("{header}{each("Ann,A", "Ann,A,1,2")}\n")
    == "line 2: a row has a different number of cells than the header"
}

test "a name needs a letter or a digit that shows" {
  expect refusal("{header}{each("-", "?", "\u{ad}", "\u{2800}", "\u{3164}")},A,1\n")
    == "line 2: the name has no letter or digit in it"
}

test "a kelly group has to fit the spacing" {
  group = each("", "x", "0", "-1", "8", "1.5", "99999999999999999999")
  expect refusal("{header}Ann,A,{group}\n", 7)
    == "line 2: the kelly group must be from 1 to 7, which is the spacing"
}

test "nobody is listed twice, however the name is typed" {
  again = each("José Lee", "JOSÉ LEE", " José\u{a0} Lee", "Jose\u{301} Lee", "José \u{200b} Lee")
  expect refusal("{header}José Lee,A,1\nBo,A,2\n{again},B,1\n")
    == "line 4: this name is already on line 2"
}

test "a name is the same with a space left out, or in Turkish capitals" {
  (first, again) = each(
    ("J. R. Lee", "J.R. Lee"),
    ("Ann Lee", "Ann\u{200b}Lee"),
    ("Can Yılmaz", "CAN YILMAZ"),
    ("Ali Demir", "ALİ DEMİR"),
  )

  expect refusal("{header}{first},A,1\n{again},B,1\n") == "line 3: this name is already on line 2"
}

test "a name is the same with a curly apostrophe or another kind of hyphen" {
  (first, again) = each(
    ("Sean O'Brien", "Sean O’Brien"),
    ("Kai Ka'aihue", "Kai Ka\u{2bb}aihue"),
    ("Ann Smith-Lee", "Ann Smith\u{2011}Lee"),
  )

  expect refusal("{header}{first},A,1\n{again},B,1\n") == "line 3: this name is already on line 2"
}

// Returns every character in a Unicode category, such as P for punctuation.
fn characters(category: Str) -> List<Char> {
  ranges = unicode.category_ranges(category) else panic("that's a category")
  var all = List<Char>()
  for range in ranges.chunks(2) {
    for code in range[0]..=range[1] {
      all.push(Char.of(u32(code)) else panic("that's a character"))
    }
  }

  all
}

fn quoted(cell: Str) -> Text { "\"{cell.replace("\"", "\"\"")}\"" }

fn are_two_members(one: Str, other: Str) -> Bool {
  refusal("{header}{quoted(one)},A,1\n{quoted(other)},B,1\n") == "accepted"
}

test "no punctuation, symbol, space or format character makes a second member" {
  for c in characters(each("P", "S", "Z", "Cf")) {
    expect not are_two_members("Sean O'Brien", "Sean O{c}Brien")
    expect not are_two_members("Ann Lee", "{c}Ann Lee{c}")
  }
}

fn is_a_name(cell: Str) -> Bool {
  _ = names.read_name(cell) catch _ { return false }
  true
}

// The roster and the changes both read their names by `read_name`.
test "nothing but a letter or a digit makes a name, alone or in company" {
  for c in characters(each("M", "P", "S", "Z", "Cc", "Cf")) {
    for company in ["", "\u{301}", "-", "\u{2bb}", "\u{3164}"] {
      expect not is_a_name("{company}{c}") and not is_a_name("{c}{company}")
    }
  }
}

test "any letter or digit that shows makes a name, with or without an accent" {
  for c in characters(each("L", "N")) {
    is_apostrophe = c is '\u{2b9}'..='\u{2bf}'
    if is_apostrophe or unicode.is_default_ignorable(c) { continue }
    expect is_a_name("{c}") and is_a_name("\u{301}{c}\u{301}")
  }
}

test "any mark that shows tells namesakes apart" {
  for c in characters("M").filter(mark => not unicode.is_default_ignorable(mark)) {
    expect are_two_members("Ann Lee", "Ann Lee{c}")
  }
}

// Pads one cell at a time, in the header, a blank row and a member's row.
test "spaces and invisible characters around a cell don't change how it's read" {
  rows: List<List<Text>> = [["Name", "Platoon", "Kelly Group"], ["", "", ""], ["Ann", "B", "3"]]
  (row, column) = (each(0..3), each(0..3))
  for c in characters("Z") + characters("Cc") + characters("Cf") {
    // A name keeps its invisible characters, which some scripts need.
    is_name = row == 2 and column == 0
    if not (c.is_space() or (unicode.is_default_ignorable(c) and not is_name)) { continue }

    var padded = copy rows
    padded[row][column] = "{c}{rows[row][column].replace(" ", "{c} {c}")}{c}"
    text = padded.map(cells => cells.map(cell => quoted(cell)).join(",")).join("\n")
    expect parse(text, 9) == parse("{header}Ann,B,3\n", 9)
  }
}

test "any letter or digit that shows tells namesakes apart" {
  for c in characters(each("LC", "N")) + "李김אبक々ー".char_list() {
    expect are_two_members("Ann Lee", "Ann Lee {c}")
  }
}

test "an initial, a badge number or an accent tells namesakes apart" {
  namesake = each("Jose A. Lee", "Jose Lee 12", "José Lee", "Jose\u{301} Lee")
  expect refusal("{header}Jose Lee,A,1\n{namesake},B,1\n") == "accepted"
}

test "a damaged roster is refused, or still fits the spacing" (at: u8, insert: Text) {
  text = "{header}Ann,A,1\n\"Ng, Al\",B,5\n"
  cut = Int(at) % text.size
  members = parse("{text[..cut]}{insert}{text[cut..]}", 5) catch _ { return }
  expect members.all(member => member.pattern.spacing == 5 and not member.name.is_blank())
}

// Returns a roster's cells, header first, with some ignored columns. The seed orders the columns.
fn sheet(members: [Member], ignored_columns: Size, seed: Int) -> List<List<Text>> {
  var rows: List<List<Text>> = [["name", "platoon", "kelly_group"]]
  for Member { name, pattern } in members {
    rows.push([name, pattern.platoon.letter, "{pattern.group}"])
  }

  for edit cells in rows {
    cells.grow_by(ignored_columns, "other")
    var rng = random.new(seed)
    rng.shuffle(edit cells)
  }

  rows
}

fn members_in(groups: [(Platoon, Group)]) -> List<Member> {
  var members = List<Member>()
  for at, (platoon, group) in groups {
    members.push(Member { name: "Member {at}", pattern: Pattern { platoon, group, spacing: 9 } })
  }

  members
}

// Writes the cells as someone would type them, with no quoting.
fn typed(rows: [List<Text>]) -> Text { rows.map(cells => cells.join(",")).join("\n") }

fn is_refused_or_has(text: Str, members: [Member]) -> Bool {
  (parse(text, 9) catch _ { return true }) == members
}

type StrayQuote = ditto | before | after

fn StrayQuote.put_in(self, edit cell: Text) {
  cell = match self {
    :ditto => "\""
    :before => "\"{cell}"
    :after => "{cell}\""
  }
}

test "no two stray quotes lose a member, or give them another's platoon or group" {
  members = members_in([(:a, 1), (:b, 2), (:c, 3)])
  rows = sheet(members, ignored_columns: each(0..=2), seed: each(0..4))
  (opening, closing) = (each(StrayQuote.ditto, :before), each(StrayQuote.ditto, :after))
  width = rows[0].size
  for second in 0..rows.size * width {
    for first in 0..second {
      var marked = copy rows
      opening.put_in(edit marked[first / width][first % width])
      closing.put_in(edit marked[second / width][second % width])
      expect is_refused_or_has(typed(marked), members)
    }
  }
}

type IgnoredColumns = Int where 0 <= it <= 12

test "no number of ditto marks loses a member, or gives them another's platoon or group" (
  groups: List<(Platoon, Group)>,
  ignored_columns: IgnoredColumns,
  seed: Int,
  runs: List<(u8, u8, u8)>,
) {
  members = members_in(groups)
  var rows = sheet(members, ignored_columns, seed)
  for (column, top, length) in runs {
    for edit cells in rows[1 + Int(top) % rows.size..].first_items(length) {
      StrayQuote.ditto.put_in(edit cells[Int(column) % cells.size])
    }

    expect is_refused_or_has(typed(rows), members)
  }
}

fn joined_at(line: Int) -> Text {
  "line {line}: a stray quote or a ditto mark may have joined rows"
}

const notes_header = "name,platoon,kelly_group,notes\n"

test "joined rows are refused at the line where they begin" {
  wide = "name,platoon,kelly_group,rank,station,unit\r\nAnn Lee,A,1,Driver,Central,E1\r\n\r\n"
  expect refusal("{wide}Bob Ray,A,2,\",\",\"\r\nCy Dunn,A,3,\",\",\"\r\n") == joined_at(4)
  expect refusal("{notes_header}Ann,A,1,\"Medic,\ndriver\"\nBob,A,2,\"\nCy,A,3,\"\n")
    == joined_at(4)
}

test "a header that's joined to a row is refused, ahead of its other problems" {
  joined = each(
    "name,platoon,kelly_group,\"station\nAnn Lee,A,1,\"\nBob Ray,A,2,North\n",
    "\"rank,name,platoon,kelly_group\n\",Ann Lee,A,1\n",
    "name,name,\"kelly_group\nAnn Lee,A,\"\n",
  )

  expect refusal(joined) == joined_at(1)
  expect refusal("\n,,\n{joined}") == joined_at(3)
}

test "joined rows come ahead of that row's other problems, and after an earlier row's" {
  joined = each(
    "Bob Ray,\",2\nCy Dunn,\",3\n",
    "Bob Ray,A,\"\nCy Dunn,A,3\n\",x,y\n",
    "\"Bob Ray,A,2\nCy Dunn,A,3\"\n",
    "\"Ann,,\nLee\",A,2\n",
  )

  expect refusal("{header}Ann Lee,A,1\n{joined}Di,\"") == joined_at(3)
  expect refusal("{header}Ann Lee,D,1\n{joined}") == "line 2: the platoon must be A, B or C"
}

test "a note of several lines needs fewer commas than the header has between its cells" {
  expect refusal("{notes_header}Ann,A,1,\"Medic, driver, diver,\ninstructor\"\nBob,A,2,\n")
    == joined_at(2)

  roster = """
    name,platoon,"Kelly
    Group",notes
    Ann,A,1,"Medic, driver,
    instructor"
    Bob,A,2,"Medic, driver, diver, pilot, instructor"
    """

  expect parse(roster, 9) == parse("{header}Ann,A,1\nBob,A,2\n", 9)
}

test "commas count in all of a row's cells, but only if it runs over several lines" {
  members = members_in([(:b, 2)])
  (columns, commas) = (each(6..=9), each(0..=9))
  (row, gap) = (each(0, 1), each("\n", "\r\n", "\n\n\n", "\r", " "))
  var rows = sheet(members, ignored_columns: columns - 6, seed: 0)
  notes = [",".repeat(commas / 2), "a{gap}b", ",".repeat(commas - commas / 2)]
  rows[row].append(notes.map(note => quoted(note)))
  rows[1 - row].grow_to(columns, "")

  if gap.has('\n') and commas >= columns - 1 {
    expect refusal(typed(rows)) == joined_at(row + 1)
  } else {
    expect parse(typed(rows), 9) == members
  }
}

test "a blank row of several lines isn't taken for joined rows" {
  expect refusal("\"\n\"") == "line 1: the header has no name column"
  expect refusal("\"\n\"\n{header}\"\n\",,\nAnn,A,1\n") == "accepted"
}

test "a member whose first cell is blank isn't skipped" {
  expect parse("rank,name,platoon,kelly_group\nCaptain,Ann,A,1\n,Bob,A,2\n", 9)
    == parse("{header}Ann,A,1\nBob,A,2\n", 9)
}

test "a row with anything in it isn't skipped, whichever cell that's in" {
  var rows = sheet(members_in([(:a, 1)]), ignored_columns: each(0..=3), seed: each(0..4))
  var cells: List<Text> = List.filled(each(1..=7), "")
  cells[each(0..cells.size)] = each("x", "0", "-", "#", quoted(","), quoted("\""))
  rows.push(cells)
  expect parse(typed(rows), 9) fails Invalid { line: 3, .. }
}

// What a spreadsheet's other columns might hold, including what looks like a comment or a heading.
const remarks: List<Text> = ["", " ", "\u{a0}", "-", "#", "0", "\"", ",", "name", "A", "Member 0"]

test "every member is read, whatever the columns' order and whatever the ignored ones hold" (
  groups: List<(Platoon, Group)>,
  ignored_columns: IgnoredColumns,
  seed: Int,
  drawn: List<Text>,
) {
  members = members_in([(Platoon.a, Group(1))] + groups)
  var rows = sheet(members, ignored_columns, seed), rng = random.new(seed)

  // Each row stays on one line, so it may have any number of commas.
  contents = remarks + drawn.map(text => text.replace("\n", " "))
  for edit cells in rows[1..] {
    for edit cell in cells {
      if cell == "other" { cell = quoted(contents[rng.below(contents.size)]) }
    }
  }

  expect parse(typed(rows), 9) == members
}
