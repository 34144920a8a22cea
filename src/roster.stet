// Reads the roster, a CSV file with a row for each member. The changes are read by the same rules.
import csv
import unicode
import ./rotation { Group, Pattern, Platoon, Spacing }
import ./schedule { Member }

pub type Problem =
  | not_csv(csv.ErrorKind)
  | joined_rows
  | missing_column(Text)
  | no_members
  | blank_name
  | unprintable_name
  | letterless_name
  | repeated_name(first_line: Size)
  | bad_platoon
  | bad_group(Spacing)

pub data Invalid { line: Size, problem: Problem }

data Row { name: Text, platoon: Text, kelly_group: Text }

pub fn Invalid.message(self) -> Text {
  reason = match @problem {
    :not_csv(kind) => "{kind.message()}"
    :joined_rows => "a stray quote or a ditto mark may have joined rows"
    :missing_column(name) => "the header has no {name} column"
    :no_members => "the header has no members below it"
    :blank_name => "the name is blank"
    :unprintable_name => "the name has a control character in it"
    :letterless_name => "the name has no letter or digit in it"
    :repeated_name(first_line) => "this name is already on line {first_line}"
    :bad_platoon => "the platoon must be A, B or C"
    :bad_group(spacing) => "the kelly group must be from 1 to {spacing}, which is the spacing"
  }

  "line {@line}: {reason}"
}

pub fn parse(text: Str, spacing: Spacing) -> List<Member> {
  claim if succeeds { not result.is_empty() and has_no_repeats(result) }
  claim if succeeds {
    has_every_row(result, filled_rows(csv.without_bom(text, true)))
  }

  claim if succeeds {
    every member in result { member.pattern.spacing == spacing }
  }

  read_members(text, spacing) catch csv.ParseError(e) {
    fail Invalid { line: e.line, problem: :not_csv(e.kind) }
  }
}

pub spec fn has_no_repeats(members: [Member]) -> Bool {
  every later in 0..members.size, earlier in 0..later {
    name_key(members[earlier].name) != name_key(members[later].name)
  }
}

// The CSV library's claims give a row's cells as bytes.
type Cells = List<List<u8>>

// Every cell of a real roster is text, but a proof's bytes could be anything.
spec fn text_of(cell: [u8]) -> Str {
  claim result.size <= Size.max_items()

  if cell.size <= Size.max_items() { cell.utf8() else "" } else { "" }
}

// A row is left out only if all of its cells are blank. This says so apart from `next_filled_row`,
// so that a slip there can't change the rule too.
pub spec fn filled_rows(text: [u8]) -> List<Cells> {
  csv.table_of(text, ',').filter(cells => not is_blank_row(cells))
}

spec fn is_blank_row(cells: Cells) -> Bool {
  every cell in cells { as_seen(text_of(cell)).is_empty() }
}

// The first row is the header, and the members are all of the others, in order.
spec fn has_every_row(members: [Member], rows: [Cells]) -> Bool {
  rows.size == 1 + members.size and has_first_rows(members, rows)
}

spec fn has_first_rows(members: [Member], rows: [Cells]) -> Bool {
  members.size < rows.size
    and every at, member in members { is_own_row(member, rows[1 + at], rows[0]) }
}

spec fn is_own_row(member: Member, cells: Cells, headings: Cells) -> Bool {
  opaque
  name = cell_under("name", cells, headings)
  platoon = cell_under("platoon", cells, headings)
  group = cell_under("kelly_group", cells, headings)
  is_read_from(member, name, platoon, group)
}

spec fn cell_under(column: Str, cells: Cells, headings: Cells) -> [u8] {
  if column_at(column, headings) is some(at) and at < cells.size { cells[at] } else { [] }
}

spec fn column_at(column: Str, headings: Cells) -> Int? {
  headings.find_where(heading => column_name(text_of(heading)) == column)
}

spec fn is_read_from(member: Member, name: [u8], platoon: [u8], group: [u8]) -> Bool {
  member.name == one_spaced(text_of(name))
    and member.pattern.platoon.name == as_seen(text_of(platoon)).lower_ascii()
    and member.pattern.group == as_seen(text_of(group)).to_int()
}

fn read_members(text: Str, spacing: Spacing) -> List<Member> {
  spec file_rows = filled_rows(csv.without_bom(text, true))
  claim if succeeds { not result.is_empty() and has_no_repeats(result) }
  claim if succeeds {
    every member in result { member.pattern.spacing == spacing }
  }

  claim if succeeds { has_every_row(result, file_rows) }

  var rows = csv.reader(text, ',')
  header = read_header(edit rows)
  header_line = rows.line
  name_at = find_column(header, "name", header_line)
  platoon_at = find_column(header, "platoon", header_line)
  group_at = find_column(header, "kelly_group", header_line)
  prove file_rows.size > 0 and file_rows[0].size == header.size
  prove every at in 0..header.size { header[at] == column_name(text_of(file_rows[0][at])) }
  prove column_at("name", file_rows[0]) == name_at
  prove column_at("platoon", file_rows[0]) == platoon_at
  prove column_at("kelly_group", file_rows[0]) == group_at

  var members = List<Member>(), line_of_name = Map<Text, Size>()
  while next_filled_row(edit rows) {
    invariant every member in members { line_of_name.has(name_key(member.name)) }
    invariant has_no_repeats(members)
    invariant is_plain_csv(rows)
    invariant has_first_rows(members, file_rows)
      and filled_rows(rows.remaining()) == file_rows[1 + members.size..]

    line = rows.line
    cells = rows.row
    check_shape(cells, header.size, line)
    row = Row { name: cells[name_at], platoon: cells[platoon_at], kelly_group: cells[group_at] }
    member = row.member(spacing) catch problem { fail Invalid { line, problem } }

    spec own = file_rows[1 + members.size]
    prove is_own_row(member, own, file_rows[0])

    // Someone who's listed twice could work two platoons' shifts, far over the cap.
    key = name_key(member.name)
    if line_of_name.get(key) is some(first_line) {
      fail Invalid { line, problem: :repeated_name(first_line) }
    }

    line_of_name[key] = line
    members.push(member)
  }

  if members.is_empty() { fail Invalid { line: header_line, problem: :no_members } }
  members
}

// The reader splits its text as `filled_rows` does.
pub spec fn is_plain_csv(rows: csv.Reader) -> Bool {
  rows.separator_byte() == ',' and not rows.is_exact()
}

// Returns the columns' names. A `named_reader` would refuse a blank row that isn't as wide as this.
pub fn read_header(edit rows: csv.Reader) -> List<Text> {
  proved require is_plain_csv(rows)

  claim is_plain_csv(rows)
  spec ahead = filled_rows((old rows).remaining())
  claim if succeeds and not result.is_empty() {
    ahead.size > 0 and filled_rows(rows.remaining()) == ahead[1..]
  }

  claim if succeeds and not result.is_empty() {
    ahead.size > 0
      and ahead[0].size == result.size
      and every at in 0..result.size { result[at] == column_name(text_of(ahead[0][at])) }
  }

  headings = if next_filled_row(edit rows) { rows.row } else { List<Text>() }
  check_shape(headings, headings.size, rows.line)
  headings.map(column_name)
}

pub fn check_shape(cells: [Text], columns: Size, line: Size) {
  if may_be_joined(cells, columns) { fail Invalid { line, problem: :joined_rows } }
  if cells.size != columns { fail Invalid { line, problem: :not_csv(:wrong_cell_count) } }
}

// Skips blank rows, which a spreadsheet saves as `,,`. Returns false at the end of the file.
pub fn next_filled_row(edit rows: csv.Reader) -> Bool {
  proved require is_plain_csv(rows)

  claim is_plain_csv(rows)
  spec ahead = filled_rows((old rows).remaining())
  claim if succeeds { result == (ahead.size > 0) }
  claim if succeeds and result {
    csv.has_same_cells([rows.row], ahead[..1]) and filled_rows(rows.remaining()) == ahead[1..]
  }

  while rows.next() {
    invariant is_plain_csv(rows)
    invariant filled_rows(rows.remaining()) == ahead

    if not rows.row.all(cell => as_seen(cell).is_empty()) { return true }
  }

  false
}

// Two ditto marks are valid CSV for one cell that holds all the text between them. When that joins
// two rows into one of the right width, a whole row's commas end up inside its cells.
fn may_be_joined(cells: [Text], columns: Size) -> Bool {
  cells.any(cell => cell.has('\n')) and cells.sum(cell => cell.count(",")) >= columns - 1
}

// Returns a cell as it looks in a spreadsheet: its words, one space apart, with nothing invisible.
pub fn as_seen(cell: Str) -> Text {
  var visible = ""
  for c in cell.chars {
    if not unicode.is_default_ignorable(c) { visible.push_char(c) }
  }

  one_spaced(visible)
}

fn one_spaced(text: Str) -> Text { unicode.words(text).join(" ") }

fn column_name(heading: Str) -> Text { as_seen(heading).lower_ascii().replace(" ", "_") }

pub fn find_column(header: [Text], column: Str, line: Size) -> Size {
  if header.count(name => name == column) > 1 {
    fail Invalid { line, problem: :not_csv(:duplicate_column) }
  }

  header.find(column) else fail Invalid { line, problem: :missing_column(column) }
}

fn Row.member(self, spacing: Spacing) -> Member {
  claim if succeeds { is_read_from(result, @name, @platoon, @kelly_group) }
  claim if succeeds { result.pattern.spacing == spacing }

  Member { name: read_name(@name), pattern: read_pattern(@platoon, @kelly_group, spacing) }
}

pub fn read_name(cell: Str) -> Text {
  // A name keeps its invisible characters, since some scripts need them to join letters.
  name = one_spaced(cell)
  if name.is_blank() { fail Problem.blank_name }
  if name.char_list().any(c => c.is_unsafe_to_print()) { fail Problem.unprintable_name }
  if not as_seen(name).char_list().any(is_letter_or_digit) { fail Problem.letterless_name }
  name
}

pub fn read_pattern(platoon_cell: Str, group_cell: Str, spacing: Spacing) -> Pattern {
  platoon = Platoon.from_name(as_seen(platoon_cell).lower_ascii()) else fail Problem.bad_platoon
  number = as_seen(group_cell).to_int() else fail Problem.bad_group(spacing)
  if not 1 <= number <= spacing { fail Problem.bad_group(spacing) }
  Pattern { platoon, group: number, spacing }
}

// Two spellings of one name have the same key, however they're spaced or punctuated.
pub fn name_key(name: Str) -> Text {
  var letters = ""
  for c in as_seen(name).chars {
    if tells_names_apart(c) { letters.push_char(c) }
  }

  // Turkish pairs I with ı and İ with i, which Unicode's default rules don't.
  unicode.name_key(letters).replace("ı", "i").replace("i\u{307}", "i")
}

// Only letters, their accents and numbers do.
fn tells_names_apart(c: Char) -> Bool {
  is_letter_or_digit(c) or unicode.category(c).label[0] == 'M'
}

// An accent or other combining mark is neither.
fn is_letter_or_digit(c: Char) -> Bool {
  // Unicode counts these as letters, but people type them for an apostrophe, as in Kaʻaihue.
  if c is '\u{2b9}'..='\u{2bf}' { return false }
  unicode.category(c).label[0] is 'L' | 'N'
}
