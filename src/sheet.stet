// Reads a CSV table as a spreadsheet shows it: a header, and then the rows that aren't blank. The
// roster and the changes are both read this way.
import csv
import unicode

// Why a file is refused, and at which of its lines.
pub data Invalid { line: Size, reason: Text }

pub fn Invalid.at<P: Shown>(line: Size, problem: P) -> Invalid {
  Invalid { line, reason: "{problem}" }
}

pub fn Invalid.message(self) -> Text { "line {@line}: {@reason}" }

// A row's cells, in the order in which the reader was given their columns.
pub data Row<n> { line: Size, cells: [Str; n] }

// Gives one row at a time, so that a file's first problem is the one that's reported.
pub type Reader<n> {
  rows: csv.Reader,
  width: Size,
  pub readonly header_line: Size,
  pub readonly positions: [Size; n],
}
  claim is_plain_csv(@rows)
  claim every position in @positions { position < @width }

// The reader splits its text as `filled_rows` does.
spec fn is_plain_csv(rows: csv.Reader) -> Bool {
  rows.separator_byte() == ',' and not rows.is_exact()
}

// The rows that are still to be read.
pub spec fn Reader.remaining(self) -> List<Cells> { filled_rows(@rows.remaining()) }

// The CSV library's claims give a row's cells as bytes.
pub type Cells = List<List<u8>>

// Every cell of a real roster is text, but a proof's bytes could be anything.
pub spec fn text_of(cell: [u8]) -> Str {
  claim result.size <= Size.max_items()

  if cell.size <= Size.max_items() { cell.utf8() else "" } else { "" }
}

// A row is left out only if all of its cells are blank. This says so apart from `next_filled_row`,
// so that a slip there can't change the rule too.
pub spec fn filled_rows(text: [u8]) -> List<Cells> {
  csv.table_of(text, ',').filter(cells => not is_blank_row(cells))
}

spec fn is_blank_row(cells: Cells) -> Bool {
  every cell in cells { as_seen(text_of(cell)).is_empty() }
}

pub spec fn cell_under(column: Str, cells: Cells, headings: Cells) -> [u8] {
  if column_at(column, headings) is some(at) and at < cells.size { cells[at] } else { [] }
}

pub spec fn column_at(column: Str, headings: Cells) -> Int? {
  headings.find_where(heading => column_name(text_of(heading)) == column)
}

// Reads the header, which needs each of these columns once. Any others are ignored.
pub fn open<n>(text: Str, columns: [Str; n]) -> Reader<n> {
  proved require n > 0

  spec file_rows = filled_rows(csv.without_bom(text, true))
  claim if succeeds { file_rows.size > 0 and result.remaining() == file_rows[1..] }
  claim if succeeds {
    every at in 0..n { column_at(columns[at], file_rows[0]) == result.positions[at] }
  }

  var rows = csv.reader(text, ',')
  header = read_header(edit rows)
  var positions: [Size; n] = [0; n]
  for at, column in columns {
    invariant every done in 0..at { header.find(columns[done]) == positions[done] }

    positions[at] = find_column(header, column, rows.line)
  }

  prove file_rows.size > 0 and file_rows[0].size == header.size
  prove every at in 0..header.size { header[at] == column_name(text_of(file_rows[0][at])) }
  Reader { header_line: rows.line, rows, width: header.size, positions }
}

// Moves to the next row. Returns false at the end of the file.
pub fn Reader.next(edit self) -> Bool {
  spec ahead = (old self).remaining()
  claim @positions == old @positions
  claim if succeeds { result == (ahead.size > 0) }
  claim if succeeds and result { @is_at(ahead[0]) and @remaining() == ahead[1..] }

  if not next_filled_row(edit @rows) { return false }
  check_shape(@rows.row, @width, @rows.line)
  true
}

pub spec fn Reader.is_at(self, cells: Cells) -> Bool {
  @rows.row.size == @width and csv.has_same_cells([@rows.row], [cells])
}

// Returns the row that `next` moved to.
pub fn Reader.row(self) -> Row<n> {
  claim every cells: Cells {
    if @is_at(cells) {
      every at in 0..n {
        @positions[at] < cells.size and result.cells[at].bytes == cells[@positions[at]]
      }
    }
  }

  var wanted: [Str; n] = [""; n]
  for at, position in @positions { wanted[at] = @rows.row[position] }
  Row { line: @rows.line, cells: wanted }
}

// Returns the columns' names. A `named_reader` would refuse a blank row that isn't as wide as this.
fn read_header(edit rows: csv.Reader) -> List<Text> {
  proved require is_plain_csv(rows)

  claim is_plain_csv(rows)
  spec ahead = filled_rows((old rows).remaining())
  claim if succeeds and not result.is_empty() {
    ahead.size > 0 and filled_rows(rows.remaining()) == ahead[1..]
  }

  claim if succeeds and not result.is_empty() {
    ahead.size > 0
      and ahead[0].size == result.size
      and every at in 0..result.size { result[at] == column_name(text_of(ahead[0][at])) }
  }

  headings = if next_filled_row(edit rows) { rows.row } else { List<Text>() }
  check_shape(headings, headings.size, rows.line)
  headings.map(column_name)
}

fn check_shape(cells: [Text], columns: Size, line: Size) {
  if may_be_joined(cells, columns) {
    fail Invalid { line, reason: "a stray quote or a ditto mark may have joined rows" }
  }

  if cells.size != columns { fail not_csv(line, :wrong_cell_count) }
}

// Skips blank rows, which a spreadsheet saves as `,,`. Returns false at the end of the file.
fn next_filled_row(edit rows: csv.Reader) -> Bool {
  proved require is_plain_csv(rows)

  claim is_plain_csv(rows)
  spec ahead = filled_rows((old rows).remaining())
  claim if succeeds { result == (ahead.size > 0) }
  claim if succeeds and result {
    csv.has_same_cells([rows.row], ahead[..1]) and filled_rows(rows.remaining()) == ahead[1..]
  }

  while next_row(edit rows) {
    invariant is_plain_csv(rows)
    invariant filled_rows(rows.remaining()) == ahead

    if not is_blank(rows.row) { return true }
  }

  false
}

fn is_blank(row: [Text]) -> Bool {
  claim every cells: Cells {
    if csv.has_same_cells([row], [cells]) { result == is_blank_row(cells) }
  }

  row.all(cell => as_seen(cell).is_empty())
}

fn next_row(edit rows: csv.Reader) -> Bool {
  proved require is_plain_csv(rows)

  claim is_plain_csv(rows)
  spec ahead = csv.table_of((old rows).remaining(), ',')
  claim if succeeds { result == (ahead.size > 0) }
  claim if succeeds and result {
    csv.has_same_cells([rows.row], ahead[..1])
      and ahead == [ahead[0]] + csv.table_of(rows.remaining(), ',')
  }

  rows.next() catch e { fail not_csv(e.line, e.kind) }
}

fn not_csv(line: Size, kind: csv.ErrorKind) -> Invalid { Invalid.at(line, kind.message()) }

// Two ditto marks are valid CSV for one cell that holds all the text between them. When that joins
// two rows into one of the right width, a whole row's commas end up inside its cells.
fn may_be_joined(cells: [Text], columns: Size) -> Bool {
  cells.any(cell => cell.has('\n')) and cells.sum(cell => cell.count(",")) >= columns - 1
}

// Returns a cell as it looks in a spreadsheet: its words, one space apart, with nothing invisible.
pub fn as_seen(cell: Str) -> Text {
  var visible = ""
  for c in cell.chars {
    if not unicode.is_default_ignorable(c) { visible.push_char(c) }
  }

  one_spaced(visible)
}

pub fn one_spaced(text: Str) -> Text { unicode.words(text).join(" ") }

fn column_name(heading: Str) -> Text { as_seen(heading).lower_ascii().replace(" ", "_") }

fn find_column(header: [Text], column: Str, line: Size) -> Size {
  if header.count(name => name == column) > 1 { fail not_csv(line, :duplicate_column) }

  header.find(column) else fail Invalid { line, reason: "the header has no {column} column" }
}
