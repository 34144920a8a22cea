// Reads the roster, a CSV file with a row for each member.
import csv
import unicode
import ./rotation { Group, Pattern, Platoon, Spacing }
import ./schedule { Member }

pub type Problem =
  | not_csv(csv.ErrorKind)
  | missing_column(Text)
  | no_members
  | blank_name
  | unprintable_name
  | repeated_name(first_line: Size)
  | bad_platoon
  | bad_group(Spacing)

pub data Invalid { line: Size, problem: Problem }

data Row { name: Text, platoon: Text, kelly_group: Text }
Row is csv.Csv

pub fn Invalid.message(self) -> Text {
  reason = match @problem {
    :not_csv(kind) => "{kind.message()}"
    :missing_column(name) => "the header has no {name} column"
    :no_members => "the header has no members below it"
    :blank_name => "the name is blank"
    :unprintable_name => "the name has a control character in it"
    :repeated_name(first_line) => "this name is already on line {first_line}"
    :bad_platoon => "the platoon must be A, B or C"
    :bad_group(spacing) => "the kelly group must be from 1 to {spacing}, which is the spacing"
  }

  "line {@line}: {reason}"
}

pub fn parse(text: Str, spacing: Spacing) -> List<Member> {
  read_members(text, spacing) catch csv.ParseError(e) {
    fail Invalid { line: e.line, problem: :not_csv(e.kind) }
  }
}

fn read_members(text: Str, spacing: Spacing) -> List<Member> {
  var rows = csv.named_reader(text, ',')
  header_line = rows.line
  rows.rename_columns(name => name.trim().lower_ascii().replace(" ", "_"))
  for column in csv.column_names<Row>() {
    if not rows.names.has(column) {
      fail Invalid { line: header_line, problem: :missing_column(column) }
    }
  }

  var members = List<Member>(), line_of_name = Map<Text, Size>()
  while rows.next() {
    if rows.row.all(cell => cell.is_blank()) { continue }  // A spreadsheet saves a gap as `,,`.
    line = rows.line
    row = rows.decode<Row>() catch _ { panic("the columns are there, and any cell is text") }
    member = row.member(spacing) catch problem { fail Invalid { line, problem } }

    // Someone who's listed twice could work two platoons' shifts, far over the cap.
    first_line = line_of_name.get_or_insert(name_key(member.name), line)
    if first_line != line { fail Invalid { line, problem: :repeated_name(first_line) } }
    members.push(member)
  }

  if members.is_empty() { fail Invalid { line: header_line, problem: :no_members } }
  members
}

fn Row.member(self, spacing: Spacing) -> Member {
  name = unicode.words(@name).join(" ")
  if name_key(name).is_empty() { fail Problem.blank_name }
  if name.char_list().any(c => c.is_unsafe_to_print()) { fail Problem.unprintable_name }

  platoon = Platoon.from_name(unicode.trim(@platoon).lower_ascii()) else fail Problem.bad_platoon
  number = unicode.trim(@kelly_group).to_int() else fail Problem.bad_group(spacing)
  if not 1 <= number <= spacing { fail Problem.bad_group(spacing) }
  Member { name, pattern: Pattern { platoon, group: number, spacing } }
}

// Two names that look the same on the calendar have the same key, even if one was pasted with an
// invisible character in it.
fn name_key(name: Str) -> Text {
  var visible = ""
  for c in name.chars {
    if not unicode.is_default_ignorable(c) { visible.push_char(c) }
  }

  unicode.name_key(unicode.words(visible).join(" "))
}
