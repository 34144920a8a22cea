// Reads the roster, a CSV file with a row for each member.
import csv
import ./names { name_key, read_name }
import ./rotation { Pattern, Platoon, Spacing }
import ./sheet { Cells, Invalid, as_seen, cell_under, one_spaced, text_of }

// A row of the roster.
pub data Member { name: Text, pattern: Pattern }

pub type Problem = no_members | repeated_name(first_line: Size) | bad_platoon | bad_group(Spacing)

pub Problem is Shown {
  fn text(self) -> Text {
    match self {
      :no_members => "the header has no members below it"
      :repeated_name(first_line) => "this name is already on line {first_line}"
      :bad_platoon => "the platoon must be A, B or C"
      :bad_group(spacing) => "the kelly group must be from 1 to {spacing}, which is the spacing"
    }
  }
}

pub fn parse(text: Str, spacing: Spacing) -> List<Member> {
  spec file_rows = sheet.filled_rows(csv.without_bom(text, true))
  claim if succeeds { not result.is_empty() and has_no_repeats(result) }
  claim if succeeds { has_every_row(result, file_rows) }
  claim if succeeds {
    every member in result { member.pattern.spacing == spacing }
  }

  var rows = sheet.open(text, ["name", "platoon", "kelly_group"])
  spec positions = rows.positions
  var members = List<Member>(), line_of_name = Map<Text, Size>()
  while rows.next() {
    invariant every member in members { line_of_name.has(name_key(member.name)) }
    invariant has_no_repeats(members) and rows.positions == positions
    invariant has_first_rows(members, file_rows)
      and rows.remaining() == file_rows[1 + members.size..]

    sheet.Row { line, cells } = rows.row()
    member = read_member(cells, spacing) catch problem { fail Invalid.at(line, problem) }
    prove is_own_row(member, file_rows[1 + members.size], file_rows[0])

    // Someone who's listed twice could work two platoons' shifts, far over the cap.
    key = name_key(member.name)
    if line_of_name.get(key) is some(first_line) {
      fail Invalid.at(line, Problem.repeated_name(first_line))
    }

    line_of_name[key] = line
    members.push(member)
  }

  if members.is_empty() { fail Invalid.at(rows.header_line, Problem.no_members) }
  members
}

pub spec fn has_no_repeats(members: [Member]) -> Bool {
  every later in 0..members.size, earlier in 0..later {
    name_key(members[earlier].name) != name_key(members[later].name)
  }
}

// The first row is the header, and the members are all of the others, in order.
spec fn has_every_row(members: [Member], rows: [Cells]) -> Bool {
  rows.size == 1 + members.size and has_first_rows(members, rows)
}

spec fn has_first_rows(members: [Member], rows: [Cells]) -> Bool {
  members.size < rows.size
    and every at, member in members { is_own_row(member, rows[1 + at], rows[0]) }
}

spec fn is_own_row(member: Member, cells: Cells, headings: Cells) -> Bool {
  opaque
  name = cell_under("name", cells, headings)
  platoon = cell_under("platoon", cells, headings)
  group = cell_under("kelly_group", cells, headings)
  is_read_from(member, name, platoon, group)
}

spec fn is_read_from(member: Member, name: [u8], platoon: [u8], group: [u8]) -> Bool {
  member.name == one_spaced(text_of(name))
    and member.pattern.platoon.name == as_seen(text_of(platoon)).lower_ascii()
    and member.pattern.group == as_seen(text_of(group)).to_int()
}

fn read_member(cells: [Str; 3], spacing: Spacing) -> Member {
  claim if succeeds { is_read_from(result, cells[0], cells[1], cells[2]) }
  claim if succeeds { result.pattern.spacing == spacing }

  [name, platoon, group] = cells
  Member { name: read_name(name), pattern: read_pattern(platoon, group, spacing) }
}

// The changes name a platoon and a kelly group in the same way.
pub fn read_pattern(platoon_cell: Str, group_cell: Str, spacing: Spacing) -> Pattern {
  platoon = Platoon.from_name(as_seen(platoon_cell).lower_ascii()) else fail Problem.bad_platoon
  number = as_seen(group_cell).to_int() else fail Problem.bad_group(spacing)
  if not 1 <= number <= spacing { fail Problem.bad_group(spacing) }
  Pattern { platoon, group: number, spacing }
}
