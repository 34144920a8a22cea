// The tests of sheet.stet and names.stet read rosters too, and share these helpers.
pub const header = "name,platoon,kelly_group\n"

pub fn refusal(text: Str, spacing: Spacing = 9) -> Text {
  _ = parse(text, spacing) catch e { return e.message() }
  "accepted"
}

pub fn quoted(cell: Str) -> Text { "\"{cell.replace("\"", "\"\"")}\"" }

test "members keep the roster's order" {
  expect parse("{header}Zoë Ruiz,C,7\n\"Ng, Al\",A,1\n", 7) == [
    Member { name: "Zoë Ruiz", pattern: Pattern { platoon: :c, group: 7, spacing: 7 } },
    Member { name: "Ng, Al", pattern: Pattern { platoon: :a, group: 1, spacing: 7 } },
  ]
}

test "a roster needs its columns and a member" {
  expect refusal("") == "line 1: the header has no name column"
  expect refusal("name,platoon\nAnn,A\n") == "line 1: the header has no kelly_group column"
  expect refusal(header) == "line 1: the header has no members below it"
}

test "a bad row is refused with its line" {
  expect refusal("{header}Ann,A,1\n\n ,A,2\n") == "line 4: the name is blank"
  expect refusal("{header}Ann\u{1b}[2J,A,1\n") == "line 2: the name has a control character in it"
  expect refusal("{header}\u{200b},A,1\n") == "line 2: the name is blank"
  expect refusal("{header}Ann,D,1\n") == "line 2: the platoon must be A, B or C"
  expect refusal("{header}\"Ann,A,1\n") == "line 2: a quote isn't closed"
  expect refusal("{header}{each("Ann,A", "Ann,A,1,2")}\n")
    == "line 2: a row has a different number of cells than the header"
}

test "a kelly group has to fit the spacing" {
  group = each("", "x", "0", "-1", "8", "1.5", "99999999999999999999")
  expect refusal("{header}Ann,A,{group}\n", 7)
    == "line 2: the kelly group must be from 1 to 7, which is the spacing"
}

test "a damaged roster is refused, or still fits the spacing" (at: u8, insert: Text) {
  text = "{header}Ann,A,1\n\"Ng, Al\",B,5\n"
  cut = Int(at) % text.size
  members = parse("{text[..cut]}{insert}{text[cut..]}", 5) catch _ { return }
  expect members.all(member => member.pattern.spacing == 5 and not member.name.is_blank())
}
