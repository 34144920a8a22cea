import ./roster { header, parse, quoted, refusal }

// Returns every character in a Unicode category, such as P for punctuation.
pub fn characters(category: Str) -> List<Char> {
  ranges = unicode.category_ranges(category) else panic("that's a category")
  var all = List<Char>()
  for range in ranges.chunks(2) {
    for code in range[0]..=range[1] {
      all.push(Char.of(u32(code)) else panic("that's a character"))
    }
  }

  all
}

fn are_two_members(one: Str, other: Str) -> Bool {
  refusal("{header}{quoted(one)},A,1\n{quoted(other)},B,1\n") == "accepted"
}

fn is_a_name(cell: Str) -> Bool {
  _ = read_name(cell) catch _ { return false }
  true
}

test "a name is shown with its punctuation" {
  name = each("Sean O’Brien", "J. Smith-Lee*", "Kai Ka\u{2bb}aihue")
  expect parse("{header}{name},A,1\n", 9)[0].name == name
}

test "a name needs a letter or a digit that shows" {
  expect refusal("{header}{each("-", "?", "\u{ad}", "\u{2800}", "\u{3164}")},A,1\n")
    == "line 2: the name has no letter or digit in it"
}

// The roster and the changes both read their names by `read_name`.
test "nothing but a letter or a digit makes a name, alone or in company" {
  for c in characters(each("M", "P", "S", "Z", "Cc", "Cf")) {
    for company in ["", "\u{301}", "-", "\u{2bb}", "\u{3164}"] {
      expect not is_a_name("{company}{c}") and not is_a_name("{c}{company}")
    }
  }
}

test "any letter or digit that shows makes a name, with or without an accent" {
  for c in characters(each("L", "N")) {
    is_apostrophe = c is '\u{2b9}'..='\u{2bf}'
    if is_apostrophe or unicode.is_default_ignorable(c) { continue }
    expect is_a_name("{c}") and is_a_name("\u{301}{c}\u{301}")
  }
}

test "nobody is listed twice, however the name is typed" {
  again = each("José Lee", "JOSÉ LEE", " José\u{a0} Lee", "Jose\u{301} Lee", "José \u{200b} Lee")
  expect refusal("{header}José Lee,A,1\nBo,A,2\n{again},B,1\n")
    == "line 4: this name is already on line 2"
}

test "a name is the same with a space left out, or in Turkish capitals" {
  (first, again) = each(
    ("J. R. Lee", "J.R. Lee"),
    ("Ann Lee", "Ann\u{200b}Lee"),
    ("Can Yılmaz", "CAN YILMAZ"),
    ("Ali Demir", "ALİ DEMİR"),
  )

  expect refusal("{header}{first},A,1\n{again},B,1\n") == "line 3: this name is already on line 2"
}

test "a name is the same with a curly apostrophe or another kind of hyphen" {
  (first, again) = each(
    ("Sean O'Brien", "Sean O’Brien"),
    ("Kai Ka'aihue", "Kai Ka\u{2bb}aihue"),
    ("Ann Smith-Lee", "Ann Smith\u{2011}Lee"),
  )

  expect refusal("{header}{first},A,1\n{again},B,1\n") == "line 3: this name is already on line 2"
}

test "no punctuation, symbol, space or format character makes a second member" {
  for c in characters(each("P", "S", "Z", "Cf")) {
    expect not are_two_members("Sean O'Brien", "Sean O{c}Brien")
    expect not are_two_members("Ann Lee", "{c}Ann Lee{c}")
  }
}

test "an initial, a badge number or an accent tells namesakes apart" {
  namesake = each("Jose A. Lee", "Jose Lee 12", "José Lee", "Jose\u{301} Lee")
  expect refusal("{header}Jose Lee,A,1\n{namesake},B,1\n") == "accepted"
}

test "any letter or digit that shows tells namesakes apart" {
  for c in characters(each("LC", "N")) + "李김אبक々ー".char_list() {
    expect are_two_members("Ann Lee", "Ann Lee {c}")
  }
}

test "any mark that shows tells namesakes apart" {
  for c in characters("M").filter(mark => not unicode.is_default_ignorable(mark)) {
    expect are_two_members("Ann Lee", "Ann Lee{c}")
  }
}
