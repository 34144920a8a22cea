// What counts as a name, and which spellings are the same one. Members are known by name alone.
import unicode
import ./sheet { as_seen, one_spaced }

pub table BadName | message: Str {
  blank           | "the name is blank"
  unprintable     | "the name has a control character in it"
  letterless      | "the name has no letter or digit in it"
}

pub BadName is Shown {
  fn text(self) -> Text { @message }
}

pub fn read_name(cell: Str) -> Text {
  // A name keeps its invisible characters, since some scripts need them to join letters.
  name = one_spaced(cell)
  if name.is_blank() { fail BadName.blank }
  if name.char_list().any(c => c.is_unsafe_to_print()) { fail BadName.unprintable }
  if not as_seen(name).char_list().any(is_letter_or_digit) { fail BadName.letterless }

  name
}

// Two spellings of one name have the same key, however they're spaced or punctuated.
pub fn name_key(name: Str) -> Text {
  var letters = ""
  for c in name.chars {
    if tells_names_apart(c) and not unicode.is_default_ignorable(c) { letters.push_char(c) }
  }

  // Turkish pairs I with ı and İ with i, which Unicode's default rules don't.
  unicode.name_key(letters).replace("ı", "i").replace("i\u{307}", "i")
}

// Only letters, their accents and numbers do.
fn tells_names_apart(c: Char) -> Bool {
  is_letter_or_digit(c) or unicode.category(c).label[0] == 'M'
}

// An accent or other combining mark is neither.
fn is_letter_or_digit(c: Char) -> Bool {
  // Unicode counts these as letters, but people type them for an apostrophe, as in Kaʻaihue.
  if c is '\u{2b9}'..='\u{2bf}' { return false }
  unicode.category(c).label[0] is 'L' | 'N'
}
