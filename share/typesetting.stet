// Sees through the ways in which the same words may be typeset. The results are only for searching,
// and a text keeps the characters that were typed.
import unicode

// Spells out ligatures, and leaves out the characters that can't be seen.
pub fn legible(text: Str) -> Text {
  var letters = ""
  for character in text.chars { add_legible(edit letters, character) }
  letters
}

// This is legible, and has no typeset apostrophes or hyphens, and no line breaks.
pub fn plain(text: Str) -> Text {
  var one_line = ""
  for character in text.chars { add_plain(edit one_line, character) }
  one_line
}

// A term's words may be parted by a space or a hyphen.
pub fn spaced(text: Str) -> Text { plain(text).replace("-", " ") }

// How many of its characters make the first `size` bytes of its plain form.
pub fn chars_for(text: Str, size: Int) -> Int {
  var one_line = "", count = 0
  for character in text.chars {
    if one_line.size >= size { break }
    add_plain(edit one_line, character)
    count += 1
  }

  count
}

pub fn add_plain(edit text: Text, character: Char) {
  match character {
    '\u{2019}' => text.add("'")
    '\u{2010}' | '\u{2011}' | '\u{2013}' => text.add("-")
    '\n' => if not text.ends_with("-") { text.add(" ") }
    else => add_legible(edit text, character)
  }
}

fn add_legible(edit text: Text, character: Char) {
  if character is '\u{fb00}'..='\u{fb06}' {
    text.add(unicode.nfkc("{character}"))
  } else if not unicode.is_default_ignorable(character) {
    text.push_char(character)
  }
}
