// The text that a lawyer types, in which [[Heading]] refers to the clause with that heading.
import unicode
import ./document { Document, Id, Piece }

pub type Mistake = unknown_clause(Text) | unclosed_reference

pub fn Mistake.message(self) -> Text {
  match self {
    :unknown_clause(heading) => "No clause has the heading “{heading}”."
    :unclosed_reference => "A reference that begins with [[ has to end with ]]."
  }
}

pub fn write(document: Document, id: Id) -> Text {
  document.provision(id).text(other => reference_to(document, other))
}

pub fn reference_to(document: Document, id: Id) -> Text { "[[{document.provision(id).title}]]" }

// Given the text from somewhere inside a reference, this is what follows that reference. One that's
// still being typed has no end yet, and a heading has no bracket or line break to mistake for one.
pub fn after_reference(rest: Str) -> Str {
  (heading, some(after)) = rest.cut_text("]]") else return rest
  if heading.has('[') or heading.has(']') or heading.has('\n') { rest } else { after }
}

// This finds the references, and leaves the terms for a Glossary.
pub fn parse(document: Document, typed: Str) -> List<Piece> fails Mistake {
  text = tidy(typed)
  var pieces = List<Piece>()
  for index, part in text.split_text("[[") {
    if index == 0 {
      pieces.push(:words(part))
      continue
    }

    (heading, some(words)) = part.cut_text("]]") else fail Mistake.unclosed_reference
    id = document.find(:clause, tidy_line(heading)) else fail Mistake.unknown_clause(heading)
    pieces.push(:reference(id))
    pieces.push(:words(words))
  }

  pieces
}

fn tidy(text: Str) -> Text { text.lines().map(line => tidy_line(line)).join("\n").trim() }

// Pasted text brings double spaces, hard spaces, soft hyphens and loose accents, any of which would
// keep a term from being recognized.
pub fn tidy_line(text: Str) -> Text {
  visible = text.replace("\u{ad}", "").replace("\u{200b}", "").replace("\u{feff}", "")
  unicode.nfc(unicode.words(visible).join(" "))
}

const quotes: List<(Text, Text)> = [("\"", "\""), ("“", "”"), ("'", "'"), ("‘", "’")]

// A term's name, without the quotes that were typed round it.
pub fn unquoted(typed: Str) -> Str {
  var name = typed
  while inside_quotes(name) is some(inner) { name = inner.trim() }

  // A double quote at one end is a stray, unless its partner is inside the name.
  bare = unicode.trim_where(name, it => it is '"' | '“' | '”' | ' ')
  if ["\"", "“", "”"].any(quote => bare.contains(quote)) { name } else { bare }
}

fn inside_quotes(text: Str) -> Str? {
  (opening, closing) = try quotes.first_where(it => text.starts_with(it.0))
  text.trim_prefix(opening).strip_suffix(closing)
}

// Finds numbers that were typed by hand, as in "clause 4", and so won't follow a renumbering.
pub fn typed_numbers(typed: Str) -> List<Text> {
  words = unicode.split_where(typed, character => not unicode.is_word_char(character))
  var found = List<Text>()
  for index in 1..words.size {
    (label, number) = (words[index - 1], words[index])
    if label.lower_ascii() is "clause" | "clauses" and number.to_int() is not none {
      found.push("{label} {number}")
    }
  }

  found
}
