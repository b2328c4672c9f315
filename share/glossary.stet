// Finds the defined terms in a text. Lawyers don't mark them by hand, since one that they forgot
// would hide a clause from the customers who ought to see it.
import unicode
import ./document { Id, Piece, Provisions }

data Spelling { id: Id, text: Text, is_exact: Bool, is_capitalized: Bool }

// The longest spellings come first, so that "Customer Data" is found before "Customer".
pub type Glossary { spellings: List<Spelling> }

pub fn Glossary.of(provisions: Provisions) -> Glossary {
  var spellings = List<Spelling>()
  for id, provision in provisions {
    if provision.kind != :definition { continue }
    for text in spellings_of(provision.title) {
      is_exact = text == provision.title
      spellings.push(Spelling { id, text: spaced(text), is_exact, is_capitalized: false })

      // Disclaimers are often written all in capitals.
      spellings.push(Spelling {
        id,
        text: spaced(unicode.upper(text)),
        is_exact,
        is_capitalized: true,
      })
    }
  }

  spellings.sort_by(
    spelling => (-spelling.text.size, spelling.is_capitalized, not spelling.is_exact, spelling.id)
  )
  Glossary { spellings }
}

// A term's words may be parted by a line break or a hyphen. This moves no byte.
fn spaced(text: Str) -> Text { text.replace("\n", " ").replace("-", " ") }

// Returns the name and then its other number, plural or singular, with the likeliest guess first.
// A wrong guess, such as "Purchas", is harmless, since it isn't a word.
fn spellings_of(name: Str) -> List<Text> {
  var spellings: List<Text> = [name]
  is_plural = name.ends_with("s") and not ends_with_any(name, ["ss", "us", "is"])
  if not is_plural { spellings.push(plural_of(name)) }
  if name.strip_suffix("ies") is some(stem) { spellings.push("{stem}y") }
  if ends_with_any(name, ["sses", "xes", "ches", "shes"]) {
    spellings.push(name.first_bytes(name.size - 2))
  }

  if is_plural { spellings.push(name.first_bytes(name.size - 1)) }
  spellings.filter(spelling => not spelling.is_blank())
}

fn plural_of(name: Str) -> Text {
  if ends_with_any(name, ["s", "x", "ch", "sh"]) { return "{name}es" }
  if ends_with_any(name, ["ay", "ey", "oy", "uy"]) { return "{name}s" }
  if name.strip_suffix("y") is some(stem) { "{stem}ies" } else { "{name}s" }
}

fn ends_with_any(name: Str, endings: [Str]) -> Bool { endings.any(it => name.ends_with(it)) }

// How a mention of a term should read once the term has been renamed.
pub fn respelled(written: Str, old_name: Str, new_name: Str) -> Text {
  spellings = spellings_of(new_name)
  same_number = if is_spelled(written, old_name) {
    new_name
  } else {
    spellings.get(1) else new_name
  }

  spelling = spellings.first_where(it => is_spelled(written, it)) else same_number
  is_as_defined = spellings_of(old_name).any(it => spaced(it) == spaced(written))
  if is_as_defined { spelling } else { unicode.upper(spelling) }
}

fn is_spelled(written: Str, spelling: Str) -> Bool {
  unicode.equals_no_case(spaced(written), spaced(spelling))
}

// Returns the same words, with just this glossary's terms picked out.
pub fn Glossary.link(self, body: [Piece]) -> List<Piece> {
  var linked = List<Piece>(), run = ""
  for piece in body {
    match piece {
      :words(written) | :term(_, written) => run.add(written)
      :reference(id) => {
        linked.append(@link_text(run))
        linked.push(:reference(id))
        run.clear()
      }
    }
  }

  linked + @link_text(run)
}

fn Glossary.link_text(self, text: Str) -> List<Piece> {
  one_line = spaced(text)
  var pieces = List<Piece>(), done = 0, is_in_word = false
  for (at, character) in unicode.char_indices(text) {
    if at >= done and not is_in_word and @spelling_at_start(one_line[at..]) is some(found) {
      if at > done { pieces.push(:words(text[done..at])) }
      done = at + found.text.size
      pieces.push(:term(found.id, text[at..done]))
    }

    is_in_word = unicode.is_word_char(character)
  }

  if done < text.size { pieces.push(:words(text[done..])) }
  pieces
}

fn Glossary.spelling_at_start(self, text: Str) -> read Spelling? {
  from self

  @spellings.first_where(spelling => {
    rest = text.strip_prefix(spelling.text) else return false
    unicode.split_prefix_where(rest, unicode.is_word_char).0.is_empty()
  })
}
