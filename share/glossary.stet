// Finds the defined terms in a text. Lawyers don't mark them by hand, since one that they forgot
// would hide a clause from the customers who ought to see it.
import unicode
import ./document { Id, Mention, Piece, Provisions, spelled, wording }
import ./plurals { Number }
import ./typesetting { add_plain, legible, plain, spaced }

type Capitals = as_defined | throughout | first

// One way to write a name. `number` is none if that's as it was defined.
data Form { text: Text, number: Number?, capitals: Capitals }

// Words to look for, with each term's form that reads that way.
data Spelling { spaced: Text, meanings: List<(Id, Form)> }

// The spellings are listed under their first word. The longest come first, so that "Customer Data"
// is found before "Customer".
pub type Glossary { spellings: Map<Text, List<Spelling>> }

pub fn Glossary.of(provisions: Provisions) -> Glossary {
  var meanings = Map<Text, List<(Id, Form)>>()
  for id, provision in provisions {
    if provision.kind != :definition or spaced(provision.title).is_blank() { continue }
    for form in forms_of(provision.title) {
      meanings.get_or_insert(spaced(form.text), []).push((id, form))
    }
  }

  all = meanings.map((text, forms) => Spelling { spaced: text, meanings: forms })
  var spellings = Map<Text, List<Spelling>>()
  for spelling in all.sorted_by(it => -it.spaced.size) {
    spellings.get_or_insert(first_word(spelling.spaced), []).push(spelling)
  }

  Glossary { spellings }
}

// Gives the name itself first, and no text twice.
fn forms_of(name: Str) -> List<Form> {
  var numbered: List<(Text, Number?)> = [(name, none)]
  for number in Number.all {
    numbered.extend(plurals.forms(legible(name), number).map(it => (it, some(number))))
  }

  var forms = List<Form>()
  for capitals in Capitals.all {
    for (words, number) in numbered {
      text = capitals.write(words)
      if not forms.any(it => it.text == text) { forms.push(Form { text, number, capitals }) }
    }
  }

  forms
}

// Disclaimers are often written all in capitals, and a sentence begins with one.
fn Capitals.write(self, text: Str) -> Text {
  match self {
    :as_defined => text
    :throughout => unicode.upper(text)
    :first => {
      letters = legible(text)
      unicode.upper(letters.first_chars(1)) + letters.trim_prefix(letters.first_chars(1))
    }
  }
}

pub fn first_word(text: Str) -> Str { unicode.split_prefix_where(text, unicode.is_word_char).0 }

// How a mention of a term should read once the term has been renamed.
pub fn respelled(written: Str, old_name: Str, new_name: Str) -> Text {
  mention = spaced(written)
  was = copy (forms_of(old_name).first_where(it => spaced(it.text) == mention) else return written)
  same_number = if was.number is some(number) {
    plurals.likeliest(legible(new_name), number)
  } else {
    new_name
  }

  alike =
    copy forms_of(new_name).first_where(it => unicode.equals_no_case(spaced(it.text), mention))
  was.capitals.write(alike?.text else same_number)
}

// Returns the same words, with just this glossary's terms picked out.
pub fn Glossary.link(self, body: [Piece]) -> List<Piece> {
  claim wording(result) == wording(body)

  var linked = List<Piece>(), run = ""
  for at, piece in body {
    invariant wording(linked) + spelled(run) == wording(body[..at])

    match piece {
      :words(written) | :term(_, written) | :overlap(_, written) => run.add(written)
      :reference(id) => {
        linked.append(@link_text(run))
        linked.push(:reference(id))
        run.clear()
      }
    }
  }

  linked + @link_text(run)
}

// Every name counts, unless it lies wholly inside a longer one. So each word is searched from, even
// if it's part of a name already.
fn Glossary.link_text(self, text: Str) -> List<Piece> {
  claim wording(result) == spelled(text)

  one_line = spaced(text)
  var typed = text, passed = ""  // What's left of the text, and the plain form of what came before.
  var pieces = List<Piece>(), is_in_word = false
  var words = "", mentions = List<Mention>()  // These make the next piece.
  spec var done: [u8] = []
  for character in text.chars {
    invariant done + _rest.bytes == text.bytes
    invariant wording(pieces) + spelled(words) == spelled(done)

    start = passed.size
    searched = one_line.last_bytes(one_line.size - start)
    add_plain(edit passed, character)
    is_read = passed.size > start
    if is_read and not is_in_word and @mention_at_start(typed, searched) is some((id, size)) {
      if mentions.is_empty() { end_piece(edit pieces, edit words, edit mentions) }
      found = Mention { id, start: words.size, end: words.size + size }
      if found.end > (mentions.last()?.end else 0) { mentions.push(found) }
    }

    prove wording(pieces) + spelled(words) == spelled(done)
    words.push_char(character)
    spec done += "{character}".bytes
    prove wording(pieces) + spelled(words) == spelled(done)
    if mentions.last()?.end == words.size { end_piece(edit pieces, edit words, edit mentions) }
    if is_read { is_in_word = unicode.is_word_char(character) }
    _ = typed.next_char()
  }

  end_piece(edit pieces, edit words, edit mentions)
  pieces
}

fn end_piece(edit pieces: List<Piece>, edit words: Text, edit mentions: List<Mention>) {
  claim words.is_empty() and wording(pieces) == wording(old pieces) + spelled(old words)

  if words.is_empty() { return }
  written = replace(edit words, "")
  pieces.push(match mentions {
    [] => Piece.words(written)
    [only] => Piece.term(only.id, written)
    else => Piece.overlap(mentions, written)
  })

  mentions.clear()
}

// Returns the term with the longest name that begins the text, and how many bytes that takes.
fn Glossary.mention_at_start(self, typed: Str, searched: Str) -> (Id, Size)? {
  spelling = try (try @spellings.get(first_word(searched))).first_where(it => {
    first_word(searched.strip_prefix(it.spaced) else return false).is_empty()
  })

  written = typed.first_chars(typesetting.chars_for(typed, spelling.spaced.size))
  if spelling.meanings is [(only, _)] { return (only, written.size) }

  // A term's own name wins over another's variant, and then the form that's typed most like this.
  closest = try spelling.meanings.min_by(
    ((id, form)) => (
      (form.capitals == :first, form.number is not none, form.capitals == :throughout),
      (plain(form.text) != plain(written), form.text != written),
      id,
    )
  )

  (closest.0, written.size)
}
