import ../../share/document { Piece, Provision }
import ./redline { ClauseId, citing }

table Word | text: Str {
  pay      | "pay"
  we       | "we "
  space    | " "
  line     | "\n"
  stop     | ". "
  fee      | "Fee"
  term     | "Fee"
}

fn document_of(words: [Word]) -> Document {
  body =
    words.map(word => if word == :term { Piece.term(2, word.text) } else { Piece.words(word.text) })
  Document { provisions: Map.of([1], id => (id, Provision { kind: :clause, title: "A", body })) }
}

test "each side has exactly its own edition's words and terms" (was: List<Word>, now: List<Word>) {
  (before, after) = (document_of(was), document_of(now))
  for (side, words) in [(Side.accepted, was), (Side.current, now)] {
    shown = runs(Version { document: before, id: 1 }, Version { document: after, id: 1 }, side)
    expect shown.map(run => run.text).join("") == words.map(word => word.text).join("")
    expect words.has(:term) or shown.all(run => run.terms.is_empty())
  }
}

test "something is picked out whenever a reference leads elsewhere, and nothing is added otherwise" (
  was: (ClauseId, List<ClauseId>),
  now: (ClauseId, List<ClauseId>),
) {
  (before, after) = (citing(was.0, was.1), citing(now.0, now.1))
  shown = runs(Version { document: before, id: 1 }, Version { document: after, id: 1 }, :current)
  if was.0 == now.0 {
    expect shown.map(run => run.text).join("") == after.text_of(1)
  } else {
    expect shown.any(run => run.is_changed)
  }
}
