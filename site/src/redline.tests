import ../../share/document { Provision }

pub type ClauseId = Int where 1 <= it <= 3

// Three clauses that all refer to one of them.
pub fn citing(cited: ClauseId, moved_last: [ClauseId]) -> Document {
  var document = Document { order: [1, 2, 3] }
  for id in 1..=3 {
    document.provisions[id] = Provision {
      kind: :clause,
      title: "Part {id}",
      body: [:words("See "), :reference(cited)],
    }
  }

  for id in moved_last {
    document.order = document.order.filter(it => it != id) + [id]
  }

  document
}

test "a redline differs whenever a reference leads elsewhere, however the clauses are numbered" (
  was: (ClauseId, List<ClauseId>),
  now: (ClauseId, List<ClauseId>),
) {
  (before, after) = (citing(was.0, was.1), citing(now.0, now.1))
  is_same = was.0 == now.0 and before.number_of(was.0) == after.number_of(now.0)
  expect (paragraphs(before, after, 1) == paragraphs(after, before, 1)) == is_same
}
