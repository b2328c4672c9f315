import ../share/document { Piece, Provision }

// In these tests, clauses have ids from 10 up, and definitions have lower ones.
pub fn provisions_of(mentions: [(Id, List<Id>)]) -> Provisions {
  Map.of(
    mentions,
    ((id, terms)) => (
      id,
      Provision {
        kind: if id >= 10 { :clause } else { :definition },
        title: "{id}",
        body: terms.map(term => Piece.term(term, "{term}")),
      },
    ),
  )
}

fn reached_from(provisions: Provisions, source: Id) -> List<Id> {
  reached(provisions, Set.of([source])).keys().sorted()
}

test "a definition reaches what uses it, however indirectly, but not what it uses" {
  provisions = provisions_of([(10, [3]), (11, [1]), (12, []), (3, [2]), (2, [1]), (1, [])])
  expect reached_from(provisions, 1) == [1, 2, 3, 10, 11]
  expect reached_from(provisions, 2) == [2, 3, 10]
}

test "definitions may mention each other in a circle" {
  provisions = provisions_of([(1, [2]), (2, [1, 2]), (10, [2])])
  expect reached_from(provisions, 1) == [1, 2, 10]
}

test "a trail is the shortest way to a definition" {
  found = trails(provisions_of([(10, [1, 3]), (1, [2]), (2, [4]), (3, [4]), (4, [5]), (5, [])]), 10)
  expect found.get(3) is some([])
  expect found.get(5) is some([3, 4])
}

type FewIds = Int where 0 <= it <= 6

test "there's a trail to a definition from just what it reaches" (
  mentions: List<(FewIds, FewIds)>,
  id: FewIds,
  source: FewIds,
) {
  provisions = provisions_of(List.filled_by(7, from => {
    (Int(from), mentions.filter(it => it.0 == from).map(it => Int(it.1)))
  }))

  expect trails(provisions, id).has(source) == reached_from(provisions, source).has(id)
}
