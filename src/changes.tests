import ../share/document { Piece, Provision }

fn one_clause(title: Str, body: List<Piece>) -> Provisions {
  Map.of([1], id => (id, Provision { kind: :clause, title, body }))
}

test "a change of heading, of words or of the clause referred to is a rewording" {
  before = one_clause("Paying", [:words("See "), :reference(2)])
  after = each(
    one_clause("Payment", [:words("See "), :reference(2)]),
    one_clause("Paying", [:words("Ignore "), :reference(2)]),
    one_clause("Paying", [:words("See "), :reference(3)]),
  )
  expect change_of(before, after, 1) == :reworded
  expect change_of(Map(), after, 1) == :added and change_of(before, Map(), 1) == :removed
}

test "a clause hasn't changed when one of its words becomes a defined term" {
  before = one_clause("Paying", [:words("Pay the Fee")])
  after = one_clause("Paying", [:words("Pay the "), :term(2, "Fee")])
  expect changed_ids(before, after).is_empty()
}

test "words that only look like a reference aren't taken for one" {
  before = one_clause("Paying", [:words("See "), :reference(2)])
  expect change_of(before, one_clause("Paying", [:words("See [[2]]")]), 1) == :reworded
}

test "a definition that became a clause would be a change" {
  before = Map.of([1], id => (id, Provision { kind: :definition, title: "Fee", body: [] }))
  expect change_of(before, one_clause("Fee", []), 1) == :reworded
}
