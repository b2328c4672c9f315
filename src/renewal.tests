import ./changes { Mark }
import ./reliance { provisions_of }

// Clause 10 uses definition 2, which uses 1. Clause 11 uses 1, and clause 12 uses nothing.
const first: List<(Id, List<Id>)> = [(1, []), (2, [1]), (10, [2]), (11, [1]), (12, [])]

// An edition that's like the first, but for what `mentions` replaces and `without` leaves out.
pub fn revision(
  substantial: List<Id> = [],
  mentions: List<(Id, List<Id>)> = [],
  without: List<Id> = [],
) -> Revision {
  var marks = Map.of(mentions.map(it => it.0) + without, id => (id, Mark { weight: :minor }))
  for id in substantial { marks[id] = Mark { weight: :substantial } }
  kept = (first + mentions).filter(it => not without.has(it.0))
  Revision { edition: 0, provisions: provisions_of(kept), marks }
}

pub fn history_of(take since: List<Revision>) -> History {
  for index in 0..since.size { since[index].edition = index + 2 }
  History { accepted: provisions_of(first), since }
}

fn due(since: List<Revision>) -> List<Id> { history_of(since).clauses_due().keys().sorted() }

test "a new customer is asked about every clause" {
  history = History { accepted: Map(), since: [revision(), revision(without: [12])] }
  expect history.clauses_due().keys().sorted() == [10, 11]
}

test "a substantial change to a definition reaches the clauses that use it" {
  expect due([revision(substantial: [1])]) == [10, 11]
  expect due([revision(substantial: [2])]) == [10]
}

test "minor changes ask nothing, but a new clause always does" {
  expect due([revision(mentions: [(2, []), (11, [2])], without: [12])]).is_empty()
  expect due([revision(mentions: [(13, [])])]) == [13]
}

test "a customer who missed editions is asked about all of their changes" {
  expect due([revision(substantial: [2]), revision(), revision(substantial: [12])]) == [10, 12]
}

test "a clause that comes to use a changed definition is asked about" {
  expect due([revision(substantial: [2]), revision(mentions: [(12, [2])])]) == [10, 12]
}

test "a clause is still asked about after it stops using the changed definition" {
  expect due([revision(substantial: [2]), revision(mentions: [(10, [])])]) == [10]
}

test "a clause that had already stopped using the definition isn't asked about" {
  expect due([revision(mentions: [(10, [])]), revision(substantial: [2], mentions: [(10, [])])])
    .is_empty()
}

test "removing a definition reaches the clauses that used it" {
  expect due([revision(substantial: [1], mentions: [(2, []), (11, [])], without: [1])]) == [10, 11]
}

test "a removed clause is shown only to those who had accepted it" {
  expect due([revision(substantial: [12], without: [12])]) == [12]
  expect due([revision(substantial: [13], mentions: [(13, [])]), revision(substantial: [13])])
    .is_empty()
}
