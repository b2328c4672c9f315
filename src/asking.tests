import ./renewal { Revision, history_of, revision }

// Whether the last edition asks a customer on the first, then one on the second, and so on.
fn asked(since: List<Revision>) -> List<Bool> { effects(history_of(since)).map(it => it.is_asked) }

test "an edition asks if it makes a clause due" {
  expect asked([revision(substantial: [1])]) == [true]
  expect asked([revision(substantial: [12], without: [12])]) == [true]
  expect asked([revision(mentions: [(13, [])])]) == [true]
  expect asked([revision(mentions: [(11, [2])], without: [12])]) == [false]
}

test "an edition asks again if a substantial change touches or reaches a clause that's due" {
  expect asked([revision(substantial: [1]), revision(substantial: [each(1, 2, 10)])])
    == [true, true]
  expect asked([revision(substantial: [1]), revision(mentions: [(10, [2])])]) == [false, false]

  removal = revision(substantial: [2], mentions: [(10, [])], without: [2])
  expect asked([revision(substantial: [10]), removal]) == [true, true]
}

test "a substantial change that reaches no clause asks nobody, whatever they have due" {
  expect asked([revision(substantial: [10]), revision(substantial: [3], mentions: [(3, [])])])
    == [false, false]
}

test "a minor change asks just those for whom it brings a clause under a changed definition" {
  expect asked([revision(substantial: [2]), revision(mentions: [(12, [2])])]) == [true, false]
}

test "removing a clause asks just those who had accepted it" {
  added = revision(substantial: [10, 13], mentions: [(13, [])])
  found = effects(history_of([added, revision(substantial: [13])]))
  expect found.map(it => (it.due.keys(), it.is_asked)) == [([10], false), ([13], true)]
}
