import ./renewal { Revision, history_of, revision }

fn reasons(since: List<Revision>, clause: Id) -> List<Text> {
  for_clause(history_of(since), clause).map(it => {
    "{it.change.name} in {it.edition}: {it.trail.map(term => term.name).join(" > ")}"
  })
}

test "a reason leads from the clause's own term to the definition that changed" {
  since: List<Revision> = [revision(substantial: [1]), revision(substantial: [10])]
  expect reasons(since, 10) == ["reworded in 2: 2 > 1", "reworded in 3: "]
  expect reasons(since, 11) == ["reworded in 2: 1"]
  expect reasons(since, 12).is_empty()
}

test "a reason follows the latest text" {
  since: List<Revision> = [revision(substantial: [1]), revision(mentions: [(11, [2])])]
  expect reasons(since, 11) == ["reworded in 2: 2 > 1"]
}

test "a new clause's reasons are that it's new, and the changes to what it uses now" {
  since: List<Revision> = [
    revision(substantial: [1, 2]),
    revision(substantial: [13], mentions: [(13, [2])]),
    revision(substantial: [13], mentions: [(13, [1])]),
  ]

  expect reasons(since, 13) == ["added in 3: ", "reworded in 2: 1"]
}

test "a removed definition is found in the text that used it" {
  removal = revision(substantial: [1], mentions: [(2, []), (11, [])], without: [1])
  expect reasons([removal], 10) == ["removed in 2: 2 > 1"]
}

table Part | id: Int {
  inner    | 1
  outer    | 2
  first    | 10
  second   | 11
  third    | 12
  new      | 13
}

data Edits { substantial: List<Part>, mentions: List<(Part, Part)>, without: Part? }

fn history_after(editions: [Edits]) -> History {
  history_of(
    editions.map(
      edits => revision(
        substantial: edits.substantial.map(it => it.id),
        mentions: edits.mentions.map(it => (it.0.id, [it.1.id].filter(id => id < 10))),
        without: Part.all.filter(it => edits.without == it).map(it => it.id),
      )
    )
  )
}

test "a clause that was accepted has a reason just when it's due" (editions: List<Edits>) {
  history = history_after(editions)
  for clause in 10..=12 {
    expect history.clauses_due().has(clause) != for_clause(history, clause).is_empty()
  }
}

test "each substantial change that a clause relies on is among its reasons, even if it's new" (
  editions: List<Edits>,
) {
  history = history_after(editions)
  for edition in history.since {
    for source, mark in edition.marks {
      if mark.weight == :minor or history.latest().get(source)?.kind != :definition { continue }
      reached = reliance.reached(history.latest(), Set.of([source]))
      for clause in reached.keys().filter(id => id >= 10) {
        expect for_clause(history, clause)
          .any(it => it.edition == edition.edition and it.trail.last()?.id == source)
      }
    }
  }
}

fn is_chain(provisions: Provisions, ids: [Id]) -> Bool {
  for at in 1..ids.size {
    user = provisions.get(ids[at - 1]) else return false
    if not user.terms().has(ids[at]) { return false }
  }

  true
}

test "a reason's trail follows real mentions, to what its edition changed" (editions: List<Edits>) {
  var history = history_after(editions)

  // As in a published edition, nothing mentions a definition that isn't there.
  for edit edition in history.since {
    defined = edition.provisions.keys()
    for _, edit provision in edition.provisions {
      provision.body.retain(piece => piece is :term(id, _) and defined.has(id))
    }
  }

  for clause in 10..=12 {
    for given in for_clause(history, clause) {
      ids = [clause] + given.trail.map(it => it.id)
      expect given.trail.all(it => it.name == "{it.id}")
      expect history.since[given.edition - 2].marks.get(ids[ids.size - 1])?.weight == :substantial
      expect is_chain(history.accepted, ids)
        or history.since.any(it => is_chain(it.provisions, ids))
    }
  }
}
