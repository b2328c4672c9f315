import ./renewal { history_of, revision }

// These are the ids that `revision` knows, and one new definition and clause.
const ids: List<Id> = [1, 2, 3, 10, 11, 12, 13]

type Index = Int where 0 <= it <= 6
type TermId = Int where 1 <= it <= 3
type Few = List<Index> where it.size <= 2
data Drawn { substantial: Few, mentions: List<(Index, List<TermId>)>, without: Few }

test "one pass finds what each customer's own history makes due" (editions: List<Drawn>) {
  history = history_of(
    editions.map(
      drawn => revision(
        substantial: drawn.substantial.map(it => ids[it]),
        mentions: drawn.mentions.map(it => (ids[it.0], it.1.map(term => Id(term)))),
        without: drawn.without.map(it => ids[it]),
      )
    )
  )

  found = clauses_due(history)
  expect found.size == editions.size + 1
  for count, due in found {
    own = History { accepted: history.after(count), since: history.since[count..] }
    expect due == own.clauses_due()
  }
}
