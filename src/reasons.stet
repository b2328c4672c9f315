// Explains why a clause is due. renewal.stet has already decided that it is.
import ../share/document { Id, Provisions }
import ./changes { ChangeKind, change_of }
import ./reliance
import ./renewal { History }

pub data Term { id: Id, name: Text }

// One substantial change. `trail` leads from a term in the clause's own text to the definition that
// changed, and is empty if the change was to the clause itself.
pub data Reason { edition: Int, change: ChangeKind, trail: List<Term>, note: Text }

// Gives the oldest first.
pub fn for_clause(history: History, clause: Id) -> List<Reason> {
  if not history.accepted.has(clause) {
    at = history.since.find_where(it => it.provisions.has(clause)) else return []
    return [reason(history, at, clause, [])]
  }

  trails =
    List.filled_by(history.since.size + 1, count => named_trails(history.after(count), clause))
  var found = List<Reason>()
  for at, revision in history.since {
    for source in revision.marks.keys().filter(id => revision.is_substantial(id)) {
      // The latest trail is the one that the customer can follow in the text that they're shown.
      earliest = if revision.removes(source) { at } else { at + 1 }
      latest = trails[earliest..].last_where(it => it.has(source)) else continue
      found.push(reason(history, at, source, latest.get(source) else panic("it was just found")))
    }
  }

  found
}

fn reason(history: History, at: Int, source: Id, take trail: List<Term>) -> Reason {
  revision = history.since[at]
  Reason {
    edition: revision.edition,
    change: change_of(history.after(at), revision.provisions, source) else :reworded,
    trail,
    note: revision.marks.get(source)?.note else "",
  }
}

fn named_trails(provisions: Provisions, clause: Id) -> Map<Id, List<Term>> {
  var named = Map<Id, List<Term>>()
  for source, between in reliance.trails(provisions, clause) {
    ids = (between + [source]).filter(id => id != clause)
    named[source] = ids.filter_map(id => some(Term { id, name: (try provisions.get(id)).title }))
  }

  named
}
