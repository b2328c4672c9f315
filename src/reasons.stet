// Explains why a clause is due. renewal.stet has already decided that it is.
import ../share/document { Id, Provisions }
import ./changes { ChangeKind, change_of }
import ./reliance
import ./renewal { History }

pub data Term { id: Id, name: Text }

// One substantial change. `trail` leads from a term in the clause's own text to the definition that
// changed, and is empty if the change was to the clause itself.
pub data Reason { edition: Int, change: ChangeKind, trail: List<Term>, note: Text }

// Gives the oldest first, except that a new clause begins with its being new.
pub fn for_clause(history: History, clause: Id) -> List<Reason> {
  claim if history.is_due(clause) { not result.is_empty() }

  if history.accepted.get(clause)?.kind != :clause {
    at = history.since.find_where(it => it.provisions.has(clause)) else return []
    return [reason(history, at, clause, [])] + behind_new_clause(history, clause)
  }

  trails =
    List.filled_by(history.since.size + 1, count => reliance.trails(history.after(count), clause))

  along_trails(history, clause, trails)
}

// The changes to the definitions that a new clause uses now. Its earlier wordings were never
// accepted, so they don't matter. A new customer is shown every definition anyway.
fn behind_new_clause(history: History, clause: Id) -> List<Reason> {
  if history.accepted.is_empty() { return [] }
  var trails = List.filled(history.since.size, Map<Id, List<Id>>())
  trails.push(reliance.trails(history.latest(), clause))
  along_trails(history, clause, trails).filter(it => not it.trail.is_empty())
}

// `trails` has the clause's trails in the terms that were accepted, and then in each edition since.
fn along_trails(history: History, clause: Id, trails: [Map<Id, List<Id>>]) -> List<Reason> {
  require trails.size == history.since.size + 1

  // A customer is never given a minor change as a reason, or shown its explanation.
  claim every given in result {
    any revision in history.since {
      revision.edition == given.edition and any _, mark in revision.marks {
        mark.weight == :substantial and mark.note == given.note
      }
    }
  }

  claim if result.is_empty() {
    every at in 0..history.since.size {
      every source: Id { not explains(history, trails, at, source) }
    }
  }

  var found = List<Reason>()
  for at, revision in history.since {
    invariant if found.is_empty() {
      every earlier in 0..at {
        every source: Id { not explains(history, trails, earlier, source) }
      }
    }

    sources = revision.marks.keys().filter(id => revision.is_substantial(id))
    for index, source in sources {
      invariant if found.is_empty() {
        every earlier in 0..index { not explains(history, trails, at, sources[earlier]) }
      }

      // The latest trail is the one that the customer can follow in the text that they're shown.
      earliest = if revision.removes(source) { at } else { at + 1 }
      latest = earliest + (trails[earliest..].find_last_where(it => it.has(source)) else continue)
      between = trails[latest].get(source) else panic("it was just found")
      trail = named(history.after(latest), (between + [source]).filter(id => id != clause))
      found.push(reason(history, at, source, trail))
    }
  }

  found
}

// Whether that edition changed `source` substantially, and the clause has had a trail to it since.
spec fn explains(history: History, trails: [Map<Id, List<Id>>], at: Int, source: Id) -> Bool {
  require 0 <= at < history.since.size and trails.size == history.since.size + 1

  history.since[at].is_substantial(source)
    and ((any later in at + 1..trails.size { trails[later].has(source) })
      or (history.since[at].removes(source) and trails[at].has(source)))
}

fn reason(history: History, at: Int, source: Id, take trail: List<Term>) -> Reason {
  revision = history.since[at]
  Reason {
    edition: revision.edition,
    change: change_of(history.after(at), revision.provisions, source) else :reworded,
    trail,
    note: revision.marks.get(source)?.note else "",
  }
}

fn named(provisions: Provisions, ids: [Id]) -> List<Term> {
  ids.filter_map(id => some(Term { id, name: (try provisions.get(id)).title }))
}
