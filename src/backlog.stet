// Finds the clauses that are due for the customers on every edition, in one pass over the editions.
// Asking renewal.stet about each in turn would take the square of their number.
import ../share/document { Id, Provisions }
import ./renewal { History, clauses_in }

// For each provision, the latest change that matters to it, by its index in a history.
type Dates = Map<Id, Int>

// Returns whether that's later than the date that it had.
fn raise(edit dates: Dates, id: Id, date: Int) -> Bool {
  if dates.get(id) is some(known) and known >= date { return false }
  dates[id] = date
  true
}

// Gives what's due for a customer who accepted `history.after(0)`, then `after(1)`, and so on.
pub fn clauses_due(history: History) -> List<Set<Id>> {
  (touches, latest) = (last_touches(history), clauses_in(history.latest()))
  List.filled_by(history.since.size + 1, count => {
    accepted = clauses_in(history.after(count))
    touched = accepted.keys().filter(id => touches.get(id) is some(date) and date >= count)
    Set.of(touched).union(latest.difference(accepted))
  })
}

// A customer has missed some change that touched a clause just if they've missed the latest.
fn last_touches(history: History) -> Dates {
  var changed = Dates(), touches = Dates()
  for at, revision in history.since {
    var removed = Dates()
    for id in revision.marks.keys() {
      if revision.is_substantial(id) { changed[id] = at }
      if revision.removes(id) { removed[id] = at }
    }

    raise_all(edit touches, spread(revision.provisions, changed))
    raise_all(edit touches, spread(history.after(at), removed))
  }

  touches
}

fn raise_all(edit dates: Dates, others: Dates) {
  for id, date in others { _ = raise(edit dates, id, date) }
}

// Gives each provision the latest date of anything that it relies on. The latest dates are followed
// first, so that none is raised twice.
fn spread(provisions: Provisions, sources: Dates) -> Dates {
  var dates = copy sources, waiting = sources.keys().sorted_by(id => sources.get(id) else 0)
  users = users_by_term(provisions)
  while waiting.pop() is some(term) {
    date = dates.get(term) else panic("it waits only once it has a date")
    for user in users.get(term) else continue {
      if raise(edit dates, user, date) { waiting.push(user) }
    }
  }

  dates
}

fn users_by_term(provisions: Provisions) -> Map<Id, List<Id>> {
  var users = Map<Id, List<Id>>()
  for id, provision in provisions {
    for term in provision.terms() { users.get_or_insert(term, []).push(id) }
  }

  users
}
