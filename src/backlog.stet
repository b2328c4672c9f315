// Finds the clauses that are due for the customers on every edition, in one pass over the editions.
// Asking renewal.stet about each in turn would take the square of their number.
import ../share/document { Id, Provisions }
import ./reliance { relies_on, relies_within }
import ./renewal { History, clauses_in }

// For each provision, the latest change that matters to it, by its index in a history.
type Dates = Map<Id, Int>

spec fn is_since(dates: Dates, id: Id, from: Int) -> Bool {
  dates.get(id) is some(date) and date >= from
}

// Returns whether that's later than the date that it had.
fn raise(edit dates: Dates, id: Id, date: Int) -> Bool {
  if dates.get(id) is some(known) and known >= date { return false }
  dates[id] = date
  true
}

// Gives what's due for a customer who accepted `history.after(0)`, then `after(1)`, and so on.
pub fn clauses_due(history: History) -> List<Set<Id>> {
  claim result.size == history.since.size + 1
  claim every count, due in result { is_due_after(due, history, count) }

  (touches, latest) = (last_touches(history), clauses_in(history.latest()))
  var all = List<Set<Id>>()
  for count in 0..=history.since.size {
    invariant all.size == count
    invariant every earlier, due in all { is_due_after(due, history, earlier) }

    accepted = clauses_in(history.after(count))
    touched = Set.of(accepted.keys().filter(id => touches.get(id) is some(date) and date >= count))
    due = touched.union(latest.difference(accepted))
    prove every own: History, id: Id {
      if is_rest_of(own, history, count) { due.has(id) == own.is_due(id) }
    } by {
      touches_agree(own, history, count, id)
      prove identical(own.latest(), history.latest())
    }

    all.push(due)
  }

  all
}

// Whether it has just what renewal.stet makes due, for a customer who accepted `after(count)`.
spec fn is_due_after(due: Set<Id>, history: History, count: Int) -> Bool {
  opaque
  every own: History, id: Id {
    if is_rest_of(own, history, count) { due.has(id) == own.is_due(id) }
  }
}

proof fn touches_agree(own: History, history: History, count: Int, id: Id) {
  require is_rest_of(own, history, count)
  claim (any at in 0..own.since.size { own.is_touched(at, id) })
    == (any at in 0..history.since.size { is_touched(history, count, at, id) })
}

// Whether it's the history of a customer who accepted the first `count` of these editions.
pub spec fn is_rest_of(own: History, history: History, count: Int) -> Bool {
  0 <= count <= history.since.size
    and identical(own.accepted, history.after(count))
    and own.since.size == history.since.size - count
    and every at, revision in own.since { identical(revision, history.since[count + at]) }
}

spec fn has_changed(history: History, from: Int, before: Int, id: Id) -> Bool {
  any at, revision in history.since { from <= at < before and revision.is_substantial(id) }
}

// Whether that edition touches it, for a customer whose first missed edition is `from`.
spec fn is_touched(history: History, from: Int, at: Int, id: Id) -> Bool {
  opaque

  require 0 <= at < history.since.size

  (any source: Id {
    has_changed(history, from, at + 1, source)
      and relies_on(history.since[at].provisions, id, source)
  })
    or (from <= at and any source: Id {
      history.since[at].removes(source) and relies_on(history.after(at), id, source)
    })
}

// A customer has missed some change that touched a clause just if they've missed the latest.
fn last_touches(history: History) -> Dates {
  claim every id: Id, from: Int {
    is_since(result, id, from)
      == any at in 0..history.since.size { is_touched(history, from, at, id) }
  }

  var changed = Dates(), touches = Dates()
  for at, revision in history.since {
    invariant every id: Id, from: Int {
      is_since(changed, id, from) == has_changed(history, from, at, id)
    }

    invariant every id: Id, from: Int {
      is_since(touches, id, from) == any earlier in 0..at { is_touched(history, from, earlier, id) }
    }

    marked = revision.marks.keys()
    raise_all(edit changed, dated(marked.filter(id => revision.is_substantial(id)), at))
    removed = dated(marked.filter(id => revision.removes(id)), at)
    (by_changes, by_removals) =
      (spread(revision.provisions, changed), spread(history.after(at), removed))
    prove every id: Id, from: Int {
      is_since(changed, id, from) == has_changed(history, from, at + 1, id)
    }

    prove every id: Id, from: Int {
      is_since(removed, id, from) == (from <= at and revision.removes(id))
    }

    prove every id: Id, from: Int {
      is_touched(history, from, at, id)
        == (is_since(by_changes, id, from) or is_since(by_removals, id, from))
    }

    raise_all(edit touches, by_changes)
    raise_all(edit touches, by_removals)
  }

  touches
}

fn dated(ids: [Id], date: Int) -> Dates {
  claim every id: Id, from: Int { is_since(result, id, from) == (ids.has(id) and date >= from) }

  Map.of(ids, id => (id, date))
}

fn raise_all(edit dates: Dates, others: Dates) {
  claim every id: Id, from: Int {
    is_since(dates, id, from) == (is_since(old dates, id, from) or is_since(others, id, from))
  }

  for id, date in others {
    invariant every other: Id, from: Int {
      is_since(dates, other, from)
        == (is_since(old dates, other, from)
          or (is_since(others, other, from) and not _rest.has(other)))
    }

    _ = raise(edit dates, id, date)
  }
}

// Gives each provision the latest date of anything that it relies on. The latest dates are followed
// first, so that none is raised twice.
fn spread(provisions: Provisions, sources: Dates) -> Dates {
  claim every id: Id, from: Int {
    is_since(result, id, from) == any source: Id {
      is_since(sources, source, from) and relies_on(provisions, id, source)
    }
  }

  var dates = copy sources, waiting = sources.keys().sorted_by(id => sources.get(id) else 0)
  var rounds = 0  // No date has come along a longer chain of mentions than this.
  users = users_by_term(provisions)
  while waiting.pop() is some(term) {
    invariant rounds >= 0 and is_between(provisions, sources, dates, rounds)
    invariant every id: Id { waiting.has(id) or is_passed_on(provisions, dates, id) }

    date = dates.get(term) else panic("it waits only once it has a date")
    own_users = users.get(term) else []
    rounds += 1
    prove inherits(provisions, sources, term, date, rounds - 1)
    for at, user in own_users {
      invariant is_between(provisions, sources, dates, rounds) and dates.get(term) == date
      invariant every earlier in 0..at { is_since(dates, own_users[earlier], date) }
      invariant every id: Id {
        id == term or waiting.has(id) or is_passed_on(provisions, dates, id)
      }

      proof one_mention_further(provisions, sources, user, term, date, rounds - 1)
      if raise(edit dates, user, date) { waiting.push(user) }
    }
  }

  prove every id: Id, source: Id, from: Int, steps: Int {
    if is_since(dates, source, from) and relies_within(provisions, id, source, steps) {
      is_since(dates, id, from)
    }
  } by {
    dates_travel(provisions, dates, id, source, from, steps)
  }

  dates
}

fn users_by_term(provisions: Provisions) -> Map<Id, List<Id>> {
  claim every term: Id, user: Id { lists(result, term, user) == uses(provisions, user, term) }

  var users = Map<Id, List<Id>>()
  for id, provision in provisions {
    invariant every term: Id, user: Id {
      lists(users, term, user) == (uses(provisions, user, term) and not _rest.has(user))
    }

    spec earlier = users
    terms = provision.terms()
    for at, term in terms {
      invariant every other: Id, user: Id {
        lists(users, other, user)
          == (lists(earlier, other, user) or (user == id and terms[..at].has(other)))
      }

      users.get_or_insert(term, []).push(id)
    }
  }

  users
}

spec fn lists(users: Map<Id, List<Id>>, term: Id, user: Id) -> Bool {
  users.get(term) is some(ids) and ids.has(user)
}

spec fn uses(provisions: Provisions, user: Id, term: Id) -> Bool {
  provisions.get(user) is some(provision) and provision.terms().has(term)
}

// Whether it relies on something with that date, through at most so many mentions.
spec fn inherits(provisions: Provisions, sources: Dates, id: Id, date: Int, most: Int) -> Bool {
  any source: Id, steps: Int {
    0 <= steps <= most
      and sources.get(source) == date
      and relies_within(provisions, id, source, steps)
  }
}

// No date has been lost, and none made up.
spec fn is_between(provisions: Provisions, sources: Dates, dates: Dates, rounds: Int) -> Bool {
  every id: Id {
    (if sources.get(id) is some(date) { is_since(dates, id, date) })
      and (if dates.get(id) is some(date) { inherits(provisions, sources, id, date, rounds) })
  }
}

// Whether everything that mentions it has its date, or a later one.
spec fn is_passed_on(provisions: Provisions, dates: Dates, term: Id) -> Bool {
  date = dates.get(term) else return true
  every user: Id {
    if uses(provisions, user, term) { is_since(dates, user, date) }
  }
}

proof fn one_mention_further(
  provisions: Provisions,
  sources: Dates,
  user: Id,
  term: Id,
  date: Int,
  most: Int,
) {
  require uses(provisions, user, term) and inherits(provisions, sources, term, date, most)
  require most < Int.max_value()
  claim inherits(provisions, sources, user, date, most + 1)

  prove every source: Id, steps: Int {
    if 0 <= steps <= most and relies_within(provisions, term, source, steps) {
      relies_within(provisions, user, source, steps + 1)
    }
  }
}

// Once every date has been passed on, each has gone along every chain of mentions.
proof fn dates_travel(
  provisions: Provisions,
  dates: Dates,
  id: Id,
  source: Id,
  from: Int,
  steps: Int,
) {
  require every term: Id { is_passed_on(provisions, dates, term) }
  claim if is_since(dates, source, from) and relies_within(provisions, id, source, steps) {
    is_since(dates, id, from)
  }

  if steps > 0 and provisions.get(id) is some(provision) {
    prove every term in provision.terms() {
      if is_since(dates, source, from) and relies_within(provisions, term, source, steps - 1) {
        is_since(dates, term, from)
      }
    } by {
      dates_travel(provisions, dates, term, source, from, steps - 1)
    }
  }
}
