// Decides whom an edition asks. renewal.stet has already decided what's due.
import ../share/document { Id }
import ./backlog { is_rest_of }
import ./reliance { reached, relies_on }
import ./renewal { History }

// What the latest edition means for the customers who last agreed to one earlier edition.
pub data Effect { due: Set<Id>, is_asked: Bool }

// Gives its effect on a customer who accepted `history.after(0)`, then `after(1)`, and so on.
pub fn effects(take history: History) -> List<Effect> {
  require not history.since.is_empty()
  claim result.size == (old history).since.size
  claim every count, effect in result { is_effect_after(effect, old history, count) }

  spec whole = history
  (due, reach) = (backlog.clauses_due(history), reach_of_latest(history))
  _ = history.since.pop()
  was_due = backlog.clauses_due(history)
  var found = List<Effect>()
  for count in 0..was_due.size {
    // Each one so far is right for the customers on its own edition.
    invariant found.size == count
    invariant every at, effect in found { is_effect_after(effect, whole, at) }

    is_asked = has_news(due[count], was_due[count], reach)
    prove every earlier: History, own: History {
      if is_rest_of(own, whole, count) and is_one_short_of(earlier, own) {
        is_asked == asks(earlier, own)
      }
    } by {
      prove is_rest_of(earlier, history, count)
      prove every id: Id { reach.has(id) == is_reached_by_latest(own, id) }
    }

    found.push(Effect { due: due[count], is_asked })
  }

  found
}

fn has_news(due: Set<Id>, was_due: Set<Id>, reach: Set<Id>) -> Bool {
  claim result == any id: Id { due.has(id) and (reach.has(id) or not was_due.has(id)) }

  not was_due.has_all(due) or not due.intersection(reach).is_empty()
}

// Whether it's right about being asked, for a customer who accepted `after(count)`.
pub spec fn is_effect_after(effect: Effect, history: History, count: Int) -> Bool {
  every earlier: History, own: History {
    if is_rest_of(own, history, count) and is_one_short_of(earlier, own) {
      effect.is_asked == asks(earlier, own)
    }
  }
}

// Whether the latest edition in a customer's `own` history asks them. `earlier` stops short of it.
pub spec fn asks(earlier: History, own: History) -> Bool {
  any id: Id {
    own.is_due(id) and (not earlier.is_due(id) or is_reached_by_latest(own, id))
  }
}

pub spec fn is_one_short_of(earlier: History, own: History) -> Bool {
  identical(earlier.accepted, own.accepted)
    and earlier.since.size == own.since.size - 1
    and every at, revision in earlier.since { identical(revision, own.since[at]) }
}

// Whether one of the latest edition's own substantial changes touches or reaches it.
spec fn is_reached_by_latest(history: History, id: Id) -> Bool {
  last = history.since.size - 1
  last >= 0 and any source: Id {
    (history.since[last].is_substantial(source) and relies_on(history.latest(), id, source))
      or (history.since[last].removes(source) and relies_on(history.after(last), id, source))
  }
}

fn reach_of_latest(history: History) -> Set<Id> {
  require not history.since.is_empty()
  claim every id: Id { result.has(id) == is_reached_by_latest(history, id) }

  last = history.since.size - 1
  latest = history.since[last]
  changed = Set.of(latest.marks.keys().filter(id => latest.is_substantial(id)))
  removed = Set.of(latest.marks.keys().filter(id => latest.removes(id)))
  reached(latest.provisions, changed).union(reached(history.after(last), removed))
}
