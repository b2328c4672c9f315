// Follows a definition into everything that uses it.
import ../share/document { Id, Provisions }

// Whether `id` is `source`, or mentions it, or mentions a definition that relies on it.
pub spec fn relies_on(provisions: Provisions, id: Id, source: Id) -> Bool {
  any steps: Int { relies_within(provisions, id, source, steps) }
}

pub spec fn relies_within(provisions: Provisions, id: Id, source: Id, steps: Int) -> Bool {
  if id == source { return true }
  provision = provisions.get(id) else return false
  steps > 0 and any term in provision.terms() { relies_within(provisions, term, source, steps - 1) }
}

// Returns the sources, and everything that relies on one. Each round goes one mention further.
pub fn reached(provisions: Provisions, sources: Set<Id>) -> Set<Id> {
  claim every id: Id {
    result.has(id) == any source in sources { relies_on(provisions, id, source) }
  }

  // Definitions may mention each other in a circle.
  claim terminates

  var found = copy sources, steps = 0
  spec ids = provisions.keys()
  loop {
    decreases left_out(ids, found)
    invariant every id: Id {
      if sources.has(id) { found.has(id) }
    }

    invariant every id: Id {
      if found.has(id) { sources.has(id) or mentions_any(provisions, id, found) }
    }

    invariant steps >= 0
    invariant every id: Id { found.has(id) == is_within(provisions, id, sources, steps) }

    next = mentioning(provisions, found).union(sources)
    if found.has_all(next) {
      prove every id: Id, source: Id, more: Int {
        if sources.has(source) and relies_within(provisions, id, source, more) { found.has(id) }
      } by {
        nothing_is_further(provisions, found, id, source, more)
      }

      return found
    }

    prove every id: Id {
      next.has(id) == is_within(provisions, id, sources, steps + 1)
    } by {
      one_step_further(provisions, sources, found, id, steps)
    }

    proof fewer_are_left(ids, found, next)
    prove any id in next { not found.has(id) and provisions.has(id) }
    prove any id in ids { next.has(id) and not found.has(id) }
    prove 0 <= left_out(ids, next) < left_out(ids, found)
    found = next
    steps += 1
  }
}

fn mentioning(provisions: Provisions, terms: Set<Id>) -> Set<Id> {
  claim every id: Id { result.has(id) == mentions_any(provisions, id, terms) }

  Set.of(
    provisions.keys().filter(
      id => provisions.get(id) is some(provision) and provision.terms().any(term => terms.has(term))
    )
  )
}

spec fn mentions_any(provisions: Provisions, id: Id, terms: Set<Id>) -> Bool {
  provisions.get(id) is some(provision) and any term in provision.terms() { terms.has(term) }
}

spec fn is_within(provisions: Provisions, id: Id, sources: Set<Id>, steps: Int) -> Bool {
  any source: Id {
    sources.has(source) and relies_within(provisions, id, source, steps)
  }
}

proof fn one_step_further(
  provisions: Provisions,
  sources: Set<Id>,
  found: Set<Id>,
  id: Id,
  steps: Int,
) {
  require steps >= 0
  require every other: Id {
    found.has(other) == is_within(provisions, other, sources, steps)
  }

  claim is_within(provisions, id, sources, steps + 1)
    == (sources.has(id) or mentions_any(provisions, id, found))
}

spec fn left_out(ids: [Id], found: Set<Id>) -> Int { ids.count(id => not found.has(id)) }

proof fn fewer_are_left(ids: [Id], found: Set<Id>, next: Set<Id>) {
  require every id: Id {
    if found.has(id) { next.has(id) }
  }

  claim left_out(ids, next) <= left_out(ids, found)
  claim if any id in ids { next.has(id) and not found.has(id) } {
    left_out(ids, next) < left_out(ids, found)
  }

  if not ids.is_empty() { fewer_are_left(ids[..ids.size - 1], found, next) }
}

// Once a round finds nothing new, no longer chain of mentions can.
proof fn nothing_is_further(
  provisions: Provisions,
  found: Set<Id>,
  id: Id,
  source: Id,
  steps: Int,
) {
  require every other: Id {
    if mentions_any(provisions, other, found) { found.has(other) }
  }

  claim if found.has(source) and relies_within(provisions, id, source, steps) { found.has(id) }

  if steps > 0 and provisions.get(id) is some(provision) {
    prove every term in provision.terms() {
      if found.has(source) and relies_within(provisions, term, source, steps - 1) {
        found.has(term)
      }
    } by {
      nothing_is_further(provisions, found, term, source, steps - 1)
    }
  }
}

// Returns everything that `id` relies on, each with the fewest definitions that lie in between.
pub fn trails(provisions: Provisions, id: Id) -> Map<Id, List<Id>> {
  claim every source: Id {
    if relies_on(provisions, id, source) { result.has(source) }
  }

  var found = Map<Id, List<Id>>(), waiting = Deque<(Id, List<Id>)>()
  found[id] = []
  waiting.push_back((id, []))
  while waiting.pop_front() is some((current, between)) {
    invariant every other: Id {
      if found.has(other) {
        is_waiting(waiting, other) or is_followed(provisions, other, found)
      }
    }

    provision = provisions.get(current) else continue
    terms = provision.terms()
    for at, term in terms {
      invariant found.has(id) and every earlier in 0..at { found.has(terms[earlier]) }
      invariant every other: Id {
        if found.has(other) and other != current {
          is_waiting(waiting, other) or is_followed(provisions, other, found)
        }
      }

      if found.has(term) { continue }
      found[term] = between
      waiting.push_back((term, between + [term]))
    }
  }

  prove every source: Id, steps: Int {
    if relies_within(provisions, id, source, steps) { found.has(source) }
  } by {
    nothing_is_beyond(provisions, found, id, source, steps)
  }

  found
}

spec fn is_waiting(waiting: Deque<(Id, List<Id>)>, id: Id) -> Bool {
  any item in waiting.items() { item.0 == id }
}

// Whether everything that it mentions has been found.
spec fn is_followed(provisions: Provisions, id: Id, found: Map<Id, List<Id>>) -> Bool {
  provision = provisions.get(id) else return true
  every term in provision.terms() { found.has(term) }
}

// Once every mention has been followed, no chain of them leads to anything new.
proof fn nothing_is_beyond(
  provisions: Provisions,
  found: Map<Id, List<Id>>,
  id: Id,
  source: Id,
  steps: Int,
) {
  require every other: Id {
    if found.has(other) { is_followed(provisions, other, found) }
  }

  claim if found.has(id) and relies_within(provisions, id, source, steps) { found.has(source) }

  if steps > 0 and provisions.get(id) is some(provision) {
    prove every term in provision.terms() {
      if found.has(term) and relies_within(provisions, term, source, steps - 1) {
        found.has(source)
      }
    } by {
      nothing_is_beyond(provisions, found, term, source, steps - 1)
    }
  }
}
