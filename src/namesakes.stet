// A *namesake* is new to a customer, but has had the title of something that they accepted, which
// is its *original*. It's due like anything else that's new, and is shown beside that. This file
// finds them, and site/src/namesakes.stet is where the page looks them up.
import ../share/document { Id, Kind, Provision, Provisions }
import ./renewal { History }

// `accepted` is its original, and `edition` is where it took the title.
pub data Namesake { accepted: Id, edition: Int }

// By the namesake's own id.
pub type Namesakes = Map<Id, Namesake>

pub fn of_history(history: History) -> Namesakes {
  claim are_right(result, history)

  by_title = titles_in(history.accepted)
  var found = Namesakes()
  for at, revision in history.since {
    invariant are_real(found, history)
    invariant every id: Id { is_paired(found, history.accepted, history.after(at), id) }

    for id, now in revision.provisions {
      invariant are_real(found, history)
      invariant every other: Id {
        _rest.has(other) or is_paired(found, history.accepted, revision.provisions, other)
      }

      if history.accepted.has(id) { continue }
      original = by_title.get((now.kind, now.title)) else continue
      if found.get(id)?.accepted != original {
        found[id] = Namesake { accepted: original, edition: revision.edition }
      }
    }
  }

  found
}

fn titles_in(provisions: Provisions) -> Map<(Kind, Text), Id> {
  claim every title, id in result {
    provisions.get(id) is some(it) and title == (it.kind, it.title)
  }

  claim every _, it in provisions { result.has((it.kind, it.title)) }

  var by_title = Map<(Kind, Text), Id>()
  for id, provision in provisions { by_title[(provision.kind, provision.title)] = id }

  by_title
}

pub spec fn are_right(namesakes: Namesakes, history: History) -> Bool {
  are_real(namesakes, history)
    and every id: Id { is_paired(namesakes, history.accepted, history.latest(), id) }
}

// Nothing is paired unless it's new, and had that title in the edition that's given.
spec fn are_real(namesakes: Namesakes, history: History) -> Bool {
  every id, found in namesakes {
    not history.accepted.has(id)
      and history.accepted.get(found.accepted) is some(was)
      and any revision in history.since {
        revision.edition == found.edition
          and revision.provisions.get(id) is some(now)
          and is_titled_as(was, now)
      }
  }
}

// If it's new and has an accepted title, it's paired with what had that title.
spec fn is_paired(namesakes: Namesakes, accepted: Provisions, current: Provisions, id: Id) -> Bool {
  now = current.get(id) else return true
  if not accepted.has(id) and any _, was in accepted { is_titled_as(was, now) } {
    namesakes.get(id) is some(found)
      and accepted.get(found.accepted) is some(paired)
      and is_titled_as(paired, now)
  }
}

spec fn is_titled_as(a: Provision, b: Provision) -> Bool { a.kind == b.kind and a.title == b.title }
