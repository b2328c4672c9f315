// Who is given notice of an edition. The change that publishes it also records their letters.
import server/backend { Tx, User }
import server/jobs { Queue }
import ./access
import ./asking { Effect }
import ./backlog
import ./deadlines
import ./letters { Letter, ListedLetter }
import ./outbox { Outbox }
import ./renewal { History }
import ./review
import ./state { EditionKey, State }

// This lists their reminders too. It's in this file because that gives it its address.
export query record(user: User, db: State) -> List<ListedLetter> { letters.listed_for(db, user.id) }

// Call this in the change that publishes an edition. Everyone whom it asks gets a row, even if
// they're inactive, since that's also what gives them its deadline.
pub fn give(edit db: State, edit tx: Tx) {
  claim identical(db, State { ..old db, notices: db.notices, reminders: db.reminders })
  claim if succeeds { has_told_those_asked(old db, db) }

  (edition, agreed) = (db.latest_number(), access.last_agreed_by_each(db))
  oldest = agreed.values().min() else return
  history = review.history_since(db, oldest)
  spec whole = history
  effects = asking.effects(history)
  for customer_id, accepted in agreed {
    invariant every id: Text, noticed: Int {
      if is_new(old db, db, (id, noticed)) {
        noticed == edition and agreed.has(id) and not _rest.has(id)
      }
    }

    invariant every key: EditionKey {
      if (old db).notices.row(key) is not none { db.notices.row(key) is not none }
    }

    invariant every id, last in agreed {
      _rest.has(id)
        or (0 <= last - oldest < effects.size
          and is_new(old db, db, (id, edition)) == effects[last - oldest].is_asked)
    }

    tell(edit db, edit tx, customer_id, accepted, effects[accepted - oldest])
  }

  // Each customer's own history is the end of the one that the effects came from.
  prove every accepted: Int, own: History {
    if max(oldest, 1) <= accepted < edition and review.is_history_since(own, db, accepted) {
      backlog.is_rest_of(own, whole, accepted - oldest)
    }
  }

  prove every id, last in agreed { db.consents.row((id, last)) is not none }
}

fn tell(edit db: State, edit tx: Tx, customer_id: Str, accepted: Int, effect: Effect) {
  claim identical(db, State { ..old db, notices: db.notices, reminders: db.reminders })
  claim every key: EditionKey {
    if effect.is_asked and key == (customer_id, db.latest_number()) {
      is_new(old db, db, key)
    } else {
      (db.notices.row(key) is none) == ((old db).notices.row(key) is none)
    }
  }

  if effect.is_asked or effect.due.is_empty() { letters.drop_waiting(edit db, customer_id) }
  if not effect.is_asked { return }
  (edition, is_active) = (db.latest_number(), access.is_active(tx, customer_id))
  db.notices.insert((customer_id, edition), if is_active { :waiting } else { :dropped })
  if not is_active { return }
  Outbox {}.add(edit tx, customer_id, Letter {
    customer_id,
    purpose: :notice,
    edition,
    accepted,
    due: effect.due.keys(),
    deadline: deadlines.of_customer(db, customer_id, accepted) else panic("this edition has one"),
  })
}

// Whether the notices that are new since `before` are of the latest edition, to just those it asks.
pub spec fn has_told_those_asked(before: State, db: State) -> Bool {
  (every customer_id: Text, edition: Int {
    if is_new(before, db, (customer_id, edition)) {
      edition == db.latest_number()
        and any agreed: Int { db.consents.row((customer_id, agreed)) is not none }
    }
  })
    and every customer_id: Text, accepted: Int, earlier: History, own: History {
      if accepted > 0
          and db.consents.row((customer_id, accepted)) is not none
          and access.is_last_agreed(db, customer_id, accepted)
          and review.is_history_since(own, db, accepted)
          and asking.is_one_short_of(earlier, own) {
        is_new(before, db, (customer_id, db.latest_number())) == asking.asks(earlier, own)
      }
    }
}

spec fn is_new(before: State, db: State, key: EditionKey) -> Bool {
  before.notices.row(key) is none and db.notices.row(key) is not none
}
