// How a customer sees what they have to accept, and agrees to it.
import calls { Seen }
import server/backend { Now, Tx, User }
import server/private_rows { Private }
import ./access
import ./deadlines { Position }
import ./declining { DeclineReceipt }
import ./letters
import ./offers { Offer }
import ./review { Review }
import ./state { Consent, State }

pub data Standing {
  customer_id: Text,
  offer: Offer,
  review: Review,
  accepted_at: Moment?,
  position: Position,
  last_decline: DeclineReceipt?,
}

pub data Receipt { edition: Int, fingerprint: Text, at: Moment, clauses: List<Text> }

// Gives none until something has been published.
export query standing(user: User, db: State, now: Now) -> Standing? {
  claim if succeeds {
    (result is none) == (db.editions.row(db.latest_number()) is none)
  }

  claim if succeeds and result is some(shown) and db.is_valid() {
    access.is_last_agreed(db, user.id, shown.review.accepted) and shown.review.is_true_to(db)
  }

  // They're asked to agree to the very edition that they're shown.
  claim if succeeds and result is some(shown) and db.is_valid() {
    shown.offer.edition == shown.review.edition
      and db.editions.row(shown.offer.edition)?.fingerprint == shown.offer.fingerprint
  }

  claim if succeeds and result is some(shown) and shown.position.status == :overdue {
    deadlines.has_had_all_notice(db, user.id, shown.review.accepted, now)
      and deadlines.has_had_time_promised(db, user.id, shown.review.accepted, now)
  }

  offer = try offers.current(db)
  latest = review.of_latest(db, access.last_agreed(db, user.id))
  Standing {
    customer_id: user.id,
    offer,
    position: deadlines.position(db, user.id, latest.accepted, not latest.clauses.is_empty(), now),
    review: latest,
    last_decline: declining.receipts(access.own_answers(db.declines, user)).first(),
    accepted_at: access.own_answers(db.consents, user).last()?.at,
  }
}

export mutation agree(user: User, edit db: State, edit tx: Tx, seen: Seen<Offer>) {
  // It records the caller's consent to the edition that they were shown, and no other consent.
  claim if succeeds {
    db.consents.row((tx.user_id, seen.value.edition)) is not none
  }

  claim db.consents.differs_only_at(old db.consents, (tx.user_id, seen.value.edition))

  // A new consent needs the current edition's number and fingerprint. A customer who sends those,
  // and has a clause due, is never refused.
  spec is_current = seen.value.is_current_in(old db)
  claim if succeeds and (old db.consents).row((tx.user_id, seen.value.edition)) is none {
    is_current
  }

  claim if is_current and not access.is_lawyer(tx.role) and review.has_clause_due(old db, user.id) {
    succeeds
  }

  access.check_may_answer(tx.role, "agree to")
  offer = seen.value
  if db.consents.has((tx.user_id, offer.edition)) { return }  // They agreed in another tab.
  offers.check_is_current(db, seen)

  asked = review.headings_due(db, access.last_agreed(db, user.id))
  if asked.is_empty() {
    fail calls.invalid("There's nothing new for you to agree to.")
  }

  consent = Consent {
    edition: offer.edition,
    fingerprint: offer.fingerprint,
    at: tx.now,
    clauses: asked,
  }

  db.consents.insert((tx.user_id, offer.edition), Private(tx.user_id, consent))
  letters.drop_waiting(edit db, tx.user_id)
}

export query record(user: User, db: State) -> List<Receipt> {
  receipts(access.own_answers(db.consents, user))
}

// Gives the newest first.
pub fn receipts(consents: [Consent]) -> List<Receipt> {
  consents.reversed().map(it => Receipt {
    edition: it.edition,
    fingerprint: it.fingerprint,
    at: it.at,
    clauses: it.clauses,
  })
}
