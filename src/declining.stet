// How a customer says that they don't accept an edition. Their clauses stay due.
import calls { Seen }
import server/backend { Tx, User }
import server/private_rows { Private }
import ./access
import ./letters
import ./offers { Offer }
import ./review
import ./state { Decline, State }

pub type DeclineReason = state.DeclineReason

pub data DeclineReceipt { edition: Int, fingerprint: Text, at: Moment, reason: Text }

export mutation decline(
  user: User,
  edit db: State,
  edit tx: Tx,
  seen: Seen<Offer>,
  reason: DeclineReason,
) {
  // It records the caller's decline of the edition that they were shown, and no other decline.
  claim if succeeds {
    db.declines.row((tx.user_id, seen.value.edition)) is not none
  }

  claim db.declines.differs_only_at(old db.declines, (tx.user_id, seen.value.edition))

  // It needs the current edition's number and fingerprint. A customer who sends those, has agreed
  // before and has a clause due is never refused.
  spec is_current = seen.value.is_current_in(old db)
  spec has_agreed = any number in 1..seen.value.edition {
    (old db).consents.row((user.id, number)) is not none
  }

  claim if succeeds { is_current }
  claim if is_current
      and has_agreed
      and not access.is_lawyer(tx.role)
      and review.has_clause_due(old db, user.id) {
    succeeds
  }

  // What's due follows from these two alone.
  claim identical(db.consents, old db.consents) and identical(db.editions, old db.editions)

  access.check_may_answer(tx.role, "decline")
  offers.check_is_current(db, seen)
  accepted = access.last_agreed(db, user.id)
  if accepted == 0 {
    fail calls.invalid("You haven't agreed to any edition, so there's nothing to decline.")
  }

  if review.headings_due(db, accepted).is_empty() {
    fail calls.invalid("You're up to date, so there's nothing to decline.")
  }

  Offer { edition, fingerprint } = seen.value
  if db.declines.has((tx.user_id, edition)) { return }  // They declined in another tab.
  given = Decline { edition, fingerprint, at: tx.now, reason }
  db.declines.insert((tx.user_id, edition), Private(tx.user_id, given))
  letters.drop_waiting(edit db, tx.user_id)
}

export query record(user: User, db: State) -> List<DeclineReceipt> {
  receipts(access.own_answers(db.declines, user))
}

// Gives the newest first.
pub fn receipts(declines: [Decline]) -> List<DeclineReceipt> {
  declines.reversed().map(it => DeclineReceipt {
    edition: it.edition,
    fingerprint: it.fingerprint,
    at: it.at,
    reason: it.reason,
  })
}
