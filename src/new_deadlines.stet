// How a lawyer gives one customer a deadline of their own.
import calls { Seen }
import server/backend { Staff, Tx, User }
import ./access
import ./deadlines
import ./letters
import ./reminders
import ./review
import ./state { NewDeadline, State }

pub type Days = Int where 10 <= it <= 365, "Give 10 to 365 whole days."

// The deadline that a lawyer is replacing. A colleague may have just given a later one.
pub data Replaced { customer_id: Text, deadline: Moment? }

// A new deadline, as a customer's record lists it.
pub data ListedDeadline { key number: Int, deadline: Moment, set_at: Moment }

export mutation set(_: Staff, edit db: State, edit tx: Tx, seen: Seen<Replaced>, days: Days) {
  // That's their deadline now, and it leaves each edition that has asked them its notice period.
  claim every last: Int {
    if succeeds and access.is_last_agreed(db, seen.value.customer_id, last) {
      deadlines.is_deadline(tx.now + 24h * days, db, seen.value.customer_id, last)
        and deadlines.has_had_all_notice(db, seen.value.customer_id, last, tx.now + 24h * days)
    }
  }

  // Nobody else's deadline moves.
  claim every other: Text, last: Int, theirs: Moment? {
    if other != seen.value.customer_id {
      deadlines.is_deadline(theirs, db, other, last)
        == deadlines.is_deadline(theirs, old db, other, last)
    }
  }

  // So no consent, decline, edition or notice changes.
  claim identical(db, State {
    ..old db,
    new_deadlines: db.new_deadlines,
    reminders: db.reminders,
    reminder_times: db.reminder_times,
  })

  customer_id = seen.value.customer_id
  member = tx.members.get(customer_id) else fail calls.not_found("There's no such customer.")
  if not access.is_active_customer(member) {
    fail calls.invalid("This customer is inactive, so they can't be given a new deadline.")
  }

  accepted = access.last_agreed(db, customer_id)
  if accepted == 0 {
    fail calls.invalid("This customer has never agreed, so they have no deadline.")
  }

  if review.headings_due(db, accepted).is_empty() {
    fail calls.invalid("This customer is up to date, so they have no deadline.")
  }

  notice_ends = deadlines.set_by_editions(db, customer_id, accepted)
    else fail calls.invalid("This customer has no deadline, since no edition has given them one.")
  seen.check_unchanged(
    Replaced { customer_id, deadline: deadlines.of_customer(db, customer_id, accepted) },
    "Their deadline has changed since you saw it, so nothing was saved. Look it over again.",
  )

  deadline = tx.now + 24h * days
  if deadline < notice_ends {
    fewest = (notice_ends - tx.now - 1us) / 24h + 1
    fail calls.invalid(
      "That would cut their notice period short. Give at least {fewest} days.",
      field: "days",
    )
  }

  number = deadlines.last_new_deadline_number(db, customer_id) + 1
  db.new_deadlines.insert((customer_id, number), NewDeadline { deadline, set_at: tx.now, accepted })
  letters.drop_reminders(edit db, customer_id)

  // Even if they've declined, since an edition may ask them again before then.
  reminders.schedule(edit db, deadline)
}

export query record(user: User, db: State) -> List<ListedDeadline> { set_for(db, user.id) }

// Gives the newest first.
pub fn set_for(db: State, customer_id: Str) -> List<ListedDeadline> {
  db.new_deadlines.all().under(customer_id).reversed().map(row => {
    (_, number) = row.key()
    ListedDeadline { number, deadline: row.value().deadline, set_at: row.value().set_at }
  })
}
