// Reminds customers of a deadline, seven days before it.
import server/jobs { Queue }
import server/saved_state { Tx }
import ./access
import ./backlog
import ./deadlines
import ./letters { Letter }
import ./outbox { Outbox }
import ./review
import ./state { State, database }

pub fn schedule(edit db: State, deadline: Moment) {
  db.reminder_times.put(deadline, deadline - 168h)
}

// Runs until the server stops.
pub fn send_on_time() {
  jobs.when_due(database, db => db.reminder_times.times(it => it.due), remind)
}

// Everyone with the same deadline is reminded in one change, so the editions are only read once.
fn remind(edit db: State, edit tx: Tx, deadline: Moment) {
  // A reminder changes nobody's consent, clauses or deadline.
  claim identical(db.consents, old db.consents) and identical(db.editions, old db.editions)
  claim identical(db.notices, old db.notices) and identical(db.new_deadlines, old db.new_deadlines)

  db.reminder_times.remove(deadline)
  var agreed = access.last_agreed_by_each(db)
  agreed.retain((customer_id, accepted) => {
    deadlines.of_customer(db, customer_id, accepted) == deadline
      and not deadlines.has_declined(db, customer_id, accepted)
      and access.is_active(tx, customer_id)
  })

  oldest = agreed.values().min() else return
  history = review.history_since(db, oldest) catch _ { panic("they agreed to a saved edition") }
  (edition, all_due) = (db.latest_number(), backlog.clauses_due(history))
  for customer_id, accepted in agreed {
    due = all_due[accepted - oldest].keys()
    if due.is_empty() { continue }
    letter = Letter {
      customer_id,
      purpose: :reminder,
      edition,
      accepted,
      due,
      deadline,
      new_deadline_number: deadlines.last_new_deadline_number(db, customer_id),
    }

    db.reminders.insert(letter.reminder_key(), :waiting)
    Outbox {}.add(edit tx, customer_id, letter)
  }
}
