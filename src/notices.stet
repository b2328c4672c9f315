// Who is given notice of an edition. Each change that calls for a mail also records it.
import server/backend { Tx, User }
import server/jobs { Queue }
import ./access
import ./asking
import ./deadlines
import ./outbox { Mailing, Outbox }
import ./review
import ./state { Delivery, Letters, State }

pub table Purpose | title: Str {
  notice          | "Notice"
  reminder        | "Reminder"
}

// A mail, as a customer's record lists it.
pub data Letter { edition: Int, purpose: Purpose, delivery: Delivery }

export query record(user: User, db: State) -> List<Letter> { letters_to(db, user.id) }

// Gives the newest first.
pub fn letters_to(db: State, customer_id: Str) -> List<Letter> {
  all = listed(db.notices, customer_id, :notice) + listed(db.reminders, customer_id, :reminder)
  all.sorted_by(it => it.edition).reversed()
}

fn listed(letters: Letters, customer_id: Str, purpose: Purpose) -> List<Letter> {
  letters.all()
    .under(customer_id)
    .map(row => Letter { edition: row.key().1, purpose, delivery: row.value() })
}

// Call this in the change that publishes an edition. Everyone whom it asks gets a row, even if
// they're inactive, since that's also what gives them its deadline.
pub fn give(edit db: State, edit tx: Tx) {
  (edition, agreed) = (db.latest_number(), access.last_agreed_by_each(db))
  oldest = agreed.values().min() else return
  effects = asking.effects(review.history_since(db, oldest))
  for customer_id, accepted in agreed {
    effect = effects[accepted - oldest]
    if effect.is_asked or effect.due.is_empty() { drop_waiting(edit db, customer_id) }
    if not effect.is_asked { continue }
    is_active = access.is_active(tx, customer_id)
    db.notices.insert((customer_id, edition), if is_active { :waiting } else { :dropped })
    if not is_active { continue }
    Outbox {}.add(edit tx, customer_id, Mailing {
      customer_id,
      purpose: :notice,
      edition,
      accepted,
      due: effect.due.keys(),
      deadline: deadlines.latest_since(db, customer_id, accepted)
        else panic("this edition has one"),
    })
  }
}

pub fn drop_waiting(edit db: State, customer_id: Str) {
  drop_from(edit db.notices, customer_id)
  drop_from(edit db.reminders, customer_id)
}

fn drop_from(edit letters: Letters, customer_id: Str) {
  for key in letters.all().under(customer_id).keys() {
    if letters.get(key) == :waiting { letters.put(key, :dropped) }
  }
}
