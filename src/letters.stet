// A letter is a notice or a reminder. notices.stet and reminders.stet decide who gets one, and
// outbox.stet mails it. This file has what the two kinds share.
import json { Json }
import server/store
import ../share/document { Id }
import ./state { Delivery, EditionKey, ReminderKey, State }

pub table Purpose | title: Str {
  notice          | "Notice"
  reminder        | "Reminder"
}

// What a letter says. Editions never change, so it reads the same at every try.
pub data Letter {
  customer_id: Text,
  purpose: Purpose,
  edition: Int,
  accepted: Int,
  due: List<Id>,
  deadline: Moment,
  new_deadline_number: Int = 0,  // This tells apart a customer's reminders of one edition.
}

pub Letter is Json { is_saved = true }

fn Letter.notice_key(self) -> EditionKey { (@customer_id, @edition) }

pub fn Letter.reminder_key(self) -> ReminderKey { (@customer_id, @edition, @new_deadline_number) }

pub fn Letter.is_waiting(self, db: State) -> Bool {
  match @purpose {
    :notice => db.notices.get(@notice_key()) == :waiting
    :reminder => db.reminders.get(@reminder_key()) == :waiting
  }
}

pub fn Letter.record_delivery(self, edit db: State, delivery: Delivery) {
  _ = match @purpose {
    :notice => db.notices.update(@notice_key(), it => { it = delivery })
    :reminder => db.reminders.update(@reminder_key(), it => { it = delivery })
  }
}

// ## Listing

// A letter, as a customer's record lists it.
pub data ListedLetter { edition: Int, purpose: Purpose, delivery: Delivery }

// Gives the newest first.
pub fn listed_for(db: State, customer_id: Str) -> List<ListedLetter> {
  notices = db.notices.all().under(customer_id).map(row => {
    (_, edition) = row.key()
    ListedLetter { edition, purpose: :notice, delivery: row.value() }
  })

  reminders = db.reminders.all().under(customer_id).map(row => {
    (_, edition, _) = row.key()
    ListedLetter { edition, purpose: :reminder, delivery: row.value() }
  })

  (notices + reminders).sorted_by(it => it.edition).reversed()
}

// ## Dropping

// Call this in any change that ends the need for a customer's mail.
pub fn drop_waiting(edit db: State, customer_id: Str) {
  claim identical(db, State { ..old db, notices: db.notices, reminders: db.reminders })
  claim every key: EditionKey {
    (db.notices.row(key) is none) == ((old db).notices.row(key) is none)
  }

  claim every key: EditionKey {
    db.notices.row(key) == dropped_if(key.0 == customer_id, (old db).notices.row(key))
  }

  keys = db.notices.all().under(customer_id).keys()
  drop_from(edit db.notices, keys)
  drop_reminders(edit db, customer_id)
}

pub fn drop_reminders(edit db: State, customer_id: Str) {
  claim identical(db, State { ..old db, reminders: db.reminders })
  claim every key: ReminderKey {
    db.reminders.row(key) == dropped_if(key.0 == customer_id, (old db).reminders.row(key))
  }

  keys = db.reminders.all().under(customer_id).keys()
  drop_from(edit db.reminders, keys)
}

fn drop_from<Key: store.SavedKey>(edit deliveries: store.Table<Key, Delivery>, keys: [Key]) {
  claim every key: Key {
    deliveries.row(key) == dropped_if(keys.has(key), (old deliveries).row(key))
  }

  for at, key in keys {
    invariant every other: Key {
      deliveries.row(other) == dropped_if(keys[..at].has(other), (old deliveries).row(other))
    }

    if deliveries.get(key) == :waiting { deliveries.put(key, :dropped) }
  }
}

spec fn dropped_if(is_chosen: Bool, was: Delivery?) -> Delivery? {
  if is_chosen and was == :waiting { some(Delivery.dropped) } else { was }
}
