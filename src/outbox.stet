// Mails each notice and reminder, after the change that called for it has been saved.
import json { Json }
import logging
import smtp
import time
import server/jobs
import server/mail
import server/saved_state { Tx }
import ../share/document { Id }
import ./account_mail
import ./mail_settings { Mailer }
import ./notices { Purpose }
import ./review
import ./state { Delivery, ReminderKey, State, database }

// What a mail says. Editions never change, so it reads the same at every try.
pub data Mailing {
  customer_id: Text,
  purpose: Purpose,
  edition: Int,
  accepted: Int,
  due: List<Id>,
  deadline: Moment,
  new_deadline_number: Int = 0,  // This tells apart a customer's reminders of one edition.
}

pub Mailing is Json { is_saved = true }

fn Mailing.notice_key(self) -> (Text, Int) { (@customer_id, @edition) }

pub fn Mailing.reminder_key(self) -> ReminderKey { (@customer_id, @edition, @new_deadline_number) }

pub data Outbox {}

pub Outbox is jobs.Queue {
  name = "outbox"
  Value = Mailing
}

// Runs until the server stops. With no settings, the mail waits for a start that has them.
pub fn send_all() {
  (mailer, site_url) = account_mail.read_settings() catch e {
    logging.warn("notices and reminders will wait, since mail can't be sent: {e}")
    return
  }

  Outbox {}.run(database, :one_peer, job => send(mailer, site_url, job), settle, jobs.Options {
    give_up: :not_ever,
  })
}

// If this fails, it's called again later.
fn send(mailer: Mailer, site_url: Href, job: jobs.Job<Mailing>) -> Delivery {
  mailing = job.value
  if not is_waiting(mailing) { return :dropped }
  member = database.members().get(mailing.customer_id) else panic("a customer's account stays")
  address = smtp.Address.parse_international(member.name) else return :failed
  message = smtp.Mail {
    sender: smtp.Mailbox { name: "", address: mailer.sender },
    to: [smtp.Mailbox { name: "", address }],
    subject: "{mailing.purpose.title}: edition {mailing.edition} of our terms needs your consent",
    text: text_of(database.state(), mailing, site_url),
  }

  // A slow relay leaves time for it to be dropped, so that's asked again at the last moment.
  verdict =
    mail.try_send_smtp_if(mailer.relay, job.idempotency_key, message, () => is_waiting(mailing))
  if verdict is :give_up(refusal, _) {
    logging.warn("the relay refused a {mailing.purpose.name} for good: {refusal}")
    return :failed
  }

  jobs.require_sent(verdict)
  :sent(Clock.now())
}

fn is_waiting(mailing: Mailing) -> Bool {
  db = database.state()
  match mailing.purpose {
    :notice => db.notices.get(mailing.notice_key()) == :waiting
    :reminder => db.reminders.get(mailing.reminder_key()) == :waiting
  }
}

// If it was dropped while the relay was taking it, it has gone all the same.
fn settle(edit db: State, edit _tx: Tx, mailing: Mailing, delivery: Delivery) {
  claim identical(db.consents, old db.consents) and identical(db.editions, old db.editions)

  _ = match mailing.purpose {
    :notice => db.notices.update(mailing.notice_key(), it => { it = delivery })
    :reminder => db.reminders.update(mailing.reminder_key(), it => { it = delivery })
  }
}

fn text_of(db: State, mailing: Mailing, site_url: Href) -> Text {
  accepted = db.editions.get(mailing.accepted) else panic("an edition is never removed")
  edition = db.editions.get(mailing.edition) else panic("an edition is never removed")
  (before, after) = (accepted.document, edition.document)
  headings = review.headings(review.in_order(Set.of(mailing.due), before, after), before, after)
  clock = time.time_of_day(mailing.deadline)
  link: Href = "{site_url}/"
  """
    We've published edition {mailing.edition} of our terms of service.

    {edition.summary}

    These clauses need your consent:

    {headings.join("\n")}

    Your deadline is {time.date(mailing.deadline)} at {clock.hour.zero_pad(2)}:{clock.minute.zero_pad(2)} UTC.

    You can read what has changed, and then agree or decline, here. Opening the link records nothing.

    {link}

    """
}
