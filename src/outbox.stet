// Mails each letter, after the change that called for it has been saved.
import logging
import smtp
import time
import server/jobs
import server/mail
import server/saved_state { Tx }
import ./letters { Letter }
import ./mail_settings { Mailer }
import ./review
import ./state { Delivery, State, database }

pub data Outbox {}

pub Outbox is jobs.Queue {
  name = "outbox"
  Value = Letter
}

// Runs until the server stops. With no settings, the mail waits for a start that has them.
pub fn send_all() {
  (mailer, site_url) = mail_settings.mailer_and_site_url() catch e {
    logging.warn("notices and reminders will wait, since mail can't be sent: {e}")
    return
  }

  Outbox {}.run(database, :one_peer, job => send(mailer, site_url, job), settle, jobs.Options {
    give_up: :not_ever,
  })
}

// If this fails, it's called again later.
fn send(mailer: Mailer, site_url: Href, job: jobs.Job<Letter>) -> Delivery {
  letter = job.value
  if not letter.is_waiting(database.state()) { return :dropped }
  member = database.members().get(letter.customer_id) else panic("a customer's account stays")
  address = smtp.Address.parse_international(member.name) else return :failed
  message = mailer.message_to(
    address,
    "{letter.purpose.title}: edition {letter.edition} of our terms needs your consent",
    text_of(database.state(), letter, site_url),
  )

  // A slow relay leaves time for it to be dropped, so that's asked again at the last moment.
  verdict = mail.try_send_smtp_if(
    mailer.relay,
    job.idempotency_key,
    message,
    () => letter.is_waiting(database.state()),
  )
  if verdict is :give_up(refusal, _) {
    logging.warn("the relay refused a {letter.purpose.name} for good: {refusal}")
    return :failed
  }

  jobs.require_sent(verdict)
  :sent(Clock.now())
}

// If it was dropped while the relay was taking it, it has gone all the same.
fn settle(edit db: State, edit _tx: Tx, letter: Letter, delivery: Delivery) {
  claim identical(db.consents, old db.consents) and identical(db.editions, old db.editions)

  letter.record_delivery(edit db, delivery)
}

fn text_of(db: State, letter: Letter, site_url: Href) -> Text {
  accepted = db.editions.get(letter.accepted) else panic("an edition is never removed")
  edition = db.editions.get(letter.edition) else panic("an edition is never removed")
  (before, after) = (accepted.document, edition.document)
  headings = review.headings(review.in_order(Set.of(letter.due), before, after), before, after)
  clock = time.time_of_day(letter.deadline)
  link: Href = "{site_url}/"
  """
    We've published edition {letter.edition} of our terms of service.

    {edition.summary}

    These clauses need your consent:

    {headings.join("\n")}

    Your deadline is {time.date(letter.deadline)} at {clock.hour.zero_pad(2)}:{clock.minute.zero_pad(2)} UTC.

    You can read what has changed, and then agree or decline, here. Opening the link records nothing.

    {link}

    """
}
