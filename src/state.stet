// What the server saves, and the rules that it follows. Rows are held in memory, and each change is
// synced to a log on disk before the reply is sent.
import calls
import codec
import sha256
import server/members
import server/private_rows { Private }
import server/saved_state { Tx }
import server/store
import ../share/document { Document }
import ./changes { Marks }
import ./draft { Draft }
import ./roles { Role }

// A form shows the message that follows each `where`.
pub type UserName = Text
  where not it.is_blank() and it.char_count() <= 100, "Enter a name of up to 100 characters."

pub type Summary = Text
  where not it.is_blank() and it.char_count() <= 1_000, "Sum it up in 1 to 1,000 characters."

// `text` is the document as it read when it was published, so that no later build can alter it.
// `fingerprint` is that text's SHA-256. The first edition has no `deadline`, and nor do those from
// before there were any.
pub data Edition {
  document: Document,
  marks: Marks,
  text: Text,
  fingerprint: Text,
  summary: Summary,
  published_at: Moment,
  published_by: Text,
  deadline: Moment? = none,
}

// A customer reads the document, and their consent records the fingerprint. This ties the two.
fn Edition.is_sealed(self, number: Int) -> Bool {
  @text == "Terms of service, edition {number}\n\n{@document.plain_text()}"
    and @fingerprint == codec.hex(sha256.sha256(@text))
}

// `clauses` has the headings of those that the customer was asked about.
pub data Consent { edition: Int, fingerprint: Text, at: Moment, clauses: List<Text> }

pub type DeclineReason = Text where it.char_count() <= 500, "Keep your reason to 500 characters."

// `reason` may be empty.
pub data Decline { edition: Int, fingerprint: Text, at: Moment, reason: DeclineReason }

// One that a lawyer has set for a customer. It counts until they agree to an edition after
// `accepted`, or are set another.
pub data NewDeadline { deadline: Moment, set_at: Moment, accepted: Int }

// A letter has failed if the relay has refused it for good.
pub type Delivery = waiting | dropped | failed | sent(at: Moment)

// The customer and the edition.
pub type EditionKey = (Text, Int)

// The customer, and the number of one of their new deadlines, counting from 1.
pub type NewDeadlineKey = (Text, Int)

// The customer, the edition that was current, and the number of their last new deadline, or else 0.
// Their deadline only moves when one of those changes.
pub type ReminderKey = (Text, Int, Int)

// An answer is a consent or a decline.
pub type Answers<T: Copy + Owned> = store.Table<EditionKey, Private<T>>

pub data ReminderIndexes { due: store.Due }

pub ReminderIndexes is store.Indexes<Moment, Moment> {
  fn add_keys(edit self, _deadline: Moment, time: Moment) { @due.add(time) }
}

// Only access.stet and the rules can look inside a Private row.
pub type State {
  // By user id. Show these to others, and not email addresses.
  pub names: store.Table<Text, UserName> = store.Table(),
  pub editions: store.Table<Int, Edition> = store.Table(),        // by number, from 1
  pub drafts: store.Table<Text, Private<Draft>> = store.Table(),  // just one, under `lawyers`

  pub consents: Answers<Consent> = store.Table(),
  pub declines: Answers<Decline> = store.Table(),
  pub new_deadlines: store.Table<NewDeadlineKey, NewDeadline> = store.Table(),

  // One for each time that an edition with a deadline has asked a customer.
  pub notices: store.Table<EditionKey, Delivery> = store.Table(),
  pub reminders: store.Table<ReminderKey, Delivery> = store.Table(),

  // By deadline, until its reminders have been recorded.
  pub reminder_times: store.Table<Moment, Moment, store.InMemory, ReminderIndexes> = store.Table(),
}

pub State is store.Tables { reminders as store.key_version(2, by: with_no_new_deadline) }

fn with_no_new_deadline(saved: EditionKey) -> ReminderKey? { (saved.0, saved.1, 0) }

// The key and the owner of the draft. No account has this id.
pub const lawyers = "lawyers"

pub fn State.save_draft(edit self, take draft: Draft) {
  draft.reclaim_ids(@latest_document().provisions)
  @drafts.put(lawyers, Private(lawyers, draft))
}

// This is 0 until something has been published.
pub fn State.latest_number(self) -> Int { @editions.size() }

// Before the first edition, the terms were empty.
pub fn State.document_of(self, number: Int) -> Document {
  if number == 0 { return Document {} }
  @editions.get(number)?.document else fail calls.not_found("There's no edition {number}.")
}

pub fn State.latest_document(self) -> Document {
  @editions.get(@latest_number())?.document else Document {}
}

pub fn State.deadline_of(self, number: Int) -> Moment? {
  claim result == @editions.row(number)?.deadline

  try @editions.read(number, edition => edition.deadline)
}

// What the proofs about reviews take for granted. `State.invariants` sees that it's always true.
pub spec fn State.is_valid(self) -> Bool {
  every number: Int {
    if @editions.row(number) is some(edition) {
      1 <= number <= @latest_number() and edition.document.numbers_its_clauses()
    }
  }
}

pub proof fn new_state_is_valid() { claim State {}.is_valid() }

fn State.has_no_gaps(self) -> Bool {
  claim if result {
    every number: Int {
      if @editions.row(number) is not none { 1 <= number <= @latest_number() }
    }
  }

  latest = @latest_number()
  @editions.all().keys().all(number => 1 <= number <= latest)
}

// Whether each edition after that one is whole.
fn State.is_whole_after(self, last_checked: Int) -> Bool {
  claim if result {
    every number in last_checked + 1..@latest_number() + 1 {
      @editions.row(number) is some(edition) and edition.document.numbers_its_clauses()
    }
  }

  for number in last_checked + 1..@latest_number() + 1 {
    edition = @editions.get(number) else return false
    if not edition.document.is_whole() { return false }
  }

  true
}

fn State.is_followed_by(self, number: Int, edition: Edition) -> Bool {
  number == @latest_number() + 1
    and changes.marks_fit(@latest_document().provisions, edition.document.provisions, edition.marks)
}

pub const database = saved_state.Database<State>.new()

// Users sign in with an email address that they've shown is theirs. Their session is in a cookie.
pub const store_options: saved_state.Options = saved_state.Options {
  members: members.Options {
    token_transport: :cookie,
    names: :confirmed_emails,
    // So that an admin who leaves can be removed by another. Any admin can then demote or disable
    // the rest.
    top_role: Role.admin.rank(),
  },
}

pub State is saved_state.Stored {
  keeps_members = true
  keeps_jobs = true
  staff_role = Role.lawyer.rank()  // The lowest rank for an export that takes `Staff`.

  // This runs after every change, whichever mutation, job or sign-up made it. If a rule is broken,
  // nothing is saved. state.tests breaks each one on purpose.
  fn rules(before: State, after: State, edit tx: Tx) {
    // A new table won't compile until it's listed here. Give it a rule, or write `name: _`.
    State {
      names,
      editions,
      drafts,
      consents,
      declines,
      new_deadlines,
      notices,
      reminders,
      reminder_times: _,
    } = after

    only_own_name = names.all_changes(before.names, (member_id, _, _) => member_id == tx.user_id)
    tx.guard_rule("only a lawyer can set someone else's name", only_own_name or is_by_lawyer(tx))

    // One `proved require` has to stay in this body, or the functions below can't leave theirs for
    // each route to prove.
    only_lawyers_draft = is_by_lawyer(tx) or drafts.all_changes(before.drafts, (_, _, _) => false)
    kept_only_lawyers_draft =
      tx.keeps_rule("only a lawyer can change the draft", only_lawyers_draft)
    proved require kept_only_lawyers_draft

    edition_rules(before, editions, edit tx)
    consent_rules(before, consents, edit tx)
    decline_rules(before, declines, edit tx)
    new_deadline_rules(before, new_deadlines, edit tx)
    notice_rules(before, notices, after.latest_number(), edit tx)
    reminder_rules(before, reminders, edit tx)
  }

  // These run after every change too. A new build also tests them on all the saved rows, and won't
  // start if one is false.
  fn invariants(before: State, after: State, edit checks: saved_state.Checks) {
    State {
      names: _,
      editions,
      drafts: _,
      consents: _,
      declines: _,
      new_deadlines: _,
      notices: _,
      reminders: _,
      reminder_times: _,
    } = after

    is_numbered = after.has_no_gaps()
    checks.guard_rule("editions are numbered from 1, with no gaps", is_numbered)
    if not is_numbered { return }  // The next rule finds the new editions by their numbers.

    is_whole = after.is_whole_after(before.latest_number())
    checks.guard_rule("an edition's references and terms all lead somewhere", is_whole)
    if not is_whole { return }  // Only a whole document has a text.

    // The rules about consent follow the saved mentions, and never look at the words.
    is_linked = editions.all_new_values(
      before.editions,
      edition => edition.document,
      document => document.is_linked(),
    )
    checks.guard_rule("an edition's mentions are just those in its words", is_linked)

    is_sealed = editions.all_changes(before.editions, (number, _, edition) => {
      edition is some(new) and new.is_sealed(number)
    })

    kept_is_sealed =
      checks.keeps_rule("an edition's text and fingerprint are its document's", is_sealed)
    proved require kept_is_sealed

    proved require if before.is_valid() and checks.have_passed() { after.is_valid() }
  }
}

// ## The rest of `State.rules`, table by table

fn is_by_lawyer(tx: Tx) -> Bool { tx.role >= Role.lawyer.rank() }

fn edition_rules(before: State, editions: store.Table<Int, Edition>, edit tx: Tx) {
  editions_stay = editions.all_old_rows(before.editions, _ => false)
  kept_editions_stay = tx.keeps_rule("a published edition never changes", editions_stay)
  proved require kept_editions_stay

  lawyers_publish = editions.all_new_values(
    before.editions,
    edition => edition.published_by,
    id => id == tx.user_id and is_by_lawyer(tx),
  )
  kept_lawyers_publish =
    tx.keeps_rule("only a lawyer publishes, in their own name", lawyers_publish)
  proved require kept_lawyers_publish

  is_marked = editions.all_changes(before.editions, (number, _, edition) => {
    edition is some(new) and before.is_followed_by(number, new)
  })

  kept_is_marked = tx.keeps_rule("an edition marks just its changes from the last", is_marked)
  proved require kept_is_marked
}

fn consent_rules(before: State, consents: Answers<Consent>, edit tx: Tx) {
  consents_stay = consents.all_old_rows(before.consents, _ => false)
  kept_consents_stay = tx.keeps_rule("a consent is never altered or removed", consents_stay)
  proved require kept_consents_stay

  is_own_consent =
    consents.all_changes(before.consents, (key, _, stored) => is_own_answer(key, stored, tx))
  kept_is_own_consent =
    tx.keeps_rule("only a customer consents, and only for themselves", is_own_consent)
  proved require kept_is_own_consent

  is_current_consent = consents.all_changes(before.consents, (key, _, stored) => {
    stored is some(row)
      and row.read(private_rows.read_as(row.owner)) is some(consent)
      and before.is_current_text(key, consent.edition, consent.fingerprint)
      and consent.at == tx.now
  })

  kept_is_current_consent =
    tx.keeps_rule("a consent is to the text that's current when it's given", is_current_consent)
  proved require kept_is_current_consent
}

fn decline_rules(before: State, declines: Answers<Decline>, edit tx: Tx) {
  declines_stay = declines.all_old_rows(before.declines, _ => false)
  kept_declines_stay = tx.keeps_rule("a decline is never altered or removed", declines_stay)
  proved require kept_declines_stay

  is_own_decline =
    declines.all_changes(before.declines, (key, _, stored) => is_own_answer(key, stored, tx))
  kept_is_own_decline =
    tx.keeps_rule("only a customer declines, and only for themselves", is_own_decline)
  proved require kept_is_own_decline

  is_current_decline = declines.all_changes(before.declines, (key, _, stored) => {
    stored is some(row)
      and row.read(private_rows.read_as(row.owner)) is some(decline)
      and before.is_current_text(key, decline.edition, decline.fingerprint)
      and decline.at == tx.now
  })

  kept_is_current_decline =
    tx.keeps_rule("a decline is of the text that's current when it's given", is_current_decline)
  proved require kept_is_current_decline
}

// Whether it's written by a customer, for themselves.
fn is_own_answer<T>(key: EditionKey, stored: read Private<T>?, tx: Tx) -> Bool {
  (customer_id, _) = key
  customer_id == tx.user_id and stored?.owner == tx.user_id and not is_by_lawyer(tx)
}

// Whether an answer that's kept under `key` has the current edition's number and fingerprint.
fn State.is_current_text(self, key: EditionKey, edition: Int, fingerprint: Str) -> Bool {
  (_, kept_under) = key
  kept_under == edition
    and edition == @latest_number()
    and @editions.get(edition)?.fingerprint == fingerprint
}

fn new_deadline_rules(
  before: State,
  new_deadlines: store.Table<NewDeadlineKey, NewDeadline>,
  edit tx: Tx,
) {
  new_deadlines_stay = new_deadlines.all_old_rows(before.new_deadlines, _ => false)
  kept_new_deadlines_stay =
    tx.keeps_rule("a new deadline is never altered or removed", new_deadlines_stay)
  proved require kept_new_deadlines_stay

  lawyers_set = new_deadlines.all_changes(before.new_deadlines, (_, _, row) => {
    is_by_lawyer(tx) and row?.set_at == tx.now
  })

  kept_lawyers_set =
    tx.keeps_rule("only a lawyer sets a new deadline, and it has the time", lawyers_set)
  proved require kept_lawyers_set
}

// `latest` is the number of the latest edition, once the change is made.
fn notice_rules(
  before: State,
  notices: store.Table<EditionKey, Delivery>,
  latest: Int,
  edit tx: Tx,
) {
  notices_stay = notices.all_changes(before.notices, ((_, edition), was, now) => {
    now is not none and (was is not none or before.latest_number() < edition <= latest)
  })

  tx.guard_rule("a notice is recorded with its edition, and never removed", notices_stay)
}

fn reminder_rules(before: State, reminders: store.Table<ReminderKey, Delivery>, edit tx: Tx) {
  reminders_stay = reminders.all_changes(before.reminders, (_, _, now) => now is not none)
  tx.guard_rule("a reminder is never removed", reminders_stay)
}
