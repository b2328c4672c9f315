// Runs drawn editions and consents on the real server, beside a plain model of NOTES.md's rules.
// The model shares no code with the server, and keeps what each customer owes as it goes.
import calls { Seen }
import server/scenarios { TestClient, checkpoint, move_clock, wait }
import ./account { joined, signed_in }
import ./consenting
import ./customers
import ./deadlines { Status }
import ./drafting
import ./editions
import ./main { play }
import ./new_deadlines
import ./notices
import ./previews
import ./publishing
import ./scenes {
  add_item, agree_to_latest, decline_latest, publish_draft, remove_item, rewrite, seen_draft,
  set_days, standing_of, time_now,
}

table Part | title: Str | is_clause: Bool {
  fee      | "Fee"      | false
  debt     | "Debt"     | false
  levy     | "Levy"     | false
  paying   | "Paying"   | true
  leaving  | "Leaving"  | true
  suing    | "Suing"    | true
}

type Step =
  | write(Part, says: Part, is_substantial: Bool)
  | remove(Part, is_substantial: Bool)
  | move_last(Part)

type Person = ann | bo
type Steps = List<Step> where 1 <= it.size <= 3

type Days = Int where 0 <= it <= 30

// The lawyer takes the steps and publishes, with 10 days' notice and `extra_notice` more. Then
// someone may agree, someone may decline, and some days pass. Then come any new deadlines.
data Round {
  steps: Steps,
  agrees: Person?,
  declines: Person? = none,
  extra_notice: Days = 20,
  days: Days = 0,
  grants: Grants = [],
}

// The lawyer sets a new deadline of 10 days and `extra` more, and some days pass.
data Grant { person: Person, extra: Days, days: Days }

type Grants = List<Grant> where it.size <= 2

type Rounds = List<Round> where 3 <= it.size <= 6

data Entry { id: Int, part: Part, says: Part, text: Text }

data Account {
  edition: Int = 0,
  accepted: List<Entry> = [],
  changed_since: List<Int> = [],
  touched: List<Int> = [],
  deadlines: List<Moment> = [],
  new_deadline: Moment? = none,
  all_new_deadlines: List<Moment> = [],
  reminded_of: Moment? = none,
  has_declined: Bool = false,
  mail: List<Text> = [],
}

data Model {
  edition: Int = 0,
  published: List<Entry> = [],
  draft: List<Entry> = [],
  is_substantial: Map<Int, Bool> = Map(),
  accounts: List<Account> = [Account {}, Account {}],
  last_id: Int = 0,
  writings: Int = 0,
}

// Each text has just one name in it, so this follows that from definition to definition.
fn relying_on(terms: [Entry], sources: [Int]) -> List<Int> {
  var found = List<Int>()
  for entry in terms {
    var current = copy entry
    for _ in terms {
      if sources.has(current.id) { found.push(entry.id) }
      name = current.says
      current = terms.first_where(it => it.part == name and not it.part.is_clause) else break
    }
  }

  found
}

fn clause_ids(terms: [Entry]) -> List<Int> {
  terms.filter(it => it.part.is_clause).map(it => it.id)
}

fn Account.due(self, published: [Entry]) -> List<Int> {
  (accepted, current) = (clause_ids(@accepted), clause_ids(published))
  current.filter(id => @touched.has(id) or not accepted.has(id))
    + accepted.filter(id => @touched.has(id) and not current.has(id))
}

fn Model.take_step(edit self, lawyer: TestClient, step: Step) {
  match step {
    :write(part, says, is_substantial) => {
      @writings += 1
      text = "The {says.title}, {@writings} times."
      if @draft.find_where(it => it.part == part) is some(at) {
        rewrite(lawyer, part.title, text)
        @draft[at] = Entry { ..@draft[at], says, text }
        @is_substantial[@draft[at].id] = is_substantial
      } else {
        add_item(lawyer, if part.is_clause { :clause } else { :definition }, part.title, text)
        @last_id += 1
        id = @published.first_where(it => it.part == part)?.id else @last_id
        @draft.push(Entry { id, part, says, text })
        @is_substantial[id] = is_substantial
      }
    }
    :remove(part, is_substantial) => {
      at = @draft.find_where(it => it.part == part) else return
      remove_item(lawyer, part.title)
      gone = @draft.remove(at)
      @is_substantial[gone.id] = is_substantial
    }
    :move_last(part) => {
      at = @draft.find_where(it => it.part == part and part.is_clause) else return
      moved = @draft.remove(at)
      lawyer.send(Server.drafting.move(moved.id, none))
      @draft.push(moved)
    }
  }
}

fn Model.publish(edit self, lawyer: TestClient, days: Int) {
  differing =
    @draft.filter(it => not @published.has(it)) + @published.filter(it => not @draft.has(it))
  changed = Set.of(differing.map(it => it.id)).keys().sorted()
  listed = lawyer.send(Server.publishing.plan()).changes
  expect listed.map(it => it.change.id).sorted() == changed
  for it in listed.filter(it => it.may_be_minor) {
    is_substantial = @is_substantial.get(it.change.id) == true
    lawyer.send(
      Server.publishing.mark(Seen.of(it.change), if is_substantial { :substantial } else { :minor })
    )
  }

  is_same = changed.is_empty() and clause_ids(@draft) == clause_ids(@published)
  if is_same or clause_ids(@draft).is_empty() {
    expect publish_draft(lawyer) fails e and e.kind is :invalid
    return
  }

  substantial = changed.filter(id => @is_substantial.get(id) == true)
  removed = substantial.filter(id => not @draft.any(it => it.id == id))
  unreached = (@draft + @published.filter(it => removed.has(it.id))).filter(it => {
    users = relying_on(if removed.has(it.id) { @published } else { @draft }, [it.id])
    is_used = clause_ids(@draft).any(id => users.has(id))
    @edition > 0 and not it.part.is_clause and substantial.has(it.id) and not is_used
  })

  named = lawyer.send(Server.publishing.plan()).unreached.map(it => it.name)
  expect named.sorted() == unreached.map(it => Text(it.part.title)).sorted()
  if not unreached.is_empty() {
    expect lawyer.send(Server.publishing.publish(seen_draft(lawyer), "Unticked.")) fails e
      and e.kind is :invalid
  }

  audiences = lawyer.send(Server.previews.audiences())
  reach = relying_on(@draft, substantial) + relying_on(@published, removed)
  var asked = List<Bool>()
  for edit account in @accounts {
    was_due = account.due(@published)
    account.changed_since.extend(substantial)
    account.touched += relying_on(@draft, account.changed_since) + relying_on(@published, removed)
    is_asked = account.due(@draft).any(id => reach.has(id) or not was_due.has(id))
    asked.push(account.edition > 0 and is_asked)
    if account.edition > 0 {
      preview = lawyer.send(Server.previews.as_customer(account.edition))
      expect preview.clauses.map(it => it.id) == account.due(@draft)
      audience = audiences.first_where(it => it.accepted == account.edition)
      expect audience?.due_count == account.due(@draft).size
    }
  }

  publish_draft(lawyer, days: days)
  @published = @draft
  @edition += 1
  deadline = lawyer.send(Server.editions.whole(@edition)).published_at + 24h * days
  for index, edit account in @accounts {
    if not asked[index] { continue }
    account.deadlines.push(deadline)
    account.has_declined = false
    account.mail.push("Notice: edition {@edition}")
  }

  wait(1s)
}

fn Model.decline(edit self, person: Person, customer: TestClient) {
  edit account = @accounts[Int(person)]
  if account.edition == 0 or account.due(@published).is_empty() {
    expect decline_latest(customer) fails e and e.kind is :invalid
    return
  }

  decline_latest(customer)
  account.has_declined = true
}

fn Model.set_deadline(edit self, person: Person, days: Int) {
  lawyer = signed_in("admin")
  edit account = @accounts[Int(person)]
  is_too_soon = account.deadlines.any(it => time_now() + 24h * days < it)
  if account.deadline(@published) is none or is_too_soon {
    expect set_days(lawyer, person.name, days) fails e and e.kind is :invalid
    return
  }

  set_days(lawyer, person.name, days)
  set_at = signed_in(person.name).send(Server.new_deadlines.record())[0].set_at
  expect (time_now() - set_at).abs() < 1s
  account.new_deadline = set_at + 24h * days
  account.all_new_deadlines.push(set_at + 24h * days)
}

fn Model.pass(edit self, days: Int) {
  move_clock(24h * days)
  wait(3s)
  for edit account in @accounts {
    deadline = account.deadline(@published) else continue
    if time_now() < deadline - 168h or account.has_declined or account.reminded_of == deadline {
      continue
    }

    account.reminded_of = deadline
    account.mail.push("Reminder: edition {@edition}")
  }
}

fn Account.deadline(self, published: [Entry]) -> Moment? {
  if @due(published).is_empty() { return none }
  if @new_deadline is some(given) and @deadlines.all(it => it <= given) {
    given
  } else {
    @deadlines.max()
  }
}

fn Account.status(self, published: [Entry]) -> Status {
  if @edition == 0 { return :never_agreed }
  if @due(published).is_empty() { return :up_to_date }
  if @has_declined { return :declined }
  if @new_deadline is some(given) and time_now() < given { return :asked_again }
  if @deadlines.is_empty() or @deadlines.any(it => time_now() < it) {
    :asked_again
  } else {
    :overdue
  }
}

fn Model.agree(edit self, person: Person, customer: TestClient) {
  due = @accounts[Int(person)].due(@published)
  earlier = customer.send(Server.consenting.record())
  if due.is_empty() {
    if @accounts[Int(person)].edition == @edition {
      agree_to_latest(customer)  // as from a second tab
    } else {
      expect agree_to_latest(customer) fails e and e.message.contains("nothing new")
    }

    expect customer.send(Server.consenting.record()) == earlier
    return
  }

  agree_to_latest(customer)
  record = customer.send(Server.consenting.record())
  expect record[0].edition == @edition and record[0].clauses.size == due.size
  expect record[1..] == earlier
  Account { mail, all_new_deadlines, .. } = copy @accounts[Int(person)]
  @accounts[Int(person)] = Account {
    edition: @edition,
    accepted: @published,
    all_new_deadlines,
    mail,
  }
}

// Paying uses Debt, which uses Fee. Leaving uses Levy.
const first_round = Round {
  steps: [:write(:fee, :paying, true), :write(:debt, :fee, true), :write(:paying, :debt, true)],
  agrees: :ann,
}

const second_round = Round {
  steps: [:write(:levy, :paying, true), :write(:leaving, :levy, true)],
  agrees: :bo,
}

test "what customers are asked, the previews and the register all agree with a plain model" (
  rounds: Rounds,
) with scenarios {
  set_time_limit(2m)
  play(() => {
    var lawyer = signed_in("admin"), people = Person.all.map(person => joined(person.name))
    var model = Model {}
    since = checkpoint()
    for round in [first_round, second_round] + rounds {
      for step in round.steps { model.take_step(lawyer, step) }
      model.publish(lawyer, 10 + round.extra_notice)
      if round.agrees is some(person) { model.agree(person, people[Int(person)]) }
      if round.declines is some(person) { model.decline(person, people[Int(person)]) }
      model.pass(round.days)
      for grant in round.grants {
        model.set_deadline(grant.person, 10 + grant.extra)
        model.pass(grant.days)
      }

      (lawyer, people) = (signed_in("admin"), Person.all.map(person => signed_in(person.name)))

      register = lawyer.send(Server.customers.list())
      for person in Person.all {
        account = model.accounts[Int(person)]
        (due, shown) = (account.due(model.published), standing_of(people[Int(person)]).review)
        expect shown.clauses.map(it => it.id) == due
        expect shown.accepted == account.edition and shown.edition == model.edition
        expect account.accepted.all(it => shown.before.text_of(it.id) == it.text)
        expect model.published.all(it => shown.after.text_of(it.id) == it.text)
        for entry in model.published {
          original = account.accepted.first_where(it => it.part == entry.part and it.id != entry.id)
          expect shown.namesakes.get(entry.id)?.accepted == original?.id
        }

        row = register.first_where(it => it.name == person.name) else panic("they aren't listed")
        expect row.due_count == due.size and row.status == account.status(model.published)
        expect row.deadline == account.deadline(model.published)
        given = people[Int(person)].send(Server.new_deadlines.record()).reversed()
        expect given.map(it => it.deadline) == account.all_new_deadlines

        mailed = since.outgoing_calls("MAIL {person.name}@example.com")
        expect mailed.map(it => Text(it.header("subject").cut_text(" of ").0)) == account.mail
        letters = people[Int(person)].send(Server.notices.record()).reversed()
        expect letters.map(it => "{it.purpose.title}: edition {it.edition}") == account.mail
        expect letters.all(it => it.delivery is :sent(_))
      }
    }
  })
}
