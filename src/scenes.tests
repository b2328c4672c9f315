// The helpers that scenes share. Those for accounts are where Stet's guide has them, in
// account.tests and people.tests, and `play` is in main.tests.
import calls { Edit, Seen }
import test_tabs { BrowserTab, css }
import time
import server/scenarios { Checkpoint, TestClient, anonymous, checkpoint, move_clock, wait }
import ../share/document { Kind }
import ./account { joined, signed_in }
import ./changes { Note, Weight }
import ./consenting { Standing }
import ./customers
import ./deadlines { Position, Status }
import ./declining { DeclineReason }
import ./draft { Wording }
import ./drafting { Item }
import ./editions
import ./new_deadlines { Days, Replaced }
import ./people { id_of, invited }
import ./publishing { Change, NoticeDays, Proposal, Summary }

// ## A starting point

// Returns a lawyer, Lee, who has put the example in the draft.
pub fn lawyer_with_example() -> TestClient {
  (lee, _) = invited("lee", :lawyer)
  lee.send(Server.drafting.load_example())
  lee
}

// Returns a lawyer, Lee, who has published the example as edition 1.
pub fn lawyer_with_edition() -> TestClient {
  lee = lawyer_with_example()
  publish_draft(lee, "Our first terms.")
  lee
}

// Returns Lee, and Ann and Bo, who have agreed to edition 1.
pub fn two_customers() -> (TestClient, TestClient, TestClient) {
  (lawyer_with_edition(), agreed("ann"), agreed("bo"))
}

// Ann last agreed to edition 1, Bo to 2 and Cy to 3. Edition 4 only renumbers. Di and Ed have never
// agreed, and Flo has left.
pub fn lawyer_with_customers() -> TestClient {
  (lee, _, bo) = (lawyer_with_edition(), agreed("ann"), agreed("bo"))
  (flo, flo_id) = invited("flo")
  agree_to_latest(flo)
  lee.send(Server.people.set_disabled(flo_id, true))
  wait(24h)
  amend(
    lee,
    "Usage Data",
    :substantial,
    "means the times at which you sign in, your approximate location, and the kind of device that you use.",
  )
  publish_draft(lee, "We now record roughly where you sign in from, to spot stolen passwords.")
  agree_to_latest(bo)
  amend(
    lee,
    "Fee",
    :substantial,
    "means the monthly price that is on our price list for your plan.",
  )
  publish_draft(lee, "Your price can now change.")
  _ = (agreed("cy"), joined("di"), joined("ed"))
  move_before(lee, "Privacy", "Paying")
  publish_draft(lee, "Privacy now comes before paying.")
  lee
}

// The clauses are headed A, B and so on.
pub fn lawyer_with(names: [Str], clauses: [Str]) -> TestClient {
  lawyer = signed_in("admin")
  for title in names { add_item(lawyer, :definition, title, "means one thing.") }

  for index, text in clauses { add_item(lawyer, :clause, "ABCD"[index..=index], text) }

  lawyer
}

// ## Editing the draft

pub fn item_titled(lawyer: TestClient, title: Str) -> Item {
  shown = lawyer.send(Server.drafting.workspace())
  items = (shown.clauses + shown.definitions).map(it => it.item)
  items.first_where(it => it.wording.title == title) else panic("not in the draft")
}

pub fn add_item(lawyer: TestClient, kind: Kind, title: Str, text: Str) {
  lawyer.send(Server.drafting.add(kind, Wording { title, text }))
}

pub fn remove_item(lawyer: TestClient, title: Str) {
  lawyer.send(Server.drafting.remove(Seen.of(item_titled(lawyer, title))))
}

pub fn rewrite(lawyer: TestClient, title: Str, text: Str) {
  item = item_titled(lawyer, title)
  _ = lawyer.send(Server.drafting.reword(item.id, Edit.of(item.wording, Wording { title, text })))
}

pub fn rename(lawyer: TestClient, title: Str, new_title: Str) {
  item = item_titled(lawyer, title)
  change = Edit.of(item.wording, Wording { ..item.wording, title: new_title })
  _ = lawyer.send(Server.drafting.reword(item.id, change))
}

pub fn move_before(lawyer: TestClient, title: Str, next_title: Str) {
  lawyer.send(
    Server.drafting.move(item_titled(lawyer, title).id, item_titled(lawyer, next_title).id)
  )
}

// ## Marking and publishing

pub fn change_titled(lawyer: TestClient, title: Str) -> Change {
  listed_changes = lawyer.send(Server.publishing.plan()).changes.map(it => it.change)
  listed_changes.first_where(it => it.after?.title == title or it.before?.title == title)
    else panic("it hasn't changed")
}

pub fn mark_as(lawyer: TestClient, title: Str, weight: Weight) {
  lawyer.send(Server.publishing.mark(Seen.of(change_titled(lawyer, title)), weight))
}

pub fn mark_all(lawyer: TestClient, weight: Weight) {
  for it in lawyer.send(Server.publishing.plan()).changes.filter(it => it.may_be_minor) {
    lawyer.send(Server.publishing.mark(Seen.of(it.change), weight))
  }
}

pub fn amend(lawyer: TestClient, title: Str, weight: Weight, text: Str) {
  rewrite(lawyer, title, text)
  mark_as(lawyer, title, weight)
}

pub fn explain_change(lawyer: TestClient, title: Str, note: Note) {
  _ = lawyer.send(Server.publishing.explain(change_titled(lawyer, title).id, Edit.of("", note)))
}

pub fn undo_change(lawyer: TestClient, title: Str) {
  _ = lawyer.send(Server.publishing.undo(Seen.of(change_titled(lawyer, title))))
}

pub fn seen_draft(lawyer: TestClient) -> Seen<Proposal> {
  Seen.of(lawyer.send(Server.publishing.plan()).proposal)
}

// This ticks the box to go ahead, if there is one.
pub fn publish_draft(lawyer: TestClient, summary: Summary = "An update.", days: NoticeDays = 30) {
  shown = lawyer.send(Server.publishing.plan())
  _ = lawyer.send(
    Server.publishing.publish(Seen.of(shown.proposal), summary, shown.unreached, days)
  )
}

// ## New editions of the example

pub fn change_usage_data(lawyer: TestClient, days: NoticeDays = 30, to: Str = "where you are") {
  amend(lawyer, "Usage Data", :substantial, "means {to}.")
  publish_draft(lawyer, "We now record your location.", days)
}

pub fn change_fee(lawyer: TestClient, days: NoticeDays = 30) {
  amend(lawyer, "Fee", :substantial, "means $9.")
  publish_draft(lawyer, "A new price.", days)
}

pub fn tidy_disputes(lawyer: TestClient) {
  amend(lawyer, "Disputes", :minor, "Irish law governs these terms.")
  publish_draft(lawyer, "Fewer words.")
}

// ## Agreeing and declining

pub fn standing_of(customer: TestClient) -> Standing {
  customer.send(Server.consenting.standing()) else panic("nothing has been published")
}

pub fn due(customer: TestClient) -> List<Text> {
  shown = standing_of(customer).review
  shown.clauses.map(clause => shown.after.heading_of(clause.id))
}

pub fn agree_to_latest(customer: TestClient) {
  customer.send(Server.consenting.agree(Seen.of(standing_of(customer).offer)))
}

// Returns a new customer, who has agreed to the latest edition.
pub fn agreed(name: Str) -> TestClient {
  customer = joined(name)
  agree_to_latest(customer)
  customer
}

pub fn decline_latest(customer: TestClient, reason: DeclineReason = "") {
  customer.send(Server.declining.decline(Seen.of(standing_of(customer).offer), reason))
}

// ## The clock

// So many times 24 hours after edition 2 was published.
pub fn day(number: Int) -> Moment {
  anonymous().send(Server.editions.whole(2)).published_at + 24h * number
}

pub fn time_now() -> Moment { Moment.from_ms(checkpoint().at) }

pub fn go_to(moment: Moment) { move_clock(moment - time_now()) }

// A session lasts 30 days, so this signs in afresh.
pub fn lawyer_on(number: Int) -> TestClient {
  go_to(day(number))
  signed_in("lee")
}

// ## Deadlines

// Their status in the register, and the day of their deadline. Their record and their own screen
// have to agree.
pub fn stands(name: Str) -> (Status, Int?) {
  admin = signed_in("admin")
  everyone = admin.send(Server.customers.list())
  row = everyone.first_where(it => it.name == name) else panic("they aren't listed")
  listed = Position { status: row.status, deadline: row.deadline }
  expect admin.send(Server.customers.record(row.id)).position == listed
  if row.status != :inactive {
    expect signed_in(name).send(Server.consenting.standing())?.position == listed
  }

  first = day(0)
  (row.status, row.deadline.map(at => (at - first) / 24h))
}

pub fn seen_deadline(lawyer: TestClient, name: Str) -> Seen<Replaced> {
  customer_id = id_of(lawyer, name)
  deadline = lawyer.send(Server.customers.record(customer_id)).position.deadline
  Seen.of(Replaced { customer_id, deadline })
}

pub fn set_days(lawyer: TestClient, name: Str, days: Days) {
  lawyer.send(Server.new_deadlines.set(seen_deadline(lawyer, name), days))
}

// The day on which each was set, and its own day, oldest first. They and a lawyer have to agree.
pub fn new_deadlines_of(name: Str) -> List<(Int, Int)> {
  (admin, first) = (signed_in("admin"), day(0))
  own = signed_in(name).send(Server.new_deadlines.record())
  expect admin.send(Server.customers.record(id_of(admin, name))).new_deadlines == own
  own.reversed().map(it => ((it.set_at - first) / 24h, (it.deadline - first) / 24h))
}

// ## Mail

// What a lawyer reads in their record, oldest first.
pub fn letters(name: Str) -> List<Text> {
  admin = signed_in("admin")
  admin.send(Server.customers.record(id_of(admin, name))).letters.reversed().map(it => {
    delivery = if it.delivery is :sent(_) { "sent" } else { "{it.delivery}" }
    "{it.purpose.name} {it.edition} {delivery}"
  })
}

// Who has been mailed since then, with each mail's kind, edition, clauses and day of deadline.
pub fn mailed(since: Checkpoint) -> List<Text> {
  wait(3s)
  found = since.outgoing_calls("MAIL").map(it => {
    lines = it.body.lines()
    clauses = lines.filter_map(line => line.cut('.').0.to_int())
    date = lines.filter_map(line => line.strip_prefix("Your deadline is "))[0].first_bytes(10)
    days = time.days_between(time.date(day(0)), time.Date.parse(date) else panic("no date"))
    subject = it.header("subject").cut_text(" of ").0
    "{it.text.cut('@').0.replace("MAIL ", "")} {subject}, clauses {clauses} by day {days}"
  })

  found.sorted()
}

// What's mailed as the clock is moved on to that moment.
pub fn mailed_by(moment: Moment) -> List<Text> {
  wait(3s)
  since = checkpoint()
  go_to(moment)
  mailed(since)
}

// ## On the page

pub fn press_publish(tab: BrowserTab) {
  tab.type("Summary for customers", "We collect more.")
  tab.click(css("button", text: "Publish edition 2"))
  tab.click("Publish")
}

pub fn press_undo(tab: BrowserTab, title: Str) {
  tab.click("Undo {title}")
  tab.click(css("dialog button", text: "Undo"))
}

pub fn press_decline(tab: BrowserTab) {
  tab.click("Decline")
  tab.click("Yes, decline")
}

// A time has a narrow space before its "AM", which this makes an ordinary one.
pub fn plain_texts(tab: BrowserTab, selector: Str) -> List<Text> {
  tab.texts(css(selector)).map(it => it.replace("\u{202f}", " "))
}

// Gives the lines of the file, without their quotes.
pub fn download_register(tab: BrowserTab) -> List<Text> {
  tab.click("Download as CSV")
  tab.downloads()[0].text().replace("\"", "").lines().map(line => Text(line))
}
