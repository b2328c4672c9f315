// Undo on a draft by itself. undo_button.tests has the scenes.
import ./changes
import ./draft { AnyId, Draft, Wording, fee, leaving, paying, small_draft }

// ## Where a clause returns

test "a restored clause has its old number, and the terms' new names" {
  published = small_draft().document
  var draft = small_draft()
  for id in [leaving, paying] { draft.remove(id) }
  draft.reword(fee, Wording { title: "Levy", text: "means $5." })
  expect draft.restore(leaving, published) fails e and e.message.contains("Put that back first")
  for id in [paying, leaving] { draft.restore(id, published) }
  expect draft.document.text_of(paying) == "Pay one Levy, or two Levies, each Day."
  draft.restore(fee, published)
  expect draft.document == published
}

test "two clauses return to their old numbers, though the later is put back first" {
  var draft = small_draft()
  (ads, suing) = (
    draft.add(:clause, Wording { title: "Ads", text: "We show ads." }),
    draft.add(:clause, Wording { title: "Suing", text: "Don't." }),
  )
  published = copy draft.document
  for id in [leaving, ads] { draft.remove(id) }
  for id in [ads, leaving] { draft.restore(id, published) }
  expect draft.document.order == [paying, leaving, ads, suing]
}

test "removing clauses and putting them back never reorders them" (toggled: List<AnyId>) {
  var draft = Draft()
  for number in 1..=5 {
    _ = draft.add(:clause, Wording { title: "{number}", text: "Text." })
  }

  published = copy draft.document
  for id in toggled {
    if draft.document.order.has(id) { draft.remove(id) } else { draft.restore(id, published) }
    expect draft.document.order == draft.document.order.sorted()
  }
}

// ## Circles of removed clauses

// "Paying" and "Leaving" refer to each other as published, and have both been removed.
fn without_circle() -> (Draft, Document) {
  var draft = small_draft()
  draft.reword(paying, Wording { title: "Paying", text: "Pay the Fee until [[Leaving]]." })
  draft.begin_next_edition()
  published = copy draft.document
  draft.reword(paying, Wording { title: "Paying", text: "Pay." })
  for id in [leaving, paying] { draft.remove(id) }
  (draft, published)
}

test "a circle stays away while one of its headings is taken, and the refusal says what to do" {
  var (draft, published) = without_circle()
  id = each(paying, leaving)
  rival = draft.add(:clause, Wording { title: "LEAVING", text: "Go." })
  before = copy draft
  expect draft.restore(id, published) fails e
    and e.message == "Another clause is already called “Leaving”. Give it another heading first."
  expect draft == before
  draft.reword(rival, Wording { title: "Going", text: "Go." })
  expect draft.restore(id, published) == [paying, leaving]
}

test "each text of a circle follows the renamings since, or else none comes back" {
  var (draft, published) = without_circle()
  id = each(paying, leaving)
  draft.reword(fee, Wording { title: "Levy", text: "means $5." })
  rival = draft.add(:definition, Wording { title: "the Levy", text: "means $6." })
  before = copy draft
  expect draft.restore(id, published) fails e and e.message.ends_with("Undo that renaming first.")
  expect draft == before

  draft.remove(rival)
  draft.restore(id, published)
  expect draft.document.text_of(paying) == "Pay the Levy until clause 2."
  draft.restore(fee, published)
  expect draft.document == published
}

// Those that lead to `id` and back, going only through `removed`.
fn circle_by_brute_force(links: [(AnyId, AnyId)], removed: [Id], id: Id) -> List<Id> {
  var paths = Set.of(
    links.filter(it => removed.has(it.0) and removed.has(it.1)).map(it => (Int(it.0), Int(it.1)))
  )
  for via in 1..=5 {
    for from in 1..=5 {
      for to in 1..=5 {
        if paths.has((from, via)) and paths.has((via, to)) { paths.add((from, to)) }
      }
    }
  }

  removed.filter(it => it == id or (paths.has((id, it)) and paths.has((it, id))))
}

test "each refusal of a removal's Undo names a step, and following those brings every clause back" (
  links: List<(AnyId, AnyId)>,
  kept: AnyId?,
  undone: List<AnyId>,
) {
  var draft = Draft()
  for id in 1..=5 {
    _ = draft.add(:clause, Wording { title: "{id}", text: "Text." })
  }

  for id in 1..=5 {
    cited = links.filter(it => it.0 == id).map(it => " [[{it.1}]]").join("")
    draft.reword(id, Wording { title: "{id}", text: "Text.{cited}" })
  }

  draft.begin_next_edition()
  published = copy draft.document
  for id in 1..=5 { draft.reword(id, Wording { title: "{id}", text: "Text." }) }
  for id in published.order.filter(it => kept != it) { draft.remove(id) }

  for first in undone.map(it => Int(it)) + published.order {
    var waiting: List<Id> = [first]
    while waiting.last() is some(last) {
      (id, before) = (copy last, copy draft)
      removed = published.order.filter(it => not before.document.order.has(it))
      circle = circle_by_brute_force(links, removed, id)
      draft.restore(id, published) catch refusal {
        expect draft == before and refusal.message.ends_with("”. Put that back first.")
        named = removed.first_where(it => refusal.message.contains("“{it}”")) else panic("no step")
        expect not waiting.has(named) and not circle.has(named)
        if circle.size > 1 {
          var tried = copy draft
          expect tried.restore(named, published).has(named)
        }

        waiting.push(named)
        continue
      }

      expect draft.document.order == (before.document.order + circle).sorted()
      expect circle.all(it => draft.existing(it) == published.provision(it))
      _ = waiting.pop()
    }
  }

  expect draft.document == published
}

// ## What becomes of each text

test "undoing a renaming keeps the other edits and renamings" {
  var draft = small_draft()
  day = draft.add(:definition, Wording { title: "Day", text: "means a weekday." })
  published = copy draft.document
  draft.reword(fee, Wording { title: "Late Fee", text: "means $5." })
  draft.reword(day, Wording { title: "Week", text: "means 7 days." })
  draft.reword(leaving, Wording { title: "Leaving", text: "No Late Fee is due." })
  draft.restore(fee, published)
  expect draft.document.text_of(paying) == "Pay one Fee, or two Fees, each Week."
  expect draft.document.text_of(leaving) == "No Fee is due."
}

test "undoing one change leaves the words that another term's renaming gave a text" {
  var draft = small_draft()
  draft.begin_next_edition()
  published = copy draft.document
  day = draft.add(:definition, Wording { title: "Day", text: "means a weekday." })
  draft.reword(day, Wording { title: "Week", text: "means 7 days." })
  if each(true, false) { draft.remove(day) }
  draft.reword(fee, Wording { title: "Levy", text: "means $5." })
  draft.restore(fee, published)
  expect draft.document.text_of(paying) == "Pay one Fee, or two Fees, each Week."
}

test "a restored clause follows its term, even if another has taken the old name" {
  var draft = small_draft()
  day = draft.add(:definition, Wording { title: "Day", text: "means a weekday." })
  published = copy draft.document
  draft.reword(fee, Wording { title: "Levy", text: "means $5." })
  draft.reword(day, Wording { title: "Fee", text: "means a weekday." })
  draft.restore(paying, published)
  expect draft.document.text_of(paying) == "Pay one Levy, or two Levies, each Fee."
}

table NewName | text: Str {
  late_fee    | "Late Fee"
  late_charge | "Late Charge"
  dues        | "Dues"
  working_day | "Working Day"
  week        | "WEEK"
}

// With no name, the term is removed.
data Fate { is_of_day: Bool, name: NewName? }

test "undoing any renamings gives back each published text, but for one that was retyped" (
  fates: List<Fate>,
  is_day_first: Bool,
) {
  var draft = small_draft()
  day = draft.add(:definition, Wording { title: "Day", text: "means a weekday." })
  _ = draft.add(:clause, Wording {
    title: "Owing",
    text: "Late Fees and Dues grow each Working Day.",
  })

  draft.begin_next_edition()
  published = copy draft.document

  draft.reword(leaving, Wording { title: "Leaving", text: "Retyped, with a Fee." })
  for fate in fates {
    id = if fate.is_of_day { day } else { fee }
    if fate.name is some(name) {
      draft.reword(id, Wording { title: name.text, text: "means more." }) catch _ { continue }
    } else {
      draft.remove(id)
    }
  }

  // The second's new name may be in the first's way, but only if it stops a renaming by hand too.
  (first, second) = if is_day_first { (day, fee) } else { (fee, day) }
  draft.restore(first, published) catch refusal {
    by_hand = Wording { title: published.provision(first).title, text: "means more." }
    expect draft.reword(first, by_hand) fails e and e.message == refusal.message
    draft.reword(second, Wording { title: "Levy", text: "means more." })
    draft.restore(first, published)
  }

  draft.restore(second, published)

  expect changes.changed_ids(published.provisions, draft.document.provisions) == [leaving]
  expect draft.document.text_of(leaving).starts_with("Retyped")
}

// ## Names that run into each other

table Name    | text: Str {
  term        | "Term"
  terms       | "Terms"
  period      | "Period"
  fee         | "Fee"
  term_fee    | "Term Fee"
  annual_term | "Annual Term"
}

table Sentence | text: Str {
  one_term     | "One Term."
  all_terms    | "All Terms."
  all_periods  | "All Periods."
  term_fee     | "The Annual Term Fee."
  annual_fee   | "The Annual Fee."
  mixed        | "The Fee for all Periods."
}

type TermId = Int where 1 <= it <= 3
type ClauseId = Int where 4 <= it <= 5
type Step = rename(TermId, Name) | retype(ClauseId, Sentence) | remove(ClauseId)
type Steps = List<Step> where 1 <= it.size <= 6

fn rename(edit draft: Draft, id: Id, title: Str) {
  draft.reword(id, Wording { ..draft.wording_of(id), title })
}

fn take_step(edit draft: Draft, step: Step) {
  match step {
    :rename(id, name) => rename(edit draft, id, name.text)
    :retype(id, sentence) => draft.reword(id, Wording { title: "{id}", text: sentence.text })
    :remove(id) => draft.remove(id)
  }
}

// Whether the term could be renamed by hand, if that were the only clause.
fn lets_rename(take draft: Draft, clause: Id, term: Id, title: Str) -> Bool {
  draft.remove(9 - clause)
  rename(edit draft, term, title) catch _ { return false }
  true
}

fn expect_safe_undo(before: Draft, published: Document, id: Id, done: [Step]) {
  title = published.provision(id).title
  renamed = [1, 2, 3].filter(it => before.existing(it).title != published.provision(it).title)
  var after = copy before
  after.restore(id, published) catch refusal {
    expect after == before

    // With no other renaming left to blame, it's a text that something else has changed.
    if renamed.all(it => it == id) {
      clause = if refusal.message.contains(". 4, ") { 4 } else { 5 }
      expect not lets_rename(before, clause, id, title)
      expect done.any(step => match step {
        :rename(other, _) => other != id
        :retype(other, _) => other == clause
        :remove(_) => false
      })
    }

    return
  }

  for clause in after.document.order {
    (text, uses) = (after.document.text_of(clause), after.existing(clause).terms())
    is_rewritten = not before.document.order.has(clause) or text != before.document.text_of(clause)
    if text == published.text_of(clause) or not is_rewritten { continue }
    if clause == id {
      expect published.provision(id).terms().all(it => uses.has(it) or not renamed.has(it))
    } else {
      expect uses.has(id) or not before.existing(clause).terms().has(id)
      expect lets_rename(before, clause, id, title) or renamed.size > 1
    }
  }
}

test "a text that Undo rewrites keeps its terms, or gets its published words back" (
  names: (Name, Name, Name),
  texts: (Sentence, Sentence),
  steps: Steps,
) {
  var draft = Draft(), done = List<Step>()
  for name in Set.of([names.0, names.1, names.2, :term, :terms, :fee]).keys()[..3] {
    _ = draft.add(:definition, Wording { title: name.text, text: "means $1." })
  }

  for (title, sentence) in [("4", texts.0), ("5", texts.1)] {
    _ = draft.add(:clause, Wording { title, text: sentence.text })
  }

  draft.begin_next_edition()
  published = copy draft.document
  for step in steps {
    take_step(edit draft, step) catch _ { continue }
    done.push(step)
    for id in changes.changed_ids(published.provisions, draft.document.provisions) {
      was = published.provision(id)
      is_free = (draft.document.find(was.kind, was.title) else id) == id
      if is_free { expect_safe_undo(draft, published, id, done) }
    }
  }
}

// Publishes these definitions, and then a clause that has the next id.
fn published_with(names: [Str], text: Str) -> Draft {
  var draft = Draft()
  for title in names {
    _ = draft.add(:definition, Wording { title, text: "means $1." })
  }

  _ = draft.add(:clause, Wording { title: "Owing", text })
  draft.begin_next_edition()
  draft
}

test "a text that gets its published words back is never in the way, even if it was retyped" {
  var draft = published_with(["Term", "Terms"], "All Terms.")
  published = copy draft.document
  rename(edit draft, 1, "Period")
  draft.reword(3, Wording { title: "Owing", text: "All Periods." })
  draft.restore(1, published)
  expect draft.document == published
}

test "two renamings that each made an overlap in one text can be undone, in either order" {
  var draft = published_with(["Fee", "Charge", "Annual Plan"], "Annual Fee, Annual Charge.")
  published = copy draft.document
  rename(edit draft, 1, "Plan Fee")
  rename(edit draft, 2, "Plan Charge")
  for id in each([1, 2], [2, 1]) { draft.restore(id, published) }
  expect draft.document == published
}

test "Undo is refused if a text that keeps another renaming would lose the term" {
  var draft = published_with(["Term", "Day"], "All Terms, each Day.")
  published = copy draft.document
  rename(edit draft, 1, "Period")
  rename(edit draft, 2, "Week")
  _ = draft.add(:definition, Wording { title: "Terms", text: "means this." })
  expect draft.restore(1, published) fails e
    and e.message.starts_with("In 1. Owing, the name “Term”")
  for id in [2, 1] { draft.restore(id, published) }
  expect draft.document.text_of(3) == "All Terms, each Day."
}

test "Undo waits while another term's new name would swallow the old one" {
  var draft = published_with(["Fee", "Day"], "A Fee each Working Day.")
  published = copy draft.document
  rename(edit draft, 2, "Week")
  rename(edit draft, 1, "Working Day")
  expect draft.restore(2, published) fails e and e.message.contains("“Day” would be taken")
  for id in [1, 2] { draft.restore(id, published) }
  expect draft.document == published
}

test "a clause is put back with a new name only if no name that's still defined shares its words" {
  var draft = published_with(["Annual Plan", "Plan Fee"], "The Annual Plan Fee.")
  published = copy draft.document
  draft.remove(3)
  rename(edit draft, 1, "Bundle")
  expect draft.restore(3, published) fails e and e.message.contains("part of another name")
  draft.remove(2)
  draft.restore(3, published)
  expect draft.document.text_of(3) == "The Bundle Fee."
}
