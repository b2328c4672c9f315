import ../share/glossary { Gap, Place }

const fee = 1
const paying = 2
const leaving = 3

fn small_draft() -> Draft {
  var draft = Draft()
  _ = draft.add(:definition, Wording { title: "“Fee”", text: "means $5." })
  _ = draft.add(:clause, Wording { title: "Paying", text: "Pay one Fee, or two Fees, each Day." })
  _ = draft.add(:clause, Wording { title: "Leaving", text: "See [[Paying]]." })
  draft
}

test "a new definition is found in the clauses that already use its name" {
  var draft = small_draft()
  day = draft.add(:definition, Wording { title: "Day", text: "means a weekday." })
  expect draft.document.provision(paying).terms() == [fee, fee, day]
}

test "renaming a term rewrites its mentions, and renaming a clause keeps its references" {
  var draft = small_draft()
  draft.reword(fee, Wording { title: "Levy", text: "means $5." })
  expect draft.document.text_of(paying) == "Pay one Levy, or two Levies, each Day."
  draft.reword(paying, Wording { ..draft.wording_of(paying), title: "Payment" })
  expect draft.wording_of(leaving).text == "See [[Payment]]."
}

test "a mention is rewritten unless the whole of it is part of the new name" {
  (old_name, new_name, before, after) = each(
    ("Late Charge", "Charge", "A Late Charge.", "A Charge."),
    ("Charge", "Late Charge", "A late Charge.", "A late Late Charge."),
    ("Charge", "Late Charge", "Late [[Paying]]Charge.", "Late [[Paying]]Late Charge."),
    ("charge", "late charge", "Late\u{2011}charge, charge.", "Late\u{2011}charge, late charge."),
    ("Cap", "Fee Cap", "The Fee Cap, a Cap.", "The Fee Cap, a Fee Cap."),
  )
  var draft = small_draft()
  term = draft.add(:definition, Wording { title: old_name, text: "means $1." })
  clause = draft.add(:clause, Wording { title: "Owing", text: before })
  draft.reword(term, Wording { title: new_name, text: "means $1." })
  expect draft.wording_of(clause).text == after
}

test "undoing a renaming keeps the other edits and renamings" {
  var draft = small_draft()
  day = draft.add(:definition, Wording { title: "Day", text: "means a weekday." })
  published = copy draft.document
  draft.reword(fee, Wording { title: "Late Fee", text: "means $5." })
  draft.reword(day, Wording { title: "Week", text: "means 7 days." })
  draft.reword(leaving, Wording { title: "Leaving", text: "No Late Fee is due." })
  draft.restore(fee, published)
  expect draft.document.text_of(paying) == "Pay one Fee, or two Fees, each Week."
  expect draft.document.text_of(leaving) == "No Fee is due."
}

test "undoing one change leaves the words that another term's renaming gave a text" {
  var draft = small_draft()
  draft.begin_next_edition()
  published = copy draft.document
  day = draft.add(:definition, Wording { title: "Day", text: "means a weekday." })
  draft.reword(day, Wording { title: "Week", text: "means 7 days." })
  if each(true, false) { draft.remove(day) }
  draft.reword(fee, Wording { title: "Levy", text: "means $5." })
  draft.restore(fee, published)
  expect draft.document.text_of(paying) == "Pay one Fee, or two Fees, each Week."
}

test "a restored clause follows its term, even if another has taken the old name" {
  var draft = small_draft()
  day = draft.add(:definition, Wording { title: "Day", text: "means a weekday." })
  published = copy draft.document
  draft.reword(fee, Wording { title: "Levy", text: "means $5." })
  draft.reword(day, Wording { title: "Fee", text: "means a weekday." })
  draft.restore(paying, published)
  expect draft.document.text_of(paying) == "Pay one Levy, or two Levies, each Fee."
}

test "a title has to be usable, and not taken" {
  var draft = small_draft()
  title: Text = each("paying", " ", "A [b]", "x".repeat(101))
  expect draft.add(:clause, Wording { title, text: "Text." }) fails e and e.kind is :invalid
}

test "a name loses the quotes that are round it, and none of its own" {
  (opening, closing) =
    each(("", ""), ("\"", "\""), ("“", "”"), ("'", "'"), ("‘", "’"), ("“ ‘", "’ ”"))
  name = each("Fee", "Members’", "Plan “A”", "‘A’ Share", "User's File")
  var draft = Draft()
  id = draft.add(:definition, Wording { title: "{opening}{name}{closing}", text: "means $1." })
  expect draft.existing(id).title == name
}

test "a name loses a double quote that was pasted without its partner" {
  var draft = Draft()
  id = draft.add(:definition, Wording { title: each("“Fee", "Fee”"), text: "means $1." })
  expect draft.existing(id).title == "Fee"
}

test "a clause can't be removed while another refers to it" {
  var draft = small_draft()
  expect draft.remove(paying) fails e
    and e.message == "2. Leaving refers to this clause. Reword that first."
}

test "rewording a change takes away its mark, but keeps its note and the other marks" {
  published = small_draft().document.provisions
  var draft = small_draft()
  draft.reword(fee, Wording { title: "Fee", text: "means $5.00." })
  draft.remove(leaving)
  for id in [fee, leaving] { draft.set_weight(id, :minor) }
  draft.set_note(fee, "Tidier.")
  draft.reword(fee, Wording { title: "Fee", text: "means $500." })
  expect draft.marks(published).keys() == [leaving] and draft.note_on(fee) == "Tidier."
}

test "a restored clause has its old number, and the terms' new names" {
  published = small_draft().document
  var draft = small_draft()
  for id in [leaving, paying] { draft.remove(id) }
  draft.reword(fee, Wording { title: "Levy", text: "means $5." })
  expect draft.restore(leaving, published) fails e and e.message.contains("Put that back first")
  for id in [paying, leaving] { draft.restore(id, published) }
  expect draft.document.text_of(paying) == "Pay one Levy, or two Levies, each Day."
  draft.restore(fee, published)
  expect draft.document == published
}

test "two clauses return to their old numbers, though the later is put back first" {
  var draft = small_draft()
  (ads, suing) = (
    draft.add(:clause, Wording { title: "Ads", text: "We show ads." }),
    draft.add(:clause, Wording { title: "Suing", text: "Don't." }),
  )
  published = copy draft.document
  for id in [leaving, ads] { draft.remove(id) }
  for id in [ads, leaving] { draft.restore(id, published) }
  expect draft.document.order == [paying, leaving, ads, suing]
}

type AnyId = Int where 1 <= it <= 5

test "removing clauses and putting them back never reorders them" (toggled: List<AnyId>) {
  var draft = Draft()
  for number in 1..=5 {
    _ = draft.add(:clause, Wording { title: "{number}", text: "Text." })
  }

  published = copy draft.document
  for id in toggled {
    if draft.document.order.has(id) { draft.remove(id) } else { draft.restore(id, published) }
    expect draft.document.order == draft.document.order.sorted()
  }
}

// "Paying" and "Leaving" refer to each other as published, and have both been removed.
fn without_circle() -> (Draft, Document) {
  var draft = small_draft()
  draft.reword(paying, Wording { title: "Paying", text: "Pay the Fee until [[Leaving]]." })
  draft.begin_next_edition()
  published = copy draft.document
  draft.reword(paying, Wording { title: "Paying", text: "Pay." })
  for id in [leaving, paying] { draft.remove(id) }
  (draft, published)
}

test "a circle stays away while one of its headings is taken, and the refusal says what to do" {
  var (draft, published) = without_circle()
  id = each(paying, leaving)
  rival = draft.add(:clause, Wording { title: "LEAVING", text: "Go." })
  before = copy draft
  expect draft.restore(id, published) fails e
    and e.message == "Another clause is already called “Leaving”. Give it another heading first."
  expect draft == before
  draft.reword(rival, Wording { title: "Going", text: "Go." })
  expect draft.restore(id, published) == [paying, leaving]
}

test "each text of a circle follows the renamings since, or else none comes back" {
  var (draft, published) = without_circle()
  id = each(paying, leaving)
  draft.reword(fee, Wording { title: "Levy", text: "means $5." })
  rival = draft.add(:definition, Wording { title: "the Levy", text: "means $6." })
  before = copy draft
  expect draft.restore(id, published) fails e and e.message.ends_with("Undo that renaming first.")
  expect draft == before

  draft.remove(rival)
  draft.restore(id, published)
  expect draft.document.text_of(paying) == "Pay the Levy until clause 2."
  draft.restore(fee, published)
  expect draft.document == published
}

// Those that lead to `id` and back, going only through `removed`.
fn circle_by_brute_force(links: [(AnyId, AnyId)], removed: [Id], id: Id) -> List<Id> {
  var paths = Set.of(
    links.filter(it => removed.has(it.0) and removed.has(it.1)).map(it => (Int(it.0), Int(it.1)))
  )
  for via in 1..=5 {
    for from in 1..=5 {
      for to in 1..=5 {
        if paths.has((from, via)) and paths.has((via, to)) { paths.add((from, to)) }
      }
    }
  }

  removed.filter(it => it == id or (paths.has((id, it)) and paths.has((it, id))))
}

test "each refusal of a removal's Undo names a step, and following those brings every clause back" (
  links: List<(AnyId, AnyId)>,
  kept: AnyId?,
  undone: List<AnyId>,
) {
  var draft = Draft()
  for id in 1..=5 {
    _ = draft.add(:clause, Wording { title: "{id}", text: "Text." })
  }

  for id in 1..=5 {
    cited = links.filter(it => it.0 == id).map(it => " [[{it.1}]]").join("")
    draft.reword(id, Wording { title: "{id}", text: "Text.{cited}" })
  }

  draft.begin_next_edition()
  published = copy draft.document
  for id in 1..=5 { draft.reword(id, Wording { title: "{id}", text: "Text." }) }
  for id in published.order.filter(it => kept != it) { draft.remove(id) }

  for first in undone.map(it => Int(it)) + published.order {
    var waiting: List<Id> = [first]
    while waiting.last() is some(last) {
      (id, before) = (copy last, copy draft)
      removed = published.order.filter(it => not before.document.order.has(it))
      circle = circle_by_brute_force(links, removed, id)
      draft.restore(id, published) catch refusal {
        expect draft == before and refusal.message.ends_with("”. Put that back first.")
        named = removed.first_where(it => refusal.message.contains("“{it}”")) else panic("no step")
        expect not waiting.has(named) and not circle.has(named)
        if circle.size > 1 {
          var tried = copy draft
          expect tried.restore(named, published).has(named)
        }

        waiting.push(named)
        continue
      }

      expect draft.document.order == (before.document.order + circle).sorted()
      expect circle.all(it => draft.existing(it) == published.provision(it))
      _ = waiting.pop()
    }
  }

  expect draft.document == published
}

table Phrase | text: Str {
  fee        | "Fee"
  fees       | "Fees"
  day        | "Day"
  late_fee   | "Late Fee"
  paying     | "[[Paying]]"
  leaving    | "[[Leaving]]"
}

type Step =
  | add(Kind, Phrase, Phrase)
  | reword(AnyId, Phrase, Phrase)
  | remove(AnyId)
  | move(AnyId, AnyId?)
  | restore(AnyId)

fn take_step(edit draft: Draft, step: Step) {
  match step {
    :add(kind, title, text) => _ = draft.add(kind, Wording { title: title.text, text: text.text })
    :reword(id, title, text) => draft.reword(id, Wording { title: title.text, text: text.text })
    :remove(id) => draft.remove(id)
    :move(id, before) => draft.move(id, before)
    :restore(id) => draft.restore(id, small_draft().document)
  }
}

test "any edit leaves a whole document, or is refused and changes nothing" (steps: List<Step>) {
  var draft = small_draft()
  for step in steps {
    before = copy draft
    take_step(edit draft, step) catch _ { expect draft == before }
    expect draft.document.is_whole()
    expect draft.document.is_linked()  // The store would refuse to publish it otherwise.
  }
}

// A term, and a longer name that contains it.
table Names | old_one: Str | old_many: Str | one: Str          | many: Str {
  at_end    | "Fee"        | "Fees"        | "Late Fee"        | "Late Fees"
  at_start  | "Fee"        | "Fees"        | "Fee Cap"         | "Fee Caps"
  inside    | "Party"      | "Parties"     | "Third Party App" | "Third Party Apps"
  twice     | "Day"        | "Days"        | "Day by Day Rate" | "Day by Day Rates"
  before_of | "Bill"       | "Bills"       | "Bill of Sale"    | "Bills of Sale"
  after_of  | "Sale"       | "Sales"       | "Bill of Sale"    | "Bills of Sale"
  owned     | "File"       | "Files"       | "User's File"     | "User's Files"
  small     | "fee"        | "fees"        | "late fee"        | "late fees"
}

type Passage =
  | old_name(is_plural: Bool, place: Place)
  | new_name(is_plural: Bool, place: Place, gap: Gap, is_curly: Bool)
  | reference

// How it reads before the renaming, and how it should read after.
fn Passage.texts(self, names: Names) -> (Text, Text) {
  match self {
    :old_name(false, place) => (place.write(names.old_one), place.write(names.one))
    :old_name(true, place) => (place.write(names.old_many), place.write(names.many))
    :new_name(is_plural, place, gap, is_curly) => {
      name = place.write(if is_plural { names.many } else { names.one })
      text = name.replace(" ", gap.text).replace("'", if is_curly { "\u{2019}" } else { "'" })
      (text, text)
    }
    :reference => ("[[Paying]]", "[[Paying]]")
  }
}

test "a renaming writes the new name once for each mention, and can be undone" (
  names: Names,
  passages: List<Passage>,
  is_removed_meanwhile: Bool,
) {
  before = "So: {passages.map(it => it.texts(names).0).join(", ")}."
  after = "So: {passages.map(it => it.texts(names).1).join(", ")}."
  var draft = Draft()
  _ = draft.add(:clause, Wording { title: "Paying", text: "Pay." })
  term = draft.add(:definition, Wording { title: names.old_one, text: before })
  other_term = draft.add(:definition, Wording { title: "Debt", text: before })
  clause = draft.add(:clause, Wording { title: "Owing", text: before })
  published = copy draft.document

  if is_removed_meanwhile { draft.remove(clause) }
  draft.reword(term, Wording { title: names.one, text: before })
  if is_removed_meanwhile { draft.restore(clause, published) }
  for id in [term, other_term, clause] {
    expect draft.wording_of(id).text == after
    expect draft.existing(id).terms() == List.filled(passages.count(it => it != :reference), term)
  }

  draft.restore(term, published)
  expect draft.document == published
}

table NewName | text: Str {
  late_fee    | "Late Fee"
  late_charge | "Late Charge"
  dues        | "Dues"
  working_day | "Working Day"
  week        | "WEEK"
}

// With no name, the term is removed.
data Fate { is_of_day: Bool, name: NewName? }

test "undoing any renamings gives back each published text, but for one that was retyped" (
  fates: List<Fate>,
  is_day_first: Bool,
) {
  var draft = small_draft()
  day = draft.add(:definition, Wording { title: "Day", text: "means a weekday." })
  _ = draft.add(:clause, Wording {
    title: "Owing",
    text: "Late Fees and Dues grow each Working Day.",
  })

  draft.begin_next_edition()
  published = copy draft.document

  draft.reword(leaving, Wording { title: "Leaving", text: "Retyped, with a Fee." })
  for fate in fates {
    id = if fate.is_of_day { day } else { fee }
    if fate.name is some(name) {
      draft.reword(id, Wording { title: name.text, text: "means more." }) catch _ { continue }
    } else {
      draft.remove(id)
    }
  }

  // The second's new name may be in the first's way, but only if it stops a renaming by hand too.
  (first, second) = if is_day_first { (day, fee) } else { (fee, day) }
  draft.restore(first, published) catch refusal {
    by_hand = Wording { title: published.provision(first).title, text: "means more." }
    expect draft.reword(first, by_hand) fails e and e.message == refusal.message
    draft.reword(second, Wording { title: "Levy", text: "means more." })
    draft.restore(first, published)
  }

  draft.restore(second, published)

  expect changes.changed_ids(published.provisions, draft.document.provisions) == [leaving]
  expect draft.document.text_of(leaving).starts_with("Retyped")
}

const close_names: List<Text> = ["Plan", "Fee", "Fees", "Annual Plan", "Plan Fee"]

test "a text that used a term still does once that's renamed, whatever else is defined" {
  (old_name, new_name, rival) =
    (close_names[each(0..5)], close_names[each(0..5)], close_names[each(0..5)])
  if rival == old_name or rival == new_name { return }
  for text in ["{old_name}", "{old_name}s", "Annual {old_name}", "{old_name} Fee"] {
    var draft = Draft()
    term = draft.add(:definition, Wording { title: old_name, text: "means $1." })
    _ = draft.add(:definition, Wording { title: rival, text: "means $2." })
    clause = draft.add(:clause, Wording { title: "Owing", text })
    before = copy draft
    draft.reword(term, Wording { title: new_name, text: "means $1." }) catch _ {
      expect draft == before
    }

    if before.existing(clause).terms().has(term) { expect draft.existing(clause).terms().has(term) }
  }
}
