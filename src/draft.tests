import ../share/glossary { Gap, Place }

pub const fee = 1
pub const paying = 2
pub const leaving = 3

pub fn small_draft() -> Draft {
  var draft = Draft()
  _ = draft.add(:definition, Wording { title: "“Fee”", text: "means $5." })
  _ = draft.add(:clause, Wording { title: "Paying", text: "Pay one Fee, or two Fees, each Day." })
  _ = draft.add(:clause, Wording { title: "Leaving", text: "See [[Paying]]." })
  draft
}

test "a new definition is found in the clauses that already use its name" {
  var draft = small_draft()
  day = draft.add(:definition, Wording { title: "Day", text: "means a weekday." })
  expect draft.document.provision(paying).terms() == [fee, fee, day]
}

test "renaming a term rewrites its mentions, and renaming a clause keeps its references" {
  var draft = small_draft()
  draft.reword(fee, Wording { title: "Levy", text: "means $5." })
  expect draft.document.text_of(paying) == "Pay one Levy, or two Levies, each Day."
  draft.reword(paying, Wording { ..draft.wording_of(paying), title: "Payment" })
  expect draft.wording_of(leaving).text == "See [[Payment]]."
}

test "a mention is rewritten unless the whole of it is part of the new name" {
  (old_name, new_name, before, after) = each(
    ("Late Charge", "Charge", "A Late Charge.", "A Charge."),
    ("Charge", "Late Charge", "A late Charge.", "A late Late Charge."),
    ("Charge", "Late Charge", "Late [[Paying]]Charge.", "Late [[Paying]]Late Charge."),
    ("charge", "late charge", "Late\u{2011}charge, charge.", "Late\u{2011}charge, late charge."),
    ("Cap", "Fee Cap", "The Fee Cap, a Cap.", "The Fee Cap, a Fee Cap."),
  )
  var draft = small_draft()
  term = draft.add(:definition, Wording { title: old_name, text: "means $1." })
  clause = draft.add(:clause, Wording { title: "Owing", text: before })
  draft.reword(term, Wording { title: new_name, text: "means $1." })
  expect draft.wording_of(clause).text == after
}

test "a title has to be usable, and not taken" {
  var draft = small_draft()
  title: Text = each("paying", " ", "A [b]", "x".repeat(101))
  expect draft.add(:clause, Wording { title, text: "Text." }) fails e and e.kind is :invalid
}

test "a name loses the quotes that are round it, and none of its own" {
  (opening, closing) =
    each(("", ""), ("\"", "\""), ("“", "”"), ("'", "'"), ("‘", "’"), ("“ ‘", "’ ”"))
  name = each("Fee", "Members’", "Plan “A”", "‘A’ Share", "User's File")
  var draft = Draft()
  id = draft.add(:definition, Wording { title: "{opening}{name}{closing}", text: "means $1." })
  expect draft.existing(id).title == name
}

test "a name loses a double quote that was pasted without its partner" {
  var draft = Draft()
  id = draft.add(:definition, Wording { title: each("“Fee", "Fee”"), text: "means $1." })
  expect draft.existing(id).title == "Fee"
}

test "a clause can't be removed while another refers to it" {
  var draft = small_draft()
  expect draft.remove(paying) fails e
    and e.message == "2. Leaving refers to this clause. Reword that first."
}

test "rewording a change takes away its mark, but keeps its note and the other marks" {
  published = small_draft().document.provisions
  var draft = small_draft()
  draft.reword(fee, Wording { title: "Fee", text: "means $5.00." })
  draft.remove(leaving)
  for id in [fee, leaving] { draft.set_weight(id, :minor) }
  draft.set_note(fee, "Tidier.")
  draft.reword(fee, Wording { title: "Fee", text: "means $500." })
  expect draft.marks(published).keys() == [leaving] and draft.note_on(fee) == "Tidier."
}

pub type AnyId = Int where 1 <= it <= 5

table Phrase | text: Str {
  fee        | "Fee"
  fees       | "Fees"
  day        | "Day"
  late_fee   | "Late Fee"
  paying     | "[[Paying]]"
  leaving    | "[[Leaving]]"
}

type Step =
  | add(Kind, Phrase, Phrase)
  | reword(AnyId, Phrase, Phrase)
  | remove(AnyId)
  | move(AnyId, AnyId?)
  | restore(AnyId)

fn take_step(edit draft: Draft, step: Step) {
  match step {
    :add(kind, title, text) => _ = draft.add(kind, Wording { title: title.text, text: text.text })
    :reword(id, title, text) => draft.reword(id, Wording { title: title.text, text: text.text })
    :remove(id) => draft.remove(id)
    :move(id, before) => draft.move(id, before)
    :restore(id) => draft.restore(id, small_draft().document)
  }
}

test "any edit leaves a whole document, or is refused and changes nothing" (steps: List<Step>) {
  var draft = small_draft()
  for step in steps {
    before = copy draft
    take_step(edit draft, step) catch _ { expect draft == before }
    expect draft.document.is_whole()
    expect draft.document.is_linked()  // The store would refuse to publish it otherwise.
  }
}

// A term, and a longer name that contains it.
table Names | old_one: Str | old_many: Str | one: Str          | many: Str {
  at_end    | "Fee"        | "Fees"        | "Late Fee"        | "Late Fees"
  at_start  | "Fee"        | "Fees"        | "Fee Cap"         | "Fee Caps"
  inside    | "Party"      | "Parties"     | "Third Party App" | "Third Party Apps"
  twice     | "Day"        | "Days"        | "Day by Day Rate" | "Day by Day Rates"
  before_of | "Bill"       | "Bills"       | "Bill of Sale"    | "Bills of Sale"
  after_of  | "Sale"       | "Sales"       | "Bill of Sale"    | "Bills of Sale"
  owned     | "File"       | "Files"       | "User's File"     | "User's Files"
  small     | "fee"        | "fees"        | "late fee"        | "late fees"
}

type Passage =
  | old_name(is_plural: Bool, place: Place)
  | new_name(is_plural: Bool, place: Place, gap: Gap, is_curly: Bool)
  | reference

// How it reads before the renaming, and how it should read after.
fn Passage.texts(self, names: Names) -> (Text, Text) {
  match self {
    :old_name(false, place) => (place.write(names.old_one), place.write(names.one))
    :old_name(true, place) => (place.write(names.old_many), place.write(names.many))
    :new_name(is_plural, place, gap, is_curly) => {
      name = place.write(if is_plural { names.many } else { names.one })
      text = name.replace(" ", gap.text).replace("'", if is_curly { "\u{2019}" } else { "'" })
      (text, text)
    }
    :reference => ("[[Paying]]", "[[Paying]]")
  }
}

test "a renaming writes the new name once for each mention, and can be undone" (
  names: Names,
  passages: List<Passage>,
  is_removed_meanwhile: Bool,
) {
  before = "So: {passages.map(it => it.texts(names).0).join(", ")}."
  after = "So: {passages.map(it => it.texts(names).1).join(", ")}."
  var draft = Draft()
  _ = draft.add(:clause, Wording { title: "Paying", text: "Pay." })
  term = draft.add(:definition, Wording { title: names.old_one, text: before })
  other_term = draft.add(:definition, Wording { title: "Debt", text: before })
  clause = draft.add(:clause, Wording { title: "Owing", text: before })
  published = copy draft.document

  if is_removed_meanwhile { draft.remove(clause) }
  draft.reword(term, Wording { title: names.one, text: before })
  if is_removed_meanwhile { draft.restore(clause, published) }
  for id in [term, other_term, clause] {
    expect draft.wording_of(id).text == after
    expect draft.existing(id).terms() == List.filled(passages.count(it => it != :reference), term)
  }

  draft.restore(term, published)
  expect draft.document == published
}

const close_names: List<Text> = ["Plan", "Fee", "Fees", "Annual Plan", "Plan Fee"]

test "a text that used a term still does once that's renamed, whatever else is defined" {
  (old_name, new_name, rival) =
    (close_names[each(0..5)], close_names[each(0..5)], close_names[each(0..5)])
  if rival == old_name or rival == new_name { return }
  for text in ["{old_name}", "{old_name}s", "Annual {old_name}", "{old_name} Fee"] {
    var draft = Draft()
    term = draft.add(:definition, Wording { title: old_name, text: "means $1." })
    _ = draft.add(:definition, Wording { title: rival, text: "means $2." })
    clause = draft.add(:clause, Wording { title: "Owing", text })
    before = copy draft
    draft.reword(term, Wording { title: new_name, text: "means $1." }) catch _ {
      expect draft == before
    }

    if before.existing(clause).terms().has(term) { expect draft.existing(clause).terms().has(term) }
  }
}
