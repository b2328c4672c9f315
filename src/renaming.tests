// Renames terms whose names run into each other. What a text uses is judged by the slow model.
import ../share/document { Document }
import ../share/glossary { Phrase, Word, cut_from, typed_out, uses_in }
import ./changes
import ./draft { Draft, Wording }

// The clause has id 1, and the names have ids from 2 up.
fn draft_with(names: [Phrase], words: [Word]) -> Draft {
  var draft = Draft()
  _ = draft.add(:clause, Wording { title: "Owing", text: typed_out(words) })
  for name in names { _ = draft.add(:definition, defining(name)) }
  draft
}

fn defining(name: Phrase) -> Wording { Wording { title: typed_out(name), text: "means $1." } }

fn words_of(draft: Draft, id: Id) -> List<Word> {
  draft.document.text_of(id).words().list().filter_map(word => Word.from_name(word))
}

fn times_spelled(name: Phrase, words: [Word]) -> Int { uses_in([name], words).size }

test "a renaming keeps the words of every other name, or is refused for a reason" (
  words: List<Word>,
  cuts: List<(u8, u8)>,
  new_name: Phrase,
) {
  names = Set.of(cut_from(words, cuts)).keys()
  if names.is_empty() or names.has(new_name) { return }
  uses = uses_in(names, words)
  for renamed in 0..names.size {
    var draft = draft_with(names, words), new_names = copy names
    new_names[renamed] = new_name
    (before, own) = (copy draft, uses.filter(it => it.id == renamed))
    draft.reword(renamed + 2, defining(new_name)) catch refusal {
      expect draft == before and refusal.message.starts_with("In 1. Owing, ")
      is_shared = own.any(
        it => uses.any(other => other != it and other.start < it.end and it.start < other.end)
      )
      may_be_swallowed = names.any(name => times_spelled(new_name, name) > 0)
      expect not own.is_empty() and (is_shared or may_be_swallowed)
      continue
    }

    now = words_of(draft, 1)
    expect own.is_empty() or uses_in(new_names, now).any(it => it.id == renamed)
    for id, name in new_names {
      expect times_spelled(name, now) >= uses.count(it => it.id == id) or id == renamed
    }
  }
}

test "a renaming that keeps the shared words rewrites just the others" {
  var draft = Draft()
  names = ["Annual Subscription", "Subscription Fee"]
  for title in names {
    _ = draft.add(:definition, Wording { title, text: "means $1." })
  }

  clause = draft.add(:clause, Wording { title: "Paying", text: "The Annual Subscription Fees." })
  published = copy draft.document

  draft.reword(1, Wording { title: "Yearly Subscription", text: "means $1." })
  draft.reword(2, Wording { title: "Subscription Charge", text: "means $1." })
  expect draft.document.text_of(clause) == "The Yearly Subscription Charges."
  expect draft.existing(clause).terms() == [1, 2]

  (id, title) = each((1, "AutoSubscription"), (2, "Subscriptionless Fee"))
  expect draft.reword(id, Wording { title, text: "means $1." }) fails e and e.kind is :invalid
  for term in [id, 3 - id] { draft.restore(term, published) }
  expect draft.document == published
}

// ## Undo

table Name    | text: Str {
  term        | "Term"
  terms       | "Terms"
  period      | "Period"
  fee         | "Fee"
  term_fee    | "Term Fee"
  annual_term | "Annual Term"
}

table Sentence | text: Str {
  one_term     | "One Term."
  all_terms    | "All Terms."
  all_periods  | "All Periods."
  term_fee     | "The Annual Term Fee."
  annual_fee   | "The Annual Fee."
  mixed        | "The Fee for all Periods."
}

type TermId = Int where 1 <= it <= 3
type ClauseId = Int where 4 <= it <= 5
type Step = rename(TermId, Name) | retype(ClauseId, Sentence) | remove(ClauseId)
type Steps = List<Step> where 1 <= it.size <= 6

fn rename(edit draft: Draft, id: Id, title: Str) {
  draft.reword(id, Wording { ..draft.wording_of(id), title })
}

fn take_step(edit draft: Draft, step: Step) {
  match step {
    :rename(id, name) => rename(edit draft, id, name.text)
    :retype(id, sentence) => draft.reword(id, Wording { title: "{id}", text: sentence.text })
    :remove(id) => draft.remove(id)
  }
}

// Whether the term could be renamed by hand, if that were the only clause.
fn lets_rename(take draft: Draft, clause: Id, term: Id, title: Str) -> Bool {
  draft.remove(9 - clause)
  rename(edit draft, term, title) catch _ { return false }
  true
}

fn expect_safe_undo(before: Draft, published: Document, id: Id, done: [Step]) {
  title = published.provision(id).title
  renamed = [1, 2, 3].filter(it => before.existing(it).title != published.provision(it).title)
  var after = copy before
  after.restore(id, published) catch refusal {
    expect after == before

    // With no other renaming left to blame, it's a text that something else has changed.
    if renamed.all(it => it == id) {
      clause = if refusal.message.contains(". 4, ") { 4 } else { 5 }
      expect not lets_rename(before, clause, id, title)
      expect done.any(step => match step {
        :rename(other, _) => other != id
        :retype(other, _) => other == clause
        :remove(_) => false
      })
    }

    return
  }

  for clause in after.document.order {
    (text, uses) = (after.document.text_of(clause), after.existing(clause).terms())
    is_rewritten = not before.document.order.has(clause) or text != before.document.text_of(clause)
    if text == published.text_of(clause) or not is_rewritten { continue }
    if clause == id {
      expect published.provision(id).terms().all(it => uses.has(it) or not renamed.has(it))
    } else {
      expect uses.has(id) or not before.existing(clause).terms().has(id)
      expect lets_rename(before, clause, id, title) or renamed.size > 1
    }
  }
}

test "a text that Undo rewrites keeps its terms, or gets its published words back" (
  names: (Name, Name, Name),
  texts: (Sentence, Sentence),
  steps: Steps,
) {
  var draft = Draft(), done = List<Step>()
  for name in Set.of([names.0, names.1, names.2, :term, :terms, :fee]).keys()[..3] {
    _ = draft.add(:definition, Wording { title: name.text, text: "means $1." })
  }

  for (title, sentence) in [("4", texts.0), ("5", texts.1)] {
    _ = draft.add(:clause, Wording { title, text: sentence.text })
  }

  draft.begin_next_edition()
  published = copy draft.document
  for step in steps {
    take_step(edit draft, step) catch _ { continue }
    done.push(step)
    for id in changes.changed_ids(published.provisions, draft.document.provisions) {
      was = published.provision(id)
      is_free = (draft.document.find(was.kind, was.title) else id) == id
      if is_free { expect_safe_undo(draft, published, id, done) }
    }
  }
}

// Publishes these definitions, and then a clause that has the next id.
fn published_with(names: [Str], text: Str) -> Draft {
  var draft = Draft()
  for title in names {
    _ = draft.add(:definition, Wording { title, text: "means $1." })
  }

  _ = draft.add(:clause, Wording { title: "Owing", text })
  draft.begin_next_edition()
  draft
}

test "a text that gets its published words back is never in the way, even if it was retyped" {
  var draft = published_with(["Term", "Terms"], "All Terms.")
  published = copy draft.document
  rename(edit draft, 1, "Period")
  draft.reword(3, Wording { title: "Owing", text: "All Periods." })
  draft.restore(1, published)
  expect draft.document == published
}

test "two renamings that each made an overlap in one text can be undone, in either order" {
  var draft = published_with(["Fee", "Charge", "Annual Plan"], "Annual Fee, Annual Charge.")
  published = copy draft.document
  rename(edit draft, 1, "Plan Fee")
  rename(edit draft, 2, "Plan Charge")
  for id in each([1, 2], [2, 1]) { draft.restore(id, published) }
  expect draft.document == published
}

test "Undo is refused if a text that keeps another renaming would lose the term" {
  var draft = published_with(["Term", "Day"], "All Terms, each Day.")
  published = copy draft.document
  rename(edit draft, 1, "Period")
  rename(edit draft, 2, "Week")
  _ = draft.add(:definition, Wording { title: "Terms", text: "means this." })
  expect draft.restore(1, published) fails e
    and e.message.starts_with("In 1. Owing, the name “Term”")
  for id in [2, 1] { draft.restore(id, published) }
  expect draft.document.text_of(3) == "All Terms, each Day."
}

test "Undo waits while another term's new name would swallow the old one" {
  var draft = published_with(["Fee", "Day"], "A Fee each Working Day.")
  published = copy draft.document
  rename(edit draft, 2, "Week")
  rename(edit draft, 1, "Working Day")
  expect draft.restore(2, published) fails e and e.message.contains("“Day” would be taken")
  for id in [1, 2] { draft.restore(id, published) }
  expect draft.document == published
}

test "a clause is put back with a new name only if no name that's still defined shares its words" {
  var draft = published_with(["Annual Plan", "Plan Fee"], "The Annual Plan Fee.")
  published = copy draft.document
  draft.remove(3)
  rename(edit draft, 1, "Bundle")
  expect draft.restore(3, published) fails e and e.message.contains("part of another name")
  draft.remove(2)
  draft.restore(3, published)
  expect draft.document.text_of(3) == "The Bundle Fee."
}
