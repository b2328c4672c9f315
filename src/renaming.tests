// Renames terms whose names run into each other. What a text uses is judged by the slow model.
import ../share/glossary { Phrase, Word, cut_from, typed_out, uses_in }
import ./draft { Draft, Wording }

// The clause has id 1, and the names have ids from 2 up.
fn draft_with(names: [Phrase], words: [Word]) -> Draft {
  var draft = Draft()
  _ = draft.add(:clause, Wording { title: "Owing", text: typed_out(words) })
  for name in names { _ = draft.add(:definition, defining(name)) }
  draft
}

fn defining(name: Phrase) -> Wording { Wording { title: typed_out(name), text: "means $1." } }

fn words_of(draft: Draft, id: Id) -> List<Word> {
  draft.document.text_of(id).words().list().filter_map(word => Word.from_name(word))
}

fn times_spelled(name: Phrase, words: [Word]) -> Int { uses_in([name], words).size }

test "a renaming keeps the words of every other name, or is refused for a reason" (
  words: List<Word>,
  cuts: List<(u8, u8)>,
  new_name: Phrase,
) {
  names = Set.of(cut_from(words, cuts)).keys()
  if names.is_empty() or names.has(new_name) { return }
  uses = uses_in(names, words)
  for renamed in 0..names.size {
    var draft = draft_with(names, words), new_names = copy names
    new_names[renamed] = new_name
    (before, own) = (copy draft, uses.filter(it => it.id == renamed))
    draft.reword(renamed + 2, defining(new_name)) catch refusal {
      expect draft == before and refusal.message.starts_with("In 1. Owing, ")
      is_shared = own.any(
        it => uses.any(other => other != it and other.start < it.end and it.start < other.end)
      )
      may_be_swallowed = names.any(name => times_spelled(new_name, name) > 0)
      expect not own.is_empty() and (is_shared or may_be_swallowed)
      continue
    }

    now = words_of(draft, 1)
    expect own.is_empty() or uses_in(new_names, now).any(it => it.id == renamed)
    for id, name in new_names {
      expect times_spelled(name, now) >= uses.count(it => it.id == id) or id == renamed
    }
  }
}

test "a renaming that keeps the shared words rewrites just the others" {
  var draft = Draft()
  names = ["Annual Subscription", "Subscription Fee"]
  for title in names {
    _ = draft.add(:definition, Wording { title, text: "means $1." })
  }

  clause = draft.add(:clause, Wording { title: "Paying", text: "The Annual Subscription Fees." })
  published = copy draft.document

  draft.reword(1, Wording { title: "Yearly Subscription", text: "means $1." })
  draft.reword(2, Wording { title: "Subscription Charge", text: "means $1." })
  expect draft.document.text_of(clause) == "The Yearly Subscription Charges."
  expect draft.existing(clause).terms() == [1, 2]

  (id, title) = each((1, "AutoSubscription"), (2, "Subscriptionless Fee"))
  expect draft.reword(id, Wording { title, text: "means $1." }) fails e and e.kind is :invalid
  for term in [id, 3 - id] { draft.restore(term, published) }
  expect draft.document == published
}
