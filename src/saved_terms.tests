// Terms that an earlier release saved, with just the mentions that it recognized.
import bytes
import codec
import ../share/document { Document, Id, Piece, Provision, Provisions }
import ./changes { Mark }
import ./draft { Draft, Wording }
import ./renewal { History, Revision }

// A Document, as the first release laid it out.
data FirstDocument { provisions: Provisions, order: List<Id> }

fn opened(saved: FirstDocument) -> Document {
  var row = List<u8>()
  bytes.write_row(saved, edit row)
  bytes.read_row<Document>(row) else panic("it doesn't open")
}

fn with_missed_mention(meaning: Str) -> FirstDocument {
  var provisions = Provisions()
  provisions[1] = Provision {
    kind: :definition,
    title: "Statement of Work",
    body: [:words(meaning)],
  }

  provisions[2] = Provision {
    kind: :clause,
    title: "Paying",
    body: [:words("You pay for all Statements of Work.")],
  }

  FirstDocument { provisions, order: [2] }
}

test "a change that's already published reaches a mention that was missed at the time" {
  (first, second) =
    (opened(with_missed_mention("means one thing.")), opened(with_missed_mention("means another.")))
  marks = Map.of([1], id => (id, Mark { weight: :substantial }))
  history = History {
    accepted: first.provisions,
    since: [Revision { edition: 2, provisions: second.provisions, marks }],
  }

  expect history.clauses_due().keys() == [2]
}

table Phrase | text: Str {
  work       | "Work"
  statements | "Statements of Work"
  processors | "Sub\u{2011}processors"
  account    | "Account"
  reference  | "[[Paying]]"
  other      | "it\u{2019}s due"
}

fn typed_today(phrases: [Phrase]) -> Document {
  text = "So: {phrases.map(it => it.text).join(", ")}."
  var draft = Draft()
  _ = draft.add(:clause, Wording { title: "Paying", text: "Pay." })
  for title in ["Work", "Statement of Work", "Sub-processor", "account"] {
    _ = draft.add(:definition, Wording { title, text })
  }

  _ = draft.add(:clause, Wording { title: "Leaving", text })
  draft.move(1, none)
  draft.document
}

type TermId = Int where 2 <= it <= 5

test "saved terms open as if they were typed today, with the same text and no change to mark" (
  phrases: List<Phrase>,
  taken_for: Map<TermId, TermId>,
) {
  today = typed_today(phrases)

  // Each term was missed, found or taken for another.
  var saved = copy today
  for _, edit provision in saved.provisions {
    for edit piece in provision.body {
      if piece is :term(id, written) {
        piece = if taken_for.get(id) is some(other) {
          Piece.term(other, written)
        } else {
          Piece.words(written)
        }
      }
    }
  }

  document = opened(FirstDocument { provisions: saved.provisions, order: saved.order })
  expect document == today
  expect document.is_whole() and document.is_linked()  // The server wouldn't start otherwise.
  expect document.plain_text() == saved.plain_text()
  expect changes.changed_ids(saved.provisions, document.provisions).is_empty()
}

// These are the bytes that the third release wrote. Its clause mentions “Third-Party Service”, and
// not “Service Provider”, whose meaning is given here in hex.
fn with_missed_overlap(meaning: Str) -> Document {
  hex = [
    "830000bb6380de0341036601836c2d503bdfa25354686972642d50617274792053657276696365c0b4d861c13df64d",
    "6d65616e7320616e206170702e02836c2d503bdfa250536572766963652050726f7669646572c0b4d861c13df6",
    meaning,
    "03836c2d503bdfa24753686172696e67c0cd5f63c13df64b5765206d61792075736520c219bc015354686972642d50",
    "617274792053657276696365c13df64b2050726f7669646572732e",
  ]

  row = codec.from_hex(hex.join("")) else panic("it isn't hex")
  bytes.read_row<Document>(row) else panic("it doesn't open")
}

test "a change that's already published reaches a name whose overlap was missed at the time" {
  first = with_missed_overlap("506d65616e73206f6e65207468696e672e")
  second = with_missed_overlap("546d65616e7320616e6f74686572207468696e672e")
  marks = Map.of([2], id => (id, Mark { weight: :substantial }))
  history = History {
    accepted: first.provisions,
    since: [Revision { edition: 2, provisions: second.provisions, marks }],
  }

  expect history.clauses_due().keys() == [3]
  for (document, meaning) in [(first, "one thing"), (second, "another thing")] {
    expect document.is_whole() and document.is_linked()
    expect document.plain_text() == """
      1. Sharing
      We may use Third-Party Service Providers.

      Definitions

      “Service Provider” means {meaning}.

      “Third-Party Service” means an app.

      """
  }
}
