// Terms that an earlier release saved, with just the mentions that it recognized.
import bytes
import ../share/document { Document, Id, Provision, Provisions }
import ./changes { Mark }
import ./renewal { History, Revision }

// A Document, as the first release laid it out.
data FirstDocument { provisions: Provisions, order: List<Id> }

fn opened(saved: FirstDocument) -> Document {
  var row = List<u8>()
  bytes.write_row(saved, edit row)
  bytes.read_row<Document>(row) else panic("it doesn't open")
}

fn with_missed_mention(meaning: Str) -> FirstDocument {
  var provisions = Provisions()
  provisions[1] = Provision {
    kind: :definition,
    title: "Statement of Work",
    body: [:words(meaning)],
  }

  provisions[2] = Provision {
    kind: :clause,
    title: "Paying",
    body: [:words("You pay for all Statements of Work.")],
  }

  FirstDocument { provisions, order: [2] }
}

test "a change that's already published reaches a mention that was missed at the time" {
  (first, second) =
    (opened(with_missed_mention("means one thing.")), opened(with_missed_mention("means another.")))
  marks = Map.of([1], id => (id, Mark { weight: :substantial }))
  history = History {
    accepted: first.provisions,
    since: [Revision { edition: 2, provisions: second.provisions, marks }],
  }

  expect history.clauses_due().keys() == [2]
}
