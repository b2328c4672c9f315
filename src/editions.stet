// The published editions, which anyone may read.
import calls
import ../share/document { Document }
import ./state { State }

pub data ListedEdition {
  key number: Int,
  summary: Text,
  published_at: Moment,
  substantial_count: Int,
  minor_count: Int,
}

pub data WholeEdition {
  number: Int,
  latest_number: Int,
  document: Document,
  text: Text,
  fingerprint: Text,
  published_at: Moment,
}

// Gives the newest first.
export query list(db: State) -> List<ListedEdition> by anyone {
  db.editions.all().reversed().map(row => {
    edition = row.value()
    ListedEdition {
      number: row.key(),
      summary: edition.summary,
      published_at: edition.published_at,
      substantial_count: edition.marks.count((_, mark) => mark.weight == :substantial),
      minor_count: edition.marks.count((_, mark) => mark.weight == :minor),
    }
  })
}

export query whole(db: State, number: Int) -> WholeEdition by anyone {
  edition = db.editions.get(number) else fail calls.not_found("There's no edition {number}.")
  WholeEdition {
    number,
    latest_number: db.latest_number(),
    document: edition.document,
    text: edition.text,
    fingerprint: edition.fingerprint,
    published_at: edition.published_at,
  }
}
