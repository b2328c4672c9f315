// The published editions, which anyone may read.
import ./state { State }

pub data ListedEdition { key number: Int, summary: Text, published_at: Moment }

// Gives the newest first.
export query list(db: State) -> List<ListedEdition> by anyone {
  db.editions.all().reversed().map(row => {
    edition = row.value()
    ListedEdition {
      number: row.key(),
      summary: edition.summary,
      published_at: edition.published_at,
    }
  })
}
