// The edition that a customer is given to answer, whether they then agree or decline.
import calls { Seen }
import json { Json }
import ./state { State }

// The edition that a customer was shown. The fingerprint ties their answer to its exact text.
pub data Offer { edition: Int, fingerprint: Text }

pub Offer is Json  // The page keeps one in its tab's storage.

// Gives none until something has been published.
pub fn current(db: State) -> Offer? {
  edition = db.latest_number()
  Offer { edition, fingerprint: (try db.editions.get(edition)).fingerprint }
}

pub fn check_is_current(db: State, seen: Seen<Offer>) {
  seen.check_unchanged(
    current(db) else fail calls.not_found("No terms have been published yet."),
    "The terms have changed since you saw them, so nothing was recorded. Please read the new edition.",
  )
}

pub spec fn Offer.is_current_in(self, db: State) -> Bool {
  @edition == db.latest_number() and db.editions.row(@edition)?.fingerprint == @fingerprint
}
