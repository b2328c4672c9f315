// Proves that what customers and visitors read doesn't depend on the draft. Nothing calls this
// code.
import calls { CallError }
import error
import server/backend { Now, User }
import ./account { Profile }
import ./consenting { Receipt, Standing }
import ./declining { DeclineReceipt }
import ./draft { Draft }
import ./editions { ListedEdition, WholeEdition }
import ./letters { ListedLetter }
import ./new_deadlines { ListedDeadline }
import ./notices
import ./state { State }

// A refusal can give a secret away too.
type Outcome<T> = replied(T) | refused(CallError) | failed(error.Error)

fn outcome<T>(ask: fn() -> T fails CallError | error.Error) -> Outcome<T> {
  :replied(ask() catch failure {
    match failure {
      CallError(refusal) => return :refused(refusal)
      error.Error(other) => return :failed(other)
    }
  })
}

// Every query that reads the store and doesn't take `Staff`. Add each new one here.
data Replies {
  name: Outcome<Text>,
  profile: Outcome<Profile?>,
  listed: Outcome<List<ListedEdition>>,
  whole: Outcome<WholeEdition>,
  record: Outcome<List<Receipt>>,
  standing: Outcome<Standing?>,
  declines: Outcome<List<DeclineReceipt>>,
  new_deadlines: Outcome<List<ListedDeadline>>,
  letters: Outcome<List<ListedLetter>>,
}

fn replies(db: State, user: User, visitor: User?, number: Int, now: Now) -> Replies {
  Replies {
    name: outcome(() => account.my_name(user, db)),
    profile: outcome(() => account.profile(visitor, db)),
    listed: outcome(() => editions.list(db)),
    whole: outcome(() => editions.whole(db, number)),
    record: outcome(() => consenting.record(user, db)),
    standing: outcome(() => consenting.standing(user, db, now)),
    declines: outcome(() => declining.record(user, db)),
    new_deadlines: outcome(() => new_deadlines.record(user, db)),
    letters: outcome(() => notices.record(user, db)),
  }
}

pub fn draft_changes_no_reply(
  edit db: State,
  user: User,
  visitor: User?,
  number: Int,
  now: Now,
  other: Draft,
) -> ProofOnly<Bool> fails nothing {
  claim result

  before = replies(db, user, visitor, number, now)
  db.save_draft(other)
  after = replies(db, user, visitor, number, now)
  proof_only(identical(before, after))
}
