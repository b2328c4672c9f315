// Who may see and do what. Queries and mutations get private rows from these functions, and don't
// test the user themselves.
import server/backend { Staff }
import server/private_rows { Private }
import ./draft { Draft }
import ./roles { Role }
import ./state { State }

// An admin is a lawyer too.
pub fn is_lawyer(rank: Int) -> Bool { rank >= Role.lawyer.rank() }

// A lawyer may read every private row. Only the server can make a Staff, and only for a lawyer.
pub fn open_as_lawyer<T>(_staff: Staff, stored: Private<T>) -> read T {
  from stored

  stored.read(private_rows.read_as(stored.owner)) else panic("it's read as its owner")
}

pub fn draft(db: State, staff: Staff) -> Draft {
  stored = db.drafts.get(state.lawyers) else return Draft()
  open_as_lawyer(staff, stored)
}
