// Who may see and do what. Queries and mutations get private rows from these functions, and don't
// test the user themselves.
import ./roles { Role }

// An admin is a lawyer too.
pub fn is_lawyer(rank: Int) -> Bool { rank >= Role.lawyer.rank() }
