// Who may see and do what. Queries and mutations get their rows from these functions, and don't
// test the user themselves. An export that's only for officers takes `Staff`.
import server/backend { User }
import ./roles { Role }

pub fn is_officer(user: User) -> Bool { user.role >= Role.officer.rank() }
