// Who may see and do what. Queries and mutations get their rows from these functions, and don't
// test the user themselves.
import server/backend { User }
import ./state { Contest, State }

// Every contest, with its id.
pub fn contests(db: State, _user: User) -> List<(Text, Contest)> { db.contests.all().to_list() }
