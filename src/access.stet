// Who may see and do what. Queries and mutations get their rows from these functions, and don't
// test the user themselves.
import calls
import server/backend { User }
import ./roles { Role }
import ./state { Contest, State }

// A user who has been let in to the studio. Only `member` makes one, so no export can skip that.
pub check Member { pub readonly id: Text }

pub fn member(user: User) -> Member {
  claim succeeds == (user.role >= Role.member.rank())

  if user.role < Role.member.rank() {
    fail calls.forbidden("Your account is ready. Now ask the studio manager to let you in.")
  }

  Member { id: user.id }
}

// Every contest, with its id.
pub fn contests(db: State, _: Member) -> List<(Text, Contest)> { db.contests.all().to_list() }
