// Planning contests, and listing them.
import server/backend { Staff, Tx, User }
import ../share/contest { Details }
import ./access
import ./state { Contest, State }

pub data Listing { key id: Text, details: Details }

// The latest day comes first.
export query list(user: User, db: State) -> List<Listing> {
  all = access.contests(db, access.member(user))
  listings = all.map(((id, saved)) => Listing { id, details: saved.details })
  listings.sorted_by(listing => listing.details.day).reversed()
}

export mutation plan(_: Staff, edit db: State, edit tx: Tx, details: Details) -> Text {
  id = tx.new_id()
  db.contests.insert(id, Contest { details })
  id
}
