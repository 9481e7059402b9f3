// Counting bowls as they come off the wheel, and measuring them.
import calls { Edit, Seen }
import server/backend { Tx, User }
import ../share/bowl { BowlId, Measurement }
import ./access
import ./state { Bowl, Reading, State }

// The caller says which number the bowl gets, so if two people count the same bowl, it's only added
// once.
export mutation count(user: User, edit db: State, edit tx: Tx, id: BowlId) {
  access.check_may_count(db, user, id, tx.now)
  if db.bowls.has(id.key()) {
    fail calls.invalid("Bowl {id.number} has already been counted.")
  }

  follows_a_bowl = id.number > 1 and db.bowls.has((id.contest_id, id.potter_id, id.number - 1))
  if id.number != 1 and not follows_a_bowl {
    counted = db.bowls.count_under((id.contest_id, id.potter_id))
    fail calls.invalid("The next bowl is number {counted + 1}.")
  }

  db.bowls.insert(id.key(), Bowl { counted_by: user.id })
}

// This undoes a slip of the finger. Only the last bowl can go, so that none is ever renumbered.
export mutation take_back(user: User, edit db: State, edit tx: Tx, id: BowlId) {
  access.check_may_take_back(db, user, id, tx.now)
  if db.bowls.has((id.contest_id, id.potter_id, id.number + 1)) {
    fail calls.invalid("Only a potter's last bowl can be taken back.")
  }

  db.bowls.remove(id.key())
}

// Enters a size or corrects one. If someone else has measured the bowl meanwhile, the form shows
// their figures and asks which to keep.
export mutation measure(
  user: User,
  edit db: State,
  edit tx: Tx,
  id: BowlId,
  change: Edit<Measurement?>,
) -> Measurement? {
  var saved = access.bowl_to_measure(db, user, id, tx.now)
  size = change.over(saved.size()) else fail calls.invalid("Enter the bowl's height and width.")
  if saved.size() != size {
    saved.readings.push(Reading { size, measurer_id: user.id, at: tx.now })
    db.bowls.put(id.key(), saved)
  }

  size
}

// This is for a size that was entered for the wrong bowl.
export mutation clear(
  user: User,
  edit db: State,
  edit tx: Tx,
  id: BowlId,
  seen: Seen<Measurement>,
) {
  var saved = access.bowl_to_measure(db, user, id, tx.now)
  seen.check_unchanged(saved.size() else return)
  saved.readings.push(Reading { size: none, measurer_id: user.id, at: tx.now })
  db.bowls.put(id.key(), saved)
}
