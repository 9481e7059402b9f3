// Entering a contest, and withdrawing. Doing either twice is the same as doing it once.
import calls
import server/backend { Tx, User }
import ./access
import ./state { Entry, State }

export mutation enter(user: User, edit db: State, edit tx: Tx, contest_id: Text) {
  key = access.own_entry(db, user, contest_id, tx.now)
  if db.entries.has(key) { return }
  access.check_may_compete(tx.members, user)
  db.entries.insert(key, Entry { entered_at: tx.now })
}

export mutation withdraw(user: User, edit db: State, edit tx: Tx, contest_id: Text) {
  key = access.own_entry(db, user, contest_id, tx.now)
  if db.bowls.count_under(key) > 0 {
    fail calls.invalid("You have bowls in this contest, so you can't withdraw.")
  }

  db.entries.remove(key)
}
