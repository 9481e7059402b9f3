// A potter's call for a referee to look at a bowl's size again.
import calls { Seen }
import server/backend { Tx, User }
import ../share/bowl { BowlId, Version }
import ./access
import ./state { Challenge, State }

export mutation make(user: User, edit db: State, edit tx: Tx, id: BowlId, seen: Seen<Version>) {
  saved = access.bowl_to_challenge(db, user, id, tx.now)
  seen.check_unchanged(access.version(db, id.key(), saved))
  size = saved.size() else panic("a bowl that may be challenged has a size")
  key = (id.contest_id, id.potter_id, id.number, tx.new_id())
  db.challenges.insert(key, Challenge { challenger_id: user.id, at: tx.now, size })
}
