// A referee's word on a bowl's size, which only another ruling can change.
import calls { Seen }
import server/backend { Tx, User }
import ../share/bowl { BowlId, Measurement, Version }
import ./access
import ./state { Reading, State }

export mutation rule(
  user: User,
  edit db: State,
  edit tx: Tx,
  id: BowlId,
  seen: Seen<Version>,
  size: Measurement,
) {
  var saved = access.bowl_to_referee(db, tx.members, user, id, tx.now)
  seen.check_unchanged(access.version(db, id.key(), saved))
  if saved.is_ruled() and saved.size() == size { return }
  access.check_may_add_ruling(user, saved)
  saved.readings.push(Reading { size, measurer_id: user.id, at: tx.now, is_ruling: true })
  db.bowls.put(id.key(), saved)
}
