// What referees do: ruling on a bowl's size, and dismissing a challenge.
import calls { Seen }
import server/backend { Tx, User }
import ../share/bowl { BowlId, Measurement, Verdict, Version }
import ./access
import ./state { Challenge, Decision, Reading, State }

export mutation rule(
  user: User,
  edit db: State,
  edit tx: Tx,
  id: BowlId,
  seen: Seen<Version>,
  size: Measurement,
) {
  var saved = access.bowl_to_referee(db, tx.members, user, id, tx.now)
  seen.check_unchanged(access.version(db, id.key(), saved))
  if saved.is_ruled() and saved.size() == size { return }
  access.check_may_add_ruling(user, saved)
  saved.readings.push(Reading { size, measurer_id: user.id, at: tx.now, is_ruling: true })
  db.bowls.put(id.key(), saved)
  if access.open_challenge(db, id.key()) is some((key, challenge)) {
    decision = Decision { verdict: verdict(challenge.size, size), referee_id: user.id }
    db.challenges.put(key, Challenge { ..challenge, decision })
  }
}

const upholding_mm = 2

fn verdict(challenged: Measurement, ruled: Measurement) -> Verdict {
  moved = max((ruled.height - challenged.height).abs(), (ruled.width - challenged.width).abs())
  if moved >= upholding_mm { :upheld } else { :lost }
}

// This is for a challenge that can't be ruled on, as when the bowl has been broken.
export mutation dismiss(user: User, edit db: State, edit tx: Tx, id: BowlId, seen: Seen<Version>) {
  saved = access.bowl_to_referee(db, tx.members, user, id, tx.now)
  seen.check_unchanged(access.version(db, id.key(), saved))
  (key, challenge) =
    access.open_challenge(db, id.key()) else fail calls.invalid("That bowl has no open challenge.")
  decision = Decision { verdict: :dismissed, referee_id: user.id }
  db.challenges.put(key, Challenge { ..challenge, decision })
}
