// What referees do: ruling on a bowl's size, and dismissing a challenge.
import calls { Seen }
import server/backend { Tx, User }
import ../share/bowl { BowlId, Measurement, Verdict, Version }
import ./access
import ./judging { is_challenged, is_current, is_referee, lines_by }
import ./state { Challenge, ChallengeKey, Decision, Reading, State, bowl_key }
import ./versions

export mutation rule(
  user: User,
  edit db: State,
  edit tx: Tx,
  id: BowlId,
  seen: Seen<Version>,
  size: Measurement,
) {
  // The rules would all hold if every ruling were refused, so this says which are made.
  claim if may_referee(old db, old tx, user, id, seen.value) and user.id != id.potter_id {
    if (old db).bowls.row(bowl_key(id))?.readings.last()?.size is not none {
      succeeds or lines_by(old db, user, id) >= 10
    }
  }

  claim if succeeds {
    is_current(old db, id, seen.value) and user.id != id.potter_id
  }

  claim if succeeds {
    db.bowls.row(bowl_key(id))?.readings.last() is some(last)
      and last.is_ruling
      and last.size == size
  }

  claim db.bowls.differs_only_at(old db.bowls, bowl_key(id))
  claim every key: ChallengeKey {
    if (old db).challenges.row(key) is some(was) and db.challenges.row(key) != was {
      judging.bowl_of(key) == bowl_key(id)
        and db.challenges.row(key)?.decision?.verdict
          == if differ_by_two(was.size, size) { Verdict.upheld } else { Verdict.lost }
    }
  }

  var saved = access.bowl_to_referee(db, tx.members, user, id, tx.now)
  seen.check_unchanged(versions.of_bowl(db, bowl_key(id), saved))
  if saved.is_ruled() and saved.size() == size { return }
  access.check_may_add_ruling(user, saved)
  saved.readings.push(Reading { size, measurer_id: user.id, at: tx.now, is_ruling: true })
  db.bowls.put(bowl_key(id), saved)
  if versions.open_challenge(db, bowl_key(id)) is some((key, challenge)) {
    decision = Decision { verdict: verdict(challenge.size, size), referee_id: user.id }
    db.challenges.put(key, Challenge { ..challenge, decision })
  }
}

const upholding_mm = 2

fn verdict(challenged: Measurement, ruled: Measurement) -> Verdict {
  moved = max((ruled.height - challenged.height).abs(), (ruled.width - challenged.width).abs())
  if moved >= upholding_mm { :upheld } else { :lost }
}

// This is for a challenge that can't be ruled on, as when the bowl has been broken.
export mutation dismiss(user: User, edit db: State, edit tx: Tx, id: BowlId, seen: Seen<Version>) {
  claim if may_referee(old db, old tx, user, id, seen.value) and user.id != id.potter_id {
    succeeds == is_challenged(old db, id)
  }

  claim if succeeds {
    is_current(old db, id, seen.value) and not is_challenged(db, id)
  }

  claim identical(db.bowls, old db.bowls)
  claim every key: ChallengeKey {
    if db.challenges.row(key) != (old db).challenges.row(key) {
      judging.bowl_of(key) == bowl_key(id)
        and db.challenges.row(key)?.decision?.verdict == :dismissed
    }
  }

  saved = access.bowl_to_referee(db, tx.members, user, id, tx.now)
  seen.check_unchanged(versions.of_bowl(db, bowl_key(id), saved))
  (key, challenge) = versions.open_challenge(db, bowl_key(id))
    else fail calls.invalid("That bowl has no open challenge.")
  decision = Decision { verdict: :dismissed, referee_id: user.id }
  db.challenges.put(key, Challenge { ..challenge, decision })
}

// ## What the claims mean

spec fn may_referee(db: State, tx: Tx, user: User, id: BowlId, seen: Version) -> Bool {
  is_referee(db, tx, user, id.contest_id)
    and db.contests.row(id.contest_id)?.is_closed == false
    and is_current(db, id, seen)
}

spec fn differ_by_two(a: Measurement, b: Measurement) -> Bool {
  not (-2 < a.height - b.height < 2 and -2 < a.width - b.width < 2)
}
