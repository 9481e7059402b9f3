// A potter's call for a referee to look at a bowl's size again.
import calls { Seen }
import server/backend { Tx, User }
import ../share/bowl { BowlId, Version }
import ./access
import ./judging { is_challenged, is_current, is_member }
import ./state { Challenge, ChallengeKey, State, bowl_key }
import ./versions

export mutation make(user: User, edit db: State, edit tx: Tx, id: BowlId, seen: Seen<Version>) {
  // The rules would all hold if every challenge were refused, so this says which are made.
  claim if may_challenge(old db, user, id, seen.value) { succeeds }
  claim if succeeds { is_current(old db, id, seen.value) and is_challenged(db, id) }
  claim if succeeds { not has_used_two(old db, id.contest_id, user.id) }
  claim identical(db.bowls, old db.bowls)

  saved = access.bowl_to_challenge(db, user, id, tx.now)
  seen.check_unchanged(versions.of_bowl(db, bowl_key(id), saved))
  size = saved.size() else panic("a bowl that may be challenged has a size")
  key = (id.contest_id, id.potter_id, id.number, tx.new_id())
  db.challenges.insert(key, Challenge { challenger_id: user.id, at: tx.now, size })
}

// ## What the claims mean

spec fn may_challenge(db: State, user: User, id: BowlId, seen: Version) -> Bool {
  is_member(user)
    and db.entries.row((id.contest_id, user.id)) is not none
    and db.contests.row(id.contest_id)?.is_closed == false
    and is_current(db, id, seen)
    and seen.mark is :unmarked
    and db.bowls.row(bowl_key(id))?.readings.last()?.size is not none
    and not has_used_two(db, id.contest_id, user.id)
}

// This goes by the rows, and not by the index that the code and the rule both count in.
spec fn has_used_two(db: State, contest_id: Str, potter_id: Str) -> Bool {
  any first: ChallengeKey {
    any second: ChallengeKey {
      first != second
        and is_used(db, contest_id, potter_id, first)
        and is_used(db, contest_id, potter_id, second)
    }
  }
}

spec fn is_used(db: State, contest_id: Str, potter_id: Str, key: ChallengeKey) -> Bool {
  challenge = db.challenges.row(key) else return false
  key.0 == contest_id
    and challenge.challenger_id == potter_id
    and challenge.decision?.verdict is none | some(:lost) | some(:dismissed)
}
