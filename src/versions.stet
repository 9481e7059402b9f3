// How far a bowl's history has got, which a challenge or a referee's decision is checked against.
import ../share/bowl { Version }
import ./state { Bowl, BowlKey, Challenge, ChallengeKey, State }

pub fn of_bowl(db: State, key: BowlKey, saved: Bowl) -> Version {
  is_challenged = open_challenge(db, key) is not none
  Version {
    mark: if is_challenged { :challenged } else if saved.is_ruled() { :ruled } else { :unmarked },
    line_count: saved.readings.size,
    challenge_count: db.challenges.count_under(key),
  }
}

pub fn open_challenge(db: State, key: BowlKey) -> (ChallengeKey, Challenge)? {
  db.challenges.find(it => it.open, key)
}
