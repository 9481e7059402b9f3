// The bowls that a referee should look at before a contest is closed.
import server/backend { Now, User }
import ../share/bowl { BowlId, Version }
import ./access { Member }
import ./account
import ./judging
import ./rows
import ./standings { Standing }
import ./state { BowlKey, ChallengeKey, State, bowl_key, challenge_id, challenged_bowl }
import ./versions

pub data OpenChallenge { challenger: Text, at: Moment }

pub data Check {
  id: BowlId,
  potter: Text,
  version: Version,
  challenge: OpenChallenge?,
  ruling_refusal: Text?,
}

export query list(user: User, now: Now, db: State, contest_id: Text) -> List<Check> {
  // A challenge that was left off couldn't be dismissed, and its contest might never be closed.
  claim if succeeds {
    every key: ChallengeKey {
      if key.0 == contest_id and judging.is_open(db, key) {
        result.any(it => bowl_key(it.id) == judging.bowl_of(key) and it.challenge is not none)
      }
    }
  }

  referee = access.member(user)
  access.check_may_referee(db, referee, contest_id, now)
  listed = standings.of_contest(db, referee, contest_id)
  others = unruled_leaders(db, referee, contest_id, listed)
    .filter(key => versions.open_challenge(db, key) is none)
  (challenged(db, referee, contest_id) + others).map(key => check_of(db, referee, key))
}

// The bowls that have an open challenge, with the oldest first.
pub fn challenged(db: State, member: Member, contest_id: Str) -> List<BowlKey> {
  claim every key: ChallengeKey {
    if key.0 == contest_id and judging.is_open(db, key) { result.has(judging.bowl_of(key)) }
  }

  keys = rows.open_challenges(db, member, contest_id).map(it => it.0)
  oldest_first = keys.sorted_by(key => challenge_id(key))
  oldest_first.map(key => challenged_bowl(key))
}

// The bowls in first-place sets that have no ruling. The standings have those who tie in order of
// name, and each set in order of number.
pub fn unruled_leaders(
  db: State,
  member: Member,
  contest_id: Str,
  listed: [Standing],
) -> List<BowlKey> {
  claim every key: BowlKey {
    result.has(key)
      == (is_leading(contest_id, listed, key) and not judging.has_a_ruling(db, key.0, key.1, key.2))
  }

  keys: List<BowlKey> = listed.flat_map(standing => match standing.placing {
    some(placing) if placing.place == 1 =>
      placing.set.bowls.map(bowl => (Text(contest_id), copy standing.potter_id, bowl.number))
    else => []
  })

  keys.filter(key => not rows.is_ruled(db, member, key))
}

fn check_of(db: State, referee: Member, key: BowlKey) -> Check {
  claim bowl_key(result.id) == key
  claim if judging.is_challenged(db, result.id) { result.challenge is not none }

  (contest_id, potter_id, number) = key
  saved = rows.bowl(db, referee, key) else panic("a bowl that has a size is never taken back")
  Check {
    id: BowlId { contest_id, potter_id, number, serial: saved.serial },
    potter: account.name_of(db, potter_id),
    version: versions.of_bowl(db, key, saved),
    challenge: versions.open_challenge(db, key).map(((_, it)) => OpenChallenge {
      challenger: account.name_of(db, it.challenger_id),
      at: it.at,
    }),
    ruling_refusal: access.ruling_refusal(referee.id, saved).map(it => Text(it)),
  }
}

// ## What the claims mean

spec fn is_leading(contest_id: Str, listed: [Standing], key: BowlKey) -> Bool {
  key.0 == contest_id and any standing in listed {
    standing.potter_id == key.1
      and standing.placing is some(placing)
      and placing.place == 1
      and placing.set.has(key.2)
  }
}
