// The bowls that a referee should look at before a contest is closed.
import server/backend { Now, User }
import ../share/bowl { BowlId, Version }
import ./access { Member }
import ./account
import ./standings { Standing }
import ./state { BowlKey, State }

pub data OpenChallenge { challenger: Text, at: Moment }

pub data Check {
  id: BowlId,
  potter: Text,
  version: Version,
  challenge: OpenChallenge?,
  ruling_refusal: Text?,
}

export query list(user: User, now: Now, db: State, contest_id: Text) -> List<Check> {
  referee = access.referee(db, user, contest_id, now)
  listed = standings.of_contest(db, referee, contest_id)
  others = unruled_leaders(db, referee, contest_id, listed)
    .filter(key => access.open_challenge(db, key) is none)
  (challenged(db, referee, contest_id) + others).map(key => check_of(db, referee, key))
}

// The bowls that have an open challenge, with the oldest first.
pub fn challenged(db: State, member: Member, contest_id: Str) -> List<BowlKey> {
  keys = access.open_challenges(db, member, contest_id).map(it => it.0)
  keys.sorted_by(key => key.3).map(key => (key.0, key.1, key.2))
}

// The bowls in first-place sets that have no ruling. The standings have those who tie in order of
// name, and each set in order of number.
pub fn unruled_leaders(
  db: State,
  member: Member,
  contest_id: Str,
  listed: [Standing],
) -> List<BowlKey> {
  var keys = List<BowlKey>()
  for standing in listed {
    placing = standing.placing else continue
    if placing.place != 1 { continue }
    for bowl in placing.set.bowls { keys.push((contest_id, standing.potter_id, bowl.number)) }
  }

  keys.filter(key => not access.is_ruled(db, member, key))
}

fn check_of(db: State, referee: Member, key: BowlKey) -> Check {
  (contest_id, potter_id, number) = key
  saved = access.bowl(db, referee, key) else panic("a bowl that has a size is never taken back")
  Check {
    id: BowlId { contest_id, potter_id, number, serial: saved.serial },
    potter: account.name_of(db, potter_id),
    version: access.version(db, key, saved),
    challenge: access.open_challenge(db, key).map(((_, it)) => OpenChallenge {
      challenger: account.name_of(db, it.challenger_id),
      at: it.at,
    }),
    ruling_refusal: access.ruling_refusal(referee.id, saved).map(it => Text(it)),
  }
}
