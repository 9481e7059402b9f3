// Closing a contest, which makes its results final.
import calls { Seen }
import server/backend { Now, Tx, User }
import ./access { Member }
import ./account
import ./checklist
import ./corrections { Correction }
import ./judging
import ./rows
import ./standings { Standing }
import ./state { ChallengeKey, Contest, State }

pub data ChallengedBowl { potter: Text, number: Int }

// What a manager would be making final.
pub data Outcome {
  standings: List<Standing>,
  unmeasured: Int,
  corrections: List<Correction>,
  challenged: List<ChallengedBowl>,  // It can't be closed while there are any.
  unruled: Int,                      // how many bowls in first-place sets have no ruling
}

export query preview(user: User, now: Now, db: State, id: Text) -> Outcome {
  claim if succeeds {
    standings.are_right(db, id, result.standings)
      and standings.are_listed_by_place(result.standings)
  }

  claim if succeeds { corrections.are_right(db, id, result.corrections) }

  _ = access.contest_to_manage(db, user, id, :close, now)
  outcome(db, access.member(user), id)
}

// A measurement that arrives just before this may change who wins, so the manager has to look
// again.
export mutation close(user: User, edit db: State, edit tx: Tx, id: Text, seen: Seen<Outcome>) {
  claim if succeeds { db.contests.row(id)?.is_closed == true }
  claim if succeeds {
    every key: ChallengeKey { key.0 != id or not judging.is_open(db, key) }
  }

  // What becomes final is what the manager was looking at.
  claim if succeeds { standings.are_right(old db, id, seen.value.standings) }
  claim if succeeds { corrections.are_right(old db, id, seen.value.corrections) }

  // Unless they were warned, every bowl of every winning set has a ruling.
  claim if succeeds and seen.value.unruled == 0 {
    every it in seen.value.standings { it.placing?.place != 1 or it.is_verified }
  }

  claim identical(db.bowls, old db.bowls) and identical(db.entries, old db.entries)

  saved = access.contest_to_manage(db, user, id, :close, tx.now)
  manager = access.member(user)
  if not rows.open_challenges(db, manager, id).is_empty() {
    fail calls.invalid(
      "A challenge is still open. A referee has to rule on it or dismiss it first."
    )
  }

  seen.check_unchanged(outcome(db, manager, id))
  db.contests.put(id, Contest { ..saved, is_closed: true })
}

fn outcome(db: State, member: Member, id: Str) -> Outcome {
  listed = standings.of_contest(db, member, id)
  measured = listed.sum(standing => standing.measured.size)
  Outcome {
    standings: listed,
    unmeasured: rows.bowl_count(db, member, id) - measured,
    corrections: corrections.of_contest(db, member, id),
    challenged: checklist.challenged(db, member, id)
      .map(((_, potter_id, number)) => ChallengedBowl {
        potter: account.name_of(db, potter_id),
        number,
      }),
    unruled: checklist.unruled_leaders(db, member, id, listed).size,
  }
}
