// What the claims of several files mean, worded from the saved rows alone. Don't have these call
// the code that they check.
import server/backend { Tx, User }
import ../share/bowl { BowlId, MatchingSet, MeasuredBowl, Version }
import ./scoring { are_in_number_order }
import ./state { BowlKey, ChallengeKey, State, bowl_key }

// ## People

// The ranks that accounts are saved with. They're written out here, and not taken from roles.stet,
// so that a mistake there breaks a proof.
const member_rank = 1
const manager_rank = 3

pub spec fn is_member(user: User) -> Bool { user.role >= member_rank }

// They were a manager or an admin as their request began, still are, and aren't in the contest.
pub spec fn is_referee(db: State, tx: Tx, user: User, contest_id: Str) -> Bool {
  user.role >= manager_rank
    and tx.members.get(user.id) is some(account)
    and account.role >= manager_rank
    and db.entries.row((contest_id, user.id)) is none
}

// ## Bowls

// How many lines of the bowl's log are this user's.
pub spec fn lines_by(db: State, user: User, id: BowlId) -> Int {
  (db.bowls.row(bowl_key(id))?.readings else []).count(it => it.measurer_id == user.id)
}

// The potter has a bowl with this number in this contest, and its last reading gives this size.
pub spec fn is_measured(db: State, contest_id: Str, potter_id: Str, bowl: MeasuredBowl) -> Bool {
  saved = db.bowls.row((contest_id, potter_id, bowl.number)) else return false
  size = saved.readings.last()?.size else return false
  size.height == bowl.height and size.width == bowl.width
}

// The list has each of the potter's measured bowls once, and nothing else.
pub spec fn are_the_measured(
  db: State,
  contest_id: Str,
  potter_id: Str,
  bowls: [MeasuredBowl],
) -> Bool {
  are_in_number_order(bowls) and every bowl: MeasuredBowl {
    bowls.has(bowl) == is_measured(db, contest_id, potter_id, bowl)
  }
}

pub spec fn has_a_ruling(db: State, contest_id: Str, potter_id: Str, number: Int) -> Bool {
  db.bowls.row((contest_id, potter_id, number)) is some(saved)
    and saved.readings.last()?.is_ruling == true
}

pub spec fn is_verified(db: State, contest_id: Str, potter_id: Str, chosen: MatchingSet?) -> Bool {
  set = chosen else return false
  every bowl in set.bowls { has_a_ruling(db, contest_id, potter_id, bowl.number) }
}

// ## Challenges

// The bowl that a challenge is about.
pub spec fn bowl_of(key: ChallengeKey) -> BowlKey {
  (contest_id, potter_id, number, _) = key
  (contest_id, potter_id, number)
}

pub spec fn is_open(db: State, key: ChallengeKey) -> Bool {
  db.challenges.row(key) is some(challenge) and challenge.decision is none
}

pub spec fn is_challenged(db: State, id: BowlId) -> Bool {
  any challenge_id: Text {
    is_open(db, (id.contest_id, id.potter_id, id.number, challenge_id))
  }
}

// The screen showed the very bowl that's saved, with all of its log and all of its challenges.
pub spec fn is_current(db: State, id: BowlId, seen: Version) -> Bool {
  saved = db.bowls.row(bowl_key(id)) else return false
  saved.serial == id.serial
    and seen.line_count == saved.readings.size
    and seen.challenge_count == db.challenges.count_in(:under(bowl_key(id)))
    and match seen.mark {
      :challenged => is_challenged(db, id)
      :ruled =>
        not is_challenged(db, id) and has_a_ruling(db, id.contest_id, id.potter_id, id.number)
      :unmarked =>
        not is_challenged(db, id) and not has_a_ruling(db, id.contest_id, id.potter_id, id.number)
    }
}
