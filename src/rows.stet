// Lists and counts the saved rows. Every member may see all of them, and nobody else may see any,
// so each function takes a `Member`.
import ./access { Member }
import ./state { Bowl, BowlKey, Challenge, ChallengeKey, Contest, State }

// Every contest, with its id.
pub fn contests(db: State, _: Member) -> List<(Text, Contest)> { db.contests.all().to_list() }

// The ids of a contest's potters.
pub fn potters(db: State, _: Member, contest_id: Str) -> List<Text> {
  claim result.all_distinct(id => id)
  claim every id: Text {
    result.has(id) == (db.entries.row((contest_id, id)) is not none)
  }

  db.entries.all().under(contest_id).keys().map(((_, potter_id)) => potter_id)
}

// A potter's bowls with their numbers, in order.
pub fn bowls(db: State, _: Member, contest_id: Str, potter_id: Str) -> List<(Int, Bowl)> {
  claim every (number, saved) in result { db.bowls.row((contest_id, potter_id, number)) == saved }
  claim every number: Int {
    if db.bowls.row((contest_id, potter_id, number)) is not none {
      result.any(it => it.0 == number)
    }
  }

  claim every i in 0..result.size {
    every j in i + 1..result.size { result[i].0 < result[j].0 }
  }

  found = db.bowls.all().under((contest_id, potter_id)).to_list()
  found.map(((key, saved)) => (key.2, saved))
}

pub fn all_bowls(db: State, _: Member, contest_id: Str) -> List<(BowlKey, Bowl)> {
  claim every (key, saved) in result { key.0 == contest_id and db.bowls.row(key) == saved }
  claim every key: BowlKey {
    if key.0 == contest_id and db.bowls.row(key) is not none { result.any(it => it.0 == key) }
  }

  db.bowls.all().under(contest_id).to_list()
}

pub fn bowl(db: State, _: Member, key: BowlKey) -> Bowl? { db.bowls.get(key) }

pub fn is_ruled(db: State, _: Member, key: BowlKey) -> Bool {
  db.bowls.read(key, saved => saved.is_ruled()) == true
}

pub fn bowl_count(db: State, _: Member, contest_id: Str) -> Int { db.bowls.count_under(contest_id) }

// A contest's challenges that are open, in order of bowl.
pub fn open_challenges(db: State, _: Member, contest_id: Str) -> List<(ChallengeKey, Challenge)> {
  claim every key: ChallengeKey {
    result.any(it => it.0 == key)
      == (key.0 == contest_id and db.challenges.row(key) is some(saved) and saved.decision is none)
  }

  db.challenges.all().under(contest_id).to_list().filter(((_, it)) => it.decision is none)
}

pub fn challenges_to(
  db: State,
  _: Member,
  contest_id: Str,
  potter_id: Str,
) -> List<(ChallengeKey, Challenge)> {
  db.challenges.all().under((contest_id, potter_id)).to_list()
}
