// What a contest's result has to be, worded from the saved rows alone. The claims about the
// standings use these, so don't have them call the code that works the standings out.
import ../share/bowl { MatchingSet, MeasuredBowl }
import ./scoring { are_in_number_order }
import ./state { State }

// The potter has a bowl with this number in this contest, and its last reading gives this size.
pub spec fn is_measured(db: State, contest_id: Str, potter_id: Str, bowl: MeasuredBowl) -> Bool {
  saved = db.bowls.row((contest_id, potter_id, bowl.number)) else return false
  size = saved.readings.last()?.size else return false
  size.height == bowl.height and size.width == bowl.width
}

// The list has each of the potter's measured bowls once, and nothing else.
pub spec fn are_the_measured(
  db: State,
  contest_id: Str,
  potter_id: Str,
  bowls: [MeasuredBowl],
) -> Bool {
  are_in_number_order(bowls) and every bowl: MeasuredBowl {
    bowls.has(bowl) == is_measured(db, contest_id, potter_id, bowl)
  }
}

pub spec fn has_a_ruling(db: State, contest_id: Str, potter_id: Str, number: Int) -> Bool {
  db.bowls.row((contest_id, potter_id, number)) is some(saved)
    and saved.readings.last()?.is_ruling == true
}

pub spec fn is_verified(db: State, contest_id: Str, potter_id: Str, chosen: MatchingSet?) -> Bool {
  set = chosen else return false
  every bowl in set.bowls { has_a_ruling(db, contest_id, potter_id, bowl.number) }
}
