// What the spec promises each potter, proved of any standings that pass `are_right`, as all of the
// server's do. Each is worded as a harm that never happens, in terms of the saved bowls.
import ../share/bowl { MatchingSet, MeasuredBowl }
import ./judging { is_measured }
import ./ranking
import ./scoring { numbers }
import ./standings { Standing, are_right, is_right }
import ./state { State }

// Four different bowls of the potter's own, each at its latest size.
spec fn could_show(db: State, contest_id: Str, potter_id: Str, set: MatchingSet) -> Bool {
  (a, b, c, d) = numbers(set)
  a < b < c < d and every bowl in set.bowls { is_measured(db, contest_id, potter_id, bowl) }
}

// So a potter who has fewer than four is unranked.
pub proof fn nobody_is_ranked_on_bowls_they_lack(db: State, contest_id: Str, standing: Standing) {
  require is_right(db, contest_id, standing)
  claim if standing.placing is some(placing) {
    could_show(db, contest_id, standing.potter_id, placing.set)
  }
}

// Whichever four a potter points to, they're ranked on a set that's tighter, or as tight and with
// numbers as low.
pub proof fn no_better_set_is_overlooked(
  db: State,
  contest_id: Str,
  standing: Standing,
  other: MatchingSet,
) {
  require is_right(db, contest_id, standing)
  require could_show(db, contest_id, standing.potter_id, other)
  claim standing.placing is some(placing)
    and (placing.set.score(), numbers(placing.set)) <= (other.score(), numbers(other))

  scoring.the_best_beats_any_four(standing.measured, standing.placing?.set, other)
}

// Any number of bowls may have been measured in between, so long as none was corrected or cleared.
pub proof fn more_bowls_never_worsen_a_score(
  before: State,
  after: State,
  contest_id: Str,
  was: Standing,
  now: Standing,
) {
  require is_right(before, contest_id, was) and is_right(after, contest_id, now)
  require was.potter_id == now.potter_id
  require every bowl in was.measured { is_measured(after, contest_id, now.potter_id, bowl) }
  claim if was.placing is some(earlier) {
    now.placing is some(later) and later.set.score() <= earlier.set.score()
  }

  if was.placing is some(earlier) {
    nobody_is_ranked_on_bowls_they_lack(before, contest_id, was)
    no_better_set_is_overlooked(after, contest_id, now, earlier.set)
  }
}

pub proof fn a_tighter_set_places_ahead(db: State, contest_id: Str, everyone: [Standing]) {
  require are_right(db, contest_id, everyone)
  claim every first in everyone {
    every second in everyone {
      if first.placing is some(a) and second.placing is some(b) {
        (a.set.score() < b.set.score()) == (a.place < b.place)
      }
    }
  }
}

// The page takes the winning score from the first row, and the winners from place 1.
pub proof fn the_first_listed_is_a_winner(db: State, contest_id: Str, everyone: [Standing]) {
  require are_right(db, contest_id, everyone) and standings.are_listed_by_place(everyone)
  require everyone.any(it => it.placing is not none)
  claim everyone[0].placing?.place == 1

  ranking.the_tightest_is_first(everyone.map(it => it.placing))
}
