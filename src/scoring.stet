// Finds a potter's four most alike bowls.
import ../share/bowl { MatchingSet, MeasuredBowl }

// Ten bowls make only 210 sets, so this tries them all. Of equally tight sets, the first is kept.
pub fn tightest_four(bowls: [MeasuredBowl]) -> MatchingSet? {
  claim (result is none) == (bowls.size < 4)
  claim if result is some(chosen) { is_four_of(bowls, chosen) and is_unbeaten(bowls, chosen) }
  claim if result is some(chosen) and are_in_number_order(bowls) { wins_ties(bowls, chosen) }

  if bowls.size < 4 { return none }
  var best = set_at(bowls, 0, 1, 2, 3)
  spec var kept = Pick { a: 0, b: 1, c: 2, d: 3 }
  for a in 0..bowls.size {
    for b in a + 1..bowls.size {
      invariant is_best_before(bowls, best, kept, Pick { a, b, c: 0, d: 0 })

      for c in b + 1..bowls.size {
        for d in c + 1..bowls.size {
          invariant is_best_before(bowls, best, kept, Pick { a, b, c, d })

          set = set_at(bowls, a, b, c, d)
          prove Pick { a, b, c, d }.set_from(bowls) == set
          if set.score() < best.score() {
            best = set
            spec kept = Pick { a, b, c, d }
          }
        }
      }
    }
  }

  best
}

fn set_at(bowls: [MeasuredBowl], a: Int, b: Int, c: Int, d: Int) -> MatchingSet {
  proved require 0 <= a < b < c < d < bowls.size

  MatchingSet { bowls: [bowls[a], bowls[b], bowls[c], bowls[d]] }
}

// ## What the claims mean

// The positions of four bowls in a list.
spec data Pick { a: Int, b: Int, c: Int, d: Int }

spec fn Pick.fits(self, count: Int) -> Bool { 0 <= @a < @b < @c < @d < count }

spec fn Pick.set_from(self, bowls: [MeasuredBowl]) -> MatchingSet {
  require @fits(bowls.size)

  MatchingSet { bowls: [bowls[@a], bowls[@b], bowls[@c], bowls[@d]] }
}

spec fn Pick.is_before(self, other: Pick) -> Bool {
  (@a, @b, @c, @d) < (other.a, other.b, other.c, other.d)
}

// The loops keep this true: the set comes from the pick `kept`, it's tighter than every pick before
// that one, and no pick before `next` is tighter.
spec fn is_best_before(bowls: [MeasuredBowl], set: MatchingSet, kept: Pick, next: Pick) -> Bool {
  kept.fits(bowls.size) and kept.set_from(bowls) == set and every pick: Pick {
    if pick.fits(bowls.size) {
      (not pick.is_before(kept) or set.score() < pick.set_from(bowls).score())
        and (not pick.is_before(next) or set.score() <= pick.set_from(bowls).score())
    }
  }
}

pub spec fn is_best_of(bowls: [MeasuredBowl], chosen: MatchingSet?) -> Bool {
  set = chosen else return bowls.size < 4
  is_four_of(bowls, set) and is_unbeaten(bowls, set) and wins_ties(bowls, set)
}

// The set is four different bowls from the list.
pub spec fn is_four_of(bowls: [MeasuredBowl], set: MatchingSet) -> Bool {
  any pick: Pick { pick.fits(bowls.size) and pick.set_from(bowls) == set }
}

// No four bowls from the list are tighter than the set.
pub spec fn is_unbeaten(bowls: [MeasuredBowl], set: MatchingSet) -> Bool {
  every pick: Pick {
    if pick.fits(bowls.size) { set.score() <= pick.set_from(bowls).score() }
  }
}

// Of the sets that are as tight, this one has the lowest numbers, compared from the first bowl on.
pub spec fn wins_ties(bowls: [MeasuredBowl], set: MatchingSet) -> Bool {
  every pick: Pick {
    if pick.fits(bowls.size) and pick.set_from(bowls).score() == set.score() {
      numbers(set) <= numbers(pick.set_from(bowls))
    }
  }
}

pub spec fn numbers(set: MatchingSet) -> (Int, Int, Int, Int) {
  (set.bowls[0].number, set.bowls[1].number, set.bowls[2].number, set.bowls[3].number)
}

// So no number comes twice.
pub spec fn are_in_number_order(bowls: [MeasuredBowl]) -> Bool {
  every i in 0..bowls.size {
    every j in i + 1..bowls.size { bowls[i].number < bowls[j].number }
  }
}

pub proof fn the_best_beats_any_four(
  bowls: [MeasuredBowl],
  chosen: MatchingSet?,
  set: MatchingSet,
) {
  require is_best_of(bowls, chosen)
  require are_in_number_order(bowls) and are_in_number_order(set.bowls)
  require every bowl in set.bowls { bowls.has(bowl) }
  claim chosen is some(best) and (best.score(), numbers(best)) <= (set.score(), numbers(set))

  pick = Pick {
    a: bowls.find(set.bowls[0]) else 0,
    b: bowls.find(set.bowls[1]) else 0,
    c: bowls.find(set.bowls[2]) else 0,
    d: bowls.find(set.bowls[3]) else 0,
  }

  prove pick.fits(bowls.size)
  prove pick.set_from(bowls).score() == set.score()
    and numbers(pick.set_from(bowls)) == numbers(set)
}
