// Ranks potters by their tightest four.
import ../share/bowl { MatchingSet, MeasuredBowl }
import ./scoring { is_four_of, is_unbeaten, tightest_four }

pub data Placing { place: Int, set: MatchingSet }

// Takes each potter's measured bowls, and returns their placings in the same order.
pub fn rank(potters: [List<MeasuredBowl>]) -> List<Placing?> {
  claim result.size == potters.size

  // A potter is unranked just if they have under four, and is otherwise judged on their tightest.
  claim every i in 0..potters.size {
    match result[i] {
      none => potters[i].size < 4
      some(placing) => is_four_of(potters[i], placing.set) and is_unbeaten(potters[i], placing.set)
    }
  }

  // Nobody is put level with or behind a looser set, or behind an equal one.
  claim every a in result {
    every b in result { are_in_order(a, b) }
  }

  place_sets(potters.map(bowls => tightest_four(bowls)))
}

fn place_sets(sets: [MatchingSet?]) -> List<Placing?> {
  claim result.size == sets.size
  claim every i in 0..sets.size { result[i]?.set == sets[i] }
  claim every a in result {
    every b in result { are_in_order(a, b) }
  }

  scores = sets.map(found => found?.score())
  placings =
    sets.map(found => found.map(set => Placing { place: place_of(set.score(), scores), set }))

  prove every a in placings {
    every b in placings { are_in_order(a, b) }
  } by {
    placings_are_in_order(a, b, scores)
  }

  placings
}

fn place_of(score: Int, scores: [Int?]) -> Int {
  1 + scores.count(other => other is some(rival) and rival < score)
}

// ## For the proofs

spec fn are_in_order(first: Placing?, second: Placing?) -> Bool {
  (some(a), some(b)) = (first, second) else return true
  (a.set.score() < b.set.score()) == (a.place < b.place)
}

spec fn is_placed_among(found: Placing?, scores: [Int?]) -> Bool {
  placing = found else return true
  scores.has(placing.set.score()) and placing.place == place_of(placing.set.score(), scores)
}

proof fn placings_are_in_order(first: Placing?, second: Placing?, scores: [Int?]) {
  require is_placed_among(first, scores) and is_placed_among(second, scores)
  claim are_in_order(first, second)
}
