// Ranks potters by their tightest four.
import ../share/bowl { MatchingSet, MeasuredBowl }
import ./scoring { are_in_number_order, is_four_of, is_unbeaten, tightest_four, wins_ties }

pub data Placing { place: Int, set: MatchingSet }

// Takes each potter's measured bowls, and returns their placings in the same order.
pub fn rank(potters: [List<MeasuredBowl>]) -> List<Placing?> {
  claim result.size == potters.size

  // A potter is unranked just if they have under four, and is otherwise judged on their tightest.
  claim every i in 0..potters.size {
    match result[i] {
      none => potters[i].size < 4
      some(placing) => is_four_of(potters[i], placing.set) and is_unbeaten(potters[i], placing.set)
    }
  }

  claim every i in 0..potters.size {
    if result[i] is some(placing) and are_in_number_order(potters[i]) {
      wins_ties(potters[i], placing.set)
    }
  }

  // A place is one more than the number of potters who did better, so places run 1, 1, 3.
  claim every found in result { follows_its_betters(found, result) }

  // A contest that ranks anyone has a winner.
  claim has_a_winner(result)

  // Nobody is put level with or behind a looser set, or behind an equal one.
  claim every a in result {
    every b in result { are_in_order(a, b) }
  }

  place_sets(potters.map(bowls => tightest_four(bowls)))
}

fn place_sets(sets: [MatchingSet?]) -> List<Placing?> {
  claim result.size == sets.size
  claim every i in 0..sets.size { result[i]?.set == sets[i] }
  claim every found in result { follows_its_betters(found, result) }
  claim has_a_winner(result)
  claim every a in result {
    every b in result { are_in_order(a, b) }
  }

  scores = sets.map(found => found?.score())
  placings =
    sets.map(found => found.map(set => Placing { place: place_of(set.score(), scores), set }))

  prove every a in placings {
    every b in placings { are_in_order(a, b) }
  } by {
    placings_are_in_order(a, b, scores)
  }

  prove every found in placings { follows_its_betters(found, placings) } by {
    if found is some(placing) { counts_agree(placings, scores, placing) }
  }

  proof the_tightest_is_first(placings)
  placings
}

fn place_of(score: Int, scores: [Int?]) -> Int {
  1 + scores.count(other => other is some(rival) and rival < score)
}

// ## For the proofs

pub spec fn follows_its_betters(found: Placing?, everyone: [Placing?]) -> Bool {
  placing = found else return true
  placing.place == 1 + everyone.count(other => beats(other, placing))
}

pub spec fn has_a_winner(everyone: [Placing?]) -> Bool {
  everyone.all(found => found is none) or everyone.any(found => found?.place == 1)
}

pub spec fn beats(found: Placing?, placing: Placing) -> Bool {
  found is some(rival) and rival.set.score() < placing.set.score()
}

spec fn are_in_order(first: Placing?, second: Placing?) -> Bool {
  (some(a), some(b)) = (first, second) else return true
  (a.set.score() < b.set.score()) == (a.place < b.place)
}

spec fn is_placed_among(found: Placing?, scores: [Int?]) -> Bool {
  placing = found else return true
  scores.has(placing.set.score()) and placing.place == place_of(placing.set.score(), scores)
}

proof fn placings_are_in_order(first: Placing?, second: Placing?, scores: [Int?]) {
  require is_placed_among(first, scores) and is_placed_among(second, scores)
  claim are_in_order(first, second)
}

proof fn counts_agree(placings: [Placing?], scores: [Int?], placing: Placing) {
  require scores.size == placings.size
  require every i in 0..scores.size { scores[i] == placings[i]?.set.score() }
  claim scores.count(other => other is some(rival) and rival < placing.set.score())
    == placings.count(other => beats(other, placing))

  if scores.size > 0 { counts_agree(placings[1..], scores[1..], placing) }
}

pub proof fn the_tightest_is_first(placings: [Placing?]) {
  require every found in placings { follows_its_betters(found, placings) }
  claim has_a_winner(placings)

  if placings.first_where(found => found is not none) is some(some(placing)) {
    leads_to_a_winner(placings, placing)
  }
}

// Going from a potter to one who beats them has to end, with someone whom nobody beats.
proof fn leads_to_a_winner(placings: [Placing?], placing: Placing) {
  require every found in placings { follows_its_betters(found, placings) }
  require placings.has(placing)
  claim placings.any(found => found?.place == 1)
  decreases placing.set.score()

  if placings.first_where(other => beats(other, placing)) is some(some(better)) {
    leads_to_a_winner(placings, better)
  }
}
