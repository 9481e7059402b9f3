import ../share/bowl { Millimeters }
import ./scoring { measured }

// Each potter has four bowls with that score, or for none, three identical ones.
fn places(scores: [u8?]) -> List<Int?> {
  potters = scores.map(score => match score {
    some(gap) => measured([(70, 140), (70, 140), (70, 140), (70, Millimeters(140 + Int(gap)))])
    none => measured([(70, 140), (70, 140), (70, 140)])
  })

  rank(potters).map(placing => placing?.place)
}

test "ties share a place, the next place is skipped, and three perfect bowls get none" {
  expect places([9, 4, none, 4, 12]) == [3, 1, none, 1, 4]
}

test "a contest may have nobody to rank" {
  expect places([]) == [] and places([none, none]) == [none, none]
}

test "a place is where the score first comes in a sorted list" (scores: List<u8?>) {
  sorted = scores.filter_map(score => score).sorted()
  expect places(scores) == scores.map(score => some((try sorted.find(try score)) + 1))
}
