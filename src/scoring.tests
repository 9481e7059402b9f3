import ../share/bowl { Millimeters }

// Numbers the bowls from 1. Each size is a height and a width.
pub fn measured(sizes: [(Millimeters, Millimeters)]) -> List<MeasuredBowl> {
  List.filled_by(sizes.size, i => MeasuredBowl {
    number: i + 1,
    height: sizes[i].0,
    width: sizes[i].1,
  })
}

fn chosen_numbers(sizes: [(Millimeters, Millimeters)]) -> List<Int> {
  set = tightest_four(measured(sizes)) else return []
  set.bowls.map(it => it.number)
}

test "fewer than four bowls make no set" {
  expect chosen_numbers([]) == []
  expect chosen_numbers([(70, 140), (70, 140), (70, 140)]) == []
}

test "a score is the height range plus the width range" {
  set = tightest_four(measured([(72, 140), (70, 147), (73, 141), (71, 139)])) else never
  expect (set.height_range(), set.width_range(), set.score()) == (3, 8, 11)
}

test "the tightest four needn't be neighbors by height, by width or by number" {
  expect chosen_numbers([
    (70, 140), (71, 190), (72, 142), (30, 143), (74, 144), (73, 100), (76, 146),
  ]) == [1, 3, 5, 7]
}

test "of equally tight sets, the lowest numbers are chosen" {
  expect chosen_numbers([(90, 90), (70, 140), (70, 140), (70, 140), (70, 140), (70, 140)])
    == [2, 3, 4, 5]

  // The lowest number decides, though the other set was finished first.
  small: (Millimeters, Millimeters) = (60, 110)
  large: (Millimeters, Millimeters) = (90, 180)
  expect chosen_numbers([small, large, large, large, large, small, small, small]) == [1, 6, 7, 8]
}

type Wobble = Int where 0 <= it <= 12

// This works in another way than the real search: it looks for the smallest box of heights and
// widths that holds four bowls.
fn smallest_box(wobbles: [(Wobble, Wobble)]) -> Int? {
  for total in 0..=24 {
    for tall in 0..=total {
      for (low, _) in wobbles {
        for (_, narrow) in wobbles {
          inside = wobbles.count(
            ((h, w)) => low <= h <= low + tall and narrow <= w <= narrow + total - tall
          )
          if inside >= 4 { return total }
        }
      }
    }
  }

  none
}

test "the score is that of the smallest box that holds four bowls" (drawn: List<(Wobble, Wobble)>) {
  wobbles = drawn[..min(drawn.size, 10)]
  bowls = measured(wobbles.map(((h, w)) => (Millimeters(70 + h), Millimeters(140 + w))))
  expect tightest_four(bowls)?.score() == smallest_box(wobbles)
}
