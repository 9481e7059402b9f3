// Bowls, and how a set of four is scored.

// A place for a bowl. A potter's are numbered from 1 in each contest.
pub data Slot { contest_id: Text, potter_id: Text, number: Int }

// A slot is used again once its bowl has been taken back, but a serial never is.
pub data BowlId { contest_id: Text, potter_id: Text, number: Int, serial: Text }

// Only a ruling can change the size of a bowl that's marked.
pub type Mark = unmarked | challenged | ruled

// How far a bowl's history had got when a screen showed it. The counts only grow, so a bowl that
// has changed and changed back has a new version.
pub data Version { mark: Mark, line_count: Int, challenge_count: Int }

// How a challenge ended.
pub type Verdict = upheld | lost | dismissed

pub type Millimeters = Int where 1 <= it <= 999, "Enter whole millimeters, from 1 to 999."

pub data Measurement { height: Millimeters, width: Millimeters }

pub data MeasuredBowl { key number: Int, height: Millimeters, width: Millimeters }

pub fn MeasuredBowl.size(self) -> Measurement { Measurement { height: @height, width: @width } }

pub data MatchingSet { bowls: [MeasuredBowl; 4] }

pub fn MatchingSet.has(self, number: Int) -> Bool { @bowls.any(it => it.number == number) }

// Lower is better, and four identical bowls score 0.
pub fn MatchingSet.score(self) -> Int { @height_range() + @width_range() }

pub fn MatchingSet.height_range(self) -> Int {
  range(@bowls[0].height, @bowls[1].height, @bowls[2].height, @bowls[3].height)
}

pub fn MatchingSet.width_range(self) -> Int {
  range(@bowls[0].width, @bowls[1].width, @bowls[2].width, @bowls[3].width)
}

fn range(a: Millimeters, b: Millimeters, c: Millimeters, d: Millimeters) -> Int {
  max(max(a, b), max(c, d)) - min(min(a, b), min(c, d))
}

// The claims about sets all call `score`, so only this would notice a mistake in it.
pub proof fn score_is_height_range_plus_width_range(set: MatchingSet) {
  claim set.score() == set.height_range() + set.width_range()
  claim every a in set.bowls {
    every b in set.bowls {
      a.height - b.height <= set.height_range() and a.width - b.width <= set.width_range()
    }
  }

  claim any a in set.bowls {
    any b in set.bowls { a.height - b.height == set.height_range() }
  }

  claim any a in set.bowls {
    any b in set.bowls { a.width - b.width == set.width_range() }
  }
}
