// Counting bowls as they come off the wheel, and measuring them.
import calls { Edit, Seen }
import server/backend { Tx, User }
import ../share/bowl { BowlId, Measurement, Slot }
import ./access
import ./judging { is_member, is_referee, lines_by }
import ./state { Bowl, BowlKey, OtherBowl, Reading, State, bowl_key, slot_key }

// The caller says which number the bowl gets, so if two people count the same bowl, it's only added
// once.
export mutation count(user: User, edit db: State, edit tx: Tx, slot: Slot) {
  // The rules would all hold if every bowl were refused, so this says which are counted.
  claim if is_member(user)
      and is_in_the_hour(old db, slot.contest_id, tx.now)
      and is_next(old db, slot) {
    succeeds
  }

  claim if succeeds {
    db.bowls.row(slot_key(slot)) is some(added)
      and added.counted_by == user.id
      and added.readings.is_empty()
  }

  claim db.bowls.differs_only_at(old db.bowls, slot_key(slot))

  access.check_may_count(db, user, slot, tx.now)
  if db.bowls.has(slot_key(slot)) {
    fail calls.invalid("Bowl {slot.number} has already been counted.")
  }

  follows_a_bowl =
    slot.number > 1 and db.bowls.has((slot.contest_id, slot.potter_id, slot.number - 1))
  if slot.number != 1 and not follows_a_bowl {
    counted = db.bowls.count_under((slot.contest_id, slot.potter_id))
    fail calls.invalid("The next bowl is number {counted + 1}.")
  }

  db.bowls.insert(slot_key(slot), Bowl { serial: tx.new_id(), counted_by: user.id })
}

// This undoes a slip of the finger. Only the last bowl can go, so that none is ever renumbered.
export mutation take_back(user: User, edit db: State, edit tx: Tx, seen: Seen<BowlId>) {
  claim succeeds
    == (is_member(user)
      and (user.id == seen.value.potter_id
        or is_referee(old db, old tx, user, seen.value.contest_id))
      and is_in_the_hour(old db, seen.value.contest_id, old tx.now)
      and is_last_and_never_measured(old db, seen.value))

  claim if succeeds { db.bowls.row(bowl_key(seen.value)) is none }
  claim db.bowls.differs_only_at(old db.bowls, bowl_key(seen.value))

  id = seen.value
  access.check_may_take_back(db, tx.members, user, id, tx.now)
  if db.bowls.has((id.contest_id, id.potter_id, id.number + 1)) {
    fail calls.invalid("Only a potter's last bowl can be taken back.")
  }

  db.bowls.remove(bowl_key(id))
}

// Enters a size or corrects one. If someone else has measured the bowl meanwhile, the form shows
// their figures and asks which to keep.
export mutation measure(
  user: User,
  edit db: State,
  edit tx: Tx,
  id: BowlId,
  change: Edit<Measurement?>,
) -> Measurement? {
  claim if may_measure(old db, user, id) and change.over(size_of(old db, id)) returns some(typed) {
    if (lines_by(old db, user, id) < 10 and not is_held(old db, id))
        or size_of(old db, id) == typed {
      succeeds and result == typed
    } else {
      fails
    }
  }

  claim if succeeds { is_there(old db, id) and size_of(db, id) == result }
  claim db.bowls.differs_only_at(old db.bowls, bowl_key(id))

  var saved = access.bowl_to_measure(db, user, id, tx.now)
  size = change.over(saved.size()) else fail calls.invalid("Enter the bowl's height and width.")
  if saved.size() != size {
    access.check_may_add_reading(db, user, id, saved)
    saved.readings.push(Reading { size, measurer_id: user.id, at: tx.now })
    db.bowls.put(bowl_key(id), saved)
  }

  size
}

// This is for a size that was entered for the wrong bowl.
export mutation clear(
  user: User,
  edit db: State,
  edit tx: Tx,
  id: BowlId,
  seen: Seen<Measurement>,
) {
  claim if succeeds { is_there(old db, id) and size_of(db, id) is none }
  claim db.bowls.differs_only_at(old db.bowls, bowl_key(id))

  var saved = access.bowl_to_measure(db, user, id, tx.now)
  seen.check_unchanged(saved.size() else return)
  access.check_may_add_reading(db, user, id, saved)
  saved.readings.push(Reading { size: none, measurer_id: user.id, at: tx.now })
  db.bowls.put(bowl_key(id), saved)
}

// The sizes that a member is shown before they confirm a swap.
pub data Sizes { first: Measurement?, second: Measurement? }

// This is for two bowls whose sizes were mixed up. It corrects both, so each has to allow that.
export mutation swap(
  user: User,
  edit db: State,
  edit tx: Tx,
  first: BowlId,
  second: BowlId,
  seen: Seen<Sizes>,
) {
  spec had = Sizes { first: size_of(old db, first), second: size_of(old db, second) }
  spec are_free = is_free(old db, user, first) and is_free(old db, user, second)
  claim succeeds
    == (may_swap(old db, user, first, second)
      and seen.value == had
      and (had.first is not none or had.second is not none)
      and (had.first == had.second or are_free))

  // No size is made up or lost.
  claim if succeeds {
    size_of(db, first) == had.second and size_of(db, second) == had.first
  }

  // It changes both bowls or neither, and never a third.
  claim if fails or had.first == had.second {
    identical(db.bowls, old db.bowls)
  } else {
    gains_a_line(old db, db, first, second, user, old tx.now)
      and gains_a_line(old db, db, second, first, user, old tx.now)
  }

  claim every key: BowlKey {
    key == bowl_key(first)
      or key == bowl_key(second)
      or db.bowls.row(key) == (old db).bowls.row(key)
  }

  one = access.bowl_to_measure(db, user, first, tx.now)
  if first.contest_id != second.contest_id {
    fail calls.invalid("Only bowls in the same contest can be swapped.")
  }

  if bowl_key(first) == bowl_key(second) {
    fail calls.invalid("A bowl can't be swapped with itself.")
  }

  other = access.bowl_to_measure(db, user, second, tx.now)
  sizes = Sizes { first: one.size(), second: other.size() }
  seen.check_unchanged(sizes)
  if sizes.first is none and sizes.second is none {
    fail calls.invalid("Neither bowl has a size, so there's nothing to swap.")
  }

  if sizes.first == sizes.second { return }
  access.check_may_swap(db, user, first, one)
  access.check_may_swap(db, user, second, other)
  db.bowls.put(bowl_key(first), swapped(one, sizes.second, second, user, tx.now))
  db.bowls.put(bowl_key(second), swapped(other, sizes.first, first, user, tx.now))
}

fn swapped(take saved: Bowl, size: Measurement?, source: BowlId, user: User, at: Moment) -> Bowl {
  swapped_with = OtherBowl { potter_id: source.potter_id, number: source.number }
  saved.readings.push(Reading { size, measurer_id: user.id, at, swapped_with })
  saved
}

// ## What the claims mean

spec fn is_in_the_hour(db: State, contest_id: Str, now: Moment) -> Bool {
  contest = db.contests.row(contest_id) else return false
  if contest.is_closed or contest.is_time_up { return false }
  contest.started_at is some(start) and now < start + 1h
}

spec fn is_next(db: State, slot: Slot) -> Bool {
  db.entries.row((slot.contest_id, slot.potter_id)) is not none
    and 1 <= slot.number <= 10
    and db.bowls.row(slot_key(slot)) is none
    and (slot.number == 1
      or db.bowls.row((slot.contest_id, slot.potter_id, slot.number - 1)) is not none)
}

spec fn may_measure(db: State, user: User, id: BowlId) -> Bool {
  is_member(user)
    and user.id != id.potter_id
    and db.contests.row(id.contest_id)?.is_closed == false
    and is_there(db, id)
}

// The slot has the very bowl that the caller means, and not a later one.
spec fn is_there(db: State, id: BowlId) -> Bool {
  db.bowls.row((id.contest_id, id.potter_id, id.number))?.serial == id.serial
}

spec fn is_last_and_never_measured(db: State, id: BowlId) -> Bool {
  is_there(db, id) and db.bowls.row(bowl_key(id))?.readings.size == 0 and every next: Int {
    if next == id.number + 1 { db.bowls.row((id.contest_id, id.potter_id, next)) is none }
  }
}

spec fn size_of(db: State, id: BowlId) -> Measurement? {
  (try db.bowls.row(bowl_key(id))).readings.last()?.size
}

spec fn is_held(db: State, id: BowlId) -> Bool {
  judging.has_a_ruling(db, id.contest_id, id.potter_id, id.number) or judging.is_challenged(db, id)
}

spec fn is_free(db: State, user: User, id: BowlId) -> Bool {
  lines_by(db, user, id) < 10 and not is_held(db, id)
}

spec fn may_swap(db: State, user: User, first: BowlId, second: BowlId) -> Bool {
  may_measure(db, user, first)
    and may_measure(db, user, second)
    and first.contest_id == second.contest_id
    and (first.potter_id != second.potter_id or first.number != second.number)
}

// It's the same bowl, and its log has one more line, which names the other and isn't a ruling.
spec fn gains_a_line(
  before: State,
  after: State,
  id: BowlId,
  other: BowlId,
  user: User,
  at: Moment,
) -> Bool {
  was = before.bowls.row(bowl_key(id)) else return false
  bowl = after.bowls.row(bowl_key(id)) else return false
  line = Reading {
    size: size_of(before, other),
    measurer_id: user.id,
    at,
    is_ruling: false,
    swapped_with: OtherBowl { potter_id: other.potter_id, number: other.number },
  }

  bowl.serial == was.serial and bowl.readings == was.readings + [line]
}
