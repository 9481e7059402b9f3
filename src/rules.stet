// The rules that `State.rules` and `State.invariants` hold every change to, under the same headings
// and in the same order as in state.stet. Each compares the State before a change with the State
// after it. A `rank` is the caller's, as their request began.
import server/members { Members }
import ./legibility { is_legible, key_of }
import ./roles { Role }
import ./state { BowlKey, Challenge, Contest, OtherBowl, Reading, State }

// ## Names

pub fn only_a_manager_names_others(before: State, after: State, user_id: Str, rank: Int) -> Bool {
  rank >= Role.manager.rank() or after.names.all_changes(before.names, (id, _, _) => id == user_id)
}

// A new account's first name isn't a change.
pub fn only_a_manager_renames_a_member(
  before: State,
  after: State,
  rank: Int,
  accounts: Members,
) -> Bool {
  rank >= Role.manager.rank() or after.names.all_changes(before.names, (id, was, _) => {
    was is none or rank_of(accounts, id) < Role.member.rank()
  })
}

// A name that's already shared is left alone. Letting someone in changes no name, so
// `people.give_role` has a claim for that.
pub fn new_names_are_unshared(before: State, after: State, accounts: Members) -> Bool {
  after.names.all_changes(before.names, (id, was, changed) => {
    name = changed else return true
    if rank_of(accounts, id) < Role.member.rank() { return true }
    if was is some(earlier) and key_of(earlier) == key_of(name) { return true }
    is_unshared(after, accounts, id, name)
  })
}

// A name that's already saved is left alone.
pub fn new_names_are_legible(before: State, after: State) -> Bool {
  after.names.all_new_values(before.names, name => name, name => is_legible(name))
    and after.contests.all_new_values(
      before.contests,
      it => it.details.title,
      title => is_legible(title),
    )
}

// ## Running a contest

// Calling time is the one change to a contest that the server makes by itself.
pub fn only_a_manager_runs_a_contest(before: State, after: State, rank: Int) -> Bool {
  rank >= Role.manager.rank() or after.contests.all_changes(before.contests, (_, was, contest) => {
    was is some(earlier) and contest == Contest { ..earlier, is_time_up: true }
  })
}

// A clock can only be started at the present moment, and then never changes.
pub fn clock_starts_once(before: State, after: State, now: Moment) -> Bool {
  after.contests.all_changes(before.contests, (_, was, changed) => {
    contest = changed else return true
    match was?.started_at {
      some(started_at) => contest.started_at == started_at
      none => contest.started_at is none or contest.started_at == now
    }
  })
}

pub fn hour_ends_on_time_and_for_good(before: State, after: State, now: Moment) -> Bool {
  after.contests.all_changes(before.contests, (_, was, changed) => {
    contest = changed else return true
    earlier = was else return not contest.is_time_up
    if contest.is_time_up { hour_is_over(earlier, now) } else { not earlier.is_time_up }
  })
}

// ## Taking part

pub fn only_members_take_part(before: State, after: State, rank: Int) -> Bool {
  is_member = rank >= Role.member.rank()
  after.entries.all_changes(before.entries, (_, _, _) => is_member)
    and after.bowls.all_changes(before.bowls, (_, _, _) => is_member)
    and after.challenges.all_changes(before.challenges, (_, _, _) => is_member)
}

// A contest that's deleted takes everyone's entries with it.
pub fn entries_are_own_and_in_time(before: State, after: State, user_id: Str, now: Moment) -> Bool {
  after.entries.all_changes(before.entries, ((contest_id, potter_id), _, entry) => {
    contest = after.contests.get(contest_id) else return entry is none
    potter_id == user_id and not contest.is_closed and not hour_is_over(contest, now)
  })
}

// An entry that's already saved is left alone. This goes by the accounts and not by `tx.role`,
// which is the role that the caller had when their request began.
pub fn no_manager_or_admin_enters(before: State, after: State, accounts: Members) -> Bool {
  after.entries.all_changes(before.entries, ((_, potter_id), was, _) => {
    was is not none or rank_of(accounts, potter_id) < Role.manager.rank()
  })
}

pub fn no_potter_is_promoted(after: State, accounts: Members) -> Bool {
  accounts.new_roles().all(given => {
    given.role < Role.manager.rank() or after.contests.all()
      .to_list()
      .all(((id, contest)) => { contest.is_closed or not after.entries.has((id, given.id)) })
  })
}

// `bowls_have_entries` alone would let a withdrawal, or a contest's deletion, take bowls with it.
pub fn entries_with_bowls_are_kept(before: State, after: State) -> Bool {
  after.entries.all_changes(
    before.entries,
    (key, _, entry) => entry is not none or before.bowls.count_under(key) == 0,
  )
}

// ## Counting bowls and taking them back

// This covers taking one back too.
pub fn bowls_are_counted_in_the_hour(before: State, after: State, now: Moment) -> Bool {
  after.bowls.all_changes(before.bowls, ((contest_id, _, _), was, bowl) => {
    if was is not none and bowl is not none { return true }
    contest = before.contests.get(contest_id) else return false
    contest.started_at is not none and not hour_is_over(contest, now)
  })
}

pub fn bowls_keep_their_counter(before: State, after: State, user_id: Str) -> Bool {
  after.bowls.all_changes(before.bowls, (_, was, changed) => {
    bowl = changed else return true
    match was {
      some(earlier) => bowl.counted_by == earlier.counted_by
      none => bowl.counted_by == user_id
    }
  })
}

// Putting another bowl in its place removes it too.
pub fn only_potter_or_referee_removes(
  before: State,
  after: State,
  user_id: Str,
  accounts: Members,
) -> Bool {
  after.bowls.all_changes(before.bowls, ((contest_id, potter_id, _), was, bowl) => {
    earlier = was else return true
    bowl?.serial == earlier.serial
      or potter_id == user_id
      or is_referee(before, accounts, contest_id, user_id)
  })
}

// ## A bowl's log

// This also stops a potter from adding a bowl that's already measured, or removing one.
pub fn own_readings_are_untouched(before: State, after: State, user_id: Str) -> Bool {
  all_changed_logs(before, after, ((_, potter_id, _), _, _) => potter_id != user_id)
}

// All that a change can do to a bowl's readings is add one at the end, in the user's own name and
// with the present time.
pub fn readings_are_signed_and_kept(
  before: State,
  after: State,
  user_id: Str,
  now: Moment,
) -> Bool {
  all_changed_logs(before, after, (_, earlier, readings) => {
    added = readings.last() else return false
    added.measurer_id == user_id and added.at == now and readings[..readings.size - 1] == earlier
  })
}

// A longer log that's already saved is left alone, and others can still add to it.
pub fn nobody_adds_an_eleventh_reading(before: State, after: State, user_id: Str) -> Bool {
  all_changed_logs(before, after, (_, earlier, readings) => {
    readings.size <= earlier.size or readings.count(it => it.measurer_id == user_id) <= 10
  })
}

// A new line that names another bowl has the size that that bowl had, which gets a line that names
// this one. That line is held to the same, so the two sizes have traded places.
pub fn swaps_trade_two_sizes(before: State, after: State) -> Bool {
  all_changed_logs(before, after, (key, _, readings) => {
    added = readings.last() else return true
    named = added.swapped_with else return true
    other_key = (key.0, named.potter_id, named.number)
    other_was = before.bowls.get(other_key) else return false
    other = after.bowls.get(other_key) else return false
    other_key != key
      and added.size == other_was.readings.last()?.size
      and other.readings.size > other_was.readings.size
      and other.readings.last()?.swapped_with == OtherBowl { potter_id: key.1, number: key.2 }
      and after.bowls.all_changes(before.bowls, (it, _, _) => it == key or it == other_key)
  })
}

// ## Rulings

pub fn only_referees_rule(before: State, after: State, user_id: Str, accounts: Members) -> Bool {
  all_changed_logs(before, after, ((contest_id, _, _), _, readings) => {
    readings.last()?.is_ruling != true or is_referee(before, accounts, contest_id, user_id)
  })
}

// Not even a referee can clear a ruled size.
pub fn only_a_ruling_follows_a_ruling(before: State, after: State) -> Bool {
  all_changed_logs(before, after, (_, earlier, readings) => {
    if earlier.last()?.is_ruling != true { return true }
    readings.last() is some(added) and added.is_ruling and added.size is not none
  })
}

// ## Challenges

// A new challenge is open, in the user's own name, and has the present time and the bowl's size.
pub fn potters_challenge_unruled_sizes(
  before: State,
  after: State,
  user_id: Str,
  now: Moment,
) -> Bool {
  after.challenges.all_changes(
    before.challenges,
    ((contest_id, potter_id, number, _), was, made) => {
      if was is not none { return true }
      bowl = after.bowls.get((contest_id, potter_id, number)) else return false
      reading = bowl.readings.last() else return false
      size = reading.size else return false
      after.entries.has((contest_id, user_id))
        and not reading.is_ruling
        and made == Challenge { challenger_id: user_id, at: now, size }
    },
  )
}

// The one line that a challenged bowl can get is a ruling that ends its challenge.
pub fn challenged_bowls_keep_their_size(before: State, after: State) -> Bool {
  all_changed_logs(before, after, (key, _, readings) => {
    (key_of_open, _) = before.challenges.find(it => it.open, key) else return true
    readings.last()?.is_ruling == true and after.challenges.get(key_of_open)?.decision is not none
  })
}

// All that can happen to a saved challenge is that it's decided, once, in a referee's own name.
pub fn referees_decide_challenges_once(
  before: State,
  after: State,
  user_id: Str,
  accounts: Members,
) -> Bool {
  after.challenges.all_changes(before.challenges, (key, was, changed) => {
    earlier = was else return true
    challenge = changed else return false
    Challenge { ..challenge, decision: none } == earlier
      and challenge.decision?.referee_id == user_id
      and is_referee(before, accounts, key.0, user_id)
  })
}

// ## Closed contests

pub fn closed_contests_are_untouched(before: State, after: State) -> Bool {
  after.contests.all_old_rows(before.contests, contest => not contest.is_closed)
    and after.entries.all_changes(before.entries, (key, _, _) => not is_closed(before, key.0))
    and after.bowls.all_changes(before.bowls, (key, _, _) => not is_closed(before, key.0))
    and after.challenges.all_changes(before.challenges, (key, _, _) => not is_closed(before, key.0))
}

// ## Invariants

// A bowl's number is part of its key, so no two of a potter's bowls share one.
pub fn bowls_are_numbered_to_ten(before: State, after: State) -> Bool {
  after.bowls.all_changes(
    before.bowls,
    ((_, _, number), was, _) => was is not none or 1 <= number <= 10,
  )
}

// A new bowl follows the one before it, and a bowl that's removed has none after it.
pub fn bowls_have_no_gap(before: State, after: State) -> Bool {
  after.bowls.all_changes(before.bowls, ((contest_id, potter_id, number), was, bowl) => {
    if bowl is none {
      return number >= 10 or not after.bowls.has((contest_id, potter_id, number + 1))
    }

    was is not none or number <= 1 or after.bowls.has((contest_id, potter_id, number - 1))
  })
}

pub fn entries_have_contests(before: State, after: State) -> Bool {
  after.entries.all_changes(
    before.entries,
    ((contest_id, _), _, entry) => entry is none or after.contests.has(contest_id),
  )
    and after.contests.all_changes(
      before.contests,
      (id, _, contest) => contest is not none or after.entries.count_under(id) == 0,
    )
}

// A bowl's key names its entry, so only adding a bowl or removing an entry can break this.
pub fn bowls_have_entries(before: State, after: State) -> Bool {
  after.bowls.all_changes(
    before.bowls,
    ((contest_id, potter_id, _), was, _) => was is not none
      or after.entries.has((contest_id, potter_id)),
  )
    and after.entries.all_changes(
      before.entries,
      (key, _, entry) => entry is not none or after.bowls.count_under(key) == 0,
    )
}

// One that's upheld is given back.
pub fn potters_use_two_challenges(before: State, after: State) -> Bool {
  after.challenges.all_changes(before.challenges, (key, was, changed) => {
    challenge = changed else return true
    was_used = was is some(earlier)
      and earlier.challenger_id == challenge.challenger_id
      and earlier.decision?.verdict != :upheld
    was_used or after.challenges.count_by(it => it.used, (key.0, challenge.challenger_id)) <= 2
  })
}

pub fn closed_contests_have_no_open_challenge(before: State, after: State) -> Bool {
  after.contests.all_changes(before.contests, (id, _, contest) => {
    contest?.is_closed != true
      or after.challenges.all().under(id).values().all(it => it.decision is not none)
  })
    and after.challenges.all_changes(before.challenges, (key, _, challenge) => {
      challenge is none or challenge?.decision is not none or not is_closed(after, key.0)
    })
}

// ## Helpers

// Tests each bowl whose log has changed, given its readings before and after. A bowl that isn't
// there has none.
fn all_changed_logs(
  before: State,
  after: State,
  holds: fn(BowlKey, [Reading], [Reading]) -> Bool,
) -> Bool {
  after.bowls.all_changes(before.bowls, (key, was, bowl) => {
    (earlier, readings) = (was?.readings else [], bowl?.readings else [])
    readings == earlier or holds(key, earlier, readings)
  })
}

pub fn is_unshared(db: State, accounts: Members, id: Str, name: Str) -> Bool {
  db.names.all().to_list().all(((other, theirs)) => {
    other == id or rank_of(accounts, other) < Role.member.rank() or key_of(theirs) != key_of(name)
  })
}

// This is written apart from access.stet's, so that it would catch a mistake there.
fn is_referee(db: State, accounts: Members, contest_id: Str, user_id: Str) -> Bool {
  rank_of(accounts, user_id) >= Role.manager.rank() and not db.entries.has((contest_id, user_id))
}

fn rank_of(accounts: Members, id: Str) -> Int { accounts.get(id)?.role else Role.waiting.rank() }

fn is_closed(db: State, contest_id: Str) -> Bool { db.contests.get(contest_id)?.is_closed == true }

// The rules read the clock for themselves, so that they'd catch a mistake in `Contest.stage` or in
// `throwing_time`.
fn hour_is_over(contest: Contest, now: Moment) -> Bool {
  contest.is_time_up or (contest.started_at is some(start) and now >= start + 1h)
}
