// The rules that `State.rules` holds every change to. Each compares the State before a change with
// the State after it.
import ./state { State }

// A clock can only be started at the present moment, and then never changes.
pub fn clock_starts_once(before: State, after: State, now: Moment) -> Bool {
  after.contests.all_changes(before.contests, (_, was, changed) => {
    contest = changed else return true
    match was?.started_at {
      some(started_at) => contest.started_at == started_at
      none => contest.started_at is none or contest.started_at == now
    }
  })
}

// A contest that's deleted takes everyone's entries with it.
pub fn entries_are_own_and_in_time(before: State, after: State, user_id: Str, now: Moment) -> Bool {
  after.entries.all_changes(before.entries, ((contest_id, potter_id), _, entry) => {
    match after.stage_of(contest_id, now) {
      some(stage) => potter_id == user_id and stage is :planned | :throwing
      none => entry is none
    }
  })
}

pub fn entries_have_contests(before: State, after: State) -> Bool {
  after.entries.all_changes(
    before.entries,
    ((contest_id, _), _, entry) => entry is none or after.contests.has(contest_id),
  )
    and after.contests.all_changes(
      before.contests,
      (id, _, contest) => contest is not none or after.entries.count_under(id) == 0,
    )
}
