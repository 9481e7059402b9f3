// The rules that `State.rules` holds every change to. Each compares the State before a change with
// the State after it.
import ./state { State }

// A clock can only be started at the present moment, and then never changes.
pub fn clock_starts_once(before: State, after: State, now: Moment) -> Bool {
  after.contests.all_changes(before.contests, (_, was, changed) => {
    contest = changed else return true
    match was?.started_at {
      some(started_at) => contest.started_at == started_at
      none => contest.started_at is none or contest.started_at == now
    }
  })
}
