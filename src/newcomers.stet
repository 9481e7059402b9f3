// Proves that someone who hasn't been let in learns nothing about the studio's contests. Nothing
// calls this code.
import calls { CallError, Edit, Seen }
import error
import server/backend { Now, Tx, User }
import ../share/bowl { BowlId, Measurement, Slot, Version }
import ../share/contest { Details, Stage }
import ./access
import ./account { UserName }
import ./boards
import ./bowls { Sizes }
import ./challenges
import ./checklist
import ./closing { Outcome }
import ./contests
import ./entries
import ./potters
import ./rulings
import ./standings
import ./state { State }

// Every export about contests that takes a `User`, with its arguments. Add a case for each new one.
pub type Call =
  | list_contests
  | overview(id: Text)
  | list_boards(id: Text)
  | list_standings(id: Text)
  | scorecard(id: Text, potter_id: Text)
  | list_checks(id: Text)
  | preview(id: Text)
  | reword(id: Text, change: Edit<Details>)
  | start(id: Text)
  | close(id: Text, seen: Seen<Outcome>)
  | delete(id: Text, seen: Seen<Stage>)
  | enter(id: Text)
  | withdraw(id: Text)
  | count(slot: Slot)
  | take_back(seen: Seen<BowlId>)
  | measure(id: BowlId, change: Edit<Measurement?>)
  | clear(id: BowlId, seen: Seen<Measurement>)
  | swap(first: BowlId, second: BowlId, seen: Seen<Sizes>)
  | rule(id: BowlId, seen: Seen<Version>, size: Measurement)
  | challenge(id: BowlId, seen: Seen<Version>)
  | dismiss(id: BowlId, seen: Seen<Version>)

fn send(user: User, now: Now, edit db: State, edit tx: Tx, call: Call) {
  claim if user.role <= 0 {
    fails CallError(refusal)
      and access.member(user) fails CallError(usual)
      and identical(refusal, usual)
  }

  match call {
    :list_contests => _ = contests.list(user, now, db)
    :overview(id) => _ = contests.overview(user, now, db, id)
    :list_boards(id) => _ = boards.list(user, now, db, id)
    :list_standings(id) => _ = standings.list(user, db, id)
    :scorecard(id, potter_id) => _ = potters.scorecard(user, db, id, potter_id)
    :list_checks(id) => _ = checklist.list(user, now, db, id)
    :preview(id) => _ = closing.preview(user, now, db, id)
    :reword(id, change) => _ = contests.reword(user, edit db, edit tx, id, change)
    :start(id) => contests.start(user, edit db, edit tx, id)
    :close(id, seen) => closing.close(user, edit db, edit tx, id, seen)
    :delete(id, seen) => contests.delete(user, edit db, edit tx, id, seen)
    :enter(id) => entries.enter(user, edit db, edit tx, id)
    :withdraw(id) => entries.withdraw(user, edit db, edit tx, id)
    :count(slot) => bowls.count(user, edit db, edit tx, slot)
    :take_back(seen) => bowls.take_back(user, edit db, edit tx, seen)
    :measure(id, change) => _ = bowls.measure(user, edit db, edit tx, id, change)
    :clear(id, seen) => bowls.clear(user, edit db, edit tx, id, seen)
    :swap(first, second, seen) => bowls.swap(user, edit db, edit tx, first, second, seen)
    :rule(id, seen, size) => rulings.rule(user, edit db, edit tx, id, seen, size)
    :challenge(id, seen) => challenges.make(user, edit db, edit tx, id, seen)
    :dismiss(id, seen) => rulings.dismiss(user, edit db, edit tx, id, seen)
  }
}

type Reply<T> = answer(T) | refusal(CallError) | fault(error.Error)

fn reply_to<T: Owned>(call: fn() -> T fails CallError | error.Error) -> Reply<T> {
  answer = call() catch failure {
    return match failure {
      CallError(refusal) => :refusal(refusal)
      error.Error(fault) => :fault(fault)
    }
  }

  :answer(answer)
}

// Each call is refused in the very same way, however the two studios' data differ. So a newcomer
// can't even tell whether a contest exists.
pub fn every_call_is_refused_alike(
  user: User,
  now: Now,
  edit one: State,
  edit other: State,
  edit tx: Tx,
  call: Call,
) -> ProofOnly<Bool> fails nothing {
  claim result

  // The library gives a new account the rank 0. This doesn't ask roles.stet, which could be wrong.
  if user.role > 0 { return proof_only(true) }
  first = reply_to(() => send(user, now, edit one, edit tx, call))
  second = reply_to(() => send(user, now, edit other, edit tx, call))
  proof_only(first is :refusal(_) and identical(first, second))
}

// A newcomer may see and change their own name, and those replies depend on no other row.
pub fn own_account_tells_nothing(
  user: User,
  edit one: State,
  edit other: State,
  edit tx: Tx,
  change: Edit<UserName>,
) -> ProofOnly<Bool> fails nothing {
  claim result

  if user.role > 1 { return proof_only(true) }  // A manager is told if a name is taken.
  if one.names.get(user.id) != other.names.get(user.id) { return proof_only(true) }
  first = (
    reply_to(() => account.me(user, one)),
    reply_to(() => account.rename(user, edit one, edit tx, change)),
  )
  second = (
    reply_to(() => account.me(user, other)),
    reply_to(() => account.rename(user, edit other, edit tx, change)),
  )
  proof_only(identical(first, second))
}
