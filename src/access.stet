// Who may see and do what. An export that takes a `User` asks here before it touches a contest. A
// query then lists rows through rows.stet, and a mutation reads and edits the tables itself.
import calls
import server/backend { Staff, User }
import server/members { Members }
import ../share/bowl { BowlId, Mark, Measurement, Slot }
import ../share/contest { Stage, max_bowls }
import ./account
import ./roles { Role }
import ./state { Bowl, Contest, EntryKey, State, bowl_key }
import ./versions

// A user who has been let in to the studio. Only this file makes one, so no export can skip that.
pub check Member { pub readonly id: Text, pub readonly is_manager: Bool }

pub fn member(user: User) -> Member {
  claim succeeds == (user.role >= Role.member.rank())

  if user.role < Role.member.rank() {
    fail calls.forbidden("Your account is ready. Now ask the studio manager to let you in.")
  }

  Member { id: user.id, is_manager: user.role >= Role.manager.rank() }
}

// The member, for a change that needs a referee. `user.role` is read as a request begins, so they
// only count as a manager if the accounts still agree. The store turns a demoted caller away too,
// but the proofs of `State.rules` can't see that.
fn member_as_of(accounts: Members, user: User) -> Member {
  began_as = member(user)
  Member {
    id: began_as.id,
    is_manager: began_as.is_manager and roles.is_at_least(accounts, user.id, :manager),
  }
}

// A contest's referees are the managers and admins who aren't entered in it.
fn is_referee(db: State, member: Member, contest_id: Str) -> Bool {
  member.is_manager and not db.entries.has((contest_id, member.id))
}

// ## Accounts

// Whether they may rename or disable this account.
pub fn may_change(staff: Staff, other: members.Member) -> Bool {
  other.role < staff.role
    or (other.role == staff.role and staff.role >= Role.admin.rank() and other.id != staff.id)
}

pub fn check_may_rename_self(accounts: Members, user: User) {
  if user.role < Role.manager.rank() and roles.is_at_least(accounts, user.id, :member) {
    fail calls.forbidden("Only a studio manager can change your name.")
  }
}

pub fn check_may_rename(accounts: Members, staff: Staff, id: Str) {
  other = accounts.get(id) else fail calls.not_found("That account no longer exists.")
  if not may_change(staff, other) { fail calls.forbidden("You can't change that person's name.") }
}

// Nobody competes as a manager or an admin, so a potter waits until their contests are closed.
pub fn check_may_be_promoted(db: State, user_id: Str) {
  for (id, saved) in db.contests.all().to_list() {
    if saved.is_closed or not db.entries.has((id, user_id)) { continue }
    (name, title) = (account.name_of(db, user_id), saved.details.title)
    fail calls.forbidden(
      "{name} has entered {title}, so they can't be made a manager or an admin until it's closed."
    )
  }
}

// ## Contests

const it_is_closed = "This contest has been closed, so its results are final."

pub fn contest(db: State, _: Member, id: Str) -> Contest {
  db.contests.get(id)
    else fail calls.not_found("There's no such contest. It may have been deleted.")
}

pub type ManagerAction = reword | start | close | delete

// Returns why the member may not do this, or none if they may. Queries ask each refusal too, so the
// page offers only what the server would allow.
pub fn manager_refusal(member: Member, action: ManagerAction, stage: Stage) -> Str? {
  if not member.is_manager { return "Only a studio manager can do that." }
  manager_rules(action, stage)
}

// The first row that matches wins.
table manager_rules(action: ManagerAction, stage: Stage) -> Str? {
  _      | :closed                 => it_is_closed
  :close | :planned                => "A contest can't be closed before it has started."
  :start | :throwing or :measuring => "The clock has already been started."
  _      | _                       => none
}

pub fn contest_to_manage(
  db: State,
  user: User,
  id: Str,
  action: ManagerAction,
  now: Moment,
) -> Contest {
  manager = member(user)
  saved = contest(db, manager, id)
  refuse_if(manager_refusal(manager, action, saved.stage(now)))
  saved
}

// ## Entries

pub fn check_entered(db: State, _: Member, contest_id: Str, potter_id: Str) {
  if not db.entries.has((contest_id, potter_id)) {
    fail calls.not_found("That potter isn't in this contest. They may have withdrawn.")
  }
}

pub table entry_refusal(stage: Stage) -> Str? {
  :planned or :throwing => none
  :measuring            => "The hour is over, so it's too late to enter or withdraw."
  :closed               => it_is_closed
}

// Returns the key of the user's own entry, if they may add or remove it.
pub fn own_entry(db: State, user: User, contest_id: Str, now: Moment) -> EntryKey {
  refuse_if(entry_refusal(contest(db, member(user), contest_id).stage(now)))
  (contest_id, user.id)
}

pub const managers_cannot_enter = "Managers and admins are referees, so they can't enter a contest."

pub fn check_may_compete(accounts: Members, user: User) {
  if roles.is_at_least(accounts, user.id, :manager) { fail calls.forbidden(managers_cannot_enter) }
}

// ## Bowls

// Any member may count a bowl, since its potter's hands are full of clay.
pub fn count_refusal(stage: Stage, number: Int) -> Str? {
  if number > max_bowls { return "A potter can throw ten bowls at most." }
  outside_the_hour(stage)
}

table outside_the_hour(stage: Stage) -> Str? {
  :planned   => "The clock hasn't been started yet."
  :throwing  => none
  :measuring => "The hour is over, so bowls can't be added or taken back."
  :closed    => it_is_closed
}

pub fn check_may_count(db: State, user: User, slot: Slot, now: Moment) {
  counter = member(user)
  refuse_if(count_refusal(contest(db, counter, slot.contest_id).stage(now), slot.number))
  check_entered(db, counter, slot.contest_id, slot.potter_id)
}

pub fn take_back_refusal(
  db: State,
  member: Member,
  stage: Stage,
  entry: EntryKey,
  saved: Bowl,
) -> Str? {
  (contest_id, potter_id) = entry
  if member.id != potter_id and not is_referee(db, member, contest_id) {
    return "Only its potter or a referee can take a bowl back."
  }

  if not saved.readings.is_empty() { return "That bowl has been measured, so it has to stay." }
  outside_the_hour(stage)
}

pub fn check_may_take_back(db: State, accounts: Members, user: User, id: BowlId, now: Moment) {
  taker = member_as_of(accounts, user)
  stage = contest(db, taker, id.contest_id).stage(now)
  refuse_if(take_back_refusal(db, taker, stage, (id.contest_id, id.potter_id), saved_bowl(db, id)))
}

// This covers every way to set a bowl's size: entering, correcting, clearing, swapping and ruling.
pub fn measure_refusal(member: Member, stage: Stage, potter_id: Str) -> Str? {
  // The rules would all hold if nobody could measure anything, so this says who can too.
  claim (result is none) == (member.id != potter_id and stage is not :closed)

  if stage is :closed { return it_is_closed }
  if member.id == potter_id {
    return "You can't measure your own bowls. Ask another member."
  }

  none
}

pub fn bowl_to_measure(db: State, user: User, id: BowlId, now: Moment) -> Bowl {
  measurer = member(user)
  stage = contest(db, measurer, id.contest_id).stage(now)
  refuse_if(measure_refusal(measurer, stage, id.potter_id))
  saved_bowl(db, id)
}

const max_readings_each = 10

// The limit is for each account, so that a rival can't use it up and leave a wrong size.
fn has_no_lines_left(user_id: Str, saved: Bowl) -> Bool {
  saved.readings.count(it => it.measurer_id == user_id) >= max_readings_each
}

pub table correction_refusal(mark: Mark) -> Str? {
  :unmarked   => none
  :challenged => "This bowl has been challenged, so its size stays until a referee has decided."
  :ruled      => "A referee has ruled on this bowl, so only another ruling can change its size."
}

// This is for any line but a ruling: a size, a clearing or one side of a swap.
fn reading_refusal(db: State, user: User, id: BowlId, saved: Bowl) -> Str? {
  if correction_refusal(versions.of_bowl(db, bowl_key(id), saved).mark) is some(reason) {
    return reason
  }

  if has_no_lines_left(user.id, saved) {
    return "You've entered or cleared this bowl's size as often as one person may. Ask another member."
  }

  none
}

pub fn check_may_add_reading(db: State, user: User, id: BowlId, saved: Bowl) {
  refuse_if(reading_refusal(db, user, id, saved))
}

// A swap has two bowls, so its refusal says which one is meant.
pub fn check_may_swap(db: State, user: User, id: BowlId, saved: Bowl) {
  if reading_refusal(db, user, id, saved) is some(reason) {
    name = account.name_of(db, id.potter_id)
    fail calls.forbidden("{name}'s bowl {id.number} can't be swapped. {reason}")
  }
}

fn saved_bowl(db: State, id: BowlId) -> Bowl {
  if db.bowls.get(bowl_key(id)) is some(saved) and saved.serial == id.serial { return saved }
  fail calls.not_found("There's no such bowl. It may have been taken back.")
}

// ## Rulings

const not_a_referee = "Only a referee can do that: a manager or an admin who isn't in this contest."

pub fn referee_refusal(db: State, member: Member, contest_id: Str, stage: Stage) -> Str? {
  if stage is :closed { return it_is_closed }
  if not is_referee(db, member, contest_id) { return not_a_referee }
  none
}

pub fn check_may_referee(db: State, member: Member, contest_id: Str, now: Moment) {
  refuse_if(referee_refusal(db, member, contest_id, contest(db, member, contest_id).stage(now)))
}

pub fn bowl_to_referee(db: State, accounts: Members, user: User, id: BowlId, now: Moment) -> Bowl {
  check_may_referee(db, member_as_of(accounts, user), id.contest_id, now)
  bowl_to_measure(db, user, id, now)
}

// Why a referee can't add a ruling to this bowl's log.
pub fn ruling_refusal(referee_id: Str, saved: Bowl) -> Str? {
  if saved.size() is none {
    return "That bowl has no size, so there's nothing to rule on."
  }

  if has_no_lines_left(referee_id, saved) {
    return "You have as many lines in this bowl's log as one person may. Ask another referee."
  }

  none
}

pub fn check_may_add_ruling(user: User, saved: Bowl) { refuse_if(ruling_refusal(user.id, saved)) }

// ## Challenges

const challenges_each = 2

// This is none unless they're a potter in the contest.
pub fn challenges_left(db: State, member: Member, contest_id: Str) -> Int? {
  if not db.entries.has((contest_id, member.id)) { return none }
  challenges_each - db.challenges.count_by(it => it.used, (contest_id, member.id))
}

pub fn challenge_refusal(stage: Stage, left: Int?, size: Measurement?, mark: Mark) -> Str? {
  if stage is :closed { return it_is_closed }
  count = left else return "Only a potter in this contest can challenge a size."
  if size is none {
    return "That bowl has no size, so there's nothing to challenge."
  }

  match mark {
    :challenged => "That bowl has already been challenged."
    :ruled => "A referee has ruled on that bowl, so it can't be challenged."
    :unmarked if count <= 0 => "You have no challenges left in this contest."
    :unmarked => none
  }
}

pub fn bowl_to_challenge(db: State, user: User, id: BowlId, now: Moment) -> Bowl {
  challenger = member(user)
  stage = contest(db, challenger, id.contest_id).stage(now)
  (saved, left) = (saved_bowl(db, id), challenges_left(db, challenger, id.contest_id))
  refuse_if(
    challenge_refusal(stage, left, saved.size(), versions.of_bowl(db, bowl_key(id), saved).mark)
  )
  saved
}

fn refuse_if(refusal: Str?) {
  if refusal is some(reason) { fail calls.forbidden(reason) }
}
