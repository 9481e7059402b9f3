// These tests break each rule in `State.rules` on purpose. The mutations never do, so nothing else
// would notice if a rule were weakened or removed.
import ./studio { spring }

const noon = Moment.epoch() + 12h
const entry = Entry { entered_at: noon }

// It's noon, and there's a contest at each stage, which is also its id. Ann has entered them all,
// and has one bowl in each that has started, which Meg counted and Bo has measured.
fn sample() -> State {
  var db = State {}
  db.contests.insert("planned", Contest { details: spring() })
  db.contests.insert("throwing", started(noon - 1h + 1ms))
  db.contests.insert("measuring", started(noon - 1h))
  db.contests.insert("closed", Contest { ..started(noon - 5m), is_closed: true })
  for id in db.contests.all().keys() {
    db.entries.insert((id, "ann"), entry)
    if id != "planned" { db.bowls.insert((id, "ann", 1), measured_by(["bo"])) }
  }

  db
}

fn started(started_at: Moment?) -> Contest { Contest { details: spring(), started_at } }

fn timed_out() -> Contest { Contest { ..started(noon - 1h), is_time_up: true } }

fn fresh(counted_by: Str) -> Bowl { Bowl { counted_by } }

fn measured_by(measurers: [Str]) -> Bowl {
  size = Measurement { height: 70, width: 140 }
  Bowl {
    ..fresh("meg"),
    readings: measurers.map(measurer_id => Reading { size, measurer_id, at: noon }),
  }
}

table role_of(user_id: Str) -> Role {
  "meg"      => :manager
  "newcomer" => :waiting
  else       => :member
}

// Returns the name of the rule that stops `user_id` from making this edit to the sample, if any.
fn broken_by(user_id: Str, make_edit: fn(edit State)) -> Text? {
  broken_in(sample(), user_id, make_edit)
}

fn broken_in(before: State, user_id: Str, make_edit: fn(edit State)) -> Text? {
  broken_with(saved_state.fake_tx(user_id, noon, role_of(user_id).rank()), before, make_edit)
}

fn broken_with(take tx: saved_state.Tx, before: State, make_edit: fn(edit State)) -> Text? {
  var after = copy before
  make_edit(edit after)
  saved_state.run_rules(before, after, edit tx)
  tx.broken_rule.map(rule => "{rule.text()}")
}

// A change that has just added an account and given it this role, and the account's id. It's that
// account's own change, by a request that began with the role `began_as`.
fn change_by_new(role: Role, began_as: Role) -> (saved_state.Tx, Text) {
  var tx = saved_state.fake_tx("", noon, began_as.rank())
  id = add_account(edit tx, "di", role)
  saved_state.act_as(edit tx, id)
  (tx, id)
}

fn add_account(edit tx: saved_state.Tx, login: Str, role: Role) -> Text {
  id = members.add_account(edit tx, "{login}@example.com", members.no_password(), database).id
  members.set_role(edit tx, id, role.rank(), members.allowed_by_app(), database)
  id
}

test "only a manager can set someone else's name" {
  expect broken_by(each("ann", "meg"), db => db.names.put("ann", "Ann")) is none
  expect broken_by("bo", db => db.names.put("ann", "Ann"))
    == "only a manager can set someone else's name"
}

test "only a manager changes a member's name" {
  role = each(Role.all)
  (tx, id) =
    change_by_new(role, began_as: if role is :member { each(:waiting, :member) } else { role })
  var before = sample()
  before.names.insert(id, "Di")
  expect broken_with(tx, before, db => db.names.put(id, "Diana"))
    == if role is :member { some("only a manager changes a member's name") } else { none }
}

test "no member is given another's name" {
  var tx = saved_state.fake_tx("meg", noon, Role.manager.rank()), before = sample()
  (first, second) = (each(Role.all), each(Role.all))
  before.names.insert(add_account(edit tx, "cy", first), "Cy")
  id = add_account(edit tx, "di", second)
  was: Text? = each(none, "Di", "CY")
  if was is some(name) { before.names.insert(id, name) }
  is_fair = first is :waiting or second is :waiting or was == "CY"
  expect broken_with(tx, before, db => db.names.put(id, "c y"))
    == if is_fair { none } else { some("no member is given another's name") }
}

test "every new name can be read" {
  (rule, hidden) = ("every new name can be read", "\u{200e}")
  expect broken_by("ann", db => db.names.put("ann", hidden)) == rule
  untitled = Contest { details: Details { ..spring(), title: hidden } }
  expect broken_by("meg", db => db.contests.put(each("new", "planned"), untitled)) == rule

  // A contest that an earlier release saved can still be run.
  var before = sample()
  before.contests.put("planned", untitled)
  begun = Contest { ..untitled, started_at: noon }
  expect broken_in(before, "meg", db => db.contests.put("planned", begun)) is none
}

test "only a manager runs a contest" {
  rule = "only a manager runs a contest"
  expect broken_by("meg", db => db.contests.put("new", started(none))) is none
  expect broken_by("ann", db => db.contests.put("new", started(none))) == rule
  expect broken_by("ann", db => db.contests.put("planned", started(noon))) == rule
  expect broken_by("ann", db => db.contests.remove("planned")) == rule
  expect broken_by("ann", db => db.contests.put("measuring", Contest {
    ..timed_out(),
    is_closed: true,
  })) == rule
}

test "the clock starts once" {
  rule = "the clock starts once"
  expect broken_by("meg", db => db.contests.put("planned", started(noon))) is none
  expect broken_by("meg", db => db.contests.put("planned", started(noon + 5m))) == rule
  expect broken_by("meg", db => db.contests.put("measuring", started(noon))) == rule
  expect broken_by("meg", db => db.contests.put("throwing", started(none))) == rule
}

test "the hour ends on time, and for good" {
  rule = "the hour ends on time, and for good"
  running = started(noon - 1h + 1ms)
  called = Contest { ..running, is_time_up: true }
  expect broken_by("", db => db.contests.put("measuring", timed_out())) is none
  expect broken_by(each("", "meg"), db => db.contests.put("throwing", called)) == rule

  // Time was called, and then the clock was set back.
  var before = sample()
  before.contests.put("throwing", called)
  expect broken_in(before, "meg", db => db.contests.put("throwing", running)) == rule
  expect broken_in(before, "ann", db => db.bowls.put(("throwing", "ann", 2), fresh("ann")))
    == "bowls are only counted during the hour"
  expect broken_in(before, "bo", db => db.entries.put(("throwing", "bo"), entry))
    == "members enter and withdraw only themselves, in time"
}

test "only members take part" {
  rule = "only members take part"
  expect broken_by("newcomer", db => db.entries.put(("planned", "newcomer"), entry)) == rule
  expect broken_by("newcomer", db => db.bowls.put(("throwing", "ann", 2), fresh("newcomer")))
    == rule
  expect broken_by("newcomer", db => db.challenges.put(challenge_key, anns_challenge)) == rule
}

test "members enter and withdraw only themselves, in time" {
  rule = "members enter and withdraw only themselves, in time"
  expect broken_by("bo", db => db.entries.put((each("planned", "throwing"), "bo"), entry)) is none
  expect broken_by("bo", db => db.entries.put((each("measuring", "unknown"), "bo"), entry)) == rule
  expect broken_by("meg", db => db.entries.put(("planned", "bo"), entry)) == rule
  expect broken_by("meg", db => db.entries.remove(("planned", "ann"))) == rule
  expect broken_by("ann", db => db.entries.remove(("planned", "ann"))) is none
  expect broken_by("ann", db => db.entries.remove((each("measuring", "closed"), "ann"))) == rule
}

test "no manager or admin enters a contest" {
  role: Role = each(:member, :manager, :admin)
  (tx, id) = change_by_new(role, began_as: :member)
  expect broken_with(tx, sample(), db => db.entries.put((each("planned", "throwing"), id), entry))
    == if role is :member { none } else { some("no manager or admin enters a contest") }
}

test "no potter in an open contest is promoted" {
  role: Role = each(:member, :manager, :admin)
  ((tx, id), stage) =
    (change_by_new(role, began_as: :admin), each("planned", "throwing", "measuring", "closed"))
  var before = sample()
  before.entries.insert((stage, id), entry)
  is_fair = role is :member or stage == "closed"
  expect broken_with(tx, before, _ => {})
    == if is_fair { none } else { some("no potter in an open contest is promoted") }
}

test "every entry has its contest" {
  expect broken_by("meg", db => db.contests.remove("planned")) == "every entry has its contest"
}

test "bowls are only counted during the hour" {
  rule = "bowls are only counted during the hour"
  expect broken_by("ann", db => db.bowls.put(("throwing", "ann", 2), fresh("ann"))) is none
  expect broken_by(
    "meg",
    db => db.bowls.put((each("planned", "measuring"), "ann", 2), fresh("meg")),
  ) == rule
  expect broken_by("bo", db => db.bowls.remove(("measuring", "ann", 1))) == rule
}

// The sample, once Ann has this many bowls in the contest that's running.
fn with_bowls(count: Int) -> State {
  var db = sample()
  for number in 2..=count { db.bowls.insert(("throwing", "ann", number), fresh("ann")) }
  db
}

fn broken_by_counting(had: Int, number: Int) -> Text? {
  broken_in(with_bowls(had), "ann", db => db.bowls.put(("throwing", "ann", number), fresh("ann")))
}

test "a potter has at most ten bowls" {
  expect broken_by_counting(9, 10) is none
  expect broken_by_counting(each(1, 10), each(0, 11)) == "a potter has at most ten bowls"
}

test "a potter's bowls are numbered with no gap" {
  rule = "a potter's bowls are numbered with no gap"
  expect broken_by_counting(1, each(3, 10)) == rule

  full = with_bowls(10)
  expect broken_in(full, "ann", db => db.bowls.remove(("throwing", "ann", 10))) is none
  expect broken_in(full, "ann", db => db.bowls.remove(("throwing", "ann", each(2, 9)))) == rule

  // Ann's first bowl doesn't stand in for Bo's.
  var entered = sample()
  entered.entries.insert(("throwing", "bo"), entry)
  expect broken_in(entered, "bo", db => db.bowls.put(("throwing", "bo", 2), fresh("bo"))) == rule
}

test "every bowl's potter has entered" {
  rule = "every bowl's potter has entered"
  expect broken_by("bo", db => db.bowls.put(("throwing", "bo", 1), fresh("bo"))) == rule
}

test "a potter who has bowls stays in the contest" {
  rule = "a potter who has bowls stays in the contest"
  expect broken_by("ann", db => db.entries.remove(("throwing", "ann"))) == rule

  var before = sample()
  before.bowls.put(("throwing", "ann", 1), fresh("meg"))
  user_id = each("ann", "meg")
  broken = broken_in(before, user_id, db => {
    db.bowls.remove(("throwing", "ann", 1))
    db.entries.remove(("throwing", "ann"))
    if user_id == "meg" { db.contests.remove("throwing") }
  })

  expect broken == rule
}

test "a bowl keeps the name of whoever counted it" {
  rule = "a bowl keeps the name of whoever counted it"
  expect broken_by("bo", db => db.bowls.put(("throwing", "ann", 2), fresh("bo"))) is none
  expect broken_by("bo", db => db.bowls.put(("throwing", "ann", 2), fresh("ann"))) == rule

  taken_over = Bowl { ..measured_by(["bo"]), counted_by: "bo" }
  expect broken_by(each("bo", "meg"), db => db.bowls.put(("throwing", "ann", 1), taken_over))
    == rule
}

test "only its potter or a referee removes a bowl" {
  rule = "only its potter or a referee removes a bowl"
  role: Role = each(:member, :manager, :admin)
  (tx, id) = change_by_new(role, began_as: :manager)
  key: BowlKey = ("throwing", "ann", 2)
  var before = sample()
  before.bowls.insert(key, fresh(each(copy id, "bo")))
  expect broken_in(before, "ann", db => db.bowls.remove(key)) is none
  expect broken_in(before, "bo", db => db.bowls.remove(key)) == rule
  another = Bowl { ..before.bowls.get(key) else never, serial: "another" }
  expect broken_in(before, "bo", db => db.bowls.put(key, another)) == rule

  // This asks the rule itself, since no change can give a potter such a role.
  var entered = copy before
  entered.entries.insert(("throwing", id), entry)
  var after = copy entered
  after.bowls.remove(key)
  expect not rules.only_potter_or_referee_removes(entered, after, id, tx.members)

  expect broken_with(tx, before, db => db.bowls.remove(key))
    == if role is :member { some(rule) } else { none }
}

test "nobody measures their own bowl" {
  rule = "nobody measures their own bowl"
  premeasured = Bowl { ..measured_by(["bo"]), counted_by: "ann" }
  expect broken_by("ann", db => db.bowls.put(("throwing", "ann", 1), measured_by(["bo", "ann"])))
    == rule
  expect broken_by("ann", db => db.bowls.put(("throwing", "ann", 2), premeasured)) == rule
  expect broken_by("ann", db => db.bowls.put(("throwing", "ann", 1), fresh("meg"))) == rule
  expect broken_by("ann", db => db.bowls.remove(("throwing", "ann", 1))) == rule
}

test "every measurement is signed, timed and never erased" {
  rule = "every measurement is signed, timed and never erased"
  key: BowlKey = ("throwing", "ann", 1)
  expect broken_by("meg", db => db.bowls.put(key, measured_by(["bo", "meg"]))) is none
  expect broken_by("meg", db => db.bowls.put(key, measured_by(["bo", "bo"]))) == rule
  expect broken_by("meg", db => db.bowls.put(key, measured_by(["meg"]))) == rule
  (by_referee, _) = change_by_new(:manager, began_as: :manager)
  expect broken_with(by_referee, sample(), db => db.bowls.remove(key)) == rule

  var mistimed = measured_by(["bo", "meg"])
  mistimed.readings[each(0, 1)].at = each(noon - 1ms, noon + 1ms)
  expect broken_by("meg", db => db.bowls.put(key, mistimed)) == rule
}

test "an account adds at most ten lines to a bowl's log" {
  key: BowlKey = ("throwing", "ann", 1)
  (had, first, user_id) = (each(9, 10, 12), each("bo", "meg"), each("bo", "meg"))
  measurers: List<Str> = List.filled(had, first)
  var before = sample()
  before.bowls.put(key, measured_by(measurers))
  is_fair = had == 9 or user_id != first
  expect broken_in(before, user_id, db => db.bowls.put(key, measured_by(measurers + [user_id])))
    == if is_fair { none } else { some("an account adds at most ten lines to a bowl's log") }
}

// The bowl, with one more line in its log.
fn with_line(take bowl: Bowl, measurer_id: Str, size: Measurement?, is_ruling: Bool) -> Bowl {
  bowl.readings.push(Reading { size, measurer_id, at: noon, is_ruling })
  bowl
}

const taller = Measurement { height: 75, width: 140 }

// Has Meg give one of Ann's bowls a line that says it was swapped with another of them.
fn add_swap_line(edit db: State, number: Int, size: Measurement?, other: Int) {
  swapped_with = OtherBowl { potter_id: "ann", number: other }
  _ = db.bowls.update(("throwing", "ann", number), bowl => {
    bowl.readings.push(Reading { size, measurer_id: "meg", at: noon, swapped_with })
  })
}

test "a swap trades two sizes, and changes no third bowl" {
  (rule, before) = ("a swap trades two sizes, and changes no third bowl", with_bowls(3))

  // Only bowl 1 has a size.
  (to_first, to_second) = (each(none, some(first_size)), each(none, some(first_size), some(taller)))
  (named, changes_a_third) = (each(1, 3), each(false, true))
  broken = broken_in(before, "meg", db => {
    add_swap_line(edit db, 1, to_first, other: 2)
    add_swap_line(edit db, 2, to_second, other: named)
    if changes_a_third {
      db.bowls.put(("throwing", "ann", 3), with_line(fresh("ann"), "meg", taller, is_ruling: false))
    }
  })

  is_fair = to_first is none and to_second == first_size and named == 1 and not changes_a_third
  expect broken == if is_fair { none } else { some(rule) }
}

test "a swap can't change just one bowl" {
  rule = "a swap trades two sizes, and changes no third bowl"
  var before = with_bowls(2)
  for (size, other) in [(some(first_size), 1), (none, 2), (none, 3)] {
    expect broken_in(before, "meg", db => add_swap_line(edit db, 1, size, other)) == rule
  }

  // The other bowl's line from an earlier swap doesn't count.
  add_swap_line(edit before, 1, none, other: 2)
  add_swap_line(edit before, 2, first_size, other: 1)
  expect broken_in(before, "meg", db => add_swap_line(edit db, 1, first_size, other: 2)) == rule
}

test "only a referee rules" {
  role: Role = each(:member, :manager, :admin)
  (tx, id) = change_by_new(role, began_as: :manager)
  ruled = with_line(measured_by(["bo"]), id, taller, is_ruling: true)

  // This asks the rule itself, since no change can give a potter such a role.
  var before = sample()
  before.entries.insert(("measuring", id), entry)
  var after = copy before
  after.bowls.put(("measuring", "ann", 1), ruled)
  expect not rules.only_referees_rule(before, after, id, tx.members)

  expect broken_with(tx, sample(), db => db.bowls.put(("measuring", "ann", 1), ruled))
    == if role is :member { some("only a referee rules") } else { none }
}

test "only another ruling changes a ruled size" {
  (tx, id) = change_by_new(:manager, began_as: :manager)
  key: BowlKey = ("throwing", "ann", 1)
  ruled = with_line(measured_by(["bo"]), "meg", taller, is_ruling: true)
  var before = sample()
  before.bowls.put(key, ruled)
  (size, is_ruling) = (each(none, some(Measurement { height: 70, width: 140 })), each(false, true))
  is_fair = is_ruling and size is not none
  expect broken_with(tx, before, db => db.bowls.put(key, with_line(ruled, id, size, is_ruling)))
    == if is_fair { none } else { some("only another ruling changes a ruled size") }
}

const first_size = Measurement { height: 70, width: 140 }
const anns_challenge = Challenge { challenger_id: "ann", at: noon, size: first_size }
const challenge_key: ChallengeKey = ("throwing", "ann", 1, "b")

fn decided(verdict: Verdict, referee_id: Str) -> Challenge {
  Challenge { ..anns_challenge, decision: Decision { verdict, referee_id } }
}

// The sample, with this challenge to Ann's bowl in the contest that's running.
fn with_challenge(challenge: Challenge) -> State {
  var db = sample()
  db.challenges.insert(("throwing", "ann", 1, "a"), challenge)
  db
}

test "a potter challenges a size that has no ruling" {
  (rule, key) = ("a potter challenges a size that has no ruling", challenge_key)
  expect broken_by("ann", db => db.challenges.put(key, anns_challenge)) is none
  bos = Challenge { ..anns_challenge, challenger_id: "bo" }
  expect broken_by(each("ann", "bo"), db => db.challenges.put(key, bos)) == rule
  for unfair in [
    Challenge { ..anns_challenge, size: taller },
    Challenge { ..anns_challenge, at: noon - 1ms },
    decided(:upheld, "meg"),
  ] {
    expect broken_by("ann", db => db.challenges.put(key, unfair)) == rule
  }

  for bowl in [fresh("meg"), with_line(measured_by(["bo"]), "meg", first_size, is_ruling: true)] {
    var before = sample()
    before.bowls.put(("throwing", "ann", 1), bowl)
    expect broken_in(before, "ann", db => db.challenges.put(key, anns_challenge)) == rule
  }
}

test "a bowl keeps its size while its challenge is open" {
  (tx, id) = change_by_new(:manager, began_as: :manager)
  (is_ruling, is_decided) = (each(false, true), each(false, true))
  broken = broken_with(tx, with_challenge(anns_challenge), db => {
    db.bowls.put(("throwing", "ann", 1), with_line(measured_by(["bo"]), id, taller, is_ruling))
    if is_decided {
      db.challenges.put(("throwing", "ann", 1, "a"), decided(:upheld, id))
    }
  })

  is_fair = is_ruling and is_decided
  expect broken
    == if is_fair { none } else { some("a bowl keeps its size while its challenge is open") }
}

test "only a referee ends a challenge, and for good" {
  role: Role = each(:member, :manager)
  (tx, id) = change_by_new(role, began_as: :manager)
  (was, dismissed) = (each(anns_challenge, decided(:lost, "meg")), decided(:dismissed, id))
  changed: Challenge? = each(
    some(copy dismissed),
    some(decided(:dismissed, "someone")),
    some(Challenge { ..dismissed, size: taller }),
    none,
  )

  key: ChallengeKey = ("throwing", "ann", 1, "a")
  broken = broken_with(tx, with_challenge(was), db => {
    if changed is some(row) { db.challenges.put(key, row) } else { db.challenges.remove(key) }
  })

  is_fair = role is :manager and was.decision is none and changed == dismissed
  expect broken
    == if is_fair { none } else { some("only a referee ends a challenge, and for good") }
}

test "a potter uses at most two challenges" {
  (first, second) = (each(Verdict.all), each(Verdict.all))
  var before = with_challenge(decided(first, "meg"))
  contest_id = each("throwing", "measuring")
  before.challenges.insert((contest_id, "ann", 1, "aa"), decided(second, "meg"))
  is_fair = first is :upheld or second is :upheld or contest_id != "throwing"
  expect broken_in(before, "ann", db => db.challenges.put(challenge_key, anns_challenge))
    == if is_fair { none } else { some("a potter uses at most two challenges") }
}

test "no contest is closed with a challenge open" {
  challenge = each(anns_challenge, decided(:lost, "meg"))
  closed = Contest { ..started(noon - 1h + 1ms), is_closed: true }
  is_fair = challenge.decision is not none
  expect broken_in(with_challenge(challenge), "meg", db => db.contests.put("throwing", closed))
    == if is_fair { none } else { some("no contest is closed with a challenge open") }
}

test "nothing in a closed contest changes" {
  rule = "nothing in a closed contest changes"
  expect broken_by("meg", db => db.contests.put("closed", started(noon - 5m))) == rule
  expect broken_by("meg", db => db.contests.remove("closed")) == rule
  expect broken_by("meg", db => db.bowls.put(("closed", "ann", 2), fresh("meg"))) == rule
  expect broken_by("meg", db => db.bowls.put(("closed", "ann", 1), measured_by(["bo", "meg"])))
    == rule
  expect broken_by("ann", db => db.challenges.put(("closed", "ann", 1, "a"), anns_challenge))
    == rule
  expect broken_by("bo", db => db.entries.put(("closed", "bo"), entry)) is not none
}
