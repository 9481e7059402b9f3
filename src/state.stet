// What the server saves, and the rules that it follows. Rows are held in memory, and each change is
// synced to a log on disk before the reply is sent.
import server/members
import server/saved_state
import server/store
import ../share/bowl { BowlId, Measurement, Slot, Verdict }
import ../share/contest { Details, Stage, throwing_time }
import ./roles { Role }
import ./rules

// A form shows the message that follows each `where`.
pub type UserName = Text
  where not it.is_blank() and it.char_count() <= 100, "Enter a name of up to 100 characters."

pub data Contest {
  details: Details,
  started_at: Moment? = none,
  is_time_up: Bool = false,  // This is saved, since the machine's clock can be set back.
  is_closed: Bool = false,
}

pub fn Contest.stage(self, now: Moment) -> Stage {
  if @is_closed { return :closed }
  if @is_time_up { return :measuring }
  started_at = @started_at else return :planned
  if now < started_at + throwing_time { :throwing } else { :measuring }
}

pub data ContestIndexes { hour_ends: store.Due }

pub ContestIndexes is store.Indexes<Text, Contest> {
  fn add_keys(edit self, _id: Text, contest: Contest) {
    if contest.is_time_up or contest.is_closed { return }
    @hour_ends.add(contest.started_at.map(start => start + throwing_time))
  }
}

// The contest's id and the potter's.
pub type EntryKey = (Text, Text)

pub data Entry { entered_at: Moment }

// The contest's id, the potter's, and the bowl's number.
pub type BowlKey = (Text, Text, Int)

pub fn slot_key(slot: Slot) -> BowlKey { (slot.contest_id, slot.potter_id, slot.number) }

pub fn bowl_key(id: BowlId) -> BowlKey { (id.contest_id, id.potter_id, id.number) }

// The other bowl in a swap, which is in the same contest. The swap gave it a line too, so it's
// never taken back, and no later bowl gets its number.
pub data OtherBowl { potter_id: Text, number: Int }

// One person's word on a bowl's size. A reading with no size clears the one before it.
pub data Reading {
  size: Measurement?,
  measurer_id: Text,
  at: Moment,
  is_ruling: Bool = false,
  swapped_with: OtherBowl? = none,
}

pub data Bowl {
  serial: Text = "",  // This is empty if the bowl was counted before they had serials.
  counted_by: Text,
  readings: List<Reading> = [],  // They're in order, and the last one counts.
}

pub fn Bowl.size(self) -> Measurement? { (try @readings.last()).size }

// Only a ruling can follow a ruling.
pub fn Bowl.is_ruled(self) -> Bool { @readings.last()?.is_ruling == true }

// The bowl's key, and then an id, which sorts after those of earlier challenges.
pub type ChallengeKey = (Text, Text, Int, Text)

// `add_keys` spells this out instead, since its text is part of what saved/ records.
pub fn challenged_bowl(key: ChallengeKey) -> BowlKey { (key.0, key.1, key.2) }

// Sorting by this puts the oldest first, even if the machine's clock has been set back.
pub fn challenge_id(key: ChallengeKey) -> Text { key.3 }

pub data Decision { verdict: Verdict, referee_id: Text }

pub data Challenge {
  challenger_id: Text,
  at: Moment,
  size: Measurement,           // what the bowl had when it was challenged
  decision: Decision? = none,  // It's open until it has one.
}

pub data ChallengeIndexes {
  open: store.Index<BowlKey>,
  used: store.Index<EntryKey>,  // by challenger, for those that haven't been given back
}

pub ChallengeIndexes is store.Indexes<ChallengeKey, Challenge> {
  fn add_keys(edit self, key: ChallengeKey, challenge: Challenge) {
    if challenge.decision is none { @open.add_unique((key.0, key.1, key.2)) }
    if challenge.decision?.verdict != :upheld { @used.add((key.0, challenge.challenger_id)) }
  }
}

// Every member may see all of these rows, so none is private to an owner.
pub type State {
  // By user id. Show these to others, and not email addresses.
  pub names: store.Table<Text, UserName> = store.Table(),
  // by id
  pub contests: store.Table<Text, Contest, store.InMemory, ContestIndexes> = store.Table(),
  pub entries: store.Table<EntryKey, Entry> = store.Table(),
  pub bowls: store.Table<BowlKey, Bowl> = store.Table(),
  pub challenges: store.Table<ChallengeKey, Challenge, store.InMemory, ChallengeIndexes> =
    store.Table(),
}

pub State is store.Tables

// Each potter's bowls in a contest are numbered 1, 2, 3 and so on, to ten at most.
pub spec fn State.is_numbered(self) -> Bool {
  every key: BowlKey {
    if @bowls.row(key) is not none {
      1 <= key.2 <= 10 and (key.2 == 1 or @bowls.row((key.0, key.1, key.2 - 1)) is not none)
    }
  }
}

pub proof fn a_new_state_is_numbered() { claim State {}.is_numbered() }

pub const database = saved_state.Database<State>.new()

// Users sign in with an email address that they've shown is theirs. Their session is in a cookie.
pub const store_options: saved_state.Options = saved_state.Options {
  members: members.Options {
    token_transport: :cookie,
    names: :confirmed_emails,
    // So that an admin who leaves can be removed by another. Any admin can then demote or disable
    // the rest.
    top_role: Role.admin.rank(),
  },
}

pub State is saved_state.Stored {
  keeps_members = true
  keeps_jobs = true
  staff_role = Role.manager.rank()  // The lowest rank for an export that takes `Staff`.

  // This runs after every change, whichever mutation, job or sign-up made it. If a rule is broken,
  // nothing is saved. Each `proved require` has the prover show that no mutation breaks its rule.
  fn rules(before: State, after: State, edit tx: saved_state.Tx) {
    // A new table won't compile until it's listed here. Give it a rule too.
    State { names: _, contests: _, entries: _, bowls: _, challenges: _ } = after

    // ## Names

    only_a_manager_names_others = tx.keeps_rule(
      "only a manager can set someone else's name",
      rules.only_a_manager_names_others(before, after, tx.user_id, tx.role),
    )
    proved require only_a_manager_names_others

    only_a_manager_renames_a_member = tx.keeps_rule(
      "only a manager changes a member's name",
      rules.only_a_manager_renames_a_member(before, after, tx.role, tx.members),
    )
    proved require only_a_manager_renames_a_member

    new_names_are_unshared = tx.keeps_rule(
      "no member is given another's name",
      rules.new_names_are_unshared(before, after, tx.members),
    )
    proved require new_names_are_unshared

    new_names_are_legible =
      tx.keeps_rule("every new name can be read", rules.new_names_are_legible(before, after))
    proved require new_names_are_legible

    // ## Running a contest

    only_a_manager_runs_a_contest = tx.keeps_rule(
      "only a manager runs a contest",
      rules.only_a_manager_runs_a_contest(before, after, tx.role),
    )
    proved require only_a_manager_runs_a_contest

    clock_starts_once =
      tx.keeps_rule("the clock starts once", rules.clock_starts_once(before, after, tx.now))
    proved require clock_starts_once

    hour_ends_on_time_and_for_good = tx.keeps_rule(
      "the hour ends on time, and for good",
      rules.hour_ends_on_time_and_for_good(before, after, tx.now),
    )
    proved require hour_ends_on_time_and_for_good

    // ## Taking part

    only_members_take_part =
      tx.keeps_rule("only members take part", rules.only_members_take_part(before, after, tx.role))
    proved require only_members_take_part

    entries_are_own_and_in_time = tx.keeps_rule(
      "members enter and withdraw only themselves, in time",
      rules.entries_are_own_and_in_time(before, after, tx.user_id, tx.now),
    )
    proved require entries_are_own_and_in_time

    no_manager_or_admin_enters = tx.keeps_rule(
      "no manager or admin enters a contest",
      rules.no_manager_or_admin_enters(before, after, tx.members),
    )
    proved require no_manager_or_admin_enters

    // The prover doesn't know that a change begins with no roles given. So this one is proved of
    // `people.give_role`, which gives them all.
    tx.guard_rule(
      "no potter in an open contest is promoted",
      rules.no_potter_is_promoted(after, tx.members),
    )

    entries_with_bowls_are_kept = tx.keeps_rule(
      "a potter who has bowls stays in the contest",
      rules.entries_with_bowls_are_kept(before, after),
    )
    proved require entries_with_bowls_are_kept

    // ## Counting bowls and taking them back

    bowls_are_counted_in_the_hour = tx.keeps_rule(
      "bowls are only counted during the hour",
      rules.bowls_are_counted_in_the_hour(before, after, tx.now),
    )
    proved require bowls_are_counted_in_the_hour

    bowls_keep_their_counter = tx.keeps_rule(
      "a bowl keeps the name of whoever counted it",
      rules.bowls_keep_their_counter(before, after, tx.user_id),
    )
    proved require bowls_keep_their_counter

    only_potter_or_referee_removes = tx.keeps_rule(
      "only its potter or a referee removes a bowl",
      rules.only_potter_or_referee_removes(before, after, tx.user_id, tx.members),
    )
    proved require only_potter_or_referee_removes

    // ## A bowl's log

    own_readings_are_untouched = tx.keeps_rule(
      "nobody measures their own bowl",
      rules.own_readings_are_untouched(before, after, tx.user_id),
    )
    proved require own_readings_are_untouched

    readings_are_signed_and_kept = tx.keeps_rule(
      "every measurement is signed, timed and never erased",
      rules.readings_are_signed_and_kept(before, after, tx.user_id, tx.now),
    )
    proved require readings_are_signed_and_kept

    nobody_adds_an_eleventh_reading = tx.keeps_rule(
      "an account adds at most ten lines to a bowl's log",
      rules.nobody_adds_an_eleventh_reading(before, after, tx.user_id),
    )
    proved require nobody_adds_an_eleventh_reading

    swaps_trade_two_sizes = tx.keeps_rule(
      "a swap trades two sizes, and changes no third bowl",
      rules.swaps_trade_two_sizes(before, after),
    )
    proved require swaps_trade_two_sizes

    // ## Rulings

    only_referees_rule = tx.keeps_rule(
      "only a referee rules",
      rules.only_referees_rule(before, after, tx.user_id, tx.members),
    )
    proved require only_referees_rule

    only_a_ruling_follows_a_ruling = tx.keeps_rule(
      "only another ruling changes a ruled size",
      rules.only_a_ruling_follows_a_ruling(before, after),
    )
    proved require only_a_ruling_follows_a_ruling

    // ## Challenges

    potters_challenge_unruled_sizes = tx.keeps_rule(
      "a potter challenges a size that has no ruling",
      rules.potters_challenge_unruled_sizes(before, after, tx.user_id, tx.now),
    )
    proved require potters_challenge_unruled_sizes

    challenged_bowls_keep_their_size = tx.keeps_rule(
      "a bowl keeps its size while its challenge is open",
      rules.challenged_bowls_keep_their_size(before, after),
    )
    proved require challenged_bowls_keep_their_size

    referees_decide_challenges_once = tx.keeps_rule(
      "only a referee ends a challenge, and for good",
      rules.referees_decide_challenges_once(before, after, tx.user_id, tx.members),
    )
    proved require referees_decide_challenges_once

    // ## Closed contests

    closed_contests_are_untouched = tx.keeps_rule(
      "nothing in a closed contest changes",
      rules.closed_contests_are_untouched(before, after),
    )
    proved require closed_contests_are_untouched
  }

  // These are true of all the rows, and a release tests them on those that it starts with.
  fn invariants(before: State, after: State, edit checks: saved_state.Checks) {
    bowls_are_numbered_to_ten = checks.keeps_rule(
      "a potter has at most ten bowls",
      rules.bowls_are_numbered_to_ten(before, after),
    )
    proved require bowls_are_numbered_to_ten

    bowls_have_no_gap = checks.keeps_rule(
      "a potter's bowls are numbered with no gap",
      rules.bowls_have_no_gap(before, after),
    )
    proved require bowls_have_no_gap

    entries_have_contests =
      checks.keeps_rule("every entry has its contest", rules.entries_have_contests(before, after))
    proved require entries_have_contests

    bowls_have_entries =
      checks.keeps_rule("every bowl's potter has entered", rules.bowls_have_entries(before, after))
    proved require bowls_have_entries

    potters_use_two_challenges = checks.keeps_rule(
      "a potter uses at most two challenges",
      rules.potters_use_two_challenges(before, after),
    )
    proved require potters_use_two_challenges

    closed_contests_have_no_open_challenge = checks.keeps_rule(
      "no contest is closed with a challenge open",
      rules.closed_contests_have_no_open_challenge(before, after),
    )
    proved require closed_contests_have_no_open_challenge

    // The rules only look at the rows that changed. This proves that that's enough.
    proved require if before.is_numbered() and checks.have_passed() { after.is_numbered() }
  }
}
