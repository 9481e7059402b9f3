// What the server saves, and the rules that it follows. Rows are held in memory, and each change is
// synced to a log on disk before the reply is sent.
import server/members
import server/saved_state
import server/store
import ../share/bowl { Measurement, Verdict }
import ../share/contest { Details, Stage, throwing_time }
import ./roles { Role }
import ./rules

// A form shows the message that follows each `where`.
pub type UserName = Text
  where not it.is_blank() and it.char_count() <= 100, "Enter a name of up to 100 characters."

pub data Contest {
  details: Details,
  started_at: Moment? = none,
  is_time_up: Bool = false,  // This is saved, since the machine's clock can be set back.
  is_closed: Bool = false,
}

pub fn Contest.stage(self, now: Moment) -> Stage {
  if @is_closed { return :closed }
  if @is_time_up { return :measuring }
  started_at = @started_at else return :planned
  if now < started_at + throwing_time { :throwing } else { :measuring }
}

pub data ContestIndexes { hour_ends: store.Due }

pub ContestIndexes is store.Indexes<Text, Contest> {
  fn add_keys(edit self, _id: Text, contest: Contest) {
    if contest.is_time_up or contest.is_closed { return }
    @hour_ends.add(contest.started_at.map(start => start + throwing_time))
  }
}

// The contest's id and the potter's.
pub type EntryKey = (Text, Text)

pub data Entry { entered_at: Moment }

// The contest's id, the potter's, and the bowl's number.
pub type BowlKey = (Text, Text, Int)

// The other bowl in a swap, which is in the same contest. The swap gave it a line too, so it's
// never taken back, and no later bowl gets its number.
pub data OtherBowl { potter_id: Text, number: Int }

// One person's word on a bowl's size. A reading with no size clears the one before it.
pub data Reading {
  size: Measurement?,
  measurer_id: Text,
  at: Moment,
  is_ruling: Bool = false,
  swapped_with: OtherBowl? = none,
}

pub data Bowl {
  serial: Text = "",  // This is empty if the bowl was counted before they had serials.
  counted_by: Text,
  readings: List<Reading> = [],  // They're in order, and the last one counts.
}

pub fn Bowl.size(self) -> Measurement? { (try @readings.last()).size }

// Only a ruling can follow a ruling.
pub fn Bowl.is_ruled(self) -> Bool { @readings.last()?.is_ruling == true }

// The bowl's key, and then an id, which sorts after those of earlier challenges.
pub type ChallengeKey = (Text, Text, Int, Text)

pub data Decision { verdict: Verdict, referee_id: Text }

pub data Challenge {
  challenger_id: Text,
  at: Moment,
  size: Measurement,           // what the bowl had when it was challenged
  decision: Decision? = none,  // It's open until it has one.
}

pub data ChallengeIndexes {
  open: store.Index<BowlKey>,
  used: store.Index<EntryKey>,  // by challenger, for those that haven't been given back
}

pub ChallengeIndexes is store.Indexes<ChallengeKey, Challenge> {
  fn add_keys(edit self, key: ChallengeKey, challenge: Challenge) {
    if challenge.decision is none { @open.add_unique((key.0, key.1, key.2)) }
    if challenge.decision?.verdict != :upheld { @used.add((key.0, challenge.challenger_id)) }
  }
}

// Every member may see all of these rows, so none is private to an owner.
pub type State {
  // By user id. Show these to others, and not email addresses.
  pub names: store.Table<Text, UserName> = store.Table(),
  // by id
  pub contests: store.Table<Text, Contest, store.InMemory, ContestIndexes> = store.Table(),
  pub entries: store.Table<EntryKey, Entry> = store.Table(),
  pub bowls: store.Table<BowlKey, Bowl> = store.Table(),
  pub challenges: store.Table<ChallengeKey, Challenge, store.InMemory, ChallengeIndexes> =
    store.Table(),
}

pub State is store.Tables

// Each potter's bowls in a contest are numbered 1, 2, 3 and so on, to ten at most.
pub spec fn State.is_numbered(self) -> Bool {
  every key: BowlKey {
    if @bowls.row(key) is not none {
      1 <= key.2 <= 10 and (key.2 == 1 or @bowls.row((key.0, key.1, key.2 - 1)) is not none)
    }
  }
}

pub proof fn a_new_state_is_numbered() { claim State {}.is_numbered() }

pub const database = saved_state.Database<State>.new()

// Users sign in with an email address that they've shown is theirs. Their session is in a cookie.
pub const store_options: saved_state.Options = saved_state.Options {
  members: members.Options {
    token_transport: :cookie,
    names: :confirmed_emails,
    // So that an admin who leaves can be removed by another. Any admin can then demote or disable
    // the rest.
    top_role: Role.admin.rank(),
  },
}

pub State is saved_state.Stored {
  keeps_members = true
  keeps_jobs = true
  staff_role = Role.manager.rank()  // The lowest rank for an export that takes `Staff`.

  // This runs after every change, whichever mutation, job or sign-up made it. If a rule is broken,
  // nothing is saved. Each `proved require` has the prover show that no mutation breaks its rule.
  fn rules(before: State, after: State, edit tx: saved_state.Tx) {
    // A new table won't compile until it's listed here. Give it a rule, or write `name: _`.
    State { names, contests: _, entries, bowls, challenges } = after

    only_own_name = names.all_changes(before.names, (member_id, _, _) => member_id == tx.user_id)
    kept_names = tx.keeps_rule(
      "only a manager can set someone else's name",
      only_own_name or tx.role >= Role.manager.rank(),
    )
    proved require kept_names

    are_fixed = rules.members_keep_their_names(before, after, tx.members)
    kept_fixed = tx.keeps_rule(
      "only a manager changes a member's name",
      are_fixed or tx.role >= Role.manager.rank(),
    )
    proved require kept_fixed

    are_unshared = rules.new_names_are_unshared(before, after, tx.members)
    kept_unshared = tx.keeps_rule("no member is given another's name", are_unshared)
    proved require kept_unshared

    are_legible = rules.new_names_are_legible(before, after)
    kept_legible = tx.keeps_rule("every new name can be read", are_legible)
    proved require kept_legible

    by_manager = tx.role >= Role.manager.rank() or rules.only_time_is_called(before, after)
    kept_by_manager = tx.keeps_rule("only a manager runs a contest", by_manager)
    proved require kept_by_manager

    kept_clock =
      tx.keeps_rule("the clock starts once", rules.clock_starts_once(before, after, tx.now))
    proved require kept_clock

    ends_once = rules.hour_ends_on_time_and_for_good(before, after, tx.now)
    kept_ending = tx.keeps_rule("the hour ends on time, and for good", ends_once)
    proved require kept_ending

    is_member = tx.role >= Role.member.rank()
    by_member = entries.all_changes(before.entries, (_, _, _) => is_member)
      and bowls.all_changes(before.bowls, (_, _, _) => is_member)
      and challenges.all_changes(before.challenges, (_, _, _) => is_member)
    kept_by_member = tx.keeps_rule("only members take part", by_member)
    proved require kept_by_member

    own_entry = rules.entries_are_own_and_in_time(before, after, tx.user_id, tx.now)
    kept_own_entry = tx.keeps_rule("members enter and withdraw only themselves, in time", own_entry)
    proved require kept_own_entry

    by_potter = rules.no_referee_enters(before, after, tx.members)
    kept_by_potter = tx.keeps_rule("no manager or admin enters a contest", by_potter)
    proved require kept_by_potter

    // The prover doesn't know that a change begins with no roles given. So this one is proved of
    // `people.give_role`, which gives them all.
    not_promoted = rules.no_potter_is_promoted(after, tx.members)
    tx.guard_rule("no potter in an open contest is promoted", not_promoted)

    stays_in = rules.entries_with_bowls_are_kept(before, after)
    kept_staying_in = tx.keeps_rule("a potter who has bowls stays in the contest", stays_in)
    proved require kept_staying_in

    in_the_hour = rules.bowls_are_counted_in_the_hour(before, after, tx.now)
    kept_the_hour = tx.keeps_rule("bowls are only counted during the hour", in_the_hour)
    proved require kept_the_hour

    has_counter = rules.bowls_keep_their_counter(before, after, tx.user_id)
    kept_counter = tx.keeps_rule("a bowl keeps the name of whoever counted it", has_counter)
    proved require kept_counter

    may_remove = rules.only_potter_or_referee_removes(before, after, tx.user_id, tx.members)
    kept_taker = tx.keeps_rule("only its potter or a referee removes a bowl", may_remove)
    proved require kept_taker

    not_own = rules.own_readings_are_untouched(before, after, tx.user_id)
    kept_not_own = tx.keeps_rule("nobody measures their own bowl", not_own)
    proved require kept_not_own

    are_signed = rules.readings_are_signed_and_kept(before, after, tx.user_id, tx.now)
    kept_signed = tx.keeps_rule("every measurement is signed, timed and never erased", are_signed)
    proved require kept_signed

    are_few = rules.nobody_adds_an_eleventh_reading(before, after, tx.user_id)
    kept_few = tx.keeps_rule("an account adds at most ten lines to a bowl's log", are_few)
    proved require kept_few

    do_trade = rules.swaps_trade_two_sizes(before, after)
    kept_trade = tx.keeps_rule("a swap trades two sizes, and changes no third bowl", do_trade)
    proved require kept_trade

    by_referee = rules.only_referees_rule(before, after, tx.user_id, tx.members)
    kept_by_referee = tx.keeps_rule("only a referee rules", by_referee)
    proved require kept_by_referee

    do_stand = rules.only_a_ruling_follows_a_ruling(before, after)
    kept_standing = tx.keeps_rule("only another ruling changes a ruled size", do_stand)
    proved require kept_standing

    are_fair = rules.potters_challenge_unruled_sizes(before, after, tx.user_id, tx.now)
    kept_fair = tx.keeps_rule("a potter challenges a size that has no ruling", are_fair)
    proved require kept_fair

    are_held = rules.challenged_bowls_keep_their_size(before, after)
    kept_held = tx.keeps_rule("a bowl keeps its size while its challenge is open", are_held)
    proved require kept_held

    end_once = rules.referees_decide_challenges_once(before, after, tx.user_id, tx.members)
    kept_decided = tx.keeps_rule("only a referee ends a challenge, and for good", end_once)
    proved require kept_decided

    is_final = rules.closed_contests_are_untouched(before, after)
    kept_final = tx.keeps_rule("nothing in a closed contest changes", is_final)
    proved require kept_final
  }

  // These are true of all the rows, and a release tests them on those that it starts with.
  fn invariants(before: State, after: State, edit checks: saved_state.Checks) {
    at_most_ten = rules.bowls_are_numbered_to_ten(before, after)
    kept_at_most_ten = checks.keeps_rule("a potter has at most ten bowls", at_most_ten)
    proved require kept_at_most_ten

    no_gap = rules.bowls_have_no_gap(before, after)
    kept_no_gap = checks.keeps_rule("a potter's bowls are numbered with no gap", no_gap)
    proved require kept_no_gap

    has_contest = rules.entries_have_contests(before, after)
    kept_contests = checks.keeps_rule("every entry has its contest", has_contest)
    proved require kept_contests

    has_entry = rules.bowls_have_entries(before, after)
    kept_entries = checks.keeps_rule("every bowl's potter has entered", has_entry)
    proved require kept_entries

    at_most_two = rules.potters_use_two_challenges(before, after)
    kept_at_most_two = checks.keeps_rule("a potter uses at most two challenges", at_most_two)
    proved require kept_at_most_two

    none_open = rules.closed_contests_have_no_open_challenge(before, after)
    kept_none_open = checks.keeps_rule("no contest is closed with a challenge open", none_open)
    proved require kept_none_open

    // The rules only look at the rows that changed. This proves that that's enough.
    proved require if before.is_numbered() and checks.have_passed() { after.is_numbered() }
  }
}
