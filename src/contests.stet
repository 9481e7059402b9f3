// Planning contests and running them.
import calls { Edit, Seen }
import time
import server/backend { Now, Staff, Tx, User }
import server/jobs
import ../share/contest { Details, Stage, throwing_time }
import ./access { Member }
import ./legibility
import ./rows
import ./standings { Standing }
import ./state { Contest, State, database }

// `leaders` has everyone who is in first place.
pub data Listing {
  key id: Text,
  details: Details,
  stage: Stage,
  potter_count: Int,
  has_entered: Bool,
  leaders: List<Standing>,
}

// Within each stage's group, the latest day comes first.
export query list(user: User, now: Now, db: State) -> List<Listing> {
  claim if succeeds {
    is_permutation(result.map(it => it.id), db.contests.entries().map(it => it.0))
  }

  claim if succeeds {
    every it in result { standings.are_the_leaders(db, it.id, it.leaders) }
  }

  member = access.member(user)
  var listings =
    rows.contests(db, member).map(((id, saved)) => listing_of(db, member, id, saved, now))
  listings.sort_by(listing => (prominence(listing.stage), listing.details.day))
  listings.reversed()
}

table prominence(stage: Stage) -> Int {
  :throwing or :measuring => 2
  :planned                => 1
  :closed                 => 0
}

fn listing_of(db: State, member: Member, id: Str, saved: Contest, now: Moment) -> Listing {
  claim result.id == id and standings.are_the_leaders(db, id, result.leaders)

  everyone = standings.of_contest(db, member, id)
  Listing {
    id,
    details: saved.details,
    stage: saved.stage(now),
    potter_count: everyone.size,
    has_entered: everyone.any(standing => standing.is_own),
    leaders: everyone.filter(standing => standing.placing?.place == 1),
  }
}

// The page counts down from `time_left`, so a device whose own clock is wrong still shows the
// server's hour.
pub data Overview {
  id: Text,
  details: Details,
  stage: Stage,
  time_left: time.Milliseconds,
  may_enter: Bool,
  entry_notice: Text?,    // why this user can't enter, while others can
  challenges_left: Int?,  // for a potter, until it's closed
  may_withdraw: Bool,
  may_referee: Bool,
  may_reword: Bool,
  may_start: Bool,
  may_close: Bool,
  may_delete: Bool,
}

export query overview(user: User, now: Now, db: State, id: Text) -> Overview {
  member = access.member(user)
  saved = access.contest(db, member, id)
  stage = saved.stage(now)
  has_entered = rows.potters(db, member, id).has(member.id)
  may_change_entry = access.entry_refusal(stage) is none
  could_enter = may_change_entry and not has_entered
  ends_at = (saved.started_at else now) + throwing_time
  Overview {
    id,
    details: saved.details,
    stage,
    time_left: if stage is :planned | :throwing { ends_at - now } else { 0s },
    may_enter: could_enter and not member.is_manager,
    entry_notice: if could_enter and member.is_manager {
      access.managers_cannot_enter
    } else {
      none
    },
    challenges_left: if stage is :closed { none } else { access.challenges_left(db, member, id) },
    may_withdraw: may_change_entry
      and has_entered
      and rows.bowls(db, member, id, member.id).is_empty(),
    may_referee: access.referee_refusal(db, member, id, stage) is none,
    may_reword: access.manager_refusal(member, :reword, stage) is none,
    may_start: access.manager_refusal(member, :start, stage) is none,
    may_close: access.manager_refusal(member, :close, stage) is none,
    may_delete: access.manager_refusal(member, :delete, stage) is none
      and rows.bowl_count(db, member, id) == 0,
  }
}

export mutation plan(_: Staff, edit db: State, edit tx: Tx, details: Details) -> Text {
  legibility.check_name(details.title)
  id = tx.new_id()
  db.contests.insert(id, Contest { details })
  id
}

export mutation reword(
  user: User,
  edit db: State,
  edit tx: Tx,
  id: Text,
  change: Edit<Details>,
) -> Details {
  saved = access.contest_to_manage(db, user, id, :reword, tx.now)
  details = change.over(saved.details)
  if details.title != saved.details.title { legibility.check_name(details.title) }
  db.contests.put(id, Contest { ..saved, details })
  details
}

export mutation start(user: User, edit db: State, edit tx: Tx, id: Text) {
  saved = access.contest_to_manage(db, user, id, :start, tx.now)
  db.contests.put(id, Contest { ..saved, started_at: tx.now })
}

// Saves the end of each contest's hour as it comes, until the server stops. It can be late, so
// `Contest.stage` reads the clock too.
pub fn keep_time() {
  jobs.when_due(database, db => db.contests.times(it => it.hour_ends), call_time)
}

fn call_time(edit db: State, edit tx: Tx, id: Str) {
  saved = db.contests.get(id) else panic("a contest that's due is there")

  // The clock may have just been set back, and then this is tried again.
  if saved.stage(tx.now) is not :measuring { return }
  db.contests.put(id, Contest { ..saved, is_time_up: true })
}

export mutation delete(user: User, edit db: State, edit tx: Tx, id: Text, seen: Seen<Stage>) {
  saved = access.contest_to_manage(db, user, id, :delete, tx.now)
  if db.bowls.count_under(id) > 0 {
    fail calls.invalid("Bowls have been thrown in this contest, so it can't be deleted.")
  }

  seen.check_unchanged(saved.stage(tx.now))
  _ = db.entries.remove_range(:under(id))
  db.contests.remove(id)
}
