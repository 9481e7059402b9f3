// One potter's part in a contest, with everything that their score rests on.
import calls
import fields
import server/backend { User }
import ../share/bowl { Measurement, Verdict }
import ./access { Member }
import ./account
import ./rows
import ./standings { Standing }
import ./state { Bowl, State }

pub data LogLine {
  id: Text,
  number: Int,
  size: Measurement?,  // none for a clearing
  measurer: Text,
  at: Moment,
  is_ruling: Bool,
  swapped_with: Text?,  // such as "Bo's bowl 4"
  is_latest: Bool,
}

pub LogLine is fields.Fields

// One that's open has no verdict or referee.
pub data ChallengeLine {
  id: Text,
  number: Int,
  challenger: Text,
  at: Moment,
  size: Measurement,
  verdict: Verdict?,
  referee: Text?,
}

pub ChallengeLine is fields.Fields

pub data Scorecard {
  contest_title: Text,
  standing: Standing,
  ranked_count: Int,
  log: List<LogLine>,
  challenges: List<ChallengeLine>,  // to this potter's bowls, oldest first
}

export query scorecard(user: User, db: State, contest_id: Text, potter_id: Text) -> Scorecard {
  claim if succeeds {
    result.standing.potter_id == potter_id and any listed: List<Standing> {
      standings.are_right(db, contest_id, listed) and listed.has(result.standing)
    }
  }

  member = access.member(user)
  contest = access.contest(db, member, contest_id)
  access.check_entered(db, member, contest_id, potter_id)
  everyone = standings.of_contest(db, member, contest_id)
  bowls = rows.bowls(db, member, contest_id, potter_id)
  Scorecard {
    contest_title: contest.details.title,
    standing: everyone.first_where(it => it.potter_id == potter_id)
      else panic("everyone who has entered is listed"),
    ranked_count: everyone.count(it => it.placing is not none),
    log: bowls.flat_map(((number, saved)) => log_of(db, number, saved)),
    challenges: challenges_to(db, member, contest_id, potter_id),
  }
}

fn log_of(db: State, number: Int, saved: Bowl) -> List<LogLine> {
  var lines = List<LogLine>()
  for i, reading in saved.readings {
    lines.push(LogLine {
      id: "{number}-{i}",
      number,
      size: reading.size,
      measurer: account.name_of(db, reading.measurer_id),
      at: reading.at,
      is_ruling: reading.is_ruling,
      swapped_with: reading.swapped_with.map(
        other => "{account.name_of(db, other.potter_id)}'s bowl {other.number}"
      ),
      is_latest: i == saved.readings.size - 1,
    })
  }

  lines
}

fn challenges_to(
  db: State,
  member: Member,
  contest_id: Str,
  potter_id: Str,
) -> List<ChallengeLine> {
  saved = rows.challenges_to(db, member, contest_id, potter_id)
  lines = saved.map((((_, _, number, id), challenge)) => ChallengeLine {
    id,
    number,
    challenger: account.name_of(db, challenge.challenger_id),
    at: challenge.at,
    size: challenge.size,
    verdict: challenge.decision?.verdict,
    referee: challenge.decision.map(it => Text(account.name_of(db, it.referee_id))),
  })

  // A later challenge has a higher id.
  lines.sorted_by(line => line.id)
}
