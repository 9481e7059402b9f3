// One potter's part in a contest, with everything that their score rests on.
import calls
import fields
import server/backend { User }
import ./access
import ./account
import ./standings { Standing }
import ./state { Bowl, State }

// A line for a size that was cleared has no height or width.
pub data LogLine {
  id: Text,
  number: Int,
  height: Int?,
  width: Int?,
  measurer: Text,
  at: Moment,
  is_ruling: Bool,
  is_latest: Bool,
}

pub LogLine is fields.Fields

pub data Scorecard {
  contest_title: Text,
  standing: Standing,
  ranked_count: Int,
  log: List<LogLine>,
}

export query scorecard(user: User, db: State, contest_id: Text, potter_id: Text) -> Scorecard {
  claim if succeeds {
    result.standing.potter_id == potter_id and any listed: List<Standing> {
      standings.are_right(db, contest_id, listed) and listed.has(result.standing)
    }
  }

  member = access.member(user)
  contest = access.contest(db, member, contest_id)
  access.check_entered(db, member, contest_id, potter_id)
  everyone = standings.of_contest(db, member, contest_id)
  bowls = access.bowls(db, member, contest_id, potter_id)
  Scorecard {
    contest_title: contest.details.title,
    standing: everyone.first_where(it => it.potter_id == potter_id)
      else panic("everyone who has entered is listed"),
    ranked_count: everyone.count(it => it.placing is not none),
    log: bowls.flat_map(((number, saved)) => log_of(db, number, saved)),
  }
}

fn log_of(db: State, number: Int, saved: Bowl) -> List<LogLine> {
  var lines = List<LogLine>()
  for i, reading in saved.readings {
    lines.push(LogLine {
      id: "{number}-{i}",
      number,
      height: reading.size?.height,
      width: reading.size?.width,
      measurer: account.name_of(db, reading.measurer_id),
      at: reading.at,
      is_ruling: reading.is_ruling,
      is_latest: i == saved.readings.size - 1,
    })
  }

  lines
}
