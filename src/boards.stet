// Each potter's ware board, which is where their bowls go as they come off the wheel.
import extra/text_order
import server/backend { Now, User }
import ../share/bowl { BowlId, Measurement, Slot, Version }
import ../share/contest { Stage }
import ./access { Member }
import ./account
import ./rows
import ./state { State, bowl_key }
import ./versions

pub data BoardBowl {
  id: BowlId,
  size: Measurement?,
  version: Version,
  is_counted_by_viewer: Bool,
  may_measure: Bool,
  may_challenge: Bool,
  may_rule: Bool,
}

// `to_count` and `to_take_back` are none unless the member may do that.
pub data Board {
  contest_id: Text,
  key potter_id: Text,
  name: Text,
  is_own: Bool,
  bowls: List<BoardBowl>,
  may_measure: Bool,
  to_count: Slot?,
  to_take_back: BowlId?,
}

// The member's own board comes first, and the rest are in order of name.
export query list(user: User, now: Now, db: State, contest_id: Text) -> List<Board> {
  claim if succeeds {
    every id: Text {
      result.any(it => it.potter_id == id) == (db.entries.row((contest_id, id)) is not none)
    }
  }

  claim if succeeds and db.is_numbered() {
    every board in result { shows_the_saved_bowls(db, contest_id, board) }
  }

  member = access.member(user)
  stage = access.contest(db, member, contest_id).stage(now)
  potters = rows.potters(db, member, contest_id)
  var boards = potters.map(potter_id => board_of(db, member, stage, contest_id, potter_id))
  text_order.sort_by(edit boards, board => board.name)
  boards.sorted_by(board => not board.is_own)
}

fn board_of(db: State, member: Member, stage: Stage, contest_id: Str, potter_id: Str) -> Board {
  claim if db.is_numbered() { shows_the_saved_bowls(db, contest_id, result) }

  bowls = rows.bowls(db, member, contest_id, potter_id)
  prove if db.is_numbered() {
    every i in 0..bowls.size { bowls[i].0 == i + 1 }
  }

  may_measure = access.measure_refusal(member, stage, potter_id) is none
  is_referee = access.referee_refusal(db, member, contest_id, stage) is none
  left = access.challenges_left(db, member, contest_id)
  shown = bowls.map(((number, saved)) => {
    version = versions.of_bowl(db, (contest_id, potter_id, number), saved)
    BoardBowl {
      id: BowlId { contest_id, potter_id, number, serial: saved.serial },
      size: saved.size(),
      version,
      is_counted_by_viewer: saved.counted_by == member.id,
      may_measure: may_measure and access.correction_refusal(version.mark) is none,
      may_challenge: access.challenge_refusal(stage, left, saved.size(), version.mark) is none,
      may_rule: is_referee and access.ruling_refusal(member.id, saved) is none,
    }
  })

  next = Slot { contest_id, potter_id, number: bowls.size + 1 }
  may_take_back = bowls.last() is some((_, saved))
    and access.take_back_refusal(db, member, stage, (contest_id, potter_id), saved) is none

  Board {
    contest_id,
    potter_id,
    name: account.name_of(db, potter_id),
    is_own: potter_id == member.id,
    bowls: shown,
    may_measure,
    to_count: if access.count_refusal(stage, next.number) is none { next } else { none },
    to_take_back: if may_take_back { shown.last()?.id } else { none },
  }
}

// The page finds each bowl by its position, so bowl 3 has to be third, and none may be left off.
spec fn shows_the_saved_bowls(db: State, contest_id: Str, board: Board) -> Bool {
  db.bowls.row((contest_id, board.potter_id, board.bowls.size + 1)) is none
    and every i, bowl in board.bowls {
      db.bowls.row(bowl_key(bowl.id)) is some(saved)
        and bowl.id
          == BowlId { contest_id, potter_id: board.potter_id, number: i + 1, serial: saved.serial }
        and bowl.size == saved.readings.last()?.size
    }
}
