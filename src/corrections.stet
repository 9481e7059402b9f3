// The bowls whose size was ever corrected or cleared, which a manager sees before closing.
import extra/text_order
import ../share/bowl { Measurement }
import ./access { Member }
import ./account
import ./rows
import ./state { BowlKey, Reading, State }

// The size is none if it was cleared.
pub data SignedSize { size: Measurement?, measurer: Text, is_ruling: Bool }

pub data Correction {
  potter_id: Text,
  potter: Text,
  number: Int,
  first: SignedSize,
  present: SignedSize,
}

// They're in order of the potter's name, and then of number.
pub fn of_contest(db: State, member: Member, contest_id: Str) -> List<Correction> {
  claim are_right(db, contest_id, result)

  lines = rows.all_bowls(db, member, contest_id).filter_map((((_, potter_id, number), saved)) => {
    // A ruling that agrees adds a line, but corrects nothing.
    if saved.readings.all(it => it.size == saved.size()) { return none }
    some(Correction {
      potter_id,
      potter: account.name_of(db, potter_id),
      number,
      first: signed(db, saved.readings[0]),
      present: signed(db, saved.readings[saved.readings.size - 1]),
    })
  })

  prove are_right(db, contest_id, lines)
  lines.sorted_by(it => (text_order.sort_key(it.potter), it.potter, it.number))
}

fn signed(db: State, reading: Reading) -> SignedSize {
  measurer = account.name_of(db, reading.measurer_id)
  SignedSize { size: reading.size, measurer, is_ruling: reading.is_ruling }
}

// ## What the claims mean

// Every bowl that has had more than its first size is listed, and every line is true.
pub spec fn are_right(db: State, contest_id: Str, listed: [Correction]) -> Bool {
  none_is_missing = every key: BowlKey {
    if key.0 == contest_id and db.bowls.row(key) is some(saved) and was_corrected(saved.readings) {
      listed.any(it => it.potter_id == key.1 and it.number == key.2)
    }
  }

  none_is_missing and listed.all(it => is_right(db, contest_id, it))
}

spec fn was_corrected(readings: [Reading]) -> Bool {
  any reading in readings { reading.size != readings[0].size }
}

spec fn is_right(db: State, contest_id: Str, line: Correction) -> Bool {
  readings = db.bowls.row((contest_id, line.potter_id, line.number))?.readings else return false
  was_corrected(readings)
    and line.potter == (db.names.row(line.potter_id) else "Someone")
    and shows(db, line.first, readings[0])
    and shows(db, line.present, readings[readings.size - 1])
}

spec fn shows(db: State, shown: SignedSize, reading: Reading) -> Bool {
  shown.size == reading.size
    and shown.is_ruling == reading.is_ruling
    and shown.measurer == (db.names.row(reading.measurer_id) else "Someone")
}
