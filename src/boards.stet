// Each potter's ware board, which is where their bowls go as they come off the wheel.
import extra/text_order
import server/backend { User }
import ./access
import ./account
import ./state { State }

pub data Board { contest_id: Text, key potter_id: Text, name: Text, is_own: Bool }

// The member's own board comes first, and the rest are in order of name.
export query list(user: User, db: State, contest_id: Text) -> List<Board> {
  member = access.member(user)
  var boards = access.potters(db, member, contest_id).map(potter_id => Board {
    contest_id,
    potter_id,
    name: account.name_of(db, potter_id),
    is_own: potter_id == member.id,
  })

  text_order.sort_by(edit boards, board => board.name)
  boards.sorted_by(board => not board.is_own)
}
