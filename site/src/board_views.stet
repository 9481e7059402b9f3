// The potters' ware boards, where bowls are counted and measured.
import avatar { Avatar }
import icons { Icon }
import ../../share/bowl { BowlId }
import ../../share/contest { max_bowls }
import ../../src/boards { Board, BoardBowl }
import ../../src/bowls

pub view Boards(boards: [Board]) {
  if boards.is_empty() { <p class="empty">"Nobody has entered."</p> }
  <div class="stack">
    for board in boards { <WareBoard board={board}/> }
  </div>
}

view WareBoard(board: Board) {
  <article class="card board">
    <div class="row">
      <Avatar name={board.name}/>
      <h3>{board.name}</h3>
      if board.is_own { <span class="badge">"You"</span> }
      if board.to_take_back is some(id) { <TakeBackButton id={id} name={board.name}/> }
    </div>
    <ol class="slots">
      for position in 0..max_bowls {
        <li>
          if board.bowls.get(position) is some(bowl) {
            <BowlSlot bowl={bowl}/>
          } else if board.to_count is some(id) and id.number == position + 1 {
            <CountButton id={id} name={board.name}/>
          } else {
            <div class="slot"><span class="spot"></span></div>
          }
        </li>
      }
    </ol>
  </article>
}

view BowlSlot(bowl: BoardBowl) {
  <div class="slot thrown"><span class="spot"></span><b>"Bowl {bowl.id.number}"</b></div>
}

view CountButton(id: BowlId, name: Str) {
  <button
    class="plain slot"
    aria-label="Add bowl {id.number} for {name}"
    on.click={await Server.bowls.count(id)}
  >
    <span class="spot"><span class="plus"><Icon name={icons.plus}/></span></span>
    <span class="call">"Add bowl"</span>
  </button>
}

view TakeBackButton(id: BowlId, name: Str) {
  <button
    class="ghost small end"
    aria-label="Take back bowl {id.number} for {name}"
    on.click={await Server.bowls.take_back(id)}
  >
    <Icon name={icons.undo_2}/>"Take back bowl {id.number}"
  </button>
}
