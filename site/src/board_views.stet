// The potters' ware boards, where bowls are counted and measured.
import avatar { Avatar }
import ../../src/boards { Board }

pub view Boards(boards: [Board]) {
  if boards.is_empty() { <p class="empty">"Nobody has entered."</p> }
  <div class="stack">
    for board in boards { <WareBoard board={board}/> }
  </div>
}

view WareBoard(board: Board) {
  <article class="card board">
    <div class="row">
      <Avatar name={board.name}/>
      <h3>{board.name}</h3>
      if board.is_own { <span class="badge">"You"</span> }
    </div>
  </article>
}
