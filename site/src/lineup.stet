// What a contest shows before its clock starts.
import avatar { Avatar }
import icons { Icon }
import ../../src/boards { Board }

pub view Entrants(boards: [Board]) {
  <h2>"{boards.size.with_noun("potter has", "potters have")} entered"</h2>
  if boards.is_empty() { <p class="empty">"Be the first to claim a wheel."</p> }
  <div class="entrants">
    for board in boards {
      <div class="card row">
        <Avatar name={board.name}/>
        <h3>{board.name}</h3>
        if board.is_own { <span class="badge">"You"</span> }
      </div>
    }
  </div>
}

pub view HowItWorks() {
  <section>
    <h2>"How it works"</h2>
    <ol class="columns steps">
      <li>
        <Icon name={icons.timer}/>
        <b>"Throw up to ten bowls"</b>
        <p class="muted">
          "Mark each with its number, and add it here before the hour ends. Anyone with clean hands can add it for you."
        </p>
      </li>
      <li>
        <Icon name={icons.ruler}/>
        <b>"Measure each other's"</b>
        <p class="muted">
          "Another member takes each bowl's height and width in millimeters. You never measure your own."
        </p>
      </li>
      <li>
        <Icon name={icons.trophy}/>
        <b>"Your tightest four count"</b>
        <p class="muted">
          "The smallest height range plus width range wins. A wonky extra bowl can't hurt, so keep throwing."
        </p>
      </li>
    </ol>
  </section>
}
