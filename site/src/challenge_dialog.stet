// Asks a potter whether to spend a challenge on a bowl.
import calls
import widgets/dialog
import ../../src/boards { BoardBowl }
import ../../src/challenges
import ./wording { bowl_name, size_text }

pub view ChallengeDialog(potter: Str, bowl: BoardBowl, on.close) {
  live decision = calls.deciding_on(bowl.version)

  <dialog.AlertDialog aria-label="Challenge a size" on.close={on.close()}>
    <form
      on.submit={
        await Server.challenges.make(bowl.id, @decision.seen)
        await on.close()
      }
    >
      <h2>"Challenge {bowl_name(potter, bowl.id.number)}?"</h2>
      if bowl.size is some(size) {
        <p>
          "It counts as "
          <b>{size_text(size)}</b>
          " until a referee measures it afresh."
        </p>
      }
      <p class="muted">
        "A challenge can't be withdrawn. You only get it back if the height or the width moves by 2 mm or more."
      </p>
      <footer>
        <button type="button" autofocus on.click={on.close()}>"Cancel"</button>
        <button class="primary">"Challenge it"</button>
      </footer>
    </form>
  </dialog.AlertDialog>
}
