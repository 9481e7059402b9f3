// Shows a manager what they're about to make final.
import calls
import widgets/dialog
import ../../src/closing { Outcome }
import ../../src/contests { Overview }
import ./standing_views { verdict }

pub view CloseButton(contest: Overview) {
  var is_asking = false

  <button class.primary={contest.stage is :measuring} on.click={@is_asking = true}>
    "Close the contest"
  </button>
  if @is_asking {
    <CloseDialog contest={contest} on.close={@is_asking = false}/>
  }
}

view CloseDialog(contest: Overview, on.close) {
  live outcome = Server.closing.preview(contest.id)

  if @outcome is some(outcome) {
    <Question contest={contest} outcome={outcome} on.close={on.close()}/>
  }
}

view Question(contest: Overview, outcome: Outcome, on.close) {
  live decision = calls.deciding_on(outcome)

  <dialog.AlertDialog aria-label="Make the results final?" on.close={on.close()}>
    <form on.submit={await Server.closing.close(contest.id, @decision.seen)}>
      <h2>"Make the results final?"</h2>
      <p>"{verdict(outcome.standings)}. A closed contest can't be changed or reopened."</p>
      if contest.stage is :throwing { <p class="alert warning">"The hour isn't over yet."</p> }
      if outcome.unmeasured > 0 {
        <p class="alert warning">
          "{outcome.unmeasured.with_noun("bowl hasn't", "bowls haven't")} been measured, and won't count."
        </p>
      }
      <footer>
        <button type="button" on.click={on.close()}>"Not yet"</button>
        <button class="primary">"Close it"</button>
      </footer>
    </form>
  </dialog.AlertDialog>
}
