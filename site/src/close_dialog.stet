// Shows a manager what they're about to make final.
import calls
import widgets/dialog
import ../../src/closing { ChallengedBowl, Outcome }
import ../../src/contests { Overview }
import ../../src/corrections { Correction, SignedSize }
import ./standing_views { verdict }
import ./wording { bowl_name, size_text }

pub view CloseButton(contest: Overview) {
  var is_asking = false

  <button class.primary={contest.stage is :measuring} on.click={@is_asking = true}>
    "Close the contest"
  </button>
  if @is_asking {
    <CloseDialog contest={contest} on.close={@is_asking = false}/>
  }
}

view CloseDialog(contest: Overview, on.close) {
  live outcome = Server.closing.preview(contest.id)

  if @outcome is some(outcome) {
    <Question contest={contest} outcome={outcome} on.close={on.close()}/>
  }
}

view Question(contest: Overview, outcome: Outcome, on.close) {
  live decision = calls.deciding_on(outcome)

  <dialog.AlertDialog
    class="final-check"
    aria-label="Make the results final?"
    on.close={on.close()}
  >
    <form on.submit={await Server.closing.close(contest.id, @decision.seen)}>
      <div class="stack findings" tabindex="0">
        <h2>"Make the results final?"</h2>
        <p>"{verdict(outcome.standings)}. A closed contest can't be changed or reopened."</p>
        if not outcome.challenged.is_empty() { <OpenChallenges bowls={outcome.challenged}/> }
        if contest.stage is :throwing { <p class="alert warning">"The hour isn't over yet."</p> }
        if outcome.unmeasured > 0 {
          <p class="alert warning">
            "{outcome.unmeasured.with_noun("bowl hasn't", "bowls haven't")} been measured, and won't count."
          </p>
        }
        if outcome.unruled > 0 {
          <p class="alert warning">
            "{outcome.unruled.with_noun("bowl in a first-place set has", "bowls in first-place sets have")} no ruling."
          </p>
        }
        if not outcome.corrections.is_empty() { <Corrections lines={outcome.corrections}/> }
      </div>
      <footer>
        <button type="button" autofocus on.click={on.close()}>"Not yet"</button>
        <button class="primary" disabled={not outcome.challenged.is_empty()}>"Close it"</button>
      </footer>
    </form>
  </dialog.AlertDialog>
}

view OpenChallenges(bowls: [ChallengedBowl]) {
  live named = bowls.map(it => bowl_name(it.potter, it.number)).join("; ")

  <p class="alert danger">
    "It can't be closed until a referee has decided each open challenge: {@named}."
  </p>
}

view Corrections(lines: [Correction]) {
  <h3>
    "{lines.size.with_noun("bowl has had its", "bowls have had their")} size corrected or cleared"
  </h3>
  <ul class="list">
    for line in lines key "{line.potter_id}/{line.number}" {
      <li>
        <div>
          <b>{bowl_name(line.potter, line.number)}</b>
          <small>"first {describe(line.first)}, now {describe(line.present)}"</small>
        </div>
      </li>
    }
  </ul>
}

fn describe(signed: SignedSize) -> Text {
  size = signed.size else return "cleared by {signed.measurer}"
  by_whom = if signed.is_ruling { "ruled by" } else { "by" }
  "{size_text(size)} {by_whom} {signed.measurer}"
}
