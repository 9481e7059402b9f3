// A referee's list of bowls to check.
import calls
import locale
import widgets/dialog
import ../../src/boards { Board }
import ../../src/checklist { Check }
import ../../src/rulings
import ./outlines { Scale }
import ./ruling_dialog { RulingDialog }
import ./wording { bowl_name, button_label }

pub view Checklist(contest_id: Text, boards: [Board]) {
  live checks = Server.checklist.list(contest_id)
  var chosen: Check? = none

  if @checks is some(checks) {
    if checks.is_empty() {
      <p class="empty">"There's nothing to check."</p>
    } else {
      <p class="muted">
        "Open challenges come first, and then the bowls in first-place sets that have no ruling."
      </p>
      <ul class="list checks">
        for check in checks key "{check.id.potter_id}/{check.id.number}" {
          <CheckRow check={check} on.rule={@chosen = check}/>
        }
      </ul>
    }
  }
  if @chosen is some(chosen) {
    latest = up_to_date(chosen, @checks else [], boards)
    <RulingDialog
      potter={latest.potter}
      id={latest.id}
      version={latest.version}
      scale={Scale.fitting([])}
      on.close={@chosen = none}
    />
  }
}

// Brings the chosen row's name and version up to date. Someone else's change can take it off the
// list, and it then follows the boards, so that its dialog keeps what's typed. After a break in the
// connection, those may not have the bowl yet.
fn up_to_date(chosen: Check, checks: [Check], boards: [Board]) -> Check {
  listed = checks.first_where(it => it.id == chosen.id)
  board: read Board? = boards.first_where(it => it.potter_id == chosen.id.potter_id)
  on_board = board?.bowls.first_where(it => it.id == chosen.id)
  Check {
    ..chosen,
    potter: board?.name else chosen.potter,
    version: listed?.version else on_board?.version else chosen.version,
  }
}

view CheckRow(check: Check, on.rule) {
  <li>
    <div>
      <b>{bowl_name(check.potter, check.id.number)}</b>
      if check.challenge is some(challenge) {
        <small class="warning">
          "Challenged by {challenge.challenger}, {locale.date_time(challenge.at)}"
        </small>
      } else {
        <small>"In a first-place set"</small>
      }
      if check.ruling_refusal is some(reason) { <small>{reason}</small> }
    </div>
    if check.challenge is not none { <DismissButton check={check}/> }
    if check.ruling_refusal is none {
      <button
        aria-label={button_label("Rule on", check.potter, check.id.number)}
        on.click={on.rule()}
      >
        "Rule"
      </button>
    }
  </li>
}

view DismissButton(check: Check) {
  live decision = calls.deciding_on(check.version)

  <button
    class="ghost"
    aria-label={button_label("Dismiss the challenge to", check.potter, check.id.number)}
    on.click={
      if await dialog.confirm(
        "Dismiss the challenge to {bowl_name(check.potter, check.id.number)}?",
        "The challenge will be spent, and the bowl will stay as it was, with no ruling.",
        accept: "Dismiss it",
      ) {
        await Server.rulings.dismiss(check.id, @decision.seen)
      }
    }
  >
    "Dismiss"
  </button>
}
