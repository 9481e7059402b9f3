// Where a referee measures a bowl afresh. It neither shows the bowl's size nor keeps what was typed
// before, so that the reading is their own.
import calls
import editing { Draft }
import widgets/dialog
import ../../share/bowl { BowlId, Measurement, Version }
import ../../src/rulings
import ./outlines { Scale }
import ./size_fields { SizeFields }
import ./wording { bowl_name }

pub view RulingDialog(potter: Str, id: BowlId, version: Version, scale: Scale, on.close) {
  var draft = Draft<Measurement>.blank()
  live decision = calls.deciding_on(version)

  <dialog.Dialog aria-label="Rule on a bowl" on.close={on.close()}>
    <form
      edits={edit @draft}
      key={"{id.potter_id}/{id.number}"}
      data-never-store=""
      on.submit={
        await Server.rulings.rule(id, @decision.seen, form)
        await on.close()
      }
    >
      <h2>"Ruling on {bowl_name(potter, id.number)}"</h2>
      <p class="muted">
        "Measure it afresh. Your size will count, and only another ruling can change it."
      </p>
      if version.mark is :challenged {
        <p class="alert">"This will decide its open challenge."</p>
      }
      if version.mark is :ruled { <p class="alert">"This bowl already has a ruling."</p> }
      <SizeFields
        height={edit @draft.height}
        width={edit @draft.width}
        typed={@draft.value()}
        scale={scale}
      />
      <footer>
        <button type="button" on.click={on.close()}>"Cancel"</button>
        <button class="primary">"Save ruling"</button>
      </footer>
    </form>
  </dialog.Dialog>
}
