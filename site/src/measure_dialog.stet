// Where a member enters, corrects or clears the size of someone else's bowl.
import calls
import editing { Draft }
import widgets/dialog
import ../../share/bowl { BowlId, Measurement }
import ../../src/boards { Board, BoardBowl }
import ../../src/bowls
import ./outlines { Scale }
import ./size_fields { SizeFields }
import ./wording { bowl_name }

// A measurer usually works along a board, so saving a new size sends `on.next` the id of the next
// bowl that needs one.
pub view MeasureDialog(
  board: Board,
  bowl: BoardBowl,
  scale: Scale,
  on.next: BowlId,
  on.swap,
  on.close,
) {
  var draft = Draft.of(bowl.size)
  live next = if bowl.size is none { next_unmeasured(board, bowl.id.number) } else { none }

  <dialog.Dialog aria-label="Measure a bowl" on.close={on.close()}>
    <form
      edits={edit @draft}
      key={"{bowl.id.potter_id}/{bowl.id.number}/{bowl.id.serial}"}
      on.submit={
        following = @next
        await Server.bowls.measure(bowl.id, form)
        if following is some(id) { on.next(id) } else { on.close() }
      }
    >
      <h2>{bowl_name(board.name, bowl.id.number)}</h2>
      <SizeFields
        height={edit @draft.height}
        width={edit @draft.width}
        typed={@draft.value()}
        scale={scale}
      />
      if bowl.size is not none and bowl.may_measure {
        <button type="button" on.click={on.swap()}>"Swap with another bowl"</button>
      }
      <footer>
        if bowl.size is some(size) {
          <ClearButton id={bowl.id} size={size} on.done={on.close()}/>
        }
        <button type="button" on.click={on.close()}>"Cancel"</button>
        <button class="primary">
          if @next is none { "Save" } else { "Save and next" }
        </button>
      </footer>
    </form>
  </dialog.Dialog>
}

fn next_unmeasured(board: Board, after: Int) -> BowlId? {
  board.bowls.first_where(it => it.id.number > after and it.size is none)?.id
}

view ClearButton(id: BowlId, size: Measurement, on.done) {
  live decision = calls.deciding_on(size)

  <button
    type="button"
    class="ghost"
    on.click={
      await Server.bowls.clear(id, @decision.seen)
      await on.done()
    }
  >
    "Clear size"
  </button>
}
