// Where a member picks a second bowl, sees both sizes, and swaps them.
import calls
import text_search
import widgets/combobox
import widgets/dialog
import ../../share/bowl { BowlId, Measurement }
import ../../src/boards { Board }
import ../../src/bowls { Sizes }
import ./outlines { Outline, Scale }
import ./wording { bowl_name, size_text }

data NamedBowl { id: BowlId, potter: Text, size: Measurement? }

fn NamedBowl.label(self) -> Text { bowl_name(@potter, @id.number) }

// This is none if the bowl has been taken back, even if another has its number.
fn find(boards: [Board], id: BowlId) -> NamedBowl? {
  board = try boards.first_where(it => it.potter_id == id.potter_id)
  bowl = try board.bowls.first_where(it => it.id == id)
  NamedBowl { id, potter: board.name, size: bowl.size }
}

fn describe(size: Measurement?) -> Text { size.map(it => size_text(it)) else "no size" }

pub view SwapDialog(boards: [Board], id: BowlId, scale: Scale, on.close) {
  var picked: NamedBowl? = none
  live first = find(boards, id) else panic("a bowl that has been measured stays")

  if @picked is some(picked) {
    second = find(boards, picked.id)
    <Question
      first={@first}
      second={second else picked}
      is_gone={second is none}
      scale={scale}
      on.back={@picked = none}
      on.close={on.close()}
    />
  } else {
    <Picker boards={boards} first={@first} on.pick={@picked = value} on.close={on.close()}/>
  }
}

view Picker(boards: [Board], first: NamedBowl, on.pick: NamedBowl, on.close) {
  var typed = ""
  live options = offered(boards, first.id, @typed.trim())

  <dialog.Dialog class="swap" aria-label="Pick a bowl to swap with" on.close={on.close()}>
    <div class="stack">
      <hgroup>
        <h2>"Swap with which bowl?"</h2><p>"{first.label()} has {describe(first.size)}."</p>
      </hgroup>
      <combobox.Combobox
        aria-label="Find a potter"
        placeholder="Find a potter"
        mode={:always_open}
        popup_label="Bowls"
        text={@typed}
        options={@options}
        on.input={@typed = value}
        on.pick={on.pick(value)}
      >
        view row(bowl) {
          <span>{bowl.label()}</span>" "<span class="muted">{describe(bowl.size)}</span>
        }
      </combobox.Combobox>
      if @options.is_empty() and @typed.is_empty() {
        <p class="muted">"There's no other bowl whose size you can change."</p>
      }
    </div>
    <footer><button type="button" on.click={on.close()}>"Cancel"</button></footer>
  </dialog.Dialog>
}

// The first bowl's own board comes first.
fn offered(boards: [Board], first: BowlId, typed: Str) -> List<NamedBowl> {
  bowls = boards
    .filter(board => text_search.contains(board.name, typed))
    .flat_map(
      board => board.bowls
        .filter(bowl => bowl.may_measure and bowl.id != first)
        .map(bowl => NamedBowl { id: bowl.id, potter: board.name, size: bowl.size })
    )

  bowls.sorted_by(bowl => bowl.id.potter_id != first.potter_id)
}

// This stays open if the second bowl goes, so that a press is told why it's stopped.
view Question(first: NamedBowl, second: NamedBowl, is_gone: Bool, scale: Scale, on.back, on.close) {
  live decision = calls.deciding_on(Sizes { first: first.size, second: second.size })

  <dialog.AlertDialog class="swap" aria-label="Swap two sizes" on.close={on.close()}>
    <form
      on.submit={
        await Server.bowls.swap(first.id, second.id, @decision.seen)
        await on.close()
      }
    >
      <h2>"Swap these sizes?"</h2>
      <div class="swap-pair">
        <Side bowl={first} gets={second.size} scale={scale}/>
        <Side bowl={second} gets={first.size} scale={scale}/>
      </div>
      if is_gone {
        <p class="alert warning">"{second.label()} has been taken back."</p>
      }
      <footer>
        <button type="button" class="ghost" on.click={on.back()}>"Pick another"</button>
        <button type="button" autofocus on.click={on.close()}>"Cancel"</button>
        <button class="primary">"Swap them"</button>
      </footer>
    </form>
  </dialog.AlertDialog>
}

view Side(bowl: NamedBowl, gets: Measurement?, scale: Scale) {
  <figure>
    <span class="spot"><Outline size={bowl.size} scale={scale}/></span>
    <figcaption>
      <b>{bowl.label()}</b>
      <span>"has {describe(bowl.size)}"</span>
      <span>
        if gets is none { "will be cleared" } else { "will have {describe(gets)}" }
      </span>
    </figcaption>
  </figure>
}
