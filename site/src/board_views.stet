// The potters' ware boards, where bowls are counted and measured.
import avatar { Avatar }
import icons { Icon }
import widgets/toasts
import ../../share/bowl { BowlId, MatchingSet, Slot }
import ../../share/contest { max_bowls }
import ../../src/boards { Board, BoardBowl }
import ../../src/bowls
import ../../src/standings { Standing }
import ./challenge_dialog { ChallengeDialog }
import ./measure_dialog { MeasureDialog }
import ./outlines { Outline, Scale, glaze_of }
import ./ruling_dialog { RulingDialog }
import ./swap_dialog { SwapDialog }
import ./take_back_button { TakeBackButton }
import ./wording { ScorecardLink, button_label, size_text }

pub view Boards(boards: [Board], standings: [Standing]) {
  var swap_id: BowlId? = none
  live scale = Scale.fitting(boards.flat_map(board => board.bowls.filter_map(bowl => bowl.size)))

  if boards.is_empty() {
    <p class="empty">"Nobody has entered."</p>
  } else {
    <p class="muted legend">
      "Sizes are height × width, in millimeters, and each potter's tightest four are glazed."
      if boards.any(board => board.may_measure) { " You can measure anyone's bowls but your own." }
    </p>
  }
  <div class="stack">
    for board in boards {
      set = standings.first_where(it => it.potter_id == board.potter_id)?.placing?.set
      <WareBoard board={board} set={set} scale={@scale} on.swap={@swap_id = value}/>
    }
  </div>
  if @swap_id is some(id) {
    <SwapDialog boards={boards} id={id} scale={@scale} on.close={@swap_id = none}/>
  }
}

view WareBoard(board: Board, set: MatchingSet?, scale: Scale, on.swap: BowlId) {
  var open_id: BowlId? = none
  live open_bowl = board.bowls.first_where(bowl => bowl.id == @open_id)

  task notice_missing_bowl {
    run while @open_id is not none and @open_bowl is none

    toasts.show("The bowl that you were measuring has been taken back.", kind: :warning)
    @open_id = none
  }

  <article class="card board">
    <BoardHeading board={board} set={set}/>
    <ol class="slots">
      for number in 1..=max_bowls {
        is_chosen = set is some(chosen) and chosen.has(number)
        <li class={if is_chosen { "chosen glaze-{glaze_of(board.name)}" }}>
          if board.bowls.get(number - 1) is some(bowl) {
            <BowlSlot board={board} bowl={bowl} scale={scale} on.open={@open_id = bowl.id}/>
            <ActionButton kind={:challenge} potter={board.name} bowl={bowl} scale={scale}/>
            <ActionButton kind={:rule} potter={board.name} bowl={bowl} scale={scale}/>
          } else if board.to_count is some(slot) and slot.number == number {
            <CountButton slot={slot} name={board.name}/>
          } else {
            <div class="slot vacant"><span class="spot"></span></div>
          }
        </li>
      }
    </ol>
    if @open_bowl is some(bowl) {
      <MeasureDialog
        key={bowl.id.number}
        board={board}
        bowl={bowl}
        scale={scale}
        on.next={@open_id = value}
        on.swap={
          on.swap(bowl.id)
          @open_id = none
        }
        on.close={@open_id = none}
      />
    }
  </article>
}

view BoardHeading(board: Board, set: MatchingSet?) {
  live measured = board.bowls.count(bowl => bowl.size is not none)

  <div class="row">
    <Avatar name={board.name}/>
    <h3>
      <ScorecardLink contest_id={board.contest_id} potter_id={board.potter_id} name={board.name}/>
    </h3>
    if board.is_own { <span class="badge">"You"</span> }
    <span class="muted tally">"{board.bowls.size} thrown, {@measured} measured"</span>
    if set is some(chosen) {
      <span class="badge best">"Tightest four: {chosen.score()} mm"</span>
    }
    <TakeBackButton board={board}/>
  </div>
}

view BowlSlot(board: Board, bowl: BoardBowl, scale: Scale, on.open) {
  if bowl.may_measure {
    verb = if bowl.size is none { "Measure" } else { "Correct" }
    <button
      class="plain slot thrown"
      aria-label={button_label(verb, board.name, bowl.id.number)}
      on.click={on.open()}
    >
      <SlotFace bowl={bowl} scale={scale}><span class="call">"Measure"</span></SlotFace>
    </button>
  } else {
    <div class="slot thrown">
      <SlotFace bowl={bowl} scale={scale}><span class="muted">"No size"</span></SlotFace>
    </div>
  }
}

// `children` stands in for the size of a bowl that has none.
view SlotFace(bowl: BoardBowl, scale: Scale, children: view()) {
  <span class="spot"><Outline size={bowl.size} scale={scale}/></span>
  <b>"Bowl {bowl.id.number}"</b>
  if bowl.size is some(size) {
    <span class="muted size">{size_text(size)}</span>
  } else {
    children()
  }
  if bowl.version.mark is :challenged { <span class="mark warning">"Challenged"</span> }
  if bowl.version.mark is :ruled { <span class="mark success">"Ruled"</span> }
}

// What may be offered under a bowl.
table Action | label: Str  | verb: Str {
  challenge  | "Challenge" | "Challenge"
  rule       | "Rule"      | "Rule on"
}

fn Action.is_offered_for(self, bowl: BoardBowl) -> Bool {
  match self {
    :challenge => bowl.may_challenge
    :rule => bowl.may_rule
  }
}

// An open dialog stays even if its button goes, so that a press is told why it's refused.
view ActionButton(kind: Action, potter: Str, bowl: BoardBowl, scale: Scale) {
  var is_open = false

  if kind.is_offered_for(bowl) {
    <button
      class="plain slot-action"
      aria-label={button_label(kind.verb, potter, bowl.id.number)}
      on.click={@is_open = true}
    >
      {kind.label}
    </button>
  }
  if @is_open {
    match kind {
      :challenge => <ChallengeDialog potter={potter} bowl={bowl} on.close={@is_open = false}/>
      :rule => <RulingDialog
        potter={potter}
        id={bowl.id}
        version={bowl.version}
        scale={scale}
        on.close={@is_open = false}
      />
    }
  }
}

view CountButton(slot: Slot, name: Str) {
  <button
    class="plain slot"
    aria-label={button_label("Add", name, slot.number)}
    on.click={await Server.bowls.count(slot)}
  >
    <span class="spot"><span class="plus"><Icon name={icons.plus}/></span></span>
    <span class="call">"Add bowl"</span>
  </button>
}
