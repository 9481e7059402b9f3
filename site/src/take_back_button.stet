// Take back means whichever bowl is last, so someone else's change can make it mean another. The
// next press is then stopped. `calls.deciding_on` isn't enough for that, since it lets through a
// button that the change itself has brought.
import calls { Seen }
import icons { Icon }
import widgets/toasts
import ../../share/bowl { BowlId }
import ../../src/boards { Board }
import ../../src/bowls
import ./wording { button_label }

// What the page has shown of a board, since it first drew it or last said that it had changed.
data Watch {
  present: Set<BowlId>,
  ever_shown: Set<BowlId>,    // apart from those that this page took back
  is_added_to: Bool = false,  // by someone else
}

fn Watch.starting_with(present: Set<BowlId>) -> Watch { Watch { present, ever_shown: present } }

fn Watch.has_news(self) -> Bool { @is_added_to or @ever_shown != @present }

// By contest and potter. They're kept here so as to outlast a look at another screen.
var watches = Map<(Text, Text), Watch>()

fn note(board: Board) {
  present = Set.of(board.bowls.map(bowl => bowl.id))
  key = (board.contest_id, board.potter_id)
  edit watch = @watches.get_or_insert(key, Watch.starting_with(present))
  watch.present = present
  for bowl in board.bowls {
    if watch.ever_shown.has(bowl.id) { continue }
    watch.ever_shown.add(bowl.id)
    if not bowl.is_counted_by_viewer { watch.is_added_to = true }
  }
}

// Draw this on every board, even one that has nothing to take back, so that it sees each change.
pub view TakeBackButton(board: Board) {
  live key = (board.contest_id, board.potter_id)

  task keep_watch {
    restart on board

    note(board)
  }

  // Presses are dropped meanwhile, so that the rest of a double click isn't taken for an answer.
  action pause() {
    restart if running

    await sleep(500ms)
  }

  // Returns whether there was any.
  fn tell_of_news() -> Bool {
    watch = @watches.get(@key) else return false  // It has only just been drawn.
    if not watch.has_news() { return false }
    @watches[@key] = Watch.starting_with(watch.present)
    toasts.show(
      "{board.name}'s board has changed since you opened it, so that press was stopped. Check which bowl is last.",
      kind: :warning,
    )

    pause()
    true
  }

  fn take_back(id: BowlId) {
    if pause.running or tell_of_news() { return }

    // allow(unchecked-edit): the board's watch has just checked for a change.
    await Server.bowls.take_back(Seen.of(id)) catch refusal {
      // A page that was behind catches up as it's refused.
      await next_draw()
      if refusal.kind is :not_found | :invalid | :forbidden { _ = tell_of_news() }
      fail refusal
    }

    if edit @watches.get(@key) is some(watch) { _ = watch.ever_shown.swap_remove(id) }
  }

  if board.to_take_back is some(id) {
    <button
      class="ghost small end"
      aria-label={button_label("Take back", board.name, id.number)}
      on.click={await take_back(id)}
    >
      <Icon name={icons.undo_2}/>"Take back bowl {id.number}"
    </button>
  }
}
