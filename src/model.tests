// Plays generated steps against the real server and against a plain model of NOTES.md, in two
// contests at once. It covers what the proofs leave out: the routes, a restart, which requests are
// refused, the buttons that are offered, and the scorecard's log.
import calls { Edit, Seen }
import server/scenarios { TestClient, kill, start, wait }
import ../share/bowl { BowlId, Measurement, Millimeters, Slot }
import ./boards
import ./bowls
import ./closing { Outcome }
import ./contests
import ./corrections { Correction, SignedSize }
import ./entries
import ./main { play }
import ./people { invited }
import ./potters
import ./standings
import ./studio { size, spring }

type Person = meg | ann | bo | cy  // Meg is the manager.
type Round = spring | rematch
type Wobble = Int where 0 <= it <= 2  // With so few sizes, ties are common.
type Number = Int where 1 <= it <= 6

type Deed =
  | enter
  | withdraw
  | count
  | take_back
  | measure(Number, Wobble, Wobble)
  | clear(Number)
  | dither(Number)  // measures and clears it, several times over
  | close
  | dawdle

data Step { round: Round, actor: Person, potter: Person, deed: Deed }
type Steps = List<Step> where it.size <= 30
type Thrown = List<(Wobble, Wobble)> where 3 <= it.size <= 6

// ## The model

data Note { size: Measurement?, measurer: Person, at: Moment }
data Pot { counter: Person, notes: List<Note> = [] }

fn Pot.size(self) -> Measurement? { @notes.last()?.size }

fn Pot.accepts(self, measurer: Person, measured: Measurement?) -> Bool {
  @size() == measured or @notes.count(note => note.measurer == measurer) < 10
}

// Everyone who has entered has a shelf.
data Model { shelves: Map<Person, List<Pot>> = Map(), minutes: Int = 0, is_closed: Bool = false }

fn Model.shelf(self, potter: Person) -> List<Pot> { @shelves.get(potter) else [] }

fn Model.allows(self, actor: Person, potter: Person, deed: Deed) -> Bool {
  (shelf, in_time) = (@shelf(potter), @minutes < 60)
  not @is_closed and match deed {
    :enter => in_time and actor != :meg
    :withdraw => in_time and @shelf(actor).is_empty()
    :count => in_time and @shelves.has(potter) and shelf.size < 10
    :take_back => in_time
      and shelf.last() is some(pot)
      and pot.notes.is_empty()
      and (actor == potter or actor == pot.counter)
    :measure(number, taller, wider) => actor != potter
      and shelf.get(number - 1) is some(pot)
      and pot.accepts(actor, wobbly(taller, wider))
    :clear(number) =>
      actor != potter and shelf.get(number - 1) is some(pot) and pot.accepts(actor, none)
    :close => actor == :meg
    :dawdle | :dither(_) => true
  }
}

fn Model.apply(edit self, step: Step) {
  Step { actor, potter, deed, .. } = step
  match deed {
    :enter => _ = @shelves.get_or_insert(actor, [])
    :withdraw => _ = @shelves.swap_remove(actor)
    :count => @shelves.get_or_insert(potter, []).push(Pot { counter: actor })
    :take_back => _ = @shelves.get_or_insert(potter, []).pop()
    :measure(number, taller, wider) => @note(step, number, wobbly(taller, wider))
    :clear(number) => @note(step, number, none)
    :close => @is_closed = true
    :dawdle => @minutes += 25
    :dither(_) => panic("that's taken a step at a time")
  }
}

fn Model.note(edit self, step: Step, number: Int, measured: Measurement?) {
  edit pot = @shelves.get_or_insert(step.potter, [])[number - 1]
  if pot.size() != measured {
    pot.notes.push(Note { size: measured, measurer: step.actor, at: Clock.now() })
  }
}

fn wobbly(taller: Wobble, wider: Wobble) -> Measurement {
  size(Millimeters(70 + taller), Millimeters(140 + wider))
}

// The score and the numbers of a potter's best four, found by trying every subset of their shelf.
fn Model.best(self, potter: Person) -> (Int, List<Int>)? {
  var subsets: List<List<(Int, Measurement)>> = [[]]
  for i, pot in @shelf(potter) {
    measured = pot.size() else continue
    subsets.append(subsets.map(subset => subset + [(i + 1, measured)]))
  }

  subsets
    .filter(subset => subset.size == 4)
    .map(four => {
      (heights, widths) =
        (four.map(it => it.1.height).sorted(), four.map(it => it.1.width).sorted())
      (heights[3] - heights[0] + widths[3] - widths[0], four.map(it => it.0))
    })
    .min()
}

fn Model.scores(self) -> List<Int> { Person.all.filter_map(potter => @best(potter)?.0).sorted() }

fn Model.place(self, potter: Person) -> Int? { (try @scores().find((try @best(potter)).0)) + 1 }

// ## The server

// Each list is in the order of `Person` or of `Round`.
data Game {
  clients: List<TestClient>,
  ids: List<Text>,
  contest_ids: List<Text>,
  models: List<Model>,
}

fn Game.new() -> Game {
  people = [invited("meg", :manager), invited("ann"), invited("bo"), invited("cy")]
  contest_ids = Round.all.map(_ => people[0].0.send(Server.contests.plan(spring())))
  for id in contest_ids { people[0].0.send(Server.contests.start(id)) }
  Game {
    clients: people.map(it => it.0),
    ids: people.map(it => it.1),
    contest_ids,
    models: [Model {}, Model {}],
  }
}

fn Game.take_step(edit self, step: Step) {
  if step.deed is :dawdle {
    wait(25m)
    for edit model in @models { model.apply(step) }
    return
  }

  if step.deed is :dither(number) {
    for _ in 0..6 {
      @take_step(Step { ..step, deed: :measure(number, 0, 0) })
      @take_step(Step { ..step, deed: :clear(number) })
    }

    return
  }

  is_allowed = @models[Int(step.round)].allows(step.actor, step.potter, step.deed)

  // A broken rule would be a 500, which is neither of these.
  status = @status_of(step)
  expect if is_allowed { status is 200..=299 } else { status is 400..=499 }
  if is_allowed { @models[Int(step.round)].apply(step) }
}

fn Game.status_of(self, step: Step) -> Int {
  (client, contest_id) = (@clients[Int(step.actor)], @contest_ids[Int(step.round)])
  shelf = @models[Int(step.round)].shelf(step.potter)
  last = Slot { contest_id, potter_id: @ids[Int(step.potter)], number: shelf.size }
  reply = match step.deed {
    :enter => client.post_call(Server.entries.enter(contest_id))
    :withdraw => client.post_call(Server.entries.withdraw(contest_id))
    :count => client.post_call(Server.bowls.count(Slot { ..last, number: shelf.size + 1 }))
    :take_back => client.post_call(Server.bowls.take_back(Seen.of(@bowl_in(last))))
    :measure(number, taller, wider) => {
      change = Edit.of(shelf.get(number - 1)?.size(), some(wobbly(taller, wider)))
      client.post_call(Server.bowls.measure(@bowl_in(Slot { ..last, number }), change))
    }
    :clear(number) => {
      seen = Seen.of(shelf.get(number - 1)?.size() else size(1, 1))
      client.post_call(Server.bowls.clear(@bowl_in(Slot { ..last, number }), seen))
    }
    :close => {
      pots = @models[Int(step.round)].shelves.values().flat_map(it => it)
      outcome = Outcome {
        standings: client.send(Server.standings.list(contest_id)),
        unmeasured: pots.count(pot => pot.size() is none),
        corrections: @corrected(step.round),
        challenged: [],
        unruled: 4 * Person.all.count(it => @models[Int(step.round)].place(it) == 1),
      }

      client.post_call(Server.closing.close(contest_id, Seen.of(outcome)))
    }
    :dawdle | :dither(_) => panic("that isn't one call")
  }

  reply.status()
}

fn Game.corrected(self, round: Round) -> List<Correction> {
  var lines = List<Correction>()
  for potter in Person.all.sorted_by(it => it.name) {
    for i, pot in @models[Int(round)].shelf(potter) {
      signed = pot.notes.map(note => SignedSize {
        size: note.size,
        measurer: note.measurer.name,
        is_ruling: false,
      })

      if signed.all(it => it.size == signed[0].size) { continue }
      lines.push(Correction {
        potter_id: @ids[Int(potter)],
        potter: potter.name,
        number: i + 1,
        first: signed[0],
        present: signed[signed.size - 1],
      })
    }
  }

  lines
}

// A step can name a slot that's empty.
fn Game.bowl_in(self, slot: Slot) -> BowlId {
  Slot { contest_id, potter_id, number } = slot
  shown = @clients[0].send(Server.boards.list(contest_id)).flat_map(board => board.bowls)
  shown.first_where(it => it.id.key() == slot.key())?.id
    else BowlId { contest_id, potter_id, number, serial: "" }
}

fn Game.compare(self, round: Round, viewer: Person) {
  (client, id, model) = (@clients[Int(viewer)], @contest_ids[Int(round)], @models[Int(round)])
  (listed, all_boards) =
    (client.send(Server.standings.list(id)), client.send(Server.boards.list(id)))
  entrants = model.shelves.keys().sorted_by(potter => (model.place(potter) else 9, potter.name))
  expect listed.map(it => it.name) == entrants.map(it => "{it.name}")
  expect all_boards.size == entrants.size

  listing = client.send(Server.contests.list()).first_where(it => it.id == id) else never
  expect listing.leaders == listed[..entrants.count(potter => model.place(potter) == 1)]
  expect listing.potter_count == entrants.size and listing.has_entered == entrants.has(viewer)

  overview = client.send(Server.contests.overview(id))
  expect overview.may_enter == (model.allows(viewer, viewer, :enter) and not entrants.has(viewer))
  expect overview.may_withdraw == (model.allows(viewer, viewer, :withdraw) and entrants.has(viewer))
  expect overview.may_close == model.allows(viewer, viewer, :close)
  if overview.may_close {
    expect client.send(Server.closing.preview(id)).corrections == @corrected(round)
  }

  for i, potter in entrants {
    (placing, potter_id) = (listed[i].placing, @ids[Int(potter)])
    expect placing?.place == model.place(potter)
    expect placing.map(it => (it.set.score(), it.set.bowls.map(bowl => bowl.number)))
      == model.best(potter)

    card = client.send(Server.potters.scorecard(id, potter_id))
    expect card.standing == listed[i] and card.ranked_count == model.scores().size
    compare_log(card.log, model.shelf(potter))

    board = all_boards.first_where(it => it.potter_id == potter_id) else never
    expect board.bowls.map(it => it.size) == model.shelf(potter).map(pot => pot.size())
    expect board.may_measure == (viewer != potter and not model.is_closed)
    expect (board.to_count is not none) == model.allows(viewer, potter, :count)
    expect (board.to_take_back is not none) == model.allows(viewer, potter, :take_back)
  }
}

fn compare_log(log: [potters.LogLine], shelf: [Pot]) {
  expect log.size == shelf.sum(pot => pot.notes.size)
  var position = 0
  for i, pot in shelf {
    for j, note in pot.notes {
      line = log[position]
      expect line.number == i + 1 and line.is_latest == (j == pot.notes.size - 1)
      expect line.height == note.size?.height and line.width == note.size?.width
      expect line.measurer == note.measurer.name

      // The model reads the clock once the reply has come.
      expect note.at - 1s < line.at <= note.at
      position += 1
    }
  }
}

test "the server agrees with a plain model" (thrown: [Thrown; 4], steps: Steps) with scenarios {
  set_time_limit(5m)
  play(() => {
    var game = Game()

    // Random steps would seldom get anyone to four bowls, so some potters have a head start.
    starters: [(Round, Person)] = [
      (:spring, :cy), (:spring, :ann), (:spring, :bo), (:rematch, :ann),
    ]
    for i, (round, potter) in starters {
      game.take_step(Step { round, actor: potter, potter, deed: :enter })
      actor: Person = if potter == :cy { :bo } else { :meg }
      for j, (taller, wider) in thrown[i] {
        game.take_step(Step { round, actor, potter, deed: :count })
        game.take_step(Step { round, actor, potter, deed: :measure(Number(j + 1), taller, wider) })
      }
    }

    for step in steps {
      game.take_step(step)
      game.compare(step.round, step.actor)
    }

    kill()
    start([])
    for round in Round.all {
      for viewer in Person.all { game.compare(round, viewer) }
    }
  })
}
