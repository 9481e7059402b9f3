// Plays generated steps against the real server and against a plain model of NOTES.md, in two
// contests at once. It covers what the proofs leave out: the routes, a restart, which requests are
// refused, the buttons that are offered, the order of To check, and the scorecard's lists.
import calls { Edit, Seen }
import server/scenarios { TestClient, kill, start, wait }
import ../share/bowl { BowlId, Measurement, Millimeters, Slot, Verdict, Version }
import ./boards
import ./bowls { Sizes }
import ./challenges
import ./checklist
import ./closing { ChallengedBowl, Outcome }
import ./contests
import ./corrections { Correction, SignedSize }
import ./entries
import ./main { play }
import ./people { invited }
import ./potters
import ./rulings
import ./standings
import ./state { bowl_key, slot_key }
import ./studio { size, spring }

type Person = meg | ann | bo | cy  // Meg is the manager.
type Round = spring | rematch
type Wobble = Int where 0 <= it <= 2  // With so few sizes, ties are common.
type Number = Int where 1 <= it <= 6

type Deed =
  | enter
  | withdraw
  | count
  | take_back
  | measure(Number, Wobble, Wobble)
  | clear(Number)
  | dither(Number)                // measures and clears it, several times over
  | swap(Number, Person, Number)  // with that person's bowl
  | challenge(Number)
  | rule(Number, Wobble, Wobble)
  | dismiss(Number)
  | dispute(Number, Wobble, Wobble, Bool)  // challenges it, and has Meg rule or else dismiss
  | close
  | dawdle

data Step { round: Round, actor: Person, potter: Person, deed: Deed }
type Steps = List<Step> where it.size <= 30
type Thrown = List<(Wobble, Wobble)> where 3 <= it.size <= 6

// ## The model

data Note {
  size: Measurement?,
  measurer: Person,
  at: Moment,
  is_ruling: Bool,
  swapped_with: (Person, Int)? = none,
}

data Pot { notes: List<Note> = [] }

data Appeal {
  challenger: Person,
  potter: Person,
  number: Int,
  size: Measurement?,
  verdict: Verdict? = none,
}

fn Pot.size(self) -> Measurement? { @notes.last()?.size }

fn Pot.has_room(self, measurer: Person) -> Bool {
  @notes.count(note => note.measurer == measurer) < 10
}

fn Pot.ruling(self) -> Measurement? { @notes.last_where(note => note.is_ruling)?.size }

// Everyone who has entered has a shelf.
data Model {
  shelves: Map<Person, List<Pot>> = Map(),
  appeals: List<Appeal> = [],
  minutes: Int = 0,
  is_closed: Bool = false,
}

fn Model.shelf(self, potter: Person) -> List<Pot> { @shelves.get(potter) else [] }

fn Model.open_appeal(self, potter: Person, number: Int) -> Int? {
  @appeals.find_where(it => it.potter == potter and it.number == number and it.verdict is none)
}

fn Model.left(self, potter: Person) -> Int {
  made = @appeals.filter(it => it.challenger == potter)
  2 - made.size + made.count(it => it.verdict == :upheld)
}

fn Model.is_free(self, potter: Person, number: Int) -> Bool {
  @shelf(potter)[number - 1].ruling() is none and @open_appeal(potter, number) is none
}

fn Model.accepts(self, actor: Person, potter: Person, number: Int, measured: Measurement?) -> Bool {
  shelf = @shelf(potter)
  pot = shelf.get(number - 1) else return false
  actor != potter and (pot.size() == measured or (pot.has_room(actor) and @is_free(potter, number)))
}

fn Model.size_of(self, potter: Person, number: Int) -> Measurement? {
  @shelf(potter).get(number - 1)?.size()
}

// Each bowl has to accept the other's size.
fn Model.may_swap(self, actor: Person, first: (Person, Int), second: (Person, Int)) -> Bool {
  (one, other) = (@size_of(first.0, first.1), @size_of(second.0, second.1))
  first != second
    and (one is not none or other is not none)
    and @accepts(actor, first.0, first.1, other)
    and @accepts(actor, second.0, second.1, one)
}

fn Model.may_challenge(self, actor: Person, potter: Person, number: Int) -> Bool {
  not @is_closed
    and @shelves.has(actor)
    and @left(actor) > 0
    and @shelf(potter).get(number - 1)?.size() is not none
    and @is_free(potter, number)
}

fn Model.allows(self, actor: Person, potter: Person, deed: Deed) -> Bool {
  (shelf, in_time) = (@shelf(potter), @minutes < 60)
  not @is_closed and match deed {
    :enter => in_time and actor != :meg
    :withdraw => in_time and @shelf(actor).is_empty()
    :count => in_time and @shelves.has(potter) and shelf.size < 10
    :take_back => in_time
      and shelf.last() is some(pot)
      and pot.notes.is_empty()
      and (actor == potter or actor == :meg)
    :measure(number, taller, wider) => @accepts(actor, potter, number, wobbly(taller, wider))
    :clear(number) => @accepts(actor, potter, number, none)
    :swap(number, other, theirs) => @may_swap(actor, (potter, number), (other, theirs))
    :challenge(number) => @may_challenge(actor, potter, number)
    :rule(number, taller, wider) => actor == :meg
      and shelf.get(number - 1) is some(pot)
      and pot.size() is not none
      and (pot.has_room(actor) or pot.ruling() == wobbly(taller, wider))
    :dismiss(number) => actor == :meg and @open_appeal(potter, number) is not none
    :close => actor == :meg and @appeals.all(it => it.verdict is not none)
    :dawdle | :dither(_) | :dispute(_, _, _, _) => true
  }
}

fn Model.apply(edit self, step: Step) {
  Step { actor, potter, deed, .. } = step
  match deed {
    :enter => _ = @shelves.get_or_insert(actor, [])
    :withdraw => _ = @shelves.swap_remove(actor)
    :count => @shelves.get_or_insert(potter, []).push(Pot {})
    :take_back => _ = @shelves.get_or_insert(potter, []).pop()
    :measure(number, taller, wider) => @note(step, number, wobbly(taller, wider))
    :clear(number) => @note(step, number, none)
    :swap(number, other, theirs) => {
      sizes = (@size_of(potter, number), @size_of(other, theirs))
      @note(step, number, sizes.1, swapped_with: (other, theirs))
      @note(Step { ..step, potter: other }, theirs, sizes.0, swapped_with: (potter, number))
    }
    :challenge(number) => @appeals.push(Appeal {
      challenger: actor,
      potter,
      number,
      size: @shelf(potter)[number - 1].size(),
    })
    :rule(number, taller, wider) => @rule(step, number, wobbly(taller, wider))
    :dismiss(number) => @decide(potter, number, :dismissed)
    :close => @is_closed = true
    :dawdle => @minutes += 25
    :dither(_) | :dispute(_, _, _, _) => panic("that's taken a step at a time")
  }
}

fn Model.note(
  edit self,
  step: Step,
  number: Int,
  measured: Measurement?,
  swapped_with: (Person, Int)? = none,
) {
  edit pot = @shelves.get_or_insert(step.potter, [])[number - 1]
  if pot.size() != measured {
    pot.notes.push(Note {
      size: measured,
      measurer: step.actor,
      at: Clock.now(),
      is_ruling: false,
      swapped_with,
    })
  }
}

fn Model.rule(edit self, step: Step, number: Int, ruled: Measurement) {
  was = @shelf(step.potter)[number - 1].size() else never
  is_close = -1 <= ruled.height - was.height <= 1 and -1 <= ruled.width - was.width <= 1
  @decide(step.potter, number, if is_close { :lost } else { :upheld })
  edit pot = @shelves.get_or_insert(step.potter, [])[number - 1]
  if pot.ruling() != ruled {
    pot.notes.push(Note { size: ruled, measurer: step.actor, at: Clock.now(), is_ruling: true })
  }
}

fn Model.decide(edit self, potter: Person, number: Int, verdict: Verdict) {
  if @open_appeal(potter, number) is some(i) { @appeals[i].verdict = verdict }
}

fn wobbly(taller: Wobble, wider: Wobble) -> Measurement {
  size(Millimeters(70 + taller), Millimeters(140 + wider))
}

// The score and the numbers of a potter's best four, found by trying every subset of their shelf.
fn Model.best(self, potter: Person) -> (Int, List<Int>)? {
  var subsets: List<List<(Int, Measurement)>> = [[]]
  for i, pot in @shelf(potter) {
    measured = pot.size() else continue
    subsets.append(subsets.map(subset => subset + [(i + 1, measured)]))
  }

  subsets
    .filter(subset => subset.size == 4)
    .map(four => {
      (heights, widths) =
        (four.map(it => it.1.height).sorted(), four.map(it => it.1.width).sorted())
      (heights[3] - heights[0] + widths[3] - widths[0], four.map(it => it.0))
    })
    .min()
}

fn Model.scores(self) -> List<Int> { Person.all.filter_map(potter => @best(potter)?.0).sorted() }

fn Model.place(self, potter: Person) -> Int? { (try @scores().find((try @best(potter)).0)) + 1 }

// The numbers of the bowls in a potter's set that have no ruling.
fn Model.unruled(self, potter: Person) -> List<Int>? {
  (try @best(potter)).1.filter(number => @shelf(potter)[number - 1].ruling() is none)
}

fn Model.unruled_leaders(self) -> List<(Person, Int)> {
  leaders = Person.all.filter(it => @place(it) == 1).sorted_by(it => it.name)
  leaders.flat_map(potter => (@unruled(potter) else never).map(number => (potter, number)))
}

fn Model.challenged(self) -> List<(Person, Int)> {
  @appeals.filter(it => it.verdict is none).map(it => (it.potter, it.number))
}

// ## The server

// Each list is in the order of `Person` or of `Round`.
data Game {
  clients: List<TestClient>,
  ids: List<Text>,
  contest_ids: List<Text>,
  models: List<Model>,
}

fn Game.new() -> Game {
  people = [invited("meg", :manager), invited("ann"), invited("bo"), invited("cy")]
  contest_ids = Round.all.map(_ => people[0].0.send(Server.contests.plan(spring())))
  for id in contest_ids { people[0].0.send(Server.contests.start(id)) }
  Game {
    clients: people.map(it => it.0),
    ids: people.map(it => it.1),
    contest_ids,
    models: [Model {}, Model {}],
  }
}

fn Game.take_step(edit self, step: Step) {
  if step.deed is :dawdle {
    wait(25m)
    for edit model in @models { model.apply(step) }
    return
  }

  if step.deed is :dither(number) {
    for _ in 0..6 {
      @take_step(Step { ..step, deed: :measure(number, 0, 0) })
      @take_step(Step { ..step, deed: :clear(number) })
    }

    return
  }

  if step.deed is :dispute(number, taller, wider, is_ruled) {
    @take_step(Step { ..step, deed: :challenge(number) })
    @compare(step.round, :meg)
    @take_step(Step {
      ..step,
      actor: :meg,
      deed: if is_ruled { :rule(number, taller, wider) } else { :dismiss(number) },
    })

    return
  }

  is_allowed = @models[Int(step.round)].allows(step.actor, step.potter, step.deed)

  // A broken rule would be a 500, which is neither of these.
  status = @status_of(step)
  expect if is_allowed { status is 200..=299 } else { status is 400..=499 }
  if is_allowed { @models[Int(step.round)].apply(step) }
}

fn Game.status_of(self, step: Step) -> Int {
  (client, contest_id) = (@clients[Int(step.actor)], @contest_ids[Int(step.round)])
  shelf = @models[Int(step.round)].shelf(step.potter)
  last = Slot { contest_id, potter_id: @ids[Int(step.potter)], number: shelf.size }
  reply = match step.deed {
    :enter => client.post_call(Server.entries.enter(contest_id))
    :withdraw => client.post_call(Server.entries.withdraw(contest_id))
    :count => client.post_call(Server.bowls.count(Slot { ..last, number: shelf.size + 1 }))
    :take_back => client.post_call(Server.bowls.take_back(Seen.of(@bowl_in(last))))
    :measure(number, taller, wider) => {
      change = Edit.of(shelf.get(number - 1)?.size(), some(wobbly(taller, wider)))
      client.post_call(Server.bowls.measure(@bowl_in(Slot { ..last, number }), change))
    }
    :clear(number) => {
      seen = Seen.of(shelf.get(number - 1)?.size() else size(1, 1))
      client.post_call(Server.bowls.clear(@bowl_in(Slot { ..last, number }), seen))
    }
    :swap(number, other, theirs) => {
      first = @bowl_in(Slot { ..last, number })
      second = @bowl_in(Slot { contest_id, potter_id: @ids[Int(other)], number: theirs })
      seen = Seen.of(Sizes {
        first: shelf.get(number - 1)?.size(),
        second: @models[Int(step.round)].size_of(other, theirs),
      })

      client.post_call(Server.bowls.swap(first, second, seen))
    }
    :challenge(number) => {
      (id, version) = @shown_in(Slot { ..last, number })
      client.post_call(Server.challenges.make(id, Seen.of(version)))
    }
    :rule(number, taller, wider) => {
      (id, version) = @shown_in(Slot { ..last, number })
      client.post_call(Server.rulings.rule(id, Seen.of(version), wobbly(taller, wider)))
    }
    :dismiss(number) => {
      (id, version) = @shown_in(Slot { ..last, number })
      client.post_call(Server.rulings.dismiss(id, Seen.of(version)))
    }
    :close =>
      client.post_call(Server.closing.close(contest_id, Seen.of(@outcome(step.round, step.actor))))
    :dawdle | :dither(_) | :dispute(_, _, _, _) => panic("that isn't one call")
  }

  reply.status()
}

fn Game.outcome(self, round: Round, viewer: Person) -> Outcome {
  model = @models[Int(round)]
  Outcome {
    standings: @clients[Int(viewer)].send(Server.standings.list(@contest_ids[Int(round)])),
    unmeasured: model.shelves.values().flat_map(it => it).count(pot => pot.size() is none),
    corrections: @corrected(round),
    challenged: model.challenged()
      .map(((potter, number)) => ChallengedBowl { potter: potter.name, number }),
    unruled: model.unruled_leaders().size,
  }
}

fn Game.corrected(self, round: Round) -> List<Correction> {
  var lines = List<Correction>()
  for potter in Person.all.sorted_by(it => it.name) {
    for i, pot in @models[Int(round)].shelf(potter) {
      signed = pot.notes.map(note => SignedSize {
        size: note.size,
        measurer: note.measurer.name,
        is_ruling: note.is_ruling,
      })

      if signed.all(it => it.size == signed[0].size) { continue }
      lines.push(Correction {
        potter_id: @ids[Int(potter)],
        potter: potter.name,
        number: i + 1,
        first: signed[0],
        present: signed[signed.size - 1],
      })
    }
  }

  lines
}

fn Game.bowl_in(self, slot: Slot) -> BowlId { @shown_in(slot).0 }

// A step can name a slot that's empty.
fn Game.shown_in(self, slot: Slot) -> (BowlId, Version) {
  Slot { contest_id, potter_id, number } = slot
  shown = @clients[0].send(Server.boards.list(contest_id)).flat_map(board => board.bowls)
  if shown.first_where(it => bowl_key(it.id) == slot_key(slot)) is some(bowl) {
    return (bowl.id, bowl.version)
  }

  (
    BowlId { contest_id, potter_id, number, serial: "" },
    Version { mark: :unmarked, line_count: 0, challenge_count: 0 },
  )
}

fn Game.compare(self, round: Round, viewer: Person) {
  (client, id, model) = (@clients[Int(viewer)], @contest_ids[Int(round)], @models[Int(round)])
  (listed, all_boards) =
    (client.send(Server.standings.list(id)), client.send(Server.boards.list(id)))
  entrants = model.shelves.keys().sorted_by(potter => (model.place(potter) else 9, potter.name))
  expect listed.map(it => it.name) == entrants.map(it => "{it.name}")
  expect all_boards.size == entrants.size

  listing = client.send(Server.contests.list()).first_where(it => it.id == id) else never
  expect listing.leaders == listed[..entrants.count(potter => model.place(potter) == 1)]
  expect listing.potter_count == entrants.size and listing.has_entered == entrants.has(viewer)

  overview = client.send(Server.contests.overview(id))
  expect overview.may_enter == (model.allows(viewer, viewer, :enter) and not entrants.has(viewer))
  expect overview.may_withdraw == (model.allows(viewer, viewer, :withdraw) and entrants.has(viewer))
  is_playing = entrants.has(viewer) and not model.is_closed
  expect overview.challenges_left == if is_playing { some(model.left(viewer)) } else { none }

  // The closing dialog opens even while a challenge is open, to name it.
  is_referee = viewer == :meg and not model.is_closed
  expect overview.may_close == is_referee and overview.may_referee == is_referee
  if is_referee {
    expect client.send(Server.closing.preview(id)) == @outcome(round, viewer)
    first = model.challenged()
    to_check = first + model.unruled_leaders().filter(it => not first.has(it))
    expect client.send(Server.checklist.list(id)).map(it => "{it.potter} {it.id.number}")
      == to_check.map(((potter, number)) => "{potter.name} {number}")
  }

  for i, potter in entrants {
    (placing, potter_id) = (listed[i].placing, @ids[Int(potter)])
    expect placing?.place == model.place(potter)
    expect placing.map(it => (it.set.score(), it.set.bowls.map(bowl => bowl.number)))
      == model.best(potter)

    expect listed[i].is_verified == (model.unruled(potter)?.size == 0)

    card = client.send(Server.potters.scorecard(id, potter_id))
    expect card.standing == listed[i] and card.ranked_count == model.scores().size
    compare_log(card.log, model.shelf(potter))
    compare_challenges(card.challenges, model.appeals.filter(it => it.potter == potter))

    board = all_boards.first_where(it => it.potter_id == potter_id) else never
    expect board.bowls.map(it => it.size) == model.shelf(potter).map(pot => pot.size())
    expect board.may_measure == (viewer != potter and not model.is_closed)
    expect (board.to_count is not none) == model.allows(viewer, potter, :count)
    expect (board.to_take_back is not none) == model.allows(viewer, potter, :take_back)
    for j, pot in model.shelf(potter) {
      (bowl, number) = (board.bowls[j], j + 1)
      expect (bowl.version.mark is :ruled) == (pot.ruling() is not none)
      expect (bowl.version.mark is :challenged) == (model.open_appeal(potter, number) is not none)
      expect bowl.may_measure == (board.may_measure and model.is_free(potter, number))
      expect bowl.may_challenge == model.may_challenge(viewer, potter, number)
      expect bowl.may_rule == (is_referee and pot.size() is not none and pot.has_room(viewer))
    }
  }
}

fn compare_challenges(lines: [potters.ChallengeLine], appeals: [Appeal]) {
  expect lines.size == appeals.size
  for i, appeal in appeals {
    line = lines[i]
    expect line.number == appeal.number and line.challenger == appeal.challenger.name
    expect line.size == appeal.size
    expect line.verdict == appeal.verdict and line.referee == appeal.verdict.map(_ => Text("meg"))
  }
}

fn compare_log(log: [potters.LogLine], shelf: [Pot]) {
  expect log.size == shelf.sum(pot => pot.notes.size)
  var position = 0
  for i, pot in shelf {
    for j, note in pot.notes {
      line = log[position]
      expect line.number == i + 1 and line.is_latest == (j == pot.notes.size - 1)
      expect line.size == note.size
      expect line.measurer == note.measurer.name and line.is_ruling == note.is_ruling
      expect line.swapped_with == note.swapped_with.map(it => "{it.0.name}'s bowl {it.1}")

      // The model reads the clock once the reply has come.
      expect note.at - 1s < line.at <= note.at
      position += 1
    }
  }
}

test "the server agrees with a plain model" (thrown: [Thrown; 4], steps: Steps) with scenarios {
  set_time_limit(5m)
  play(() => {
    var game = Game()

    // Random steps would seldom get anyone to four bowls, so some potters have a head start.
    starters: [(Round, Person)] = [
      (:spring, :cy), (:spring, :ann), (:spring, :bo), (:rematch, :ann),
    ]
    for i, (round, potter) in starters {
      game.take_step(Step { round, actor: potter, potter, deed: :enter })
      actor: Person = if potter == :cy { :bo } else { :meg }
      for j, (taller, wider) in thrown[i] {
        game.take_step(Step { round, actor, potter, deed: :count })
        game.take_step(Step { round, actor, potter, deed: :measure(Number(j + 1), taller, wider) })
      }
    }

    for step in steps {
      game.take_step(step)
      game.compare(step.round, step.actor)
    }

    kill()
    start([])
    for round in Round.all {
      for viewer in Person.all { game.compare(round, viewer) }
    }
  })
}
