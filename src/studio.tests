// What the scenes share: a studio with a manager, two members and a contest. The helpers that make
// accounts are in account.tests and people.tests, and earlier_data.tests has an older release's
// studio.
import calls { Edit, ExportCall, Seen }
import tasks
import test_tabs { BrowserTab, css }
import time
import server/scenarios { Call, Reply, TestClient }
import ../share/contest { Details }
import ../share/bowl { BowlId, Measurement, Millimeters, Slot, Version }
import ./account { signed_in }
import ./boards { BoardBowl }
import ./bowls { Sizes }
import ./challenges
import ./closing
import ./contests
import ./entries
import ./people { invited }
import ./potters { Scorecard }
import ./rulings

// ## A contest at each stage

pub fn spring() -> Details {
  Details { title: "Spring Throwdown", day: time.Date.parse("2027-03-01") else never }
}

// Meg is the manager, and `id` is the contest's.
pub data Studio {
  id: Text,
  meg: TestClient,
  meg_id: Text,
  ann: TestClient,
  ann_id: Text,
  bo: TestClient,
  bo_id: Text,
}

pub fn planned() -> Studio {
  (meg, meg_id) = invited("meg", :manager)
  ((ann, ann_id), (bo, bo_id)) = (invited("ann"), invited("bo"))
  id = meg.send(Server.contests.plan(spring()))
  Studio { id, meg, meg_id, ann, ann_id, bo, bo_id }
}

// Ann and Bo have entered, and the hour has just begun.
pub fn throwing() -> Studio {
  studio = planned()
  studio.ann.send(Server.entries.enter(studio.id))
  studio.bo.send(Server.entries.enter(studio.id))
  studio.meg.send(Server.contests.start(studio.id))
  studio
}

// Ann's best are bowls 1, 3, 4 and 5, which score 3 + 8, and her sixth isn't measured yet. Bo's
// four score 5 + 2.
pub fn thrown() -> Studio {
  studio = throwing()
  studio.throw(studio.ann_id, [(72, 140), (90, 120), (70, 147), (73, 141), (71, 139)])
  add(studio.ann, studio.anns_slot(6))
  studio.throw(studio.bo_id, [(80, 120), (85, 121), (82, 122), (81, 120)])
  studio
}

// Cy has measured Ann's four bowls, which score 4, and Bo's, which score 6.
pub fn measured_by_cy() -> (Studio, TestClient) {
  (studio, (cy, _)) = (throwing(), invited("cy"))
  studio.throw(studio.ann_id, [(70, 140), (71, 141), (72, 140), (70, 142)], measurer: cy)
  studio.throw(studio.bo_id, [(80, 150), (83, 150), (80, 153), (81, 151)], measurer: cy)
  (studio, cy)
}

// Cy has entered each bowl 4's size under the other, so Ann scores 22 and Bo 24.
pub fn mixed_up_by_cy() -> (Studio, TestClient) {
  (studio, (cy, _)) = (throwing(), invited("cy"))
  studio.throw(studio.ann_id, [(70, 140), (71, 141), (72, 140), (81, 151)], measurer: cy)
  studio.throw(studio.bo_id, [(80, 150), (83, 150), (80, 153), (70, 142)], measurer: cy)
  (studio, cy)
}

// ## Naming things

pub fn Studio.address(self) -> Text { "/contests/{@id}" }

pub fn Studio.slot(self, potter_id: Str, number: Int) -> Slot {
  Slot { contest_id: @id, potter_id, number }
}

pub fn Studio.anns_slot(self, number: Int) -> Slot { @slot(@ann_id, number) }

pub fn Studio.bos_slot(self, number: Int) -> Slot { @slot(@bo_id, number) }

pub fn Studio.anns(self, number: Int) -> BowlId { @bowl_in(@anns_slot(number)) }

pub fn Studio.bos(self, number: Int) -> BowlId { @bowl_in(@bos_slot(number)) }

pub fn Studio.bowl_in(self, slot: Slot) -> BowlId { @shown_in(slot).id }

pub fn Studio.shown(self, id: BowlId) -> BoardBowl { @shown_in(@slot(id.potter_id, id.number)) }

// Asks the server which bowl is there now.
fn Studio.shown_in(self, slot: Slot) -> BoardBowl {
  all_boards = @meg.send(Server.boards.list(@id))
  board = all_boards.first_where(it => it.potter_id == slot.potter_id) else panic("not entered")
  board.bowls[slot.number - 1]
}

// What a screen that's up to date sends.
pub fn Studio.seen(self, id: BowlId) -> Seen<Version> { Seen.of(@shown(id).version) }

pub fn Studio.seen_sizes(self, first: BowlId, second: BowlId) -> Seen<Sizes> {
  Seen.of(Sizes { first: @shown(first).size, second: @shown(second).size })
}

pub fn size(height: Millimeters, width: Millimeters) -> Measurement {
  Measurement { height, width }
}

// ## What people do

pub fn add(member: TestClient, slot: Slot) { member.send(Server.bowls.count(slot)) }

pub fn take_back(member: TestClient, id: BowlId) {
  member.send(Server.bowls.take_back(Seen.of(id)))
}

// Gives a size to a bowl that has none.
pub fn measure(member: TestClient, id: BowlId, measured: Measurement) {
  _ = member.send(measure_call(id, measured))
}

// This is for a scene that sends the call itself, as in a race.
pub fn measure_call(id: BowlId, measured: Measurement) -> ExportCall<Measurement?> {
  Server.bowls.measure(id, Edit.of(none, some(measured)))
}

pub fn clear(member: TestClient, id: BowlId, was: Measurement) {
  member.send(Server.bowls.clear(id, Seen.of(was)))
}

pub fn correct(member: TestClient, id: BowlId, was: Measurement, now: Measurement) {
  _ = member.send(Server.bowls.measure(id, Edit.of(some(was), some(now))))
}

// Has Meg count a potter's first bowls, and her or `measurer` give each its height and width.
pub fn Studio.throw(
  self,
  potter_id: Str,
  sizes: [(Millimeters, Millimeters)],
  measurer: TestClient? = none,
) {
  for position, (height, width) in sizes {
    slot = @slot(potter_id, position + 1)
    add(@meg, slot)
    measure(measurer else @meg, @bowl_in(slot), size(height, width))
  }
}

pub fn Studio.swap(self, member: TestClient, first: BowlId, second: BowlId) {
  member.send(Server.bowls.swap(first, second, @seen_sizes(first, second)))
}

pub fn Studio.rule(self, referee: TestClient, id: BowlId, ruled: Measurement) {
  referee.send(Server.rulings.rule(id, @seen(id), ruled))
}

pub fn Studio.challenge(self, potter: TestClient, id: BowlId) {
  potter.send(Server.challenges.make(id, @seen(id)))
}

pub fn Studio.dismiss(self, referee: TestClient, id: BowlId) {
  referee.send(Server.rulings.dismiss(id, @seen(id)))
}

pub fn Studio.close(self) {
  @meg.send(Server.closing.close(@id, Seen.of(@meg.send(Server.closing.preview(@id)))))
}

// Has Meg use her ten lines on Ann's first bowl, which ends at 80 × 140, and Ann challenge it.
pub fn Studio.use_up_megs_lines(self) {
  first = @anns(1)
  for height in 70..80 {
    correct(@meg, first, size(Millimeters(height), 140), size(Millimeters(height + 1), 140))
  }

  @challenge(@ann, first)
}

// ## What the server then says

pub fn Studio.left(self, potter: TestClient) -> Int? {
  potter.send(Server.contests.overview(@id)).challenges_left
}

pub fn Studio.anns_count(self) -> Int { @ann.send(Server.boards.list(@id))[0].bowls.size }

pub fn Studio.anns_card(self) -> Scorecard { @meg.send(Server.potters.scorecard(@id, @ann_id)) }

pub fn Studio.anns_score(self) -> Int? { @anns_card().standing.placing?.set.score() }

// For each line in the log of one of Ann's bowls, whether it's a ruling.
pub fn Studio.anns_lines(self, number: Int) -> List<Bool> {
  @anns_card().log.filter(it => it.number == number).map(it => it.is_ruling)
}

// ## Races

// Begins all the requests together, and has each one's body take its own time to arrive.
pub fn slow_race(requests: [(Duration, Call)]) -> List<Reply> {
  tasks.map_index(requests.size, i => Call { ..requests[i].1, send_duration: requests[i].0 }.send())
}

// An admin makes Meg a member while her call is on its way.
pub fn Studio.send_as_meg_is_demoted<T: Owned>(self, call: ExportCall<T>) -> Reply {
  demoting = signed_in("admin").new_call(Server.people.set_role(@meg_id, :member))
  replies = slow_race([(2s, @meg.new_call(call)), (1s, demoting)])
  expect replies[1].status() == 200
  replies[0]
}

// ## On the page

pub fn type_size(tab: BrowserTab, height: Str, width: Str) {
  tab.type("Height (mm)", height)
  tab.type("Width (mm)", width)
}

// Meg's tab, with the closing dialog open.
pub fn Studio.open_closing(self) -> BrowserTab {
  office = @meg.open_tab(@address())
  office.click("Close the contest")
  office
}

pub fn listed_corrections(office: BrowserTab) -> List<Text> {
  details = office.texts(css("dialog li small"))
  bowls = office.texts(css("dialog li b"))
  List.filled_by(bowls.size, i => "{bowls[i]}: {details[i]}")
}
