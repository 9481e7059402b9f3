import calls { Edit, Seen }
import tasks
import test_tabs { BrowserTab, css }
import server/scenarios { becomes_true, wait }
import ../share/bowl { BowlId, Slot }
import ./bowls { Sizes }
import ./contests
import ./entries
import ./main { play }
import ./people { invited }
import ./potters { Scorecard }
import ./studio {
  Studio, add, correct, listed_corrections, mixed_up_by_cy, size, spring, take_back, throwing,
}

with scenarios

// Ann's scorecard, and then Bo's.
fn cards(studio: Studio) -> List<Scorecard> {
  [studio.anns_card(), studio.meg.send(Server.potters.scorecard(studio.id, studio.bo_id))]
}

fn scores(studio: Studio) -> List<Int?> {
  cards(studio).map(card => card.standing.placing?.set.score())
}

// How many lines are in the logs of each potter's first four bowls.
fn line_counts(studio: Studio) -> List<List<Int>> {
  cards(studio).map(card => List.filled_by(4, i => card.log.count(it => it.number == i + 1)))
}

// Each bowl is tried as the first, and then as the second.
fn either_way(one: BowlId, other: BowlId) -> List<(BowlId, BowlId)> { [(one, other), (other, one)] }

test "a swap that's swapped back leaves both bowls in the closing dialog" with test_tabs {
  play(() => {
    ((studio, cy), (di, _)) = (mixed_up_by_cy(), invited("di"))
    studio.swap(di, studio.anns(4), studio.bos(4))
    expect scores(studio) == [4, 6]
    studio.swap(cy, studio.anns(4), studio.bos(4))
    expect scores(studio) == [22, 24] and line_counts(studio) == [[1, 1, 1, 3], [1, 1, 1, 3]]
    expect listed_corrections(studio.open_closing()) == [
      "ann, bowl 4: first 81 × 151 by cy, now 81 × 151 by cy",
      "bo, bowl 4: first 70 × 142 by cy, now 70 × 142 by cy",
    ]
  })
}

test "a swap on one board changes no other log" {
  play(() => {
    (studio, cy) = mixed_up_by_cy()
    (first, third) = (studio.anns(1), studio.anns(3))
    studio.swap(cy, first, third)
    expect studio.shown(first).size == size(72, 140) and studio.shown(third).size == size(70, 140)
    expect studio.anns(1) == first and studio.anns(3) == third
    expect scores(studio) == [22, 24] and line_counts(studio) == [[2, 1, 2, 1], [1, 1, 1, 1]]
  })
}

test "a bowl with no size gets the other's, which is cleared" with test_tabs {
  play(() => {
    (studio, cy) = mixed_up_by_cy()
    add(studio.bo, studio.bos_slot(5))
    (fourth, fifth) = (studio.anns(4), studio.bos(5))
    (first, second) = each(either_way(fourth, fifth))
    studio.swap(cy, first, second)
    expect studio.shown(fifth).size == size(81, 151) and studio.shown(fourth).size is none
    expect scores(studio) == [none, 6]
    expect cards(studio)[1].standing.placing?.set.bowls.map(it => it.number) == [1, 2, 3, 5]
    office = studio.open_closing()
    expect listed_corrections(office) == ["ann, bowl 4: first 81 × 151 by cy, now cleared by cy"]
    expect office.has_text(css("dialog"), "1 bowl hasn't been measured")

    // Ann's log names this bowl, so its number mustn't pass to another.
    expect take_back(studio.bo, fifth) fails e
      and e.message == "That bowl has been measured, so it has to stay."
  })
}

test "equal sizes add no line, and a swap that makes no sense is told why" {
  play(() => {
    (studio, cy) = mixed_up_by_cy()
    first = studio.anns(1)
    correct(cy, studio.anns(2), size(71, 141), size(70, 140))
    studio.swap(cy, studio.anns(2), first)
    expect line_counts(studio) == [[1, 2, 1, 1], [1, 1, 1, 1]]

    add(studio.ann, studio.anns_slot(5))
    add(studio.bo, studio.bos_slot(5))
    expect studio.swap(cy, studio.anns(5), studio.bos(5)) fails e
      and e.message == "Neither bowl has a size, so there's nothing to swap."
    expect studio.swap(cy, first, first) fails e
      and e.message == "A bowl can't be swapped with itself."

    rematch = Studio { ..studio, id: studio.meg.send(Server.contests.plan(spring())) }
    rematch.ann.send(Server.entries.enter(rematch.id))
    rematch.meg.send(Server.contests.start(rematch.id))
    rematch.throw(rematch.ann_id, [(60, 130)])
    seen = Seen.of(Sizes { first: size(70, 140), second: size(60, 130) })
    expect cy.send(Server.bowls.swap(first, rematch.anns(1), seen)) fails e
      and e.message == "Only bowls in the same contest can be swapped."
    expect cards(studio).map(card => card.log.size) == [5, 4] and rematch.anns_card().log.size == 1
  })
}

test "a swap is stopped if either bowl has another size, or is gone" {
  play(() => {
    (studio, cy) = mixed_up_by_cy()
    add(studio.bo, studio.bos_slot(5))
    (fourth, fifth) = (studio.anns(4), studio.bos(5))
    (to_changed, to_gone) = (either_way(fourth, studio.bos(4)), either_way(fourth, fifth))
    late = (to_changed + to_gone).map(((a, b)) => Server.bowls.swap(a, b, studio.seen_sizes(a, b)))
    correct(cy, studio.bos(4), size(70, 142), size(70, 143))
    take_back(studio.bo, fifth)
    add(studio.bo, studio.bos_slot(5))
    before = cards(studio)
    for call in late[..2] {
      expect cy.send(call) fails e and e.code == "changed_elsewhere"
    }

    for call in late[2..] { expect cy.send(call) fails e and e.kind is :not_found }
    expect cards(studio) == before

    // Only the sizes matter, so one that has changed back stops nothing.
    correct(cy, studio.bos(4), size(70, 143), size(70, 142))
    cy.send(late[0])
    expect scores(studio) == [4, 6]
  })
}

test "swaps go on after the hour, until the contest is closed" {
  play(() => {
    (studio, cy) = mixed_up_by_cy()
    wait(61m)
    studio.swap(cy, studio.anns(4), studio.bos(4))
    studio.close()
    expect studio.swap(cy, studio.anns(4), studio.bos(4)) fails e
      and e.message == "This contest has been closed, so its results are final."
    expect scores(studio) == [4, 6] and studio.anns_card().standing.placing?.place == 1
  })
}

test "a potter can't swap a bowl of their own, but can swap two of a rival's" {
  play(() => {
    (studio, _) = mixed_up_by_cy()
    add(studio.bo, studio.bos_slot(5))
    for other in [studio.bos(4), studio.anns(1), studio.bos(5)] {
      for (first, second) in either_way(studio.anns(4), other) {
        expect studio.swap(studio.ann, first, second) fails e
          and e.message == "You can't measure your own bowls. Ask another member."
      }
    }

    studio.swap(studio.ann, studio.bos(1), studio.bos(2))
    expect line_counts(studio) == [[1, 1, 1, 1], [2, 2, 1, 1]]
  })
}

test "a challenge, a ruling or ten lines on either bowl refuses a swap, unless the sizes are equal" {
  play(() => {
    (studio, cy) = mixed_up_by_cy()
    (meg, free) = (studio.meg, studio.anns(1))
    studio.challenge(studio.ann, studio.bos(1))
    studio.rule(meg, studio.bos(2), size(83, 150))

    // Swaps count among an account's ten lines.
    for _ in 0..10 { studio.swap(meg, studio.bos(3), studio.bos(4)) }
    reasons: [Str] = [
      "This bowl has been challenged, so its size stays until a referee has decided.",
      "A referee has ruled on this bowl, so only another ruling can change its size.",
      "You've entered or cleared this bowl's size as often as one person may. Ask another member.",
    ]

    for i, reason in reasons {
      held = studio.shown(studio.bos(i + 1))
      for (first, second) in either_way(free, held.id) {
        expect studio.swap(meg, first, second) fails e
          and e.message == "bo's bowl {i + 1} can't be swapped. {reason}"
      }

      _ = cy.send(Server.bowls.measure(free, Edit.of(studio.shown(free).size, held.size)))
      studio.swap(meg, free, held.id)
    }

    expect line_counts(studio) == [[4, 1, 1, 1], [1, 2, 11, 11]]
    expect studio.shown(studio.bos(3)).version.mark is :unmarked
    studio.swap(cy, studio.bos(3), studio.bos(4))
  })
}

test "of swaps that race for one bowl, just one gets through" {
  play(() => {
    ((studio, cy), (di, _)) = (mixed_up_by_cy(), invited("di"))
    (anns, bos, third) = (studio.anns(4), studio.bos(4), studio.bos(3))
    pairs = either_way(anns, bos) + [(copy third, copy anns)]
    swaps = pairs.map(((a, b)) => Server.bowls.swap(a, b, studio.seen_sizes(a, b)))
    members = [cy, di, copy studio.meg]
    replies = simulate(only: [], () => tasks.map_index(3, i => members[i].post_call(swaps[i])))
    expect replies.map(reply => reply.status()).sorted() == [200, 400, 400]
    expect replies.count(reply => reply.contains("changed_elsewhere")) == 2
    expect [anns, bos, third].map(id => studio.shown(id).size)
      == if replies[2].status() == 200 {
        [some(size(80, 153)), some(size(70, 142)), some(size(81, 151))]
      } else {
        [some(size(70, 142)), some(size(81, 151)), some(size(80, 153))]
      }
  })
}

test "both bowls are saved together and once, even if the server crashes or its disk fails" {
  play(() => {
    (studio, cy) = mixed_up_by_cy()
    (anns, bos) = (studio.anns(4), studio.bos(4))
    same_call = cy.with_header("idempotency-key", "first-swap")
    swapping = Server.bowls.swap(anns, bos, studio.seen_sizes(anns, bos))
    _ = simulate(() => same_call.post_call(swapping))
    same_call.send(swapping)
    expect scores(studio) == [4, 6] and line_counts(studio) == [[1, 1, 1, 2], [1, 1, 1, 2]]
  })
}

// ## On the page

fn open_picker(tab: BrowserTab, bowl: Str) {
  tab.click("Correct {bowl}")
  tab.click("Swap with another bowl")
}

fn pick(tab: BrowserTab, option: Str) { tab.click(css("[role=option]", text: option)) }

fn options(tab: BrowserTab) -> List<Text> { tab.texts(css("[role=option]")) }

fn question(tab: BrowserTab) -> Text { tab.texts(css("dialog figcaption > *")).join("; ") }

test "a member swaps two bowls on a phone, and every screen follows" with test_tabs {
  set_time_limit(3m)
  play(() => {
    ((studio, _), (di, _)) = (mixed_up_by_cy(), invited("di"))
    office = studio.meg.open_tab(studio.address())
    expect office.texts(css(".best")) == ["Tightest four: 22 mm", "Tightest four: 24 mm"]
    tab = di.open_tab(studio.address())
    tab.resize(390, 800)
    open_picker(tab, "bowl 4 for ann")
    pick(tab, "bo, bowl 4 70 × 142")
    expect question(tab)
      == "ann, bowl 4; has 81 × 151; will have 70 × 142; bo, bowl 4; has 70 × 142; will have 81 × 151"
    button = tab.bounding_box("Swap them")
    expect button.x + button.width <= 390.0 and button.y + button.height <= 800.0
    tab.click("Swap them")
    expect tab.count(css("dialog")) == 0
    expect becomes_true(
      5s,
      () => office.texts(css(".best")) == ["Tightest four: 4 mm", "Tightest four: 6 mm"],
    )

    log = studio.anns_card().log[3..]
    expect log.map(it => (it.number, it.size)) == [(4, size(81, 151)), (4, size(70, 142))]
    expect log.map(it => it.measurer) == ["cy", "di"]
    expect log.map(it => it.swapped_with) == [none, "bo's bowl 4"]
    office.click("Close the contest")
    expect listed_corrections(office) == [
      "ann, bowl 4: first 81 × 151 by cy, now 70 × 142 by di",
      "bo, bowl 4: first 70 × 142 by cy, now 81 × 151 by di",
    ]
  })
}

test "the picker offers the bowls that a member may change, the same board's first" with test_tabs {
  play(() => {
    (studio, cy) = mixed_up_by_cy()
    studio.challenge(studio.bo, studio.anns(1))
    studio.rule(studio.meg, studio.anns(2), size(71, 141))
    add(studio.bo, studio.bos_slot(5))
    (tab, anns_tab) = (cy.open_tab(studio.address()), studio.ann.open_tab(studio.address()))
    tab.click("Measure bowl 5 for bo")
    expect not tab.is_visible("Swap with another bowl")
    tab.click("Cancel")

    bos: List<Text> = [
      "bo, bowl 1 80 × 150",
      "bo, bowl 3 80 × 153",
      "bo, bowl 4 70 × 142",
      "bo, bowl 5 no size",
    ]
    anns: List<Text> = ["ann, bowl 3 72 × 140", "ann, bowl 4 81 × 151"]
    for viewer in [copy tab, copy anns_tab] { open_picker(viewer, "bowl 2 for bo") }
    expect options(tab) == bos + anns and options(anns_tab) == bos
    tab.type("Find a potter", "AN")
    expect options(tab) == anns
    tab.press("enter")
    expect question(tab).contains("ann, bowl 3")

    tab.click("Pick another")
    pick(tab, "bo, bowl 5 no size")
    expect question(tab)
      == "bo, bowl 2; has 83 × 150; will be cleared; bo, bowl 5; has no size; will have 83 × 150"
    tab.click("Cancel")
    expect tab.count(css("dialog")) == 0 and studio.shown(studio.bos(2)).size == size(83, 150)
  })
}

test "the picker says so if there's no bowl to pick" with test_tabs {
  play(() => {
    studio = throwing()
    studio.throw(studio.ann_id, [(70, 140)])
    tab = studio.bo.open_tab(studio.address())
    open_picker(tab, "bowl 1 for ann")
    expect options(tab) == [] and tab.is_visible("There's no other bowl whose size you can change.")
  })
}

test "a swap whose reply is lost isn't swapped back, and leaves no old typing in the form"
    with test_tabs {
  play(() => {
    (studio, cy) = mixed_up_by_cy()
    tab = cy.open_tab(studio.address())
    tab.click("Correct bowl 4 for ann")
    tab.type("Height (mm)", "7")
    tab.click("Swap with another bowl")
    pick(tab, "bo, bowl 4 70 × 142")
    tab.set_network(:lost_reply(1))
    tab.click("Swap them")
    expect becomes_true(30s, () => tab.count(css("dialog")) == 0)
    expect scores(studio) == [4, 6] and line_counts(studio) == [[1, 1, 1, 2], [1, 1, 1, 2]]
    tab.click("Correct bowl 4 for ann")
    expect tab.value("Height (mm)") == "70" and tab.value("Width (mm)") == "142"
  })
}

test "a member whose bowl is corrected as they confirm is stopped, and shown its new size"
    with test_tabs {
  play(() => {
    ((studio, cy), (di, _)) = (mixed_up_by_cy(), invited("di"))
    tab = di.open_tab(studio.address())
    (opened, option) =
      each(("bowl 4 for ann", "bo, bowl 4 70 × 142"), ("bowl 4 for bo", "ann, bowl 4 81 × 151"))
    open_picker(tab, opened)
    pick(tab, option)
    correct(cy, studio.bos(4), size(70, 142), size(70, 143))

    // The press comes either before the page has heard of that, or after.
    wait(each(0s, 5s))
    tab.click("Swap them")
    expect tab.has_text(css("dialog"), "changed since")
    expect question(tab).contains("bo, bowl 4; has 70 × 143")
    expect studio.shown(studio.anns(4)).size == size(81, 151) and studio.anns_lines(4).size == 1
    tab.click("Swap them")
    expect scores(studio) == [5, 6]
  })
}

test "a swap with a bowl that's taken back doesn't reach the next with that number" with test_tabs {
  play(() => {
    ((studio, _), (di, _)) = (mixed_up_by_cy(), invited("di"))
    add(studio.bo, studio.bos_slot(5))
    fifth = studio.bos(5)
    tab = di.open_tab(studio.address())
    open_picker(tab, "bowl 4 for ann")
    pick(tab, "bo, bowl 5 no size")
    take_back(studio.bo, fifth)
    add(studio.bo, studio.bos_slot(5))
    before = cards(studio)

    wait(each(0s, 5s))
    for _ in 0..2 {
      tab.click("Swap them")
      expect tab.is_visible("There's no such bowl. It may have been taken back.")
    }

    expect becomes_true(5s, () => tab.is_visible("bo, bowl 5 has been taken back."))
    expect cards(studio) == before and studio.shown(studio.bos(5)).size is none
  })
}

test "no swap is offered once the contest is closed, and one that's under way is told why"
    with test_tabs {
  play(() => {
    (studio, cy) = mixed_up_by_cy()
    wait(61m)
    address = "{studio.address()}?show=bowls"
    (correcting, swapping) = (cy.open_tab(address), cy.open_tab(address))
    correcting.click("Correct bowl 1 for ann")
    expect correcting.is_visible("Swap with another bowl")
    open_picker(swapping, "bowl 4 for ann")
    pick(swapping, "bo, bowl 4 70 × 142")
    studio.close()
    wait(5s)
    expect not correcting.is_visible("Swap with another bowl")
    correcting.click("Cancel")
    expect correcting.count(css("button.slot")) == 0
    swapping.click("Swap them")
    expect swapping.is_visible("This contest has been closed, so its results are final.")
  })
}
