import calls { Seen }
import tasks
import test_tabs { css }
import server/scenarios { becomes_true, wait }
import ./account { signed_in }
import ./challenges
import ./closing
import ./contests
import ./entries
import ./main { play }
import ./people { invited }
import ./rulings
import ./studio { Studio, add, clear, correct, measured_by_cy, size, spring }

with scenarios

const it_is_challenged =
  "This bowl has been challenged, so its size stays until a referee has decided."

const one_is_open = "A challenge is still open. A referee has to rule on it or dismiss it first."

test "a challenge holds a rival's correction until a ruling puts it right for good" {
  play(() => {
    (studio, cy) = measured_by_cy()
    (third, right, wrong) = (studio.anns(3), size(72, 140), size(79, 140))
    correct(studio.bo, third, right, wrong)
    studio.challenge(studio.ann, third)
    expect studio.left(studio.ann) == 1 and studio.anns_score() == 11
    expect correct(cy, third, wrong, right) fails e and e.message == it_is_challenged
    expect clear(studio.meg, third, wrong) fails e and e.message == it_is_challenged
    expect studio.challenge(studio.bo, third) fails e
      and e.message == "That bowl has already been challenged."
    expect studio.close() fails e and e.message == one_is_open
    correct(cy, third, wrong, wrong)

    studio.rule(studio.meg, third, right)
    expect studio.left(studio.ann) == 2 and studio.left(studio.bo) == 2
    expect studio.anns_score() == 4 and studio.anns_card().standing.placing?.place == 1
    expect correct(studio.bo, third, right, wrong) fails e and e.kind is :forbidden
    expect studio.challenge(studio.bo, third) fails e
      and e.message == "A referee has ruled on that bowl, so it can't be challenged."
    expect clear(studio.meg, third, right) fails e and e.kind is :forbidden
    correct(studio.bo, third, right, right)
    expect studio.anns_lines(3) == [false, false, true]
  })
}

test "a potter has two challenges, and only gets back one that's upheld" {
  play(() => {
    (studio, _) = measured_by_cy()
    for number in 1..=2 { studio.challenge(studio.bo, studio.anns(number)) }
    expect studio.challenge(studio.bo, studio.anns(4)) fails e
      and e.message == "You have no challenges left in this contest."
    studio.rule(studio.meg, studio.anns(1), size(71, 141))
    expect studio.left(studio.bo) == 0 and studio.anns_score() == 4
    studio.rule(studio.meg, studio.anns(2), size(71, 143))
    expect studio.left(studio.bo) == 1 and studio.anns_score() == 5
    studio.rule(studio.meg, studio.anns(2), size(71, 141))
    expect studio.left(studio.bo) == 1 and studio.anns_score() == 4
  })
}

test "only a potter challenges, from a screen that's up to date, until the contest is closed" {
  play(() => {
    (studio, cy) = measured_by_cy()
    (ann, first) = (studio.ann, studio.bos(1))
    for outsider in [copy cy, copy studio.meg] {
      expect studio.challenge(outsider, first) fails e
        and e.message == "Only a potter in this contest can challenge a size."
      expect studio.left(outsider) is none
    }

    expect studio.rule(cy, first, size(80, 150)) fails e and e.kind is :forbidden
    add(studio.bo, studio.bos_slot(5))
    expect studio.challenge(ann, studio.bos(5)) fails e
      and e.message == "That bowl has no size, so there's nothing to challenge."
    expect studio.rule(studio.meg, studio.bos(5), size(80, 150)) fails e and e.kind is :forbidden

    late = Server.challenges.make(first, studio.seen(first))
    correct(cy, first, size(80, 150), size(81, 150))
    expect ann.send(late) fails e and e.code == "changed_elsewhere"
    expect studio.left(ann) == 2

    wait(1h)
    studio.challenge(ann, first)
    for member in [cy, copy studio.bo] {
      expect studio.dismiss(member, first) fails e and e.message.starts_with("Only a referee")
    }

    studio.rule(studio.meg, first, size(81, 150))
    studio.close()
    closed = "This contest has been closed, so its results are final."
    expect studio.challenge(ann, studio.bos(2)) fails e and e.message == closed
    expect studio.rule(studio.meg, studio.bos(2), size(83, 150)) fails e and e.message == closed
    expect studio.dismiss(studio.meg, first) fails e and e.message == closed
    expect studio.left(ann) is none
  })
}

test "a dismissal spends a challenge, and leaves the bowl as it was" {
  play(() => {
    (studio, cy) = measured_by_cy()
    studio.use_up_megs_lines()
    first = studio.anns(1)
    expect studio.rule(studio.meg, first, size(70, 140)) fails e
      and e.message.ends_with("Ask another referee.")
    expect studio.shown(first).version.mark is :challenged
    studio.dismiss(studio.meg, first)
    expect studio.dismiss(studio.meg, first) fails e
      and e.message == "That bowl has no open challenge."
    expect studio.left(studio.ann) == 1 and studio.anns_lines(1).size == 11

    correct(cy, first, size(80, 140), size(75, 140))
    studio.challenge(studio.ann, first)
    expect studio.left(studio.ann) == 0
    studio.rule(signed_in("admin"), first, size(70, 140))
    expect studio.left(studio.ann) == 1 and studio.anns_score() == 4
  })
}

test "withdrawing ends no challenge, and entering again gives none back" {
  play(() => {
    ((studio, _), (di, _)) = (measured_by_cy(), invited("di"))
    di.send(Server.entries.enter(studio.id))
    for number in 1..=2 { studio.challenge(di, studio.anns(number)) }
    di.send(Server.entries.withdraw(studio.id))
    expect every number in 1..=2 {
      studio.shown(studio.anns(number)).version.mark is :challenged
    }

    expect studio.close() fails e and e.message == one_is_open
    di.send(Server.entries.enter(studio.id))
    expect studio.left(di) == 0

    other = studio.meg.send(Server.contests.plan(spring()))
    di.send(Server.entries.enter(other))
    expect di.send(Server.contests.overview(other)).challenges_left == 2
  })
}

test "a referee may decide a challenge that they made earlier" {
  play(() => {
    ((studio, _), (di, di_id)) = (measured_by_cy(), invited("di"))
    di.send(Server.entries.enter(studio.id))
    for number in 1..=2 { studio.challenge(di, studio.anns(number)) }
    di.send(Server.entries.withdraw(studio.id))
    signed_in("admin").send(Server.people.set_role(di_id, :manager))
    studio.rule(di, studio.anns(1), size(72, 140))
    studio.dismiss(di, studio.anns(2))
    lines = studio.anns_card().challenges
    expect lines.map(it => it.verdict) == [:upheld, :dismissed]
    expect lines.all(it => it.challenger == "di" and it.referee == "di")
  })
}

test "a decision that was meant for one challenge doesn't end the next" {
  play(() => {
    (studio, _) = measured_by_cy()
    first = studio.anns(1)
    unchallenged = studio.seen(first)
    studio.challenge(studio.bo, first)
    seen = studio.seen(first)
    studio.dismiss(signed_in("admin"), first)
    expect studio.ann.send(Server.challenges.make(first, unchallenged)) fails e
      and e.code == "changed_elsewhere"
    studio.challenge(studio.ann, first)
    for late in [
      Server.rulings.dismiss(first, seen),
      Server.rulings.rule(first, seen, size(75, 140)),
      Server.rulings.rule(first, unchallenged, size(75, 140)),
    ] {
      expect studio.meg.send(late) fails e and e.code == "changed_elsewhere"
    }

    expect studio.shown(first).version.mark is :challenged and studio.anns_lines(1) == [false]
  })
}

test "of challenges that race, a bowl gets one and a potter makes two" {
  play(() => {
    (studio, _) = measured_by_cy()
    making = List.filled_by(
      4,
      i => Server.challenges.make(studio.anns(i + 1), studio.seen(studio.anns(i + 1))),
    )
    replies = simulate(only: [], () => tasks.map_index(5, i => {
      if i < 3 {
        studio.bo.post_call(making[i])
      } else {
        (if i == 3 { studio.ann } else { studio.bo }).post_call(making[3])
      }
    }))

    made = replies.count(reply => reply.status() == 200)
    expect replies.all(reply => reply.status() is 200 | 403) and studio.left(studio.bo) == 0
    expect made == if studio.left(studio.ann) == 1 { 3 } else { 2 }
    expect made
      == [1, 2, 3, 4].count(number => studio.shown(studio.anns(number)).version.mark is :challenged)
  })
}

test "of a closing and a challenge that race, just one gets through" {
  play(() => {
    (studio, _) = measured_by_cy()
    closing_it =
      Server.closing.close(studio.id, Seen.of(studio.meg.send(Server.closing.preview(studio.id))))
    making = Server.challenges.make(studio.anns(1), studio.seen(studio.anns(1)))
    replies = simulate(only: [], () => tasks.map_index(2, i => {
      if i == 0 { studio.meg.post_call(closing_it) } else { studio.bo.post_call(making) }
    }))

    expect replies.count(reply => reply.status() == 200) == 1
  })
}

test "a ruling and its verdict are saved together and once, even if the server or its disk fails" {
  play(() => {
    (studio, _) = measured_by_cy()
    studio.challenge(studio.bo, studio.anns(1))
    same_call = studio.meg.with_header("idempotency-key", "first-ruling")
    ruling = Server.rulings.rule(studio.anns(1), studio.seen(studio.anns(1)), size(68, 140))
    _ = simulate(() => same_call.post_call(ruling))
    same_call.send(ruling)
    expect studio.anns_lines(1) == [false, true] and studio.left(studio.bo) == 2
  })
}

test "potters challenge from the boards, which mark each bowl and offer only what's allowed"
    with test_tabs {
  play(() => {
    (studio, cy) = measured_by_cy()
    (ann, bo) = (studio.ann.open_tab(studio.address()), studio.bo.open_tab(studio.address()))
    expect ann.is_visible("You have 2 challenges left.") and ann.count(css(".slot-action")) == 8
    ann.click("Challenge bowl 3 for ann")
    ann.click("Cancel")
    ann.click("Challenge bowl 3 for ann")
    expect ann.has_text(css("dialog"), "72 × 140")
    ann.set_network(each(:ok, :lost_reply(1)))
    ann.click("Challenge it")
    expect becomes_true(30s, () => ann.is_visible("You have 1 challenge left."))
    expect becomes_true(5s, () => bo.texts(css(".slot:has(.mark) .size")) == ["72 × 140"])
    expect bo.texts(css(".mark")) == ["Challenged"] and bo.is_visible("You have 2 challenges left.")
    expect not bo.is_visible("Correct bowl 3 for ann")
      and not bo.is_visible("Challenge bowl 3 for ann")

    ann.click("Challenge bowl 1 for bo")
    ann.click("Challenge it")
    expect ann.is_visible("You have 0 challenges left.") and ann.count(css(".slot-action")) == 0
    studio.rule(studio.meg, studio.anns(3), size(72, 138))
    expect becomes_true(5s, () => ann.texts(css(".mark")) == ["Ruled", "Challenged"])
    expect ann.is_visible("You have 1 challenge left.") and ann.count(css(".slot-action")) == 6

    onlooker = cy.open_tab(studio.address())
    expect onlooker.count(css(".slot-action")) == 0 and not onlooker.screen().contains("You have")
  })
}

test "a potter whose bowl is corrected as they decide is stopped, and shown its new size"
    with test_tabs {
  play(() => {
    (studio, cy) = measured_by_cy()
    tab = studio.ann.open_tab(studio.address())
    tab.click("Challenge bowl 1 for bo")
    correct(cy, studio.bos(1), size(80, 150), size(81, 150))

    // The press comes either before the page has heard of that, or after.
    wait(each(0s, 5s))
    tab.click("Challenge it")
    expect tab.has_text(css("dialog"), "changed since") and tab.has_text(css("dialog"), "81 × 150")
    expect studio.left(studio.ann) == 2
    tab.click("Challenge it")
    expect tab.is_visible("You have 1 challenge left.")
  })
}

test "someone who is correcting a bowl as it's challenged is told why they can't" with test_tabs {
  play(() => {
    (studio, cy) = measured_by_cy()
    tab = cy.open_tab(studio.address())
    tab.click("Correct bowl 1 for ann")
    tab.type("Height (mm)", "79")
    studio.challenge(studio.ann, studio.anns(1))
    wait(5s)
    tab.click(each("Save", "Clear size"))
    expect tab.is_visible(it_is_challenged)
  })
}
