import calls { Edit }
import tasks
import test_tabs { css }
import server/scenarios { becomes_true, kill, start, wait }
import ./account { signed_in }
import ./bowls
import ./contests
import ./corrections { SignedSize }
import ./entries
import ./main { play }
import ./studio {
  add, correct, measure, measure_call, measured_by_cy, planned, size, spring, throwing, thrown,
}

with scenarios

test "the manager closes the contest, and everyone's screen turns to the result" with test_tabs {
  play(() => {
    studio = thrown()
    wait(1h)
    (office, tab) = (studio.meg.open_tab(studio.address()), studio.ann.open_tab(studio.address()))
    office.click("Close the contest")
    expect office.texts(css(".alert")) == [
      "1 bowl hasn't been measured, and won't count.",
      "4 bowls in first-place sets have no ruling.",
    ]
    office.click("Close it")
    expect becomes_true(5s, () => tab.is_visible("bo wins, with a score of 7 mm"))
    expect tab.texts(css(".standing h3")) == ["bo", "ann"]
    expect not office.is_visible("Manage") and not office.screen().contains("has been closed")
    tab.click("Bowls")
    expect tab.count(css(".board button")) == 0
  })
}

test "a tie shares the win" with test_tabs {
  play(() => {
    studio = thrown()
    measure(studio.bo, studio.anns(6), size(72, 144))
    studio.close()
    expect studio.bo.open_tab(studio.address())
      .is_visible("ann and bo share the win, with a score of 7 mm")
  })
}

test "closing early gets a warning, and may leave no winner" with test_tabs {
  play(() => {
    studio = throwing()
    office = studio.open_closing()
    expect office.texts(css(".alert")) == ["The hour isn't over yet."]
    office.click("Close it")
    expect office.is_visible("Nobody has a set of four")
  })
}

test "if the winner changes while the manager is deciding, they have to look again" with test_tabs {
  play(() => {
    studio = thrown()
    office = studio.open_closing()
    measure(studio.bo, studio.anns(6), size(72, 141))
    office.click("Close it")
    expect office.screen().contains("changed since")
    expect office.has_text(css("dialog"), "ann wins, with a score of 4 mm")
    office.click("Close it")
    expect office.is_visible("Closed")
  })
}

test "the dialog names the open challenges, and then counts the leading bowls with no ruling"
    with test_tabs {
  play(() => {
    (studio, cy) = measured_by_cy()
    wait(1h)
    correct(cy, studio.bos(2), size(83, 150), size(81, 150))
    studio.challenge(studio.ann, studio.bos(4))
    studio.challenge(studio.bo, studio.anns(2))
    office = studio.open_closing()
    expect office.is_disabled("Close it")
      and office.texts(css(".alert")) == [
        "It can't be closed until a referee has decided each open challenge: bo, bowl 4; ann, bowl 2.",
        "8 bowls in first-place sets have no ruling.",
      ]

    office.click("Not yet")
    for bowl in [studio.bos(4), studio.anns(2)] { studio.dismiss(studio.meg, bowl) }
    office.click("Close the contest")
    expect office.texts(css(".alert")) == ["8 bowls in first-place sets have no ruling."]
    listed = studio.meg.send(Server.standings.list(studio.id))
    studio.rule(signed_in("admin"), studio.anns(1), size(70, 140))
    expect studio.meg.send(Server.standings.list(studio.id)) == listed

    // The press comes either before the page has heard of that, or after.
    wait(each(0s, 5s))
    office.click("Close it")
    expect office.has_text(css("dialog"), "changed since")
    expect office.texts(css(".alert")) == ["7 bowls in first-place sets have no ruling."]
    office.click("Close it")
    expect office.is_visible("Closed")
  })
}

test "a Verified winner needs no warning, until a new bowl joins the set" with test_tabs {
  play(() => {
    (studio, cy) = measured_by_cy()
    office = studio.open_closing()
    early = "The hour isn't over yet."
    expect office.texts(css(".alert")) == [early, "4 bowls in first-place sets have no ruling."]
    for i, agreed in [size(70, 140), size(71, 141), size(72, 140), size(70, 142)] {
      studio.rule(studio.meg, studio.anns(i + 1), agreed)
    }

    expect becomes_true(5s, () => office.texts(css(".alert")) == [early])
    expect not office.has_text(css("dialog"), "corrected")
    office.click("Not yet")

    add(studio.ann, studio.anns_slot(5))
    measure(cy, studio.anns(5), size(70, 141))
    office.click("Close the contest")
    expect office.texts(css(".alert")) == [early, "1 bowl in a first-place set has no ruling."]

    // A ruling that changes nothing in the dialog doesn't stop the press.
    studio.rule(studio.meg, studio.bos(1), size(80, 150))
    office.click("Close it")
    expect office.is_visible("Closed")
  })
}

test "of a closing and a measurement that race, just one gets through" {
  play(() => {
    studio = thrown()
    seen = Seen.of(studio.meg.send(Server.closing.preview(studio.id)))
    closing_it = Server.closing.close(studio.id, seen)
    measuring = measure_call(studio.anns(6), size(72, 141))
    replies = simulate(only: [], () => tasks.map_index(2, i => {
      if i == 0 { studio.meg.post_call(closing_it) } else { studio.bo.post_call(measuring) }
    }))

    expect replies.count(reply => reply.status() == 200) == 1
  })
}

test "closing has room for 150 potters who have the longest names, and every bowl corrected" {
  play(() => {
    (studio, name) = (throwing(), "🏺".repeat(100))
    signed = SignedSize { size: size(70, 140), measurer: name, is_ruling: false }
    line = Correction {
      potter_id: studio.ann_id,
      potter: name,
      number: 1,
      first: signed,
      present: signed,
    }

    seen = Outcome {
      standings: [],
      unmeasured: 0,
      corrections: List.filled(1500, line),
      challenged: [],
      unruled: 0,
    }

    // This contest has no such list, but that can't be found until all of it has been read.
    expect studio.meg.send(Server.closing.close(studio.id, Seen.of(seen))) fails e
      and e.code == "changed_elsewhere"
  })
}

test "only a manager closes a contest, and only once it has started" with test_tabs {
  play(() => {
    studio = planned()
    closing_it = Server.closing.close(studio.id, Seen.of(Outcome {
      standings: [],
      unmeasured: 0,
      corrections: [],
      challenged: [],
      unruled: 0,
    }))

    expect studio.meg.send(closing_it) fails e
      and e.message == "A contest can't be closed before it has started."
    studio.meg.send(Server.contests.start(studio.id))
    expect not studio.ann.open_tab(studio.address()).is_visible("Close the contest")
    expect studio.ann.send(closing_it) fails e and e.message == "Only a studio manager can do that."
  })
}

test "a closed contest refuses every change, even after a restart" {
  play(() => {
    studio = thrown()
    (meg, id) = (studio.meg, studio.id)
    final = meg.send(Server.closing.preview(id))
    studio.close()
    kill()
    start([])
    replies = [
      meg.post_call(Server.bowls.count(studio.anns_slot(7))),
      studio.ann.post_call(Server.bowls.take_back(Seen.of(studio.anns(6)))),
      meg.post_call(measure_call(studio.anns(6), size(72, 141))),
      meg.post_call(Server.bowls.clear(studio.anns(1), Seen.of(size(72, 140)))),
      meg.post_call(Server.entries.enter(id)),
      studio.ann.post_call(Server.entries.withdraw(id)),
      meg.post_call(Server.contests.reword(id, Edit.of(spring(), spring()))),
      meg.post_call(Server.contests.start(id)),
      meg.post_call(Server.contests.delete(id, Seen.of(:closed))),
      meg.post_call(Server.closing.close(id, Seen.of(final))),
    ]

    for reply in replies { expect reply.contains("This contest has been closed") }
    expect meg.send(Server.standings.list(id)) == final.standings
  })
}
