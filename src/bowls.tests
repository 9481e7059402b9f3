// Counting bowls. The rest is in measuring.tests, swapping.tests and taking_back.tests.
import calls { Seen }
import tasks
import test_tabs { css }
import server/scenarios { becomes_true, kill, move_clock, start, wait }
import ./account { joined }
import ./main { play }
import ./studio { add, planned, size, throwing }
import ./entries
import ./contests

with scenarios

test "a potter counts ten bowls, and no more" with test_tabs {
  play(() => {
    studio = throwing()
    tab = studio.ann.open_tab(studio.address())
    for number in 1..=10 { tab.click("Add bowl {number} for ann") }
    expect tab.count(css(".thrown")) == 10 and not tab.is_visible("Add bowl 11 for ann")
    expect add(studio.ann, studio.anns_slot(11)) fails e
      and e.message == "A potter can throw ten bowls at most."
  })
}

test "a bowl needs the next number, a potter who has entered and a member to count it" {
  play(() => {
    studio = throwing()
    for number in [Int.min_value(), -1, 0, 2] {
      expect add(studio.ann, studio.anns_slot(number)) fails e
        and e.message == "The next bowl is number 1."
    }

    megs = studio.slot(studio.meg_id, 1)
    expect add(studio.meg, megs) fails e and e.kind is :not_found
    expect add(joined("cy"), studio.anns_slot(1)) fails e and e.kind is :forbidden
  })
}

test "no bowl is counted before the hour" with test_tabs {
  play(() => {
    studio = planned()
    studio.ann.send(Server.entries.enter(studio.id))
    expect not studio.ann.open_tab(studio.address()).is_visible("Add bowl 1 for ann")
    expect add(studio.ann, studio.anns_slot(1)) fails e
      and e.message == "The clock hasn't been started yet."
  })
}

test "a bowl that arrives after the hour is refused" with test_tabs {
  play(() => {
    studio = throwing()
    wait(1h - 5s)
    tab = studio.ann.open_tab(studio.address())
    tab.click("Add bowl 1 for ann")
    tab.set_network(:offline)
    tab.click("Add bowl 2 for ann")
    wait(6s)
    tab.set_network(:ok)
    too_late = "The hour is over, so bowls can't be added or taken back."
    expect becomes_true(
      20s,
      () => tab.is_visible(too_late) and not tab.is_visible("Add bowl 2 for ann"),
    )
    expect studio.ann.send(Server.bowls.take_back(Seen.of(studio.anns(1)))) fails e
      and e.message == too_late
    expect studio.anns_count() == 1
  })
}

test "an hour that has ended isn't reopened by setting the machine's clock back" {
  play(() => {
    studio = throwing()
    wait(61m)
    move_clock(-5m)
    expect add(studio.ann, studio.anns_slot(1)) fails e
      and e.message == "The hour is over, so bowls can't be added or taken back."
  })
}

test "three people count the same bowl at once, and it's added once" {
  play(() => {
    studio = throwing()
    counters = [copy studio.ann, copy studio.bo, copy studio.meg]
    replies = simulate(
      only: [],
      () => tasks.map_index(3, i => counters[i].post_call(Server.bowls.count(studio.anns_slot(1)))),
    )
    expect replies.count(reply => reply.contains("Bowl 1 has already been counted.")) == 2
    expect studio.anns_count() == 1
  })
}

test "a bowl is counted once whatever the network does, and outlasts a restart" with test_tabs {
  play(() => {
    studio = throwing()
    tab = studio.ann.open_tab(studio.address())
    tab.set_network(each(:lost_request(1), :lost_reply(1), :repeat(5s)))
    tab.click("Add bowl 1 for ann")
    wait(45s)
    expect not tab.screen().contains("already been counted")
    kill()
    start([])
    expect studio.anns_count() == 1
  })
}

test "once there's a bowl, its potter can't withdraw and its contest can't be deleted" {
  play(() => {
    studio = throwing()
    add(studio.ann, studio.anns_slot(1))
    looking = Server.contests.overview(studio.id)
    expect not studio.ann.send(looking).may_withdraw and not studio.meg.send(looking).may_delete
    expect studio.ann.send(Server.entries.withdraw(studio.id)) fails e
      and e.message == "You have bowls in this contest, so you can't withdraw."
    expect studio.meg.send(Server.contests.delete(studio.id, Seen.of(:throwing))) fails e
      and e.message == "Bowls have been thrown in this contest, so it can't be deleted."
  })
}
