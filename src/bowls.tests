import calls { Edit, Seen }
import tasks
import test_tabs { css }
import server/scenarios { becomes_true, kill, move_clock, start, wait }
import ./account { joined }
import ./main { play }
import ./studio { planned, size, throwing }
import ./entries
import ./contests

with scenarios

test "a potter counts ten bowls, and no more" with test_tabs {
  play(() => {
    studio = throwing()
    tab = studio.ann.open_tab(studio.address())
    for number in 1..=10 { tab.click("Add bowl {number} for ann") }
    expect tab.count(css(".thrown")) == 10 and not tab.is_visible("Add bowl 11 for ann")
    expect studio.ann.send(Server.bowls.count(studio.anns_slot(11))) fails e
      and e.message == "A potter can throw ten bowls at most."
  })
}

test "a bowl needs the next number, a potter who has entered and a member to count it" {
  play(() => {
    studio = throwing()
    for number in [Int.min_value(), -1, 0, 2] {
      expect studio.ann.send(Server.bowls.count(studio.anns_slot(number))) fails e
        and e.message == "The next bowl is number 1."
    }

    megs = Slot { contest_id: studio.id, potter_id: studio.meg_id, number: 1 }
    expect studio.meg.send(Server.bowls.count(megs)) fails e and e.kind is :not_found
    expect joined("cy").send(Server.bowls.count(studio.anns_slot(1))) fails e
      and e.kind is :forbidden
  })
}

test "no bowl is counted before the hour" with test_tabs {
  play(() => {
    studio = planned()
    studio.ann.send(Server.entries.enter(studio.id))
    expect not studio.ann.open_tab(studio.address()).is_visible("Add bowl 1 for ann")
    expect studio.ann.send(Server.bowls.count(studio.anns_slot(1))) fails e
      and e.message == "The clock hasn't been started yet."
  })
}

test "a bowl that arrives after the hour is refused" with test_tabs {
  play(() => {
    studio = throwing()
    wait(1h - 5s)
    tab = studio.ann.open_tab(studio.address())
    tab.click("Add bowl 1 for ann")
    tab.set_network(:offline)
    tab.click("Add bowl 2 for ann")
    wait(6s)
    tab.set_network(:ok)
    too_late = "The hour is over, so bowls can't be added or taken back."
    expect becomes_true(
      20s,
      () => tab.is_visible(too_late) and not tab.is_visible("Add bowl 2 for ann"),
    )
    expect studio.ann.send(Server.bowls.take_back(Seen.of(studio.anns(1)))) fails e
      and e.message == too_late
    expect studio.anns_count() == 1
  })
}

test "an hour that has ended isn't reopened by setting the machine's clock back" {
  play(() => {
    studio = throwing()
    wait(61m)
    move_clock(-5m)
    expect studio.ann.send(Server.bowls.count(studio.anns_slot(1))) fails e
      and e.message == "The hour is over, so bowls can't be added or taken back."
  })
}

test "three people count the same bowl at once, and it's added once" {
  play(() => {
    studio = throwing()
    counters = [copy studio.ann, copy studio.bo, copy studio.meg]
    replies = simulate(
      only: [],
      () => tasks.map_index(3, i => counters[i].post_call(Server.bowls.count(studio.anns_slot(1)))),
    )
    expect replies.count(reply => reply.contains("Bowl 1 has already been counted.")) == 2
    expect studio.anns_count() == 1
  })
}

test "of taking a bowl back and counting the next at once, just one gets through" {
  play(() => {
    studio = throwing()
    studio.ann.send(Server.bowls.count(studio.anns_slot(1)))
    (taking_back, counting) =
      (Server.bowls.take_back(Seen.of(studio.anns(1))), Server.bowls.count(studio.anns_slot(2)))
    replies = simulate(only: [], () => tasks.map_index(2, i => {
      if i == 0 { studio.ann.post_call(taking_back) } else { studio.bo.post_call(counting) }
    }))

    if studio.anns_count() == 0 {
      expect replies[1].contains("The next bowl is number 1.")
    } else {
      expect studio.anns_count() == 2 and replies[0].contains("last bowl can be taken back.")
    }
  })
}

test "a bowl is counted once whatever the network does, and outlasts a restart" with test_tabs {
  play(() => {
    studio = throwing()
    tab = studio.ann.open_tab(studio.address())
    tab.set_network(each(:lost_request(1), :lost_reply(1), :repeat(5s)))
    tab.click("Add bowl 1 for ann")
    wait(45s)
    expect not tab.screen().contains("already been counted")
    kill()
    start([])
    expect studio.anns_count() == 1
  })
}

test "only the last bowl is taken back, by its potter or a referee" with test_tabs {
  play(() => {
    studio = throwing()
    for number in 1..=3 { studio.bo.send(Server.bowls.count(studio.anns_slot(number))) }
    expect studio.ann.send(Server.bowls.take_back(Seen.of(studio.anns(2)))) fails e
      and e.message == "Only a potter's last bowl can be taken back."
    expect not studio.bo.open_tab(studio.address()).is_visible("Take back bowl 3 for ann")
    expect studio.bo.send(Server.bowls.take_back(Seen.of(studio.anns(3)))) fails e
      and e.kind is :forbidden

    studio.meg.open_tab(studio.address()).click("Take back bowl 3 for ann")
    studio.ann.open_tab(studio.address()).click("Take back bowl 2 for ann")
    expect studio.anns_count() == 1
  })
}

test "a take-back that's held up doesn't remove the next bowl to get that number" with test_tabs {
  play(() => {
    studio = throwing()
    (ann, meg) = (studio.ann.open_tab(studio.address()), studio.meg.open_tab(studio.address()))
    meg.click("Add bowl 1 for ann")
    ann.reload()
    ann.set_network(:offline)
    ann.click("Take back bowl 1 for ann")
    wait(1s)
    meg.click("Take back bowl 1 for ann")
    wait(10s)
    meg.click("Add bowl 1 for ann")
    ann.set_network(:ok)
    wait(30s)
    expect studio.anns_count() == 1
    expect ann.is_visible("There's no such bowl. It may have been taken back.")
  })
}

test "the id of a bowl that was taken back never comes to mean another" {
  play(() => {
    studio = throwing()
    studio.bo.send(Server.bowls.count(studio.anns_slot(1)))
    (bo, gone, saved) = (studio.bo, studio.anns(1), size(70, 140))
    studio.ann.send(Server.bowls.take_back(Seen.of(gone)))
    kill()
    start([])
    bo.send(Server.bowls.count(studio.anns_slot(1)))
    expect studio.ann.send(Server.bowls.take_back(Seen.of(gone))) fails e and e.kind is :not_found
    measured = Edit.of(none, some(saved))
    expect bo.send(Server.bowls.measure(gone, measured)) fails e and e.kind is :not_found
    _ = bo.send(Server.bowls.measure(studio.anns(1), measured))
    expect bo.send(Server.bowls.clear(gone, Seen.of(saved))) fails e and e.kind is :not_found
  })
}

test "two people who undo the same slip take back one bowl between them" with test_tabs {
  play(() => {
    studio = throwing()
    for number in 1..=3 { studio.bo.send(Server.bowls.count(studio.anns_slot(number))) }
    (ann, meg) = (studio.ann.open_tab(studio.address()), studio.meg.open_tab(studio.address()))
    button = css(".board button.end")
    meg.click(button)
    wait(1s)
    ann.click(button)
    expect studio.anns_count() == 2 and ann.screen().contains("changed since")

    // Once she has been told, she can go on.
    for left in [1, 0] {
      wait(1s)
      ann.click(button)
      expect studio.anns_count() == left
    }
  })
}

test "once there's a bowl, its potter can't withdraw and its contest can't be deleted" {
  play(() => {
    studio = throwing()
    studio.ann.send(Server.bowls.count(studio.anns_slot(1)))
    looking = Server.contests.overview(studio.id)
    expect not studio.ann.send(looking).may_withdraw and not studio.meg.send(looking).may_delete
    expect studio.ann.send(Server.entries.withdraw(studio.id)) fails e
      and e.message == "You have bowls in this contest, so you can't withdraw."
    expect studio.meg.send(Server.contests.delete(studio.id, Seen.of(:throwing))) fails e
      and e.message == "Bowls have been thrown in this contest, so it can't be deleted."
  })
}
