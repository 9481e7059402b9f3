import test_tabs { css }
import server/scenarios { anonymous, becomes_true, kill, wait }
import ./account { joined }
import ./main { play }
import ./studio { measured_by_cy, planned, spring, thrown }

with scenarios

test "a manager plans a contest, and members see the latest day first" with test_tabs {
  play(() => {
    studio = planned()
    tab = studio.meg.open_tab("/")
    tab.click("Plan a contest")
    tab.type("Name", " ")
    tab.type("Day", "2027-01-09")
    tab.click("Announce it")
    expect tab.is_visible("Enter a name of up to 80 characters.")
    tab.type("Name", "Winter Throwdown")
    tab.click("Announce it")
    expect tab.texts(css("h1")) == ["Winter Throwdown"]
    expect studio.ann.open_tab("/").texts(css(".contest-card h2"))
      == ["Spring Throwdown", "Winter Throwdown"]
  })
}

test "the list puts a running contest first with its leader, and a closed one last" with test_tabs {
  play(() => {
    studio = thrown()
    _ = studio.meg.send(Server.contests.plan(Details { ..spring(), title: "Rematch" }))
    tab = studio.ann.open_tab("/")
    expect tab.texts(css(".facts"))
      == ["Mar 1, 2027 · 2 potters, including you", "Mar 1, 2027 · 0 potters"]
    expect tab.texts(css(".news")) == ["bo leads, with a score of 7 mm", "The wheels are waiting"]
    studio.close()
    expect becomes_true(5s, () => tab.is_visible("Closed"))
    expect tab.texts(css(".news")) == ["The wheels are waiting", "bo wins, with a score of 7 mm"]
  })
}

test "a manager edits a contest, and then deletes it" with test_tabs {
  play(() => {
    studio = planned()
    tab = studio.meg.open_tab(studio.address())
    tab.click("Manage")
    tab.click("Edit details")
    tab.type("Brief", "Rice bowls from 400 g")
    tab.click("Save")
    expect tab.texts(css(".brief")) == ["Rice bowls from 400 g"]

    tab.click("Manage")
    tab.click("Delete contest")
    tab.click("Delete")
    expect tab.is_visible("No contests yet")
    expect studio.ann.open_tab(studio.address())
      .is_visible("There's no such contest. It may have been deleted.")
  })
}

test "an edit has room for a name of 80 letters and a brief of 500, and changes no score"
    with test_tabs {
  play(() => {
    (studio, _) = measured_by_cy()
    (title, brief) = ("n".repeat(80), "b".repeat(500))
    tab = studio.meg.open_tab(studio.address())
    tab.click("Manage")
    tab.click("Edit details")
    tab.type("Name", "{title}n")
    tab.click("Save")
    expect tab.is_visible("Enter a name of up to 80 characters.")
    tab.type("Name", title)
    tab.type("Brief", "{brief}b")
    tab.click("Save")
    expect tab.is_visible("Keep the brief to 500 characters.")
    tab.type("Brief", brief)
    tab.click("Save")
    expect tab.texts(css("h1, .brief")) == [title, brief] and studio.anns_score() == 4
  })
}

test "everyone's clock counts down the hour that the manager starts" with test_tabs {
  play(() => {
    studio = planned()
    (office, tab) = (studio.meg.open_tab(studio.address()), studio.ann.open_tab(studio.address()))
    office.click("Start the clock")
    office.click("Start")
    expect becomes_true(5s, () => tab.is_visible("59:57"))
    wait(1s)
    expect tab.is_visible("59:56")

    office.close()
    tab.hide()
    wait(59m)
    tab.show()
    expect becomes_true(5s, () => tab.is_visible("00:53"))
    wait(56s)
    expect tab.is_visible("Time's up. Out with the calipers!")
  })
}

test "neither a second start nor a restart of the server resets the clock" {
  play(() => {
    studio = planned()
    studio.meg.send(Server.contests.start(studio.id))
    wait(20m)
    kill()
    scenarios.start([])
    expect studio.meg.send(Server.contests.start(studio.id)) fails e
      and e.message == "The clock has already been started."
    expect 39m < studio.ann.send(Server.contests.overview(studio.id)).time_left <= 40m
  })
}

test "a member is neither offered a manager's buttons nor allowed their calls" with test_tabs {
  play(() => {
    studio = planned()
    (ann, id) = (studio.ann, studio.id)
    tab = ann.open_tab("/")
    expect not tab.is_visible("Plan a contest")
    tab.visit(studio.address())
    expect not tab.is_visible("Manage") and not tab.is_visible("Start the clock")

    refusal = "Only a studio manager can do that."
    expect ann.send(Server.contests.plan(spring())) fails e and e.kind is :forbidden
    expect ann.send(Server.contests.reword(id, Edit.of(spring(), spring()))) fails e
      and e.message == refusal
    expect ann.send(Server.contests.start(id)) fails e and e.message == refusal
    expect ann.send(Server.contests.delete(id, Seen.of(:planned))) fails e and e.message == refusal
  })
}

test "a visitor or a newcomer can't see a contest" {
  play(() => {
    looking = Server.contests.overview(planned().id)
    expect anonymous().send(looking) fails e and e.kind is :signed_out
    expect joined("cy").send(looking) fails e and e.kind is :forbidden
  })
}
