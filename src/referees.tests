// Managers and admins are referees, so they don't compete.
import test_tabs
import server/scenarios
import ./account { signed_in }
import ./contests
import ./entries
import ./main { play }
import ./people
import ./standings
import ./studio { add, measure_call, planned, size, slow_race, thrown }

with scenarios

const referees_only = "Managers and admins are referees, so they can't enter a contest."

test "a manager or an admin is told why they can't enter, and still counts and measures"
    with test_tabs {
  play(() => {
    studio = planned()
    referee = signed_in(each("meg", "admin"))
    for has_begun in [false, true] {
      if has_begun { studio.meg.send(Server.contests.start(studio.id)) }
      expect referee.send(Server.entries.enter(studio.id)) fails e and e.message == referees_only
      tab = referee.open_tab(studio.address())
      expect tab.is_visible(referees_only) and not tab.is_visible("Enter the contest")
    }

    anns_tab = studio.ann.open_tab(studio.address())
    expect not anns_tab.is_visible(referees_only)
    anns_tab.click("Enter the contest")
    add(referee, studio.anns_slot(1))
    measuring = measure_call(studio.anns(1), size(70, 140))
    expect referee.send(measuring) == size(70, 140)
  })
}

test "a potter is only made a manager or an admin once their contest is closed" with test_tabs {
  play(() => {
    (studio, promotion) = (thrown(), each("Make manager", "Make admin"))
    office = signed_in("admin").open_tab("/people")
    office.click("Change ann@example.com")
    office.click(promotion)
    expect not studio.ann.send(Server.account.me()).is_manager
    expect office.is_visible(
      "ann has entered Spring Throwdown, so they can't be made a manager or an admin until it's closed."
    )

    studio.close()
    office.click("Change ann@example.com")
    office.click(promotion)
    expect studio.ann.send(Server.account.me()).is_manager
    listed = studio.ann.send(Server.standings.list(studio.id))
    expect listed[1].name == "ann" and listed[1].placing?.place == 2
  })
}

test "of entering and being promoted at once, the second is refused" {
  play(() => {
    (studio, admin) = (planned(), signed_in("admin"))

    // Both requests begin together, so Ann's begins while she's still a member.
    (entering, promoting) = each((1s, 2s), (2s, 1s))
    replies = slow_race([
      (entering, studio.ann.new_call(Server.entries.enter(studio.id))),
      (promoting, admin.new_call(Server.people.set_role(studio.ann_id, :manager))),
    ])

    expect replies.map(it => it.status())
      == if entering < promoting { [200, 403] } else { [403, 200] }
  })
}
