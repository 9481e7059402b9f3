import calls { Seen }
import test_tabs { css }
import server/scenarios { wait }
import ./account { joined }
import ./contests
import ./main { play }
import ./people { invited }
import ./studio { measured_by_cy, planned, throwing }

with scenarios

test "a member enters, is listed first on their own screen, and withdraws" with test_tabs {
  play(() => {
    studio = planned()
    for member in [invited("cy").0, copy studio.ann, copy studio.ann] {
      member.send(Server.entries.enter(studio.id))
    }

    tab = studio.bo.open_tab(studio.address())
    tab.click("Enter the contest")
    expect tab.texts(css("h3")) == ["bo", "ann", "cy"]
    tab.click("Withdraw")
    expect tab.texts(css("h3")) == ["ann", "cy"] and tab.is_visible("2 potters have entered")
  })
}

test "a latecomer can enter during the hour, but nobody enters or withdraws after it"
    with test_tabs {
  play(() => {
    (studio, (cy, _)) = (throwing(), invited("cy"))
    studio.bo.send(Server.entries.withdraw(studio.id))
    wait(59m)
    cy.send(Server.entries.enter(studio.id))
    wait(1m)
    too_late = "The hour is over, so it's too late to enter or withdraw."
    expect studio.bo.send(Server.entries.enter(studio.id)) fails e and e.message == too_late
    expect studio.ann.send(Server.entries.withdraw(studio.id)) fails e and e.message == too_late
    expect not studio.bo.open_tab(studio.address()).is_visible("Enter the contest")
  })
}

test "a potter who takes back her only bowl can withdraw again" with test_tabs {
  play(() => {
    ((studio, _), (di, _)) = (measured_by_cy(), invited("di"))
    tab = di.open_tab(studio.address())
    tab.click("Enter the contest")
    tab.click("Add bowl 1 for di")
    expect not tab.is_visible("Withdraw")
    tab.click("Take back bowl 1 for di")
    tab.click("Withdraw")
    tab.click("Standings")
    expect tab.texts(css(".standing h3")) == ["ann", "bo"] and not tab.is_visible("Unranked")
  })
}

test "a newcomer can't enter" {
  play(() => {
    entering = Server.entries.enter(planned().id)
    expect joined("cy").send(entering) fails e and e.kind is :forbidden
  })
}

test "a deleted contest takes its entries with it" {
  play(() => {
    studio = throwing()
    studio.meg.send(Server.contests.delete(studio.id, Seen.of(:throwing)))
    expect studio.ann.send(Server.entries.enter(studio.id)) fails e and e.kind is :not_found
  })
}
