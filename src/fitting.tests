// These need a layout, so they run in Chromium.
import calls { Edit }
import test_tabs { BrowserTab, css }
import server/scenarios
import ../share/contest { Details }
import ./account { joined }
import ./contests
import ./entries
import ./main { play }
import ./people { have_renamed, invited }
import ./studio { spring, thrown }

with scenarios, test_tabs

test "a leader's long name doesn't push their bowls off a phone's screen" {
  play(() => {
    studio = thrown()
    name = "bartholomew.featherstonehaugh@communitypottery.example"
    have_renamed("bo", name)
    tab = studio.ann.open_tab("/")
    tab.resize(360, 800)
    expect not tab.overflows_horizontally(css(".contest-card"))
  })
}

fn spills(tab: BrowserTab) -> Bool { tab.overflows_horizontally(css("html, .card, dialog")) }

test "every screen has room for the longest names" {
  set_time_limit(3m)
  play(() => {
    (studio, _, (di, _), long) = (thrown(), joined("cy"), invited("di"), "W".repeat(99))
    for i, name in ["bo", "meg", "cy", "di"] { have_renamed(name, "{long}{i}") }

    details = Details { ..spring(), title: "W".repeat(80), brief: "W".repeat(500) }
    _ = studio.meg.send(Server.contests.reword(studio.id, Edit.of(spring(), details)))
    planned_id = studio.meg.send(Server.contests.plan(details))
    di.send(Server.entries.enter(studio.id))
    di.send(Server.entries.enter(planned_id))
    addresses: [Text] = [
      "/",
      "/account",
      "/people",
      "/contests/{planned_id}",
      "{studio.address()}/potters/{studio.bo_id}",
      "{studio.address()}?show=standings",
      studio.address(),
    ]

    // Only a potter has rows that say "You", and only a manager can close the contest.
    (potters_tab, tab) = (di.open_tab("/"), studio.meg.open_tab("/"))
    width = each(360, 1280)
    var too_wide = List<Text>()
    for viewer in [potters_tab, tab] {
      viewer.resize(width, 800)
      for address in addresses {
        viewer.visit(address)
        if spills(viewer) { too_wide.push(address) }
      }
    }

    openers: [Text] = ["Correct bowl 1 for {long}0", "Close the contest"]
    for opener in openers {
      tab.click(opener)
      if spills(tab) { too_wide.push(opener) }
      tab.press("escape")
    }

    tab.visit("/people")
    tab.click("Change bo@example.com")
    tab.click("Rename")
    if spills(tab) { too_wide.push("Rename") }

    expect too_wide == []
  })
}
