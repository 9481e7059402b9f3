import test_tabs { css }
import time
import server/scenarios
import ./account { signed_in }
import ./people { invited }
import ./main { play }

pub fn spring() -> Details {
  Details { title: "Spring Throwdown", day: time.Date.parse("2027-03-01") else never }
}

test "a manager plans contests, and members see the latest first" with scenarios, test_tabs {
  play(() => {
    admin = signed_in("admin")
    tab = admin.open_tab("/")
    tab.type("Name", "Summer Throwdown")
    tab.type("Day", "2027-07-03")
    tab.click("Announce it")
    _ = admin.send(Server.contests.plan(spring()))
    expect invited("ann").0.open_tab("/").texts(css("h3"))
      == ["Summer Throwdown", "Spring Throwdown"]
  })
}

test "a member can't plan a contest" with scenarios {
  play(() => {
    expect invited("ann").0.send(Server.contests.plan(spring())) fails e and e.kind is :forbidden
  })
}
