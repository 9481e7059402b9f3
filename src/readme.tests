// Follows README.md's example, step by step. The admin whom every scene has plays Meg.
import test_tabs { BrowserTab, css, open_tab }
import server/scenarios { checkpoint }
import ./account { mailed_code, sign_in_by_form }
import ./main { play }
import ./studio { type_size }

fn measure_board(tab: BrowserTab, potter: Str, sizes: [(Int, Int)]) {
  tab.click("Measure bowl 1 for {potter}")
  for i, (height, width) in sizes {
    type_size(tab, "{height}", "{width}")
    tab.click(if i + 1 < sizes.size { "Save and next" } else { "Save" })
  }
}

test "README.md's example runs as shown" with scenarios, test_tabs {
  play(() => {
    (tab, since) = (open_tab("/"), checkpoint())
    sign_in_by_form(tab, "admin", "a-password")
    tab.click("People")
    for name in ["Ann", "Bo"] {
      tab.type("Their name", name)
      tab.type("Their email", "{name.lower_ascii()}@example.com")
      tab.click("Invite")
    }

    tab.click("Contests")
    tab.click("Plan a contest")
    tab.type("Name", "Spring Throwdown")
    tab.type("Day", "2027-03-01")
    for label in ["Announce it", "Start the clock", "Start"] { tab.click(label) }

    for (name, thrown) in [("Ann", 5), ("Bo", 4)] {
      tab.visit("/reset#{mailed_code(name, since)}")
      tab.type("Password", "a-long-password")
      tab.click("Set password")
      tab.click("Sign in with it")
      sign_in_by_form(tab, name.lower_ascii(), "a-long-password")
      tab.click("Spring Throwdown")
      tab.click("Enter the contest")
      for number in 1..=thrown { tab.click("Add bowl {number} for {name}") }
    }

    tab.click("Sign out")
    sign_in_by_form(tab, "admin", "a-password")
    tab.click("Spring Throwdown")
    measure_board(tab, "Ann", [(70, 140), (71, 141), (90, 120), (72, 140), (70, 142)])
    measure_board(tab, "Bo", [(80, 150), (83, 150), (80, 153), (81, 151)])

    tab.click("Standings")
    expect tab.texts(css(".standing h3")) == ["Ann", "Bo"]
    expect tab.texts(css(".standing:first-child .shelf b"))
      == ["Bowl 1", "Bowl 2", "Bowl 4", "Bowl 5"]
    expect tab.texts(css(".score")) == ["4 mm 2 height + 2 width", "6 mm 3 height + 3 width"]

    tab.click("Close the contest")
    expect tab.texts(css(".alert"))
      == ["The hour isn't over yet.", "4 bowls in first-place sets have no ruling."]
    tab.click("Close it")
    expect tab.is_visible("Ann wins, with a score of 4 mm")
  })
}
