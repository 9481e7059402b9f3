import calls { Edit }
import test_tabs
import server/scenarios
import ./account
import ./main { play }
import ./people { invited }

with scenarios

test "a name can't be invisible, or turn the text after it backward" with test_tabs {
  play(() => {
    (ann, _) = invited("ann")
    tab = ann.open_tab("/account")
    tab.type("Your name in the standings", each("ann\u{202e}", "\u{200e}", "\u{3164}"))
    tab.click("Change name")
    expect ann.send(Server.account.me()).name == "ann"
    expect tab.is_visible("That name has hidden characters. Clear it, and type it again.")
  })
}
