// These need a layout, so they run in Chromium.
import calls { Edit }
import test_tabs { css }
import server/scenarios
import ./account
import ./main { play }
import ./studio { thrown }

with scenarios, test_tabs

test "a leader's long name doesn't push their bowls off a phone's screen" {
  play(() => {
    studio = thrown()
    name = "bartholomew.featherstonehaugh@communitypottery.example"
    _ = studio.bo.send(Server.account.rename(Edit.of("bo", name)))
    tab = studio.ann.open_tab("/")
    tab.resize(360, 800)
    expect not tab.overflows_horizontally(css(".contest-card"))
  })
}
