// These need a layout, so they run in Chromium.
import calls { Edit }
import test_tabs { BrowserTab, css }
import server/scenarios { becomes_true }
import ../share/contest { Details }
import ./account { joined }
import ./boards
import ./contests
import ./entries
import ./main { play }
import ./people { have_renamed, invited }
import ./studio { Studio, add, clear, size, spring, throwing, thrown }

with scenarios, test_tabs

test "a leader's long name doesn't push their bowls off a phone's screen" {
  play(() => {
    studio = thrown()
    name = "bartholomew.featherstonehaugh@communitypottery.example"
    have_renamed("bo", name)
    tab = studio.ann.open_tab("/")
    tab.resize(360, 800)
    expect not tab.overflows_horizontally(css(".contest-card"))
  })
}

test "during the hour, a phone shows the first row of bowls without scrolling" {
  set_time_limit(3m)
  play(() => {
    studio = thrown()
    studio.challenge(studio.bo, studio.anns(1))
    have_renamed("ann", "Annabel Featherstonehaugh")
    title = "The Riverside Community Studio's Annual Spring Matching Bowls Throwdown for 2027"
    _ = studio.meg.send(Server.contests.reword(studio.id, Edit.of(spring(), Details {
      ..spring(),
      title,
    })))

    for viewer in [copy studio.meg, copy studio.ann] {
      tab = viewer.open_tab(studio.address())
      tab.resize(390, 800)

      // The bar at the foot of the screen covers whatever is behind it.
      foot = tab.bounding_box(css("nav")).y
      for slot in tab.bounding_boxes(css(".board:first-child li"))[..5] {
        expect 0.0 < slot.y and slot.y + slot.height <= foot < 800.0
      }
    }
  })
}

// Every size has three digits each way, and Ann's board has both marks.
fn crowded() -> Studio {
  studio = throwing()
  studio.throw(studio.ann_id, [(110, 140), (111, 141), (112, 140), (108, 151), (111, 141)])
  studio.throw(studio.bo_id, List.filled(10, (888, 888)))
  studio.challenge(studio.bo, studio.anns(1))
  studio.rule(studio.meg, studio.anns(2), size(111, 141))
  studio
}

// What's written under the bowls on the boards.
const labels = ".slot > :not(.spot), .slot-action"

test "on a narrow phone, each size stays under its own bowl" {
  set_time_limit(3m)
  play(() => {
    studio = crowded()
    for viewer in [copy studio.ann, copy studio.meg] {
      tab = viewer.open_tab(studio.address())
      for width in [320, 344, 360] {
        tab.resize(width, 800)
        expect tab.count(css(".size")) == 15 and not tab.overflows_horizontally(css(labels))
      }
    }
  })
}

// Whether any two that are side by side are less than 4 px apart, or any is too wide for its place.
fn are_cramped(tab: BrowserTab, selector: Str) -> Bool {
  boxes = tab.bounding_boxes(css(selector))
  tab.overflows_horizontally(css(selector)) or boxes.any(left => boxes.any(right => {
    is_beside =
      left.x + 1.0 < right.x and (left.y - right.y).abs() < min(left.height, right.height) - 1.0
    is_beside and right.x - (left.x + left.width) < 3.9
  }))
}

test "from 320 px up, what's under each bowl stands clear of its neighbors'" {
  set_time_limit(5m)
  play(() => {
    studio = crowded()
    studio.challenge(studio.bo, studio.anns(3))
    studio.challenge(studio.ann, studio.anns(4))
    for number in 6..=8 { add(studio.ann, studio.anns_slot(number)) }

    screens: [(Text, Str)] = [
      (studio.address(), labels),
      ("{studio.address()}?show=standings", ".shelf figcaption > *"),
      ("{studio.address()}/potters/{studio.bo_id}", ".shelf figcaption > *"),
    ]

    // A layout is tightest where it begins, and style.css changes it at multiples of 16 px.
    var too_narrow = List<Text>()
    for viewer in [copy studio.ann, copy studio.meg] {
      tab = viewer.open_tab("/")
      for i, (address, selector) in screens {
        tab.visit(address)
        for width in 320..=896 by 16 {
          tab.resize(width, 800)
          if are_cramped(tab, selector) or spills(tab) { too_narrow.push("screen {i} at {width}") }
        }
      }
    }

    expect too_narrow == []
  })
}

fn spills(tab: BrowserTab) -> Bool {
  tab.overflows_horizontally(css("html, .card, dialog, .findings"))
}

test "every screen has room for the longest names" {
  set_time_limit(3m)
  play(() => {
    (studio, _, (di, _), long) = (thrown(), joined("cy"), invited("di"), "W".repeat(99))
    for i, name in ["bo", "meg", "cy", "di"] { have_renamed(name, "{long}{i}") }

    details = Details { ..spring(), title: "W".repeat(80), brief: "W".repeat(500) }
    _ = studio.meg.send(Server.contests.reword(studio.id, Edit.of(spring(), details)))
    planned_id = studio.meg.send(Server.contests.plan(details))
    di.send(Server.entries.enter(studio.id))
    di.send(Server.entries.enter(planned_id))
    studio.challenge(di, studio.bos(2))
    studio.rule(studio.meg, studio.bos(2), size(83, 121))
    studio.challenge(di, studio.bos(3))
    for _ in 0..2 { studio.swap(di, studio.bos(1), studio.bos(4)) }
    addresses: [Text] = [
      "/",
      "/account",
      "/people",
      "/contests/{planned_id}",
      "{studio.address()}/potters/{studio.bo_id}",
      "{studio.address()}?show=standings",
      "{studio.address()}?show=to_check",
      studio.address(),
    ]

    // Only a potter has rows that say "You", and only a manager can close the contest.
    (potters_tab, tab) = (di.open_tab("/"), studio.meg.open_tab("/"))
    width = each(320, 360, 1280)
    var too_wide = List<Text>()
    for viewer in [potters_tab, tab] {
      viewer.resize(width, 800)
      for address in addresses {
        viewer.visit(address)
        if spills(viewer) { too_wide.push(address) }
      }
    }

    openers: [Text] = [
      "Correct bowl 1 for {long}0",
      "Rule on bowl 3 for {long}0",
      "Close the contest",
    ]
    for opener in openers {
      tab.click(opener)
      if spills(tab) { too_wide.push(opener) }
      tab.press("escape")
    }

    tab.click("Correct bowl 1 for {long}0")
    tab.click("Swap with another bowl")
    if spills(tab) or tab.overflows_horizontally(css("[role=listbox]")) { too_wide.push("Pick") }
    tab.press("enter")
    expect tab.is_visible("Swap them")
    if spills(tab) { too_wide.push("Swap") }
    tab.press("escape")

    potters_tab.click("Challenge bowl 1 for {long}0")
    if spills(potters_tab) { too_wide.push("Challenge") }

    tab.click("To check")
    tab.click("Dismiss the challenge to bowl 3 for {long}0")
    if spills(tab) { too_wide.push("Dismiss") }

    tab.visit("/people")
    tab.click("Change bo@example.com")
    tab.click("Rename")
    if spills(tab) { too_wide.push("Rename") }

    expect too_wide == []
  })
}

test "a long list of corrections leaves the closing dialog's buttons on a phone's screen" {
  set_time_limit(3m)
  play(() => {
    studio = throwing()
    for i, name in ["ann", "meg"] { have_renamed(name, "{"W".repeat(99)}{i}") }
    for potter_id in [copy studio.ann_id, copy studio.bo_id] {
      studio.throw(potter_id, List.filled(10, (70, 140)))
    }

    tab = studio.meg.open_tab(studio.address())
    (width, height) = each((360, 640), (640, 360))
    tab.resize(width, height)
    tab.click("Close the contest")
    for bowl in studio.meg.send(Server.boards.list(studio.id)).flat_map(board => board.bowls) {
      clear(studio.meg, bowl.id, size(70, 140))
    }

    // This press is stopped, so the dialog has to find room for the reason too.
    expect becomes_true(5s, () => tab.count(css("dialog li")) == 20)
    tab.click("Close it")
    expect tab.has_text(css("dialog"), "changed since")
    expect not tab.overflows_horizontally(css("dialog, .findings"))
    frame = tab.bounding_box(css("dialog"))
    for label in ["Not yet", "Close it"] {
      button = tab.bounding_box(label)
      expect 0.0 <= frame.y <= button.y
        and button.y + button.height <= frame.y + frame.height <= F64(height)
    }

    tab.click("Close it")
    expect tab.is_visible("Closed")
  })
}

test "a long list of bowls to swap with leaves Cancel on a phone's screen" {
  set_time_limit(3m)
  play(() => {
    studio = throwing()
    for potter_id in [copy studio.ann_id, copy studio.bo_id] {
      studio.throw(potter_id, List.filled(10, (70, 140)))
    }

    tab = studio.meg.open_tab(studio.address())
    tab.resize(390, 800)
    tab.click("Correct bowl 1 for ann")
    tab.click("Swap with another bowl")
    (frame, button) = (tab.bounding_box(css("dialog")), tab.bounding_box("Cancel"))
    expect button.y + button.height <= frame.y + frame.height <= 800.0
    tab.click(css("[role=option]", text: "bo, bowl 10 70 × 140"))
    expect tab.is_visible("bo, bowl 10") and tab.is_visible("Swap them")
  })
}
