import test_server
import test_tabs { BrowserTab, css }
import server/scenarios { becomes_true, move_clock, wait }
import ./account { signed_in }
import ./boards
import ./checklist
import ./entries
import ./main { play }
import ./people { have_renamed, invited }
import ./rulings
import ./studio { Studio, add, correct, measure, measured_by_cy, size, take_back, type_size }

with scenarios, test_tabs

fn open_list(studio: Studio) -> BrowserTab {
  office = studio.meg.open_tab(studio.address())
  office.click("To check")
  office
}

fn rows(office: BrowserTab) -> List<Text> {
  office.texts(css(".checks b")).map(it => it.replace(", bowl", ""))
}

test "a referee rules on each leading bowl, and the list follows the set" {
  play(() => {
    (studio, cy) = measured_by_cy()
    office = open_list(studio)
    expect rows(office) == ["ann 1", "ann 2", "ann 3", "ann 4"]
    for i, (height, width) in [("70", "140"), ("71", "141"), ("72", "140"), ("70", "142")] {
      office.click("Rule on bowl {i + 1} for ann")
      type_size(office, height, width)
      office.click("Save ruling")
    }

    studio.rule(studio.meg, studio.anns(1), size(70, 140))
    for number in 1..=4 { expect studio.anns_lines(number) == [false, true] }
    expect office.is_visible("There's nothing to check.") and office.count(css("dialog")) == 0

    add(studio.ann, studio.anns_slot(5))
    measure(cy, studio.anns(5), size(70, 141))
    expect becomes_true(5s, () => rows(office) == ["ann 5"])
  })
}

test "open challenges come first, and then the other bowls of all who share first place" {
  play(() => {
    (studio, cy) = measured_by_cy()
    office = open_list(studio)
    correct(cy, studio.bos(2), size(83, 150), size(81, 150))
    studio.challenge(studio.ann, studio.bos(4))
    studio.challenge(studio.bo, studio.anns(2))
    wait(5s)
    expect rows(office) == ["bo 4", "ann 2", "ann 1", "ann 3", "ann 4", "bo 1", "bo 2", "bo 3"]
    expect office.texts(css(".checks small"))[0].starts_with("Challenged by ann, ")
    expect office.count(css(".checks button", text: "Dismiss")) == 2

    for bowl in ["4 for bo", "2 for ann"] {
      office.click("Dismiss the challenge to bowl {bowl}")
      office.click("Dismiss it")
    }

    expect studio.left(studio.ann) == 1 and studio.left(studio.bo) == 1
    have_renamed("ann", "Zoe")
    wait(5s)
    expect rows(office) == ["bo 1", "bo 2", "bo 3", "bo 4", "Zoe 1", "Zoe 2", "Zoe 3", "Zoe 4"]
  })
}

test "the oldest challenge is first, even if the machine's clock has been set back" {
  play(() => {
    (studio, _) = measured_by_cy()
    wait(10m)
    studio.challenge(studio.ann, studio.bos(4))
    move_clock(-5m)
    studio.challenge(studio.ann, studio.bos(1))
    expect rows(open_list(studio))[..2] == ["bo 4", "bo 1"]
  })
}

test "a referee who has no lines left is told so, and can still dismiss" {
  play(() => {
    (studio, _) = measured_by_cy()
    studio.use_up_megs_lines()
    office = open_list(studio)
    expect office.screen().contains("Ask another referee.")
    expect not office.is_visible("Rule on bowl 1 for ann")
    office.click("Dismiss the challenge to bowl 1 for ann")
    office.click("Dismiss it")
    expect rows(office) == ["bo 1", "bo 2", "bo 3", "bo 4"]
  })
}

test "a ruling that's being typed outlasts its row" {
  play(() => {
    (studio, _) = measured_by_cy()
    office = open_list(studio)
    office.click("Rule on bowl 1 for ann")
    type_size(office, "71", "140")
    correct(studio.bo, studio.anns(3), size(72, 140), size(79, 140))
    expect becomes_true(5s, () => rows(office) == ["bo 1", "bo 2", "bo 3", "bo 4"])
    office.click("Save ruling")
    expect studio.shown(studio.anns(1)).size == size(71, 140)
  })
}

// Meg has the Bowls tab open, and opens To check the moment that her connection is back. So the
// list is newer than her boards.
fn open_list_after_a_break(studio: Studio, meanwhile: fn()) -> BrowserTab {
  office = studio.meg.open_tab(studio.address())
  office.set_network(:lost_request(test_server.every_time), only: "/_calls/")
  wait(3s)
  meanwhile()
  wait(20s)
  office.set_network(:ok)
  office.click("To check")
  office
}

test "a bowl that was added during a break in the connection can be ruled on at once" {
  play(() => {
    (studio, cy) = measured_by_cy()
    office = open_list_after_a_break(studio, () => {
      add(cy, studio.anns_slot(5))
      measure(cy, studio.anns(5), size(71, 141))
    })

    expect rows(office) == ["ann 1", "ann 2", "ann 3", "ann 5"]
    office.click("Rule on bowl 5 for ann")
    expect office.is_visible("Ruling on ann, bowl 5")
    type_size(office, "71", "141")
    office.click("Save ruling")
    expect studio.anns_score() == 3 and studio.anns_lines(5) == [false, true]
  })
}

test "after a break, Rule opens the form for the bowl that was chosen, whatever has changed" {
  play(() => {
    (studio, cy) = measured_by_cy()
    add(cy, studio.anns_slot(5))
    (di, di_id) = invited("di")
    (potter, number) = each(("ann", 1), ("ann", 5), ("ann", 6), ("di", 4))
    office = open_list_after_a_break(studio, () => {
      // One bowl is challenged, one replaced and one added, and a new potter ties for the lead.
      studio.challenge(studio.bo, studio.anns(1))
      take_back(studio.ann, studio.anns(5))
      for added in 5..=6 {
        add(cy, studio.anns_slot(added))
        measure(cy, studio.anns(added), size(71, 141))
      }

      di.send(Server.entries.enter(studio.id))
      studio.throw(di_id, [(70, 140), (70, 140), (70, 140), (71, 141)], measurer: cy)
    })

    office.click("Rule on bowl {number} for {potter}")
    expect office.is_visible("Ruling on {potter}, bowl {number}")
    type_size(office, "75", "145")
    wait(each(0s, 30s))  // The boards may catch up as she types.
    office.click("Save ruling")
    ruled = studio.meg.send(Server.boards.list(studio.id)).flat_map(board => {
      board.bowls.filter(it => it.version.mark is :ruled).map(it => "{board.name} {it.id.number}")
    })

    expect ruled == ["{potter} {number}"] and office.count(css("dialog")) == 0
  })
}

test "a dismissal that's being confirmed doesn't end a later challenge" {
  play(() => {
    (studio, _) = measured_by_cy()
    bowl = each(studio.anns(1), studio.bos(1))
    potter = if bowl.potter_id == studio.ann_id { "ann" } else { "bo" }
    studio.challenge(studio.bo, bowl)
    office = open_list(studio)
    office.click("Dismiss the challenge to bowl 1 for {potter}")
    studio.dismiss(signed_in("admin"), bowl)
    has_heard = each(false, true)
    if has_heard { wait(5s) }
    studio.challenge(studio.ann, bowl)
    wait(each(0s, 5s))

    // The question goes with its challenge, if the page ever sees the bowl without one.
    expect office.is_visible("Dismiss it") == not has_heard
    if not has_heard {
      office.click("Dismiss it")
      expect office.screen().contains("changed since")
    }

    expect studio.shown(bowl).version.mark is :challenged
  })
}

test "a challenge stays open if its dismissal is canceled, or its referee is demoted meanwhile" {
  play(() => {
    (studio, _) = measured_by_cy()
    first = studio.anns(1)
    studio.challenge(studio.bo, first)
    office = open_list(studio)
    office.click("Dismiss the challenge to bowl 1 for ann")
    office.click("Cancel")
    expect studio.shown(first).version.mark is :challenged

    dismissing = Server.rulings.dismiss(first, studio.seen(first))
    reply = studio.send_as_meg_is_demoted(dismissing)
    expect reply.status() == 403 and reply.contains("right_ended")
    expect studio.shown(first).version.mark is :challenged and studio.left(studio.bo) == 1
  })
}

test "only a referee has the list, and only until the contest is closed" {
  play(() => {
    (studio, cy) = measured_by_cy()
    for member in [cy, copy studio.ann] {
      tab = member.open_tab("{studio.address()}?show=to_check")
      expect not tab.is_visible("To check") and tab.count(css(".board")) == 2
      expect member.send(Server.checklist.list(studio.id)) fails e and e.kind is :forbidden
    }

    office = open_list(studio)
    studio.close()
    expect becomes_true(5s, () => office.texts(css(".standing h3")) == ["ann", "bo"])
    expect not office.is_visible("To check") and not office.screen().contains("has been closed")
  })
}
