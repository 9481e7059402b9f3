// Who may take a bowl back, and which bowl goes.
import calls { Seen }
import tasks
import test_tabs { BrowserTab, css }
import server/scenarios { TestClient, becomes_true, kill, start, wait }
import ./account { signed_in }
import ./bowls
import ./earlier_data { inherited }
import ./main { play }
import ./studio { Studio, add, clear, measure, measured_by_cy, size, take_back, throwing }

with scenarios, test_tabs

const not_theirs = "Only its potter or a referee can take a bowl back."

fn is_offered(studio: Studio, member: TestClient) -> Bool {
  tab = member.open_tab(studio.address())
  screen = tab.screen()
  tab.close()
  screen.contains("Take back")
}

test "only the last bowl is taken back, by its potter or a referee" {
  play(() => {
    studio = throwing()
    for number in 1..=3 { add(studio.bo, studio.anns_slot(number)) }
    expect take_back(studio.ann, studio.anns(2)) fails e
      and e.message == "Only a potter's last bowl can be taken back."
    expect not studio.bo.open_tab(studio.address()).is_visible("Take back bowl 3 for ann")
    expect take_back(studio.bo, studio.anns(3)) fails e and e.kind is :forbidden

    studio.meg.open_tab(studio.address()).click("Take back bowl 3 for ann")
    studio.ann.open_tab(studio.address()).click("Take back bowl 2 for ann")
    expect studio.anns_count() == 1
  })
}

test "whoever added a bowl, only its potter or a referee takes it back" {
  play(() => {
    (studio, cy) = measured_by_cy()
    for (adder, number) in [(copy studio.bo, 5), (cy, 6)] {
      add(adder, studio.anns_slot(number))
      expect not is_offered(studio, adder)
      expect take_back(adder, studio.anns(number)) fails e and e.message == not_theirs
    }

    studio.meg.open_tab(studio.address()).click("Take back bowl 6 for ann")
    studio.ann.open_tab(studio.address()).click("Take back bowl 5 for ann")
    expect studio.anns_count() == 4
  })
}

test "not even its potter or a referee takes back a bowl that was measured, or after the hour" {
  play(() => {
    (studio, cy) = measured_by_cy()
    add(cy, studio.anns_slot(5))
    measure(cy, studio.anns(5), size(71, 141))
    clear(cy, studio.anns(5), size(71, 141))
    for member in [copy studio.ann, copy studio.meg] {
      expect not is_offered(studio, member)
      expect take_back(member, studio.anns(5)) fails e
        and e.message == "That bowl has been measured, so it has to stay."
    }

    add(studio.bo, studio.bos_slot(5))
    wait(1h)
    for member in [copy studio.bo, copy studio.meg] {
      expect not is_offered(studio, member)
      expect take_back(member, studio.bos(5)) fails e
        and e.message == "The hour is over, so bowls can't be added or taken back."
    }
  })
}

test "a manager who is entered takes back only her own bowls" {
  play(() => {
    studio = inherited()
    add(studio.meg, studio.anns_slot(2))
    expect not is_offered(studio, studio.meg)
    expect take_back(studio.meg, studio.anns(2)) fails e and e.message == not_theirs
    take_back(signed_in("admin"), studio.anns(2))

    own = studio.slot(studio.meg_id, 1)
    add(studio.bo, own)
    take_back(studio.meg, studio.bowl_in(own))
  })
}

test "a take-back is refused if its referee is demoted while it's on its way" {
  play(() => {
    studio = throwing()
    add(studio.meg, studio.anns_slot(1))
    taking_back = Server.bowls.take_back(Seen.of(studio.anns(1)))
    reply = studio.send_as_meg_is_demoted(taking_back)
    expect reply.status() == 403 and studio.anns_count() == 1
  })
}

test "a referee who is demoted meanwhile is told just that, even of a bowl that has to stay" {
  play(() => {
    (studio, _) = measured_by_cy()
    add(studio.meg, studio.anns_slot(5))
    taking_back = Server.bowls.take_back(Seen.of(studio.anns(each(4, 5))))
    reply = studio.send_as_meg_is_demoted(taking_back)
    expect reply.status() == 403 and reply.contains("right_ended")
  })
}

test "of taking a bowl back and counting the next at once, just one gets through" {
  play(() => {
    studio = throwing()
    add(studio.ann, studio.anns_slot(1))
    (taking_back, counting) =
      (Server.bowls.take_back(Seen.of(studio.anns(1))), Server.bowls.count(studio.anns_slot(2)))
    replies = simulate(only: [], () => tasks.map_index(2, i => {
      if i == 0 { studio.ann.post_call(taking_back) } else { studio.bo.post_call(counting) }
    }))

    if studio.anns_count() == 0 {
      expect replies[1].contains("The next bowl is number 1.")
    } else {
      expect studio.anns_count() == 2 and replies[0].contains("last bowl can be taken back.")
    }
  })
}

// ## Which bowl goes

const button = ".board button.end"

// The page drops a click on a button that has only just moved, so this waits first.
fn press(tab: BrowserTab) {
  wait(1s)
  tab.click(css(button))
}

fn is_told(tab: BrowserTab) -> Bool { tab.screen().contains("changed since") }

test "a take-back that's held up doesn't remove the next bowl to get that number" {
  play(() => {
    studio = throwing()
    (ann, meg) = (studio.ann.open_tab(studio.address()), studio.meg.open_tab(studio.address()))
    meg.click("Add bowl 1 for ann")
    ann.reload()
    ann.set_network(:offline)
    ann.click("Take back bowl 1 for ann")
    wait(1s)
    meg.click("Take back bowl 1 for ann")
    wait(10s)
    meg.click("Add bowl 1 for ann")
    ann.set_network(:ok)
    wait(30s)
    expect studio.anns_count() == 1
    expect ann.is_visible("There's no such bowl. It may have been taken back.")
  })
}

test "the id of a bowl that was taken back never comes to mean another" {
  play(() => {
    studio = throwing()
    add(studio.bo, studio.anns_slot(1))
    (bo, gone, saved) = (studio.bo, studio.anns(1), size(70, 140))
    take_back(studio.ann, gone)
    kill()
    start([])
    add(bo, studio.anns_slot(1))
    expect take_back(studio.ann, gone) fails e and e.kind is :not_found
    expect measure(bo, gone, saved) fails e and e.kind is :not_found
    measure(bo, studio.anns(1), saved)
    expect clear(bo, gone, saved) fails e and e.kind is :not_found
  })
}

test "two people who undo the same slip take back one bowl between them" {
  play(() => {
    studio = throwing()
    for number in 1..=3 { add(studio.bo, studio.anns_slot(number)) }
    (ann, meg) = (studio.ann.open_tab(studio.address()), studio.meg.open_tab(studio.address()))
    meg.click(css(button))
    wait(1s)
    ann.click(css(button))
    expect studio.anns_count() == 2 and is_told(ann)

    // Once she has been told, she can go on.
    for left in [1, 0] {
      wait(1s)
      ann.click(css(button))
      expect studio.anns_count() == left
    }
  })
}

test "a press that's meant for a slip doesn't remove the real bowl that got its number" {
  play(() => {
    (studio, _) = measured_by_cy()
    add(studio.meg, studio.anns_slot(5))
    ann = studio.ann.open_tab(studio.address())
    take_back(studio.meg, studio.anns(5))
    wait(each(0s, 2s, 1m))
    add(studio.meg, studio.anns_slot(5))
    press(ann)
    expect studio.anns_count() == 5 and is_told(ann)
    press(ann)
    expect studio.anns_count() == 4
  })
}

test "a press that's meant for a bowl that has just been measured doesn't remove the next" {
  play(() => {
    (studio, cy) = measured_by_cy()
    add(cy, studio.anns_slot(5))
    ann = studio.ann.open_tab(studio.address())
    measure(cy, studio.anns(5), size(71, 141))
    wait(2s)
    add(cy, studio.anns_slot(6))
    press(ann)
    expect studio.anns_count() == 6 and is_told(ann)
    press(ann)
    expect studio.anns_count() == 5 and studio.anns_score() == 3
  })
}

test "a potter takes back the bowls that she has just added, with one press each" {
  play(() => {
    (studio, _) = measured_by_cy()
    ann = studio.ann.open_tab(studio.address())
    for number in [5, 6] { ann.click("Add bowl {number} for ann") }
    for number in [6, 5] {
      ann.click("Take back bowl {number} for ann")
      expect studio.anns_count() == number - 1 and not is_told(ann)
    }
  })
}

test "a change to one board stops a press on that board alone" {
  play(() => {
    (studio, cy) = measured_by_cy()
    add(cy, studio.anns_slot(5))
    office = studio.meg.open_tab(studio.address())
    add(cy, studio.bos_slot(5))
    wait(5s)
    office.click("Take back bowl 5 for ann")
    expect studio.anns_count() == 4 and not is_told(office)

    office.click("Take back bowl 5 for bo")
    expect office.screen().contains("bo's board has changed")
    expect office.texts(css(".tally")) == ["4 thrown, 4 measured", "5 thrown, 4 measured"]
    wait(2s)
    office.click("Take back bowl 5 for bo")
    expect office.texts(css(".tally")) == ["4 thrown, 4 measured", "4 thrown, 4 measured"]
  })
}

test "the second half of a double click isn't taken for the next press" {
  play(() => {
    (studio, cy) = measured_by_cy()
    ann = studio.ann.open_tab(studio.address())
    add(cy, studio.anns_slot(5))
    wait(3s)
    ann.double_click(css(button))
    wait(1s)
    expect studio.anns_count() == 5 and is_told(ann)
  })
}

test "leaving just after a press is stopped doesn't warn of an unsaved change" {
  play(() => {
    (studio, cy) = measured_by_cy()
    ann = studio.ann.open_tab(studio.address())
    add(cy, studio.anns_slot(5))
    wait(3s)
    press(ann)
    expect is_told(ann)
    ann.reload()
    expect ann.browser_messages() == [] and not ann.screen().contains("may not have been saved")
  })
}

// What Meg does to Ann's board.
type Deed = add | take_back | replace | measure | measure_and_add

// Where Ann is meanwhile.
type Place = watching | at_the_standings | at_her_scorecard | in_another_app

type Step = meg(Deed, Place) | ann_adds | ann_adds_for_bo | ann_presses

// Does as much of it as the rules allow, and returns whether that changed which bowl is last.
fn meddle(studio: Studio, deed: Deed) -> Bool {
  count = studio.anns_count()
  is_fresh = studio.shown(studio.anns(count)).size is none
  is_removed = is_fresh and deed is :take_back | :replace
  if is_removed { take_back(studio.meg, studio.anns(count)) }
  if is_fresh and deed is :measure | :measure_and_add {
    measure(studio.meg, studio.anns(count), size(71, 141))
  }

  if deed is :take_back | :measure or studio.anns_count() == 10 { return is_removed }
  wait(2s)
  add(studio.meg, studio.anns_slot(studio.anns_count() + 1))
  true
}

test "a press from a page that's behind says that the board has changed, and the next one works" {
  play(() => {
    (studio, _) = measured_by_cy()
    for number in 5..=6 { add(studio.meg, studio.anns_slot(number)) }
    ann = studio.ann.open_tab(studio.address())
    ann.set_network(:offline)
    expect meddle(studio, each(:add, :take_back, :replace, :measure_and_add))
    count = studio.anns_count()
    ann.click("Take back bowl 6 for ann")
    ann.set_network(:ok)
    expect becomes_true(10s, () => is_told(ann)) and studio.anns_count() == count
    press(ann)
    expect studio.anns_count() == count - 1
  })
}

test "a change that comes while her own bowl is being added isn't taken for hers" {
  play(() => {
    (studio, _) = measured_by_cy()
    ann = studio.ann.open_tab(studio.address())
    ann.set_network(:lost_reply(1))
    ann.click("Add bowl 5 for ann")
    take_back(studio.meg, studio.anns(5))
    add(studio.meg, studio.anns_slot(5))
    wait(10s)
    press(ann)
    expect studio.anns_count() == 5 and is_told(ann)
  })
}

test "her own take-back doesn't stop the next, whatever the network does" {
  play(() => {
    (studio, cy) = measured_by_cy()
    for number in 5..=7 { add(cy, studio.anns_slot(number)) }
    ann = studio.ann.open_tab(studio.address())
    ann.set_network(each(:lost_request(1), :lost_reply(1), :late_reply(5s), :repeat(5s)))
    for left in [6, 5] {
      press(ann)
      wait(4s)
      expect studio.anns_count() == left and not is_told(ann)
    }
  })
}

fn go_and_come_back(tab: BrowserTab, place: Place, meanwhile: fn()) {
  match place {
    :watching => {}
    :at_the_standings => tab.click("Standings")
    :at_her_scorecard => tab.click(css(".board h3 a", text: "ann"))
    :in_another_app => tab.hide()
  }

  meanwhile()
  match place {
    :watching => {}
    :at_the_standings => tab.click("Bowls")
    :at_her_scorecard => tab.back()
    :in_another_app => tab.show()
  }
}

test "a press is stopped just when someone else has changed which bowl is last" (
  steps: [Step; 16],
) {
  set_time_limit(5m)
  play(() => {
    studio = throwing()
    studio.throw(studio.ann_id, [(70, 140)])
    for number in 2..=3 { add(studio.meg, studio.anns_slot(number)) }
    ann = studio.ann.open_tab(studio.address())
    var has_news = false
    for step in steps {
      wait(6s)  // so that the last message has gone
      count = studio.anns_count()
      match step {
        :meg(deed, place) => go_and_come_back(ann, place, () => {
          if meddle(studio, deed) { has_news = true }
        })
        :ann_adds => if count < 10 { ann.click("Add bowl {count + 1} for ann") }
        :ann_adds_for_bo => {
          adding = css("[aria-label^=Add][aria-label$=bo]")
          if ann.is_visible(adding) { ann.click(adding) }
        }
        :ann_presses => if ann.is_visible(css(button)) {
          press(ann)
          expect is_told(ann) == has_news
          expect studio.anns_count() == if has_news { count } else { count - 1 }
          has_news = false
        }
      }
    }
  })
}
