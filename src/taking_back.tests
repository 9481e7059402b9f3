// Who may take a bowl back, and which bowl goes.
import calls { Edit, Seen }
import tasks
import test_tabs { BrowserTab, css }
import server/scenarios { TestClient, becomes_true, wait }
import ../share/bowl { Slot }
import ./account { signed_in }
import ./bowls
import ./earlier_data { inherited }
import ./main { play }
import ./people
import ./studio { Studio, measured_by_cy, size, throwing }

with scenarios, test_tabs

const not_theirs = "Only its potter or a referee can take a bowl back."

fn add(studio: Studio, member: TestClient, number: Int) {
  member.send(Server.bowls.count(studio.anns_slot(number)))
}

fn take_back(studio: Studio, member: TestClient, number: Int) {
  member.send(Server.bowls.take_back(Seen.of(studio.anns(number))))
}

fn is_offered(studio: Studio, member: TestClient) -> Bool {
  tab = member.open_tab(studio.address())
  screen = tab.screen()
  tab.close()
  screen.contains("Take back")
}

test "whoever added a bowl, only its potter or a referee takes it back" {
  play(() => {
    (studio, cy) = measured_by_cy()
    for (adder, number) in [(copy studio.bo, 5), (cy, 6)] {
      add(studio, adder, number)
      expect not is_offered(studio, adder)
      expect take_back(studio, adder, number) fails e and e.message == not_theirs
    }

    studio.meg.open_tab(studio.address()).click("Take back bowl 6 for ann")
    studio.ann.open_tab(studio.address()).click("Take back bowl 5 for ann")
    expect studio.anns_count() == 4
  })
}

test "not even its potter or a referee takes back a bowl that was measured, or after the hour" {
  play(() => {
    (studio, cy) = measured_by_cy()
    add(studio, cy, 5)
    _ = cy.send(Server.bowls.measure(studio.anns(5), Edit.of(none, some(size(71, 141)))))
    cy.send(Server.bowls.clear(studio.anns(5), Seen.of(size(71, 141))))
    for member in [copy studio.ann, copy studio.meg] {
      expect not is_offered(studio, member)
      expect take_back(studio, member, 5) fails e
        and e.message == "That bowl has been measured, so it has to stay."
    }

    studio.bo.send(Server.bowls.count(Slot { ..studio.anns_slot(5), potter_id: studio.bo_id }))
    wait(1h)
    for member in [copy studio.bo, copy studio.meg] {
      expect not is_offered(studio, member)
      expect member.send(Server.bowls.take_back(Seen.of(studio.bos(5)))) fails e
        and e.message == "The hour is over, so bowls can't be added or taken back."
    }
  })
}

test "a manager who is entered takes back only her own bowls" {
  play(() => {
    studio = inherited()
    add(studio, studio.meg, 2)
    expect not is_offered(studio, studio.meg)
    expect take_back(studio, studio.meg, 2) fails e and e.message == not_theirs
    take_back(studio, signed_in("admin"), 2)

    own = Slot { ..studio.anns_slot(1), potter_id: studio.meg_id }
    studio.bo.send(Server.bowls.count(own))
    studio.meg.send(Server.bowls.take_back(Seen.of(studio.bowl_in(own))))
  })
}

test "a take-back is refused if its referee is demoted while it's on its way" {
  play(() => {
    (studio, admin) = (throwing(), signed_in("admin"))
    add(studio, studio.meg, 1)
    taking_back = Server.bowls.take_back(Seen.of(studio.anns(1)))
    replies = tasks.map_index(2, i => {
      if i == 0 {
        studio.meg.with_slow_body(2s).post_call(taking_back)
      } else {
        admin.with_slow_body(1s).post_call(Server.people.set_role(studio.meg_id, :member))
      }
    })

    expect replies.map(it => it.status()) == [403, 200] and studio.anns_count() == 1
  })
}

test "a referee who is demoted meanwhile is told just that, even of a bowl that has to stay" {
  play(() => {
    ((studio, _), admin) = (measured_by_cy(), signed_in("admin"))
    add(studio, studio.meg, 5)
    taking_back = Server.bowls.take_back(Seen.of(studio.anns(each(4, 5))))
    replies = tasks.map_index(2, i => {
      if i == 0 {
        studio.meg.with_slow_body(2s).post_call(taking_back)
      } else {
        admin.with_slow_body(1s).post_call(Server.people.set_role(studio.meg_id, :member))
      }
    })

    expect replies.map(it => it.status()) == [403, 200] and replies[0].contains("right_ended")
  })
}

// ## Which bowl goes

fn measure(studio: Studio, member: TestClient, number: Int) {
  _ = member.send(Server.bowls.measure(studio.anns(number), Edit.of(none, some(size(71, 141)))))
}

const button = ".board button.end"

// The page drops a click on a button that has only just moved, so this waits first.
fn press(tab: BrowserTab) {
  wait(1s)
  tab.click(css(button))
}

fn is_told(tab: BrowserTab) -> Bool { tab.screen().contains("changed since") }

test "a press that's meant for a slip doesn't remove the real bowl that got its number" {
  play(() => {
    (studio, _) = measured_by_cy()
    add(studio, studio.meg, 5)
    ann = studio.ann.open_tab(studio.address())
    take_back(studio, studio.meg, 5)
    wait(each(0s, 2s, 1m))
    add(studio, studio.meg, 5)
    press(ann)
    expect studio.anns_count() == 5 and is_told(ann)
    press(ann)
    expect studio.anns_count() == 4
  })
}

test "a press that's meant for a bowl that has just been measured doesn't remove the next" {
  play(() => {
    (studio, cy) = measured_by_cy()
    add(studio, cy, 5)
    ann = studio.ann.open_tab(studio.address())
    measure(studio, cy, 5)
    wait(2s)
    add(studio, cy, 6)
    press(ann)
    expect studio.anns_count() == 6 and is_told(ann)
    press(ann)
    expect studio.anns_count() == 5 and studio.anns_score() == 3
  })
}

test "a potter takes back the bowls that she has just added, with one press each" {
  play(() => {
    (studio, _) = measured_by_cy()
    ann = studio.ann.open_tab(studio.address())
    for number in [5, 6] { ann.click("Add bowl {number} for ann") }
    for number in [6, 5] {
      ann.click("Take back bowl {number} for ann")
      expect studio.anns_count() == number - 1 and not is_told(ann)
    }
  })
}

test "a change to one board stops a press on that board alone" {
  play(() => {
    (studio, cy) = measured_by_cy()
    add(studio, cy, 5)
    office = studio.meg.open_tab(studio.address())
    cy.send(Server.bowls.count(Slot { ..studio.anns_slot(5), potter_id: studio.bo_id }))
    wait(5s)
    office.click("Take back bowl 5 for ann")
    expect studio.anns_count() == 4 and not is_told(office)

    office.click("Take back bowl 5 for bo")
    expect office.screen().contains("bo's board has changed")
    expect office.texts(css(".tally")) == ["4 thrown, 4 measured", "5 thrown, 4 measured"]
    wait(2s)
    office.click("Take back bowl 5 for bo")
    expect office.texts(css(".tally")) == ["4 thrown, 4 measured", "4 thrown, 4 measured"]
  })
}

test "the second half of a double click isn't taken for the next press" {
  play(() => {
    (studio, cy) = measured_by_cy()
    ann = studio.ann.open_tab(studio.address())
    add(studio, cy, 5)
    wait(3s)
    ann.double_click(css(button))
    wait(1s)
    expect studio.anns_count() == 5 and is_told(ann)
  })
}

test "leaving just after a press is stopped doesn't warn of an unsaved change" {
  play(() => {
    (studio, cy) = measured_by_cy()
    ann = studio.ann.open_tab(studio.address())
    add(studio, cy, 5)
    wait(3s)
    press(ann)
    expect is_told(ann)
    ann.reload()
    expect ann.browser_messages() == [] and not ann.screen().contains("may not have been saved")
  })
}

// What Meg does to Ann's board.
type Deed = add | take_back | replace | measure | measure_and_add

// Where Ann is meanwhile.
type Place = watching | at_the_standings | at_her_scorecard | in_another_app

type Step = meg(Deed, Place) | ann_adds | ann_adds_for_bo | ann_presses

// Does as much of it as the rules allow, and returns whether that changed which bowl is last.
fn meddle(studio: Studio, deed: Deed) -> Bool {
  count = studio.anns_count()
  is_fresh = studio.shown(studio.anns(count)).size is none
  is_removed = is_fresh and deed is :take_back | :replace
  if is_removed { take_back(studio, studio.meg, count) }
  if is_fresh and deed is :measure | :measure_and_add { measure(studio, studio.meg, count) }
  if deed is :take_back | :measure or studio.anns_count() == 10 { return is_removed }
  wait(2s)
  add(studio, studio.meg, studio.anns_count() + 1)
  true
}

test "a press from a page that's behind says that the board has changed, and the next one works" {
  play(() => {
    (studio, _) = measured_by_cy()
    for number in 5..=6 { add(studio, studio.meg, number) }
    ann = studio.ann.open_tab(studio.address())
    ann.set_network(:offline)
    expect meddle(studio, each(:add, :take_back, :replace, :measure_and_add))
    count = studio.anns_count()
    ann.click("Take back bowl 6 for ann")
    ann.set_network(:ok)
    expect becomes_true(10s, () => is_told(ann)) and studio.anns_count() == count
    press(ann)
    expect studio.anns_count() == count - 1
  })
}

test "a change that comes while her own bowl is being added isn't taken for hers" {
  play(() => {
    (studio, _) = measured_by_cy()
    ann = studio.ann.open_tab(studio.address())
    ann.set_network(:lost_reply(1))
    ann.click("Add bowl 5 for ann")
    take_back(studio, studio.meg, 5)
    add(studio, studio.meg, 5)
    wait(10s)
    press(ann)
    expect studio.anns_count() == 5 and is_told(ann)
  })
}

test "her own take-back doesn't stop the next, whatever the network does" {
  play(() => {
    (studio, cy) = measured_by_cy()
    for number in 5..=7 { add(studio, cy, number) }
    ann = studio.ann.open_tab(studio.address())
    ann.set_network(each(:lost_request(1), :lost_reply(1), :late_reply(5s), :repeat(5s)))
    for left in [6, 5] {
      press(ann)
      wait(4s)
      expect studio.anns_count() == left and not is_told(ann)
    }
  })
}

fn go_and_come_back(tab: BrowserTab, place: Place, meanwhile: fn()) {
  match place {
    :watching => {}
    :at_the_standings => tab.click("Standings")
    :at_her_scorecard => tab.click(css(".board h3 a", text: "ann"))
    :in_another_app => tab.hide()
  }

  meanwhile()
  match place {
    :watching => {}
    :at_the_standings => tab.click("Bowls")
    :at_her_scorecard => tab.back()
    :in_another_app => tab.show()
  }
}

test "a press is stopped just when someone else has changed which bowl is last" (
  steps: [Step; 16],
) {
  set_time_limit(5m)
  play(() => {
    studio = throwing()
    studio.throw(studio.ann_id, [(70, 140)])
    for number in 2..=3 { add(studio, studio.meg, number) }
    ann = studio.ann.open_tab(studio.address())
    var has_news = false
    for step in steps {
      wait(6s)  // so that the last message has gone
      count = studio.anns_count()
      match step {
        :meg(deed, place) => go_and_come_back(ann, place, () => {
          if meddle(studio, deed) { has_news = true }
        })
        :ann_adds => if count < 10 { ann.click("Add bowl {count + 1} for ann") }
        :ann_adds_for_bo => {
          adding = css("[aria-label^=Add][aria-label$=bo]")
          if ann.is_visible(adding) { ann.click(adding) }
        }
        :ann_presses => if ann.is_visible(css(button)) {
          press(ann)
          expect is_told(ann) == has_news
          expect studio.anns_count() == if has_news { count } else { count - 1 }
          has_news = false
        }
      }
    }
  })
}
