import calls { Edit }
import test_tabs { BrowserTab, css }
import server/scenarios { becomes_true, wait }
import ../share/bowl { Measurement, Millimeters, Slot }
import ./account { joined, signed_in }
import ./boards
import ./bowls
import ./earlier_data { inherited }
import ./main { play }
import ./people { invited }
import ./studio {
  Studio, add, clear, correct, measure, measure_call, size, take_back, throwing, type_size,
}
import ./potters

with scenarios

fn first_size(studio: Studio) -> Measurement? {
  studio.ann.send(Server.boards.list(studio.id))[0].bowls[0].size
}

test "a member measures a bowl, and its potter sees it drawn to size" with test_tabs {
  play(() => {
    studio = throwing()
    for number in 1..=2 { add(studio.ann, studio.anns_slot(number)) }

    (ann, bo) = (studio.ann.open_tab(studio.address()), studio.bo.open_tab(studio.address()))
    bo.click("Measure bowl 2 for ann")
    type_size(bo, "72", "145")
    expect bo.attribute(css(".preview path"), "transform") == "scale(145 72)"
    bo.click("Save")
    expect bo.is_visible("Correct bowl 2 for ann") and not bo.is_visible("Save")
    expect becomes_true(5s, () => ann.texts(css(".size")) == ["72 × 145"])
    expect ann.attribute(css(".bowl:not(.unmeasured)"), "transform") == "scale(145 72)"
    expect ann.texts(css(".tally")) == ["2 thrown, 1 measured", "0 thrown, 0 measured"]
  })
}

test "a measurer works along a board, skipping a bowl that someone else has done" with test_tabs {
  play(() => {
    studio = throwing()
    for number in 1..=3 { add(studio.ann, studio.anns_slot(number)) }

    measure(studio.meg, studio.anns(2), size(80, 150))
    tab = studio.bo.open_tab(studio.address())
    tab.click("Measure bowl 1 for ann")
    type_size(tab, "70", "140")
    tab.set_network(each(:ok, :lost_reply(1)))
    tab.click("Save and next")
    expect becomes_true(30s, () => tab.is_visible("ann, bowl 3"))
    expect tab.value("Height (mm)") == "" and tab.is_focused("Height (mm)")
    type_size(tab, "71", "141")
    tab.click("Save")
    expect tab.texts(css(".size")) == ["70 × 140", "80 × 150", "71 × 141"]
  })
}

test "a measurer is told if the bowl is taken back, or the contest closed, as they type"
    with test_tabs {
  play(() => {
    studio = throwing()
    add(studio.ann, studio.anns_slot(1))
    tab = studio.bo.open_tab(studio.address())
    tab.click("Measure bowl 1 for ann")
    take_back(studio.ann, studio.anns(1))
    expect becomes_true(5s, () => tab.screen().contains("has been taken back"))

    tab.click("Add bowl 1 for ann")
    tab.click("Measure bowl 1 for ann")
    type_size(tab, "70", "140")
    studio.close()
    tab.click("Save")
    expect tab.is_visible("This contest has been closed, so its results are final.")
  })
}

test "a size typed for a bowl that's taken back isn't given to the next with that number"
    with test_tabs {
  play(() => {
    studio = throwing()
    add(studio.ann, studio.anns_slot(1))
    (ann, bo) = (studio.ann.open_tab(studio.address()), studio.bo.open_tab(studio.address()))
    bo.click("Measure bowl 1 for ann")
    type_size(bo, "70", "140")
    bo.hide()
    ann.click("Take back bowl 1 for ann")
    wait(2m)
    ann.click("Add bowl 1 for ann")
    bo.show()
    expect becomes_true(5s, () => bo.screen().contains("has been taken back"))
    expect not bo.is_visible("Save")
    wait(1s)
    bo.click("Measure bowl 1 for ann")
    expect bo.value("Height (mm)") == "" and first_size(studio) is none
  })
}

test "a size that isn't whole millimeters is explained" with test_tabs {
  play(() => {
    studio = throwing()
    add(studio.ann, studio.anns_slot(1))
    tab = studio.bo.open_tab(studio.address())
    tab.click("Measure bowl 1 for ann")
    type_size(tab, "72", each("0", "1450", "14.5"))
    tab.click("Save")
    expect tab.has_text(css("dialog"), "whole") and tab.value("Height (mm)") == "72"
    expect first_size(studio) is none
  })
}

test "a member corrects a size, and then clears it" with test_tabs {
  play(() => {
    studio = throwing()
    studio.throw(studio.ann_id, [(70, 140)])
    tab = studio.bo.open_tab(studio.address())
    tab.click("Correct bowl 1 for ann")
    tab.type("Width (mm)", "141")
    tab.click("Save")
    expect first_size(studio) == size(70, 141)
    tab.click("Correct bowl 1 for ann")
    tab.click("Clear size")
    expect first_size(studio) is none and not tab.is_visible("Save")
  })
}

test "an account adds ten lines to a bowl's log, and then has to ask another member"
    with test_tabs {
  play(() => {
    studio = throwing()
    for number in 1..=2 { add(studio.ann, studio.anns_slot(number)) }

    (measurer, id, last) = (signed_in(each("bo", "meg")), studio.anns(1), size(78, 140))
    for height in 70..=77 {
      change = Edit.of(first_size(studio), some(size(Millimeters(height), 140)))
      _ = measurer.send(Server.bowls.measure(id, change))
    }

    clear(measurer, id, size(77, 140))
    measure(measurer, id, last)
    expect measurer.send(Server.bowls.measure(id, Edit.of(some(last), some(last)))) == last

    tab = measurer.open_tab(studio.address())
    tab.click("Correct bowl 1 for ann")
    tab.type("Height (mm)", "79")
    tab.click(each("Save", "Clear size"))
    expect studio.ann.send(Server.potters.scorecard(studio.id, studio.ann_id)).log.size == 10
    expect tab.is_visible(
      "You've entered or cleared this bowl's size as often as one person may. Ask another member."
    )

    expect measurer.send(measure_call(studio.anns(2), last)) == last
    correct(invited("cy").0, id, last, size(79, 140))
    expect first_size(studio) == size(79, 140)
  })
}

test "a potter can't enter, change, clear or get rid of their own measurement" with test_tabs {
  play(() => {
    studio = throwing()
    studio.throw(studio.ann_id, [(70, 140)])
    (ann, first) = (studio.ann, studio.anns(1))
    tab = ann.open_tab(studio.address())
    expect not tab.is_visible("Correct bowl 1 for ann")
      and not tab.is_visible("Take back bowl 1 for ann")
    expect take_back(ann, first) fails e
      and e.message == "That bowl has been measured, so it has to stay."
    tab.click("Add bowl 2 for ann")
    expect not tab.is_visible("Measure bowl 2 for ann")

    refusal = "You can't measure your own bowls. Ask another member."
    (saved, better) = (size(70, 140), size(71, 141))
    expect measure(ann, studio.anns(2), better) fails e and e.message == refusal
    expect correct(ann, first, saved, better) fails e and e.message == refusal
    expect clear(ann, first, saved) fails e and e.message == refusal
  })
}

test "a manager can't measure their own bowl either, and nor can a second account" {
  play(() => {
    studio = inherited()
    megs = studio.slot(studio.meg_id, 1)
    add(studio.meg, megs)
    measuring = measure_call(studio.bowl_in(megs), size(70, 140))
    expect studio.meg.send(measuring) fails e and e.kind is :forbidden
    expect joined("meg2").send(measuring) fails e and e.kind is :forbidden
  })
}

test "of two people who measure one bowl at once, the second is shown the first's figure"
    with test_tabs {
  play(() => {
    studio = throwing()
    add(studio.ann, studio.anns_slot(1))
    (bo, meg) = (studio.bo.open_tab(studio.address()), studio.meg.open_tab(studio.address()))
    bo.click("Measure bowl 1 for ann")
    meg.click("Measure bowl 1 for ann")
    type_size(bo, "70", "140")
    type_size(meg, "70", "143")
    bo.click("Save")
    meg.click("Save")
    expect meg.has_text(css("dialog"), "140") and first_size(studio) == size(70, 140)
    meg.click("Keep mine")
    meg.click("Save")
    expect first_size(studio) == size(70, 143)
  })
}

test "a size that has changed can't be replaced or cleared from a screen that's behind" {
  play(() => {
    studio = throwing()
    studio.throw(studio.ann_id, [(70, 140)])
    (bo, id) = (studio.bo, studio.anns(1))
    expect measure(bo, id, size(7, 14)) fails e and e.code == "changed_elsewhere"
    expect clear(bo, id, size(7, 14)) fails e and e.code == "changed_elsewhere"
    expect first_size(studio) == size(70, 140)
  })
}

test "a measurement is saved once, even if the server crashes or its disk fails" {
  play(() => {
    studio = throwing()
    add(studio.ann, studio.anns_slot(1))
    same_call = studio.bo.with_header("idempotency-key", "first-bowl")
    measuring = measure_call(studio.anns(1), size(70, 140))
    _ = simulate(() => same_call.post_call(measuring))
    expect same_call.send(measuring) == size(70, 140)
    expect studio.ann.send(Server.potters.scorecard(studio.id, studio.ann_id)).log.size == 1
  })
}
