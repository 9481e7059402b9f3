import test_tabs { BrowserTab, css }
import server/scenarios { becomes_true, wait }
import ./account { signed_in }
import ./main { play }
import ./people { have_renamed }
import ./studio { Studio, clear, correct, listed_corrections, measured_by_cy, size, throwing }

with scenarios, test_tabs

const anns_third = "ann, bowl 3: first 72 × 140 by cy, now 79 × 140 by bo"

test "the closing dialog shows a rival's correction" {
  play(() => {
    (studio, _) = measured_by_cy()
    office = studio.open_closing()
    expect office.has_text(css("dialog"), "ann wins, with a score of 4 mm")
    expect office.count(css("dialog ul")) == 0 and not office.has_text(css("dialog"), "corrected")

    correct(studio.bo, studio.anns(3), size(72, 140), size(79, 140))
    expect becomes_true(5s, () => office.has_text(css("dialog"), "bo wins, with a score of 6 mm"))
    expect listed_corrections(office) == [anns_third]
  })
}

test "closing is stopped if the list changes, even though the standings are as they were" {
  play(() => {
    (studio, cy) = measured_by_cy()
    correct(studio.bo, studio.anns(3), size(72, 140), size(79, 140))
    office = studio.open_closing()
    fourth = studio.bos(4)
    correct(cy, fourth, size(81, 151), size(82, 151))
    correct(cy, fourth, size(82, 151), size(81, 151))

    // The press comes either before the page has heard of that, or after.
    wait(each(0s, 5s))
    office.click("Close it")
    bos_fourth = "bo, bowl 4: first 81 × 151 by cy, now 81 × 151 by cy"
    expect office.has_text(css("dialog"), "changed since")
    expect listed_corrections(office) == [anns_third, bos_fourth]

    clear(cy, studio.anns(1), size(70, 140))
    wait(5s)
    expect listed_corrections(office)
      == ["ann, bowl 1: first 70 × 140 by cy, now cleared by cy", anns_third, bos_fourth]
  })
}

test "the list has a rival's correction that was challenged and put right" {
  play(() => {
    (studio, _) = measured_by_cy()
    correct(studio.bo, studio.anns(3), size(72, 140), size(79, 140))
    studio.challenge(studio.ann, studio.anns(3))
    studio.rule(studio.meg, studio.anns(3), size(72, 140))
    expect listed_corrections(studio.open_closing())
      == ["ann, bowl 3: first 72 × 140 by cy, now 72 × 140 ruled by meg"]
  })
}

test "the list goes by name, whatever its case, and then by number" {
  play(() => {
    studio = throwing()
    have_renamed("ann", "Zoe")
    for potter_id in [copy studio.ann_id, copy studio.bo_id] {
      studio.throw(potter_id, List.filled(10, (70, 140)))
      for number in [10, 2] {
        id = studio.bowl_in(studio.slot(potter_id, number))
        correct(studio.meg, id, size(70, 140), size(71, 140))
      }
    }

    expect studio.open_closing().texts(css("dialog li b"))
      == ["bo, bowl 2", "bo, bowl 10", "Zoe, bowl 2", "Zoe, bowl 10"]
  })
}

test "a ruling that changes a size is listed, one that agrees isn't, and a line has the latest" {
  play(() => {
    (studio, _) = measured_by_cy()
    studio.rule(studio.meg, studio.anns(1), size(70, 140))
    studio.rule(studio.meg, studio.anns(2), size(71, 142))
    correct(studio.bo, studio.anns(3), size(72, 140), size(79, 140))
    studio.rule(studio.meg, studio.anns(3), size(79, 140))
    studio.rule(studio.meg, studio.anns(4), size(75, 142))
    studio.rule(signed_in("admin"), studio.anns(4), size(70, 142))
    expect listed_corrections(studio.open_closing()) == [
      "ann, bowl 2: first 71 × 141 by cy, now 71 × 142 ruled by meg",
      "ann, bowl 3: first 72 × 140 by cy, now 79 × 140 ruled by meg",
      "ann, bowl 4: first 70 × 142 by cy, now 70 × 142 ruled by Admin",
    ]
  })
}
