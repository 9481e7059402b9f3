import test_tabs { BrowserTab, css }
import server/scenarios { becomes_true, wait }
import ./entries
import ./main { play }
import ./people { have_renamed, invited }
import ./studio { Studio, add, clear, correct, measure, measured_by_cy, size, throwing, thrown }

with scenarios

fn watch(studio: Studio) -> BrowserTab {
  tab = studio.meg.open_tab(studio.address())
  tab.click("Standings")
  tab
}

fn scores(tab: BrowserTab) -> List<Text> { tab.texts(css(".score strong")) }

test "the standings show each place, score and chosen set, all to one scale" with test_tabs {
  play(() => {
    tab = watch(thrown())
    expect tab.texts(css(".standing h3")) == ["bo", "ann"]
      and tab.texts(css(".place")) == ["1", "2"]
    expect scores(tab) == ["7 mm", "11 mm"]
    expect tab.texts(css(".score span")) == ["5 height + 2 width", "3 height + 8 width"]

    anns = ".standing:nth-child(2)"
    expect tab.texts(css("{anns} .shelf b")) == ["Bowl 1", "Bowl 3", "Bowl 4", "Bowl 5"]
    expect tab.texts(css("{anns} .size")) == ["72 × 140", "70 × 147", "73 × 141", "71 × 139"]
    for i, stretch in ["scale(140 72)", "scale(147 70)", "scale(141 73)", "scale(139 71)"] {
      expect tab.attribute(css("{anns} .shelf > :nth-child({i + 1}) path"), "transform") == stretch
      expect tab.attribute(css("{anns} .overlay path:nth-child({i + 1})"), "transform") == stretch
    }

    // Bo has the tallest bowl that's shown, and Ann the widest.
    for row in 1..=2 {
      expect tab.attribute(css(".standing:nth-child({row}) .overlay svg"), "viewBox")
        == "-73.5 -85 147 85"
    }
  })
}

test "a bowl that's measured after the hour joins the set, and the lead changes" with test_tabs {
  play(() => {
    studio = thrown()
    wait(2h)
    tab = watch(studio)
    measure(studio.bo, studio.anns(6), size(72, 141))
    expect becomes_true(5s, () => scores(tab) == ["4 mm", "7 mm"])
    expect tab.texts(css(".standing h3")) == ["ann", "bo"]
  })
}

test "a wild bowl leaves the score as it was, and equal scores share a place" with test_tabs {
  play(() => {
    studio = thrown()
    wild = size(999, 1)
    measure(studio.bo, studio.anns(6), wild)
    tab = watch(studio)
    expect scores(tab) == ["7 mm", "11 mm"]
    correct(studio.bo, studio.anns(6), wild, size(72, 144))
    expect becomes_true(5s, () => scores(tab) == ["7 mm", "7 mm"])
    expect tab.texts(css(".place")) == ["1", "1"]
    tab.visit("/")
    expect tab.texts(css(".news")) == ["ann and bo share the lead, with a score of 7 mm"]
    expect tab.texts(css(".facts")) == ["Mar 1, 2027 · 2 potters"]
  })
}

test "two who tie are both checked and both win, and the next potter is third" with test_tabs {
  play(() => {
    ((studio, cy), (di, di_id)) = (measured_by_cy(), invited("di"))
    di.send(Server.entries.enter(studio.id))
    studio.throw(di_id, [(60, 120), (60, 120), (60, 120), (64, 120)], measurer: cy)
    tab = watch(studio)
    expect tab.texts(css(".standing h3")) == ["ann", "di", "bo"]
    expect tab.texts(css(".place")) == ["1", "1", "3"]
    tab.click("To check")
    expect tab.texts(css(".checks b")) == [
      "ann, bowl 1", "ann, bowl 2", "ann, bowl 3", "ann, bowl 4",
      "di, bowl 1", "di, bowl 2", "di, bowl 3", "di, bowl 4",
    ]

    tab.click("Standings")
    tab.click(css("a", text: "bo"))
    expect tab.texts(css("dd"))[..2] == ["3 of 3", "6 mm"]
    studio.close()
    tab.visit("/")
    expect tab.texts(css(".news")) == ["ann and di share the win, with a score of 4 mm"]
  })
}

test "a bowl that's unmeasured or cleared doesn't count toward the four" with test_tabs {
  play(() => {
    studio = thrown()
    invited("abe").0.send(Server.entries.enter(studio.id))
    clear(studio.bo, studio.anns(1), size(72, 140))
    clear(studio.bo, studio.anns(2), size(90, 120))
    tab = watch(studio)
    expect tab.texts(css(".standing h3")) == ["bo"]
    expect tab.texts(css(".unranked a")) == ["abe", "ann"]
    expect tab.texts(css(".unranked span")) == ["0 measured, 4 needed", "3 measured, 4 needed"]
  })
}

test "those who tie, and the unranked, are in order of name, whatever its case or accents" {
  play(() => {
    studio = throwing()
    (kit, kit_id) = invited("kit")
    kit.send(Server.entries.enter(studio.id))
    have_renamed("ann", "Zoe")
    have_renamed("bo", "Émile")
    if each(false, true) {
      for potter_id in [copy studio.ann_id, copy studio.bo_id, copy kit_id] {
        studio.throw(potter_id, [(70, 140), (70, 140), (70, 140), (70, 141)])
      }
    }

    listed = studio.ann.send(Server.standings.list(studio.id))
    expect listed.map(it => it.name) == ["Émile", "kit", "Zoe"]
  })
}

test "a disabled potter can still win, and the sizes that they entered still count" {
  play(() => {
    studio = thrown()
    measure(studio.bo, studio.anns(6), size(72, 145))
    studio.meg.send(Server.people.set_disabled(studio.bo_id, true))
    studio.close()
    listed = studio.ann.send(Server.standings.list(studio.id))
    expect listed.map(it => it.name) == ["bo", "ann"]
    expect listed.map(it => it.placing?.set.score()) == [7, 8]
  })
}

test "with no bowls, nobody is ranked" with test_tabs {
  play(() => {
    expect watch(throwing())
      .is_visible("Nobody is ranked. It takes four measured bowls to make a set.")
  })
}

test "each ware board marks its potter's tightest four" with test_tabs {
  play(() => {
    studio = thrown()
    tab = studio.ann.open_tab(studio.address())
    expect tab.texts(css(".board:first-child .chosen b"))
      == ["Bowl 1", "Bowl 3", "Bowl 4", "Bowl 5"]
    expect tab.texts(css(".best")) == ["Tightest four: 11 mm", "Tightest four: 7 mm"]
    tab.click("Standings")
    expect tab.texts(css(".standing:nth-child(2) .badge")) == ["You"]
    expect tab.count(css(".standing .badge")) == 1
  })
}

test "every ware board is drawn to the scale of the contest's largest bowls" with test_tabs {
  play(() => {
    studio = thrown()
    bos_first = css(".board:first-child li:first-child .outline")
    expect studio.bo.open_tab(studio.address()).attribute(bos_first, "viewBox")
      == "-73.5 -90 147 90"
  })
}

test "a set is Verified while all four have rulings, which give a bowl no preference"
    with test_tabs {
  play(() => {
    (studio, cy) = measured_by_cy()
    (tab, verified) = (watch(studio), css(".standing:has(.badge.success) h3"))
    for i, agreed in [size(70, 140), size(71, 141), size(72, 140), size(70, 142)] {
      expect tab.texts(verified) == []
      studio.rule(studio.meg, studio.anns(i + 1), agreed)
      wait(5s)
    }

    expect tab.texts(verified) == ["ann"] and tab.is_visible("Verified")
    add(studio.ann, studio.anns_slot(5))
    measure(cy, studio.anns(5), size(70, 141))
    expect becomes_true(5s, () => scores(tab) == ["3 mm", "6 mm"])
    expect tab.texts(css(".standing:first-child .shelf b"))
      == ["Bowl 1", "Bowl 2", "Bowl 3", "Bowl 5"]
    expect not tab.is_visible("Verified")
  })
}
