import test_tabs { css }
import server/scenarios { becomes_true, wait }
import ../share/bowl { Millimeters }
import ./account { signed_in }
import ./entries
import ./main { play }
import ./people
import ./rulings
import ./studio { clear, correct, measured_by_cy, size, thrown, type_size }

with scenarios

const it_is_ruled = "A referee has ruled on this bowl, so only another ruling can change its size."

test "a ruled size counts, and only another ruling changes it" {
  play(() => {
    (studio, _) = measured_by_cy()
    (third, ruled) = (studio.anns(3), size(79, 140))
    studio.rule(studio.meg, third, ruled)
    expect studio.anns_score() == 11
    for member in [copy studio.bo, copy studio.meg] {
      expect correct(member, third, ruled, size(72, 140)) fails e and e.message == it_is_ruled
      expect clear(member, third, ruled) fails e and e.message == it_is_ruled
      correct(member, third, ruled, ruled)
    }

    expect studio.anns_lines(3) == [false, true]
    studio.rule(signed_in("admin"), third, size(72, 140))
    expect studio.anns_score() == 4 and studio.anns_lines(3) == [false, true, true]
  })
}

test "a ruling that agrees adds a line, and repeating it adds none" {
  play(() => {
    (studio, _) = measured_by_cy()
    for name in ["meg", "meg", "admin"] {
      studio.rule(signed_in(name), studio.anns(1), size(70, 140))
      expect studio.anns_lines(1) == [false, true]
    }
  })
}

test "a ruling stands after its referee is demoted, enters the contest or is disabled" {
  play(() => {
    ((studio, _), admin) = (measured_by_cy(), signed_in("admin"))
    (first, ruled) = (studio.anns(1), size(71, 140))
    studio.rule(studio.meg, first, ruled)
    admin.send(Server.people.set_role(studio.meg_id, :member))
    studio.meg.send(Server.entries.enter(studio.id))
    expect studio.rule(studio.meg, first, size(79, 140)) fails e and e.kind is :forbidden
    admin.send(Server.people.set_disabled(studio.meg_id, true))
    expect correct(studio.bo, first, ruled, size(79, 140)) fails e and e.message == it_is_ruled
  })
}

test "only a referee rules, on a bowl that has a size, until the contest is closed" {
  play(() => {
    (studio, ruled) = (thrown(), size(70, 140))
    wait(1h)
    for potter in [copy studio.ann, copy studio.bo] {
      expect studio.rule(potter, studio.anns(1), ruled) fails e
        and e.message.starts_with("Only a referee can do that")
    }

    expect studio.rule(studio.meg, studio.anns(6), ruled) fails e
      and e.message == "That bowl has no size, so there's nothing to rule on."
    studio.rule(studio.meg, studio.anns(1), ruled)
    studio.close()
    expect studio.rule(studio.meg, studio.anns(each(1, 2)), ruled) fails e
      and e.message == "This contest has been closed, so its results are final."
  })
}

test "a ruling is refused if its referee is demoted while it's on its way" {
  play(() => {
    studio = thrown()
    ruling = Server.rulings.rule(studio.anns(1), studio.seen(studio.anns(1)), size(70, 140))
    reply = studio.send_as_meg_is_demoted(ruling)
    expect reply.status() == 403 and studio.anns_lines(1) == [false]
  })
}

test "a ruling is one of an account's ten lines, and the tenth can still be repeated" {
  play(() => {
    (studio, _) = measured_by_cy()
    first = studio.anns(1)
    correct(studio.meg, first, size(70, 140), size(71, 140))
    for height in 72..=80 {
      studio.rule(studio.meg, first, size(Millimeters(height), 140))
    }

    studio.rule(studio.meg, first, size(80, 140))
    expect studio.rule(studio.meg, first, size(81, 140)) fails e
      and e.message.ends_with("Ask another referee.")
    expect studio.anns_lines(1).size == 11 and not studio.shown(first).may_rule
  })
}

test "a ruling from a screen that's behind is stopped, even if the size is back as it was" {
  play(() => {
    (studio, cy) = measured_by_cy()
    late = Server.rulings.rule(studio.anns(1), studio.seen(studio.anns(1)), size(75, 140))
    correct(cy, studio.anns(1), size(70, 140), size(71, 140))
    correct(cy, studio.anns(1), size(71, 140), size(70, 140))
    expect studio.meg.send(late) fails e and e.code == "changed_elsewhere"
    expect studio.anns_lines(1) == [false, false, false]
  })
}

test "a referee rules from a board, and everyone sees the bowl and its line marked" with test_tabs {
  play(() => {
    studio = thrown()
    (office, bo) = (studio.meg.open_tab(studio.address()), studio.bo.open_tab(studio.address()))
    expect not office.is_visible("Rule on bowl 6 for ann")
    expect not bo.is_visible("Rule on bowl 3 for ann")
    office.click("Rule on bowl 3 for ann")
    type_size(office, "70", "142")
    office.set_network(each(:ok, :lost_reply(1)))
    office.click("Save ruling")
    expect becomes_true(30s, () => not office.is_visible("Save ruling"))
    expect becomes_true(5s, () => bo.texts(css(".slot:has(.mark) .size")) == ["70 × 142"])
    expect bo.texts(css(".mark")) == ["Ruled"] and office.is_visible("Rule on bowl 3 for ann")
    for tab in [bo, office] {
      expect tab.is_visible("Correct bowl 1 for ann")
      expect not tab.is_visible("Correct bowl 3 for ann")
    }

    bo.click("ann")
    expect bo.texts(css("tbody tr > :nth-child(6)"))[2..]
      == ["Replaced", "Ruling In the set", "In the set", "In the set"]
  })
}

test "a ruling that isn't whole millimeters from 1 to 999 is explained" with test_tabs {
  play(() => {
    (studio, _) = measured_by_cy()
    office = studio.meg.open_tab(studio.address())
    office.click("Rule on bowl 1 for ann")
    office.type("Height (mm)", "70")
    in_range = "Enter whole millimeters, from 1 to 999."
    for (width, reason) in [
      ("0", in_range),
      ("1000", in_range),
      ("70.5", "Enter a whole number."),
    ] {
      office.type("Width (mm)", width)
      office.click("Save ruling")
      expect office.is_visible(reason) and office.value("Height (mm)") == "70"
      expect studio.anns_lines(1) == [false]
    }

    type_size(office, "1", "999")
    office.click("Save ruling")
    expect studio.anns_score() == 930
  })
}

test "a ruling's form starts empty, whatever was typed or ruled before" with test_tabs {
  play(() => {
    studio = thrown()
    office = studio.meg.open_tab(studio.address())
    for ending in ["Cancel", "reload", "Save ruling", "Cancel"] {
      office.click("Rule on bowl 1 for ann")
      wait(2s)
      expect office.value("Height (mm)") == "" and office.value("Width (mm)") == ""
      type_size(office, "75", "145")
      wait(2s)
      if ending == "reload" { office.reload() } else { office.click(ending) }
    }
  })
}

test "a referee is stopped once if the bowl changes as they measure, and keeps their figures"
    with test_tabs {
  play(() => {
    studio = thrown()
    office = studio.meg.open_tab(studio.address())
    office.click("Rule on bowl 1 for ann")
    type_size(office, "75", "145")
    studio.rule(signed_in("admin"), studio.anns(1), size(71, 140))

    // The press comes either before the page has heard of that, or after.
    wait(each(0s, 5s))
    office.click("Save ruling")
    expect office.has_text(css("dialog"), "changed since")
    expect office.is_visible("This bowl already has a ruling.")
    expect studio.shown(studio.anns(1)).size == size(71, 140)
    office.click("Save ruling")
    expect studio.shown(studio.anns(1)).size == size(75, 145)
  })
}
