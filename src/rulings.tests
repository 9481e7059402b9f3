import calls { Edit, Seen }
import tasks
import server/scenarios { wait }
import ../share/bowl { Millimeters }
import ./account { signed_in }
import ./bowls
import ./entries
import ./main { play }
import ./people
import ./rulings
import ./studio { correct, measured_by_cy, size, thrown }

with scenarios

const it_is_ruled = "A referee has ruled on this bowl, so only another ruling can change its size."

test "a ruled size counts, and only another ruling changes it" {
  play(() => {
    (studio, _) = measured_by_cy()
    (third, ruled) = (studio.anns(3), size(79, 140))
    studio.rule(studio.meg, third, ruled)
    expect studio.anns_score() == 11
    for member in [copy studio.bo, copy studio.meg] {
      expect correct(member, third, ruled, size(72, 140)) fails e and e.message == it_is_ruled
      expect member.send(Server.bowls.clear(third, Seen.of(ruled))) fails e
        and e.message == it_is_ruled
      correct(member, third, ruled, ruled)
    }

    expect studio.anns_lines(3) == [false, true]
    studio.rule(signed_in("admin"), third, size(72, 140))
    expect studio.anns_score() == 4 and studio.anns_lines(3) == [false, true, true]
  })
}

test "a ruling that agrees adds a line, and repeating it adds none" {
  play(() => {
    (studio, _) = measured_by_cy()
    for name in ["meg", "meg", "admin"] {
      studio.rule(signed_in(name), studio.anns(1), size(70, 140))
      expect studio.anns_lines(1) == [false, true]
    }
  })
}

test "a ruling stands after its referee is demoted, enters the contest or is disabled" {
  play(() => {
    ((studio, _), admin) = (measured_by_cy(), signed_in("admin"))
    (first, ruled) = (studio.anns(1), size(71, 140))
    studio.rule(studio.meg, first, ruled)
    admin.send(Server.people.set_role(studio.meg_id, :member))
    studio.meg.send(Server.entries.enter(studio.id))
    expect studio.rule(studio.meg, first, size(79, 140)) fails e and e.kind is :forbidden
    admin.send(Server.people.set_disabled(studio.meg_id, true))
    expect correct(studio.bo, first, ruled, size(79, 140)) fails e and e.message == it_is_ruled
  })
}

test "only a referee rules, on a bowl that has a size, until the contest is closed" {
  play(() => {
    (studio, ruled) = (thrown(), size(70, 140))
    wait(1h)
    for potter in [copy studio.ann, copy studio.bo] {
      expect studio.rule(potter, studio.anns(1), ruled) fails e
        and e.message.starts_with("Only a referee can do that")
    }

    expect studio.rule(studio.meg, studio.anns(6), ruled) fails e
      and e.message == "That bowl has no size, so there's nothing to rule on."
    studio.rule(studio.meg, studio.anns(1), ruled)
    studio.close()
    expect studio.rule(studio.meg, studio.anns(each(1, 2)), ruled) fails e
      and e.message == "This contest has been closed, so its results are final."
  })
}

test "a ruling is refused if its referee is demoted while it's on its way" {
  play(() => {
    (studio, admin) = (thrown(), signed_in("admin"))
    ruling = Server.rulings.rule(studio.anns(1), studio.seen(studio.anns(1)), size(70, 140))
    replies = tasks.map_index(2, i => {
      if i == 0 {
        studio.meg.with_slow_body(2s).post_call(ruling)
      } else {
        admin.with_slow_body(1s).post_call(Server.people.set_role(studio.meg_id, :member))
      }
    })

    expect replies.map(it => it.status()) == [403, 200] and studio.anns_lines(1) == [false]
  })
}

test "a ruling is one of an account's ten lines, and the tenth can still be repeated" {
  play(() => {
    (studio, _) = measured_by_cy()
    first = studio.anns(1)
    correct(studio.meg, first, size(70, 140), size(71, 140))
    for height in 72..=80 {
      studio.rule(studio.meg, first, size(Millimeters(height), 140))
    }

    studio.rule(studio.meg, first, size(80, 140))
    expect studio.rule(studio.meg, first, size(81, 140)) fails e
      and e.message.ends_with("Ask another referee.")
    expect studio.anns_lines(1).size == 11 and not studio.shown(first).may_rule
  })
}

test "a ruling from a screen that's behind is stopped, even if the size is back as it was" {
  play(() => {
    (studio, cy) = measured_by_cy()
    late = Server.rulings.rule(studio.anns(1), studio.seen(studio.anns(1)), size(75, 140))
    correct(cy, studio.anns(1), size(70, 140), size(71, 140))
    correct(cy, studio.anns(1), size(71, 140), size(70, 140))
    expect studio.meg.send(late) fails e and e.code == "changed_elsewhere"
    expect studio.anns_lines(1) == [false, false, false]
  })
}
