import calls { Edit, Seen }
import server/access_test { Customer }
import server/scenarios { anonymous }
import server/two_worlds
import ./account { joined, signed_in }
import ./main { play }
import ./people { invited }
import ./roles { Role }
import ./studio { add, measure_call, size, spring, throwing }
import ./contests
import ./closing

// This fails if a member can change another's account, or use what's only for managers. It finds
// each export by itself. Contests are shared by the whole studio, so their routes are listed, and
// the other files' scenes test who may do what in one.
test "each route keeps users apart" with scenarios {
  set_time_limit(5m)
  access_test.run(play, set_up_users, [
    :shared("/_calls/account/join"),
    :shared("/_calls/reset/*"),
    :shared("/_calls/contests/list"),
    :shared("/_calls/contests/overview"),
    :shared("/_calls/boards/*"),
    :shared("/_calls/bowls/*"),
    :shared("/_calls/challenges/*"),
    :shared("/_calls/entries/*"),
    :shared("/_calls/potters/*"),
    :shared("/_calls/standings/*"),
  ])
}

// The test above lets a `:shared` route send anything. This one plays a scene twice, changing only
// a secret, and fails if any route then sends an outsider something different.
test "only managers can tell what a member's email address is" with scenarios {
  set_time_limit(5m)
  two_worlds.run(play, worlds => {
    (admin, (bo, _)) = (signed_in("admin"), invited("bo"))
    _ = worlds.secretly_either(
      owner: admin,
      outsiders: [bo, anonymous()],
      () => admin.post_call(Server.people.invite("Ann", "ann@example.com", :member)),
      () => admin.post_call(Server.people.invite("Ann", "amy@example.com", :member)),
    )

    for person in admin.send(Server.people.list()) {
      withdrawing = Server.people.withdraw(person.id)
      expect bo.send(withdrawing) fails e and e.kind is :forbidden
      expect anonymous().send(withdrawing) fails e and e.kind is :signed_out
    }
  })
}

test "someone who hasn't been let in can't tell what a bowl measures" with scenarios {
  set_time_limit(5m)
  two_worlds.run(play, worlds => {
    (studio, newcomer) = (throwing(), joined("cy"))
    add(studio.ann, studio.anns_slot(1))
    bowl = studio.anns(1)
    _ = worlds.secretly_either(
      owner: studio.bo,
      outsiders: [newcomer, anonymous()],
      () => studio.bo.post_call(measure_call(bowl, size(70, 140))),
      () => studio.bo.post_call(measure_call(bowl, size(80, 150))),
    )
  })
}

test "someone who hasn't been let in can't tell that there's a contest" with scenarios {
  set_time_limit(5m)
  two_worlds.run(play, worlds => {
    ((meg, _), newcomer) = (invited("meg", :manager), joined("cy"))
    _ = worlds.secretly(
      owner: meg,
      outsiders: [newcomer, anonymous()],
      () => meg.post_call(Server.contests.plan(spring())),
    )
  })
}

// List what a lower role may use after `except`, so that a route that's added later is refused too.
const only_for_admins = """
  /_calls/people/* except /_calls/people/list /_calls/people/invite /_calls/people/withdraw
  /_calls/people/set_disabled /_calls/people/let_in /_calls/people/rename
  """

// A newcomer's page keeps its session and follows changes, so that it sees when they're let in.
const only_for_members = """
  /_calls/* except /_calls/account/* /_calls/reset/* /_calls/sign_out /_calls/session /_calls/live
  """

// This is called for each of two users, on one server. If the test can't make an export work, it
// prints a line to add here, and a release waits for that.
fn set_up_users(name: Str) -> Customer {
  (user, signed_out, admin) = (invited(name).0, joined("old-{name}"), signed_in("admin"))
  expect signed_out.post("/_calls/sign_out", "").status() == 204
  ((clerk, _), (leaver, leaver_id)) =
    (invited("clerk-{name}", :manager), invited("left-{name}", :manager))
  (_, deputy_id) = invited("deputy-{name}")
  for role in [Role.admin, Role.manager] { admin.send(Server.people.set_role(deputy_id, role)) }
  id = admin.send(Server.contests.plan(spring()))
  admin.send(Server.contests.start(id))
  admin.send(Server.closing.close(id, Seen.of(admin.send(Server.closing.preview(id)))))
  open_id = admin.send(Server.contests.plan(spring()))
  _ = admin.send(Server.contests.reword(open_id, Edit.of(spring(), spring())))
  newcomer = joined("new-{name}")
  _ = newcomer.send(Server.account.rename(Edit.of("new-{name}", "newer-{name}")))
  _ = admin.send(Server.people.rename(deputy_id, Edit.of("deputy-{name}", "second-{name}")))
  Customer {
    people: [user, copy newcomer],
    staff: [copy admin, copy clerk],  // They may see every user's data.
    staff_only: [
      "/_calls/people/*",
      "/_calls/checklist/*",
      "/_calls/closing/*",
      "/_calls/rulings/*",
      "/_calls/contests/* except /_calls/contests/list /_calls/contests/overview",
    ],
    refused: [
      (signed_out, "/_calls/account/me"),
      (clerk, only_for_admins),
      (newcomer, only_for_members),
    ],
    leavers: [(leaver, admin.new_call(Server.people.set_disabled(leaver_id, true)))],
  }
}
