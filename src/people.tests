import calls { Edit }
import test_tabs { open_tab }
import server/scenarios { TestClient, anonymous, becomes_true, checkpoint }
import ./account { joined, mailed_code, signed_in }
import ./main { play }
import ./people
import ./reset
import ./roles { Role }

// Returns someone whom the admin has invited, and their account's id.
pub fn invited(name: Str, role: Role = :member) -> (TestClient, Text) {
  (admin, since) = (signed_in("admin"), checkpoint())
  admin.send(Server.people.invite(name, "{name}@example.com", role))
  anonymous().send(Server.reset.set_password(mailed_code(name, since), "a-password"))
  (signed_in(name), id_of(admin, name))
}

pub fn id_of(staff: TestClient, name: Str) -> Text {
  everyone = staff.send(Server.people.list())
  copy (everyone.first_where(it => it.email == "{name}@example.com") else panic("not listed")).id
}

// Has the admin rename someone who still has the name that they joined or were invited with.
pub fn have_renamed(name: Str, new_name: Str) {
  admin = signed_in("admin")
  _ = admin.send(Server.people.rename(id_of(admin, name), Edit.of(name, new_name)))
}

test "an admin invites someone as a manager, demotes them, and disables them"
    with scenarios, test_tabs {
  play(() => {
    (office, since) = (signed_in("admin").open_tab("/account"), checkpoint())
    office.click("People")
    office.type("Their name", "ann")
    office.type("Their email", "ann@example.com")
    office.type("Their role", "manager")
    office.click("Invite")
    anonymous().send(Server.reset.set_password(mailed_code("ann", since), "a-password"))

    ann = signed_in("ann")
    expect ann.send(Server.people.list()).size == 2
    office.click("Change ann@example.com")
    office.click("Make member")
    expect ann.send(Server.people.list()) fails e and e.kind is :forbidden
    office.click("Change ann@example.com")
    office.click("Disable")
    expect ann.send(Server.people.list()) fails e and e.kind is :signed_out
  })
}

test "a manager can't give a role, or change their equals or an admin" with scenarios {
  play(() => {
    ((ann, _), _) = (invited("ann", :manager), invited("bo", :manager))
    inviting = Server.people.invite("cy", "cy@example.com", :manager)
    expect ann.send(inviting) fails e and e.kind is :forbidden
    for person in ann.send(Server.people.list()) {
      expect ann.send(Server.people.set_disabled(person.id, true)) fails e and e.kind is :forbidden
    }
  })
}

test "an admin can disable another, even the first, but not themselves" with scenarios {
  play(() => {
    ((ann, ann_id), first) = (invited("ann", :admin), signed_in("admin"))
    ann.send(Server.people.set_disabled(id_of(ann, "admin"), true))
    expect first.send(Server.people.list()) fails e and e.kind is :signed_out
    expect ann.send(Server.people.set_disabled(ann_id, true)) fails e and e.kind is :forbidden
  })
}

test "a newcomer sees the contests once a manager lets them in" with scenarios, test_tabs {
  play(() => {
    (meg, _) = invited("meg", :manager)
    tab = joined("ann").open_tab("/")
    expect tab.is_visible("Your account is ready. Now ask the studio manager to let you in.")
    expect tab.count("Sign out") == 1
    office = meg.open_tab("/people")
    expect office.is_visible("1 waiting")
    office.click("Let ann@example.com in")
    expect not office.is_visible("1 waiting")
    expect becomes_true(15s, () => tab.is_visible("No contests yet"))
  })
}

test "only a manager lets someone in, and that never demotes anyone" with scenarios {
  play(() => {
    (admin, ann, (bo, _)) = (signed_in("admin"), joined("ann"), invited("bo"))
    letting_in = Server.people.let_in(id_of(admin, "ann"))
    expect ann.send(letting_in) fails e and e.kind is :forbidden
    expect bo.send(letting_in) fails e and e.kind is :forbidden

    (meg, meg_id) = invited("meg", :manager)
    admin.send(Server.people.let_in(meg_id))
    expect meg.send(Server.account.me()).is_manager
  })
}
