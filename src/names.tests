// Who may change a name, and to what.
import calls { Edit }
import tasks
import test_tabs { BrowserTab, css }
import server/scenarios { start }
import ./account { joined, signed_in }
import ./contests
import ./main { play }
import ./people { have_renamed, id_of, invited }
import ./potters
import ./roles { Role }
import ./studio { measure, planned, size, slow_race, thrown }

with scenarios

fn rename_by_form(office: BrowserTab, login: Str, name: Str) {
  office.click("Change {login}@example.com")
  office.click("Rename")
  office.type("New name", name)
  office.click("Save")
}

test "a manager renames a member, and the new name shows everywhere" with test_tabs {
  play(() => {
    studio = thrown()
    measure(studio.bo, studio.anns(6), size(60, 100))
    studio.close()
    office = studio.meg.open_tab("/people")
    for name in ["BO", "Robert"] {
      rename_by_form(office, "bo", name)
      expect office.is_visible(css("tbody tr > *", text: name)) and not office.is_visible("Save")
    }

    office.visit(studio.address())
    expect office.is_visible("Robert wins, with a score of 7 mm")
    anns = studio.ann.send(Server.potters.scorecard(studio.id, studio.ann_id))
    expect anns.log.last()?.measurer == "Robert"
  })
}

test "a manager or an admin can rename just those whom they can disable" {
  play(() => {
    _ = (planned(), invited("max", :manager), invited("ada", :admin))
    (staff, login) = (signed_in(each("meg", "admin")), each("bo", "meg", "max", "ada", "admin"))
    person = staff.send(Server.people.list()).first_where(it => it.email == "{login}@example.com")
      else never
    renaming = staff.post_call(Server.people.rename(person.id, Edit.of(person.name, "Pat")))
    disabling = staff.post_call(Server.people.set_disabled(person.id, true))
    expect renaming.status() == disabling.status()
    expect renaming.status() == if person.may_change { 200 } else { 403 }
  })
}

const ask_a_manager = "Only a studio manager can change your name."

test "a loser can't take the winner's name, or any other" with test_tabs {
  play(() => {
    studio = thrown()
    studio.close()
    expect studio.ann.send(Server.account.rename(Edit.of("ann", each("bo", "Anna")))) fails e
      and e.message == ask_a_manager
    tab = studio.ann.open_tab("/account")
    expect tab.is_visible(ask_a_manager) and not tab.is_visible("Change name")
  })
}

test "of renaming oneself and being let in at once, the name only changes if that's first" {
  play(() => {
    (admin, cy) = (signed_in("admin"), joined("cy"))
    letting_in = Server.people.let_in(id_of(admin, "cy"))

    // Both requests begin together, so Cy's begins while they're still waiting.
    (cys_delay, admins_delay) = each((1s, 2s), (2s, 1s))
    replies = slow_race([
      (cys_delay, cy.new_call(Server.account.rename(Edit.of("cy", "Cyril")))),
      (admins_delay, admin.new_call(letting_in)),
    ])

    expect replies.map(it => it.status()) == [if cys_delay < admins_delay { 200 } else { 403 }, 200]
  })
}

test "nobody is sent back to wait, where they could choose a name again" {
  play(() => {
    (studio, admin) = (planned(), signed_in("admin"))
    replies = [
      admin.post_call(Server.people.set_role(studio.bo_id, :waiting)),
      admin.post_call(Server.people.invite("di", "di@example.com", :waiting)),
    ]

    for reply in replies { expect reply.contains("Nobody can be made to wait.") }
  })
}

fn taken(name: Str) -> Text {
  "Another member is already called {name}, so this person needs a different name."
}

test "a member can't be given another's name, however it's typed, even once that one is disabled"
    with test_tabs {
  play(() => {
    studio = planned()
    studio.meg.send(Server.people.set_disabled(studio.ann_id, each(false, true)))
    office = studio.meg.open_tab("/people")
    rename_by_form(office, "bo", "a NN")
    expect office.has_text(css("dialog"), taken("ann"))
    expect studio.meg.send(Server.account.rename(Edit.of("meg", "An\u{200b}n"))) fails e
      and e.message == taken("ann")
  })
}

test "a newcomer may choose any name, but is only let in with one that's free" with test_tabs {
  play(() => {
    (studio, admin) = (planned(), signed_in("admin"))
    have_renamed("ann", "Kay")
    (newcomer, id) = (joined("kay"), id_of(admin, "kay"))
    expect newcomer.send(Server.account.rename(Edit.of("kay", "bo"))) == "bo"
    expect studio.meg.send(Server.people.rename(id, Edit.of("bo", "kay"))) == "kay"

    office = studio.meg.open_tab("/people")
    office.click("Let kay@example.com in")
    expect office.is_visible(taken("Kay"))
    for role in [Role.member, Role.manager, Role.admin] {
      expect admin.send(Server.people.set_role(id, role)) fails e and e.message == taken("Kay")
    }

    rename_by_form(office, "kay", "Kay K")
    office.click("Let kay@example.com in")
    expect newcomer.send(Server.contests.list()).size == 1
  })
}

test "a character that doesn't show doesn't make a name a different one" {
  play(() => {
    (studio, newcomer) = (planned(), joined("cy"))
    (meg, name) = (studio.meg, "ann{each("\u{fffc}", "\u{1d159}", "\u{13441}", "\u{16fe4}")}")
    expect meg.send(Server.people.invite(name, "new@example.com", :member)) fails e
      and e.message == taken("ann")
    expect meg.send(Server.people.rename(studio.bo_id, Edit.of("bo", name))) fails e
      and e.message == taken("ann")
    expect newcomer.send(Server.account.rename(Edit.of("cy", name))) == name
    expect meg.send(Server.people.let_in(id_of(meg, "cy"))) fails e and e.message == taken("ann")

    for i, other in ["Zoë", "ann 🏺"] {
      meg.send(Server.people.invite(other, "new{i}@example.com", :member))
    }
  })
}

test "an invitation needs a name that's free, and holds it until it's withdrawn" {
  play(() => {
    (meg, _) = (planned().meg, joined("di"))
    expect meg.send(Server.people.invite("Bo", "new@example.com", :member)) fails e
      and e.message == taken("bo")

    // The Di who is waiting reserves nothing, and an invitation can be sent again.
    for _ in 0..2 {
      meg.send(Server.people.invite("Di", "new@example.com", :member))
    }

    expect meg.send(Server.people.invite("Bo", "new@example.com", :member)) fails e
      and e.message == taken("bo")

    inviting_another = Server.people.invite("di", "other@example.com", :member)
    expect meg.send(inviting_another) fails e and e.message == taken("Di")
    meg.send(Server.people.withdraw(id_of(meg, "new")))
    meg.send(inviting_another)
  })
}

test "of three changes that give out one name at once, just one gets through" {
  play(() => {
    (studio, _) = (planned(), joined("cy"))
    attempts = [
      studio.meg.new_call(Server.people.let_in(id_of(studio.meg, "cy"))),
      studio.meg.new_call(Server.people.invite("CY", "new@example.com", :member)),
      studio.meg.new_call(Server.people.rename(studio.bo_id, Edit.of("bo", "Cy"))),
    ]

    replies = simulate(only: [], () => tasks.map_index(3, i => attempts[i].send()))
    expect replies.count(it => it.status() == 200) == 1
    expect replies.count(it => it.contains("Another member is already called")) == 2
  })
}

test "each admin who is added by the settings gets a name of their own" {
  play(() => {
    for login in ["second", "third"] { start(["ADMIN_EMAIL={login}@example.com"]) }
    expect signed_in("third").send(Server.people.list()).map(it => it.name)
      == ["Admin", "Admin 2", "Admin 3"]
  })
}
