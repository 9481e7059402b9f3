// The proofs take the accounts' word for who has which role. So this makes generated changes to
// the real ones, and looks for the two harms after each.
import calls { Edit }
import server/scenarios { TestClient }
import ./account { joined, signed_in }
import ./entries
import ./main { play }
import ./people { Person }
import ./roles { Role }
import ./standings
import ./studio { planned }

// Ann and Bo are members, Cy is waiting, and Di has no account until she's invited.
type Login = ann | bo | cy | di

// Spellings that have the same `owner` are the same name.
table Spelling | text: Str     | owner: Str {
  ann          | "ann"         | "ann"
  spaced_ann   | "a NN"        | "ann"
  padded_ann   | "ann\u{fffc}" | "ann"
  bo           | "bo"          | "bo"
  cy           | "cy"          | "cy"
  padded_cy    | "C\u{200b}y"  | "cy"
  di           | "di"          | "di"
}

type Deed =
  | invite(Spelling, Role)
  | uninvite
  | let_in
  | set_role(Role)
  | set_disabled(Bool)
  | rename(Spelling)
  | rename_self(Spelling)
  | enter
  | withdraw

fn expect_no_harm(admin: TestClient, contest_id: Str) {
  everyone = admin.send(Server.people.list())
  held = everyone.filter(it => it.role is not :waiting).map(person => {
    Text(Spelling.all.first_where(it => it.text == person.name)?.owner else person.name)
  })

  expect Set.of(held).size == held.size
  for potter in admin.send(Server.standings.list(contest_id)) {
    expect everyone.first_where(it => it.id == potter.potter_id)?.role == Role.member
  }
}

test "no members come to share a name, and no referee comes to compete" (steps: [(Login, Deed); 40])
    with scenarios {
  set_time_limit(5m)
  play(() => {
    (studio, admin) = (planned(), signed_in("admin"))
    clients = [copy studio.ann, copy studio.bo, joined("cy"), scenarios.anonymous()]
    for (login, deed) in steps {
      (own, email) = (clients[Int(login)], "{login.name}@example.com")
      person = admin.send(Server.people.list()).first_where(it => it.email == email)
      (id, name) = (person?.id else "", person?.name else "nobody")
      reply = match deed {
        :invite(typed, role) => admin.post_call(Server.people.invite(typed.text, email, role))
        :uninvite => admin.post_call(Server.people.withdraw(id))
        :let_in => studio.meg.post_call(Server.people.let_in(id))
        :set_role(role) => admin.post_call(Server.people.set_role(id, role))
        :set_disabled(is_disabled) => admin.post_call(Server.people.set_disabled(id, is_disabled))
        :rename(typed) => admin.post_call(Server.people.rename(id, Edit.of(name, typed.text)))
        :rename_self(typed) => own.post_call(Server.account.rename(Edit.of(name, typed.text)))
        :enter => own.post_call(Server.entries.enter(studio.id))
        :withdraw => own.post_call(Server.entries.withdraw(studio.id))
      }

      expect reply.status() is 200 | 400..=499  // A broken rule would be a 500.
      expect_no_harm(admin, studio.id)
    }
  })
}
