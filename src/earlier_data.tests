// Earlier releases saved rows that today's rules would refuse, and those have to go on working.
import calls { Edit, Seen }
import server/members
import server/rules { no_caller }
import server/saved_state { Tx }
import server/scenarios { start }
import server/store
import ../share/bowl { Millimeters, Slot }
import ./account { signed_in }
import ./bowls
import ./contests
import ./entries
import ./main { play }
import ./people { id_of }
import ./potters
import ./roles { Role }
import ./state { Bowl, BowlKey, Contest, ContestIndexes, Entry, EntryKey, Reading, UserName }
import ./studio { Studio, size, spring }

with scenarios

// The State's tables, without its rules.
data Rows {
  names: store.Table<Text, UserName> = store.Table(),
  contests: store.Table<Text, Contest, store.InMemory, ContestIndexes> = store.Table(),
  entries: store.Table<EntryKey, Entry> = store.Table(),
  bowls: store.Table<BowlKey, Bowl> = store.Table(),
}

Rows is store.Tables

Rows is saved_state.Stored {
  keeps_members = true
  keeps_jobs = true

  fn rules(_before: Rows, _after: Rows, edit _tx: Tx) {}
}

const earlier = saved_state.Database<Rows>.new()

fn Rows.add_account(
  edit self,
  edit tx: Tx,
  login: Str,
  name: UserName,
  role: Role,
  password: members.PasswordHash,
) -> Text {
  id = members.add_account(edit tx, "{login}@example.com", password, earlier).id
  members.set_role(edit tx, id, role.rank(), members.allowed_by_app(), earlier)
  @names.insert(id, name)
  id
}

// Restarts the server on such data. Meg and Ann have entered a contest that's running, "cy" and
// "cy2" both have the name cy, and Ann's one bowl has twelve lines by Bo, which end at 81 × 140.
pub fn inherited() -> Studio {
  (id, at) = ("spring", Clock.now())
  (meg_id, ann_id, bo_id) = scenarios.main_host().run_function(() => {
    with saved_state.Store = earlier.open_in("earlier", state.store_options) {
      password = members.hash_password("a-password", earlier)
      earlier.change(no_caller(), (rows, tx) => {
        meg = rows.add_account(edit tx, "meg", "meg", :manager, password)
        ann = rows.add_account(edit tx, "ann", "ann", :member, password)
        bo = rows.add_account(edit tx, "bo", "bo", :member, password)
        for login in ["cy", "cy2"] {
          _ = rows.add_account(edit tx, login, "cy", :member, password)
        }

        rows.contests.insert(id, Contest { details: spring(), started_at: at })
        rows.entries.insert((id, meg), Entry { entered_at: at })
        rows.entries.insert((id, ann), Entry { entered_at: at })
        readings = List.filled_by(12, i => Reading {
          size: size(Millimeters(70 + i), 140),
          measurer_id: bo,
          at,
        })

        rows.bowls.insert((id, ann, 1), Bowl { serial: tx.new_id(), counted_by: ann, readings })
        (meg, ann, bo)
      })
    }
  })

  start(["DATA=earlier"])
  Studio {
    id,
    meg: signed_in("meg"),
    meg_id,
    ann: signed_in("ann"),
    ann_id,
    bo: signed_in("bo"),
    bo_id,
  }
}

test "a competing manager, a shared name and a long log are all kept, and the contest goes on" {
  play(() => {
    studio = inherited()
    for i, login in ["cy", "cy", "cy2", "cy2"] {
      slot = Slot { contest_id: studio.id, potter_id: studio.meg_id, number: i + 1 }
      studio.meg.send(Server.bowls.count(slot))
      _ = signed_in(login)
        .send(Server.bowls.measure(studio.bowl_in(slot), Edit.of(none, some(size(70, 140)))))
    }

    (id, last) = (studio.anns(1), size(81, 140))
    correcting = Server.bowls.measure(id, Edit.of(some(last), some(size(82, 140))))
    expect studio.bo.post_call(correcting).contains("Ask another member.")
    expect studio.bo.post_call(Server.bowls.clear(id, Seen.of(last)))
      .contains("Ask another member.")
    anns_card = Server.potters.scorecard(studio.id, studio.ann_id)
    expect studio.bo.send(anns_card).log.size == 12
    _ = studio.meg.send(correcting)
    expect studio.bo.send(anns_card).log.size == 13

    studio.close()
    megs = studio.bo.send(Server.potters.scorecard(studio.id, studio.meg_id))
    expect megs.standing.placing?.place == 1
    expect megs.log.map(it => it.measurer) == ["cy", "cy", "cy", "cy"]
  })
}

test "a manager's saved entry can be sent again or withdrawn, but not made afresh" {
  play(() => {
    studio = inherited()
    (meg, id) = (studio.meg, studio.id)
    meg.send(Server.entries.enter(id))
    overview = meg.send(Server.contests.overview(id))
    expect overview.may_withdraw and overview.entry_notice is none
    meg.send(Server.entries.withdraw(id))
    expect meg.send(Server.entries.enter(id)) fails e and e.kind is :forbidden
  })
}

test "a name that's already shared stays until it's changed" {
  play(() => {
    (meg, admin) = (inherited().meg, signed_in("admin"))
    id = id_of(meg, "cy2")
    for role in [Role.manager, Role.member] { admin.send(Server.people.set_role(id, role)) }
    for is_disabled in [true, false] { meg.send(Server.people.set_disabled(id, is_disabled)) }
    expect meg.send(Server.people.invite("Cy", "cy3@example.com", :member)) fails e
      and e.kind is :invalid
    _ = meg.send(Server.people.rename(id, Edit.of("cy", "Cy")))
    _ = meg.send(Server.people.rename(id, Edit.of("Cy", "Cy B")))
    expect meg.send(Server.people.rename(id, Edit.of("Cy B", "Cy"))) fails e and e.kind is :invalid
  })
}
