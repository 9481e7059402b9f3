// Earlier releases saved rows that today's rules would refuse, and those have to go on working.
import calls { Edit, Seen }
import server/members
import server/rules { no_caller }
import server/saved_state { Tx }
import server/scenarios { start }
import server/store
import ../share/bowl { Measurement, Millimeters, Slot }
import ../share/contest { Details }
import ./account
import ./account { signed_in }
import ./boards
import ./bowls
import ./contests
import ./entries
import ./main { play }
import ./people { id_of }
import ./potters
import ./roles { Role }
import ./standings
import ./state { BowlKey, Contest, ContestIndexes, Entry, EntryKey, UserName }
import ./studio { Studio, add, measure, size, spring }

with scenarios

// A bowl as it was saved before there were rulings.
data Reading { size: Measurement?, measurer_id: Text, at: Moment }
data Bowl { serial: Text = "", counted_by: Text, readings: List<Reading> = [] }

// The State's tables before there were challenges, and without its rules.
data Rows {
  names: store.Table<Text, UserName> = store.Table(),
  contests: store.Table<Text, Contest, store.InMemory, ContestIndexes> = store.Table(),
  entries: store.Table<EntryKey, Entry> = store.Table(),
  bowls: store.Table<BowlKey, Bowl> = store.Table(),
}

Rows is store.Tables

Rows is saved_state.Stored {
  keeps_members = true
  keeps_jobs = true

  fn rules(_before: Rows, _after: Rows, edit _tx: Tx) {}
}

const earlier = saved_state.Database<Rows>.new()

fn Rows.add_account(
  edit self,
  edit tx: Tx,
  login: Str,
  name: UserName,
  role: Role,
  password: members.PasswordHash,
) -> Text {
  id = members.add_account(edit tx, "{login}@example.com", password, earlier).id
  members.set_role(edit tx, id, role.rank(), members.allowed_by_app(), earlier)
  @names.insert(id, name)
  id
}

// Restarts the server on such data. Meg and Ann have entered a contest that's running, and "cy"
// and "cy2" both have the name cy. `add_rows` is given the ids of Meg, Ann, Bo and Cy.
fn inherited_with(add_rows: fn(edit Rows, [Text])) -> Studio {
  (id, at) = ("spring", Clock.now())
  (meg_id, ann_id, bo_id) = scenarios.main_host().run_function(() => {
    with saved_state.Store = earlier.open_in("earlier", state.store_options) {
      password = members.hash_password("a-password", earlier)
      earlier.change(no_caller(), (rows, tx) => {
        meg = rows.add_account(edit tx, "meg", "meg", :manager, password)
        ann = rows.add_account(edit tx, "ann", "ann", :member, password)
        bo = rows.add_account(edit tx, "bo", "bo", :member, password)
        cy = rows.add_account(edit tx, "cy", "cy", :member, password)
        _ = rows.add_account(edit tx, "cy2", "cy", :member, password)
        rows.contests.insert(id, Contest { details: spring(), started_at: at })
        rows.entries.insert((id, meg), Entry { entered_at: at })
        rows.entries.insert((id, ann), Entry { entered_at: at })
        add_rows(edit rows, [copy meg, copy ann, copy bo, cy])
        (meg, ann, bo)
      })
    }
  })

  start(["DATA=earlier"])
  Studio {
    id,
    meg: signed_in("meg"),
    meg_id,
    ann: signed_in("ann"),
    ann_id,
    bo: signed_in("bo"),
    bo_id,
  }
}

// Ann's one bowl has twelve lines by Bo, which end at 81 × 140.
pub fn inherited() -> Studio {
  at = Clock.now()
  inherited_with((edit rows, ids) => {
    (ann, bo) = (ids[1], ids[2])
    readings =
      List.filled_by(12, i => Reading { size: size(Millimeters(70 + i), 140), measurer_id: bo, at })
    rows.bowls.insert(("spring", ann, 1), Bowl { serial: "first", counted_by: ann, readings })
  })
}

test "a competing manager, a shared name and a long log are all kept, and the contest goes on" {
  play(() => {
    studio = inherited()
    for i, login in ["cy", "cy", "cy2", "cy2"] {
      slot = studio.slot(studio.meg_id, i + 1)
      add(studio.meg, slot)
      measure(signed_in(login), studio.bowl_in(slot), size(70, 140))
    }

    (id, last) = (studio.anns(1), size(81, 140))
    correcting = Server.bowls.measure(id, Edit.of(some(last), some(size(82, 140))))
    expect studio.bo.post_call(correcting).contains("Ask another member.")
    expect studio.bo.post_call(Server.bowls.clear(id, Seen.of(last)))
      .contains("Ask another member.")
    anns_card = Server.potters.scorecard(studio.id, studio.ann_id)
    expect studio.bo.send(anns_card).log.size == 12
    _ = studio.meg.send(correcting)
    expect studio.bo.send(anns_card).log.size == 13

    studio.close()
    megs = studio.bo.send(Server.potters.scorecard(studio.id, studio.meg_id))
    expect megs.standing.placing?.place == 1
    expect megs.log.map(it => it.measurer) == ["cy", "cy", "cy", "cy"]
  })
}

test "a manager's saved entry can be sent again or withdrawn, but not made afresh" {
  play(() => {
    studio = inherited()
    (meg, id) = (studio.meg, studio.id)
    meg.send(Server.entries.enter(id))
    overview = meg.send(Server.contests.overview(id))
    expect overview.may_withdraw and overview.entry_notice is none
    meg.send(Server.entries.withdraw(id))
    expect meg.send(Server.entries.enter(id)) fails e and e.kind is :forbidden
  })
}

test "a name that's already shared stays until it's changed" {
  play(() => {
    (meg, admin) = (inherited().meg, signed_in("admin"))
    id = id_of(meg, "cy2")
    for role in [Role.manager, Role.member] { admin.send(Server.people.set_role(id, role)) }
    for is_disabled in [true, false] { meg.send(Server.people.set_disabled(id, is_disabled)) }
    expect meg.send(Server.people.invite("Cy", "cy3@example.com", :member)) fails e
      and e.kind is :invalid
    _ = meg.send(Server.people.rename(id, Edit.of("cy", "Cy")))
    _ = meg.send(Server.people.rename(id, Edit.of("Cy", "Cy B")))
    expect meg.send(Server.people.rename(id, Edit.of("Cy B", "Cy"))) fails e and e.kind is :invalid
  })
}

test "saved names with characters that don't show stay, and the contest can still be edited" {
  play(() => {
    (padded, untitled) = ("ann\u{fffc}", Details { ..spring(), title: "\u{fffc}" })
    studio = inherited_with((edit rows, ids) => {
      rows.names.put(ids[2], padded)
      rows.names.put(ids[3], "\u{fffc}")
      _ = rows.contests.update("spring", contest => { contest.details = untitled })
    })

    studio.bo.send(Server.entries.enter(studio.id))
    expect studio.bo.send(Server.standings.list(studio.id)).any(it => it.name == padded)
    expect signed_in("cy").send(Server.account.me()).name == "\u{fffc}"
    briefed = Details { ..untitled, brief: "Rice bowls" }
    expect studio.meg.send(Server.contests.reword(studio.id, Edit.of(untitled, briefed))) == briefed
    expect studio.meg.send(Server.people.rename(studio.bo_id, Edit.of(padded, "bo"))) == "bo"
  })
}

test "a saved contest has no marks, and a manager who is in it challenges but can't referee" {
  play(() => {
    at = Clock.now()
    studio = inherited_with((edit rows, ids) => {
      rows.entries.insert(("spring", ids[2]), Entry { entered_at: at })
      thrown: [List<Measurement>] = [
        [size(60, 130)],
        [size(70, 140), size(71, 141), size(72, 140), size(70, 142)],
        [size(80, 150), size(83, 150), size(80, 153), size(81, 151)],
      ]

      for i, sizes in thrown {
        for j, measured in sizes {
          readings: List<Reading> = [Reading { size: measured, measurer_id: ids[3], at }]
          rows.bowls.insert(("spring", ids[i], j + 1), Bowl { counted_by: ids[3], readings })
        }
      }
    })

    (meg, admin, first) = (studio.meg, signed_in("admin"), studio.anns(1))
    listed = meg.send(Server.standings.list(studio.id))
    expect listed.map(it => it.name) == ["ann", "bo", "meg"]
    expect listed.map(it => it.placing?.set.score()) == [4, 6, none]
    shown = meg.send(Server.boards.list(studio.id)).flat_map(board => board.bowls)
    expect shown.size == 9 and shown.all(it => it.version.mark is :unmarked and not it.may_rule)
    expect studio.left(meg) == 2 and studio.left(studio.ann) == 2 and studio.left(studio.bo) == 2

    studio.challenge(meg, first)
    expect not meg.send(Server.contests.overview(studio.id)).may_referee
    expect studio.dismiss(meg, first) fails e and e.message.starts_with("Only a referee")
    for bowl in shown {
      expect studio.rule(meg, bowl.id, size(70, 140)) fails e
        and e.message.starts_with("Only a referee")
    }

    studio.dismiss(admin, first)
    for bowl in shown { studio.rule(admin, bowl.id, size(70, 140)) }
    studio.close()
  })
}

test "a saved log names no other bowl, and its bowl can be swapped" {
  play(() => {
    studio = inherited()
    add(studio.ann, studio.anns_slot(2))
    (first, second) = (studio.anns(1), studio.anns(2))
    expect studio.swap(studio.bo, first, second) fails e
      and e.message.ends_with("Ask another member.")
    studio.swap(studio.meg, first, second)
    log = studio.anns_card().log
    expect log[..12].all(it => it.swapped_with is none)
    expect log[12..].map(it => it.swapped_with) == ["ann's bowl 2", "ann's bowl 1"]
    expect studio.shown(first).size is none and studio.shown(second).size == size(81, 140)
  })
}
