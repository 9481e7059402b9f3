// A contest's standings. They're worked out from the bowls each time, so no saved score can go
// stale.
import extra/text_order
import server/backend { User }
import ../share/bowl { MeasuredBowl }
import ./access { Member }
import ./account
import ./judging { are_the_measured, is_verified }
import ./ranking { Placing }
import ./rows
import ./scoring { are_in_number_order, is_best_of }
import ./state { State }

pub data Standing {
  key potter_id: Text,
  name: Text,
  is_own: Bool,
  measured: List<MeasuredBowl>,
  placing: Placing? = none,
  is_verified: Bool = false,  // All four bowls of the set have rulings.
}

export query list(user: User, db: State, contest_id: Text) -> List<Standing> {
  claim if succeeds {
    are_right(db, contest_id, result) and are_listed_by_place(result)
  }

  of_contest(db, access.member(user), contest_id)
}

// The ranked potters come first. Those who tie, and the unranked, are in order of name.
pub fn of_contest(db: State, member: Member, contest_id: Str) -> List<Standing> {
  claim are_right(db, contest_id, result) and are_listed_by_place(result)
  claim every it in result { it.is_own == (it.potter_id == member.id) }

  var standings = rows.potters(db, member, contest_id).map(potter_id => Standing {
    potter_id,
    name: account.name_of(db, potter_id),
    is_own: potter_id == member.id,
    measured: measured_bowls(db, member, contest_id, potter_id),
  })

  add_placings(edit standings)
  checked = standings.map(standing => Standing {
    ..standing,
    is_verified: standing.placing is some(placing) and placing.set.bowls.all(bowl => {
      rows.is_ruled(db, member, (contest_id, standing.potter_id, bowl.number))
    }),
  })

  prove identical(checked.map(it => it.placing), standings.map(it => it.placing))
  prove are_right(db, contest_id, checked)
  in_order(checked)
}

fn measured_bowls(
  db: State,
  member: Member,
  contest_id: Str,
  potter_id: Str,
) -> List<MeasuredBowl> {
  claim are_the_measured(db, contest_id, potter_id, result)

  rows.bowls(db, member, contest_id, potter_id).filter_map(((number, saved)) => {
    saved.size().map(size => MeasuredBowl { number, height: size.height, width: size.width })
  })
}

fn add_placings(edit standings: List<Standing>) {
  proved require every it in standings { are_in_number_order(it.measured) }
  claim standings.size == old standings.size
  claim every i, it in standings {
    identical(it, Standing { ..(old standings)[i], placing: it.placing })
  }

  claim every it in standings { is_best_of(it.measured, it.placing?.set) }
  claim are_placed(standings)

  placings = ranking.rank(standings.map(standing => standing.measured))
  for i, placing in placings { standings[i].placing = placing }
  prove identical(standings.map(it => it.placing), placings)
}

fn in_order(take standings: List<Standing>) -> List<Standing> {
  claim is_permutation(result, old standings) and are_listed_by_place(result)

  standings.sort_by(standing => text_order.sort_key(standing.name))
  standings.sorted_by(standing => (standing.placing is none, standing.placing?.place else 0))
}

// ## What the claims mean

// Everyone who has entered is listed once, with their own name, bowls, set and place.
pub spec fn are_right(db: State, contest_id: Str, standings: [Standing]) -> Bool {
  has_the_entrants = every id: Text {
    standings.any(it => it.potter_id == id) == (db.entries.row((contest_id, id)) is not none)
  }

  has_the_entrants
    and standings.all_distinct(it => it.potter_id)
    and standings.all(it => is_right(db, contest_id, it))
    and are_placed(standings)
}

pub spec fn is_right(db: State, contest_id: Str, standing: Standing) -> Bool {
  standing.name == (db.names.row(standing.potter_id) else "Someone")
    and are_the_measured(db, contest_id, standing.potter_id, standing.measured)
    and is_best_of(standing.measured, standing.placing?.set)
    and standing.is_verified
      == is_verified(db, contest_id, standing.potter_id, standing.placing?.set)
}

pub spec fn are_the_leaders(db: State, contest_id: Str, leaders: [Standing]) -> Bool {
  any everyone: List<Standing> {
    are_right(db, contest_id, everyone) and leaders == everyone.filter(it => it.placing?.place == 1)
  }
}

spec fn are_placed(standings: [Standing]) -> Bool {
  placings = standings.map(it => it.placing)
  every it in standings { ranking.follows_its_betters(it.placing, placings) }
}

// The page takes the winning score from the first row.
pub spec fn are_listed_by_place(standings: [Standing]) -> Bool {
  every i in 1..standings.size {
    if standings[i].placing is some(lower) {
      standings[i - 1].placing is some(higher) and higher.place <= lower.place
    }
  }
}
