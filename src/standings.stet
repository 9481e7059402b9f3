// A contest's standings. They're worked out from the bowls each time, so no saved score can go
// stale.
import extra/text_order
import server/backend { User }
import ../share/bowl { MeasuredBowl }
import ./access { Member }
import ./account
import ./ranking { Placing }
import ./state { Bowl, State }

pub data Standing {
  key potter_id: Text,
  name: Text,
  is_own: Bool,
  measured: List<MeasuredBowl>,
  placing: Placing? = none,
}

export query list(user: User, db: State, contest_id: Text) -> List<Standing> {
  of_contest(db, access.member(user), contest_id)
}

// The ranked potters come first. Those who tie, and the unranked, are in order of name.
pub fn of_contest(db: State, member: Member, contest_id: Str) -> List<Standing> {
  var standings = access.potters(db, member, contest_id).map(potter_id => Standing {
    potter_id,
    name: account.name_of(db, potter_id),
    is_own: potter_id == member.id,
    measured: only_measured(access.bowls(db, member, contest_id, potter_id)),
  })

  placings = ranking.rank(standings.map(standing => standing.measured))
  for i, placing in placings { standings[i].placing = placing }
  text_order.sort_by(edit standings, standing => standing.name)
  standings.sorted_by(standing => standing.placing?.place else Int.max_value())
}

fn only_measured(bowls: [(Int, Bowl)]) -> List<MeasuredBowl> {
  bowls.filter_map(((number, saved)) => {
    saved.size().map(size => MeasuredBowl { number, height: size.height, width: size.width })
  })
}
