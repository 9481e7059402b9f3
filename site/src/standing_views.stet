// The standings, with each potter's chosen set.
import locale
import ../../share/bowl { MatchingSet }
import ../../src/ranking { Placing }
import ../../src/standings { Standing }
import ./outlines { Overlay, Scale, Shelf, glaze_of }
import ./wording { ScorecardLink }

// Says who wins on these standings.
pub fn verdict(standings: [Standing]) -> Text {
  best = standings.first()?.placing else return "Nobody has a set of four"
  winners = standings.filter(it => it.placing?.place == 1).map(it => it.name)
  verb = if winners.size == 1 { "wins" } else { "share the win" }
  "{locale.list(winners)} {verb}, with a score of {best.set.score()} mm"
}

pub view Standings(contest_id: Str, standings: [Standing]) {
  live scale = Scale.for_sets(standings.filter_map(standing => standing.placing?.set))
  live unranked = standings.filter(standing => standing.placing is none)

  if @unranked.size == standings.size {
    <p class="empty">"Nobody is ranked. It takes four measured bowls to make a set."</p>
  } else {
    <p class="muted">
      "A score is the height range plus the width range of a potter's tightest four. The lowest wins."
    </p>
    <ol class="standings">
      for standing in standings {
        placing = standing.placing else continue
        <RankedRow contest_id={contest_id} standing={standing} placing={placing} scale={@scale}/>
      }
    </ol>
  }
  if not @unranked.is_empty() {
    <Unranked contest_id={contest_id} standings={@unranked}/>
  }
}

view RankedRow(contest_id: Str, standing: Standing, placing: Placing, scale: Scale) {
  <li class="card standing glaze-{glaze_of(standing.name)}">
    <span class="place place-{placing.place}">{placing.place}</span>
    <div class="who">
      <h3>
        <ScorecardLink
          class="cover"
          contest_id={contest_id}
          potter_id={standing.potter_id}
          name={standing.name}
        />
      </h3>
      if standing.is_own { <span class="badge">"You"</span>" " }
      if standing.is_verified { <span class="badge success">"Verified"</span> }
    </div>
    <Shelf set={placing.set} scale={scale}/>
    <figure class="overlay">
      <Overlay set={placing.set} scale={scale}/>
      <figcaption>"All four, overlaid"</figcaption>
    </figure>
    <Score set={placing.set}/>
  </li>
}

view Score(set: MatchingSet) {
  <p class="score">
    <strong>"{set.score()} " <small>"mm"</small></strong>
    <span class="muted">"{set.height_range()} height + {set.width_range()} width"</span>
  </p>
}

view Unranked(contest_id: Str, standings: [Standing]) {
  <div class="unranked">
    <h2>"Unranked"</h2>
    <ul class="list">
      for standing in standings {
        <li>
          <div>
            <ScorecardLink
              contest_id={contest_id}
              potter_id={standing.potter_id}
              name={standing.name}
            />
          </div>
          <span class="muted">"{standing.measured.size} measured, 4 needed"</span>
        </li>
      }
    </ul>
  </div>
}
