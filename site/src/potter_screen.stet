// A potter's scorecard: their chosen set, why it was chosen, and who measured what.
import icons { Icon }
import ../../src/potters
import ../../src/ranking { Placing }
import ./challenge_log { ChallengeLog }
import ./layout { Shell }
import ./measurement_log { MeasurementLog }
import ./outlines { Overlay, Scale, Shelf, glaze_of }
import ./size_plot { SizePlot }

view PotterScreen(id: Text, potter_id: Text) at "/contests/{id}/potters/{potter_id}" in Shell {
  live card = await Server.potters.scorecard(id, potter_id)
  live standing = @card.standing

  <title>"{@standing.name} in {@card.contest_title}"</title>
  <header>
    <h1>{@standing.name}</h1>
    <a class="button ghost" href="/contests/{id}?show=standings">
      <Icon name={icons.arrow_left}/><span class="clipped">{@card.contest_title}</span>
    </a>
  </header>
  if @standing.placing is some(placing) {
    scale = Scale.for_sets([placing.set])
    <Figures placing={placing} ranked_count={@card.ranked_count}/>
    <div class="stack glaze-{glaze_of(@standing.name)}">
      <div class="card stack">
        <h2>"The tightest four"</h2><Shelf set={placing.set} scale={scale}/>
      </div>
      <div class="pair">
        <div class="card stack">
          <hgroup>
            <h2>"All four, overlaid"</h2><p>"A perfect set would look like a single line."</p>
          </hgroup>
          <div class="overlay large"><Overlay set={placing.set} scale={scale}/></div>
        </div>
        <div class="card stack">
          <hgroup>
            <h2>"Why these four"</h2>
            <p>"Each dot is a bowl. No other four fit in a tighter box."</p>
          </hgroup>
          <SizePlot bowls={@standing.measured} set={placing.set}/>
        </div>
      </div>
    </div>
  } else {
    <p class="alert">
      "Unranked, with {@standing.measured.size.with_noun("measured bowl", "measured bowls")}. It takes four to make a set."
    </p>
  }
  if not @card.challenges.is_empty() {
    <section class="challenges">
      <h2>"Challenges"</h2><ChallengeLog lines={@card.challenges}/>
    </section>
  }
  <section>
    <h2>"Every measurement"</h2>
    <MeasurementLog log={@card.log} set={@standing.placing?.set}/>
  </section>
}

view Figures(placing: Placing, ranked_count: Int) {
  <dl class="stats">
    <div><dt>"Place"</dt><dd>"{placing.place} of {ranked_count}"</dd></div>
    <div><dt>"Score"</dt><dd>"{placing.set.score()} mm"</dd></div>
    <div><dt>"Height range"</dt><dd>"{placing.set.height_range()} mm"</dd></div>
    <div><dt>"Width range"</dt><dd>"{placing.set.width_range()} mm"</dd></div>
  </dl>
}
