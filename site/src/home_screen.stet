// The first screen, which lists the studio's contests.
import icons { Icon }
import locale
import ../../src/account
import ../../src/contests { Listing }
import ./contest_forms { PlanDialog }
import ./layout { Shell }
import ./lineup { HowItWorks }
import ./outlines { EmptyShelf, Scale, Shelf, glaze_of }
import ./stage_panel { StageBadge }
import ./standing_views { verdict }

view HomeScreen() at "/" in Shell {
  live listings = await Server.contests.list()
  live me = await Server.account.me()
  var is_planning = false

  <header>
    <hgroup>
      <h1>"Matching Bowls Throwdown"</h1>
      <p>"One hour, ten bowls. Your four most alike are the ones that count."</p>
    </hgroup>
    if @me.is_manager {
      <button class="primary" on.click={@is_planning = true}>
        <Icon name={icons.plus}/>"Plan a contest"
      </button>
    }
  </header>
  if @listings.is_empty() {
    <div class="empty">
      <h2>"No contests yet"</h2>
      <p>"When a studio manager plans one, it will be here for everyone to enter."</p>
    </div>
  }
  <div class="contest-cards">
    for listing in @listings { <ContestCard listing={listing}/> }
  </div>
  <HowItWorks/>
  if @is_planning { <PlanDialog on.close={@is_planning = false}/> }
}

view ContestCard(listing: Listing) {
  <article class="card contest-card">
    if listing.leaders.first() is some(leader) and leader.placing is some(placing) {
      <div class="showcase glaze-{glaze_of(leader.name)}">
        <Shelf set={placing.set} scale={Scale.for_sets([placing.set])}/>
      </div>
    } else {
      <div class="showcase"><EmptyShelf/></div>
    }
    <h2><a class="cover" href="/contests/{listing.id}">{listing.details.title}</a></h2>
    <StageBadge stage={listing.stage}/>
    <p class="muted facts">
      "{locale.date(listing.details.day)} · {listing.potter_count.with_noun("potter", "potters")}"
      if listing.has_entered { ", including you" }
    </p>
    <p class="news">{news_of(listing)}</p>
  </article>
}

fn news_of(listing: Listing) -> Text {
  if listing.stage is :closed { return verdict(listing.leaders) }
  if listing.stage is :planned { return "The wheels are waiting" }
  best = listing.leaders.first()?.placing else return "Nobody has a set of four yet"
  verb = if listing.leaders.size == 1 { "leads" } else { "share the lead" }
  "{locale.list(listing.leaders.map(it => it.name))} {verb}, with a score of {best.set.score()} mm"
}
