// The first screen, which lists the studio's contests.
import icons { Icon }
import locale
import ../../src/account
import ../../src/contests { Listing }
import ./contest_forms { PlanDialog }
import ./layout { Shell }
import ./stage_panel { StageBadge }

view HomeScreen() at "/" in Shell {
  live listings = await Server.contests.list()
  live me = await Server.account.me()
  var is_planning = false

  <header>
    <hgroup>
      <h1>"Matching Bowls Throwdown"</h1>
      <p>"One hour, ten bowls. Your four most alike are the ones that count."</p>
    </hgroup>
    if @me.is_manager {
      <button class="primary" on.click={@is_planning = true}>
        <Icon name={icons.plus}/>"Plan a contest"
      </button>
    }
  </header>
  if @listings.is_empty() {
    <div class="empty">
      <h2>"No contests yet"</h2>
      <p>"When a studio manager plans one, it will be here for everyone to enter."</p>
    </div>
  }
  <div class="contest-cards">
    for listing in @listings { <ContestCard listing={listing}/> }
  </div>
  if @is_planning { <PlanDialog on.close={@is_planning = false}/> }
}

view ContestCard(listing: Listing) {
  <article class="card contest-card">
    <h2><a class="cover" href="/contests/{listing.id}">{listing.details.title}</a></h2>
    <p class="row">
      <span class="muted">{locale.date(listing.details.day)}</span>
      <StageBadge stage={listing.stage}/>
    </p>
  </article>
}
