// The first screen, which lists the studio's contests.
import editing { Draft }
import locale
import ../../share/contest { Details }
import ../../src/account
import ../../src/contests
import ./layout { Field, Shell }

view HomeScreen() at "/" in Shell {
  live listings = await Server.contests.list()
  live me = await Server.account.me()

  <header>
    <h1>"Contests"</h1>
  </header>
  if @listings.is_empty() { <p class="empty">"No contests yet"</p> }
  <ul class="list">
    for listing in @listings {
      <li><h3>{listing.details.title}</h3> {locale.date(listing.details.day)}</li>
    }
  </ul>
  if @me.is_manager { <PlanForm/> }
}

view PlanForm() {
  var draft = Draft<Details>.blank()

  <form
    edits={edit @draft}
    key={1}
    on.submit={
      _ = await Server.contests.plan(form)
      form.reset()
    }
  >
    <Field label="Name" value={edit @draft.title} required/>
    <Field label="Day" type="date" value={edit @draft.day} required/>
    <button class="primary">"Announce it"</button>
  </form>
}
