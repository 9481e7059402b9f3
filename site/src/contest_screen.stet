// One contest, from its announcement to its result.
import calls
import icons { Icon }
import locale
import router
import widgets/dialog
import widgets/menus
import widgets/tabs
import ../../src/boards
import ../../src/contests { Overview }
import ../../src/standings
import ./board_views { Boards }
import ./checklist_views { Checklist }
import ./contest_forms { RewordDialog }
import ./layout { Shell }
import ./lineup { Entrants, HowItWorks }
import ./stage_panel { StageBadge, StagePanel }
import ./standing_views { Standings }

table Tab   | label: Str {
  bowls     | "Bowls"
  standings | "Standings"
  to_check  | "To check"
}

view ContestScreen(id: Text, edit show: Tab? = none) at "/contests/{id}" in Shell {
  live contest = await Server.contests.overview(id)
  live all_boards = await Server.boards.list(id)
  live all_standings = await Server.standings.list(id)
  live offered = Tab.all.filter(tab => tab is not :to_check or @contest.may_referee)
  live shown = @offered.first_where(tab => tab == @show)
    else if @contest.stage is :closed { Tab.standings } else { Tab.bowls }

  <title>{@contest.details.title}</title>
  <header class="contest-header">
    <hgroup>
      <h1>{@contest.details.title}</h1>
      <p class="row">
        {locale.date(@contest.details.day, :full)} <StageBadge stage={@contest.stage}/>
      </p>
    </hgroup>
    if @contest.may_reword { <ManageMenu contest={@contest}/> }
  </header>
  if not @contest.details.brief.is_blank() { <p class="brief">{@contest.details.brief}</p> }
  <StagePanel contest={@contest} standings={@all_standings}/>
  if @contest.stage is :planned {
    <Entrants boards={@all_boards}/>
    <HowItWorks/>
  } else {
    <tabs.Tabs
      id="parts"
      aria-label="Parts of the contest"
      items={@offered}
      selected={@shown}
      on.select={@show = value}
    >
      view label(tab) { {tab.label} }
    </tabs.Tabs>
    <tabs.Panel id="parts" class="stack">
      match @shown {
        :bowls => <Boards boards={@all_boards} standings={@all_standings}/>
        :standings => <Standings contest_id={id} standings={@all_standings}/>
        :to_check => <Checklist contest_id={id} boards={@all_boards}/>
      }
    </tabs.Panel>
  }
}

view ManageMenu(contest: Overview) {
  live decision = calls.deciding_on(contest.stage)
  var is_editing = false

  action delete() {
    skip if running

    question = "Delete {contest.details.title}?"
    if await dialog.confirm(
      question,
      "This can't be undone.",
      accept: "Delete",
      is_destructive: true,
    ) {
      await Server.contests.delete(contest.id, @decision.seen)
      router.push("/")
    }
  }

  <menus.Menu class="ghost">
    view label() { <Icon name={icons.settings_2}/><span>"Manage"</span> }
    <menus.MenuItem on.click={@is_editing = true}>"Edit details"</menus.MenuItem>
    if contest.may_delete {
      <menus.MenuItem on.click={delete()}>"Delete contest"</menus.MenuItem>
    }
  </menus.Menu>
  if @is_editing {
    <RewordDialog id={contest.id} details={contest.details} on.close={@is_editing = false}/>
  }
}
