// Says where a contest has got to, and what comes next.
import icons { Icon }
import widgets/dialog
import ../../share/contest { Stage, throwing_time }
import ../../src/contests { Overview }
import ../../src/entries
import ../../src/standings { Standing }
import ./close_dialog { CloseButton }
import ./standing_views { verdict }

pub view StageBadge(stage: Stage) {
  <span
    class="badge"
    class.success={stage is :planned}
    class.primary={stage is :throwing}
    class.warning={stage is :measuring}
  >
    {stage.label}
  </span>
}

pub view StagePanel(contest: Overview, standings: [Standing]) {
  <div class="stage-panel">
    match contest.stage {
      :planned => <Notice title="The wheels are waiting">
        "The hour begins when a studio manager starts the clock."
      </Notice>
      :throwing => {
        <Countdown time_left={contest.time_left}/>
        <Notice title="The wheels are turning">
          "Add each bowl as it comes off the wheel, since none can be added after the hour. Measuring can wait."
        </Notice>
      }
      :measuring => <Notice title="Time's up. Out with the calipers!">
        "Measure each other's bowls until a manager closes the contest."
      </Notice>
      :closed => {
        <Icon class="trophy" name={icons.trophy}/>
        <Notice title={verdict(standings)}>
          "The contest is closed, and these results are final."
        </Notice>
      }
    }
    <EntryButton contest={contest}/>
    if contest.may_start { <StartButton id={contest.id}/> }
    if contest.may_close { <CloseButton contest={contest}/> }
    if contest.entry_notice is some(notice) { <p class="muted">{notice}</p> }
    if contest.challenges_left is some(left) {
      <p class="muted">"You have {left.with_noun("challenge", "challenges")} left."</p>
    }
  </div>
}

view Notice(title: Str, children: view()) { <hgroup><h2>{title}</h2><p>children()</p></hgroup> }

view EntryButton(contest: Overview) {
  if contest.may_withdraw {
    <button class="ghost" on.click={await Server.entries.withdraw(contest.id)}>"Withdraw"</button>
  } else if contest.may_enter {
    <button class="primary" on.click={await Server.entries.enter(contest.id)}>
      "Enter the contest"
    </button>
  }
}

view StartButton(id: Text) {
  <button
    class="primary"
    on.click={
      if await dialog.confirm(
        "Start the hour now?",
        "The clock can't be paused or reset.",
        accept: "Start",
      ) {
        await Server.contests.start(id)
      }
    }
  >
    <Icon name={icons.timer}/>"Start the clock"
  </button>
}

// The server sends the time that's left every few seconds, and this ticks in between.
view Countdown(time_left: Duration) {
  var left = time_left
  live seconds = @left.ms().ceil_div(1000)

  task tick {
    restart on time_left

    heard_at = Clock.monotonic()
    loop {
      @left = max(0s, time_left - (Clock.monotonic() - heard_at))
      await sleep(200ms)
    }
  }

  <div class="countdown" class.nearly-over={@left <= 5m}>
    <span role="timer">"{(@seconds / 60).zero_pad(2)}:{(@seconds % 60).zero_pad(2)}"</span>
    <progress aria-label="Time left" max={throwing_time.ms() / 1000} value={@seconds}></progress>
  </div>
}
