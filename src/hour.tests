// The hour goes by the machine's clock, which can be set to any time.
import calls { Seen }
import server/scenarios { kill, move_clock, start, wait }
import ./boards
import ./bowls
import ./contests
import ./entries
import ./main { play }
import ./studio { Studio, add, throwing }

type Minutes = Int where 1 <= it <= 90
type Event = time_passes(Minutes) | set_forward(Minutes) | set_back(Minutes) | restart

// Tries all that the hour allows, and leaves the contest as it was.
fn expect_hour(studio: Studio, minutes_left: Int) {
  (ann, is_on) = (studio.ann, minutes_left > 0)
  overview = ann.send(Server.contests.overview(studio.id))
  expect overview.stage == if is_on { :throwing } else { :measuring }
  expect overview.time_left.ms().ceil_div(60_000) == minutes_left
  expect ann.send(Server.contests.list())[0].stage == overview.stage
  expect (ann.send(Server.boards.list(studio.id))[0].to_count is not none) == is_on

  replies = [
    ann.post_call(Server.bowls.take_back(Seen.of(studio.anns(1)))),
    ann.post_call(Server.bowls.count(studio.anns_slot(if is_on { 1 } else { 2 }))),
    studio.bo.post_call(Server.entries.withdraw(studio.id)),
    studio.bo.post_call(Server.entries.enter(studio.id)),
  ]

  for reply in replies {
    expect if is_on { reply.status() == 200 } else { reply.contains("The hour is over") }
  }
}

// Returns how many minutes later the clock then reads.
fn undergo(event: Event) -> Int {
  match event {
    :time_passes(minutes) => {
      wait(1m * minutes)
      minutes
    }
    :set_forward(minutes) => {
      move_clock(1m * minutes)
      minutes
    }
    :set_back(minutes) => {
      move_clock(-1m * minutes)
      -minutes
    }
    :restart => {
      kill()
      start([])
      0
    }
  }
}

test "the hour ends for good when the clock first reaches its end" (
  early: [Event; 4],
  late: [Event; 8],
) with scenarios {
  set_time_limit(2m)
  play(() => {
    studio = throwing()
    add(studio.ann, studio.anns_slot(1))
    var minutes_left = 60
    for event in early {
      minutes_left -= undergo(event) + undergo(:time_passes(1))
      expect_hour(studio, max(minutes_left, 0))
      if minutes_left <= 0 { break }
    }

    if minutes_left > 0 { wait(1m * minutes_left + 3s) }
    for event in late {
      _ = undergo(event)
      expect_hour(studio, 0)
    }
  })
}
