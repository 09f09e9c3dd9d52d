// The end time in the form for taking a thing, while the clock moves on.
import test_tabs { BrowserTab, css }
import time
import server/scenarios { move_clock, wait }
import ./crew { Crew, set_clock, with_crew }
import ./takings { choose_room, until_field }

with scenarios, test_tabs

const refusal = "Choose a time after now, and no later than midnight."

fn form_for_the_gym(crew: Crew) -> BrowserTab {
  tab = crew.ann.client.open_tab("/things/{crew.ladder}")
  tab.click("I'm taking it")
  choose_room(tab, "Gym")
  tab
}

test "ten minutes later, a typed time is as it was, and an untouched one has moved on" {
  (typed, shown, holder) = each(
    ("10:05", "10:05", "ann Gym 10:05"),
    ("", "10:10", "ann Gym 10:10"),
    ("09:05", "09:05", "nobody"),
  )
  with_crew(crew => {
    tab = form_for_the_gym(crew)
    if typed != "" { tab.type(css(until_field), typed) }
    tab.focus("A hint for the next person")
    wait(10m)
    expect tab.value(css(until_field)) == shown
    tab.click("Take it")
    expect crew.holder() == holder and tab.is_visible(refusal) == (holder == "nobody")
  })
}

test "a time that was typed before midnight is refused after it, and the form takes another" {
  with_crew(crew => {
    set_clock("23:58")
    tab = form_for_the_gym(crew)
    tab.type(css(until_field), "23:59")
    wait(3m)
    tab.click("Take it")
    expect crew.holder() == "nobody" and crew.plan().latest.is_empty()
    expect tab.is_visible(refusal) and tab.value("Where is it going?") == "Gym"

    tab.type(css(until_field), "00:30")
    tab.click("Take it")
    expect crew.holder() == "ann Gym 0:30"
  })
}

test "an untouched time follows the clock past midnight" {
  with_crew(crew => {
    set_clock("23:58")
    tab = form_for_the_gym(crew)
    wait(3m + 5s)  // The page hears the time every two seconds.
    expect tab.value(css(until_field)) == "01:01"
    tab.click("Take it")
    expect crew.holder() == "ann Gym 1:01"
  })
}

test "a time that the clocks skip is refused, and not turned into another" {
  with_crew(crew => {
    crew.set_zone("America/New_York")
    set_clock("01:00", offset: "-05:00")
    move_clock(24h * 13)  // That night they go from 02:00 to 03:00.
    tab = form_for_the_gym(crew)
    tab.type(css(until_field), "02:30")
    tab.click("Take it")
    expect crew.holder() == "nobody"
      and tab.is_visible("The clocks skip that time. Choose another.")
  })
}

// Times to type, from the present minute. Those near an hour meet the time that's offered.
table Choice | ahead: Duration {
  now        | 0m
  soon       | 2m
  offered    | 60m
  next       | 61m
  later      | 62m
}

type Pause = Int where 0 <= it <= 3  // in minutes
data Step { typed: Choice?, pause: Pause }
type Steps = List<Step> where 1 <= it.size <= 3

// The school is in UTC.
fn on_the_clocks(moment: Moment) -> Text { "{moment}"[11..16] }

fn on_the_same_day(clock: Str, now: Moment) -> Moment {
  moment = time.parse("{time.date(now)}T{clock}:00Z") else never
  if clock == "00:00" { moment + 24h } else { moment }
}

test "a taking ends at the time last typed, on the day it was typed, or isn't saved" (
  steps: Steps,
) {
  set_time_limit(120s)
  start = each("09:00", "22:58", "23:58")
  with_crew(crew => {
    set_clock(start)
    tab = form_for_the_gym(crew)
    var now = Clock.now().round_down(1m), typed_end: Moment? = none
    for Step { typed, pause } in steps {
      if typed is some(choice) {
        clock = on_the_clocks(now + choice.ahead)
        tab.type(css(until_field), clock)
        tab.focus("A hint for the next person")
        typed_end = on_the_same_day(clock, now)
      }

      for _ in 0..pause {
        now += 1m
        move_clock(now - Clock.now())
        wait(3s)
      }
    }

    end = typed_end else min(now + 1h, on_the_same_day("00:00", now))
    expect tab.value(css(until_field)) == on_the_clocks(end)
    tab.click("Take it")
    expect crew.plan().latest.map(report => report.handling)
      == if end > now { [some(:taken(end))] } else { [] }
    expect tab.is_visible(refusal) == (end <= now)
  })
}
