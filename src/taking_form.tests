// The end time in the form for taking a thing, while the clock moves on.
import test_tabs { BrowserTab, css }
import time
import server/scenarios { move_clock, wait }
import ./helpers { at, choose_room, set_clock, set_zone, until_field }
import ./school { School, at_school }

with scenarios, test_tabs

const refusal = "Choose a time after now, and no later than midnight."

fn form_for_the_gym(school: School) -> BrowserTab {
  tab = school.ann.open_tab("/things/{school.ladder}")
  tab.click("I'm taking it")
  choose_room(tab, "Gym")
  tab
}

test "ten minutes later, a typed time is as it was, and an untouched one has moved on" {
  set_time_limit(120s)
  (typed, shown, holder) = each(
    ("10:05", "10:05", "ann Gym 10:05"),
    ("", "10:10", "ann Gym 10:10"),
    ("09:05", "09:05", "nobody"),
  )
  at_school(school => {
    tab = form_for_the_gym(school)
    if typed != "" { tab.type(css(until_field), typed) }
    tab.focus("A hint for the next person")
    wait(10m)
    expect tab.value(css(until_field)) == shown
    tab.click("Take it")
    expect school.holder() == holder and tab.is_visible(refusal) == (holder == "nobody")
  })
}

test "a time that was typed before midnight is refused after it, and the form takes another" {
  at_school(school => {
    set_clock("23:58")
    tab = form_for_the_gym(school)
    tab.type(css(until_field), "23:59")
    wait(3m)
    tab.click("Take it")
    expect school.holder() == "nobody" and school.plan().latest.is_empty()
    expect tab.is_visible(refusal) and tab.value("Where is it going?") == "Gym"

    tab.type(css(until_field), "00:30")
    tab.click("Take it")
    expect school.holder() == "ann Gym 0:30"
  })
}

test "an untouched time follows the clock past midnight" {
  at_school(school => {
    set_clock("23:58")
    tab = form_for_the_gym(school)
    wait(3m + 5s)  // The page hears the time every two seconds.
    expect tab.value(css(until_field)) == "01:01"
    tab.click("Take it")
    expect school.holder() == "ann Gym 1:01"
  })
}

test "a time is typed a key at a time, and the form isn't sent with half of one" {
  at_school(school => {
    tab = form_for_the_gym(school)
    tab.press_in(css(until_field), "backspace")
    wait(1m + 5s)
    tab.click("Take it")
    expect school.holder() == "nobody"

    tab.focus("A hint for the next person")
    tab.focus(css(until_field))
    for key in ["1", "1", "4", "5"] { tab.press(key) }
    tab.click("Take it")
    expect school.holder() == "ann Gym 11:45"
  })
}

test "no time can be typed until the page knows the school's day" {
  at_school(school => {
    tab = school.ann.open_tab("/things/{school.ladder}")
    tab.set_network(:offline)
    tab.click("I'm taking it")
    expect tab.is_disabled(css(until_field))
    tab.set_network(:ok)
    wait(10s)
    expect tab.is_enabled(css(until_field)) and tab.value(css(until_field)) == "10:00"
  })
}

test "a time that the clocks skip is refused, and not turned into another" {
  at_school(school => {
    set_zone(school.custodian, "America/New_York")
    set_clock("01:00", offset: "-05:00")
    move_clock(24h * 13)  // That night they go from 02:00 to 03:00.
    tab = form_for_the_gym(school)
    tab.type(css(until_field), "02:30")
    tab.click("Take it")
    expect school.holder() == "nobody"
      and tab.is_visible("The clocks skip that time. Choose another.")
  })
}

// The school is in UTC.
fn on_the_clocks(moment: Moment) -> Text { "{moment}"[11..16] }

fn on_the_same_day(clock: Str, now: Moment) -> Moment {
  moment = at("{time.date(now)}T{clock}:00Z")
  if clock == "00:00" { moment + 24h } else { moment }
}

// The form is open for four minutes. Times of about an hour ahead meet the one that it offers.
test "a taking ends at the time that was typed, on the day it was typed, or isn't saved" {
  set_time_limit(120s)
  (start, typed_after) = (each("09:00", "22:58", "23:58"), each(0, 2))
  ahead = each(1m, 2m, 3m, 60m, 61m)
  at_school(school => {
    set_clock(start)
    opened_at = Clock.now().round_down(1m)
    (typed_at, sent_at) = (opened_at + 1m * typed_after, opened_at + 4m)
    typed = on_the_clocks(typed_at + ahead)
    tab = form_for_the_gym(school)
    for minute in 0..=4 {
      if minute > 0 { move_clock(opened_at + 1m * minute - Clock.now()) }
      wait(3s)
      if minute == typed_after {
        tab.type(css(until_field), typed)
        tab.focus("A hint for the next person")
      }
    }

    expect tab.value(css(until_field)) == typed
    tab.click("Take it")
    end = on_the_same_day(typed, typed_at)
    expect school.plan().latest.map(report => report.handling)
      == if end > sent_at { [some(:taken(end))] } else { [] }
    expect tab.is_visible(refusal) == (end <= sent_at)
  })
}
