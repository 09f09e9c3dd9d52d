import test_tabs { open_blank_tab }
import server/scenarios
import ./helpers { at, sign_in_by_form, signed_in }
import ./main { play }

test "a day runs from midnight to midnight at the school, even when the clocks change" {
  chicago = tzdata.load("America/Chicago") else never
  day = day_around(at("2027-03-15T02:00:00Z"), chicago)
  expect day == Day { start: at("2027-03-14T06:00:00Z"), end: at("2027-03-15T05:00:00Z") }
  expect day.has(day.start) and not day.has(day.end)
}

// Until 2011, Newfoundland's clocks went back from 00:01 to 23:01.
test "a day has the present moment, even when the clocks go back across midnight" {
  newfoundland = tzdata.load("America/St_Johns") else never
  expect day_around(at("2010-11-07T03:00:00Z"), newfoundland)
    == Day { start: at("2010-11-07T02:30:00Z"), end: at("2010-11-08T03:30:00Z") }
}

test "the custodian chooses a time zone, which has to be a real one" with scenarios, test_tabs {
  play(() => {
    custodian = signed_in("admin")
    expect custodian.send(Server.school_day.set_time_zone(Edit<Text?>.of(none, "Narnia"))) fails e
      and e.message == "Choose a time zone from the list."

    tab = custodian.open_tab("/setup/clock")
    tab.type("The school's time zone", "chicago")
    tab.click("America/Chicago")
    tab.click("Save")
    expect custodian.send(Server.school_day.time_zone()) == "America/Chicago"
  })
}

test "until there's a time zone, the device's is suggested" with scenarios, test_tabs {
  play(() => {
    custodian = signed_in("admin")
    tab = open_blank_tab()
    tab.set_time_zone("Europe/Berlin")
    tab.visit("/setup/clock")
    sign_in_by_form(tab, "admin", "a-password")
    tab.click("Save")
    expect custodian.send(Server.school_day.time_zone()) == "Europe/Berlin"
  })
}
