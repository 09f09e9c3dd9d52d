// The fields in which people type part of a name to find it.
import test_tabs { BrowserTab, css }
import server/scenarios { wait }
import ./people
import ./records { Name }
import ./rooms
import ./school { School, at_school }
import ./school_day
import ./things { ThingDetails }

with scenarios

fn offered(tab: BrowserTab, field: Str, typed: Str) -> List<Text> {
  tab.type(field, typed)
  tab.texts(css("[role=option]")).sorted()
}

test "the report form offers every room that has what's typed, however many do" with test_tabs {
  set_time_limit(120s)
  at_school(school => {
    names = List.filled_by(400, number => Name("Room {number}"))
    school.custodian.send(Server.rooms.add(names, ""))
    tab = school.bo.open_tab("/things/{school.ladder}")
    tab.click("Report on any room")
    for typed in ["Room"] + List.filled_by(12, number => "{number}") {
      expect offered(tab, "Room", typed) == names.filter(name => name.contains(typed)).sorted()
    }
  })
}

test "the setup offers every time zone that has what's typed, however many do" with test_tabs {
  set_time_limit(120s)
  at_school(school => {
    names = school.custodian.send(Server.school_day.time_zones())
    tab = school.custodian.open_tab("/setup/clock")
    for typed in ["a", "america", "europe", "york"] {
      expect offered(tab, "The school's time zone", typed)
        == names.filter(name => name.lower_ascii().contains(typed)).sorted()
    }
  })
}

// Two words in either order, with and without spare spaces before, between and after them.
fn ways_to_type(first: Str, second: Str) -> List<Text> {
  var ways = List<Text>()
  for gap in [" ", "  "] {
    for words in ["{first}{gap}{second}", "{second}{gap}{first}"] {
      ways += ["{words}", " {words}", "{words} "]
    }
  }

  ways
}

test "every search field finds just what has all of the words, however they're spaced"
    with test_tabs {
  set_time_limit(120s)
  at_school(school => {
    school.custodian.send(Server.rooms.add(["Small gym", "Small hall"], ""))
    ladder = ThingDetails { name: "Tall ladder", home_id: school.room("Gym") }
    cart = ThingDetails { ..ladder, name: "Tall cart", kind: :cart }
    for details in [ladder, cart] { school.custodian.send(Server.things.add(details)) }

    tab = school.custodian.open_tab("/")
    for typed in ways_to_type("tall", "ladder") {
      tab.type("Search the things", typed)
      expect tab.texts(css(".things h2")) == ["Tall ladder"]
    }

    tab.visit("/rooms")
    for typed in ways_to_type("small", "gym") {
      tab.type("Search the rooms", typed)
      expect tab.texts(css(".tile")) == ["Small gym"]
    }

    tab.visit("/setup/clock")
    for typed in ways_to_type("new", "york") {
      expect offered(tab, "The school's time zone", typed) == ["America/New_York"]
    }

    hunt = school.bo.open_tab("/things/{school.ladder}")
    hunt.click("Report on any room")
    for typed in ways_to_type("small", "gym") {
      expect offered(hunt, "Room", typed) == ["Small gym"]
    }
  })
}

// ## The tables in Setup

// The Hall is closed, the cart is retired, Bo is disabled, and Di hasn't joined.
fn give_statuses(school: School) {
  custodian = school.custodian
  custodian.send(Server.rooms.set_open(school.room("Hall"), false))
  cart = ThingDetails { name: "Cart", kind: :cart, home_id: school.room("Store") }
  custodian.send(Server.things.add(cart))
  custodian.send(Server.things.set_in_use(custodian.send(Server.things.list())[0].id, false))
  custodian.send(Server.people.set_disabled(school.person("bo"), true))
  custodian.send(Server.people.invite("di", "di@example.com", :staff))
}

// Returns the names of the rows that are left.
fn found(tab: BrowserTab, typed: Str) -> List<Text> {
  tab.type(css("[type=search]"), typed)
  wait(1s)
  tab.texts(css("tbody tr > :first-child:not(:only-child)"))
}

test "the setup's tables find a row by its status" with test_tabs {
  at_school(school => {
    give_statuses(school)
    tab = school.custodian.open_tab("/setup/things")
    expect found(tab, "retired") == ["Cart"] and found(tab, "in use") == ["Ladder", "Projector"]

    tab.visit("/setup/people")
    expect found(tab, "invited") == ["di"] and found(tab, "disabled") == ["bo"]

    tab.visit("/setup/rooms")
    expect found(tab, "open") == ["Art", "Gym", "Library", "Store"]
      and found(tab, "closed gym").is_empty()
    expect found(tab, "closed") == ["Hall"] and found(tab, "hall closed") == ["Hall"]
    tab.click("Change Hall")
    tab.click("Reopen the room")
    expect found(tab, "closed").is_empty()
  })
}

test "each word that a row shows finds just the rows that show it, alone or beside a name"
    with test_tabs {
  set_time_limit(120s)
  list = each("rooms", "things", "people")
  at_school(school => {
    give_statuses(school)
    school.custodian.send(Server.rooms.add(["Lab"], "Annex"))
    school.custodian.send(Server.people.invite("ed", "ed@example.com", :custodian))
    school.custodian.send(Server.people.set_disabled(school.person("ed"), true))
    tab = school.custodian.open_tab("/setup/{list}")
    names = found(tab, "")
    rows = tab.texts(css("tbody tr")).map(row => row.lower_ascii())
    expect names.size == rows.size and rows.size >= 2

    for word in Set.of(rows.flat_map(row => row.split(' ').list().map(it => Text(it)))) {
      for typed in [copy word, "{names[0].lower_ascii()} {word}"] {
        var showing = List<Text>()
        for i, row in rows {
          if typed.split(' ').all(it => row.contains(it)) { showing.push(names[i]) }
        }

        expect (typed, found(tab, typed)) == (typed, showing)
      }
    }
  })
}
