import test_tabs { BrowserTab, css, open_tab }
import server/scenarios { becomes_true, wait }
import ./helpers { set_zone, sign_in_by_form }
import ./main { play }
import ./records { Name }
import ./reports
import ./rooms
import ./school { School, at_school }
import ./things

with scenarios

fn route(tab: BrowserTab) -> Text { tab.texts(css(".stop strong")).join(" ") }

// The ladder has turned up three times in the Library, twice in the Gym, and last in the Hall.
fn bo_hunts(school: School) -> BrowserTab {
  school.reports_each(school.ann, :seen, ["Library", "Gym", "Library", "Gym", "Library", "Hall"])
  _ = school.ann.send(Server.reports.add(school.projector, school.room("Art"), :seen))
  school.bo.open_tab("/things/{school.ladder}")
}

test "the first hunt in README.md goes as it says" with test_tabs {
  play(() => {
    tab = open_tab("/")
    sign_in_by_form(tab, "admin", "a-password")
    tab.click("List the rooms")
    tab.click("Add rooms")
    for room in ["Gym", "Hall", "Store"] {
      tab.type("Names", room)
      tab.press("enter")
    }

    tab.click("Add")
    tab.click("Things")
    tab.click("Add a thing")
    tab.type("Name", "Ladder")
    tab.type("Where it's kept", "Store")
    tab.click("Add")

    tab.click("Find")
    tab.click(css(".thing"))
    expect route(tab) == "Store Gym Hall"
    tab.click("Not here in Store")
    expect route(tab) == "Gym Hall Store"
    tab.click("Found it in Hall")
    expect route(tab) == "Hall Gym Store"
  })
}

test "the last known room is first, and the others follow by their finds" with test_tabs {
  at_school(school => {
    tab = bo_hunts(school)
    expect route(tab) == "Hall Library Gym Store Art"
    expect tab.texts(css(".last-seen")) == ["Last seen in Hall by ann, just now"]
    expect tab.is_visible("It's meant to be kept in Store.")
    expect tab.texts(css(".finds")) == ["1 find", "3 finds", "2 finds", "0 finds", "0 finds"]
    expect (tab.attribute(css(".first .bar span"), "style") else "").contains("33%")
    expect tab.texts(css(".first .badge")) == ["Last seen here"]
    expect tab.texts(css(".stop:nth-child(4) .badge")) == ["Its home"]
    expect tab.count(css(".reports li")) == 6 and tab.count(css(".reports button")) == 0
    expect tab.texts(css(".reports strong"))[0] == "Seen in Hall"
  })
}

test "a search in vain drops a room for everyone, until the thing is seen there" with test_tabs {
  at_school(school => {
    (bo, ann) = (bo_hunts(school), school.ann.open_tab("/"))
    ann.click(css(".thing h2", text: "Ladder"))
    bo.click("Not here in Library")
    expect becomes_true(5s, () => route(ann) == "Hall Gym Store Art Library")
    expect ann.texts(css(".searched .search")) == ["bo didn't find it here, just now"]

    bo.click("Found it in Art")
    expect route(bo) == "Art Gym Hall Store Library"
    expect bo.texts(css(".searched .search")) == ["bo didn't find it here, just now"]
    bo.click("Found it in Library")
    expect becomes_true(5s, () => route(ann) == "Library Gym Art Hall Store")
    expect not ann.is_visible("Searched in vain today")
  })
}

test "a retracted report counts for nothing, and a colleague's still stands" with test_tabs {
  at_school(school => {
    tab = bo_hunts(school)
    tab.click("Not here in Hall")
    tab.click("Found it in Hall")
    tab.click("Undo")
    expect route(tab) == "Library Gym Store Art Hall"

    anns_search = school.reports(school.ann, :not_there, "Hall")
    wait(5s)
    tab.click("Retract Ladder: Not in Hall")
    tab.click("Retract it")
    expect route(tab) == "Library Gym Store Art Hall"
    school.retracts(school.ann, anns_search)
    expect becomes_true(5s, () => route(tab) == "Hall Library Gym Store Art")
  })
}

test "at the school's midnight, a screen that's open lifts the room, with a warning"
    with test_tabs {
  at_school(school => {
    // A scene starts at 09:00 in UTC, which is an hour before midnight in Honolulu.
    set_zone(school.custodian, "Pacific/Honolulu")
    wait(58m)
    tab = bo_hunts(school)
    tab.click("Not here in Hall")
    _ = school.reports(school.ann, :not_there, "Hall")
    expect route(tab) == "Library Gym Store Art Hall"
    wait(210s)
    expect route(tab) == "Hall Library Gym Store Art"
    expect tab.texts(css(".first .search")) == ["ann didn't find it here, 3 minutes ago"]
    tab.click("Found it in Gym")
    expect tab.count(css(".search")) == 0
  })
}

test "a find counts once, whatever the network does" with test_tabs {
  at_school(school => {
    tab = bo_hunts(school)
    tab.set_network(each(:lost_request(1), :lost_reply(1), :repeat(5s)))
    tab.click("Found it in Art")
    wait(45s)
    expect tab.texts(css(".first :is(strong, .finds)")) == ["Art", "1 find"]
    expect tab.count(css(".reports strong", text: "Seen in Art")) == 1
  })
}

test "a report on a room that has just been closed is refused in words" with test_tabs {
  at_school(school => {
    tab = bo_hunts(school)
    tab.set_network(:late_request(1s))
    tab.click("Found it in Hall")
    school.custodian.send(Server.rooms.set_open(school.room("Hall"), false))
    expect becomes_true(5s, () => tab.is_visible("The custodian has closed Hall."))
    expect route(tab) == "Library Gym Store Art"
  })
}

test "unlikely rooms are folded away, above those that have been searched" with test_tabs {
  at_school(school => {
    school.custodian.send(Server.rooms.add(["B1", "B2", "B3", "B4"], ""))
    tab = bo_hunts(school)
    tab.click("Not here in Gym")
    expect tab.texts(css(".place-number")) == ["1", "2", "3", "4", "5", "6", "9"]
    tab.click("Show 2 more rooms")
    expect route(tab) == "Hall Library Store Art B1 B2 B3 B4 Gym"
  })
}

test "the screen says when there's nowhere left to look, or nothing to look for" with test_tabs {
  at_school(school => {
    school.reports_each(school.ann, :not_there, ["Store", "Art", "Hall", "Gym", "Library"])
    tab = school.bo.open_tab("/things/{school.ladder}")
    expect tab.has_text(css(".alert"), "Every room has been searched")
      and not tab.is_visible("Look first")
    school.custodian.send(Server.things.set_in_use(school.ladder, false))
    expect becomes_true(
      5s,
      () => tab.has_text(css("main"), "has retired this") and route(tab) == "",
    )
    tab.visit("/things/unicorn")
    expect tab.is_visible("There's no such thing.")
  })
}

test "someone reports on a room by its name, and leaves a hint" with test_tabs {
  at_school(school => {
    tab = bo_hunts(school)
    tab.click("Report on any room")
    tab.type("Room", "ar")
    tab.click(css("[role=option]", text: "Art"))
    tab.type("A hint for the next person", "x".repeat(141))
    tab.click("Send")
    expect tab.is_visible("Keep it to 140 characters.")
    tab.type("A hint for the next person", "By the kiln")
    tab.click("Send")
    expect tab.texts(css(".first :is(strong, q)")) == ["Art", "By the kiln"]

    tab.click("Report on any room")
    tab.type("Room", "gy")
    tab.click(css("[role=option]", text: "Gym"))
    tab.click("It isn't there")
    tab.click("Send")
    expect route(tab) == "Art Library Hall Store Gym"
  })
}

test "a room can be reported on even if its name begins sixty others" with test_tabs {
  at_school(school => {
    first_floor = List.filled_by(60, i => Name("Room {100 + i}"))
    school.custodian.send(Server.rooms.add(first_floor, "First floor"))
    school.custodian.send(Server.rooms.add(["Room 1"], "Ground floor"))
    tab = school.bo.open_tab("/things/{school.ladder}")
    tab.click("Report on any room")
    tab.type("Room", "Room 1")
    tab.press("tab")
    tab.click("Send")
    expect tab.texts(css(".first strong")) == ["Room 1"]
  })
}

test "the report form finds a room after the space that a phone's keyboard adds" with test_tabs {
  at_school(school => {
    tab = school.bo.open_tab("/things/{school.ladder}")
    tab.click("Report on any room")
    tab.type("Room", "Gym ")
    expect tab.texts(css("[role=option]")) == ["Gym"]
    tab.click(css("[role=option]"))
    tab.click("Send")
    expect tab.texts(css(".first strong")) == ["Gym"]
  })
}
