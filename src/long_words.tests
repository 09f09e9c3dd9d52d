// Names and other texts that have no spaces to wrap at, on narrow screens.
import test_tabs { BrowserTab, css }
import server/scenarios { TestClient, wait }
import ./helpers { choose_room, end_time, joined, monday, room_id, set_clock, signed_in }
import ./lines
import ./main { play }
import ./records { Name }
import ./reports
import ./rooms
import ./school { at_school }
import ./takings
import ./things { ThingDetails }

with scenarios, test_tabs

fn is_on_screen(tab: BrowserTab, target: Str, width: Int) -> Bool {
  tab.bounding_boxes(target).all(box => 0.0 <= box.x and box.x + box.width <= F64(width))
}

test "a long word stays in its room's tile, and leaves Undo within reach" {
  width = each(320, 390)
  longest = Name(widest("W"))
  at_school(school => {
    names: List<Name> = ["Chemievorbereitungsraum", "Naturwissenschaftsvorbereitungsraum", longest]
    school.custodian.send(Server.rooms.add(names, "Labs"))
    tab = school.ann.open_tab("/rooms")
    tab.resize(width, 844)
    expect not tab.overflows_horizontally(css("html, .tile"))

    _ = school.takes(school.ann, longest)
    tab.visit("/")
    tab.click("Left it here")
    expect is_on_screen(tab, css(".toast button"), width)
    wait(1s)
    tab.click("Undo")
    expect school.holder() == "ann {longest} 12:00"

    overview = school.custodian.open_tab("/homes")
    overview.resize(width, 844)
    expect not overview.overflows_horizontally(css("html"))
  })
}

// ## A school where every text is as wide as its form allows

fn widest(initial: Str, size: Int = 60) -> Text { initial + "W".repeat(size - 1) }

// A plain div may have no box to measure, and a table's buttons are meant to overhang its rows.
const unmeasured = "div:not(:has(> table), [role=option], .card, .toast), option, table, tbody, tr"

// Whatever shows one of those texts has to hold all of it, and be inside the window.
fn check_fit(tab: BrowserTab, place: Str) {
  holders = css("body :not({unmeasured}, .sr-only, .sr-only *)", showing: "WWW")
  for width in [1280, 780, 600, 390, 320] {
    tab.resize(width, 844)
    spills = tab.overflows_horizontally(css("html")) or tab.overflows_horizontally(holders)
    fits = not spills
      and is_on_screen(tab, holders, width)
      and is_on_screen(tab, css("button:not(.kinds *)"), width)
    expect (place, width, fits) == (place, width, true)
  }
}

fn custodian_called(initial: Str, sender: TestClient) -> TestClient {
  mailbox = widest(initial, size: 64).lower_ascii()
  joined(widest(initial, size: 100), :custodian, mailbox: mailbox, sender: sender)
}

data WideSchool { ann: TestClient, bo: TestClient, ladder: Text, gym: Text }

// Ann has the ladder in the gym, where it keeps turning up, and Bo is waiting. The cart is missing.
fn at_wide_school(scene: fn(WideSchool)) {
  play(() => {
    ann = custodian_called("A", signed_in("admin"))
    bo = custodian_called("B", ann)
    ann.send(Server.rooms.add([widest("G"), widest("H"), widest("S")], widest("A")))
    [gym, hall, store] = ["G", "H", "S"].map(it => room_id(ann, widest(it))) else never
    text = widest("T", size: 140)
    for name in [widest("C"), widest("L")] {
      ann.send(Server.things.add(ThingDetails { name, description: text, home_id: store }))
    }

    [cart, ladder] = ann.send(Server.things.list()).map(thing => thing.id) else never
    for room in [gym, hall, gym, hall] {
      _ = bo.send(Server.reports.add(ladder, room, :seen, text))
    }

    _ = bo.send(Server.reports.add(ladder, store, :not_there, text))
    _ = bo.send(Server.reports.add(cart, store, :not_there, text))
    _ = ann.send(Server.takings.add(ladder, gym, end_time(monday, "10:00"), text))
    bo.send(Server.lines.join(ladder))
    scene(WideSchool { ann, bo, ladder, gym })
  })
}

test "the widest texts wrap on every screen" {
  set_time_limit(120s)
  at_wide_school(school => {
    tab = school.ann.open_tab("/")
    check_fit(tab, "first screen")
    for path in [
      "rooms", "reports", "homes", "account", "setup/things", "setup/rooms", "setup/people",
    ] {
      tab.visit("/{path}")
      check_fit(tab, path.replace("/", " "))
    }

    tab.visit("/rooms/{school.gym}")
    check_fit(tab, "room")
    tab.visit("/things/{school.ladder}")
    check_fit(tab, "thing")

    set_clock("10:00")
    tab.reload()
    check_fit(tab, "thing with a reminder")
    tab.visit("/")
    check_fit(tab, "reminder")
    check_fit(school.bo.open_tab("/"), "turn")

    school.ann.send(Server.rooms.set_open(school.gym, false))
    tab.click("Left it here")
    check_fit(tab, "refusal")
    tab.visit("/rooms/{school.gym}")
    check_fit(tab, "closed room")
  })
}

test "the widest texts wrap in the dialogs and toasts of a hunt" {
  set_time_limit(120s)
  at_wide_school(school => {
    tab = school.bo.open_tab("/things/{school.ladder}")
    tab.click(css(".reports li:last-child button"))
    check_fit(tab, "retracting")
    tab.click("Cancel")

    tab.click("Report on any room")
    tab.type("Room", "W")
    check_fit(tab, "reporting")
    tab.click(css("[role=option]", text: widest("G")))
    tab.click("Send")
    check_fit(tab, "both offers")

    tab.click(css(".toast button", text: "I'm taking it"))
    choose_room(tab, widest("H"))
    check_fit(tab, "taking")
    tab.click("Dismiss")
    tab.click("Take it")
    check_fit(tab, "going ahead")
    tab.click("Take it anyway")
    check_fit(tab, "taken")
  })
}

test "the widest texts wrap in the custodian's dialogs, menus and toasts" {
  set_time_limit(120s)
  at_wide_school(school => {
    tab = school.ann.open_tab("/setup/things")
    tab.click("Change {widest("L")}")
    tab.click("Edit")
    tab.type("Name", widest("C"))
    tab.click("Save")
    check_fit(tab, "editing a thing")
    tab.click("Cancel")

    tab.visit("/setup/rooms")
    tab.click("Filter by Area")
    check_fit(tab, "areas")
    tab.click(css("label", showing: "WWW"))
    tab.press("escape")
    check_fit(tab, "one area")
    tab.click("Change {widest("G")}")
    tab.click("Edit")
    check_fit(tab, "editing a room")
    tab.click("Cancel")
    tab.click("Add rooms")
    tab.paste("Names", "{widest("N")}\n{widest("G")}\n")
    tab.click("Add")
    check_fit(tab, "adding rooms")
    tab.click("Cancel")

    tab.visit("/homes")
    tab.click(css(".suggestions button"))
    check_fit(tab, "moved")
  })
}
