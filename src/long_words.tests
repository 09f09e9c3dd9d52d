// Names and other texts that have no spaces to wrap at, on narrow screens.
import test_tabs { BrowserTab, css }
import server/scenarios { wait }
import ./crew { with_crew }
import ./records { Name }
import ./rooms

with scenarios, test_tabs

fn is_on_screen(tab: BrowserTab, target: Str, width: Int) -> Bool {
  tab.bounding_boxes(target).all(box => 0.0 <= box.x and box.x + box.width <= F64(width))
}

test "a long word stays in its room's tile, and leaves Undo within reach" {
  width = each(320, 390)
  widest = Name("W".repeat(60))
  with_crew(crew => {
    names: List<Name> = ["Chemievorbereitungsraum", "Naturwissenschaftsvorbereitungsraum", widest]
    crew.custodian.send(Server.rooms.add(names, "Labs"))
    tab = crew.ann.client.open_tab("/rooms")
    tab.resize(width, 844)
    expect not tab.overflows_horizontally(css("html, .tile"))

    _ = crew.takes(crew.ann, widest)
    tab.visit("/")
    tab.click("Left it here")
    expect is_on_screen(tab, css(".toast button"), width)
    wait(1s)
    tab.click("Undo")
    expect crew.holder() == "ann {widest} 12:00"

    overview = crew.custodian.open_tab("/homes")
    overview.resize(width, 844)
    expect not overview.overflows_horizontally(css("html"))
  })
}
