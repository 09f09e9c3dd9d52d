// The fields in which people type part of a name to find it.
import test_tabs { BrowserTab, css }
import server/scenarios
import ./records { Name }
import ./rooms
import ./school { at_school }
import ./school_day

with scenarios

fn offered(tab: BrowserTab, field: Str, typed: Str) -> List<Text> {
  tab.type(field, typed)
  tab.texts(css("[role=option]")).sorted()
}

test "the report form offers every room that has what's typed, however many do" with test_tabs {
  at_school(school => {
    names = List.filled_by(400, number => Name("Room {number}"))
    school.custodian.send(Server.rooms.add(names, ""))
    tab = school.bo.open_tab("/things/{school.ladder}")
    tab.click("Report on any room")
    for typed in ["Room"] + List.filled_by(12, number => "{number}") {
      expect offered(tab, "Room", typed) == names.filter(name => name.contains(typed)).sorted()
    }
  })
}

test "the setup offers every time zone that has what's typed, however many do" with test_tabs {
  at_school(school => {
    names = school.custodian.send(Server.school_day.time_zones())
    tab = school.custodian.open_tab("/setup/clock")
    for typed in ["a", "america", "europe", "york"] {
      expect offered(tab, "The school's time zone", typed)
        == names.filter(name => name.lower_ascii().contains(typed)).sorted()
    }
  })
}
