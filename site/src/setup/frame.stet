// What the custodian's setup screens share.
import router
import widgets/tabs
import ../layout { Shell }

table Tab | label: Str {
  things  | "Things"
  rooms   | "Rooms"
  people  | "People"
  clock   | "Time zone"
}

pub view Setup(children: view()) in Shell {
  live current = Tab.from_name(router.segments().last() else "") else Tab.things

  <header><h1>"Setup"</h1></header>
  <tabs.Tabs
    id="setup"
    aria-label="Lists"
    items={Tab.all}
    selected={@current}
    on.select={router.push("/setup/{value.name}")}
  >
    view label(tab) { {tab.label} }
  </tabs.Tabs>
  <tabs.Panel id="setup" class="stack">children()</tabs.Panel>
}
