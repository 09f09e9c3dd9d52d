// One room, where someone who is standing in it says what they can see.
import /src/finder { ThingCard }
import /src/reports { Outcome }
import /src/rounds { OpenRoom }
import ../layout { Shell }
import ../reporting
import ../thing_parts { KindPicture, LastSeen, WhereaboutsBadge, WhoHasIt }
import ./rooms_screen { should_be_in }

view RoomScreen(id: Text) at "/rooms/{id}" in Shell {
  live room = await Server.rounds.room(id)
  live things = await Server.finder.cards()
  live expected = @things.filter(thing => should_be_in(thing, @room))
  live others = @things.filter(thing => not should_be_in(thing, @room))

  <title>{@room.name}</title>
  <header><hgroup><h1>{@room.name}</h1><p>{@room.area}</p></hgroup></header>
  <section class="expected">
    <h2>"Should be here"</h2>
    if @expected.is_empty() { <p class="muted">"Nothing, as far as anyone has said."</p> }
    <ul class="list">
      for thing in @expected {
        <ThingRow thing={thing}>
          <Answer label="Still here" thing={thing} room={@room} outcome={:seen}/>
          <Answer label="Gone" thing={thing} room={@room} outcome={:not_there}/>
        </ThingRow>
      }
    </ul>
  </section>
  if not @others.is_empty() {
    <section>
      <h2>"Can you see any of these?"</h2>
      <ul class="list">
        for thing in @others {
          <ThingRow thing={thing}>
            <Answer label="It's here" thing={thing} room={@room} outcome={:seen}/>
          </ThingRow>
        }
      </ul>
    </section>
  }
}

view ThingRow(thing: ThingCard, children: view()) {
  <li>
    <KindPicture kind={thing.kind}/>
    <div>
      <a href="/things/{thing.id}">{thing.name}</a>
      if thing.holder is some(holder) {
        " " <WhereaboutsBadge whereabouts={thing.whereabouts}/>
        <small><WhoHasIt holder={holder}/></small>
      } else {
        <small><LastSeen thing={thing}/></small>
      }
    </div>
    <span class="row end">children()</span>
  </li>
}

view Answer(label: Str, thing: ThingCard, room: OpenRoom, outcome: Outcome) {
  <button
    aria-label="{thing.name}: {label}"
    on.click={await reporting.send(thing, room.id, room.name, outcome)}
  >
    {label}
  </button>
}
