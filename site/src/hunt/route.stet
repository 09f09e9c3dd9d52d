// The rooms to search, in the server's order.
import icons { Icon }
import /src/finder { ThingCard }
import /src/hunt { Stop }
import ../reporting
import ../thing_parts { FindsBar }
import ../time_ago { TimeAgo }

// A large school has hundreds of rooms, so the unlikely ones are folded away at first.
const unfolded_count = 6

pub view Route(thing: ThingCard, stops: [Stop]) {
  var shows_all = false
  live left_count = stops.count(stop => not stop.is_ruled_out)
  live shown_count = if @shows_all { @left_count } else { min(@left_count, unfolded_count) }
  live most_finds = stops.map(stop => stop.finds).max() else 0

  if @left_count == 0 {
    <p class="alert warning">
      "Every room has been searched today. Someone may be carrying it, so tell the custodian."
    </p>
  }
  <ol class="to-search" aria-label="Where to look">
    for i, stop in stops if i < @shown_count {
      <StopRow thing={thing} stop={stop} number={i + 1} most_finds={@most_finds}/>
    }
  </ol>
  if @shown_count < @left_count {
    <button class="ghost" on.click={@shows_all = true}>
      <Icon name={icons.chevron_down}/>
      "Show {(@left_count - @shown_count).with_noun("more room", "more rooms")}"
    </button>
  }
  if @left_count < stops.size {
    <h2>"Searched in vain today"</h2>
    <ol class="searched">
      for i, stop in stops if stop.is_ruled_out {
        <StopRow thing={thing} stop={stop} number={i + 1} most_finds={@most_finds}/>
      }
    </ol>
  }
}

view StopRow(thing: ThingCard, stop: Stop, number: Int, most_finds: Int) {
  live is_first = number == 1 and not stop.is_ruled_out

  <li class="stop" class.first={@is_first}>
    <span class="place-number" aria-hidden="true">"{number}"</span>
    <div class="about">
      if @is_first { <p class="eyebrow">"Look first"</p> }
      <RoomFacts thing={thing} stop={stop}/>
    </div>
    <div class="finds">
      <FindsBar finds={stop.finds} out_of={most_finds}/>
      <small>{stop.finds.with_noun("find", "finds")}</small>
    </div>
    <Answers thing={thing} stop={stop}/>
  </li>
}

view RoomFacts(thing: ThingCard, stop: Stop) {
  live is_last_known = thing.last_seen?.room_id == stop.room_id

  <p class="room">
    <strong>{stop.name}</strong>
    if @is_last_known { <span class="badge">"Last seen here"</span> }
    if stop.is_home { <span class="badge">"Its home"</span> }
  </p>
  <small>{stop.area}</small>
  if stop.search is some(search) {
    <small class="search">
      "{search.author} didn't find it here, "
      <TimeAgo at={search.at}/>
    </small>
  } else if @is_last_known and thing.last_seen is some(sighting) and not sighting.note.is_blank() {
    <q>{sighting.note}</q>
  }
}

view Answers(thing: ThingCard, stop: Stop) {
  <div class="answers">
    <button
      class="found"
      aria-label="Found it in {stop.name}"
      on.click={await reporting.send(thing, stop.room_id, stop.name, :seen)}
    >
      <Icon name={icons.check}/>
      "Found it"
    </button>
    if not stop.is_ruled_out {
      <button
        aria-label="Not here in {stop.name}"
        on.click={await reporting.send(thing, stop.room_id, stop.name, :not_there)}
      >
        <Icon name={icons.x}/>
        "Not here"
      </button>
    }
  </div>
}
