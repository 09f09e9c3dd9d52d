// How a thing is pictured, on whichever screen.
import icons { Icon }
import locale
import /share/kinds { Kind }
import /src/finder { ThingCard, Whereabouts }
import /src/shown_taking { ShownTaking }
import ./time_ago { TimeAgo }

pub view KindPicture(kind: Kind) {
  <span class="picture {kind.name}">
    match kind {
      :ladder => <LadderIcon/>
      :cart => <Icon name={icons.shopping_cart}/>
      :projector => <Icon name={icons.projector}/>
      :sound => <Icon name={icons.speaker}/>
      :cleaning => <Icon name={icons.brush_cleaning}/>
      :tool => <Icon name={icons.wrench}/>
      :other => <Icon name={icons.package}/>
    }
  </span>
}

// Lucide's only ladder is a swimming pool's.
view LadderIcon() {
  <svg
    viewBox="0 0 24 24"
    fill="none"
    stroke="currentColor"
    stroke-width="2"
    stroke-linecap="round"
    aria-hidden="true"
  >
    <path d="M8.5 2 5.5 22M15.5 2l3 20M8 7h8M7 12h10M6.5 17h11"/>
  </svg>
}

pub view LastSeen(thing: ThingCard) {
  if thing.last_seen is some(sighting) {
    "Last seen in " <strong>{sighting.room}</strong> " by {sighting.author}, "
    <TimeAgo at={sighting.at}/>
  } else {
    "Kept in " <strong>{thing.home}</strong>
  }
}

// The taking by which the reader has the thing. One that has run out doesn't count.
pub fn held_by_me(thing: ThingCard) -> ShownTaking? {
  if thing.holder?.is_me == true { thing.holder } else { none }
}

pub view WhoHasIt(holder: ShownTaking) {
  "{holder.name} has it in " <strong>{holder.room}</strong> " until {end_of(holder)}"
}

pub fn end_of(holder: ShownTaking) -> Text {
  if holder.until.ms_since_midnight() == 0 { "midnight" } else { locale.time(holder.until) }
}

pub fn time_ran_out(thing: ThingCard, reminder: ShownTaking) -> Text {
  "Your time with {thing.name} ran out at {locale.time(reminder.until)}"
}

pub view WhereaboutsBadge(whereabouts: Whereabouts) {
  match whereabouts {
    :unseen => <span class="badge">"Not seen yet"</span>
    :at_home => <span class="badge success">"At home"</span>
    :away => <span class="badge primary">"Wandered"</span>
    :missing => <span class="badge danger">"Missing"</span>
    :taken => <span class="badge warning">"Taken"</span>
  }
}

// Its number is always written beside it, so it says nothing to a screen reader.
pub view FindsBar(finds: Int, out_of: Int) {
  <span class="bar"><span style.width="{100 * finds / max(out_of, 1)}%"></span></span>
}
