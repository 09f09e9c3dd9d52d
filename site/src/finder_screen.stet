// The first screen, where someone picks the thing that they're hunting for.
import /share/kinds { Kind }
import /src/account
import /src/finder { ThingCard }
import /src/first_screen { Listing }
import /src/shown_taking { ShownTaking }
import ./hunt/line { LeaveButton }
import ./layout { Shell }
import ./return_buttons { ReturnButtons }
import ./setup/next_step { NextStep }
import ./taking { AnotherHour }
import ./thing_parts { KindPicture, WhereaboutsBadge, end_of, held_by_me, time_ran_out }
import ./time_ago { TimeAgo }
import ./word_search { has_all_words }

view Finder(edit search: Text = "", edit kind: Kind? = none) at "/" in Shell {
  live listings = await Server.first_screen.listings()
  live is_custodian = await Server.account.is_custodian()
  live cards = @listings.map(listing => listing.thing)
  live shown =
    @listings.filter(it => (@kind is none or @kind == it.thing.kind) and matches(it.thing, @search))

  for listing in @listings {
    if held_by_me(listing.thing) is some(own) { <YouHaveIt thing={listing.thing} own={own}/> }
  }
  for listing in @listings {
    if listing.reminder is some(own) { <Reminder thing={listing.thing} own={own}/> }
  }
  for listing in @listings if listing.is_my_turn { <YourTurn thing={listing.thing}/> }
  <header><h1>"What are you looking for?"</h1></header>
  if @is_custodian { <NextStep has_things={not @cards.is_empty()}/> }
  if @cards.is_empty() {
    <p class="empty">
      "Ladders, carts and projectors appear here once the custodian has listed them."
    </p>
    return
  }

  <input
    class="big-search"
    type="search"
    aria-label="Search the things"
    placeholder="Ladder, cart, projector…"
    value={edit @search}
  />
  <div class="kinds" role="group" aria-label="Kinds">
    <button aria-pressed={@kind is none} on.click={@kind = none}>"Everything"</button>
    for choice in Kind.all if @cards.any(card => card.kind == choice) {
      <button aria-pressed={@kind == choice} on.click={@kind = choice}>{choice.plural}</button>
    }
  </div>
  if @shown.is_empty() {
    <p class="empty">"Nothing on the custodian's list matches that."</p>
  }
  <ul class="things">
    for listing in @shown { <li><Card listing={listing}/></li> }
  </ul>
}

fn matches(card: ThingCard, search: Str) -> Bool {
  has_all_words("{card.name} {card.kind.label} {card.description}", search)
}

view YouHaveIt(thing: ThingCard, own: ShownTaking) {
  <Notice thing={thing} title="You have {thing.name}" detail="In {own.room} until {end_of(own)}">
    <AnotherHour thing={thing} own={own}/>
    <ReturnButtons thing={thing} own={own}/>
  </Notice>
}

view Reminder(thing: ThingCard, own: ShownTaking) {
  <Notice thing={thing} title={time_ran_out(thing, own)} detail="You took it to {own.room}.">
    <AnotherHour thing={thing} own={own}/>
    <ReturnButtons thing={thing} own={own}/>
  </Notice>
}

view YourTurn(thing: ThingCard) {
  <Notice thing={thing} title="Nobody has {thing.name}" detail="You're first in line.">
    <LeaveButton thing_id={thing.id}/>
  </Notice>
}

// Something for the reader to act on, at the top of the screen. Its children are its buttons.
view Notice(thing: ThingCard, title: Str, detail: Str, children: view()) {
  <div class="card notice" role="group" aria-label={title}>
    <KindPicture kind={thing.kind}/>
    <p><a href="/things/{thing.id}">{title}</a><small>{detail}</small></p>
    <div class="row">children()</div>
  </div>
}

view Card(listing: Listing) {
  card = listing.thing

  <a class="card thing" href="/things/{card.id}">
    <KindPicture kind={card.kind}/>
    <hgroup><h2>{card.name}</h2><p>{card.description}</p></hgroup>
    <div class="place">
      <p>
        if card.holder is some(holder) {
          <small>"{holder.name} has it until {end_of(holder)}"</small>
          <strong>{holder.room}</strong>
        } else if listing.look_first is some(room) {
          <small>"Look first in"</small>
          <strong>{room}</strong>
          <small>
            if card.last_seen is some(sighting) {
              "Last seen in {sighting.room}, " <TimeAgo at={sighting.at}/>
            } else {
              "Kept in {card.home}"
            }
          </small>
        } else if card.last_seen is some(sighting) {
          <small>"Last seen " <TimeAgo at={sighting.at}/></small>
          <strong>{sighting.room}</strong>
        } else {
          <small>"Kept in"</small>
          <strong>{card.home}</strong>
        }
      </p>
      <div class="badges">
        if listing.waiting > 0 { <span class="badge">"{listing.waiting} waiting"</span> }
        <WhereaboutsBadge whereabouts={card.whereabouts}/>
      </div>
    </div>
  </a>
}
