// Plays generated days at the school on the real server and on a slow, plain model, and compares
// every list, card, line, reminder and piece of advice after each step. The model is written from
// SPEC.md and NOTES.md, and calls none of the server's code.
import calls { Edit }
import time
import server/scenarios { TestClient, kill, move_clock, start }
import ./end_time { EndTime }
import ./finder { ThingCard, Whereabouts }
import ./first_screen { Listing }
import ./helpers { set_zone, signed_in }
import ./homes { HomeReview }
import ./hunt
import ./lines
import ./people
import ./records { Outcome, Return }
import ./reports
import ./rooms
import ./rounds
import ./school { School, at_school }
import ./shown_taking { ShownTaking }
import ./takings { Answer }
import ./things { ThingDetails }

type Person = admin | ann | bo
type Item = ladder | projector
type Place = art | gym | hall | library | store

// Two months make exactly the 60 days that the advice counts.
table Gap    | hours: Int {
  afternoon  | 5
  night      | 15
  month      | 720
  clock_back | -10
}

// None of these ever changes its clocks.
table Region | zone: Str          | hours_ahead: Int {
  utc        | "UTC"              | 0
  honolulu   | "Pacific/Honolulu" | -10
  tokyo      | "Asia/Tokyo"       | 9
}

type Span = no_time | an_hour | six_hours | until_midnight | past_midnight

// `haunt` is three trips to one room, without which a move would seldom be advised. Without
// `still_here`, a sighting would seldom be repeated.
type Step =
  | report(Person, Item, Place, Outcome)
  | haunt(Item, Place)
  | still_here(Person, Item)
  | search_first_room(Person, Item)
  | carry(Person, Item, Place, Span, ahead_of: Person?)
  | keep(Person, Item, ahead_of: Person?)
  | give_back(Person, Item, Place, Return)
  | join(Person, Item)
  | leave(Person, Item)
  | suspend(Person)
  | retract(Person, u8)
  | set_open(Place, Bool)
  | set_in_use(Item, Bool)
  | set_home(Item, Place)
  | set_zone(Region)
  | pass(Gap)
  | restart

type Steps = List<Step> where 12 <= it.size <= 30

// Among all of those steps, people would seldom want the same thing on the same day.
type BusyStep =
  | grab(Person, Place, ahead_of: Person?)
  | borrow(Person, Place)
  | overrun(Person, Place)
  | keep(ahead_of: Person?)
  | give_back(Person, Place)
  | report(Person, Place, Outcome)
  | queue_up(Person, Person)
  | leave(Person)
  | undo(Person)
  | other(Step)

type BusySteps = List<BusyStep> where 12 <= it.size <= 30

// ## The model

type Deed = looked | took(until_hour: Int) | returned

data Entry {
  id: Text,
  author: Person,
  item: Item,
  place: Place,
  outcome: Outcome,
  hour: Int,
  deed: Deed = :looked,
}

// `takings` has the ids of those that its owner has made since joining.
data Ticket { person: Person, item: Item, hour: Int, takings: List<Text> = [] }

data Model {
  entries: List<Entry> = [],
  tickets: List<Ticket> = [],
  closed: Set<Place> = Set(),
  retired: Set<Item> = Set(),
  homes: List<Place> = [:store, :library],  // by Item
  hour: Int = 9,                            // since the first day's midnight in UTC
  region: Region = :utc,
}

fn Model.home(self, item: Item) -> Place { @homes[Int(item)] }

fn Model.open_places(self) -> List<Place> { Place.all.filter(place => not @closed.has(place)) }

fn Model.sightings(self, item: Item) -> List<Entry> {
  @entries.filter(entry => entry.item == item and entry.outcome is :seen)
}

fn Model.last_seen(self, item: Item) -> Place? { @sightings(item).last()?.place }

fn Model.day(self, hour: Int) -> Int { (hour + @region.hours_ahead).floor_div(24) }

// Of each run of sightings that share a room and a day, only the first can be a find.
fn Model.all_finds(self, item: Item) -> List<Entry> {
  var firsts = List<Entry>(), run: (Place, Int)? = none
  for entry in @sightings(item) {
    if run != (entry.place, @day(entry.hour)) and entry.deed is not :returned { firsts.push(entry) }
    run = (entry.place, @day(entry.hour))
  }

  firsts
}

fn Model.finds(self, item: Item, place: Place) -> Int {
  @all_finds(item).count(entry => entry.place == place)
}

fn Model.recent_finds(self, item: Item, place: Place) -> Int {
  @all_finds(item).count(entry => entry.place == place and @hour - entry.hour < 60 * 24)
}

// Each of today's searches moves a room to the end of this list, and a sighting takes it off.
fn Model.dropped(self, item: Item) -> List<Place> {
  var places = List<Place>()
  for entry in @entries.filter(it => it.item == item and not @closed.has(it.place)) {
    drops = entry.outcome is :not_there and @day(entry.hour) == @day(@hour)
    if drops or entry.outcome is :seen { places.retain(place => place != entry.place) }
    if drops { places.push(entry.place) }
  }

  places
}

// Each line overrules those above it.
fn Model.order(self, item: Item) -> List<Place> {
  var places = @open_places()
  move_to_front(edit places, @home(item))
  for entry in @all_finds(item) { move_to_front(edit places, entry.place) }
  places.sort_by(place => -@finds(item, place))
  if @last_seen(item) is some(place) { move_to_front(edit places, place) }
  places.filter(place => not @dropped(item).has(place)) + @dropped(item)
}

fn move_to_front(edit places: List<Place>, chosen: Place) {
  places = places.filter(place => place == chosen) + places.filter(place => place != chosen)
}

// The taking that no report has ended, and the hour at which its time runs out.
fn Model.open_taking(self, item: Item) -> (Entry, Int)? {
  var held: (Entry, Int)? = none
  for entry in @entries.filter(it => it.item == item) {
    is_there = held is some((taking, _)) and taking.place == entry.place
    match entry.deed {
      :took(until_hour) => held = (entry, until_hour)
      :returned => held = none
      :looked if entry.outcome is :seen => if not is_there { held = none }
      :looked => if is_there { held = none }
    }
  }

  held
}

// The taking by which someone has it, and the hour at which that ends.
fn Model.holding(self, item: Item) -> (Entry, Int)? {
  (entry, until_hour) = try @open_taking(item)
  if @hour < until_hour { (entry, until_hour) } else { none }
}

// The taking by which that person has it, or whose last hour was today.
fn Model.own_taking(self, person: Person, item: Item) -> (Entry, Int)? {
  (entry, until_hour) = try @open_taking(item)
  if entry.author != person or @retired.has(item) { return none }
  if @holder(item) == person or @day(until_hour - 1) == @day(@hour) {
    (entry, until_hour)
  } else {
    none
  }
}

fn Model.holder(self, item: Item) -> Person? { @holding(item).map(held => held.0.author) }

fn Model.line(self, item: Item) -> List<Person> {
  var waiting = List<Person>()
  for ticket in @tickets.filter(it => it.item == item and @day(it.hour) == @day(@hour)) {
    is_used = @entries.any(entry => ticket.takings.has(entry.id))
    if not is_used and not waiting.has(ticket.person) { waiting.push(ticket.person) }
  }

  waiting
}

fn Model.priority(self, item: Item) -> Person? { @holder(item) else @line(item).first() }

fn Model.midnight(self) -> Int { 24 * (@day(@hour) + 1) - @region.hours_ahead }

fn Model.end_hour(self, span: Span) -> Int {
  match span {
    :no_time => @hour
    :an_hour => @hour + 1
    :six_hours => @hour + 6
    :until_midnight => @midnight()
    :past_midnight => @midnight() + 1
  }
}

fn Model.on_the_clocks(self, hour: Int) -> EndTime {
  EndTime {
    date: (time.Date.parse("2027-03-01") else never).plus_days(@day(hour - 1)) else never,
    time: time.TimeOfDay.of((hour + @region.hours_ahead).floor_mod(24), 0, 0) else never,
  }
}

fn Model.whereabouts(self, item: Item) -> Whereabouts {
  if @holder(item) is not none { return :taken }
  var expected = @home(item), answer = Whereabouts.unseen
  for entry in @entries.filter(it => it.item == item) {
    if entry.outcome is :seen {
      expected = entry.place
      answer = if entry.place == @home(item) { :at_home } else { :away }
    } else if entry.place == expected {
      answer = :missing
    }
  }

  answer
}

// ## Taking a step on both

// Each list is in the order of its variant.
data Cast {
  people: List<TestClient>,
  person_ids: List<Text>,
  thing_ids: List<Text>,
  room_ids: List<Text>,
}

fn Cast.new(school: School) -> Cast {
  Cast {
    people: [school.custodian, school.ann, school.bo],
    person_ids: Person.all.map(person => school.person(person.name)),
    thing_ids: [school.ladder, school.projector],
    room_ids: ["Art", "Gym", "Hall", "Library", "Store"].map(name => school.room(name)),
  }
}

fn Cast.client(self, person: Person) -> TestClient { @people[Int(person)] }
fn Cast.id(self, person: Person) -> Text { @person_ids[Int(person)] }
fn Cast.thing(self, item: Item) -> Text { @thing_ids[Int(item)] }
fn Cast.room(self, place: Place) -> Text { @room_ids[Int(place)] }

fn Cast.place(self, room_id: Str) -> Place {
  Place.all.first_where(place => @room(place) == room_id) else panic("there's no such room")
}

fn shown_name(person: Person) -> Text {
  if person is :admin { "Custodian" } else { person.name }
}

fn is_accepted<E>(call: fn() fails E) -> Bool {
  call() catch _ { return false }
  true
}

fn take_step(edit model: Model, edit cast: Cast, step: Step) {
  custodian = cast.client(:admin)
  match step {
    :report(author, item, place, outcome) => report(edit model, cast, author, item, place, outcome)
    :haunt(item, place) => {
      others = Place.all.filter(other => other != place)
      for stop in [place, others[0], place, others[1], place] {
        report(edit model, cast, :ann, item, stop, :seen)
      }
    }
    :still_here(author, item) => {
      place = model.last_seen(item) else model.home(item)
      report(edit model, cast, author, item, place, :seen)
    }
    :search_first_room(author, item) => if copy model.order(item).first() is some(place) {
      report(edit model, cast, author, item, place, :not_there)
    }
    :carry(author, item, place, span, ahead_of) =>
      carry(edit model, cast, author, item, place, span, ahead_of)
    :keep(author, item, ahead_of) => keep(edit model, cast, author, item, ahead_of)
    :give_back(author, item, place, way) => give_back(edit model, cast, author, item, place, way)
    :join(person, item) => {
      is_done = is_accepted(() => cast.client(person).send(Server.lines.join(cast.thing(item))))
      expect is_done == (not model.retired.has(item) and model.holder(item) != person)
      if is_done and not model.line(item).has(person) {
        model.tickets = model.tickets.filter(
          it => it.person != person or model.day(it.hour) == model.day(model.hour)
        )
        model.tickets.push(Ticket { person, item, hour: model.hour })
      }
    }
    :leave(person, item) => {
      cast.client(person).send(Server.lines.leave(cast.thing(item)))
      model.tickets.retain(ticket => (ticket.person, ticket.item) != (person, item))
    }
    :suspend(person) => if person is not :admin {
      for is_disabled in [true, false] {
        custodian.send(Server.people.set_disabled(cast.id(person), is_disabled))
      }

      cast.people[Int(person)] = signed_in(person.name)
      model.tickets.retain(ticket => ticket.person != person)
    }
    :retract(person, age) => retract(edit model, cast, person, age)
    :set_open(place, is_open) => {
      is_a_home = Item.all.any(item => model.home(item) == place and not model.retired.has(item))
      is_done = is_accepted(() => custodian.send(Server.rooms.set_open(cast.room(place), is_open)))
      expect is_done == (is_open or not is_a_home)
      if is_open {
        _ = model.closed.swap_remove(place)
      } else if is_done {
        _ = model.closed.add(place)
      }
    }
    :set_in_use(item, is_in_use) => {
      setting = Server.things.set_in_use(cast.thing(item), is_in_use)
      is_done = is_accepted(() => custodian.send(setting))
      expect is_done == not (is_in_use and model.closed.has(model.home(item)))
      if not is_in_use {
        _ = model.retired.add(item)
        model.tickets.retain(ticket => ticket.item != item)
      } else if is_done {
        _ = model.retired.swap_remove(item)
      }
    }
    :set_home(item, place) => {
      shown = copy custodian.send(Server.things.list())[Int(item)].details
      moved = Edit.of(shown, ThingDetails { ..shown, home_id: cast.room(place) })
      is_done = is_accepted(() => {
        _ = custodian.send(Server.things.update(cast.thing(item), moved))
      })

      expect is_done == (model.retired.has(item) or not model.closed.has(place))
      if is_done { model.homes[Int(item)] = place }
    }
    :set_zone(region) => {
      set_zone(custodian, region.zone)
      model.region = region
    }
    :pass(gap) => {
      move_clock(1h * gap.hours)
      model.hour += gap.hours
      if gap is :month {
        cast.people = Person.all.map(person => signed_in(person.name))
      }
    }
    :restart => {
      kill()
      start([])
    }
  }
}

fn report(
  edit model: Model,
  cast: Cast,
  author: Person,
  item: Item,
  place: Place,
  outcome: Outcome,
) {
  is_valid = not model.retired.has(item) and not model.closed.has(place)
  adding = Server.reports.add(cast.thing(item), cast.room(place), outcome)
  id = cast.client(author).send(adding) catch refusal {
    expect not is_valid and refusal.kind is :invalid
    return
  }

  expect is_valid
  model.entries.push(Entry { id, author, item, place, outcome, hour: model.hour })
}

fn carry(
  edit model: Model,
  cast: Cast,
  author: Person,
  item: Item,
  place: Place,
  span: Span,
  ahead_of: Person?,
) {
  until_hour = model.end_hour(span)
  is_valid = not model.retired.has(item)
    and not model.closed.has(place)
    and model.hour < until_hour <= model.midnight()
  (end, confirmed) = (model.on_the_clocks(until_hour), ahead_of.map(person => cast.id(person)))
  adding = Server.takings.add(cast.thing(item), cast.room(place), end, "", confirmed)
  answer = cast.client(author).send(adding) catch refusal {
    expect not is_valid and refusal.kind is :invalid
    return
  }

  expect is_valid
  follow_answer(edit model, cast, answer, author, item, place, until_hour, ahead_of)
}

fn keep(edit model: Model, cast: Cast, author: Person, item: Item, ahead_of: Person?) {
  own = model.own_taking(author, item)
  is_valid =
    own is some((entry, end)) and not model.closed.has(entry.place) and end < model.midnight()
  extending = Server.takings.extend(cast.thing(item), ahead_of.map(person => cast.id(person)))
  answer = cast.client(author).send(extending) catch refusal {
    expect not is_valid and refusal.kind is :invalid
    return
  }

  expect is_valid

  // The model's times are whole hours, so midnight never cuts this one short.
  (taking, old_end) = own else never
  until_hour = max(old_end, model.hour) + 1
  follow_answer(edit model, cast, answer, author, item, taking.place, until_hour, ahead_of)
}

fn follow_answer(
  edit model: Model,
  cast: Cast,
  answer: Answer,
  author: Person,
  item: Item,
  place: Place,
  until_hour: Int,
  ahead_of: Person?,
) {
  if model.priority(item) is some(first) and first != author and ahead_of != first {
    expect answer is :confirm(asked)
      and asked.person_id == cast.id(first)
      and asked.name == shown_name(first)
      and asked.has_it == (model.holder(item) == first)
    return
  }

  :saved(id) = answer else panic("nobody else had priority, or they were confirmed")
  model.entries.push(Entry {
    id,
    author,
    item,
    place,
    outcome: :seen,
    hour: model.hour,
    deed: :took(until_hour),
  })

  for edit ticket in model.tickets {
    if ticket.person == author and ticket.item == item { ticket.takings.push(id) }
  }
}

fn give_back(edit model: Model, cast: Cast, author: Person, item: Item, place: Place, way: Return) {
  is_valid = not model.retired.has(item) and not model.closed.has(place)
  adding = Server.takings.add_return(cast.thing(item), cast.room(place), way)
  id = cast.client(author).send(adding) catch refusal {
    expect not is_valid and refusal.kind is :invalid
    return
  }

  expect is_valid
  model.entries.push(Entry {
    id,
    author,
    item,
    place,
    outcome: :seen,
    hour: model.hour,
    deed: :returned,
  })
}

fn Model.steps_for(self, busy: BusyStep) -> List<Step> {
  match busy {
    :grab(person, place, ahead_of) => [:carry(person, :ladder, place, :until_midnight, ahead_of)]
    :borrow(person, place) => [:carry(person, :ladder, place, :an_hour, @priority(:ladder))]
    :overrun(person, place) => @steps_for(:borrow(person, place)) + [Step.pass(:afternoon)]
    :keep(ahead_of) => {
      taker = @entries.last_where(entry => entry.deed is :took(_))?.author else return []
      [:keep(taker, :ladder, ahead_of)]
    }
    :give_back(person, place) => [:give_back(person, :ladder, place, :left_here)]
    :report(person, place, outcome) => [:report(person, :ladder, place, outcome)]
    :queue_up(first, second) => [
      :join(first, :ladder),
      :join(second, :ladder),
      :join(second, :projector),
    ]
    :leave(person) => [:leave(person, :ladder)]
    :undo(person) => {
      age = @entries.reversed().find_where(entry => entry.author == person) else return []
      [:retract(person, u8(age))]
    }
    :other(step) => [step]
  }
}

fn retract(edit model: Model, cast: Cast, person: Person, age: u8) {
  if model.entries.is_empty() { return }
  position = model.entries.size - 1 - age % model.entries.size
  entry = copy model.entries[position]
  retracting = Server.reports.retract(cast.thing(entry.item), entry.id)
  expect is_accepted(() => cast.client(person).send(retracting)) == (entry.author == person)
  if entry.author == person { _ = model.entries.remove(position) }
}

// ## Comparing them

fn check_everything(model: Model, cast: Cast, reader: Person) {
  client = cast.client(reader)
  open_rooms = client.send(Server.rounds.open_rooms())
  expect open_rooms.map(room => cast.place(room.id)) == model.open_places()
  for item in Item.all { check_hunt(model, cast, reader, item) }

  in_use = Item.all.filter(item => not model.retired.has(item))
  cards = client.send(Server.finder.cards())
  reviews = cast.client(:admin).send(Server.homes.review())
  listings = client.send(Server.first_screen.listings())
  expect cards.size == in_use.size and reviews.size == in_use.size and listings.size == in_use.size
  for i, item in in_use {
    check_card(model, cast, item, cards[i])
    check_review(model, cast, item, reviews[i])
    check_listing(model, cast, reader, item, listings[i])
  }

  own = model.entries.filter(entry => entry.author == reader).reversed()
  expect client.send(Server.reports.mine(none)).reports.map(shown => shown.id)
    == own[..min(own.size, 30)].map(entry => entry.id)
}

fn check_hunt(model: Model, cast: Cast, reader: Person, item: Item) {
  plan = cast.client(reader).send(Server.hunt.plan(cast.thing(item)))
  check_card(model, cast, item, plan.thing)
  check_own(model, cast, reader, item, plan.thing.holder, plan.reminder)

  order = if model.retired.has(item) { List<Place>() } else { model.order(item) }
  expect plan.stops.map(stop => cast.place(stop.room_id)) == order
  for i, stop in plan.stops {
    expect stop.finds == model.finds(item, order[i])
    expect stop.is_home == (order[i] == model.home(item))
    expect stop.is_ruled_out == model.dropped(item).has(order[i])
  }

  expect plan.line.map(waiter => (waiter.name, waiter.is_me))
    == model.line(item).map(person => (shown_name(person), person == reader))

  latest = model.entries.filter(entry => entry.item == item).reversed()
  expect plan.latest.map(shown => (shown.id, shown.outcome, shown.may_retract))
    == latest[..min(latest.size, 8)].map(it => (it.id, it.outcome, it.author == reader))
}

fn check_card(model: Model, cast: Cast, item: Item, card: ThingCard) {
  expect card.id == cast.thing(item) and card.home.lower_ascii() == model.home(item).name
  expect card.last_seen.map(sighting => cast.place(sighting.room_id)) == model.last_seen(item)
  expect card.whereabouts == model.whereabouts(item)
  expect card.holder.map(holder => (holder.name, cast.place(holder.room_id), holder.until))
    == model.holding(item).map(((taking, until_hour)) => {
      (shown_name(taking.author), taking.place, model.on_the_clocks(until_hour).time)
    })
}

fn check_own(
  model: Model,
  cast: Cast,
  reader: Person,
  item: Item,
  holder: ShownTaking?,
  reminder: ShownTaking?,
) {
  own = model.own_taking(reader, item)
  may_extend = own is some((_, end)) and end < model.midnight()
  expect holder.map(shown => (shown.is_me, shown.may_extend))
    == model.holder(item).map(person => (person == reader, may_extend))

  ran_out = if model.holder(item) is none { own } else { none }
  expect reminder.map(shown => (cast.place(shown.room_id), shown.until, shown.may_extend))
    == ran_out.map(((taking, end)) => (taking.place, model.on_the_clocks(end).time, may_extend))
}

fn check_listing(model: Model, cast: Cast, reader: Person, item: Item, listing: Listing) {
  check_card(model, cast, item, listing.thing)
  check_own(model, cast, reader, item, listing.thing.holder, listing.reminder)
  expect listing.waiting == model.line(item).size
  expect listing.is_my_turn == (model.holder(item) is none and model.priority(item) == reader)
  expect (listing.look_first is not none) == (model.whereabouts(item) is :missing)
  if listing.look_first is some(room) { expect room.lower_ascii() == model.order(item)[0].name }
}

fn check_review(model: Model, cast: Cast, item: Item, review: HomeReview) {
  check_card(model, cast, item, review.thing)

  at_home = model.recent_finds(item, model.home(item))
  most = model.open_places().map(place => model.recent_finds(item, place)).max() else 0
  expect review.finds == Place.all.sum(place => model.recent_finds(item, place))
  expect review.finds_at_home == at_home
  expect (review.suggestion is not none) == (most >= 3 and most >= 2 * at_home)
  if review.suggestion is some(suggestion) {
    advised = cast.place(suggestion.move.to_id)
    expect not model.closed.has(advised) and model.recent_finds(item, advised) == most
    expect suggestion.finds == most and suggestion.room.lower_ascii() == advised.name
  }
}

test "the server agrees with a plain model of the school" (steps: Steps) with scenarios {
  set_time_limit(5m)
  at_school(school => {
    var model = Model {}, cast = Cast(school)
    for i, step in steps {
      take_step(edit model, edit cast, step)
      check_everything(model, cast, reader: Person.all[i % Person.all.size])
    }
  })
}

test "they also agree while everyone wants the ladder" (steps: BusySteps) with scenarios {
  set_time_limit(5m)
  at_school(school => {
    var model = Model {}, cast = Cast(school)
    for i, busy in steps {
      for step in model.steps_for(busy) { take_step(edit model, edit cast, step) }
      check_everything(model, cast, reader: Person.all[i % Person.all.size])
    }
  })
}
