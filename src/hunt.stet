// What someone sees while they hunt for one thing.
import zone { Zone }
import server/backend { Now, User }
import server/saved_state
import ./account
import ./finder { ThingCard }
import ./lines { Waiter }
import ./records { Report, Thing }
import ./reports { ShownReport }
import ./school_day { Day }
import ./search_order { Lead }
import ./shown_taking { ShownTaking, is_true_reminder, is_true_to_reader }
import ./state { State }

pub data Search { author: Text, at: Moment }

// A room to look in. `search` is the one that ruled it out today. Failing that, it's one from an
// earlier day, if the thing hasn't been seen anywhere since.
pub data Stop {
  key room_id: Text,
  name: Text,
  area: Text,
  finds: Int,
  is_home: Bool,
  is_ruled_out: Bool,
  search: Search?,
}

// A retired thing has no stops, and no reminder.
pub data Hunt {
  thing: ThingCard,
  is_in_use: Bool,
  reminder: ShownTaking?,
  stops: List<Stop>,
  line: List<Waiter>,
  latest: List<ShownReport>,
}

const latest_count = 8

export query plan(user: User, db: State, now: Now, id: Text) -> Hunt {
  claim never uses saved_state.Store  // It reads only `db`, which has no email addresses.

  claim if succeeds {
    db.things.row(id) is some(saved)
      and if saved.is_in_use {
        has_each_open_room_once(result.stops, db)
          and has_true_labels(result.stops, db, saved.home_id)
          and follows_the_reports(
            result.stops,
            db.open_room_ids(),
            saved.home_id,
            db.saved_history(id),
            school_day.today(db, now),
            school_day.present_zone(db),
          )
      } else {
        result.stops.is_empty()
      }
  }

  claim if succeeds {
    db.things.row(id) is some(saved)
      and result.thing.id == id
      and finder.is_true_card(result.thing, db, saved.home_id, now)
      and finder.describes(result.thing, saved, db)
  }

  // The screen never contradicts itself. The room that's named as "Last seen in" heads the list,
  // or else it has dropped and the thing is called missing.
  claim if succeeds { card_agrees_with_list(result.thing, result.stops) }

  claim if succeeds {
    day = school_day.today(db, now)
    is_true_to_reader(result.thing.holder, db, id, user.id, now, day)
      and is_true_reminder(result.reminder, db, id, user.id, now, day)
  }

  thing = db.thing(id)
  latest = db.latest_reports(user, id, latest_count)
  today = school_day.today(db, now)
  Hunt {
    thing: ThingCard(db, user, now, today, id, thing),
    is_in_use: thing.is_in_use,
    reminder: shown_taking.reminder(db, user, now, today, id),
    stops: if thing.is_in_use { stops(db, user, now, id, thing) } else { [] },
    line: lines.waiters(db, user, now, id),
    latest: latest.map(((key, report)) => ShownReport(db, user, key, report)),
  }
}

fn stops(db: State, user: User, now: Moment, id: Str, thing: Thing) -> List<Stop> {
  claim if succeeds { has_each_open_room_once(result, db) }
  claim if succeeds { has_true_labels(result, db, thing.home_id) }
  claim if succeeds {
    follows_the_reports(
      result,
      db.open_room_ids(),
      thing.home_id,
      db.saved_history(id),
      school_day.today(db, now),
      school_day.present_zone(db),
    )
  }

  history = db.history(user, id)
  (_, searches_since_seen) = db.trail(user, id)
  warnings = newest_by_room(searches_since_seen)
  room_ids = db.open_room_ids()
  (today, school_zone) = (school_day.today(db, now), school_day.present_zone(db))
  leads = search_order.leads(room_ids, thing.home_id, history, today, school_zone)

  prove leads.all_distinct(lead => lead.room_id)
  prove every lead in leads { room_ids.has(lead.room_id) }
  prove every room_id in room_ids {
    any lead in leads { lead.room_id == room_id }
  }

  leads.map(lead => {
    room = db.room(lead.room_id)
    search = telling_search(lead, history, warnings)
    Stop {
      room_id: lead.room_id,
      name: room.name,
      area: room.area,
      finds: lead.clues.finds,
      is_home: lead.room_id == thing.home_id,
      is_ruled_out: lead.clues.ruled_out_by is not none,
      search: search.map(it => Search { author: account.name_of(db, it.author_id), at: it.at }),
    }
  })
}

fn newest_by_room(newest_first: [Report]) -> Map<Text, Report> {
  var by_room = Map<Text, Report>()
  for report in newest_first {
    if not by_room.has(report.room_id) { by_room[report.room_id] = report }
  }

  by_room
}

fn telling_search(lead: Lead, history: [Report], warnings: Map<Text, Report>) -> Report? {
  if lead.clues.ruled_out_by is some(position) { return history[position] }
  warnings.get(lead.room_id)
}

// ## The spec's words
// None of these is told who is asking, so everyone gets the same order.

spec fn has_each_open_room_once(listed: [Stop], db: State) -> Bool {
  listed.all_distinct(stop => stop.room_id) and every id: Text {
    (any stop in listed { stop.room_id == id }) == (db.rooms.row(id)?.is_open == true)
  }
}

// The other claims go by a room's id, but a searcher goes by what it's called.
spec fn has_true_labels(listed: [Stop], db: State, home_id: Str) -> Bool {
  every stop in listed {
    db.rooms.row(stop.room_id) is some(room)
      and stop.name == room.name
      and stop.area == room.area
      and stop.is_home == (stop.room_id == home_id)
  }
}

spec fn follows_the_reports(
  listed: [Stop],
  room_ids: [Text],
  home_id: Str,
  history: [Report],
  today: Day,
  school_zone: Zone,
) -> Bool {
  every j, stop in listed {
    stop.finds == search_order.finds(history, stop.room_id, school_zone)
      and stop.is_ruled_out == search_order.is_ruled_out(history, stop.room_id, today)
      and every i in 0..j {
        search_order.comes_before(
          listed[i].room_id,
          stop.room_id,
          room_ids,
          home_id,
          history,
          today,
          school_zone,
        )
      }
  }
}

spec fn card_agrees_with_list(card: ThingCard, listed: [Stop]) -> Bool {
  every position, stop in listed {
    if card.last_seen?.room_id == stop.room_id {
      if stop.is_ruled_out { card.whereabouts is :missing } else { position == 0 }
    }
  }
}

// A card and a list that each follow the same reports agree with each other.
proof fn true_answers_agree(
  card: ThingCard,
  listed: [Stop],
  db: State,
  room_ids: [Text],
  home_id: Str,
  now: Moment,
  today: Day,
  school_zone: Zone,
) {
  about finder.is_true_card(card, db, home_id, now),
    follows_the_reports(listed, room_ids, home_id, db.saved_history(card.id), today, school_zone)

  require finder.is_true_card(card, db, home_id, now), has_each_open_room_once(listed, db)
  require follows_the_reports(
    listed,
    room_ids,
    home_id,
    db.saved_history(card.id),
    today,
    school_zone,
  )

  claim card_agrees_with_list(card, listed)

  history = db.saved_history(card.id)
  prove every j in 1..listed.size {
    listed[0].room_id != listed[j].room_id
      and search_order.comes_before(
        listed[0].room_id,
        listed[j].room_id,
        room_ids,
        home_id,
        history,
        today,
        school_zone,
      )
  }

  prove every stop in listed {
    if stop.is_ruled_out and card.last_seen?.room_id == stop.room_id {
      card.whereabouts is :missing
    }
  } by {
    finder.is_missing_once_dropped(history, stop.room_id, home_id, today)
  }
}
