// Which sightings count as finds. A thing that stays in a corridor all day may be reported by
// everyone who passes, but it has only turned up there once. Nothing of this is saved, since a
// retraction or a new time zone can change it. A return is never a find, since tidying up would
// drown the advice.
import time
import zone { Zone }
import ./records { Report }
import ./school_day { date_at }

// `earlier` is the same thing's reports before this one, oldest first.
pub fn is_find(report: Report, earlier: [Report], school_zone: Zone) -> Bool {
  claim result == counts(report, earlier, school_zone)

  if report.outcome is :not_there or report.handling is some(:returned(_)) { return false }
  previous = earlier.last_where(it => it.outcome is :seen) else return true
  previous.room_id != report.room_id
    or date_at(previous.at, school_zone) != date_at(report.at, school_zone)
}

// The room of each find after `since`, in order of time.
pub fn rooms_found_in(history: [Report], since: Moment, school_zone: Zone) -> List<Text> {
  claim is_permutation(result, finds_after(since, history, school_zone).map(find => find.room_id))

  var finds = List<Report>()
  for position, report in history {
    invariant finds == finds_after(since, history[..position], school_zone)

    if report.at > since and is_find(report, history[..position], school_zone) {
      finds.push(report)
    }
  }

  finds.sort_by(find => find.at)
  finds.map(find => find.room_id)
}

// ## The spec's words

// The thing's previous sighting was in the same room on the same day.
pub spec fn is_repeat(sighting: Report, earlier: [Report], school_zone: Zone) -> Bool {
  any i in 0..earlier.size {
    earlier[i].outcome is :seen
      and earlier[i].room_id == sighting.room_id
      and date_at(earlier[i].at, school_zone) == date_at(sighting.at, school_zone)
      and every j in i + 1..earlier.size { earlier[j].outcome is :not_there }
  }
}

// It's a sighting, and neither a return nor a repeat.
pub spec fn counts(report: Report, earlier: [Report], school_zone: Zone) -> Bool {
  report.outcome is :seen and not is_return(report) and not is_repeat(report, earlier, school_zone)
}

pub spec fn is_return(report: Report) -> Bool { report.handling is some(:returned(_)) }

// All of the claims about counts and advice go by this.
pub spec fn all_finds(history: [Report], school_zone: Zone) -> [Report] {
  last = history.last() else return []
  earlier = history[..history.size - 1]
  if counts(last, earlier, school_zone) {
    all_finds(earlier, school_zone) + [last]
  } else {
    all_finds(earlier, school_zone)
  }
}

pub spec fn finds_after(since: Moment, history: [Report], school_zone: Zone) -> [Report] {
  all_finds(history, school_zone).filter(find => find.at > since)
}

// Whatever is reported later, the finds are just what they'd have been without the repeat.
pub proof fn a_repeat_changes_no_find(
  earlier: [Report],
  repeat: Report,
  later: [Report],
  school_zone: Zone,
) {
  require repeat.outcome is :seen, is_repeat(repeat, earlier, school_zone)
  claim all_finds(earlier + [repeat] + later, school_zone)
    == all_finds(earlier + later, school_zone)

  if later.size > 0 {
    a_repeat_changes_no_find(earlier, repeat, later[..later.size - 1], school_zone)
  }
}

// However many people walk past a thing, a day in one room is one find, or none if it began
// with a return.
pub proof fn one_stay_counts_once(
  history: [Report],
  room_id: Text,
  date: time.Date,
  school_zone: Zone,
) {
  require every report in history {
    if report.outcome is :seen {
      report.room_id == room_id and date_at(report.at, school_zone) == date
    }
  }

  spec begins_with_a_find = any i in 0..history.size {
    history[i].outcome is :seen
      and not is_return(history[i])
      and every j in 0..i { history[j].outcome is :not_there }
  }

  claim all_finds(history, school_zone).size == if begins_with_a_find { 1 } else { 0 }

  if history.size > 0 {
    one_stay_counts_once(history[..history.size - 1], room_id, date, school_zone)
  }
}

// `part` is the end of the history. It has every sighting after `since`, and the one before those.
pub spec fn is_recent_part(part: [Report], history: [Report], since: Moment) -> Bool {
  start = history.size - part.size
  start >= 0 and part == history[start..] and every i, report in history {
    if start > 0 and report.outcome is :seen and report.at > since {
      start < i and history[start].outcome is :seen
    }
  }
}

pub proof fn the_recent_part_is_enough(
  part: [Report],
  history: [Report],
  since: Moment,
  school_zone: Zone,
) {
  require is_recent_part(part, history, since)
  claim finds_after(since, part, school_zone) == finds_after(since, history, school_zone)

  if history.size > 0 {
    the_recent_part_is_enough(
      part[..max(part.size - 1, 0)],
      history[..history.size - 1],
      since,
      school_zone,
    )
  }
}
