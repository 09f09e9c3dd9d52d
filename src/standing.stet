// Finds the taking of a thing that still stands, which means that no later report has ended it.
// This only sees the table when access.stet passes it in.
import ./histories { saved_history, saved_rows }
import ./possession { ends, lasts_past, stands }
import ./records { Report, ReportKey, Reports }

// A report of a taking, and the end time that's in it.
pub data Taking { report: Report, until: Moment }

// It's none unless its end time is after `lasting_past`, which saves walking the reports that have
// come since an old taking.
pub fn taking(reports: Reports, thing_id: Str, lasting_past: Moment) -> Taking? {
  spec history = saved_history(reports, thing_id)
  claim if result is some(found) {
    found.report.handling == some(:taken(found.until))
      and lasting_past < found.until
      and any i in 0..history.size { stands(history, i) and history[i] == found.report }
  } else {
    every i in 0..history.size {
      not (stands(history, i) and lasts_past(history[i], lasting_past))
    }
  }

  key = try latest_taking(reports, thing_id)
  spec saved = saved_rows(reports, thing_id)
  prove any i in 0..saved.size { saved[i].0 == key }
  prove every i in 0..saved.size {
    if stands(history, i) { saved[i].0 == key }
  }

  latest = try reports.get(key)
  some(:taken(until)) = latest.handling else return none
  if until <= lasting_past { return none }
  for row in reports.all().under(thing_id).after(key) {
    invariant every other: ReportKey {
      if other.0 == thing_id and other > key and reports.row(other) is some(report) {
        _rest.rows_left().has(other) or not ends(report, latest)
      }
    }

    later = row.value()
    if shows_it_has_gone(later, latest.room_id) {
      prove row.key() > key and ends(later, latest)
      prove any j in 0..saved.size { saved[j].0 == row.key() }
      prove every j in 0..saved.size {
        if saved[j].0 == row.key() { history[j] == later }
      }

      return none
    }
  }

  prove every j in 0..saved.size { saved[j].0 <= key or not ends(history[j], latest) }
  prove every i in 0..saved.size {
    if saved[i].0 == key { history[i] == latest and stands(history, i) }
  }

  Taking { report: latest, until }
}

// Whether a later report shows that the thing is no longer with whoever took it to that room.
// Seeing it there, or searching another room in vain, is just what one would expect if it were.
fn shows_it_has_gone(later: Report, room_id: Str) -> Bool {
  is_taken_or_returned = later.handling is not none
  is_taken_or_returned or match later.outcome {
    :seen => later.room_id != room_id
    :not_there => later.room_id == room_id
  }
}

fn latest_taking(reports: Reports, thing_id: Str) -> ReportKey? {
  claim if result is some(latest) { latest.0 == thing_id and is_taking(reports, latest) }
  claim every key: ReportKey {
    if key.0 == thing_id and is_taking(reports, key) { result is some(latest) and key <= latest }
  }

  for row in reports.all_with_key(it => it.taking, thing_id).reversed() { return row.key() }
  none
}

pub spec fn is_taking(reports: Reports, key: ReportKey) -> Bool {
  reports.row(key) is some(report) and report.handling is some(:taken(_))
}
