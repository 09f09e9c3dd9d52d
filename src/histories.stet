// Walks through one thing's reports. These only see the table when access.stet passes it to them.
import ./records { Report, ReportKey, Reports }
import ./repeats

// All of a thing's reports, oldest first.
pub fn whole(reports: Reports, thing_id: Str) -> List<Report> {
  claim result == saved_history(reports, thing_id)

  spec saved = saved_rows(reports, thing_id)
  var found = List<Report>()
  for row in reports.all().under(thing_id) {
    invariant found.size <= saved.size
    invariant every i, report in found { identical(report, saved[i].1) }
    invariant every i in 0..saved.size { _rest.rows_left().has(saved[i].0) == (i >= found.size) }

    prove any i in found.size..saved.size { saved[i].0 == row.key() }
    prove saved[found.size].0 == row.key()
    found.push(row.value())
  }

  found
}

// A thing's latest sighting, and the searches in vain that have come after it, newest first.
pub fn trail(reports: Reports, thing_id: Str) -> (Report?, List<Report>) {
  claim is_trail(result.0, result.1, saved_history(reports, thing_id))

  spec saved = saved_rows(reports, thing_id)
  var searches = List<Report>()
  for row in reports.all().under(thing_id).reversed() {
    invariant searches.size <= saved.size
    invariant every i, search in searches {
      search.outcome is :not_there and identical(search, saved[saved.size - 1 - i].1)
    }

    invariant every i in 0..saved.size {
      _rest.rows_left().has(saved[i].0) == (i < saved.size - searches.size)
    }

    prove any i in 0..saved.size - searches.size { saved[i].0 == row.key() }
    prove saved[saved.size - 1 - searches.size].0 == row.key()
    report = row.value()
    if report.outcome is :seen { return (report, searches) }
    searches.push(report)
  }

  (none, searches)
}

// As much of a thing's history as it takes to tell its finds after `since`, oldest first.
pub fn recent(reports: Reports, thing_id: Str, since: Moment) -> List<Report> {
  claim repeats.is_recent_part(result, saved_history(reports, thing_id), since)

  // The walk can't stop at the first older report, since the clock may have been set back.
  first_key = keys_of_sightings(reports, thing_id, since).min() else return []

  spec saved = saved_rows(reports, thing_id)
  var found = List<Report>()
  for row in reports.all().under(thing_id).reversed() {
    invariant found.size <= saved.size
    invariant every i, report in found { identical(report, saved[saved.size - 1 - i].1) }
    invariant every i in 0..saved.size {
      _rest.rows_left().has(saved[i].0) == (i < saved.size - found.size)
    }

    prove any i in 0..saved.size - found.size { saved[i].0 == row.key() }
    prove saved[saved.size - 1 - found.size].0 == row.key()
    report = row.value()
    is_far_enough = report.outcome is :seen and row.key() < first_key
    found.push(report)
    if is_far_enough { break }
  }

  found.reverse()
  found
}

fn keys_of_sightings(reports: Reports, thing_id: Str, since: Moment) -> List<ReportKey> {
  claim every key: ReportKey {
    result.has(key)
      == (key.0 == thing_id and reports.row(key) is some(report) and is_seen_after(report, since))
  }

  keys = reports.all_by(it => it.sighting).under(thing_id).after((thing_id, since)).keys()
  prove every key: ReportKey {
    every at: (Text, Moment) {
      reports.rows_with(it => it.sighting, at).has(key)
        == (reports.row(key) is some(report)
          and report.outcome is :seen
          and at == (key.0, report.at))
    }
  }

  prove every key in keys {
    key.0 == thing_id and reports.row(key) is some(report) and is_seen_after(report, since)
  }

  prove every key: ReportKey {
    every at: Moment {
      if at > since and reports.rows_with(it => it.sighting, (Text(thing_id), at)).has(key) {
        keys.has(key)
      }
    }
  }

  prove every key: ReportKey {
    if key.0 == thing_id and reports.row(key) is some(report) and is_seen_after(report, since) {
      keys.has(key)
    }
  }

  keys
}

// ## The spec's words

// A thing's saved reports, in the order of their ids.
pub spec fn saved_history(reports: Reports, thing_id: Str) -> [Report] {
  saved_rows(reports, thing_id).map(row => row.1)
}

pub spec fn saved_rows(reports: Reports, thing_id: Str) -> [(ReportKey, Report)] {
  claim every (key, report) in result {
    key.0 == thing_id and identical(reports.row(key), some(report))
  }

  claim every key: ReportKey {
    if key.0 == thing_id and reports.row(key) is not none {
      any row in result { row.0 == key }
    }
  }

  claim every j in 0..result.size {
    every i in 0..j { result[i].0 < result[j].0 }
  }

  reports.entries().filter(row => row.0.0 == thing_id)
}

// The history ends with that sighting and then those searches. With no sighting, they're all of it.
spec fn is_trail(sighting: Report?, searches: [Report], history: [Report]) -> Bool {
  earlier = history.size - searches.size
  earlier >= 0
    and (every i, search in searches {
      search.outcome is :not_there and search == history[history.size - 1 - i]
    })
    and if sighting is some(report) {
      earlier > 0 and report.outcome is :seen and report == history[earlier - 1]
    } else {
      earlier == 0
    }
}

spec fn is_seen_after(report: Report, since: Moment) -> Bool {
  report.outcome is :seen and report.at > since
}
