// What claims may say of the table of reports, which is private. No code can call these.
part of state

pub spec fn State.saved_report(self, key: ReportKey) -> Report? { @reports.row(key) }

pub spec fn State.differs_only_at_report(self, was: State, key: ReportKey) -> Bool {
  identical(self, State { ..was, reports: @reports }) and every other: ReportKey {
    other == key or @reports.row(other) == was.reports.row(other)
  }
}

// The report is saved under that key, where it takes no other's place, and nothing else has
// changed.
pub spec fn State.has_only_gained(self, was: State, key: ReportKey, report: Report) -> Bool {
  @saved_report(key) == report
    and was.saved_report(key) is none
    and @differs_only_at_report(was, key)
}

pub spec fn State.is_open_to_reports(self, thing_id: Str, room_id: Str) -> Bool {
  @things.row(thing_id)?.is_in_use == true and @rooms.row(room_id)?.is_open == true
}

// A thing's saved reports, in the order of their ids.
pub spec fn State.saved_history(self, thing_id: Str) -> [Report] {
  @saved_rows(thing_id).map(row => row.1)
}

spec fn State.saved_rows(self, thing_id: Str) -> [(ReportKey, Report)] {
  claim every (key, report) in result {
    key.0 == thing_id and identical(@reports.row(key), some(report))
  }

  claim every key: ReportKey {
    if key.0 == thing_id and @reports.row(key) is not none {
      any row in result { row.0 == key }
    }
  }

  claim every j in 0..result.size {
    every i in 0..j { result[i].0 < result[j].0 }
  }

  @reports.entries().filter(row => row.0.0 == thing_id)
}

spec fn State.is_taking(self, key: ReportKey) -> Bool {
  @reports.row(key) is some(report) and report.handling is some(:taken(_))
}

// The history ends with that sighting and then those searches. With no sighting, they're all of it.
pub spec fn is_trail(sighting: Report?, searches: [Report], history: [Report]) -> Bool {
  earlier = history.size - searches.size
  earlier >= 0
    and (every i, search in searches {
      search.outcome is :not_there and search == history[history.size - 1 - i]
    })
    and if sighting is some(report) {
      earlier > 0 and report.outcome is :seen and report == history[earlier - 1]
    } else {
      earlier == 0
    }
}

spec fn is_seen_after(report: Report, since: Moment) -> Bool {
  report.outcome is :seen and report.at > since
}
