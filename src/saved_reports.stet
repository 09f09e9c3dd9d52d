// What claims may say of the table of reports, which is private. No code can call these.
part of state

pub spec fn State.saved_report(self, key: ReportKey) -> Report? { @reports.row(key) }

pub spec fn State.differs_only_at_report(self, was: State, key: ReportKey) -> Bool {
  identical(self, State { ..was, reports: @reports }) and every other: ReportKey {
    other == key or @reports.row(other) == was.reports.row(other)
  }
}

// The report is saved under that key, where it takes no other's place, and nothing else has
// changed.
pub spec fn State.has_only_gained(self, was: State, key: ReportKey, report: Report) -> Bool {
  @saved_report(key) == report
    and was.saved_report(key) is none
    and @differs_only_at_report(was, key)
}

pub spec fn State.is_open_to_reports(self, thing_id: Str, room_id: Str) -> Bool {
  @things.row(thing_id)?.is_in_use == true and @rooms.row(room_id)?.is_open == true
}

// A thing's saved reports, in the order of their ids.
pub spec fn State.saved_history(self, thing_id: Str) -> [Report] {
  histories.saved_history(@reports, thing_id)
}
