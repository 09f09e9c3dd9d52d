// Making reports, retracting them, and reading one's own.
import calls
import server/backend { Tx, User }
import server/saved_state
import ./account
import ./records { Handling, Report, ReportKey }
import ./state { State }

pub type Note = records.Note
pub type Outcome = records.Outcome

pub data ShownReport {
  key id: Text,
  thing_id: Text,
  thing: Text,
  room: Text,
  outcome: Outcome,
  handling: Handling?,
  note: Text,
  author: Text,
  at: Moment,
  may_retract: Bool,
}

pub fn ShownReport.new(db: State, user: User, key: ReportKey, report: Report) -> ShownReport {
  (thing_id, id) = key
  ShownReport {
    id,
    thing_id,
    thing: db.thing(thing_id).name,
    room: db.room(report.room_id).name,
    outcome: report.outcome,
    handling: report.handling,
    note: report.note,
    author: account.name_of(db, report.author_id),
    at: report.at,
    may_retract: state.may_retract(user.id, report),
  }
}

// `next` is what to pass as `before` for the following page, if there is one.
pub data ReportPage { reports: List<ShownReport>, next: Text? }

const page_size = 30

export query mine(user: User, db: State, before: Text?) -> ReportPage {
  claim never uses saved_state.Store  // It reads only `db`, which has no email addresses.

  page = db.own_reports(user, before else "", page_size)
  reports = page.items.map(((key, report)) => ShownReport(db, user, key, report))
  ReportPage { reports, next: page.next }
}

// Returns the report's id, so that the page can offer to undo it.
export mutation add(
  _: User,
  edit db: State,
  edit tx: Tx,
  thing_id: Text,
  room_id: Text,
  outcome: Outcome,
  note: Note = "",
) -> Text {
  // The rules would hold if every report were refused, so this claims exactly when one is accepted.
  claim succeeds == (old db).is_open_to_reports(thing_id, room_id)
  claim if succeeds {
    sent = Report { room_id, outcome, note, author_id: old tx.user_id, at: old tx.now }
    db.has_only_gained(old db, (thing_id, result), sent)
  }

  db.check_open_to_reports(thing_id, room_id)
  db.add_report(edit tx, thing_id, room_id, outcome, note)
}

// A report is never edited, so its id is enough to say what the person saw.
export mutation retract(user: User, edit db: State, thing_id: Text, id: Text) {
  claim fails
    == ((old db).saved_report((thing_id, id)) is some(saved) and saved.author_id != user.id)
  claim if succeeds { db.saved_report((thing_id, id)) is none }

  // Nothing else goes with it, not even another of the same author's reports.
  claim db.differs_only_at_report(old db, (thing_id, id))

  db.retract_report(user, (thing_id, id))
}
