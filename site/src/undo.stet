// A report takes one tap, so each can be undone with another.
import widgets/toasts
import /src/finder { ThingCard }
import /src/reports

// A thing that's been `sighted` is offered for taking too, by taking.stet.
pub data SavedReport { thanks: Text, thing_id: Text, id: Text, sighted: ThingCard? }

// Only the latest report has toasts, so there's no doubt about what Undo takes back.
pub var latest: SavedReport? = none

pub fn offer(thanks: Text, thing_id: Text, id: Text, sighted: ThingCard? = none) {
  @latest = SavedReport { thanks, thing_id, id, sighted }
}

// If an action waited for the button, the page would count that as a change that isn't saved yet.
task wait_for_undo {
  restart on @latest

  report = @latest else return
  if await toasts.show_with_button(report.thanks, "Undo", kind: :success) { retract(report) }
}

action retract(report: SavedReport) {
  overlap if running

  @latest = none
  await Server.reports.retract(report.thing_id, report.id)
}
