// A list of reports, in which the reader can retract their own.
import icons { Icon }
import widgets/dialog
import /src/records { Handling }
import /src/reports { Outcome, ShownReport }
import ./time_ago { TimeAgo }

// `byline` begins each report's small print, with whatever the screen doesn't already say.
pub view ReportList(reports: [ShownReport], byline: view(ShownReport)) {
  <ul class="list reports">
    for report in reports {
      <li>
        <span class="outcome {report.outcome.name}">
          <Icon name={picture(report.handling, report.outcome)}/>
        </span>
        <div>
          <strong>{summary(report)}</strong>
          if not report.note.is_blank() { <q>{report.note}</q> }
          <small>
            byline(report)
            " · "
            <TimeAgo at={report.at}/>
          </small>
        </div>
        if report.may_retract { <RetractButton report={report}/> }
      </li>
    }
  </ul>
}

fn summary(report: ShownReport) -> Text { "{verb(report.handling, report.outcome)} {report.room}" }

table verb(handling: Handling?, outcome: Outcome) -> Str {
  some(:taken(_))             | _          => "Taken to"
  some(:returned(:put_back))  | _          => "Put back in"
  some(:returned(:left_here)) | _          => "Left in"
  none                        | :seen      => "Seen in"
  none                        | :not_there => "Not in"
}

table picture(handling: Handling?, outcome: Outcome) -> icons.Drawing {
  some(:taken(_))    | _          => icons.hand
  some(:returned(_)) | _          => icons.check
  none               | :seen      => icons.eye
  none               | :not_there => icons.x
}

view RetractButton(report: ShownReport) {
  <button
    class="ghost small"
    aria-label="Retract {report.thing}: {summary(report)}"
    on.click={
      detail = "It will no longer count toward where to look for {report.thing}."
      if await dialog.confirm(
        "Retract “{summary(report)}”?",
        detail: detail,
        accept: "Retract it",
        is_destructive: true,
      ) {
        await Server.reports.retract(report.thing_id, report.id)
      }
    }
  >
    "Retract"
  </button>
}
