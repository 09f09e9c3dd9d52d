// All that the reader has reported, newest first.
import /src/reports
import ./layout { Shell }
import ./report_list { ReportList }

view MyReports(before: Text? = none) at "/reports" in Shell {
  live page = await Server.reports.mine(before)

  <title>"My reports"</title>
  <header>
    <hgroup>
      <h1>"My reports"</h1>
      <p>"Wrong room, or the wrong ladder? Retract the report, and it no longer counts."</p>
    </hgroup>
  </header>
  if @page.reports.is_empty() {
    <p class="empty">"When you say where something is, or where it isn't, it's listed here."</p>
  }
  <ReportList reports={@page.reports}>
    view byline(report) { <a href="/things/{report.thing_id}">{report.thing}</a> }
  </ReportList>
  <div class="row">
    if before is not none { <a href="/reports">"Newest reports"</a> }
    if @page.next is some(next) {
      <a href="/reports?before={next}" class="end">"Older reports"</a>
    }
  </div>
}
