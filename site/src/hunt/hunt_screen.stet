// One thing: where to look for it, and what people have said of it lately.
import icons { Icon }
import /src/finder { ThingCard }
import /src/hunt
import /src/shown_taking { ShownTaking }
import ../layout { Shell }
import ../report_list { ReportList }
import ../return_buttons { ReturnButtons }
import ../taking { AnotherHour }
import ../thing_parts {
  KindPicture, LastSeen, WhereaboutsBadge, WhoHasIt, held_by_me, time_ran_out,
}
import ./line { Line }
import ./report_form { ReportForm }
import ./route { Route }

view HuntScreen(id: Text) at "/things/{id}" in Shell {
  live plan = await Server.hunt.plan(id)
  live thing = @plan.thing
  live own = held_by_me(@thing) else @plan.reminder
  var is_reporting = false

  <title>{@thing.name}</title>
  <header>
    <Heading thing={@thing} reminder={@plan.reminder}/>
    if @plan.is_in_use {
      <div class="row">
        <button class="primary" on.click={taking.open_form(@thing)}>
          <Icon name={icons.hand}/>"I'm taking it"
        </button>
        <AnotherHour thing={@thing} own={@own}/>
        <ReturnButtons thing={@thing} own={@own}/>
        <button on.click={@is_reporting = true}>
          <Icon name={icons.map_pin}/>"Report on any room"
        </button>
      </div>
    }
  </header>
  if @is_reporting {
    <ReportForm thing={@thing} stops={@plan.stops} on.close={@is_reporting = false}/>
  }
  <div class="hunt">
    <div class="stack">
      if @plan.is_in_use {
        <Line thing={@thing} waiters={@plan.line}/>
        <Route thing={@thing} stops={@plan.stops}/>
      } else {
        <p class="empty">"The custodian has retired this, so there's no need to look for it."</p>
      }
    </div>
    <aside class="stack">
      <h2>"Latest reports"</h2>
      if @plan.latest.is_empty() {
        <p class="muted">"None yet. Each report makes the list a little wiser."</p>
      }
      <ReportList reports={@plan.latest}>
        view byline(report) { {report.author} }
      </ReportList>
    </aside>
  </div>
}

view Heading(thing: ThingCard, reminder: ShownTaking?) {
  <div class="heading">
    <KindPicture kind={thing.kind}/>
    <div>
      <div class="row">
        <h1>{thing.name}</h1><WhereaboutsBadge whereabouts={thing.whereabouts}/>
      </div>
      <p class="muted">{thing.description}</p>
      if thing.holder is some(holder) { <p class="holder"><WhoHasIt holder={holder}/></p> }
      if reminder is some(taken) {
        <p class="ran-out">{time_ran_out(thing, taken)}</p>
      }
      <p class="last-seen"><LastSeen thing={thing}/></p>
      if thing.last_seen is not none {
        <p class="muted">"It's meant to be kept in {thing.home}."</p>
      }
    </div>
  </div>
}
