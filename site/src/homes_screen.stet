// Shows the custodian which things would be better kept somewhere else.
import calls
import fields
import extra/data_table
import widgets/toasts
import /share/advice_limits { days_considered, least_finds }
import /src/finder { Whereabouts }
import /src/homes { HomeReview, Suggestion }
import /src/shown_taking { ShownTaking }
import ./layout { Shell }
import ./thing_parts { FindsBar, KindPicture, WhereaboutsBadge, WhoHasIt }

view HomesScreen() at "/homes" in Shell {
  live reviews = await Server.homes.review()
  live suggested_count = @reviews.count(review => review.suggestion is not none)

  <title>"Better homes"</title>
  <header>
    <hgroup>
      <h1>"Better homes"</h1>
      <p>
        "Where things have turned up in the last {days_considered} days, against where they're kept."
      </p>
    </hgroup>
  </header>
  <dl class="stats">
    <div><dt>"Worth moving"</dt><dd>"{@suggested_count}"</dd></div>
    <div><dt>"Wandered"</dt><dd>"{count_with(@reviews, :away)}"</dd></div>
    <div><dt>"Missing"</dt><dd>"{count_with(@reviews, :missing)}"</dd></div>
  </dl>
  if @suggested_count == 0 {
    <p class="empty">
      "Nothing needs a new home. A room is suggested once it has {least_finds} finds, and twice as many as the thing's home."
    </p>
  } else {
    <div class="suggestions">
      for review in @reviews {
        if review.suggestion is some(suggestion) {
          <SuggestionCard review={review} suggestion={suggestion}/>
        }
      }
    </div>
  }
  <h2>"Every thing"</h2>
  <Overview reviews={@reviews}/>
}

fn count_with(reviews: [HomeReview], whereabouts: Whereabouts) -> Int {
  reviews.count(review => review.thing.whereabouts == whereabouts)
}

view SuggestionCard(review: HomeReview, suggestion: Suggestion) {
  live thing = review.thing
  live decision = calls.deciding_on(suggestion.move)
  live elsewhere = review.finds - suggestion.finds - review.finds_at_home

  <article class="card stack">
    <div class="title">
      <KindPicture kind={@thing.kind}/>
      <h2>"{@thing.name} keeps turning up in {suggestion.room}"</h2>
    </div>
    <div class="shares">
      <Share label={suggestion.room} finds={suggestion.finds} total={review.finds} class="best"/>
      <Share label="{@thing.home} (its home)" finds={review.finds_at_home} total={review.finds}/>
      <Share label="Anywhere else" finds={@elsewhere} total={review.finds}/>
    </div>
    <button
      aria-label="Keep {@thing.name} in {suggestion.room}"
      on.click={
        done = "{@thing.name} is now kept in {suggestion.room}."
        await Server.homes.accept(@decision.seen)
        toasts.show(done, kind: :success)
      }
    >
      "Keep it in {suggestion.room}"
    </button>
  </article>
}

view Share(label: Str, finds: Int, total: Int, ...div) {
  <div ...>
    <span>{label}</span>
    <strong>{finds.with_noun("find", "finds")}</strong>
    <FindsBar finds={finds} out_of={total}/>
  </div>
}

data OverviewRow {
  id: Text,
  name: Text,
  home: Text,
  last_seen: Text,
  whereabouts: Whereabouts,
  holder: ShownTaking?,
  at_home: Int,
  elsewhere: Int,
}

OverviewRow is fields.Fields

fn OverviewRow.new(review: HomeReview) -> OverviewRow {
  OverviewRow {
    id: review.id,
    name: review.thing.name,
    home: review.thing.home,
    last_seen: review.thing.last_seen?.room else "",
    whereabouts: review.thing.whereabouts,
    holder: review.thing.holder,
    at_home: review.finds_at_home,
    elsewhere: review.finds - review.finds_at_home,
  }
}

view Overview(reviews: [HomeReview]) {
  live rows = reviews.map(review => OverviewRow(review))
  live columns = [
    data_table.column("name", "Thing", cell_class: "wrap"),
    data_table.column("whereabouts", "Now", cell_class: "card-top"),
    data_table.column("last_seen", "Last seen in", cell_class: "wrap"),
    data_table.column("home", "Home", cell_class: "wrap"),
    data_table.column("at_home", "Finds at home"),
    data_table.column("elsewhere", "Finds elsewhere"),
  ]
  live table = data_table.table(@rows, row => row.id, @columns, default_sort: "-elsewhere")

  <data_table.Table table={@table} label="Things and their homes" empty="No things are listed yet.">
    view cell(row, field) {
      match field {
        "name" => <a class="row-link" href="/things/{row.id}">{row.name}</a>
        "whereabouts" => {
          <WhereaboutsBadge whereabouts={row.whereabouts}/>
          if row.holder is some(holder) {
            <small class="holder"><WhoHasIt holder={holder}/></small>
          }
        }
        else => "{@table.cell_text(row, field)}"
      }
    }
  </data_table.Table>
  <data_table.Footer table={@table}/>
}
