// Where the custodian says when the school's midnight is.
import editing { Draft }
import locale
import widgets/combobox { Option, SelectField }
import widgets/toasts
import /src/school_day
import ../word_search { has_all_words }
import ./frame { Setup }

view ClockTab() at "/setup/clock" in Setup {
  live saved = await Server.school_day.time_zone()
  live names = await Server.school_day.time_zones()
  var draft =
    Draft.of(@saved).preset((edit zone) => if @saved is none { zone.set(locale.zone_name()) })
  var typed = ""
  live matches = @names.filter(name => has_all_words(name, @typed))

  <title>"Set up the time zone"</title>
  <form
    class="card short"
    edits={edit @draft}
    key={1}
    on.submit={
      await Server.school_day.set_time_zone(form)
      toasts.show("The time zone is saved.", kind: :success)
    }
  >
    <p>
      "A room that's searched in vain stays at the bottom of the list until midnight at the school."
    </p>
    <label>
      "The school's time zone"
      <SelectField
        value={edit @draft}
        options={@matches.map(name => as_option(name))}
        saved={(if @saved is none { locale.zone_name() } else { @saved }).map(
          name => as_option(name)
        )}
        placeholder="Type a large city nearby"
        on.search={@typed = value}
      />
    </label>
    <footer><button class="primary">"Save"</button></footer>
  </form>
}

fn as_option(name: Str) -> Option { Option { value: name, label: name } }
