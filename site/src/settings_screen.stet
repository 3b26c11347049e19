// Where a manager says what time it is at the dealership, and which days it's open.
import editing { Draft }
import locale
import text_search
import widgets/combobox
import widgets/toasts
import ../../share/dates { Weekday }
import ../../src/department
import ./layout { Shell }

view SettingsScreen() at "/settings" in Shell {
  live saved = await Server.department.settings()
  live zones = await Server.department.zones()
  var draft = Draft.of(@saved)
    .preset((edit new) => if @saved.zone is none { new.zone.set(locale.zone_name()) })
  var search = ""
  live matches =
    @zones.map(zone_option).filter(option => text_search.contains(option.label, @search))

  <title>"Settings"</title>
  <h1>"Settings"</h1>
  <form
    class="card short-form"
    edits={edit @draft}
    key={1}
    on.submit={
      await Server.department.change_settings(form)
      toasts.show("The settings have been saved.", kind: :success)
    }
  >
    <div class="stack tight">
      <label for="zone">"Time zone"</label>
      <combobox.SelectField
        id="zone"
        value={edit @draft.zone}
        options={@matches[..min(@matches.size, 50)]}
        saved={(@draft.zone.value() else none).map(zone_option)}
        on.search={@search = value}
      />
      <small class="muted">"A car that isn't back becomes overdue at midnight here."</small>
    </div>
    <fieldset>
      <legend>"Open days"</legend>
      <div class="row">
        for day in Weekday.all {
          <label>
            <input type="checkbox" value={day.name} checked={edit @draft.open_days}/>{day.label}
          </label>
        }
      </div>
      <small class="muted">
        "The dates that are offered to customers begin and end on these days."
      </small>
    </fieldset>
    <footer><button class="primary">"Save"</button></footer>
  </form>
}

fn zone_option(name: Text) -> combobox.Option {
  combobox.Option { value: name, label: name.replace("_", " ") }
}
