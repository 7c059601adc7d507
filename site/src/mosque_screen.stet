// Where an admin names the mosque and says where it is.
import editing { Draft }
import text_search
import widgets/combobox { Option }
import widgets/toasts
import ../../src/mosque
import ./layout { Field, Shell }

view MosqueScreen() at "/mosque" in Shell {
  live details = await Server.mosque.details()
  live zones = await Server.mosque.zones()
  var draft = Draft.of(@details)
  var search = ""
  live matches = @zones.map(zone_option).filter(it => text_search.contains(it.label, @search))

  <title>"The mosque"</title>
  <h1>"The mosque"</h1>
  <form
    class="card"
    edits={edit @draft}
    key={1}
    on.submit={
      await Server.mosque.update(form)
      toasts.show("The mosque's details are saved.", kind: :success)
    }
  >
    <Field label="Name" value={edit @draft.name} required/>
    <div>
      <label>
        "Time zone"
        <combobox.SelectField
          value={edit @draft.zone}
          options={@matches}
          saved={@details.zone.map(zone_option)}
          on.search={@search = value}
          required
        />
      </label>
    </div>
    <p class="muted">
      "Type the nearest large city. This decides which day visitors see as today."
    </p>
    <footer><button class="primary">"Save"</button></footer>
  </form>
}

fn zone_option(zone: Text) -> Option { Option { value: zone, label: zone.replace("_", " ") } }
