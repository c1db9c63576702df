// Choosing the time zone that the kitchen's times are in.
import text_search
import widgets/combobox { Option }
import widgets/toasts
import ../../src/nights

pub view ZoneField(initial: Str) {
  var typed = ""
  live zones = Server.nights.zones()
  live options = @zones.map(
    names => names
      .filter(name => text_search.contains(name.replace("_", " "), @typed.replace("_", " ")))
      .map(option)
  )

  <div>
    <label>
      "The kitchen's time zone"
      <combobox.SearchableSelect
        name="zone_name"
        options={@options}
        initial={option(initial)}
        on.search={@typed = value}
        required
      />
    </label>
  </div>
}

fn option(name: Str) -> Option { Option { value: name, label: name } }

pub view ZoneForm() {
  live saved = Server.nights.zone()

  if @saved is some(zone) {
    <form
      class="card short-form"
      on.submit={
        await Server.nights.set_zone(form)
        toasts.show("The time zone has been saved.", kind: :success)
      }
    >
      <ZoneField initial={zone}/>
      <button>"Save time zone"</button>
    </form>
  }
}
