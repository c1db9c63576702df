// Choosing the time zone that the kitchen's times are in.
import text_search
import widgets/combobox { Option }
import ../../src/nights

pub view ZoneField(label: Str, suggested: Text? = none) {
  var typed = ""
  live zones = Server.nights.zones()
  live options = @zones.map(
    names => names
      .filter(name => text_search.contains(name.replace("_", " "), @typed.replace("_", " ")))
      .map(option)
  )

  <div>
    <label>
      {label}
      <combobox.SearchableSelect
        name="zone_name"
        options={@options}
        initial={suggested.map(name => option(name))}
        on.search={@typed = value}
        required
      />
    </label>
  </div>
}

fn option(name: Str) -> Option { Option { value: name, label: name } }

pub view ZoneForm() {
  live saved = Server.nights.zone()

  if @saved is some(zone) {
    <form
      class="card"
      on.submit={
        await Server.nights.set_zone(form)
        form.reset()
      }
    >
      <p>"The kitchen's time zone is " <strong>{zone}</strong> "."</p>
      <ZoneField label="Change it to"/>
      <button>"Save time zone"</button>
    </form>
  }
}
