// What a manager can do to a station.
import calls
import editing { Draft }
import icons { Icon }
import widgets/dialog { Dialog }
import widgets/menus { Menu, MenuItem }
import ../../src/schedule { ListedStation }
import ../../src/state { StationDetails }
import ../../src/stations
import ./layout { Field, FormButtons }

pub view StationMenu(station: ListedStation) {
  live name = station.details.name
  live decision = calls.deciding_on(station.details)
  var is_editing = false

  <Menu class="ghost icon small" aria-label="Options for {@name}">
    view label() { <Icon name={icons.ellipsis_vertical}/> }
    if not station.is_closed {
      <MenuItem on.click={await Server.stations.set_closed_early(station.id, true)}>
        "Close it now"
      </MenuItem>
    } else if station.was_closed_early {
      <MenuItem on.click={await Server.stations.set_closed_early(station.id, false)}>
        "Undo the early close"
      </MenuItem>
    }
    <MenuItem on.click={@is_editing = true}>"Edit station"</MenuItem>
    <MenuItem
      on.click={
        if await dialog.confirm("Remove {@name}?", accept: "Remove", is_destructive: true) {
          await Server.stations.remove(station.id, @decision.seen)
        }
      }
    >
      "Remove station"
    </MenuItem>
  </Menu>
  if @is_editing {
    <EditStationDialog station={station} on.close={@is_editing = false}/>
  }
}

pub view NewStationDialog(on.close) {
  var draft = Draft<StationDetails>.blank().preset((edit station) => station.people.set(1))

  <Dialog class="form-dialog" aria-label="Add a station" on.close={on.close()}>
    <form
      edits={edit @draft}
      key={1}
      on.submit={
        _ = await Server.stations.add(form)
        on.close()
      }
    >
      <h2>"Add a station"</h2>
      <StationFields station={edit @draft}/>
      <FormButtons submit="Add station" on.cancel={on.close()}/>
    </form>
  </Dialog>
}

view EditStationDialog(station: ListedStation, on.close) {
  var draft = Draft.of(station.details)

  <Dialog class="form-dialog" aria-label="Edit a station" on.close={on.close()}>
    <form
      edits={edit @draft}
      key={station.id}
      on.submit={
        await Server.stations.update(station.id, form)
        on.close()
      }
    >
      <h2>"Edit a station"</h2>
      <StationFields station={edit @draft}/>
      <FormButtons submit="Save" on.cancel={on.close()}/>
    </form>
  </Dialog>
}

view StationFields(edit station: Draft<StationDetails>) {
  <Field label="Station" value={edit @station.name} placeholder="Dough table" required autofocus/>
  <Field label="Closes at" type="time" value={edit @station.closes} required/>
  <Field label="People to run it" inputmode="numeric" value={edit @station.people} required/>
}
