// What's shown in place of tonight's list until a manager has started it.
import icons { Icon }
import locale
import time { Date }
import ../../src/account
import ../../src/nights { Source }
import ./zone_forms { ZoneField }

pub view NotStarted() {
  live is_manager = Server.account.is_manager()

  <div class="card stack not-started">
    <Icon name={icons.clipboard_list}/>
    <h1>"Tonight's list hasn't been started"</h1>
    match @is_manager {
      some(true) => <StartForm/>
      some(false) => <p class="muted">"It will appear here as soon as a manager starts it."</p>
      none => {}
    }
  </div>
}

view StartForm() {
  live recent = Server.nights.recent()
  live zone = Server.nights.zone()

  // The form only has a time zone on the kitchen's first night.
  action start(source: Text, zone_name: Text?) {
    skip if running

    await Server.nights.start(source_named(source), zone_name: zone_name)
  }

  dates = @recent else return
  saved_zone = @zone else return

  <form on.submit={start(form)}>
    <label>
      "Begin with"
      <select name="source">
        for date in dates key date {
          <option value="{date}">"The list from {locale.date(date, :full)}"</option>
        }
        <option value="typical">"A typical pizza kitchen's list"</option>
        <option value="blank">"An empty list"</option>
      </select>
      <small>"You can change any station or job afterward."</small>
    </label>
    if dates.is_empty() {
      <ZoneField label="The kitchen's time zone" suggested={first_zone(saved_zone)}/>
    }
    <button class="primary">"Start tonight's list"</button>
  </form>
}

// A new kitchen is on UTC, so then the browser's zone is the better guess.
fn first_zone(saved: Str) -> Text {
  if saved == "UTC" { locale.zone_name() else "UTC" } else { saved }
}

fn source_named(choice: Str) -> Source {
  if Date.parse(choice) is some(date) { return :night(date) }
  if choice == "typical" { :typical } else { :blank }
}
