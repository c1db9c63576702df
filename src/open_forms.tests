// What happens to a form that's open while other people, and the clock, change the night, and to
// one that's sent just as it began.
import test_tabs
import server/scenarios { wait }
import ./account { signed_in }
import ./board
import ./helpers {
  Kitchen, add_to_crew, board_seen_by, close_early, edit_job, hire, move_leaving, open_kitchen,
  open_tab_in, set_people, set_usual, ticks, wait_until,
}
import ./main { play }
import ./nights

with scenarios

// A form: the screen that it's on, what's clicked to open it, a field, and what's typed there.
data OpenForm { address: Text, clicks: List<Text>, field: Text, typed: Text }

fn form(address: Str, clicks: [Str], field: Str, typed: Str) -> OpenForm {
  OpenForm { address, clicks: clicks.map(click => Text(click)), field, typed }
}

// Each of these moves rows about, on one screen or both, just after the form is opened.
table Upheaval        | opened_at: Str {
  mop_fits            | "21:01"
  mop_changes_station | "21:01"
  oven_closes         | "21:01"
  mop_is_ticked       | "22:15"
  ann_leaves          | "22:29"
}

fn bring_about(k: Kitchen, upheaval: Upheaval) {
  match upheaval {
    :mop_fits => move_leaving(k.bo, k.bo, "22:30", "23:00")
    :mop_is_ticked => ticks(k.bo, k.mop)
    :mop_changes_station => edit_job(k.maria, k.mop, job => { job.station_id = k.dough_table })
    :oven_closes => close_early(k.maria, k.oven)
    :ann_leaves => wait_until("22:30")
  }
}

test "every form keeps what's typed in it while the night changes behind it" with test_tabs {
  set_time_limit(2m)
  play(() => {
    k = open_kitchen()
    move_leaving(k.bo, k.bo, "23:00", "22:30")
    open = each(
      form("/", ["Options for Mop", "Edit job"], "Job", "Sweep"),
      form("/", ["Change when Ann leaves"], "Leaves at", "23:45"),
      form("/", ["Add someone"], "Leaves at", "23:45"),
      form("/", [], "I leave at", "23:45"),
      form("/list", ["Options for Mop", "Edit job"], "Job", "Sweep"),
      form("/list", ["Options for Mop", "Edit job"], "Usually done by", k.ann.id),
      form("/list", ["Add a job to Oven"], "Job", "Sweep"),
      form("/list", ["Options for Oven", "Edit station"], "Station", "Grill"),
      form("/list", ["Options for Oven", "Edit station"], "People to run it", "4"),
      form("/list", ["Add a station"], "Station", "Grill"),
    )

    upheaval = each(Upheaval.all)
    wait_until(upheaval.opened_at)
    tab = k.maria.client.open_tab(open.address)
    for target in open.clicks { tab.click(target) }
    tab.type(open.field, open.typed)
    bring_about(k, upheaval)
    wait(30s)
    expect tab.value(open.field) == open.typed
  })
}

test "no form that's sent untouched changes a saved value, wherever the browser is" with test_tabs {
  play(() => {
    k = open_kitchen()
    set_people(k.maria, k.oven, 2)
    set_usual(k.maria, k.mop, k.bo.id)
    add_to_crew(k.maria, k.maria, "23:15")
    (address, clicks): (Str, List<Text>) = each(
      ("/", ["Change when Ann leaves", "Save"]),
      ("/list", ["Options for Mop", "Edit job", "Save"]),
      ("/list", ["Options for Oven", "Edit station", "Save"]),
      ("/account", ["Save name"]),
      ("/account", ["Save time zone"]),
    )

    before = board_seen_by(k.ann)
    tab = open_tab_in(each("America/New_York", "Asia/Kolkata"), k.maria, address)
    for target in clicks { tab.click(target) }
    expect board_seen_by(k.ann) == before
  })
}

test "the first list's untouched form keeps a time zone, even one that's saved while it's open"
    with test_tabs {
  play(() => {
    (owner, maria) = (signed_in("admin"), hire("Maria", :manager))
    (saved, is_open_first) = (each("America/Chicago", "Asia/Tokyo"), each(false, true))
    if not is_open_first { owner.send(Server.nights.set_zone(saved)) }
    tab = open_tab_in(each("UTC", "America/New_York", "Asia/Kolkata"), maria, "/")
    if is_open_first { owner.send(Server.nights.set_zone(saved)) }

    wait(2s)
    expect tab.value("The kitchen's time zone") == saved
    tab.click("Start tonight's list")
    expect owner.send(Server.board.tonight()) is not none
    expect owner.send(Server.nights.zone()) == saved
  })
}

test "a time zone that's picked for the first list stays when another is saved" with test_tabs {
  play(() => {
    (owner, maria) = (signed_in("admin"), hire("Maria", :manager))
    tab = open_tab_in("America/New_York", maria, "/")
    tab.type("The kitchen's time zone", "America/Denver")
    tab.press("tab")
    owner.send(Server.nights.set_zone("America/Chicago"))
    wait(30s)
    expect tab.value("The kitchen's time zone") == "America/Denver"
  })
}
