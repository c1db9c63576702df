// The kitchen that most scenes play in.
import calls { Edit, ExportCall, Seen }
import test_tabs { BrowserTab, css, open_blank_tab }
import time
import server/scenarios { TestClient, kill, wait }
import ./account { signed_in }
import ./board { Board }
import ./crew
import ./jobs
import ./kitchen_clock { Time, at }
import ./nights
import ./people { id_of, invited }
import ./roles
import ./schedule { ListedJob, ListedStation, Schedule }
import ./send_home { Preview }
import ./state { Headcount, JobDetails, StationDetails }
import ./stations
import ./work

pub data Person { client: TestClient, id: Text }

// Maria is the manager, and isn't on the crew.
pub data Kitchen {
  maria: Person,
  ann: Person,
  bo: Person,

  // The stations' ids.
  dough_table: Text,
  oven: Text,

  // The jobs' ids.
  scrape: Text,
  mixer: Text,
  brush: Text,
  mop: Text,
}

// It's just after 9:00 PM. Nobody has entered a leaving time, and the jobs are:
//
//     Scrape dough table  20 min  from 9:00, when the dough table closes
//     Wash mixer          15 min  from 9:00
//     Brush oven          25 min  from 10:00, when the oven closes
//     Mop                 20 min  from 10:15, though its station is the oven
pub fn kitchen_with_no_crew() -> Kitchen {
  (maria, ann, bo) = (hire("Maria", :manager), hire("Ann", :crew), hire("Bo", :crew))
  wait_until("21:00")
  maria.client.send(Server.nights.start(:blank))
  dough_table = add_station(maria, "Dough table", "21:00")
  oven = add_station(maria, "Oven", "22:00")
  Kitchen {
    scrape: add_job(maria, "Scrape dough table", dough_table, 20),
    mixer: add_job(maria, "Wash mixer", dough_table, 15),
    brush: add_job(maria, "Brush oven", oven, 25),
    mop: add_job(maria, "Mop", oven, 20, not_before: "22:15"),
    dough_table,
    oven,
    maria,
    ann,
    bo,
  }
}

// The same kitchen, where Ann leaves at 10:30 and Bo at 11:00.
pub fn open_kitchen() -> Kitchen {
  k = kitchen_with_no_crew()
  add_to_crew(k.ann, k.ann, "22:30")
  add_to_crew(k.bo, k.bo, "23:00")
  k
}

// The same kitchen, where the oven takes this many people to run.
pub fn kitchen_with_oven_taking(people: Headcount) -> Kitchen {
  k = open_kitchen()
  set_people(k.maria, k.oven, people)
  k
}

// The same kitchen, with only the oven's two jobs left to do. Ann has claimed the brushing.
pub fn kitchen_with_brush_claimed() -> Kitchen {
  k = open_kitchen()
  for id in [copy k.scrape, copy k.mixer] { ticks(k.maria, id) }
  claims(k.ann, k.brush)
  k
}

// The same kitchen at 10:30. Ann has just left, and all that isn't done is her brushing.
pub fn kitchen_that_ann_has_left() -> Kitchen {
  k = kitchen_with_brush_claimed()
  wait_until("22:15")
  ticks(k.bo, k.mop)
  wait_until("22:30")
  k
}

// The same kitchen, with only the oven's two jobs left to do. It takes both of the crew to run.
pub fn kitchen_with_only_the_oven_left() -> Kitchen {
  k = kitchen_with_oven_taking(2)
  for id in [copy k.scrape, copy k.mixer] { ticks(k.maria, id) }
  k
}

// The same kitchen, where the mixer is done, and Ann runs the oven until Bo has scraped, at 9:20.
pub fn kitchen_with_bo_scraping() -> Kitchen {
  k = kitchen_with_oven_taking(1)
  ticks(k.bo, k.mixer)
  starts(k.bo, k.scrape)
  k
}

pub fn oven_details() -> StationDetails { StationDetails { name: "Oven", closes: at("22:00") } }

// A list that has only an oven. Returns the manager, and a job that they could add.
pub fn list_with_an_oven() -> (TestClient, JobDetails) {
  manager = signed_in("admin")
  manager.send(Server.nights.start(:blank))
  station_id = manager.send(Server.stations.add(oven_details()))
  (manager, JobDetails { name: "Scrape", station_id, minutes: 20 })
}

// ## Setting up

pub fn hire(name: Str, role: roles.Role) -> Person {
  (client, id) = invited(name, role)
  Person { client, id }
}

// The account that the server starts with.
pub fn first_owner() -> Person {
  client = signed_in("admin")
  Person { id: id_of(client, "admin"), client }
}

// Waits until the kitchen's clock, which is on UTC, next shows this time.
pub fn wait_until(clock: Str) {
  ahead = at(clock).ms_since_midnight() - time.time_of_day(Clock.now()).ms_since_midnight()
  wait(Duration.from_ms(ahead.floor_mod(24h.ms())))
}

pub fn add_station(manager: Person, name: Str, closes: Str) -> Text {
  manager.client.send(Server.stations.add(StationDetails { name, closes: at(closes) }))
}

fn edit_station(by: Person, id: Str, make_edit: fn(edit StationDetails)) {
  saved = station_with_id(by, id).details
  var details = copy saved
  make_edit(edit details)
  _ = by.client.send(Server.stations.update(id, Edit.of(saved, details)))
}

pub fn set_people(by: Person, station_id: Str, people: Headcount) {
  edit_station(by, station_id, station => { station.people = people })
}

pub fn set_closing(by: Person, station_id: Str, closes: Str) {
  edit_station(by, station_id, station => { station.closes = at(closes) })
}

pub fn close_early(by: Person, station_id: Str, is_closed: Bool = true) {
  by.client.send(Server.stations.set_closed_early(station_id, is_closed))
}

pub fn add_job(
  manager: Person,
  name: Str,
  station_id: Str,
  minutes: Int,
  not_before: Str? = none,
) -> Text {
  details = JobDetails { name, station_id, minutes, not_before: not_before.map(at) }
  manager.client.send(Server.jobs.add(details))
}

pub fn remove_jobs(by: Person, ids: [Text]) {
  for id in ids {
    by.client.send(Server.jobs.remove(id, Seen.of(job_with_id(by, id).details)))
  }
}

pub fn edit_job(by: Person, id: Str, make_edit: fn(edit JobDetails)) {
  saved = job_with_id(by, id).details
  var details = copy saved
  make_edit(edit details)
  _ = by.client.send(Server.jobs.update(id, Edit.of(saved, details)))
}

pub fn set_minutes(by: Person, job_id: Str, minutes: Int) {
  edit_job(by, job_id, job => { job.minutes = minutes })
}

pub fn set_usual(by: Person, job_id: Str, person_id: Text?) {
  edit_job(by, job_id, job => { job.usual_person_id = person_id })
}

pub fn add_to_crew(by: Person, person: Person, leaves: Str) {
  by.client.send(Server.crew.add(person.id, at(leaves)))
}

pub fn move_leaving(by: Person, person: Person, from: Str, to: Str) {
  _ = by.client.send(Server.crew.set_leaving(person.id, Edit.of(at(from), at(to))))
}

pub fn take_off_crew(by: Person, person: Person, leaves: Str) {
  by.client.send(Server.crew.remove(person.id, Seen.of(at(leaves))))
}

// ## Working

pub fn claims(person: Person, id: Str) { person.client.send(Server.work.claim_job(id)) }
pub fn starts(person: Person, id: Str) { person.client.send(Server.work.start(id)) }
pub fn gives_back(person: Person, id: Str) { person.client.send(Server.work.give_back(id)) }

pub fn ticks(person: Person, id: Str, is_done: Bool = true) {
  person.client.send(Server.work.set_done(id, is_done))
}

// `from` is who they think has it.
pub fn assigns(person: Person, id: Str, from: Text?, to: Text?) {
  person.client.send(Server.work.assign(id, Seen.of(from), to))
}

// ## Sending someone home

// With no `clock`, they'd leave now.
pub fn preview_of(k: Kitchen, person: Person, clock: Str? = none) -> Preview {
  k.maria.client.send(Server.send_home.preview(person.id, clock.map(at)))
}

pub fn confirms(person: Person, shown: Preview) { person.client.send(agreeing_to(shown)) }

pub fn agreeing_to(shown: Preview) -> ExportCall<()> {
  Server.send_home.confirm(Seen.of(shown.outcome else panic("they leave by then")))
}

// ## Reading tonight's board

pub fn board_seen_by(viewer: Person) -> Board {
  viewer.client.send(Server.board.tonight()) else panic("there's no list")
}

pub fn schedule_seen_by(viewer: Person) -> Schedule { board_seen_by(viewer).schedule }

pub fn station_with_id(viewer: Person, id: Str) -> ListedStation {
  shown = schedule_seen_by(viewer)
  shown.stations.first_where(it => it.id == id) else panic("it isn't there")
}

pub fn job_with_id(viewer: Person, id: Str) -> ListedJob {
  shown = schedule_seen_by(viewer)
  shown.jobs.first_where(it => it.id == id) else panic("it isn't there")
}

// The plan in words, with a line for each job.
pub fn plan_seen_by(viewer: Person) -> List<Text> { schedule_seen_by(viewer).jobs.map(describe) }

pub fn describe(job: ListedJob) -> Text {
  status = match job.status {
    :planned(turn) => "{turn.person.name} {hhmm(turn.start)}-{hhmm(turn.end)}"
    :under_way(turn) => "{turn.person.name} since {hhmm(turn.start)}"
    :unplaced(reason) => Text(reason)
    :done(by, at) => "done by {by.name} at {hhmm(at)}"
  }

  "{job.details.name}: {status}"
}

fn hhmm(shown: Time) -> Text { "{shown.clock.hour}:{shown.clock.minute.zero_pad(2)}" }

// ## Screens

// Opens a screen in a browser that's on this zone's time.
pub fn open_tab_in(zone_name: Str, person: Person, address: Str) -> BrowserTab {
  person.client.open_tab("/healthz", browser: "laptop").close()  // This leaves their cookie there.
  tab = open_blank_tab(browser: "laptop")
  tab.set_time_zone(zone_name)
  tab.visit(address)
  tab
}

// What each element that matches says, with a plain space before AM or PM.
pub fn texts(tab: BrowserTab, selector: Str) -> List<Text> {
  tab.texts(css(selector)).map(text => text.replace("\u{202f}", " "))
}

// Picks an item from the menu of a job, a station or an account.
pub fn choose(tab: BrowserTab, menu: Str, item: Str) {
  tab.click("Options for {menu}")
  tab.click(item)
}

// What matches on their first screen, in a tab that's closed again.
pub fn texts_seen_by(viewer: Person, selector: Str) -> List<Text> {
  tab = viewer.client.open_tab("/")
  found = texts(tab, selector)
  tab.close()
  found
}

// The lines above the cards.
pub fn shortages_seen_by(viewer: Person) -> List<Text> { texts_seen_by(viewer, ".shortages p") }

// Restarts the server, and returns the Closing list that Maria copies the next evening.
pub fn copied_next_evening(k: Kitchen) -> BrowserTab {
  kill()
  scenarios.start([])
  wait_until("20:00")
  tab = k.maria.client.open_tab("/list")
  tab.click("Start tonight's list")
  tab
}
