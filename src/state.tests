// These tests break each rule on purpose. The mutations never do, so nothing else would notice if
// one were weakened.

// Returns whether the rules let this person make the edit. Maria is the only manager.
fn is_allowed(user_id: Str, before: State = sample(), make_edit: fn(edit State)) -> Bool {
  role = if user_id == "maria" { Role.manager } else { Role.crew }
  var after = copy before, tx = saved_state.fake_tx(user_id, evening, role.rank())
  make_edit(edit after)
  saved_state.run_rules(before, after, edit tx)
  tx.broken_rule is none
}

const tonight = Date { year: 2027, month: 3, day: 1 }
const yesterday = Date { year: 2027, month: 2, day: 28 }
const evening = tonight.start_of_day() + 21h

const oven = Station { details: StationDetails { name: "Oven", closes: time.time_of_day(evening) } }
const scrape = Job { details: JobDetails { name: "Scrape", station_id: "oven", minutes: 20 } }

// Last night and tonight each have an oven to scrape. Everyone is on tonight's crew, and Ann has
// also claimed one job and done another.
fn sample() -> State {
  var db = State {}
  for date in [yesterday, tonight] {
    db.stations.put((date, "oven"), oven)
    db.jobs.put((date, "scrape"), scrape)
  }

  for id in ["ann", "bo", "maria"] {
    db.shifts.put((tonight, id), Shift { leaves: time.time_of_day(evening + 2h) })
  }

  db.jobs.put((tonight, "claimed"), Job { ..scrape, holder: "ann" })
  db.jobs.put((tonight, "done"), Job { ..scrape, progress: :done(by: "ann", at: evening) })
  db
}

test "only a manager can set someone else's name" {
  expect is_allowed(each("ann", "maria"), db => db.names.put("ann", "Ann"))
  expect not is_allowed("bo", db => db.names.put("ann", "Ann"))
}

test "only a manager can set up a night" {
  who = each("maria", "ann")
  is_manager = who == "maria"
  expect is_allowed(who, db => db.nights.put(tonight, Night { started_by: who })) == is_manager
  expect is_allowed(who, db => { db.zone = "Europe/Rome" }) == is_manager
  expect is_allowed(who, db => db.stations.put((tonight, "second"), oven)) == is_manager
  expect is_allowed(who, db => db.jobs.remove((tonight, "scrape"))) == is_manager

  shorter = Job { details: JobDetails { ..scrape.details, minutes: 1 } }
  expect is_allowed(who, db => db.jobs.put((tonight, each("scrape", "new")), shorter)) == is_manager
}

test "only a manager can take a job from someone else" {
  (id, who) = (each("claimed", "done"), each("ann", "bo", "maria"))
  taken = Job { ..scrape, holder: if each(true, false) { some(Text(who)) } else { none } }
  expect is_allowed(who, db => db.jobs.put((tonight, id), taken)) == (who != "bo")
}

test "only a manager can put a job in someone else's name" {
  who = each("ann", "bo", "maria")
  anns =
    each(Job { ..scrape, holder: "ann" }, Job { ..scrape, progress: :done(by: "ann", at: evening) })
  expect is_allowed(who, db => db.jobs.put((tonight, "scrape"), anns)) == (who != "bo")
}

const shift = Shift { leaves: time.time_of_day(evening) }

test "only a manager can set someone else's leaving time" {
  expect is_allowed(each("ann", "maria"), db => db.shifts.put((tonight, "ann"), shift))
  expect not is_allowed("bo", db => db.shifts.put((tonight, "ann"), shift))
}

fn sent_home_for(moment: Moment) -> Shift {
  Shift { leaves: time.time_of_day(moment), was_sent_home: true }
}

test "only a manager can undo sending someone home, on either side of midnight" {
  key = (tonight, Text("bo"))
  (who, leaves) = (each("bo", "maria"), evening + each(179m, 180m))
  var before = sample()
  before.shifts.put(key, sent_home_for(leaves))
  expect is_allowed(who, before: before, db => db.shifts.put(key, sent_home_for(leaves - 1m)))

  undone = each(sent_home_for(leaves + 1m), Shift { leaves: time.time_of_day(leaves - 1m) })
  expect is_allowed(who, before: before, db => db.shifts.put(key, undone)) == (who == "maria")
  expect is_allowed(who, before: before, db => db.shifts.remove(key)) == (who == "maria")
}

test "an unfinished job isn't given to, or left with, someone who isn't on the crew" {
  key = (tonight, Text("scrape"))
  expect not is_allowed("maria", db => db.jobs.put(key, Job { ..scrape, holder: "cy" }))
  expect not is_allowed("maria", db => db.shifts.remove((tonight, "ann")))

  var before = sample()
  before.jobs.put(key, Job { ..ticked("bo"), holder: "bo" })
  expect is_allowed("maria", before: before, db => db.shifts.remove((tonight, "bo")))

  // One that an earlier release saved doesn't block other changes.
  before.shifts.remove((tonight, "ann"))
  expect is_allowed("bo", before: before, db => db.shifts.put((tonight, "bo"), shift))
}

test "only tonight's list can change" {
  expect not is_allowed("maria", db => db.shifts.put((yesterday, "ann"), shift))
  expect not is_allowed("maria", db => db.nights.put(yesterday, Night { started_by: "maria" }))
  expect not is_allowed("maria", db => db.stations.put((yesterday, "second"), oven))
  expect not is_allowed("maria", db => db.jobs.remove((yesterday, "scrape")))
}

test "a new time zone can't change which night it is, or what an earlier one's times were" {
  var before = sample()
  before.nights.put(yesterday, Night { started_by: "maria" })
  zone = each("Europe/Rome", "Pacific/Auckland")  // It's already the next morning in Auckland.
  (date, former) = (each(tonight, yesterday), each("UTC", "Europe/Rome"))
  expect not is_allowed("maria", before: before, db => { db.zone = zone })
  expect is_allowed("maria", before: before, db => {
    db.zone = zone
    db.former_zones.put(date, former)
  }) == (zone == "Europe/Rome" and date == tonight and former == "UTC")

  expect not is_allowed("ann", before: before, db => db.former_zones.put(tonight, "UTC"))
  before.former_zones.put(date, "Asia/Tokyo")
  expect not is_allowed("maria", before: before, db => db.former_zones.put(date, "UTC"))
  expect not is_allowed("maria", before: before, db => db.former_zones.remove(date))
}

test "a new name can't change what an earlier night's was" {
  var before = sample()
  before.nights.put(yesterday, Night { started_by: "maria" })
  before.names.put("ann", "Ann")
  date = each(tonight, yesterday)
  former: UserName = each("Ann", "Nan")
  expect not is_allowed("maria", before: before, db => db.names.put("ann", "Bo"))
  expect not is_allowed("maria", before: before, db => db.names.remove("ann"))
  expect is_allowed("ann", before: before, db => {
    db.names.put("ann", "Bo")
    db.former_names.put(("ann", date), former)
  }) == (date == tonight and former == "Ann")

  before.former_names.put(("ann", date), "Annie")
  expect not is_allowed("maria", before: before, db => db.former_names.put(("ann", date), "Ann"))
  expect not is_allowed("maria", before: before, db => db.former_names.remove(("ann", date)))
}

test "a job always has a station" {
  lost = Job { details: JobDetails { ..scrape.details, station_id: "nowhere" } }
  expect not is_allowed("maria", db => db.jobs.put((tonight, "scrape"), lost))
  expect not is_allowed("maria", db => db.stations.remove((tonight, "oven")))
}

fn started(holder: Str, at: Moment = evening) -> Job {
  Job { ..scrape, holder, progress: :started(at) }
}

// Ann began scraping when the oven closed, and it's now five minutes later.
fn with_ann_scraping() -> State {
  var db = sample()
  db.stations.put((tonight, "oven"), closed_at(evening - 5m))
  db.jobs.put((tonight, "scrape"), started("ann", at: evening - 5m))
  db
}

fn closed_at(moment: Moment) -> Station {
  Station { details: StationDetails { name: "Oven", closes: time.time_of_day(moment) } }
}

test "a job doesn't stay started once its earliest start is later than now" {
  (before, closes) = (with_ann_scraping(), each(evening, evening + 1m))
  is_available = closes == evening
  expect is_allowed("maria", before: before, db => {
    db.stations.put((tonight, "oven"), closed_at(closes))
  }) == is_available

  expect is_allowed("maria", before: before, db => {
    _ = db.jobs.update((tonight, "scrape"), job => {
      job.details.not_before = time.time_of_day(closes)
    })
  }) == is_available

  expect not is_allowed("maria", before: before, db => { db.zone = "Atlantic/Azores" })
}

test "a start can't be backdated, or passed on to someone else" {
  key = (tonight, Text("scrape"))
  earlier = evening - 5m
  expect is_allowed("ann", db => db.jobs.put(key, started("ann")))
  expect not is_allowed("ann", db => db.jobs.put(key, started("ann", at: earlier)))
  expect not is_allowed("maria", before: with_ann_scraping(), db => {
    db.jobs.put(key, started("bo", at: earlier))
  })
}

test "nobody has two started jobs in a night" {
  var before = with_ann_scraping()
  before.jobs.put((yesterday, "scrape"), started("bo", at: evening - 24h))
  who = each("ann", "bo")
  expect is_allowed("maria", before: before, db => db.jobs.put((tonight, "claimed"), started(who)))
    == (who == "bo")
}

fn ticked(by: Str, at: Moment = evening) -> Job { Job { ..scrape, progress: :done(by, at) } }

test "not even a manager can tick a job off before it's available" {
  (who, from) = (each("ann", "maria"), each(evening, evening + 1m))
  key = (tonight, Text("scrape"))
  var in_use = sample()
  in_use.stations.put((tonight, "oven"), closed_at(from))
  expect is_allowed(who, before: in_use, db => db.jobs.put(key, ticked(who))) == (from == evening)

  var held_back = sample()
  details = JobDetails { ..scrape.details, not_before: time.time_of_day(from) }
  held_back.jobs.put(key, Job { details })
  expect is_allowed(who, before: held_back, db => db.jobs.put(key, Job { ..ticked(who), details }))
    == (from == evening)
}

test "a tick can't be backdated, or saved along with its station's reopening" {
  key = (tonight, Text("scrape"))
  expect not is_allowed("ann", db => db.jobs.put(key, ticked("ann", at: evening - 5m)))
  expect not is_allowed("maria", db => {
    db.jobs.put(key, ticked("maria"))
    db.stations.put((tonight, "oven"), closed_at(evening + 1h))
  })
}

test "a tick can stay, or be undone, while its station is back in use" {
  var before = sample()
  before.stations.put((tonight, "oven"), closed_at(evening + 1h))
  expect is_allowed("ann", before: before, db => db.jobs.put((tonight, "done"), scrape))
  expect is_allowed("maria", before: before, db => {
    _ = db.jobs.update((tonight, "done"), job => { job.details.name = "Brush" })
  })
}

test "rows that were saved before the rules about started jobs don't block other changes" {
  var before = with_ann_scraping()
  before.jobs.put((tonight, "claimed"), started("ann"))
  before.stations.put((tonight, "oven"), closed_at(evening + 1h))
  expect is_allowed("bo", before: before, db => db.shifts.put((tonight, "bo"), shift))
  expect is_allowed("ann", before: before, db => db.jobs.put((tonight, "claimed"), scrape))
}
