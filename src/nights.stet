// Starting tonight's list, and the time zone that says when tonight is.
import calls
import time { Date }
import tzdata
import server/backend { Now, Staff, Tx }
import ./access
import ./kitchen_clock { KitchenClock }
import ./state { Job, JobDetails, Night, State, Station }
import ./typical_list
import ./typical_list { StationOutline }

// What a new list begins with.
pub type Source = blank | typical | night(Date)

// The nights that are offered to copy, newest first. A week's worth includes this weekday's.
export query recent(_manager: Staff, db: State) -> List<Date> {
  db.nights.all().reversed().limit(7).keys()
}

// `zone_name` only counts on the kitchen's first night. It's set here, and not by a call of its
// own, so that a start which is refused changes nothing.
export mutation start(
  manager: Staff,
  edit db: State,
  edit tx: Tx,
  source: Source,
  zone_name: Text? = none,
) {
  if zone_name is some(name) and db.nights.size() == 0 { change_zone(edit db, tx.now, name) }

  date = db.clock(tx.now).date
  if db.nights.has(date) {
    fail calls.invalid("Tonight's list has already been started.")
  }

  stations: List<StationOutline> = match source {
    :blank => []
    :typical => typical_list.stations()
    :night(earlier) => outline_of(db, tx, earlier)
  }

  add_stations(edit db, edit tx, date, stations)
  db.nights.put(date, Night { started_by: manager.id })
}

fn outline_of(db: State, tx: Tx, date: Date) -> List<StationOutline> {
  if not db.nights.has(date) { fail calls.not_found("There's no list for that night.") }

  var kept_jobs =
    db.jobs.all().under(date).map(row => row.value().details).filter(job => not job.is_one_off)
  for edit job in kept_jobs {
    if job.usual_person_id is some(id) and not access.works_here(tx, id) {
      job.usual_person_id = none
    }
  }

  db.stations.all().under(date).map(row => StationOutline {
    details: row.value().details,
    jobs: kept_jobs.filter(job => job.station_id == row.key().1),
  })
}

// Everything gets a new id, so that a tick from last night's screen can't land on tonight's list.
fn add_stations(edit db: State, edit tx: Tx, date: Date, stations: [StationOutline]) {
  for station in stations {
    invariant db.differs_only_on(date, old db) and db.writes_only_free_jobs_since(old db)

    // No job that's already saved has its station replaced.
    invariant every key: (Date, Text) {
      (old db).stations.row(key) is none or db.stations.row(key) == (old db).stations.row(key)
    }

    station_id = tx.new_id()
    db.stations.insert((date, station_id), Station { details: station.details })
    for job in station.jobs {
      invariant db.differs_only_on(date, old db) and db.writes_only_free_jobs_since(old db)

      db.jobs.put((date, tx.new_id()), Job { details: JobDetails { ..job, station_id } })
    }
  }
}

export query zone(_manager: Staff, db: State) -> Text { db.zone }

export query zones(_manager: Staff, _db: State) -> List<Text> { tzdata.names() }

export mutation set_zone(_manager: Staff, edit db: State, now: Now, zone_name: Text) {
  change_zone(edit db, now, zone_name)
}

// A zone in which it's another night is refused, since that would end tonight's list or reopen one
// that's over.
fn change_zone(edit db: State, now: Moment, zone_name: Str) {
  clock = KitchenClock.at(zone_name, now)
    else fail calls.invalid("That isn't a time zone.", field: "zone_name")
  date = db.clock(now).date
  if db.nights.size() > 0 and clock.date != date {
    fail calls.invalid(
      "It's a different night there right now. Try again at another time of day.",
      field: "zone_name",
    )
  }

  if db.nights.size() > 0 and not db.former_zones.has(date) { db.former_zones.put(date, db.zone) }
  db.zone = zone_name
  db.stop_unavailable_jobs(clock.date, now)
}
