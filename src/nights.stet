// Starting tonight's list, and the time zone that says when tonight is.
import calls
import time { Date }
import tzdata
import server/backend { Now, Staff, Tx }
import ./kitchen_clock { KitchenClock }
import ./state { Job, JobDetails, Night, State, Station }
import ./typical_list

// What a new list begins with.
pub type Source = blank | typical | night(Date)

// The nights that are offered to copy, newest first. A week's worth includes this weekday's.
export query recent(_manager: Staff, db: State) -> List<Date> {
  db.nights.all().reversed().limit(7).keys()
}

export mutation start(manager: Staff, edit db: State, edit tx: Tx, source: Source) {
  date = db.clock(tx.now).date
  if db.nights.has(date) {
    fail calls.invalid("Tonight's list has already been started.")
  }

  match source {
    :blank => {}
    :typical => add_typical(edit db, edit tx, date)
    :night(earlier) => add_copy(edit db, edit tx, date, earlier)
  }

  db.nights.put(date, Night { started_by: manager.id })
}

fn add_typical(edit db: State, edit tx: Tx, date: Date) {
  for station in typical_list.stations() {
    station_id = tx.new_id()
    db.stations.put((date, station_id), Station { details: station.details })
    for job in station.jobs {
      details = JobDetails {
        name: job.name,
        station_id,
        minutes: job.minutes,
        not_before: job.not_before,
      }

      db.jobs.put((date, tx.new_id()), Job { details })
    }
  }
}

// The jobs get new ids, so that a tick from last night's screen can't land on tonight's list.
fn add_copy(edit db: State, edit tx: Tx, date: Date, earlier: Date) {
  if not db.nights.has(earlier) { fail calls.not_found("There's no list for that night.") }

  for (key, station) in db.stations.all().under(earlier).to_list() {
    db.stations.put((date, key.1), Station { details: station.details })
  }

  for job in db.jobs.all().under(earlier).values() {
    if not job.details.is_one_off {
      db.jobs.put((date, tx.new_id()), Job { details: job.details })
    }
  }
}

export query zone(_manager: Staff, db: State) -> Text { db.zone }

export query zones(_manager: Staff, _db: State) -> List<Text> { tzdata.names() }

// A zone in which it's another night is refused, since that would end tonight's list or reopen one
// that's over.
export mutation set_zone(_manager: Staff, edit db: State, now: Now, zone_name: Text) {
  clock = KitchenClock.at(zone_name, now)
    else fail calls.invalid("That isn't a time zone.", field: "zone_name")
  if db.nights.size() > 0 and clock.date != db.clock(now).date {
    fail calls.invalid(
      "It's a different night there right now. Try again at another time of day.",
      field: "zone_name",
    )
  }

  db.zone = zone_name
}
