// A manager's changes to tonight's stations.
import calls { Edit, Seen }
import time { Date }
import unicode
import server/backend { Now, Staff, Tx }
import ./access
import ./kitchen_clock { minute_of }
import ./state { State, Station, StationDetails }

// Returns the new station's id.
export mutation add(_manager: Staff, edit db: State, edit tx: Tx, details: StationDetails) -> Text {
  date = access.tonight(db, tx.now)
  id = tx.new_id()
  check_name_is_free(db, date, id, details.name)
  db.stations.insert((date, id), Station { details })
  id
}

export mutation update(
  _manager: Staff,
  edit db: State,
  now: Now,
  id: Text,
  change: Edit<StationDetails>,
) -> StationDetails {
  date = access.tonight(db, now)
  saved = access.station(db, date, id)
  details = change.over(saved.details)
  check_name_is_free(db, date, id, details.name)
  closed_early = if details.closes == saved.details.closes { saved.closed_early } else { none }
  db.stations.put((date, id), Station { details, closed_early })
  db.stop_unavailable_jobs(date, now)
  details
}

// Closes a station now, as on a slow night, or takes that back. One that has already closed keeps
// its time.
export mutation set_closed_early(
  _manager: Staff,
  edit db: State,
  now: Now,
  id: Text,
  is_closed: Bool,
) {
  (date, clock) = (access.tonight(db, now), db.clock(now))
  var station = access.station(db, date, id)
  if is_closed and clock.minute(station.closes()) <= minute_of(now) { return }
  station.closed_early = if is_closed { clock.time(minute_of(now)).clock } else { none }
  db.stations.put((date, id), station)
  db.stop_unavailable_jobs(date, now)
}

export mutation remove(
  _manager: Staff,
  edit db: State,
  now: Now,
  id: Text,
  seen: Seen<StationDetails>,
) {
  date = access.tonight(db, now)
  seen.check_unchanged(access.station(db, date, id).details)
  if db.jobs.count_by(it => it.station, (date, id)) > 0 {
    fail calls.invalid("That station still has jobs. Move or remove them first.")
  }

  // No started job is left without its station.
  prove every key: (Date, Text) { key.0 != date or db.jobs.row(key)?.details.station_id != id }
  db.stations.remove((date, id))
}

fn check_name_is_free(db: State, date: Date, id: Str, name: Str) {
  for row in db.stations.all().under(date) {
    if row.key().1 != id and unicode.name_key(row.value().details.name) == unicode.name_key(name) {
      fail calls.invalid("There's already a station with that name.", field: "name")
    }
  }
}
