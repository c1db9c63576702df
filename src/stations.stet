// A manager's changes to tonight's stations.
import calls { Edit, Seen }
import time { Date }
import unicode
import server/backend { Now, Staff, Tx }
import ./access
import ./kitchen_clock { minute_of }
import ./state { State, Station, StationDetails }

// Returns the new station's id.
export mutation add(_manager: Staff, edit db: State, edit tx: Tx, details: StationDetails) -> Text {
  date = access.tonight(db, tx.now)
  id = tx.new_id()
  check_name_is_free(db, date, id, details.name)
  db.stations.insert((date, id), Station { details })
  id
}

export mutation update(
  _manager: Staff,
  edit db: State,
  now: Now,
  id: Text,
  change: Edit<StationDetails>,
) -> StationDetails {
  date = access.tonight(db, now)
  details = change.over(access.station(db, date, id).details)
  check_name_is_free(db, date, id, details.name)
  db.stations.put((date, id), Station { details })
  details
}

// For a slow night. A station that has already closed keeps its time.
export mutation close_now(_manager: Staff, edit db: State, now: Now, id: Text) {
  (date, clock) = (access.tonight(db, now), db.clock(now))
  var station = access.station(db, date, id)
  if clock.minute(station.details.closes) <= minute_of(now) { return }
  station.details.closes = clock.time(minute_of(now)).clock
  db.stations.put((date, id), station)
}

export mutation remove(
  _manager: Staff,
  edit db: State,
  now: Now,
  id: Text,
  seen: Seen<StationDetails>,
) {
  date = access.tonight(db, now)
  seen.check_unchanged(access.station(db, date, id).details)
  if db.jobs.count_by(it => it.station, (date, id)) > 0 {
    fail calls.invalid("That station still has jobs. Move or remove them first.")
  }

  db.stations.remove((date, id))
}

fn check_name_is_free(db: State, date: Date, id: Str, name: Str) {
  for row in db.stations.all().under(date) {
    if row.key().1 != id and unicode.name_key(row.value().details.name) == unicode.name_key(name) {
      fail calls.invalid("There's already a station with that name.", field: "name")
    }
  }
}
