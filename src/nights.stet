// Starting tonight's list.
import calls
import time { Date }
import server/backend { Now, Staff, User }
import ./kitchen_clock { KitchenClock }
import ./state { Night, State }

// The date of tonight's list, or none until a manager has started it.
export query tonight(_user: User, db: State, now: Now) -> Date? {
  date = db.clock(now).date
  if db.nights.has(date) { date } else { none }
}

export mutation start(manager: Staff, edit db: State, now: Now, zone: Text) {
  if db.nights.has(db.clock(now).date) {
    fail calls.invalid("Tonight's list has already been started.")
  }

  clock = KitchenClock.at(zone, now) else fail calls.invalid("That isn't a time zone.")
  db.zone = zone
  db.nights.put(clock.date, Night { started_by: manager.id })
}
