// Starting tonight's list.
import calls
import time { Date }
import server/backend { Now, Staff, User }
import ./kitchen_clock { KitchenClock }
import ./state { Night, State }

// The date of tonight's list, or none until a manager has started it.
export query tonight(_user: User, db: State, now: Now) -> Date? {
  date = db.clock(now).date
  if db.nights.has(date) { date } else { none }
}

export mutation start(manager: Staff, edit db: State, now: Now) {
  date = db.clock(now).date
  if db.nights.has(date) {
    fail calls.invalid("Tonight's list has already been started.")
  }

  db.nights.put(date, Night { started_by: manager.id })
}

// A zone in which it's another night is refused, since that would end tonight's list or reopen one
// that's over.
export mutation set_zone(_manager: Staff, edit db: State, now: Now, zone: Text) {
  clock =
    KitchenClock.at(zone, now) else fail calls.invalid("That isn't a time zone.", field: "zone")
  if db.nights.size() > 0 and clock.date != db.clock(now).date {
    fail calls.invalid(
      "It's a different night there right now. Try again at another time of day.",
      field: "zone",
    )
  }

  db.zone = zone
}
