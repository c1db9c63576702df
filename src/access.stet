// Who may do what. An export that takes `Staff` is only for managers, and the rest ask here.
import calls
import time { Date }
import server/backend { User }
import ./roles { Role }
import ./state { Job, Shift, State, Station }

pub fn is_manager(user: User) -> Bool { user.role >= Role.manager.rank() }

// The date of the only list that can be changed.
pub fn tonight(db: State, now: Moment) -> Date {
  date = db.clock(now).date
  if not db.nights.has(date) {
    fail calls.invalid("Tonight's list hasn't been started yet.")
  }

  date
}

pub fn station(db: State, date: Date, id: Str) -> Station {
  db.stations.get((date, id)) else fail calls.not_found("That station isn't on tonight's list.")
}

pub fn job(db: State, date: Date, id: Str) -> Job {
  db.jobs.get((date, id)) else fail calls.not_found("That job isn't on tonight's list.")
}

pub fn check_may_schedule(user: User, person_id: Str) {
  if person_id != user.id and not is_manager(user) {
    fail calls.forbidden("Only a manager can change someone else's leaving time.")
  }
}

pub fn shift(db: State, date: Date, person_id: Str) -> Shift {
  db.shifts.get((date, person_id)) else fail calls.not_found("That person isn't on tonight's crew.")
}
