// Who may do what. An export that takes `Staff` is only for managers, and the rest ask here.
import calls
import time { Date }
import server/backend { Tx, User }
import ./account
import ./roles { Role }
import ./state { Job, Shift, State, Station }

pub fn is_manager(user: User) -> Bool { user.role >= Role.manager.rank() }

// This is false once their account is disabled, or their invitation is withdrawn.
pub fn works_here(tx: Tx, person_id: Str) -> Bool { tx.members.get(person_id)?.disabled == false }

// The date of the only list that can be changed.
pub fn tonight(db: State, now: Moment) -> Date {
  date = db.clock(now).date
  if not db.nights.has(date) {
    fail calls.invalid("Tonight's list hasn't been started yet.")
  }

  date
}

pub fn station(db: State, date: Date, id: Str) -> Station {
  db.stations.get((date, id)) else fail calls.not_found("That station isn't on tonight's list.")
}

pub fn job(db: State, date: Date, id: Str) -> Job {
  db.jobs.get((date, id)) else fail calls.not_found("That job isn't on tonight's list.")
}

// A job that's free or is already the user's. Even a manager gets no other this way, so that a
// screen that's behind can't take one by accident.
pub fn own_job(db: State, user: User, date: Date, id: Str) -> Job {
  found = job(db, date, id)
  owner = account.name_of(db, found.other_owner(user.id) else return found)
  if found.is_done() { fail calls.forbidden("{owner} has already done that job.") }
  fail calls.forbidden("{owner} has claimed that job. Only a manager can reassign it.")
}

pub fn may_tick(user: User, saved: Job) -> Bool {
  is_manager(user) or saved.other_owner(user.id) is none
}

pub fn job_to_tick(db: State, user: User, date: Date, id: Str) -> Job {
  if is_manager(user) { job(db, date, id) } else { own_job(db, user, date, id) }
}

pub fn check_may_schedule(user: User, person_id: Str) {
  if person_id != user.id and not is_manager(user) {
    fail calls.forbidden("Only a manager can change someone else's leaving time.")
  }
}

// Whether a shift keeps its mark when this user changes it. Only a manager's change ends that.
pub fn stays_sent_home(user: User, saved: Shift) -> Bool {
  saved.was_sent_home and not is_manager(user)
}

pub fn check_may_extend_or_remove(user: User, saved: Shift) {
  if stays_sent_home(user, saved) {
    fail calls.forbidden(
      "You've been sent home. Ask a manager if you need to stay later or come off the crew."
    )
  }
}

pub fn shift(db: State, date: Date, person_id: Str) -> Shift {
  db.shifts.get((date, person_id)) else fail calls.not_found("That person isn't on tonight's crew.")
}
