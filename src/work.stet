// Claiming jobs, starting them and ticking them off.
import calls { Seen }
import time { Date }
import server/backend { Now, Staff, User }
import ./access
import ./account
import ./closing { Closing }
import ./fitting
import ./kitchen_clock { minute_of }
import ./state { Job, State }

export mutation claim_job(user: User, edit db: State, now: Now, id: Text) {
  date = access.tonight(db, now)
  job = access.own_job(db, user, date, id)
  check_unfinished(job)
  hand_over(edit db, now, date, id, job, user.id)
}

export mutation give_back(user: User, edit db: State, now: Now, id: Text) {
  date = access.tonight(db, now)
  var job = access.own_job(db, user, date, id)
  check_unfinished(job)
  job.hand_to(none)
  db.jobs.put((date, id), job)
}

// Gives a job to someone, or with none leaves it to the plan. `seen_holder` is who the manager
// thinks has it.
export mutation assign(
  _manager: Staff,
  edit db: State,
  now: Now,
  id: Text,
  seen_holder: Seen<Text?>,
  holder: Text?,
) {
  date = access.tonight(db, now)
  job = access.job(db, date, id)
  check_unfinished(job)
  seen_holder.check_unchanged(job.holder)
  hand_over(edit db, now, date, id, job, holder)
}

// Saves the job as someone's claim if it fits, or with none leaves it to the plan. The caller has
// checked that the user may do that.
pub fn hand_over(edit db: State, now: Moment, date: Date, id: Str, take job: Job, holder: Text?) {
  if job.holder == holder { return }

  job.hand_to(holder)
  if holder is some(person_id) { check_fits(db, Closing.tonight(db, now), id, job, person_id) }
  db.jobs.put((date, id), job)
}

// Starting a job also claims it.
export mutation start(user: User, edit db: State, now: Now, id: Text) {
  date = access.tonight(db, now)
  var job = access.own_job(db, user, date, id)
  check_unfinished(job)
  if job.progress is :started(_) { return }

  check_available(db, now, job)
  check_hands_are_free(db, date, user.id)
  job.holder = user.id
  job.progress = :started(now)
  check_fits(db, Closing.tonight(db, now), id, job, user.id)
  db.jobs.put((date, id), job)
}

// A claimed job counts as its holder's work, even if a manager ticks it off for them. Undoing the
// tick gives it back to them, unless they've come off the crew since.
export mutation set_done(user: User, edit db: State, now: Now, id: Text, is_done: Bool) {
  date = access.tonight(db, now)
  var job = access.job_to_tick(db, user, date, id)
  if job.is_done() == is_done { return }

  if is_done {
    check_available(db, now, job)
    job.progress = :done(by: job.holder else user.id, at: now)
  } else {
    is_on_crew = job.holder is some(holder) and db.shifts.has((date, holder))
    job.hand_to(if is_on_crew { copy job.holder } else { none })
  }

  db.jobs.put((date, id), job)
}

fn check_unfinished(job: Job) {
  if job.is_done() { fail calls.invalid("That job has already been done.") }
}

fn check_available(db: State, now: Moment, job: Job) {
  claim if succeeds {
    db.stations.row((db.clock(now).date, job.details.station_id)) is some(station)
      and job.ready(station, db.clock(now)) <= minute_of(now)
  }

  tonight = Closing.tonight(db, now)
  ready = tonight.ready(job)
  if ready > tonight.now {
    fail calls.invalid("“{job.details.name}” can't start until {tonight.clock.words(ready)}.")
  }
}

fn check_hands_are_free(db: State, date: Date, person_id: Str) {
  claim if succeeds {
    every id: Text { db.jobs.row((date, id))?.started_by() != person_id }
  }

  if db.jobs.all().under(date).values().any(job => job.started_by() == person_id) {
    fail calls.invalid("Finish or give back the job that you've started first.")
  }
}

// Refuses the job's new row if anything keeps this person from having it, and says what.
fn check_fits(db: State, before: Closing, id: Str, job: Job, person_id: Str) {
  claim if fitting.is_plain_claim(before, id, job, person_id) {
    succeeds == fitting.can_claim(before, id, person_id)
  }

  obstacle = fitting.obstacle(before, id, job, person_id) else return
  name = account.name_of(db, person_id)
  fail calls.invalid(match obstacle {
    :not_on_crew => "Enter a leaving time for {name} first."
    :short_of_cover =>
      "“{job.details.name}” can't start now, since the kitchen would be short of cover."
    :no_time(leaves, but_for_cover) => {
      cause = if but_for_cover { ", and is needed for cover" } else { "" }
      "{name} doesn't have time for that before leaving at {before.clock.words(leaves)}{cause}."
    }
    :pushes_out(job_id, claimer_id) => {
      lost = access.job(db, before.clock.date, job_id).details.name
      "{account.name_of(db, claimer_id)} has claimed “{lost}”, which would stop fitting."
    }
  })
}
