// Claiming jobs, starting them and ticking them off.
import calls { Seen }
import time { Date }
import server/backend { Now, Staff, User }
import ./access
import ./account
import ./closing { Closing }
import ./cover
import ./kitchen_clock { minute_of }
import ./planner { Placement }
import ./state { Job, State }

export mutation claim_job(user: User, edit db: State, now: Now, id: Text) {
  date = access.tonight(db, now)
  var job = access.own_job(db, user, date, id)
  check_unfinished(job)
  if job.holder == user.id { return }

  job.hand_to(user.id)
  check_fits(db, Closing.tonight(db, now), id, job, user.id)
  db.jobs.put((date, id), job)
}

export mutation give_back(user: User, edit db: State, now: Now, id: Text) {
  date = access.tonight(db, now)
  var job = access.own_job(db, user, date, id)
  check_unfinished(job)
  job.hand_to(none)
  db.jobs.put((date, id), job)
}

// Gives a job to someone, or with none leaves it to the plan. `seen_holder` is who the manager
// thinks has it.
export mutation assign(
  _manager: Staff,
  edit db: State,
  now: Now,
  id: Text,
  seen_holder: Seen<Text?>,
  holder: Text?,
) {
  date = access.tonight(db, now)
  var job = access.job(db, date, id)
  check_unfinished(job)
  seen_holder.check_unchanged(job.holder)
  if job.holder == holder { return }

  job.hand_to(holder)
  if holder is some(person_id) { check_fits(db, Closing.tonight(db, now), id, job, person_id) }
  db.jobs.put((date, id), job)
}

// Starting a job also claims it.
export mutation start(user: User, edit db: State, now: Now, id: Text) {
  date = access.tonight(db, now)
  var job = access.own_job(db, user, date, id)
  check_unfinished(job)
  if job.progress is :started(_) { return }

  check_available(db, now, job)
  check_hands_are_free(db, date, user.id)
  job.holder = user.id
  job.progress = :started(now)
  check_fits(db, Closing.tonight(db, now), id, job, user.id)
  db.jobs.put((date, id), job)
}

// A claimed job counts as its holder's work, even if a manager ticks it off for them. Undoing the
// tick gives it back to them, unless they've come off the crew since.
export mutation set_done(user: User, edit db: State, now: Now, id: Text, is_done: Bool) {
  date = access.tonight(db, now)
  var job = access.job_to_tick(db, user, date, id)
  if job.is_done() == is_done { return }

  if is_done {
    check_available(db, now, job)
    job.progress = :done(by: job.holder else user.id, at: now)
  } else {
    is_on_crew = job.holder is some(holder) and db.shifts.has((date, holder))
    job.hand_to(if is_on_crew { copy job.holder } else { none })
  }

  db.jobs.put((date, id), job)
}

fn check_unfinished(job: Job) {
  if job.is_done() { fail calls.invalid("That job has already been done.") }
}

fn check_available(db: State, now: Moment, job: Job) {
  claim if succeeds {
    db.stations.row((db.clock(now).date, job.details.station_id)) is some(station)
      and job.ready(station, db.clock(now)) <= minute_of(now)
  }

  tonight = Closing.tonight(db, now)
  ready = tonight.ready(job)
  if ready > tonight.now {
    fail calls.invalid("“{job.details.name}” can't start until {tonight.clock.words(ready)}.")
  }
}

fn check_hands_are_free(db: State, date: Date, person_id: Str) {
  claim if succeeds {
    every id: Text { db.jobs.row((date, id))?.started_by() != person_id }
  }

  if db.jobs.all().under(date).values().any(job => job.started_by() == person_id) {
    fail calls.invalid("Finish or give back the job that you've started first.")
  }
}

// A claim keeps a job from everyone else, so it's refused unless its holder has time for it, as
// well as for the jobs that they'd already claimed. Nor may it use up the cover that another
// person's claim needs, unless the job is being taken from that person.
pub fn check_fits(db: State, before: Closing, id: Str, job: Job, person_id: Str) {
  claim if before.jobs.get(id) is some(free)
      and free.holder is none
      and not free.is_done()
      and job == Job { details: free.details, holder: person_id } {
    succeeds == can_claim(before, id, person_id)
  }

  name = account.name_of(db, person_id)
  leaves =
    before.leaves(person_id) else fail calls.invalid("Enter a leaving time for {name} first.")

  (already_unplaced, taken_from) = (before.unplaced(), before.jobs.get(id)?.holder)
  tonight = before.with_job(id, job)
  if job.progress is :started(_) { check_is_covered(tonight, job) }

  plan = tonight.plan()
  prove every placed in plan { tonight.fits(placed.task.id) == (placed.slot is not none) }
  squeezed = plan.filter(placed => {
    placed.slot is none and (placed.task.id == id or not already_unplaced.has(placed.task.id))
  })

  prove every placed in squeezed {
    tonight.jobs.get(placed.task.id) is some(lost)
      and lost.holder == placed.task.holder
      and not lost.is_done()
      and not tonight.fits(placed.task.id)
      and (placed.task.id == id or before.fits(placed.task.id))
  }

  prove every other, kept in tonight.jobs {
    if not kept.is_done() and (other == id or before.fits(other)) and not tonight.fits(other) {
      any placed in squeezed {
        placed.task.id == other and placed.task.holder == kept.holder
      }
    }
  }

  if squeezed.first_where(placed => placed.task.id == id) is some(Placement { task, .. }) {
    cause = if tonight.lacks_only_cover(plan, task) { ", and is needed for cover" } else { "" }
    fail calls.invalid(
      "{name} doesn't have time for that before leaving at {tonight.clock.words(leaves)}{cause}."
    )
  }

  // Their own claims are named before anyone else's. `squeezed` is in the plan's order.
  own = squeezed.first_where(placed => placed.task.holder == person_id)
  anothers = squeezed.first_where(placed => {
    placed.task.holder is not none and placed.task.holder != taken_from
  })

  if (own else anothers) is some(Placement { task, .. }) {
    claimer = account.name_of(db, task.holder else never)
    lost = access.job(db, tonight.clock.date, task.id).details.name
    fail calls.invalid("{claimer} has claimed “{lost}”, which would stop fitting.")
  }
}

// `tonight` has this job as just started.
fn check_is_covered(tonight: Closing, job: Job) {
  claim succeeds == every minute in tonight.now..tonight.now + job.details.minutes {
    cover.missing(tonight, tonight.shifts.keys(), minute) <= 0
  }

  first_short = cover.spare(tonight, tonight.shifts.keys()).find_where(extra => extra < 0)
  if first_short is some(ahead) and ahead < job.details.minutes {
    fail calls.invalid(
      "“{job.details.name}” can't start now, since the kitchen would be short of cover."
    )
  }
}

// ## What the claims mean

// Whether a free job would fit as this person's claim, and so would every claim that fits now.
pub spec fn can_claim(tonight: Closing, id: Str, person_id: Str) -> Bool {
  spec after = with_claim(tonight, id, person_id)
  tonight.shifts.has(person_id) and after.fits(id) and every other, job in tonight.jobs {
    if job.holder is not none and tonight.fits(other) { after.fits(other) }
  }
}

pub spec fn with_claim(tonight: Closing, id: Str, person_id: Str) -> Closing {
  free = tonight.jobs.get(id) else return tonight
  tonight.with_job(id, Job { details: free.details, holder: person_id })
}
