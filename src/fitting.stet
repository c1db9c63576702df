// Whether a job may become someone's claim. A claim keeps a job from everyone else, so its holder
// needs time for it, as well as for the jobs that they'd already claimed. Nor may it use up the
// cover that another person's claim needs, unless the job is being taken from that person.
import ./closing { Closing }
import ./cover
import ./kitchen_clock { Minute }
import ./planner { Placement, Task }
import ./state { Job }

pub type Obstacle =
  | not_on_crew
  | short_of_cover  // The job is being started, and one of its minutes would be short.
  | no_time(leaves: Minute, but_for_cover: Bool)
  | pushes_out(job_id: Text, claimer_id: Text)

// What keeps this person from having the job, if anything. `job` is its row as it would be saved.
pub fn obstacle(before: Closing, id: Str, job: Job, person_id: Str) -> Obstacle? {
  claim if result is none { before.shifts.has(person_id) }
  claim if is_plain_claim(before, id, job, person_id) {
    (result is none) == can_claim(before, id, person_id)
  }

  leaves = before.leaves(person_id) else return :not_on_crew
  after = before.with_job(id, job)
  if job.progress is :started(_) and not is_covered(after, job) { return :short_of_cover }

  plan = after.plan()
  lost = squeezed_out(before, after, plan, id)
  if lost.first_where(task => task.id == id) is some(task) {
    return :no_time(leaves, but_for_cover: after.lacks_only_cover(plan, task))
  }

  claimed = try claim_in_the_way(lost, person_id, before.jobs.get(id)?.holder)
  :pushes_out(job_id: claimed.id, claimer_id: claimed.holder else never)
}

// `tonight` has this job as just started.
fn is_covered(tonight: Closing, job: Job) -> Bool {
  claim result == every minute in tonight.now..tonight.now + job.details.minutes {
    cover.missing(tonight, tonight.shifts.keys(), minute) <= 0
  }

  first_short = cover.spare(tonight, tonight.shifts.keys()).find_where(extra => extra < 0)
  not (first_short is some(ahead) and ahead < job.details.minutes)
}

// The jobs that stop fitting, and the one with this id if it doesn't fit, in the plan's order.
fn squeezed_out(before: Closing, after: Closing, plan: [Placement], id: Str) -> List<Task> {
  proved require after.plan() returns _ and identical(plan, after.plan())
  proved require every other, job in after.jobs { other == id or before.jobs.get(other) == job }

  claim every task in result {
    after.jobs.get(task.id) is some(job)
      and job.holder == task.holder
      and not job.is_done()
      and not after.fits(task.id)
      and (task.id == id or before.fits(task.id))
  }

  claim every other, job in after.jobs {
    if not job.is_done() and (other == id or before.fits(other)) and not after.fits(other) {
      any task in result { task.id == other and task.holder == job.holder }
    }
  }

  already_unplaced = before.unplaced()
  prove every placed in plan { after.fits(placed.task.id) == (placed.slot is not none) }
  plan
    .filter(placed => {
      placed.slot is none and (placed.task.id == id or not already_unplaced.has(placed.task.id))
    })
    .map(placed => placed.task)
}

// The person's own claims come before anyone else's.
fn claim_in_the_way(lost: [Task], person_id: Str, taken_from: Text?) -> read Task? {
  lost.first_where(task => task.holder == person_id)
    else lost.first_where(task => task.holder is not none and task.holder != taken_from)
}

// ## What the claims mean

// Whether `job` is a free job's row, once this person has claimed it without starting it.
pub spec fn is_plain_claim(before: Closing, id: Str, job: Job, person_id: Str) -> Bool {
  before.jobs.get(id) is some(free)
    and free.holder is none
    and not free.is_done()
    and job == Job { details: free.details, holder: person_id }
}

// Whether a free job would fit as this person's claim, and so would every claim that fits now.
pub spec fn can_claim(tonight: Closing, id: Str, person_id: Str) -> Bool {
  spec after = with_claim(tonight, id, person_id)
  tonight.shifts.has(person_id) and after.fits(id) and every other, job in tonight.jobs {
    if job.holder is not none and tonight.fits(other) { after.fits(other) }
  }
}

pub spec fn with_claim(tonight: Closing, id: Str, person_id: Str) -> Closing {
  free = tonight.jobs.get(id) else return tonight
  tonight.with_job(id, Job { details: free.details, holder: person_id })
}
