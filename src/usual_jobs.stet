// The claims that someone gets by joining the crew.
import ./closing { Closing }
import ./state { Job, State }
import ./work

// Call this once they're on the crew.
pub fn claim_for(edit db: State, now: Moment, person_id: Str) {
  after = with_claims(db, Closing.tonight(db, now), person_id)
  for id, job in after.jobs {
    if db.jobs.get((after.clock.date, id)) != job { db.jobs.put((after.clock.date, id), job) }
  }
}

// Tries each job as if they were claiming it by hand. A refusal only leaves that job as it is.
fn with_claims(db: State, joined: Closing, person_id: Str) -> Closing {
  var tonight = copy joined
  for id in in_turn(joined, person_id) {
    var job = copy (joined.jobs.get(id) else panic("the plan has only tonight's jobs"))
    job.hand_to(person_id)
    work.check_fits(db, copy tonight, id, job, person_id) catch _ { continue }
    tonight.jobs[id] = job
  }

  tonight
}

// The ids of their usual jobs that are unfinished and free, in the order that the plan tries them.
fn in_turn(joined: Closing, person_id: Str) -> List<Text> {
  joined.plan()
    .filter(placed => placed.task.holder is none)
    .map(placed => placed.task.id)
    .filter(id => joined.jobs.get(id)?.details.usual_person_id == person_id)
}
