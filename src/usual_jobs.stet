// The claims that someone gets by joining the crew.
import ./closing { Closing }
import ./fitting
import ./planner { Placement }
import ./state { Job, State }

// Call this once they're on the crew.
pub fn claim_for(edit db: State, now: Moment, person_id: Str) {
  claim succeeds and were_claimed(db, Closing.tonight(old db, now), person_id)

  after = with_claims(Closing.tonight(db, now), person_id)
  for id, job in after.jobs {
    invariant db.differs_only_on(after.clock.date, old db)
    invariant every key: Text {
      db.jobs.row((after.clock.date, key))
        == if _rest.has(key) {
          (old db).jobs.row((after.clock.date, key))
        } else {
          after.jobs.get(key)
        }
    }

    if db.jobs.get((after.clock.date, id)) != job { db.jobs.put((after.clock.date, id), job) }
  }
}

// Tries each job as if they were claiming it by hand, and passes over those that they couldn't.
fn with_claims(joined: Closing, person_id: Str) -> Closing {
  claim identical(result, after_turns(joined, person_id, in_turn(joined, person_id)))
  claim is_harmless(result, joined, person_id)

  var tonight = copy joined
  ids = in_turn(joined, person_id)
  for done, id in ids {
    invariant identical(tonight, after_turns(joined, person_id, ids[..done]))
    invariant is_harmless(tonight, joined, person_id)
    invariant every key: Text {
      ids[..done].has(key) or tonight.jobs.get(key) == joined.jobs.get(key)
    }

    prove not ids[..done].has(id) and is_free_usual_job(tonight, id, person_id)
    free = tonight.jobs.get(id) else panic("the plan has only tonight's jobs")
    job = Job { details: free.details, holder: person_id }
    if fitting.obstacle(tonight, id, job, person_id) is none { tonight = tonight.with_job(id, job) }
  }

  tonight
}

// The ids of their usual jobs that are unfinished and free, in the order that the plan tries them.
fn in_turn(joined: Closing, person_id: Str) -> List<Text> {
  claim every id: Text { result.has(id) == is_free_usual_job(joined, id, person_id) }
  claim result.all_distinct(id => id)
  claim every i in 0..result.size {
    every j in 0..i { goes_before(joined, result[j], result[i]) }
  }

  var ids = List<Text>()
  plan = joined.plan()
  prove every placed in plan {
    joined.jobs.get(placed.task.id) is some(job)
      and placed.task.ready == joined.ready(job)
      and (if placed.task.holder is none and not placed.task.is_under_way {
        placed.task.minutes == job.details.minutes
      })
  }

  for done, Placement { task, .. } in plan {
    invariant every id: Text {
      ids.has(id)
        == (is_free_usual_job(joined, id, person_id) and any i in 0..done { plan[i].task.id == id })
    }

    invariant ids.all_distinct(id => id)
    invariant every i in 0..ids.size {
      every j in 0..i { goes_before(joined, ids[j], ids[i]) }
    }

    if task.holder is none and joined.jobs.get(task.id)?.details.usual_person_id == person_id {
      prove every j in 0..done {
        if plan[j].task.holder is none { goes_before(joined, plan[j].task.id, task.id) }
      }

      ids.push(task.id)
    }
  }

  ids
}

// ## What the claims mean

// Whether tonight's saved jobs are as they'd be once each of the person's usual ones has had its
// turn.
pub spec fn were_claimed(db: State, joined: Closing, person_id: Str) -> Bool {
  spec after = after_turns(joined, person_id, in_turn(joined, person_id))
  is_harmless(after, joined, person_id)
    and every id: Text { db.jobs.row((joined.clock.date, id)) == after.jobs.get(id) }
}

// They get each of these jobs just if they can claim it, given those that they got before it.
spec fn after_turns(joined: Closing, person_id: Str, ids: [Text]) -> Closing {
  id = ids.last() else return joined
  spec before = after_turns(joined, person_id, ids[..ids.size - 1])
  if fitting.can_claim(before, id, person_id) {
    fitting.with_claim(before, id, person_id)
  } else {
    before
  }
}

// They get only free jobs that are usually theirs, all of which fit, and no claim stops fitting.
spec fn is_harmless(after: Closing, joined: Closing, person_id: Str) -> Bool {
  identical(after, Closing { ..joined, jobs: after.jobs })
    and (every id: Text {
      after.jobs.get(id) == joined.jobs.get(id)
        or (is_free_usual_job(joined, id, person_id)
          and joined.jobs.get(id) is some(free)
          and after.jobs.get(id) == Job { details: free.details, holder: person_id }
          and after.fits(id))
    })
    and every id, job in joined.jobs {
      if job.holder is not none and joined.fits(id) { after.fits(id) }
    }
}

spec fn is_free_usual_job(closing: Closing, id: Str, person_id: Str) -> Bool {
  closing.jobs.get(id) is some(job)
    and job.details.usual_person_id == person_id
    and job.holder is none
    and not job.is_done()
}

// Whether the first job is available sooner, or at the same time and is no shorter. Testing
// `is_free` only leaves out a started job with no claimer, which nothing saves.
spec fn goes_before(closing: Closing, first_id: Str, next_id: Str) -> Bool {
  closing.jobs.get(first_id) is some(first)
    and closing.jobs.get(next_id) is some(next)
    and closing.ready(first) <= closing.ready(next)
    and (if closing.ready(first) == closing.ready(next) and first.is_free() and next.is_free() {
      first.details.minutes >= next.details.minutes
    })
}
