// A manager's changes to what tonight's jobs are.
import calls { Edit, Seen }
import server/backend { Now, Staff, Tx }
import ./access
import ./state { Job, JobDetails, State }

// The whole night is planned many times for each screen, so its list has to stay a modest size.
const max_jobs = 100

// Returns the new job's id.
export mutation add(_manager: Staff, edit db: State, edit tx: Tx, details: JobDetails) -> Text {
  date = access.tonight(db, tx.now)
  _ = access.station(db, date, details.station_id)
  check_usual_person(tx, details)
  if db.jobs.count_under(date) >= max_jobs {
    fail calls.invalid("A night's list can have up to {max_jobs} jobs.")
  }

  id = tx.new_id()
  db.jobs.insert((date, id), Job { details })
  id
}

export mutation update(
  _manager: Staff,
  edit db: State,
  edit tx: Tx,
  id: Text,
  change: Edit<JobDetails>,
) -> JobDetails {
  date = access.tonight(db, tx.now)
  var job = access.job(db, date, id)
  details = change.over(job.details)
  _ = access.station(db, date, details.station_id)

  // A job can still be edited once its usual person has been disabled.
  if details.usual_person_id != job.details.usual_person_id { check_usual_person(tx, details) }

  job.details = details
  db.jobs.put((date, id), job)
  db.stop_unavailable_jobs(date, tx.now)
  details
}

export mutation remove(
  _manager: Staff,
  edit db: State,
  now: Now,
  id: Text,
  seen: Seen<JobDetails>,
) {
  date = access.tonight(db, now)
  seen.check_unchanged(access.job(db, date, id).details)
  db.jobs.remove((date, id))
}

fn check_usual_person(tx: Tx, details: JobDetails) {
  if details.usual_person_id is some(person_id) and not access.works_here(tx, person_id) {
    fail calls.invalid("That person doesn't work here any more.", field: "usual_person_id")
  }
}
