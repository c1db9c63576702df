// Who is working tonight, and until when.
import calls { Edit, Seen }
import time { Date, TimeOfDay }
import server/backend { Now, Staff, Tx, User }
import ./access
import ./account
import ./closing { Closing }
import ./kitchen_clock { minute_of }
import ./state { database, Job, Shift, State }
import ./usual_jobs

pub data Person { key id: Text, name: Text }

pub fn Person.new(db: State, id: Str) -> Person { Person { id, name: account.name_of(db, id) } }

// The people whom a manager could still add to tonight's crew.
export query not_on_crew(_manager: Staff, now: Now) -> List<Person> {
  db = database.state()
  date = db.clock(now).date
  database.members()
    .list().items
    .filter(member => not member.disabled and not db.shifts.has((date, member.id)))
    .map(member => Person(db, member.id))
    .sorted_by(person => person.name)
}

export mutation add(user: User, edit db: State, edit tx: Tx, person_id: Text, leaves: TimeOfDay) {
  // No job has any bearing on whether someone can join.
  spec clock = (old db).clock((old tx).now)
  claim succeeds
    == ((old db).nights.row(clock.date) is not none
      and (person_id == user.id or access.is_manager(user))
      and access.works_here(old tx, person_id)
      and (old db).shifts.row((clock.date, person_id)) is none
      and clock.minute(leaves) >= minute_of((old tx).now))

  claim if succeeds {
    spec joined = with_shift(old db, clock.date, person_id, leaves)
    db.shifts.row((clock.date, person_id)) == Shift { leaves }
      and usual_jobs.were_claimed(db, Closing.tonight(joined, (old tx).now), person_id)
  }

  date = access.tonight(db, tx.now)
  access.check_may_schedule(user, person_id)
  if not access.works_here(tx, person_id) {
    fail calls.not_found("That person doesn't work here any more.")
  }

  if db.shifts.has((date, person_id)) {
    fail calls.invalid("{account.name_of(db, person_id)} is already on tonight's crew.")
  }

  check_not_past(db, tx.now, leaves)
  db.shifts.put((date, person_id), Shift { leaves })
  usual_jobs.claim_for(edit db, tx.now, person_id)
}

spec fn with_shift(db: State, date: Date, person_id: Text, leaves: TimeOfDay) -> State {
  var joined = copy db
  joined.shifts.put((date, person_id), Shift { leaves })
  joined
}

export mutation set_leaving(
  user: User,
  edit db: State,
  now: Now,
  person_id: Text,
  change: Edit<TimeOfDay>,
) -> TimeOfDay {
  date = access.tonight(db, now)
  access.check_may_schedule(user, person_id)
  saved = access.shift(db, date, person_id)
  leaves = change.over(saved.leaves)
  if leaves != saved.leaves {
    clock = db.clock(now)
    if clock.minute(leaves) > clock.minute(saved.leaves) {
      access.check_may_extend_or_remove(user, saved)
    }

    check_not_past(db, now, leaves)
    was_sent_home = access.stays_sent_home(user, saved)
    db.shifts.put((date, person_id), Shift { leaves, was_sent_home })
  }

  leaves
}

// For someone who isn't working tonight after all.
export mutation remove(
  user: User,
  edit db: State,
  now: Now,
  person_id: Text,
  seen: Seen<TimeOfDay>,
) {
  date = access.tonight(db, now)
  access.check_may_schedule(user, person_id)
  saved = access.shift(db, date, person_id)
  access.check_may_extend_or_remove(user, saved)
  seen.check_unchanged(saved.leaves)
  take_off(edit db, date, person_id)
}

// Takes someone off the crew, and frees their unfinished jobs.
pub fn take_off(edit db: State, date: Date, person_id: Str) {
  claim every id: Text {
    not db.is_stranded(date, id) or (old db).is_stranded(date, id)
  }

  db.shifts.remove((date, person_id))
  ids = db.jobs.all().under(date).keys().map(key => key.1).filter(id => {
    db.jobs.get((date, id)) is some(job) and job.holder == person_id and not job.is_done()
  })

  prove every id: Text {
    if db.jobs.row((date, id)) is some(job) and job.holder == person_id and not job.is_done() {
      ids.has(id)
    }
  }

  for done, id in ids {
    invariant every key: (Date, Text) {
      spec (was, job) = ((old db).jobs.row(key), db.jobs.row(key))
      if key.0 == date and ids[..done].has(key.1) {
        was is some(held) and job == Job { details: held.details }
      } else {
        job == was
      }
    }

    _ = db.jobs.update((date, id), job => { job.hand_to(none) })
  }
}

// A time that has passed is most often AM for PM.
fn check_not_past(db: State, now: Moment, leaves: TimeOfDay) {
  clock = db.clock(now)
  minute = clock.minute(leaves)
  if minute < minute_of(now) {
    fail calls.invalid("{clock.words(minute)} has already passed.")
  }
}
