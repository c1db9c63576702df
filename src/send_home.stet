// Sending someone home early, after a preview of what that does to the plan.
import calls { Seen }
import time { Date, TimeOfDay }
import server/backend { Now, Staff, User }
import ../share/outcome { Outcome }
import ./access
import ./closing { Closing }
import ./cover
import ./kitchen_clock { Minute, Time }
import ./leaving
import ./leaving { Verdict }
import ./schedule
import ./schedule { Schedule }
import ./state { State }

// `outcome` is none if the person leaves by that time anyway.
pub data Preview {
  leaves: Time,
  verdict: Verdict,
  outcome: Outcome?,
  is_needed_for_cover: Bool,  // whether the kitchen would be short before they're due to leave
  before: Schedule,
  after: Schedule,
}

export query preview(
  manager: Staff,
  db: State,
  now: Now,
  person_id: Text,
  at: TimeOfDay?,
) -> Preview {
  // It shows tonight's rows, and the ones that confirming its outcome would save.
  claim if succeeds {
    spec (rows, viewer) = (Closing.tonight(db, now), User.of_staff(manager))
    spec tried = try_out(rows, person_id, at)
    result.outcome == tried?.outcome
      and result.verdict == leaving.verdict(rows, rows.plan(), person_id)
      and result.is_needed_for_cover
        == leaving.is_needed_for_cover(rows, person_id, result.leaves.minute)
      and result.before == schedule.of(rows, db, viewer)
      and result.after == schedule.of(tried?.after else rows, db, viewer)
  }

  // The time that it says it's for is the one that confirming would save.
  claim if succeeds and try_out(Closing.tonight(db, now), person_id, at) is some(tried) {
    tried.after.shifts.get(person_id)?.leaves == result.leaves.clock
  }

  _ = access.shift(db, access.tonight(db, now), person_id)
  (before, user) = (Closing.tonight(db, now), User.of_staff(manager))
  (trial, minute) = (try_out(before, person_id, at), minute_meant(before, at))
  Preview {
    leaves: before.clock.time(minute),
    verdict: leaving.verdict(before, before.plan(), person_id),
    outcome: trial?.outcome,
    is_needed_for_cover: leaving.is_needed_for_cover(before, person_id, minute),
    before: schedule.of(before, db, user),
    after: schedule.of(trial?.after else before, db, user),
  }
}

export mutation confirm(_manager: Staff, edit db: State, now: Now, seen: Seen<Outcome>) {
  // It's accepted just if a preview would still give that outcome, and saves that preview's rows.
  claim if Closing.tonight(old db, now) returns rows
      and try_out(rows, seen.value.person_id, seen.value.asked) returns trial {
    succeeds
        == ((old db).nights.row(rows.clock.date) is not none
          and trial?.outcome == seen.value.as_of(rows.now))
      and (if succeeds and trial is some(tried) { tried.after.is_copy_of(db, now) })
  }

  (date, person_id) = (access.tonight(db, now), seen.value.person_id)
  _ = access.shift(db, date, person_id)
  trial = try_out(Closing.tonight(db, now), person_id, seen.value.asked)
    else fail calls.invalid("They're already leaving by then.")

  Seen.of(seen.value.as_of(trial.after.now)).check_unchanged(
    trial.outcome,
    message: "The plan has changed since that preview. Check it again first.",
  )
  save(edit db, date, trial.after)
}

data Trial { after: Closing, outcome: Outcome }

// The preview and the confirmation both come from this, so that they can't disagree.
fn try_out(before: Closing, person_id: Str, asked: TimeOfDay?) -> Trial? {
  spec leaving_at =
    max(before.now, if asked is some(clock) { before.clock.minute(clock) } else { before.now })
  claim (result is none) == not (before.leaves(person_id) is some(due) and leaving_at < due)

  // It has the same rows as before, so saving them leaves none behind.
  claim if result is some(Trial { after, .. }) {
    identical(after, Closing { ..before, jobs: after.jobs, shifts: after.shifts })
      and every id: Text {
        after.jobs.has(id) == before.jobs.has(id) and after.shifts.has(id) == before.shifts.has(id)
      }
  }

  claim if result is some(Trial { after, outcome }) {
    identical(after, leaving.without(before, person_id, leaving_at))
      and outcome.person_id == person_id
      and outcome.asked == asked
      and outcome.was_leaving == before.leaves(person_id)
      and outcome.moves == leaving.moves(before.plan(), after.plan(), person_id)
      and leaving.marks_truly(outcome.moves, before, after, person_id)
      and outcome.unplaced == after.unplaced().sorted()
      and outcome.lost_if_freed == leaving.lost_if_freed(before, person_id, leaving_at)
      and cover.lists_shortages(outcome.shortages, after)
  }

  (minute, was_leaving) = (minute_meant(before, asked), try before.leaves(person_id))
  if minute >= was_leaving { return none }

  after = leaving.without(before, person_id, minute)
  moves = leaving.moves(before.plan(), after.plan(), person_id)
  proof leaving.moves_mark_truly(before, after, person_id, moves)
  lost_if_freed = leaving.lost_if_freed(before, person_id, minute)
  Trial {
    outcome: Outcome {
      person_id,
      asked,
      was_leaving,
      moves,
      unplaced: after.unplaced().sorted(),
      lost_if_freed,
      shortages: cover.shortages(after),
    },
    after,
  }
}

// A time that passes while the manager is deciding becomes now.
fn minute_meant(closing: Closing, asked: TimeOfDay?) -> Minute {
  max(closing.now, closing.clock.minute(asked else return closing.now))
}

fn save(edit db: State, date: Date, after: Closing) {
  proved require every id, job in after.jobs { db.jobs.row((date, id)) == job or job.is_free() }

  claim db.zone == (old db).zone and identical(db.stations, (old db).stations)
  claim every id: Text {
    db.shifts.row((date, id)) == (after.shifts.get(id) else (old db).shifts.row((date, id)))
  }

  claim every id: Text {
    db.jobs.row((date, id)) == (after.jobs.get(id) else (old db).jobs.row((date, id)))
  }

  for id, shift in after.shifts {
    invariant db.differs_only_on(date, old db)

    if db.shifts.get((date, id)) != shift { db.shifts.put((date, id), shift) }
  }

  for id, job in after.jobs {
    invariant db.differs_only_on(date, old db) and db.writes_only_free_jobs_since(old db)

    if db.jobs.get((date, id)) != job { db.jobs.put((date, id), job) }
  }
}
