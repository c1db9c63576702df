// What would happen if someone left early, and so who can go home.
import ../share/outcome { Move, MoveKind }
import ./closing { Closing }
import ./cover
import ./kitchen_clock { Minute, Time, is_quarter_hour }
import ./planner { Placement }
import ./state { Job, Shift }

// Whether someone can leave without the kitchen being short, and without losing a job that fits
// now, or one that would fit once the stuck claims were freed. Each verdict assumes that everyone
// else stays.
pub type Verdict = gone | free_now | free_at(Time) | needed

// The night as it would be if this person were sent home at `minute`. They keep the claims that
// they'd still have time for.
pub fn without(closing: Closing, person_id: Str, minute: Minute) -> Closing {
  // Nobody else's claims or leaving times change, and no job is dropped.
  claim every id, job in closing.jobs {
    result.jobs.get(id) is some(kept)
      and kept.details == job.details
      and (job.holder == person_id or kept == job)
  }

  claim every id, job in result.jobs { closing.jobs.get(id) == job or job.is_free() }
  claim every id: Text {
    id == person_id or result.shifts.get(id) == closing.shifts.get(id)
  }

  claim every id: Text { result.jobs.has(id) == closing.jobs.has(id) }
  claim identical(result, Closing { ..closing, jobs: result.jobs, shifts: result.shifts })

  // They leave then, and lose just a started job that they couldn't finish, and the claims that
  // don't fit once they've put that down.
  claim result.shifts.has(person_id)
  claim result.shifts.get(person_id)
    == Shift { leaves: closing.clock.time(minute).clock, was_sent_home: true }
  claim every id: Text {
    spec short = cut_short(closing, person_id, minute)
    if closing.jobs.get(id) is some(job)
        and job.holder == person_id
        and not job.is_done()
        and ((job.progress is :started(_) and short.ready(job) <= short.now and not short.fits(id))
          or not free_unplaced(short, :under_way(person_id)).fits(id)) {
      result.jobs.get(id) == Job { details: job.details }
    } else {
      result.jobs.get(id) == closing.jobs.get(id)
    }
  }

  // The started job goes first, since nothing else of theirs fits while they're on it.
  hands_free = free_unplaced(cut_short(closing, person_id, minute), :under_way(person_id))
  free_unplaced(hands_free, :held_by(person_id))
}

// The night as it would be if a manager freed every stuck claim at once. A claim is stuck when its
// job is unfinished and doesn't fit.
fn unstuck(closing: Closing) -> Closing {
  // The verdict and its claims both call this, so only these claims would notice a mistake in it.
  claim identical(result, Closing { ..closing, jobs: result.jobs })
  claim every id: Text {
    if closing.jobs.get(id) is some(job)
        and job.holder is not none
        and not job.is_done()
        and not closing.fits(id) {
      result.jobs.get(id) == Job { details: job.details }
    } else {
      result.jobs.get(id) == closing.jobs.get(id)
    }
  }

  free_unplaced(closing, :anyones)
}

type Claims = under_way(person_id: Text) | held_by(person_id: Text) | anyones

fn Claims.includes(self, job: Job, closing: Closing) -> Bool {
  match self {
    :under_way(person_id) => closing.is_working_on(person_id, job)
    :held_by(person_id) => job.holder == person_id
    :anyones => job.holder is not none
  }
}

// Gives back those of these claims that don't fit.
fn free_unplaced(closing: Closing, which: Claims) -> Closing {
  claim identical(result, Closing { ..closing, jobs: result.jobs })
  claim every id: Text {
    if closing.jobs.get(id) is some(job)
        and which.includes(job, closing)
        and not job.is_done()
        and not closing.fits(id) {
      result.jobs.get(id) == Job { details: job.details }
    } else {
      result.jobs.get(id) == closing.jobs.get(id)
    }
  }

  // This is asked many times for each board, so it only plans if there's something to give back.
  var after = copy closing
  if not closing.jobs.any((_, job) => which.includes(job, closing)) { return after }

  unplaced = closing.unplaced()
  for done, id in unplaced {
    invariant every key: Text {
      if closing.jobs.get(key) is some(job)
          and which.includes(job, closing)
          and unplaced[..done].has(key) {
        after.jobs.get(key) == Job { details: job.details }
      } else {
        after.jobs.get(key) == closing.jobs.get(key)
      }
    }

    if edit after.jobs.get(id) is some(job) and which.includes(job, closing) { job.hand_to(none) }
  }

  after
}

fn cut_short(closing: Closing, person_id: Str, minute: Minute) -> Closing {
  var after = copy closing
  after.shifts[person_id] = Shift { leaves: closing.clock.time(minute).clock, was_sent_home: true }
  after
}

// How the plan changes when this person is sent home.
pub fn moves(before: [Placement], after: [Placement], person_id: Str) -> List<Move> {
  proved require before.all_distinct(placed => placed.task.id)

  // It has every job that changes hands, and no others.
  claim every was in before {
    every placed in after {
      spec (from, to) = (was.slot?.worker.id, placed.slot?.worker.id)
      if was.task.id == placed.task.id and from != to {
        result.has(Move { job_id: placed.task.id, kind: kind_of(was, placed, person_id), from, to })
      }
    }
  }

  claim every move in result {
    move.from != move.to and any was in before {
      any placed in after {
        was.task.id == move.job_id
          and was.slot?.worker.id == move.from
          and placed.task.id == move.job_id
          and placed.slot?.worker.id == move.to
          and move.kind == kind_of(was, placed, person_id)
      }
    }
  }

  after.filter_map(placed => {
    was = before.first_where(it => it.task.id == placed.task.id)
      else panic("both plans have the same jobs")
    (from, to) = (was.slot?.worker.id, placed.slot?.worker.id)
    if from == to { return none }
    Move { job_id: placed.task.id, kind: kind_of(was, placed, person_id), from, to }
  })
}

// A stuck claim is theirs too, though it moves from being unplaced.
fn kind_of(was: Placement, placed: Placement, person_id: Str) -> MoveKind {
  slot = placed.slot else return :lost
  was_theirs = was.task.holder == person_id or was.slot?.worker.id == person_id
  if was_theirs and slot.worker.id != person_id { :inherited } else { :knock_on }
}

// Tries leaving now, and then after each of the person's jobs, both in `plan`, which is the
// closing's, and in the plan that there would be with the stuck claims freed. It also tries each
// closing of a station that needs people, and each quarter hour until the last of those.
pub fn verdict(closing: Closing, plan: [Placement], person_id: Str) -> Verdict {
  proved require identical(plan, closing.plan())

  claim (result is :gone) == not (closing.leaves(person_id) is some(due) and due > closing.now)
  claim result is :gone or (result is :free_now) == can_go(closing, person_id, closing.now)

  // A later time is the first of those tried at which they can go, and they're only needed if
  // there's none.
  claim if result is :free_at(time) {
    time == closing.clock.time(time.minute)
      and is_later_try(closing, person_id, time.minute)
      and can_go(closing, person_id, time.minute)
  }

  claim every minute: Minute {
    if is_later_try(closing, person_id, minute) and can_go(closing, person_id, minute) {
      result is not :needed and (if result is :free_at(time) { time.minute <= minute })
    }
  }

  // Nobody is told that they can go if the kitchen would then be short before they're due to leave.
  claim if result is :free_now { not cover.is_short_without(closing, person_id, closing.now) }
  claim if result is :free_at(time) { not cover.is_short_without(closing, person_id, time.minute) }

  leaves = closing.leaves(person_id) else return :gone
  if leaves <= closing.now { return :gone }

  freed = unstuck(closing)
  freed_plan = freed.plan()
  closings = cover.closings(closing)
  times = ends_in(plan, person_id) + ends_in(freed_plan, person_id) + closings
  last_closing = closings.max() else closing.now
  for minute in closing.now..leaves {
    invariant every tried in closing.now..minute {
      not ((tried == closing.now or is_later_try(closing, person_id, tried))
        and can_go(closing, person_id, tried))
    }

    is_tried = minute == closing.now
      or times.has(minute)
      or (is_quarter_hour(minute) and minute <= last_closing)
    if is_tried
        and not is_needed_for_cover(closing, person_id, minute)
        and can_spare(closing, plan, person_id, minute)
        and can_spare(freed, freed_plan, person_id, minute) {
      return if minute == closing.now { :free_now } else { :free_at(closing.clock.time(minute)) }
    }
  }

  :needed
}

// Whether the kitchen would be short before they're due to leave, if they were sent home at that
// minute. A time that the clocks show twice would be saved as the first, so it's tested from then.
pub fn is_needed_for_cover(closing: Closing, person_id: Str, minute: Minute) -> Bool {
  spec saved = closing.clock.minute(closing.clock.time(minute).clock)
  claim result == cover.is_short_without(closing, person_id, min(minute, saved))

  meant = closing.clock.minute(closing.clock.time(minute).clock)
  cover.depends_on(closing, person_id, min(minute, meant))
}

fn ends_in(plan: [Placement], person_id: Str) -> List<Minute> {
  claim every minute: Minute { result.has(minute) == ends_a_job(plan, person_id, minute) }

  theirs = plan.filter_map(placed => placed.slot).filter(slot => slot.worker.id == person_id)
  theirs.map(slot => slot.end)
}

fn can_spare(closing: Closing, plan: [Placement], person_id: Str, minute: Minute) -> Bool {
  proved require identical(plan, closing.plan())
  claim result == is_spare(closing, person_id, minute)

  after = without(closing, person_id, minute).plan()
  prove every was in plan {
    any placed in after { placed.task.id == was.task.id }
  }

  moves(plan, after, person_id).all(move => move.kind is not :lost)
}

// The ids of the jobs that would fit once the stuck claims were freed, but not if this person then
// left at that minute.
pub fn lost_if_freed(closing: Closing, person_id: Str, minute: Minute) -> List<Text> {
  claim every id: Text {
    result.has(id)
      == (unstuck(closing).fits(id) and not without(unstuck(closing), person_id, minute).fits(id))
  }

  freed = unstuck(closing)
  already_unplaced = freed.unplaced()
  without(freed, person_id, minute).unplaced().filter(id => not already_unplaced.has(id))
}

// ## What the claims mean

spec fn can_go(closing: Closing, person_id: Str, minute: Minute) -> Bool {
  is_spare(closing, person_id, minute)
    and is_spare(unstuck(closing), person_id, minute)
    and not is_needed_for_cover(closing, person_id, minute)
}

// Whether every job that fits now would still fit if this person left at that minute.
spec fn is_spare(closing: Closing, person_id: Str, minute: Minute) -> Bool {
  every placed in closing.plan() {
    placed.slot is none or without(closing, person_id, minute).fits(placed.task.id)
  }
}

// Whether the moves mark as inherited every job of theirs that someone else would take over, and no
// other, and mark as lost just those that would be left with nobody.
pub spec fn marks_truly(changes: [Move], before: Closing, after: Closing, person_id: Str) -> Bool {
  (every id: Text {
    (any move in changes { move.job_id == id and move.kind is :inherited })
      == (is_theirs(before, id, person_id) and is_someone_elses(after, id, person_id))
  }) and every move in changes { (move.kind is :lost) == (move.to is none) }
}

// Whether they've claimed the job, or the plan has them doing it.
spec fn is_theirs(closing: Closing, job_id: Str, person_id: Str) -> Bool {
  closing.jobs.get(job_id)?.holder == person_id or any placed in closing.plan() {
    placed.task.id == job_id and placed.slot?.worker.id == person_id
  }
}

// Whether the plan has anyone but this person doing the job.
spec fn is_someone_elses(closing: Closing, job_id: Str, person_id: Str) -> Bool {
  any placed in closing.plan() {
    placed.task.id == job_id and placed.slot is some(slot) and slot.worker.id != person_id
  }
}

// Whether that minute is one of the later times that are tried, before they're due to leave.
spec fn is_later_try(closing: Closing, person_id: Str, minute: Minute) -> Bool {
  closing.leaves(person_id) is some(leaves)
    and closing.now < minute < leaves
    and (ends_a_job(closing.plan(), person_id, minute)
      or ends_a_job(unstuck(closing).plan(), person_id, minute)
      or cover.is_closing(closing, minute)
      or (minute.floor_mod(15) == 0
        and any later: Int { later >= minute and cover.is_closing(closing, later) }))
}

spec fn ends_a_job(plan: [Placement], person_id: Str, minute: Minute) -> Bool {
  any placed in plan {
    placed.slot is some(slot) and slot.worker.id == person_id and slot.end == minute
  }
}

// ## Lemmas

pub proof fn moves_mark_truly(before: Closing, after: Closing, person_id: Str, changes: [Move]) {
  require every id, job in after.jobs { job.is_done() or before.jobs.get(id)?.is_done() == false }

  require changes == moves(before.plan(), after.plan(), person_id)
  claim marks_truly(changes, before, after, person_id)

  spec (was, plan) = (before.plan(), after.plan())
  prove every placed in plan {
    any earlier in was { earlier.task.id == placed.task.id }
  }

  prove every earlier in was {
    is_theirs(before, earlier.task.id, person_id)
      == (earlier.task.holder == person_id or earlier.slot?.worker.id == person_id)
  }

  prove every move in changes {
    if move.kind is :inherited {
      is_theirs(before, move.job_id, person_id) and is_someone_elses(after, move.job_id, person_id)
    }
  }

  prove every placed in plan {
    if is_theirs(before, placed.task.id, person_id)
        and placed.slot is some(slot)
        and slot.worker.id != person_id {
      any move in changes { move.job_id == placed.task.id and move.kind is :inherited }
    }
  }
}
