// What would happen if someone left early, and so who can go home.
import ./closing { Closing }
import ./kitchen_clock { Minute, Time }
import ./planner { Placement }
import ./state { Job, Shift }

// Whether someone can leave without losing a job that fits now, or one that would fit once the
// stuck claims were freed. Each verdict assumes that everyone else stays.
pub type Verdict = gone | free_now | free_at(Time) | needed

// A job that would change hands. None stands for being unplaced.
pub data Move { job_id: Text, from: Text?, to: Text? }

// The night as it would be if this person were sent home at `minute`. They keep the claims that
// they'd still have time for.
pub fn without(closing: Closing, person_id: Str, minute: Minute) -> Closing {
  // Nobody else's claims or leaving times change, and no job is dropped.
  claim every id, job in closing.jobs {
    result.jobs.get(id) is some(kept)
      and kept.details == job.details
      and (job.holder == person_id or kept == job)
  }

  claim every id, job in result.jobs { closing.jobs.get(id) == job or job.is_free() }
  claim every id: Text {
    id == person_id or result.shifts.get(id) == closing.shifts.get(id)
  }

  claim every id: Text { result.jobs.has(id) == closing.jobs.has(id) }
  claim identical(result, Closing { ..closing, jobs: result.jobs, shifts: result.shifts })

  // They leave then, and lose just a started job that they couldn't finish, and the claims that
  // don't fit once they've put that down.
  claim result.shifts.has(person_id)
  claim result.shifts.get(person_id)
    == Shift { leaves: closing.clock.time(minute).clock, was_sent_home: true }
  claim every id: Text {
    spec short = cut_short(closing, person_id, minute)
    if closing.jobs.get(id) is some(job)
        and job.holder == person_id
        and not job.is_done()
        and ((job.progress is :started(_) and short.ready(job) <= short.now and not short.fits(id))
          or not free_unplaced(short, :under_way(person_id)).fits(id)) {
      result.jobs.get(id) == Job { details: job.details }
    } else {
      result.jobs.get(id) == closing.jobs.get(id)
    }
  }

  // The started job goes first, since nothing else of theirs fits while they're on it.
  hands_free = free_unplaced(cut_short(closing, person_id, minute), :under_way(person_id))
  free_unplaced(hands_free, :held_by(person_id))
}

// The night as it would be if a manager freed every stuck claim at once. A claim is stuck when its
// job is unfinished and doesn't fit.
fn unstuck(closing: Closing) -> Closing {
  // The verdict and its claims both call this, so only these claims would notice a mistake in it.
  claim identical(result, Closing { ..closing, jobs: result.jobs })
  claim every id: Text {
    if closing.jobs.get(id) is some(job)
        and job.holder is not none
        and not job.is_done()
        and not closing.fits(id) {
      result.jobs.get(id) == Job { details: job.details }
    } else {
      result.jobs.get(id) == closing.jobs.get(id)
    }
  }

  free_unplaced(closing, :anyones)
}

type Claims = under_way(person_id: Text) | held_by(person_id: Text) | anyones

fn Claims.includes(self, job: Job, closing: Closing) -> Bool {
  match self {
    :under_way(person_id) => job.started_by() == person_id and closing.ready(job) <= closing.now
    :held_by(person_id) => job.holder == person_id
    :anyones => job.holder is not none
  }
}

// Gives back those of these claims that don't fit.
fn free_unplaced(closing: Closing, which: Claims) -> Closing {
  claim identical(result, Closing { ..closing, jobs: result.jobs })
  claim every id: Text {
    if closing.jobs.get(id) is some(job)
        and which.includes(job, closing)
        and not job.is_done()
        and not closing.fits(id) {
      result.jobs.get(id) == Job { details: job.details }
    } else {
      result.jobs.get(id) == closing.jobs.get(id)
    }
  }

  // This is asked many times for each board, so it only plans if there's something to give back.
  var after = copy closing
  if not closing.jobs.any((_, job) => which.includes(job, closing)) { return after }

  unplaced = closing.unplaced()
  for done, id in unplaced {
    invariant every key: Text {
      if closing.jobs.get(key) is some(job)
          and which.includes(job, closing)
          and unplaced[..done].has(key) {
        after.jobs.get(key) == Job { details: job.details }
      } else {
        after.jobs.get(key) == closing.jobs.get(key)
      }
    }

    if edit after.jobs.get(id) is some(job) and which.includes(job, closing) { job.hand_to(none) }
  }

  after
}

fn cut_short(closing: Closing, person_id: Str, minute: Minute) -> Closing {
  var after = copy closing
  after.shifts[person_id] = Shift { leaves: closing.clock.time(minute).clock, was_sent_home: true }
  after
}

pub fn moves(before: [Placement], after: [Placement]) -> List<Move> {
  proved require before.all_distinct(placed => placed.task.id)

  // It has every job that changes hands, and no others.
  claim every was in before {
    every placed in after {
      spec (from, to) = (was.slot?.worker.id, placed.slot?.worker.id)
      if was.task.id == placed.task.id and from != to {
        result.has(Move { job_id: placed.task.id, from, to })
      }
    }
  }

  claim every move in result {
    move.from != move.to
      and (any was in before {
        was.task.id == move.job_id and was.slot?.worker.id == move.from
      })
      and (any placed in after {
        placed.task.id == move.job_id and placed.slot?.worker.id == move.to
      })
  }

  was_with = Map.of(before, placed => (placed.task.id, placed.slot?.worker.id))
  after
    .map(placed => Move {
      job_id: placed.task.id,
      from: was_with.get(placed.task.id) else panic("both plans have the same jobs"),
      to: placed.slot?.worker.id,
    })
    .filter(move => move.from != move.to)
}

// Tries leaving now, and then after each of the person's jobs, both in `plan`, which is the
// closing's, and in the plan that there would be with the stuck claims freed.
pub fn verdict(closing: Closing, plan: [Placement], person_id: Str) -> Verdict {
  proved require identical(plan, closing.plan())

  claim (result is :gone) == not (closing.leaves(person_id) is some(due) and due > closing.now)
  claim result is :gone or (result is :free_now) == can_go(closing, person_id, closing.now)

  // A later time is the first end of one of their jobs at which they can go, and they're only
  // needed if there's none.
  claim if result is :free_at(time) {
    time == closing.clock.time(time.minute)
      and is_break(closing, person_id, time.minute)
      and can_go(closing, person_id, time.minute)
  }

  claim every minute: Minute {
    if is_break(closing, person_id, minute) and can_go(closing, person_id, minute) {
      result is not :needed and (if result is :free_at(time) { time.minute <= minute })
    }
  }

  leaves = closing.leaves(person_id) else return :gone
  if leaves <= closing.now { return :gone }

  freed = unstuck(closing)
  freed_plan = freed.plan()
  if can_spare(closing, plan, person_id, closing.now)
      and can_spare(freed, freed_plan, person_id, closing.now) {
    return :free_now
  }

  ends = job_ends(plan, freed_plan, person_id)
  for done, end in ends {
    invariant every tried in ends[..done] {
      tried >= leaves or not can_go(closing, person_id, tried)
    }

    if end < leaves
        and can_spare(closing, plan, person_id, end)
        and can_spare(freed, freed_plan, person_id, end) {
      return :free_at(closing.clock.time(end))
    }
  }

  :needed
}

// The minutes at which one of this person's jobs ends in either plan, in order and once each.
fn job_ends(plan: [Placement], other: [Placement], person_id: Str) -> List<Minute> {
  claim every minute: Minute {
    result.has(minute)
      == (ends_a_job(plan, person_id, minute) or ends_a_job(other, person_id, minute))
  }

  claim every i in 0..result.size {
    every j in 0..i { result[j] <= result[i] }
  }

  (ends, others) = (ends_in(plan, person_id), ends_in(other, person_id))
  (ends + others.filter(end => not ends.has(end))).sorted()
}

fn ends_in(plan: [Placement], person_id: Str) -> List<Minute> {
  claim every minute: Minute { result.has(minute) == ends_a_job(plan, person_id, minute) }

  theirs = plan.filter_map(placed => placed.slot).filter(slot => slot.worker.id == person_id)
  theirs.map(slot => slot.end)
}

fn can_spare(closing: Closing, plan: [Placement], person_id: Str, minute: Minute) -> Bool {
  proved require identical(plan, closing.plan())
  claim result == is_spare(closing, person_id, minute)

  after = without(closing, person_id, minute).plan()
  prove every was in plan {
    any placed in after { placed.task.id == was.task.id }
  }

  moves(plan, after).all(move => move.to is not none)
}

// The ids of the jobs that would fit once the stuck claims were freed, but not if this person then
// left at that minute.
pub fn lost_if_freed(closing: Closing, person_id: Str, minute: Minute) -> List<Text> {
  claim every id: Text {
    result.has(id)
      == (unstuck(closing).fits(id) and not without(unstuck(closing), person_id, minute).fits(id))
  }

  freed = unstuck(closing)
  already_unplaced = freed.unplaced()
  without(freed, person_id, minute).unplaced().filter(id => not already_unplaced.has(id))
}

// ## What the claims mean

spec fn can_go(closing: Closing, person_id: Str, minute: Minute) -> Bool {
  is_spare(closing, person_id, minute) and is_spare(unstuck(closing), person_id, minute)
}

// Whether every job that fits now would still fit if this person left at that minute.
spec fn is_spare(closing: Closing, person_id: Str, minute: Minute) -> Bool {
  every placed in closing.plan() {
    placed.slot is none or without(closing, person_id, minute).fits(placed.task.id)
  }
}

// Whether one of this person's jobs ends at that minute in either plan, before they're due to
// leave.
spec fn is_break(closing: Closing, person_id: Str, minute: Minute) -> Bool {
  closing.leaves(person_id) is some(leaves)
    and minute < leaves
    and (ends_a_job(closing.plan(), person_id, minute)
      or ends_a_job(unstuck(closing).plan(), person_id, minute))
}

spec fn ends_a_job(plan: [Placement], person_id: Str, minute: Minute) -> Bool {
  any placed in plan {
    placed.slot is some(slot) and slot.worker.id == person_id and slot.end == minute
  }
}
