// What would happen if someone left early, and so who can go home.
import ./closing { Closing }
import ./kitchen_clock { Minute, Time }
import ./planner { Placement }
import ./state { Job, Shift }

// Whether someone can leave without any job that fits now ceasing to fit. Each verdict assumes that
// everyone else stays.
pub type Verdict = gone | free_now | free_at(Time) | needed

// A job that would change hands. None stands for being unplaced.
pub data Move { job_id: Text, from: Text?, to: Text? }

// The night as it would be if this person were sent home at `minute`. They keep the claims that
// they'd still have time for.
pub fn without(closing: Closing, person_id: Str, minute: Minute) -> Closing {
  // Nobody else's claims or leaving times change, and no job is dropped.
  claim every id, job in closing.jobs {
    result.jobs.get(id) is some(kept)
      and kept.details == job.details
      and (job.holder == person_id or kept == job)
  }

  claim every id, job in result.jobs { closing.jobs.get(id) == job or job.is_free() }
  claim every id: Text {
    id == person_id or result.shifts.get(id) == closing.shifts.get(id)
  }

  claim every id: Text { result.jobs.has(id) == closing.jobs.has(id) }
  claim identical(result, Closing { ..closing, jobs: result.jobs, shifts: result.shifts })

  // They leave then, and lose just a started job that they couldn't finish, and the claims that
  // don't fit once they've put that down.
  claim result.shifts.has(person_id)
  claim result.shifts.get(person_id)
    == Shift { leaves: closing.clock.time(minute).clock, was_sent_home: true }
  claim every id: Text {
    spec short = cut_short(closing, person_id, minute)
    if closing.jobs.get(id) is some(job)
        and job.holder == person_id
        and not job.is_done()
        and ((job.progress is :started(_) and short.ready(job) <= short.now and not short.fits(id))
          or not free_unplaced(short, person_id, :under_way).fits(id)) {
      result.jobs.get(id) == Job { details: job.details }
    } else {
      result.jobs.get(id) == closing.jobs.get(id)
    }
  }

  // The started job goes first, since nothing else of theirs fits while they're on it.
  hands_free = free_unplaced(cut_short(closing, person_id, minute), person_id, :under_way)
  free_unplaced(hands_free, person_id, :all)
}

type Claims = under_way | all

fn Claims.includes(self, job: Job, person_id: Str, closing: Closing) -> Bool {
  job.holder == person_id
    and (self is :all or (job.progress is :started(_) and closing.ready(job) <= closing.now))
}

// Gives back those of this person's claims that don't fit.
fn free_unplaced(closing: Closing, person_id: Str, which: Claims) -> Closing {
  claim identical(result, Closing { ..closing, jobs: result.jobs })
  claim every id: Text {
    if closing.jobs.get(id) is some(job)
        and which.includes(job, person_id, closing)
        and not job.is_done()
        and not closing.fits(id) {
      result.jobs.get(id) == Job { details: job.details }
    } else {
      result.jobs.get(id) == closing.jobs.get(id)
    }
  }

  // This is asked many times for each board, so it only plans if there's something to give back.
  var after = copy closing
  if not closing.jobs.any((_, job) => which.includes(job, person_id, closing)) { return after }

  unplaced = closing.unplaced()
  for done, id in unplaced {
    invariant every key: Text {
      if closing.jobs.get(key) is some(job)
          and which.includes(job, person_id, closing)
          and unplaced[..done].has(key) {
        after.jobs.get(key) == Job { details: job.details }
      } else {
        after.jobs.get(key) == closing.jobs.get(key)
      }
    }

    if edit after.jobs.get(id) is some(job) and which.includes(job, person_id, closing) {
      job.hand_to(none)
    }
  }

  after
}

fn cut_short(closing: Closing, person_id: Str, minute: Minute) -> Closing {
  var after = copy closing
  after.shifts[person_id] = Shift { leaves: closing.clock.time(minute).clock, was_sent_home: true }
  after
}

pub fn moves(before: [Placement], after: [Placement]) -> List<Move> {
  proved require before.all_distinct(placed => placed.task.id)

  // It has every job that changes hands, and no others.
  claim every was in before {
    every placed in after {
      spec (from, to) = (was.slot?.worker.id, placed.slot?.worker.id)
      if was.task.id == placed.task.id and from != to {
        result.has(Move { job_id: placed.task.id, from, to })
      }
    }
  }

  claim every move in result {
    move.from != move.to
      and (any was in before {
        was.task.id == move.job_id and was.slot?.worker.id == move.from
      })
      and (any placed in after {
        placed.task.id == move.job_id and placed.slot?.worker.id == move.to
      })
  }

  was_with = Map.of(before, placed => (placed.task.id, placed.slot?.worker.id))
  after
    .map(placed => Move {
      job_id: placed.task.id,
      from: was_with.get(placed.task.id) else panic("both plans have the same jobs"),
      to: placed.slot?.worker.id,
    })
    .filter(move => move.from != move.to)
}

// Tries leaving now, and then after each of the person's jobs in `plan`, which is the closing's.
pub fn verdict(closing: Closing, plan: [Placement], person_id: Str) -> Verdict {
  proved require identical(plan, closing.plan())

  claim (result is :gone) == not (closing.leaves(person_id) is some(due) and due > closing.now)
  claim result is :gone or (result is :free_now) == is_spare(closing, person_id, closing.now)

  // A later time is the first end of one of their jobs at which they can be spared, and they're
  // only needed if there's none.
  claim if result is :free_at(time) {
    time == closing.clock.time(time.minute)
      and is_break(closing, person_id, time.minute)
      and is_spare(closing, person_id, time.minute)
  }

  claim every minute: Minute {
    if is_break(closing, person_id, minute) and is_spare(closing, person_id, minute) {
      result is not :needed and (if result is :free_at(time) { time.minute <= minute })
    }
  }

  leaves = closing.leaves(person_id) else return :gone
  if leaves <= closing.now { return :gone }
  if can_spare(closing, plan, person_id, closing.now) { return :free_now }

  theirs = plan.filter_map(placed => placed.slot).filter(slot => slot.worker.id == person_id)
  ends = theirs.map(slot => slot.end).sorted()
  prove every placed in plan {
    if placed.slot is some(slot) and slot.worker.id == person_id { ends.has(slot.end) }
  }

  prove every end in ends {
    any placed in plan {
      placed.slot is some(slot) and slot.worker.id == person_id and slot.end == end
    }
  }

  for done, end in ends {
    invariant every tried in ends[..done] {
      tried >= leaves or not is_spare(closing, person_id, tried)
    }

    if end < leaves and can_spare(closing, plan, person_id, end) {
      return :free_at(closing.clock.time(end))
    }
  }

  :needed
}

fn can_spare(closing: Closing, plan: [Placement], person_id: Str, minute: Minute) -> Bool {
  proved require identical(plan, closing.plan())
  claim result == is_spare(closing, person_id, minute)

  after = without(closing, person_id, minute).plan()
  prove every was in plan {
    any placed in after { placed.task.id == was.task.id }
  }

  moves(plan, after).all(move => move.to is not none)
}

// ## What the claims mean

// Whether every job that fits now would still fit if this person left at that minute.
spec fn is_spare(closing: Closing, person_id: Str, minute: Minute) -> Bool {
  every placed in closing.plan() {
    placed.slot is none or without(closing, person_id, minute).fits(placed.task.id)
  }
}

// Whether one of this person's jobs ends at that minute, before they're due to leave.
spec fn is_break(closing: Closing, person_id: Str, minute: Minute) -> Bool {
  closing.leaves(person_id) is some(leaves) and minute < leaves and any placed in closing.plan() {
    placed.slot is some(slot) and slot.worker.id == person_id and slot.end == minute
  }
}
