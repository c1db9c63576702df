// What would happen if someone left early, and so who can go home.
import ./closing { Closing }
import ./kitchen_clock { Minute, Time }
import ./planner { Placement }
import ./state { Shift }

// Whether someone can leave without any job that fits now ceasing to fit. Each verdict assumes that
// everyone else stays.
pub type Verdict = gone | free_now | free_at(Time) | needed

// A job that would change hands. None stands for being unplaced.
pub data Move { job_id: Text, from: Text?, to: Text? }

// The night as it would be if this person were sent home at `minute`. They keep the claims that
// they'd still have time for.
pub fn without(closing: Closing, person_id: Str, minute: Minute) -> Closing {
  // Nobody else's claims or leaving times change, and no job is dropped.
  claim every id, job in closing.jobs {
    result.jobs.get(id) is some(kept)
      and kept.details == job.details
      and (job.holder == person_id or kept == job)
  }

  claim every id, job in result.jobs { closing.jobs.get(id) == job or job.progress is :waiting }
  claim every id, shift in closing.shifts { id == person_id or result.shifts.get(id) == shift }

  var after = copy closing
  after.shifts[person_id] = Shift { leaves: closing.clock.time(minute).clock, was_sent_home: true }
  for id in after.unplaced() {
    if edit after.jobs.get(id) is some(job) and job.holder == person_id { job.hand_to(none) }
  }

  after
}

pub fn moves(before: [Placement], after: [Placement]) -> List<Move> {
  was_with = Map.of(before, placed => (placed.task.id, placed.slot?.worker.id))
  after
    .map(placed => Move {
      job_id: placed.task.id,
      from: was_with.get(placed.task.id) else panic("both plans have the same jobs"),
      to: placed.slot?.worker.id,
    })
    .filter(move => move.from != move.to)
}

// Tries leaving now, and then after each of the person's jobs in `plan`, which is the closing's.
pub fn verdict(closing: Closing, plan: [Placement], person_id: Str) -> Verdict {
  leaves = closing.leaves(person_id) else return :gone
  if leaves <= closing.now { return :gone }
  if can_spare(closing, plan, person_id, closing.now) { return :free_now }

  theirs = plan.filter_map(placed => placed.slot).filter(slot => slot.worker.id == person_id)
  for end in theirs.map(slot => slot.end).sorted() {
    if end < leaves and can_spare(closing, plan, person_id, end) {
      return :free_at(closing.clock.time(end))
    }
  }

  :needed
}

fn can_spare(closing: Closing, plan: [Placement], person_id: Str, minute: Minute) -> Bool {
  moves(plan, without(closing, person_id, minute).plan()).all(move => move.to is not none)
}
