// Places a night's unfinished jobs with the people who are still there. It knows nothing of the
// store or the wall clock, so that a preview can ask it about a night that hasn't happened.
import ./kitchen_clock { Minute }

pub type Minutes = Int where 1 <= it <= 240, "Enter from 1 to 240 minutes."

// `work_done` is the minutes of the jobs that they've done tonight.
pub data Worker { id: Text, leaves: Minute, work_done: Int = 0 }

// An unfinished job. `holder` has claimed it, and `minutes` of its `full_minutes` are left.
pub data Task {
  id: Text,
  ready: Minute,
  minutes: Minutes,
  full_minutes: Minutes,
  holder: Text? = none,
  is_under_way: Bool = false,
}

pub data Slot { worker: Worker, start: Minute, end: Minute }

// A task with no slot is unplaced.
pub data Placement { task: Task, slot: Slot? }

// Returns the tasks in the order that they were placed. `spare` says how many people the stations
// can do without in each minute from now, besides those whose jobs are under way. After its last
// minute they need nobody.
pub fn plan(tasks: [Task], workers: [Worker], spare: [Int], now: Minute) -> List<Placement> {
  // No job is lost or repeated.
  claim is_permutation(result.map(placed => placed.task), tasks)

  // No job starts early, is cut short, runs past its person's leaving time or leaves its holder.
  claim every placed in result {
    if placed.slot is some(slot) {
      slot.start >= placed.task.ready
        and slot.start >= now
        and slot.end == slot.start + placed.task.minutes
        and slot.end <= slot.worker.leaves
        and workers.has(slot.worker)
        and (placed.task.holder is none or placed.task.holder == slot.worker.id)
    }
  }

  claim has_no_overlap(result)
  claim waits_for_started_jobs(result, now)
  claim is_in_turn(result)
  claim has_early_leavers_first(result, workers)

  // It never takes more people from the stations than they can spare.
  claim every ahead, extra in spare { cleaning(result, now + ahead) <= max(0, extra) }

  // When its turn came, nobody could have finished a job sooner, or an unplaced one at all.
  claim every i in 0..result.size {
    is_soonest(result[i].slot, result[i].task, workers, result[..i], spare, now)
  }

  var placements = List<Placement>(), room: List<Int> = spare
  queue = tasks.sorted_by(task => turn(task, workers))
  for done, task in queue {
    invariant placements.map(placed => placed.task) == queue[..done]
    invariant every ahead, extra in spare {
      room[ahead] == extra - cleaning(placements, now + ahead) and room[ahead] >= min(0, extra)
    }

    slot = soonest_slot(task, workers, placements, room, now)
    if slot is some(taken) and not task.is_under_way { take_room(edit room, taken, now) }

    placements.push(Placement { task, slot })
  }

  placements
}

fn take_room(edit room: List<Int>, slot: Slot, now: Minute) {
  proved require slot.start >= now
  claim room.size == (old room).size
  claim every ahead, extra in old room {
    room[ahead] == if slot.start <= now + ahead < slot.end { extra - 1 } else { extra }
  }

  for ahead in slot.start - now..min(slot.end - now, room.size) { room[ahead] -= 1 }
}

// Whether someone who may do this task has a gap for it among those placed, leaving cover aside.
pub fn has_gap(task: Task, workers: [Worker], placed: [Placement], now: Minute) -> Bool {
  soonest_slot(task, workers, placed, [], now) is not none
}

// Claims compete for cover, so those of whoever leaves first go first. Of two jobs that are
// available together, the longer goes first, since it's harder to fit.
fn turn(task: Task, workers: [Worker]) -> (Int, Int, Int, Int) {
  rank = if task.holder is none { 2 } else if task.is_under_way { 0 } else { 1 }
  holder = if rank == 1 { workers.first_where(worker => task.holder == worker.id) } else { none }
  (rank, holder?.leaves else 0, task.ready, -task.minutes)
}

// `room` is who can still be spared. Of two people who would finish together, the one with less
// work gets the job.
fn soonest_slot(
  task: Task,
  workers: [Worker],
  placed: [Placement],
  room: [Int],
  now: Minute,
) -> Slot? {
  claim every worker in workers {
    every start: Int {
      if could_start(task, worker, start, placed, now) and has_room(task, start, room, now) {
        result is some(slot) and slot.start <= start
      }
    }
  }

  claim if result is some(slot) {
    workers.has(slot.worker)
      and could_start(task, slot.worker, slot.start, placed, now)
      and has_room(task, slot.start, room, now)
      and slot.end == slot.start + task.minutes
  }

  // A board makes very many plans, so this waits for cover once, and only weighs work in a tie.
  earliest = first_room(task, max(task.ready, now), room, now)
  var best: Slot? = none
  for worker in workers {
    start = first_gap(task, worker, earliest, placed, room, now) else continue
    if best is some(rival)
        and (rival.start < start
          or (rival.start == start
            and workload(rival.worker, placed) <= workload(worker, placed))) {
      continue
    }

    best = Slot { worker, start, end: start + task.minutes }
  }

  best
}

// The first minute from `from` on at which this worker could start the task, if there is one.
fn first_gap(
  task: Task,
  worker: Worker,
  from: Minute,
  placed: [Placement],
  room: [Int],
  now: Minute,
) -> Minute? {
  proved require from >= task.ready

  claim if result is some(start) {
    could_start(task, worker, start, placed, now) and has_room(task, start, room, now)
  }

  claim every minute: Int {
    if minute >= from
        and could_start(task, worker, minute, placed, now)
        and has_room(task, minute, room, now) {
      result is some(start) and start <= minute
    }
  }

  if task.holder is some(holder) and holder != worker.id { return none }

  var start = max(from, after_started_jobs(worker, placed, now))
  while start + task.minutes <= worker.leaves {
    next = busy_until(worker, start, start + task.minutes, placed)
      else first_room(task, start, room, now)
    if next == start { return start }
    start = next
  }

  none
}

// The first minute from `from` on at which someone can be spared for the whole task.
fn first_room(task: Task, from: Minute, room: [Int], now: Minute) -> Minute {
  require from >= now
  claim result >= from and has_room(task, result, room, now)
  claim every minute: Int {
    not (from <= minute < result and has_room(task, minute, room, now))
  }

  if task.is_under_way { return from }

  var start = from
  for minute in from..now + room.size {
    if minute >= start + task.minutes { break }
    if room[minute - now] <= 0 { start = minute + 1 }
  }

  start
}

// A started job keeps its person busy even if it has no slot, because they leave before it ends.
// Cover asks `Closing.hands_free_at`, which counts all of someone's started jobs. This only counts
// those that have had their turn, since the one that's being placed mustn't wait for itself.
fn after_started_jobs(worker: Worker, placed: [Placement], now: Minute) -> Minute {
  started = placed.filter(other => other.task.is_under_way and other.task.holder == worker.id)
  now + (started.map(other => other.task.minutes).max() else 0)
}

// The end of one of the worker's slots that overlaps this stretch, or none if they're free for it.
fn busy_until(worker: Worker, start: Minute, end: Minute, placed: [Placement]) -> Minute? {
  for other in placed {
    slot = other.slot else continue
    if slot.start < end and start < slot.end and slot.worker.id == worker.id { return slot.end }
  }

  none
}

// Their work for the whole night: what they've done, what they have under way, whether or not it
// fits, and what's placed with them so far. Each job counts for its full minutes, so this doesn't
// shrink as they work, and a tie keeps falling the same way.
fn workload(worker: Worker, placed: [Placement]) -> Int {
  worker.work_done + placed.sum(other => {
    is_theirs = if other.task.is_under_way {
      other.task.holder == worker.id
    } else {
      other.slot?.worker.id == worker.id
    }

    if is_theirs { other.task.full_minutes } else { 0 }
  })
}

// ## What the claims mean

// Nobody has two jobs at once.
pub spec fn has_no_overlap(placed: [Placement]) -> Bool {
  every i in 0..placed.size {
    every j in 0..i {
      if placed[i].slot is some(a) and placed[j].slot is some(b) and a.worker.id == b.worker.id {
        a.end <= b.start or b.end <= a.start
      }
    }
  }
}

// Nobody is counted on while they're still on a job that they've started, even if that has no slot.
pub spec fn waits_for_started_jobs(placed: [Placement], now: Minute) -> Bool {
  every started in placed {
    every next in placed {
      if started.task.is_under_way
          and not next.task.is_under_way
          and next.slot is some(slot)
          and started.task.holder == slot.worker.id {
        slot.start >= now + started.task.minutes
      }
    }
  }
}

// Started jobs are placed first, then the other claimed ones, and then the rest in order of
// availability. Of two of those that are available together, the longer goes first.
pub spec fn is_in_turn(placed: [Placement]) -> Bool {
  every i in 0..placed.size {
    every j in 0..i {
      spec (earlier, later) = (placed[j].task, placed[i].task)
      if earlier.holder is none {
        later.holder is none
          and earlier.ready <= later.ready
          and (if earlier.ready == later.ready { earlier.minutes >= later.minutes })
      } else if later.holder is not none and later.is_under_way {
        earlier.is_under_way
      }
    }
  }
}

// Of the claimed jobs that aren't under way, those of whoever leaves first are placed first.
spec fn has_early_leavers_first(placed: [Placement], workers: [Worker]) -> Bool {
  not workers.all_distinct(worker => worker.id) or every i in 0..placed.size {
    every j in 0..i {
      every a in workers {
        every b in workers {
          if is_waiting_for(placed[j].task, a.id) and is_waiting_for(placed[i].task, b.id) {
            a.leaves <= b.leaves
          }
        }
      }
    }
  }
}

pub spec fn is_waiting_for(task: Task, person_id: Str) -> Bool {
  task.holder == person_id and not task.is_under_way
}

// How many jobs that aren't under way are planned for that minute.
pub spec fn cleaning(placed: [Placement], minute: Int) -> Int {
  placed.count(other => other.is_planned_for(minute))
}

pub spec fn Placement.is_planned_for(self, minute: Int) -> Bool {
  not @task.is_under_way and @slot is some(slot) and slot.start <= minute < slot.end
}

// Whether someone can be spared in each of the task's minutes. A job that's under way carries on.
spec fn has_room(task: Task, start: Int, room: [Int], now: Minute) -> Bool {
  task.is_under_way or every ahead, extra in room {
    if start <= now + ahead < start + task.minutes { extra > 0 }
  }
}

// Whether the worker has a gap for the task there, leaving cover aside.
pub spec fn could_start(
  task: Task,
  worker: Worker,
  start: Int,
  placed: [Placement],
  now: Minute,
) -> Bool {
  (task.holder is none or task.holder == worker.id)
    and start >= max(task.ready, now)
    and start + task.minutes <= worker.leaves
    and (every other in placed {
      if other.task.is_under_way and other.task.holder == worker.id {
        start >= now + other.task.minutes
      }
    })
    and every other in placed {
      if other.slot is some(slot) and slot.worker.id == worker.id {
        slot.end <= start or start + task.minutes <= slot.start
      }
    }
}

spec fn is_soonest(
  chosen: Slot?,
  task: Task,
  workers: [Worker],
  placed: [Placement],
  spare: [Int],
  now: Minute,
) -> Bool {
  every worker in workers {
    every start: Int {
      if could_start(task, worker, start, placed, now)
          and (task.is_under_way or every ahead, extra in spare {
            if start <= now + ahead < start + task.minutes { cleaning(placed, now + ahead) < extra }
          }) {
        chosen is some(slot) and slot.start <= start
      }
    }
  }
}
