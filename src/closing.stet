// A copy of one night's rows at one moment, which can be planned. Changing the copy saves nothing,
// so it's also how the app asks "what if?".
import time { Date }
import server/store
import ./account
import ./cover
import ./kitchen_clock { KitchenClock, Minute, minute_of }
import ./planner
import ./planner { Minutes, Placement, Task, Worker }
import ./state { Job, Shift, State, Station }

pub data Closing {
  clock: KitchenClock,
  now: Minute,
  stations: Map<Text, Station> = Map(),
  jobs: Map<Text, Job> = Map(),
  shifts: Map<Text, Shift> = Map(),  // by person, in the order of their names
}

pub fn Closing.tonight(db: State, now: Moment) -> Closing {
  claim result.is_copy_of(db, now)

  clock = db.clock(now)
  Closing {
    clock,
    now: minute_of(now),
    stations: rows_on(db.stations, clock.date),
    jobs: rows_on(db.jobs, clock.date),
    shifts: by_name(rows_on(db.shifts, clock.date), db),
  }
}

fn rows_on<V: Copy + Owned + Equal, By: store.Indexes<(Date, Text), V>>(
  rows: store.Table<(Date, Text), V, store.InMemory, By>,
  date: Date,
) -> Map<Text, V> {
  claim every id: Text { result.get(id) == rows.row((date, id)) }

  var found = Map<Text, V>()
  for row in rows.all().under(date) {
    invariant every id, value in found { rows.row((date, id)) == value }
    invariant every id: Text {
      rows.row((date, id)) is none or found.has(id) or _rest.rows_left().get((date, id)) is not none
    }

    prove row.key().0 == date
    found[row.key().1] = row.value()
  }

  found
}

fn by_name(shifts: Map<Text, Shift>, db: State) -> Map<Text, Shift> {
  claim every id: Text { result.get(id) == shifts.get(id) }

  var sorted = Map<Text, Shift>()
  for id in shifts.keys().sorted_by(id => account.name_of(db, id)) {
    sorted[id] = shifts.get(id) else never
  }

  sorted
}

// Whether it has all of the rows of the night that's under way, and no others.
pub spec fn Closing.is_copy_of(self, db: State, now: Moment) -> Bool {
  identical(@clock, db.clock(now)) and @now == minute_of(now) and every id: Text {
    @stations.get(id) == db.stations.row((@clock.date, id))
      and @jobs.get(id) == db.jobs.row((@clock.date, id))
      and @shifts.get(id) == db.shifts.row((@clock.date, id))
  }
}

pub fn Closing.plan(self) -> List<Placement> {
  // The brief's rules, in terms of the rows as they were entered.
  claim every placed in result {
    if placed.slot is some(slot) {
      @jobs.get(placed.task.id) is some(job)
        and @stations.get(job.details.station_id) is some(station)
        and slot.start >= @clock.minute(station.closes())
        and (if job.details.not_before is some(held) { slot.start >= @clock.minute(held) })
        and (if job.progress is :waiting { slot.end == slot.start + job.details.minutes })
        and @shifts.get(slot.worker.id) is some(shift)
        and slot.end <= @clock.minute(shift.leaves)
        and (job.holder is none or job.holder == slot.worker.id)
    }
  }

  // Each unfinished job is there just once, as it was entered, and nothing else is.
  claim every id, job in @jobs {
    job.is_done() or any placed in result { placed.task.id == id }
  }

  claim result.all_distinct(placed => placed.task.id)
  claim every placed in result { @is_faithful(placed.task) }

  // No job starts in the past, and each is given just the minutes that are left of it.
  claim every placed in result {
    if placed.slot is some(slot) {
      slot.start >= @now and slot.end == slot.start + placed.task.minutes
    }
  }

  claim planner.has_no_overlap(result)
  claim planner.waits_for_started_jobs(result, @now)
  claim planner.is_in_turn(result)

  // Of the claimed jobs that aren't under way, those of whoever leaves first are placed first.
  claim every i in 0..result.size {
    every j in 0..i {
      if @claimer_leaves(result[j].task) is some(first)
          and @claimer_leaves(result[i].task) is some(next) {
        first <= next
      }
    }
  }

  // It never takes someone away from the stations.
  claim cover.is_kept(self, result)

  // When its turn came, nobody on the crew could have finished a job sooner, or an unplaced one at
  // all, and kept enough cover.
  claim every i in 0..result.size {
    every id, shift in @shifts {
      spec worker = Worker { id, leaves: @clock.minute(shift.leaves) }
      every start: Int {
        if planner.could_start(result[i].task, worker, start, result[..i], @now)
            and cover.allows(self, result[i].task, start, result[..i]) {
          result[i].slot is some(slot) and slot.start <= start
        }
      }
    }
  }

  (tasks, workers, spare) = (@tasks(), @workers(), cover.spare(self, @shifts.keys()))
  placements = planner.plan(tasks, workers, spare, @now)
  proof cover.spare_keeps_cover(self, placements, spare)
  prove every placed in placements { tasks.has(placed.task) }
  prove every placed in placements {
    if @claimer_leaves(placed.task) is some(leaves) {
      any worker in workers {
        planner.is_waiting_for(placed.task, worker.id) and worker.leaves == leaves
      }
    }
  }

  placements
}

// Whether this unplaced task would have had a gap when its turn came, but for cover.
pub fn Closing.lacks_only_cover(self, plan: [Placement], task: Task) -> Bool {
  turn = plan.find_where(placed => placed.task.id == task.id) else panic("it's in the plan")
  planner.has_gap(task, @workers(), plan[..turn], @now)
}

// The ids of the jobs that don't fit.
pub fn Closing.unplaced(self) -> List<Text> {
  claim every id: Text {
    result.has(id) == (@jobs.get(id) is some(job) and not job.is_done() and not @fits(id))
  }

  @plan().filter(placed => placed.slot is none).map(placed => placed.task.id)
}

pub spec fn Closing.fits(self, job_id: Str) -> Bool {
  any placed in @plan() { placed.task.id == job_id and placed.slot is not none }
}

pub fn Closing.with_job(self, id: Str, job: Job) -> Closing {
  // The code and its claims both call this, so only these claims would notice a mistake in it.
  claim identical(result, Closing { ..self, jobs: result.jobs })
  claim result.jobs.get(id) == job
  claim every other: Text { other == id or result.jobs.get(other) == @jobs.get(other) }

  var after = copy self
  after.jobs[id] = job
  after
}

// When the claimer of a job that isn't under way leaves.
spec fn Closing.claimer_leaves(self, task: Task) -> Minute? {
  if task.is_under_way { none } else { @leaves(try task.holder) }
}

fn Closing.tasks(self) -> List<Task> {
  claim every task in result { @is_faithful(task) }
  claim result.all_distinct(task => task.id)
  claim every id, job in @jobs {
    job.is_done() or any task in result { task.id == id }
  }

  var tasks = List<Task>()
  for id, job in @jobs {
    if not job.is_done() { tasks.push(@task(id, job)) }
  }

  tasks
}

// Whether a task says just what its job and its station do.
spec fn Closing.is_faithful(self, task: Task) -> Bool {
  @jobs.get(task.id) is some(job)
    and job.progress is not :done(..)
    and @stations.get(job.details.station_id) is some(station)
    and task.ready >= @clock.minute(station.closes())
    and (if job.details.not_before is some(held) { task.ready >= @clock.minute(held) })
    and (task.ready == @clock.minute(station.closes())
      or (job.details.not_before is some(later) and task.ready == @clock.minute(later)))
    and task.holder == job.holder
    and task.full_minutes == job.details.minutes
    and task.is_under_way == (job.progress is :started(_) and task.ready <= @now)
    and task.minutes == @minutes_left(job, task.is_under_way)
}

// A job that's under way needs its minutes less those since it was started, and at least one more.
spec fn Closing.minutes_left(self, job: Job, is_under_way: Bool) -> Int {
  if is_under_way and job.progress is :started(at) and minute_of(at) <= @now {
    max(1, job.details.minutes - (@now - minute_of(at)))
  } else {
    job.details.minutes
  }
}

fn Closing.workers(self) -> List<Worker> {
  claim every id, _ in @shifts {
    any worker in result { worker.id == id }
  }

  claim every worker in result {
    @shifts.get(worker.id) is some(shift) and worker.leaves == @clock.minute(shift.leaves)
  }

  claim result.all_distinct(worker => worker.id)

  var workers = List<Worker>()
  for id, shift in @shifts {
    workers.push(Worker { id, leaves: @clock.minute(shift.leaves), work_done: @work_done(id) })
  }

  workers
}

// The minutes of the jobs that show as done by this person.
fn Closing.work_done(self, person_id: Str) -> Int {
  var minutes = 0
  for _, job in @jobs {
    if job.progress is :done(by, _) and by == person_id { minutes += job.details.minutes }
  }

  minutes
}

// The earliest that a job can start.
pub fn Closing.ready(self, job: Job) -> Minute {
  station = @stations.get(job.details.station_id) else panic("a job's station exists")
  job.ready(station, @clock)
}

pub fn Closing.leaves(self, person_id: Str) -> Minute? {
  // The verdict and its claims both call this, so only this claim would notice a mistake in it.
  claim if @shifts.get(person_id) is some(shift) {
    result == @clock.minute(shift.leaves)
  } else {
    result is none
  }

  @clock.minute((try @shifts.get(person_id)).leaves)
}

// The minute in which a job was started, if it's under way: it's started and available, whether or
// not it fits. Only an earlier release could have saved a start for a job that isn't available.
fn Closing.under_way_since(self, job: Job) -> Minute? {
  if job.progress is :started(at) and @ready(job) <= @now { minute_of(at) } else { none }
}

pub fn Closing.is_working_on(self, person_id: Str, job: Job) -> Bool {
  job.holder == person_id and @under_way_since(job) is not none
}

// When someone will have finished the job that they have under way, whether or not it fits.
pub fn Closing.hands_free_at(self, person_id: Str) -> Int {
  claim result >= @now
  claim every minute: Int {
    minute < @now or (minute < result) == @is_still_on_a_job(person_id, minute)
  }

  var minutes = 0
  for id, job in @jobs {
    if @is_working_on(person_id, job) { minutes = max(minutes, @task(id, job).minutes) }
  }

  @now + minutes
}

// This is counted by cover.is_free, so it says that `ready` returns.
pub spec fn Closing.is_still_on_a_job(self, person_id: Str, minute: Int) -> Bool {
  any _, job in @jobs {
    job.started_by() == person_id
      and @ready(job) returns _
      and @ready(job) <= @now
      and minute < @now + @minutes_left(job, true)
  }
}

// A job that's running over is taken to need one more minute.
fn Closing.task(self, id: Str, job: Job) -> Task {
  (full_minutes, holder) = (job.details.minutes, job.holder)
  var task = Task { id, ready: @ready(job), minutes: full_minutes, full_minutes, holder }
  if @under_way_since(job) is some(start) {
    task.minutes = (start + full_minutes - @now).clamp(1, full_minutes)
    task.is_under_way = true
  }

  task
}
