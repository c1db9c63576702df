// A night's plan as the screens show it, with names and clock times in place of ids and minutes.
import time { TimeOfDay }
import server/backend { User }
import ../share/shortage { Shortage }
import ./access
import ./account
import ./closing { Closing }
import ./cover
import ./crew { Person }
import ./kitchen_clock { KitchenClock, Minute, Time, minute_of }
import ./planner { Placement, Slot, Task }
import ./state { Job, JobDetails, State, StationDetails }

// Who is doing a job, and when.
pub data Turn { person: Person, start: Time, end: Time }

pub type Status =
  | planned(Turn)
  | under_way(Turn)
  | unplaced(reason: Text)
  | done(by: Person, at: Time)

pub data ListedJob {
  key id: Text,
  details: JobDetails,
  ready: Time,
  is_available: Bool,
  holder: Person?,
  usual_person: Person?,
  status: Status,
  may_tick: Bool,
}

// A form has to begin from `entered`, which is what's saved. `leaves` is the minute that it means,
// which reads differently if the clocks skip that time.
pub data Member { key id: Text, name: Text, entered: TimeOfDay, leaves: Time, was_sent_home: Bool }

pub data ListedStation {
  key id: Text,
  details: StationDetails,
  closes: Time,
  is_closed: Bool,
  was_closed_early: Bool,
}

// The stations are in the order that they close, and the jobs in the order that they're available.
pub data Schedule {
  now: Time,
  stations: List<ListedStation>,
  jobs: List<ListedJob>,
  crew: List<Member>,
  shortages: List<Shortage>,
  axis: List<Time>,  // evenly spaced marks for a timeline, or none if there's nothing to draw
}

pub fn of(closing: Closing, db: State, user: User) -> Schedule {
  claim result.shows(closing)

  (plan, shortages) = (closing.plan(), cover.shortages(closing))
  Schedule {
    now: closing.clock.time(closing.now),
    stations: listed_stations(closing),
    jobs: listed_jobs(closing, plan, db, user),
    axis: axis(closing, plan, shortages),
    shortages,
    crew: closing.shifts.map((id, shift) => Member {
      id,
      name: account.name_of(db, id),
      entered: shift.leaves,
      leaves: closing.clock.time(closing.clock.minute(shift.leaves)),
      was_sent_home: shift.was_sent_home,
    }),
  }
}

fn listed_stations(closing: Closing) -> List<ListedStation> {
  stations = closing.stations.map((id, station) => {
    closes = closing.clock.minute(station.closes())
    ListedStation {
      id,
      details: station.details,
      closes: closing.clock.time(closes),
      is_closed: closes <= closing.now,
      was_closed_early: station.closed_early is not none,
    }
  })

  stations.sorted_by(station => station.closes.minute)
}

fn listed_jobs(closing: Closing, plan: [Placement], db: State, user: User) -> List<ListedJob> {
  claim every listed in result { listed.shows(closing, plan) }
  claim result.all_distinct(listed => listed.id)
  claim every id, _ in closing.jobs {
    any listed in result { listed.id == id }
  }

  jobs = closing.jobs.map((id, job) => ListedJob {
    id,
    details: job.details,
    ready: closing.clock.time(closing.ready(job)),
    is_available: closing.ready(job) <= closing.now,
    holder: job.holder.map(holder => Person(db, holder)),
    usual_person: job.details.usual_person_id.map(usual => Person(db, usual)),
    status: status_of(closing, db, plan, job, plan.first_where(placed => placed.task.id == id)),
    may_tick: access.may_tick(user, job),
  })

  jobs.sorted_by(job => job.ready.minute)
}

fn status_of(
  closing: Closing,
  db: State,
  plan: [Placement],
  job: Job,
  placement: read Placement?,
) -> Status {
  claim if job.progress is :done(by, _) {
    result is :done(person, _) and person.id == by
  } else {
    placement is some(placed) and result.shows(job, placed, closing.clock)
  }

  clock = closing.clock
  if job.progress is :done(by, at) {
    return :done(by: Person(db, by), at: clock.time(minute_of(at)))
  }

  Placement { task, slot: found } = placement else panic("every unfinished job is in the plan")
  slot = found else return :unplaced(why_unplaced(closing, db, plan, task))
  turn = Turn {
    person: Person(db, slot.worker.id),
    start: clock.time(slot.start),
    end: clock.time(slot.end),
  }

  if task.is_under_way and job.progress is :started(at) {
    return :under_way(Turn { ..turn, start: clock.time(minute_of(at)) })
  }

  :planned(turn)
}

fn why_unplaced(closing: Closing, db: State, plan: [Placement], task: Task) -> Text {
  if closing.lacks_only_cover(plan, task) {
    claimer = task.holder else return "Whoever has time for it is needed for cover."
    return "{account.name_of(db, claimer)} has it, but is needed for cover."
  }

  if task.holder is some(holder) {
    // Only an earlier release could have left a job with someone who's off the crew.
    leaves = closing.leaves(holder)
      else return "{account.name_of(db, holder)} has it, but isn't on the crew."
    verb = if leaves <= closing.now { "left" } else { "leaves" }
    return "{account.name_of(db, holder)} has it, but {verb} at {closing.clock.words(leaves)}."
  }

  if closing.shifts.size == 0 { return "Nobody has entered a leaving time." }

  soonest_end = max(task.ready, closing.now) + task.minutes
  if closing.shifts.any((_, shift) => closing.clock.minute(shift.leaves) >= soonest_end) {
    "Everyone who stays late enough is busy."
  } else {
    "Someone would have to stay until at least {closing.clock.words(soonest_end)}."
  }
}

// The axis runs in round steps over the planned jobs, the short stretches, and at least the last
// minute of each station that needs people.
fn axis(closing: Closing, plan: [Placement], shortages: [Shortage]) -> List<Time> {
  spans = plan.filter_map(placed => placed.slot).map(slot => (slot.start, slot.end))
    + shortages.map(stretch => (stretch.start?.minute else closing.now, stretch.end.minute))
    + cover.closings(closing).map(closes => (Minute(closes - 1), closes))
  first = spans.map(((start, _)) => start).min() else return []
  last = spans.map(((_, end)) => end).max() else return []
  step = axis_step(last - first)

  var marks = List<Time>()
  for count in first.floor_div(step)..=last.ceil_div(step) {
    marks.push(closing.clock.time(count * step))
  }

  marks
}

table axis_step(span: Int) -> Int {
  0..=90    => 15
  91..=240  => 30
  241..=480 => 60
  else      => 180
}

// ## What the claims mean

// Whether it lists each of the closing's jobs once, as the plan has it, the whole crew, and every
// short stretch.
pub spec fn Schedule.shows(self, closing: Closing) -> Bool {
  opaque

  @now == closing.clock.time(closing.now)
    and cover.lists_shortages(@shortages, closing)
    and @jobs.all_distinct(listed => listed.id)
    and (every id, _ in closing.jobs {
      any listed in @jobs { listed.id == id }
    })
    and (every listed in @jobs { listed.shows(closing, closing.plan()) })
    and (every id, shift in closing.shifts {
      any member in @crew {
        member.id == id and member.leaves == closing.clock.time(closing.clock.minute(shift.leaves))
      }
    })
}

spec fn ListedJob.shows(self, closing: Closing, plan: [Placement]) -> Bool {
  closing.jobs.get(@id) is some(job)
    and @details == job.details
    and @holder?.id == job.holder
    and @usual_person?.id == job.details.usual_person_id
    and if job.progress is :done(by, _) {
      @status is :done(person, _) and person.id == by
    } else {
      any placed in plan {
        placed.task.id == @id and @status.shows(job, placed, closing.clock)
      }
    }
}

// A job that's under way is shown from when it was started, and not from when its slot does.
spec fn Status.shows(self, job: Job, placed: Placement, clock: KitchenClock) -> Bool {
  slot = placed.slot else return self is :unplaced(_)
  if placed.task.is_under_way and job.progress is :started(at) {
    self is :under_way(turn) and turn.runs(slot.worker.id, minute_of(at), slot.end, clock)
  } else {
    self is :planned(turn) and turn.runs(slot.worker.id, slot.start, slot.end, clock)
  }
}

spec fn Turn.runs(self, person_id: Str, start: Minute, end: Minute, clock: KitchenClock) -> Bool {
  @person.id == person_id and @start == clock.time(start) and @end == clock.time(end)
}
