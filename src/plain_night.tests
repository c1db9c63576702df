// A slow, plain model of a drawn night, which is written from NOTES.md and shares no code with the
// app. closing.tests, leaving.tests, fitting.tests and usual_jobs.tests compare the app with it.
import ./drawn_nights { DrawnNight, DrawnStation, Name, clock_at, crew, now }

// An unfinished job. `worked` is none unless it's under way.
pub data PlainJob { id: Int, ready: Int, minutes: Int, holder: Name? = none, worked: Int? = none }
pub data PlainSlot { job: Int, person: Name, start: Int, end: Int }

// `leaves` and `done`, which is the minutes of the jobs that they've done, are by person.
pub data PlainNight {
  stations: List<DrawnStation>,
  leaves: List<Int>,
  done: List<Int>,
  jobs: List<PlainJob>,
}

pub fn PlainNight.new(night: DrawnNight) -> PlainNight {
  var jobs = List<PlainJob>(), done = List.filled(Name.all.size, 0)
  for id, drawn in night.jobs {
    closes = if drawn.is_at_oven { night.oven_closes * 5 } else { 0 }
    job = PlainJob {
      id,
      ready: max(closes, (drawn.not_before else 0) * 5),
      minutes: drawn.length * 5,
    }

    match drawn.stage {
      :free => jobs.push(job)
      :started(by, ago) if job.ready <= now =>
        jobs.push(PlainJob { ..job, holder: by, worked: ago })
      :claimed(by) | :started(by, _) => jobs.push(PlainJob { ..job, holder: by })
      :done(by) => done[Int(by)] += job.minutes
    }
  }

  PlainNight {
    stations: night.stations(),
    leaves: crew.map(name => night.leaves(name)),
    done,
    jobs,
  }
}

fn PlainJob.left(self) -> Int { max(1, @minutes - (@worked else 0)) }

// How many people the stations lack in this minute, while these jobs are done too.
pub fn PlainNight.lacking(self, minute: Int, planned: [PlainSlot] = []) -> Int {
  covering = crew.count(person => {
    minute < @leaves[Int(person)]
      and not @jobs.any(job => {
        job.worked is not none and job.holder == person and minute < now + job.left()
      })
      and not planned.any(slot => slot.person == person and slot.start <= minute < slot.end)
  })

  max(0, @stations.filter(it => minute < it.closes).sum(it => it.people) - covering)
}

// `but_for_cover` has the jobs that had a gap, and are unplaced all the same.
pub data PlainPlan { slots: List<PlainSlot> = [], but_for_cover: List<Int> = [] }

fn PlainNight.in_turn(self) -> List<PlainJob> {
  @jobs.sorted_by(job => {
    leaves = if job.worked is none and job.holder is some(by) and by != :di {
      @leaves[Int(by)]
    } else {
      0
    }

    (job.holder is none, job.worked is none, leaves, job.ready, -job.left())
  })
}

// A started job that doesn't fit still takes up its person's time.
pub fn PlainNight.planned(self) -> PlainPlan {
  var plan = PlainPlan {}, stuck = List<PlainSlot>()
  for job in @in_turn() {
    if @first_slot(job, plan.slots, stuck) is some(slot) {
      plan.slots.push(slot)
    } else if job.worked is not none and job.holder is some(person) {
      stuck.push(PlainSlot { job: job.id, person, start: now, end: now + job.left() })
    } else if PlainNight { ..self, stations: [] }.first_slot(job, plan.slots, stuck) is not none {
      plan.but_for_cover.push(job.id)
    }
  }

  plan
}

// Has a slot for each job that fits.
pub fn PlainNight.plan(self) -> List<PlainSlot> { @planned().slots }

// Whether a slot would leave enough cover in each of its minutes. One that's under way carries on.
fn PlainNight.keeps_cover(self, slot: PlainSlot, taken: [PlainSlot]) -> Bool {
  if @is_under_way(slot.job) { return true }

  planned = taken.filter(other => not @is_under_way(other.job)) + [slot]
  for minute in slot.start..slot.end {
    if @lacking(minute, planned) > 0 { return false }
  }

  true
}

fn PlainNight.is_under_way(self, id: Int) -> Bool {
  @jobs.any(job => job.id == id and job.worked is not none)
}

// Tries each minute in turn, with everyone.
fn PlainNight.first_slot(
  self,
  job: PlainJob,
  taken: [PlainSlot],
  stuck: [PlainSlot],
) -> PlainSlot? {
  busy = taken + stuck
  for start in max(now, job.ready)..120 {
    end = start + job.left()
    able = crew.filter(person => {
      (job.holder is none or job.holder == person)
        and end <= @leaves[Int(person)]
        and not busy.any(it => it.person == person and max(start, it.start) < min(end, it.end))
        and @keeps_cover(PlainSlot { job: job.id, person, start, end }, taken)
    })

    if able.min_by(person => @work_of(person, taken)) is some(person) {
      return PlainSlot { job: job.id, person, start, end }
    }
  }

  none
}

// Their work for the whole night: what's done, under way or placed so far, at its full minutes.
fn PlainNight.work_of(self, person: Name, slots: [PlainSlot]) -> Int {
  theirs = @jobs.filter(job => {
    (job.worked is not none and job.holder == person)
      or slots.any(slot => slot.job == job.id and slot.person == person)
  })

  @done[Int(person)] + theirs.sum(job => job.minutes)
}

fn PlainNight.fits(self, job: Int) -> Bool { @plan().any(slot => slot.job == job) }

pub fn PlainNight.sent_home(self, person: Name, at: Int) -> PlainNight {
  var shortened = copy self
  shortened.leaves[Int(person)] = at
  shortened
    .without_lost(job => job.holder == person and job.worked is not none)
    .without_lost(job => job.holder == person)
}

fn PlainNight.without_lost(self, is_theirs: fn(PlainJob) -> Bool) -> PlainNight {
  jobs = @jobs.map(job => {
    is_lost = is_theirs(job) and not @fits(job.id)
    if is_lost { PlainJob { ..job, holder: none, worked: none } } else { job }
  })

  PlainNight { ..self, jobs }
}

pub fn PlainNight.freed(self) -> PlainNight { @without_lost(job => job.holder is not none) }

// The jobs that fit, and wouldn't if this person were sent home.
pub fn PlainNight.lost(self, person: Name, at: Int) -> List<Int> {
  kept = @sent_home(person, at).plan().map(slot => slot.job)
  @plan().map(slot => slot.job).filter(job => not kept.has(job)).sorted()
}

pub fn PlainNight.is_needed_for_cover(self, person: Name, at: Int) -> Bool {
  after = @sent_home(person, at)
  for minute in at..@leaves[Int(person)] {
    if after.lacking(minute) > 0 { return true }
  }

  false
}

pub fn PlainNight.verdict(self, person: Name) -> Text {
  leaves = @leaves[Int(person)]
  if leaves <= now { return "gone" }

  nights = [copy self, @freed()]
  slots = nights.flat_map(night => night.plan())
  for minute in now..leaves {
    is_tried = minute == now
      or slots.any(slot => slot.person == person and slot.end == minute)
      or @stations.any(it => it.people > 0 and it.closes == minute)
      or (minute % 15 == 0 and @stations.any(it => it.people > 0 and it.closes >= minute))
    if is_tried
        and not @is_needed_for_cover(person, minute)
        and nights.all(night => night.lost(person, minute).is_empty()) {
      return if minute == now { "now" } else { "at {clock_at(minute)}" }
    }
  }

  "needed"
}

// The last two have the job that the refusal names.
pub type Taking =
  | accepted
  | short
  | no_time(but_for_cover: Bool)
  | own_claim(job: Int)
  | anothers_claim(by: Name, job: Int)

// What happens if a job is given to this person, who may start it too.
pub fn PlainNight.taking(self, job: PlainJob, person: Name, starts: Bool) -> Taking {
  taken = PlainJob { ..job, holder: person, worked: if starts { 0 } else { none } }
  after = PlainNight { ..self, jobs: @jobs.map(it => if it.id == job.id { taken } else { it }) }
  if starts and List.filled_by(job.minutes, i => after.lacking(now + i)).sum() > 0 { return :short }

  if not after.fits(job.id) { return :no_time(after.planned().but_for_cover.has(job.id)) }

  lost = after.in_turn().filter(it => @fits(it.id) and not after.fits(it.id))
  if lost.first_where(it => it.holder == person) is some(own) { return :own_claim(own.id) }
  for it in lost {
    if it.holder is some(by) and it.holder != job.holder { return :anothers_claim(by, it.id) }
  }

  :accepted
}

// What happens to each of this person's free usual jobs, in turn, when they've just joined.
pub fn joining(drawn: DrawnNight, person: Name) -> List<(Int, Taking)> {
  var night = PlainNight(drawn), answers = List<(Int, Taking)>()
  theirs = night.jobs.filter(job => drawn.jobs[job.id].usual == person and job.holder is none)
  for job in theirs.sorted_by(job => (job.ready, -job.minutes, job.id)) {
    answer = night.taking(job, person, false)
    answers.push((job.id, answer))
    for edit it in night.jobs {
      if it.id == job.id and answer is :accepted { it.holder = person }
    }
  }

  answers
}
