// Compares drawn nights with a slow, plain model, which is written from NOTES.md and shares no code
// with the app. Its times are minutes after 11:00 PM, so that a night runs past midnight.
import calls { CallError }
import random
import time { Date, TimeOfDay }
import server/backend { fake_user }
import ./closing { Closing }
import ./cover
import ./kitchen_clock { minute_of }
import ./leaving
import ./state { Job, JobDetails, Night, Shift, State, Station, StationDetails }
import ./usual_jobs
import ./work

// ## What's drawn
// Most times come in fives of minutes, so that they often tie.

type Fives = Int where 0 <= it <= 10
type Length = Int where 1 <= it <= 6
type Ago = Int where 0 <= it <= 15
type BarCloses = Int where 0 <= it <= 100
type People = Int where 0 <= it <= 2
type Stay = Int where 0 <= it <= 20

// These are in the order of their names. Di is never on the crew.
pub type Name = ann | bo | cy | di
pub const crew: [Name] = [:ann, :bo, :cy]

type Stage = free | claimed(Name) | started(by: Name, minutes_ago: Ago) | done(by: Name)

data DrawnJob {
  is_at_oven: Bool,
  not_before: Fives?,
  length: Length,
  stage: Stage,
  usual: Name? = none,
}

type DrawnJobs = List<DrawnJob> where it.size <= 8

// It's 11:20, and the counter closed at 11:00. The bar has no jobs, and may close at any minute.
// Each of the crew leaves `stays` fives after 11:15. `people` is for the counter, oven and bar.
pub data DrawnNight {
  oven_closes: Fives,
  bar_closes: BarCloses,
  people: [People; 3],
  stays: [Stay; 3],
  jobs: DrawnJobs,
}

pub const now = 20
const date = Date { year: 2027, month: 3, day: 1 }

pub fn moment_at(minute: Int) -> Moment { date.start_of_day() + 23h + 1m * minute }
pub fn clock_at(minute: Int) -> TimeOfDay { time.time_of_day(moment_at(minute)) }

fn DrawnNight.leaves(self, name: Name) -> Int { 15 + @stays[Int(name)] * 5 }

data PlainStation { name: Text, closes: Int, people: People }

fn DrawnNight.stations(self) -> List<PlainStation> {
  [
    PlainStation { name: "counter", closes: 0, people: @people[0] },
    PlainStation { name: "oven", closes: @oven_closes * 5, people: @people[1] },
    PlainStation { name: "bar", closes: @bar_closes, people: @people[2] },
  ]
}

// The rows that the server would have saved.
pub fn DrawnNight.saved(self) -> State {
  var db = State {}
  db.nights.put(date, Night { started_by: "maria" })
  for PlainStation { name, closes, people } in @stations() {
    details = StationDetails { name, closes: clock_at(closes), people }
    db.stations.put((date, name), Station { details })
  }

  for name in crew {
    db.names.put(name.name, name.name)
    db.shifts.put((date, name.name), Shift { leaves: clock_at(@leaves(name)) })
  }

  for i, job in @jobs { db.jobs.put((date, "{i}"), job.saved(i)) }
  db
}

fn DrawnJob.saved(self, id: Int) -> Job {
  details = JobDetails {
    name: "Job {id}",
    station_id: if @is_at_oven { "oven" } else { "counter" },
    minutes: @length * 5,
    not_before: @not_before.map(fives => clock_at(fives * 5)),
    usual_person_id: @usual.map(name => Text(name.name)),
  }

  match @stage {
    :free => Job { details }
    :claimed(by) => Job { details, holder: by.name }
    :started(by, ago) => Job { details, holder: by.name, progress: :started(moment_at(now - ago)) }
    :done(by) => Job { details, progress: :done(by: by.name, at: moment_at(0)) }
  }
}

// ## The model

// An unfinished job. `worked` is none unless it's under way.
data PlainJob { id: Int, ready: Int, minutes: Int, holder: Name? = none, worked: Int? = none }
data PlainSlot { job: Int, person: Name, start: Int, end: Int }

// `leaves` and `done`, which is the minutes of the jobs that they've done, are by person.
data PlainNight {
  stations: List<PlainStation>,
  leaves: List<Int>,
  done: List<Int>,
  jobs: List<PlainJob>,
}

fn DrawnNight.plain(self) -> PlainNight {
  var jobs = List<PlainJob>(), done = List.filled(Name.all.size, 0)
  for id, drawn in @jobs {
    closes = if drawn.is_at_oven { @oven_closes * 5 } else { 0 }
    job = PlainJob {
      id,
      ready: max(closes, (drawn.not_before else 0) * 5),
      minutes: drawn.length * 5,
    }

    match drawn.stage {
      :free => jobs.push(job)
      :started(by, ago) if job.ready <= now =>
        jobs.push(PlainJob { ..job, holder: by, worked: ago })
      :claimed(by) | :started(by, _) => jobs.push(PlainJob { ..job, holder: by })
      :done(by) => done[Int(by)] += job.minutes
    }
  }

  PlainNight { stations: @stations(), leaves: crew.map(name => @leaves(name)), done, jobs }
}

fn PlainJob.left(self) -> Int { max(1, @minutes - (@worked else 0)) }

// How many people the stations lack in this minute, while these jobs are done too.
fn PlainNight.lacking(self, minute: Int, planned: [PlainSlot] = []) -> Int {
  covering = crew.count(person => {
    minute < @leaves[Int(person)]
      and not @jobs.any(job => {
        job.worked is not none and job.holder == person and minute < now + job.left()
      })
      and not planned.any(slot => slot.person == person and slot.start <= minute < slot.end)
  })

  max(0, @stations.filter(it => minute < it.closes).sum(it => it.people) - covering)
}

// `but_for_cover` has the jobs that had a gap, and are unplaced all the same.
data PlainPlan { slots: List<PlainSlot> = [], but_for_cover: List<Int> = [] }

fn PlainNight.in_turn(self) -> List<PlainJob> {
  @jobs.sorted_by(job => {
    leaves = if job.worked is none and job.holder is some(by) and by != :di {
      @leaves[Int(by)]
    } else {
      0
    }

    (job.holder is none, job.worked is none, leaves, job.ready, -job.left())
  })
}

// A started job that doesn't fit still takes up its person's time.
fn PlainNight.planned(self) -> PlainPlan {
  var plan = PlainPlan {}, stuck = List<PlainSlot>()
  for job in @in_turn() {
    if @first_slot(job, plan.slots, stuck) is some(slot) {
      plan.slots.push(slot)
    } else if job.worked is not none and job.holder is some(person) {
      stuck.push(PlainSlot { job: job.id, person, start: now, end: now + job.left() })
    } else if PlainNight { ..self, stations: [] }.first_slot(job, plan.slots, stuck) is not none {
      plan.but_for_cover.push(job.id)
    }
  }

  plan
}

// Has a slot for each job that fits.
fn PlainNight.plan(self) -> List<PlainSlot> { @planned().slots }

// Whether a slot would leave enough cover in each of its minutes. One that's under way carries on.
fn PlainNight.keeps_cover(self, slot: PlainSlot, taken: [PlainSlot]) -> Bool {
  if @is_under_way(slot.job) { return true }

  planned = taken.filter(other => not @is_under_way(other.job)) + [slot]
  for minute in slot.start..slot.end {
    if @lacking(minute, planned) > 0 { return false }
  }

  true
}

fn PlainNight.is_under_way(self, id: Int) -> Bool {
  @jobs.any(job => job.id == id and job.worked is not none)
}

// Tries each minute in turn, with everyone.
fn PlainNight.first_slot(
  self,
  job: PlainJob,
  taken: [PlainSlot],
  stuck: [PlainSlot],
) -> PlainSlot? {
  busy = taken + stuck
  for start in max(now, job.ready)..120 {
    end = start + job.left()
    able = crew.filter(person => {
      (job.holder is none or job.holder == person)
        and end <= @leaves[Int(person)]
        and not busy.any(it => it.person == person and max(start, it.start) < min(end, it.end))
        and @keeps_cover(PlainSlot { job: job.id, person, start, end }, taken)
    })

    if able.min_by(person => @work_of(person, taken)) is some(person) {
      return PlainSlot { job: job.id, person, start, end }
    }
  }

  none
}

// Their work for the whole night: what's done, under way or placed so far, at its full minutes.
fn PlainNight.work_of(self, person: Name, slots: [PlainSlot]) -> Int {
  theirs = @jobs.filter(job => {
    (job.worked is not none and job.holder == person)
      or slots.any(slot => slot.job == job.id and slot.person == person)
  })

  @done[Int(person)] + theirs.sum(job => job.minutes)
}

fn PlainNight.fits(self, job: Int) -> Bool { @plan().any(slot => slot.job == job) }

fn PlainNight.sent_home(self, person: Name, at: Int) -> PlainNight {
  var shortened = copy self
  shortened.leaves[Int(person)] = at
  shortened
    .without_lost(job => job.holder == person and job.worked is not none)
    .without_lost(job => job.holder == person)
}

fn PlainNight.without_lost(self, is_theirs: fn(PlainJob) -> Bool) -> PlainNight {
  jobs = @jobs.map(job => {
    is_lost = is_theirs(job) and not @fits(job.id)
    if is_lost { PlainJob { ..job, holder: none, worked: none } } else { job }
  })

  PlainNight { ..self, jobs }
}

fn PlainNight.freed(self) -> PlainNight { @without_lost(job => job.holder is not none) }

// The jobs that fit, and wouldn't if this person were sent home.
fn PlainNight.lost(self, person: Name, at: Int) -> List<Int> {
  kept = @sent_home(person, at).plan().map(slot => slot.job)
  @plan().map(slot => slot.job).filter(job => not kept.has(job)).sorted()
}

fn PlainNight.is_needed_for_cover(self, person: Name, at: Int) -> Bool {
  after = @sent_home(person, at)
  for minute in at..@leaves[Int(person)] {
    if after.lacking(minute) > 0 { return true }
  }

  false
}

fn PlainNight.verdict(self, person: Name) -> Text {
  leaves = @leaves[Int(person)]
  if leaves <= now { return "gone" }

  nights = [copy self, @freed()]
  slots = nights.flat_map(night => night.plan())
  for minute in now..leaves {
    is_tried = minute == now
      or slots.any(slot => slot.person == person and slot.end == minute)
      or @stations.any(it => it.people > 0 and it.closes == minute)
      or (minute % 15 == 0 and @stations.any(it => it.people > 0 and it.closes >= minute))
    if is_tried
        and not @is_needed_for_cover(person, minute)
        and nights.all(night => night.lost(person, minute).is_empty()) {
      return if minute == now { "now" } else { "at {clock_at(minute)}" }
    }
  }

  "needed"
}

// The last two have the job that the refusal names.
type Taking =
  | accepted
  | short
  | no_time(but_for_cover: Bool)
  | own_claim(job: Int)
  | anothers_claim(by: Name, job: Int)

// What happens if a job is given to this person, who may start it too.
fn PlainNight.taking(self, job: PlainJob, person: Name, starts: Bool) -> Taking {
  taken = PlainJob { ..job, holder: person, worked: if starts { 0 } else { none } }
  after = PlainNight { ..self, jobs: @jobs.map(it => if it.id == job.id { taken } else { it }) }
  if starts and List.filled_by(job.minutes, i => after.lacking(now + i)).sum() > 0 { return :short }

  if not after.fits(job.id) { return :no_time(after.planned().but_for_cover.has(job.id)) }

  lost = after.in_turn().filter(it => @fits(it.id) and not after.fits(it.id))
  if lost.first_where(it => it.holder == person) is some(own) { return :own_claim(own.id) }
  for it in lost {
    if it.holder is some(by) and it.holder != job.holder { return :anothers_claim(by, it.id) }
  }

  :accepted
}

// What happens to each of this person's free usual jobs, in turn, when they've just joined.
fn DrawnNight.joining(self, person: Name) -> List<(Int, Taking)> {
  var night = @plain(), answers = List<(Int, Taking)>()
  theirs = night.jobs.filter(job => @jobs[job.id].usual == person and job.holder is none)
  for job in theirs.sorted_by(job => (job.ready, -job.minutes, job.id)) {
    answer = night.taking(job, person, false)
    answers.push((job.id, answer))
    for edit it in night.jobs {
      if it.id == job.id and answer is :accepted { it.holder = person }
    }
  }

  answers
}

// ## The comparisons

fn DrawnNight.closing(self) -> Closing { Closing.tonight(@saved(), moment_at(now)) }

fn slots_of(closing: Closing) -> List<PlainSlot> {
  eleven = minute_of(moment_at(0))
  closing.plan().filter_map(placed => placed.slot.map(slot => PlainSlot {
    job: placed.task.id.to_int() else never,
    person: Name.from_name(slot.worker.id) else never,
    start: slot.start - eleven,
    end: slot.end - eleven,
  }))
}

// How many are shown as missing in each minute from now.
fn missing_of(closing: Closing) -> List<Int> {
  stretches = cover.shortages(closing)
  List.filled_by(100, ahead => stretches.sum(it => {
    is_in = (it.start?.minute else closing.now) <= closing.now + ahead < it.end.minute
    if is_in { it.missing } else { 0 }
  }))
}

fn blamed_on_cover(closing: Closing) -> List<Int> {
  plan = closing.plan()
  plan
    .filter(placed => placed.slot is none and closing.lacks_only_cover(plan, placed.task))
    .map(placed => placed.task.id.to_int() else never)
}

fn verdict_of(closing: Closing, person: Name) -> Text {
  match leaving.verdict(closing, closing.plan(), person.name) {
    :gone => "gone"
    :free_now => "now"
    :free_at(time) => "at {time.clock}"
    :needed => "needed"
  }
}

// Compares the plan, the short minutes, each person's verdict, and what sending each home at
// `minute` would do.
fn DrawnNight.expect_as_modeled(self, minute: Int) {
  (closing, model) = (@closing(), @plain())
  expect slots_of(closing) == model.plan()
  expect blamed_on_cover(closing) == model.planned().but_for_cover
  expect missing_of(closing) == List.filled_by(100, ahead => model.lacking(now + ahead))
  for person in crew {
    expect verdict_of(closing, person) == model.verdict(person)

    leaves = minute_of(moment_at(minute))
    expect leaving.is_needed_for_cover(closing, person.name, leaves)
      == model.is_needed_for_cover(person, minute)

    after = leaving.without(closing, person.name, leaves)
    expect slots_of(after) == model.sent_home(person, minute).plan()
    expect leaving.lost_if_freed(closing, person.name, leaves).sorted()
      == model.freed().lost(person, minute).map(job => Text("{job}"))
  }
}

test "on any night, the plan and who can go are as in the model" (night: DrawnNight, stays: Stay) {
  night.expect_as_modeled(now + stays * 5)
}

// Drawn nights lean toward few jobs and short stays, and so seldom have a hard question in them.
pub fn crowded_night(edit rng: random.Rng) -> DrawnNight {
  var jobs = List<DrawnJob>()
  for _ in 0..4 + rng.below(5) {
    by = Name.all[rng.below(4)]
    jobs.push(DrawnJob {
      is_at_oven: rng.below(3) == 0,
      not_before: if rng.below(3) == 0 { rng.below(11) } else { none },
      length: 1 + rng.below(6),
      stage: match rng.below(8) {
        0 => :done(by)
        1 => :started(by, minutes_ago: rng.below(16))
        2 | 3 => :claimed(by)
        else => :free
      },
    })
  }

  stays: [Stay; 3] = [rng.below(21), rng.below(21), rng.below(21)]
  DrawnNight { oven_closes: rng.below(11), bar_closes: 0, people: [0, 0, 0], stays, jobs }
}

// The same, with stations that need people.
pub fn busy_night(edit rng: random.Rng) -> DrawnNight {
  people: [People; 3] = [rng.below(3), rng.below(3), 1 + rng.below(4) / 3]
  DrawnNight { ..crowded_night(edit rng), bar_closes: rng.below(101), people }
}

test "crowded nights are as in the model, and each kind of answer comes up often" {
  var rng = random.new(1), answers = List<Text>()
  for _ in 0..500 {
    night = crowded_night(edit rng)
    night.expect_as_modeled(now + rng.below(40))
    answers.append(crew.map(person => night.plain().verdict(person)))
  }

  for kind in ["gone", "now", "at ", "needed"] {
    expect answers.count(answer => answer.starts_with(kind)) >= 50
  }
}

test "busy nights are as in the model, and cover often decides" {
  var rng = random.new(3), short = 0, unplaced = 0
  for _ in 0..500 {
    night = busy_night(edit rng)
    night.expect_as_modeled(now + rng.below(40))
    if missing_of(night.closing()).sum() > 0 { short += 1 }
    if not night.plain().planned().but_for_cover.is_empty() { unplaced += 1 }
  }

  expect 100 <= short <= 400 and unplaced >= 100
}

fn taking_of(night: DrawnNight, job: PlainJob, person: Name, starts: Bool) -> Taking {
  var db = night.saved()
  (id, user, moment) = (Text("{job.id}"), fake_user(person.name), moment_at(now))
  {
    if starts {
      work.start(user, edit db, moment, id)
    } else if job.holder is not none {
      work.hand_over(edit db, moment, date, id, db.jobs.get((date, id)) else never, person.name)
    } else {
      work.claim_job(user, edit db, moment, id)
    }
  } catch CallError(e) {
    if e.message.contains("would be short") { return :short }
    if e.message.contains("doesn't have time") { return :no_time(e.message.contains("cover")) }
    for by in crew {
      for lost in 0..night.jobs.size {
        if e.message == "{by.name} has claimed “Job {lost}”, which would stop fitting." {
          return if by == person { :own_claim(lost) } else { :anothers_claim(by, lost) }
        }
      }
    }

    panic("it was refused for another reason")
  }

  :accepted
}

// Whether the request gets as far as asking if the job fits.
fn DrawnNight.may_try(self, job: PlainJob, person: Name, starts: Bool) -> Bool {
  if not starts { return job.holder != person }

  has_started = @jobs.any(other => other.stage is :started(by, _) and by == person)
  not has_started and job.ready <= now and (job.holder else person) == person
}

test "on busy nights, claims, starts and assignments are refused just as in the model" {
  var rng = random.new(4), answers = List<Taking>()
  for _ in 0..500 {
    night = busy_night(edit rng)
    (model, person) = (night.plain(), crew[rng.below(3)])
    for job in model.jobs {
      for starts in [false, true] {
        if not night.may_try(job, person, starts) { continue }

        answer = model.taking(job, person, starts)
        expect taking_of(night, job, person, starts) == answer
        answers.push(answer)
      }
    }
  }

  for kind in [Taking.accepted, :short, :no_time(false), :no_time(true)] {
    expect answers.count(answer => answer == kind) >= 20
  }

  expect answers.count(answer => answer is :own_claim(_)) >= 20
  expect answers.count(answer => answer is :anothers_claim(..)) >= 20
}

// Has each person claim and start the jobs that the app's own plan gives them, and returns the
// answers. It doesn't ask the model what they should be.
fn DrawnNight.expect_time_for_planned_jobs(self) -> List<Taking> {
  var answers = List<Taking>()
  for slot in slots_of(@closing()) {
    job = @plain().jobs.first_where(it => it.id == slot.job) else never
    for starts in [false, true] {
      if not @may_try(job, slot.person, starts) { continue }

      answer = taking_of(self, job, slot.person, starts)
      expect answer is not :no_time(_)
      answers.push(answer)
    }
  }

  answers
}

test "on any night, nobody is told that they've no time for a job that's planned for them" (
  night: DrawnNight,
) {
  _ = night.expect_time_for_planned_jobs()
}

// The bar takes two, so Ann can only clean before Cy leaves or after it closes. That makes the
// order of her jobs matter, which it seldom does on a busy night.
fn tight_night(edit rng: random.Rng) -> DrawnNight {
  var jobs = List<DrawnJob>()
  for _ in 0..2 + rng.below(3) {
    jobs.push(DrawnJob {
      is_at_oven: false,
      not_before: rng.below(5),
      length: 1 + rng.below(6),
      stage: if rng.below(2) == 0 { :claimed(:ann) } else { :free },
    })
  }

  stays: [Stay; 3] = [10 + rng.below(5), 9, 3 + rng.below(6)]
  DrawnNight { oven_closes: 0, bar_closes: 60, people: [0, 0, 2], stays, jobs }
}

test "on busy and tight nights, a planned job is often refused, but never for lack of time" {
  var rng = random.new(8), answers = List<Taking>()
  for _ in 0..3000 {
    answers.append(busy_night(edit rng).expect_time_for_planned_jobs())
    answers.append(tight_night(edit rng).expect_time_for_planned_jobs())
  }

  expect answers.count(answer => answer is :own_claim(_)) >= 20
}

// Compares all of the jobs' rows once this person, who has just joined, has had their turns.
fn DrawnNight.expect_joining_as_modeled(self, person: Name) {
  var expected = copy self, db = @saved()
  for (id, answer) in @joining(person) {
    if answer is :accepted { expected.jobs[id].stage = :claimed(person) }
  }

  usual_jobs.claim_for(edit db, moment_at(now), person.name)
  expect db.jobs.all().values() == expected.saved().jobs.all().values()
}

test "on any night, someone who joins gets the jobs that they do in the model" (night: DrawnNight) {
  for person in crew { night.expect_joining_as_modeled(person) }
}

test "on busy nights, joining is as in the model, and each kind of answer comes up often" {
  var rng = random.new(5), answers = List<Taking>()
  for _ in 0..1000 {
    var night = busy_night(edit rng)
    person = crew[rng.below(3)]
    for edit job in night.jobs {
      job.usual = if rng.below(4) > 0 { person } else { Name.all[rng.below(4)] }
      if job.stage is :claimed(by) | :started(by, _) and by == person { job.stage = :free }
    }

    night.expect_joining_as_modeled(person)
    answers.append(night.joining(person).map(((_, answer)) => answer))
  }

  expect answers.count(answer => answer is :accepted) >= 20
  expect answers.count(answer => answer is :no_time(_)) >= 20
  expect answers.count(answer => answer is :anothers_claim(..)) >= 20
}
