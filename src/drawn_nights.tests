// Nights for tests to draw at random. Their times are minutes after 11:00 PM, so that a night runs
// past midnight, and most come in fives, so that they often tie.
import random
import time { Date, TimeOfDay }
import ./closing { Closing }
import ./state { Job, JobDetails, Night, Shift, State, Station, StationDetails }

pub type Fives = Int where 0 <= it <= 10
pub type Length = Int where 1 <= it <= 6
pub type Ago = Int where 0 <= it <= 15
pub type BarCloses = Int where 0 <= it <= 100
pub type People = Int where 0 <= it <= 2
pub type Stay = Int where 0 <= it <= 20

// These are in the order of their names. Di is never on the crew.
pub type Name = ann | bo | cy | di
pub const crew: [Name] = [:ann, :bo, :cy]

pub type Stage = free | claimed(Name) | started(by: Name, minutes_ago: Ago) | done(by: Name)

pub data DrawnJob {
  is_at_oven: Bool,
  not_before: Fives?,
  length: Length,
  stage: Stage,
  usual: Name? = none,
}

pub type DrawnJobs = List<DrawnJob> where it.size <= 8

// It's 11:20, and the counter closed at 11:00. The bar has no jobs, and may close at any minute.
// Each of the crew leaves `stays` fives after 11:15. `people` is for the counter, oven and bar.
pub data DrawnNight {
  oven_closes: Fives,
  bar_closes: BarCloses,
  people: [People; 3],
  stays: [Stay; 3],
  jobs: DrawnJobs,
}

pub const now = 20
pub const date = Date { year: 2027, month: 3, day: 1 }

pub fn moment_at(minute: Int) -> Moment { date.start_of_day() + 23h + 1m * minute }
pub fn clock_at(minute: Int) -> TimeOfDay { time.time_of_day(moment_at(minute)) }

pub fn DrawnNight.leaves(self, name: Name) -> Int { 15 + @stays[Int(name)] * 5 }

pub data DrawnStation { name: Text, closes: Int, people: People }

pub fn DrawnNight.stations(self) -> List<DrawnStation> {
  [
    DrawnStation { name: "counter", closes: 0, people: @people[0] },
    DrawnStation { name: "oven", closes: @oven_closes * 5, people: @people[1] },
    DrawnStation { name: "bar", closes: @bar_closes, people: @people[2] },
  ]
}

// The rows that the server would have saved.
pub fn DrawnNight.saved(self) -> State {
  var db = State {}
  db.nights.put(date, Night { started_by: "maria" })
  for DrawnStation { name, closes, people } in @stations() {
    details = StationDetails { name, closes: clock_at(closes), people }
    db.stations.put((date, name), Station { details })
  }

  for name in crew {
    db.names.put(name.name, name.name)
    db.shifts.put((date, name.name), Shift { leaves: clock_at(@leaves(name)) })
  }

  for i, job in @jobs { db.jobs.put((date, "{i}"), job.saved(i)) }
  db
}

fn DrawnJob.saved(self, id: Int) -> Job {
  details = JobDetails {
    name: "Job {id}",
    station_id: if @is_at_oven { "oven" } else { "counter" },
    minutes: @length * 5,
    not_before: @not_before.map(fives => clock_at(fives * 5)),
    usual_person_id: @usual.map(name => Text(name.name)),
  }

  match @stage {
    :free => Job { details }
    :claimed(by) => Job { details, holder: by.name }
    :started(by, ago) => Job { details, holder: by.name, progress: :started(moment_at(now - ago)) }
    :done(by) => Job { details, progress: :done(by: by.name, at: moment_at(0)) }
  }
}

pub fn DrawnNight.closing(self) -> Closing { Closing.tonight(@saved(), moment_at(now)) }

// Drawn nights lean toward few jobs and short stays, and so seldom have a hard question in them.
pub fn crowded_night(edit rng: random.Rng) -> DrawnNight {
  var jobs = List<DrawnJob>()
  for _ in 0..4 + rng.below(5) {
    by = Name.all[rng.below(4)]
    jobs.push(DrawnJob {
      is_at_oven: rng.below(3) == 0,
      not_before: if rng.below(3) == 0 { rng.below(11) } else { none },
      length: 1 + rng.below(6),
      stage: match rng.below(8) {
        0 => :done(by)
        1 => :started(by, minutes_ago: rng.below(16))
        2 | 3 => :claimed(by)
        else => :free
      },
    })
  }

  stays: [Stay; 3] = [rng.below(21), rng.below(21), rng.below(21)]
  DrawnNight { oven_closes: rng.below(11), bar_closes: 0, people: [0, 0, 0], stays, jobs }
}

// The same, with stations that need people.
pub fn busy_night(edit rng: random.Rng) -> DrawnNight {
  people: [People; 3] = [rng.below(3), rng.below(3), 1 + rng.below(4) / 3]
  DrawnNight { ..crowded_night(edit rng), bar_closes: rng.below(101), people }
}

// The bar takes two, so Ann can only clean before Cy leaves or after it closes. That makes the
// order of her jobs matter, which it seldom does on a busy night.
pub fn tight_night(edit rng: random.Rng) -> DrawnNight {
  var jobs = List<DrawnJob>()
  for _ in 0..2 + rng.below(3) {
    jobs.push(DrawnJob {
      is_at_oven: false,
      not_before: rng.below(5),
      length: 1 + rng.below(6),
      stage: if rng.below(2) == 0 { :claimed(:ann) } else { :free },
    })
  }

  stays: [Stay; 3] = [10 + rng.below(5), 9, 3 + rng.below(6)]
  DrawnNight { oven_closes: 0, bar_closes: 60, people: [0, 0, 2], stays, jobs }
}
