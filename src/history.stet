// The nights that are over: what was done, by whom, and what was left.
import calls
import fields
import time { Date, TimeOfDay }
import server/backend { Now, User }
import ./kitchen_clock { KitchenClock, minute_of }
import ./state { Job, State }

pub data NightSummary { date: Date, crew: Int, sent_home: Int, done: Int, undone: Int }

pub NightSummary is fields.Fields

pub data Tick { by: Text, at: TimeOfDay }
pub data PastJob { key id: Text, name: Text, station: Text, holder: Text?, tick: Tick? }

pub data PastShift {
  key id: Text,
  name: Text,
  left: TimeOfDay,
  was_sent_home: Bool,
  jobs_done: Int,
}

pub data PastNight { started_by: Text, jobs: List<PastJob>, crew: List<PastShift> }

// The latest year's worth, newest first.
export query list(_user: User, db: State, now: Now) -> List<NightSummary> {
  dates = db.nights.all().before(db.clock(now).date).reversed().limit(366).keys()
  dates.map(date => {
    (jobs, shifts) = (db.jobs.all().under(date).values(), db.shifts.all().under(date).values())
    NightSummary {
      date,
      crew: shifts.size,
      sent_home: shifts.count(shift => shift.was_sent_home),
      done: jobs.count(job => job.is_done()),
      undone: jobs.count(job => not job.is_done()),
    }
  })
}

export query night(_user: User, db: State, now: Now, date: Date) -> PastNight {
  saved = db.nights.get(date) else fail calls.not_found("There's no list for that night.")
  if date >= db.clock(now).date { fail calls.not_found("That night isn't over yet.") }

  clock = KitchenClock.at(db.zone_on(date), now) else panic("only a known zone is saved")
  jobs = db.jobs.all().under(date).to_list().sorted_by(((_, job)) => ticked_at(job))
  crew = db.shifts.all().under(date).map(row => PastShift {
    id: row.key().1,
    name: db.name_on(date, row.key().1),
    left: row.value().leaves,
    was_sent_home: row.value().was_sent_home,
    jobs_done: jobs.count(((_, job)) => job.progress is :done(by, _) and by == row.key().1),
  })

  PastNight {
    started_by: db.name_on(date, saved.started_by),
    jobs: jobs.map(((key, job)) => past_job(db, clock, key, job)),
    crew: crew.sorted_by(shift => shift.name),
  }
}

fn ticked_at(job: Job) -> Moment {
  if job.progress is :done(_, at) { at } else { Moment.epoch() }
}

fn past_job(db: State, clock: KitchenClock, key: (Date, Text), job: Job) -> PastJob {
  station = db.stations.get((key.0, job.details.station_id)) else panic("a job's station exists")
  PastJob {
    id: key.1,
    name: job.details.name,
    station: station.details.name,
    holder: job.holder.map(id => db.name_on(key.0, id)),
    tick: if job.progress is :done(by, at) {
      Tick { by: db.name_on(key.0, by), at: clock.time(minute_of(at)).clock }
    } else {
      none
    },
  }
}
