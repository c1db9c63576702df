// A started job stops when a manager's change means that it can't be worked on yet.
import calls { Edit }
import tasks
import test_tabs { BrowserTab }
import server/scenarios
import ./helpers {
  Person, add_job, add_station, add_to_crew, hire, move_leaving, plan_seen_by, schedule_seen_by,
  starts, texts, ticks, wait_until,
}
import ./jobs
import ./kitchen_clock { at }
import ./main { play }
import ./nights
import ./send_home
import ./state { JobDetails, StationDetails }
import ./stations
import ./work

with scenarios

// Maria is the manager. The other fields are the ids of two stations and two jobs.
data SlowNight { maria: Person, bo: Person, dough: Text, oven: Text, scrape: Text, brush: Text }

// It's 9:00 PM. Bo is the only crew, and leaves at 11:00. The jobs are:
//
//     Scrape  20 min  from 9:00, when the dough table closes
//     Brush   25 min  from 10:00, when the oven closes
//     Mop     20 min  from 10:15, though its station is the oven
fn slow_night() -> SlowNight {
  (maria, bo) = (hire("Maria", :manager), hire("Bo", :crew))
  wait_until("21:00")
  maria.client.send(Server.nights.start(:blank))
  add_to_crew(bo, bo, "23:00")
  (dough, oven) = (add_station(maria, "Dough table", "21:00"), add_station(maria, "Oven", "22:00"))
  (scrape, brush) = (add_job(maria, "Scrape", dough, 20), add_job(maria, "Brush", oven, 25))
  _ = add_job(maria, "Mop", oven, 20, not_before: "22:15")
  SlowNight { maria, bo, dough, oven, scrape, brush }
}

fn SlowNight.plan(self) -> List<Text> { plan_seen_by(@bo) }
fn SlowNight.start(self, id: Str) { starts(@bo, id) }
fn SlowNight.tick(self, id: Str) { ticks(@bo, id) }

fn SlowNight.close_oven_early(self, is_closed: Bool) {
  @maria.client.send(Server.stations.set_closed_early(@oven, is_closed))
}

fn SlowNight.set_closing(self, id: Str, closes: Str) {
  saved =
    (schedule_seen_by(@maria).stations.first_where(station => station.id == id) else never).details
  change = Edit.of(saved, StationDetails { ..saved, closes: at(closes) })
  _ = @maria.client.send(Server.stations.update(id, change))
}

fn SlowNight.edit_job(self, id: Str, make_edit: fn(edit JobDetails)) {
  saved = (schedule_seen_by(@maria).jobs.first_where(job => job.id == id) else never).details
  var details = copy saved
  make_edit(edit details)
  _ = @maria.client.send(Server.jobs.update(id, Edit.of(saved, details)))
}

// Bo starts brushing when the oven closes early at 9:20, and it's back in use at 9:25.
fn SlowNight.interrupt_brushing(self) {
  wait_until("21:20")
  @close_oven_early(true)
  @start(@brush)
  wait_until("21:25")
  @close_oven_early(false)
}

fn SlowNight.bos_screen_at(self, clock: Str) -> BrowserTab {
  wait_until(clock)
  @bo.client.open_tab("/")
}

fn own_jobs(tab: BrowserTab) -> List<Text> { texts(tab, ".mine .job-status") }

fn work_left_and_verdict(tab: BrowserTab) -> List<Text> {
  [texts(tab, ".totals dd")[1], texts(tab, ".verdict")[0]]
}

test "a job at a reopened station needs all its minutes when that closes again" with test_tabs {
  play(() => {
    night = slow_night()
    night.tick(night.scrape)
    night.interrupt_brushing()
    tab = night.bos_screen_at("22:00")
    expect own_jobs(tab) == ["Claimed by Bo · 10:00 PM", "Planned for Bo · 10:25 PM"]
    expect night.plan()[1..] == ["Brush: Bo 22:00-22:25", "Mop: Bo 22:25-22:45"]
    expect tab.is_visible("Start Brush")
    expect work_left_and_verdict(tab) == ["45 min", "Can go at 10:45 PM"]

    too_soon = night.maria.client.send(Server.send_home.preview(night.bo.id, at("22:35")))
    expect too_soon.outcome?.unplaced.size == 1
  })
}

test "a stopped job counts from when it's started again" with test_tabs {
  play(() => {
    night = slow_night()
    night.tick(night.scrape)
    night.interrupt_brushing()
    wait_until("22:05")
    night.start(night.brush)
    tab = night.bos_screen_at("22:15")
    expect own_jobs(tab) == ["Bo is on it · until 10:30 PM", "Planned for Bo · 10:30 PM"]
    expect night.plan()[1..] == ["Brush: Bo since 22:05", "Mop: Bo 22:30-22:50"]
    expect work_left_and_verdict(tab) == ["35 min", "Can go at 10:50 PM"]
  })
}

test "someone who starts another job in the meantime is only on that one" with test_tabs {
  play(() => {
    night = slow_night()
    night.interrupt_brushing()
    wait_until("21:55")
    night.start(night.scrape)
    tab = night.bos_screen_at("22:00")
    expect night.plan()
      == ["Scrape: Bo since 21:55", "Brush: Bo 22:15-22:40", "Mop: Bo 22:40-23:00"]
    expect own_jobs(tab)[0] == "Bo is on it · until 10:15 PM"
    expect work_left_and_verdict(tab) == ["1 h", "Needed to the end"]
    expect night.start(night.brush) fails e
      and e.message == "Finish or give back the job that you've started first."
  })
}

test "a job stays stopped when its station is closed early again" with test_tabs {
  play(() => {
    night = slow_night()
    night.tick(night.scrape)
    night.interrupt_brushing()
    wait_until("21:30")
    night.close_oven_early(true)
    expect night.plan()[1] == "Brush: Bo 21:30-21:55"
    expect own_jobs(night.bo.client.open_tab("/"))[0] == "Claimed by Bo · 9:30 PM"
  })
}

test "a later closing time stops a job, and so does a later time of its own" with test_tabs {
  play(() => {
    night = slow_night()
    night.start(night.scrape)
    wait_until("21:05")
    if each(true, false) {
      night.set_closing(night.dough, "21:30")
    } else {
      night.edit_job(night.scrape, job => { job.not_before = at("21:30") })
    }

    tab = night.bos_screen_at("21:30")
    expect night.plan()[0] == "Scrape: Bo 21:30-21:50"
    expect own_jobs(tab)[0] == "Claimed by Bo · 9:30 PM"
    expect work_left_and_verdict(tab)[0] == "1 h 5 min"
  })
}

test "a job stays stopped when the manager takes the change back" with test_tabs {
  play(() => {
    night = slow_night()
    night.start(night.scrape)
    wait_until("21:05")
    night.set_closing(night.dough, "21:30")
    wait_until("21:10")
    night.set_closing(night.dough, "21:00")
    expect night.plan()[0] == "Scrape: Bo 21:10-21:30"
    expect own_jobs(night.bo.client.open_tab("/"))[0] == "Claimed by Bo · 9:10 PM"
  })
}

test "moving a job to a station that's in use stops it" with test_tabs {
  play(() => {
    night = slow_night()
    night.start(night.scrape)
    wait_until("21:05")
    night.edit_job(night.scrape, job => { job.station_id = night.oven })
    tab = night.bos_screen_at("22:00")
    expect night.plan() == [
      "Scrape: Bo 22:00-22:20",
      "Brush: Bo 22:20-22:45",
      "Mop: Everyone who stays late enough is busy.",
    ]
    expect own_jobs(tab) == ["Claimed by Bo · 10:00 PM", "Planned for Bo · 10:20 PM"]
  })
}

test "a change that leaves a job available doesn't interrupt it" with test_tabs {
  play(() => {
    night = slow_night()
    wait_until("21:10")
    night.start(night.scrape)
    wait_until("21:15")
    night.set_closing(night.dough, "21:15")
    expect own_jobs(night.bo.client.open_tab("/"))[0] == "Bo is on it · until 9:30 PM"
  })
}

test "a job that's ticked off stays so when its station is back in use" {
  play(() => {
    night = slow_night()
    night.start(night.scrape)
    night.tick(night.scrape)
    night.set_closing(night.dough, "21:30")
    expect night.plan()[0] == "Scrape: done by Bo at 21:00"
  })
}

test "a time zone in which its station is still in use stops a job" {
  play(() => {
    night = slow_night()
    night.start(night.scrape)
    wait_until("21:05")
    night.maria.client.send(Server.nights.set_zone("Atlantic/Cape_Verde"))  // It's 8:05 PM there.
    wait_until("22:00")
    expect night.plan()[0] == "Scrape: Bo 21:00-21:20"
  })
}

test "a start that races with a reopening never leaves the job started" {
  play(() => {
    night = slow_night()
    night.close_oven_early(true)
    simulate(only: [], () => {
      replies = tasks.map_index(2, i => {
        if i == 0 {
          return night.bo.client.post_call(Server.work.start(night.brush))
        }

        night.maria.client.post_call(Server.stations.set_closed_early(night.oven, false))
      })

      expect replies[0].status() is 200 | 400 and replies[1].status() == 200
    })

    night.close_oven_early(true)
    expect not schedule_seen_by(night.maria).jobs.any(job => job.status is :under_way(_))
  })
}

// ## Against a plain model
// Its times are minutes after 9:00 PM. There are few of them, so that they often tie.

type Which = Int where 0 <= it <= 1  // the dough table and Scrape, or the oven and Brush
type Tens = Int where 0 <= it <= 3

type Step =
  | wait_ten_minutes
  | start(job: Which)
  | tick(job: Which)
  | close_oven_early(Bool)
  | set_closing(station: Which, Tens)
  | set_not_before(job: Which, Tens)
  | move_job(job: Which, station: Which)

type Steps = List<Step> where it.size <= 12

data ModelJob {
  station: Which,
  minutes: Int,
  not_before: Int = 0,
  is_claimed: Bool = false,
  started: Int? = none,
  is_done: Bool = false,
}

data Model {
  now: Int = 0,
  closes: List<Int> = [0, 60],
  oven_closed_early: Int? = none,
  jobs: List<ModelJob> = [
    ModelJob { station: 0, minutes: 20 },
    ModelJob { station: 1, minutes: 25 },
  ],
}

fn Model.is_closed(self, station: Which) -> Bool {
  (station == 1 and @oven_closed_early is not none) or @closes[station] <= @now
}

fn Model.is_available(self, job: Which) -> Bool {
  @is_closed(@jobs[job].station) and @jobs[job].not_before <= @now
}

// Returns false if the step is refused.
fn Model.take_step(edit self, step: Step) -> Bool {
  match step {
    :wait_ten_minutes => @now += 10
    :start(job) => if @jobs[job].started is none {
      is_busy = @jobs.any(other => other.started is not none)
      if is_busy or @jobs[job].is_done or not @is_available(job) { return false }
      @jobs[job].started = @now
      @jobs[job].is_claimed = true
    }
    :tick(job) => if not @jobs[job].is_done {
      if not @is_available(job) { return false }
      @jobs[job].started = none
      @jobs[job].is_done = true
    }
    :close_oven_early(true) => if not @is_closed(1) { @oven_closed_early = @now }
    :close_oven_early(false) => @oven_closed_early = none
    :set_closing(station, tens) => {
      if station == 1 and @closes[1] != tens * 10 { @oven_closed_early = none }
      @closes[station] = tens * 10
    }
    :set_not_before(job, tens) => @jobs[job].not_before = tens * 10
    :move_job(job, station) => @jobs[job].station = station
  }

  for job in 0..2 {
    if not @is_available(job) { @jobs[job].started = none }
  }

  true
}

fn SlowNight.take_step(self, step: Step) {
  (job_ids, station_ids) = ([copy @scrape, copy @brush], [copy @dough, copy @oven])
  match step {
    :wait_ten_minutes => scenarios.wait(10m)
    :start(job) => @start(job_ids[job])
    :tick(job) => @tick(job_ids[job])
    :close_oven_early(is_closed) => @close_oven_early(is_closed)
    :set_closing(station, tens) => @set_closing(station_ids[station], "21:{tens}0")
    :set_not_before(job, tens) =>
      @edit_job(job_ids[job], it => { it.not_before = at("21:{tens}0") })
    :move_job(job, station) =>
      @edit_job(job_ids[job], it => { it.station_id = station_ids[station] })
  }
}

fn SlowNight.expect_as_in(self, model: Model) {
  shown = schedule_seen_by(@maria)
  for i, id in [copy @scrape, copy @brush] {
    (job, modeled) = (shown.jobs.first_where(it => it.id == id) else never, copy model.jobs[i])
    expect job.holder?.id == if modeled.is_claimed { some(copy @bo.id) } else { none }
    if modeled.is_done {
      expect job.status is :done(..)
    } else if modeled.started is some(started) {
      expect job.status is :under_way(turn)
        and turn.end.minute - shown.now.minute == max(1, started + modeled.minutes - model.now)
    } else {
      expect job.status is :planned(turn) and turn.end.minute - turn.start.minute == modeled.minutes
    }
  }
}

test "whatever a manager changes, a job is only shortened by unbroken work" (
  first: Which,
  steps: Steps,
) {
  set_time_limit(3m)
  play(() => {
    night = slow_night()
    move_leaving(night.bo, night.bo, "23:00", "03:00")  // so that every job fits
    var model = Model {}
    opening: List<Step> = [:close_oven_early(true), :start(first)]
    for step in opening + steps {
      if model.take_step(step) {
        night.take_step(step)
      } else {
        expect night.take_step(step) fails e and e.kind is :invalid
      }

      night.expect_as_in(model)
    }
  })
}
