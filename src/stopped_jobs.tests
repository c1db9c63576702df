// A started job stops when a manager's change means that it can't be worked on yet.
import tasks
import test_tabs { BrowserTab }
import server/scenarios
import ./helpers {
  Kitchen, add_to_crew, close_early, edit_job, kitchen_with_no_crew, move_leaving, plan_seen_by,
  preview_of, remove_jobs, schedule_seen_by, set_closing, starts, texts, ticks, wait_until,
}
import ./kitchen_clock { at }
import ./main { play }
import ./nights
import ./stations
import ./work

with scenarios

// Bo is the only crew, and leaves at 11:00. There's no mixer to wash.
fn slow_night() -> Kitchen {
  k = kitchen_with_no_crew()
  remove_jobs(k.maria, [copy k.mixer])
  add_to_crew(k.bo, k.bo, "23:00")
  k
}

// Bo starts brushing when the oven closes early at 9:20, and it's back in use at 9:25.
fn interrupt_brushing(k: Kitchen) {
  wait_until("21:20")
  close_early(k.maria, k.oven)
  starts(k.bo, k.brush)
  wait_until("21:25")
  close_early(k.maria, k.oven, is_closed: false)
}

fn bos_screen_at(k: Kitchen, clock: Str) -> BrowserTab {
  wait_until(clock)
  k.bo.client.open_tab("/")
}

fn own_jobs(tab: BrowserTab) -> List<Text> { texts(tab, ".mine .job-status") }

fn work_left_and_verdict(tab: BrowserTab) -> List<Text> {
  [texts(tab, ".totals dd")[1], texts(tab, ".verdict")[0]]
}

test "a job at a reopened station needs all its minutes when that closes again" with test_tabs {
  play(() => {
    k = slow_night()
    ticks(k.bo, k.scrape)
    interrupt_brushing(k)
    tab = bos_screen_at(k, "22:00")
    expect own_jobs(tab) == ["Claimed by Bo · 10:00 PM", "Planned for Bo · 10:25 PM"]
    expect plan_seen_by(k.bo)[1..] == ["Brush oven: Bo 22:00-22:25", "Mop: Bo 22:25-22:45"]
    expect tab.is_visible("Start Brush oven")
    expect work_left_and_verdict(tab) == ["45 min", "Can go at 10:45 PM"]

    too_soon = preview_of(k, k.bo, "22:35")
    expect too_soon.outcome?.unplaced.size == 1
  })
}

test "a stopped job counts from when it's started again" with test_tabs {
  play(() => {
    k = slow_night()
    ticks(k.bo, k.scrape)
    interrupt_brushing(k)
    wait_until("22:05")
    starts(k.bo, k.brush)
    tab = bos_screen_at(k, "22:15")
    expect own_jobs(tab) == ["Bo is on it · until 10:30 PM", "Planned for Bo · 10:30 PM"]
    expect plan_seen_by(k.bo)[1..] == ["Brush oven: Bo since 22:05", "Mop: Bo 22:30-22:50"]
    expect work_left_and_verdict(tab) == ["35 min", "Can go at 10:50 PM"]
  })
}

test "someone who starts another job in the meantime is only on that one" with test_tabs {
  play(() => {
    k = slow_night()
    interrupt_brushing(k)
    wait_until("21:55")
    starts(k.bo, k.scrape)
    tab = bos_screen_at(k, "22:00")
    expect plan_seen_by(k.bo)
      == ["Scrape dough table: Bo since 21:55", "Brush oven: Bo 22:15-22:40", "Mop: Bo 22:40-23:00"]
    expect own_jobs(tab)[0] == "Bo is on it · until 10:15 PM"
    expect work_left_and_verdict(tab) == ["1 h", "Needed to the end"]
    expect starts(k.bo, k.brush) fails e
      and e.message == "Finish or give back the job that you've started first."
  })
}

test "a job stays stopped when its station is closed early again" with test_tabs {
  play(() => {
    k = slow_night()
    ticks(k.bo, k.scrape)
    interrupt_brushing(k)
    wait_until("21:30")
    close_early(k.maria, k.oven)
    expect plan_seen_by(k.bo)[1] == "Brush oven: Bo 21:30-21:55"
    expect own_jobs(k.bo.client.open_tab("/"))[0] == "Claimed by Bo · 9:30 PM"
  })
}

test "a later closing time stops a job, and so does a later time of its own" with test_tabs {
  play(() => {
    k = slow_night()
    starts(k.bo, k.scrape)
    wait_until("21:05")
    if each(true, false) {
      set_closing(k.maria, k.dough_table, "21:30")
    } else {
      edit_job(k.maria, k.scrape, job => { job.not_before = at("21:30") })
    }

    tab = bos_screen_at(k, "21:30")
    expect plan_seen_by(k.bo)[0] == "Scrape dough table: Bo 21:30-21:50"
    expect own_jobs(tab)[0] == "Claimed by Bo · 9:30 PM"
    expect work_left_and_verdict(tab)[0] == "1 h 5 min"
  })
}

test "a job stays stopped when the manager takes the change back" with test_tabs {
  play(() => {
    k = slow_night()
    starts(k.bo, k.scrape)
    wait_until("21:05")
    set_closing(k.maria, k.dough_table, "21:30")
    wait_until("21:10")
    set_closing(k.maria, k.dough_table, "21:00")
    expect plan_seen_by(k.bo)[0] == "Scrape dough table: Bo 21:10-21:30"
    expect own_jobs(k.bo.client.open_tab("/"))[0] == "Claimed by Bo · 9:10 PM"
  })
}

test "moving a job to a station that's in use stops it" with test_tabs {
  play(() => {
    k = slow_night()
    starts(k.bo, k.scrape)
    wait_until("21:05")
    edit_job(k.maria, k.scrape, job => { job.station_id = k.oven })
    tab = bos_screen_at(k, "22:00")
    expect plan_seen_by(k.bo) == [
      "Scrape dough table: Bo 22:00-22:20",
      "Brush oven: Bo 22:20-22:45",
      "Mop: Everyone who stays late enough is busy.",
    ]
    expect own_jobs(tab) == ["Claimed by Bo · 10:00 PM", "Planned for Bo · 10:20 PM"]
  })
}

test "a change that leaves a job available doesn't interrupt it" with test_tabs {
  play(() => {
    k = slow_night()
    wait_until("21:10")
    starts(k.bo, k.scrape)
    wait_until("21:15")
    set_closing(k.maria, k.dough_table, "21:15")
    expect own_jobs(k.bo.client.open_tab("/"))[0] == "Bo is on it · until 9:30 PM"
  })
}

test "a job that's ticked off stays so when its station is back in use" {
  play(() => {
    k = slow_night()
    starts(k.bo, k.scrape)
    ticks(k.bo, k.scrape)
    set_closing(k.maria, k.dough_table, "21:30")
    expect plan_seen_by(k.bo)[0] == "Scrape dough table: done by Bo at 21:00"
  })
}

test "a time zone in which its station is still in use stops a job" {
  play(() => {
    k = slow_night()
    starts(k.bo, k.scrape)
    wait_until("21:05")
    k.maria.client.send(Server.nights.set_zone("Atlantic/Cape_Verde"))  // It's 8:05 PM there.
    wait_until("22:00")
    expect plan_seen_by(k.bo)[0] == "Scrape dough table: Bo 21:00-21:20"
  })
}

test "a start that races with a reopening never leaves the job started" {
  play(() => {
    k = slow_night()
    close_early(k.maria, k.oven)
    simulate(only: [], () => {
      replies = tasks.map_index(2, i => {
        if i == 0 { return k.bo.client.post_call(Server.work.start(k.brush)) }

        k.maria.client.post_call(Server.stations.set_closed_early(k.oven, false))
      })

      expect replies[0].status() is 200 | 400 and replies[1].status() == 200
    })

    close_early(k.maria, k.oven)
    expect not schedule_seen_by(k.maria).jobs.any(job => job.status is :under_way(_))
  })
}

// ## Against a plain model
// Its times are minutes after 9:00 PM. There are few of them, so that they often tie.

type Which = Int where 0 <= it <= 1  // the dough table and Scrape, or the oven and Brush
type Tens = Int where 0 <= it <= 3

type Step =
  | wait_ten_minutes
  | start(job: Which)
  | tick(job: Which)
  | close_oven_early(Bool)
  | set_closing(station: Which, Tens)
  | set_not_before(job: Which, Tens)
  | move_job(job: Which, station: Which)

type Steps = List<Step> where it.size <= 12

data ModelJob {
  station: Which,
  minutes: Int,
  not_before: Int = 0,
  is_claimed: Bool = false,
  started: Int? = none,
  is_done: Bool = false,
}

data Model {
  now: Int = 0,
  closes: List<Int> = [0, 60],
  oven_closed_early: Int? = none,
  jobs: List<ModelJob> = [
    ModelJob { station: 0, minutes: 20 },
    ModelJob { station: 1, minutes: 25 },
  ],
}

fn Model.is_closed(self, station: Which) -> Bool {
  (station == 1 and @oven_closed_early is not none) or @closes[station] <= @now
}

fn Model.is_available(self, job: Which) -> Bool {
  @is_closed(@jobs[job].station) and @jobs[job].not_before <= @now
}

// Returns false if the step is refused.
fn Model.take_step(edit self, step: Step) -> Bool {
  match step {
    :wait_ten_minutes => @now += 10
    :start(job) => if @jobs[job].started is none {
      is_busy = @jobs.any(other => other.started is not none)
      if is_busy or @jobs[job].is_done or not @is_available(job) { return false }
      @jobs[job].started = @now
      @jobs[job].is_claimed = true
    }
    :tick(job) => if not @jobs[job].is_done {
      if not @is_available(job) { return false }
      @jobs[job].started = none
      @jobs[job].is_done = true
    }
    :close_oven_early(true) => if not @is_closed(1) { @oven_closed_early = @now }
    :close_oven_early(false) => @oven_closed_early = none
    :set_closing(station, tens) => {
      if station == 1 and @closes[1] != tens * 10 { @oven_closed_early = none }
      @closes[station] = tens * 10
    }
    :set_not_before(job, tens) => @jobs[job].not_before = tens * 10
    :move_job(job, station) => @jobs[job].station = station
  }

  for job in 0..2 {
    if not @is_available(job) { @jobs[job].started = none }
  }

  true
}

fn take_step(k: Kitchen, step: Step) {
  (job_ids, station_ids) = ([copy k.scrape, copy k.brush], [copy k.dough_table, copy k.oven])
  match step {
    :wait_ten_minutes => scenarios.wait(10m)
    :start(job) => starts(k.bo, job_ids[job])
    :tick(job) => ticks(k.bo, job_ids[job])
    :close_oven_early(is_closed) => close_early(k.maria, k.oven, is_closed: is_closed)
    :set_closing(station, tens) => set_closing(k.maria, station_ids[station], "21:{tens}0")
    :set_not_before(job, tens) =>
      edit_job(k.maria, job_ids[job], it => { it.not_before = at("21:{tens}0") })
    :move_job(job, station) =>
      edit_job(k.maria, job_ids[job], it => { it.station_id = station_ids[station] })
  }
}

fn expect_as_in(k: Kitchen, model: Model) {
  shown = schedule_seen_by(k.maria)
  for i, id in [copy k.scrape, copy k.brush] {
    (job, modeled) = (shown.jobs.first_where(it => it.id == id) else never, copy model.jobs[i])
    expect job.holder?.id == if modeled.is_claimed { some(copy k.bo.id) } else { none }
    if modeled.is_done {
      expect job.status is :done(..)
    } else if modeled.started is some(started) {
      expect job.status is :under_way(turn)
        and turn.end.minute - shown.now.minute == max(1, started + modeled.minutes - model.now)
    } else {
      expect job.status is :planned(turn) and turn.end.minute - turn.start.minute == modeled.minutes
    }
  }
}

test "whatever a manager changes, a job is only shortened by unbroken work" (
  first: Which,
  steps: Steps,
) {
  set_time_limit(3m)
  play(() => {
    k = slow_night()
    move_leaving(k.bo, k.bo, "23:00", "03:00")  // so that every job fits
    var model = Model {}
    opening: List<Step> = [:close_oven_early(true), :start(first)]
    for step in opening + steps {
      if model.take_step(step) {
        take_step(k, step)
      } else {
        expect take_step(k, step) fails e and e.kind is :invalid
      }

      expect_as_in(k, model)
    }
  })
}
