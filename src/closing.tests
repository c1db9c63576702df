import random
import time
import ./drawn_nights
import ./drawn_nights { DrawnNight, Name, busy_night, crowded_night, moment_at }
import ./kitchen_clock { at }
import ./plain_night { PlainNight, PlainSlot }
import ./state { JobDetails, StationDetails }

fn moment(clock: Str) -> Moment { time.Date { year: 2027, month: 3, day: 1 }.at(at(clock)) }

// The counter closes at 9:00 PM and the oven at 11:30.
pub fn closing_at(now: Str, crew: [(Str, Str)]) -> Closing {
  clock = KitchenClock.at("UTC", moment(now)) else panic("that's a zone")
  var closing = Closing { clock, now: minute_of(moment(now)) }
  closing.stations["counter"] = Station {
    details: StationDetails { name: "Counter", closes: at("21:00") },
  }

  closing.stations["oven"] = Station {
    details: StationDetails { name: "Oven", closes: at("23:30") },
  }

  for (id, leaves) in crew { closing.shifts[id] = Shift { leaves: at(leaves) } }
  closing
}

pub fn job_at(station_id: Str, minutes: Minutes, from: Str? = none, holder: Text? = none) -> Job {
  Job {
    details: JobDetails { name: "A job", station_id, minutes, not_before: from.map(at) },
    holder,
  }
}

pub fn outline(closing: Closing) -> List<Text> {
  closing.plan().map(placed => {
    slot = placed.slot else return "{placed.task.id}: unplaced"
    (start, end) = (closing.clock.words(slot.start), closing.clock.words(slot.end))
    "{placed.task.id}: {slot.worker.id} {start} to {end}"
  })
}

test "a job can run past midnight" {
  var closing = closing_at("22:00", [("ann", "23:45"), ("bo", "00:30")])
  closing.jobs["brush"] = job_at("oven", 45)
  expect outline(closing) == ["brush: bo 11:30 PM to 12:15 AM"]
}

test "a job waits for the later of its station's time and its own" {
  var closing = closing_at("21:00", [("ann", "01:00")])
  closing.jobs["early"] = job_at("oven", 10, from: "22:00")
  closing.jobs["late"] = job_at("oven", 10, from: "00:10")
  expect outline(closing) == ["early: ann 11:30 PM to 11:40 PM", "late: ann 12:10 AM to 12:20 AM"]
}

test "a finished job isn't planned" {
  var closing = closing_at("21:00", [("ann", "22:00")])
  closing.jobs["wipe"] = Job {
    ..job_at("counter", 10),
    progress: :done(by: "ann", at: moment("21:00")),
  }

  expect outline(closing).is_empty()
}

fn started_at_nine(now: Str, station_id: Str) -> List<Text> {
  var closing = closing_at(now, [("ann", "00:30")])
  closing.jobs["wipe"] = Job {
    ..job_at(station_id, 20, holder: "ann"),
    progress: :started(moment("21:00")),
  }

  outline(closing)
}

test "a started job needs only what's left of it" {
  expect started_at_nine("21:15", "counter") == ["wipe: ann 9:15 PM to 9:20 PM"]
  expect started_at_nine("21:40", "counter") == ["wipe: ann 9:40 PM to 9:41 PM"]
}

test "a started job doesn't grow if the server's clock is set back" {
  var closing = closing_at("21:05", [("ann", "00:30")])
  closing.jobs["wipe"] = Job {
    ..job_at("counter", 20, holder: "ann"),
    progress: :started(moment("21:10")),
  }

  expect outline(closing) == ["wipe: ann 9:05 PM to 9:25 PM"]
}

test "a started job begins again if its station is back in use" {
  expect started_at_nine("21:15", "oven") == ["wipe: ann 11:30 PM to 11:50 PM"]
}

test "tonight's copy leaves out other nights, and has the crew in the order of their names" {
  var db = State {}
  for (day, id, name) in [(1, "1", "Cy"), (1, "2", "Ann"), (1, "3", "Bo"), (2, "4", "Al")] {
    db.names.put(id, name)
    db.shifts.put((time.Date { year: 2027, month: 3, day }, id), Shift { leaves: at("23:00") })
  }

  expect Closing.tonight(db, moment("21:00") + each(0h, 8h)).shifts.keys() == ["2", "3", "1"]
  expect Closing.tonight(db, moment("21:00") + 9h).shifts.keys() == ["4"]
}

// ## Against the plain model

// The plan, in the plain model's terms.
pub fn slots_of(closing: Closing) -> List<PlainSlot> {
  eleven = minute_of(moment_at(0))
  closing.plan().filter_map(placed => placed.slot.map(slot => PlainSlot {
    job: placed.task.id.to_int() else never,
    person: Name.from_name(slot.worker.id) else never,
    start: slot.start - eleven,
    end: slot.end - eleven,
  }))
}

// How many are shown as missing in each minute from now.
fn missing_of(closing: Closing) -> List<Int> {
  stretches = cover.shortages(closing)
  List.filled_by(100, ahead => stretches.sum(it => {
    is_in = (it.start?.minute else closing.now) <= closing.now + ahead < it.end.minute
    if is_in { it.missing } else { 0 }
  }))
}

fn blamed_on_cover(closing: Closing) -> List<Int> {
  plan = closing.plan()
  plan
    .filter(placed => placed.slot is none and closing.lacks_only_cover(plan, placed.task))
    .map(placed => placed.task.id.to_int() else never)
}

fn expect_as_modeled(night: DrawnNight) {
  (closing, model) = (night.closing(), PlainNight(night))
  expect slots_of(closing) == model.plan()
  expect blamed_on_cover(closing) == model.planned().but_for_cover
  expect missing_of(closing)
    == List.filled_by(100, ahead => model.lacking(drawn_nights.now + ahead))
}

test "on any night, the plan and the short minutes are as in the model" (night: DrawnNight) {
  expect_as_modeled(night)
}

test "crowded nights are planned as in the model" {
  var rng = random.new(1)
  for _ in 0..500 { expect_as_modeled(crowded_night(edit rng)) }
}

test "busy nights are planned as in the model, and cover often decides" {
  var rng = random.new(3), short = 0, unplaced = 0
  for _ in 0..500 {
    night = busy_night(edit rng)
    expect_as_modeled(night)
    if missing_of(night.closing()).sum() > 0 { short += 1 }
    if not PlainNight(night).planned().but_for_cover.is_empty() { unplaced += 1 }
  }

  expect 100 <= short <= 400 and unplaced >= 100
}
