import random
import time
import ./closing { closing_at, job_at, outline, slots_of }
import ./drawn_nights
import ./drawn_nights { DrawnNight, Stay, busy_night, crowded_night, moment_at }
import ./kitchen_clock { KitchenClock, at, minute_of }
import ./plain_night { PlainNight }
import ./state { Progress, Station, StationDetails }

fn verdicts(closing: Closing) -> List<Text> {
  closing.shifts.keys().map(id => match verdict(closing, closing.plan(), id) {
    :gone => "{id} has gone"
    :free_now => "{id} now"
    :free_at(when) => "{id} at {closing.clock.words(when.minute)}"
    :needed => "{id} is needed"
  })
}

test "either of two people can be spared, but not both" {
  var closing = closing_at("21:00", [("ann", "22:00"), ("bo", "22:00")])
  closing.jobs["wipe"] = job_at("counter", 30)
  closing.jobs["sweep"] = job_at("counter", 20)
  expect verdicts(closing) == ["ann now", "bo now"]
  expect verdicts(without(closing, "ann", closing.now)) == ["ann has gone", "bo at 9:50 PM"]
}

test "someone can go once the others have time for the rest of their jobs" {
  var closing = closing_at("21:00", [("ann", "22:00"), ("bo", "22:00")])
  for id in ["a", "b", "c", "d"] { closing.jobs[id] = job_at("counter", 20) }
  expect verdicts(closing) == ["ann at 9:20 PM", "bo at 9:20 PM"]
}

test "the only person who stays for the oven is needed, and a job that never fitted keeps nobody" {
  var closing = closing_at("21:00", [("ann", "22:00"), ("bo", "23:50")])
  closing.jobs["brush"] = job_at("oven", 20)
  closing.jobs["descale"] = job_at("oven", 90, from: "23:40")
  expect verdicts(closing) == ["ann now", "bo is needed"]
}

test "someone with no jobs can go, and someone whose job would push out another can't yet" {
  var closing = closing_at("21:00", [("ann", "21:30"), ("bo", "21:40"), ("cy", "21:05")])
  closing.jobs["claimed"] = job_at("counter", 20, holder: "ann")
  closing.jobs["later"] = job_at("counter", 30, from: "21:10")
  after = without(closing, "ann", closing.now)
  expect outline(after) == ["claimed: bo 9:00 PM to 9:20 PM", "later: unplaced"]
  expect verdicts(closing) == ["ann at 9:20 PM", "bo is needed", "cy now"]
}

test "someone who is sent home keeps only the claims that they have time for" {
  var closing = closing_at("21:00", [("ann", "00:30"), ("bo", "00:30")])
  closing.jobs["wipe"] = job_at("counter", 20, holder: "ann")
  closing.jobs["brush"] = job_at("oven", 20, holder: "ann")
  after = without(closing, "ann", closing.clock.minute(at("21:30")))
  expect after.jobs.values().map(job => job.holder) == [some(Text("ann")), none]
  expect moves(closing.plan(), after.plan(), "ann")
    == [Move { job_id: "brush", kind: :inherited, from: "ann", to: "bo" }]
}

test "someone who is sent home puts down a job that they can't finish, and keeps a shorter claim" {
  var closing = closing_at("21:00", [("ann", "00:30"), ("bo", "00:30")])
  closing.jobs["scrub"] = Job {
    ..job_at("counter", 40, holder: "ann"),
    progress: :started(Moment.from_seconds(closing.now * 60)),
  }

  closing.jobs["wipe"] = job_at("counter", 20, holder: "ann")
  after = without(closing, "ann", closing.clock.minute(at("21:30")))
  expect after.jobs.values().map(job => job.holder) == [none, some(Text("ann"))]
  expect outline(after) == ["wipe: ann 9:00 PM to 9:20 PM", "scrub: bo 9:00 PM to 9:40 PM"]
}

// Only an earlier release could have saved a start for a job that isn't available.
test "a job that's saved as started, but isn't under way, is kept like any other claim" {
  var closing = closing_at("21:00", [("ann", "00:30"), ("bo", "00:30")])
  progress = Progress.started(Moment.from_seconds(closing.now * 60))
  closing.jobs["scrub"] = Job { ..job_at("counter", 40, holder: "ann"), progress }
  closing.jobs["wipe"] = Job { ..job_at("counter", 20, from: "21:05", holder: "ann"), progress }
  after = without(closing, "ann", closing.clock.minute(at("21:30")))
  expect after.jobs.values().map(job => job.holder) == [none, some(Text("ann"))]
}

// Sending Ann home at 1:15 would mean the first 1:15, which is an hour before the job ends.
test "nobody is told to go at a time that the clock shows twice, unless the first will do" {
  now = time.parse("2027-11-07T00:45:00-04:00") else never
  clock = KitchenClock.at("America/New_York", now) else never
  var closing = Closing { ..closing_at("21:00", [("ann", "03:00")]), clock, now: minute_of(now) }
  for (minutes, answer) in [
    (30, "ann at 1:15 AM"), (90, "ann is needed"), (150, "ann at 2:15 AM"),
  ] {
    closing.jobs["brush"] = job_at("oven", minutes)
    expect verdicts(closing) == [answer]
  }
}

// Bo is on a job until the second 1:10, and sending Ann home at 1:15 would mean the first.
test "a time that the clock shows twice has to keep cover from the first" {
  now = time.parse("2027-11-07T00:45:00-04:00") else never
  clock = KitchenClock.at("America/New_York", now) else never
  var closing = Closing {
    ..closing_at("21:00", [("ann", "03:00"), ("bo", "03:00")]),
    clock,
    now: minute_of(now),
  }

  closing.stations["oven"] = Station {
    details: StationDetails { name: "Oven", closes: at("02:30"), people: 1 },
  }

  closing.jobs["scrub"] = Job { ..job_at("counter", 85, holder: "bo"), progress: :started(now) }
  expect verdicts(closing)[0] == "ann at 2:00 AM"
}

type Name = ann | bo | cy
type Offset = Int where 0 <= it <= 120
type Length = Int where 1 <= it <= 40
data DrawnJob { from: Offset, minutes: Length, holder: Name? }

test "on any night, someone who can go takes no job with them" (
  stays: [Offset; 3],
  jobs: List<DrawnJob>,
) {
  var closing = closing_at("21:00", [])
  for i, name in Name.all {
    closing.shifts[name.name] = Shift { leaves: closing.clock.time(closing.now + stays[i]).clock }
  }

  for i, drawn in jobs {
    var job = job_at("counter", drawn.minutes, holder: drawn.holder.map(name => Text(name.name)))
    job.details.not_before = closing.clock.time(closing.now + drawn.from).clock
    closing.jobs["{i}"] = job
  }

  minute = match verdict(closing, closing.plan(), "ann") {
    :free_now => closing.now
    :free_at(when) => when.minute
    :gone | :needed => return
  }

  for placed in without(closing, "ann", minute).plan() {
    match placed.slot {
      some(slot) => expect slot.worker.id != "ann" or slot.end <= minute
      none => expect closing.unplaced().has(placed.task.id) and placed.task.holder != "ann"
    }
  }
}

// ## Against the plain model

fn verdict_of(closing: Closing, person_id: Str) -> Text {
  match verdict(closing, closing.plan(), person_id) {
    :gone => "gone"
    :free_now => "now"
    :free_at(time) => "at {time.clock}"
    :needed => "needed"
  }
}

// Compares each person's verdict, and what sending each home that many minutes from now would do.
fn expect_as_modeled(night: DrawnNight, ahead: Int) {
  (closing, model, minute) = (night.closing(), PlainNight(night), drawn_nights.now + ahead)
  leaves = minute_of(moment_at(minute))
  for person in drawn_nights.crew {
    expect verdict_of(closing, person.name) == model.verdict(person)
    expect is_needed_for_cover(closing, person.name, leaves)
      == model.is_needed_for_cover(person, minute)
    expect slots_of(without(closing, person.name, leaves)) == model.sent_home(person, minute).plan()
    expect lost_if_freed(closing, person.name, leaves).sorted()
      == model.freed().lost(person, minute).map(job => Text("{job}"))
  }
}

test "on any night, who can go is as in the model" (night: DrawnNight, stays: Stay) {
  expect_as_modeled(night, stays * 5)
}

test "on crowded nights, who can go is as in the model, and each kind of answer comes up often" {
  var rng = random.new(1), answers = List<Text>()
  for _ in 0..500 {
    night = crowded_night(edit rng)
    expect_as_modeled(night, rng.below(40))
    answers.append(drawn_nights.crew.map(person => PlainNight(night).verdict(person)))
  }

  for kind in ["gone", "now", "at ", "needed"] {
    expect answers.count(answer => answer.starts_with(kind)) >= 50
  }
}

test "on busy nights, who can go is as in the model" {
  var rng = random.new(3)
  for _ in 0..500 {
    night = busy_night(edit rng)
    expect_as_modeled(night, rng.below(40))
  }
}
