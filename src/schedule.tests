// The reason that's given for a job that doesn't fit.
import random
import server/backend { fake_user }
import server/scenarios
import ./drawn_nights
import ./drawn_nights { DrawnNight, busy_night, crowded_night, moment_at }
import ./helpers {
  claims, gives_back, kitchen_with_oven_taking, move_leaving, open_kitchen, plan_seen_by,
  remove_jobs, set_people, take_off_crew, wait_until,
}
import ./main { play }
import ./state { Shift }

with scenarios

test "a job that doesn't fit stays on the list, with the reason" {
  play(() => {
    k = open_kitchen()
    claims(k.ann, k.scrape)
    move_leaving(k.ann, k.ann, "22:30", "21:10")
    move_leaving(k.bo, k.bo, "23:00", "22:40")
    expect plan_seen_by(k.bo) == [
      "Scrape dough table: Ann has it, but leaves at 9:10 PM.",
      "Wash mixer: Bo 21:00-21:15",
      "Brush oven: Bo 22:00-22:25",
      "Mop: Everyone who stays late enough is busy.",
    ]

    wait_until("22:25")
    expect plan_seen_by(k.bo) == [
      "Scrape dough table: Ann has it, but left at 9:10 PM.",
      "Wash mixer: Bo 22:25-22:40",
      "Brush oven: Someone would have to stay until at least 10:50 PM.",
      "Mop: Someone would have to stay until at least 10:45 PM.",
    ]
  })
}

test "the time that someone would have to stay until is only the least that could do" {
  play(() => {
    k = open_kitchen()
    remove_jobs(k.maria, [copy k.scrape, copy k.mixer])
    take_off_crew(k.bo, k.bo, "23:00")
    expect plan_seen_by(k.ann)[1] == "Mop: Someone would have to stay until at least 10:35 PM."
    expect claims(k.ann, k.mop) fails e
      and e.message == "Ann doesn't have time for that before leaving at 10:30 PM."

    move_leaving(k.ann, k.ann, "22:30", "22:35")
    expect plan_seen_by(k.ann)[1] == "Mop: Everyone who stays late enough is busy."
    move_leaving(k.ann, k.ann, "22:35", "22:45")
    expect plan_seen_by(k.ann)[1] == "Mop: Ann 22:25-22:45"
  })
}

test "an unplaced job's reason names cover only if there'd otherwise be a gap for it" {
  play(() => {
    k = kitchen_with_oven_taking(1)
    claims(k.ann, k.scrape)
    set_people(k.maria, k.oven, 3)
    move_leaving(k.ann, k.ann, "22:30", "21:30")
    expect plan_seen_by(k.bo)[0] == "Scrape dough table: Ann has it, but is needed for cover."

    gives_back(k.ann, k.scrape)
    expect plan_seen_by(k.bo)[3] == "Mop: Everyone who stays late enough is busy."
    move_leaving(k.bo, k.bo, "23:00", "22:20")
    expect plan_seen_by(k.bo) == [
      "Scrape dough table: Bo 22:00-22:20",
      "Wash mixer: Whoever has time for it is needed for cover.",
      "Brush oven: Someone would have to stay until at least 10:25 PM.",
      "Mop: Someone would have to stay until at least 10:35 PM.",
    ]
  })
}

// ## On drawn nights

// Whether the job would fit if some one person stayed until that minute.
fn fits_with_a_stay(tonight: Closing, job_id: Str, until: Minute) -> Bool {
  tonight.shifts.keys().any(person_id => {
    var longer = copy tonight
    longer.shifts[person_id] = Shift { leaves: tonight.clock.time(until).clock }
    not longer.unplaced().has(job_id)
  })
}

// For each reason that names a time to stay until, returns whether that's enough.
fn expect_true_stays(night: DrawnNight) -> List<Bool> {
  db = night.saved()
  tonight = Closing.tonight(db, moment_at(drawn_nights.now))
  of(tonight, db, fake_user("ann")).jobs.filter_map(job => {
    :unplaced(reason) = job.status else return none
    if not reason.contains("stay until") { return none }

    minutes = List.filled_by(100, ahead => Minute(tonight.now + ahead))
    until = minutes.first_where(it => reason.ends_with(" {tonight.clock.words(it)}.")) else never
    is_enough = fits_with_a_stay(tonight, job.id, until)
    expect is_enough or reason.contains("until at least")
    expect not fits_with_a_stay(tonight, job.id, until - 1)
    some(is_enough)
  })
}

test "on any night, no shorter stay would do, and one that is too short says “at least”" (
  night: DrawnNight,
) {
  _ = expect_true_stays(night)
}

test "on crowded and busy nights, the stay that's named is often enough, and often not" {
  var rng = random.new(7), answers = List<Bool>()
  for _ in 0..1000 {
    answers.append(expect_true_stays(crowded_night(edit rng)))
    answers.append(expect_true_stays(busy_night(edit rng)))
  }

  for is_enough in [false, true] { expect answers.count(it => it == is_enough) >= 50 }
}
