// Whether what an unplaced job's reason asks of the crew is true.
import random
import server/backend { fake_user }
import ./drawn_nights
import ./drawn_nights { DrawnNight, busy_night, crowded_night, moment_at }
import ./state { Shift }

// Whether the job would fit if some one person stayed until that minute.
fn fits_with_a_stay(tonight: Closing, job_id: Str, until: Minute) -> Bool {
  tonight.shifts.keys().any(person_id => {
    var longer = copy tonight
    longer.shifts[person_id] = Shift { leaves: tonight.clock.time(until).clock }
    not longer.unplaced().has(job_id)
  })
}

// For each reason that names a time to stay until, returns whether that's enough.
fn expect_true_stays(night: DrawnNight) -> List<Bool> {
  db = night.saved()
  tonight = Closing.tonight(db, moment_at(drawn_nights.now))
  of(tonight, db, fake_user("ann")).jobs.filter_map(job => {
    :unplaced(reason) = job.status else return none
    if not reason.contains("stay until") { return none }

    minutes = List.filled_by(100, ahead => Minute(tonight.now + ahead))
    until = minutes.first_where(it => reason.ends_with(" {tonight.clock.words(it)}.")) else never
    is_enough = fits_with_a_stay(tonight, job.id, until)
    expect is_enough or reason.contains("until at least")
    expect not fits_with_a_stay(tonight, job.id, until - 1)
    some(is_enough)
  })
}

test "on any night, no shorter stay would do, and one that is too short says “at least”" (
  night: DrawnNight,
) {
  _ = expect_true_stays(night)
}

test "on crowded and busy nights, the stay that's named is often enough, and often not" {
  var rng = random.new(7), answers = List<Bool>()
  for _ in 0..1000 {
    answers.append(expect_true_stays(crowded_night(edit rng)))
    answers.append(expect_true_stays(busy_night(edit rng)))
  }

  for is_enough in [false, true] { expect answers.count(it => it == is_enough) >= 50 }
}
