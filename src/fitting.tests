// Which claims, starts and assignments are refused because they don't fit, and the reason that's
// given.
import calls { CallError }
import random
import server/backend { fake_user }
import ./closing { slots_of }
import ./drawn_nights { DrawnNight, Name, busy_night, crew, date, moment_at, now, tight_night }
import ./plain_night { PlainJob, PlainNight, Taking }
import ./work

// ## On drawn nights

fn taking_of(night: DrawnNight, job: PlainJob, person: Name, starts: Bool) -> Taking {
  var db = night.saved()
  (id, user, moment) = (Text("{job.id}"), fake_user(person.name), moment_at(now))
  {
    if starts {
      work.start(user, edit db, moment, id)
    } else if job.holder is not none {
      work.hand_over(edit db, moment, date, id, db.jobs.get((date, id)) else never, person.name)
    } else {
      work.claim_job(user, edit db, moment, id)
    }
  } catch CallError(e) {
    if e.message.contains("would be short") { return :short }
    if e.message.contains("doesn't have time") { return :no_time(e.message.contains("cover")) }
    for by in crew {
      for lost in 0..night.jobs.size {
        if e.message == "{by.name} has claimed “Job {lost}”, which would stop fitting." {
          return if by == person { :own_claim(lost) } else { :anothers_claim(by, lost) }
        }
      }
    }

    panic("it was refused for another reason")
  }

  :accepted
}

// Whether the request gets as far as asking if the job fits.
fn may_try(night: DrawnNight, job: PlainJob, person: Name, starts: Bool) -> Bool {
  if not starts { return job.holder != person }

  has_started = night.jobs.any(other => other.stage is :started(by, _) and by == person)
  not has_started and job.ready <= now and (job.holder else person) == person
}

test "on busy nights, claims, starts and assignments are refused just as in the model" {
  var rng = random.new(4), answers = List<Taking>()
  for _ in 0..500 {
    night = busy_night(edit rng)
    (model, person) = (PlainNight(night), crew[rng.below(3)])
    for job in model.jobs {
      for starts in [false, true] {
        if not may_try(night, job, person, starts) { continue }

        answer = model.taking(job, person, starts)
        expect taking_of(night, job, person, starts) == answer
        answers.push(answer)
      }
    }
  }

  for kind in [Taking.accepted, :short, :no_time(false), :no_time(true)] {
    expect answers.count(answer => answer == kind) >= 20
  }

  expect answers.count(answer => answer is :own_claim(_)) >= 20
  expect answers.count(answer => answer is :anothers_claim(..)) >= 20
}

// Has each person claim and start the jobs that the app's own plan gives them, and returns the
// answers. It doesn't ask the model what they should be.
fn expect_time_for_planned_jobs(night: DrawnNight) -> List<Taking> {
  var answers = List<Taking>()
  for slot in slots_of(night.closing()) {
    job = PlainNight(night).jobs.first_where(it => it.id == slot.job) else never
    for starts in [false, true] {
      if not may_try(night, job, slot.person, starts) { continue }

      answer = taking_of(night, job, slot.person, starts)
      expect answer is not :no_time(_)
      answers.push(answer)
    }
  }

  answers
}

test "on any night, nobody is told that they've no time for a job that's planned for them" (
  night: DrawnNight,
) {
  _ = expect_time_for_planned_jobs(night)
}

test "on busy and tight nights, a planned job is often refused, but never for lack of time" {
  var rng = random.new(8), answers = List<Taking>()
  for _ in 0..3000 {
    answers.append(expect_time_for_planned_jobs(busy_night(edit rng)))
    answers.append(expect_time_for_planned_jobs(tight_night(edit rng)))
  }

  expect answers.count(answer => answer is :own_claim(_)) >= 20
}
