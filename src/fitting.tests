// Which claims, starts and assignments are refused because they don't fit, and the reason that's
// given.
import calls { CallError }
import random
import tasks
import test_tabs { css }
import server/backend { fake_user }
import server/scenarios { wait }
import ./closing { slots_of }
import ./drawn_nights { DrawnNight, Name, busy_night, crew, date, moment_at, now, tight_night }
import ./helpers {
  add_job, add_station, add_to_crew, assigns, claims, hire, kitchen_with_no_crew,
  kitchen_with_oven_taking, move_leaving, open_kitchen, plan_seen_by, remove_jobs, set_minutes,
  starts, texts, ticks, wait_until,
}
import ./main { play }
import ./plain_night { PlainJob, PlainNight, Taking }
import ./work

with scenarios

// ## Time

test "nobody gets a job that they don't have time for, or that squeezes out one of theirs" {
  play(() => {
    k = open_kitchen()
    no_time = "Ann doesn't have time for that before leaving at 10:30 PM."
    expect claims(k.ann, k.mop) fails e and e.message == no_time
    expect assigns(k.maria, k.mop, none, k.ann.id) fails e and e.message == no_time
    expect claims(k.maria, k.mop) fails e and e.message == "Enter a leaving time for Maria first."

    // The oven fits by itself, from 10:00 to 10:25, but would push the mop to 10:45.
    move_leaving(k.ann, k.ann, "22:30", "22:40")
    claims(k.ann, k.mop)
    expect claims(k.ann, k.brush) fails e
      and e.message == "Ann has claimed “Mop”, which would stop fitting."
  })
}

test "nobody starts a job that they can't finish, or that squeezes out one of theirs" {
  play(() => {
    k = open_kitchen()
    wait_until("21:50")
    claims(k.ann, k.brush)
    expect starts(k.ann, k.scrape) fails e
      and e.message == "Ann has claimed “Brush oven”, which would stop fitting."
    starts(k.ann, k.mixer)  // It ends at 10:05, which just leaves time for the oven.

    wait_until("22:41")
    expect starts(k.bo, k.scrape) fails e and e.message.starts_with("Bo doesn't have time")
    expect starts(k.maria, k.scrape) fails e
      and e.message == "Enter a leaving time for Maria first."
  })
}

test "a claim that has stopped fitting doesn't keep someone from another job" {
  play(() => {
    k = open_kitchen()
    claims(k.ann, k.brush)
    move_leaving(k.ann, k.ann, "22:30", "22:00")
    claims(k.ann, k.scrape)
  })
}

test "a job can't be given to someone who has no leaving time, or who has left" with test_tabs {
  play(() => {
    k = kitchen_with_no_crew()
    remove_jobs(k.maria, [copy k.scrape, copy k.mixer, copy k.mop])
    tab = k.maria.client.open_tab("/")
    expect texts(tab, ".job-status") == ["Doesn't fit. Nobody has entered a leaving time."]
    expect tab.count(css(".timeline")) == 0
    expect assigns(k.maria, k.brush, none, k.ann.id) fails e
      and e.message == "Enter a leaving time for Ann first."

    add_to_crew(k.ann, k.ann, "22:30")
    add_to_crew(k.bo, k.bo, "21:00")
    wait(2s)
    expect tab.count(css(".timeline")) == 1
    tab.visit("/list")
    tab.click("Options for Brush oven")
    expect tab.is_visible("Give to Ann") and not tab.is_visible("Give to Bo")
    expect assigns(k.maria, k.brush, none, k.bo.id) fails e
      and e.message == "Bo doesn't have time for that before leaving at 9:00 PM."
  })
}

// ## Cover

const mixer_is_short = "“Wash mixer” can't start now, since the kitchen would be short of cover."

test "a job can't be started while everyone is needed, but can be ticked off" {
  play(() => {
    k = kitchen_with_oven_taking(each(2, 3))
    expect starts(k.ann, k.scrape) fails e
      and e.message
        == "“Scrape dough table” can't start now, since the kitchen would be short of cover."
    ticks(k.ann, k.scrape)
  })
}

test "a job can't be started if even its last minute would be short" {
  play(() => {
    k = kitchen_with_oven_taking(1)
    move_leaving(k.ann, k.ann, "22:30", "21:14")
    expect starts(k.bo, k.mixer) fails e and e.message == mixer_is_short
    move_leaving(k.ann, k.ann, "21:14", "21:15")
    starts(k.bo, k.mixer)
  })
}

test "the claim of whoever leaves first goes first, and a start can't push it out" {
  play(() => {
    k = kitchen_with_oven_taking(1)
    move_leaving(k.ann, k.ann, "22:30", "21:20")
    claims(k.bo, k.scrape)
    claims(k.ann, k.mixer)
    expect plan_seen_by(k.bo)[..2]
      == ["Scrape dough table: Bo 22:00-22:20", "Wash mixer: Ann 21:00-21:15"]
    expect starts(k.bo, k.scrape) fails e
      and e.message == "Ann has claimed “Wash mixer”, which would stop fitting."
  })
}

test "a job can't be claimed or assigned over someone else's claim, unless it's taken from them" {
  play(() => {
    k = kitchen_with_oven_taking(1)
    claims(k.bo, k.scrape)
    move_leaving(k.ann, k.ann, "22:30", "21:30")
    move_leaving(k.bo, k.bo, "23:00", "21:45")
    bos = "Bo has claimed “Scrape dough table”, which would stop fitting."
    expect claims(k.ann, k.mixer) fails e and e.message == bos
    expect assigns(k.maria, k.mixer, none, k.ann.id) fails e and e.message == bos

    move_leaving(k.ann, k.ann, "21:30", "22:30")
    claims(k.bo, k.mixer)
    move_leaving(k.ann, k.ann, "22:30", "21:30")
    assigns(k.maria, k.mixer, k.bo.id, k.ann.id)
    expect plan_seen_by(k.bo)[..2]
      == ["Scrape dough table: Bo has it, but is needed for cover.", "Wash mixer: Ann 21:00-21:15"]
  })
}

test "someone who only lacks time for a claim because of cover is told so" {
  play(() => {
    k = kitchen_with_oven_taking(2)
    move_leaving(k.ann, k.ann, "22:30", "22:10")
    expect claims(k.ann, k.mixer) fails e
      and e.message
        == "Ann doesn't have time for that before leaving at 10:10 PM, and is needed for cover."
  })
}

test "of two people who start at once while one has to cover, exactly one does" {
  play(() => {
    k = kitchen_with_oven_taking(1)
    simulate(only: [], () => {
      rivals = [(copy k.ann.client, copy k.scrape), (copy k.bo.client, copy k.mixer)]
      replies = tasks.map_index(2, i => rivals[i].0.post_call(Server.work.start(rivals[i].1)))
      expect replies.map(reply => reply.status()).sorted() == [200, 400]
    })
  })
}

test "someone who is needed for cover is told why they can't start" with test_tabs {
  play(() => {
    tab = kitchen_with_oven_taking(2).ann.client.open_tab("/list")
    tab.click("Start Scrape dough table")
    expect tab.is_visible(
      "“Scrape dough table” can't start now, since the kitchen would be short of cover."
    )
    expect texts(tab, ".job-status")[0] == "Planned for Ann · 10:00 PM"
  })
}

// ## Which claim is named

test "someone who can't claim a job that's planned for them is told which claim is in the way" {
  play(() => {
    k = kitchen_with_oven_taking(2)
    remove_jobs(k.maria, [copy k.scrape, copy k.brush, copy k.mop])
    set_minutes(k.maria, k.mixer, 30)
    tables = add_job(k.maria, "Tables", add_station(k.maria, "Dining room", "20:30"), 15)
    move_leaving(k.ann, k.ann, "22:30", "22:20")
    move_leaving(k.bo, k.bo, "23:00", "22:00")
    add_to_crew(k.maria, hire("Di", :crew), "21:35")
    claims(k.ann, k.mixer)
    expect plan_seen_by(k.ann) == ["Tables: Ann 22:00-22:15", "Wash mixer: Ann 21:00-21:30"]

    anns = "Ann has claimed “Wash mixer”, which would stop fitting."
    expect claims(k.ann, tables) fails e and e.message == anns
    expect assigns(k.maria, tables, none, k.ann.id) fails e and e.message == anns

    starts(k.ann, k.mixer)
    claims(k.ann, tables)
    expect plan_seen_by(k.ann) == ["Tables: Ann 22:00-22:15", "Wash mixer: Ann since 21:00"]
  })
}

test "a start names the first of its person's claims that it would push out, before anyone else's" {
  play(() => {
    k = kitchen_with_oven_taking(1)
    bins = add_job(k.maria, "Bins", k.dough_table, 5)
    sink = add_job(k.maria, "Sink", k.dough_table, 10)
    set_minutes(k.maria, k.scrape, 30)
    claims(k.bo, k.mixer)
    for id in [bins, sink] { claims(k.ann, id) }
    move_leaving(k.bo, k.bo, "23:00", "21:30")
    move_leaving(k.ann, k.ann, "22:30", "21:31")
    expect plan_seen_by(k.ann)[1..4]
      == ["Wash mixer: Bo 21:00-21:15", "Bins: Ann 21:25-21:30", "Sink: Ann 21:15-21:25"]

    // All three would stop fitting.
    expect starts(k.ann, k.scrape) fails e
      and e.message == "Ann has claimed “Sink”, which would stop fitting."
  })
}

// ## On drawn nights

fn taking_of(night: DrawnNight, job: PlainJob, person: Name, starts: Bool) -> Taking {
  var db = night.saved()
  (id, user, moment) = (Text("{job.id}"), fake_user(person.name), moment_at(now))
  {
    if starts {
      work.start(user, edit db, moment, id)
    } else if job.holder is not none {
      work.hand_over(edit db, moment, date, id, db.jobs.get((date, id)) else never, person.name)
    } else {
      work.claim_job(user, edit db, moment, id)
    }
  } catch CallError(e) {
    if e.message.contains("would be short") { return :short }
    if e.message.contains("doesn't have time") { return :no_time(e.message.contains("cover")) }
    for by in crew {
      for lost in 0..night.jobs.size {
        if e.message == "{by.name} has claimed “Job {lost}”, which would stop fitting." {
          return if by == person { :own_claim(lost) } else { :anothers_claim(by, lost) }
        }
      }
    }

    panic("it was refused for another reason")
  }

  :accepted
}

// Whether the request gets as far as asking if the job fits.
fn may_try(night: DrawnNight, job: PlainJob, person: Name, starts: Bool) -> Bool {
  if not starts { return job.holder != person }

  has_started = night.jobs.any(other => other.stage is :started(by, _) and by == person)
  not has_started and job.ready <= now and (job.holder else person) == person
}

test "on busy nights, claims, starts and assignments are refused just as in the model" {
  var rng = random.new(4), answers = List<Taking>()
  for _ in 0..500 {
    night = busy_night(edit rng)
    (model, person) = (PlainNight(night), crew[rng.below(3)])
    for job in model.jobs {
      for starts in [false, true] {
        if not may_try(night, job, person, starts) { continue }

        answer = model.taking(job, person, starts)
        expect taking_of(night, job, person, starts) == answer
        answers.push(answer)
      }
    }
  }

  for kind in [Taking.accepted, :short, :no_time(false), :no_time(true)] {
    expect answers.count(answer => answer == kind) >= 20
  }

  expect answers.count(answer => answer is :own_claim(_)) >= 20
  expect answers.count(answer => answer is :anothers_claim(..)) >= 20
}

// Has each person claim and start the jobs that the app's own plan gives them, and returns the
// answers. It doesn't ask the model what they should be.
fn expect_time_for_planned_jobs(night: DrawnNight) -> List<Taking> {
  var answers = List<Taking>()
  for slot in slots_of(night.closing()) {
    job = PlainNight(night).jobs.first_where(it => it.id == slot.job) else never
    for starts in [false, true] {
      if not may_try(night, job, slot.person, starts) { continue }

      answer = taking_of(night, job, slot.person, starts)
      expect answer is not :no_time(_)
      answers.push(answer)
    }
  }

  answers
}

test "on any night, nobody is told that they've no time for a job that's planned for them" (
  night: DrawnNight,
) {
  _ = expect_time_for_planned_jobs(night)
}

test "on busy and tight nights, a planned job is often refused, but never for lack of time" {
  var rng = random.new(8), answers = List<Taking>()
  for _ in 0..3000 {
    answers.append(expect_time_for_planned_jobs(busy_night(edit rng)))
    answers.append(expect_time_for_planned_jobs(tight_night(edit rng)))
  }

  expect answers.count(answer => answer is :own_claim(_)) >= 20
}
