// Work that's done on time leaves the rest of the plan alone, since a tie goes by the whole night's
// work.
import random
import test_tabs
import server/backend { fake_user }
import server/scenarios { wait }
import ./closing { Closing }
import ./drawn_nights
import ./drawn_nights { DrawnNight, busy_night, crowded_night, moment_at }
import ./helpers {
  Kitchen, Person, add_to_crew, claims, hire, move_leaving, open_kitchen, plan_seen_by, remove_jobs,
  schedule_seen_by, set_minutes, starts, texts, ticks, wait_until,
}
import ./kitchen_clock { Minute, minute_of }
import ./main { play }
import ./nights
import ./state { State }
import ./work

with scenarios

test "ticking a job off on time moves no other job, and keeps everyone who is needed"
    with test_tabs {
  play(() => {
    k = open_kitchen()
    remove_jobs(k.maria, [copy k.mixer])
    set_minutes(k.maria, k.mop, 40)
    move_leaving(k.ann, k.ann, "22:30", "23:00")
    move_leaving(k.bo, k.bo, "23:00", "22:30")
    starts(k.ann, k.scrape)
    rest: List<Text> = ["Brush oven: Bo 22:00-22:25", "Mop: Ann 22:15-22:55"]
    wait_until("21:19")
    expect plan_seen_by(k.ann)[1..] == rest

    wait_until("21:20")
    ticks(k.ann, k.scrape)
    expect plan_seen_by(k.ann)[1..] == rest
    expect texts(k.maria.client.open_tab("/"), ".verdict")
      == ["Can go at 10:55 PM", "Can go at 10:25 PM"]
  })
}

// Both leave at 11:00 and there's no mopping, so the oven goes to whoever has less work.
fn kitchen_with_a_tie() -> Kitchen {
  k = open_kitchen()
  remove_jobs(k.maria, [copy k.mop])
  move_leaving(k.ann, k.ann, "22:30", "23:00")
  k
}

test "a job that's under way counts for all its minutes in a tie" {
  play(() => {
    k = kitchen_with_a_tie()
    starts(k.ann, k.scrape)
    wait_until("21:10")
    starts(k.bo, k.mixer)
    expect plan_seen_by(k.bo)[2] == "Brush oven: Bo 22:00-22:25"
  })
}

test "a ticked job counts in a tie for whoever it shows as done by" {
  play(() => {
    k = kitchen_with_a_tie()
    ticks(k.bo, k.mixer)
    is_claimed = each(true, false)
    if is_claimed { claims(k.ann, k.scrape) }
    ticks(k.maria, k.scrape)
    expect plan_seen_by(k.bo)[2]
      == "Brush oven: {if is_claimed { "Bo" } else { "Ann" }} 22:00-22:25"
  })
}

test "undoing a tick takes that work away" {
  play(() => {
    k = kitchen_with_a_tie()
    ticks(k.ann, k.mixer)
    expect plan_seen_by(k.bo)[0] == "Scrape dough table: Bo 21:00-21:20"
    ticks(k.ann, k.mixer, is_done: false)
    expect plan_seen_by(k.bo)[0] == "Scrape dough table: Ann 21:00-21:20"
  })
}

test "removing a ticked job takes that work away, tonight and from the past night" with test_tabs {
  play(() => {
    k = kitchen_with_a_tie()
    ticks(k.ann, k.scrape)
    ticks(k.bo, k.mixer)
    expect plan_seen_by(k.bo).last() == "Brush oven: Bo 22:00-22:25"
    remove_jobs(k.maria, [copy k.scrape])
    expect plan_seen_by(k.bo).last() == "Brush oven: Ann 22:00-22:25"

    wait_until("07:00")
    tab = k.bo.client.open_tab("/nights/2027-03-01")
    expect texts(tab, ".past-jobs h2, .past-jobs li")
      == ["1 of 2 jobs done", "Brush oven Oven Not done", "Wash mixer Dough table Bo · 9:00 PM"]
    expect texts(tab, ".past-crew li div")
      == ["Ann Until 11:00 PM · 0 jobs", "Bo Until 11:00 PM · 1 job"]
  })
}

// Everyone starts any job that the plan gives them for now. Five minutes later, they tick off those
// that it said would end then.
fn keep_to_the_plan(people: [Person]) {
  for person in people {
    shown = schedule_seen_by(person)
    for job in shown.jobs {
      if job.status is :planned(turn) and turn.person.id == person.id and turn.start == shown.now {
        starts(person, job.id)
      }
    }
  }

  earlier = schedule_seen_by(people[0])
  wait(5m)
  for job in earlier.jobs {
    if job.status is :under_way(turn) and turn.end.minute == earlier.now.minute + 5 {
      person = people.first_where(it => it.id == turn.person.id) else never
      ticks(person, job.id)
    }
  }
}

test "a crew who keep to the typical list's plan each do the jobs that it first gave them" {
  play(() => {
    maria = hire("Maria", :manager)
    people = ["Ann", "Bo", "Cy", "Di"].map(name => hire(name, :crew))
    wait_until("20:30")
    maria.client.send(Server.nights.start(:typical))
    for i, leaves in ["22:00", "22:30", "23:00", "23:15"] { add_to_crew(maria, people[i], leaves) }
    expect plan_seen_by(maria).last() == "Mop the kitchen: Di 22:55-23:15"
    first = schedule_seen_by(maria)

    // Every job's times come in fives of minutes, and the last ends 165 minutes from now.
    for _ in 0..165 by 5 { keep_to_the_plan(people) }
    for i, job in schedule_seen_by(maria).jobs {
      expect first.jobs[i].status is :planned(turn)
        and job.status == :done(by: turn.person, at: turn.end)
    }
  })
}

// ## Drawn nights, played a minute at a time

// An unfinished job's place in the plan. The start is left out, since a started job's slot begins
// from now.
data Place { job_id: Text, person_id: Text?, end: Minute? }

fn places(tonight: Closing) -> List<Place> {
  tonight.plan().sorted_by(placed => placed.task.id[..]).map(placed => Place {
    job_id: placed.task.id,
    person_id: placed.slot?.worker.id,
    end: placed.slot?.end,
  })
}

// A drawn night may give someone two started jobs, or one that isn't available. The rules let no
// change save either, so here those are only claimed.
fn saved_by_the_rules(night: DrawnNight) -> State {
  var db = night.saved(), busy = Set<Text>()
  now = moment_at(drawn_nights.now)
  db.stop_unavailable_jobs(db.clock(now).date, now)
  for key in db.jobs.all().keys() {
    person_id = db.jobs.get(key)?.started_by() else continue
    if busy.has(person_id) {
      _ = db.jobs.update(key, job => { job.progress = :waiting })
    }

    busy.add(person_id)
  }

  db
}

// Returns how many there were.
fn tick_off_due_jobs(edit db: State, now: Moment) -> Int {
  var ticked = 0
  for id, job in Closing.tonight(db, now).jobs {
    if job.progress is :started(at) and minute_of(at) + job.details.minutes <= minute_of(now) {
      work.set_done(fake_user(job.holder else never), edit db, now, id, true)
      ticked += 1
    }
  }

  ticked
}

// Returns false if one of them was refused, which makes its person late.
fn start_due_jobs(edit db: State, now: Moment) -> Bool {
  loop {
    next = Closing.tonight(db, now).plan().first_where(placed => {
      not placed.task.is_under_way and placed.slot?.start == minute_of(now)
    }) else return true

    work.start(fake_user(next.slot?.worker.id else never), edit db, now, next.task.id) catch _ {
      return false
    }
  }
}

// Returns how many ticks left some of the plan to compare.
fn expect_steady(night: DrawnNight) -> Int {
  var db = saved_by_the_rules(night), compared = 0
  _ = tick_off_due_jobs(edit db, moment_at(drawn_nights.now))
  for minute in drawn_nights.now..120 {
    (earlier, now) = (moment_at(minute), moment_at(minute + 1))
    is_on_time = start_due_jobs(edit db, earlier)
    before = places(Closing.tonight(db, earlier))
    ticked = tick_off_due_jobs(edit db, now)
    if not is_on_time { continue }

    tonight = Closing.tonight(db, now)
    rest = before.filter(place => tonight.jobs.get(place.job_id)?.is_done() == false)
    expect places(tonight) == rest
    if rest.all(place => place.end is none) { break }
    compared += ticked
  }

  compared
}

test "on any night, if nobody is late, the rest of the plan is as it was a minute before" (
  night: DrawnNight,
) {
  _ = expect_steady(night)
}

test "on crowded and busy nights, many ticks leave the rest of the plan as it was" {
  var rng = random.new(6), compared = 0
  is_busy = each(false, true)
  for _ in 0..200 {
    compared += expect_steady(if is_busy { busy_night(edit rng) } else { crowded_night(edit rng) })
  }

  expect compared >= 200
}
