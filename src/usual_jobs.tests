import random
import tasks
import test_tabs
import server/scenarios
import ./crew
import ./drawn_nights
import ./drawn_nights { DrawnNight, Name, busy_night, moment_at }
import ./helpers {
  Kitchen, Person, add_job, add_to_crew, assigns, board_seen_by, claims, copied_next_evening,
  describe, gives_back, hire, job_with_id, move_leaving, open_kitchen, plan_seen_by,
  schedule_seen_by, set_people, set_usual, starts, take_off_crew, texts, ticks,
}
import ./kitchen_clock { at }
import ./main { play }
import ./plain_night
import ./plain_night { Taking }
import ./work

with scenarios

// The usual kitchen, and Cy, who hasn't entered a leaving time.
fn kitchen_with_cy() -> (Kitchen, Person) {
  cy = hire("Cy", :crew)
  (open_kitchen(), cy)
}

// The plan's lines for the jobs that someone has claimed.
fn claimed(k: Kitchen) -> List<Text> {
  schedule_seen_by(k.ann).jobs.filter(job => job.holder is not none).map(describe)
}

fn crew_names(k: Kitchen) -> List<Text> { schedule_seen_by(k.ann).crew.map(it => it.name) }

test "someone's usual job becomes their claim when they join, or are added" with test_tabs {
  play(() => {
    (k, cy) = kitchen_with_cy()
    set_usual(k.maria, k.mop, cy.id)
    if each(true, false) {
      tab = cy.client.open_tab("/")
      tab.type("I leave at", "23:30")
      tab.click("Count me in")
      expect texts(tab, ".mine .job-status") == ["Claimed by Cy · 10:15 PM"]
    } else {
      add_to_crew(k.maria, cy, "23:30")
    }

    expect claimed(k) == ["Mop: Cy 22:15-22:35"]
    expect board_seen_by(k.bo).verdicts.get(k.bo.id) == :free_now

    set_usual(k.maria, k.mop, if each(true, false) { none } else { some(k.bo.id) })
    expect claimed(k) == ["Mop: Cy 22:15-22:35"]
  })
}

test "usual jobs are tried in order of availability, and only on joining" {
  play(() => {
    (k, cy) = kitchen_with_cy()
    for id in [copy k.mop, copy k.brush] { set_usual(k.maria, id, cy.id) }
    leaves = each("22:45", "22:40", "21:30")
    add_to_crew(cy, cy, leaves)
    expect crew_names(k) == ["Ann", "Bo", "Cy"]
    match leaves {
      "22:45" => expect claimed(k) == ["Brush oven: Cy 22:00-22:25", "Mop: Cy 22:25-22:45"]
      "22:40" => {
        expect claimed(k) == ["Brush oven: Cy 22:00-22:25"]
        expect plan_seen_by(cy)[3] == "Mop: Bo 22:15-22:35"
        move_leaving(cy, cy, "22:40", "23:30")
        expect claimed(k) == ["Brush oven: Cy 22:00-22:25"]
      }
      else => expect claimed(k).is_empty()
    }
  })
}

test "of two usual jobs that are available together, the longer is tried first" {
  play(() => {
    (k, cy) = kitchen_with_cy()
    for id in [copy k.mixer, copy k.scrape] { set_usual(k.maria, id, cy.id) }
    add_to_crew(cy, cy, "21:30")
    expect claimed(k) == ["Scrape dough table: Cy 21:00-21:20"]
    expect plan_seen_by(cy)[1] == "Wash mixer: Ann 21:00-21:15"
  })
}

test "a job that doesn't fit is passed over, and the older of two equal ones is tried first" {
  play(() => {
    (k, cy) = kitchen_with_cy()
    sweep = add_job(k.maria, "Sweep", k.dough_table, 15)
    for id in [sweep, copy k.mixer, copy k.scrape] { set_usual(k.maria, id, cy.id) }
    add_to_crew(cy, cy, "21:15")
    expect claimed(k) == ["Wash mixer: Cy 21:00-21:15"]
  })
}

test "a usual claim is given back or reassigned like any other, and joining again renews it" {
  play(() => {
    (k, cy) = kitchen_with_cy()
    set_usual(k.maria, k.mop, cy.id)
    add_to_crew(cy, cy, "23:30")
    gives_back(cy, k.mop)
    expect claimed(k).is_empty() and plan_seen_by(cy)[3] == "Mop: Bo 22:15-22:35"

    take_off_crew(cy, cy, "23:30")
    add_to_crew(cy, cy, "23:30")
    set_usual(k.maria, k.mixer, k.ann.id)
    expect claimed(k) == ["Mop: Cy 22:15-22:35"]

    assigns(k.maria, k.mop, cy.id, k.bo.id)
    expect claimed(k) == ["Mop: Bo 22:15-22:35"]
  })
}

test "someone who is needed for cover joins without their usual job" with test_tabs {
  play(() => {
    (k, cy) = kitchen_with_cy()
    people = each(2, 3)
    set_people(k.maria, k.oven, people)
    set_usual(k.maria, k.scrape, cy.id)
    add_to_crew(cy, cy, "21:45")
    expect crew_names(k) == ["Ann", "Bo", "Cy"]
    expect texts(cy.client.open_tab("/list"), ".headcount")[1] == "Takes {people} people to run"
    if people == 2 {
      expect claimed(k) == ["Scrape dough table: Cy 21:00-21:20"]
    } else {
      expect claimed(k).is_empty()
      expect plan_seen_by(cy)[0] == "Scrape dough table: Ann 22:00-22:20"
    }
  })
}

test "a usual job isn't claimed if that would push out someone else's claim" {
  play(() => {
    (k, cy) = kitchen_with_cy()
    set_people(k.maria, k.oven, 1)
    move_leaving(k.ann, k.ann, "22:30", "21:20")
    claims(k.ann, k.mixer)
    set_people(k.maria, k.oven, 2)
    set_usual(k.maria, k.scrape, cy.id)

    // Only one of the three can be spared. Cy's would go first, since it's the longer.
    add_to_crew(cy, cy, "21:20")
    expect claimed(k) == ["Wash mixer: Ann 21:00-21:15"]
  })
}

test "a usual job that's claimed, started or done is left as it is, even by a manager" {
  play(() => {
    (k, cy) = kitchen_with_cy()
    for id in [copy k.scrape, copy k.mixer, copy k.brush] { set_usual(k.maria, id, cy.id) }
    set_usual(k.maria, k.mop, k.maria.id)
    starts(k.ann, k.scrape)
    ticks(k.bo, k.mixer)
    claims(k.bo, k.brush)
    add_to_crew(if each(true, false) { cy } else { k.maria }, cy, "23:30")
    expect claimed(k) == ["Scrape dough table: Ann since 21:00", "Brush oven: Bo 22:00-22:25"]
    expect plan_seen_by(cy)[1] == "Wash mixer: done by Bo at 21:00"
  })
}

test "a copied usual job is free until its person joins" with test_tabs {
  play(() => {
    (k, cy) = kitchen_with_cy()
    set_usual(k.maria, k.mop, cy.id)
    if each(true, false) { add_to_crew(cy, cy, "23:30") }
    expect texts(copied_next_evening(k), ".usual") == ["Usually Cy"]
    expect claimed(k).is_empty()
    add_to_crew(cy, cy, "23:30")
    expect claimed(k) == ["Mop: Cy 22:15-22:35"]
  })
}

test "if someone claims a job as its usual person joins, one has it, and the joining succeeds" {
  play(() => {
    (k, cy) = kitchen_with_cy()
    set_usual(k.maria, k.mop, cy.id)
    simulate(only: [], () => {
      statuses = tasks.map_index(2, i => {
        if i == 0 {
          cy.client.post_call(Server.crew.add(cy.id, at("23:30"))).status()
        } else {
          k.bo.client.post_call(Server.work.claim_job(k.mop)).status()
        }
      })

      holder = job_with_id(k.ann, k.mop).holder?.name
      expect (statuses == [200, 200] and holder == "Bo")
        or (statuses == [200, 403] and holder == "Cy")
    })
  })
}

// ## Against the plain model

// Compares all of the jobs' rows once this person, who has just joined, has had their turns.
fn expect_joining_as_modeled(night: DrawnNight, person: Name) {
  var expected = copy night, db = night.saved()
  for (id, answer) in plain_night.joining(night, person) {
    if answer is :accepted { expected.jobs[id].stage = :claimed(person) }
  }

  claim_for(edit db, moment_at(drawn_nights.now), person.name)
  expect db.jobs.all().values() == expected.saved().jobs.all().values()
}

test "on any night, someone who joins gets the jobs that they do in the model" (night: DrawnNight) {
  for person in drawn_nights.crew { expect_joining_as_modeled(night, person) }
}

test "on busy nights, joining is as in the model, and each kind of answer comes up often" {
  var rng = random.new(5), answers = List<Taking>()
  for _ in 0..1000 {
    var night = busy_night(edit rng)
    person = drawn_nights.crew[rng.below(3)]
    for edit job in night.jobs {
      job.usual = if rng.below(4) > 0 { person } else { Name.all[rng.below(4)] }
      if job.stage is :claimed(by) | :started(by, _) and by == person { job.stage = :free }
    }

    expect_joining_as_modeled(night, person)
    answers.append(plain_night.joining(night, person).map(((_, answer)) => answer))
  }

  expect answers.count(answer => answer is :accepted) >= 20
  expect answers.count(answer => answer is :no_time(_)) >= 20
  expect answers.count(answer => answer is :anothers_claim(..)) >= 20
}
