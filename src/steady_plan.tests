// Work that's done on time leaves the rest of the plan alone, since a tie goes by the whole night's
// work.
import test_tabs
import server/scenarios { wait }
import ./board { plan_seen_by }
import ./helpers { Kitchen, Person, add_to_crew, hire, move_leaving, open_kitchen, remove_jobs }
import ./helpers { set_minutes, texts, wait_until }
import ./main { play }
import ./nights
import ./schedule { Schedule }
import ./work

with scenarios

test "ticking a job off on time moves no other job, and keeps everyone who is needed"
    with test_tabs {
  play(() => {
    k = open_kitchen()
    remove_jobs(k.maria, [copy k.mixer])
    set_minutes(k.maria, k.mop, 40)
    move_leaving(k.ann, k.ann, "22:30", "23:00")
    move_leaving(k.bo, k.bo, "23:00", "22:30")
    k.ann.client.send(Server.work.start(k.dough))
    rest: List<Text> = ["Brush oven: Bo 22:00-22:25", "Mop: Ann 22:15-22:55"]
    wait_until("21:19")
    expect plan_seen_by(k.ann.client)[1..] == rest

    wait_until("21:20")
    k.ann.client.send(Server.work.set_done(k.dough, true))
    expect plan_seen_by(k.ann.client)[1..] == rest
    expect texts(k.maria.client.open_tab("/"), ".verdict")
      == ["Can go at 10:55 PM", "Can go at 10:25 PM"]
  })
}

// Both leave at 11:00 and there's no mopping, so the oven goes to whoever has less work.
fn kitchen_with_a_tie() -> Kitchen {
  k = open_kitchen()
  remove_jobs(k.maria, [copy k.mop])
  move_leaving(k.ann, k.ann, "22:30", "23:00")
  k
}

test "a job that's under way counts for all its minutes in a tie" {
  play(() => {
    k = kitchen_with_a_tie()
    k.ann.client.send(Server.work.start(k.dough))
    wait_until("21:10")
    k.bo.client.send(Server.work.start(k.mixer))
    expect plan_seen_by(k.bo.client)[2] == "Brush oven: Bo 22:00-22:25"
  })
}

test "a ticked job counts in a tie for whoever it shows as done by" {
  play(() => {
    k = kitchen_with_a_tie()
    k.bo.client.send(Server.work.set_done(k.mixer, true))
    is_claimed = each(true, false)
    if is_claimed { k.ann.client.send(Server.work.claim_job(k.dough)) }
    k.maria.client.send(Server.work.set_done(k.dough, true))
    expect plan_seen_by(k.bo.client)[2]
      == "Brush oven: {if is_claimed { "Bo" } else { "Ann" }} 22:00-22:25"
  })
}

test "undoing a tick takes that work away" {
  play(() => {
    k = kitchen_with_a_tie()
    k.ann.client.send(Server.work.set_done(k.mixer, true))
    expect plan_seen_by(k.bo.client)[0] == "Scrape dough table: Bo 21:00-21:20"
    k.ann.client.send(Server.work.set_done(k.mixer, false))
    expect plan_seen_by(k.bo.client)[0] == "Scrape dough table: Ann 21:00-21:20"
  })
}

fn schedule_seen_by(person: Person) -> Schedule {
  (person.client.send(Server.board.tonight()) else panic("there's no list")).schedule
}

// Ticks off this person's job if it's due, or starts the one that the plan gives them for now.
fn keep_to_the_plan(person: Person, may_start: Bool) {
  shown = schedule_seen_by(person)
  for job in shown.jobs {
    match job.status {
      :under_way(turn)
        if turn.person.id == person.id
          and turn.start.minute + job.details.minutes == shown.now.minute =>
            person.client.send(Server.work.set_done(job.id, true))
      :planned(turn) if may_start and turn.person.id == person.id and turn.start == shown.now =>
        person.client.send(Server.work.start(job.id))
      else => {}
    }
  }
}

test "a crew who keep to the typical list's plan each do the jobs that it first gave them" {
  play(() => {
    maria = hire("Maria", :manager)
    people = ["Ann", "Bo", "Cy", "Di"].map(name => hire(name, :crew))
    wait_until("20:30")
    maria.client.send(Server.nights.start(:typical))
    for i, leaves in ["22:00", "22:30", "23:00", "23:15"] { add_to_crew(maria, people[i], leaves) }
    expect plan_seen_by(maria.client).last() == "Mop the kitchen: Di 22:55-23:15"
    first = schedule_seen_by(maria)

    // Every job's times come in fives of minutes, and the last ends 165 minutes from now.
    for _ in 0..=165 by 5 {
      for may_start in [false, true] {
        for person in people { keep_to_the_plan(person, may_start) }
      }

      wait(5m)
    }

    for i, job in schedule_seen_by(maria).jobs {
      expect first.jobs[i].status is :planned(turn)
        and job.status == :done(by: turn.person, at: turn.end)
    }
  })
}
