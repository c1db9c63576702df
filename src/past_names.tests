// A night that's over keeps the names that people had when it ended.
import calls { Edit }
import test_tabs
import time { Date }
import server/scenarios { kill, start, wait }
import ./account
import ./crew
import ./helpers {
  Kitchen, Person, add_job, add_station, assigns, hire, kitchen_with_brush_claimed, plan_seen_by,
  texts, ticks, wait_until,
}
import ./history
import ./kitchen_clock { at }
import ./main { play }
import ./nights
import ./people

with scenarios

test "a night that's over keeps the names that people had when it ended" with test_tabs {
  play(() => {
    k = kitchen_with_brush_claimed()
    wait_until("22:15")
    ticks(k.ann, k.mop)
    wait_until("22:20")
    rename(k.ann, "Ann", "Annie")
    expect plan_seen_by(k.bo).has("Mop: done by Annie at 22:15")

    for (clock, from, to) in [("15:00", "Annie", "Bo"), ("14:59", "Bo", "Nan")] {
      wait_until(clock)
      rename(k.ann, from, to)
      expect_annie_on_first_night(k)
    }

    kill()
    start([])
    expect_annie_on_first_night(k)
  })
}

fn expect_annie_on_first_night(k: Kitchen) {
  tab = k.bo.client.open_tab("/nights/2027-03-01")
  expect texts(tab, ".past-crew li div")
    == ["Annie Until 10:30 PM · 1 job", "Bo Until 11:00 PM · 0 jobs"]

  jobs = texts(tab, ".past-jobs li")
  expect jobs.has("Brush oven Oven Claimed by Annie, not done")
    and jobs.has("Mop Oven Annie · 10:15 PM")
  tab.close()
}

test "a name that's chosen before the first list is on it, even if its zone is a night behind" {
  play(() => {
    maria = hire("Maria", :manager)
    rename(maria, "Maria", "Mia")
    maria.client.send(Server.nights.start(:blank, "America/Los_Angeles"))
    wait_until("15:00")
    first = Date { year: 2027, month: 2, day: 28 }
    expect maria.client.send(Server.history.night(first)).started_by == "Mia"
  })
}

fn rename(person: Person, from: Text, to: Text) {
  _ = person.client.send(Server.account.rename(Edit.of(from, to)))
}

// ## Drawn series of nights and new names, against a plain record

// Cy never accepts his invitation, so he's renamed by being invited again.
type Who = maria | ann | cy
type Step = rename(Who) | wait_for_last_minute | next_night(has_list: Bool)
type Steps = List<Step> where it.size <= 10

data Names { maria: Text = "Maria", ann: Text = "Ann", cy: Text = "Cy" }

test "however people are renamed, each past night has the names that it ended with" (steps: Steps) {
  set_time_limit(2m)
  play(() => {
    (maria, ann) = (hire("Maria", :manager), hire("Ann", :crew))
    invite_cy(maria, "Cy")
    var names = Names {}, last_names = Map<Date, Names>()
    for i, step in [Step.next_night(true)] + steps + [Step.next_night(false)] {
      name: Text = "Name {i}"
      match step {
        :rename(:maria) => rename(maria, replace(edit names.maria, name), name)
        :rename(:ann) => rename(ann, replace(edit names.ann, name), name)
        :rename(:cy) => {
          invite_cy(maria, name)
          names.cy = name
        }
        :wait_for_last_minute => wait_until("05:59")
        :next_night(has_list) => {
          wait(1s)
          wait_until("06:00")
          if has_list { work_a_night(maria, ann) }
        }
      }

      if step is :next_night(true) or last_names.has(tonight()) { last_names[tonight()] = names }
      for date, expected in last_names {
        if date < tonight() { expect_names(ann, date, expected) }
      }
    }
  })
}

fn tonight() -> Date { time.date(Clock.now() - 6h) }

fn invite_cy(manager: Person, name: Text) {
  manager.client.send(Server.people.invite(name, "cy@example.com", :crew))
}

// Maria starts the list, Ann ticks off one job, and Cy leaves another undone.
fn work_a_night(maria: Person, ann: Person) {
  manager = maria.client
  manager.send(Server.nights.start(:blank))
  cy = manager.send(Server.people.list()).first_where(person => person.is_invited)?.id else never
  for id in [copy ann.id, copy cy] { manager.send(Server.crew.add(id, at("05:59"))) }

  floor = add_station(maria, "Floor", "06:00")
  ticks(ann, add_job(maria, "Sweep", floor, 1))
  assigns(maria, add_job(maria, "Mop", floor, 1), none, cy)
}

fn expect_names(viewer: Person, date: Date, names: Names) {
  night = viewer.client.send(Server.history.night(date))
  expect night.started_by == names.maria
  expect night.crew.map(shift => shift.name) == [copy names.ann, copy names.cy].sorted()
  expect night.jobs.filter_map(job => job.tick?.by) == [copy names.ann]
  expect night.jobs.filter_map(job => job.holder) == [copy names.cy]
}
