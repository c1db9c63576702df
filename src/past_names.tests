// Plays drawn series of nights and new names, and compares every past night with a plain record.
import calls { Edit }
import time
import time { Date }
import server/scenarios { wait }
import ./account
import ./crew
import ./helpers { Person, add_job, add_station, assigns, hire, ticks, wait_until }
import ./history
import ./kitchen_clock { at }
import ./main { play }
import ./nights
import ./people

with scenarios

// Cy never accepts his invitation, so he's renamed by being invited again.
type Who = maria | ann | cy
type Step = rename(Who) | wait_for_last_minute | next_night(has_list: Bool)
type Steps = List<Step> where it.size <= 10

data Names { maria: Text = "Maria", ann: Text = "Ann", cy: Text = "Cy" }

test "however people are renamed, each past night has the names that it ended with" (steps: Steps) {
  set_time_limit(2m)
  play(() => {
    (maria, ann) = (hire("Maria", :manager), hire("Ann", :crew))
    invite_cy(maria, "Cy")
    var names = Names {}, last_names = Map<Date, Names>()
    for i, step in [Step.next_night(true)] + steps + [Step.next_night(false)] {
      name: Text = "Name {i}"
      match step {
        :rename(:maria) => rename(maria, replace(edit names.maria, name), name)
        :rename(:ann) => rename(ann, replace(edit names.ann, name), name)
        :rename(:cy) => {
          invite_cy(maria, name)
          names.cy = name
        }
        :wait_for_last_minute => wait_until("05:59")
        :next_night(has_list) => {
          wait(1s)
          wait_until("06:00")
          if has_list { work_a_night(maria, ann) }
        }
      }

      if step is :next_night(true) or last_names.has(tonight()) { last_names[tonight()] = names }
      for date, expected in last_names {
        if date < tonight() { expect_names(ann, date, expected) }
      }
    }
  })
}

test "a name that's chosen before the first list is on it, even if its zone is a night behind" {
  play(() => {
    maria = hire("Maria", :manager)
    rename(maria, "Maria", "Mia")
    maria.client.send(Server.nights.start(:blank, "America/Los_Angeles"))
    wait_until("15:00")
    first = Date { year: 2027, month: 2, day: 28 }
    expect maria.client.send(Server.history.night(first)).started_by == "Mia"
  })
}

fn tonight() -> Date { time.date(Clock.now() - 6h) }

fn rename(person: Person, from: Text, to: Text) {
  _ = person.client.send(Server.account.rename(Edit.of(from, to)))
}

fn invite_cy(manager: Person, name: Text) {
  manager.client.send(Server.people.invite(name, "cy@example.com", :crew))
}

// Maria starts the list, Ann ticks off one job, and Cy leaves another undone.
fn work_a_night(maria: Person, ann: Person) {
  manager = maria.client
  manager.send(Server.nights.start(:blank))
  cy = manager.send(Server.people.list()).first_where(person => person.is_invited)?.id else never
  for id in [copy ann.id, copy cy] { manager.send(Server.crew.add(id, at("05:59"))) }

  floor = add_station(maria, "Floor", "06:00")
  ticks(ann, add_job(maria, "Sweep", floor, 1))
  assigns(maria, add_job(maria, "Mop", floor, 1), none, cy)
}

fn expect_names(viewer: Person, date: Date, names: Names) {
  night = viewer.client.send(Server.history.night(date))
  expect night.started_by == names.maria
  expect night.crew.map(shift => shift.name) == [copy names.ann, copy names.cy].sorted()
  expect night.jobs.filter_map(job => job.tick?.by) == [copy names.ann]
  expect night.jobs.filter_map(job => job.holder) == [copy names.cy]
}
