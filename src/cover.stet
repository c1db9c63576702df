// Whether enough people are left to run the stations that are still in use.
import ../share/shortage { Shortage }
import ./closing { Closing }
import ./kitchen_clock { Minute }
import ./planner
import ./planner { Placement, Task }
import ./state { Headcount }

// The short stretches from now on, in order.
pub fn shortages(closing: Closing) -> List<Shortage> {
  claim lists_shortages(result, closing)

  var found = List<Shortage>()
  for ahead, extra in spare(closing, closing.shifts.keys()) {
    if extra >= 0 { continue }

    minute = closing.now + ahead
    end = closing.clock.time(minute + 1)
    if edit found.last() is some(last) and last.end.minute == minute and last.missing == -extra {
      last.end = end
    } else {
      start = if ahead == 0 { none } else { some(closing.clock.time(minute)) }
      found.push(Shortage { start, end, missing: -extra })
    }
  }

  found
}

// Whether any minute from `from` until this person is due to leave would be short without them.
pub fn depends_on(closing: Closing, person_id: Str, from: Minute) -> Bool {
  claim result == is_short_without(closing, person_id, from)

  due = closing.leaves(person_id) else return false
  for ahead, extra in spare(closing, closing.shifts.keys().filter(id => id != person_id)) {
    if extra < 0 and from <= closing.now + ahead < due { return true }
  }

  false
}

// How many more of these people are free than the stations need, for each minute from now until the
// last one that needs anyone closes. It allows for the jobs that are under way, and no others.
pub fn spare(closing: Closing, people: [Text]) -> List<Int> {
  claim every ahead, extra in result { extra == -missing(closing, people, closing.now + ahead) }
  claim every minute: Int {
    minute < closing.now + result.size or needed(closing, minute) == 0
  }

  posts = posts_of(closing)
  last = closings(closing).max() else return []
  spells = people.map(id => free_spell(closing, id))
  List.filled_by(last - closing.now, ahead => {
    minute = closing.now + ahead
    spells.count(spell => spell.from <= minute < spell.until)
      - posts.sum(post => if minute < post.closes { post.people } else { 0 })
  })
}

// When each station that's still in use, and needs people, closes.
pub fn closings(closing: Closing) -> List<Minute> {
  claim every minute: Minute { result.has(minute) == is_closing(closing, minute) }

  staffed = posts_of(closing).filter(post => post.people > 0 and post.closes > closing.now)
  staffed.map(post => post.closes)
}

data Post { closes: Minute, people: Headcount }

fn posts_of(closing: Closing) -> List<Post> {
  closing.stations.values().map(station => Post {
    closes: closing.clock.minute(station.closes()),
    people: station.details.people,
  })
}

// From when someone could run a station until they leave.
data Spell { from: Int, until: Int }

fn free_spell(closing: Closing, person_id: Str) -> Spell {
  claim every minute: Int {
    minute < closing.now
      or (result.from <= minute < result.until) == is_free(closing, person_id, minute)
  }

  until = closing.leaves(person_id) else panic("they're on the crew")
  Spell { from: closing.hands_free_at(person_id), until }
}

// ## What the claims mean

// The sum of the numbers of the stations that are in use in that minute.
pub spec fn needed(closing: Closing, minute: Int) -> Int {
  closing.stations.values().sum(station => {
    if minute < closing.clock.minute(station.closes()) { station.details.people } else { 0 }
  })
}

// Whether someone hasn't left by that minute, and isn't still on a job that's under way.
pub spec fn is_free(closing: Closing, person_id: Str, minute: Int) -> Bool {
  closing.leaves(person_id) is some(leaves)
    and minute < leaves
    and not closing.is_still_on_a_job(person_id, minute)
}

// By how many these people fall short of running the stations. It's only short if that's over 0.
pub spec fn missing(closing: Closing, people: [Text], minute: Int) -> Int {
  needed(closing, minute) - people.count(id => is_free(closing, id, minute))
}

pub spec fn is_short_without(closing: Closing, person_id: Str, from: Int) -> Bool {
  closing.leaves(person_id) is some(due) and any minute in max(from, closing.now)..due {
    missing(closing, closing.shifts.keys().filter(id => id != person_id), minute) > 0
  }
}

// Whether enough people are left on the stations in every minute in which the plan has a job that
// isn't under way.
pub spec fn is_kept(closing: Closing, plan: [Placement]) -> Bool {
  every minute: Int {
    if any placed in plan { placed.is_planned_for(minute) } {
      needed(closing, minute) <= closing.shifts.keys().count(id => {
        is_free(closing, id, minute) and not is_cleaning(plan, id, minute)
      })
    }
  }
}

spec fn is_cleaning(plan: [Placement], person_id: Str, minute: Int) -> Bool {
  any placed in plan {
    placed.is_planned_for(minute) and placed.slot?.worker.id == person_id
  }
}

// Whether each of the task's minutes would keep enough cover, given the jobs placed so far.
pub spec fn allows(closing: Closing, task: Task, start: Int, placed: [Placement]) -> Bool {
  task.is_under_way or every minute: Int {
    if start <= minute < start + task.minutes and needed(closing, minute) > 0 {
      missing(closing, closing.shifts.keys(), minute) + planner.cleaning(placed, minute) < 0
    }
  }
}

// Whether a station that needs people closes at that minute, which is still to come.
pub spec fn is_closing(closing: Closing, minute: Int) -> Bool {
  minute > closing.now and any station in closing.stations.values() {
    station.details.people > 0 and closing.clock.minute(station.closes()) == minute
  }
}

// Whether every short minute is in a stretch, and each minute of a stretch is as short as it says.
pub spec fn lists_shortages(stretches: [Shortage], closing: Closing) -> Bool {
  spec crew = closing.shifts.keys()
  (every minute: Int {
    if minute >= closing.now and missing(closing, crew, minute) > 0 {
      any stretch in stretches { includes(stretch, minute, closing.now) }
    }
  })
    and every stretch in stretches {
      stretch.missing > 0
        and stretch.end == closing.clock.time(stretch.end.minute)
        and (stretch.start?.minute else closing.now) < stretch.end.minute
        and (if stretch.start is some(start) {
          start == closing.clock.time(start.minute) and start.minute > closing.now
        })
        and every minute: Int {
          if includes(stretch, minute, closing.now) {
            stretch.missing == missing(closing, crew, minute)
          }
        }
    }
}

spec fn includes(stretch: Shortage, minute: Int, now: Minute) -> Bool {
  (stretch.start?.minute else now) <= minute < stretch.end.minute
}
