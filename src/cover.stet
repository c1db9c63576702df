// Whether enough people are left to run the stations that are still in use.
import ../share/shortage { Shortage }
import ./closing { Closing }
import ./kitchen_clock { Minute }
import ./planner
import ./planner { Placement, Task }
import ./state { Headcount }

// The short stretches from now on, in order.
pub fn shortages(closing: Closing) -> List<Shortage> {
  claim lists_shortages(result, closing)

  var found = List<Shortage>()
  extras = spare(closing, closing.shifts.keys())
  for ahead, extra in extras {
    invariant every stretch in found {
      is_accurate(stretch, closing) and stretch.end.minute <= closing.now + ahead
    }

    invariant every i in 0..ahead {
      extras[i] >= 0 or any stretch in found { stretch.includes(closing.now + i, closing.now) }
    }

    if extra >= 0 { continue }

    minute = closing.now + ahead
    end = closing.clock.time(minute + 1)
    if edit found.last() is some(last) and last.end.minute == minute and last.missing == -extra {
      last.end = end
    } else {
      start = if ahead == 0 { none } else { some(closing.clock.time(minute)) }
      found.push(Shortage { start, end, missing: -extra })
    }
  }

  found
}

// Whether any minute from `from` until this person is due to leave would be short without them.
pub fn depends_on(closing: Closing, person_id: Str, from: Minute) -> Bool {
  claim result == is_short_without(closing, person_id, from)

  due = closing.leaves(person_id) else return false
  for ahead, extra in spare(closing, closing.shifts.keys().filter(id => id != person_id)) {
    if extra < 0 and from <= closing.now + ahead < due { return true }
  }

  false
}

// How many more of these people are free than the stations need, for each minute from now until the
// last one that needs anyone closes. It allows for the jobs that are under way, and no others.
pub fn spare(closing: Closing, people: [Text]) -> List<Int> {
  claim every ahead, extra in result { extra == -missing(closing, people, closing.now + ahead) }
  claim every minute: Int {
    minute < closing.now + result.size or needed(closing, minute) == 0
  }

  claim every minute in closing.now..closing.now + result.size { needed(closing, minute) > 0 }

  wanted = demand(closing)
  var extras = wanted.map(count => -count)
  prove every minute in closing.now..closing.now + wanted.size {
    wanted[minute - closing.now] == needed(closing, minute)
  }

  for done, id in people {
    invariant extras.size == wanted.size
    invariant every ahead, extra in extras {
      extra == -missing(closing, people[..done], closing.now + ahead)
    }

    count_in(edit extras, closing, id)
    prove every minute in closing.now..closing.now + wanted.size {
      missing(closing, people[..done + 1], minute)
        == missing(closing, people[..done], minute) - Int(is_free(closing, id, minute))
    } by {
      one_more(closing, people, done, minute)
    }
  }

  extras
}

// How many people the stations need in each minute from now, until they need nobody.
fn demand(closing: Closing) -> List<Int> {
  claim every ahead, count in result { count == needed(closing, closing.now + ahead) and count > 0 }
  claim every minute: Int {
    minute < closing.now + result.size or needed(closing, minute) == 0
  }

  posts = posts_of(closing)
  last = closings(closing).max() else closing.now
  prove every post in posts { post.people == 0 or post.closes <= last }
  prove every minute: Int { minute < last or needed(closing, minute) == 0 } by {
    prove needed(closing, minute)
      == posts.sum(post => if minute < post.closes { post.people } else { 0 })
  }

  var counts = List<Int>()
  for minute in closing.now..last {
    invariant counts.size == minute - closing.now
    invariant every ahead, count in counts {
      count == needed(closing, closing.now + ahead) and count > 0
    }

    wanted = posts.sum(post => if minute < post.closes { post.people } else { 0 })
    prove wanted == needed(closing, minute)
    prove wanted > 0
    counts.push(wanted)
  }

  counts
}

// Adds one for each minute in which this person could run a station.
fn count_in(edit extras: List<Int>, closing: Closing, person_id: Str) {
  claim extras.size == (old extras).size
  claim every ahead, extra in old extras {
    extras[ahead] == extra + Int(is_free(closing, person_id, closing.now + ahead))
  }

  leaves = closing.leaves(person_id) else panic("they're on the crew")
  first = closing.hands_free_at(person_id) - closing.now
  for ahead in first..min(leaves - closing.now, extras.size) { extras[ahead] += 1 }
}

// When each station that's still in use, and needs people, closes.
pub fn closings(closing: Closing) -> List<Minute> {
  claim every minute: Minute { result.has(minute) == is_closing(closing, minute) }

  staffed = posts_of(closing).filter(post => post.people > 0 and post.closes > closing.now)
  staffed.map(post => post.closes)
}

data Post { closes: Minute, people: Headcount }

fn posts_of(closing: Closing) -> List<Post> {
  closing.stations.values().map(station => Post {
    closes: closing.clock.minute(station.closes()),
    people: station.details.people,
  })
}

// ## What the claims mean

// The sum of the numbers of the stations that are in use in that minute.
pub spec fn needed(closing: Closing, minute: Int) -> Int {
  closing.stations.values().sum(station => {
    if minute < closing.clock.minute(station.closes()) { station.details.people } else { 0 }
  })
}

// Whether someone hasn't left by that minute, and isn't still on a job that's under way. A count
// needs a test that can't panic, which is why this says that the clock returns.
pub spec fn is_free(closing: Closing, person_id: Str, minute: Int) -> Bool {
  closing.shifts.get(person_id) is some(shift)
    and closing.clock.minute(shift.leaves) returns _
    and minute < closing.clock.minute(shift.leaves)
    and not closing.is_still_on_a_job(person_id, minute)
}

// By how many these people fall short of running the stations. It's only short if that's over 0.
pub spec fn missing(closing: Closing, people: [Text], minute: Int) -> Int {
  needed(closing, minute) - people.count(id => is_free(closing, id, minute))
}

// Whether the rest of the crew fall short in any minute from `from` until this person's time.
pub spec fn is_short_without(closing: Closing, person_id: Str, from: Int) -> Bool {
  closing.leaves(person_id) is some(due) and any minute in max(from, closing.now)..due {
    missing(closing, closing.shifts.keys().filter(id => id != person_id), minute) > 0
  }
}

// Whether enough people are left on the stations in every minute in which the plan has a job that
// isn't under way.
pub spec fn is_kept(closing: Closing, plan: [Placement]) -> Bool {
  every minute: Int {
    if any placed in plan { placed.is_planned_for(minute) } {
      needed(closing, minute) <= closing.shifts.keys().count(id => {
        is_free(closing, id, minute) and not is_cleaning(plan, id, minute)
      })
    }
  }
}

spec fn is_cleaning(plan: [Placement], person_id: Str, minute: Int) -> Bool {
  any placed in plan {
    placed.is_planned_for(minute) and placed.slot?.worker.id == person_id
  }
}

// Whether each of the task's minutes would keep enough cover, given the jobs placed so far.
pub spec fn allows(closing: Closing, task: Task, start: Int, placed: [Placement]) -> Bool {
  task.is_under_way or every minute: Int {
    if start <= minute < start + task.minutes and needed(closing, minute) > 0 {
      missing(closing, closing.shifts.keys(), minute) + planner.cleaning(placed, minute) < 0
    }
  }
}

// Whether a station that needs people closes at that minute, which is still to come.
pub spec fn is_closing(closing: Closing, minute: Int) -> Bool {
  minute > closing.now and any station in closing.stations.values() {
    station.details.people > 0 and closing.clock.minute(station.closes()) == minute
  }
}

// Whether every short minute is in a stretch, and each minute of a stretch is as short as it says.
pub spec fn lists_shortages(stretches: [Shortage], closing: Closing) -> Bool {
  (every minute: Int {
    if minute >= closing.now and missing(closing, closing.shifts.keys(), minute) > 0 {
      any stretch in stretches { stretch.includes(minute, closing.now) }
    }
  }) and every stretch in stretches { is_accurate(stretch, closing) }
}

spec fn is_accurate(stretch: Shortage, closing: Closing) -> Bool {
  stretch.missing > 0
    and stretch.end == closing.clock.time(stretch.end.minute)
    and (stretch.start?.minute else closing.now) < stretch.end.minute
    and (if stretch.start is some(start) {
      start == closing.clock.time(start.minute) and start.minute > closing.now
    })
    and every minute: Int {
      if stretch.includes(minute, closing.now) {
        stretch.missing == missing(closing, closing.shifts.keys(), minute)
      }
    }
}

// ## Lemmas

proof fn one_more(closing: Closing, people: [Text], done: Int, minute: Int) {
  require 0 <= done < people.size
  claim people[..done + 1].count(id => is_free(closing, id, minute))
    == people[..done].count(id => is_free(closing, id, minute))
      + Int(is_free(closing, people[done], minute))
}

// Each job takes one person at most from the stations.
proof fn jobs_take_one_each(closing: Closing, crew: [Text], plan: [Placement], minute: Int) {
  require crew.all_distinct(id => id)
  claim crew.count(id => is_free(closing, id, minute) and not is_cleaning(plan, id, minute))
    >= crew.count(id => is_free(closing, id, minute)) - planner.cleaning(plan, minute)

  if plan.size > 0 {
    spec (rest, placed) = (plan[..plan.size - 1], plan[plan.size - 1])
    jobs_take_one_each(closing, crew, rest, minute)
    prove every id: Text {
      is_cleaning(plan, id, minute)
        == (is_cleaning(rest, id, minute)
          or (placed.is_planned_for(minute) and placed.slot?.worker.id == id))
    }

    if placed.is_planned_for(minute)
        and any at in 0..crew.size { placed.slot?.worker.id == crew[at] } {
      spec at = crew.find_where(id => placed.slot?.worker.id == id) else never
      count_differs_at(
        crew,
        at,
        id => is_free(closing, id, minute) and not is_cleaning(plan, id, minute),
        id => is_free(closing, id, minute) and not is_cleaning(rest, id, minute),
      )
    } else {
      count_same(
        crew,
        id => is_free(closing, id, minute) and not is_cleaning(plan, id, minute),
        id => is_free(closing, id, minute) and not is_cleaning(rest, id, minute),
      )
    }
  }
}

pub proof fn spare_keeps_cover(closing: Closing, plan: [Placement], extras: [Int]) {
  require every ahead, extra in extras {
    extra == -missing(closing, closing.shifts.keys(), closing.now + ahead)
      and planner.cleaning(plan, closing.now + ahead) <= max(0, extra)
  }

  require every minute: Int {
    minute < closing.now + extras.size or needed(closing, minute) == 0
  }

  require every placed in plan {
    if placed.slot is some(slot) { slot.start >= closing.now }
  }

  claim is_kept(closing, plan)

  prove every minute: Int {
    if any placed in plan { placed.is_planned_for(minute) } {
      needed(closing, minute) <= closing.shifts.keys().count(id => {
        is_free(closing, id, minute) and not is_cleaning(plan, id, minute)
      })
    }
  } by {
    jobs_take_one_each(closing, closing.shifts.keys(), plan, minute)
  }
}
