// How the plan keeps people on the stations, and what's shown when the kitchen is short.
import test_tabs { css }
import server/scenarios { wait }
import ./helpers {
  claims, close_early, kitchen_with_oven_taking, move_leaving, plan_seen_by, set_people,
  shortages_seen_by, starts, take_off_crew, texts, ticks, wait_until,
}
import ./main { play }

with scenarios

// ## The plan

test "one person cleans while the other runs the oven, unless it takes nobody" {
  play(() => {
    k = kitchen_with_oven_taking(1)
    expect plan_seen_by(k.ann) == [
      "Scrape dough table: Ann 21:00-21:20",
      "Wash mixer: Bo 21:20-21:35",
      "Brush oven: Bo 22:00-22:25",
      "Mop: Bo 22:25-22:45",
    ]

    set_people(k.maria, k.oven, 0)
    expect plan_seen_by(k.ann)[1] == "Wash mixer: Bo 21:00-21:15"
  })
}

test "nobody cleans until an oven that takes everyone closes" {
  play(() => {
    k = kitchen_with_oven_taking(each(2, 3))
    expect plan_seen_by(k.ann) == [
      "Scrape dough table: Ann 22:00-22:20",
      "Wash mixer: Bo 22:00-22:15",
      "Brush oven: Bo 22:15-22:40",
      "Mop: Bo 22:40-23:00",
    ]

    close_early(k.maria, k.oven)
    plan = plan_seen_by(k.ann)
    expect plan.has("Brush oven: Ann 21:00-21:25")
      and plan.has("Scrape dough table: Bo 21:00-21:20")
  })
}

test "a job that's under way carries on when the kitchen becomes short, and a claim waits" {
  play(() => {
    k = kitchen_with_oven_taking(1)
    starts(k.ann, k.scrape)
    expect starts(k.bo, k.mixer) fails e
      and e.message == "“Wash mixer” can't start now, since the kitchen would be short of cover."
    claims(k.bo, k.mixer)
    expect plan_seen_by(k.bo)[1] == "Wash mixer: Bo 21:20-21:35"

    wait_until("21:05")
    set_people(k.maria, k.oven, 2)
    expect plan_seen_by(k.bo)[..2]
      == ["Scrape dough table: Ann since 21:00", "Wash mixer: Bo 22:00-22:15"]
  })
}

// ## Short stretches

test "everyone sees each short stretch, and cover doesn't refuse a leaving time" with test_tabs {
  play(() => {
    k = kitchen_with_oven_taking(3)
    viewer = [copy k.maria, copy k.ann, copy k.bo][each(0..3)]
    expect shortages_seen_by(viewer) == ["The kitchen is short by 1 from now to 10:00 PM."]

    move_leaving(k.ann, k.ann, "22:30", "21:30")
    expect shortages_seen_by(viewer) == [
      "The kitchen is short by 1 from now to 9:30 PM.",
      "The kitchen is short by 2 from 9:30 PM to 10:00 PM.",
    ]

    wait_until("21:59")
    expect shortages_seen_by(viewer) == ["The kitchen is short by 2 from now to 10:00 PM."]
    wait_until("22:00")
    expect shortages_seen_by(viewer).is_empty()
  })
}

test "a shortage is shown with nobody on the crew, until its station closes early" with test_tabs {
  play(() => {
    k = kitchen_with_oven_taking(2)
    take_off_crew(k.ann, k.ann, "22:30")
    take_off_crew(k.bo, k.bo, "23:00")
    tab = k.ann.client.open_tab("/")
    expect texts(tab, ".shortages p, .takes, .shortage")
      == ["The kitchen is short by 2 from now to 10:00 PM.", "2", "Short by 2"]

    close_early(k.maria, k.oven)
    wait(2s)
    expect tab.count(css(".shortages, .timeline")) == 0
  })
}

test "someone on a job that doesn't fit isn't cover, and isn't missed twice" with test_tabs {
  play(() => {
    k = kitchen_with_oven_taking(1)
    starts(k.ann, k.scrape)
    move_leaving(k.ann, k.ann, "22:30", "21:10")
    expect shortages_seen_by(k.bo).is_empty()
    set_people(k.maria, k.oven, 2)
    expect shortages_seen_by(k.bo) == ["The kitchen is short by 1 from now to 10:00 PM."]
  })
}

test "the timeline gives a station's number even if every job comes after it closes"
    with test_tabs {
  play(() => {
    k = kitchen_with_oven_taking(2)
    for id in [copy k.scrape, copy k.mixer] { ticks(k.ann, id) }
    expect texts(k.bo.client.open_tab("/"), ".station-lane .label, .takes, .shortage, .shortages")
      == ["Oven", "2"]
  })
}
