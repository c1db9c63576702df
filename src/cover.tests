// When the kitchen is short, through the page.
import test_tabs { css }
import server/scenarios { wait }
import ./helpers {
  close_early, kitchen_with_oven_taking, move_leaving, set_people, shortages_seen_by, starts,
  take_off_crew, texts, ticks, wait_until,
}
import ./main { play }

with scenarios

test "everyone sees each short stretch, and cover doesn't refuse a leaving time" with test_tabs {
  play(() => {
    k = kitchen_with_oven_taking(3)
    viewer = [copy k.maria, copy k.ann, copy k.bo][each(0..3)]
    expect shortages_seen_by(viewer) == ["The kitchen is short by 1 from now to 10:00 PM."]

    move_leaving(k.ann, k.ann, "22:30", "21:30")
    expect shortages_seen_by(viewer) == [
      "The kitchen is short by 1 from now to 9:30 PM.",
      "The kitchen is short by 2 from 9:30 PM to 10:00 PM.",
    ]

    wait_until("21:59")
    expect shortages_seen_by(viewer) == ["The kitchen is short by 2 from now to 10:00 PM."]
    wait_until("22:00")
    expect shortages_seen_by(viewer).is_empty()
  })
}

test "a shortage is shown with nobody on the crew, until its station closes early" with test_tabs {
  play(() => {
    k = kitchen_with_oven_taking(2)
    take_off_crew(k.ann, k.ann, "22:30")
    take_off_crew(k.bo, k.bo, "23:00")
    tab = k.ann.client.open_tab("/")
    expect texts(tab, ".shortages p, .takes, .shortage")
      == ["The kitchen is short by 2 from now to 10:00 PM.", "2", "Short by 2"]

    close_early(k.maria, k.oven)
    wait(2s)
    expect tab.count(css(".shortages, .timeline")) == 0
  })
}

test "someone on a job that doesn't fit isn't cover, and isn't missed twice" with test_tabs {
  play(() => {
    k = kitchen_with_oven_taking(1)
    starts(k.ann, k.scrape)
    move_leaving(k.ann, k.ann, "22:30", "21:10")
    expect shortages_seen_by(k.bo).is_empty()
    set_people(k.maria, k.oven, 2)
    expect shortages_seen_by(k.bo) == ["The kitchen is short by 1 from now to 10:00 PM."]
  })
}

test "the timeline gives a station's number even if every job comes after it closes"
    with test_tabs {
  play(() => {
    k = kitchen_with_oven_taking(2)
    for id in [copy k.scrape, copy k.mixer] { ticks(k.ann, id) }
    expect texts(k.bo.client.open_tab("/"), ".station-lane .label, .takes, .shortage, .shortages")
      == ["Oven", "2"]
  })
}
