// Who can go home while stations still need people.
import test_tabs { css }
import server/scenarios { wait }
import ./helpers {
  Kitchen, Person, add_to_crew, claims, close_early, confirms, hire, kitchen_with_oven_taking,
  move_leaving, preview_of, schedule_seen_by, set_people, shortages_seen_by, starts, texts, ticks,
  wait_until,
}
import ./main { play }
import ./nights

with scenarios

const covering = "Needed for cover"

fn cards_seen_by(viewer: Person) -> List<Text> {
  tab = viewer.client.open_tab("/")
  answers = texts(tab, ".verdict, .covering")
  tab.close()
  answers
}

test "with one to spare, no card mentions cover" with test_tabs {
  play(() => {
    k = kitchen_with_oven_taking(1)
    expect cards_seen_by(k.ann) == ["Can go at 9:20 PM", "Can go at 10:45 PM"]
    expect shortages_seen_by(k.ann).is_empty()
    set_people(k.maria, k.oven, 0)
    expect cards_seen_by(k.ann) == ["Can go now", "Can go at 10:45 PM"]
  })
}

test "with none to spare, both are needed for cover until the oven closes" with test_tabs {
  play(() => {
    k = kitchen_with_oven_taking(2)
    expect cards_seen_by(k.ann) == ["Can go at 10:20 PM", covering, "Needed to the end", covering]
    expect shortages_seen_by(k.ann).is_empty()

    close_early(k.maria, k.oven)
    expect cards_seen_by(k.ann)[0] == "Can go now" and not cards_seen_by(k.ann).has(covering)
  })
}

test "in a kitchen that's short, someone with no job is needed until they've left" with test_tabs {
  play(() => {
    k = kitchen_with_oven_taking(3)
    move_leaving(k.ann, k.ann, "22:30", "21:30")
    expect cards_seen_by(k.bo) == ["Needed to the end", covering, "Needed to the end", covering]
    wait_until("21:30")
    expect cards_seen_by(k.bo) == ["Needed to the end", covering, "Gone home"]
  })
}

test "a station's closing is tried, and a shortage before it keeps nobody later" with test_tabs {
  play(() => {
    k = kitchen_with_oven_taking(1)
    starts(k.ann, k.scrape)
    claims(k.bo, k.mixer)
    wait_until("21:05")
    set_people(k.maria, k.oven, 2)
    expect shortages_seen_by(k.bo) == ["The kitchen is short by 1 from now to 9:20 PM."]
    expect cards_seen_by(k.bo) == ["Can go at 10:00 PM", covering, "Can go at 10:35 PM", covering]
  })
}

// Ann runs the oven until Bo finishes, at 9:20.
fn kitchen_with_bo_scraping() -> Kitchen {
  k = kitchen_with_oven_taking(1)
  ticks(k.bo, k.mixer)
  starts(k.bo, k.scrape)
  k
}

test "someone who covers for a started job can go at the next quarter hour" with test_tabs {
  play(() => {
    k = kitchen_with_bo_scraping()
    expect cards_seen_by(k.ann) == ["Can go at 9:30 PM", covering, "Can go at 10:35 PM"]
  })
}

test "on the typical list, one of four cleans at a time, and nobody can go yet" with test_tabs {
  play(() => {
    maria = hire("Maria", :manager)
    people = [hire("Ann", :crew), hire("Bo", :crew), hire("Cyrus", :crew), copy maria]
    wait_until("21:10")
    maria.client.send(Server.nights.start(:typical))
    for i, leaves in ["22:30", "23:15", "23:00", "23:30"] { add_to_crew(maria, people[i], leaves) }

    expect cards_seen_by(maria)
      == ["Can go at 9:35 PM", "Can go at 10:15 PM", "Can go at 10:15 PM", "Can go at 10:30 PM"]
    shown = schedule_seen_by(maria)
    turns = shown.jobs.filter_map(job => if job.status is :planned(turn) {
      some(copy turn)
    } else {
      none
    })

    expect turns.size == 13 and shown.shortages.is_empty()
    for minute in shown.now.minute..shown.now.minute + 50 {
      expect turns.count(turn => turn.start.minute <= minute < turn.end.minute) <= 1
    }
  })
}

// ## Previews

const has_changed = "The plan has changed since that preview. Check it again first."

fn kitchen_with_only_the_oven_left() -> Kitchen {
  k = kitchen_with_oven_taking(2)
  for id in [copy k.scrape, copy k.mixer] { ticks(k.maria, id) }
  k
}

test "a preview that loses no job shows the shortage, and may still be confirmed" with test_tabs {
  play(() => {
    k = kitchen_with_only_the_oven_left()
    expect cards_seen_by(k.ann)[0] == "Can go at 10:00 PM"
    tab = k.maria.client.open_tab("/send-home/{k.ann.id}")
    expect texts(tab, ".answer p, .shortages p, .inherited li div, .lost p, .shortage") == [
      "Ann is needed for cover.",
      "The kitchen would be short by 1 from now to 10:00 PM.",
      "Bo: Brush oven 10:00 PM to 10:25 PM · was Ann",
      "Every job would still get done.",
      "Short by 1",
    ]

    wait_until("21:01")
    tab.click("Send Ann home now")
    expect texts(tab, ".shortages p") == ["The kitchen is short by 1 from now to 10:00 PM."]
  })
}

test "a preview outlasts a passing minute, but not a change to its stretches" {
  play(() => {
    k = kitchen_with_only_the_oven_left()
    shown = preview_of(k, k.ann)
    wait_until("21:01")
    if each(true, false) { return confirms(k.maria, shown) }

    set_people(k.maria, k.oven, each(1, 3))
    expect confirms(k.maria, shown) fails e and e.message == has_changed
  })
}

test "a preview tests cover from the very minute that it's for" with test_tabs {
  play(() => {
    k = kitchen_with_bo_scraping()
    tab = k.maria.client.open_tab("/send-home/{k.ann.id}")
    tab.type("Or at", "21:20")
    expect texts(tab, ".answer p, .shortages p") == ["Ann can be spared at 9:20 PM."]
    tab.type("Or at", "21:19")
    expect texts(tab, ".answer p, .shortages p")
      == ["Ann is needed for cover.", "The kitchen would be short by 1 from 9:19 PM to 9:20 PM."]
  })
}

test "a preview outlasts a stretch that begins or ends while it's open" with test_tabs {
  play(() => {
    k = kitchen_with_only_the_oven_left()
    wait_until("21:57")
    tab = k.maria.client.open_tab("/send-home/{k.ann.id}?at=21:58")
    expect texts(tab, ".shortages p")
      == ["The kitchen would be short by 1 from 9:58 PM to 10:00 PM."]
    wait_until(each("21:58", "21:59", "22:00"))
    wait(45s)
    tab.click("Send Ann home now")
    expect texts(tab, ".leaves")[1].starts_with("Went home early")
  })
}

test "if a stretch changes under a manager's finger, they have to press again" with test_tabs {
  play(() => {
    k = kitchen_with_only_the_oven_left()
    tab = k.maria.client.open_tab("/send-home/{k.ann.id}")
    set_people(k.maria, k.oven, 3)
    wait(2s)
    tab.click("Send Ann home now")
    expect tab.has_text(css("body"), "has changed since")
    tab.click("Send Ann home now")
    expect texts(tab, ".shortages p") == ["The kitchen is short by 2 from now to 10:00 PM."]
  })
}

test "a preview doesn't outlast a stretch that grows as a job runs over" {
  play(() => {
    k = kitchen_with_bo_scraping()
    wait_until("21:25")
    shown = preview_of(k, k.ann)
    wait_until("21:26")
    expect confirms(k.maria, shown) fails e and e.message == has_changed
  })
}

test "a preview lists a stretch that isn't its person's doing, and still spares them"
    with test_tabs {
  play(() => {
    k = kitchen_with_only_the_oven_left()
    set_people(k.maria, k.oven, 3)
    tab = k.maria.client.open_tab("/send-home/{k.ann.id}?at=22:00")
    expect texts(tab, ".answer p, .shortages p")
      == ["Ann can be spared at 10:00 PM.", "The kitchen would be short by 1 from now to 10:00 PM."]
  })
}
