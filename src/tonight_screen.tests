// The first screen, through the page.
import test_tabs { BoundingBox, BrowserTab, css }
import server/scenarios { wait }
import ./helpers {
  Person, add_job, add_station, add_to_crew, choose, claims, hire, kitchen_with_oven_taking,
  move_leaving, open_kitchen, schedule_seen_by, starts, take_off_crew, texts, wait_until,
}
import ./kitchen_clock { at }
import ./main { play }
import ./nights

with scenarios

test "each card says when its person can go, and what they'll do until then" with test_tabs {
  play(() => {
    tab = open_kitchen().ann.client.open_tab("/")
    expect texts(tab, ".person h3") == ["Ann (you)", "Bo"]
    expect texts(tab, ".leaves") == ["Leaves at 10:30 PM", "Leaves at 11:00 PM"]
    expect texts(tab, ".verdict") == ["Can go now", "Can go at 10:45 PM"]
    expect texts(tab, ".turns li")
      == ["9:00 PM Scrape dough table", "9:00 PM Wash mixer", "10:00 PM Brush oven", "10:25 PM Mop"]
    expect not tab.is_visible("Change when Bo leaves") and not tab.is_visible("Add someone")
  })
}

test "someone joins the crew, corrects their time, and then drops out" with test_tabs {
  play(() => {
    _ = open_kitchen()
    tab = hire("Cy", :crew).client.open_tab("/")
    tab.type("I leave at", "11:30")
    tab.click("Count me in")
    expect tab.is_visible("11:30 AM has already passed.")
    tab.type("I leave at", "23:30")
    tab.click("Count me in")
    expect texts(tab, ".verdict") == ["Can go now", "Can go now", "Can go now"]

    tab.click("Change when Cy leaves")
    tab.type("Leaves at", "00:15")
    tab.click("Save")
    expect texts(tab, ".leaves")[2] == "Leaves at 12:15 AM"

    tab.click("Change when Cy leaves")
    tab.click("Not closing tonight after all")
    expect tab.count(css(".person")) == 2 and tab.is_visible("Count me in")
  })
}

// It's 6:00 AM in New York, on the Saturday when the clocks will jump from 2:00 to 3:00.
fn kitchen_before_the_jump() -> (Person, Person) {
  wait(12 * 24h + 2h)
  (maria, ann) = (hire("Maria", :manager), hire("Ann", :crew))
  maria.client.send(Server.nights.set_zone("America/New_York"))
  maria.client.send(Server.nights.start(:blank))
  (maria, ann)
}

test "a leaving time that the clocks skip can still be changed" with test_tabs {
  play(() => {
    (_, ann) = kitchen_before_the_jump()
    tab = ann.client.open_tab("/")
    tab.type("I leave at", "02:30")
    tab.click("Count me in")
    expect texts(tab, ".leaves") == ["Leaves at 3:00 AM"]

    tab.click("Change when Ann leaves")
    tab.type("Leaves at", "23:00")
    tab.click("Save")
    expect texts(tab, ".leaves") == ["Leaves at 11:00 PM"]
  })
}

test "whatever time was saved, a manager can change it or remove its row" with test_tabs {
  set_time_limit(3m)
  play(() => {
    (maria, ann) = kitchen_before_the_jump()
    half_hours = List.filled_by(24, hour => Text("{hour.zero_pad(2)}:30"))
    saved = each(half_hours + ["06:00", "05:59", "22:30:15", "22:30:15.250"])
    add_to_crew(ann, ann, saved)
    _ = add_job(maria, "Brush", add_station(maria, "Oven", saved), 20, not_before: saved)
    tab = maria.client.open_tab("/")
    tab.click("Change when Ann leaves")
    if each(true, false) {
      tab.click("Not closing tonight after all")
      expect tab.count(css(".person")) == 0
      return
    }

    tab.type("Leaves at", "23:00")
    tab.click("Save")
    tab.visit("/list")
    for (row, item, field, clock) in [
      ("Oven", "Edit station", "Closes at", "22:00"),
      ("Brush", "Edit job", "Not before", "22:40"),
    ] {
      choose(tab, row, item)
      tab.type(field, clock)
      tab.click("Save")
    }

    shown = schedule_seen_by(ann)
    expect [shown.stations[0].closes.clock, shown.jobs[0].ready.clock, shown.crew[0].leaves.clock]
      == ["22:00", "22:40", "23:00"].map(at)
  })
}

test "a manager adds someone, and whoever has left goes to the end" with test_tabs {
  play(() => {
    k = open_kitchen()
    wait_until("22:30")
    tab = k.maria.client.open_tab("/")
    tab.click("Add someone")
    expect texts(tab, "option") == ["Choose someone", "Maria", "Owner"]
    tab.type("Who", "Owner")
    tab.type("Leaves at", "23:45")
    tab.click("Add to crew")
    expect texts(tab, ".person h3") == ["Bo", "Owner", "Ann"]
    expect texts(tab, ".leaves")[2] == "Left at 10:30 PM"
      and texts(tab, ".verdict")[2] == "Gone home"
  })
}

test "the totals and someone's own jobs follow their work" with test_tabs {
  play(() => {
    tab = open_kitchen().bo.client.open_tab("/")
    expect texts(tab, ".totals dd") == ["0 of 4", "1 h 20 min", "10:45 PM"]
    expect texts(tab, ".mine .job-name") == ["Wash mixer", "Brush oven", "Mop"]

    tab.click("Start Wash mixer")
    wait_until("21:11")
    wait(30s)
    expect texts(tab, ".totals dd") == ["0 of 4", "1 h 9 min", "10:45 PM"]
    tab.click(css(".mine [aria-label='Wash mixer']"))
    expect texts(tab, ".totals dd") == ["1 of 4", "1 h 5 min", "10:45 PM"]
    expect not texts(tab, ".mine .job-name").has("Wash mixer")
  })
}

test "a claimed job that stops fitting is shown to everyone" with test_tabs {
  play(() => {
    k = open_kitchen()
    claims(k.ann, k.brush)
    move_leaving(k.ann, k.ann, "22:30", "22:00")
    for client in [copy k.ann.client, copy k.bo.client, copy k.maria.client] {
      expect texts(client.open_tab("/"), ".unplaced .job-name, .unplaced .job-status")
        == ["Brush oven", "Doesn't fit. Ann has it, but leaves at 10:00 PM."]
    }
  })
}

test "everyone sees a job that doesn't fit, and the night isn't called all done" with test_tabs {
  play(() => {
    k = open_kitchen()
    tab = k.ann.client.open_tab("/")
    expect tab.count(css(".unplaced")) == 0 and tab.is_visible("All done by")

    move_leaving(k.bo, k.bo, "23:00", "22:30")
    wait(2s)
    expect texts(tab, ".unplaced h2, .unplaced .job-name") == ["1 job doesn't fit", "Mop"]
    expect texts(tab, ".totals dt")[2] == "Last job ends"
      and texts(tab, ".totals dd")[2] == "10:25 PM"
  })
}

test "the jobs that don't fit are still shown once the last person drops out" with test_tabs {
  play(() => {
    k = open_kitchen()
    take_off_crew(k.bo, k.bo, "23:00")
    tab = k.maria.client.open_tab("/")
    expect texts(tab, ".unplaced h2") == ["1 job doesn't fit"]

    take_off_crew(k.ann, k.ann, "22:30")
    wait(2s)
    expect texts(tab, ".unplaced h2") == ["4 jobs don't fit"]
  })
}

test "a manager can finish editing a job that begins to fit in the meantime" with test_tabs {
  play(() => {
    k = open_kitchen()
    move_leaving(k.bo, k.bo, "23:00", "22:30")
    tab = k.maria.client.open_tab("/")
    choose(tab, "Mop", "Edit job")
    tab.type("Job", "Mop the front")
    move_leaving(k.bo, k.bo, "22:30", "23:00")
    wait(2s)
    expect tab.count(css(".unplaced")) == 0

    tab.click("Save")
    expect texts(tab, ".turns li").has("10:25 PM Mop the front")
  })
}

type Presence = stays | leaving_soon | has_left | off_the_crew

fn arrange(person: Person, leaves: Str, presence: Presence) {
  match presence {
    :stays => {}
    :leaving_soon => move_leaving(person, person, leaves, "21:16")
    :has_left => move_leaving(person, person, leaves, "21:00")
    :off_the_crew => take_off_crew(person, person, leaves)
  }
}

test "whoever is there, and whoever looks, both screens show just the jobs that don't fit"
    with test_tabs {
  set_time_limit(2m)
  play(() => {
    k = open_kitchen()
    starts(k.ann, k.scrape)
    arrange(k.ann, "22:30", each(Presence.all))
    arrange(k.bo, "23:00", each(Presence.all))
    for viewer in [copy k.ann, copy k.maria] {
      jobs = schedule_seen_by(viewer).jobs
      unplaced = jobs.filter(job => job.status is :unplaced(_)).map(job => Text(job.details.name))
      for address in ["/", "/list"] {
        expect texts(viewer.client.open_tab(address), ".job:has(.danger) .job-name") == unplaced
      }
    }
  })
}

test "the timeline draws each job, station and leaving time where it belongs" with test_tabs {
  play(() => {
    k = open_kitchen()
    tab = k.ann.client.open_tab("/")
    expect texts(tab, ".mark") == ["9:00 PM", "9:30 PM", "10:00 PM", "10:30 PM", "11:00 PM"]
    expect texts(tab, ".label") == ["Oven", "Ann", "Bo"]
    expect minutes_drawn(tab, ".in-use") == [(0, 60)]
    expect minutes_drawn(tab, ".bar") == [(0, 20), (0, 15), (60, 85), (85, 105)]
    expect minutes_drawn(tab, ".away") == [(90, 120)]
  })
}

test "the timeline marks the short stretches, and gives each station's number" with test_tabs {
  play(() => {
    k = kitchen_with_oven_taking(3)
    move_leaving(k.ann, k.ann, "22:30", "21:30")
    tab = k.ann.client.open_tab("/")
    expect texts(tab, ".station-lane .label, .takes") == ["Oven", "3"]
    expect texts(tab, ".shortage") == ["Short by 1", "Short by 2"]
    expect minutes_drawn(tab, ".shortage") == [(0, 30), (30, 60)]
  })
}

// Where each match begins and ends, in minutes along a two-hour axis.
fn minutes_drawn(tab: BrowserTab, selector: Str) -> List<(Int, Int)> {
  axis = tab.bounding_box(css(".axis"))
  tab.bounding_boxes(css(selector))
    .map(box => (minute_at(box.x, axis), minute_at(box.x + box.width, axis)))
}

fn minute_at(x: F64, axis: BoundingBox) -> Int {
  ((x - axis.x) * 120.0 / axis.width).round().to_int() else never
}

test "someone's jobs are listed in the order that they'll do them" with test_tabs {
  play(() => {
    k = open_kitchen()
    move_leaving(k.ann, k.ann, "22:30", "21:00")
    tab = k.bo.client.open_tab("/")
    tab.click("Claim Wash mixer")
    expect texts(tab, ".mine .job-name")
      == ["Wash mixer", "Scrape dough table", "Brush oven", "Mop"]
  })
}
