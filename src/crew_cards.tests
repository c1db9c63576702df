// What the cards say about who can go home. leaving.tests has the rule itself.
import test_tabs
import server/scenarios { wait }
import ./helpers {
  Person, add_to_crew, choose, claims, close_early, hire, kitchen_that_ann_has_left,
  kitchen_with_bo_scraping, kitchen_with_brush_claimed, kitchen_with_oven_taking, move_leaving,
  open_kitchen, plan_seen_by, remove_jobs, schedule_seen_by, set_people, shortages_seen_by, starts,
  texts, texts_seen_by, wait_until,
}
import ./main { play }
import ./nights

with scenarios

// ## While stations need people

const covering = "Needed for cover"

fn cards_seen_by(viewer: Person) -> List<Text> { texts_seen_by(viewer, ".verdict, .covering") }

test "with one to spare, no card mentions cover" with test_tabs {
  play(() => {
    k = kitchen_with_oven_taking(1)
    expect cards_seen_by(k.ann) == ["Can go at 9:20 PM", "Can go at 10:45 PM"]
    expect shortages_seen_by(k.ann).is_empty()
    set_people(k.maria, k.oven, 0)
    expect cards_seen_by(k.ann) == ["Can go now", "Can go at 10:45 PM"]
  })
}

test "with none to spare, both are needed for cover until the oven closes" with test_tabs {
  play(() => {
    k = kitchen_with_oven_taking(2)
    expect cards_seen_by(k.ann) == ["Can go at 10:20 PM", covering, "Needed to the end", covering]
    expect shortages_seen_by(k.ann).is_empty()

    close_early(k.maria, k.oven)
    expect cards_seen_by(k.ann)[0] == "Can go now" and not cards_seen_by(k.ann).has(covering)
  })
}

test "in a kitchen that's short, someone with no job is needed until they've left" with test_tabs {
  play(() => {
    k = kitchen_with_oven_taking(3)
    move_leaving(k.ann, k.ann, "22:30", "21:30")
    expect cards_seen_by(k.bo) == ["Needed to the end", covering, "Needed to the end", covering]
    wait_until("21:30")
    expect cards_seen_by(k.bo) == ["Needed to the end", covering, "Gone home"]
  })
}

test "a station's closing is tried, and a shortage before it keeps nobody later" with test_tabs {
  play(() => {
    k = kitchen_with_oven_taking(1)
    starts(k.ann, k.scrape)
    claims(k.bo, k.mixer)
    wait_until("21:05")
    set_people(k.maria, k.oven, 2)
    expect shortages_seen_by(k.bo) == ["The kitchen is short by 1 from now to 9:20 PM."]
    expect cards_seen_by(k.bo) == ["Can go at 10:00 PM", covering, "Can go at 10:35 PM", covering]
  })
}

test "someone who covers for a started job can go at the next quarter hour" with test_tabs {
  play(() => {
    k = kitchen_with_bo_scraping()
    expect cards_seen_by(k.ann) == ["Can go at 9:30 PM", covering, "Can go at 10:35 PM"]
  })
}

test "on the typical list, one of four cleans at a time, and nobody can go yet" with test_tabs {
  play(() => {
    maria = hire("Maria", :manager)
    people = [hire("Ann", :crew), hire("Bo", :crew), hire("Cyrus", :crew), copy maria]
    wait_until("21:10")
    maria.client.send(Server.nights.start(:typical))
    for i, leaves in ["22:30", "23:15", "23:00", "23:30"] { add_to_crew(maria, people[i], leaves) }

    expect cards_seen_by(maria)
      == ["Can go at 9:35 PM", "Can go at 10:15 PM", "Can go at 10:15 PM", "Can go at 10:30 PM"]
    shown = schedule_seen_by(maria)
    turns = shown.jobs.filter_map(job => if job.status is :planned(turn) {
      some(copy turn)
    } else {
      none
    })

    expect turns.size == 13 and shown.shortages.is_empty()
    for minute in shown.now.minute..shown.now.minute + 50 {
      expect turns.count(turn => turn.start.minute <= minute < turn.end.minute) <= 1
    }
  })
}

// ## While a claim is stuck

const stuck_line =
  "A claim is stuck: its job doesn't fit. These answers allow for a manager freeing it."

test "the last cook stays for a job that's stuck with someone who has left" with test_tabs {
  play(() => {
    k = kitchen_that_ann_has_left()
    tab = k.maria.client.open_tab("/")
    expect texts(tab, ".unplaced .job-name, .unplaced .job-status")
      == ["Brush oven", "Doesn't fit. Ann has it, but left at 10:30 PM."]
    expect texts(tab, ".verdict") == ["Can go at 10:55 PM", "Gone home"]
    expect texts(tab, ".stuck") == [stuck_line]

    choose(tab, "Brush oven", "Leave it to the plan")
    expect plan_seen_by(k.bo).has("Brush oven: Bo 22:30-22:55")
    expect texts(tab, ".stuck, .verdict") == ["Can go at 10:55 PM", "Gone home"]
  })
}

test "a stuck claim only keeps someone for as long as they could finish its job" with test_tabs {
  play(() => {
    k = kitchen_that_ann_has_left()
    for (clock, answer) in [("22:35", "Needed to the end"), ("22:36", "Can go now")] {
      wait_until(clock)
      expect texts(k.bo.client.open_tab("/"), ".stuck, .verdict")
        == [stuck_line, answer, "Gone home"]
    }
  })
}

test "someone whose claim is stuck can go, and whoever would get the job stays" with test_tabs {
  play(() => {
    k = kitchen_with_brush_claimed()
    wait_until("22:10")
    expect plan_seen_by(k.bo)[2..]
      == ["Brush oven: Ann has it, but leaves at 10:30 PM.", "Mop: Bo 22:15-22:35"]
    expect texts(k.ann.client.open_tab("/"), ".verdict") == ["Can go now", "Can go at 10:55 PM"]
  })
}

test "someone is needed while freeing their stuck claim would push out another job" with test_tabs {
  play(() => {
    k = kitchen_with_brush_claimed()
    move_leaving(k.bo, k.bo, "23:00", "22:45")
    wait_until("22:10")
    tab = k.maria.client.open_tab("/")
    expect texts(tab, ".stuck, .verdict") == [stuck_line, "Needed to the end", "Can go at 10:35 PM"]
    expect texts(k.maria.client.open_tab("/send-home/{k.ann.id}"), ".answer p")
      == ["1 job would no longer fit."]

    choose(tab, "Brush oven", "Leave it to the plan")
    expect texts(tab, ".stuck, .verdict") == ["Can go now", "Can go at 10:35 PM"]
  })
}

test "a started job is stuck from the minute that its person leaves, until they tick it off"
    with test_tabs {
  play(() => {
    k = open_kitchen()
    remove_jobs(k.maria, [copy k.mixer, copy k.brush, copy k.mop])
    move_leaving(k.ann, k.ann, "22:30", "21:20")
    starts(k.ann, k.scrape)
    wait_until("21:19")
    expect texts(k.ann.client.open_tab("/list"), ".job-status") == ["Ann is on it · until 9:20 PM"]
    expect texts(k.bo.client.open_tab("/"), ".stuck, .verdict") == ["Can go now", "Can go now"]

    wait_until("21:20")
    tab = k.ann.client.open_tab("/")
    expect texts(tab, ".job-status, .stuck, .verdict") == [
      "Doesn't fit. Ann has it, but left at 9:20 PM.",
      stuck_line,
      "Can go at 9:40 PM",
      "Gone home",
    ]

    tab.click("Scrape dough table")
    expect texts(tab, ".stuck, .verdict") == ["Can go now", "Gone home"]
    expect texts(k.ann.client.open_tab("/list"), ".job-status") == ["Done by Ann · 9:20 PM"]
  })
}

test "the line counts the stuck claims, and not a free job that doesn't fit" with test_tabs {
  play(() => {
    k = kitchen_with_brush_claimed()
    move_leaving(k.bo, k.bo, "23:00", "22:30")
    tab = k.bo.client.open_tab("/")
    expect texts(tab, ".stuck, .unplaced .job-name") == ["Mop"]

    move_leaving(k.bo, k.bo, "22:30", "23:00")
    claims(k.bo, k.mop)
    move_leaving(k.bo, k.bo, "23:00", "22:00")
    move_leaving(k.ann, k.ann, "22:30", "22:00")
    wait(2s)
    expect texts(tab, ".stuck") == [
      "2 claims are stuck: their jobs don't fit. These answers allow for a manager freeing them.",
    ]
  })
}
