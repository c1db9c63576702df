// The closing list, through the page.
import test_tabs { css }
import server/scenarios { becomes_true, wait }
import ./helpers {
  add_to_crew, choose, claims, kitchen_with_no_crew, kitchen_with_oven_taking, open_kitchen,
  remove_jobs, set_people, starts, texts, ticks, wait_until,
}
import ./main { play }

with scenarios

test "the list shows each station, and who has each job" with test_tabs {
  play(() => {
    k = open_kitchen()
    tab = k.ann.client.open_tab("/list")
    expect texts(tab, ".station h2") == ["Dough table", "Oven"]
    expect texts(tab, ".station .badge") == ["Closed at 9:00 PM", "In use until 10:00 PM"]
    expect texts(tab, ".job .length")
      == ["20 min", "15 min", "25 min", "20 min, not before 10:15 PM"]
    expect tab.is_disabled("Brush oven")

    tab.click("Start Scrape dough table")
    tab.click("Claim Brush oven")
    ticks(k.bo, k.mixer)
    wait(2s)
    expect texts(tab, ".job-status") == [
      "Ann is on it · until 9:20 PM",
      "Done by Bo · 9:00 PM",
      "Claimed by Ann · 10:00 PM",
      "Planned for Bo · 10:15 PM",
    ]
    expect tab.is_visible("1 of 4 jobs done") and tab.is_disabled("Wash mixer")

    tab.click("Give back Brush oven")
    tab.click("Scrape dough table")
    expect tab.is_visible("2 of 4 jobs done") and tab.is_visible("Claim Brush oven")
  })
}

test "the list shows how many people each station takes, even once it has closed" with test_tabs {
  play(() => {
    k = kitchen_with_oven_taking(1)
    tab = k.ann.client.open_tab("/list")
    expect texts(tab, ".headcount") == ["Takes 0 people to run", "Takes 1 person to run"]
    set_people(k.maria, k.dough_table, 2)
    wait(2s)
    expect texts(tab, ".headcount") == ["Takes 2 people to run", "Takes 1 person to run"]
  })
}

test "the list keeps up with the clock by itself" with test_tabs {
  play(() => {
    k = open_kitchen()
    tab = k.ann.client.open_tab("/list")
    tab.click("Start Scrape dough table")
    wait_until("21:22")
    expect texts(tab, ".job-status")[0] == "Ann is running over · started 9:00 PM"
  })
}

test "of two people who both see a job as free, the second is told who has it" with test_tabs {
  play(() => {
    k = open_kitchen()
    (ann, bo) = (k.ann.client.open_tab("/list"), k.bo.client.open_tab("/list"))
    bo.set_network(:late_request(2s))
    bo.click("Claim Wash mixer")
    ann.click("Claim Wash mixer")
    expect becomes_true(
      5s,
      () => bo.is_visible("Ann has claimed that job. Only a manager can reassign it."),
    )
    expect not bo.is_visible("Claim Wash mixer") and bo.is_disabled("Wash mixer")
  })
}

test "a tick survives a lost reply, and goes back if it can't be saved" with test_tabs {
  play(() => {
    tab = open_kitchen().ann.client.open_tab("/list")
    tab.set_network(:lost_reply(1))
    tab.click("Wash mixer")
    wait(45s)
    tab.set_network(:offline)
    tab.click("Scrape dough table")
    expect tab.is_checked("Scrape dough table")
    wait(1m)
    expect tab.is_checked("Wash mixer") and not tab.is_checked("Scrape dough table")
    expect tab.has_text(css("body"), "The server can't be reached")
  })
}

// ## As a manager

test "a manager adds a station and a job, edits the job, and removes both" with test_tabs {
  play(() => {
    tab = open_kitchen().maria.client.open_tab("/list")
    tab.click("Add a station")
    tab.type("Station", "Counter")
    tab.type("Closes at", "21:30")
    tab.click("Add station")
    expect texts(tab, ".station h2") == ["Dough table", "Counter", "Oven"]

    tab.click("Add a job to Counter")
    tab.type("Job", "Count the till")
    tab.type("Minutes", "0")
    tab.click("Add job")
    expect tab.is_visible("Enter from 1 to 240 minutes.")
    tab.type("Minutes", "10")
    tab.click("Add job")
    expect texts(tab, ".job-status")[2] == "Planned for Ann · 9:30 PM"

    choose(tab, "Count the till", "Edit job")
    tab.type("Not before", "21:45")
    tab.click("Save")
    expect texts(tab, ".job-status")[2] == "Planned for Bo · 9:45 PM"

    choose(tab, "Count the till", "Remove job")
    tab.click("Remove")
    choose(tab, "Counter", "Remove station")
    tab.click("Remove")
    expect texts(tab, ".station h2") == ["Dough table", "Oven"]
  })
}

test "a manager reassigns a claimed job, and crew have no such menu" with test_tabs {
  play(() => {
    k = open_kitchen()
    claims(k.ann, k.scrape)
    tab = k.maria.client.open_tab("/list")
    choose(tab, "Scrape dough table", "Give to Bo")
    expect texts(tab, ".job-status")[0] == "Claimed by Bo · 9:00 PM"
    choose(tab, "Scrape dough table", "Leave it to the plan")
    expect texts(tab, ".job-status")[0] == "Planned for Ann · 9:00 PM"

    anns = k.ann.client.open_tab("/list")
    expect not anns.is_visible("Options for Mop") and not anns.is_visible("Add a station")
  })
}

test "a manager closes a station early, and then gives it a new time" with test_tabs {
  play(() => {
    tab = open_kitchen().maria.client.open_tab("/list")
    choose(tab, "Oven", "Close it now")
    expect texts(tab, ".station .badge")[1] == "Closed at 9:00 PM" and tab.is_enabled("Brush oven")

    choose(tab, "Oven", "Edit station")
    tab.type("Closes at", "22:50")
    tab.click("Save")
    expect texts(tab, ".station .badge")[1] == "In use until 10:50 PM"
    expect texts(tab, ".job-status")[2]
      == "Doesn't fit. Someone would have to stay until at least 11:15 PM."
  })
}

test "a manager undoes an early close, and the job that was started there stops" with test_tabs {
  play(() => {
    k = kitchen_with_no_crew()
    remove_jobs(k.maria, [copy k.scrape, copy k.mixer, copy k.mop])
    add_to_crew(k.ann, k.ann, "23:00")
    tab = k.maria.client.open_tab("/list")
    choose(tab, "Oven", "Close it now")
    starts(k.ann, k.brush)
    wait(2s)
    expect texts(tab, ".job-status") == ["Ann is on it · until 9:25 PM"]

    choose(tab, "Oven", "Undo the early close")
    expect texts(tab, ".station .badge, .job-status")[1..]
      == ["In use until 10:00 PM", "Claimed by Ann · 10:00 PM"]
  })
}
