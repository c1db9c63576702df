// The reason that's given when a job can't be claimed, started or assigned.
import test_tabs { css }
import server/scenarios { wait }
import ./helpers {
  add_job, add_station, add_to_crew, assigns, claims, hire, kitchen_with_no_crew,
  kitchen_with_oven_taking, move_leaving, plan_seen_by, remove_jobs, set_minutes, starts, texts,
}
import ./main { play }

with scenarios

test "someone who can't claim a job that's planned for them is told which claim is in the way" {
  play(() => {
    k = kitchen_with_oven_taking(2)
    remove_jobs(k.maria, [copy k.scrape, copy k.brush, copy k.mop])
    set_minutes(k.maria, k.mixer, 30)
    tables = add_job(k.maria, "Tables", add_station(k.maria, "Dining room", "20:30"), 15)
    move_leaving(k.ann, k.ann, "22:30", "22:20")
    move_leaving(k.bo, k.bo, "23:00", "22:00")
    add_to_crew(k.maria, hire("Di", :crew), "21:35")
    claims(k.ann, k.mixer)
    expect plan_seen_by(k.ann) == ["Tables: Ann 22:00-22:15", "Wash mixer: Ann 21:00-21:30"]

    anns = "Ann has claimed “Wash mixer”, which would stop fitting."
    expect claims(k.ann, tables) fails e and e.message == anns
    expect assigns(k.maria, tables, none, k.ann.id) fails e and e.message == anns

    starts(k.ann, k.mixer)
    claims(k.ann, tables)
    expect plan_seen_by(k.ann) == ["Tables: Ann 22:00-22:15", "Wash mixer: Ann since 21:00"]
  })
}

test "a start names the first of its person's claims that it would push out, before anyone else's" {
  play(() => {
    k = kitchen_with_oven_taking(1)
    bins = add_job(k.maria, "Bins", k.dough_table, 5)
    sink = add_job(k.maria, "Sink", k.dough_table, 10)
    set_minutes(k.maria, k.scrape, 30)
    claims(k.bo, k.mixer)
    for id in [bins, sink] { claims(k.ann, id) }
    move_leaving(k.bo, k.bo, "23:00", "21:30")
    move_leaving(k.ann, k.ann, "22:30", "21:31")
    expect plan_seen_by(k.ann)[1..4]
      == ["Wash mixer: Bo 21:00-21:15", "Bins: Ann 21:25-21:30", "Sink: Ann 21:15-21:25"]

    // All three would stop fitting.
    expect starts(k.ann, k.scrape) fails e
      and e.message == "Ann has claimed “Sink”, which would stop fitting."
  })
}

test "a job can't be given to someone who has no leaving time, or who has left" with test_tabs {
  play(() => {
    k = kitchen_with_no_crew()
    remove_jobs(k.maria, [copy k.scrape, copy k.mixer, copy k.mop])
    tab = k.maria.client.open_tab("/")
    expect texts(tab, ".job-status") == ["Doesn't fit. Nobody has entered a leaving time."]
    expect tab.count(css(".timeline")) == 0
    expect assigns(k.maria, k.brush, none, k.ann.id) fails e
      and e.message == "Enter a leaving time for Ann first."

    add_to_crew(k.ann, k.ann, "22:30")
    add_to_crew(k.bo, k.bo, "21:00")
    wait(2s)
    expect tab.count(css(".timeline")) == 1
    tab.visit("/list")
    tab.click("Options for Brush oven")
    expect tab.is_visible("Give to Ann") and not tab.is_visible("Give to Bo")
    expect assigns(k.maria, k.brush, none, k.bo.id) fails e
      and e.message == "Bo doesn't have time for that before leaving at 9:00 PM."
  })
}
