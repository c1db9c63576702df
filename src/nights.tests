import test_tabs { BrowserTab }
import server/scenarios { wait }
import ./board
import ./helpers {
  Person, add_to_crew, board_seen_by, claims, close_early, edit_job, first_owner, hire,
  open_kitchen, open_tab_in, plan_seen_by, schedule_seen_by, ticks, wait_until,
}
import ./main { play }

with scenarios

test "a manager starts one list a night, and crew can't" with test_tabs {
  play(() => {
    (owner, ann) = (first_owner(), hire("Ann", :crew))
    expect ann.client.send(Server.nights.start(:blank)) fails e and e.kind is :forbidden
    anns_tab = ann.client.open_tab("/")
    expect anns_tab.is_visible("Tonight's list hasn't been started")

    tab = owner.client.open_tab("/")
    tab.type("The kitchen's time zone", "Europe/Rome")
    tab.press("tab")
    tab.click("Start tonight's list")
    expect schedule_seen_by(ann).jobs.size == 13 and schedule_seen_by(ann).now.clock.hour == 10
    expect owner.client.send(Server.nights.start(:blank)) fails e
      and e.message == "Tonight's list has already been started."

    for open in [tab, anns_tab] { open.close() }
    wait(20h)
    expect ann.client.send(Server.board.tonight()) is none
  })
}

// Fills in the first night's form, without sending it.
fn about_to_start(manager: Person, zone_name: Str) -> BrowserTab {
  tab = manager.client.open_tab("/")
  tab.type("The kitchen's time zone", zone_name)
  tab.press("tab")
  tab
}

test "the first list's form begins from the saved time zone, and another can be picked"
    with test_tabs {
  play(() => {
    (owner, maria) = (first_owner(), hire("Maria", :manager))
    owner.client.send(Server.nights.set_zone("America/Chicago"))
    tab = open_tab_in("America/New_York", maria, "/")
    expect tab.value("The kitchen's time zone") == "America/Chicago"

    picked: Str? = each(none, some("America/Denver"))
    if picked is some(zone_name) {
      tab.type("The kitchen's time zone", zone_name)
      tab.press("tab")
    }

    tab.click("Start tonight's list")
    expect schedule_seen_by(owner).jobs.size == 13
    expect owner.client.send(Server.nights.zone()) == (picked else "America/Chicago")
  })
}

test "in a new kitchen, the first list's form begins from the browser's time zone" with test_tabs {
  play(() => {
    maria = hire("Maria", :manager)
    tab = open_tab_in("America/New_York", maria, "/")
    expect tab.value("The kitchen's time zone") == "America/New_York"
    tab.click("Start tonight's list")
    expect maria.client.send(Server.nights.zone()) == "America/New_York"
  })
}

test "a manager who is too late to start the first list doesn't change its time zone"
    with test_tabs {
  play(() => {
    (owner, maria) = (first_owner(), hire("Maria", :manager))
    late = about_to_start(owner, "Europe/Rome")
    late.set_network(:late_request(5s))
    late.click("Start tonight's list")
    about_to_start(maria, "Europe/London").click("Start tonight's list")
    wait(30s)
    expect late.is_visible("Tonight's list has already been started.")
    expect maria.client.send(Server.nights.zone()) == "Europe/London"
  })
}

test "however two first starts cross, one is refused, and the zone is the other's" with test_tabs {
  play(() => {
    managers = [first_owner(), hire("Maria", :manager)]
    zones: [Str] = ["Europe/Rome", each("Europe/London", "America/Chicago")]  // It's 3 AM there.
    tabs = List.filled_by(2, i => about_to_start(managers[i], zones[i]))
    for tab in tabs { tab.set_network(:late_request(each(2s, 3s, 7s))) }
    for tab in tabs { tab.click("Start tonight's list") }
    wait(30s)

    refused = tabs.map(tab => tab.is_visible("Tonight's list has already been started."))
    expect refused[0] != refused[1]
    expect managers[0].client.send(Server.nights.zone()) == zones[if refused[0] { 1 } else { 0 }]
    expect schedule_seen_by(managers[0]).jobs.size == 13
  })
}

test "a copy has the night's stations and usual jobs, but not what happened on it" with test_tabs {
  play(() => {
    k = open_kitchen()
    edit_job(k.maria, k.mixer, job => { job.is_one_off = true })
    close_early(k.maria, k.oven)
    ticks(k.ann, k.scrape)
    claims(k.ann, k.brush)

    wait_until("20:00")
    k.maria.client.open_tab("/").click("Start tonight's list")
    add_to_crew(k.bo, k.bo, "23:00")
    expect plan_seen_by(k.maria)
      == ["Scrape dough table: Bo 21:00-21:20", "Brush oven: Bo 22:00-22:25", "Mop: Bo 22:25-22:45"]
    expect ticks(k.maria, k.scrape) fails e and e.message == "That job isn't on tonight's list."
  })
}

test "the time zone can be corrected, unless that would change which night it is" {
  play(() => {
    manager = first_owner()
    manager.client.send(Server.nights.set_zone("America/Chicago"))  // It's 3 AM there.
    manager.client.send(Server.nights.start(:blank))
    manager.client.send(Server.nights.set_zone("America/New_York"))
    expect manager.client.send(Server.nights.set_zone("Europe/Rome")) fails e
      and e.message.starts_with("It's a different night there")
    expect manager.client.send(Server.nights.set_zone("Mars")) fails e
      and e.message == "That isn't a time zone."
    expect "{board_seen_by(manager).date}" == "2027-02-28"
  })
}
