import test_tabs { BrowserTab }
import server/scenarios { TestClient, wait }
import ./account { joined, signed_in }
import ./board { Board, plan_seen_by }
import ./helpers { hire, open_kitchen, open_tab_in, wait_until }
import ./kitchen_clock { at }
import ./main { play }
import ./jobs
import ./stations
import ./work
import ./crew

with scenarios

fn tonight(client: TestClient) -> Board {
  client.send(Server.board.tonight()) else panic("there's no list")
}

test "a manager starts one list a night, and crew can't" with test_tabs {
  play(() => {
    (manager, ann) = (signed_in("admin"), joined("ann"))
    expect ann.send(Server.nights.start(:blank)) fails e and e.kind is :forbidden
    anns_tab = ann.open_tab("/")
    expect anns_tab.is_visible("Tonight's list hasn't been started")

    tab = manager.open_tab("/")
    tab.type("The kitchen's time zone", "Europe/Rome")
    tab.press("tab")
    tab.click("Start tonight's list")
    expect tonight(ann).schedule.jobs.size == 13 and tonight(ann).schedule.now.clock.hour == 10
    expect manager.send(Server.nights.start(:blank)) fails e
      and e.message == "Tonight's list has already been started."

    for open in [tab, anns_tab] { open.close() }
    wait(20h)
    expect ann.send(Server.board.tonight()) is none
  })
}

// Fills in the first night's form, without sending it.
fn about_to_start(manager: TestClient, zone_name: Str) -> BrowserTab {
  tab = manager.open_tab("/")
  tab.type("The kitchen's time zone", zone_name)
  tab.press("tab")
  tab
}

test "the first list's form begins from the saved time zone, and another can be picked"
    with test_tabs {
  play(() => {
    (owner, maria) = (signed_in("admin"), hire("Maria", :manager))
    owner.send(Server.nights.set_zone("America/Chicago"))
    tab = open_tab_in("America/New_York", maria, "/")
    expect tab.value("The kitchen's time zone") == "America/Chicago"

    picked: Str? = each(none, some("America/Denver"))
    if picked is some(zone_name) {
      tab.type("The kitchen's time zone", zone_name)
      tab.press("tab")
    }

    tab.click("Start tonight's list")
    expect tonight(owner).schedule.jobs.size == 13
    expect owner.send(Server.nights.zone()) == (picked else "America/Chicago")
  })
}

test "in a new kitchen, the first list's form begins from the browser's time zone" with test_tabs {
  play(() => {
    maria = hire("Maria", :manager)
    tab = open_tab_in("America/New_York", maria, "/")
    expect tab.value("The kitchen's time zone") == "America/New_York"
    tab.click("Start tonight's list")
    expect maria.client.send(Server.nights.zone()) == "America/New_York"
  })
}

test "a manager who is too late to start the first list doesn't change its time zone"
    with test_tabs {
  play(() => {
    (owner, maria) = (signed_in("admin"), hire("Maria", :manager).client)
    late = about_to_start(owner, "Europe/Rome")
    late.set_network(:late_request(5s))
    late.click("Start tonight's list")
    about_to_start(maria, "Europe/London").click("Start tonight's list")
    wait(30s)
    expect late.is_visible("Tonight's list has already been started.")
    expect maria.send(Server.nights.zone()) == "Europe/London"
  })
}

test "however two first starts cross, one is refused, and the zone is the other's" with test_tabs {
  play(() => {
    managers = [signed_in("admin"), hire("Maria", :manager).client]
    zones: [Str] = ["Europe/Rome", each("Europe/London", "America/Chicago")]  // It's 3 AM there.
    tabs = List.filled_by(2, i => about_to_start(managers[i], zones[i]))
    for tab in tabs { tab.set_network(:late_request(each(2s, 3s, 7s))) }
    for tab in tabs { tab.click("Start tonight's list") }
    wait(30s)

    refused = tabs.map(tab => tab.is_visible("Tonight's list has already been started."))
    expect refused[0] != refused[1]
    expect managers[0].send(Server.nights.zone()) == zones[if refused[0] { 1 } else { 0 }]
    expect tonight(managers[0]).schedule.jobs.size == 13
  })
}

test "a copy has the night's stations and usual jobs, but not what happened on it" with test_tabs {
  play(() => {
    k = open_kitchen()
    (maria, before) = (copy k.maria.client, tonight(k.maria.client).schedule)
    mixer = before.jobs[1].details
    _ = maria.send(Server.jobs.update(k.mixer, calls.Edit.of(mixer, JobDetails {
      ..mixer,
      is_one_off: true,
    })))

    maria.send(Server.stations.set_closed_early(before.stations[1].id, true))
    k.ann.client.send(Server.work.set_done(k.dough, true))
    k.ann.client.send(Server.work.claim_job(k.oven))

    wait_until("20:00")
    maria.open_tab("/").click("Start tonight's list")
    k.bo.client.send(Server.crew.add(k.bo.id, at("23:00")))
    expect plan_seen_by(maria)
      == ["Scrape dough table: Bo 21:00-21:20", "Brush oven: Bo 22:00-22:25", "Mop: Bo 22:25-22:45"]
    expect maria.send(Server.work.set_done(k.dough, true)) fails e
      and e.message == "That job isn't on tonight's list."
  })
}

test "the time zone can be corrected, unless that would change which night it is" {
  play(() => {
    manager = signed_in("admin")
    manager.send(Server.nights.set_zone("America/Chicago"))  // It's 3 AM there.
    manager.send(Server.nights.start(:blank))
    manager.send(Server.nights.set_zone("America/New_York"))
    expect manager.send(Server.nights.set_zone("Europe/Rome")) fails e
      and e.message.starts_with("It's a different night there")
    expect manager.send(Server.nights.set_zone("Mars")) fails e
      and e.message == "That isn't a time zone."
    expect "{tonight(manager).date}" == "2027-02-28"
  })
}
