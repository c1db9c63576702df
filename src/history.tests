import test_tabs { css }
import server/backend { fake_user }
import server/scenarios
import ./helpers {
  Kitchen, add_job, add_station, claims, confirms, open_kitchen, preview_of, texts, ticks,
  wait_until,
}
import ./kitchen_clock { at }
import ./main { play }
import ./nights
import ./state { Night }

with scenarios

test "the next morning, everyone can see what was done and what was left" with test_tabs {
  play(() => {
    k = open_kitchen()
    ticks(k.ann, k.mixer)
    claims(k.bo, k.mop)
    wait_until("22:05")
    ticks(k.ann, k.scrape)
    ticks(k.maria, k.brush)
    confirms(k.maria, preview_of(k, k.ann))
    expect k.bo.client.send(Server.history.list()).is_empty()

    wait_until("07:00")
    tab = k.bo.client.open_tab("/nights")
    expect texts(tab, "tbody td, tbody th") == ["Monday, March 1, 2027", "2", "1", "3", "1"]
    tab.click("Monday, March 1, 2027")
    expect tab.is_visible("3 of 4 jobs done") and tab.is_visible("List started by Maria")
    expect texts(tab, ".past-jobs li") == [
      "Mop Oven Claimed by Bo, not done",
      "Wash mixer Dough table Ann · 9:00 PM",
      "Scrape dough table Dough table Ann · 10:05 PM",
      "Brush oven Oven Maria · 10:05 PM",
    ]
    expect texts(tab, ".past-crew li div")
      == ["Ann Sent home at 10:05 PM · 2 jobs", "Bo Until 11:00 PM · 0 jobs"]
  })
}

test "a night that isn't over, or never had a list, says so" with test_tabs {
  play(() => {
    tab = open_kitchen().ann.client.open_tab("/nights")
    expect tab.has_text(css("main"), "A night appears here at 6:00 the next morning.")
    tab.visit("/nights/2027-03-01")
    expect tab.is_visible("That night isn't over yet.")
    tab.visit("/nights/2020-01-01")
    expect tab.is_visible("There's no list for that night.")
  })
}

fn ticks_on(k: Kitchen, day: Int) -> List<TimeOfDay> {
  past = k.bo.client.send(Server.history.night(Date { year: 2027, month: 3, day }))
  past.jobs.filter_map(job => job.tick?.at)
}

test "a night that's over keeps its times, whatever the time zone becomes" {
  play(() => {
    k = open_kitchen()
    maria = copy k.maria.client
    ticks(k.maria, k.scrape)

    // The next night ends up on Rome's time, where it's an hour later.
    wait_until("12:00")
    maria.send(Server.nights.set_zone("Europe/Athens"))
    expect ticks_on(k, 1) == [at("21:00")]
    maria.send(Server.nights.start(:blank))
    sweep = add_job(k.maria, "Sweep", add_station(k.maria, "Floor", "09:00"), 5)
    ticks(k.maria, sweep)
    maria.send(Server.nights.set_zone("Europe/Rome"))

    wait_until("11:00")
    expect ticks_on(k, 2) == [at("13:00")]
    maria.send(Server.nights.set_zone("Europe/Helsinki"))
    expect ticks_on(k, 1) == [at("21:00")] and ticks_on(k, 2) == [at("13:00")]
  })
}

test "the latest 366 nights are listed, and an older one still opens" {
  (user, first) = (fake_user("ann"), Date { year: 2026, month: 1, day: 1 })
  dates = List.filled_by(368, days => first.plus_days(days) else never)
  var db = State {}
  for date in dates { db.nights.put(date, Night { started_by: "maria" }) }

  now = dates[367].at(at("21:00"))
  expect list(user, db, now).map(summary => summary.date) == dates[1..367].reversed()
  expect night(user, db, now, first) succeeds
}
