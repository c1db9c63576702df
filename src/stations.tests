import test_tabs
import server/scenarios { kill }
import ./account { signed_in }
import ./helpers {
  Person, choose, close_early, hire, list_with_an_oven, open_kitchen, oven_details, plan_seen_by,
  schedule_seen_by, set_people, station_with_id, wait_until,
}
import ./jobs
import ./kitchen_clock { at }
import ./main { play }
import ./nights

with scenarios

test "a station needs a list, and a name of its own" {
  play(() => {
    expect signed_in("admin").send(Server.stations.add(oven_details())) fails e
      and e.message == "Tonight's list hasn't been started yet."
    (manager, _) = list_with_an_oven()
    expect manager.send(Server.stations.add(StationDetails {
      ..oven_details(),
      name: "oven ",
    })) fails e and e.message == "There's already a station with that name."
  })
}

test "a station can't be renamed as another, or removed from a screen that's behind" {
  play(() => {
    (manager, _) = list_with_an_oven()
    sink = StationDetails { ..oven_details(), name: "Sink" }
    id = manager.send(Server.stations.add(sink))
    expect manager.send(Server.stations.update(id, Edit.of(sink, oven_details()))) fails e
      and e.message == "There's already a station with that name."

    later = StationDetails { ..sink, closes: at("23:00") }
    _ = manager.send(Server.stations.update(id, Edit.of(sink, later)))
    expect manager.send(Server.stations.remove(id, Seen.of(sink))) fails e
      and e.code == "changed_elsewhere"
  })
}

test "a station is only removed once it has no jobs, and then can't be given one" {
  play(() => {
    (manager, scrape) = list_with_an_oven()
    id = manager.send(Server.jobs.add(scrape))
    removal = Server.stations.remove(scrape.station_id, Seen.of(oven_details()))
    expect manager.send(removal) fails e and e.message.contains("still has jobs")
    manager.send(Server.jobs.remove(id, Seen.of(scrape)))
    manager.send(removal)
    expect manager.send(Server.jobs.add(scrape)) fails e
      and e.message == "That station isn't on tonight's list."
  })
}

test "closing a station early brings its jobs forward, until it's reopened" {
  play(() => {
    k = open_kitchen()
    wait_until("21:30")
    close_early(k.maria, k.oven)
    expect plan_seen_by(k.maria).has("Brush oven: Bo 21:45-22:10")
    close_early(k.maria, k.oven, is_closed: false)
    expect plan_seen_by(k.maria).has("Brush oven: Bo 22:00-22:25")
  })
}

// ## How many people each takes to run

fn numbers(viewer: Person) -> List<Text> {
  schedule_seen_by(viewer).stations.map(it => "{it.details.name} {it.details.people}")
}

test "only a manager sets a station's number, and only to a whole one from 0 to 9" {
  play(() => {
    k = open_kitchen()
    expect set_people(k.ann, k.oven, 1) fails e and e.kind is :forbidden

    oven = `"name":"Oven","closes":"22:00"`
    for (people, status) in [("10", 400), ("-1", 400), ("1.5", 400), ("9", 200)] {
      expect numbers(k.ann) == ["Dough table 0", "Oven 0"]
      change = "\{\"was\":\{{oven}},\"now\":\{{oven},\"people\":{people}}}"
      body = "\{\"id\":\"{k.oven}\",\"change\":{change}}"
      expect k.maria.client.post("/_calls/stations/update", body).status() == status
    }

    expect numbers(k.ann) == ["Dough table 0", "Oven 9"]
  })
}

test "a new station's form begins at 1, and an old one's at its number" with test_tabs {
  play(() => {
    k = open_kitchen()
    tab = k.maria.client.open_tab("/list")
    tab.click("Add a station")
    expect tab.value("People to run it") == "1"
    tab.type("Station", "Counter")
    tab.type("Closes at", "21:30")
    tab.click("Add station")

    choose(tab, "Oven", "Edit station")
    expect tab.value("People to run it") == "0"
    tab.type("People to run it", each("10", "-1", "1.5", ""))
    tab.click("Save")
    expect numbers(k.ann) == ["Dough table 0", "Counter 1", "Oven 0"]

    tab.type("People to run it", "2")
    tab.click("Save")
    expect numbers(k.ann) == ["Dough table 0", "Counter 1", "Oven 2"]
  })
}

test "changing a station's number doesn't take back its early close" {
  play(() => {
    k = open_kitchen()
    close_early(k.maria, k.oven)
    set_people(k.maria, k.oven, 2)
    oven = station_with_id(k.ann, k.oven)
    expect oven.details.people == 2 and oven.is_closed and oven.was_closed_early
  })
}

test "the typical list has its numbers, and a copy keeps them after a restart" {
  play(() => {
    maria = hire("Maria", :manager)
    maria.client.send(Server.nights.start(:typical))
    expect numbers(maria).sorted()
      == ["Counter 1", "Dining room 0", "Dish pit 0", "Dough table 0", "Make line 1", "Oven 1"]

    counter = schedule_seen_by(maria).stations.first_where(it => it.details.name == "Counter")?.id
    set_people(maria, counter else never, 2)
    (first, date) = (numbers(maria), maria.client.send(Server.nights.recent())[0])
    wait_until("07:00")
    kill()
    scenarios.start([])
    maria.client.send(Server.nights.start(:night(date)))
    kill()
    scenarios.start([])
    expect numbers(maria) == first and first.has("Counter 2")
  })
}
