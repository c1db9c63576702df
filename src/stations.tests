// How many people each station takes to run.
import test_tabs
import server/scenarios { kill }
import ./helpers {
  Person, choose, close_early, hire, open_kitchen, schedule_seen_by, set_people, station_with_id,
  wait_until,
}
import ./main { play }
import ./nights

with scenarios

fn numbers(viewer: Person) -> List<Text> {
  schedule_seen_by(viewer).stations.map(it => "{it.details.name} {it.details.people}")
}

test "only a manager sets a station's number, and only to a whole one from 0 to 9" {
  play(() => {
    k = open_kitchen()
    expect set_people(k.ann, k.oven, 1) fails e and e.kind is :forbidden

    oven = `"name":"Oven","closes":"22:00"`
    for (people, status) in [("10", 400), ("-1", 400), ("1.5", 400), ("9", 200)] {
      expect numbers(k.ann) == ["Dough table 0", "Oven 0"]
      change = "\{\"was\":\{{oven}},\"now\":\{{oven},\"people\":{people}}}"
      body = "\{\"id\":\"{k.oven}\",\"change\":{change}}"
      expect k.maria.client.post("/_calls/stations/update", body).status() == status
    }

    expect numbers(k.ann) == ["Dough table 0", "Oven 9"]
  })
}

test "a new station's form begins at 1, and an old one's at its number" with test_tabs {
  play(() => {
    k = open_kitchen()
    tab = k.maria.client.open_tab("/list")
    tab.click("Add a station")
    expect tab.value("People to run it") == "1"
    tab.type("Station", "Counter")
    tab.type("Closes at", "21:30")
    tab.click("Add station")

    choose(tab, "Oven", "Edit station")
    expect tab.value("People to run it") == "0"
    tab.type("People to run it", each("10", "-1", "1.5", ""))
    tab.click("Save")
    expect numbers(k.ann) == ["Dough table 0", "Counter 1", "Oven 0"]

    tab.type("People to run it", "2")
    tab.click("Save")
    expect numbers(k.ann) == ["Dough table 0", "Counter 1", "Oven 2"]
  })
}

test "changing a station's number doesn't take back its early close" {
  play(() => {
    k = open_kitchen()
    close_early(k.maria, k.oven)
    set_people(k.maria, k.oven, 2)
    oven = station_with_id(k.ann, k.oven)
    expect oven.details.people == 2 and oven.is_closed and oven.was_closed_early
  })
}

test "the typical list has its numbers, and a copy keeps them after a restart" {
  play(() => {
    maria = hire("Maria", :manager)
    maria.client.send(Server.nights.start(:typical))
    expect numbers(maria).sorted()
      == ["Counter 1", "Dining room 0", "Dish pit 0", "Dough table 0", "Make line 1", "Oven 1"]

    counter = schedule_seen_by(maria).stations.first_where(it => it.details.name == "Counter")?.id
    set_people(maria, counter else never, 2)
    (first, date) = (numbers(maria), maria.client.send(Server.nights.recent())[0])
    wait_until("07:00")
    kill()
    scenarios.start([])
    maria.client.send(Server.nights.start(:night(date)))
    kill()
    scenarios.start([])
    expect numbers(maria) == first and first.has("Counter 2")
  })
}
