// How the plan keeps people on the stations.
import calls { Seen }
import server/scenarios
import ./board { plan_seen_by }
import ./helpers { kitchen_with_oven_taking, move_leaving, set_people, station_named, wait_until }
import ./main { play }
import ./stations
import ./work

with scenarios

test "one person cleans while the other runs the oven, unless it takes nobody" {
  play(() => {
    k = kitchen_with_oven_taking(1)
    expect plan_seen_by(k.ann.client) == [
      "Scrape dough table: Ann 21:00-21:20",
      "Wash mixer: Bo 21:20-21:35",
      "Brush oven: Bo 22:00-22:25",
      "Mop: Bo 22:25-22:45",
    ]

    set_people(k.maria, "Oven", 0)
    expect plan_seen_by(k.ann.client)[1] == "Wash mixer: Bo 21:00-21:15"
  })
}

test "nobody cleans until an oven that takes everyone closes" {
  play(() => {
    k = kitchen_with_oven_taking(each(2, 3))
    expect plan_seen_by(k.ann.client) == [
      "Scrape dough table: Ann 22:00-22:20",
      "Wash mixer: Bo 22:00-22:15",
      "Brush oven: Bo 22:15-22:40",
      "Mop: Bo 22:40-23:00",
    ]

    k.maria.client.send(Server.stations.set_closed_early(station_named(k.maria, "Oven").id, true))
    plan = plan_seen_by(k.ann.client)
    expect plan.has("Brush oven: Ann 21:00-21:25")
      and plan.has("Scrape dough table: Bo 21:00-21:20")
  })
}

test "a job that's under way carries on when the kitchen becomes short, and a claim waits" {
  play(() => {
    k = kitchen_with_oven_taking(1)
    k.ann.client.send(Server.work.start(k.dough))
    k.bo.client.send(Server.work.claim_job(k.mixer))
    expect plan_seen_by(k.bo.client)[1] == "Wash mixer: Bo 21:20-21:35"

    wait_until("21:05")
    set_people(k.maria, "Oven", 2)
    expect plan_seen_by(k.bo.client)[..2]
      == ["Scrape dough table: Ann since 21:00", "Wash mixer: Bo 22:00-22:15"]
  })
}

test "an unplaced job's reason names cover only if there'd otherwise be a gap for it" {
  play(() => {
    k = kitchen_with_oven_taking(1)
    k.ann.client.send(Server.work.claim_job(k.dough))
    set_people(k.maria, "Oven", 3)
    move_leaving(k.ann, k.ann, "22:30", "21:30")
    expect plan_seen_by(k.bo.client)[0]
      == "Scrape dough table: Ann has it, but is needed for cover."

    k.ann.client.send(Server.work.give_back(k.dough))
    expect plan_seen_by(k.bo.client)[3] == "Mop: Everyone who stays late enough is busy."
    move_leaving(k.bo, k.bo, "23:00", "22:20")
    expect plan_seen_by(k.bo.client) == [
      "Scrape dough table: Bo 22:00-22:20",
      "Wash mixer: Whoever has time for it is needed for cover.",
      "Brush oven: Someone would have to stay until 10:25 PM.",
      "Mop: Someone would have to stay until 10:35 PM.",
    ]
  })
}
