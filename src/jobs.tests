import server/scenarios { TestClient }
import ./account { signed_in }
import ./kitchen_clock { at }
import ./main { play }
import ./nights
import ./state { StationDetails }
import ./stations

with scenarios

fn oven() -> StationDetails { StationDetails { name: "Oven", closes: at("22:00") } }

// Returns the manager, and a job that they could add.
fn with_an_oven() -> (TestClient, JobDetails) {
  manager = signed_in("admin")
  manager.send(Server.nights.start(:blank))
  station_id = manager.send(Server.stations.add(oven()))
  (manager, JobDetails { name: "Scrape", station_id, minutes: 20 })
}

test "a station needs a list, and a name of its own" {
  play(() => {
    expect signed_in("admin").send(Server.stations.add(oven())) fails e
      and e.message == "Tonight's list hasn't been started yet."
    (manager, _) = with_an_oven()
    expect manager.send(Server.stations.add(StationDetails { ..oven(), name: "oven " })) fails e
      and e.message == "There's already a station with that name."
  })
}

test "a station can't be renamed as another, or removed from a screen that's behind" {
  play(() => {
    (manager, _) = with_an_oven()
    sink = StationDetails { ..oven(), name: "Sink" }
    id = manager.send(Server.stations.add(sink))
    expect manager.send(Server.stations.update(id, Edit.of(sink, oven()))) fails e
      and e.message == "There's already a station with that name."

    later = StationDetails { ..sink, closes: at("23:00") }
    _ = manager.send(Server.stations.update(id, Edit.of(sink, later)))
    expect manager.send(Server.stations.remove(id, Seen.of(sink))) fails e
      and e.code == "changed_elsewhere"
  })
}

test "a job can't be moved to a station that isn't there" {
  play(() => {
    (manager, scrape) = with_an_oven()
    id = manager.send(Server.jobs.add(scrape))
    moved = JobDetails { ..scrape, station_id: "nowhere" }
    expect manager.send(Server.jobs.update(id, Edit.of(scrape, moved))) fails e
      and e.message == "That station isn't on tonight's list."
  })
}

test "a station is only removed once it has no jobs, and then can't be given one" {
  play(() => {
    (manager, scrape) = with_an_oven()
    id = manager.send(Server.jobs.add(scrape))
    removal = Server.stations.remove(scrape.station_id, Seen.of(oven()))
    expect manager.send(removal) fails e and e.message.contains("still has jobs")
    manager.send(Server.jobs.remove(id, Seen.of(scrape)))
    manager.send(removal)
    expect manager.send(Server.jobs.add(scrape)) fails e
      and e.message == "That station isn't on tonight's list."
  })
}

test "a screen that's behind can't overwrite or remove another manager's edit" {
  play(() => {
    (manager, scrape) = with_an_oven()
    id = manager.send(Server.jobs.add(scrape))
    _ = manager.send(Server.jobs.update(id, Edit.of(scrape, JobDetails { ..scrape, minutes: 30 })))
    renamed = JobDetails { ..scrape, name: "Brush" }
    expect manager.send(Server.jobs.update(id, Edit.of(scrape, renamed))) fails e
      and e.code == "changed_elsewhere"
    expect manager.send(Server.jobs.remove(id, Seen.of(scrape))) fails e
      and e.code == "changed_elsewhere"
  })
}

test "a list stops at 100 jobs" {
  play(() => {
    (manager, scrape) = with_an_oven()
    for _ in 0..100 { _ = manager.send(Server.jobs.add(scrape)) }
    expect manager.send(Server.jobs.add(scrape)) fails e
      and e.message == "A night's list can have up to 100 jobs."
  })
}
