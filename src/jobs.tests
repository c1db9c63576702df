import server/scenarios
import ./helpers { list_with_an_oven }
import ./main { play }

with scenarios

test "a job can't be moved to a station that isn't there" {
  play(() => {
    (manager, scrape) = list_with_an_oven()
    id = manager.send(Server.jobs.add(scrape))
    moved = JobDetails { ..scrape, station_id: "nowhere" }
    expect manager.send(Server.jobs.update(id, Edit.of(scrape, moved))) fails e
      and e.message == "That station isn't on tonight's list."
  })
}

test "a screen that's behind can't overwrite or remove another manager's edit" {
  play(() => {
    (manager, scrape) = list_with_an_oven()
    id = manager.send(Server.jobs.add(scrape))
    _ = manager.send(Server.jobs.update(id, Edit.of(scrape, JobDetails { ..scrape, minutes: 30 })))
    renamed = JobDetails { ..scrape, name: "Brush" }
    expect manager.send(Server.jobs.update(id, Edit.of(scrape, renamed))) fails e
      and e.code == "changed_elsewhere"
    expect manager.send(Server.jobs.remove(id, Seen.of(scrape))) fails e
      and e.code == "changed_elsewhere"
  })
}

test "a list stops at 100 jobs" {
  play(() => {
    (manager, scrape) = list_with_an_oven()
    for _ in 0..100 { _ = manager.send(Server.jobs.add(scrape)) }
    expect manager.send(Server.jobs.add(scrape)) fails e
      and e.message == "A night's list can have up to 100 jobs."
  })
}
