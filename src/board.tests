import server/scenarios
import ./helpers {
  board_seen_by, claims, gives_back, move_leaving, open_kitchen, plan_seen_by, schedule_seen_by,
  starts, ticks, wait_until,
}
import ./main { play }

with scenarios

test "the plan follows what people do" {
  play(() => {
    k = open_kitchen()
    expect plan_seen_by(k.ann) == [
      "Scrape dough table: Ann 21:00-21:20",
      "Wash mixer: Bo 21:00-21:15",
      "Brush oven: Bo 22:00-22:25",
      "Mop: Bo 22:25-22:45",
    ]

    starts(k.bo, k.scrape)
    claims(k.ann, k.mixer)
    claims(k.ann, k.brush)
    wait_until("21:10")
    ticks(k.maria, k.mixer)
    expect plan_seen_by(k.ann) == [
      "Scrape dough table: Bo since 21:00",
      "Wash mixer: done by Ann at 21:10",
      "Brush oven: Ann 22:00-22:25",
      "Mop: Bo 22:15-22:35",
    ]
  })
}

test "someone who is on a job that they can't finish isn't counted on for another" {
  play(() => {
    k = open_kitchen()
    starts(k.ann, k.scrape)
    move_leaving(k.ann, k.ann, "22:30", "21:16")
    move_leaving(k.bo, k.bo, "23:00", "21:15")
    expect plan_seen_by(k.bo)[..2]
      == ["Scrape dough table: Ann has it, but leaves at 9:16 PM.", "Wash mixer: Bo 21:00-21:15"]
    expect board_seen_by(k.bo).verdicts.get(k.bo.id) is some(:needed)

    gives_back(k.ann, k.scrape)
    expect plan_seen_by(k.bo)[1] == "Wash mixer: Ann 21:00-21:15"
  })
}

test "a job becomes available in the minute that its station closes" {
  play(() => {
    k = open_kitchen()
    for (clock, available) in [("21:59", 2), ("22:00", 3), ("22:14", 3), ("22:15", 4)] {
      wait_until(clock)
      jobs = schedule_seen_by(k.ann).jobs
      expect jobs.count(job => job.is_available) == available
    }
  })
}
