// How the plan, and what may be claimed or started, keep people on the stations.
import tasks
import server/scenarios
import ./helpers {
  assigns, claims, close_early, gives_back, kitchen_with_oven_taking, move_leaving, plan_seen_by,
  set_people, starts, ticks, wait_until,
}
import ./main { play }
import ./work

with scenarios

const mixer_is_short = "“Wash mixer” can't start now, since the kitchen would be short of cover."

test "one person cleans while the other runs the oven, unless it takes nobody" {
  play(() => {
    k = kitchen_with_oven_taking(1)
    expect plan_seen_by(k.ann) == [
      "Scrape dough table: Ann 21:00-21:20",
      "Wash mixer: Bo 21:20-21:35",
      "Brush oven: Bo 22:00-22:25",
      "Mop: Bo 22:25-22:45",
    ]

    set_people(k.maria, k.oven, 0)
    expect plan_seen_by(k.ann)[1] == "Wash mixer: Bo 21:00-21:15"
  })
}

test "nobody cleans until an oven that takes everyone closes" {
  play(() => {
    k = kitchen_with_oven_taking(each(2, 3))
    expect plan_seen_by(k.ann) == [
      "Scrape dough table: Ann 22:00-22:20",
      "Wash mixer: Bo 22:00-22:15",
      "Brush oven: Bo 22:15-22:40",
      "Mop: Bo 22:40-23:00",
    ]

    close_early(k.maria, k.oven)
    plan = plan_seen_by(k.ann)
    expect plan.has("Brush oven: Ann 21:00-21:25")
      and plan.has("Scrape dough table: Bo 21:00-21:20")
  })
}

test "a job that's under way carries on when the kitchen becomes short, and a claim waits" {
  play(() => {
    k = kitchen_with_oven_taking(1)
    starts(k.ann, k.scrape)
    expect starts(k.bo, k.mixer) fails e and e.message == mixer_is_short
    claims(k.bo, k.mixer)
    expect plan_seen_by(k.bo)[1] == "Wash mixer: Bo 21:20-21:35"

    wait_until("21:05")
    set_people(k.maria, k.oven, 2)
    expect plan_seen_by(k.bo)[..2]
      == ["Scrape dough table: Ann since 21:00", "Wash mixer: Bo 22:00-22:15"]
  })
}

test "an unplaced job's reason names cover only if there'd otherwise be a gap for it" {
  play(() => {
    k = kitchen_with_oven_taking(1)
    claims(k.ann, k.scrape)
    set_people(k.maria, k.oven, 3)
    move_leaving(k.ann, k.ann, "22:30", "21:30")
    expect plan_seen_by(k.bo)[0] == "Scrape dough table: Ann has it, but is needed for cover."

    gives_back(k.ann, k.scrape)
    expect plan_seen_by(k.bo)[3] == "Mop: Everyone who stays late enough is busy."
    move_leaving(k.bo, k.bo, "23:00", "22:20")
    expect plan_seen_by(k.bo) == [
      "Scrape dough table: Bo 22:00-22:20",
      "Wash mixer: Whoever has time for it is needed for cover.",
      "Brush oven: Someone would have to stay until at least 10:25 PM.",
      "Mop: Someone would have to stay until at least 10:35 PM.",
    ]
  })
}

test "a job can't be started while everyone is needed, but can be ticked off" {
  play(() => {
    k = kitchen_with_oven_taking(each(2, 3))
    expect starts(k.ann, k.scrape) fails e
      and e.message
        == "“Scrape dough table” can't start now, since the kitchen would be short of cover."
    ticks(k.ann, k.scrape)
  })
}

test "a job can't be started if even its last minute would be short" {
  play(() => {
    k = kitchen_with_oven_taking(1)
    move_leaving(k.ann, k.ann, "22:30", "21:14")
    expect starts(k.bo, k.mixer) fails e and e.message == mixer_is_short
    move_leaving(k.ann, k.ann, "21:14", "21:15")
    starts(k.bo, k.mixer)
  })
}

test "the claim of whoever leaves first goes first, and a start can't push it out" {
  play(() => {
    k = kitchen_with_oven_taking(1)
    move_leaving(k.ann, k.ann, "22:30", "21:20")
    claims(k.bo, k.scrape)
    claims(k.ann, k.mixer)
    expect plan_seen_by(k.bo)[..2]
      == ["Scrape dough table: Bo 22:00-22:20", "Wash mixer: Ann 21:00-21:15"]
    expect starts(k.bo, k.scrape) fails e
      and e.message == "Ann has claimed “Wash mixer”, which would stop fitting."
  })
}

test "a job can't be claimed or assigned over someone else's claim, unless it's taken from them" {
  play(() => {
    k = kitchen_with_oven_taking(1)
    claims(k.bo, k.scrape)
    move_leaving(k.ann, k.ann, "22:30", "21:30")
    move_leaving(k.bo, k.bo, "23:00", "21:45")
    bos = "Bo has claimed “Scrape dough table”, which would stop fitting."
    expect claims(k.ann, k.mixer) fails e and e.message == bos
    expect assigns(k.maria, k.mixer, none, k.ann.id) fails e and e.message == bos

    move_leaving(k.ann, k.ann, "21:30", "22:30")
    claims(k.bo, k.mixer)
    move_leaving(k.ann, k.ann, "22:30", "21:30")
    assigns(k.maria, k.mixer, k.bo.id, k.ann.id)
    expect plan_seen_by(k.bo)[..2]
      == ["Scrape dough table: Bo has it, but is needed for cover.", "Wash mixer: Ann 21:00-21:15"]
  })
}

test "someone who only lacks time for a claim because of cover is told so" {
  play(() => {
    k = kitchen_with_oven_taking(2)
    move_leaving(k.ann, k.ann, "22:30", "22:10")
    expect claims(k.ann, k.mixer) fails e
      and e.message
        == "Ann doesn't have time for that before leaving at 10:10 PM, and is needed for cover."
  })
}

test "of two people who start at once while one has to cover, exactly one does" {
  play(() => {
    k = kitchen_with_oven_taking(1)
    simulate(only: [], () => {
      rivals = [(copy k.ann.client, copy k.scrape), (copy k.bo.client, copy k.mixer)]
      replies = tasks.map_index(2, i => rivals[i].0.post_call(Server.work.start(rivals[i].1)))
      expect replies.map(reply => reply.status()).sorted() == [200, 400]
    })
  })
}
