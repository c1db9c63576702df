import test_tabs
import server/scenarios { wait }
import ./helpers {
  add_to_crew, assigns, claims, confirms, move_leaving, open_kitchen, plan_seen_by, preview_of,
  remove_jobs, schedule_seen_by, starts, take_off_crew, texts, ticks, wait_until,
}
import ./kitchen_clock { at }
import ./main { play }
import ./people

with scenarios

test "crew set only their own leaving time, and a manager sets anyone's" {
  play(() => {
    k = open_kitchen()
    refusal = "Only a manager can change someone else's leaving time."
    expect move_leaving(k.ann, k.bo, "23:00", "23:30") fails e and e.message == refusal
    expect add_to_crew(k.ann, k.maria, "23:00") fails e and e.message == refusal
    expect take_off_crew(k.ann, k.bo, "23:00") fails e and e.message == refusal

    move_leaving(k.bo, k.bo, "23:00", "23:30")
    move_leaving(k.maria, k.bo, "23:30", "00:15")
  })
}

test "a screen that's behind can't undo a newer leaving time" {
  play(() => {
    k = open_kitchen()
    move_leaving(k.maria, k.ann, "22:30", "22:00")
    expect move_leaving(k.ann, k.ann, "22:30", "23:00") fails e and e.code == "changed_elsewhere"
    expect add_to_crew(k.ann, k.ann, "23:00") fails e
      and e.message == "Ann is already on tonight's crew."
    expect take_off_crew(k.ann, k.ann, "22:30") fails e and e.code == "changed_elsewhere"
  })
}

test "a leaving time can't be one that has passed" {
  play(() => {
    k = open_kitchen()
    expect move_leaving(k.ann, k.ann, "22:30", "10:30") fails e
      and e.message == "10:30 AM has already passed."
    expect add_to_crew(k.maria, k.maria, "20:59") fails e
      and e.message == "8:59 PM has already passed."
    move_leaving(k.ann, k.ann, "22:30", "21:00")
  })
}

test "a started job carries on if its person leaves, and then enters a later time" with test_tabs {
  play(() => {
    k = open_kitchen()
    remove_jobs(k.maria, [copy k.mixer, copy k.brush, copy k.mop])
    starts(k.ann, k.scrape)
    move_leaving(k.ann, k.ann, "22:30", "21:05")
    wait_until("21:10")
    tab = k.ann.client.open_tab("/list")
    expect texts(tab, ".job-status") == ["Doesn't fit. Ann has it, but left at 9:05 PM."]

    move_leaving(k.ann, k.ann, "21:05", "22:30")
    wait(2s)
    expect texts(tab, ".job-status") == ["Ann is on it · until 9:20 PM"]
  })
}

test "someone whose account is disabled comes off the crew, and can't be put back" {
  play(() => {
    k = open_kitchen()
    manager = k.maria.client
    manager.send(Server.people.set_disabled(k.ann.id, true))
    expect manager.send(Server.crew.not_on_crew()).map(it => it.name) == ["Maria", "Owner"]
    expect manager.send(Server.crew.add(each(k.ann.id, "nobody"), at("23:00"))) fails e
      and e.message == "That person doesn't work here any more."

    manager.send(Server.people.set_disabled(k.ann.id, false))
    expect manager.send(Server.crew.not_on_crew()).map(it => it.name) == ["Ann", "Maria", "Owner"]
  })
}

test "coming off the crew frees someone's unfinished jobs, and no others" {
  play(() => {
    k = open_kitchen()
    for id in [copy k.scrape, copy k.mixer] { claims(k.ann, id) }
    ticks(k.ann, k.mixer)
    claims(k.bo, k.mop)
    take_off_crew(k.ann, k.ann, "22:30")
    expect plan_seen_by(k.bo) == [
      "Scrape dough table: Bo 21:00-21:20",
      "Wash mixer: done by Ann at 21:00",
      "Brush oven: Bo 22:35-23:00",
      "Mop: Bo 22:15-22:35",
    ]
  })
}

test "undoing the tick of someone who has come off the crew leaves the job to the plan" {
  play(() => {
    k = open_kitchen()
    starts(k.ann, k.scrape)
    ticks(k.ann, k.scrape)
    k.maria.client.send(
      each(
        Server.people.set_disabled(k.ann.id, true),
        Server.crew.remove(k.ann.id, Seen.of(at("22:30"))),
      )
    )

    ticks(k.maria, k.scrape, is_done: false)
    expect plan_seen_by(k.bo)[0] == "Scrape dough table: Bo 21:00-21:20"
  })
}

test "saving someone's leaving time unchanged doesn't forget that they were sent home" {
  play(() => {
    k = open_kitchen()
    confirms(k.maria, preview_of(k, k.ann, "21:30"))
    move_leaving(k.ann, k.ann, "21:30", "21:30")
    expect schedule_seen_by(k.maria).crew[0].was_sent_home
  })
}

test "the plan stops counting on someone whose invitation is withdrawn" {
  play(() => {
    k = open_kitchen()
    manager = k.maria.client
    before = plan_seen_by(k.maria)
    manager.send(Server.people.invite("Cy", "cy@example.com", :crew))
    cy = manager.send(Server.crew.not_on_crew()).first_where(it => it.name == "Cy")?.id else never
    manager.send(Server.crew.add(cy, at("23:00")))
    assigns(k.maria, k.mop, none, cy)
    manager.send(Server.people.withdraw(cy))
    expect plan_seen_by(k.maria) == before
  })
}
