// Joining the crew, changing a leaving time, and coming off the crew.
import tasks
import test_tabs
import server/scenarios { wait }
import ./helpers {
  Kitchen, add_to_crew, agreeing_to, assigns, claims, confirms, kitchen_with_brush_claimed,
  kitchen_with_no_crew, move_leaving, open_kitchen, plan_seen_by, preview_of, remove_jobs,
  schedule_seen_by, starts, take_off_crew, texts, ticks, wait_until,
}
import ./kitchen_clock { at }
import ./main { play }
import ./people

with scenarios

test "crew set only their own leaving time, and a manager sets anyone's" {
  play(() => {
    k = open_kitchen()
    refusal = "Only a manager can change someone else's leaving time."
    expect move_leaving(k.ann, k.bo, "23:00", "23:30") fails e and e.message == refusal
    expect add_to_crew(k.ann, k.maria, "23:00") fails e and e.message == refusal
    expect take_off_crew(k.ann, k.bo, "23:00") fails e and e.message == refusal

    move_leaving(k.bo, k.bo, "23:00", "23:30")
    move_leaving(k.maria, k.bo, "23:30", "00:15")
  })
}

test "a screen that's behind can't undo a newer leaving time" {
  play(() => {
    k = open_kitchen()
    move_leaving(k.maria, k.ann, "22:30", "22:00")
    expect move_leaving(k.ann, k.ann, "22:30", "23:00") fails e and e.code == "changed_elsewhere"
    expect add_to_crew(k.ann, k.ann, "23:00") fails e
      and e.message == "Ann is already on tonight's crew."
    expect take_off_crew(k.ann, k.ann, "22:30") fails e and e.code == "changed_elsewhere"
  })
}

test "a leaving time can't be one that has passed" {
  play(() => {
    k = open_kitchen()
    expect move_leaving(k.ann, k.ann, "22:30", "10:30") fails e
      and e.message == "10:30 AM has already passed."
    expect add_to_crew(k.maria, k.maria, "20:59") fails e
      and e.message == "8:59 PM has already passed."
    move_leaving(k.ann, k.ann, "22:30", "21:00")
  })
}

test "a started job carries on if its person leaves, and then enters a later time" with test_tabs {
  play(() => {
    k = open_kitchen()
    remove_jobs(k.maria, [copy k.mixer, copy k.brush, copy k.mop])
    starts(k.ann, k.scrape)
    move_leaving(k.ann, k.ann, "22:30", "21:05")
    wait_until("21:10")
    tab = k.ann.client.open_tab("/list")
    expect texts(tab, ".job-status") == ["Doesn't fit. Ann has it, but left at 9:05 PM."]

    move_leaving(k.ann, k.ann, "21:05", "22:30")
    wait(2s)
    expect texts(tab, ".job-status") == ["Ann is on it · until 9:20 PM"]
  })
}

test "someone whose account is disabled comes off the crew, and can't be put back" {
  play(() => {
    k = open_kitchen()
    manager = k.maria.client
    manager.send(Server.people.set_disabled(k.ann.id, true))
    expect manager.send(Server.crew.not_on_crew()).map(it => it.name) == ["Maria", "Owner"]
    expect manager.send(Server.crew.add(each(k.ann.id, "nobody"), at("23:00"))) fails e
      and e.message == "That person doesn't work here any more."

    manager.send(Server.people.set_disabled(k.ann.id, false))
    expect manager.send(Server.crew.not_on_crew()).map(it => it.name) == ["Ann", "Maria", "Owner"]
  })
}

test "coming off the crew frees someone's unfinished jobs, and no others" {
  play(() => {
    k = open_kitchen()
    for id in [copy k.scrape, copy k.mixer] { claims(k.ann, id) }
    ticks(k.ann, k.mixer)
    claims(k.bo, k.mop)
    take_off_crew(k.ann, k.ann, "22:30")
    expect plan_seen_by(k.bo) == [
      "Scrape dough table: Bo 21:00-21:20",
      "Wash mixer: done by Ann at 21:00",
      "Brush oven: Bo 22:35-23:00",
      "Mop: Bo 22:15-22:35",
    ]
  })
}

test "undoing the tick of someone who has come off the crew leaves the job to the plan" {
  play(() => {
    k = open_kitchen()
    starts(k.ann, k.scrape)
    ticks(k.ann, k.scrape)
    k.maria.client.send(
      each(
        Server.people.set_disabled(k.ann.id, true),
        Server.crew.remove(k.ann.id, Seen.of(at("22:30"))),
      )
    )

    ticks(k.maria, k.scrape, is_done: false)
    expect plan_seen_by(k.bo)[0] == "Scrape dough table: Bo 21:00-21:20"
  })
}

test "the plan stops counting on someone whose invitation is withdrawn" {
  play(() => {
    k = open_kitchen()
    manager = k.maria.client
    before = plan_seen_by(k.maria)
    manager.send(Server.people.invite("Cy", "cy@example.com", :crew))
    cy = manager.send(Server.crew.not_on_crew()).first_where(it => it.name == "Cy")?.id else never
    manager.send(Server.crew.add(cy, at("23:00")))
    assigns(k.maria, k.mop, none, cy)
    manager.send(Server.people.withdraw(cy))
    expect plan_seen_by(k.maria) == before
  })
}

// ## Once they've been sent home

const ask_a_manager =
  "You've been sent home. Ask a manager if you need to stay later or come off the crew."

// It's 9:00, and Maria has sent Ann home for 9:45.
fn kitchen_with_ann_sent_home() -> Kitchen {
  k = kitchen_with_brush_claimed()
  confirms(k.maria, preview_of(k, k.ann, "21:45"))
  k
}

test "crew who've been sent home can't stay later or drop out" with test_tabs {
  play(() => {
    k = kitchen_with_ann_sent_home()
    for (clock, card) in [
      ("21:10", "Going home early, at 9:45 PM"),
      ("21:50", "Went home early, at 9:45 PM"),
      ("22:40", "Went home early, at 9:45 PM"),
    ] {
      wait_until(clock)
      expect move_leaving(k.ann, k.ann, "21:45", "22:30") fails e and e.message == ask_a_manager
      expect take_off_crew(k.ann, k.ann, "21:45") fails e and e.message == ask_a_manager

      tab = k.bo.client.open_tab("/")
      expect texts(tab, ".leaves").has(card)
      tab.close()
    }

    wait_until("07:00")
    expect texts(k.bo.client.open_tab("/nights/2027-03-01"), ".past-crew li div")[0]
      == "Ann Sent home at 9:45 PM · 0 jobs"
  })
}

test "the form tells them to ask a manager" with test_tabs {
  play(() => {
    tab = kitchen_with_ann_sent_home().ann.client.open_tab("/")
    tab.click("Change when Ann leaves")
    tab.type("Leaves at", "00:30")
    tab.click(each("Save", "Not closing tonight after all"))
    expect tab.is_visible(ask_a_manager)
  })
}

test "they may go earlier and stay marked, until a manager changes their time" with test_tabs {
  play(() => {
    k = kitchen_with_ann_sent_home()
    tab = k.bo.client.open_tab("/")
    for (by, from, to, card) in [
      (copy k.ann, "21:45", "21:30", "Going home early, at 9:30 PM"),
      (copy k.maria, "21:30", "22:30", "Leaves at 10:30 PM"),
      (copy k.ann, "22:30", "22:45", "Leaves at 10:45 PM"),
    ] {
      move_leaving(by, k.ann, from, to)
      wait(2s)
      expect texts(tab, ".leaves")[0] == card
    }
  })
}

test "their banner just states the time, which may be one that they chose" with test_tabs {
  play(() => {
    k = kitchen_with_ann_sent_home()
    move_leaving(k.ann, k.ann, "21:45", "21:30")
    expect texts(k.ann.client.open_tab("/"), ".released")
      == ["You're going home early, at 9:30 PM."]
  })
}

test "a manager who has sent themselves home may stay later, which ends the mark" with test_tabs {
  play(() => {
    k = kitchen_with_no_crew()
    remove_jobs(k.maria, [copy k.scrape, copy k.mixer, copy k.brush, copy k.mop])
    add_to_crew(k.maria, k.maria, "23:00")
    confirms(k.maria, preview_of(k, k.maria, "21:45"))
    tab = k.maria.client.open_tab("/")
    expect texts(tab, ".leaves, .released")
      == ["Going home early, at 9:45 PM", "You're going home early, at 9:45 PM."]

    tab.click("Change when Maria leaves")
    tab.type("Leaves at", "22:15")
    tab.click("Save")
    expect texts(tab, ".leaves, .released") == ["Leaves at 10:15 PM"]
  })
}

test "once they've moved their time earlier, they can't move it back" {
  play(() => {
    k = kitchen_with_ann_sent_home()
    move_leaving(k.ann, k.ann, "21:45", "21:30")
    expect move_leaving(k.ann, k.ann, "21:30", "21:45") fails e and e.message == ask_a_manager
  })
}

test "saving someone's leaving time unchanged doesn't forget that they were sent home" {
  play(() => {
    k = open_kitchen()
    confirms(k.maria, preview_of(k, k.ann, "21:30"))
    move_leaving(k.ann, k.ann, "21:30", "21:30")
    expect schedule_seen_by(k.maria).crew[0].was_sent_home
  })
}

test "a manager can take them off the crew, and they can then join it again" {
  play(() => {
    k = kitchen_with_ann_sent_home()
    take_off_crew(k.maria, k.ann, "21:45")
    add_to_crew(k.ann, k.ann, "22:30")
    move_leaving(k.ann, k.ann, "22:30", "22:45")
  })
}

test "if someone stays later just as they're sent home, only one of the two is saved" {
  play(() => {
    k = kitchen_with_brush_claimed()
    sending = agreeing_to(preview_of(k, k.ann, "21:45"))
    staying = Server.crew.set_leaving(k.ann.id, Edit.of(at("22:30"), at("23:00")))
    simulate(only: [], () => {
      replies = tasks.map_index(2, i => {
        if i == 0 { k.maria.client.post_call(sending) } else { k.ann.client.post_call(staying) }
      })

      ann = schedule_seen_by(k.bo).crew[0]
      expect replies.map(reply => reply.status() == 200)
        == [ann.was_sent_home, not ann.was_sent_home]
      expect ann.entered == at(if ann.was_sent_home { "21:45" } else { "23:00" })
    })
  })
}
