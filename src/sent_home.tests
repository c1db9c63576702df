// What can be changed about someone's leaving time once they've been sent home.
import calls { Edit }
import tasks
import test_tabs
import server/scenarios { wait }
import ./crew
import ./helpers {
  Kitchen, add_to_crew, agreeing_to, confirms, kitchen_with_brush_claimed, kitchen_with_no_crew,
  move_leaving, preview_of, remove_jobs, schedule_seen_by, take_off_crew, texts, wait_until,
}
import ./kitchen_clock { at }
import ./main { play }

with scenarios

const refusal =
  "You've been sent home. Ask a manager if you need to stay later or come off the crew."

// It's 9:00, and Maria has sent Ann home for 9:45.
fn kitchen_with_ann_sent_home() -> Kitchen {
  k = kitchen_with_brush_claimed()
  confirms(k.maria, preview_of(k, k.ann, "21:45"))
  k
}

test "crew who've been sent home can't stay later or drop out" with test_tabs {
  play(() => {
    k = kitchen_with_ann_sent_home()
    for (clock, card) in [
      ("21:10", "Going home early, at 9:45 PM"),
      ("21:50", "Went home early, at 9:45 PM"),
      ("22:40", "Went home early, at 9:45 PM"),
    ] {
      wait_until(clock)
      expect move_leaving(k.ann, k.ann, "21:45", "22:30") fails e and e.message == refusal
      expect take_off_crew(k.ann, k.ann, "21:45") fails e and e.message == refusal

      tab = k.bo.client.open_tab("/")
      expect texts(tab, ".leaves").has(card)
      tab.close()
    }

    wait_until("07:00")
    expect texts(k.bo.client.open_tab("/nights/2027-03-01"), ".past-crew li div")[0]
      == "Ann Sent home at 9:45 PM · 0 jobs"
  })
}

test "the form tells them to ask a manager" with test_tabs {
  play(() => {
    tab = kitchen_with_ann_sent_home().ann.client.open_tab("/")
    tab.click("Change when Ann leaves")
    tab.type("Leaves at", "00:30")
    tab.click(each("Save", "Not closing tonight after all"))
    expect tab.is_visible(refusal)
  })
}

test "they may go earlier and stay marked, until a manager changes their time" with test_tabs {
  play(() => {
    k = kitchen_with_ann_sent_home()
    tab = k.bo.client.open_tab("/")
    for (by, from, to, card) in [
      (copy k.ann, "21:45", "21:30", "Going home early, at 9:30 PM"),
      (copy k.maria, "21:30", "22:30", "Leaves at 10:30 PM"),
      (copy k.ann, "22:30", "22:45", "Leaves at 10:45 PM"),
    ] {
      move_leaving(by, k.ann, from, to)
      wait(2s)
      expect texts(tab, ".leaves")[0] == card
    }
  })
}

test "their banner just states the time, which may be one that they chose" with test_tabs {
  play(() => {
    k = kitchen_with_ann_sent_home()
    move_leaving(k.ann, k.ann, "21:45", "21:30")
    expect texts(k.ann.client.open_tab("/"), ".released")
      == ["You're going home early, at 9:30 PM."]
  })
}

test "a manager who has sent themselves home may stay later, which ends the mark" with test_tabs {
  play(() => {
    k = kitchen_with_no_crew()
    remove_jobs(k.maria, [copy k.scrape, copy k.mixer, copy k.brush, copy k.mop])
    add_to_crew(k.maria, k.maria, "23:00")
    confirms(k.maria, preview_of(k, k.maria, "21:45"))
    tab = k.maria.client.open_tab("/")
    expect texts(tab, ".leaves, .released")
      == ["Going home early, at 9:45 PM", "You're going home early, at 9:45 PM."]

    tab.click("Change when Maria leaves")
    tab.type("Leaves at", "22:15")
    tab.click("Save")
    expect texts(tab, ".leaves, .released") == ["Leaves at 10:15 PM"]
  })
}

test "once they've moved their time earlier, they can't move it back" {
  play(() => {
    k = kitchen_with_ann_sent_home()
    move_leaving(k.ann, k.ann, "21:45", "21:30")
    expect move_leaving(k.ann, k.ann, "21:30", "21:45") fails e and e.message == refusal
  })
}

test "a manager can take them off the crew, and they can then join it again" {
  play(() => {
    k = kitchen_with_ann_sent_home()
    take_off_crew(k.maria, k.ann, "21:45")
    add_to_crew(k.ann, k.ann, "22:30")
    move_leaving(k.ann, k.ann, "22:30", "22:45")
  })
}

test "if someone stays later just as they're sent home, only one of the two is saved" {
  play(() => {
    k = kitchen_with_brush_claimed()
    sending = agreeing_to(preview_of(k, k.ann, "21:45"))
    staying = Server.crew.set_leaving(k.ann.id, Edit.of(at("22:30"), at("23:00")))
    simulate(only: [], () => {
      replies = tasks.map_index(2, i => {
        if i == 0 { k.maria.client.post_call(sending) } else { k.ann.client.post_call(staying) }
      })

      ann = schedule_seen_by(k.bo).crew[0]
      expect replies.map(reply => reply.status() == 200)
        == [ann.was_sent_home, not ann.was_sent_home]
      expect ann.entered == at(if ann.was_sent_home { "21:45" } else { "23:00" })
    })
  })
}
