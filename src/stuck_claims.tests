// Who can go while a claimed job doesn't fit. In these scenes Ann never starts on the oven.
import test_tabs
import server/scenarios { wait }
import ./helpers {
  Kitchen, add_to_crew, choose, claims, confirms, kitchen_with_brush_claimed, move_leaving,
  open_kitchen, plan_seen_by, preview_of, remove_jobs, starts, texts, ticks, wait_until,
}
import ./main { play }

with scenarios

const stuck_line =
  "A claim is stuck: its job doesn't fit. These answers allow for a manager freeing it."

// It's 10:30, the mopping is done, and Ann has just left.
fn kitchen_that_ann_has_left() -> Kitchen {
  k = kitchen_with_brush_claimed()
  wait_until("22:15")
  ticks(k.bo, k.mop)
  wait_until("22:30")
  k
}

test "the last cook stays for a job that's stuck with someone who has left" with test_tabs {
  play(() => {
    k = kitchen_that_ann_has_left()
    tab = k.maria.client.open_tab("/")
    expect texts(tab, ".unplaced .job-name, .unplaced .job-status")
      == ["Brush oven", "Doesn't fit. Ann has it, but left at 10:30 PM."]
    expect texts(tab, ".verdict") == ["Can go at 10:55 PM", "Gone home"]
    expect texts(tab, ".stuck") == [stuck_line]

    choose(tab, "Brush oven", "Leave it to the plan")
    expect plan_seen_by(k.bo).has("Brush oven: Bo 22:30-22:55")
    expect texts(tab, ".stuck, .verdict") == ["Can go at 10:55 PM", "Gone home"]
  })
}

test "a stuck claim only keeps someone for as long as they could finish its job" with test_tabs {
  play(() => {
    k = kitchen_that_ann_has_left()
    for (clock, answer) in [("22:35", "Needed to the end"), ("22:36", "Can go now")] {
      wait_until(clock)
      expect texts(k.bo.client.open_tab("/"), ".stuck, .verdict")
        == [stuck_line, answer, "Gone home"]
    }
  })
}

test "someone whose claim is stuck can go, and whoever would get the job stays" with test_tabs {
  play(() => {
    k = kitchen_with_brush_claimed()
    wait_until("22:10")
    expect plan_seen_by(k.bo)[2..]
      == ["Brush oven: Ann has it, but leaves at 10:30 PM.", "Mop: Bo 22:15-22:35"]
    expect texts(k.ann.client.open_tab("/"), ".verdict") == ["Can go now", "Can go at 10:55 PM"]
  })
}

test "someone is needed while freeing their stuck claim would push out another job" with test_tabs {
  play(() => {
    k = kitchen_with_brush_claimed()
    move_leaving(k.bo, k.bo, "23:00", "22:45")
    wait_until("22:10")
    tab = k.maria.client.open_tab("/")
    expect texts(tab, ".stuck, .verdict") == [stuck_line, "Needed to the end", "Can go at 10:35 PM"]
    expect texts(k.maria.client.open_tab("/send-home/{k.ann.id}"), ".answer p")
      == ["1 job would no longer fit."]

    choose(tab, "Brush oven", "Leave it to the plan")
    expect texts(tab, ".stuck, .verdict") == ["Can go now", "Can go at 10:35 PM"]
  })
}

test "a started job is stuck from the minute that its person leaves, until they tick it off"
    with test_tabs {
  play(() => {
    k = open_kitchen()
    remove_jobs(k.maria, [copy k.mixer, copy k.brush, copy k.mop])
    move_leaving(k.ann, k.ann, "22:30", "21:20")
    starts(k.ann, k.scrape)
    wait_until("21:19")
    expect texts(k.ann.client.open_tab("/list"), ".job-status") == ["Ann is on it · until 9:20 PM"]
    expect texts(k.bo.client.open_tab("/"), ".stuck, .verdict") == ["Can go now", "Can go now"]

    wait_until("21:20")
    tab = k.ann.client.open_tab("/")
    expect texts(tab, ".job-status, .stuck, .verdict") == [
      "Doesn't fit. Ann has it, but left at 9:20 PM.",
      stuck_line,
      "Can go at 9:40 PM",
      "Gone home",
    ]

    tab.click("Scrape dough table")
    expect texts(tab, ".stuck, .verdict") == ["Can go now", "Gone home"]
    expect texts(k.ann.client.open_tab("/list"), ".job-status") == ["Done by Ann · 9:20 PM"]
  })
}

test "the line counts the stuck claims, and not a free job that doesn't fit" with test_tabs {
  play(() => {
    k = kitchen_with_brush_claimed()
    move_leaving(k.bo, k.bo, "23:00", "22:30")
    tab = k.bo.client.open_tab("/")
    expect texts(tab, ".stuck, .unplaced .job-name") == ["Mop"]

    move_leaving(k.bo, k.bo, "22:30", "23:00")
    claims(k.bo, k.mop)
    move_leaving(k.bo, k.bo, "23:00", "22:00")
    move_leaving(k.ann, k.ann, "22:30", "22:00")
    wait(2s)
    expect texts(tab, ".stuck") == [
      "2 claims are stuck: their jobs don't fit. These answers allow for a manager freeing them.",
    ]
  })
}

test "a preview names the job that a stuck claim would lose, and the manager may still confirm"
    with test_tabs {
  play(() => {
    k = kitchen_that_ann_has_left()
    tab = k.maria.client.open_tab("/send-home/{k.bo.id}")
    warning: List<Text> = [
      "1 job would need Bo once the stuck claims were freed.",
      "Brush oven It would fit, but not if they go this early.",
    ]
    expect texts(tab, ".answer p, .if-freed li") == warning
    tab.type("Or at", "22:54")
    expect texts(tab, ".answer p, .if-freed li") == warning
    tab.type("Or at", "22:55")
    expect texts(tab, ".answer p, .if-freed li") == ["Bo can be spared at 10:55 PM."]

    tab.click("Now")
    tab.click("Send Bo home now")
    expect texts(tab, ".verdict") == ["Gone home", "Gone home"]
    expect plan_seen_by(k.bo).has("Brush oven: Ann has it, but left at 10:30 PM.")
  })
}

test "a preview names a job that fits now, and that a freed claim would push out" with test_tabs {
  play(() => {
    k = kitchen_with_brush_claimed()
    wait_until("22:10")
    tab = k.maria.client.open_tab("/send-home/{k.bo.id}")
    tab.type("Or at", "22:35")
    expect texts(tab, ".answer p, .if-freed li") == [
      "1 job would need Bo once the stuck claims were freed.",
      "Mop It would fit, but not if they go this early.",
    ]

    tab.click("Now")
    expect texts(tab, ".answer p, .lost li") == [
      "1 job would no longer fit.",
      "Brush oven Ann has it, but leaves at 10:30 PM. Already doesn't fit",
      "Mop Someone would have to stay until at least 10:35 PM. Stops fitting",
      "Brush oven It would fit, but not if they go this early.",
    ]
  })
}

test "a preview can't be confirmed once a stuck claim has come to need its person" {
  play(() => {
    k = kitchen_that_ann_has_left()
    add_to_crew(k.maria, k.maria, "23:00")
    shown = preview_of(k, k.bo)
    move_leaving(k.maria, k.maria, "23:00", "22:40")
    expect confirms(k.maria, shown) fails e
      and e.message == "The plan has changed since that preview. Check it again first."
  })
}
