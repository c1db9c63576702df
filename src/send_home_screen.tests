// Sending someone home, through the page.
import test_tabs { css }
import server/scenarios { wait }
import ./helpers {
  add_job, add_to_crew, claims, hire, kitchen_that_ann_has_left, kitchen_with_bo_scraping,
  kitchen_with_brush_claimed, kitchen_with_only_the_oven_left, move_leaving, open_kitchen,
  plan_seen_by, remove_jobs, set_people, starts, texts, texts_seen_by, wait_until,
}
import ./main { play }

with scenarios

test "a manager sees who inherits and what's lost, and picks a time that loses nothing"
    with test_tabs {
  play(() => {
    k = open_kitchen()
    (tab, bos) = (k.maria.client.open_tab("/"), k.bo.client.open_tab("/"))
    tab.click("Preview sending Bo home")
    expect texts(tab, ".answer p") == ["1 job would no longer fit."]
    expect texts(tab, ".inherited li div") == [
      "Ann: Wash mixer 9:20 PM to 9:35 PM · was Bo",
      "Ann: Brush oven 10:00 PM to 10:25 PM · was Bo",
    ]
    expect texts(tab, ".lost li")
      == ["Mop Someone would have to stay until at least 10:35 PM. Stops fitting"]

    tab.click(css("button", showing: "when they can be spared"))
    expect texts(tab, ".answer p") == ["Bo can be spared at 10:45 PM."]
    expect tab.count(css(".inherited li, .lost li")) == 0

    tab.click(css(".answer button"))
    expect tab.address() == "/"
    wait(2s)
    expect texts(bos, ".leaves")[1] == "Going home early, at 10:45 PM"
    expect texts(bos, ".released") == ["You're going home early, at 10:45 PM."]
  })
}

test "someone with no job is spared now, and their own screen says goodnight" with test_tabs {
  play(() => {
    k = open_kitchen()
    remove_jobs(k.maria, [copy k.scrape, copy k.mixer, copy k.mop])
    expect plan_seen_by(k.bo) == ["Brush oven: Ann 22:00-22:25"]
    (tab, bos) = (k.maria.client.open_tab("/send-home/{k.bo.id}"), k.bo.client.open_tab("/"))
    expect texts(tab, ".answer p, .inherited p, .lost p") == [
      "Bo can be spared now.",
      "Nobody would take over a job of theirs.",
      "Every job would still get done.",
    ]
    expect bos.is_visible("Your jobs")

    tab.click("Send Bo home now")
    expect tab.is_visible("Bo can go home now.")
    wait(2s)
    expect texts(bos, ".released") == ["You're free to go. Good night!"]
    expect not bos.is_visible("Your jobs")
  })
}

test "the preview tells a job that would be lost from one that already doesn't fit" with test_tabs {
  play(() => {
    k = open_kitchen()
    move_leaving(k.bo, k.bo, "23:00", "21:30")
    tab = k.maria.client.open_tab("/send-home/{k.ann.id}")
    tab.type("Or at", "21:30")
    expect texts(tab, ".lost .badge") == ["Stops fitting", "Already doesn't fit"]
    expect texts(tab, ".answer p") == ["1 job would no longer fit."]

    tab.type("Or at", "22:30")
    expect tab.is_visible("Ann will already have left by then.")
  })
}

test "if the preview changes under a manager's finger, they have to press again" with test_tabs {
  play(() => {
    k = open_kitchen()
    tab = k.maria.client.open_tab("/send-home/{k.ann.id}")
    expect texts(tab, ".answer p") == ["Ann can be spared now."]
    move_leaving(k.bo, k.bo, "23:00", "22:00")
    wait(2s)
    tab.click("Send Ann home now")
    expect tab.has_text(css("body"), "has changed since")
    expect texts(tab, ".answer p") == ["1 job would no longer fit."]

    tab.click("Send Ann home now")
    expect texts(tab, ".leaves") == ["Leaves at 10:00 PM", "Went home early, at 9:00 PM"]
  })
}

test "crew have no link to the preview, and are told why if they go there" with test_tabs {
  play(() => {
    k = open_kitchen()
    tab = k.ann.client.open_tab("/")
    expect not tab.is_visible("Preview sending Ann home")
    tab.visit("/send-home/{k.ann.id}")
    expect texts(tab, "h1") == ["You don't have permission to do that."]
  })
}

test "the preview shows the jobs that move to make room, and marks them on the new plan"
    with test_tabs {
  play(() => {
    k = open_kitchen()
    cy = hire("Cy", :crew)
    add_to_crew(cy, cy, "23:30")
    tab = k.maria.client.open_tab("/send-home/{k.ann.id}")

    // Before, Ann has the dough table, Bo the mixer and the mop, and Cy the oven.
    expect texts(tab, ".inherited h3, .inherited li div") == [
      "Bo: Scrape dough table 9:00 PM to 9:20 PM · was Ann",
      "Other jobs that would move",
      "Cy: Wash mixer 9:00 PM to 9:15 PM · was Bo",
    ]
    expect texts(tab, ".person-lane .label, .bar")
      == ["Bo", "Scrape dough table", "Mop", "Cy", "Wash mixer", "Brush oven"]
    expect texts(tab, ".bar.marked") == ["Scrape dough table", "Wash mixer"]
  })
}

const handovers = ".inherited h3, .inherited p, .inherited li div"

test "the preview shows who inherits a claim that had stopped fitting" with test_tabs {
  play(() => {
    k = open_kitchen()
    remove_jobs(k.maria, [copy k.scrape, copy k.mixer])
    claims(k.ann, k.brush)
    wait_until("22:10")
    tab = k.maria.client.open_tab("/send-home/{k.ann.id}")
    expect texts(tab, handovers) == ["Bo: Brush oven 10:10 PM to 10:35 PM · was Ann"]
  })
}

test "a started job that doesn't fit is inherited, but not a claim that its person keeps"
    with test_tabs {
  play(() => {
    k = open_kitchen()
    remove_jobs(k.maria, [copy k.scrape, copy k.mixer])
    peels = add_job(k.maria, "Peels", k.oven, 5)
    claims(k.ann, peels)
    wait_until("22:00")
    starts(k.ann, k.brush)
    wait_until("22:05")
    move_leaving(k.ann, k.ann, "22:30", "22:20")
    tab = k.maria.client.open_tab("/send-home/{k.ann.id}")
    tab.type("Or at", "22:15")
    expect texts(tab, handovers) == [
      "Bo: Brush oven 10:05 PM to 10:30 PM · was Ann",
      "Other jobs that would move",
      "Ann: Peels 10:05 PM to 10:10 PM · was unplaced",
    ]
  })
}

test "on a phone, a reason wraps so that its time can be read" with test_tabs {
  play(() => {
    k = open_kitchen()
    tab = k.maria.client.open_tab("/send-home/{k.bo.id}")
    one_line = tab.bounding_box(css(".lost small")).height
    tab.resize(390, 800)
    expect tab.bounding_box(css(".lost small")).height > 1.5 * one_line
  })
}

// ## With a stuck claim

test "a preview names the job that a stuck claim would lose, and the manager may still confirm"
    with test_tabs {
  play(() => {
    k = kitchen_that_ann_has_left()
    tab = k.maria.client.open_tab("/send-home/{k.bo.id}")
    warning: List<Text> = [
      "1 job would need Bo once the stuck claims were freed.",
      "Brush oven It would fit, but not if they go this early.",
    ]
    expect texts(tab, ".answer p, .if-freed li") == warning
    tab.type("Or at", "22:54")
    expect texts(tab, ".answer p, .if-freed li") == warning
    tab.type("Or at", "22:55")
    expect texts(tab, ".answer p, .if-freed li") == ["Bo can be spared at 10:55 PM."]

    tab.click("Now")
    tab.click("Send Bo home now")
    expect texts(tab, ".verdict") == ["Gone home", "Gone home"]
    expect plan_seen_by(k.bo).has("Brush oven: Ann has it, but left at 10:30 PM.")
  })
}

test "a preview names a job that fits now, and that a freed claim would push out" with test_tabs {
  play(() => {
    k = kitchen_with_brush_claimed()
    wait_until("22:10")
    tab = k.maria.client.open_tab("/send-home/{k.bo.id}")
    tab.type("Or at", "22:35")
    expect texts(tab, ".answer p, .if-freed li") == [
      "1 job would need Bo once the stuck claims were freed.",
      "Mop It would fit, but not if they go this early.",
    ]

    tab.click("Now")
    expect texts(tab, ".answer p, .lost li") == [
      "1 job would no longer fit.",
      "Brush oven Ann has it, but leaves at 10:30 PM. Already doesn't fit",
      "Mop Someone would have to stay until at least 10:35 PM. Stops fitting",
      "Brush oven It would fit, but not if they go this early.",
    ]
  })
}

// ## With stations that need people

test "a preview that loses no job shows the shortage, and may still be confirmed" with test_tabs {
  play(() => {
    k = kitchen_with_only_the_oven_left()
    expect texts_seen_by(k.ann, ".verdict")[0] == "Can go at 10:00 PM"
    tab = k.maria.client.open_tab("/send-home/{k.ann.id}")
    expect texts(tab, ".answer p, .shortages p, .inherited li div, .lost p, .shortage") == [
      "Ann is needed for cover.",
      "The kitchen would be short by 1 from now to 10:00 PM.",
      "Bo: Brush oven 10:00 PM to 10:25 PM · was Ann",
      "Every job would still get done.",
      "Short by 1",
    ]

    wait_until("21:01")
    tab.click("Send Ann home now")
    expect texts(tab, ".shortages p") == ["The kitchen is short by 1 from now to 10:00 PM."]
  })
}

test "a preview tests cover from the very minute that it's for" with test_tabs {
  play(() => {
    k = kitchen_with_bo_scraping()
    tab = k.maria.client.open_tab("/send-home/{k.ann.id}")
    tab.type("Or at", "21:20")
    expect texts(tab, ".answer p, .shortages p") == ["Ann can be spared at 9:20 PM."]
    tab.type("Or at", "21:19")
    expect texts(tab, ".answer p, .shortages p")
      == ["Ann is needed for cover.", "The kitchen would be short by 1 from 9:19 PM to 9:20 PM."]
  })
}

test "a preview outlasts a stretch that begins or ends while it's open" with test_tabs {
  play(() => {
    k = kitchen_with_only_the_oven_left()
    wait_until("21:57")
    tab = k.maria.client.open_tab("/send-home/{k.ann.id}?at=21:58")
    expect texts(tab, ".shortages p")
      == ["The kitchen would be short by 1 from 9:58 PM to 10:00 PM."]
    wait_until(each("21:58", "21:59", "22:00"))
    wait(45s)
    tab.click("Send Ann home now")
    expect texts(tab, ".leaves")[1].starts_with("Went home early")
  })
}

test "if a stretch changes under a manager's finger, they have to press again" with test_tabs {
  play(() => {
    k = kitchen_with_only_the_oven_left()
    tab = k.maria.client.open_tab("/send-home/{k.ann.id}")
    set_people(k.maria, k.oven, 3)
    wait(2s)
    tab.click("Send Ann home now")
    expect tab.has_text(css("body"), "has changed since")
    tab.click("Send Ann home now")
    expect texts(tab, ".shortages p") == ["The kitchen is short by 2 from now to 10:00 PM."]
  })
}

test "a preview lists a stretch that isn't its person's doing, and still spares them"
    with test_tabs {
  play(() => {
    k = kitchen_with_only_the_oven_left()
    set_people(k.maria, k.oven, 3)
    tab = k.maria.client.open_tab("/send-home/{k.ann.id}?at=22:00")
    expect texts(tab, ".answer p, .shortages p")
      == ["Ann can be spared at 10:00 PM.", "The kitchen would be short by 1 from now to 10:00 PM."]
  })
}
