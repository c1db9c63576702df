// Previewing and confirming, on the server. send_home_screen.tests has what the preview says.
import random
import tasks
import server/backend { fake_user }
import server/scenarios
import ./board
import ./drawn_nights
import ./drawn_nights { busy_night, clock_at, crowded_night, moment_at }
import ./helpers {
  add_to_crew, agreeing_to, claims, confirms, describe, kitchen_that_ann_has_left,
  kitchen_with_bo_scraping, kitchen_with_only_the_oven_left, move_leaving, open_kitchen,
  plan_seen_by, preview_of, remove_jobs, set_people, starts, wait_until,
}
import ./kitchen_clock { at }
import ./main { play }

with scenarios

const has_changed = "The plan has changed since that preview. Check it again first."

test "a preview saves nothing, and confirming it gives the plan that it showed" {
  play(() => {
    k = open_kitchen()
    starts(k.bo, k.mixer)
    claims(k.bo, k.brush)
    before = plan_seen_by(k.ann)
    shown = preview_of(k, k.bo, "21:10")
    expected: List<Text> = [
      "Scrape dough table: Ann 21:00-21:20",
      "Wash mixer: Ann 21:20-21:35",
      "Brush oven: Ann 22:00-22:25",
      "Mop: Someone would have to stay until at least 10:35 PM.",
    ]
    expect shown.after.jobs.map(describe) == expected and plan_seen_by(k.ann) == before

    confirms(k.maria, shown)
    expect plan_seen_by(k.ann) == expected
  })
}

test "crew can't preview or confirm, even for themselves" {
  play(() => {
    k = open_kitchen()
    expect k.ann.client.send(Server.send_home.preview(k.ann.id, none)) fails e
      and e.kind is :forbidden
    expect confirms(k.ann, preview_of(k, k.ann)) fails e and e.kind is :forbidden
  })
}

test "a preview lasts while the minutes pass, but not once its outcome changes" {
  play(() => {
    k = open_kitchen()
    shown = preview_of(k, k.ann)
    wait_until("21:03")
    if each(true, false) { return confirms(k.maria, shown) }

    move_leaving(k.bo, k.bo, "23:00", "21:20")
    expect confirms(k.maria, shown) fails e and e.message == has_changed
  })
}

test "a preview outlasts a leaving time that only changes whose stuck claim is tried first" {
  play(() => {
    k = open_kitchen()
    add_to_crew(k.maria, k.maria, "23:00")
    claims(k.ann, k.brush)
    claims(k.bo, k.mop)
    move_leaving(k.ann, k.ann, "22:30", "22:00")
    move_leaving(k.bo, k.bo, "23:00", "22:05")
    shown = preview_of(k, k.maria, "22:50")
    move_leaving(k.ann, k.ann, "22:00", "22:10")
    confirms(k.maria, shown)
  })
}

test "a preview doesn't outlast its person's claim becoming stuck, though the same person inherits" {
  play(() => {
    k = open_kitchen()
    remove_jobs(k.maria, [copy k.scrape, copy k.mixer, copy k.mop])
    claims(k.ann, k.brush)
    wait_until("22:05")
    shown = preview_of(k, k.ann)
    wait_until("22:06")
    expect confirms(k.maria, shown) fails e and e.message == has_changed
  })
}

test "a preview can't be confirmed once a stuck claim has come to need its person" {
  play(() => {
    k = kitchen_that_ann_has_left()
    add_to_crew(k.maria, k.maria, "23:00")
    shown = preview_of(k, k.bo)
    move_leaving(k.maria, k.maria, "23:00", "22:40")
    expect confirms(k.maria, shown) fails e and e.message == has_changed
  })
}

test "a preview outlasts a passing minute, but not a change to its stretches" {
  play(() => {
    k = kitchen_with_only_the_oven_left()
    shown = preview_of(k, k.ann)
    wait_until("21:01")
    if each(true, false) { return confirms(k.maria, shown) }

    set_people(k.maria, k.oven, each(1, 3))
    expect confirms(k.maria, shown) fails e and e.message == has_changed
  })
}

test "a preview doesn't outlast a stretch that grows as a job runs over" {
  play(() => {
    k = kitchen_with_bo_scraping()
    wait_until("21:25")
    shown = preview_of(k, k.ann)
    wait_until("21:26")
    expect confirms(k.maria, shown) fails e and e.message == has_changed
  })
}

test "two people who can each be spared aren't both sent home at once" {
  play(() => {
    k = open_kitchen()
    move_leaving(k.ann, k.ann, "22:30", "23:00")
    both = [agreeing_to(preview_of(k, k.ann)), agreeing_to(preview_of(k, k.bo))]
    simulate(only: [], () => {
      replies = tasks.map_index(2, i => k.maria.client.post_call(both[i]))
      expect replies.count(reply => reply.status() == 200) == 1
    })
  })
}

test "sending someone home can't keep them later, or backdate their leaving" {
  play(() => {
    k = open_kitchen()
    expect preview_of(k, k.ann, each("22:30", "01:00")).outcome is none
    expect preview_of(k, k.ann, "20:00").leaves.clock == at("21:00")

    shown = preview_of(k, k.ann, "22:00")
    move_leaving(k.ann, k.ann, "22:30", "21:45")
    expect confirms(k.maria, shown) fails e and e.message == "They're already leaving by then."
  })
}

test "a crash never saves the leaving time without freeing the claims" {
  play(() => {
    k = open_kitchen()
    claims(k.ann, k.scrape)
    confirmation = agreeing_to(preview_of(k, k.ann))
    _ = simulate(() => k.maria.client.post_call(confirmation))
    expect not plan_seen_by(k.bo).any(line => line.contains("Ann has it"))
  })
}

// The claims say that the same rows are saved. Ties are broken by the rows' order, which they leave
// out.
test "on crowded nights, the board afterward is just the one that was previewed" {
  (viewer, now) = (fake_user("ann"), moment_at(drawn_nights.now))
  var rng = random.new(2), with_moves = 0
  is_busy = each(false, true)
  for _ in 0..300 {
    night = if is_busy { busy_night(edit rng) } else { crowded_night(edit rng) }
    var db = night.saved()
    before = Closing.tonight(db, now)
    asked = if rng.below(3) == 0 { none } else { some(clock_at(rng.below(60))) }
    trial = try_out(before, drawn_nights.crew[rng.below(3)].name, asked) else continue
    previewed = schedule.of(trial.after, db, viewer)
    save(edit db, before.clock.date, trial.after)
    expect board.tonight(viewer, db, now)?.schedule == previewed
    expect trial.outcome.shortages == previewed.shortages
    if not trial.outcome.moves.is_empty() { with_moves += 1 }
  }

  expect with_moves >= 100
}
