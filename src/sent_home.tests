// What can be changed about someone's leaving time once they've been sent home.
import calls { Seen }
import test_tabs
import server/scenarios
import ./crew
import ./helpers { Kitchen, kitchen_with_oven_claimed, move_leaving, texts, wait_until }
import ./kitchen_clock { at }
import ./main { play }
import ./send_home { agreeing_to, preview_of }

with scenarios

const refusal =
  "You've been sent home. Ask a manager if you need to stay later or come off the crew."

// It's 9:00, and Maria has sent Ann home for 9:45.
fn kitchen_with_ann_sent_home() -> Kitchen {
  k = kitchen_with_oven_claimed()
  k.maria.client.send(agreeing_to(preview_of(k, k.ann, "21:45")))
  k
}

test "crew who've been sent home can't stay later or drop out" with test_tabs {
  play(() => {
    k = kitchen_with_ann_sent_home()
    for (clock, card) in [
      ("21:10", "Going home early, at 9:45 PM"),
      ("21:50", "Went home early, at 9:45 PM"),
      ("22:40", "Went home early, at 9:45 PM"),
    ] {
      wait_until(clock)
      expect move_leaving(k.ann, k.ann, "21:45", "22:30") fails e and e.message == refusal
      expect k.ann.client.send(Server.crew.remove(k.ann.id, Seen.of(at("21:45")))) fails e
        and e.message == refusal
      expect texts(k.bo.client.open_tab("/"), ".leaves").has(card)
    }

    wait_until("07:00")
    expect texts(k.bo.client.open_tab("/nights/2027-03-01"), ".past-crew li div")[0]
      == "Ann Sent home at 9:45 PM · 0 jobs"
  })
}
