// Who can go while a claimed job doesn't fit. In these scenes Ann never starts on the oven.
import test_tabs
import server/scenarios
import ./helpers { Kitchen, kitchen_with_oven_claimed, texts, wait_until }
import ./main { play }
import ./work

with scenarios

// It's 10:30, the mopping is done, and Ann has just left.
fn kitchen_that_ann_has_left() -> Kitchen {
  k = kitchen_with_oven_claimed()
  wait_until("22:15")
  k.bo.client.send(Server.work.set_done(k.mop, true))
  wait_until("22:30")
  k
}

test "the last cook stays for a job that's stuck with someone who has left" with test_tabs {
  play(() => {
    tab = kitchen_that_ann_has_left().maria.client.open_tab("/")
    expect texts(tab, ".unplaced .job-name, .unplaced .job-status")
      == ["Brush oven", "Doesn't fit. Ann has it, but left at 10:30 PM."]
    expect texts(tab, ".verdict") == ["Can go at 10:55 PM", "Gone home"]
  })
}
