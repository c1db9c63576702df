// Who may claim, start and tick off a job, and when. fitting.tests has whether they've time for it.
import tasks
import server/scenarios { kill }
import ./helpers {
  assigns, claims, gives_back, open_kitchen, plan_seen_by, starts, ticks, wait_until,
}
import ./main { play }

with scenarios

const anns = "Ann has claimed that job. Only a manager can reassign it."

test "only a manager can reassign a job that someone else has claimed" {
  play(() => {
    k = open_kitchen()
    claims(k.ann, k.scrape)
    expect claims(k.bo, k.scrape) fails e and e.message == anns
    expect starts(k.bo, k.scrape) fails e and e.message == anns
    expect ticks(k.bo, k.scrape) fails e and e.message == anns
    expect gives_back(k.bo, k.scrape) fails e and e.message == anns
    expect assigns(k.bo, k.scrape, k.ann.id, k.bo.id) fails e and e.kind is :forbidden

    assigns(k.maria, k.scrape, k.ann.id, k.bo.id)
    expect ticks(k.ann, k.scrape) fails e and e.message.starts_with("Bo has claimed")
    gives_back(k.bo, k.scrape)
    claims(k.ann, k.scrape)
  })
}

test "a manager whose screen is behind doesn't undo a claim" {
  play(() => {
    k = open_kitchen()
    claims(k.ann, k.scrape)
    expect assigns(k.maria, k.scrape, none, k.bo.id) fails e and e.code == "changed_elsewhere"
    expect claims(k.maria, k.scrape) fails e and e.message == anns
  })
}

test "of two people who claim a job at once, exactly one gets it" {
  play(() => {
    k = open_kitchen()
    simulate(only: [], () => {
      rivals = [copy k.ann.client, copy k.bo.client]
      replies = tasks.map_index(2, i => rivals[i].post_call(Server.work.claim_job(k.scrape)))
      expect replies.map(reply => reply.status()).sorted() == [200, 403]
    })
  })
}

test "a claim outlasts a crash" {
  play(() => {
    k = open_kitchen()
    claims(k.ann, k.scrape)
    kill()
    scenarios.start([])
    expect claims(k.bo, k.scrape) fails e and e.message == anns
  })
}

test "asking for what's already so doesn't restart a job, or move its tick" {
  play(() => {
    k = open_kitchen()
    starts(k.ann, k.scrape)
    ticks(k.bo, k.mixer)
    wait_until("21:10")
    claims(k.ann, k.scrape)
    assigns(k.maria, k.scrape, k.ann.id, k.ann.id)
    ticks(k.ann, k.scrape, is_done: false)
    ticks(k.maria, k.mixer)
    expect plan_seen_by(k.ann)[..2]
      == ["Scrape dough table: Ann since 21:00", "Wash mixer: done by Bo at 21:00"]
  })
}

test "a screen that's behind can't undo a tick by giving the job back, or to someone else" {
  play(() => {
    k = open_kitchen()
    claims(k.ann, k.scrape)
    ticks(k.ann, k.scrape)
    is_done = "That job has already been done."
    expect gives_back(k.ann, k.scrape) fails e and e.message == is_done
    expect assigns(k.maria, k.scrape, k.ann.id, k.bo.id) fails e and e.message == is_done
    expect starts(k.ann, k.scrape) fails e and e.message == is_done
  })
}

test "a job can't be started or ticked off while its station is in use" {
  play(() => {
    k = open_kitchen()
    too_soon = "“Brush oven” can't start until 10:00 PM."
    wait_until("21:59")
    expect starts(k.ann, k.brush) fails e and e.message == too_soon
    expect ticks(k.maria, k.brush) fails e and e.message == too_soon
    wait_until("22:00")
    starts(k.ann, k.brush)
    expect ticks(k.bo, k.mop) fails e and e.message == "“Mop” can't start until 10:15 PM."
  })
}

test "someone works on one job at a time" {
  play(() => {
    k = open_kitchen()
    starts(k.ann, k.scrape)
    expect starts(k.ann, k.mixer) fails e and e.message.starts_with("Finish or give back")
    ticks(k.ann, k.scrape)
    starts(k.ann, k.mixer)
  })
}

test "of two jobs that someone starts at once, exactly one starts" {
  play(() => {
    k = open_kitchen()
    simulate(only: [], () => {
      ids = [copy k.scrape, copy k.mixer]
      replies = tasks.map_index(2, i => k.ann.client.post_call(Server.work.start(ids[i])))
      expect replies.map(reply => reply.status()).sorted() == [200, 400]
    })
  })
}

test "a tick is only undone by whoever did the job, or by a manager" {
  play(() => {
    k = open_kitchen()
    ticks(k.ann, k.scrape)
    expect ticks(k.bo, k.scrape, is_done: false) fails e
      and e.message == "Ann has already done that job."
    expect claims(k.ann, k.scrape) fails e and e.message == "That job has already been done."
    ticks(if each(true, false) { k.ann } else { k.maria }, k.scrape, is_done: false)
    claims(k.bo, k.scrape)
  })
}

test "a claimed job is still its claimer's when its tick is undone" {
  play(() => {
    k = open_kitchen()
    starts(k.ann, k.scrape)
    ticks(k.ann, k.scrape)
    ticks(k.maria, k.scrape, is_done: false)
    expect claims(k.bo, k.scrape) fails e and e.message == anns
  })
}

test "last night's jobs can't be touched" {
  play(() => {
    k = open_kitchen()
    wait_until("06:00")
    expect ticks(k.maria, k.scrape) fails e
      and e.message == "Tonight's list hasn't been started yet."
  })
}
