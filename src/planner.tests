fn worker(id: Str, leaves: Minute) -> Worker { Worker { id, leaves } }

fn task(id: Str, ready: Minute, minutes: Minutes, holder: Text? = none) -> Task {
  Task { id, ready, minutes, full_minutes: minutes, holder }
}

fn outline(tasks: [Task], workers: [Worker], now: Minute = 0, spare: [Int] = []) -> List<Text> {
  plan(tasks, workers, spare, now).map(placed => match placed.slot {
    some(slot) => "{placed.task.id}: {slot.worker.id} {slot.start}-{slot.end}"
    none => "{placed.task.id}: unplaced"
  })
}

test "jobs go in order of availability to whoever can finish first" {
  tasks = [task("oven", 30, 20), task("dough", 0, 40), task("sink", 10, 25)]
  expect outline(tasks, [worker("ann", 100), worker("bo", 100)])
    == ["dough: ann 0-40", "sink: bo 10-35", "oven: bo 35-55"]
}

test "a job may end just as someone leaves, but not a minute later" {
  expect outline([task("mop", 40, 20)], [worker("ann", 60)]) == ["mop: ann 40-60"]
  expect outline([task("mop", 41, 20)], [worker("ann", 60)]) == ["mop: unplaced"]
  expect outline([task("mop", 0, 20)], [worker("ann", 60)], now: 41) == ["mop: unplaced"]
}

test "the remaining jobs fit around a claim, and never push it out" {
  tasks = [task("long", 0, 40), task("short", 5, 10), task("mine", 30, 30, holder: "ann")]
  expect outline(tasks, [worker("ann", 60)])
    == ["mine: ann 30-60", "long: unplaced", "short: ann 5-15"]
}

test "a claim that doesn't fit isn't given to someone who has time" {
  tasks = [task("oven", 50, 30, holder: each("ann", "gone"))]
  expect outline(tasks, [worker("ann", 60), worker("bo", 200)]) == ["oven: unplaced"]
}

test "a job that's under way comes before its holder's other claims" {
  started = Task { ..task("sink", 10, 5, holder: "ann"), is_under_way: true }
  expect outline([task("dough", 0, 10, holder: "ann"), started], [worker("ann", 60)], now: 20)
    == ["sink: ann 20-25", "dough: ann 25-35"]
}

test "in a tie the longer job goes first, and to the person with less to do" {
  tasks = [task("dough", 0, 10), task("bins", 30, 5), task("oven", 30, 20)]
  expect outline(tasks, [worker("ann", 100), worker("bo", 100)])
    == ["dough: ann 0-10", "oven: bo 30-50", "bins: ann 30-35"]
}

test "in a tie, a job that's under way counts for its full minutes, as one that's done does" {
  started = Task { ..task("sink", 0, 5, holder: "ann"), full_minutes: 30, is_under_way: true }
  ann = worker("ann", 100)
  for (work_done, winner) in [(29, "bo"), (30, "ann")] {
    bo = Worker { ..worker("bo", 100), work_done }
    expect outline([copy started, task("oven", 30, 20)], [copy ann, bo])[1]
      == "oven: {winner} 30-50"
  }
}

test "with nobody there, every job is unplaced" {
  expect outline([task("mop", 0, 5)], []) == ["mop: unplaced"]
  expect outline([], [worker("ann", 60)]).is_empty()
}

test "a job waits until someone can be spared for all of its minutes" {
  crew = [worker("ann", 60), worker("bo", 60)]
  expect outline([task("mop", 0, 3), task("bins", 0, 2)], crew, spare: [1, 1, 0, 1, 1, 1, -1])
    == ["mop: ann 3-6", "bins: bo 0-2"]
  expect outline([task("mop", 0, 3), task("bins", 0, 3)], crew, spare: [1, 1, 2, 1, 0])
    == ["mop: ann 0-3", "bins: bo 5-8"]
}

test "the claims of whoever leaves first are placed first" {
  tasks = [task("long", 0, 4, holder: "ann"), task("short", 1, 2, holder: "bo")]
  expect outline(tasks, [worker("ann", 60), worker("bo", 59)], spare: [1; 10])
    == ["short: bo 1-3", "long: ann 3-7"]
  expect outline(tasks, [worker("ann", 60), worker("bo", 60)], spare: [1; 10])
    == ["long: ann 0-4", "short: bo 4-6"]
}
