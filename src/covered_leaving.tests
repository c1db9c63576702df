// Who can go home while stations still need people.
import test_tabs
import server/scenarios
import ./board
import ./cover { shortages_seen_by }
import ./crew
import ./helpers {
  Person, hire, kitchen_with_oven_taking, move_leaving, set_people, station_named, texts,
  wait_until,
}
import ./kitchen_clock { at }
import ./main { play }
import ./nights
import ./stations
import ./work

with scenarios

const covering = "Needed for cover"

fn cards_seen_by(viewer: Person) -> List<Text> {
  tab = viewer.client.open_tab("/")
  answers = texts(tab, ".verdict, .covering")
  tab.close()
  answers
}

test "with one to spare, no card mentions cover" with test_tabs {
  play(() => {
    k = kitchen_with_oven_taking(1)
    expect cards_seen_by(k.ann) == ["Can go at 9:20 PM", "Can go at 10:45 PM"]
    expect shortages_seen_by(k.ann).is_empty()
    set_people(k.maria, "Oven", 0)
    expect cards_seen_by(k.ann) == ["Can go now", "Can go at 10:45 PM"]
  })
}

test "with none to spare, both are needed for cover until the oven closes" with test_tabs {
  play(() => {
    k = kitchen_with_oven_taking(2)
    expect cards_seen_by(k.ann) == ["Can go at 10:20 PM", covering, "Needed to the end", covering]
    expect shortages_seen_by(k.ann).is_empty()

    k.maria.client.send(Server.stations.set_closed_early(station_named(k.maria, "Oven").id, true))
    expect cards_seen_by(k.ann)[0] == "Can go now" and not cards_seen_by(k.ann).has(covering)
  })
}

test "in a kitchen that's short, someone with no job is needed until they've left" with test_tabs {
  play(() => {
    k = kitchen_with_oven_taking(3)
    move_leaving(k.ann, k.ann, "22:30", "21:30")
    expect cards_seen_by(k.bo) == ["Needed to the end", covering, "Needed to the end", covering]
    wait_until("21:30")
    expect cards_seen_by(k.bo) == ["Needed to the end", covering, "Gone home"]
  })
}

test "a station's closing is tried, and a shortage before it keeps nobody later" with test_tabs {
  play(() => {
    k = kitchen_with_oven_taking(1)
    k.ann.client.send(Server.work.start(k.dough))
    k.bo.client.send(Server.work.claim_job(k.mixer))
    wait_until("21:05")
    set_people(k.maria, "Oven", 2)
    expect shortages_seen_by(k.bo) == ["The kitchen is short by 1 from now to 9:20 PM."]
    expect cards_seen_by(k.bo) == ["Can go at 10:00 PM", covering, "Can go at 10:35 PM", covering]
  })
}

test "someone who covers for a started job can go at the next quarter hour" with test_tabs {
  play(() => {
    k = kitchen_with_oven_taking(1)
    k.bo.client.send(Server.work.set_done(k.mixer, true))
    k.bo.client.send(Server.work.start(k.dough))
    expect cards_seen_by(k.ann) == ["Can go at 9:30 PM", covering, "Can go at 10:35 PM"]
  })
}

test "on the typical list, one of four cleans at a time, and nobody can go yet" with test_tabs {
  play(() => {
    maria = hire("Maria", :manager)
    people = [hire("Ann", :crew), hire("Bo", :crew), hire("Cyrus", :crew), copy maria]
    wait_until("21:10")
    maria.client.send(Server.nights.start(:typical))
    for i, leaves in ["22:30", "23:15", "23:00", "23:30"] {
      maria.client.send(Server.crew.add(people[i].id, at(leaves)))
    }

    expect cards_seen_by(maria)
      == ["Can go at 9:35 PM", "Can go at 10:15 PM", "Can go at 10:15 PM", "Can go at 10:30 PM"]
    shown = (maria.client.send(Server.board.tonight()) else never).schedule
    turns = shown.jobs.filter_map(job => if job.status is :planned(turn) {
      some(copy turn)
    } else {
      none
    })

    expect turns.size == 13 and shown.shortages.is_empty()
    for minute in shown.now.minute..shown.now.minute + 50 {
      expect turns.count(turn => turn.start.minute <= minute < turn.end.minute) <= 1
    }
  })
}
