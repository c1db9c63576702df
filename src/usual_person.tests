// Setting a job's usual person, who sees it, and what a copied list keeps.
import calls { Edit }
import test_tabs { BrowserTab }
import server/scenarios { wait }
import ./account
import ./helpers {
  Person, choose, copied_next_evening, hire, job_with_id, open_kitchen, plan_seen_by,
  schedule_seen_by, set_usual, texts, wait_until,
}
import ./jobs
import ./main { play }
import ./nights
import ./people
import ./state { JobDetails }

with scenarios

const has_left = "That person doesn't work here any more."

fn editing_mop(manager: Person) -> BrowserTab {
  tab = manager.client.open_tab("/list")
  choose(tab, "Mop", "Edit job")
  tab
}

test "everyone sees a job's usual person, and the job stays free" with test_tabs {
  play(() => {
    (cy, k) = (hire("Cy", :crew), open_kitchen())
    before = plan_seen_by(k.ann)
    tab = editing_mop(k.maria)
    expect tab.value("Usually done by") == ""
    tab.type("Usually done by", "Cy")
    tab.click("Save")
    for viewer in [copy k.maria, copy k.ann, copy cy] {
      expect texts(viewer.client.open_tab("/list"), ".usual") == ["Usually Cy"]
    }

    expect job_with_id(k.ann, k.mop).holder is none
    expect plan_seen_by(k.ann) == before and before[3] == "Mop: Bo 22:25-22:45"

    _ = cy.client.send(Server.account.rename(Edit.of("Cy", "Cyrus")))
    expect texts(k.bo.client.open_tab("/"), ".mine .usual") == ["Usually Cyrus"]

    choose(tab, "Mop", "Edit job")
    expect tab.value("Usually done by") == cy.id
    tab.type("Usually done by", "Nobody in particular")
    tab.click("Save")
    expect job_with_id(k.ann, k.mop).details.usual_person_id is none
    expect texts(tab, ".usual").is_empty()
  })
}

test "only a manager sets a usual person, and never to a disabled account" {
  play(() => {
    (cy, k) = (hire("Cy", :crew), open_kitchen())
    expect set_usual(k.ann, k.mop, k.ann.id) fails e and e.kind is :forbidden

    k.maria.client.send(Server.people.set_disabled(cy.id, true))
    id = each(copy cy.id, "nobody", "")
    expect set_usual(k.maria, k.mop, id) fails e and e.message == has_left
    another = JobDetails { ..job_with_id(k.maria, k.mop).details, usual_person_id: id }
    expect k.maria.client.send(Server.jobs.add(another)) fails e and e.message == has_left
  })
}

test "a new job's form offers everyone who isn't disabled, on the crew or not" with test_tabs {
  play(() => {
    (cy, k) = (hire("Cy", :crew), open_kitchen())
    k.maria.client.send(Server.people.invite("Di", "di@example.com", :crew))
    k.maria.client.send(Server.people.set_disabled(cy.id, true))
    tab = k.maria.client.open_tab("/list")
    tab.click("Add a job to Oven")
    expect texts(tab, "[aria-label='Usually done by'] option")
      == ["Nobody in particular", "Ann", "Bo", "Di", "Maria", "Owner"]

    tab.type("Job", "Count the register")
    tab.type("Minutes", "15")
    tab.type("Usually done by", "Di")
    tab.click("Add job")
    expect texts(tab, ".usual") == ["Usually Di"]
  })
}

test "a job can still be edited once its usual person has been disabled" with test_tabs {
  play(() => {
    (cy, k) = (hire("Cy", :crew), open_kitchen())
    set_usual(k.maria, k.mop, cy.id)
    k.maria.client.send(Server.people.set_disabled(cy.id, true))
    tab = editing_mop(k.maria)
    tab.type("Minutes", "10")
    tab.click("Save")
    expect texts(tab, ".length, .usual")[3..] == ["10 min, not before 10:15 PM", "Usually Cy"]
  })
}

test "someone who is disabled while the form is open isn't saved" with test_tabs {
  play(() => {
    (cy, k) = (hire("Cy", :crew), open_kitchen())
    tab = editing_mop(k.maria)
    tab.type("Usually done by", "Cy")
    tab.type("Minutes", "10")
    k.maria.client.send(Server.people.set_disabled(cy.id, true))
    wait(30s)
    tab.click("Save")
    expect tab.is_visible("Edit a job") and job_with_id(k.ann, k.mop).details.minutes == 20

    tab.type("Usually done by", "Bo")
    tab.click("Save")
    expect texts(tab, ".length, .usual")[3..] == ["10 min, not before 10:15 PM", "Usually Bo"]
  })
}

test "a past night doesn't show usual people" with test_tabs {
  play(() => {
    (cy, k) = (hire("Cy", :crew), open_kitchen())
    set_usual(k.maria, k.mop, cy.id)
    wait_until("20:00")
    shown = k.ann.client.open_tab("/nights/2027-03-01").screen()
    expect shown.contains("Mop") and not shown.contains("Cy") and not shown.contains("Usually")
  })
}

test "a copy keeps each usual person, unless their account is disabled by then" with test_tabs {
  play(() => {
    (cy, k) = (hire("Cy", :crew), open_kitchen())
    set_usual(k.maria, k.scrape, k.ann.id)
    set_usual(k.maria, k.mop, cy.id)
    changes: List<Bool> = each([], [true], [true, false])
    for is_disabled in changes {
      k.maria.client.send(Server.people.set_disabled(cy.id, is_disabled))
    }

    kept: List<Text> = if changes == [true] {
      ["Usually Ann"]
    } else {
      ["Usually Ann", "Usually Cy"]
    }

    expect texts(copied_next_evening(k), ".usual") == kept
    shown = schedule_seen_by(k.bo)
    expect shown.crew.is_empty() and shown.jobs.size == 4
    expect shown.jobs.all(job => job.holder is none)
  })
}

test "a copy leaves out someone whose invitation was withdrawn" with test_tabs {
  play(() => {
    k = open_kitchen()
    k.maria.client.send(Server.people.invite("Di", "di@example.com", :crew))
    di = k.maria.client.send(Server.people.list()).first_where(it => it.name == "Di")?.id else never
    set_usual(k.maria, k.mop, di)
    k.maria.client.send(Server.people.withdraw(di))
    expect job_with_id(k.ann, k.mop).usual_person?.name == "Di"

    tab = copied_next_evening(k)
    expect tab.is_visible("Mop") and texts(tab, ".usual").is_empty()
  })
}

test "the typical list has no usual people" with test_tabs {
  play(() => {
    manager = hire("Maria", :manager).client
    manager.send(Server.nights.start(:typical))
    tab = manager.open_tab("/list")
    expect texts(tab, ".job").size == 13 and texts(tab, ".usual").is_empty()
  })
}
