import test_tabs
import server/scenarios { wait }
import ./account { joined, signed_in }
import ./main { play }

with scenarios

test "a manager starts one list a night, and crew can't" with test_tabs {
  play(() => {
    (manager, ann) = (signed_in("admin"), joined("ann"))
    expect ann.send(Server.nights.start()) fails e and e.kind is :forbidden
    manager.open_tab("/").click("Start tonight's list")
    expect ann.send(Server.nights.tonight()) == Date.of(2027, 3, 1)
    expect manager.send(Server.nights.start()) fails e
      and e.message == "Tonight's list has already been started."

    wait(21h)
    expect ann.send(Server.nights.tonight()) is none
  })
}

test "the time zone can be corrected, unless that would change which night it is" {
  play(() => {
    manager = signed_in("admin")
    manager.send(Server.nights.set_zone("America/Chicago"))  // It's 3 AM there.
    manager.send(Server.nights.start())
    manager.send(Server.nights.set_zone("America/New_York"))
    expect manager.send(Server.nights.set_zone("Europe/Rome")) fails e
      and e.message.starts_with("It's a different night there")
    expect manager.send(Server.nights.set_zone("Mars")) fails e
      and e.message == "That isn't a time zone."
    expect manager.send(Server.nights.tonight()) == Date.of(2027, 2, 28)
  })
}
