import test_tabs
import server/scenarios { wait }
import ./account { joined, signed_in }
import ./main { play }

with scenarios

test "a manager starts one list a night, and crew can't" with test_tabs {
  play(() => {
    (manager, ann) = (signed_in("admin"), joined("ann"))
    expect ann.send(Server.nights.start("UTC")) fails e and e.kind is :forbidden
    manager.open_tab("/").click("Start tonight's list")
    expect ann.send(Server.nights.tonight()) == Date.of(2027, 3, 1)
    expect manager.send(Server.nights.start("UTC")) fails e
      and e.message == "Tonight's list has already been started."

    wait(21h)
    expect ann.send(Server.nights.tonight()) is none
  })
}
