import server/access_test { Customer }
import server/scenarios { anonymous }
import server/two_worlds
import ./account { joined, signed_in }
import ./helpers { open_kitchen }
import ./main { play }
import ./people { invited }

// The whole kitchen shares one list, so this checks each export against the roles, and against
// people who have signed out or left. It finds the exports by itself.
test "each route is only for those who may use it" with scenarios {
  set_time_limit(5m)
  access_test.run(play, set_up_users, [:shared("/*")])
}

// This plays a scene twice, changing only an address, and fails if any route then sends an outsider
// something different.
test "only managers can tell what a member's email address is" with scenarios {
  set_time_limit(5m)
  two_worlds.run(play, worlds => {
    (admin, bo) = (signed_in("admin"), open_kitchen().bo.client)
    _ = worlds.secretly_either(
      owner: admin,
      outsiders: [bo, anonymous()],
      () => admin.post_call(Server.people.invite("Cy", "cy@example.com", :crew)),
      () => admin.post_call(Server.people.invite("Cy", "cyrus@example.com", :crew)),
    )
  })
}

const only_for_managers = """
  /_calls/people/* /_calls/stations/* /_calls/jobs/* /_calls/nights/*
  /_calls/crew/not_on_crew /_calls/work/assign /_calls/send_home/*
  """

// List what a lower role may use after `except`, so that a route that's added later is refused too.
const only_for_owners = """
  /_calls/people/* except /_calls/people/list /_calls/people/invite /_calls/people/withdraw
  /_calls/people/set_disabled
  """

// This is called for each of two users, on one server. If the test can't make an export work, it
// prints a line to add here, and a release waits for that.
fn set_up_users(name: Str) -> Customer {
  (user, signed_out, admin) = (joined(name), joined("old-{name}"), signed_in("admin"))
  expect signed_out.post("/_calls/sign_out", "").status() == 204
  ((manager, _), (leaver, leaver_id)) =
    (invited("manager-{name}", :manager), invited("left-{name}", :manager))
  Customer {
    people: [user],
    staff: [copy admin, copy manager],  // They may see every user's data.
    staff_only: [only_for_managers],
    refused: [(signed_out, "/_calls/account/my_name"), (manager, only_for_owners)],
    leavers: [(leaver, admin.new_call(Server.people.set_disabled(leaver_id, true)))],
  }
}
