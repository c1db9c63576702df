import calls { Edit }
import server/access_test { Customer }
import server/scenarios { anonymous }
import server/two_worlds
import ./account { signed_in }
import ./crew
import ./helpers { add_job, add_station, assigns, first_owner, open_kitchen, ticks, wait_until }
import ./kitchen_clock { at }
import ./main { play }
import ./nights
import ./people { invited }

// The whole kitchen shares one list, so this checks each export against the roles, and against
// people who have signed out or left. It finds the exports by itself.
test "each route is only for those who may use it" with scenarios {
  set_time_limit(5m)
  access_test.run(play, set_up_users, [:shared("/*")])
}

// This plays a scene twice, changing only an address, and fails if any route then sends an outsider
// something different.
test "only managers can tell what a member's email address is" with scenarios {
  set_time_limit(5m)
  two_worlds.run(play, worlds => {
    (owner, k) = (first_owner(), open_kitchen())
    admin = owner.client
    _ = worlds.secretly_either(
      owner: admin,
      outsiders: [copy k.bo.client, anonymous()],
      () => admin.post_call(Server.people.invite("Cy", "cy@example.com", :crew)),
      () => admin.post_call(Server.people.invite("Cy", "cyrus@example.com", :crew)),
    )

    // Cy works on a night that's over, and has claimed a job on the next.
    everyone = admin.send(Server.people.list())
    cy = everyone.first_where(person => person.email.starts_with("cy"))?.id else never
    admin.send(Server.crew.add(cy, at("23:00")))
    for id in [copy k.scrape, copy k.mop] { assigns(owner, id, none, cy) }
    ticks(owner, k.scrape)
    wait_until("20:00")
    admin.send(Server.nights.start(:blank))
    admin.send(Server.crew.add(cy, at("23:00")))
    sweep = add_job(k.maria, "Sweep", add_station(k.maria, "Floor", "21:00"), 5)
    assigns(owner, sweep, none, cy)

    // The test can't make up a rename by itself.
    for outsider in [copy k.bo.client, anonymous()] {
      _ = outsider.post_call(Server.account.rename(Edit.of("Bo", "cy@example.com")))
    }
  })
}

const only_for_members = """
  /_calls/* except /_calls/account/sign_in /_calls/account/join /_calls/reset/* /_calls/session
  /_calls/sign_out /_calls/live
  """

const only_for_managers = """
  /_calls/people/* /_calls/stations/* /_calls/jobs/* /_calls/nights/*
  /_calls/crew/not_on_crew /_calls/work/assign /_calls/send_home/*
  """

// List what a lower role may use after `except`, so that a route that's added later is refused too.
const only_for_owners = """
  /_calls/people/* except /_calls/people/list /_calls/people/invite /_calls/people/withdraw
  /_calls/people/set_disabled
  """

// This is called for each of two users, on one server. If the test can't make an export work, it
// prints a line to add here, and a release waits for that.
fn set_up_users(name: Str) -> Customer {
  (user, signed_out, admin) = (invited(name).0, invited("old-{name}").0, signed_in("admin"))
  expect signed_out.post("/_calls/sign_out", "").status() == 204
  ((manager, _), (leaver, leaver_id)) =
    (invited("manager-{name}", :manager), invited("left-{name}", :manager))
  admin.send(Server.people.set_disabled(leaver_id, true))
  Customer {
    people: [user],
    staff: [copy admin, copy manager],  // They may see every user's data.
    staff_only: [only_for_managers],

    // The test's `leavers` may go on using what's shared, which here is everything.
    refused: [
      (signed_out, only_for_members),
      (leaver, only_for_members),
      (manager, only_for_owners),
    ],
  }
}
