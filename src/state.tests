// These tests break each rule on purpose. The mutations never do, so nothing else would notice if
// one were weakened.

// Returns whether the rules let this person make the edit. Maria is the only manager.
fn is_allowed(user_id: Str, make_edit: fn(edit State)) -> Bool {
  before = State {}
  role = if user_id == "maria" { Role.manager } else { Role.crew }
  var after = copy before, tx = saved_state.fake_tx(user_id, evening, role.rank())
  make_edit(edit after)
  saved_state.run_rules(before, after, edit tx)
  tx.broken_rule is none
}

const tonight = Date { year: 2027, month: 3, day: 1 }
const evening = tonight.start_of_day() + 21h

test "only a manager can set someone else's name" {
  expect is_allowed(each("ann", "maria"), db => db.names.put("ann", "Ann"))
  expect not is_allowed("bo", db => db.names.put("ann", "Ann"))
}

test "only a manager can set up a night" {
  who = each("maria", "ann")
  is_manager = who == "maria"
  expect is_allowed(who, db => db.nights.put(tonight, Night { started_by: who })) == is_manager
  expect is_allowed(who, db => { db.zone = "Europe/Rome" }) == is_manager
}
