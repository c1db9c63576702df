// Reads a time such as "22:30".
pub fn at(text: Str) -> TimeOfDay { TimeOfDay.parse(text) else panic("that isn't a time") }

fn new_york(now: Str) -> KitchenClock {
  moment = time.parse(now) else panic("that isn't a moment")
  KitchenClock.at("America/New_York", moment) else panic("that's a zone")
}

fn minutes_between(clock: KitchenClock, from: Str, to: Str) -> Int {
  clock.minute(at(to)) - clock.minute(at(from))
}

test "the small hours belong to the night before" {
  expect "{new_york("2027-03-02T05:59:00-05:00").date}" == "2027-03-01"
  expect "{new_york("2027-03-02T06:00:00-05:00").date}" == "2027-03-02"
  expect minutes_between(new_york("2027-03-01T20:00:00-05:00"), "23:00", "00:30") == 90
  expect minutes_between(new_york("2027-03-01T20:00:00-05:00"), "06:00", "05:59") == 1439
}

test "a night on which the clocks go forward is an hour shorter" {
  clock = new_york("2027-03-13T20:00:00-05:00")
  expect minutes_between(clock, "01:30", "03:30") == 60
  expect minutes_between(clock, "01:30", "02:45") == 30
}

test "a night on which the clocks go back is an hour longer" {
  clock = new_york("2027-11-06T20:00:00-04:00")
  expect minutes_between(clock, "00:30", "01:30") == 60
  expect minutes_between(clock, "00:30", "02:00") == 150
}

test "a time is shown as it was entered" {
  clock = new_york("2027-03-01T20:00:00-05:00")
  entered = at(each("06:00", "22:30", "00:00", "05:59"))
  expect clock.time(clock.minute(entered)).clock == entered
  expect clock.words(clock.minute(at("00:05"))) == "12:05 AM"
}

expect KitchenClock.at("Nowhere/Land", Moment.epoch()) is none
