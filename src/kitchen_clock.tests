// Reads a time such as "22:30".
pub fn at(text: Str) -> TimeOfDay { TimeOfDay.parse(text) else panic("that isn't a time") }

fn new_york(now: Str) -> KitchenClock {
  moment = time.parse(now) else panic("that isn't a moment")
  KitchenClock.at("America/New_York", moment) else panic("that's a zone")
}

fn minutes_between(clock: KitchenClock, from: Str, to: Str) -> Int {
  clock.minute(at(to)) - clock.minute(at(from))
}

test "the small hours belong to the night before" {
  expect "{new_york("2027-03-02T05:59:00-05:00").date}" == "2027-03-01"
  expect "{new_york("2027-03-02T06:00:00-05:00").date}" == "2027-03-02"
  expect minutes_between(new_york("2027-03-01T20:00:00-05:00"), "23:00", "00:30") == 90
  expect minutes_between(new_york("2027-03-01T20:00:00-05:00"), "06:00", "05:59") == 1439
}

test "a night on which the clocks go forward is an hour shorter" {
  clock = new_york("2027-03-13T20:00:00-05:00")
  expect minutes_between(clock, "01:30", "03:30") == 60
  expect minutes_between(clock, "01:30", "02:45") == 30
}

test "a night on which the clocks go back is an hour longer" {
  clock = new_york("2027-11-06T20:00:00-04:00")
  expect minutes_between(clock, "00:30", "01:30") == 60
  expect minutes_between(clock, "00:30", "02:00") == 150
}

test "a time is shown as it was entered" {
  clock = new_york("2027-03-01T20:00:00-05:00")
  entered = at(each("06:00", "22:30", "00:00", "05:59"))
  expect clock.time(clock.minute(entered)).clock == entered
  expect clock.words(clock.minute(at("00:05"))) == "12:05 AM"
}

expect KitchenClock.at("Nowhere/Land", Moment.epoch()) is none

// The proofs take the clock's word for what a time means, so this walks through each night of 2027
// on which any zone's clocks change, in steps that land on every change.
test "in every zone, times stay in order and none comes late, on the nights that the clocks change" {
  var nights = 0
  for name in tzdata.names() {
    kitchen_zone = tzdata.load(name) else never
    var from = Date { year: 2027, month: 1, day: 1 }.start_of_day()
    while kitchen_zone.next_change(from) is some(change) and time.date(change).year == 2027 {
      expect_a_sound_night(name, change)
      nights += 1
      from = change
    }
  }

  expect nights > 300
}

fn expect_a_sound_night(zone_name: Str, during: Moment) {
  clock = KitchenClock.at(zone_name, during) else never
  entered = List.filled_by(96, i => time.time_of_day(Moment.epoch() + 6h + 15m * i))
  minutes = entered.map(it => clock.minute(it))
  expect minutes == minutes.sorted()

  // A minute that's saved as the wall clock shows it is read back as itself, unless it's the second
  // time that the clock has shown that.
  var shown = List<TimeOfDay>()
  for minute in minutes[0]..=minutes[95] by 15 {
    wall = clock.time(minute).clock
    expect if shown.has(wall) { clock.minute(wall) < minute } else { clock.minute(wall) == minute }
    expect KitchenClock.at(zone_name, Moment.from_seconds(minute * 60))?.date == clock.date
    shown.push(wall)
  }
}

test "a quarter hour is one on the clock, in every zone" {
  for zone_name in tzdata.names() {
    for month in [1, 7] {
      now = Date { year: 2027, month, day: 1 }.start_of_day()
      clock = KitchenClock.at(zone_name, now) else never
      for minute in minute_of(now)..minute_of(now) + 30 {
        expect is_quarter_hour(minute) == (clock.time(minute).clock.minute is 0 | 15 | 30 | 45)
      }
    }
  }
}
