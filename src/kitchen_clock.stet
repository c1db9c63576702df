// The kitchen's clock. People enter times as the wall clock shows them, and the plan counts real
// minutes, so that it stays right past midnight and on the nights that the clocks change.
import time { Date, TimeOfDay }
import tzdata
import zone { LocalTime, Zone }

// A night runs from this hour of its date until the same hour of the next.
const first_hour = 6

// Whole minutes since the start of 1970.
pub type Minute = Int where -(1 << 40) <= it <= 1 << 40

pub fn minute_of(at: Moment) -> Minute {
  // The code and its claims both call this, so only this claim would notice a mistake in it.
  claim result * 60 <= at.seconds() < (result + 1) * 60

  at.seconds().floor_div(60)
}

// This holds on any kitchen's clock, since every zone is a whole number of quarter hours from UTC.
pub fn is_quarter_hour(minute: Minute) -> Bool { minute.floor_mod(15) == 0 }

// A time to show: where it falls on a timeline, and what the wall clock says then.
pub data Time { minute: Minute, clock: TimeOfDay }

// One night in one time zone.
pub type KitchenClock { zone: Zone, pub readonly date: Date }

// Returns the clock of the night that `now` falls in, or none if there's no such zone.
pub fn KitchenClock.at(zone_name: Str, now: Moment) -> KitchenClock? {
  kitchen_zone = try tzdata.load(zone_name)
  wall = kitchen_zone.to_local(now)
  date = if wall.time.hour < first_hour { try wall.date.plus_days(-1) } else { wall.date }
  KitchenClock { zone: kitchen_zone, date }
}

// A time that the clocks show twice means the first of them, and one that they skip means the jump.
pub fn KitchenClock.minute(self, clock: TimeOfDay) -> Minute {
  next_day = @date.plus_days(1) else panic("the calendar has ended")
  date = if clock.hour < first_hour { next_day } else { @date }
  minute_of(match @zone.to_moment(LocalTime { date, time: clock }) {
    :unique(moment) | :ambiguous(moment, _) => moment
    :skipped(before, after) => @zone.next_change(before) else after
  })
}

pub fn KitchenClock.time(self, minute: Minute) -> Time {
  claim result.minute == minute

  Time { minute, clock: @zone.to_local(Moment.from_seconds(minute * 60)).time }
}

// Words a time for a refusal, as in "10:30 PM".
pub fn KitchenClock.words(self, minute: Minute) -> Text {
  @zone.format("%-I:%M %p", Moment.from_seconds(minute * 60))
}
