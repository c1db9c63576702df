// How times and amounts of work are written.
import locale
import ../../share/shortage { Shortage }
import ../../src/kitchen_clock { Time }

pub fn clock(time: Time) -> Text { locale.time(time.clock) }

pub fn during(stretch: Shortage) -> Text {
  "from {stretch.start.map(clock) else "now"} to {clock(stretch.end)}"
}

pub fn takes(people: Int) -> Text { "Takes {people.with_noun("person", "people")} to run" }

pub fn work(minutes: Int) -> Text {
  if minutes < 60 { return "{minutes} min" }
  if minutes % 60 == 0 { "{minutes / 60} h" } else { "{minutes / 60} h {minutes % 60} min" }
}
