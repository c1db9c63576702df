// A closing list for a new kitchen to begin from.
import time { TimeOfDay }
import ./planner { Minutes }
import ./state { Headcount, JobDetails, StationDetails, Title }

// A station and its jobs, which get their ids when they're added to a night.
pub data StationOutline { details: StationDetails, jobs: List<JobDetails> }

pub fn stations() -> List<StationOutline> {
  [
    station("Dough table", at(20, 30), 0, [
      job("Wrap and date the dough", 15),
      job("Scrape down the table", 10),
      job("Wash the mixer", 25),
    ]),
    station("Dining room", at(21, 30), 0, [
      job("Wipe tables and stack chairs", 15),
      job("Clean the restrooms", 20),
    ]),
    station("Make line", at(22, 0), 1, [
      job("Cover and chill toppings", 20),
      job("Sanitize the line", 15),
    ]),
    station("Counter", at(22, 0), 1, [job("Count the register", 15)]),
    station("Oven", at(22, 15), 1, [
      job("Wash peels and cutters", 10),
      job("Brush the oven deck", 20, not_before: at(22, 35)),
    ]),
    station("Dish pit", at(22, 30), 0, [
      job("Run the last dishes", 25),
      job("Take out the trash", 10),
      job("Mop the kitchen", 20, not_before: at(22, 50)),
    ]),
  ]
}

fn station(
  name: Title,
  closes: TimeOfDay,
  people: Headcount,
  take jobs: List<JobDetails>,
) -> StationOutline {
  StationOutline { details: StationDetails { name, closes, people }, jobs }
}

fn job(name: Title, minutes: Minutes, not_before: TimeOfDay? = none) -> JobDetails {
  JobDetails { name, station_id: "", minutes, not_before }
}

fn at(hour: time.Hour, minute: time.MinuteOrSecond) -> TimeOfDay {
  TimeOfDay { hour, minute, second: 0, ms: 0 }
}
