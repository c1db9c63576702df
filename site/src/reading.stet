// Questions that several screens ask of a schedule.
import ../../src/schedule { ListedJob, Member, Schedule, Turn }

pub fn is_done(job: ListedJob) -> Bool { job.status is :done(..) }

pub fn turn_of(job: ListedJob) -> Turn? {
  match job.status {
    :planned(turn) | :under_way(turn) => turn
    :unplaced(_) | :done(..) => none
  }
}

pub fn member(schedule: Schedule, person_id: Str) -> Member? {
  schedule.crew.first_where(it => it.id == person_id)
}

pub fn has_left(schedule: Schedule, person: Member) -> Bool {
  person.leaves.minute <= schedule.now.minute
}

pub fn is_here(schedule: Schedule, person_id: Str) -> Bool {
  member(schedule, person_id) is some(person) and not has_left(schedule, person)
}

// Each station has one of the look's six hues, which its jobs share.
pub fn hue(schedule: Schedule, station_id: Str) -> Int {
  ids = schedule.stations.map(station => station.id).sorted()
  (ids.find_where(id => id == station_id) else 0) % 6 + 1
}

// Someone's unfinished jobs, in the order that they'll do them.
pub fn turns_for(schedule: Schedule, person_id: Str) -> List<(ListedJob, Turn)> {
  schedule.jobs
    .filter_map(job => some((copy job, try turn_of(job))))
    .filter(((_, turn)) => turn.person.id == person_id)
    .sorted_by(((_, turn)) => turn.end.minute)
}
