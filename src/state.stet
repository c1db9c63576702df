// What the server saves, and the rules that every change has to follow.
import time { Date, TimeOfDay }
import server/members
import server/saved_state
import server/store
import ./kitchen_clock { KitchenClock, Minute, minute_of }
import ./planner { Minutes }
import ./roles { Role }

// A form shows the message that follows each `where`.
pub type UserName = Text
  where not it.is_blank() and it.char_count() <= 100, "Enter a name of up to 100 characters."

pub type Title = Text
  where not it.is_blank() and it.char_count() <= 60, "Enter a name of up to 60 characters."

// A night's list exists once a manager has started it.
pub data Night { started_by: Text }

pub type Headcount = Int where 0 <= it <= 9, "Enter from 0 to 9 people."

// A part of the kitchen, which takes `people` to run, and can't be cleaned until it closes.
pub data StationDetails { name: Title, closes: TimeOfDay, people: Headcount = 0 }

// An early close is kept apart from the usual time, so that the next night doesn't inherit it.
pub data Station { details: StationDetails, closed_early: TimeOfDay? = none }

pub fn Station.closes(self) -> TimeOfDay {
  // The plan and its claims both call this, so only this claim would notice a mistake in it.
  claim if @closed_early is some(early) { result == early } else { result == @details.closes }

  @closed_early else @details.closes
}

// What a job is. `not_before` holds it back after its station has closed, as while an oven cools.
pub data JobDetails {
  name: Title,
  station_id: Text,
  minutes: Minutes,
  not_before: TimeOfDay? = none,
  is_one_off: Bool = false,
  usual_person_id: Text? = none,  // who claims it by joining the crew
}

pub type Progress = waiting | started(at: Moment) | done(by: Text, at: Moment)

// `holder` is the id of whoever has claimed it.
pub data Job { details: JobDetails, holder: Text? = none, progress: Progress = :waiting }

pub fn Job.is_done(self) -> Bool {
  // The plan and its claims both call this, so only this claim would notice a mistake in it.
  claim result == (@progress is not :waiting and @progress is not :started(_))

  @progress is :done(..)
}

// The id of whoever has started it, until it's ticked off or stops.
pub fn Job.started_by(self) -> Text? {
  // The rules and the code both call this, so only this claim would notice a mistake in it.
  claim if @progress is :waiting or @is_done() { result is none } else { result == @holder }

  if @progress is :started(_) { @holder } else { none }
}

// The earliest that it can start, given its station.
pub fn Job.ready(self, station: Station, clock: KitchenClock) -> Minute {
  // The rules and the code both call this, so only this claim would notice a mistake in it.
  claim result >= clock.minute(station.closes())
  claim if @details.not_before is some(held) { result >= clock.minute(held) }

  closes = clock.minute(station.closes())
  if @details.not_before is some(held) { max(closes, clock.minute(held)) } else { closes }
}

// The id of someone other than this person who has claimed the job or ticked it off.
pub fn Job.other_owner(self, person_id: Str) -> Text? {
  // The rules and the code both call this, so only this claim would notice a mistake in it.
  claim (result is none)
    == ((@holder is none or @holder == person_id)
      and (if @progress is :done(by, _) { by == person_id }))

  if @progress is :done(by, _) and by != person_id { return by }
  if @holder == person_id { none } else { @holder }
}

// Whoever gets a job that had been started begins it afresh.
pub fn Job.hand_to(edit self, take holder: Text?) {
  @holder = holder
  @progress = :waiting
}

pub data JobIndexes { station: store.Index<(Date, Text)> }

pub JobIndexes is store.Indexes<(Date, Text), Job> {
  fn add_keys(edit self, key: (Date, Text), job: Job) {
    @station.add((key.0, job.details.station_id))
  }
}

// Someone's place on a night's crew.
pub data Shift { leaves: TimeOfDay, was_sent_home: Bool = false }

// Everyone who works in the kitchen may see all of these rows.
pub type State {
  pub zone: Text = "UTC",                                  // the name of the kitchen's time zone
  pub names: store.Table<Text, UserName> = store.Table(),  // by account id
  pub nights: store.Table<Date, Night> = store.Table(),

  // The time zone that the kitchen had until each night on which that was changed.
  pub former_zones: store.Table<Date, Text> = store.Table(),

  // The name that each person had until each night on which that was changed.
  pub former_names: store.Table<(Text, Date), UserName> = store.Table(),

  // Each night has its own rows, under its date and an id.
  pub stations: store.Table<(Date, Text), Station> = store.Table(),
  pub jobs: store.Table<(Date, Text), Job, store.InMemory, JobIndexes> = store.Table(),
  pub shifts: store.Table<(Date, Text), Shift> = store.Table(),  // The id is the person's.
}

pub State is store.Tables

// The clock of the night that's under way.
pub fn State.clock(self, now: Moment) -> KitchenClock {
  KitchenClock.at(@zone, now) else panic("only a known zone is saved")
}

// The time zone that the kitchen had when this night ended.
pub fn State.zone_on(self, date: Date) -> Text {
  @former_zones.all().after(date).limit(1).values().first() else @zone
}

// The name that someone had when this night ended.
pub fn State.name_on(self, date: Date, person_id: Str) -> Text {
  later = @former_names.all().under(person_id).after((person_id, date)).limit(1).values()
  later.first() else @names.get(person_id) else ""
}

// Keeps their former name for the nights that are over. Before the first list there are none, and
// its time zone may yet change which night it is.
pub fn State.set_name(edit self, person_id: Str, name: UserName, now: Moment) {
  key = (Text(person_id), @clock(now).date)
  if @nights.size() > 0 and not @former_names.has(key) and @names.get(person_id) is some(former) {
    @former_names.put(key, former)
  }

  @names.put(person_id, name)
}

// Whether a job is saved as started, though it can't be worked on in the present minute.
fn State.must_stop(self, date: Date, id: Str, now: Moment) -> Bool {
  // The rules and the code both call this, so only this claim would notice a mistake in it.
  claim result
    == (@jobs.row((date, id)) is some(row)
      and row.progress is :started(_)
      and not (@stations.row((date, row.details.station_id)) is some(place)
        and @clock(now).minute(place.closes()) <= minute_of(now)
        and (if row.details.not_before is some(held) {
          @clock(now).minute(held) <= minute_of(now)
        })))

  job = @jobs.get((date, id)) else return false
  if job.progress is not :started(_) { return false }

  station = @stations.get((date, job.details.station_id)) else return true
  job.ready(station, @clock(now)) > minute_of(now)
}

// Call this after a change that could move a job's earliest start. That a job stopped has to be
// saved, since nothing else would show it once the job is available again.
pub fn State.stop_unavailable_jobs(edit self, date: Date, now: Moment) {
  // Just those jobs stop, and they stay claimed.
  claim every key: (Date, Text) {
    spec (was, job) = ((old self).jobs.row(key), @jobs.row(key))
    if key.0 == date and (old self).must_stop(date, key.1, now) {
      was is some(started) and job == Job { ..started, progress: :waiting }
    } else {
      job == was
    }
  }

  ids = @jobs.all().under(date).keys().map(key => key.1).filter(id => @must_stop(date, id, now))
  for done, id in ids {
    invariant every key: (Date, Text) {
      spec (was, job) = ((old self).jobs.row(key), @jobs.row(key))
      if key.0 == date and ids[..done].has(key.1) {
        was is some(started) and job == Job { ..started, progress: :waiting }
      } else {
        job == was
      }
    }

    _ = @jobs.update((date, id), job => { job.progress = :waiting })
  }
}

// Whether a job is unfinished, and claimed by someone who isn't on that night's crew.
pub fn State.is_stranded(self, date: Date, id: Str) -> Bool {
  job = @jobs.get((date, id)) else return false
  not job.is_done() and job.holder is some(person_id) and not @shifts.has((date, person_id))
}

// A loop that writes one night's rows keeps this, which shows that it leaves the others alone.
pub spec fn State.differs_only_on(self, date: Date, other: State) -> Bool {
  every key: (Date, Text) {
    if key.0 != date {
      @stations.row(key) == other.stations.row(key)
        and @jobs.row(key) == other.jobs.row(key)
        and @shifts.row(key) == other.shifts.row(key)
    }
  }
}

// A loop that writes jobs keeps this, which shows that it starts none, and gives none to anyone.
pub spec fn State.writes_only_free_jobs_since(self, earlier: State) -> Bool {
  every key: (Date, Text) {
    @jobs.row(key) == earlier.jobs.row(key) or (@jobs.row(key) is some(job) and job.is_free())
  }
}

pub spec fn Job.is_free(self) -> Bool { @holder is none and @progress is :waiting }

pub const database = saved_state.Database<State>.new()

// Users sign in with an email address that they've shown is theirs. Their session is in a cookie.
pub const store_options: saved_state.Options = saved_state.Options {
  members: members.Options {
    token_transport: :cookie,
    names: :confirmed_emails,
    top_role: Role.owner.rank(),  // so that an owner who leaves can be removed by another
  },
}

pub State is saved_state.Stored {
  keeps_members = true
  keeps_jobs = true
  staff_role = Role.manager.rank()  // The lowest rank for an export that takes `Staff`.

  // This runs after every change. If a rule is broken, nothing is saved.
  fn rules(before: State, after: State, edit tx: saved_state.Tx) {
    State { zone, names, nights, former_zones, former_names, stations, jobs, shifts } = after
    is_manager = tx.role >= Role.manager.rank()

    only_own_name = names.all_changes(before.names, (member_id, _, _) => member_id == tx.user_id)
    tx.guard_rule("only a manager can set someone else's name", is_manager or only_own_name)

    same_setup = zone == before.zone
      and former_zones.all_changes(before.former_zones, (_, _, _) => false)
      and nights.all_changes(before.nights, (_, _, _) => false)
      and stations.all_changes(before.stations, (_, _, _) => false)
      and jobs.all_changes(before.jobs, (_, was, job) => was?.details == job?.details)
    kept_setup = tx.keeps_rule("only a manager can set up a night", is_manager or same_setup)
    proved require kept_setup

    only_own_jobs = jobs.all_changes(before.jobs, (_, was, job) => {
      was?.other_owner(tx.user_id) is none and job?.other_owner(tx.user_id) is none
    })

    kept_claims = tx.keeps_rule(
      "only a manager can take a job from someone else, or give them one",
      is_manager or only_own_jobs,
    )
    proved require kept_claims

    only_own_shift = shifts.all_changes(before.shifts, (key, _, _) => key.1 == tx.user_id)
    kept_shifts = tx.keeps_rule(
      "only a manager can set someone else's leaving time",
      is_manager or only_own_shift,
    )
    proved require kept_shifts

    still_sent_home = shifts.all_changes(before.shifts, (_, was, changed) => {
      sent = was else return true
      clock = after.clock(tx.now)
      not sent.was_sent_home
        or (changed is some(shift)
          and shift.was_sent_home
          and clock.minute(shift.leaves) <= clock.minute(sent.leaves))
    })

    kept_sent_home =
      tx.keeps_rule("only a manager can undo sending someone home", is_manager or still_sent_home)
    proved require kept_sent_home

    tonight = after.clock(tx.now).date
    only_tonight = nights.all_changes(before.nights, (date, _, _) => date == tonight)
      and stations.all_changes(before.stations, (key, _, _) => key.0 == tonight)
      and jobs.all_changes(before.jobs, (key, _, _) => key.0 == tonight)
      and shifts.all_changes(before.shifts, (key, _, _) => key.0 == tonight)
    kept_history = tx.keeps_rule("only tonight's list can change", only_tonight)
    proved require kept_history

    // Another time zone could otherwise reopen a night, end this one, or move an earlier one's
    // times.
    same_nights = former_zones.all_changes(before.former_zones, (date, was, former) => {
      date == tonight and was is none and former == before.zone
    })
      and (zone == before.zone
        or before.nights.size() == 0
        or (before.clock(tx.now).date == tonight and former_zones.has(tonight)))
    kept_nights = tx.keeps_rule("a new time zone leaves earlier nights as they were", same_nights)
    proved require kept_nights

    only_true_names = former_names.all_changes(before.former_names, (key, was, former) => {
      key.1 == tonight and was is none and former == before.names.get(key.0)
    })

    no_name_lost = names.all_changes(before.names, (id, was, _) => {
      was is none or before.nights.size() == 0 or former_names.has((id, tonight))
    })

    kept_names = tx.keeps_rule(
      "a new name leaves earlier nights as they were",
      only_true_names and no_name_lost,
    )
    proved require kept_names

    // This looks at all of tonight's jobs, since a change to a station or the zone edits none.
    job_ids = jobs.all().under(tonight).keys().map(key => key.1)
    only_available = job_ids.all(id => {
      not after.must_stop(tonight, id, tx.now) or before.must_stop(tonight, id, tx.now)
    })

    kept_stops = tx.keeps_rule("a job that isn't available doesn't stay started", only_available)
    proved require kept_stops

    only_crew =
      job_ids.all(id => not after.is_stranded(tonight, id) or before.is_stranded(tonight, id))
    kept_holders = tx.keeps_rule("only someone on the crew has an unfinished job", only_crew)
    proved require kept_holders

    only_afresh = jobs.all_changes(before.jobs, (_, was, job) => {
      some(:started(at)) = job?.progress else return true
      at == tx.now or (was?.progress == job?.progress and was?.holder == job?.holder)
    })

    kept_starts = tx.keeps_rule("a job counts from when it was last started", only_afresh)
    proved require kept_starts

    only_one_each = jobs.all_changes(before.jobs, (key, was, job) => {
      person_id = job?.started_by() else return true
      was?.started_by() == person_id
        or job_ids.all(id => id == key.1 or jobs.get((tonight, id))?.started_by() != person_id)
    })

    kept_hands = tx.keeps_rule("nobody has two started jobs", only_one_each)
    proved require kept_hands

    // A tick that's already there stays, even if its station is back in use.
    only_when_closed = jobs.all_changes(before.jobs, (key, was, changed) => {
      job = changed else return true
      :done(_, at) = job.progress else return true
      was?.progress == job.progress
        or (at == tx.now
          and stations.get((key.0, job.details.station_id)) is some(station)
          and job.ready(station, after.clock(tx.now)) <= minute_of(tx.now))
    })

    kept_ticks = tx.keeps_rule("a job isn't ticked off before it's available", only_when_closed)
    proved require kept_ticks
  }

  fn invariants(before: State, after: State, edit checks: saved_state.Checks) {
    State { stations, jobs, .. } = after

    has_station = jobs.all_changes(before.jobs, (key, _, changed) => {
      job = changed else return true
      stations.has((key.0, job.details.station_id))
    })

    checks.guard_rule("a job's station exists", has_station)

    no_jobs_left = stations.all_changes(before.stations, (key, _, station) => {
      station is not none or jobs.count_by(it => it.station, key) == 0
    })

    checks.guard_rule("a station that has jobs isn't removed", no_jobs_left)
  }
}
