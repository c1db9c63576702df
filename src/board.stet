// What everyone sees of tonight.
import time { Date }
import server/backend { Now, User }
import ./access
import ./closing { Closing }
import ./cover
import ./kitchen_clock { Minute, minute_of }
import ./leaving
import ./leaving { Verdict }
import ./schedule
import ./schedule { Schedule, Turn }
import ./state { State }

pub data Viewer { id: Text, is_manager: Bool }

// `verdicts` has one for each of the crew, by their id. `needed_for_cover` has the ids of those
// whose going now would leave the kitchen short.
pub data Board {
  date: Date,
  viewer: Viewer,
  schedule: Schedule,
  verdicts: Map<Text, Verdict>,
  needed_for_cover: List<Text>,
}

// This is none until a manager has started tonight's list.
export query tonight(user: User, db: State, now: Now) -> Board? {
  spec date = db.clock(now).date
  claim succeeds and (result is none) == (db.nights.row(date) is none)
  claim if succeeds and result is some(board) {
    spec rows = Closing.tonight(db, now)
    board.schedule.shows(rows) and every id, _ in rows.shifts {
      board.verdicts.get(id) == leaving.verdict(rows, rows.plan(), id)
        and board.needed_for_cover.has(id) == cover.is_short_without(rows, id, rows.now)
    }
  }

  // The brief's rules, from the saved rows to what's sent. Every job is there, even if it's
  // unplaced.
  claim if succeeds and result is some(board) {
    every id: Text {
      db.jobs.row((date, id)) is none or any listed in board.schedule.jobs { listed.id == id }
    }
  }

  claim if succeeds and result is some(board) {
    every listed in board.schedule.jobs {
      match listed.status {
        :planned(turn) => is_allowed(db, now, listed.id, turn, turn.start.minute)
        :under_way(turn) => is_allowed(db, now, listed.id, turn, minute_of(now))
        :unplaced(_) | :done(..) => true
      }
    }
  }

  closing = Closing.tonight(db, now)
  if not db.nights.has(closing.clock.date) { return none }

  plan = closing.plan()
  Board {
    date: closing.clock.date,
    viewer: Viewer { id: user.id, is_manager: access.is_manager(user) },
    schedule: schedule.of(closing, db, user),
    verdicts: Map.of(closing.shifts.keys(), id => (id, leaving.verdict(closing, plan, id))),
    needed_for_cover: closing.shifts.keys()
      .filter(id => cover.depends_on(closing, id, closing.now)),
  }
}

// Whether the saved rows let the turn's person work on this job from `start` to the turn's end.
spec fn is_allowed(db: State, now: Moment, job_id: Str, turn: Turn, start: Minute) -> Bool {
  spec clock = db.clock(now)
  db.jobs.row((clock.date, job_id)) is some(job)
    and db.stations.row((clock.date, job.details.station_id)) is some(station)
    and db.shifts.row((clock.date, turn.person.id)) is some(shift)
    and start >= minute_of(now)
    and start >= clock.minute(station.closes())
    and (if job.details.not_before is some(held) { start >= clock.minute(held) })
    and start < turn.end.minute <= clock.minute(shift.leaves)
    and (job.holder is none or job.holder == turn.person.id)
}
