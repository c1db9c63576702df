// What everyone sees of tonight.
import time { Date }
import server/backend { Now, User }
import ./access
import ./closing { Closing }
import ./leaving
import ./leaving { Verdict }
import ./schedule
import ./schedule { Schedule }
import ./state { State }

pub data Viewer { id: Text, is_manager: Bool }

// `verdicts` has one for each of the crew, by their id.
pub data Board { date: Date, viewer: Viewer, schedule: Schedule, verdicts: Map<Text, Verdict> }

// This is none until a manager has started tonight's list.
export query tonight(user: User, db: State, now: Now) -> Board? {
  closing = Closing.tonight(db, now)
  if not db.nights.has(closing.clock.date) { return none }

  plan = closing.plan()
  Board {
    date: closing.clock.date,
    viewer: Viewer { id: user.id, is_manager: access.is_manager(user) },
    schedule: schedule.of(closing, db, user),
    verdicts: Map.of(closing.shifts.keys(), id => (id, leaving.verdict(closing, plan, id))),
  }
}
