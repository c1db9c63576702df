// What sending someone home would do, which is what the manager agrees to.
import time { TimeOfDay }
import ../src/kitchen_clock { Minute }
import ./shortage
import ./shortage { Shortage }

// It leaves out the plan's times, which move with every minute.
pub data Outcome {
  person_id: Text,
  asked: TimeOfDay?,  // None is now.
  was_leaving: Minute,
  moves: List<Move>,
  unplaced: List<Text>,       // sorted, since the plan's order follows the claimers' leaving times
  lost_if_freed: List<Text>,  // what their leaving would lose if the stuck claims were freed first
  shortages: List<Shortage>,
}

// A job that would change hands. `from` and `to` are who has it in each plan, and none is unplaced.
pub data Move { job_id: Text, kind: MoveKind, from: Text?, to: Text? }

pub type MoveKind =
  | inherited  // It's the person's own, and someone else would take it over.
  | knock_on   // It's any other job that would go to someone new.
  | lost       // It would stop fitting.

pub fn Outcome.moves_that_are(self, kind: MoveKind) -> List<Move> {
  @moves.filter(move => move.kind == kind)
}

// A stretch may begin or end while the manager decides, and that isn't a change to the outcome.
pub fn Outcome.as_of(self, now: Minute) -> Outcome {
  Outcome { ..self, shortages: shortage.as_of(@shortages, now) }
}
