// A stretch in which too few people are left to run the stations.
import ../src/kitchen_clock { Minute, Time }

// The kitchen is `missing` people short. Once the stretch has begun, `start` is none.
pub data Shortage { start: Time?, end: Time, missing: Int }

// Stretches that were found earlier, as they'd read now if only time had passed.
pub fn as_of(stretches: [Shortage], now: Minute) -> List<Shortage> {
  // Confirming a preview and its claim both call this, so only this claim would notice a mistake.
  claim every minute: Int {
    every missing: Int {
      minute < now or says(result, minute, missing, now) == says(stretches, minute, missing, now)
    }
  }

  stretches.filter(stretch => stretch.end.minute > now).map(stretch => {
    is_ahead = stretch.start is some(start) and start.minute > now
    Shortage { ..stretch, start: if is_ahead { stretch.start } else { none } }
  })
}

// Whether one of these stretches has that many missing in that minute.
spec fn says(stretches: [Shortage], minute: Int, missing: Int, now: Minute) -> Bool {
  any stretch in stretches { stretch.includes(minute, now) and stretch.missing == missing }
}

pub spec fn Shortage.includes(self, minute: Int, now: Minute) -> Bool {
  (@start?.minute else now) <= minute < @end.minute
}
