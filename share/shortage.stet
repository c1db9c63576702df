// A stretch in which too few people are left to run the stations.
import ../src/kitchen_clock { Minute, Time }

// The kitchen is `missing` people short. Once the stretch has begun, `start` is none.
pub data Shortage { start: Time?, end: Time, missing: Int }

// Stretches that were found earlier, as they'd read now if only time had passed.
pub fn as_of(stretches: [Shortage], now: Minute) -> List<Shortage> {
  stretches.filter(stretch => stretch.end.minute > now).map(stretch => {
    is_ahead = stretch.start is some(start) and start.minute > now
    Shortage { ..stretch, start: if is_ahead { stretch.start } else { none } }
  })
}
