// How badly a lane needs plowing.
import ./county { Priority }

// Neglect can at most double a lane's need, and has gone halfway there after this long. Without a
// ceiling, a side street that was last plowed in the fall would come before every main road.
const half_neglect = 6h

// Nobody knows how much snow lies on a lane that has never been plowed, since it may be new to the
// map. It counts at most this many millimeters, or past winters would put it before every main
// road.
const max_unknown_snow = 200

// A point in the winter: the time, and all the snow that had been reported by then, in millimeters.
pub data Reading { at: Moment, snowfall: Int }

// The need of one meter of a lane, or none if no snow has fallen since its last pass.
pub fn of_lane(priority: Priority, last_pass: Reading?, now: Reading) -> F64? {
  claim (result is none) == (now.snowfall <= (last_pass?.snowfall else 0))

  snow = now.snowfall - (last_pass?.snowfall else 0)
  if snow <= 0 { return none }
  counted = if last_pass is none { min(snow, max_unknown_snow) } else { snow }
  F64(priority.weight) * F64(counted) * (1 + neglect(last_pass, now))
}

// From 0 for a lane that was just plowed, to 1 for one that never was.
fn neglect(last_pass: Reading?, now: Reading) -> F64 {
  pass = last_pass else return 1

  // The pass is in the future if the clock has been set back.
  waited = max((now.at - pass.at).float_seconds(), 0)
  waited / (waited + half_neglect.float_seconds())
}
