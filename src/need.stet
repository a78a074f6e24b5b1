// How badly a lane needs plowing.
import ./county { Priority }

// Neglect can at most double a lane's need, and has gone halfway there after this long. Without a
// ceiling, a side street that was last plowed in the fall would come before every main road.
const half_neglect = 6h

// A point in the winter: the time, and all the snow that had been reported by then, in millimeters.
pub data Reading { at: Moment, snowfall: Int }

// The need of one meter of a lane, or none if no snow has fallen since its last pass.
pub fn of_lane(priority: Priority, last_pass: Reading?, now: Reading) -> F64? {
  claim (result is none) == (now.snowfall <= (last_pass?.snowfall else 0))

  snow = now.snowfall - (last_pass?.snowfall else 0)
  if snow <= 0 { return none }
  F64(priority.weight) * F64(snow) * (1 + neglect(last_pass, now))
}

// From 0 for a lane that was just plowed, to 1 for one that never was.
fn neglect(last_pass: Reading?, now: Reading) -> F64 {
  pass = last_pass else return 1

  // The pass is in the future if the clock has been set back.
  waited = max((now.at - pass.at).float_seconds(), 0)
  waited / (waited + half_neglect.float_seconds())
}
