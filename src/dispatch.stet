// Decides what a truck does next, given the lanes that it could have.
import ./county { County, JunctionId, LaneId }
import ./directions { Directions }
import ./messages { Answer, Report, Run }
import ./need { Reading }
import ./planner { Needs }

// With fewer kilograms than this, a truck could only be sent after scraps.
const reserve_salt = 200

// Whether a truck with this much salt would be given work, if there is any.
spec fn is_enough(load: Int, county: County, needs: Needs) -> Bool {
  load >= 200
    and (needs.is_empty() or county.lanes.any(lane => needs.has(lane.id) and lane.salt() <= load))
}

// `goal` is the lane that the truck is already on its way to, if any.
pub fn next_move(
  county: County,
  needs: Needs,
  report: Report,
  goal: LaneId?,
  now: Reading,
) -> Answer {
  require county.has_junction(report.position)
  proved require every id, _ in needs { county.lanes.any(lane => lane.id == id) }
  claim if result is :run(run) {
    planner.is_allowed(run.lanes, county, needs, report.salt)
      and run.salt == run.lanes.sum(lane => lane.salt())
      and run.issued == now
      and run.is_connected(report.position)
      and run.is_described(county, report.position)
  }

  // A truck isn't left idle, or sent back to a depot, while there's a lane that it could plow.
  spec can_work = report.salt >= 200
    and county.lanes.any(lane => needs.has(lane.id) and lane.salt() <= report.salt)

  claim match result {
    :run(_) => can_work
    :drive_toward(toward, _) => can_work and planner.can_keep_to(toward, county, needs, report.salt)
    :refill(_, load, _) => not can_work and load > report.salt and is_enough(load, county, needs)
    :wait => report.salt >= 200 and needs.is_empty()
    else => false
  }

  claim if report.salt >= 200 and needs.is_empty() { result is :wait }
  claim result.makes_headway(county, report.position) and result.is_short()
  claim if result is :drive_toward(toward, _)
      and planner.can_keep_to(goal, county, needs, report.salt) {
    toward == goal
  }

  Report { position, salt, .. } = report
  if salt < reserve_salt { return refill(county, position, needs) }
  if needs.is_empty() { return :wait }
  plan =
    planner.plan(county, position, needs, salt, goal) else return refill(county, position, needs)

  // The run is only what the driver is told to plow.
  Directions { drive, plow, plowed } = directions.describe(county, plan.approach, plan.stretch)
  if plowed.is_empty() { return :drive_toward(goal: plan.goal, drive: drive) }
  :run(Run { drive, plow, lanes: plowed, salt: plowed.sum(lane => lane.salt()), issued: now })
}

// Says how much salt it takes to get a run, or a driver could be sent back again and again.
fn refill(county: County, position: JunctionId, needs: Needs) -> Answer {
  claim result.makes_headway(county, position) and result.is_short()

  least = county.lanes.filter(lane => needs.has(lane.id)).map(lane => lane.salt()).min()
  (depot, way) = county.ways_from(position).to_nearest_depot()
  drive = directions.describe(county, way, []).drive
  :refill(depot: depot, salt: max(reserve_salt, least else 0), drive: drive)
}
