// Decides what a truck does next, given the lanes that it could have.
import ./county { County, Ways }
import ./directions { Directions }
import ./messages { Answer, Report, Run }
import ./need { Reading }
import ./planner { Needs }

// With fewer kilograms than this, a truck could only be sent after scraps.
const reserve_salt = 200

pub fn next_move(county: County, needs: Needs, report: Report, now: Reading) -> Answer {
  require county.has_junction(report.position)

  ways = county.ways_from(report.position)
  if report.salt < reserve_salt { return refill(county, ways, needs) }
  if needs.is_empty() { return :wait }
  plan = planner.plan(county, ways, needs, report.salt) else return refill(county, ways, needs)

  // The run is only what the driver is told to plow.
  Directions { drive, plow, plowed } = directions.describe(county, plan.approach, plan.stretch)
  if plowed.is_empty() { return :drive(drive) }
  :run(Run { drive, plow, lanes: plowed, salt: plowed.sum(lane => lane.salt()), issued: now })
}

// Says how much salt it takes to get a run, or a driver could be sent back again and again.
fn refill(county: County, ways: Ways, needs: Needs) -> Answer {
  least = county.lanes.filter(lane => needs.has(lane.id)).map(lane => lane.salt()).min()
  depot = ways.nearest_depot()
  drive = directions.describe(county, ways.lanes_to(depot), []).drive
  :refill(depot: depot, salt: max(reserve_salt, least else 0), drive: drive)
}
