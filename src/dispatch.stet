// Decides what a truck does next, given the lanes that it could have.
import ./county { County }
import ./directions { Directions }
import ./messages { Answer, Report, Run }
import ./need { Reading }
import ./planner { Needs }

pub fn next_move(county: County, needs: Needs, report: Report, now: Reading) -> Answer {
  require county.has_junction(report.position)

  ways = county.ways_from(report.position)
  plan = planner.plan(county, ways, needs, report.salt) else return :wait

  // The run is only what the driver is told to plow.
  Directions { drive, plow, plowed } = directions.describe(county, plan.approach, plan.stretch)
  if plowed.is_empty() { return :drive(drive) }
  :run(Run { drive, plow, lanes: plowed, salt: plowed.sum(lane => lane.salt()), issued: now })
}
