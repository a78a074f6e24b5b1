// Decides what a truck does next, given the lanes that it could have.
//
// Routes and distances go by `open`, which is the county without its closed roads. Legs go by the
// whole `county`, since a closed road is still there to see.
import ./county {
  County, JunctionId, Lane, LaneId, SaltRate, lane_within_reach_leads_to_depot, goal_leads_to_depot,
  nearer_to_depot_has_way,
}
import ./directions { Directions }
import ./messages { Answer, Report, Run }
import ./need { Reading }
import ./planner { Needs }

// With fewer kilograms than this, a truck could only be sent after scraps.
const reserve_salt = 200

// Whether a truck with this much salt would be given work, if there is any.
spec fn is_enough(load: Int, open: County, needs: Needs, rate: SaltRate) -> Bool {
  load >= 200
    and (needs.is_empty() or open.lanes.any(lane => needs.has(lane.id) and lane.salt(rate) <= load))
}

// Whether the truck can't salt this waiting lane, but it's nearer by way of the depot than every
// one that the truck can salt.
pub spec fn is_worth_a_refill(
  lane: Lane,
  depot: JunctionId,
  open: County,
  needs: Needs,
  report: Report,
  rate: SaltRate,
) -> Bool {
  needs.has(lane.id) and lane.salt(rate) > report.salt and every other in open.lanes {
    if needs.has(other.id) and other.salt(rate) <= report.salt {
      open.is_nearer_via(report.position, depot, lane.id.from, other.id.from)
    }
  }
}

spec fn is_least_load(
  load: Int,
  depot: JunctionId,
  open: County,
  needs: Needs,
  report: Report,
  rate: SaltRate,
) -> Bool {
  (any lane in open.lanes {
    is_worth_a_refill(lane, depot, open, needs, report, rate) and lane.salt(rate) == load
  })
    and every lane in open.lanes {
      if is_worth_a_refill(lane, depot, open, needs, report, rate) { lane.salt(rate) >= load }
    }
}

spec fn needs_no_refill(open: County, needs: Needs, report: Report, rate: SaltRate) -> Bool {
  (every lane in open.lanes { not needs.has(lane.id) or lane.salt(rate) <= report.salt })
    or any depot in open.depots {
      open.is_nearest_depot(depot, report.position) and every lane in open.lanes {
        not is_worth_a_refill(lane, depot, open, needs, report, rate)
      }
    }
}

// `needs` has only lanes within the truck's reach. `goal` is the lane that it's already on its way
// to, if any. A truck that `has_refilled` was sent to a depot and is now at one, so it may hold no
// more.
pub fn next_move(
  county: County,
  open: County,
  needs: Needs,
  report: Report,
  rate: SaltRate,
  goal: LaneId?,
  has_refilled: Bool,
  now: Reading,
) -> Answer {
  require county.has_junction(report.position)
  proved require every lane in open.lanes { county.lanes.has(lane) }
  proved require every id, _ in needs {
    open.lanes.any(lane => lane.id == id) and open.is_within_reach(id, report.position)
  }

  claim (result is :stranded) == not open.has_way_to_depot(report.position)
  claim result.is_safe(county, open, report.position)
  claim if result is :run(run) {
    planner.is_allowed(run.lanes, open, needs, report.salt, rate)
      and run.salt == run.lanes.sum(lane => lane.salt(rate))
      and run.rate == rate
      and run.issued == now
      and run.is_connected(report.position)
      and run.is_described(county, report.position)
  }

  // A truck isn't left idle while there's a lane that it could plow.
  spec can_work = report.salt >= 200
    and open.lanes.any(lane => needs.has(lane.id) and lane.salt(rate) <= report.salt)

  claim match result {
    :run(_) => can_work
    :drive_toward(toward, _) =>
      can_work and planner.can_keep_to(toward, open, needs, report.salt, rate)
    :refill(_, load, _) => load > report.salt and is_enough(load, open, needs, rate)
    :wait => report.salt >= 200 and needs.is_empty()
    :stranded => needs.is_empty()
    else => false
  }

  // Such a truck refills just if a lane is worth that and it isn't exempt, and for the least load.
  spec is_exempt = has_refilled or planner.can_keep_to(goal, open, needs, report.salt, rate)

  claim if can_work and result is :refill(depot, load, _) {
    not is_exempt and is_least_load(load, depot, open, needs, report, rate)
  }

  claim if can_work and result is not :refill(_, _, _) {
    is_exempt or needs_no_refill(open, needs, report, rate)
  }

  claim if report.salt >= 200 and needs.is_empty() { result is :wait | :stranded }
  claim result.makes_headway(county, open, report.position) and result.is_short()
  claim if result is :drive_toward(toward, _)
      and planner.can_keep_to(goal, open, needs, report.salt, rate) {
    toward == goal
  }

  Report { position, salt, .. } = report
  prove every lane in open.lanes {
    if needs.has(lane.id) {
      open.has_way_to_depot(lane.id.from) and open.has_way_to_depot(position)
    }
  } by {
    lane_within_reach_leads_to_depot(open, lane, position)
  }

  if not open.can_return_from(position) { return :stranded }
  if salt < reserve_salt { return refill(county, open, position, needs, rate) }
  if needs.is_empty() { return :wait }

  is_on_its_way =
    open.lanes.any(lane => lane.id == goal and needs.has(lane.id) and lane.salt(rate) <= salt)
  if not has_refilled and not is_on_its_way {
    if refill_for_nearer_work(county, open, needs, report, rate) is some(answer) { return answer }
  }

  plan = planner.plan(open, position, needs, salt, rate, goal)
    else return refill(county, open, position, needs, rate)

  // The run is only what the driver is told to plow.
  Directions { drive, plow, plowed } = directions.describe(county, plan.approach, plan.stretch)
  if plowed.is_empty() {
    proof goal_leads_to_depot(open, directions.stop_of(drive, position), position, [plan.goal.from])
    return :drive_toward(goal: plan.goal, drive: drive)
  }

  :run(Run {
    drive,
    plow,
    lanes: plowed,
    salt: plowed.sum(lane => lane.salt(rate)),
    issued: now,
    rate,
  })
}

// Says how much salt it takes to get a run, or a driver could be sent back again and again.
fn refill(
  county: County,
  open: County,
  position: JunctionId,
  needs: Needs,
  rate: SaltRate,
) -> Answer {
  proved require every lane in open.lanes { county.lanes.has(lane) }
  claim result.makes_headway(county, open, position) and result.is_short()
  claim result is :refill(_, load, _)
    and load >= 200
    and if any lane in open.lanes { needs.has(lane.id) } {
      any lane in open.lanes { needs.has(lane.id) and load == max(lane.salt(rate), 200) }
    }

  claim if open.has_way_to_depot(position) { result.is_safe(county, open, position) }

  least = open.lanes.filter(lane => needs.has(lane.id)).map(lane => lane.salt(rate)).min()
  (depot, way) = open.ways_from(position).to_nearest_depot()
  drive = directions.describe(county, way, []).drive
  proof nearer_to_depot_has_way(open, position)
  :refill(depot: depot, salt: max(reserve_salt, least else 0), drive: drive)
}

// Returns a REFILL if any lane is worth one.
fn refill_for_nearer_work(
  county: County,
  open: County,
  needs: Needs,
  report: Report,
  rate: SaltRate,
) -> Answer? {
  proved require every lane in open.lanes { county.lanes.has(lane) }
  claim if result is some(answer) {
    answer.makes_headway(county, open, report.position) and answer.is_short()
  }

  claim if result is some(answer) and open.has_way_to_depot(report.position) {
    answer.is_safe(county, open, report.position)
  }

  claim match result {
    some(:refill(depot, load, _)) => is_least_load(load, depot, open, needs, report, rate)
    some(_) => false
    none => needs_no_refill(open, needs, report, rate)
  }

  heavy = open.lanes.filter(lane => lane.salt(rate) > report.salt and needs.has(lane.id))
  if heavy.is_empty() { return none }
  light = open.lanes.filter(lane => lane.salt(rate) <= report.salt and needs.has(lane.id))
  ways = open.ways_from(report.position)
  (depot, way) = ways.to_nearest_depot()
  nearer = ways.nearer_via(depot, heavy, light)
  prove every lane in open.lanes {
    nearer.has(lane) == is_worth_a_refill(lane, depot, open, needs, report, rate)
  }

  proof nearer_to_depot_has_way(open, report.position)
  load = (try nearer.min_by(lane => lane.salt(rate))).salt(rate)
  :refill(depot: depot, salt: load, drive: directions.describe(county, way, []).drive)
}
