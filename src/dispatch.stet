// Decides what a truck does next, given the lanes that it could have.
//
// Routes and distances go by `open`, which is the county without its closed roads. Legs go by the
// whole `county`, since a closed road is still there to see.
import ./county {
  County, JunctionId, Lane, LaneId, Ways, lane_within_reach_leads_to_depot, goal_leads_to_depot,
  nearer_to_depot_has_way,
}
import ./directions { Directions }
import ./messages { Answer, Run }
import ./need { Reading }
import ./planner { Supply }

// With fewer kilograms than this, a truck could only be sent after scraps. The claims write
// 200 themselves, as README.md does, so that a slip in this number fails their proofs.
const reserve_salt = 200

// A truck that asks for work. Its supply has only the lanes that are within its reach.
pub data Truck {
  position: JunctionId,
  supply: Supply,
  // The lane that it's already on its way to.
  goal: LaneId? = none,
  // It was sent to a depot and is now at one, so it may hold no more.
  has_refilled: Bool = false,
}

// Whether a truck with this much salt would be given work, if there is any.
spec fn is_enough(load: Int, open: County, supply: Supply) -> Bool {
  load >= 200
    and (supply.needs.is_empty()
      or open.lanes.any(lane => supply.needs.has(lane.id) and lane.salt(supply.rate) <= load))
}

// Whether the truck can't salt this waiting lane, but it's nearer by way of the depot than every
// one that the truck can salt.
pub spec fn is_worth_a_refill(
  lane: Lane,
  depot: JunctionId,
  open: County,
  position: JunctionId,
  supply: Supply,
) -> Bool {
  supply.needs.has(lane.id) and not supply.covers(lane) and every other in open.lanes {
    if supply.covers(other) {
      open.is_nearer_via(position, depot, lane.id.from, other.id.from)
    }
  }
}

spec fn is_least_load(
  load: Int,
  depot: JunctionId,
  open: County,
  position: JunctionId,
  supply: Supply,
) -> Bool {
  (any lane in open.lanes {
    is_worth_a_refill(lane, depot, open, position, supply) and lane.salt(supply.rate) == load
  })
    and every lane in open.lanes {
      if is_worth_a_refill(lane, depot, open, position, supply) { lane.salt(supply.rate) >= load }
    }
}

spec fn needs_no_refill(open: County, position: JunctionId, supply: Supply) -> Bool {
  (every lane in open.lanes { not supply.needs.has(lane.id) or supply.covers(lane) })
    or any depot in open.depots {
      open.is_nearest_depot(depot, position)
        and every lane in open.lanes { not is_worth_a_refill(lane, depot, open, position, supply) }
    }
}

pub fn next_move(county: County, open: County, truck: Truck, now: Reading) -> Answer {
  require county.has_junction(truck.position)
  proved require every lane in open.lanes { county.lanes.has(lane) }
  proved require every id, _ in truck.supply.needs {
    open.lanes.any(lane => lane.id == id) and open.is_within_reach(id, truck.position)
  }

  claim (result is :stranded) == not open.has_way_to_depot(truck.position)
  claim result.is_safe(county, open, truck.position)
  claim if result is :run(run) {
    planner.is_allowed(run.lanes, open, truck.supply)
      and run.salt == run.lanes.sum(lane => lane.salt(truck.supply.rate))
      and run.rate == truck.supply.rate
      and run.issued == now
      and run.is_connected(truck.position)
      and run.is_described(county, truck.position)
  }

  // A truck isn't left idle while there's a lane that it could plow.
  spec can_work = truck.supply.salt >= 200 and open.lanes.any(lane => truck.supply.covers(lane))

  claim match result {
    :run(_) => can_work
    :drive_toward(toward, _) => can_work and planner.can_keep_to(toward, open, truck.supply)
    :refill(_, load, _) => load > truck.supply.salt and is_enough(load, open, truck.supply)
    :wait => truck.supply.salt >= 200 and truck.supply.needs.is_empty()
    :stranded => truck.supply.needs.is_empty()
    else => false
  }

  // Such a truck refills just if a lane is worth that and it isn't exempt, and for the least load.
  spec keeps_goal = planner.can_keep_to(truck.goal, open, truck.supply)
  spec is_exempt = truck.has_refilled or keeps_goal

  claim if can_work and result is :refill(depot, load, _) {
    not is_exempt and is_least_load(load, depot, open, truck.position, truck.supply)
  }

  claim if can_work and result is not :refill(_, _, _) {
    is_exempt or needs_no_refill(open, truck.position, truck.supply)
  }

  claim if truck.supply.salt >= 200 and truck.supply.needs.is_empty() {
    result is :wait | :stranded
  }

  claim result.makes_headway(county, open, truck.position) and result.is_short()
  claim if result is :drive_toward(toward, _) and keeps_goal { toward == truck.goal }

  Truck { position, supply, goal, has_refilled } = truck
  prove every lane in open.lanes {
    if supply.needs.has(lane.id) {
      open.has_way_to_depot(lane.id.from) and open.has_way_to_depot(position)
    }
  } by {
    lane_within_reach_leads_to_depot(open, lane, position)
  }

  if not open.can_return_from(position) { return :stranded }
  has_reserve = supply.salt >= reserve_salt
  if has_reserve and supply.needs.is_empty() { return :wait }

  ways = open.ways_from(position)
  if not has_reserve { return refill(county, ways, load_for_any_work(open, supply)) }

  is_on_its_way = open.lanes.any(lane => lane.id == goal and supply.can_salt(lane))
  if not has_refilled and not is_on_its_way and load_for_nearer_work(ways, supply) is some(load) {
    return refill(county, ways, load)
  }

  plan = planner.plan(ways, supply, goal)
    else return refill(county, ways, load_for_any_work(open, supply))

  // The run is only what the driver is told to plow.
  Directions { drive, plow, plowed } = directions.describe(county, plan.approach, plan.stretch)
  if plowed.is_empty() {
    proof goal_leads_to_depot(open, directions.stop_of(drive, position), position, [plan.goal.from])
    return :drive_toward(goal: plan.goal, drive: drive)
  }

  :run(Run {
    drive,
    plow,
    lanes: plowed,
    salt: plowed.sum(lane => lane.salt(supply.rate)),
    issued: now,
    rate: supply.rate,
  })
}

// Sends the truck to its nearest depot, to load this much.
fn refill(county: County, ways: Ways, load: Int) -> Answer {
  spec open = ways.county
  proved require every lane in open.lanes { county.lanes.has(lane) }
  proved require 0 <= load <= 99_999
  claim result is :refill(depot, salt, _) and depot == ways.to_nearest_depot().0 and salt == load
  claim result.makes_headway(county, open, ways.start) and result.is_short()
  claim if open.has_way_to_depot(ways.start) { result.is_safe(county, open, ways.start) }

  (depot, way) = ways.to_nearest_depot()
  proof nearer_to_depot_has_way(open, ways.start)
  :refill(depot: depot, salt: load, drive: directions.describe(county, way, []).drive)
}

// The least load that gets the truck a run, for one that can't work with what it has. A driver who
// wasn't told this could be sent back again and again.
fn load_for_any_work(open: County, supply: Supply) -> Int {
  claim 200 <= result <= 99_999
  claim if any lane in open.lanes { supply.needs.has(lane.id) } {
    any lane in open.lanes {
      supply.needs.has(lane.id) and result == max(lane.salt(supply.rate), 200)
    }
  }

  waiting = open.lanes.filter(lane => supply.needs.has(lane.id))
  max(reserve_salt, waiting.map(lane => lane.salt(supply.rate)).min() else 0)
}

// The least load for a lane that's worth a refill, for a truck that could work further off. Returns
// none if there's no such lane.
fn load_for_nearer_work(ways: Ways, supply: Supply) -> Int? {
  spec open = ways.county
  claim match result {
    some(load) => is_least_load(load, ways.to_nearest_depot().0, open, ways.start, supply)
    none => needs_no_refill(open, ways.start, supply)
  }

  lanes = ways.county.lanes
  heavy = lanes.filter(lane => lane.salt(supply.rate) > supply.salt and supply.needs.has(lane.id))
  if heavy.is_empty() { return none }
  (depot, _) = ways.to_nearest_depot()
  nearer = ways.nearer_via(depot, heavy, lanes.filter(lane => supply.can_salt(lane)))
  prove every lane in lanes {
    nearer.has(lane) == is_worth_a_refill(lane, depot, open, ways.start, supply)
  }

  (try nearer.min_by(lane => lane.salt(supply.rate))).salt(supply.rate)
}
