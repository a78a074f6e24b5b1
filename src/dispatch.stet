// Decides what a truck does next, given the lanes that it could have.
//
// Routes and distances go by `open`, which is the county without its closed roads. Legs go by the
// whole `county`, since a closed road is still there to see.
import ./county {
  County, JunctionId, Lane, LaneId, lane_within_reach_leads_to_depot, goal_leads_to_depot,
  nearer_to_depot_has_way,
}
import ./directions { Directions }
import ./messages { Answer, Run }
import ./need { Reading }
import ./planner { Supply }

// With fewer kilograms than this, a truck could only be sent after scraps.
const reserve_salt = 200

// A truck that asks for work. Its supply has only the lanes that are within its reach.
pub data Truck {
  position: JunctionId,
  supply: Supply,
  // The lane that it's already on its way to.
  goal: LaneId? = none,
  // It was sent to a depot and is now at one, so it may hold no more.
  has_refilled: Bool = false,
}

// Whether a truck with this much salt would be given work, if there is any.
spec fn is_enough(load: Int, open: County, supply: Supply) -> Bool {
  load >= 200
    and (supply.needs.is_empty()
      or open.lanes.any(lane => supply.needs.has(lane.id) and lane.salt(supply.rate) <= load))
}

// Whether the truck can't salt this waiting lane, but it's nearer by way of the depot than every
// one that the truck can salt.
pub spec fn is_worth_a_refill(
  lane: Lane,
  depot: JunctionId,
  open: County,
  position: JunctionId,
  supply: Supply,
) -> Bool {
  supply.needs.has(lane.id) and not supply.covers(lane) and every other in open.lanes {
    if supply.covers(other) {
      open.is_nearer_via(position, depot, lane.id.from, other.id.from)
    }
  }
}

spec fn is_least_load(
  load: Int,
  depot: JunctionId,
  open: County,
  position: JunctionId,
  supply: Supply,
) -> Bool {
  (any lane in open.lanes {
    is_worth_a_refill(lane, depot, open, position, supply) and lane.salt(supply.rate) == load
  })
    and every lane in open.lanes {
      if is_worth_a_refill(lane, depot, open, position, supply) { lane.salt(supply.rate) >= load }
    }
}

spec fn needs_no_refill(open: County, position: JunctionId, supply: Supply) -> Bool {
  (every lane in open.lanes { not supply.needs.has(lane.id) or supply.covers(lane) })
    or any depot in open.depots {
      open.is_nearest_depot(depot, position)
        and every lane in open.lanes { not is_worth_a_refill(lane, depot, open, position, supply) }
    }
}

pub fn next_move(county: County, open: County, truck: Truck, now: Reading) -> Answer {
  require county.has_junction(truck.position)
  proved require every lane in open.lanes { county.lanes.has(lane) }
  proved require every id, _ in truck.supply.needs {
    open.lanes.any(lane => lane.id == id) and open.is_within_reach(id, truck.position)
  }

  claim (result is :stranded) == not open.has_way_to_depot(truck.position)
  claim result.is_safe(county, open, truck.position)
  claim if result is :run(run) {
    planner.is_allowed(run.lanes, open, truck.supply)
      and run.salt == run.lanes.sum(lane => lane.salt(truck.supply.rate))
      and run.rate == truck.supply.rate
      and run.issued == now
      and run.is_connected(truck.position)
      and run.is_described(county, truck.position)
  }

  // A truck isn't left idle while there's a lane that it could plow.
  spec can_work = truck.supply.salt >= 200 and open.lanes.any(lane => truck.supply.covers(lane))

  claim match result {
    :run(_) => can_work
    :drive_toward(toward, _) => can_work and planner.can_keep_to(toward, open, truck.supply)
    :refill(_, load, _) => load > truck.supply.salt and is_enough(load, open, truck.supply)
    :wait => truck.supply.salt >= 200 and truck.supply.needs.is_empty()
    :stranded => truck.supply.needs.is_empty()
    else => false
  }

  // Such a truck refills just if a lane is worth that and it isn't exempt, and for the least load.
  spec keeps_goal = planner.can_keep_to(truck.goal, open, truck.supply)
  spec is_exempt = truck.has_refilled or keeps_goal

  claim if can_work and result is :refill(depot, load, _) {
    not is_exempt and is_least_load(load, depot, open, truck.position, truck.supply)
  }

  claim if can_work and result is not :refill(_, _, _) {
    is_exempt or needs_no_refill(open, truck.position, truck.supply)
  }

  claim if truck.supply.salt >= 200 and truck.supply.needs.is_empty() {
    result is :wait | :stranded
  }

  claim result.makes_headway(county, open, truck.position) and result.is_short()
  claim if result is :drive_toward(toward, _) and keeps_goal { toward == truck.goal }

  Truck { position, supply, goal, has_refilled } = truck
  prove every lane in open.lanes {
    if supply.needs.has(lane.id) {
      open.has_way_to_depot(lane.id.from) and open.has_way_to_depot(position)
    }
  } by {
    lane_within_reach_leads_to_depot(open, lane, position)
  }

  if not open.can_return_from(position) { return :stranded }
  if supply.salt < reserve_salt { return refill(county, open, position, supply) }
  if supply.needs.is_empty() { return :wait }

  is_on_its_way = open.lanes.any(lane => lane.id == goal and supply.can_salt(lane))
  if not has_refilled and not is_on_its_way {
    if refill_for_nearer_work(county, open, position, supply) is some(answer) { return answer }
  }

  plan =
    planner.plan(open, position, supply, goal) else return refill(county, open, position, supply)

  // The run is only what the driver is told to plow.
  Directions { drive, plow, plowed } = directions.describe(county, plan.approach, plan.stretch)
  if plowed.is_empty() {
    proof goal_leads_to_depot(open, directions.stop_of(drive, position), position, [plan.goal.from])
    return :drive_toward(goal: plan.goal, drive: drive)
  }

  :run(Run {
    drive,
    plow,
    lanes: plowed,
    salt: plowed.sum(lane => lane.salt(supply.rate)),
    issued: now,
    rate: supply.rate,
  })
}

// Says how much salt it takes to get a run, or a driver could be sent back again and again.
fn refill(county: County, open: County, position: JunctionId, supply: Supply) -> Answer {
  proved require every lane in open.lanes { county.lanes.has(lane) }
  claim result.makes_headway(county, open, position) and result.is_short()
  claim result is :refill(_, load, _)
    and load >= 200
    and if any lane in open.lanes { supply.needs.has(lane.id) } {
      any lane in open.lanes {
        supply.needs.has(lane.id) and load == max(lane.salt(supply.rate), 200)
      }
    }

  claim if open.has_way_to_depot(position) { result.is_safe(county, open, position) }

  least =
    open.lanes.filter(lane => supply.needs.has(lane.id)).map(lane => lane.salt(supply.rate)).min()
  (depot, way) = open.ways_from(position).to_nearest_depot()
  drive = directions.describe(county, way, []).drive
  proof nearer_to_depot_has_way(open, position)
  :refill(depot: depot, salt: max(reserve_salt, least else 0), drive: drive)
}

// Returns a REFILL if any lane is worth one.
fn refill_for_nearer_work(
  county: County,
  open: County,
  position: JunctionId,
  supply: Supply,
) -> Answer? {
  proved require every lane in open.lanes { county.lanes.has(lane) }
  claim if result is some(answer) {
    answer.makes_headway(county, open, position) and answer.is_short()
  }

  claim if result is some(answer) and open.has_way_to_depot(position) {
    answer.is_safe(county, open, position)
  }

  claim match result {
    some(:refill(depot, load, _)) => is_least_load(load, depot, open, position, supply)
    some(_) => false
    none => needs_no_refill(open, position, supply)
  }

  heavy =
    open.lanes.filter(lane => lane.salt(supply.rate) > supply.salt and supply.needs.has(lane.id))
  if heavy.is_empty() { return none }
  light = open.lanes.filter(lane => supply.can_salt(lane))
  ways = open.ways_from(position)
  (depot, way) = ways.to_nearest_depot()
  nearer = ways.nearer_via(depot, heavy, light)
  prove every lane in open.lanes {
    nearer.has(lane) == is_worth_a_refill(lane, depot, open, position, supply)
  }

  proof nearer_to_depot_has_way(open, position)
  load = (try nearer.min_by(lane => lane.salt(supply.rate))).salt(supply.rate)
  :refill(depot: depot, salt: load, drive: directions.describe(county, way, []).drive)
}
