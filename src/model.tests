// A slow model of the rules, which trials.tests holds the state to. It knows only what a driver
// would: the map, and the text of the answers. Nothing here calls the server's code.
import ./towns { Driver, Town, unreachable }

pub type Truck = ann | bob | cy

// What comes of obeying an answer: the lanes that are plowed, and then the truck's place and salt.
// `goals` are the lanes that a DRIVE could be leading to, since its text doesn't say.
pub data Outcome {
  driven: List<(Int, Int)>,
  lanes: List<(Int, Int)>,
  position: Int,
  salt: Int,
  goals: List<(Int, Int)> = [],
}

pub data Cab { number: Int, request: Text, answer: Text, outcome: Outcome, falls_seen: Int }

// `cleared` has the number of snowfalls that each lane has been cleared of.
pub data Model {
  town: Town,
  cabs: Map<Text, Cab> = Map(),
  falls: Int = 1,
  cleared: Map<(Int, Int), Int> = Map(),
  closed: List<(Int, Int)> = [],  // each road's lower junction is first
  percent: Int = 100,
}

pub fn Model.salt(self, lane: (Int, Int)) -> Int { @town.salt(lane, @percent) }

pub fn road_of(lane: (Int, Int)) -> (Int, Int) { (min(lane.0, lane.1), max(lane.0, lane.1)) }

pub fn Model.open_town(self) -> Town {
  var town = copy @town
  town.ways.retain((lane, _) => not @closed.has(road_of(lane)))
  town
}

// The waiting lanes that are within reach from here.
pub fn Model.work_from(self, position: Int) -> List<(Int, Int)> {
  open = @open_town()
  (meters, safe) = (open.distances_from(position), open.safe_places())
  @waiting().filter(((from, to)) => meters[from] < unreachable and safe.has(to))
}

pub fn Model.waiting(self) -> List<(Int, Int)> {
  @open_town().ways.keys().filter(lane => {
    (@cleared.get(lane) else 0) < @falls and not @cabs.any((_, cab) => cab.outcome.lanes.has(lane))
  })
}

pub fn Model.lane_ahead(self, truck: Truck, pick: u8) -> (Int, Int)? {
  outcome = (try @cabs.get(truck.name)).outcome
  route = outcome.driven + outcome.lanes
  if route.is_empty() { none } else { route[pick % route.size] }
}

// Returns what the truck says about the run that it had.
pub fn Model.end_run(edit self, truck: Truck, has_finished: Bool) -> Text {
  cab = @cabs.swap_remove(truck.name) else return "-"
  if not has_finished { return "-" }
  for lane in cab.outcome.lanes { @cleared[lane] = cab.falls_seen }
  "{cab.number}"
}

// For a truck that could plow, the load that it should be told to fetch first, or none if it should
// get work. Both are listed only if that depends on which goal its last DRIVE had.
fn Model.right_loads(self, last: Cab?, position: Int, salt: Int) -> List<Int?> {
  (open, waiting) = (@open_town(), @work_from(position))
  covered = waiting.filter(lane => @salt(lane) <= salt)
  from_truck = open.distances_from(position)
  depot = @town.depots.sorted_by(depot => from_truck[depot])[0]
  from_depot = open.distances_from(depot)
  nearer = waiting.filter(lane => {
    not covered.has(lane)
      and covered.all(other => from_truck[depot] + from_depot[lane.0] < from_truck[other.0])
  })

  load = nearer.map(lane => @salt(lane)).min()
  cab = last else return [load]
  if cab.answer.starts_with("REFILL") and @town.depots.has(position) { return [none] }
  goals_left = cab.outcome.goals.count(goal => covered.has(goal))
  if position != cab.outcome.position or goals_left == 0 { return [load] }
  if goals_left == cab.outcome.goals.size { [none] } else { [none, load] }
}

// Checks the answer to a NEXT or a BLOCKED. `last` is the truck's request before it, if that was
// one of those too.
pub fn Model.check_answer(self, answer: Str, last: Cab?, position: Int, salt: Int) -> Outcome {
  open = @open_town()
  safe = open.safe_places()
  if not safe.has(position) {
    expect answer == "STRANDED"
    return Outcome { driven: [], lanes: [], position, salt }
  }

  waiting = @work_from(position)
  can_plow = salt >= 200 and waiting.any(lane => @salt(lane) <= salt)
  least = max(200, waiting.map(lane => @salt(lane)).min() else 0)
  loads: List<Int?> = if can_plow { @right_loads(last, position, salt) } else { [least] }
  (start, plow) = answer.cut_text(" PLOW ")
  (head, drive) = start.cut_text("DRIVE ")
  drive_legs = (drive else "").words().list()
  var driver = Driver { at: position }
  driven = driver.follow(@town, drive_legs)
  expect driven.all(lane => open.ways.has(lane)) and safe.has(driver.at)
  meters = @town.meters(driven)

  // Empty driving always takes a shortest way.
  from_start = open.distances_from(position)
  from_end = open.distances_from(driver.at)
  expect meters == from_start[driver.at]

  match head.words().list() {
    ["RUN", ..] => {
      lanes = driver.follow(@town, (plow else "").words().list())
      expect loads.has(none) and not lanes.is_empty()
      expect lanes.all(lane => waiting.has(lane) and lanes.count(other => other == lane) == 1)
      expect safe.has(driver.at)
      expect lanes.size <= 80 and @town.meters(lanes) <= 20_000
      used = lanes.sum(lane => @salt(lane))
      rate = if @percent == 100 { "" } else { " {@percent}%" }
      expect used <= salt and head.trim_end() == "RUN {used}kg{rate}"
      return Outcome { driven, lanes, position: driver.at, salt: salt - used }
    }
    ["REFILL", depot_text, needed] => {
      expect salt < 200 or not waiting.is_empty()
      enough = needed.trim_suffix("kg").to_int() else panic("a load is a number")
      expect loads.has(enough) and needed == "{enough}kg"

      depot = depot_text.to_int() else panic("a depot is a junction")
      expect @town.depots.has(depot)
      expect @town.depots.all(other => from_start[other] >= meters + from_end[depot])
      if driver.at == depot {
        return Outcome { driven, lanes: [], position: depot, salt: enough }
      }

      expect drive_legs.size == 16
    }
    [] => {
      expect loads.has(none) and plow is none and drive_legs.size == 16
      goals = waiting.filter(lane => {
        @salt(lane) <= salt and meters + from_end[lane.0] == from_start[lane.0]
      })

      expect not goals.is_empty()
      return Outcome { driven, lanes: [], position: driver.at, salt, goals }
    }
    else => expect answer == "WAIT" and salt >= 200 and waiting.is_empty()
  }

  Outcome { driven, lanes: [], position: driver.at, salt }
}
