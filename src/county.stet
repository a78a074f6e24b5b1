// The county's junctions, depots and lanes.
//
// A County is either the whole map, or what's left of it `without` the closed roads. Code that has
// both calls the first `county` and the second `open`.
part county/reach, county/ways

import graph

// Five digits keep the directions short.
pub type JunctionId = Int where 1 <= it <= 99_999
pub type Coordinate = Int where -10_000_000 <= it <= 10_000_000
pub type RoadMeters = Int where 1 <= it <= 100_000

// `weight` is how much a meter of such a road matters, and `salt_per_km` is in kilograms.
pub table Priority | weight: u8 | salt_per_km: u8 {
  main             | 9          | 60
  secondary        | 3          | 45
  local            | 1          | 30
}

// How heavily salt is spread, as a percentage of `salt_per_km`.
pub type SaltRate = Int where 25 <= it <= 300

pub const normal_rate = 100

// A place, in meters from any origin.
pub data Point { east: Coordinate, north: Coordinate }

// A lane is one direction of a road. It's saved by its ends, so its history outlasts edits to the
// map.
pub data LaneId { from: JunctionId, to: JunctionId }
pub LaneId is Ordered

// The lanes, either way, that directly join two junctions.
pub data Road { low: JunctionId, high: JunctionId } where low <= high
pub Road is Ordered

pub fn LaneId.road(self) -> Road {
  claim (result.low == @from and result.high == @to) or (result.low == @to and result.high == @from)

  Road { low: min(@from, @to), high: max(@from, @to) }
}

pub fn Road.text(self) -> Text { "{@low}-{@high}" }

pub data Lane { id: LaneId, priority: Priority, meters: RoadMeters }

// The salt that one pass takes, in kilograms.
pub fn Lane.salt(self, rate: SaltRate) -> Int {
  // It's the least whole number that covers the lane.
  claim 0 <= result * 100_000 - @meters * @priority.salt_per_km * rate < 100_000

  (Int(@meters) * @priority.salt_per_km * rate).ceil_div(100_000)
}

// Where a truck ends up that drives these lanes from `start`.
pub spec fn end_of(lanes: [Lane], start: Int) -> Int {
  if lanes.size == 0 { start } else { lanes[lanes.size - 1].id.to }
}

// The first lane leaves `start`, and each later one begins where the one before it ends.
pub spec fn is_unbroken(lanes: [Lane], start: Int) -> Bool {
  (lanes.size == 0 or lanes[0].id.from == start)
    and every at in 1..lanes.size { lanes[at].id.from == lanes[at - 1].id.to }
}

spec fn ends_of(lanes: [Lane]) -> [(Int, Int)] {
  lanes.map(lane => (Int(lane.id.from), Int(lane.id.to)))
}

// There's at least one depot. On a whole map, a truck can drive from any junction to any other, but
// its open roads may be in pieces.
pub type County {
  points: Map<JunctionId, Point>,
  pub readonly depots: List<JunctionId>,
  pub readonly lanes: List<Lane>,
  // Its nodes are the junctions' numbers, and its edges are positions in `lanes` and `lengths`.
  network: graph.Network,
  lengths: List<u32>,
  // For each node, whether there's a way from it to a depot.
  leads_to_depot: List<Bool>,
}
  claim every one in @lanes {
    every other in @lanes {
      if one.id == other.id { one == other }
    }
  }
  claim @network.edge_count == @lanes.size and @network.has_only_edges(ends_of(@lanes), false)
  claim every edge, lane in @lanes { @network.has_numbered_edge(lane.id.from, lane.id.to, edge) }
  claim @lengths.size == @lanes.size
    and every edge, lane in @lanes { @lengths[edge] == lane.meters }
  claim marks_ways_to(@leads_to_depot, @lanes, @depots)

pub type LayoutError = no_depot | no_way(from: JunctionId, to: JunctionId)

pub fn County.new(
  take points: Map<JunctionId, Point>,
  take depots: List<JunctionId>,
  take lanes: List<Lane>,
) -> County fails LayoutError {
  require depots.all(depot => points.has(depot))
  require lanes.all(lane => points.has(lane.id.from) and points.has(lane.id.to))
  proved require every one in lanes {
    every other in lanes {
      if one.id == other.id { one == other }
    }
  }

  depot = depots.first() else fail :no_depot
  county = County.of(points, depots, lanes)
  is_reached = county.network.graph.reached([depot])
  can_return = county.network.graph.reversed().reached([depot])
  for junction, _ in county.points {
    if not is_reached[junction] { fail :no_way(from: depot, to: junction) }
    if not can_return[junction] { fail :no_way(from: junction, to: depot) }
  }

  county
}

fn County.of(
  take points: Map<JunctionId, Point>,
  take depots: List<JunctionId>,
  take lanes: List<Lane>,
) -> County {
  proved require every one in lanes {
    every other in lanes {
      if one.id == other.id { one == other }
    }
  }

  claim result.lanes == lanes and result.depots == depots

  node_count = 1 + (points.keys().max() else panic("a depot is a junction"))
  ends = lanes.map(lane => (Int(lane.id.from), Int(lane.id.to)))
  network = graph.Network.from_edges(node_count, ends) else panic("a lane joins two junctions")
  lengths = lanes.map(lane => u32(lane.meters))
  leads_to_depot = mark_ways_to(node_count, lanes, depots)
  County { points, depots, lanes, network, lengths, leads_to_depot }
}

// The same county without these roads. Returns none if there are none, since a large map is slow to
// copy.
pub fn County.without(self, closed: Set<Road>) -> County? {
  claim (result is none) == closed.is_empty()
  claim if result is some(open) {
    open.depots == @depots and every lane: Lane {
      open.lanes.has(lane) == (@lanes.has(lane) and not closed.has(lane.id.road()))
    }
  }

  if closed.is_empty() { return none }
  County.of(@points, @depots, @lanes.filter(lane => not closed.has(lane.id.road())))
}

// Whether these are lanes of the map, which can be driven in this order from `start`.
pub spec fn County.is_route(self, lanes: [Lane], start: Int) -> Bool {
  is_unbroken(lanes, start) and every lane in lanes { @lanes.has(lane) }
}

// Unlike a plain List, this has no limit on its size, so a proof can always add a lane.
spec data Route { lanes: List<Lane> }

pub fn County.has_junction(self, junction: JunctionId) -> Bool { @points.has(junction) }

// The lanes that leave a junction.
pub fn County.exits(self, junction: JunctionId) -> List<Lane> {
  claim every lane in result { @lanes.has(lane) and lane.id.from == junction }
  claim every lane in @lanes {
    if lane.id.from == junction { result.has(lane) }
  }

  @network.out_edges(junction).map(edge => @lanes[edge])
}

pub fn County.has_road(self, road: Road) -> Bool {
  claim result == any lane in @lanes { lane.id.road() == road }

  @has_lane(road.low, road.high) or @has_lane(road.high, road.low)
}

fn County.has_lane(self, from: JunctionId, to: JunctionId) -> Bool {
  from < @network.graph.node_count and @exits(from).any(lane => lane.id.to == to)
}

// How far east and north of its start a lane ends, in meters.
pub fn County.heading(self, lane: Lane) -> (Int, Int) {
  claim result == @offset(lane)

  from = @points[lane.id.from]
  to = @points[lane.id.to]
  (to.east - from.east, to.north - from.north)
}

// The same for claims, which need a value even for a lane that isn't on the map.
pub spec fn County.offset(self, lane: Lane) -> (Int, Int) {
  from = @points.get(lane.id.from) else return (0, 0)
  to = @points.get(lane.id.to) else return (0, 0)
  (to.east - from.east, to.north - from.north)
}
