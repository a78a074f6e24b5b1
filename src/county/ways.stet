// How far it is by road, and the shortest way there.
part of county

// The shortest ways from one junction to all those that can be reached from it.
pub type Ways {
  pub readonly county: read County,
  pub readonly start: JunctionId,
  paths: graph.ShortestPaths,
}
  claim @paths.cost_spec(@start) == 0
  claim every node in 0..@county.network.graph.node_count {
    if @paths.has_path(node) {
      @county.network.out_edges_are_relaxed(@paths, node, @county.lengths)
    }
  }
  claim @paths.node_count == @county.network.graph.node_count
  claim every node in 0..@county.network.graph.node_count {
    if @paths.has_path(node) and node != @start {
      @county.network.has_valid_last_edge(@paths, node, @county.lengths)
    }
  }

pub fn County.ways_from(self, junction: JunctionId) -> Ways {
  require @has_junction(junction)
  claim identical(result.county, self) and result.start == junction

  Ways { county: self, start: junction, paths: @network.shortest_paths([junction], @lengths) }
}

fn Ways.reaches(self, junction: JunctionId) -> Bool { @paths.cost(junction) is not none }

pub fn Ways.meters_to(self, junction: JunctionId) -> Int {
  @paths.cost(junction) else panic("the junction can be reached")
}

pub fn Ways.lanes_to(self, junction: JunctionId) -> List<Lane> {
  claim @county.is_route(result, @start) and end_of(result, @start) == junction
  claim meters_of(result) == @paths.cost_spec(junction)
  claim every lane in result { @county.is_nearer(lane.id.to, @start, [junction]) }

  var lanes = List<Lane>(), at = junction
  while at != @start {
    invariant every lane in lanes { @county.lanes.has(lane) }
    invariant if lanes.is_empty() {
      at == junction
    } else {
      lanes[0].id.to == junction and lanes[lanes.size - 1].id.from == at
    }

    invariant every i in 1..lanes.size { lanes[i].id.to == lanes[i - 1].id.from }
    invariant @paths.cost_spec(at) + meters_of(lanes) == @paths.cost_spec(junction)

    lane = @last_lane_to(at)
    lanes.push(lane)
    at = lane.id.from
  }

  lanes.reverse()
  proof no_route_is_shorter(self, meters_of(lanes), [junction])
  proof each_lane_leads_nearer(@county, lanes, @start, [junction])
  lanes
}

fn Ways.last_lane_to(self, junction: JunctionId) -> Lane {
  require junction != @start
  claim @county.lanes.has(result) and result.id.to == junction
  claim @paths.cost_spec(junction) == @paths.cost_spec(result.id.from) + result.meters

  _ = @meters_to(junction)
  (_, edge) = @paths.last_step(junction) else panic("the junction can be reached")
  @county.lanes[edge]
}

// Returns the nearest depot, and the lanes that lead to it.
pub fn Ways.to_nearest_depot(self) -> (JunctionId, List<Lane>) {
  claim @county.is_nearest_depot(result.0, @start)
  claim @county.is_route(result.1, @start) and end_of(result.1, @start) == result.0
  claim every lane in result.1 { @county.is_nearer(lane.id.to, @start, @county.depots) }

  depots = @county.depots.filter(depot => @reaches(depot))
  depot = depots.min_by(depot => @meters_to(depot)) else panic("the truck isn't stranded")
  lanes = @lanes_to(depot)
  proof no_route_is_shorter(self, meters_of(lanes), @county.depots)
  (depot, lanes)
}

// Those of `lanes` that start nearer by way of `stop` than all of `others` do direct.
pub fn Ways.nearer_via(self, stop: JunctionId, lanes: [Lane], others: [Lane]) -> List<Lane> {
  claim every lane: Lane {
    result.has(lane)
      == (lanes.has(lane) and every other in others {
        @county.is_nearer_via(@start, stop, lane.id.from, other.id.from)
      })
  }

  direct = others.map(other => @meters_to(other.id.from)).min() else return lanes
  to_stop = @meters_to(stop)
  onward = @county.ways_from(stop)
  proof costs_tell_what_is_nearer(self, onward)
  lanes.filter(lane => {
    onward.reaches(lane.id.from) and to_stop + onward.meters_to(lane.id.from) < direct
  })
}

// ## Terms for claims about distance

spec fn meters_of(lanes: [Lane]) -> Int { lanes.sum(lane => lane.meters) }

spec fn County.joins(self, route: [Lane], start: Int, goals: [JunctionId]) -> Bool {
  @is_route(route, start) and any goal in goals { goal == end_of(route, start) }
}

// Whether no route from `start` to any of the goals is shorter than this.
spec fn County.takes_at_least(self, meters: Int, start: Int, goals: [JunctionId]) -> Bool {
  every route: List<Lane> {
    if @joins(route, start, goals) { meters_of(route) >= meters }
  }
}

// Whether it's less far by road from `near` to the nearest of the goals than it is from `far`.
// Roads are whole meters long, so a truck can't come nearer forever.
pub spec fn County.is_nearer(self, near: Int, far: Int, goals: [JunctionId]) -> Bool {
  any route: List<Lane> {
    @joins(route, near, goals) and @takes_at_least(meters_of(route) + 1, far, goals)
  }
}

pub spec fn County.is_nearest_depot(self, depot: JunctionId, start: Int) -> Bool {
  @depots.has(depot) and any route: List<Lane> {
    @joins(route, start, [depot]) and @takes_at_least(meters_of(route), start, @depots)
  }
}

spec fn County.has_route_of(self, meters: Int, from: JunctionId, to: JunctionId) -> Bool {
  any route: Route {
    @joins(route.lanes, from, [to]) and meters_of(route.lanes) == meters
  }
}

// Whether the shortest route between two junctions is just this long.
spec fn County.is_distance(self, meters: Int, from: JunctionId, to: JunctionId) -> Bool {
  opaque
  @has_route_of(meters, from, to) and every route: Route {
    if @joins(route.lanes, from, [to]) { meters_of(route.lanes) >= meters }
  }
}

// Whether it's less far by road from `start` to `near` by way of `stop` than to `far` direct.
pub spec fn County.is_nearer_via(
  self,
  start: JunctionId,
  stop: JunctionId,
  near: JunctionId,
  far: JunctionId,
) -> Bool {
  opaque
  any first: Int, second: Int, direct: Int {
    @is_distance(first, start, stop)
      and @is_distance(second, stop, near)
      and @is_distance(direct, start, far)
      and first + second < direct
  }
}

// ## Why the ways are the shortest

proof fn costs_tell_what_is_nearer(ways: Ways, onward: Ways) {
  require identical(onward.county, ways.county) and ways.paths.has_path(onward.start)
  claim every near: JunctionId, far: JunctionId {
    if ways.paths.has_path(far) {
      ways.county.is_nearer_via(ways.start, onward.start, near, far)
        == (onward.paths.has_path(near)
          and ways.paths.cost_spec(onward.start) + onward.paths.cost_spec(near)
            < ways.paths.cost_spec(far))
    }
  } by {
    cost_is_distance(ways, onward.start)
    cost_is_distance(ways, far)
    if onward.paths.has_path(near) {
      cost_is_distance(onward, near)
    } else {
      no_distance_is_under_cost(onward, near)
    }
  }
}

// A junction that can't be reached costs more than any that can.
proof fn no_distance_is_under_cost(ways: Ways, junction: JunctionId) {
  claim every meters: Int {
    if ways.county.is_distance(meters, ways.start, junction) {
      meters >= ways.paths.cost_spec(junction)
    }
  }

  prove every route: Route {
    if ways.county.joins(route.lanes, ways.start, [junction]) {
      meters_of(route.lanes) >= ways.paths.cost_spec(junction)
    }
  } by {
    route_bounds_cost(ways, route.lanes)
  }
}

proof fn cost_is_distance(ways: Ways, junction: JunctionId) {
  require ways.paths.has_path(junction)
  claim ways.county.is_distance(ways.paths.cost_spec(junction), ways.start, junction)
  claim every meters: Int {
    if ways.county.is_distance(meters, ways.start, junction) {
      meters == ways.paths.cost_spec(junction)
    }
  }

  some_route_is_as_short(ways, junction)
  prove every route: Route {
    if ways.county.joins(route.lanes, ways.start, [junction]) {
      meters_of(route.lanes) >= ways.paths.cost_spec(junction)
    }
  } by {
    route_bounds_cost(ways, route.lanes)
  }
}

proof fn some_route_is_as_short(ways: Ways, junction: JunctionId) {
  require ways.paths.has_path(junction)
  claim ways.county.has_route_of(ways.paths.cost_spec(junction), ways.start, junction)
  decreases ways.county.lanes.count(lane => {
    ways.paths.cost_spec(lane.id.from) < ways.paths.cost_spec(junction)
  })

  if junction == ways.start {
    prove ways.county.joins([], ways.start, [junction])
  } else if ways.paths.last_step(junction) is some((_, edge)) {
    lane = ways.county.lanes[edge]
    prove lane.id.to == junction and ways.paths.has_path(lane.id.from)
    prove ways.paths.cost_spec(junction) == ways.paths.cost_spec(lane.id.from) + lane.meters
    some_route_is_as_short(ways, lane.id.from)
    lane_extends_route(ways.county, ways.paths.cost_spec(lane.id.from), ways.start, lane)
  }
}

proof fn lane_extends_route(county: County, meters: Int, start: JunctionId, lane: Lane) {
  require county.lanes.has(lane) and county.has_route_of(meters, start, lane.id.from)
  claim county.has_route_of(meters + lane.meters, start, lane.id.to)

  prove every route: Route {
    if county.joins(route.lanes, start, [lane.id.from]) and meters_of(route.lanes) == meters {
      county.has_route_of(meters + lane.meters, start, lane.id.to)
    }
  } by {
    longer = Route { lanes: route.lanes + [lane] }
    prove county.joins(longer.lanes, start, [lane.id.to])
    prove meters_of(longer.lanes) == meters + lane.meters
  }
}

proof fn no_route_is_shorter(ways: Ways, meters: Int, goals: [JunctionId]) {
  require every goal in goals { meters <= ways.paths.cost_spec(goal) }
  claim ways.county.takes_at_least(meters, ways.start, goals)

  prove every route: List<Lane> {
    if ways.county.is_route(route, ways.start) {
      ways.paths.cost_spec(end_of(route, ways.start)) <= meters_of(route)
    }
  } by {
    route_bounds_cost(ways, route)
  }
}

proof fn route_bounds_cost(ways: Ways, route: [Lane]) {
  require ways.county.is_route(route, ways.start)
  claim ways.paths.cost_spec(end_of(route, ways.start)) <= meters_of(route)

  if route.last() is some(lane) { route_bounds_cost(ways, route[..route.size - 1]) }
}

proof fn each_lane_leads_nearer(county: County, way: List<Lane>, start: Int, goals: [JunctionId]) {
  require county.joins(way, start, goals) and county.takes_at_least(meters_of(way), start, goals)
  claim every lane in way { county.is_nearer(lane.id.to, start, goals) }

  prove every at in 0..way.size { county.is_nearer(way[at].id.to, start, goals) } by {
    // The rest of the way leads to a goal too.
    prove county.joins(way[at + 1..], way[at].id.to, goals)

    // It's shorter than the whole.
    prove meters_of(way[at + 1..]) < meters_of(way)
  }
}
