// Where a truck can get to, once roads have been closed.
part of county

// Whether a truck can drive from one junction to the other on just these lanes.
spec fn has_way(lanes: [Lane], from: Int, to: Int) -> Bool {
  opaque
  any route: Route {
    is_unbroken(route.lanes, from)
      and end_of(route.lanes, from) == to
      and every lane in route.lanes { lanes.has(lane) }
  }
}

pub spec fn County.has_way_to_depot(self, from: Int) -> Bool {
  any depot in @depots { has_way(@lanes, from, depot) }
}

// Whether a truck at `start` can get to the ends of this lane in turn, and go on to a depot.
pub spec fn County.is_within_reach(self, id: LaneId, start: Int) -> Bool {
  has_way(@lanes, start, id.from) and @has_way_to_depot(id.to)
}

spec fn marks_ways_to(marks: [Bool], lanes: [Lane], goals: [JunctionId]) -> Bool {
  every node, is_marked in marks {
    is_marked == any goal in goals { has_way(lanes, node, goal) }
  }
}

pub fn County.can_return_from(self, junction: JunctionId) -> Bool {
  claim result == @has_way_to_depot(junction)

  @leads_to_depot[junction]
}

// Drops the lanes that aren't within reach of a truck at `start`.
pub fn County.keep_within_reach(self, start: JunctionId, edit lanes: Map<LaneId, F64>) {
  claim every id: LaneId {
    lanes.has(id) == ((old lanes).has(id) and @is_within_reach(id, start))
  }

  is_reached = @network.graph.reached([start])
  lanes.retain((id, _) => is_reached[id.from] and @can_return_from(id.to))
}

fn mark_ways_to(node_count: Size, lanes: [Lane], goals: [JunctionId]) -> List<Bool> {
  claim marks_ways_to(result, lanes, goals)

  ends = lanes.map(lane => (Int(lane.id.to), Int(lane.id.from)))
  backward = graph.Graph.from_edges(node_count, ends) else panic("a lane joins two junctions")
  backward.reached(goals.map(goal => Int(goal)))
}
