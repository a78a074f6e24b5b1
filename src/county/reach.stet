// Where a truck can get to, once roads have been closed.
part of county

// Whether a truck can drive from one junction to the other on just these lanes.
spec fn has_way(lanes: [Lane], from: Int, to: Int) -> Bool {
  opaque
  any route: Route {
    is_unbroken(route.lanes, from)
      and end_of(route.lanes, from) == to
      and every lane in route.lanes { lanes.has(lane) }
  }
}

pub spec fn County.has_way_to_depot(self, from: Int) -> Bool {
  any depot in @depots { has_way(@lanes, from, depot) }
}

// Whether a truck at `start` can get to the ends of this lane in turn, and go on to a depot.
pub spec fn County.is_within_reach(self, id: LaneId, start: Int) -> Bool {
  has_way(@lanes, start, id.from) and @has_way_to_depot(id.to)
}

spec fn marks_ways_to(marks: [Bool], lanes: [Lane], goals: [JunctionId]) -> Bool {
  every node, is_marked in marks {
    is_marked == any goal in goals { has_way(lanes, node, goal) }
  }
}

pub fn County.can_return_from(self, junction: JunctionId) -> Bool {
  claim result == @has_way_to_depot(junction)

  @leads_to_depot[junction]
}

// Drops the needs of the lanes that aren't within reach of a truck at `start`.
pub fn County.keep_within_reach(self, start: JunctionId, edit needs: Map<LaneId, F64>) {
  claim every id: LaneId {
    needs.has(id) == ((old needs).has(id) and @is_within_reach(id, start))
  }

  is_reached = search(@network.graph, [start])
  prove has_edges_of(@network.graph, @lanes, false)
  needs.retain((id, _) => is_reached[id.from] and @can_return_from(id.to))
}

fn mark_ways_to(node_count: Size, lanes: [Lane], goals: [JunctionId]) -> List<Bool> {
  claim marks_ways_to(result, lanes, goals)

  ends = lanes.map(lane => (Int(lane.id.to), Int(lane.id.from)))
  backward = graph.Graph.from_edges(node_count, ends) else panic("a lane joins two junctions")
  prove has_edges_of(backward, lanes, true)
  search(backward, goals)
}

// Marks the nodes that the edges lead to from any of the starts.
fn search(edges: graph.Graph, starts: [JunctionId]) -> List<Bool> {
  claim result.size == edges.node_count
  claim every lanes: List<Lane>, is_backward: Bool {
    if has_edges_of(edges, lanes, is_backward) {
      every node, is_marked in result {
        is_marked == any start in starts { leads(lanes, start, node, is_backward) }
      }
    }
  }

  order = edges.reachable(starts.map(start => Int(start)))
  var marks = List.filled(edges.node_count, false)
  for done, node in order {
    invariant every other, is_marked in marks { is_marked == is_listed(other, order[..done]) }

    marks[node] = true
  }

  prove every lanes: List<Lane>, is_backward: Bool {
    if has_edges_of(edges, lanes, is_backward) {
      every node, is_marked in marks {
        is_marked == any start in starts { leads(lanes, start, node, is_backward) }
      }
    }
  } by {
    search_finds_ways(order, edges, starts, lanes, is_backward)
  }

  marks
}

// ## Why a search finds just the ways that there are

spec fn leads(lanes: [Lane], start: Int, node: Int, is_backward: Bool) -> Bool {
  if is_backward { has_way(lanes, node, start) } else { has_way(lanes, start, node) }
}

spec fn tail(lane: Lane, is_backward: Bool) -> Int {
  if is_backward { lane.id.to } else { lane.id.from }
}

spec fn head(lane: Lane, is_backward: Bool) -> Int {
  if is_backward { lane.id.from } else { lane.id.to }
}

spec fn has_edges_of(edges: graph.Graph, lanes: [Lane], is_backward: Bool) -> Bool {
  (every lane in lanes {
    edges.has_edge(tail(lane, is_backward), u32.wrap(head(lane, is_backward)))
  })
    and every from: Int, to: u32 {
      if edges.has_edge(from, to) {
        any lane in lanes {
          tail(lane, is_backward) == from and head(lane, is_backward) == to
        }
      }
    }
}

spec fn is_listed(node: Int, order: [u32]) -> Bool {
  any listed in order { listed == node }
}

// It has the starts, and all that its nodes lead to. Each other node follows one that leads to it.
spec fn is_search_order(order: [u32], edges: graph.Graph, starts: [JunctionId]) -> Bool {
  (every start in starts { is_listed(start, order) })
    and (every node in order {
      every next: u32 {
        if edges.has_edge(node, next) { is_listed(next, order) }
      }
    })
    and every at, node in order {
      (any start in starts { start == node })
        or any earlier in 0..at { edges.has_edge(order[earlier], node) }
    }
}

proof fn search_finds_ways(
  order: [u32],
  edges: graph.Graph,
  starts: [JunctionId],
  lanes: [Lane],
  is_backward: Bool,
) {
  require is_search_order(order, edges, starts) and has_edges_of(edges, lanes, is_backward)
  claim every node: Int {
    is_listed(node, order) == any start in starts { leads(lanes, start, node, is_backward) }
  }

  prove every at in 0..order.size {
    any start in starts { leads(lanes, start, order[at], is_backward) }
  } by {
    listed_node_has_way(order, edges, starts, lanes, is_backward, at)
  }

  prove every start: Int, node: Int {
    if is_listed(start, order) and leads(lanes, start, node, is_backward) { is_listed(node, order) }
  } by {
    way_stays_listed(order, lanes, is_backward, start, node)
  }
}

proof fn listed_node_has_way(
  order: [u32],
  edges: graph.Graph,
  starts: [JunctionId],
  lanes: [Lane],
  is_backward: Bool,
  at: Int,
) {
  require is_search_order(order, edges, starts) and has_edges_of(edges, lanes, is_backward)
  require 0 <= at < order.size
  claim any start in starts { leads(lanes, start, order[at], is_backward) }
  decreases at

  route_is_way(lanes, [], order[at])
  if order[..at].find_where(node => edges.has_edge(node, order[at])) is some(earlier) {
    listed_node_has_way(order, edges, starts, lanes, is_backward, earlier)
    prove every lane in lanes { has_way(lanes, lane.id.from, lane.id.to) } by {
      route_is_way(lanes, [lane], lane.id.from)
    }

    prove every start in starts {
      if leads(lanes, start, order[earlier], is_backward) {
        leads(lanes, start, order[at], is_backward)
      }
    } by {
      // The way from the start gets one more lane, or in a backward search, the way to it does.
      ways_join(lanes, start, order[earlier], order[at])
      ways_join(lanes, order[at], order[earlier], start)
    }
  }
}

proof fn way_stays_listed(order: [u32], lanes: [Lane], is_backward: Bool, start: Int, node: Int) {
  require every lane in lanes {
    if is_listed(tail(lane, is_backward), order) { is_listed(head(lane, is_backward), order) }
  }

  require is_listed(start, order) and leads(lanes, start, node, is_backward)
  claim is_listed(node, order)

  from = if is_backward { node } else { start }
  prove every route: Route {
    if is_unbroken(route.lanes, from) and every lane in route.lanes { lanes.has(lane) } {
      stays_listed(order, from, end_of(route.lanes, from), is_backward)
    }
  } by {
    route_stays_listed(order, route.lanes, from, is_backward)
  }
}

spec fn stays_listed(order: [u32], from: Int, to: Int, is_backward: Bool) -> Bool {
  if is_backward {
    is_listed(from, order) or not is_listed(to, order)
  } else {
    is_listed(to, order) or not is_listed(from, order)
  }
}

proof fn route_stays_listed(order: [u32], route: [Lane], from: Int, is_backward: Bool) {
  require is_unbroken(route, from)
  require every lane in route { stays_listed(order, lane.id.from, lane.id.to, is_backward) }
  claim stays_listed(order, from, end_of(route, from), is_backward)

  if route.size > 0 {
    route_stays_listed(order, route[..route.size - 1], from, is_backward)
  }
}

proof fn route_is_way(lanes: [Lane], route: [Lane], from: Int) {
  require is_unbroken(route, from) and every lane in route { lanes.has(lane) }
  claim has_way(lanes, from, end_of(route, from))
}

proof fn ways_join(lanes: [Lane], from: Int, via: Int, to: Int) {
  claim if has_way(lanes, from, via) and has_way(lanes, via, to) { has_way(lanes, from, to) }

  prove every first: Route, second: Route {
    if is_unbroken(first.lanes, from)
        and end_of(first.lanes, from) == via
        and is_unbroken(second.lanes, via)
        and end_of(second.lanes, via) == to
        and every lane in first.lanes + second.lanes { lanes.has(lane) } {
      has_way(lanes, from, to)
    }
  }
}

// ## Why a truck can get back

// A truck that can get to a lane within reach, or to a depot, can get to a depot.
pub proof fn goal_leads_to_depot(county: County, near: Int, far: Int, goals: [JunctionId]) {
  require county.is_nearer(near, far, goals)
  require every goal in goals { county.has_way_to_depot(goal) }
  claim county.has_way_to_depot(near)

  prove every route: List<Lane> {
    if county.joins(route, near, goals) { county.has_way_to_depot(near) }
  } by {
    route_leads_to_depot(county, route, near)
  }
}

pub proof fn route_leads_to_depot(county: County, route: [Lane], start: Int) {
  require county.is_route(route, start)
  claim if county.has_way_to_depot(end_of(route, start)) { county.has_way_to_depot(start) }

  prove every depot in county.depots {
    if has_way(county.lanes, end_of(route, start), depot) { has_way(county.lanes, start, depot) }
  } by {
    ways_join(county.lanes, start, end_of(route, start), depot)
  }
}

pub proof fn nearer_to_depot_has_way(county: County, far: Int) {
  claim every near: JunctionId {
    if county.is_nearer(near, far, county.depots) { county.has_way_to_depot(near) }
  }
}

pub proof fn lane_within_reach_leads_to_depot(county: County, lane: Lane, start: Int) {
  require county.lanes.has(lane) and county.is_within_reach(lane.id, start)
  claim county.has_way_to_depot(lane.id.from) and county.has_way_to_depot(start)

  route_leads_to_depot(county, [lane], lane.id.from)
  prove every depot in county.depots {
    if has_way(county.lanes, lane.id.from, depot) { has_way(county.lanes, start, depot) }
  } by {
    ways_join(county.lanes, start, lane.id.from, depot)
  }
}
