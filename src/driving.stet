// What legs mean to a driver, as README.md tells it. These are terms for claims, and never run.
import ./county { County, JunctionId, Lane, end_of }
import ./directions { Leg, Turn, stop_of }

// Whether a driver at `start`, who came in on `arrival`, drives just these lanes by following the
// legs.
pub spec fn leads_over(
  county: County,
  start: Int,
  arrival: Lane?,
  legs: [Leg],
  lanes: [Lane],
) -> Bool {
  county.is_route(lanes, start) and are_legs(county, arrival, legs, lanes)
}

// Whether a driver at `start` can follow the legs on the whole map, and so takes only `open` lanes.
pub spec fn keeps_to_open(county: County, open: County, start: Int, legs: [Leg]) -> Bool {
  any lanes: List<Lane> {
    leads_over(county, start, none, legs, lanes) and every lane in lanes { open.lanes.has(lane) }
  }
}

// The same, for legs that end nearer to the goals by open roads than `start` is.
pub spec fn leads_nearer(
  county: County,
  open: County,
  start: Int,
  legs: [Leg],
  goals: [JunctionId],
) -> Bool {
  legs.size > 0
    and keeps_to_open(county, open, start, legs)
    and open.is_nearer(stop_of(legs, start), start, goals)
}

// The lane that a driver last came in on, after driving these.
pub spec fn arrival_after(arrival: Lane?, lanes: [Lane]) -> Lane? {
  if lanes.size == 0 { arrival } else { lanes[lanes.size - 1] }
}

// The lanes can be cut into a part for each leg.
pub spec fn are_legs(county: County, arrival: Lane?, legs: [Leg], lanes: [Lane]) -> Bool {
  leg = legs.last() else return lanes.size == 0
  any cut in 0..lanes.size {
    are_legs(county, arrival, legs[..legs.size - 1], lanes[..cut])
      and is_leg(county, arrival_after(arrival, lanes[..cut]), leg, lanes[cut..])
  }
}

// The driver makes the turn, keeps to the road, and stops on first reaching the leg's junction.
pub spec fn is_leg(county: County, arrival: Lane?, leg: Leg, lanes: [Lane]) -> Bool {
  lanes.size > 0
    and turns_onto(county, arrival, leg, lanes[0])
    and (every at in 1..lanes.size { keeps_to_road(county, lanes[at - 1], lanes[at]) })
    and every at, lane in lanes { (lane.id.to == leg.to) == (at == lanes.size - 1) }
}

// Where two roads fit a leg's letter, it names the very next junction on the one to take.
pub spec fn turns_onto(county: County, arrival: Lane?, leg: Leg, lane: Lane) -> Bool {
  letter_for(county, arrival, lane) == leg.turn
    and (lane.id.to == leg.to or every other in county.lanes {
      if other.id.from == lane.id.from and letter_for(county, arrival, other) == leg.turn {
        other == lane
      }
    })
}

// It's the only way that isn't back, or else the only one ahead.
pub spec fn keeps_to_road(county: County, arrival: Lane, lane: Lane) -> Bool {
  goes_on(arrival, lane) and every other in county.lanes {
    if goes_on(arrival, other) and other != lane {
      letter_for(county, arrival, lane) is :ahead
        and letter_for(county, arrival, other) is not :ahead
    }
  }
}

spec fn goes_on(arrival: Lane, lane: Lane) -> Bool {
  lane.id.from == arrival.id.to and lane.id.to != arrival.id.from
}

pub spec fn letter_for(county: County, arrival: Lane?, lane: Lane) -> Turn {
  (east, north) = county.offset(lane)
  came_on = arrival else {
    if east > north.abs() { return :east }
    if -east > north.abs() { return :west }
    return if north > 0 { :north } else { :south }
  }

  (was_east, was_north) = county.offset(came_on)
  forward = east * was_east + north * was_north
  rightward = east * was_north - north * was_east
  if -forward < rightward < forward { return :ahead }
  if rightward == 0 { :back } else if rightward > 0 { :right } else { :left }
}

// The legs leave the driver in no doubt: there's only one route that they lead over.
pub proof fn legs_fit_one_route(
  county: County,
  start: Int,
  arrival: Lane?,
  legs: [Leg],
  one: [Lane],
  other: [Lane],
) {
  require leads_over(county, start, arrival, legs, one)
  require leads_over(county, start, arrival, legs, other)
  claim one == other

  if legs.last() is some(leg) {
    earlier = legs[..legs.size - 1]
    prove every a in 0..one.size {
      every b in 0..other.size {
        if are_legs(county, arrival, earlier, one[..a])
            and is_leg(county, arrival_after(arrival, one[..a]), leg, one[a..])
            and are_legs(county, arrival, earlier, other[..b])
            and is_leg(county, arrival_after(arrival, other[..b]), leg, other[b..]) {
          one == other
        }
      }
    } by {
      legs_fit_one_route(county, start, arrival, earlier, one[..a], other[..b])
      leg_fits_one_route(
        county,
        end_of(one[..a], start),
        arrival_after(arrival, one[..a]),
        leg,
        one[a..],
        other[b..],
      )
    }
  }
}

proof fn leg_fits_one_route(
  county: County,
  start: Int,
  arrival: Lane?,
  leg: Leg,
  one: [Lane],
  other: [Lane],
) {
  require county.is_route(one, start) and is_leg(county, arrival, leg, one)
  require county.is_route(other, start) and is_leg(county, arrival, leg, other)
  claim one == other

  prove one[0] == other[0]
  prove every at in 1..min(one.size, other.size) {
    if one[at - 1] == other[at - 1] { one[at] == other[at] }
  }
}

// A driver who came to the same lane twice would go around forever.
pub proof fn leg_repeats_no_lane(county: County, arrival: Lane?, leg: Leg, lanes: [Lane]) {
  require is_leg(county, arrival, leg, lanes) and every lane in lanes { county.lanes.has(lane) }
  claim lanes.all_distinct(lane => lane.id)

  prove every late in 0..lanes.size {
    every early in 0..late { lanes[early].id != lanes[late].id }
  } by {
    lanes_differ(county, arrival, leg, lanes, early, late)
  }
}

proof fn lanes_differ(
  county: County,
  arrival: Lane?,
  leg: Leg,
  lanes: [Lane],
  early: Int,
  late: Int,
) {
  require is_leg(county, arrival, leg, lanes) and every lane in lanes { county.lanes.has(lane) }
  require 0 <= early < late < lanes.size
  claim lanes[early].id != lanes[late].id
  decreases lanes.size - late

  if late + 1 < lanes.size {
    lanes_differ(county, arrival, leg, lanes, early + 1, late + 1)
  }
}
