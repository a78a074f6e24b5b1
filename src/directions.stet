// Turns a list of lanes into the few turns that a driver needs, and back.
import ./county { County, JunctionId, Lane, end_of }
import ./driving

// This many legs always fit in one message.
pub const max_legs = 16

// The first leg begins with a point of the compass, since the truck could be facing any way.
pub table Turn | letter: Str {
  north        | "N"
  east         | "E"
  south        | "S"
  west         | "W"
  ahead        | "A"
  left         | "L"
  right        | "R"
  back         | "U"
}

// Make this turn, and keep to the road until you reach junction `to`.
pub data Leg { turn: Turn, to: JunctionId }

// The legs to drive with the blade up, then those to plow, and the lanes that the latter cover.
pub data Directions { drive: List<Leg>, plow: List<Leg>, plowed: List<Lane> }

// Where a driver stops who follows these legs from `start`.
pub spec fn stop_of(legs: [Leg], start: Int) -> Int {
  if legs.size == 0 { start } else { legs[legs.size - 1].to }
}

// Describes as much as fits of driving `approach` and then plowing `stretch`.
pub fn describe(county: County, approach: [Lane], stretch: [Lane]) -> Directions {
  proved require every lane in approach + stretch { county.lanes.has(lane) }
  claim result.drive.size + result.plow.size <= max_legs
  claim result.plowed.size <= stretch.size and result.plowed == stretch[..result.plowed.size]
  claim if not result.plowed.is_empty() {
    every start: JunctionId {
      stop_of(result.drive, start) == end_of(approach, start)
        and stop_of(result.plow, start) == end_of(result.plowed, start)
    }
  }

  claim result.plow.is_empty() == result.plowed.is_empty()

  // The drive covers at least the start of the approach, and stops short only for lack of room.
  claim result.drive.is_empty() == approach.is_empty()
  claim any covered in 0..=approach.size {
    driving.are_legs(county, none, result.drive, approach[..covered])
      and result.drive.last()?.to == approach[..covered].last()?.id.to
      and (covered == approach.size or result.drive.size == max_legs)
  }

  claim if result.plowed.is_empty() { stretch.is_empty() or result.drive.size == max_legs }
  claim if not result.plowed.is_empty() {
    driving.are_legs(county, none, result.drive, approach)
      and driving.are_legs(county, approach.last(), result.plow, result.plowed)
  }

  (drive, _) = first_legs(county, none, approach, max_legs)
  (plow, lane_count) = first_legs(county, approach.last(), stretch, max_legs - drive.size)
  Directions { drive, plow, plowed: copy stretch[..lane_count] }
}

// Returns at most `limit` legs, and how many of the lanes they cover. They cover all of the lanes
// unless they reach the limit. `arrival` is the lane that the truck comes in on.
fn first_legs(county: County, arrival: Lane?, lanes: [Lane], limit: Size) -> (List<Leg>, Size) {
  proved require every lane in lanes { county.lanes.has(lane) }
  claim result.0.size <= limit and result.1 <= lanes.size
  claim result.0.size <= result.1 and (result.1 == lanes.size or result.0.size == limit)
  claim result.0.is_empty() == (result.1 == 0)
  claim if result.1 > 0 { result.0.last()?.to == lanes[result.1 - 1].id.to }
  claim driving.are_legs(county, arrival, result.0, lanes[..result.1])

  var legs = List<Leg>(), covered = 0, previous = arrival
  while covered < lanes.size and legs.size < limit {
    // The legs so far lead over the lanes that are covered, and the driver comes in on the last.
    invariant driving.are_legs(county, arrival, legs, lanes[..covered])
    invariant previous == driving.arrival_after(arrival, lanes[..covered])

    first = lanes[covered]
    turn = turn_onto(county, previous, first)

    // If two roads leave on that side, the leg stops at the next junction, to show which is meant.
    alike = county.exits(first.id.from).count(exit => turn_onto(county, previous, exit) == turn)
    covered += if alike > 1 { 1 } else { leg_size(county, lanes[covered..]) }

    last = lanes[covered - 1]
    prove driving.turns_onto(county, previous, Leg { turn, to: last.id.to }, first)
    legs.push(Leg { turn, to: last.id.to })
    previous = last
  }

  (legs, covered)
}

// How many of these lanes a driver follows by keeping to the road. A leg never reaches a junction
// twice, since the driver would stop there the first time.
fn leg_size(county: County, lanes: [Lane]) -> Size {
  require not lanes.is_empty()
  claim 1 <= result <= lanes.size
  claim every at in 1..result { driving.keeps_to_road(county, lanes[at - 1], lanes[at]) }
  claim lanes[..result].all_distinct(lane => lane.id.to)

  var reached = Set.of([lanes[0].id.to])
  for at in 1..lanes.size {
    invariant every lane in lanes[..at] { reached.has(lane.id.to) }

    if onward(county, lanes[at - 1]) != lanes[at] or not reached.add(lanes[at].id.to) { return at }
  }

  lanes.size
}

// The lanes that the legs lead over from `start`, or none if a driver couldn't follow them.
pub fn follow(county: County, start: JunctionId, arrival: Lane?, legs: [Leg]) -> List<Lane>? {
  claim terminates
  claim if result is some(lanes) { driving.leads_over(county, start, arrival, legs, lanes) }
  claim every lanes: List<Lane> {
    if driving.leads_over(county, start, arrival, legs, lanes) { result == lanes }
  }

  leg = legs.last() else return []

  // allow(deep-input): an answer has at most 16 legs.
  earlier = try follow(county, start, arrival, legs[..legs.size - 1])
  earlier
    + try follow_leg(county, earlier.last()?.id.to else start, earlier.last() else arrival, leg)
}

fn follow_leg(county: County, start: JunctionId, arrival: Lane?, leg: Leg) -> List<Lane>? {
  claim if result is some(lanes) {
    county.is_route(lanes, start) and driving.is_leg(county, arrival, leg, lanes)
  }

  claim every lanes: List<Lane> {
    if county.is_route(lanes, start) and driving.is_leg(county, arrival, leg, lanes) {
      result == lanes
    }
  }

  prove every lanes: List<Lane> {
    if county.is_route(lanes, start) and driving.is_leg(county, arrival, leg, lanes) {
      lanes.all_distinct(lane => lane.id)
    }
  } by {
    driving.leg_repeats_no_lane(county, arrival, leg, lanes)
  }

  choices = county.exits(start).filter(exit => turn_onto(county, arrival, exit) == leg.turn)
  var lane = try (choices.first_where(exit => exit.id.to == leg.to) else only(choices))
  var driven: List<Lane> = [lane], seen = Set.of([lane.id])
  while lane.id.to != leg.to {
    invariant county.is_route(driven, start) and driven.last() == lane
    invariant driving.turns_onto(county, arrival, leg, driven[0])
    invariant every at in 1..driven.size {
      driving.keeps_to_road(county, driven[at - 1], driven[at])
    }

    invariant every id in seen { driven.any(earlier => earlier.id == id) }
    invariant every lanes: List<Lane> {
      if county.is_route(lanes, start) and driving.is_leg(county, arrival, leg, lanes) {
        driven.size <= lanes.size and lanes[..driven.size] == driven
      }
    }

    decreases county.lanes.count(other => not seen.has(other.id))

    lane = try onward(county, lane)

    // The road may be a ring that never reaches the leg's junction.
    if not seen.add(lane.id) { return none }
    driven.push(lane)
  }

  driven
}

// Where the road goes on after a lane: the only way that isn't back, or else the only one ahead.
fn onward(county: County, arrival: Lane) -> Lane? {
  claim if result is some(lane) {
    county.lanes.has(lane) and driving.keeps_to_road(county, arrival, lane)
  }

  claim every lane in county.lanes {
    if driving.keeps_to_road(county, arrival, lane) { result == lane }
  }

  choices = county.exits(arrival.id.to).filter(exit => exit.id.to != arrival.id.from)
  if only(choices) is some(lane) { return lane }
  only(choices.filter(exit => turn_onto(county, arrival, exit) is :ahead))
}

// The lane to take, if these leave no choice.
fn only(choices: [Lane]) -> Lane? {
  claim if result is some(lane) {
    choices.has(lane) and every other in choices { other == lane }
  }

  claim if result is none {
    every lane in choices {
      any other in choices { other != lane }
    }
  }

  first = try choices.first()
  if choices.all(lane => lane == first) { first } else { none }
}

pub fn turn_onto(county: County, arrival: Lane?, lane: Lane) -> Turn {
  claim result == driving.letter_for(county, arrival, lane)

  (east, north) = county.heading(lane)
  (was_east, was_north) = county.heading(arrival else return compass_point(east, north))
  forward = was_east * east + was_north * north
  leftward = was_east * north - was_north * east

  // Ahead is less than 45 degrees to either side.
  if forward > leftward.abs() { return :ahead }
  if leftward > 0 { :left } else if leftward < 0 { :right } else { :back }
}

fn compass_point(east: Int, north: Int) -> Turn {
  if east.abs() > north.abs() {
    return if east > 0 { :east } else { :west }
  }

  if north > 0 { :north } else { :south }
}

pub fn text(legs: [Leg]) -> Text {
  claim result.size <= max(7 * legs.size - 1, 0)

  var words = ""
  for done, leg in legs {
    if done > 0 { words.push(' ') }
    words.add("{leg.turn.letter}{leg.to}")
  }

  words
}
