// Reads the county's map from its text. README.md describes the lines.
import ./county { Coordinate, County, JunctionId, Lane, LaneId, Point, Priority, RoadMeters }

// No real junction comes near this, and the planner's work grows with it.
const max_exits = 16

pub data MapError { message: Text }

pub MapError is Shown {
  fn text(self) -> Text { @message }
}

type Entry = junction(JunctionId, Point) | depot(JunctionId) | road(Lane) | one_way(Lane)

// What has been read so far.
type Draft {
  points: Map<JunctionId, Point> = Map(),
  depots: List<JunctionId> = [],
  lanes: Map<LaneId, Lane> = Map(),
  exit_counts: Map<JunctionId, Int> = Map(),
}
  claim every id, lane in @lanes { lane.id == id }

pub fn parse(text: Str) -> County fails MapError {
  var draft = Draft {}
  for index, line in text.lines() {
    (content, _) = line.cut('#')
    if content.is_blank() { continue }
    draft.add_line(content) catch e { fail MapError { message: "line {index + 1}: {e.message}" } }
  }

  County(draft.points, draft.depots, draft.lanes.values()) catch e {
    match e {
      :no_depot => fail MapError { message: "there's no depot" }
      :no_way(from, to) => fail MapError { message: "there's no way from junction {from} to {to}" }
    }
  }
}

fn Draft.add_line(edit self, line: Str) {
  match parse_entry(line.words().list()) {
    :junction(id, point) => {
      if @points.has(id) { fail MapError { message: "junction {id} is listed twice" } }
      @points[id] = point
    }
    :depot(id) => {
      _ = @point_of(id)
      @depots.push(id)
    }
    :road(lane) => {
      @add_lane(lane)
      @add_lane(Lane { ..lane, id: LaneId { from: lane.id.to, to: lane.id.from } })
    }
    :one_way(lane) => @add_lane(lane)
  }
}

fn Draft.point_of(self, id: JunctionId) -> Point {
  @points.get(id) else fail MapError { message: "junction {id} isn't listed above" }
}

// Directions tell lanes apart by their ends, and work out turns from where those are.
fn Draft.add_lane(edit self, lane: Lane) {
  LaneId { from, to } = lane.id
  if @point_of(from) == @point_of(to) {
    fail MapError { message: "the road ends where it starts, so put junctions along it" }
  }

  if @lanes.has(lane.id) {
    fail MapError { message: "two lanes run from {from} to {to}, so put a junction on one" }
  }

  @exit_counts.increment(from)
  if @exit_counts[from] > max_exits {
    fail MapError { message: "over {max_exits} lanes leave junction {from}" }
  }

  if is_too_short(lane.meters, @point_of(from), @point_of(to)) {
    fail MapError {
      message: "the road is under half as long as the straight line from {from} to {to}",
    }
  }

  @lanes[lane.id] = lane
}

// Such a length is a slip, and would leave a truck short of salt. Squares keep the test exact.
fn is_too_short(meters: Int, from: Point, to: Point) -> Bool {
  (2 * meters).pow(2) < (to.east - from.east).pow(2) + (to.north - from.north).pow(2)
}

fn parse_entry(words: [Str]) -> Entry fails MapError {
  match words {
    ["junction", id, east, north] =>
      :junction(junction_id(id), Point { east: coordinate(east), north: coordinate(north) })
    ["depot", id] => :depot(junction_id(id))
    ["road", from, to, priority, meters] => :road(parse_lane(from, to, priority, meters))
    ["oneway", from, to, priority, meters] => :one_way(parse_lane(from, to, priority, meters))
    else => fail MapError {
      message: "expected junction ID EAST NORTH, depot ID, or road or oneway FROM TO PRIORITY METERS",
    }
  }
}

fn parse_lane(from: Str, to: Str, priority: Str, meters: Str) -> Lane {
  Lane {
    id: LaneId { from: junction_id(from), to: junction_id(to) },
    priority: Priority.from_name(priority)
      else fail MapError { message: "a priority is main, secondary or local" },
    meters: RoadMeters.of(number(meters))
      else fail MapError { message: "a road is 1 to 100000 meters long" },
  }
}

fn junction_id(word: Str) -> JunctionId {
  JunctionId.of(number(word)) else fail MapError { message: "a junction's number is 1 to 99999" }
}

fn coordinate(word: Str) -> Coordinate {
  Coordinate.of(number(word))
    else fail MapError { message: "a coordinate is within 10000000 meters of 0" }
}

fn number(word: Str) -> Int {
  word.to_int() else fail MapError { message: "{word} isn't a whole number" }
}
