import ./map_file
import ./towns { Corner, Driver, Street, Town }

//   4      5  6
//   |      | /
//   1 ---- 2 ---- 3 ---- 7
//                        |
//                        8
const map = """
  junction 1 0 0
  junction 2 1000 0
  junction 3 2000 100
  junction 4 0 1000
  junction 5 1000 1000
  junction 6 1400 1000
  junction 7 3000 0
  junction 8 3000 -1000
  depot 1
  road 1 2 main 1000
  road 2 3 main 1000
  road 3 7 main 1000
  road 7 8 main 1000
  road 1 4 local 1000
  road 2 5 local 1000
  road 2 6 local 1000
  road 5 6 local 400
  """

fn lanes_through(county: County, junctions: [JunctionId]) -> List<Lane> {
  List.filled_by(junctions.size - 1, at => {
    county.exits(junctions[at]).first_where(lane => lane.id.to == junctions[at + 1])
      else panic("the junctions are joined")
  })
}

fn turns(junctions: [JunctionId]) -> Text {
  county = map_file.parse(map)
  text(describe(county, lanes_through(county, junctions), []).drive)
}

test "going straight on, or around a bend, takes no new leg" {
  expect turns([1, 2, 3, 7, 8]) == "E8"
  expect turns([8, 7, 3, 2, 1, 4]) == "N4"
}

test "turns are from the driver's seat" {
  expect turns([5, 2, 3]) == "S2 L3"
  expect turns([5, 2, 1, 4]) == "S2 R4"
  expect turns([2, 1, 2, 3]) == "W1 U3"
}

test "where two roads leave on one side, the leg names the next junction" {
  expect turns([1, 2, 5, 6]) == "E2 L5 R6"
}

test "plowing begins a new leg, even straight ahead" {
  county = map_file.parse(map)
  described = describe(county, lanes_through(county, [1, 2]), lanes_through(county, [2, 3, 7]))
  expect text(described.drive) == "E2" and text(described.plow) == "A7"
}

test "a route with too many turns is cut short" {
  county = map_file.parse(map)
  shuttle = lanes_through(county, List.filled_by(21, at => 1 + at % 2))
  expect describe(county, shuttle[..10], shuttle[10..]).plowed == shuttle[10..16]
  expect describe(county, shuttle[..18], shuttle[18..]).plowed.is_empty()
}

test "a leg can't be followed around a ring that never reaches its junction" {
  county = map_file.parse("""
    junction 1 0 0
    junction 2 1000 0
    junction 3 2000 0
    junction 4 1000 1000
    junction 5 1000 -1000
    depot 1
    road 1 2 main 1000
    road 2 3 main 1000
    road 3 4 main 1400
    road 4 1 main 1400
    road 2 5 main 1000
    """)
  expect follow(county, 1, none, [Leg { turn: :east, to: 5 }]) is none
  expect follow(county, 1, none, [Leg { turn: :east, to: 1 }])
    == lanes_through(county, [1, 2, 3, 4, 1])
}

test "a driver who follows the legs drives exactly the lanes that were described" (
  streets: List<Street>,
  start: Corner,
  choices: [u8; 30],
  approach_size: u8,
) {
  town = Town(streets)
  county = map_file.parse(town.map_text())
  var route = List<Lane>()
  for choice in choices {
    exits = county.exits(route.last()?.id.to else start)
    route.push(exits[choice % exits.size])
  }

  split = approach_size % route.size
  described = describe(county, route[..split], route[split..])
  var driver = Driver { at: start }
  driven = driver.follow(town, text(described.drive).words().list())
  plowed = driver.follow(town, text(described.plow).words().list())

  ends = route.map(lane => (Int(lane.id.from), Int(lane.id.to)))
  expect driven + plowed == ends[..driven.size + plowed.size]
  expect plowed == described.plowed.map(lane => (Int(lane.id.from), Int(lane.id.to)))
  expect plowed.is_empty() or driven.size == split
  expect driven.size + plowed.size == route.size or described.drive.size + described.plow.size == 16
}
