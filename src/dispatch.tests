import ./map_file
import ./messages { Kilograms }
import ./protocol

// A lane takes 300 kg of salt.
const two_depots = """
  junction 1 0 0
  junction 2 5000 0
  junction 3 10000 0
  junction 4 15000 0
  depot 1
  depot 4
  road 1 2 main 5000
  road 2 3 main 5000
  road 3 4 main 5000
  """

// A staircase from the depot at 1 up to 40. Each corner has a dead end, so it takes a turn.
fn staircase() -> Text {
  var text = "junction 1 0 0\ndepot 1\n"
  for id in 2..=40 {
    (east, north) = (id / 2 * 100, (id - 1) / 2 * 100)
    text.add("junction {id} {east} {north}\njunction {id + 100} {east + 20} {north - 20}\n")
    text.add("road {id - 1} {id} local 100\nroad {id} {id + 100} local 30\n")
  }

  text
}

// `has_snow` is asked about each lane's start.
fn answer(map: Str, position: JunctionId, salt: Kilograms, has_snow: fn(Int) -> Bool) -> Text {
  county = map_file.parse(map)
  needs = Map.of(county.lanes.filter(lane => has_snow(lane.id.from)), lane => (lane.id, 1.0))
  now = Reading { at: Moment.epoch(), snowfall: 1 }
  report = Report { finished: none, position, salt }
  protocol.answer_text(next_move(county, needs, report, none, now))
}

test "a truck that can't salt any lane goes to the nearest depot, and is told how much to load" {
  expect answer(two_depots, 2, 299, _ => true) == "REFILL 1 300kg DRIVE W1"
  expect answer(two_depots, 3, 0, _ => true) == "REFILL 4 300kg DRIVE E4"
  expect answer(two_depots, 4, 299, _ => true) == "REFILL 4 300kg"
  expect answer(two_depots, 4, 300, _ => true) == "RUN 300kg PLOW W3"
}

test "a truck that's low on salt refills even when there's no snow" {
  expect answer(two_depots, 2, 199, _ => false) == "REFILL 1 200kg DRIVE W1"
  expect answer(two_depots, 2, 200, _ => false) == "WAIT"
}

test "a long way to a run or a depot is given in parts" {
  expect answer(staircase(), 1, 900, from => from == 130)
    == "DRIVE E2 L3 R4 L5 R6 L7 R8 L9 R10 L11 R12 L13 R14 L15 R16 L17"
  expect answer(staircase(), 27, 900, from => from == 130)
    == "RUN 1kg DRIVE E28 L29 R30 R130 PLOW U30"
  expect answer(staircase(), 19, 0, _ => true)
    == "REFILL 1 200kg DRIVE S18 R17 L16 R15 L14 R13 L12 R11 L10 R9 L8 R7 L6 R5 L4 R3"
  expect answer(staircase(), 3, 0, _ => true) == "REFILL 1 200kg DRIVE S2 R1"
}
