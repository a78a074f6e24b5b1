import ./map_file
import ./messages { Kilograms }
import ./protocol
import ./towns { zigzag_map }

// A lane takes 300 kg of salt.
const two_depots = """
  junction 1 0 0
  junction 2 5000 0
  junction 3 10000 0
  junction 4 15000 0
  depot 1
  depot 4
  road 1 2 main 5000
  road 2 3 main 5000
  road 3 4 main 5000
  """

// `has_snow` is asked about each lane's start.
fn answer(map: Str, position: JunctionId, salt: Kilograms, has_snow: fn(Int) -> Bool) -> Text {
  county = map_file.parse(map)
  needs = Map.of(county.lanes.filter(lane => has_snow(lane.id.from)), lane => (lane.id, 1.0))
  now = Reading { at: Moment.epoch(), snowfall: 1 }
  truck = Truck { position, supply: Supply { needs, salt, rate: 100 } }
  protocol.answer_text(next_move(county, open: county, truck: truck, now: now))
}

test "a truck that can't salt any lane goes to the nearest depot, and is told how much to load" {
  expect answer(two_depots, 2, 299, _ => true) == "REFILL 1 300kg DRIVE W1"
  expect answer(two_depots, 3, 0, _ => true) == "REFILL 4 300kg DRIVE E4"
  expect answer(two_depots, 4, 299, _ => true) == "REFILL 4 300kg"
  expect answer(two_depots, 4, 300, _ => true) == "RUN 300kg PLOW W3"
}

test "a truck that's low on salt refills even when there's no snow" {
  expect answer(two_depots, 2, 199, _ => false) == "REFILL 1 200kg DRIVE W1"
  expect answer(two_depots, 2, 200, _ => false) == "WAIT"
}

test "a long way to a run or a depot is given in parts" {
  zigzag = zigzag_map(last: 40, meters: 100)
  expect answer(zigzag, 1, 900, from => from == 130)
    == "DRIVE E2 L3 R4 L5 R6 L7 R8 L9 R10 L11 R12 L13 R14 L15 R16 L17"
  expect answer(zigzag, 27, 900, from => from == 130) == "RUN 1kg DRIVE E28 L29 R30 R130 PLOW U30"
  expect answer(zigzag, 19, 0, _ => true)
    == "REFILL 1 200kg DRIVE S18 R17 L16 R15 L14 R13 L12 R11 L10 R9 L8 R7 L6 R5 L4 R3"
  expect answer(zigzag, 3, 0, _ => true) == "REFILL 1 200kg DRIVE S2 R1"
}

// The depot is 1 km from junction 2. Of the one-way lanes back to it, that from 3 takes 420 kg,
// from 4 takes 360, from 5 takes 300 and from 6 takes 3. By way of the depot, the first three start
// 2, 3 and 4 km from junction 2.
fn spokes(to_scrap: Int) -> Text {
  var text = ""
  for id in 1..=6 { text.add("junction {id} {id} {id * id}\n") }
  text + """
    depot 1
    road 1 2 local 1000
    oneway 1 3 local 1000
    oneway 1 4 local 2000
    oneway 1 5 local 3000
    oneway 2 6 local {to_scrap}
    oneway 2 3 local 3
    oneway 3 1 main 7000
    oneway 4 1 main 6000
    oneway 5 1 main 5000
    oneway 6 1 local 100
    """
}

test "a truck loads the least that a lane takes that's nearer by the depot, and a tie isn't" {
  (to_scrap, expected) = each(
    (2000, "RUN 3kg DRIVE N6 PLOW L1"),
    (2001, "REFILL 1 420kg DRIVE S1"),
    (3000, "REFILL 1 420kg DRIVE S1"),
    (3001, "REFILL 1 360kg DRIVE S1"),
    (4001, "REFILL 1 300kg DRIVE S1"),
  )
  expect answer(spokes(to_scrap), 2, 250, from => from >= 3) == expected
}

test "of two depots that are as near, only the one that's listed first counts" {
  other = "junction 7 0 9\ndepot 7\n"
  road = "road 2 7 local 1000"
  expect answer("{spokes(2001)}\n{other}{road}", 2, 250, from => 3 <= from <= 6)
    == "REFILL 1 420kg DRIVE S1"
  expect answer("{other}{spokes(2001)}\n{road}", 2, 250, from => 3 <= from <= 6)
    == "RUN 3kg DRIVE N6 PLOW L1"
}
