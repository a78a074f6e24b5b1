import ./map_file

test "the nearest depot is the nearest by road, keeping to one-way roads" {
  county = map_file.parse("""
    junction 1 0 0
    junction 2 100 0
    junction 3 0 900
    junction 4 900 900
    depot 2
    depot 4
    oneway 2 1 local 100
    road 1 3 local 900
    road 3 4 local 900
    road 4 2 local 1200
    """)
  ways = county.ways_from(1)
  expect ways.to_nearest_depot() == (4, ways.lanes_to(4))
  expect ways.meters_to(4) == 1800 and ways.meters_to(2) == 3000
  expect ways.lanes_to(4).map(lane => lane.id.to) == [3, 4]
  expect ways.lanes_to(1).is_empty()
}

// A one-way loop from 1 through 2 and 3, with a dead end from 2 to 4, and another depot at 5.
fn loop_without(roads: [(JunctionId, JunctionId)]) -> County {
  county = map_file.parse("""
    junction 1 0 0
    junction 2 100 0
    junction 3 100 100
    junction 4 200 0
    junction 5 0 900
    depot 1
    depot 5
    oneway 1 2 local 100
    oneway 2 3 local 100
    oneway 3 1 local 100
    road 2 4 local 100
    road 3 5 local 900
    """)
  county.without(Set.of(roads.map(((low, high)) => Road { low, high }))) else county
}

fn lanes_in_reach(county: County, start: JunctionId) -> Text {
  var needs = Map.of(county.lanes, lane => (lane.id, 1.0))
  county.keep_within_reach(start, edit needs)
  needs.keys().map(id => "{id.from}>{id.to}").join(" ")
}

test "a lane is within reach if the truck can get to it, and then to any depot" {
  expect lanes_in_reach(loop_without([]), 4) == "1>2 2>3 3>1 2>4 4>2 3>5 5>3"
  expect lanes_in_reach(loop_without([(1, 2)]), 3) == "3>1 3>5 5>3"
  expect lanes_in_reach(loop_without([(1, 3)]), 1) == "1>2 2>3 2>4 4>2 3>5 5>3"
  expect lanes_in_reach(loop_without([(2, 3)]), 5) == "3>1 3>5 5>3"
  expect lanes_in_reach(loop_without([(2, 3)]), 4) == ""
}

test "a depot that's cut off isn't the nearest" {
  expect loop_without([]).ways_from(4).to_nearest_depot().0 == 1
  expect loop_without([(1, 3)]).ways_from(4).to_nearest_depot().0 == 5
  expect not loop_without([(1, 3), (3, 5)]).can_return_from(4)
  expect loop_without([(1, 3), (3, 5)]).can_return_from(5)
}

fn salt_for(priority: Priority, meters: RoadMeters, rate: SaltRate = 100) -> Int {
  Lane { id: LaneId { from: 1, to: 2 }, priority, meters }.salt(rate)
}

expect Priority.all.map(priority => salt_for(priority, 1000)) == [60, 45, 30]
expect salt_for(:main, 1001) == 61 and salt_for(:local, 1) == 1
expect Priority.all.map(priority => salt_for(priority, 1000, 150)) == [90, 68, 45]
expect salt_for(:main, 100_000, 300) == 18_000 and salt_for(:local, 1, 25) == 1

// It's 45.45 kg. Rounding 30.3 kg up first would make it 47.
expect salt_for(:local, 1010, 150) == 46
