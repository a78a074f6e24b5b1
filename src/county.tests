import ./map_file

test "the nearest depot is the nearest by road, keeping to one-way roads" {
  county = map_file.parse("""
    junction 1 0 0
    junction 2 100 0
    junction 3 0 900
    junction 4 900 900
    depot 2
    depot 4
    oneway 2 1 local 100
    road 1 3 local 900
    road 3 4 local 900
    road 4 2 local 1200
    """)
  ways = county.ways_from(1)
  expect ways.to_nearest_depot() == (4, ways.lanes_to(4))
  expect ways.meters_to(4) == 1800 and ways.meters_to(2) == 3000
  expect ways.lanes_to(4).map(lane => lane.id.to) == [3, 4]
  expect ways.lanes_to(1).is_empty()
}

fn salt_for(priority: Priority, meters: RoadMeters) -> Int {
  Lane { id: LaneId { from: 1, to: 2 }, priority, meters }.salt()
}

expect Priority.all.map(priority => salt_for(priority, 1000)) == [60, 45, 30]
expect salt_for(:main, 1001) == 61 and salt_for(:local, 1) == 1
