import ./county { JunctionId }
import ./map_file
import ./towns { Corner, Street, Town }

// A straight main road through junctions 1 to 41, which are a kilometer apart.
fn highway() -> Text {
  var text = "junction 1 1000 0\ndepot 1\n"
  for id in 2..=41 {
    text.add("junction {id} {id * 1000} 0\nroad {id - 1} {id} main 1000\n")
  }

  text
}

// Gives each lane from `from` up to `to` the same need.
fn eastbound(from: JunctionId, to: JunctionId, need: F64) -> List<(LaneId, F64)> {
  List.filled_by(to - from, at => (LaneId { from: from + at, to: from + at + 1 }, need))
}

fn plan_at_100(county: County, start: JunctionId, needs: Needs, salt: Kilograms) -> Plan? {
  plan(county.ways_from(start), Supply { needs, salt, rate: 100 })
}

// Returns the junctions at which the plowing starts and ends.
fn planned(start: JunctionId, needs: List<(LaneId, F64)>, salt: Kilograms = 9_000) -> (Int, Int)? {
  county = map_file.parse(highway())
  stretch = (try plan_at_100(county, start, Map.of_pairs(needs), salt)).stretch
  (stretch[0].id.from, stretch[stretch.size - 1].id.to)
}

test "of two stretches in equal need, the nearer is chosen" {
  needs = eastbound(5, 8, 1) + eastbound(30, 33, 1)
  expect planned(12, needs) == (5, 8)
  expect planned(24, needs) == (30, 33)
}

test "a much greater need is worth a drive, and a slightly greater one isn't" {
  expect planned(5, eastbound(5, 8, 1) + eastbound(20, 23, 9)) == (20, 23)
  expect planned(5, eastbound(5, 8, 1) + eastbound(20, 23, 1.5)) == (5, 8)
}

test "a good run nearby isn't crowded out by scraps that are in greater need" {
  need = each(4.0, 7.0)
  var needs = eastbound(1, 16, 1)
  for from in 17..41 by 2 {
    needs.push((LaneId { from, to: from + 1 }, need))
    needs.push((LaneId { from: from + 1, to: from }, need))
  }

  expect planned(1, needs) == (1, 16)
}

// The lines for a road of five-meter lanes that leads from a junction through `count` new ones.
// `east` is where that junction is.
fn scraps(from: Int, east: Int, first_id: Int, count: Int) -> Text {
  var text = ""
  for id in first_id..first_id + count {
    text.add("junction {id} {east + 1 + id - first_id} -9\n")
    text.add("road {if id == first_id { from } else { id - 1 }} {id} local 5\n")
  }

  text
}

test "a truck isn't sent 20 km for scraps while a long road waits 500 m away" {
  county = map_file.parse("""
    junction 1 0 0
    junction 2 20000 0
    junction 3 0 500
    junction 4 0 15500
    depot 1
    road 1 2 local 20000
    road 1 3 local 500
    road 3 4 local 15000
    {scraps(1, 0, 10, 4)}{scraps(2, 20_000, 20, 13)}
    """)
  var needs = Needs()
  for lane in county.lanes {
    needs[lane.id] = match max(lane.id.from, lane.id.to) {
      1..=3 => continue
      4 => 3
      10..=19 => 1
      else => 9
    }
  }

  expect plan_at_100(county, 1, needs, 3_000)?.goal == LaneId { from: 3, to: 4 }
}

type Milepost = Int where 1 <= it <= 40
type ScrapCount = Int where 1 <= it <= 20

test "a plan is never worse than driving to any one lane and plowing just that" (
  start: Milepost,
  side_roads: [(Milepost, ScrapCount, u8); 4],
  snowy: [(Milepost, u8); 2],
) {
  var text = highway(), needs = Needs()
  for at, (from, count, _) in side_roads {
    text.add(scraps(from, from * 1000, 100 * (at + 1), count))
  }

  county = map_file.parse(text)
  for (from, level) in snowy { needs[LaneId { from, to: from + 1 }] = F64(level) + 1 }
  for lane in county.lanes {
    if side_roads.get(max(lane.id.from, lane.id.to) / 100 - 1) is some((_, _, level)) {
      needs[lane.id] = F64(level) + 1
    }
  }

  // A plan's worth is the need that it clears for each meter driven. A stop counts as 2 km.
  chosen = plan_at_100(county, start, needs, 9_000) else panic("there's work")
  worth = chosen.stretch.sum(lane => needs[lane.id] * F64(lane.meters))
    / F64(2_000 + (chosen.approach + chosen.stretch).sum(lane => Int(lane.meters)))
  ways = county.ways_from(start)
  for lane in county.lanes {
    cleared = (needs.get(lane.id) else continue) * F64(lane.meters)
    expect worth >= cleared / F64(2_000 + ways.meters_to(lane.id.from) + lane.meters)
  }
}

test "a run ends where the salt would run out, or after 15 km" {
  needs = eastbound(1, 41, 1)
  expect planned(1, needs, salt: 180) == (1, 4)
  expect planned(1, needs, salt: 179) == (1, 3)
  expect planned(1, needs, salt: 59) is none
  expect planned(1, needs) == (1, 16)
}

test "snow on the way to a run is plowed too, if there's salt to spare" {
  needs = eastbound(1, 4, 0.1) + eastbound(4, 19, 9)
  expect planned(1, needs) == (1, 19)
  expect planned(1, needs, salt: 900) == (4, 19)
}

test "a run has at most 60 lanes or 15 km, and 80 or 20 km with those on the way to it" {
  (meters, grown, whole) = each((10, 60, 80), (500, 30, 40))
  var text = "junction 1 10 0\ndepot 1\n"
  for id in 2..=200 {
    text.add("junction {id} {id * 10} 0\nroad {id - 1} {id} local {meters}\n")
  }

  county = map_file.parse(text)

  expect plan_at_100(county, 1, Map.of_pairs(eastbound(1, 200, 1)), 9_000)?.stretch.size == grown
  needs = Map.of_pairs(eastbound(1, 50, 0.01) + eastbound(50, 200, 9))
  expect plan_at_100(county, 1, needs, 9_000)?.stretch.size == whole
}

test "a lane that's longer than any run still gets plowed" {
  county = map_file.parse("junction 1 0 0\njunction 2 9 0\ndepot 1\nroad 1 2 local 100000")
  needs = Map.of(county.lanes, lane => (lane.id, 1.0))
  expect plan_at_100(county, 1, needs, 3_000)?.stretch == [county.lanes[0]]
}

test "a plan is one unbroken route, and there's one whenever a lane in need can be salted" (
  streets: List<Street>,
  start: Corner,
  levels: [u8; 23],
  salt: u8,
  rate: SaltRate,
) {
  county = map_file.parse(Town(streets).map_text())
  var needs = Needs()
  for at, lane in county.lanes {
    level = levels[at % levels.size]
    if level % 4 != 1 { needs[lane.id] = F64(level) + 1 }
  }

  aboard = Int(salt) * 4
  Plan { approach, stretch, .. } = plan(county.ways_from(start), Supply {
    needs,
    salt: aboard,
    rate,
  }) else {
    expect county.lanes.all(lane => not needs.has(lane.id) or lane.salt(rate) > aboard)
    return
  }

  var at = Int(start)
  for lane in approach + stretch {
    expect lane.id.from == at
    at = lane.id.to
  }

  expect not stretch.is_empty()
  expect stretch.all(lane => needs.has(lane.id) and stretch.count(other => other == lane) == 1)
  expect stretch.sum(lane => lane.salt(rate)) <= aboard
}

test "a run goes straight on, unless a turn is worth it" {
  county = map_file.parse("""
    junction 1 0 0
    junction 2 1000 0
    junction 3 1000 1000
    junction 4 2000 0
    depot 1
    road 1 2 main 1000
    road 2 3 main 1000
    road 2 4 main 1000
    """)
  (need_on_left, end) = each((1.01, 4), (1.2, 3))
  needs = Map.of_pairs([
    (LaneId { from: 1, to: 2 }, 1.0),
    (LaneId { from: 2, to: 3 }, need_on_left),
    (LaneId { from: 2, to: 4 }, 1.0),
  ])
  stretch = plan_at_100(county, 1, needs, 900)?.stretch else []
  expect stretch.map(lane => lane.id.to) == [2, end]
}
