const two_junctions = "junction 1 0 0\njunction 2 500 0\ndepot 1\n"

fn problem(text: Str) -> Text {
  _ = parse(text) catch e { return e.message }
  "none"
}

test "a road is two lanes, and a one-way road is one" {
  county = parse("""
    # A triangle.
    junction 1 0 0
    junction 2 500 0
    junction 99999 0 -500

    depot 1  # the yard
    road 1 2 main 520
    oneway 2 99999 local 710
    oneway 99999 1 secondary 500
    """)
  expect county.lanes.map(lane => "{lane.id.from}>{lane.id.to} {lane.priority.name} {lane.meters}")
    == ["1>2 main 520", "2>1 main 520", "2>99999 local 710", "99999>1 secondary 500"]
}

test "a bad line is reported with its number" {
  (line, message) = each(
    ("junction 2 9 9", "junction 2 is listed twice"),
    ("junction 100000 9 9", "a junction's number is 1 to 99999"),
    ("junction 3 10000001 9", "a coordinate is within 10000000 meters of 0"),
    ("junction 3 1.5 9", "1.5 isn't a whole number"),
    ("depot 3", "junction 3 isn't listed above"),
    ("road 1 3 main 5", "junction 3 isn't listed above"),
    ("road 1 2 major 5", "a priority is main, secondary or local"),
    ("road 1 2 main 0", "a road is 1 to 100000 meters long"),
    ("road 1 1 main 5", "the road ends where it starts, so put junctions along it"),
  )
  expect problem("{two_junctions}{line}") == "line 4: {message}"
}

expect problem("{two_junctions}road 1 2 main").starts_with("line 4: expected junction")

expect problem("{two_junctions}oneway 2 1 main 500\nroad 1 2 local 900")
  == "line 5: two lanes run from 2 to 1, so put a junction on one"

test "a map on which a truck could be stranded is refused" {
  expect problem("") == "there's no depot"
  expect problem("{two_junctions}oneway 1 2 main 500") == "there's no way from junction 2 to 1"
  expect problem("{two_junctions}oneway 2 1 main 500") == "there's no way from junction 1 to 2"
}

test "sixteen lanes may leave a junction, and no more" {
  var star = "junction 1 0 0\ndepot 1\n"
  for id in 2..=17 { star.add("junction {id} {id} 9\nroad 1 {id} local 20\n") }
  expect problem(star) == "none"
  expect problem("{star}junction 18 0 9\nroad 18 1 local 9")
    == "line 36: over 16 lanes leave junction 1"
}

type Offset = Int where -140_000 <= it <= 140_000
type Origin = Int where -9_000_000 <= it <= 9_000_000

test "a road in any direction is refused just if it's under half its straight line" (
  origin: (Origin, Origin),
  east: Offset,
  north: Offset,
  drawn: RoadMeters,
  is_one_way: Bool,
) {
  if east == 0 and north == 0 { return }
  half = F64(east * east + north * north).sqrt() / 2
  least = half.ceil().to_int() else panic("it's a length")
  places = "junction 1 {origin.0} {origin.1}\njunction 2 {origin.0 + east} {origin.1 + north}"
  for meters in [Int(drawn), max(least - 1, 1), least] {
    roads = if is_one_way {
      "oneway 1 2 main {meters}\noneway 2 1 main 100000"
    } else {
      "road 1 2 main {meters}"
    }

    found = problem("{places}\ndepot 1\n{roads}")
    expect if meters < least { found.starts_with("line 4: ") } else { found == "none" }
  }
}

test "a road between the farthest places is refused" {
  places = "junction 1 -10000000 -10000000\njunction 2 10000000 10000000"
  expect problem("{places}\nroad 1 2 main 100000").starts_with("line 3: ")
}
