const now = Reading { at: Moment.from_seconds(1_800_000_000), snowfall: 500 }

fn need(priority: Priority, snow: Int, waited: Duration) -> F64? {
  of_lane(priority, Reading { at: now.at - waited, snowfall: now.snowfall - snow }, now)
}

test "need is the priority's weight, times the snow, times the neglect" {
  expect Priority.all.map(priority => need(priority, 10, 0s)) == [90.0, 30.0, 10.0]
  expect need(:local, 20, 6h) == 30.0
  expect need(:local, 20, 18h) == 35.0
  expect of_lane(:local, none, now) == 400.0
}

test "a lane with no new snow needs nothing, however long it has waited" {
  expect need(:main, 0, 9000h) is none
  expect of_lane(:main, none, Reading { ..now, snowfall: 0 }) is none
}

test "a clock that was set back doesn't lower a need" {
  expect need(:local, 10, each(-1s, -6h, -9000h)) == 10.0
}

type Millimeters = Int where 1 <= it <= 100_000

test "a lane that has never been plowed counts at most 200 mm, and any other counts it all" (
  priority: Priority,
  drawn: Millimeters,
) {
  for snowfall in [Int(drawn), 199, 200, 201] {
    later = Reading { ..now, snowfall }
    weight = F64(priority.weight)
    expect of_lane(priority, none, later) == weight * F64(min(snowfall, 200)) * 2
    expect of_lane(priority, Reading { ..now, snowfall: 0 }, later) == weight * F64(snowfall)
  }
}
