const now = Reading { at: Moment.from_seconds(1_800_000_000), snowfall: 500 }

fn need(priority: Priority, snow: Int, waited: Duration) -> F64? {
  of_lane(priority, Reading { at: now.at - waited, snowfall: now.snowfall - snow }, now)
}

test "need is the priority's weight, times the snow, times the neglect" {
  expect Priority.all.map(priority => need(priority, 10, 0s)) == [90.0, 30.0, 10.0]
  expect need(:local, 20, 6h) == 30.0
  expect need(:local, 20, 18h) == 35.0
  expect of_lane(:local, none, now) == 1000.0
}

test "a lane with no new snow needs nothing, however long it has waited" {
  expect need(:main, 0, 9000h) is none
  expect of_lane(:main, none, Reading { ..now, snowfall: 0 }) is none
}

test "a clock that was set back doesn't lower a need" {
  expect need(:local, 10, each(-1s, -6h, -9000h)) == 10.0
}
