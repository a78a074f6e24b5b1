import ./messages { HeldRun, Run }
import ./access
import ./county { LaneId, Road }
import ./need { Reading }

test "the longest answers fit in one message" {
  number: RequestNumber = 9_999_999_999
  legs = List.filled(directions.max_legs, Leg { turn: :left, to: 99_999 })
  issued = Reading { at: Moment.epoch(), snowfall: 1 }
  held_run = HeldRun { truck: "n".repeat(access.max_name_size), number, minutes: Int.min_value() }
  answers: List<Answer> = [
    :run(Run {
      drive: copy legs[..1],
      plow: copy legs[1..],
      lanes: [],
      salt: 99_999,
      issued,
      rate: 300,
    }),
    :drive(legs),
    :drive_toward(goal: LaneId { from: 1, to: 2 }, drive: legs),
    :refill(depot: 99_999, salt: 18_000, drive: legs),
    :status(Status { waiting: 1 << 48, held: 1 << 48, run: held_run, closed: 1 << 48 }),
    :closed(count: 1 << 48, listed: List.filled(messages.max_listed_roads, Road {
      low: 99_998,
      high: 99_999,
    })),
  ]
  for answer in answers { expect reply(number, answer_text(answer)).size <= 160 }
}

test "a report is read field by field" (report: Report, number: RequestNumber) {
  finished = if report.finished is some(run) { "{run}" } else { "-" }
  expect parse("key {number} NEXT {finished} {report.position} {report.salt}\n")
    == Envelope { token: "key", number, command: :next(report) }

  lane = LaneId { from: report.position, to: 7 }
  expect parse("key 1 BLOCKED {finished} {lane.from} 7 {report.salt}")?.command
    == some(:blocked(run: report.finished, lane: lane, salt: report.salt))
}

test "the other commands are read field by field" (run: RequestNumber, depth: SnowMillimeters) {
  expect parse("key 1 PARK {run}")?.command == some(:park(run))
  expect parse("key 1 PARK -")?.command == some(:park(none))
  expect parse("key 1 SNOW {depth}")?.command == some(:snow(depth))
  expect parse("key 1 RELEASE ann {run}")?.command == some(:release("ann", run))
  expect parse("key 1 STATUS ann")?.command == some(:status("ann"))
}

test "a road may be named from either end" (one: JunctionId, other: JunctionId, skip: Skip) {
  road = Road { low: min(one, other), high: max(one, other) }
  expect parse("key 1 CLOSE {one} {other}")?.command == some(:close(road))
  expect parse("key 1 OPEN {one} {other}")?.command == some(:open(road))
  expect parse("key 1 CLOSED {skip}")?.command == some(:list_closed(skip))
}

test "a rate is read just if it's from 25 to 300" {
  for percent in 0..=400 {
    command = parse("key 1 RATE {percent}")?.command
    if 25 <= percent <= 300 {
      expect command is some(:set_rate(rate)) and rate == percent
    } else {
      expect command is none
    }
  }
}

test "no datagram makes the parser panic" (bytes: List<u8>, rest: Text) {
  _ = parse(bytes)
  _ = parse("key 1 {rest}")
}
