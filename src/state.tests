// Examples of what requests do to the state. trials.tests checks generated ones against a model.
import ./map_file
import ./protocol
import ./towns { Town, Valley, Way, zigzag_map }

// Four roads of 4 km meet at junction 1. One lane of a main road takes 240 kg of salt.
//          3
//          |
//   4 ---- 1 ==== 2     The main roads are doubled.
//          ‖
//          5
const map = """
  junction 1 0 0
  junction 2 4000 0
  junction 3 0 4000
  junction 4 -4000 0
  junction 5 0 -4000
  depot 1
  road 1 4 local 4000
  road 1 3 secondary 4000
  road 1 2 main 4000
  road 1 5 main 4000
  """

const fleet: Roles = Map.of_pairs([("ann", :truck), ("bob", :truck), ("office", :office)])

// The state by itself, with no sockets or disk. It takes requests and gives answers as text.
pub data Desk {
  county: County,
  roles: Roles = fleet,
  state: State = State {},
  now: Moment = Moment.epoch(),
}

pub fn after_snow(map_text: Str = map) -> Desk {
  var desk = Desk { county: map_file.parse(map_text) }
  expect desk.ask("office", "1 SNOW 20") == "OK"
  desk
}

pub fn Desk.ask(edit self, sender: Str, text: Str) -> Text {
  envelope = protocol.parse("token {text}") else panic("the test's request has a number")
  request = Request { number: envelope.number, command: envelope.command else panic("and a verb") }
  answer = @state.handle(@county, @roles, sender, request, @now) catch refusal {
    return protocol.refusal_text(refusal)
  }

  protocol.answer_text(answer)
}

pub fn Desk.cleared(self) -> List<Text> {
  @state.last_passes.all().keys().map(id => "{id.from}>{id.to}")
}

// Records that every other lane has just been plowed.
pub fn Desk.leave_snow_on(edit self, has_snow: fn(LaneId) -> Bool) {
  for lane in @county.lanes {
    if has_snow(lane.id) { continue }
    @state.last_passes.put(lane.id, Reading { at: @now, snowfall: @state.snowfall })
  }
}

// ## Which lanes come first

test "main roads come first, and local ones last" {
  var desk = after_snow()
  expect desk.ask("ann", "1 NEXT - 1 500") == "RUN 480kg PLOW E2 U1"
  expect desk.ask("bob", "1 NEXT - 1 500") == "RUN 480kg PLOW S5 U1"
  expect desk.ask("cy", "1 NEXT - 1 400") == "RUN 360kg PLOW N3 U1"
  expect desk.ask("di", "1 NEXT - 1 400") == "RUN 240kg PLOW W4 U1"
  expect desk.ask("ed", "1 NEXT - 1 400") == "WAIT"
}

test "of two roads with the same snow, the one that has waited longer comes first" {
  (later, due) = each(("bob", "E2"), ("ann", "S5"))
  var desk = after_snow()
  expect desk.ask("ann", "1 NEXT - 1 500") == "RUN 480kg PLOW E2 U1"
  expect desk.ask("bob", "1 NEXT - 1 500") == "RUN 480kg PLOW S5 U1"

  // One of them starts its road over, an hour later.
  desk.now += 1h
  expect desk.ask(later, "2 NEXT - 1 500").starts_with("RUN 480kg PLOW")
  for truck in ["ann", "bob"] {
    expect desk.ask(truck, "3 NEXT {if truck == later { 2 } else { 1 }} 1 0") == "REFILL 1 200kg"
  }

  expect desk.cleared() == ["1>2", "1>5", "2>1", "5>1"]
  expect desk.ask("office", "2 SNOW 200") == "OK"
  expect desk.ask("cy", "1 NEXT - 1 500") == "RUN 480kg PLOW {due} U1"
}

type PastSnow = Int where 0 <= it <= 100_000

// After a lighter fall, a new side street may rightly come first, since it counts up to 200 mm.
type Storm = Int where 60 <= it <= 1_000

test "however much snow came before, a new side street waits for the main roads in a storm" (
  past: PastSnow,
  storm: Storm,
  waited: u16,
) {
  var desk = after_snow()
  desk.state.snowfall += past
  desk.leave_snow_on(id => id.road() == Road { low: 1, high: 4 })
  desk.now += 1m * waited
  expect desk.ask("office", "2 SNOW {storm}") == "OK"
  expect desk.ask("ann", "1 NEXT - 1 480") == "RUN 480kg PLOW E2 U1"
  expect desk.ask("bob", "1 NEXT - 1 480") == "RUN 480kg PLOW S5 U1"
}

// ## What a report clears

test "plowing one direction leaves the other to be plowed" {
  var desk = after_snow()
  expect desk.ask("ann", "1 NEXT - 1 240") == "RUN 240kg PLOW E2"
  expect desk.cleared().is_empty()
  expect desk.ask("ann", "2 NEXT 1 2 240") == "RUN 240kg PLOW W1"
  expect desk.cleared() == ["1>2"]
}

test "a run that isn't reported as finished is given out again" {
  var desk = after_snow()
  expect desk.ask("ann", "5 NEXT - 1 240") == "RUN 240kg PLOW E2"
  expect desk.ask("ann", "6 NEXT {each("-", "4", "6")} 5 240") == "RUN 240kg PLOW N1"
  expect desk.cleared().is_empty()
  expect desk.ask("bob", "1 NEXT - 1 240") == "RUN 240kg PLOW E2"
}

test "snow that falls during a run is still there after it" {
  var desk = after_snow("junction 1 0 0\njunction 2 9 0\ndepot 1\nroad 1 2 main 1000")
  expect desk.ask("ann", "1 NEXT - 1 900") == "RUN 120kg PLOW E2 U1"
  expect desk.ask("office", "2 SNOW 5") == "OK"
  expect desk.ask("ann", "2 NEXT 1 1 780") == "RUN 120kg PLOW E2 U1"
  expect desk.ask("ann", "3 NEXT 2 1 660") == "WAIT"
}

test "a truck that parks gets no new run, and its last one counts only if it finished" {
  (finished, waiting) = each(("1", 6), ("-", 8))
  var desk = after_snow()
  expect desk.ask("ann", "1 NEXT - 1 500") == "RUN 480kg PLOW E2 U1"
  expect desk.ask("ann", "2 PARK {finished}") == "OK"
  expect desk.ask("office", "2 STATUS") == "LANES {waiting} waiting 0 held"
}

test "a stranded truck's report counts, and it holds nothing" {
  var desk = after_snow()
  expect desk.ask("ann", "1 NEXT - 1 240") == "RUN 240kg PLOW E2"
  expect desk.ask("office", "2 CLOSE 1 2") == "OK"
  expect desk.ask("ann", "2 NEXT 1 2 {each(0, 5000)}") == "STRANDED"
  expect desk.cleared() == ["1>2"]
  expect desk.ask("office", "3 STATUS") == "LANES 6 waiting 0 held 2 closed"
}

test "a truck that's blocked on its run clears the lanes before the first from that junction" {
  (ends, cleared) = each(("1 2", ""), ("2 1", "1>2"), ("1 5", ""), ("1 3", ""))
  var desk = after_snow()
  expect desk.ask("ann", "1 NEXT - 1 720") == "RUN 720kg PLOW E2 U1 L5"
  _ = desk.ask("ann", "2 BLOCKED 1 {ends} 300")
  expect desk.cleared().join(" ") == cleared
}

test "snow that fell before a truck was blocked is still on the lanes that it plowed" {
  var desk = after_snow()
  expect desk.ask("ann", "1 NEXT - 1 500") == "RUN 480kg PLOW E2 U1"
  expect desk.ask("office", "2 SNOW 5") == "OK"
  expect desk.ask("ann", "2 BLOCKED 1 2 1 260") == "STRANDED"
  expect desk.ask("office", "3 OPEN 1 2") == "OK"
  expect desk.cleared() == ["1>2"]
  expect desk.ask("office", "4 STATUS") == "LANES 8 waiting 0 held"
}

// ## Repeats

test "a repeated snow report is counted once" {
  var desk = after_snow()
  expect desk.ask("office", "1 SNOW 20") == "OK"
  expect desk.state.snowfall == 20
}

test "a number that's reused with less salt doesn't get the run" {
  var desk = after_snow()
  expect desk.ask("ann", "1 NEXT - 1 500") == "RUN 480kg PLOW E2 U1"
  expect desk.ask("ann", "1 NEXT - 1 300") == "ERR reused"
}

test "a repeat of a CLOSE or an OPEN doesn't undo what someone else has done since" {
  (first, second, closed) = each(("CLOSE", "OPEN", "0"), ("OPEN", "CLOSE", "1 1-2"))
  var desk = after_snow()
  expect desk.ask("office", "2 {first} 1 2") == "OK"
  expect desk.ask("night", "1 {second} 1 2") == "OK"
  expect desk.ask("office", "2 {first} {each("1 2", "2 1")}") == "OK"
  expect desk.ask("office", "3 CLOSED") == "CLOSED {closed}"
}

test "a repeat of a RATE neither undoes nor shows what someone else has set since" {
  (request, answer) = each(("2 RATE 150", "OK"), ("2 RATE", "RATE 100"))
  var desk = after_snow()
  expect desk.ask("office", request) == answer
  expect desk.ask("night", "1 RATE 200") == "OK"
  expect desk.ask("office", request) == answer
  expect desk.ask("office", "2 RATE 100") == "ERR reused"
  expect desk.ask("office", "1 RATE 100") == "ERR stale 2"
  expect desk.ask("office", "3 RATE") == "RATE 200"
}

// ## Held runs, and STATUS

test "a run stays with a silent truck until the office takes it back" {
  var desk = after_snow()
  expect desk.ask("ann", "1 NEXT - 1 500") == "RUN 480kg PLOW E2 U1"
  desk.now += 100h
  expect desk.ask("bob", "7 NEXT - 1 500") == "RUN 480kg PLOW S5 U1"
  expect desk.ask("office", "2 STATUS") == "LANES 4 waiting 4 held RUN ann 1 6000min"
  expect desk.ask("office", "3 STATUS bob") == "LANES 4 waiting 4 held RUN bob 7 0min"
  expect desk.ask("office", "4 RELEASE ann 7") == "ERR unheld"
  expect desk.ask("office", "4 RELEASE ann 1") == "OK"
  expect desk.ask("cy", "1 NEXT - 1 500") == "RUN 480kg PLOW E2 U1"

  // The run is now cy's, so ann can neither get it again nor clear it.
  expect desk.ask("ann", "1 NEXT - 1 500") == "CANCELED"
  expect desk.ask("ann", "2 PARK 1") == "OK"
  expect desk.cleared().is_empty()
  expect desk.ask("office", "5 STATUS ann") == "LANES 4 waiting 4 held"
}

test "the store itself won't let a second truck hold a lane" {
  var desk = after_snow()
  expect desk.ask("ann", "1 NEXT - 1 500") == "RUN 480kg PLOW E2 U1"
  exchange = desk.state.exchanges.get("ann") else panic("ann has asked")
  expect desk.state.exchanges.has_conflict("bob", exchange)
}

test "STATUS names the run that's been out longest, even by a second" {
  (early, late) = each(("ann", "bob"), ("bob", "ann"))
  var desk = after_snow()
  expect desk.ask(early, "1 NEXT - 1 500") == "RUN 480kg PLOW E2 U1"
  desk.now += 1s
  expect desk.ask(late, "1 NEXT - 1 500") == "RUN 480kg PLOW S5 U1"
  desk.now += 1h
  expect desk.ask("office", "2 STATUS") == "LANES 4 waiting 4 held RUN {early} 1 60min"
}

test "STATUS leaves out the run that it ends, if a truck's name has moved to the office" {
  var desk = after_snow()
  expect desk.ask("ann", "1 NEXT - 1 500") == "RUN 480kg PLOW E2 U1"
  desk.roles["ann"] = :office
  expect desk.ask("ann", each("2 STATUS", "2 STATUS ann")) == "LANES 8 waiting 0 held"
}

test "whatever has become of a name, the office can see and take back its run, or is told of none" {
  role: access.Role? = each(some(:truck), some(:office), none)
  (request, has_run) =
    each(("", false), ("NEXT - 1 0", false), ("PARK -", false), ("NEXT - 1 500", true))
  var desk = after_snow()
  if not request.is_empty() { _ = desk.ask("cy", "1 {request}") }
  if role is some(listed) { desk.roles["cy"] = listed }

  if has_run {
    expect desk.ask("office", "2 STATUS cy") == "LANES 6 waiting 2 held RUN cy 1 0min"
    expect desk.ask("office", "3 RELEASE cy 1") == "OK"
  }

  expect desk.ask("office", "4 STATUS cy")
    == if role is some(:truck) { "LANES 8 waiting 0 held" } else { "ERR truck" }
}

// ## Closed roads

test "CLOSED lists ten roads at a time, in order of their junctions' numbers" {
  var text = "junction 9 0 0\ndepot 9\n"
  ends = [99999, 256, 10, 1000, 2, 65536, 255, 100, 20, 3, 11]
  for at, id in ends { text.add("junction {id} {at} 1\nroad {id} 9 local 100\n") }
  var desk = after_snow(text)
  for at, id in ends { expect desk.ask("office", "{at + 2} CLOSE 9 {id}") == "OK" }

  middle = "3-9 9-10 9-11 9-20 9-100 9-255 9-256 9-1000 9-65536"
  expect desk.ask("office", "20 CLOSED") == "CLOSED 11 2-9 {middle}"
  expect desk.ask("office", "21 CLOSED 1") == "CLOSED 11 {middle} 9-99999"
  expect desk.ask("office", "22 CLOSED 10") == "CLOSED 11 9-99999"
  expect desk.ask("office", "23 CLOSED {each(11, 999_999)}") == "CLOSED 11"
}

test "a closed lane isn't waiting, but keeps gathering snow" {
  var desk = after_snow()
  desk.leave_snow_on(_ => false)
  expect desk.ask("office", "2 CLOSE 4 1") == "OK"
  expect desk.ask("office", "3 SNOW 5") == "OK"
  expect desk.ask("office", "4 STATUS") == "LANES 6 waiting 0 held 2 closed"
  for _ in 0..2 { expect desk.ask("office", "5 OPEN 1 4") == "OK" }
  expect desk.ask("office", "6 OPEN 1 4") == "OK"
  expect desk.ask("office", "7 STATUS") == "LANES 8 waiting 0 held"
}

// ## Refills

test "a truck that has refilled since the rate went up gets what its salt still covers" {
  (rate, answer) = each((150, "RUN 270kg 150% PLOW N3"), (300, "REFILL 1 540kg"))
  var desk = after_snow()
  desk.leave_snow_on(id => id.to == 2 or id.to == 3)
  expect desk.ask("ann", "1 NEXT - 2 0") == "REFILL 1 200kg DRIVE W1"
  expect desk.ask("office", "2 RATE {rate}") == "OK"
  expect desk.ask("ann", "1 NEXT - 2 0") == "REFILL 1 200kg DRIVE W1"
  expect desk.ask("ann", "2 NEXT - 1 300") == answer
}

test "a REFILL's load is for a lane within reach" {
  var desk = after_snow("""
    junction 1 0 0
    junction 2 7000 0
    junction 3 0 100
    junction 4 0 200
    depot 1
    road 1 2 main 7000
    road 1 3 local 100
    road 3 4 local 100
    """)
  expect desk.ask("ann", "1 NEXT - 1 0") == "REFILL 1 200kg"
  expect desk.ask("office", "2 CLOSE 1 3") == "OK"
  expect desk.ask("bob", "1 NEXT - 1 {each(0, 250)}") == "REFILL 1 420kg"
}

// From 2, one-way roads lead to the depot, to a lane at 3 that takes 300 kg, and to a scrap at 4,
// which is 9 km off. The only way out of the depot is through 5.
test "a lane that can't be reached from the depot isn't nearer by way of it" {
  var desk = after_snow("""
    junction 1 0 0
    junction 2 10 0
    junction 3 10 10
    junction 4 100 0
    junction 5 0 -1
    depot 1
    oneway 1 5 local 9
    oneway 5 2 local 1000
    oneway 2 1 local 1000
    oneway 2 3 local 1000
    oneway 3 1 main 5000
    oneway 2 4 local 9000
    oneway 4 1 local 100
    """)
  desk.leave_snow_on(id => id.from == 3 or id.from == 4)
  expect desk.ask("ann", "1 NEXT - 2 250") == "REFILL 1 300kg DRIVE W1"
  expect desk.ask("office", "2 CLOSE 1 5") == "OK"
  expect desk.ask("bob", "1 NEXT - 2 250") == "RUN 3kg DRIVE E4 PLOW U1"

  // A truck that can salt nothing still has to refill, for the lane that's within its reach.
  expect desk.ask("cy", "1 NEXT - 2 250") == "REFILL 1 300kg DRIVE W1"
  expect desk.ask("cy", "2 NEXT - 1 300") == "WAIT"
}

test "a truck that can load no more at a depot gets only work that it can reach from there" {
  var desk = after_snow("""
    junction 1 0 0
    junction 2 10 0
    junction 3 100 0
    junction 4 0 50
    depot 1
    oneway 2 1 local 1000
    oneway 2 3 local 9000
    oneway 3 1 local 100
    road 1 4 main 5000
    oneway 4 2 local 5000
    """)
  desk.leave_snow_on(id => id.from == 3 or id.to == 4)
  expect desk.ask("office", "2 CLOSE 4 2") == "OK"
  expect desk.ask("ann", "1 NEXT - 2 250") == "REFILL 1 300kg DRIVE W1"
  expect desk.ask("ann", "2 NEXT - 1 250") == "REFILL 1 300kg"
  expect desk.ask("office", "3 OPEN 4 2") == "OK"
  expect desk.ask("ann", "3 NEXT - 1 250").starts_with("RUN 3kg")
}

// ## On the way to work that's far off

// A zigzag road runs from 1 to 60. Snow lies only on a long road from 60, a short main one from 1,
// and a side street of many short lanes from 18. Seen from 2, the long road is the best run. Seen
// from 18, the short lanes crowd it out of the search if it's in many `pieces`, and the best is the
// one from 1.
fn between_two_runs(pieces: Int = 15) -> Desk {
  var text = zigzag_map(last: 60, meters: 1000)
  for piece in 1..=pieces {
    id = 200 + pieces - piece
    text.add("junction {id} 30000 {29_000 + piece * 15_000 / pieces}\n")
    text.add("road {if piece == 1 { 60 } else { id + 1 }} {id} secondary {15_000 / pieces}\n")
  }

  text.add("junction 250 -200 0\nroad 1 250 main 200\n")
  for id in 300..316 {
    text.add("junction {id} {8995 - (id - 300) * 5} 8005\n")
    text.add("road {if id == 300 { 18 } else { id - 1 }} {id} local 5\n")
  }

  var desk = after_snow(text)
  desk.leave_snow_on(id => id.to >= 200 or id.from >= 300)
  desk
}

// Has ann obey each DRIVE, for at most ten requests. Returns where she asks, and the last answer.
fn Desk.drive_on(edit self, start: Int) -> (List<Int>, Text) {
  var stops: List<Int> = [start]
  loop {
    answer = @ask("ann", "{stops.size} NEXT - {stops[stops.size - 1]} 5000")
    if not answer.starts_with("DRIVE") or stops.size == 10 { return (stops, answer) }
    last_leg = answer.cut_last(' ').1 else panic("a DRIVE has legs")
    stops.push(last_leg[1..].to_int() else panic("a leg ends with a junction"))
  }
}

test "a truck that obeys DRIVE isn't sent back and forth between two runs" {
  var desk = between_two_runs()
  (stops, answer) = desk.drive_on(2)
  expect stops == [2, 18, 34, 50]
  expect answer.starts_with("RUN 675kg") and answer.ends_with("PLOW L200")
}

test "a truck that leaves its way is planned for afresh" {
  var desk = between_two_runs()
  expect desk.ask("ann", "1 NEXT - 2 5000").ends_with(" R18")
  expect desk.ask("ann", "2 NEXT - 17 5000").ends_with(" R1")
}

test "a DRIVE holds no lane, and a truck whose goal is gone gets other work" {
  var desk = between_two_runs(pieces: 1)
  expect desk.ask("ann", "1 NEXT - 2 5000").ends_with(" R18")

  is_taken = each(true, false)
  if is_taken {
    expect desk.ask("bob", "1 NEXT - 60 5000") == "RUN 675kg PLOW N200"
  }

  expect desk.ask("ann", "2 NEXT - 18 {if is_taken { 5000 } else { 674 }}").ends_with(" L2")
}

test "a truck isn't turned back to refill while it's kept on its way, but is if it strays" {
  valley = Valley { roads: [(:local, 1); 5], depot: none }
  var town = Town([]).with_valley(valley)
  town.ways[(11, 7)] = Way { class: :main, meters: 5000 }
  town.ways[(16, 11)] = Way { class: :local, meters: 100 }
  var desk = after_snow(town.map_text())
  desk.leave_snow_on(id => id.from == 136 or id == LaneId { from: 11, to: 7 })
  expect desk.ask("ann", "1 NEXT - 11 250") == "REFILL 11 300kg"
  drive = desk.ask("ann", "2 NEXT - 11 250")
  expect drive.starts_with("DRIVE") and drive.ends_with("31")

  (position, answer) = each((31, "DRIVE"), (30, "REFILL 11 300kg"))
  expect desk.ask("ann", "3 NEXT - {position} 250").starts_with(answer)
}

test "a truck is kept on its way only while it can salt its goal at the latest rate" {
  (rate, end) = each((200, " R34"), (201, " L2"))
  var desk = between_two_runs(pieces: 1)
  expect desk.ask("ann", "1 NEXT - 2 1350").ends_with(" R18")
  expect desk.ask("office", "2 RATE {rate}") == "OK"
  expect desk.ask("ann", "2 NEXT - 18 1350").ends_with(end)
}

test "a DRIVE doesn't have to fit the map, and is repeated as it was" {
  var desk = between_two_runs()
  drive = desk.ask("ann", "1 NEXT - 2 5000")
  desk.county = map_file.parse(map)
  expect drive.starts_with("DRIVE") and desk.state.misfits(desk.county).is_empty()
  expect desk.ask("ann", "1 NEXT - 2 5000") == drive
}

test "a truck isn't kept on its way to a lane that has been closed or cut off" {
  var desk = between_two_runs(pieces: 1)
  expect desk.ask("ann", "1 NEXT - 2 5000").ends_with(" R18")
  expect desk.ask("office", "2 CLOSE {each("60 200", "40 41")}") == "OK"
  expect desk.ask("ann", "2 NEXT - 18 5000").ends_with(" L2")
}
