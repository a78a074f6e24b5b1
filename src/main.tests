// The steps that the tests in scenes/ share. A scene runs the real main on a simulated network,
// disk and clock.
import tasks
import server/scenarios {
  checkpoint, power_loss, send_sigterm, set_disk_fault, start, start_command, stored_rows,
  udp_connect_to, wait, write_bytes, write_file,
}
import ./scenes/sample_maps {
  both_roads_run, main_road_run, side_road_run, t_junction_map, two_roads_map,
}

with scenarios

pub const arguments: List<Text> = [
  "--listen", "127.0.0.1:8090", "--map", "map", "--tokens", "tokens", "--data", "data",
]

pub const usual_tokens = """
  ann 0 secret-token-of-ann
  bob 0 secret-token-of-bob
  office 1 secret-token-of-office

  """

// ## Starting a scene

// Plays a scene on fresh data. If the server isn't `started`, the scene runs the command itself.
pub fn with_server(
  map: Str = t_junction_map,
  tokens: Str = usual_tokens,
  started: Bool = true,
  scene: fn(),
) {
  scenarios.run(
    main,
    autostart: started,
    settings: arguments.map(word => word[..]),
    files: [("map", map), ("tokens", tokens)],
    scene,
  )
}

pub fn after_snow_on(map: Str, scene: fn()) {
  with_server(map, () => {
    expect send("office", "1 SNOW 40") == "1 OK"
    scene()
  })
}

pub fn with_ann_on_both_roads(scene: fn()) {
  after_snow_on(two_roads_map, () => {
    expect send("ann", "1 NEXT - 1 1000") == both_roads_run
    scene()
  })
}

// ## Sending requests

// Returns the reply, which is empty if there wasn't one.
pub fn send_bytes(radio: Str, datagram: [u8]) -> Text {
  udp_connect_to(radio, 8090)
  write_bytes(radio, datagram, 10s).bytes().utf8_lossy().trim_end()
}

pub fn send(sender: Str, request: Str) -> Text {
  send_bytes(sender, "secret-token-of-{sender} {request}")
}

// The network may repeat a request, and each copy is answered. Returns the first reply, if there
// was one, and all that follow it, so that none is taken for the reply to a later request.
pub fn all_replies(sender: Str, first: Str) -> List<Text> {
  var replies: List<Text> = if first.is_empty() { [] } else { [first] }
  loop {
    reply = send_bytes(sender, [])
    if reply.is_empty() { return replies }
    replies.push(reply)
  }
}

// ## Stopping and starting again

// A test that calls this runs once for each way of stopping.
pub fn stop_either_way() {
  if each(true, false) { send_sigterm() } else { power_loss() }
}

pub fn restart() {
  stop_either_way()
  start([])
}

pub fn restart_with_map(map: Str) {
  stop_either_way()
  write_file("map", map)
  start([])
}

// Expects the stopped server to refuse a start and leave its data alone. Returns its errors.
pub fn refused_start() -> Text {
  saved = stored_rows()
  process = start_command(arguments.join(" "))
  expect process.wait_for_exit(10s) == 2
  expect process.stdout().is_empty() and stored_rows() == saved
  process.stderr()
}

// ## Requests

test "only the latest request can be repeated, even after a power failure" {
  with_server(() => {
    expect send("office", "1 SNOW 20") == "1 OK"
    expect send("office", "5 SNOW 30\r\n") == "5 OK"

    power_loss()
    start([])
    expect send("office", "5 SNOW 30") == "5 OK"
    expect send("office", "5 SNOW 31") == "5 ERR reused"
    expect send("office", "1 SNOW 20") == "1 ERR stale 5"
  })
}

test "leading zeros don't count, commands are in capitals, and numbers can't start over" {
  after_snow_on(two_roads_map, () => {
    for request in ["007 NEXT - 01 01000", "7 NEXT - 1 1000"] {
      expect send("ann", request) == "7 RUN 480kg PLOW E3 U1"
    }

    expect send("ann", "8 park 7") == "8 ERR syntax"
    expect send("ann", "9999999999 PARK 7") == "9999999999 OK"
    expect send("ann", "1 NEXT - 1 1000") == "1 ERR stale 9999999999"
    expect send("office", "2 STATUS") == "2 LANES 0 waiting 0 held"
  })
}

test "a refused request doesn't use up its number" {
  with_server(() => {
    for request in ["1 SNOW 20", "1 RELEASE bob 1", "1 STATUS"] {
      expect send("ann", request) == "1 ERR denied"
    }

    expect send("office", "1 PARK -") == "1 ERR denied"
    for request in ["1", "1 SNOW", "1 SNOW 0", "1 SNOW 1001", "1 SNOW 2 2", "1 RAIN 2"] {
      expect send("office", request) == "1 ERR syntax"
    }

    expect send("office", "1 SNOW 1000") == "1 OK"
  })
}

test "a stranger, or a datagram that isn't a request, gets no reply" {
  with_server(() => {
    expect send("mallory", "1 SNOW 20") == ""
    expect send_bytes("noise", [0xff, 0, 1]) == ""
    for request in ["", "0 SNOW 20", "10000000000 SNOW 20", "1 SNOW 2{" ".repeat(200)}0"] {
      expect send("office", request) == ""
    }

    expect send("office", "1 SNOW 20") == "1 OK"
  })
}

test "a shutdown is prompt and clean" {
  with_server(() => {
    expect send("office", "1 SNOW 20") == "1 OK"
    since = checkpoint()
    send_sigterm()
    expect since.exit_codes() == [0] and checkpoint().at - since.at < 1000
  })
}

test "trucks get different lanes, and the same ones again after a power failure" {
  with_server(() => {
    expect send("ann", "1 NEXT - 1 2000") == "1 WAIT"
    expect send("office", "1 SNOW 20") == "1 OK"
    expect send("ann", "2 NEXT - 1 2000") == "2 RUN 240kg PLOW E3 U1"

    power_loss()
    start([])
    expect send("bob", "1 NEXT - 1 2000") == "1 RUN 60kg DRIVE E2 PLOW R4 U2"
    expect send("ann", "2 NEXT - 1 2000") == "2 RUN 240kg PLOW E3 U1"
    expect send("ann", "3 NEXT 2 1 1760") == "3 WAIT"
  })
}

test "a bad report is refused" {
  with_server(() => {
    expect send("office", "1 NEXT - 1 2000") == "1 ERR denied"
    expect send("ann", "1 NEXT - 5 2000") == "1 ERR junction"
    for fields in ["- 1", "0 1 9", "- 0 9", "- 100000 9", "- 1 -9", "- 1 100000"] {
      expect send("ann", "1 NEXT {fields}") == "1 ERR syntax"
    }
  })
}

test "a sender that floods the server is ignored for a while, and the others aren't" {
  with_server(() => {
    for _ in 0..60 { expect send("ann", "1 NEXT - 1 2000") == "1 WAIT" }
    expect send("ann", "1 NEXT - 1 2000") == ""
    expect send("bob", "1 NEXT - 1 2000") == "1 WAIT"
    wait(1m)
    expect send("ann", "1 NEXT - 1 2000") == "1 WAIT"
  })
}

// ## Races and failures

test "trucks that ask at once get different lanes, and copies of a request get the same ones" {
  with_server(() => {
    expect send("office", "1 SNOW 20") == "1 OK"
    trucks = ["ann", "bob", "ann", "bob"]
    replies = simulate(only: [], () => tasks.map_index(4, at => {
      send_bytes("radio-{at}", "secret-token-of-{trucks[at]} 1 NEXT - 1 2000")
    }))

    expect replies[..2].sorted() == [main_road_run, side_road_run]
    expect replies[2..] == replies[..2]
  })
}

test "a RELEASE that races with the truck's report takes back that run or nothing" {
  with_server(() => {
    expect send("office", "1 SNOW 20") == "1 OK"
    expect send("ann", "1 NEXT - 1 2000") == main_road_run
    requests = [("office", "2 RELEASE ann 1"), ("ann", "2 NEXT 1 1 1760")]
    replies = simulate(only: [], () => tasks.map(requests, ((sender, text)) => send(sender, text)))

    // If the run was taken back first, the report clears nothing and the road is given out again.
    expect replies == ["2 OK", "2 RUN 240kg PLOW E3 U1"]
      or replies == ["2 ERR unheld", "2 RUN 60kg DRIVE E2 PLOW R4 U2"]
    expect send("ann", "2 NEXT 1 1 1760") == replies[1]
    expect send("bob", "1 NEXT - 1 2000")
      == if replies[0] == "2 OK" { side_road_run } else { "1 WAIT" }
  })
}

test "a run that can't be saved isn't sent" {
  with_server(() => {
    expect send("office", "1 SNOW 20") == "1 OK"
    set_disk_fault(:full)
    expect send("ann", "1 NEXT - 1 2000") == "1 ERR down"

    set_disk_fault(:ok)
    expect send("bob", "1 NEXT - 1 2000") == main_road_run
    expect send("ann", "1 NEXT - 1 2000") == side_road_run
  })
}

test "a run that was saved can be repeated while the disk is full" {
  with_server(() => {
    expect send("office", "1 SNOW 20") == "1 OK"
    expect send("ann", "1 NEXT - 1 2000") == main_road_run
    set_disk_fault(:full)
    expect send("bob", "1 NEXT - 1 2000") == "1 ERR down"
    expect send("ann", "1 NEXT - 1 2000") == main_road_run
  })
}

test "a repeat isn't answered while the first copy is still being saved" {
  with_server(() => {
    expect send("office", "1 SNOW 20") == "1 OK"
    set_disk_fault(:slow(5s))
    udp_connect_to("ann", 8090)
    for _ in 0..2 {
      expect write_bytes("ann", "secret-token-of-ann 1 NEXT - 1 2000", 1s).bytes().is_empty()
    }

    for _ in 0..2 { expect send_bytes("ann", []) == main_road_run }
  })
}

test "whatever a sender sends at once, only two requests are taken on, and others are served" {
  (sender, command) = each(("ann", "NEXT - 1 2000"), ("ann", "PARK -"), ("office", "STATUS"))
  count = each(2, 3, 20)
  is_repeat = each(true, false)
  with_server(() => {
    set_disk_fault(:slow(2s))
    replies = tasks.map_index(count + 1, at => {
      if at == count { return send("bob", "1 PARK -") }
      number = if is_repeat { 1 } else { at + 1 }
      send_bytes("radio-{at}", "secret-token-of-{sender} {number} {command}")
    })

    expect replies[..count].count(reply => not reply.is_empty()) == 2
    expect replies[count] == "1 OK"
    expect send(sender, "30 {command}").starts_with("30 ")
  })
}

fn expect_that_ann_keeps_her_run(first: Str) {
  replies = all_replies("ann", first)
  other = send("bob", "1 NEXT - 1 2000")
  repeat = send("ann", "1 NEXT - 1 2000")
  expect [other, repeat].sorted() == [main_road_run, side_road_run]
  expect replies.all(reply => reply == repeat or reply == "1 ERR down")
}

// This runs many times, with a crash, a power loss or a bad disk at each step in turn.
test "whatever fails, a run that was sent is still that truck's alone" {
  with_server(() => {
    expect send("office", "1 SNOW 20") == "1 OK"
    expect_that_ann_keeps_her_run(simulate(() => send("ann", "1 NEXT - 1 2000")))
  })
}

test "a request that arrives twice while the disk is full can be sent again" {
  with_server(() => {
    expect send("office", "1 SNOW 20") == "1 OK"
    first = simulate(replay: "disk_full(write, 1), repeated(datagram, 2)", () => {
      send("ann", "1 NEXT - 1 2000")
    })

    expect_that_ann_keeps_her_run(first)
  })
}

test "whatever fails, a finished run is cleared once its report has been repeated" {
  with_server(() => {
    expect send("office", "1 SNOW 20") == "1 OK"
    expect send("ann", "1 NEXT - 1 2000") == main_road_run
    replies = all_replies("ann", simulate(() => send("ann", "2 PARK 1")))
    expect replies.all(reply => reply == "2 OK" or reply == "2 ERR down")

    expect send("ann", "2 PARK 1") == "2 OK"
    power_loss()
    start([])
    expect send("office", "2 STATUS") == "2 LANES 2 waiting 0 held"
  })
}

test "whatever fails, a run that the office was told it took back stays taken back" {
  with_server(() => {
    expect send("office", "1 SNOW 20") == "1 OK"
    expect send("ann", "1 NEXT - 1 2000") == main_road_run
    replies = all_replies("office", simulate(() => send("office", "2 RELEASE ann 1")))
    expect replies.all(reply => reply == "2 OK" or reply == "2 ERR down")
    if not replies.has("2 OK") { expect send("office", "2 RELEASE ann 1") == "2 OK" }

    power_loss()
    start([])
    expect send("ann", "1 NEXT - 1 2000") == "1 CANCELED"
    expect send("bob", "1 NEXT - 1 2000") == main_road_run
  })
}

// ## Refilling rather than driving far

// A main road of 5 km leaves the depot. The only lanes that take under 300 kg are those of a 30 m
// scrap, which is 80 km away.
const far_scrap_map = """
  junction 1 0 0
  junction 2 5000 0
  junction 3 0 80000
  junction 4 30 80000
  depot 1
  road 1 2 main 5000
  road 1 3 local 80000
  road 3 4 local 30
  """

test "a truck refills for the main road beside it, and isn't sent 80 km for a scrap" {
  after_snow_on(far_scrap_map, () => {
    for _ in 0..2 { expect send("ann", "1 NEXT - 1 250") == "1 REFILL 1 300kg" }
    expect send("ann", "2 NEXT - 1 300") == "2 RUN 300kg PLOW E2"
  })
}

test "a truck that's sent to a depot and can load no more is given work, even after a restart" {
  after_snow_on(far_scrap_map, () => {
    expect send("ann", "1 NEXT - 2 250") == "1 REFILL 1 300kg DRIVE W1"
    restart()
    expect send("ann", "2 NEXT - 1 250") == "2 RUN 2kg DRIVE N3 PLOW R4 U3"
  })
}

test "a REFILL exempts a truck only at a depot, and only for its next request" {
  after_snow_on("{far_scrap_map}\ndepot 2\njunction 5 -9 0\nroad 1 5 main 6000", () => {
    for number in 1..=2 {
      expect send("ann", "{number} NEXT - 5 250") == "{number} REFILL 1 300kg DRIVE E1"
    }

    expect send("ann", "3 NEXT - 2 250") == "3 RUN 2kg DRIVE W1 R3 PLOW R4 U3"
    expect send("ann", "4 NEXT - 2 250") == "4 REFILL 2 300kg"
  })
}

test "a truck that's beside a scrap plows it" {
  after_snow_on(far_scrap_map, () => {
    expect send("ann", "1 NEXT - 3 250") == "1 RUN 2kg PLOW E4 U3"
  })
}

// ## The salt rate

test "a rate is refused if it's malformed or from a truck" {
  after_snow_on(two_roads_map, () => {
    for percent in ["24", "301", "150%", "-150", "+150", "150.0", "150 150", "9".repeat(30)] {
      expect send("office", "2 RATE {percent}") == "2 ERR syntax"
    }

    for request in ["1 RATE 150", "1 RATE"] { expect send("ann", request) == "1 ERR denied" }
    expect send("office", "2 RATE") == "2 RATE 100"
  })
}

test "a rate outlasts a restart, and is replaced by the next" {
  after_snow_on(two_roads_map, () => {
    expect send("office", "2 RATE 150") == "2 OK"
    restart()
    expect send("office", "3 RATE") == "3 RATE 150"
    expect send("office", "4 RATE 100") == "4 OK"
    expect send("ann", "1 NEXT - 1 1000") == "1 RUN 480kg PLOW E3 U1"
  })
}

test "a NEXT and a BLOCKED go by the rate, and their runs give it" {
  after_snow_on(two_roads_map, () => {
    expect send("office", "2 RATE") == "2 RATE 100"
    expect send("office", "3 RATE 150") == "3 OK"
    expect send("office", "4 RATE") == "4 RATE 150"
    expect send("ann", "1 NEXT - 1 1000") == "1 RUN 720kg 150% PLOW E3 U1"
    expect send("ann", "2 BLOCKED 1 2 3 820") == "2 RUN 180kg 150% PLOW W1"
  })
}

test "salt goes further at a lighter rate" {
  after_snow_on(two_roads_map, () => {
    expect send("office", "2 RATE 50") == "2 OK"
    expect send("ann", "1 NEXT - 1 240") == "1 RUN 240kg 50% PLOW E3 U1"
  })
}

test "at a heavier rate a truck refills sooner, and loads more" {
  after_snow_on(two_roads_map, () => {
    expect send("office", "2 RATE 300") == "2 OK"
    expect send("ann", "1 NEXT - 2 300") == "1 REFILL 1 360kg DRIVE W1"
    expect send("ann", "2 NEXT - 1 360") == "2 RUN 360kg 300% PLOW E2"
  })
}

test "a lane that no truck can salt stays waiting, until it's split" {
  ends = "junction 1 0 0\njunction 2 12000 0\ndepot 1\n"
  after_snow_on("{ends}road 1 2 main 12000", () => {
    expect send("office", "2 RATE 300") == "2 OK"
    expect send("ann", "1 NEXT - 1 2000") == "1 REFILL 1 2160kg"
    expect send("ann", "2 NEXT - 1 2000") == "2 REFILL 1 2160kg"
    expect send("office", "3 STATUS") == "3 LANES 2 waiting 0 held"

    restart_with_map("{ends}junction 3 6000 0\nroad 1 3 main 6000\nroad 3 2 main 6000")
    expect send("ann", "3 NEXT - 1 2000") == "3 RUN 1080kg 300% PLOW E3"
  })
}

test "a truck refills below 200 kg at any rate" {
  after_snow_on(two_roads_map, () => {
    expect send("office", "2 RATE 25") == "2 OK"
    expect send("ann", "1 NEXT - 2 199") == "1 REFILL 1 200kg DRIVE W1"
    expect send("office", "3 RATE 300") == "3 OK"
    restart_with_map(two_roads_map.replace("main", "local"))
    expect send("ann", "2 NEXT - 1 200") == "2 RUN 180kg 300% PLOW E2"
  })
}

test "each lane's salt is rounded up once" {
  after_snow_on("junction 1 0 0\njunction 2 1010 0\ndepot 1\nroad 1 2 local 1010", () => {
    expect send("office", "2 RATE 150") == "2 OK"
    expect send("ann", "1 NEXT - 1 1000") == "1 RUN 92kg 150% PLOW E2 U1"
  })
}

test "a held run keeps its rate, in a repeat and in the check at startup" {
  (rate, reply) = each((100, both_roads_run), (150, "1 RUN 720kg 150% PLOW E3 U1"))
  after_snow_on(two_roads_map, () => {
    expect send("office", "2 RATE {rate}") == "2 OK"
    expect send("ann", "1 NEXT - 1 1000") == reply
    expect send("office", "3 RATE {rate * 2}") == "3 OK"
    expect send("ann", "1 NEXT - 1 1000") == reply
    restart()
    expect send("ann", "1 NEXT - 1 1000") == reply

    // Here the run would take the salt that it states only at the new rate.
    send_sigterm()
    write_file("map", two_roads_map.replace("main", "local"))
    expect refused_start().contains("run 1 of ann")
  })
}

test "a run that races with a RATE is wholly at one rate, and is repeated at it" {
  after_snow_on(two_roads_map, () => {
    requests = [("office", "2 RATE 150"), ("ann", "1 NEXT - 1 1000")]
    replies = simulate(only: [], () => tasks.map(requests, ((sender, text)) => send(sender, text)))
    expect replies == ["2 OK", both_roads_run] or replies == ["2 OK", "1 RUN 720kg 150% PLOW E3 U1"]
    expect send("ann", "1 NEXT - 1 1000") == replies[1]
    expect send("ann", "2 NEXT - 1 1000") == "2 RUN 720kg 150% PLOW E3 U1"
  })
}

test "whatever fails, a rate that the office was told is set stays set" {
  after_snow_on(two_roads_map, () => {
    replies = all_replies("office", simulate(() => send("office", "2 RATE 150")))
    expect replies.all(reply => reply == "2 OK" or reply == "2 ERR down")
    if not replies.has("2 OK") { expect send("office", "2 RATE 150") == "2 OK" }

    power_loss()
    start([])
    expect send("ann", "1 NEXT - 1 1000") == "1 RUN 720kg 150% PLOW E3 U1"
  })
}

// ## The office's slips

test "STATUS refuses a name that isn't a truck's, unless it holds a run" {
  with_ann_on_both_roads(() => {
    for name in ["Ann", "office"] { expect send("office", "2 STATUS {name}") == "2 ERR truck" }
    expect send("office", "2 STATUS bob") == "2 LANES 0 waiting 4 held"
    expect send("bob", "1 STATUS Ann") == "1 ERR denied"
    expect send("office", "2 STATUS Ann") == "2 ERR reused"
    expect send("office", "1 STATUS Ann") == "1 ERR stale 2"

    write_file("tokens", "office 1 secret-token-of-office\n")
    restart()
    expect send("office", "2 STATUS bob") == "2 LANES 0 waiting 4 held"
    expect send("office", "3 STATUS bob") == "3 ERR truck"
    expect send("office", "3 STATUS ann") == "3 LANES 0 waiting 4 held RUN ann 1 0min"
    expect send("office", "4 RELEASE ann 1") == "4 OK"
    expect send("office", "5 STATUS ann") == "5 ERR truck"
    expect send("office", "5 RELEASE Ann 1") == "5 ERR unheld"
  })
}
