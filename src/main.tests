// The steps that the tests in scenes/ share. A scene runs the real main on a simulated network,
// disk and clock.
import tasks
import server/scenarios {
  checkpoint, power_loss, send_sigterm, set_disk_fault, start, start_command, stored_rows,
  udp_connect_to, wait, write_bytes, write_file,
}
import ./scenes/sample_maps {
  both_roads_run, main_road_run, side_road_run, t_junction_map, two_roads_map,
}

with scenarios

pub const arguments: List<Text> = [
  "--listen", "127.0.0.1:8090", "--map", "map", "--tokens", "tokens", "--data", "data",
]

pub const usual_tokens = """
  ann 0 secret-token-of-ann
  bob 0 secret-token-of-bob
  office 1 secret-token-of-office

  """

// ## Starting a scene

// Plays a scene on fresh data. If the server isn't `started`, the scene runs the command itself.
pub fn with_server(
  map: Str = t_junction_map,
  tokens: Str = usual_tokens,
  started: Bool = true,
  scene: fn(),
) {
  scenarios.run(
    main,
    autostart: started,
    settings: arguments.map(word => word[..]),
    files: [("map", map), ("tokens", tokens)],
    scene,
  )
}

pub fn after_snow_on(map: Str, scene: fn()) {
  with_server(map, () => {
    expect send("office", "1 SNOW 40") == "1 OK"
    scene()
  })
}

pub fn with_ann_on_both_roads(scene: fn()) {
  after_snow_on(two_roads_map, () => {
    expect send("ann", "1 NEXT - 1 1000") == both_roads_run
    scene()
  })
}

// ## Sending requests

// Returns the reply, which is empty if there wasn't one.
pub fn send_bytes(radio: Str, datagram: [u8]) -> Text {
  udp_connect_to(radio, 8090)
  write_bytes(radio, datagram, 10s).bytes().utf8_lossy().trim_end()
}

pub fn send(sender: Str, request: Str) -> Text {
  send_bytes(sender, "secret-token-of-{sender} {request}")
}

// The network may repeat a request, and each copy is answered. Returns the first reply, if there
// was one, and all that follow it, so that none is taken for the reply to a later request.
pub fn all_replies(sender: Str, first: Str) -> List<Text> {
  var replies: List<Text> = if first.is_empty() { [] } else { [first] }
  loop {
    reply = send_bytes(sender, [])
    if reply.is_empty() { return replies }
    replies.push(reply)
  }
}

// ## Stopping and starting again

// A test that calls this runs once for each way of stopping.
pub fn stop_either_way() {
  if each(true, false) { send_sigterm() } else { power_loss() }
}

pub fn restart() {
  stop_either_way()
  start([])
}

pub fn restart_with_map(map: Str) {
  stop_either_way()
  write_file("map", map)
  start([])
}

// Expects the stopped server to refuse a start and leave its data alone. Returns its errors.
pub fn refused_start() -> Text {
  saved = stored_rows()
  process = start_command(arguments.join(" "))
  expect process.wait_for_exit(10s) == 2
  expect process.stdout().is_empty() and stored_rows() == saved
  process.stderr()
}

// ## Requests

test "only the latest request can be repeated, even after a power failure" {
  with_server(() => {
    expect send("office", "1 SNOW 20") == "1 OK"
    expect send("office", "5 SNOW 30\r\n") == "5 OK"

    power_loss()
    start([])
    expect send("office", "5 SNOW 30") == "5 OK"
    expect send("office", "5 SNOW 31") == "5 ERR reused"
    expect send("office", "1 SNOW 20") == "1 ERR stale 5"
  })
}

test "leading zeros don't count, commands are in capitals, and numbers can't start over" {
  after_snow_on(two_roads_map, () => {
    for request in ["007 NEXT - 01 01000", "7 NEXT - 1 1000"] {
      expect send("ann", request) == "7 RUN 480kg PLOW E3 U1"
    }

    expect send("ann", "8 park 7") == "8 ERR syntax"
    expect send("ann", "9999999999 PARK 7") == "9999999999 OK"
    expect send("ann", "1 NEXT - 1 1000") == "1 ERR stale 9999999999"
    expect send("office", "2 STATUS") == "2 LANES 0 waiting 0 held"
  })
}

test "a refused request doesn't use up its number" {
  with_server(() => {
    for request in ["1 SNOW 20", "1 RELEASE bob 1", "1 STATUS"] {
      expect send("ann", request) == "1 ERR denied"
    }

    expect send("office", "1 PARK -") == "1 ERR denied"
    for request in ["1", "1 SNOW", "1 SNOW 0", "1 SNOW 1001", "1 SNOW 2 2", "1 RAIN 2"] {
      expect send("office", request) == "1 ERR syntax"
    }

    expect send("office", "1 SNOW 1000") == "1 OK"
  })
}

test "a stranger, or a datagram that isn't a request, gets no reply" {
  with_server(() => {
    expect send("mallory", "1 SNOW 20") == ""
    expect send_bytes("noise", [0xff, 0, 1]) == ""
    for request in ["", "0 SNOW 20", "10000000000 SNOW 20", "1 SNOW 2{" ".repeat(200)}0"] {
      expect send("office", request) == ""
    }

    expect send("office", "1 SNOW 20") == "1 OK"
  })
}

test "a shutdown is prompt and clean" {
  with_server(() => {
    expect send("office", "1 SNOW 20") == "1 OK"
    since = checkpoint()
    send_sigterm()
    expect since.exit_codes() == [0] and checkpoint().at - since.at < 1000
  })
}

test "trucks get different lanes, and the same ones again after a power failure" {
  with_server(() => {
    expect send("ann", "1 NEXT - 1 2000") == "1 WAIT"
    expect send("office", "1 SNOW 20") == "1 OK"
    expect send("ann", "2 NEXT - 1 2000") == "2 RUN 240kg PLOW E3 U1"

    power_loss()
    start([])
    expect send("bob", "1 NEXT - 1 2000") == "1 RUN 60kg DRIVE E2 PLOW R4 U2"
    expect send("ann", "2 NEXT - 1 2000") == "2 RUN 240kg PLOW E3 U1"
    expect send("ann", "3 NEXT 2 1 1760") == "3 WAIT"
  })
}

test "a bad report is refused" {
  with_server(() => {
    expect send("office", "1 NEXT - 1 2000") == "1 ERR denied"
    expect send("ann", "1 NEXT - 5 2000") == "1 ERR junction"
    for fields in ["- 1", "0 1 9", "- 0 9", "- 100000 9", "- 1 -9", "- 1 100000"] {
      expect send("ann", "1 NEXT {fields}") == "1 ERR syntax"
    }
  })
}

test "a sender that floods the server is ignored for a while, and the others aren't" {
  with_server(() => {
    for _ in 0..60 { expect send("ann", "1 NEXT - 1 2000") == "1 WAIT" }
    expect send("ann", "1 NEXT - 1 2000") == ""
    expect send("bob", "1 NEXT - 1 2000") == "1 WAIT"
    wait(1m)
    expect send("ann", "1 NEXT - 1 2000") == "1 WAIT"
  })
}

// ## Races and failures

test "trucks that ask at once get different lanes, and copies of a request get the same ones" {
  with_server(() => {
    expect send("office", "1 SNOW 20") == "1 OK"
    trucks = ["ann", "bob", "ann", "bob"]
    replies = simulate(only: [], () => tasks.map_index(4, at => {
      send_bytes("radio-{at}", "secret-token-of-{trucks[at]} 1 NEXT - 1 2000")
    }))

    expect replies[..2].sorted() == [main_road_run, side_road_run]
    expect replies[2..] == replies[..2]
  })
}

test "a RELEASE that races with the truck's report takes back that run or nothing" {
  with_server(() => {
    expect send("office", "1 SNOW 20") == "1 OK"
    expect send("ann", "1 NEXT - 1 2000") == main_road_run
    requests = [("office", "2 RELEASE ann 1"), ("ann", "2 NEXT 1 1 1760")]
    replies = simulate(only: [], () => tasks.map(requests, ((sender, text)) => send(sender, text)))

    // If the run was taken back first, the report clears nothing and the road is given out again.
    expect replies == ["2 OK", "2 RUN 240kg PLOW E3 U1"]
      or replies == ["2 ERR unheld", "2 RUN 60kg DRIVE E2 PLOW R4 U2"]
    expect send("ann", "2 NEXT 1 1 1760") == replies[1]
    expect send("bob", "1 NEXT - 1 2000")
      == if replies[0] == "2 OK" { side_road_run } else { "1 WAIT" }
  })
}

test "a run that can't be saved isn't sent" {
  with_server(() => {
    expect send("office", "1 SNOW 20") == "1 OK"
    set_disk_fault(:full)
    expect send("ann", "1 NEXT - 1 2000") == "1 ERR down"

    set_disk_fault(:ok)
    expect send("bob", "1 NEXT - 1 2000") == main_road_run
    expect send("ann", "1 NEXT - 1 2000") == side_road_run
  })
}

test "a run that was saved can be repeated while the disk is full" {
  with_server(() => {
    expect send("office", "1 SNOW 20") == "1 OK"
    expect send("ann", "1 NEXT - 1 2000") == main_road_run
    set_disk_fault(:full)
    expect send("bob", "1 NEXT - 1 2000") == "1 ERR down"
    expect send("ann", "1 NEXT - 1 2000") == main_road_run
  })
}

test "a repeat isn't answered while the first copy is still being saved" {
  with_server(() => {
    expect send("office", "1 SNOW 20") == "1 OK"
    set_disk_fault(:slow(5s))
    udp_connect_to("ann", 8090)
    for _ in 0..2 {
      expect write_bytes("ann", "secret-token-of-ann 1 NEXT - 1 2000", 1s).bytes().is_empty()
    }

    for _ in 0..2 { expect send_bytes("ann", []) == main_road_run }
  })
}

test "whatever a sender sends at once, only two requests are taken on, and others are served" {
  (sender, command) = each(("ann", "NEXT - 1 2000"), ("ann", "PARK -"), ("office", "STATUS"))
  count = each(2, 3, 20)
  is_repeat = each(true, false)
  with_server(() => {
    set_disk_fault(:slow(2s))
    replies = tasks.map_index(count + 1, at => {
      if at == count { return send("bob", "1 PARK -") }
      number = if is_repeat { 1 } else { at + 1 }
      send_bytes("radio-{at}", "secret-token-of-{sender} {number} {command}")
    })

    expect replies[..count].count(reply => not reply.is_empty()) == 2
    expect replies[count] == "1 OK"
    expect send(sender, "30 {command}").starts_with("30 ")
  })
}

fn expect_that_ann_keeps_her_run(first: Str) {
  replies = all_replies("ann", first)
  other = send("bob", "1 NEXT - 1 2000")
  repeat = send("ann", "1 NEXT - 1 2000")
  expect [other, repeat].sorted() == [main_road_run, side_road_run]
  expect replies.all(reply => reply == repeat or reply == "1 ERR down")
}

// This runs many times, with a crash, a power loss or a bad disk at each step in turn.
test "whatever fails, a run that was sent is still that truck's alone" {
  with_server(() => {
    expect send("office", "1 SNOW 20") == "1 OK"
    expect_that_ann_keeps_her_run(simulate(() => send("ann", "1 NEXT - 1 2000")))
  })
}

test "a request that arrives twice while the disk is full can be sent again" {
  with_server(() => {
    expect send("office", "1 SNOW 20") == "1 OK"
    first = simulate(replay: "disk_full(write, 1), repeated(datagram, 2)", () => {
      send("ann", "1 NEXT - 1 2000")
    })

    expect_that_ann_keeps_her_run(first)
  })
}

test "whatever fails, a finished run is cleared once its report has been repeated" {
  with_server(() => {
    expect send("office", "1 SNOW 20") == "1 OK"
    expect send("ann", "1 NEXT - 1 2000") == main_road_run
    replies = all_replies("ann", simulate(() => send("ann", "2 PARK 1")))
    expect replies.all(reply => reply == "2 OK" or reply == "2 ERR down")

    expect send("ann", "2 PARK 1") == "2 OK"
    power_loss()
    start([])
    expect send("office", "2 STATUS") == "2 LANES 2 waiting 0 held"
  })
}

test "whatever fails, a run that the office was told it took back stays taken back" {
  with_server(() => {
    expect send("office", "1 SNOW 20") == "1 OK"
    expect send("ann", "1 NEXT - 1 2000") == main_road_run
    replies = all_replies("office", simulate(() => send("office", "2 RELEASE ann 1")))
    expect replies.all(reply => reply == "2 OK" or reply == "2 ERR down")
    if not replies.has("2 OK") { expect send("office", "2 RELEASE ann 1") == "2 OK" }

    power_loss()
    start([])
    expect send("ann", "1 NEXT - 1 2000") == "1 CANCELED"
    expect send("bob", "1 NEXT - 1 2000") == main_road_run
  })
}

// ## The office's slips

test "STATUS refuses a name that isn't a truck's, unless it holds a run" {
  with_ann_on_both_roads(() => {
    for name in ["Ann", "office"] { expect send("office", "2 STATUS {name}") == "2 ERR truck" }
    expect send("office", "2 STATUS bob") == "2 LANES 0 waiting 4 held"
    expect send("bob", "1 STATUS Ann") == "1 ERR denied"
    expect send("office", "2 STATUS Ann") == "2 ERR reused"
    expect send("office", "1 STATUS Ann") == "1 ERR stale 2"

    write_file("tokens", "office 1 secret-token-of-office\n")
    restart()
    expect send("office", "2 STATUS bob") == "2 LANES 0 waiting 4 held"
    expect send("office", "3 STATUS bob") == "3 ERR truck"
    expect send("office", "3 STATUS ann") == "3 LANES 0 waiting 4 held RUN ann 1 0min"
    expect send("office", "4 RELEASE ann 1") == "4 OK"
    expect send("office", "5 STATUS ann") == "5 ERR truck"
    expect send("office", "5 RELEASE Ann 1") == "5 ERR unheld"
  })
}
