// The steps that the tests in scenes/ share. A scene runs the real main on a simulated network,
// disk and clock.
import server/scenarios {
  power_loss, send_sigterm, start, start_command, stored_rows, udp_connect_to, write_bytes,
  write_file,
}
import ./scenes/sample_maps { both_roads_run, t_junction_map, two_roads_map }

pub const arguments: List<Text> = [
  "--listen", "127.0.0.1:8090", "--map", "map", "--tokens", "tokens", "--data", "data",
]

pub const usual_tokens = """
  ann 0 secret-token-of-ann
  bob 0 secret-token-of-bob
  office 1 secret-token-of-office

  """

// ## Starting a scene

// Plays a scene on fresh data. If the server isn't `started`, the scene runs the command itself.
pub fn with_server(
  map: Str = t_junction_map,
  tokens: Str = usual_tokens,
  started: Bool = true,
  scene: fn(),
) {
  scenarios.run(
    main,
    autostart: started,
    settings: arguments.map(word => word[..]),
    files: [("map", map), ("tokens", tokens)],
    scene,
  )
}

pub fn after_snow_on(map: Str, scene: fn()) {
  with_server(map, () => {
    expect send("office", "1 SNOW 40") == "1 OK"
    scene()
  })
}

pub fn with_ann_on_both_roads(scene: fn()) {
  after_snow_on(two_roads_map, () => {
    expect send("ann", "1 NEXT - 1 1000") == both_roads_run
    scene()
  })
}

// ## Sending requests

// Returns the reply, which is empty if there wasn't one.
pub fn send_bytes(radio: Str, datagram: [u8]) -> Text {
  udp_connect_to(radio, 8090)
  write_bytes(radio, datagram, 10s).bytes().utf8_lossy().trim_end()
}

pub fn send(sender: Str, request: Str) -> Text {
  send_bytes(sender, "secret-token-of-{sender} {request}")
}

// The network may repeat a request, and each copy is answered. Returns the first reply, if there
// was one, and all that follow it, so that none is taken for the reply to a later request.
pub fn all_replies(sender: Str, first: Str) -> List<Text> {
  var replies: List<Text> = if first.is_empty() { [] } else { [first] }
  loop {
    reply = send_bytes(sender, [])
    if reply.is_empty() { return replies }
    replies.push(reply)
  }
}

// ## Stopping and starting again

// A test that calls this runs once for each way of stopping.
pub fn stop_either_way() {
  if each(true, false) { send_sigterm() } else { power_loss() }
}

pub fn restart() {
  stop_either_way()
  start([])
}

pub fn restart_with_map(map: Str) {
  stop_either_way()
  write_file("map", map)
  start([])
}

// Expects the stopped server to refuse a start and leave its data alone. Returns its errors.
pub fn refused_start() -> Text {
  saved = stored_rows()
  process = start_command(arguments.join(" "))
  expect process.wait_for_exit(10s) == 2
  expect process.stdout().is_empty() and stored_rows() == saved
  process.stderr()
}
