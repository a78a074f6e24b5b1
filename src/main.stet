// A UDP server that gives each snowplow its next run of road. README.md has the protocol.
import cli
import io
import net
import serving
import system
import tasks
import server/config
import server/saved_state
import ./access { Roster }
import ./county { County }
import ./map_file
import ./state { database }
import ./talk

// Nothing gets past the test of the caller's role.
claim never uses state.State.handle except [talk.respond]

// Requests are served only on a map that every held run was found to fit.
claim before talk.serve(_, served, _) {
  any state.State.misfits(_, checked) returned runs {
    identical(checked, served) and runs.is_empty()
  }
}

// That map also has every road that's closed.
claim before talk.serve(_, served, _) {
  any state.State.lost_closures(_, checked) returned roads {
    identical(checked, served) and roads.is_empty()
  }
}

// Gives each snowplow its next run of road, over UDP.
data Options is cli.Cli {
  listen: net.Address,  // where to receive datagrams
  map: cli.File,        // the county's junctions, depots and roads
  tokens: cli.File,     // a line for each sender: its name, role and token
  data: cli.File,       // the folder for the saved state
}

fn load_map(file: Path) -> County {
  map_file.parse(io.read_text(file)) catch e { fail config.invalid("--map", "{e}") }
}

// Each run and road gets a line of its own, since a long line would be cut short.
fn check_map_fits(county: County) {
  misfits = database.state().misfits(county)
  lost = database.state().lost_closures(county)
  for (truck, number) in misfits { Log.line("the map doesn't fit run {number} of {truck}") }
  for road in lost {
    Log.line("the map doesn't have the closed road {road.text()}")
  }

  if not misfits.is_empty() {
    fail config.invalid("--map", "start on the old map, and end or RELEASE those runs first")
  }

  if not lost.is_empty() {
    fail config.invalid("--map", "start on the old map, and OPEN those roads first")
  }
}

fn serve_until_stopped(address: net.Address, county: County, roster: Roster) {
  socket = net.listen_udp(address.host, address.port)
  Console.line("listening on {address}")
  was_told_to_stop = tasks.cancel_when(
    () => talk.serve(socket, county, roster),
    () => { _ = Signal.wait_for_term() },
  )
  if not was_told_to_stop { fail config.exit_error(1, "the socket failed") }
}

// The exit code is 2 for a bad setting, 3 if the data is in use, 4 if it's damaged, and 1 for any
// other failure.
fn main() {
  system.private_file_modes()
  options = cli.read<Options>("plow")
  county = load_map(options.map.path())
  roster = access.load(options.tokens.path())
  _serving = serving.begin()
  with saved_state.Store = database.open_in(options.data.path()) {
    check_map_fits(county)
    database.upkeep().run(() => serve_until_stopped(options.listen, county, roster))
  }
}
