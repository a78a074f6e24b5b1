// Starting on a map that has a slip, or that has been edited since the data was saved.
import server/scenarios { run_command, send_sigterm, start, write_file }
import ../main {
  after_snow_on, arguments, refused_start, restart_with_map, send, stop_either_way, usual_tokens,
  with_server,
}
import ../towns { Corner, Driver, MapEdit, Street, Town }
import ./sample_maps { main_road_run, one_road_map, one_road_run, t_junction_map, two_roads_map }

with scenarios

// ## Slips

test "the server doesn't start with a bad map, and says where it's wrong" {
  with_server("depot 1", started: false, () => {
    result = run_command(arguments.join(" "))
    expect result.exit_code == 2
    expect result.stderr.contains("line 1: junction 1 isn't listed above")
  })
}

test "the server won't start with a road that's under half its straight line, and says where" {
  (text, line) = each(
    (two_roads_map.replace("2 3 main 2000", "2 3 main 20"), 6),
    (two_roads_map.replace("2 3 main 2000", "2 3 main 999"), 6),
    (two_roads_map.replace("main 2000", "main 2"), 5),
    ("{two_roads_map}\noneway 3 1 main 1999", 7),
  )
  after_snow_on(two_roads_map, () => {
    send_sigterm()
    write_file("map", text)
    expect refused_start().contains("line {line}: ")
  })
}

test "a road may be just half as long as its straight line" {
  after_snow_on(two_roads_map.replace("2 3 main 2000", "2 3 main 1000"), () => {
    expect send("ann", "1 NEXT - 1 1000") == "1 RUN 360kg PLOW E3 U1"
  })
}

// ## A lane's history

// The lines are in another order, every road has another length or priority, and 3 to 5 is new.
// The lanes of `main_road_run` still take 240 kg between them.
const resurveyed_map = """
  junction 5 3000 0
  junction 4 1000 -1000
  junction 3 2000 0
  junction 2 1000 0
  junction 1 0 0
  depot 5
  road 5 3 local 1000
  road 4 2 secondary 2000
  road 3 2 local 1000
  road 2 1 main 1500
  """

// Junction 1 and its road are gone.
const smaller_map = """
  junction 2 1000 0
  junction 3 2000 0
  junction 4 1000 -1000
  depot 2
  road 2 3 main 1000
  road 2 4 local 1000
  """

test "a lane keeps its history when the map is edited, and a new lane is waiting" {
  with_server(() => {
    expect send("office", "1 SNOW 20") == "1 OK"
    expect send("ann", "1 NEXT - 1 2000") == main_road_run
    expect send("ann", "2 PARK 1") == "2 OK"

    restart_with_map(resurveyed_map)
    expect send("office", "2 STATUS") == "2 LANES 4 waiting 0 held"
    expect send("ann", "3 NEXT - 2 2000") == "3 RUN 180kg PLOW S4 U2"
    expect send("ann", "4 NEXT 3 2 1820") == "4 RUN 60kg DRIVE E3 PLOW A5 U3"
    expect send("ann", "5 NEXT 4 3 1760") == "5 WAIT"
    expect send("ann", "6 NEXT - 3 0") == "6 REFILL 5 200kg DRIVE E5"
  })
}

test "a side street that's split doesn't come before the main road" {
  main_only = "junction 1 0 0\njunction 2 5000 0\njunction 3 0 5000\ndepot 1\nroad 1 2 main 5000\n"
  with_server("{main_only}road 1 3 local 5000", () => {
    expect send("office", "1 SNOW 1000") == "1 OK"
    expect send("ann", "1 NEXT - 1 2000") == "1 RUN 600kg PLOW E2 U1"
    expect send("ann", "2 NEXT 1 1 2000") == "2 RUN 300kg PLOW N3 U1"
    expect send("ann", "3 PARK 2") == "3 OK"

    restart_with_map("{main_only}junction 4 0 2500\nroad 1 4 local 2500\nroad 4 3 local 2500")
    expect send("office", "2 STATUS") == "2 LANES 4 waiting 0 held"
    expect send("office", "3 SNOW 100") == "3 OK"
    expect send("ann", "4 NEXT - 1 2000") == "4 RUN 600kg PLOW E2 U1"
    expect send("ann", "5 NEXT 4 1 1400") == "5 RUN 300kg PLOW N3 U1"
  })
}

// ## Held runs

test "a run that's out stays as it was when the map is edited" {
  with_server(() => {
    expect send("office", "1 SNOW 20") == "1 OK"
    expect send("ann", "1 NEXT - 1 2000") == main_road_run

    restart_with_map(resurveyed_map)
    expect send("ann", "1 NEXT - 1 2000") == main_road_run
    expect send("bob", "1 NEXT - 2 2000") == "1 RUN 180kg PLOW S4 U2"
    expect send("bob", "2 NEXT 1 2 1820") == "2 RUN 60kg DRIVE E3 PLOW A5 U3"
    expect send("bob", "3 NEXT 2 3 1760") == "3 WAIT"

    (request, waiting) = each(("2 PARK 1", 0), ("2 PARK -", 4))
    expect send("ann", request) == "2 OK"
    expect send("office", "2 STATUS") == "2 LANES {waiting} waiting 0 held"
  })
}

test "a held road can leave the map once its run is finished" {
  with_server(() => {
    expect send("office", "1 SNOW 20") == "1 OK"
    expect send("ann", "1 NEXT - 1 2000") == main_road_run
    send_sigterm()
    write_file("map", smaller_map)
    expect refused_start().contains("run 1 of ann")

    write_file("map", t_junction_map)
    start([])
    expect send("ann", "2 NEXT 1 3 0") == "2 REFILL 1 200kg DRIVE W1"

    // A REFILL holds nothing, so it doesn't matter that its depot is gone.
    restart_with_map(smaller_map)
    expect send("ann", "2 NEXT 1 3 0") == "2 REFILL 1 200kg DRIVE W1"
    expect send("ann", "3 NEXT - 1 1760") == "3 ERR junction"
    expect send("office", "2 STATUS") == "2 LANES 2 waiting 0 held"
    expect send("ann", "3 NEXT - 2 1760") == "3 RUN 60kg PLOW S4 U2"

    // The road that comes back is still known to be plowed.
    restart_with_map(t_junction_map)
    expect send("bob", "1 NEXT - 1 2000") == "1 WAIT"
  })
}

test "the server won't start with a held road split, until that run is taken back" {
  split_map = one_road_map.replace(
    "road 1 2 main 2000",
    "junction 3 1000 0\nroad 1 3 main 1000\nroad 3 2 main 1000",
  )
  after_snow_on(one_road_map, () => {
    expect send("ann", "1 NEXT - 1 1000") == one_road_run
    stop_either_way()
    write_file("map", split_map)
    expect refused_start().contains("run 1 of ann")

    write_file("map", one_road_map)
    start([])
    expect send("ann", "1 NEXT - 1 1000") == one_road_run
    expect send("office", "2 RELEASE ann 1") == "2 OK"

    restart_with_map(split_map)
    expect send("ann", "1 NEXT - 1 1000") == "1 CANCELED"
    expect send("bob", "1 NEXT - 1 1000") == one_road_run
  })
}

test "the server won't start if a held run would take other salt, or lead nowhere" {
  (before, after) = each(
    ("main 2000", "main 4000"),
    ("main 2000", "main 1000"),
    ("main", "local"),
    ("2 2000 0", "2 0 2000"),
  )
  after_snow_on(one_road_map, () => {
    expect send("ann", "1 NEXT - 1 1000") == one_road_run
    send_sigterm()
    write_file("map", one_road_map.replace(before, after))
    expect refused_start().contains("run 1 of ann")
  })
}

test "a road may be added beside a held run" {
  after_snow_on(one_road_map, () => {
    expect send("ann", "1 NEXT - 1 1000") == one_road_run
    restart_with_map("{one_road_map}\njunction 3 0 1000\nroad 1 3 local 1000")
    expect send("ann", "1 NEXT - 1 1000") == one_road_run
    expect send("bob", "1 NEXT - 1 1000") == "1 RUN 60kg PLOW N3 U1"
  })
}

test "every run that doesn't fit is named, even if its junction or its truck's token is gone" {
  with_server(() => {
    expect send("office", "1 SNOW 20") == "1 OK"
    expect send("ann", "1 NEXT - 1 2000") == main_road_run
    expect send("bob", "7 NEXT - 4 2000") == "7 RUN 60kg PLOW N2 U4"
    send_sigterm()
    write_file("map", one_road_map)
    write_file("tokens", usual_tokens.replace("bob", "cy"))
    errors = refused_start()
    expect errors.contains("run 1 of ann") and errors.contains("run 7 of bob")
  })
}

test "a road that a run only drives over may be split or lengthened, but not turned another way" {
  road = "junction 1 0 0\njunction 2 9000 0\njunction 3 9900 0\ndepot 3\nroad 2 3 local 900\n"
  reply = "1 RUN 54kg DRIVE E2 PLOW A3 U2"
  after_snow_on("{road}road 1 2 main 9000", () => {
    expect send("ann", "1 NEXT - 1 200") == reply
    restart_with_map("{road}junction 4 4000 100\nroad 1 4 main 7000\nroad 4 2 main 7000")
    expect send("ann", "1 NEXT - 1 200") == reply

    send_sigterm()
    write_file("map", "{road}junction 4 0 100\nroad 1 4 main 100\nroad 4 2 main 8900")
    expect refused_start().contains("run 1 of ann")
  })
}

data Trip { driven: List<(Int, Int)>, plowed: List<(Int, Int)>, salt: Int }

// What comes of obeying a RUN in this town, or none if the driver would get lost.
fn trip(town: Town, position: Int, reply: Str) -> Trip? {
  (head, plow) = reply.cut_text(" PLOW ")
  var driver = Driver { at: position }
  driven = try driver.try_follow(town, (head.cut_text(" DRIVE ").1 else "").words().list())
  plowed = try driver.try_follow(town, (plow else panic("it's a RUN")).words().list())
  Trip { driven, plowed, salt: plowed.sum(lane => town.salt(lane)) }
}

test "after any edit, the server starts just if each driver would plow the same for the same salt" (
  streets: List<Street>,
  positions: [Corner; 2],
  changes: [MapEdit; 6],
) {
  town = Town(streets)
  trucks = ["ann", "bob"]
  after_snow_on(town.map_text(), () => {
    replies = List.filled_by(2, at => send(trucks[at], "1 NEXT - {positions[at]} 250"))
    holders = [0, 1].filter(at => replies[at].starts_with("1 RUN"))
    told = holders.map(at => trip(town, positions[at], replies[at]) else panic("a new run fits"))
    send_sigterm()

    for change in changes {
      edited = town.edited(change, told.flat_map(was => was.driven + was.plowed) + [(1, 2)])
      var lost = List<Text>()
      for index, at in holders {
        now = trip(edited, positions[at], replies[at])
        if now?.plowed != told[index].plowed or now?.salt != told[index].salt {
          lost.push(trucks[at])
        }
      }

      write_file("map", edited.map_text())
      if lost.is_empty() {
        start([])
        for at in 0..2 {
          expect send(trucks[at], "1 NEXT - {positions[at]} 250") == replies[at]
        }

        send_sigterm()
      } else {
        errors = refused_start()
        for truck in trucks {
          expect errors.contains("run 1 of {truck}") == lost.has(truck)
        }
      }
    }
  })
}
