// Closed roads, and the trucks that find them.
import tasks
import server/scenarios { power_loss, send_sigterm, start, write_file }
import ../main {
  after_snow_on, all_replies, refused_start, restart, restart_with_map, send, stop_either_way,
  with_ann_on_both_roads, with_server,
}
import ./sample_maps { both_roads_run, main_road_run, one_road_map, two_roads_map }

with scenarios

// ## BLOCKED

test "a blocked truck is turned back, and its repeat closes nothing again" {
  with_ann_on_both_roads(() => {
    expect send("ann", "2 BLOCKED 1 2 3 880") == "2 RUN 120kg PLOW W1"
    expect send("office", "2 STATUS") == "2 LANES 0 waiting 1 held 2 closed RUN ann 2 0min"
    expect send("bob", "1 NEXT - 1 1000") == "1 WAIT"
    expect send("bob", "2 NEXT - 3 1000") == "2 STRANDED"

    restart()
    expect send("office", "3 CLOSED") == "3 CLOSED 1 2-3"
    expect send("office", "4 OPEN 3 2") == "4 OK"
    expect send("ann", "2 BLOCKED 1 2 3 880") == "2 RUN 120kg PLOW W1"
    expect send("office", "5 CLOSED") == "5 CLOSED 0"
    expect send("bob", "3 NEXT - 3 1000") == "3 RUN 240kg PLOW W2 U3"
  })
}

test "a blocked truck clears nothing unless it names the run that it holds" {
  with_ann_on_both_roads(() => {
    expect send("ann", "2 BLOCKED {each("-", "2")} 2 3 1000") == "2 RUN 240kg PLOW W1 U2"
  })
}

test "a truck that's blocked on a run that was taken back closes the road, but clears nothing" {
  with_ann_on_both_roads(() => {
    expect send("office", "2 RELEASE ann 1") == "2 OK"
    expect send("ann", "2 BLOCKED 1 2 3 880") == "2 RUN 240kg PLOW W1 U2"
    expect send("office", "3 STATUS") == "3 LANES 0 waiting 2 held 2 closed RUN ann 2 0min"
  })
}

test "a truck that's blocked on a road that's already closed still clears the lanes behind it" {
  with_ann_on_both_roads(() => {
    expect send("office", "2 CLOSE 2 3") == "2 OK"
    expect send("ann", "2 BLOCKED 1 2 3 880") == "2 RUN 120kg PLOW W1"
    expect send("office", "3 CLOSED") == "3 CLOSED 1 2-3"
  })
}

test "a truck that's blocked where its run starts clears nothing" {
  after_snow_on(two_roads_map, () => {
    expect send("ann", "1 NEXT - 2 1000") == "1 RUN 480kg PLOW W1 U3 U2"
    expect send("ann", "2 BLOCKED 1 2 3 1000") == "2 RUN 240kg PLOW W1 U2"
  })
}

test "a truck that reports a side road on first passing it is still given the road ahead" {
  after_snow_on("{two_roads_map}\njunction 4 2000 2000\nroad 2 4 main 2000", () => {
    expect send("ann", "1 NEXT - 1 2000") == "1 RUN 720kg PLOW E3 U2 R4 U2 R1"
    expect send("ann", "2 BLOCKED 1 2 4 {each(1880, 1640)}") == "2 RUN 360kg PLOW E3 U1"
    expect send("office", "2 STATUS") == "2 LANES 0 waiting 3 held 2 closed RUN ann 2 0min"
  })
}

test "a truck that reports a road that's not in its run clears nothing" {
  after_snow_on("{two_roads_map}\njunction 4 2000 2000\nroad 2 4 local 2000", () => {
    expect send("ann", "1 NEXT - 1 480") == both_roads_run
    expect send("ann", "2 BLOCKED 1 2 4 0") == "2 REFILL 1 200kg DRIVE W1"
    expect send("office", "2 STATUS") == "2 LANES 4 waiting 0 held 2 closed"
  })
}

test "a one-way road may be reported from its far end" {
  after_snow_on("{two_roads_map}\noneway 3 1 main 4000", () => {
    expect send("ann", "1 BLOCKED - 1 3 1000") == "1 RUN 480kg PLOW E3 U2 A1"
    expect send("office", "2 STATUS") == "2 LANES 0 waiting 4 held 1 closed RUN ann 1 0min"
    expect send("office", "3 CLOSED") == "3 CLOSED 1 1-3"
  })
}

test "a run that a BLOCKED got has to fit the map, and can be taken back" {
  with_ann_on_both_roads(() => {
    expect send("ann", "2 BLOCKED 1 2 3 880") == "2 RUN 120kg PLOW W1"
    send_sigterm()
    write_file("map", two_roads_map.replace("1 2 main", "1 2 local"))
    expect refused_start().contains("run 2 of ann")

    write_file("map", two_roads_map)
    start([])
    expect send("office", "2 RELEASE ann 2") == "2 OK"
    expect send("ann", "2 BLOCKED 1 2 3 880") == "2 CANCELED"
  })
}

test "a truck that asks while another reports a road is sent over it only if it came first" {
  after_snow_on(two_roads_map, () => {
    requests = [("ann", "1 BLOCKED - 2 3 1000"), ("bob", "1 NEXT - 1 1000")]
    replies = simulate(only: [], () => tasks.map(requests, ((sender, text)) => send(sender, text)))
    expect replies == ["1 RUN 240kg PLOW W1 U2", "1 WAIT"] or replies == ["1 WAIT", both_roads_run]
    expect send("office", "2 CLOSED") == "2 CLOSED 1 2-3"
  })
}

test "whatever fails, a BLOCKED closes its road and clears its lanes together, or does neither" {
  with_ann_on_both_roads(() => {
    reply = "2 RUN 120kg PLOW W1"
    replies = all_replies("ann", simulate(() => send("ann", "2 BLOCKED 1 2 3 880")))
    expect replies.all(sent => sent == reply or sent == "2 ERR down")

    power_loss()
    start([])
    status = send("office", "2 STATUS").cut_text(" RUN").0
    expect status == "2 LANES 0 waiting 1 held 2 closed"
      or (status == "2 LANES 0 waiting 4 held" and not replies.has(reply))
    expect send("ann", "2 BLOCKED 1 2 3 880") == reply
  })
}

// ## CLOSE, OPEN and CLOSED

test "a closure takes back no run, and one that's finished is cleared whole" {
  with_ann_on_both_roads(() => {
    expect send("office", "2 CLOSE 3 2") == "2 OK"
    expect send("office", "3 STATUS") == "3 LANES 0 waiting 4 held 2 closed RUN ann 1 0min"

    restart()
    expect send("ann", "1 NEXT - 1 1000") == both_roads_run
    expect send("ann", "2 PARK 1") == "2 OK"
    expect send("office", "4 OPEN 2 3") == "4 OK"
    expect send("office", "5 STATUS") == "5 LANES 0 waiting 0 held"
  })
}

test "a closure is refused if there's no such road, or it's from the wrong role" {
  with_ann_on_both_roads(() => {
    for command in ["CLOSE 1 3", "OPEN 1 77", "CLOSE 2 2", "CLOSE 99998 99999"] {
      expect send("office", "2 {command}") == "2 ERR road"
    }

    for ends in ["1 3", "77 1"] { expect send("ann", "2 BLOCKED 1 {ends} 880") == "2 ERR road" }
    for fields in ["1 2 3", "0 2 3 9", "- 2 0 9", "- 2 3 100000"] {
      expect send("ann", "2 BLOCKED {fields}") == "2 ERR syntax"
    }

    expect send("office", "2 BLOCKED - 1 2 500") == "2 ERR denied"
    for command in ["CLOSE 1 2", "OPEN 1 2", "CLOSED"] {
      expect send("ann", "2 {command}") == "2 ERR denied"
    }

    for command in ["CLOSE 1", "CLOSE 0 1", "OPEN 1 100000", "CLOSED -1", "CLOSED 1000000"] {
      expect send("office", "2 {command}") == "2 ERR syntax"
    }

    expect send("office", "2 STATUS") == "2 LANES 0 waiting 4 held RUN ann 1 0min"
  })
}

test "what's cut off isn't given out, and the office is shown what's closed, even after a restart" {
  after_snow_on(two_roads_map, () => {
    expect send("office", "2 CLOSE 2 1") == "2 OK"
    expect send("ann", "1 NEXT - 1 1000") == "1 WAIT"
    expect send("bob", "1 NEXT - 2 0") == "1 STRANDED"
    expect send("office", "3 STATUS") == "3 LANES 2 waiting 0 held 2 closed"
    expect send("office", "4 CLOSE 2 3") == "4 OK"
    expect send("office", "5 CLOSE 1 2") == "5 OK"
    expect send("office", "6 CLOSED") == "6 CLOSED 2 1-2 2-3"

    restart()
    expect send("office", "6 CLOSED") == "6 CLOSED 2 1-2 2-3"
    expect send("office", "7 CLOSED 1") == "7 CLOSED 2 2-3"
    expect send("office", "8 CLOSED 5") == "8 CLOSED 2"
  })
}

test "CLOSED 0 is a repeat of CLOSED, and doesn't show a road that was closed since" {
  after_snow_on(two_roads_map, () => {
    expect send("office", "2 CLOSED") == "2 CLOSED 0"
    expect send("ann", "1 BLOCKED - 2 3 1000") == "1 RUN 240kg PLOW W1 U2"
    expect send("office", "2 CLOSED 0") == "2 CLOSED 0"
    expect send("office", "2 CLOSED 1") == "2 ERR reused"
    expect send("office", "3 CLOSED 0") == "3 CLOSED 1 2-3"
  })
}

// ## Routes

test "a route goes around a closed road, but its legs and an old answer don't change for it" {
  square = """
    junction 1 0 0
    junction 2 2000 0
    junction 3 2000 2000
    junction 4 0 2000
    junction 5 4000 0
    depot 1
    road 1 2 local 2000
    road 2 3 local 2000
    road 3 4 local 2000
    road 4 1 local 2000
    road 2 5 local 2000
    """
  after_snow_on(square, () => {
    expect send("ann", "1 NEXT - 5 0") == "1 REFILL 1 200kg DRIVE W1"
    expect send("office", "2 CLOSE 1 2") == "2 OK"
    expect send("ann", "1 NEXT - 5 0") == "1 REFILL 1 200kg DRIVE W1"
    expect send("bob", "1 NEXT - 5 0") == "1 REFILL 1 200kg DRIVE W2 R1"
  })
}

test "a truck isn't sent down a one-way road that it can't come back from" {
  triangle = """
    junction 1 0 0
    junction 2 2000 0
    junction 3 2000 2000
    depot 1
    road 1 2 local 2000
    oneway 2 3 main 2000
    oneway 3 1 main 2800
    """
  after_snow_on(triangle, () => {
    expect send("office", "2 CLOSE 1 3") == "2 OK"
    expect send("ann", "1 NEXT - 1 1000") == "1 RUN 120kg PLOW E2 U1"
    expect send("ann", "2 NEXT 1 1 880") == "2 WAIT"
    expect send("office", "3 STATUS") == "3 LANES 1 waiting 0 held 1 closed"
  })
}

// ## Edits to the map

test "the server won't start with a closed road split, until that road is opened" {
  split_map = two_roads_map.replace(
    "road 2 3 main 2000",
    "junction 4 3000 0\nroad 2 4 main 1000\nroad 4 3 main 1000",
  )
  after_snow_on(two_roads_map, () => {
    expect send("office", "2 CLOSE 2 3") == "2 OK"
    stop_either_way()
    write_file("map", split_map)
    expect refused_start().contains("closed road 2-3\n")

    write_file("map", two_roads_map)
    start([])
    expect send("office", "3 OPEN 2 3") == "3 OK"
    restart_with_map(split_map)
    expect send("office", "4 STATUS") == "4 LANES 6 waiting 0 held"
  })
}

test "a refused start names just the closed roads that are gone, along with the runs" {
  with_server(() => {
    expect send("office", "1 SNOW 20") == "1 OK"
    expect send("ann", "1 NEXT - 1 2000") == main_road_run
    for other in [1, 3, 4] {
      expect send("office", "{other + 1} CLOSE 2 {other}") == "{other + 1} OK"
    }

    send_sigterm()
    write_file("map", one_road_map)
    errors = refused_start()
    expect ["road 2-3", "road 2-4", "run 1 of ann"].all(part => errors.contains(part))
    expect not errors.contains("1-2")
  })
}

test "a road stays closed whichever lanes an edit leaves it" {
  ring = "{two_roads_map}\nroad 1 3 local 9000"
  after_snow_on(ring, () => {
    expect send("office", "2 CLOSE 2 3") == "2 OK"
    restart_with_map(ring.replace("road 2 3", each("oneway 2 3", "oneway 3 2")))
    expect send("office", "3 STATUS") == "3 LANES 4 waiting 0 held 1 closed"
    restart_with_map(ring)
    expect send("office", "4 STATUS") == "4 LANES 4 waiting 0 held 2 closed"
  })
}
