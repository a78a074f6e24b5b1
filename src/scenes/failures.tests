// Requests that come at the same time, and servers, disks and networks that fail. The races of a
// closure or a rate are with those subjects.
import tasks
import server/scenarios {
  checkpoint, power_loss, send_sigterm, set_disk_fault, start, udp_connect_to, write_bytes,
}
import ../main { all_replies, send, send_bytes, with_server }
import ./sample_maps { main_road_run, side_road_run }

with scenarios

// ## Races

test "trucks that ask at once get different lanes, and copies of a request get the same ones" {
  with_server(() => {
    expect send("office", "1 SNOW 20") == "1 OK"
    trucks = ["ann", "bob", "ann", "bob"]
    replies = simulate(only: [], () => tasks.map_index(4, at => {
      send_bytes("radio-{at}", "secret-token-of-{trucks[at]} 1 NEXT - 1 2000")
    }))

    expect replies[..2].sorted() == [main_road_run, side_road_run]
    expect replies[2..] == replies[..2]
  })
}

test "a RELEASE that races with the truck's report takes back that run or nothing" {
  with_server(() => {
    expect send("office", "1 SNOW 20") == "1 OK"
    expect send("ann", "1 NEXT - 1 2000") == main_road_run
    requests = [("office", "2 RELEASE ann 1"), ("ann", "2 NEXT 1 1 1760")]
    replies = simulate(only: [], () => tasks.map(requests, ((sender, text)) => send(sender, text)))

    // If the run was taken back first, the report clears nothing and the road is given out again.
    expect replies == ["2 OK", "2 RUN 240kg PLOW E3 U1"]
      or replies == ["2 ERR unheld", "2 RUN 60kg DRIVE E2 PLOW R4 U2"]
    expect send("ann", "2 NEXT 1 1 1760") == replies[1]
    expect send("bob", "1 NEXT - 1 2000")
      == if replies[0] == "2 OK" { side_road_run } else { "1 WAIT" }
  })
}

test "a repeat isn't answered while the first copy is still being saved" {
  with_server(() => {
    expect send("office", "1 SNOW 20") == "1 OK"
    set_disk_fault(:slow(5s))
    udp_connect_to("ann", 8090)
    for _ in 0..2 {
      expect write_bytes("ann", "secret-token-of-ann 1 NEXT - 1 2000", 1s).bytes().is_empty()
    }

    for _ in 0..2 { expect send_bytes("ann", []) == main_road_run }
  })
}

test "whatever a sender sends at once, only two requests are taken on, and others are served" {
  (sender, command) = each(("ann", "NEXT - 1 2000"), ("ann", "PARK -"), ("office", "STATUS"))
  count = each(2, 3, 20)
  is_repeat = each(true, false)
  with_server(() => {
    set_disk_fault(:slow(2s))
    replies = tasks.map_index(count + 1, at => {
      if at == count { return send("bob", "1 PARK -") }
      number = if is_repeat { 1 } else { at + 1 }
      send_bytes("radio-{at}", "secret-token-of-{sender} {number} {command}")
    })

    expect replies[..count].count(reply => not reply.is_empty()) == 2
    expect replies[count] == "1 OK"
    expect send(sender, "30 {command}").starts_with("30 ")
  })
}

// ## Stops and failures

test "a shutdown is prompt and clean" {
  with_server(() => {
    expect send("office", "1 SNOW 20") == "1 OK"
    since = checkpoint()
    send_sigterm()
    expect since.exit_codes() == [0] and checkpoint().at - since.at < 1000
  })
}

test "trucks get different lanes, and the same ones again after a power failure" {
  with_server(() => {
    expect send("ann", "1 NEXT - 1 2000") == "1 WAIT"
    expect send("office", "1 SNOW 20") == "1 OK"
    expect send("ann", "2 NEXT - 1 2000") == "2 RUN 240kg PLOW E3 U1"

    power_loss()
    start([])
    expect send("bob", "1 NEXT - 1 2000") == "1 RUN 60kg DRIVE E2 PLOW R4 U2"
    expect send("ann", "2 NEXT - 1 2000") == "2 RUN 240kg PLOW E3 U1"
    expect send("ann", "3 NEXT 2 1 1760") == "3 WAIT"
  })
}

test "a run that can't be saved isn't sent" {
  with_server(() => {
    expect send("office", "1 SNOW 20") == "1 OK"
    set_disk_fault(:full)
    expect send("ann", "1 NEXT - 1 2000") == "1 ERR down"

    set_disk_fault(:ok)
    expect send("bob", "1 NEXT - 1 2000") == main_road_run
    expect send("ann", "1 NEXT - 1 2000") == side_road_run
  })
}

test "a run that was saved can be repeated while the disk is full" {
  with_server(() => {
    expect send("office", "1 SNOW 20") == "1 OK"
    expect send("ann", "1 NEXT - 1 2000") == main_road_run
    set_disk_fault(:full)
    expect send("bob", "1 NEXT - 1 2000") == "1 ERR down"
    expect send("ann", "1 NEXT - 1 2000") == main_road_run
  })
}

fn expect_that_ann_keeps_her_run(first: Str) {
  replies = all_replies("ann", first)
  other = send("bob", "1 NEXT - 1 2000")
  repeat = send("ann", "1 NEXT - 1 2000")
  expect [other, repeat].sorted() == [main_road_run, side_road_run]
  expect replies.all(reply => reply == repeat or reply == "1 ERR down")
}

// This runs many times, with a crash, a power loss or a bad disk at each step in turn.
test "whatever fails, a run that was sent is still that truck's alone" {
  with_server(() => {
    expect send("office", "1 SNOW 20") == "1 OK"
    expect_that_ann_keeps_her_run(simulate(() => send("ann", "1 NEXT - 1 2000")))
  })
}

test "a request that arrives twice while the disk is full can be sent again" {
  with_server(() => {
    expect send("office", "1 SNOW 20") == "1 OK"
    first = simulate(replay: "disk_full(write, 1), repeated(datagram, 2)", () => {
      send("ann", "1 NEXT - 1 2000")
    })

    expect_that_ann_keeps_her_run(first)
  })
}

test "whatever fails, a finished run is cleared once its report has been repeated" {
  with_server(() => {
    expect send("office", "1 SNOW 20") == "1 OK"
    expect send("ann", "1 NEXT - 1 2000") == main_road_run
    replies = all_replies("ann", simulate(() => send("ann", "2 PARK 1")))
    expect replies.all(reply => reply == "2 OK" or reply == "2 ERR down")

    expect send("ann", "2 PARK 1") == "2 OK"
    power_loss()
    start([])
    expect send("office", "2 STATUS") == "2 LANES 2 waiting 0 held"
  })
}

test "whatever fails, a run that the office was told it took back stays taken back" {
  with_server(() => {
    expect send("office", "1 SNOW 20") == "1 OK"
    expect send("ann", "1 NEXT - 1 2000") == main_road_run
    replies = all_replies("office", simulate(() => send("office", "2 RELEASE ann 1")))
    expect replies.all(reply => reply == "2 OK" or reply == "2 ERR down")
    if not replies.has("2 OK") { expect send("office", "2 RELEASE ann 1") == "2 OK" }

    power_loss()
    start([])
    expect send("ann", "1 NEXT - 1 2000") == "1 CANCELED"
    expect send("bob", "1 NEXT - 1 2000") == main_road_run
  })
}
