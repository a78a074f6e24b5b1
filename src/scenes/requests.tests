// A request's number, and which requests are refused or ignored.
import server/scenarios { power_loss, start, wait, write_file }
import ../main { after_snow_on, restart, send, send_bytes, with_ann_on_both_roads, with_server }
import ./sample_maps { two_roads_map }

with scenarios

// ## Numbers

test "only the latest request can be repeated, even after a power failure" {
  with_server(() => {
    expect send("office", "1 SNOW 20") == "1 OK"
    expect send("office", "5 SNOW 30\r\n") == "5 OK"

    power_loss()
    start([])
    expect send("office", "5 SNOW 30") == "5 OK"
    expect send("office", "5 SNOW 31") == "5 ERR reused"
    expect send("office", "1 SNOW 20") == "1 ERR stale 5"
  })
}

test "leading zeros don't count, commands are in capitals, and numbers can't start over" {
  after_snow_on(two_roads_map, () => {
    for request in ["007 NEXT - 01 01000", "7 NEXT - 1 1000"] {
      expect send("ann", request) == "7 RUN 480kg PLOW E3 U1"
    }

    expect send("ann", "8 park 7") == "8 ERR syntax"
    expect send("ann", "9999999999 PARK 7") == "9999999999 OK"
    expect send("ann", "1 NEXT - 1 1000") == "1 ERR stale 9999999999"
    expect send("office", "2 STATUS") == "2 LANES 0 waiting 0 held"
  })
}

test "a refused request doesn't use up its number" {
  with_server(() => {
    for request in ["1 SNOW 20", "1 RELEASE bob 1", "1 STATUS"] {
      expect send("ann", request) == "1 ERR denied"
    }

    expect send("office", "1 PARK -") == "1 ERR denied"
    for request in ["1", "1 SNOW", "1 SNOW 0", "1 SNOW 1001", "1 SNOW 2 2", "1 RAIN 2"] {
      expect send("office", request) == "1 ERR syntax"
    }

    expect send("office", "1 SNOW 1000") == "1 OK"
  })
}

// ## Refusals

test "a bad report is refused" {
  with_server(() => {
    expect send("office", "1 NEXT - 1 2000") == "1 ERR denied"
    expect send("ann", "1 NEXT - 5 2000") == "1 ERR junction"
    for fields in ["- 1", "0 1 9", "- 0 9", "- 100000 9", "- 1 -9", "- 1 100000"] {
      expect send("ann", "1 NEXT {fields}") == "1 ERR syntax"
    }
  })
}

test "STATUS refuses a name that isn't a truck's, unless it holds a run" {
  with_ann_on_both_roads(() => {
    for name in ["Ann", "office"] { expect send("office", "2 STATUS {name}") == "2 ERR truck" }
    expect send("office", "2 STATUS bob") == "2 LANES 0 waiting 4 held"
    expect send("bob", "1 STATUS Ann") == "1 ERR denied"
    expect send("office", "2 STATUS Ann") == "2 ERR reused"
    expect send("office", "1 STATUS Ann") == "1 ERR stale 2"

    write_file("tokens", "office 1 secret-token-of-office\n")
    restart()
    expect send("office", "2 STATUS bob") == "2 LANES 0 waiting 4 held"
    expect send("office", "3 STATUS bob") == "3 ERR truck"
    expect send("office", "3 STATUS ann") == "3 LANES 0 waiting 4 held RUN ann 1 0min"
    expect send("office", "4 RELEASE ann 1") == "4 OK"
    expect send("office", "5 STATUS ann") == "5 ERR truck"
    expect send("office", "5 RELEASE Ann 1") == "5 ERR unheld"
  })
}

// ## Requests that get no reply

test "a stranger, or a datagram that isn't a request, gets no reply" {
  with_server(() => {
    expect send("mallory", "1 SNOW 20") == ""
    expect send_bytes("noise", [0xff, 0, 1]) == ""
    for request in ["", "0 SNOW 20", "10000000000 SNOW 20", "1 SNOW 2{" ".repeat(200)}0"] {
      expect send("office", request) == ""
    }

    expect send("office", "1 SNOW 20") == "1 OK"
  })
}

test "a sender that floods the server is ignored for a while, and the others aren't" {
  with_server(() => {
    for _ in 0..60 { expect send("ann", "1 NEXT - 1 2000") == "1 WAIT" }
    expect send("ann", "1 NEXT - 1 2000") == ""
    expect send("bob", "1 NEXT - 1 2000") == "1 WAIT"
    wait(1m)
    expect send("ann", "1 NEXT - 1 2000") == "1 WAIT"
  })
}
