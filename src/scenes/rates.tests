// The salt rate.
import tasks
import server/scenarios { power_loss, send_sigterm, start, write_file }
import ../main { after_snow_on, all_replies, refused_start, restart, restart_with_map, send }
import ./sample_maps { both_roads_run, two_roads_map }

with scenarios

test "a rate is refused if it's malformed or from a truck" {
  after_snow_on(two_roads_map, () => {
    for percent in ["24", "301", "150%", "-150", "+150", "150.0", "150 150", "9".repeat(30)] {
      expect send("office", "2 RATE {percent}") == "2 ERR syntax"
    }

    for request in ["1 RATE 150", "1 RATE"] { expect send("ann", request) == "1 ERR denied" }
    expect send("office", "2 RATE") == "2 RATE 100"
  })
}

test "a rate outlasts a restart, and is replaced by the next" {
  after_snow_on(two_roads_map, () => {
    expect send("office", "2 RATE 150") == "2 OK"
    restart()
    expect send("office", "3 RATE") == "3 RATE 150"
    expect send("office", "4 RATE 100") == "4 OK"
    expect send("ann", "1 NEXT - 1 1000") == "1 RUN 480kg PLOW E3 U1"
  })
}

test "a NEXT and a BLOCKED go by the rate, and their runs give it" {
  after_snow_on(two_roads_map, () => {
    expect send("office", "2 RATE") == "2 RATE 100"
    expect send("office", "3 RATE 150") == "3 OK"
    expect send("office", "4 RATE") == "4 RATE 150"
    expect send("ann", "1 NEXT - 1 1000") == "1 RUN 720kg 150% PLOW E3 U1"
    expect send("ann", "2 BLOCKED 1 2 3 820") == "2 RUN 180kg 150% PLOW W1"
  })
}

test "salt goes further at a lighter rate" {
  after_snow_on(two_roads_map, () => {
    expect send("office", "2 RATE 50") == "2 OK"
    expect send("ann", "1 NEXT - 1 240") == "1 RUN 240kg 50% PLOW E3 U1"
  })
}

test "at a heavier rate a truck refills sooner, and loads more" {
  after_snow_on(two_roads_map, () => {
    expect send("office", "2 RATE 300") == "2 OK"
    expect send("ann", "1 NEXT - 2 300") == "1 REFILL 1 360kg DRIVE W1"
    expect send("ann", "2 NEXT - 1 360") == "2 RUN 360kg 300% PLOW E2"
  })
}

test "a lane that no truck can salt stays waiting, until it's split" {
  ends = "junction 1 0 0\njunction 2 12000 0\ndepot 1\n"
  after_snow_on("{ends}road 1 2 main 12000", () => {
    expect send("office", "2 RATE 300") == "2 OK"
    expect send("ann", "1 NEXT - 1 2000") == "1 REFILL 1 2160kg"
    expect send("ann", "2 NEXT - 1 2000") == "2 REFILL 1 2160kg"
    expect send("office", "3 STATUS") == "3 LANES 2 waiting 0 held"

    restart_with_map("{ends}junction 3 6000 0\nroad 1 3 main 6000\nroad 3 2 main 6000")
    expect send("ann", "3 NEXT - 1 2000") == "3 RUN 1080kg 300% PLOW E3"
  })
}

test "a truck refills below 200 kg at any rate" {
  after_snow_on(two_roads_map, () => {
    expect send("office", "2 RATE 25") == "2 OK"
    expect send("ann", "1 NEXT - 2 199") == "1 REFILL 1 200kg DRIVE W1"
    expect send("office", "3 RATE 300") == "3 OK"
    restart_with_map(two_roads_map.replace("main", "local"))
    expect send("ann", "2 NEXT - 1 200") == "2 RUN 180kg 300% PLOW E2"
  })
}

test "each lane's salt is rounded up once" {
  after_snow_on("junction 1 0 0\njunction 2 1010 0\ndepot 1\nroad 1 2 local 1010", () => {
    expect send("office", "2 RATE 150") == "2 OK"
    expect send("ann", "1 NEXT - 1 1000") == "1 RUN 92kg 150% PLOW E2 U1"
  })
}

test "a held run keeps its rate, in a repeat and in the check at startup" {
  (rate, reply) = each((100, both_roads_run), (150, "1 RUN 720kg 150% PLOW E3 U1"))
  after_snow_on(two_roads_map, () => {
    expect send("office", "2 RATE {rate}") == "2 OK"
    expect send("ann", "1 NEXT - 1 1000") == reply
    expect send("office", "3 RATE {rate * 2}") == "3 OK"
    expect send("ann", "1 NEXT - 1 1000") == reply
    restart()
    expect send("ann", "1 NEXT - 1 1000") == reply

    // Here the run would take the salt that it states only at the new rate.
    send_sigterm()
    write_file("map", two_roads_map.replace("main", "local"))
    expect refused_start().contains("run 1 of ann")
  })
}

test "a run that races with a RATE is wholly at one rate, and is repeated at it" {
  after_snow_on(two_roads_map, () => {
    requests = [("office", "2 RATE 150"), ("ann", "1 NEXT - 1 1000")]
    replies = simulate(only: [], () => tasks.map(requests, ((sender, text)) => send(sender, text)))
    expect replies == ["2 OK", both_roads_run] or replies == ["2 OK", "1 RUN 720kg 150% PLOW E3 U1"]
    expect send("ann", "1 NEXT - 1 1000") == replies[1]
    expect send("ann", "2 NEXT - 1 1000") == "2 RUN 720kg 150% PLOW E3 U1"
  })
}

test "whatever fails, a rate that the office was told is set stays set" {
  after_snow_on(two_roads_map, () => {
    replies = all_replies("office", simulate(() => send("office", "2 RATE 150")))
    expect replies.all(reply => reply == "2 OK" or reply == "2 ERR down")
    if not replies.has("2 OK") { expect send("office", "2 RATE 150") == "2 OK" }

    power_loss()
    start([])
    expect send("ann", "1 NEXT - 1 1000") == "1 RUN 720kg 150% PLOW E3 U1"
  })
}
