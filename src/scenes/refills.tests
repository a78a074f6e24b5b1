// Refilling, rather than driving far for a lane that the salt covers.
import server/scenarios
import ../main { after_snow_on, restart, send }

with scenarios

// A main road of 5 km leaves the depot. The only lanes that take under 300 kg are those of a 30 m
// scrap, which is 80 km away.
const far_scrap_map = """
  junction 1 0 0
  junction 2 5000 0
  junction 3 0 80000
  junction 4 30 80000
  depot 1
  road 1 2 main 5000
  road 1 3 local 80000
  road 3 4 local 30
  """

test "a truck refills for the main road beside it, and isn't sent 80 km for a scrap" {
  after_snow_on(far_scrap_map, () => {
    for _ in 0..2 { expect send("ann", "1 NEXT - 1 250") == "1 REFILL 1 300kg" }
    expect send("ann", "2 NEXT - 1 300") == "2 RUN 300kg PLOW E2"
  })
}

test "a truck that's sent to a depot and can load no more is given work, even after a restart" {
  after_snow_on(far_scrap_map, () => {
    expect send("ann", "1 NEXT - 2 250") == "1 REFILL 1 300kg DRIVE W1"
    restart()
    expect send("ann", "2 NEXT - 1 250") == "2 RUN 2kg DRIVE N3 PLOW R4 U3"
  })
}

test "a REFILL exempts a truck only at a depot, and only for its next request" {
  after_snow_on("{far_scrap_map}\ndepot 2\njunction 5 -9 0\nroad 1 5 main 6000", () => {
    for number in 1..=2 {
      expect send("ann", "{number} NEXT - 5 250") == "{number} REFILL 1 300kg DRIVE E1"
    }

    expect send("ann", "3 NEXT - 2 250") == "3 RUN 2kg DRIVE W1 R3 PLOW R4 U3"
    expect send("ann", "4 NEXT - 2 250") == "4 REFILL 2 300kg"
  })
}

test "a truck that's beside a scrap plows it" {
  after_snow_on(far_scrap_map, () => {
    expect send("ann", "1 NEXT - 3 250") == "1 RUN 2kg PLOW E4 U3"
  })
}
