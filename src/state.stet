// The saved state, and how to read held runs and closed roads from it.
//
// Its parts have the checks at startup, what each request does, how a truck is given work, the
// office's reports, and the terms for their claims.
part state/startup, state/requests, state/work, state/reports, state/terms

import server/saved_state
import server/store
import ./access { Roles }
import ./county { County, JunctionId, Lane, LaneId, Road, SaltRate, normal_rate }
import ./dispatch
import ./messages {
  Answer, HeldRun, Status, Refusal, Report, Request, RequestNumber, Run, Sender, Skip,
}
import ./need { Reading }
import ./planner { Needs, Supply }

// A sender's latest request, and the answer that it got. If that's a run, the truck holds its lanes
// for as long as this is its latest exchange. So a run that can be repeated is always still held.
data Exchange { request: Request, answer: Answer }

data ExchangeIndexes { held_lane: store.Index<LaneId> }

ExchangeIndexes is store.Indexes<Sender, Exchange> {
  fn add_keys(edit self, _sender: Sender, exchange: Exchange) {
    // The store refuses any change that would leave one lane with two trucks.
    if exchange.answer is :run(run) {
      for lane in run.lanes { @held_lane.add_unique(lane.id) }
    }
  }
}

pub type State {
  // All the snow that has ever been reported, in millimeters.
  snowfall: Int = 0,
  exchanges: store.Table<Sender, Exchange, store.InMemory, ExchangeIndexes> = store.Table(),
  // A lane that has never been plowed has no row.
  last_passes: store.Table<LaneId, Reading> = store.Table(),
  closed_roads: store.Table<Road, ()> = store.Table(),
  salt_rate: SaltRate = normal_rate,
}

pub State is store.Tables

pub const database = saved_state.Database<State>.new()

pub State is saved_state.Stored {
  fn rules(before: State, after: State, edit tx: saved_state.Tx) {
    tx.guard_rule("the total snowfall never goes down", after.snowfall >= before.snowfall)

    // The index tests this on every change. This proves that it never has to refuse one.
    if not tx.skips_proof {
      proved require if before.shares_no_lane() { after.shares_no_lane() }
    }
  }
}

pub proof fn a_new_state_shares_no_lane() { claim State {}.shares_no_lane() }

pub proof fn the_rate_begins_at_100() { claim State {}.salt_rate == 100 }

// ## Held runs

// A run that a truck holds, and the request that got it.
data Holding { truck: Sender, request: Request, run: Run }

fn Exchange.into_holding(take self, truck: Sender) -> Holding? {
  Exchange { request, answer } = take self
  :run(run) = take answer else return none
  Holding { truck, request, run }
}

fn State.holding(self, truck: Sender) -> Holding? {
  (try @exchanges.get(truck)).into_holding(truck)
}

// Returns none unless the truck still holds the run with this number.
fn State.numbered_run(self, truck: Sender, number: RequestNumber) -> Run? {
  held = try @holding(truck)
  if held.request.number == number { held.run } else { none }
}

fn State.holdings(self) -> List<Holding> {
  claim every held in result {
    @exchanges.row(held.truck) == Exchange { request: held.request, answer: :run(held.run) }
  }

  claim every truck: Sender {
    if @holds_a_run(truck) { result.any(held => held.truck == truck) }
  }

  var holdings = List<Holding>()
  for (truck, exchange) in take @exchanges.all().to_list() {
    holdings.push(exchange.into_holding(truck) else continue)
  }

  holdings
}

fn State.held_by_others(self, truck: Sender) -> Set<LaneId> {
  claim every id: LaneId {
    result.has(id) == any other: Sender { other != truck and @holds_lane(other, id) }
  }

  var lanes = Set<LaneId>()
  holdings = @holdings()
  for done, held in holdings {
    invariant every id: LaneId {
      lanes.has(id) == any earlier in holdings[..done] {
        earlier.truck != truck and earlier.run.lanes.any(lane => lane.id == id)
      }
    }

    if held.truck != truck { lanes.extend(held.run.lanes.map(lane => lane.id)) }
  }

  lanes
}

// ## Closed roads

fn closures(rows: store.Table<Road, ()>) -> Set<Road> {
  claim every road: Road { result.has(road) == (rows.row(road) is not none) }

  Set.of(rows.all().keys())
}
