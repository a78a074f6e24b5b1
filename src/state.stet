// The saved state, and what each request does to it.
import server/saved_state
import server/store
import ./county { County, LaneId }
import ./dispatch
import ./messages { Answer, HeldRun, Status, Refusal, Request, RequestNumber, Run, Sender }
import ./need { Reading }
import ./planner { Needs }

// A sender's latest request, and the answer that it got. If that's a run, the truck holds its lanes
// for as long as this is its latest exchange. So a run that can be repeated is always still held.
data Exchange { request: Request, answer: Answer }

data ExchangeIndexes { held_lane: store.Index<LaneId> }

ExchangeIndexes is store.Indexes<Sender, Exchange> {
  fn add_keys(edit self, _sender: Sender, exchange: Exchange) {
    // The store refuses any change that would leave one lane with two trucks.
    if exchange.answer is :run(run) {
      for lane in run.lanes { @held_lane.add_unique(lane.id) }
    }
  }
}

pub type State {
  // All the snow that has ever been reported, in millimeters.
  snowfall: Int = 0,
  exchanges: store.Table<Sender, Exchange, store.InMemory, ExchangeIndexes> = store.Table(),
  // A lane that has never been plowed has no row.
  last_passes: store.Table<LaneId, Reading> = store.Table(),
}

pub State is store.Tables

pub const database = saved_state.Database<State>.new()

pub State is saved_state.Stored {
  fn rules(before: State, after: State, edit tx: saved_state.Tx) {
    tx.guard_rule("the total snowfall never goes down", after.snowfall >= before.snowfall)
  }
}

// Carries out a request, unless it's a repeat, which gets the answer that it got before.
pub fn State.handle(
  edit self,
  county: County,
  sender: Sender,
  request: Request,
  now: Moment,
) -> Answer fails Refusal {
  if @exchanges.get(sender) is some(latest) {
    if request == latest.request { return latest.answer }
    if request.number == latest.request.number { fail :reused }
    if request.number < latest.request.number { fail :stale(latest.request.number) }
  }

  reading = Reading { at: now, snowfall: @snowfall }
  answer: Answer = match request.command {
    :next(report) => {
      if not county.has_junction(report.position) { fail :junction }
      @record_passes(sender, report.finished)
      dispatch.next_move(county, @needs_open_to(county, sender, reading), report, reading)
    }
    :park(finished) => {
      @record_passes(sender, finished)
      :ok
    }
    :snow(depth) => {
      @snowfall += depth
      :ok
    }
    :release(truck, number) => {
      @release(truck, number)
      :ok
    }
    :status(truck) => :status(@status(county, sender, truck, reading))
  }

  @exchanges.put(sender, Exchange { request, answer })
  answer
}

// Returns the truck's run, if it still holds the one with this number.
fn State.held_run(self, truck: Sender, number: RequestNumber) -> Run? {
  latest = try @exchanges.get(truck)
  if latest.request.number == number and latest.answer is :run(run) { run } else { none }
}

// Nobody knows just when the truck passed each lane, so a pass dates from when the run was given
// out. Snow that fell during the run is then still counted as lying there.
fn State.record_passes(edit self, truck: Sender, finished: RequestNumber?) {
  run = @held_run(truck, finished else return) else return
  for lane in run.lanes { @last_passes.put(lane.id, run.issued) }
}

// The run is named, so that a request that was delayed can't take back a later one.
fn State.release(edit self, truck: Sender, number: RequestNumber) {
  if @held_run(truck, number) is none { fail Refusal.unheld }
  _ = @exchanges.update(truck, exchange => { exchange.answer = :canceled })
}

fn State.status(self, county: County, asker: Sender, truck: Sender?, now: Reading) -> Status {
  var runs = List<HeldRun>()
  for (sender, exchange) in @exchanges.all().to_list() {
    if exchange.answer is :run(run) and (truck is none or truck == sender) {
      minutes = (now.at - run.issued.at).seconds() / 60
      runs.push(HeldRun { truck: sender, number: exchange.request.number, minutes })
    }
  }

  Status {
    waiting: @needs_open_to(county, asker, now).size,
    held: @held_by_others(asker).size,
    run: runs.max_by(run => run.minutes),
  }
}

// The lanes that have snow on them and that no other truck holds. A truck that asks for a new run
// gives up its old one.
fn State.needs_open_to(self, county: County, truck: Sender, now: Reading) -> Needs {
  held = @held_by_others(truck)
  var needs = Needs()
  for lane in county.lanes {
    if held.has(lane.id) { continue }
    needs[lane.id] = need.of_lane(lane.priority, @last_passes.get(lane.id), now) else continue
  }

  needs
}

fn State.held_by_others(self, truck: Sender) -> Set<LaneId> {
  var held = Set<LaneId>()
  for (sender, exchange) in @exchanges.all().to_list() {
    if sender != truck and exchange.answer is :run(run) {
      for lane in run.lanes { held.add(lane.id) }
    }
  }

  held
}
