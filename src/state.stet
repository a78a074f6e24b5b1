// The saved state, and what each request does to it.
part state/startup, state/terms

import server/saved_state
import server/store
import ./access { Roles }
import ./county { County, JunctionId, Lane, LaneId, Road, SaltRate, normal_rate }
import ./dispatch
import ./messages { Answer, HeldRun, Status, Refusal, Report, Request, RequestNumber, Run, Sender }
import ./need { Reading }
import ./planner { Needs }

// A sender's latest request, and the answer that it got. If that's a run, the truck holds its lanes
// for as long as this is its latest exchange. So a run that can be repeated is always still held.
data Exchange { request: Request, answer: Answer }

data ExchangeIndexes { held_lane: store.Index<LaneId> }

ExchangeIndexes is store.Indexes<Sender, Exchange> {
  fn add_keys(edit self, _sender: Sender, exchange: Exchange) {
    // The store refuses any change that would leave one lane with two trucks.
    if exchange.answer is :run(run) {
      for lane in run.lanes { @held_lane.add_unique(lane.id) }
    }
  }
}

pub type State {
  // All the snow that has ever been reported, in millimeters.
  snowfall: Int = 0,
  exchanges: store.Table<Sender, Exchange, store.InMemory, ExchangeIndexes> = store.Table(),
  // A lane that has never been plowed has no row.
  last_passes: store.Table<LaneId, Reading> = store.Table(),
  closed_roads: store.Table<Road, ()> = store.Table(),
  salt_rate: SaltRate = normal_rate,
}

pub State is store.Tables

pub const database = saved_state.Database<State>.new()

pub State is saved_state.Stored {
  fn rules(before: State, after: State, edit tx: saved_state.Tx) {
    tx.guard_rule("the total snowfall never goes down", after.snowfall >= before.snowfall)

    // The index tests this on every change. This proves that it never has to refuse one.
    if not tx.skips_proof {
      proved require if before.shares_no_lane() { after.shares_no_lane() }
    }
  }
}

pub proof fn a_new_state_shares_no_lane() { claim State {}.shares_no_lane() }

pub proof fn the_rate_begins_at_100() { claim State {}.salt_rate == 100 }

// ## Held runs

// A run that a truck holds, and the request that got it.
data Holding { truck: Sender, request: Request, run: Run }

fn Exchange.into_holding(take self, truck: Sender) -> Holding? {
  Exchange { request, answer } = take self
  :run(run) = take answer else return none
  Holding { truck, request, run }
}

fn State.holding(self, truck: Sender) -> Holding? {
  (try @exchanges.get(truck)).into_holding(truck)
}

// Returns none unless the truck still holds the run with this number.
fn State.numbered_run(self, truck: Sender, number: RequestNumber) -> Run? {
  held = try @holding(truck)
  if held.request.number == number { held.run } else { none }
}

fn State.holdings(self) -> List<Holding> {
  claim every held in result {
    @exchanges.row(held.truck) == Exchange { request: held.request, answer: :run(held.run) }
  }

  claim every truck: Sender {
    if @holds_a_run(truck) { result.any(held => held.truck == truck) }
  }

  var holdings = List<Holding>()
  for (truck, exchange) in take @exchanges.all().to_list() {
    holdings.push(exchange.into_holding(truck) else continue)
  }

  holdings
}

// ## Requests

// Carries out a request, unless it's a repeat, which gets the answer that it got before.
pub fn State.handle(
  edit self,
  county: County,
  roles: Roles,
  sender: Sender,
  request: Request,
  now: Moment,
) -> Answer fails Refusal {
  // **Repeats.** An answer is kept, and a repeat gets it again and changes nothing.
  claim if succeeds {
    @exchanges.row(sender) == Exchange { request, answer: result }
  }

  claim if (old self).exchanges.row(sender) is some(latest) and latest.request == request {
    succeeds and result == latest.answer and identical(self, old self)
  }

  // **Refusals.** Any other request whose number isn't new is refused. A new one is refused only if
  // it names a junction, a road, a run or a truck that isn't there. A name that holds a run is
  // always there. A refusal changes nothing.
  spec previous = (old self).exchanges.row(sender)?.request
  spec is_new = request.number > (previous?.number else 0)

  claim if not is_new and previous != request { fails }
  claim if is_new {
    succeeds == match request.command {
      :next(report) => county.has_junction(report.position)
      :release(truck, number) => (old self).holds_run(truck, number)
      :close(road) | :open(road) => any lane in county.lanes { lane.id.road() == road }
      :blocked(_, stop, _) => any lane in county.lanes { lane.id.road() == stop.road() }
      :status(some(name)) => roles.get(name) is some(:truck) or (old self).holds_a_run(name)
      :park(_) | :snow(_) | :status(none) | :list_closed(_) | :set_rate(_) | :show_rate => true
    }
  }

  claim if fails { identical(self, old self) }

  // **Receipts.** A request that asks for nothing back is answered OK, and no other is.
  claim if succeeds and is_new {
    (result is :ok)
      == (request.command is :park(_)
        | :snow(_)
        | :release(_, _)
        | :close(_)
        | :open(_)
        | :set_rate(_))
  }

  // **Releases.** Nobody else's request changes a sender's answer, unless it's a new RELEASE of
  // that very run. Then the answer becomes CANCELED, and the request stays as it was.
  claim every other: Sender {
    if other != sender {
      was = (old self).exchanges.row(other)
      if is_new
          and request.command is :release(truck, number)
          and truck == other
          and (old self).holds_run(truck, number) {
        was is some(held) and @exchanges.row(other) == Exchange { ..held, answer: :canceled }
      } else {
        @exchanges.row(other) == was
      }
    }
  }

  // **Snow.** A new report adds its depth, and nothing else changes the total.
  claim @snowfall
    == old @snowfall + if is_new and request.command is :snow(depth) { depth } else { 0 }

  // **Rate.** A new `RATE PERCENT` replaces the rate, and nothing else changes it. A new `RATE` is
  // told what it is.
  claim @salt_rate
    == if is_new and request.command is :set_rate(rate) { rate } else { old @salt_rate }

  claim if is_new and request.command is :show_rate { succeeds and result == :rate(@salt_rate) }

  // **Closures.** A new CLOSE, BLOCKED or OPEN sets its own road, and nothing else closes or opens
  // one.
  claim every road: Road {
    @is_closed(road) == match request.command {
      :close(named) if succeeds and is_new and named == road => true
      :blocked(_, stop, _) if succeeds and is_new and stop.road() == road => true
      :open(named) if succeeds and is_new and named == road => false
      else => (old self).is_closed(road)
    }
  }

  // **Lanes.** No lane comes to be held by two trucks.
  claim if (old self).shares_no_lane() { @shares_no_lane() }

  // **Salt.** A new run is made of the map's lanes, and the salt that was reported covers them at
  // the rate that was last set.
  claim if succeeds and result is :run(run) and is_new {
    request.command.report() is some(report)
      and run.lanes.all(lane => county.lanes.has(lane))
      and run.rate == @salt_rate
      and run.salt == run.lanes.sum(lane => lane.salt(run.rate))
      and run.salt <= report.salt
  }

  // **Shape.** A new run is one unbroken stretch with no lane twice, from where its drive ends.
  // Its legs lead a driver over exactly those lanes.
  claim if succeeds and result is :run(run) and is_new {
    request.command.report() is some(report)
      and run.is_connected(report.position)
      and run.is_described(county, report.position)
  }

  // **Fit.** No truck comes to hold a run that doesn't fit the map.
  claim every truck: Sender {
    if @has_misfit(truck, county) { (old self).has_misfit(truck, county) }
  }

  // **Open roads.** No new answer sends a truck over a closed road, or to where it can't get back
  // to a depot. It's told that it's stranded just if it's already in such a place.
  claim if succeeds and is_new and request.command.report() is some(report) {
    open = @open_part(county)
    @is_open_part(open, county)
      and result.is_safe(county, open, report.position)
      and (result is :stranded) == not open.has_way_to_depot(report.position)
  }

  // **Work.** A run has only waiting lanes within reach, and no such lane is overlooked. A truck is
  // sent to refill just as README.md says.
  claim if succeeds and is_new and request.command.report() is some(report) {
    last = (old self).exchanges.row(sender)?.answer
    @is_right_move(result, last, @open_part(county), sender, report)
  }

  // **Headway.** Each DRIVE or REFILL ends nearer to its goal than the truck is. A truck that obeys
  // a DRIVE is kept to that goal, by the claim above. So it gets there.
  claim if succeeds and is_new and request.command.report() is some(report) {
    result.makes_headway(county, @open_part(county), report.position)
  }

  // **Size.** protocol.stet shows that such an answer fits in one message.
  claim if succeeds and is_new and request.command is not :status(_) | :list_closed(_) {
    result.is_short()
  }

  // **Passes.** Only the very lanes of a finished run are cleared, or those that a blocked truck
  // must have plowed, and so not those that go the other way. They're cleared of the snow that had
  // fallen when the run was given out.
  claim if succeeds and result is :run(run) and is_new {
    run.issued == Reading { at: now, snowfall: old @snowfall }
  }

  claim if succeeds {
    every id: LaneId {
      if (old self).has_plowed(sender, request, id) {
        (old self).exchanges.row(sender)?.answer is some(:run(run))
          and @last_passes.row(id) == run.issued
      } else {
        @last_passes.row(id) == (old self).last_passes.row(id)
      }
    }
  }

  // Whichever time a blocked truck is at that junction in its run, only lanes behind it are
  // cleared.
  claim if request.command is :blocked(_, stop, _)
      and (old self).exchanges.row(sender)?.answer is some(:run(run)) {
    every behind in 0..run.lanes.size, id: LaneId {
      if run.lanes[behind].id.from == stop.from
          and not run.lanes[..behind].any(lane => lane.id == id) {
        @last_passes.row(id) == (old self).last_passes.row(id)
      }
    }
  }

  // **Status.** It shows a run that's held, and no truck that was asked about has an older one.
  claim if succeeds and is_new and request.command is :status(asked) {
    result is :status(status)
      and (if status.run is some(shown) {
        @holds_run(shown.truck, shown.number) and (asked is none or asked == shown.truck)
      })
      and every truck: Sender {
        if (asked is none or asked == truck) and @out_since(truck) is some(since) {
          status.run is some(shown) and @out_since(shown.truck) is some(oldest) and oldest <= since
        }
      }
  }

  if @exchanges.get(sender) is some(latest) {
    if request == latest.request { return latest.answer }
    if request.number == latest.request.number { fail :reused }
    if request.number < latest.request.number { fail :stale(latest.request.number) }
  }

  reading = Reading { at: now, snowfall: @snowfall }
  answer: Answer = match request.command {
    :next(report) => {
      if not county.has_junction(report.position) { fail :junction }
      @record_passes(sender, report.finished)
      @next_move(county, sender, report, reading)
    }
    :blocked(run, lane, salt) => {
      @close(county, lane.road())
      @record_passes(sender, run, blocked_on: lane)
      @next_move(county, sender, Report.when_blocked(lane, salt), reading)
    }
    :park(finished) => {
      @record_passes(sender, finished)
      :ok
    }
    :snow(depth) => {
      @snowfall += depth
      :ok
    }
    :release(truck, number) => {
      @release(truck, number)
      :ok
    }
    :status(truck) => {
      if truck is some(name) and roles.get(name) is not some(:truck) and @holding(name) is none {
        fail :truck
      }

      :status(@status(county, sender, truck, reading))
    }
    :close(road) => {
      @close(county, road)
      :ok
    }
    :open(road) => {
      if not county.has_road(road) { fail :road }
      @closed_roads.remove(road)
      :ok
    }
    :list_closed(skip) => {
      roads = @closed_roads.all().keys()
      listed = roads[min(skip, roads.size)..].first_items(messages.max_listed_roads)
      :closed(count: roads.size, listed: copy listed)
    }
    :set_rate(rate) => {
      @salt_rate = rate
      :ok
    }
    :show_rate => :rate(@salt_rate)
  }

  spec asked = self
  @exchanges.put(sender, Exchange { request, answer })
  proof own_answer_changes_no_work(asked, self, county, sender)
  answer
}

fn State.next_move(self, county: County, truck: Sender, report: Report, now: Reading) -> Answer {
  proved require now.snowfall == @snowfall
  claim @is_open_part(@open_part(county), county)
  claim @is_right_move(result, @exchanges.row(truck)?.answer, @open_part(county), truck, report)
  claim result.is_safe(county, @open_part(county), report.position)
  claim (result is :stranded) == not @open_part(county).has_way_to_depot(report.position)
  claim result.makes_headway(county, @open_part(county), report.position) and result.is_short()
  claim result is :run(_) | :drive_toward(_, _) | :refill(_, _, _) | :wait | :stranded
  claim if result is :run(run) {
    (every lane in run.lanes { county.lanes.has(lane) and @is_waiting(truck, lane.id) })
      and run.rate == @salt_rate
      and run.salt == run.lanes.sum(lane => lane.salt(run.rate))
      and run.salt <= report.salt
      and run.issued == now
      and run.is_connected(report.position)
      and run.is_described(county, report.position)
      and run.fits(county, report.position)
  }

  narrowed = county.without(closures(@closed_roads))
  open = narrowed else county
  prove identical(open, @open_part(county))
  var needs = @waiting_needs(county, truck, now)
  open.keep_within_reach(report.position, edit needs)
  prove every id: LaneId {
    needs.has(id) == (open.lanes.any(lane => lane.id == id) and @is_work(id, open, truck, report))
  }

  prove every depot: JunctionId {
    every lane in open.lanes {
      @is_worth_a_refill(lane, depot, open, truck, report)
        == dispatch.is_worth_a_refill(lane, depot, open, needs, report, @salt_rate)
    }
  }

  goal = @goal_of(truck, report.position)
  has_refilled = @was_sent_to_refill(truck) and county.depots.has(report.position)
  answer = dispatch.next_move(county, open, needs, report, @salt_rate, goal, has_refilled, now)
  prove @follows_refill_rule(answer, @exchanges.row(truck)?.answer, open, truck, report)
  prove if answer is :run(run) { run.fits(county, report.position) } by {
    if answer is :run(run) { messages.described_run_fits(run, county, report.position) }
  }

  answer
}

proof fn own_answer_changes_no_work(before: State, after: State, county: County, truck: Sender) {
  require before.snowfall == after.snowfall and before.salt_rate == after.salt_rate
  require identical(before.last_passes, after.last_passes)
  require identical(before.closed_roads, after.closed_roads)
  require every other: Sender {
    other == truck or before.exchanges.row(other) == after.exchanges.row(other)
  }

  claim identical(before.open_part(county), after.open_part(county))
  claim every answer: Answer, last: Answer?, open: County, report: Report {
    if before.is_right_move(answer, last, open, truck, report) {
      after.is_right_move(answer, last, open, truck, report)
    }
  }

  prove every id: LaneId { before.is_waiting(truck, id) == after.is_waiting(truck, id) }
}

// The lane that the truck was sent toward, if it's now where that DRIVE ended.
fn State.goal_of(self, truck: Sender, position: JunctionId) -> LaneId? {
  :drive_toward(goal, legs) = (try @exchanges.get(truck)).answer else return none
  if legs.last()?.to == position { goal } else { none }
}

fn State.was_sent_to_refill(self, truck: Sender) -> Bool {
  @exchanges.get(truck)?.answer is some(:refill(_, _, _))
}

// Clears the whole run, or if the truck is `blocked_on` a lane, what it must have plowed by then.
fn State.record_passes(
  edit self,
  truck: Sender,
  number: RequestNumber?,
  blocked_on: LaneId? = none,
) {
  run = @numbered_run(truck, number else return) else return
  plowed = if blocked_on is some(stop) { count_behind(run.lanes, stop) } else { run.lanes.size }
  put_passes(edit @last_passes, run.lanes[..plowed], run.issued)
}

// How many of a run's lanes are surely behind a truck at the start of `stop`, or 0 if that isn't
// one of them. A run may leave that junction several times, and the truck could be there for the
// first.
fn count_behind(lanes: [Lane], stop: LaneId) -> Size {
  if not lanes.any(lane => lane.id == stop) { return 0 }
  lanes.find_where(lane => lane.id.from == stop.from) else panic("`stop` leaves it")
}

// Nobody knows just when the truck passed each lane, so a pass dates from when the run was given
// out. Snow that fell during the run is then still counted as lying there.
fn put_passes(edit passes: store.Table<LaneId, Reading>, lanes: [Lane], issued: Reading) {
  claim every id: LaneId {
    passes.row(id)
      == if lanes.any(lane => lane.id == id) { some(issued) } else { (old passes).row(id) }
  }

  for lane in lanes { passes.put(lane.id, issued) }
}

// The run is named, so that a request that was delayed can't take back a later one.
fn State.release(edit self, truck: Sender, number: RequestNumber) {
  if @numbered_run(truck, number) is none { fail Refusal.unheld }
  _ = @exchanges.update(truck, exchange => { exchange.answer = :canceled })
}

fn State.close(edit self, county: County, road: Road) {
  if not county.has_road(road) { fail Refusal.road }
  @closed_roads.put(road, ())
}

fn closures(rows: store.Table<Road, ()>) -> Set<Road> {
  claim every road: Road { result.has(road) == (rows.row(road) is not none) }

  Set.of(rows.all().keys())
}

fn State.status(self, county: County, asker: Sender, truck: Sender?, now: Reading) -> Status {
  proved require now.snowfall == @snowfall

  closed = closures(@closed_roads)
  Status {
    waiting: @waiting_needs(county, asker, now).size,
    held: @held_by_others(asker).size,
    run: @oldest_run(asker, truck, now.at),
    closed: county.lanes.count(lane => closed.has(lane.id.road())),
  }
}

// Looks at every truck unless one is named. The asker is left out, since a request ends its run.
fn State.oldest_run(self, asker: Sender, named: Sender?, now: Moment) -> HeldRun? {
  claim if result is some(shown) {
    @holds_run(shown.truck, shown.number)
      and shown.truck != asker
      and (named is none or named == shown.truck)
  }

  claim every truck: Sender {
    if truck != asker and (named is none or named == truck) and @out_since(truck) is some(since) {
      result is some(shown) and @out_since(shown.truck) is some(oldest) and oldest <= since
    }
  }

  var runs = @holdings()
  runs.retain(held => held.truck != asker and (named is none or named == held.truck))
  oldest = try runs.min_by(held => held.run.issued.at)
  minutes = (now - oldest.run.issued.at).seconds() / 60
  HeldRun { truck: oldest.truck, number: oldest.request.number, minutes }
}

// The open lanes that have snow on them and that no other truck holds. A truck that asks for a new
// run gives up its old one.
fn State.waiting_needs(self, county: County, truck: Sender, now: Reading) -> Needs {
  proved require now.snowfall == @snowfall
  claim every id: LaneId {
    result.has(id) == (county.lanes.any(lane => lane.id == id) and @is_waiting(truck, id))
  }

  held = @held_by_others(truck)
  closed = closures(@closed_roads)
  var needs = Needs()
  for done, lane in county.lanes {
    invariant every id: LaneId {
      needs.has(id) == (county.lanes[..done].any(lane => lane.id == id) and @is_waiting(truck, id))
    }

    if held.has(lane.id) or closed.has(lane.id.road()) { continue }
    needs[lane.id] = need.of_lane(lane.priority, @last_passes.get(lane.id), now) else continue
  }

  needs
}

fn State.held_by_others(self, truck: Sender) -> Set<LaneId> {
  claim every id: LaneId {
    result.has(id) == any other: Sender { other != truck and @holds_lane(other, id) }
  }

  var lanes = Set<LaneId>()
  holdings = @holdings()
  for done, held in holdings {
    invariant every id: LaneId {
      lanes.has(id) == any earlier in holdings[..done] {
        earlier.truck != truck and earlier.run.lanes.any(lane => lane.id == id)
      }
    }

    if held.truck != truck { lanes.extend(held.run.lanes.map(lane => lane.id)) }
  }

  lanes
}
