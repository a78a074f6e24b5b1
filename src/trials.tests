// Sends generated series of requests to the real state, and checks each answer against the model.
import ./model { Cab, Model, Outcome, Truck, road_of }
import ./state { Desk, after_snow }
import ./towns { Corner, Hundreds, Place, Street, Town, Valley, Way }

type Percent = Int where 25 <= it <= 300

// In a road's events, the number picks one of the roads that there are to choose from.
type Event =
  | ask(Truck, has_finished: Bool, position: Place, extra_salt: u8)
  | obey(Truck)  // It does as it was told, and asks again from there.
  | repeat(Truck)
  | park(Truck, has_finished: Bool)
  | release(Truck)
  | snow
  | set_rate(Percent)
  | close(u16)
  | close_ahead(Truck, u8)  // The road is one that the truck was last sent over.
  | block(Truck, u8, names_run: Bool, is_turned: Bool)  // The same, from either end of it.
  | reopen(u8)

// A few closures can strand every truck, after which little else is tried. So a test says how much
// of each kind it draws.
type RoadEvent = Event where it is :close(_) | :close_ahead(_, _) | :block(_, _, _, _) | :reopen(_)

type OtherEvent = Event
  where it is not :close(_) | :close_ahead(_, _) | :block(_, _, _, _) | :reopen(_)

// The real state and the model, side by side. `number` is that of the latest request from anyone.
type Trial { desk: Desk, model: Model, number: Int = 1 }

fn Trial.new(town: Town) -> Trial {
  Trial { desk: after_snow(town.map_text()), model: Model { town } }
}

// Begins with every lane plowed but those that leave these junctions, so the work may be far off.
fn Trial.leave_snow_at(edit self, junctions: [Place]) {
  @desk.leave_snow_on(id => junctions.has(id.from))
  for lane in @model.town.ways.keys() {
    if not junctions.any(junction => junction == lane.0) { @model.cleared[lane] = @model.falls }
  }
}

fn Trial.send(edit self, sender: Str, command: Str) -> Text {
  @number += 1
  @desk.ask(sender, "{@number} {command}")
}

fn Trial.next(edit self, truck: Truck, has_finished: Bool, position: Int, salt: Int) {
  last = copy @model.cabs.get(truck.name)
  command = "NEXT {@model.end_run(truck, has_finished)} {position} {salt}"
  @ask_for_work(truck, command, last, position, salt)
}

fn Trial.block(edit self, truck: Truck, names_run: Bool, stop: (Int, Int)) {
  last = @model.cabs.swap_remove(truck.name) else panic("the truck has been sent somewhere")
  if names_run and last.outcome.lanes.has(stop) {
    for lane in last.outcome.lanes {
      if lane.0 == stop.0 { break }
      @model.cleared[lane] = last.falls_seen
    }
  }

  @model.closed.push_unique(road_of(stop))
  run = if names_run { "{last.number}" } else { "-" }
  salt = last.outcome.salt
  @ask_for_work(truck, "BLOCKED {run} {stop.0} {stop.1} {salt}", last, stop.0, salt)
}

fn Trial.ask_for_work(edit self, truck: Truck, command: Str, last: Cab?, position: Int, salt: Int) {
  answer = @send(truck.name, command)
  @model.cabs[truck.name] = Cab {
    number: @number,
    request: "{@number} {command}",
    answer,
    outcome: @model.check_answer(answer, last, position, salt),
    falls_seen: @model.falls,
  }
}

fn Trial.close(edit self, lane: (Int, Int)) {
  expect @send("office", "CLOSE {lane.0} {lane.1}") == "OK"
  @model.closed.push_unique(road_of(lane))
}

fn Trial.play(edit self, event: Event) {
  @desk.now += 10m
  match event {
    :ask(truck, has_finished, position, extra_salt) => {
      junction = 1 + (position - 1) % @model.town.junction_count
      @next(truck, has_finished, junction, 190 + Int(extra_salt) * 5)
    }
    :obey(truck) => if @model.cabs.get(truck.name) is some(cab) {
      @next(truck, true, cab.outcome.position, cab.outcome.salt)
    }
    :repeat(truck) => if @model.cabs.get(truck.name) is some(cab) {
      expect @desk.ask(truck.name, cab.request) == cab.answer
    }
    :park(truck, has_finished) => {
      finished = @model.end_run(truck, has_finished)
      expect @send(truck.name, "PARK {finished}") == "OK"
    }
    :release(truck) => if copy @model.cabs.get(truck.name) is some(cab) {
      answer = @send("office", "RELEASE {truck.name} {cab.number}")
      expect answer == if cab.outcome.lanes.is_empty() { "ERR unheld" } else { "OK" }
      if answer == "OK" {
        outcome = Outcome { ..cab.outcome, lanes: [] }
        @model.cabs[truck.name] = Cab { ..cab, answer: "CANCELED", outcome }
      }
    }
    :snow => {
      expect @send("office", "SNOW 7") == "OK"
      @model.falls += 1
    }
    :set_rate(percent) => {
      expect @send("office", "RATE {percent}") == "OK"
      @model.percent = percent
      expect @desk.state.misfits(@desk.county).is_empty()
    }
    :close(pick) => @close(@model.town.ways.keys()[pick % @model.town.ways.size])
    :close_ahead(truck, pick) => @close(@model.lane_ahead(truck, pick) else return)
    :block(truck, pick, names_run, is_turned) => {
      (from, to) = @model.lane_ahead(truck, pick) else return
      @block(truck, names_run, if is_turned { (to, from) } else { (from, to) })
    }
    :reopen(pick) => if not @model.closed.is_empty() {
      (low, high) = @model.closed.remove(pick % @model.closed.size)
      expect @send("office", "OPEN {high} {low}") == "OK"
    }
  }

  @check_reports()
}

fn Trial.check_reports(edit self) {
  held = @model.cabs.values().sum(cab => cab.outcome.lanes.size)
  closed = @model.town.ways.size - @model.open_town().ways.size
  counts = "LANES {@model.waiting().size} waiting {held} held"
  expect @send("office", "STATUS").cut_text(" RUN ").0
    == if closed == 0 { counts } else { "{counts} {closed} closed" }

  listed = @model.closed.sorted().first_items(10).map(((low, high)) => " {low}-{high}").join("")
  expect @send("office", "CLOSED") == "CLOSED {@model.closed.size}{listed}"
}

// ## Series of events

test "the rules hold through any series of requests" (
  streets: List<Street>,
  events: List<OtherEvent>,
) {
  var trial = Trial(Town(streets))
  for event in events { trial.play(event) }
}

type FewEvents = List<OtherEvent> where it.size <= 12

test "the rules hold where work and depots may be several messages away" (
  streets: List<Street>,
  valley: Valley,
  snowy: [Place; 3],
  events: FewEvents,
) {
  var trial = Trial(Town(streets).with_valley(valley))
  trial.leave_snow_at(snowy)
  for event in events { trial.play(event) }
}

fn both(first: Event, second: Event?) -> List<Event> {
  if second is some(event) { [first, event] } else { [first] }
}

// After each event a truck asks from somewhere, so that every set of closures is tried.
test "the rules hold while roads are closed and opened" (
  streets: List<Street>,
  steps: List<(RoadEvent, OtherEvent?, Truck, Place, u8)>,
) {
  var trial = Trial(Town(streets))
  for (road_event, other, truck, position, extra_salt) in steps {
    for event in both(road_event, other) {
      trial.play(event)
      trial.play(:ask(truck, true, position, extra_salt))
    }
  }
}

type FewSteps = List<(RoadEvent, OtherEvent?)> where it.size <= 12

test "the rules hold while roads are closed on a long way" (
  streets: List<Street>,
  valley: Valley,
  snowy: [Place; 3],
  start: Place,
  steps: FewSteps,
) {
  var trial = Trial(Town(streets).with_valley(valley))
  trial.leave_snow_at(snowy)
  trial.play(:ask(:ann, false, start, 200))
  for (road_event, other) in steps {
    for event in both(road_event, other) {
      trial.play(event)
      trial.play(:obey(:ann))
    }
  }
}

// ## One truck at a time

type Capacity = Int where 200 <= it <= 400

// Generated events don't always lead far enough from the work to meet a DRIVE.
test "a lone truck that does as it's told clears the whole county" (
  streets: List<Street>,
  valley: Valley,
  snowy: [Place; 3],
  start: Place,
) {
  var trial = Trial(Town(streets).with_valley(valley))
  trial.leave_snow_at(snowy + [136])
  trial.play(:ask(:ann, false, start, 0))
  var requests = 1
  while trial.model.cabs["ann"].answer != "WAIT" {
    // Each lane may take four messages to a depot, four back and one for the run.
    expect requests < 10 * trial.model.town.ways.size
    trial.play(:obey(:ann))
    requests += 1
  }

  expect trial.model.town.ways.keys().all(lane => trial.model.cleared.has(lane))
}

test "a lone truck meets each fallen tree at most once, and clears all that it can still reach" (
  streets: List<Street>,
  trees: [u16; 3],
  start: Corner,
) {
  var trial = Trial(Town(streets))
  ways = trial.model.town.ways.keys()
  var unseen = Set.of(trees.map(pick => road_of(ways[pick % ways.size])))
  trial.next(:ann, false, start, 500)
  var requests = 1
  while trial.model.cabs["ann"].answer is not "WAIT" | "STRANDED" {
    expect requests < 10 * ways.size
    requests += 1
    outcome = copy trial.model.cabs["ann"].outcome
    route = outcome.driven + outcome.lanes
    expect not route.any(lane => trial.model.closed.has(road_of(lane)))
    if route.find_where(lane => unseen.has(road_of(lane))) is some(at) {
      unseen.swap_remove(road_of(route[at]))
      trial.block(:ann, at >= outcome.driven.size, route[at])
    } else {
      trial.play(:obey(:ann))
    }
  }

  expect trial.model.work_from(trial.model.cabs["ann"].outcome.position).is_empty()
}

test "wherever a driver is in a run, reporting any road there clears only what's been plowed" (
  streets: List<Street>,
  start: Corner,
  salt: Capacity,
) {
  var trial = Trial(Town(streets))
  trial.next(:ann, false, start, salt)
  cab = trial.model.cabs["ann"]
  Outcome { driven, lanes, position, .. } = cab.outcome
  for at, here in (driven + lanes).map(((from, _)) => from) + [position] {
    run = if at < driven.size { "-" } else { "{cab.number}" }
    plowed = lanes[..max(at - driven.size, 0)].map(((from, to)) => "{from}>{to}")
    for (from, to) in trial.model.town.ways.keys().filter(((from, _)) => from == here) {
      var desk = copy trial.desk
      expect not desk.ask("ann", "{cab.number + 1} BLOCKED {run} {from} {to} 0").starts_with("ERR")
      expect desk.cleared().all(lane => plowed.has(lane))
    }
  }
}

// ## Lanes that a truck may not have the salt for

// The ways out of the `heavy` junctions take 205 to 439 kg, so a truck may never hold enough. Snow
// lies only on those, and on the ways out of the `snowy` ones.
fn Trial.with_heavy_ways(take town: Town, heavy: [(Place, Hundreds)], snowy: [Place]) -> Trial {
  for (junction, length) in heavy {
    for lane in town.ways.keys() {
      if lane.0 == junction {
        town.ways[lane] = Way { class: :main, meters: 3307 + length * 100 }
      }
    }
  }

  var trial = Trial(town)
  trial.leave_snow_at(snowy + heavy.map(((junction, _)) => junction))
  trial
}

// The same for a town with no valley.
fn Trial.with_heavy_streets(
  streets: [Street],
  heavy: [(Corner, Hundreds)],
  snowy: [Corner],
) -> Trial {
  places = heavy.map(((at, length)) => (Place(at), length))
  Trial.with_heavy_ways(Town(streets), places, snowy.map(at => Place(at)))
}

test "a small truck refills only for nearer work, and still clears every lane that it can salt" (
  streets: List<Street>,
  valley: Valley,
  snowy: [Place; 2],
  heavy: [(Place, Hundreds); 3],
  start: Place,
  capacity: Capacity,
) {
  var trial = Trial.with_heavy_ways(Town(streets).with_valley(valley), heavy, snowy + [136])
  trial.next(:ann, false, start, 200)
  while trial.model.waiting().any(lane => trial.model.salt(lane) <= capacity) {
    expect trial.number < 20 * trial.model.town.ways.size
    outcome = copy trial.model.cabs["ann"].outcome
    trial.next(:ann, true, outcome.position, min(outcome.salt, capacity))
  }
}

test "a truck that's low on salt refills only for work that open roads make nearer" (
  streets: List<Street>,
  snowy: [Corner; 2],
  heavy: [(Corner, Hundreds); 3],
  closed: [u16; 3],
  salt: Capacity,
) {
  var trial = Trial.with_heavy_streets(streets, heavy, snowy)
  for pick in closed {
    trial.play(:close(pick))
    for position in 1..=16 {
      trial.next(:ann, false, position, salt)
      trial.play(:park(:ann, false))
    }
  }
}

test "a small truck is never sent around in circles while the rate changes" (
  streets: List<Street>,
  snowy: [Corner; 3],
  heavy: [(Corner, Hundreds); 3],
  percents: [Percent; 4],
  capacity: Capacity,
) {
  var trial = Trial.with_heavy_streets(streets, heavy, snowy)
  trial.next(:ann, false, 1, 200)
  var requests = 0
  while trial.model.waiting().any(lane => trial.model.salt(lane) <= capacity) {
    // Each lane may take a REFILL at each rate, and then a run.
    expect requests <= (percents.size + 1) * trial.model.town.ways.size
    trial.play(:set_rate(percents[requests % percents.size]))
    outcome = copy trial.model.cabs["ann"].outcome
    trial.next(:ann, true, outcome.position, min(outcome.salt, capacity))
    requests += 1
  }
}
