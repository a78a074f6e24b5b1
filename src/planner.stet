// Chooses the stretch that clears the most need for each meter that the truck has to drive.
//
// It tries the most promising first lanes, and grows a few stretches from each, a lane at a time.
// So it finds a good run quickly, but not always the best one.
//
// It sees only `open`, which is the county without its closed roads.
import ./county { County, Lane, LaneId, SaltRate, Ways, end_of, is_unbroken }
import ./directions { Turn }
import ./messages { Kilograms }

// The lanes that may be given out, each with how badly a meter of it needs plowing.
pub type Needs = Map<LaneId, F64>

// What a truck's run has to be made of: the lanes that are waiting for it, and the kilograms of
// salt that it has to spread at this rate.
pub data Supply { needs: read Needs, salt: Kilograms, rate: SaltRate }

// Whether the lane is waiting, and the truck has the salt for it.
pub fn Supply.can_salt(self, lane: Lane) -> Bool {
  claim result == @covers(lane)

  @needs.has(lane.id) and lane.salt(@rate) <= @salt
}

// The same for claims, which is written out so that a slip in the code can't change them.
pub spec fn Supply.covers(self, lane: Lane) -> Bool {
  @needs.has(lane.id) and lane.salt(@rate) <= @salt
}

// Drive `approach` with the blade up, and then plow `stretch`, which was grown from the lane
// `goal`.
pub data Plan { approach: List<Lane>, stretch: List<Lane>, goal: LaneId }

data Extent { meters: Int, lanes: Int }

// A run is kept to about half an hour, so that it doesn't hold lanes that others could reach first.
// Plowing on the way there may add a little.
const search_extent = Extent { meters: 15_000, lanes: 60 }
const full_extent = Extent { meters: 20_000, lanes: 80 }

// What it costs to stop and radio for a run, as meters of driving.
const stop_cost = 2_000

// The same for a turn. A zigzag fills the message early, and leaves scraps of road for later
// trucks.
table turn_cost(turn: Turn) -> Int {
  :left or :right => 150
  :back           => 500
  else            => 0
}

// How widely to search.
const promising_starts = 24
const nearby_starts = 8
const beam_width = 6

// `cost` is in meters, and includes getting there.
data Stretch { lanes: List<Lane> = [], salt: Int = 0, meters: Int = 0, cost: Int, benefit: F64 = 0 }

// Every lane is open and waiting, and the salt covers them all.
pub spec fn is_allowed(lanes: [Lane], open: County, supply: Supply) -> Bool {
  lanes.sum(lane => lane.salt(supply.rate)) <= supply.salt
    and every lane in lanes { open.lanes.has(lane) and supply.needs.has(lane.id) }
}

// It has at least one lane and none twice, and can be driven from `start` without a gap.
pub spec fn is_stretch(lanes: [Lane], start: Int) -> Bool {
  lanes.size > 0 and is_unbroken(lanes, start) and lanes.all_distinct(lane => lane.id)
}

// Whether the goal is still a lane that may be given out, and the salt covers it.
pub spec fn can_keep_to(goal: LaneId?, open: County, supply: Supply) -> Bool {
  any lane in open.lanes { lane.id == goal and supply.covers(lane) }
}

spec fn can_start(lane: Lane, open: County, supply: Supply) -> Bool {
  open.lanes.has(lane) and supply.covers(lane)
}

spec fn Stretch.is_sound(self, open: County, supply: Supply, first: Lane) -> Bool {
  @salt == @lanes.sum(lane => lane.salt(supply.rate))
    and is_allowed(@lanes, open, supply)
    and is_stretch(@lanes, first.id.from)
    and @lanes[0] == first
}

// Plans for a truck at the start of the `ways`. Returns none only if the salt doesn't cover any
// lane that's in need.
//
// A truck that's on its way to a `goal` keeps to it while it can. The search tries other lanes from
// each place, so a fresh one could send the truck back and forth between two runs forever.
pub fn plan(ways: Ways, supply: Supply, goal: LaneId? = none) -> Plan? {
  spec open = ways.county
  spec position = ways.start

  claim if result is some(chosen) { is_allowed(chosen.stretch, open, supply) }
  claim if result is some(chosen) {
    open.is_route(chosen.approach, position)
      and is_stretch(chosen.stretch, end_of(chosen.approach, position))
  }

  claim if result is some(chosen) {
    can_keep_to(chosen.goal, open, supply)
      and every lane in chosen.approach { open.is_nearer(lane.id.to, position, [chosen.goal.from]) }
  }

  claim if result is some(chosen) and can_keep_to(goal, open, supply) { chosen.goal == goal }

  claim (result is none) == every lane in open.lanes { not supply.covers(lane) }

  starts = first_lanes(ways, supply, goal)
  stretches = starts.map(lane => best_from(ways, supply, lane))
  var best = try copy stretches.max_by(stretch => stretch.score())
  first = best.lanes[0].id

  // A truck shouldn't drive up to its run through snow that it could be plowing.
  var approach = ways.lanes_to(first.from)
  while approach.last() is some(lane) and best.can_take(lane, supply, full_extent) {
    // The stretch stays sound as it grows backward, and the approach still leads to its start.
    invariant best.lanes.size > 0 and best.is_sound(open, supply, best.lanes[0])
    invariant open.is_route(approach, position)
    invariant end_of(approach, position) == best.lanes[0].id.from

    best.begin_with(ways.county, lane, supply)
    approach.truncate(approach.size - 1)
  }

  Plan { approach, stretch: best.lanes, goal: first }
}

// The promising lanes may all turn out to be short scraps. So the nearest ones are always tried
// too, and the one that makes the best run by itself.
fn first_lanes(ways: Ways, supply: Supply, goal: LaneId?) -> List<Lane> {
  spec open = ways.county

  claim every lane in result { can_start(lane, open, supply) }
  claim if can_keep_to(goal, open, supply) {
    every lane in result { lane.id == goal }
  }

  claim if result.is_empty() {
    every lane in open.lanes { not supply.covers(lane) }
  }

  var lanes = ways.county.lanes.filter(lane => supply.can_salt(lane))
  if lanes.first_where(lane => lane.id == goal) is some(lane) { return [lane] }
  lanes.sort_by_int(lane => ways.meters_to(lane.id.from))

  var ranked = lanes.map(lane => (promise(ways, supply, lane), lane))
  ranked[min(nearby_starts, ranked.size)..].sort_by(((promise, _)) => -promise)
  var starts = ranked.first_items(nearby_starts + promising_starts).map(((_, lane)) => lane)
  if lanes.max_by(lane => score_alone(ways, supply, lane)) is some(lane) {
    starts.push_unique(lane)
  }

  starts
}

// The score of a stretch that has just this lane.
fn score_alone(ways: Ways, supply: Supply, lane: Lane) -> F64 {
  cost = stop_cost + ways.meters_to(lane.id.from) + lane.meters
  supply.needs[lane.id] * F64(lane.meters) / F64(cost)
}

// Ranks a lane as if a whole run of such lanes began with it.
fn promise(ways: Ways, supply: Supply, lane: Lane) -> F64 {
  supply.needs[lane.id] / F64(ways.meters_to(lane.id.from) + search_extent.meters)
}

// A beam search: each round adds a lane to each stretch in every way, and keeps the best few.
fn best_from(ways: Ways, supply: Supply, first: Lane) -> Stretch {
  claim if can_start(first, ways.county, supply) { result.is_sound(ways.county, supply, first) }

  open = ways.county
  var best =
    Stretch { cost: stop_cost + ways.meters_to(first.id.from) }.followed_by(open, first, supply)
  var beam: List<Stretch> = [best]
  loop {
    invariant if can_start(first, open, supply) {
      best.is_sound(open, supply, first)
        and every stretch in beam { stretch.is_sound(open, supply, first) }
    }

    beam = beam.flat_map(stretch => stretch.extensions(open, supply))
    beam.sort_by(stretch => -stretch.score())
    beam.truncate(beam_width)
    leader = beam.first() else return best
    if leader.score() > best.score() { best = leader }
  }
}

fn Stretch.score(self) -> F64 { @benefit / F64(@cost) }

fn Stretch.extensions(self, open: County, supply: Supply) -> List<Stretch> {
  claim if @lanes.size > 0 and @is_sound(open, supply, @lanes[0]) {
    every longer in result { longer.is_sound(open, supply, @lanes[0]) }
  }

  open.exits(@lanes[@lanes.size - 1].id.to)
    .filter(lane => @can_take(lane, supply, search_extent))
    .map(lane => @followed_by(open, lane, supply))
}

fn Stretch.can_take(self, lane: Lane, supply: Supply, extent: Extent) -> Bool {
  supply.needs.has(lane.id)
    and @salt + lane.salt(supply.rate) <= supply.salt
    and @meters + lane.meters <= extent.meters
    and @lanes.size < extent.lanes
    and not @lanes.has(lane)
}

fn Stretch.followed_by(take self, open: County, lane: Lane, supply: Supply) -> Stretch {
  spec shorter = old self
  claim if shorter.lanes.size > 0
      and shorter.is_sound(open, supply, shorter.lanes[0])
      and open.lanes.has(lane)
      and lane.id.from == shorter.lanes[shorter.lanes.size - 1].id.to
      and shorter.can_take(lane, supply, search_extent) {
    result.is_sound(open, supply, shorter.lanes[0])
  }

  @cost += turn_cost(directions.turn_onto(open, @lanes.last(), lane))
  @lanes.push(lane)
  @add_totals(lane, supply)
  self
}

fn Stretch.begin_with(edit self, open: County, lane: Lane, supply: Supply) {
  proved require @lanes.size > 0 and @is_sound(open, supply, @lanes[0])
  proved require open.lanes.has(lane) and lane.id.to == @lanes[0].id.from
  proved require @can_take(lane, supply, full_extent)
  claim @is_sound(open, supply, lane)

  @lanes.insert(0, lane)
  @add_totals(lane, supply)
}

fn Stretch.add_totals(edit self, lane: Lane, supply: Supply) {
  @salt += lane.salt(supply.rate)
  @meters += lane.meters
  @cost += lane.meters
  @benefit += supply.needs[lane.id] * F64(lane.meters)
}
