// What a sender can ask, and what it can be told. protocol.stet turns these into text and back.
import ./county { County, JunctionId, Lane, LaneId, Road, SaltRate, end_of, normal_rate }
import ./directions { Leg }
import ./driving
import ./need { Reading }
import ./planner

// The name of a truck, or of someone in the office.
pub type Sender = Text

// Each sender numbers its own requests, upward. Ten digits leave room to use the time in seconds.
pub type RequestNumber = Int where 1 <= it <= 9_999_999_999

pub type SnowMillimeters = Int where 1 <= it <= 1_000

pub type Kilograms = Int where 0 <= it <= 99_999

pub type Skip = Int where 0 <= it <= 999_999

// A run goes by the number of the request that got it. `finished` is none if the truck had no run,
// or is giving it up.
pub data Report { finished: RequestNumber?, position: JunctionId, salt: Kilograms }

pub type Command =
  | next(Report)
  | park(finished: RequestNumber?)  // The truck wants no more runs for now.
  | snow(SnowMillimeters)
  | release(truck: Sender, run: RequestNumber)  // The office takes a run back.
  | status(truck: Sender?)
  | close(Road)
  | open(Road)
  | list_closed(Skip)
  // The truck is at the start of this lane, and can't get through. `run` is none unless it was
  // plowing.
  | blocked(run: RequestNumber?, lane: LaneId, salt: Kilograms)
  | set_rate(SaltRate)
  | show_rate

// A BLOCKED is answered as `NEXT - A SALT` would be.
pub fn Report.when_blocked(lane: LaneId, salt: Kilograms) -> Report {
  Report { finished: none, position: lane.from, salt }
}

// What a truck that asks for work is answered by, or none if the command doesn't ask for any.
pub fn Command.to_report(self) -> Report? {
  claim result == @report()

  match self {
    :next(report) => report
    :blocked(_, lane, salt) => Report.when_blocked(lane, salt)
    else => none
  }
}

// The same for claims, which is written out so that a slip in the code can't change them.
pub spec fn Command.report(self) -> Report? {
  match self {
    :next(report) => report
    :blocked(_, lane, salt) => Report { finished: none, position: lane.from, salt }
    else => none
  }
}

pub data Request { number: RequestNumber, command: Command }

// `drive` leads to the stretch, and `plow` along its `lanes`, which take `salt` kilograms.
pub data Run {
  drive: List<Leg>,
  plow: List<Leg>,
  lanes: List<Lane>,
  salt: Int,
  issued: Reading,
  // The driver has set the spreader to this, so it stays when the office sets another.
  rate: SaltRate = normal_rate,
}

// Its lanes are one stretch that starts where the drive ends, and the last leg stops at its end.
pub spec fn Run.is_connected(self, position: JunctionId) -> Bool {
  start = directions.stop_of(@drive, position)
  planner.is_stretch(@lanes, start)
    and @plow.size > 0
    and directions.stop_of(@plow, start) == end_of(@lanes, start)
}

// A driver at `position` who follows its legs plows exactly its lanes, in order.
pub spec fn Run.is_described(self, county: County, position: JunctionId) -> Bool {
  any approach: List<Lane> {
    driving.leads_over(county, position, none, @drive, approach)
      and driving.leads_over(county, end_of(approach, position), approach.last(), @plow, @lanes)
  }
}

// The same on a map that may have been edited since. Its lanes there are those with the same ends,
// and together they take just the salt that it states, at its own rate.
pub spec fn Run.fits(self, county: County, position: JunctionId) -> Bool {
  county.has_junction(position) and any approach: List<Lane>, plowed: List<Lane> {
    driving.leads_over(county, position, none, @drive, approach)
      and driving.leads_over(county, end_of(approach, position), approach.last(), @plow, plowed)
      and plowed.map(lane => lane.id) == @lanes.map(lane => lane.id)
      and plowed.sum(lane => lane.salt(@rate)) == @salt
  }
}

pub proof fn described_run_fits(run: Run, county: County, position: JunctionId) {
  require county.has_junction(position) and run.is_described(county, position)
  require run.salt == run.lanes.sum(lane => lane.salt(run.rate))
  claim run.fits(county, position)
}

pub fn Run.can_be_driven(self, county: County, position: JunctionId) -> Bool {
  claim result == @fits(county, position)

  if not county.has_junction(position) { return false }
  approach = directions.follow(county, position, none, @drive) else return false
  arrival = approach.last()
  plowed = directions.follow(county, arrival?.id.to else position, arrival, @plow) else return false
  prove driving.leads_over(county, end_of(approach, position), approach.last(), @plow, plowed)
  plowed.map(lane => lane.id) == @lanes.map(lane => lane.id)
    and plowed.sum(lane => lane.salt(@rate)) == @salt
}

pub data HeldRun { truck: Sender, number: RequestNumber, minutes: Int }

// `waiting` counts the open lanes with snow that nobody holds. `run` is that of the truck that was
// asked about, or else the one that has been out longest.
pub data Status { waiting: Size, held: Size, run: HeldRun?, closed: Size = 0 }

// This many roads always fit in one message.
pub const max_listed_roads = 10

pub type Answer =
  | ok
  | run(Run)
  // A run on the lane `goal` is too many turns away, so go this far and ask again.
  | drive_toward(goal: LaneId, drive: List<Leg>)
  | drive(List<Leg>)  // The same, as it was saved before goals were kept.
  // Load at least `salt` kilograms at this depot. If `drive` ends short of it, ask again there.
  | refill(depot: JunctionId, salt: Int, drive: List<Leg>)
  | wait      // No lane needs this truck now.
  | canceled  // This takes the place of a run that the office took back.
  | status(Status)
  | closed(count: Size, listed: List<Road>)
  | stranded  // No depot can be reached by open roads.
  | rate(SaltRate)

// Whether a DRIVE or a REFILL gets a truck at `position` nearer to where it's being sent. A REFILL
// sends it to the nearest depot, and ends short of that only if the message is full. That's 16
// legs, as README.md says. It isn't written as `max_legs`, so that a slip there fails the proof.
pub spec fn Answer.makes_headway(self, county: County, open: County, position: JunctionId) -> Bool {
  match self {
    :drive_toward(goal, legs) => driving.leads_nearer(county, open, position, legs, [goal.from])
    :refill(depot, _, legs) => open.is_nearest_depot(depot, position)
      and (legs.size == 0 or driving.leads_nearer(county, open, position, legs, open.depots))
      and (directions.stop_of(legs, position) == depot or legs.size == 16)
    else => true
  }
}

// Whether a truck at `position` that obeys it takes only `open` lanes, and can then get to a depot.
pub spec fn Answer.is_safe(self, county: County, open: County, position: JunctionId) -> Bool {
  match self {
    :run(run) => driving.keeps_to_open(county, open, position, run.drive)
      and (every lane in run.lanes { open.lanes.has(lane) })
      and open.has_way_to_depot(end_of(run.lanes, position))
    :drive_toward(_, legs) | :drive(legs) | :refill(_, _, legs) => driving.keeps_to_open(
      county, open, position, legs,
    ) and open.has_way_to_depot(directions.stop_of(legs, position))
    else => true
  }
}

// Whether it has few enough legs and digits for one message. The office's reports aren't covered.
pub spec fn Answer.is_short(self) -> Bool {
  match self {
    :run(run) => run.drive.size + run.plow.size <= directions.max_legs and 0 <= run.salt <= 99_999
    :drive_toward(_, legs) | :drive(legs) => legs.size <= directions.max_legs
    :refill(_, load, legs) => legs.size <= directions.max_legs and 0 <= load <= 99_999
    :ok | :wait | :canceled | :stranded | :rate(_) => true
    :status(_) | :closed(_, _) => false
  }
}

// A refused request changes nothing, and doesn't use up its number.
pub type Refusal =
  | syntax
  | denied                        // The command is for the other role.
  | junction                      // The position isn't on the map.
  | road                          // No lane joins the two junctions.
  | truck                         // The name isn't a truck's, and holds no run.
  | unheld                        // The truck doesn't hold that run.
  | stale(latest: RequestNumber)  // The sender has since made a later request.
  | reused                        // The number was used for a different request.
