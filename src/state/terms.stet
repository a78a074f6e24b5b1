// The terms that the state's claims are written in. They never run.
//
// They read the tables themselves, and don't call the helpers that they resemble, so that one slip
// can't change both the code and its claims. For the same reason they write 200 kg as README.md
// does, and don't use dispatch.stet's `reserve_salt`.
part of state

// ## Held runs

spec fn State.holds_a_run(self, truck: Sender) -> Bool {
  @exchanges.row(truck)?.answer is some(:run(_))
}

spec fn State.holds_run(self, truck: Sender, number: RequestNumber) -> Bool {
  @exchanges.row(truck) is some(latest)
    and latest.request.number == number
    and latest.answer is :run(_)
}

spec fn State.holds_lane(self, truck: Sender, id: LaneId) -> Bool {
  @exchanges.row(truck) is some(latest)
    and latest.answer is :run(run)
    and run.lanes.any(lane => lane.id == id)
}

spec fn State.shares_no_lane(self) -> Bool {
  every one: Sender, other: Sender, id: LaneId {
    if @holds_lane(one, id) and @holds_lane(other, id) { one == other }
  }
}

// Whether the truck holds a run that can't be driven on this map as it was told.
spec fn State.has_misfit(self, truck: Sender, county: County) -> Bool {
  @exchanges.row(truck) is some(latest)
    and latest.answer is :run(run)
    and not (latest.request.command.report() is some(report) and run.fits(county, report.position))
}

// When the truck was given its run, if it holds one.
spec fn State.out_since(self, truck: Sender) -> Moment? {
  latest = @exchanges.row(truck) else return none
  if latest.answer is :run(run) { run.issued.at } else { none }
}

// Whether this request is new, and says that the truck has plowed this lane of the run that it
// holds. A BLOCKED only says so of those before the run first leaves that junction.
spec fn State.has_plowed(self, truck: Sender, request: Request, id: LaneId) -> Bool {
  latest = @exchanges.row(truck) else return false
  :run(run) = latest.answer else return false
  request.number > latest.request.number and match request.command {
    :next(report) => report.finished == latest.request.number and @holds_lane(truck, id)
    :park(finished) => finished == latest.request.number and @holds_lane(truck, id)
    :blocked(number, stop, _) => number == latest.request.number
      and @holds_lane(truck, stop)
      and run.lanes.find_where(lane => lane.id.from == stop.from) is some(at)
      and run.lanes[..at].any(lane => lane.id == id)
    else => false
  }
}

// ## Closed roads

spec fn State.is_closed(self, road: Road) -> Bool { @closed_roads.row(road) is not none }

// The map without its closed roads. This is the code's own, so `handle` also claims `is_open_part`.
spec fn State.open_part(self, county: County) -> County {
  county.without(closures(@closed_roads)) else county
}

spec fn State.is_open_part(self, open: County, county: County) -> Bool {
  open.depots == county.depots and every lane: Lane {
    open.lanes.has(lane) == (county.lanes.has(lane) and not @is_closed(lane.id.road()))
  }
}

// ## The work that a truck could do

// Whether the lane is open, snow has fallen on it since its last pass, and no other truck holds it.
spec fn State.is_waiting(self, truck: Sender, id: LaneId) -> Bool {
  not @is_closed(id.road())
    and @snowfall > (@last_passes.row(id)?.snowfall else 0)
    and every other: Sender { other == truck or not @holds_lane(other, id) }
}

// Whether the lane is waiting, and within the truck's reach.
spec fn State.is_work(self, id: LaneId, open: County, truck: Sender, report: Report) -> Bool {
  @is_waiting(truck, id) and open.is_within_reach(id, report.position)
}

spec fn State.can_plow(self, id: LaneId, open: County, truck: Sender, report: Report) -> Bool {
  @is_work(id, open, truck, report)
    and any lane in open.lanes { lane.id == id and lane.salt(@salt_rate) <= report.salt }
}

spec fn State.can_work(self, open: County, truck: Sender, report: Report) -> Bool {
  report.salt >= 200 and any lane in open.lanes {
    @is_work(lane.id, open, truck, report) and lane.salt(@salt_rate) <= report.salt
  }
}

// Whether the truck can't salt this lane of its work, but it's nearer by way of the depot than
// every one that the truck can salt.
spec fn State.is_worth_a_refill(
  self,
  lane: Lane,
  depot: JunctionId,
  open: County,
  truck: Sender,
  report: Report,
) -> Bool {
  @is_work(lane.id, open, truck, report)
    and lane.salt(@salt_rate) > report.salt
    and every other in open.lanes {
      if @is_work(other.id, open, truck, report) and other.salt(@salt_rate) <= report.salt {
        open.is_nearer_via(report.position, depot, lane.id.from, other.id.from)
      }
    }
}

// ## The right answer to a truck that asks for work

// `last` is the answer to the truck's request before this one.
spec fn State.is_right_move(
  self,
  answer: Answer,
  last: Answer?,
  open: County,
  truck: Sender,
  report: Report,
) -> Bool {
  opaque
  @matches_work(answer, open, truck, report)
    and @follows_refill_rule(answer, last, open, truck, report)
    and @names_enough_load(answer, open, truck, report)
    and @keeps_to_goal(answer, last, open, truck, report)
}

// A truck with 200 kg waits only if there's no work, and refills only if there's some. A DRIVE
// leads toward a lane that it can salt.
spec fn State.matches_work(
  self,
  answer: Answer,
  open: County,
  truck: Sender,
  report: Report,
) -> Bool {
  has_work = any lane in open.lanes { @is_work(lane.id, open, truck, report) }
  can_work = @can_work(open, truck, report)

  match answer {
    :run(run) => can_work and every lane in run.lanes { @is_work(lane.id, open, truck, report) }
    :drive_toward(goal, _) => can_work and @can_plow(goal, open, truck, report)
    :refill(_, _, _) => has_work or report.salt < 200
    :wait => not has_work and report.salt >= 200
    :stranded => not has_work
    else => false
  }
}

// A truck that could plow is sent to its depot just if some lane is worth that, and for the least
// that such a lane takes. One that has just obeyed a REFILL or a DRIVE is exempt.
spec fn State.follows_refill_rule(
  self,
  answer: Answer,
  last: Answer?,
  open: County,
  truck: Sender,
  report: Report,
) -> Bool {
  if not @can_work(open, truck, report) { return true }
  is_exempt = match last {
    some(:refill(_, _, _)) => open.depots.has(report.position)
    some(:drive_toward(goal, legs)) =>
      legs.last()?.to == report.position and @can_plow(goal, open, truck, report)
    else => false
  }

  if answer is :refill(depot, load, _) {
    not is_exempt
      and (any lane in open.lanes {
        @is_worth_a_refill(lane, depot, open, truck, report) and lane.salt(@salt_rate) == load
      })
      and every lane in open.lanes {
        if @is_worth_a_refill(lane, depot, open, truck, report) { lane.salt(@salt_rate) >= load }
      }
  } else if any lane in open.lanes {
    @is_work(lane.id, open, truck, report) and lane.salt(@salt_rate) > report.salt
  } {
    is_exempt or any depot in open.depots {
      open.is_nearest_depot(depot, report.position)
        and every lane in open.lanes { not @is_worth_a_refill(lane, depot, open, truck, report) }
    }
  } else {
    true
  }
}

// The load that a REFILL names is more than the truck has, and is enough to get work.
spec fn State.names_enough_load(
  self,
  answer: Answer,
  open: County,
  truck: Sender,
  report: Report,
) -> Bool {
  :refill(_, load, _) = answer else return true
  has_work = any lane in open.lanes { @is_work(lane.id, open, truck, report) }
  load > report.salt
    and load >= 200
    and (not has_work or any lane in open.lanes {
      @is_work(lane.id, open, truck, report) and lane.salt(@salt_rate) <= load
    })
}

// A truck that obeys a DRIVE is given no other goal, for as long as it could plow that one.
spec fn State.keeps_to_goal(
  self,
  answer: Answer,
  last: Answer?,
  open: County,
  truck: Sender,
  report: Report,
) -> Bool {
  some(:drive_toward(goal, legs)) = last else return true
  is_on_its_way = legs.last()?.to == report.position
    and report.salt >= 200
    and @can_plow(goal, open, truck, report)
  not is_on_its_way or answer is :run(_) or answer is :drive_toward(same, _) and same == goal
}
