// Finds the lanes that a truck could be given, and has dispatch.stet decide what it does next.
part of state

fn State.next_move(self, county: County, truck: Sender, report: Report, now: Reading) -> Answer {
  proved require now.snowfall == @snowfall
  claim @is_open_part(@open_part(county), county)
  claim @is_right_move(result, @exchanges.row(truck)?.answer, @open_part(county), truck, report)
  claim result.is_safe(county, @open_part(county), report.position)
  claim (result is :stranded) == not @open_part(county).has_way_to_depot(report.position)
  claim result.makes_headway(county, @open_part(county), report.position) and result.is_short()
  claim result is :run(_) | :drive_toward(_, _) | :refill(_, _, _) | :wait | :stranded
  claim if result is :run(run) {
    (every lane in run.lanes { county.lanes.has(lane) and @is_waiting(truck, lane.id) })
      and run.rate == @salt_rate
      and run.salt == run.lanes.sum(lane => lane.salt(run.rate))
      and run.salt <= report.salt
      and run.issued == now
      and run.is_connected(report.position)
      and run.is_described(county, report.position)
      and run.fits(county, report.position)
  }

  narrowed = county.without(closures(@closed_roads))
  open = narrowed else county
  prove identical(open, @open_part(county))
  var needs = @waiting_needs(county, truck, now)
  open.keep_within_reach(report.position, edit needs)
  prove every id: LaneId {
    needs.has(id) == (open.lanes.any(lane => lane.id == id) and @is_work(id, open, truck, report))
  }

  supply = Supply { needs, salt: report.salt, rate: @salt_rate }
  prove every depot: JunctionId {
    every lane in open.lanes {
      @is_worth_a_refill(lane, depot, open, truck, report)
        == dispatch.is_worth_a_refill(lane, depot, open, report.position, supply)
    }
  }

  asker = dispatch.Truck {
    position: report.position,
    supply,
    goal: @goal_of(truck, report.position),
    has_refilled: @was_sent_to_refill(truck) and county.depots.has(report.position),
  }

  answer = dispatch.next_move(county, open, asker, now)
  prove @follows_refill_rule(answer, @exchanges.row(truck)?.answer, open, truck, report)
  prove if answer is :run(run) { run.fits(county, report.position) } by {
    if answer is :run(run) { messages.described_run_fits(run, county, report.position) }
  }

  answer
}

// The open lanes that have snow on them and that no other truck holds. A truck that asks for a new
// run gives up its old one.
fn State.waiting_needs(self, county: County, truck: Sender, now: Reading) -> Needs {
  proved require now.snowfall == @snowfall
  claim every id: LaneId {
    result.has(id) == (county.lanes.any(lane => lane.id == id) and @is_waiting(truck, id))
  }

  held = @held_by_others(truck)
  closed = closures(@closed_roads)
  var needs = Needs()
  for done, lane in county.lanes {
    invariant every id: LaneId {
      needs.has(id) == (county.lanes[..done].any(lane => lane.id == id) and @is_waiting(truck, id))
    }

    if held.has(lane.id) or closed.has(lane.id.road()) { continue }
    needs[lane.id] = need.of_lane(lane.priority, @last_passes.get(lane.id), now) else continue
  }

  needs
}

// The lane that the truck was sent toward, if it's now where that DRIVE ended.
fn State.goal_of(self, truck: Sender, position: JunctionId) -> LaneId? {
  :drive_toward(goal, legs) = (try @exchanges.get(truck)).answer else return none
  if legs.last()?.to == position { goal } else { none }
}

fn State.was_sent_to_refill(self, truck: Sender) -> Bool {
  @exchanges.get(truck)?.answer is some(:refill(_, _, _))
}

// Saving a truck's answer doesn't change which answer was right for it.
proof fn own_answer_changes_no_work(before: State, after: State, county: County, truck: Sender) {
  require before.snowfall == after.snowfall and before.salt_rate == after.salt_rate
  require identical(before.last_passes, after.last_passes)
  require identical(before.closed_roads, after.closed_roads)
  require every other: Sender {
    other == truck or before.exchanges.row(other) == after.exchanges.row(other)
  }

  claim identical(before.open_part(county), after.open_part(county))
  claim every answer: Answer, last: Answer?, open: County, report: Report {
    if before.is_right_move(answer, last, open, truck, report) {
      after.is_right_move(answer, last, open, truck, report)
    }
  }

  prove every id: LaneId { before.is_waiting(truck, id) == after.is_waiting(truck, id) }
}
