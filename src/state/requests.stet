// What each request does to the state. The claims on `handle` are the server's main promises.
part of state

// Carries out a request, unless it's a repeat, which gets the answer that it got before.
pub fn State.handle(
  edit self,
  county: County,
  roles: Roles,
  sender: Sender,
  request: Request,
  now: Moment,
) -> Answer fails Refusal {
  // **Repeats.** An answer is kept, and a repeat gets it again and changes nothing.
  claim if succeeds {
    @exchanges.row(sender) == Exchange { request, answer: result }
  }

  claim if (old self).exchanges.row(sender) is some(latest) and latest.request == request {
    succeeds and result == latest.answer and identical(self, old self)
  }

  // **Refusals.** Any other request whose number isn't new is refused. A new one is refused only if
  // it names a junction, a road, a run or a truck that isn't there. A name that holds a run is
  // always there. A refusal changes nothing.
  spec previous = (old self).exchanges.row(sender)?.request
  spec is_new = request.number > (previous?.number else 0)

  claim if not is_new and previous != request { fails }
  claim if is_new {
    succeeds == match request.command {
      :next(report) => county.has_junction(report.position)
      :release(truck, number) => (old self).holds_run(truck, number)
      :close(road) | :open(road) => any lane in county.lanes { lane.id.road() == road }
      :blocked(_, stop, _) => any lane in county.lanes { lane.id.road() == stop.road() }
      :status(some(name)) => roles.get(name) is some(:truck) or (old self).holds_a_run(name)
      :park(_) | :snow(_) | :status(none) | :list_closed(_) | :set_rate(_) | :show_rate => true
    }
  }

  claim if fails { identical(self, old self) }

  // **Receipts.** A request that asks for nothing back is answered OK, and no other is.
  claim if succeeds and is_new {
    (result is :ok)
      == (request.command is :park(_)
        | :snow(_)
        | :release(_, _)
        | :close(_)
        | :open(_)
        | :set_rate(_))
  }

  // **Releases.** Nobody else's request changes a sender's answer, unless it's a new RELEASE of
  // that very run. Then the answer becomes CANCELED, and the request stays as it was.
  claim every other: Sender {
    if other != sender {
      was = (old self).exchanges.row(other)
      if is_new
          and request.command is :release(truck, number)
          and truck == other
          and (old self).holds_run(truck, number) {
        was is some(held) and @exchanges.row(other) == Exchange { ..held, answer: :canceled }
      } else {
        @exchanges.row(other) == was
      }
    }
  }

  // **Snow.** A new report adds its depth, and nothing else changes the total.
  claim @snowfall
    == old @snowfall + if is_new and request.command is :snow(depth) { depth } else { 0 }

  // **Rate.** A new `RATE PERCENT` replaces the rate, and nothing else changes it. A new `RATE` is
  // told what it is.
  claim @salt_rate
    == if is_new and request.command is :set_rate(rate) { rate } else { old @salt_rate }

  claim if is_new and request.command is :show_rate { succeeds and result == :rate(@salt_rate) }

  // **Closures.** A new CLOSE, BLOCKED or OPEN sets its own road, and nothing else closes or opens
  // one.
  claim every road: Road {
    @is_closed(road) == match request.command {
      :close(named) if succeeds and is_new and named == road => true
      :blocked(_, stop, _) if succeeds and is_new and stop.road() == road => true
      :open(named) if succeeds and is_new and named == road => false
      else => (old self).is_closed(road)
    }
  }

  // **Lanes.** No lane comes to be held by two trucks.
  claim if (old self).shares_no_lane() { @shares_no_lane() }

  // **Salt.** A new run is made of the map's lanes, and the salt that was reported covers them at
  // the rate that was last set.
  claim if succeeds and result is :run(run) and is_new {
    request.command.report() is some(report)
      and run.lanes.all(lane => county.lanes.has(lane))
      and run.rate == @salt_rate
      and run.salt == run.lanes.sum(lane => lane.salt(run.rate))
      and run.salt <= report.salt
  }

  // **Shape.** A new run is one unbroken stretch with no lane twice, from where its drive ends.
  // Its legs lead a driver over exactly those lanes.
  claim if succeeds and result is :run(run) and is_new {
    request.command.report() is some(report)
      and run.is_connected(report.position)
      and run.is_described(county, report.position)
  }

  // **Fit.** No truck comes to hold a run that doesn't fit the map.
  claim every truck: Sender {
    if @has_misfit(truck, county) { (old self).has_misfit(truck, county) }
  }

  // **Open roads.** No new answer sends a truck over a closed road, or to where it can't get back
  // to a depot. It's told that it's stranded just if it's already in such a place.
  claim if succeeds and is_new and request.command.report() is some(report) {
    open = @open_part(county)
    @is_open_part(open, county)
      and result.is_safe(county, open, report.position)
      and (result is :stranded) == not open.has_way_to_depot(report.position)
  }

  // **Work.** A run has only waiting lanes within reach, and no such lane is overlooked. A truck is
  // sent to refill just as README.md says.
  claim if succeeds and is_new and request.command.report() is some(report) {
    last = (old self).exchanges.row(sender)?.answer
    @is_right_move(result, last, @open_part(county), sender, report)
  }

  // **Headway.** Each DRIVE or REFILL ends nearer to its goal than the truck is. A truck that obeys
  // a DRIVE is kept to that goal, by the claim above. So it gets there.
  claim if succeeds and is_new and request.command.report() is some(report) {
    result.makes_headway(county, @open_part(county), report.position)
  }

  // **Size.** protocol.stet shows that such an answer fits in one message.
  claim if succeeds and is_new and request.command is not :status(_) | :list_closed(_) {
    result.is_short()
  }

  // **Passes.** Only the very lanes of a finished run are cleared, or those that a blocked truck
  // must have plowed, and so not those that go the other way. They're cleared of the snow that had
  // fallen when the run was given out.
  claim if succeeds and result is :run(run) and is_new {
    run.issued == Reading { at: now, snowfall: old @snowfall }
  }

  claim if succeeds {
    every id: LaneId {
      if (old self).has_plowed(sender, request, id) {
        (old self).exchanges.row(sender)?.answer is some(:run(run))
          and @last_passes.row(id) == run.issued
      } else {
        @last_passes.row(id) == (old self).last_passes.row(id)
      }
    }
  }

  // Whichever time a blocked truck is at that junction in its run, only lanes behind it are
  // cleared.
  claim if request.command is :blocked(_, stop, _)
      and (old self).exchanges.row(sender)?.answer is some(:run(run)) {
    every behind in 0..run.lanes.size, id: LaneId {
      if run.lanes[behind].id.from == stop.from
          and not run.lanes[..behind].any(lane => lane.id == id) {
        @last_passes.row(id) == (old self).last_passes.row(id)
      }
    }
  }

  // **Status.** It shows a run that's held, and no truck that was asked about has an older one.
  claim if succeeds and is_new and request.command is :status(asked) {
    result is :status(status)
      and (if status.run is some(shown) {
        @holds_run(shown.truck, shown.number) and (asked is none or asked == shown.truck)
      })
      and every truck: Sender {
        if (asked is none or asked == truck) and @out_since(truck) is some(since) {
          status.run is some(shown) and @out_since(shown.truck) is some(oldest) and oldest <= since
        }
      }
  }

  if @exchanges.get(sender) is some(latest) {
    if request == latest.request { return latest.answer }
    if request.number == latest.request.number { fail :reused }
    if request.number < latest.request.number { fail :stale(latest.request.number) }
  }

  reading = Reading { at: now, snowfall: @snowfall }
  answer: Answer = match request.command {
    :next(report) => {
      if not county.has_junction(report.position) { fail :junction }
      @record_passes(sender, report.finished)
      @next_move(county, sender, report, reading)
    }
    :blocked(run, lane, salt) => {
      @close(county, lane.road())
      @record_passes(sender, run, blocked_on: lane)
      @next_move(county, sender, Report.when_blocked(lane, salt), reading)
    }
    :park(finished) => {
      @record_passes(sender, finished)
      :ok
    }
    :snow(depth) => {
      @snowfall += depth
      :ok
    }
    :release(truck, number) => {
      @release(truck, number)
      :ok
    }
    :status(truck) => {
      if truck is some(name) and not @is_known_truck(roles, name) { fail :truck }
      :status(@status(county, sender, truck, reading))
    }
    :close(road) => {
      @close(county, road)
      :ok
    }
    :open(road) => {
      @reopen(county, road)
      :ok
    }
    :list_closed(skip) => @list_closed(skip)
    :set_rate(rate) => {
      @salt_rate = rate
      :ok
    }
    :show_rate => :rate(@salt_rate)
  }

  spec asked = self
  @exchanges.put(sender, Exchange { request, answer })
  proof own_answer_changes_no_work(asked, self, county, sender)
  answer
}

// Clears the whole run, or if the truck is `blocked_on` a lane, what it must have plowed by then.
fn State.record_passes(
  edit self,
  truck: Sender,
  number: RequestNumber?,
  blocked_on: LaneId? = none,
) {
  run = @numbered_run(truck, number else return) else return
  plowed = if blocked_on is some(stop) { count_behind(run.lanes, stop) } else { run.lanes.size }
  put_passes(edit @last_passes, run.lanes[..plowed], run.issued)
}

// How many of a run's lanes are surely behind a truck at the start of `stop`, or 0 if that isn't
// one of them. A run may leave that junction several times, and the truck could be there for the
// first.
fn count_behind(lanes: [Lane], stop: LaneId) -> Size {
  if not lanes.any(lane => lane.id == stop) { return 0 }
  lanes.find_where(lane => lane.id.from == stop.from) else panic("`stop` leaves it")
}

// Nobody knows just when the truck passed each lane, so a pass dates from when the run was given
// out. Snow that fell during the run is then still counted as lying there.
fn put_passes(edit passes: store.Table<LaneId, Reading>, lanes: [Lane], issued: Reading) {
  claim every id: LaneId {
    passes.row(id)
      == if lanes.any(lane => lane.id == id) { some(issued) } else { (old passes).row(id) }
  }

  for lane in lanes { passes.put(lane.id, issued) }
}

// The run is named, so that a request that was delayed can't take back a later one.
fn State.release(edit self, truck: Sender, number: RequestNumber) {
  if @numbered_run(truck, number) is none { fail Refusal.unheld }
  _ = @exchanges.update(truck, exchange => { exchange.answer = :canceled })
}

fn State.close(edit self, county: County, road: Road) {
  if not county.has_road(road) { fail Refusal.road }
  @closed_roads.put(road, ())
}

fn State.reopen(edit self, county: County, road: Road) {
  if not county.has_road(road) { fail Refusal.road }
  @closed_roads.remove(road)
}
