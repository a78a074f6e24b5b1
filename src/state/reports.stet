// The office's reports, STATUS and CLOSED.
part of state

// A run that's held can be asked about even if its truck has left the tokens file.
fn State.is_known_truck(self, roles: Roles, name: Sender) -> Bool {
  roles.get(name) is some(:truck) or @holding(name) is not none
}

fn State.status(self, county: County, asker: Sender, truck: Sender?, now: Reading) -> Status {
  proved require now.snowfall == @snowfall

  closed = closures(@closed_roads)
  Status {
    waiting: @waiting_needs(county, asker, now).size,
    held: @held_by_others(asker).size,
    run: @oldest_run(asker, truck, now.at),
    closed: county.lanes.count(lane => closed.has(lane.id.road())),
  }
}

// Looks at every truck unless one is named. The asker is left out, since a request ends its run.
fn State.oldest_run(self, asker: Sender, named: Sender?, now: Moment) -> HeldRun? {
  claim if result is some(shown) {
    @holds_run(shown.truck, shown.number)
      and shown.truck != asker
      and (named is none or named == shown.truck)
  }

  claim every truck: Sender {
    if truck != asker and (named is none or named == truck) and @out_since(truck) is some(since) {
      result is some(shown) and @out_since(shown.truck) is some(oldest) and oldest <= since
    }
  }

  var runs = @holdings()
  runs.retain(held => held.truck != asker and (named is none or named == held.truck))
  oldest = try runs.min_by(held => held.run.issued.at)
  minutes = (now - oldest.run.issued.at).seconds() / 60
  HeldRun { truck: oldest.truck, number: oldest.request.number, minutes }
}

fn State.list_closed(self, skip: Skip) -> Answer {
  roads = @closed_roads.all().keys()
  listed = roads[min(skip, roads.size)..].first_items(messages.max_listed_roads)
  :closed(count: roads.size, listed: copy listed)
}
