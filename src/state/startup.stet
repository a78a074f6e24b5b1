// Finds what was saved that no longer fits the map. main.stet won't serve if there's any.
part of state

// The trucks whose runs don't fit this map, each with its run's number.
pub fn State.misfits(self, county: County) -> List<(Sender, RequestNumber)> {
  claim every truck: Sender, number: RequestNumber {
    result.has((truck, number)) == (@holds_run(truck, number) and @has_misfit(truck, county))
  }

  @holdings().filter_map(held => {
    if held.can_be_driven(county) { none } else { some((held.truck, held.request.number)) }
  })
}

// A run's legs lead from where its request said that the truck was.
fn Holding.can_be_driven(self, county: County) -> Bool {
  @request.command.to_report() is some(report) and @run.can_be_driven(county, report.position)
}

// The closed roads that no lane of this map belongs to. The office couldn't open those.
pub fn State.lost_closures(self, county: County) -> List<Road> {
  claim every road: Road {
    result.has(road) == (@is_closed(road) and every lane in county.lanes { lane.id.road() != road })
  }

  @closed_roads.all().keys().filter(road => not county.has_road(road))
}
