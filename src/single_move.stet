// A variety's simplest way out of a zone, which is to move one whole copy into empty places.
import ./exposure { is_exposed }
import ./plan { Move, Plan, Planting }
import ./survey { PlotId, VarietyId }

pub spec fn could_make_safe(plan: Plan, variety: VarietyId) -> Bool {
  any index in 0..plan.allotments[variety].plantings.size {
    any to in 0..plan.survey.plots.size {
      is_open(plan, variety, index, to) and makes_safe(plan, variety, index, to)
    }
  }
}

// The plot is permitted and suitable, has no copy of the variety, and has room for all of this one.
spec fn is_open(plan: Plan, variety: VarietyId, index: Size, to: PlotId) -> Bool {
  plantings = plan.allotments[variety].plantings
  plan.suitable[variety].has(to)
    and plan.survey.varieties[variety].permitted.has(plan.survey.plots[to].community)
    and (every planting in plantings { planting.plot != to })
    and plan.loads[to] + plantings[index].tubers <= plan.survey.plots[to].capacity
}

pub spec fn makes_safe(plan: Plan, variety: VarietyId, index: Size, to: PlotId) -> Bool {
  plantings = plan.allotments[variety].plantings
  moved = Planting { plot: to, tubers: plantings[index].tubers }
  not is_exposed(plantings.with_item_at(index, moved), plan.survey.plots)
}

// Returns the move that leaves the variety exposed to the fewest zones, and to no new one, or none
// if no move gets it out of a zone.
pub fn best(plan: Plan, variety: VarietyId) -> Move? {
  plantings = plan.allotments[variety].plantings
  plots = plan.survey.plots
  threats = exposure.threats(plantings, plots)
  var found: Move? = none, fewest = threats.size

  // The old module plants the nearest copy first, so on a tie that one stays.
  for index, Planting { plot: from, tubers } in reverse plantings {
    for to, plot in plots {
      if fewest == 0 { return found }
      move = Move { variety, index, tubers, from, to }
      if tubers > plan.empty_places(to) or not plan.may_grow(variety, to) { continue }
      if not exposure.adds_no_threat(move, plantings, plots) { continue }

      // A plot that already has a copy is in all of these zones, so it's never chosen.
      zones_left = threats.count(zone => plot.zones.has(zone))
      if zones_left < fewest { (found, fewest) = (move, zones_left) }
    }
  }

  found
}
