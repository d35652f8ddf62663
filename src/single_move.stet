// A variety's simplest way out of a zone, which is to move one whole copy into empty places.
//
// This goes through lists of zones, and not Terrain's bits, because its choice is proved and what
// the bits say is only tested. It can afford to, since it makes one pass over the plots for each
// copy, and looks at the zones of only those that have room.
import ./exposure { is_exposed, wipes_out }
import ./plan { Move, Plan, Planting }
import ./survey { PlotId, VarietyId, ZoneId }

pub spec fn could_make_safe(plan: Plan, variety: VarietyId) -> Bool {
  any index in 0..plan.allotments[variety].plantings.size {
    any to in 0..plan.survey.plots.size {
      is_open(plan, variety, index, to) and makes_safe(plan, variety, index, to)
    }
  }
}

// The plot is permitted and suitable, has no copy of the variety, and has room for all of this one.
spec fn is_open(plan: Plan, variety: VarietyId, index: Size, to: PlotId) -> Bool {
  plantings = plan.allotments[variety].plantings
  plan.suitable[variety].has(to)
    and plan.survey.varieties[variety].permitted.has(plan.survey.plots[to].community)
    and (every planting in plantings { planting.plot != to })
    and plan.loads[to] + plantings[index].tubers <= plan.survey.plots[to].capacity
}

spec fn makes_safe(plan: Plan, variety: VarietyId, index: Size, to: PlotId) -> Bool {
  plantings = plan.allotments[variety].plantings
  moved = Planting { plot: to, tubers: plantings[index].tubers }
  not is_exposed(plantings.with_item_at(index, moved), plan.survey.plots)
}

// The copy at `index` has no move that makes its variety safe, to any of the first `count` plots.
spec fn is_stuck(plan: Plan, variety: VarietyId, index: Size, count: Int) -> Bool {
  every to in 0..count {
    not (is_open(plan, variety, index, to) and makes_safe(plan, variety, index, to))
  }
}

pub spec fn is_safe_move(plan: Plan, variety: VarietyId, found: Move?) -> Bool {
  found is some(move)
    and move.variety == variety
    and move.index < plan.allotments[variety].plantings.size
    and makes_safe(plan, variety, move.index, move.to)
}

// Returns the move that leaves the variety exposed to the fewest zones, and to no new one, or none
// if no move gets it out of a zone.
pub fn best(plan: Plan, variety: VarietyId) -> Move? {
  claim if could_make_safe(plan, variety)
      and is_exposed(plan.allotments[variety].plantings, plan.survey.plots) {
    is_safe_move(plan, variety, result)
  }

  plantings = plan.allotments[variety].plantings
  plots = plan.survey.plots
  threats = exposure.threats(plantings, plots)
  if threats.is_empty() { return none }

  // The old module plants the nearest copy first, so on a tie that one stays.
  var found: Move? = none, fewest = threats.size
  for index, Planting { plot: from, tubers } in reverse plantings {
    invariant every later in index..plantings.size { is_stuck(plan, variety, later, plots.size) }

    for to, plot in plots {
      invariant is_stuck(plan, variety, index, to)

      move = Move { variety, index, tubers, from, to }
      proof what_makes_safe(plan, move, threats)
      if tubers > plan.empty_places(to) or not plan.may_grow(variety, to) { continue }
      if not exposure.adds_no_threat(move, plantings, plots) { continue }

      // A plot that already has a copy is in all of these zones, so it's never chosen.
      zones_left = threats.count(zone => plot.zones.has(zone))
      if zones_left == 0 { return move }
      if zones_left < fewest { (found, fewest) = (move, zones_left) }
    }
  }

  found
}

// A move makes its variety safe just when it adds no threat, and its plot is outside the old ones.
proof fn what_makes_safe(plan: Plan, move: Move, threats: [ZoneId]) {
  require move.variety < plan.allotments.size, move.to < plan.survey.plots.size

  spec plantings = plan.allotments[move.variety].plantings
  spec plots = plan.survey.plots

  require move.index < plantings.size, plantings[move.index].plot == move.from
  require every zone: ZoneId { threats.has(zone) == wipes_out(zone, plantings, plots) }

  claim if exposure.adds_no_threat(move, plantings, plots) returns is_harmless {
    makes_safe(plan, move.variety, move.index, move.to)
      == (is_harmless and threats.count(zone => plots[move.to].zones.has(zone)) == 0)
  }
}
