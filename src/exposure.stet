// Tests a plan against the loss of each hazard zone.
part proofs/exposure

import ./plan { Allotment, Move, Plan, Planting, is_moved }
import ./survey { Plot, PlotId, ZoneId }

// A zone's loss wipes out a planted variety if no copy grows outside the zone. A reserve doesn't
// save it, since tubers don't keep until the next season.
pub spec fn wipes_out(zone: ZoneId, plantings: [Planting], plots: [Plot]) -> Bool {
  plantings.size > 0 and every planting in plantings { is_in(zone, planting.plot, plots) }
}

spec fn is_in(zone: ZoneId, plot: PlotId, plots: [Plot]) -> Bool {
  plot < plots.size and plots[plot].zones.has(zone)
}

pub spec fn wiped_out_count(plan: Plan, zone: ZoneId) -> Int {
  plan.allotments.count(allotment => wipes_out(zone, allotment.plantings, plan.survey.plots))
}

pub spec fn is_exposed(plantings: [Planting], plots: [Plot]) -> Bool {
  any zone: ZoneId { wipes_out(zone, plantings, plots) }
}

pub spec fn exposed_count(plan: Plan) -> Int {
  plan.allotments.count(allotment => is_exposed(allotment.plantings, plan.survey.plots))
}

// No zone's loss wipes out more varieties than it did, and no more are exposed to any zone.
pub spec fn raises_no_count(before: Plan, after: Plan) -> Bool {
  exposed_count(after) <= exposed_count(before) and every zone: ZoneId {
    wiped_out_count(after, zone) <= wiped_out_count(before, zone)
  }
}

// The variety survives every zone that it did.
pub spec fn is_no_worse(before: Allotment, after: Allotment, plots: [Plot]) -> Bool {
  every zone: ZoneId {
    if wipes_out(zone, after.plantings, plots) { wipes_out(zone, before.plantings, plots) }
  }
}

pub spec fn saves_a_variety(before: Plan, after: Plan) -> Bool {
  any id in 0..min(before.allotments.size, after.allotments.size) {
    is_saved(before.allotments[id], after.allotments[id], before.survey.plots)
  }
}

pub spec fn is_saved(before: Allotment, after: Allotment, plots: [Plot]) -> Bool {
  any zone: ZoneId {
    wipes_out(zone, before.plantings, plots) and not wipes_out(zone, after.plantings, plots)
  }
}

// Returns the zones whose loss would wipe out a variety with these plantings.
pub fn threats(plantings: [Planting], plots: [Plot]) -> List<ZoneId> {
  proved require every planting in plantings { planting.plot < plots.size }
  claim every zone: ZoneId { result.has(zone) == wipes_out(zone, plantings, plots) }

  first = plantings.first() else return []
  plots[first.plot].zones.filter(
    zone => plantings.all(planting => plots[planting.plot].zones.has(zone))
  )
}

// Returns how many varieties the loss of this zone would wipe out.
pub fn losses(plan: Plan, zone: ZoneId) -> Int {
  claim result == wiped_out_count(plan, zone)

  plan.allotments.count(allotment => {
    not allotment.plantings.is_empty()
      and allotment.plantings.all(planting => plan.survey.plots[planting.plot].zones.has(zone))
  })
}

// Returns how many varieties the loss of some one zone would wipe out, counting each once.
pub fn total_exposed(plan: Plan) -> Int {
  claim result == exposed_count(plan)

  plan.allotments.count(allotment => is_threatened(allotment.plantings, plan.survey.plots))
}

fn is_threatened(plantings: [Planting], plots: [Plot]) -> Bool {
  proved require every planting in plantings { planting.plot < plots.size }
  claim result == is_exposed(plantings, plots)

  zones = threats(plantings, plots)
  not zones.is_empty()
}

// Returns whether the move leaves its variety exposed to no zone that it would have survived.
pub fn adds_no_threat(move: Move, plantings: [Planting], plots: [Plot]) -> Bool {
  plots[move.to].zones.all(zone => {
    plots[move.from].zones.has(zone) or not holds_the_rest(zone, move, plantings, plots)
  })
}

// Returns whether the move lets its variety survive a zone that would have wiped it out.
pub fn removes_a_threat(move: Move, plantings: [Planting], plots: [Plot]) -> Bool {
  not adds_no_threat(Move { ..move, from: move.to, to: move.from }, plantings, plots)
}

fn holds_the_rest(zone: ZoneId, move: Move, plantings: [Planting], plots: [Plot]) -> Bool {
  every index, planting in plantings { index == move.index or plots[planting.plot].zones.has(zone) }
}

pub proof fn no_threat_is_added(move: Move, before: Allotment, after: Allotment, plots: [Plot]) {
  require move.to < plots.size, every planting in before.plantings { planting.plot < plots.size }
  require is_moved(before, after, move)
  require adds_no_threat(move, before.plantings, plots)
  claim every zone: ZoneId {
    if wipes_out(zone, after.plantings, plots) { wipes_out(zone, before.plantings, plots) }
  }
}

pub proof fn a_threat_is_removed(move: Move, before: Allotment, after: Allotment, plots: [Plot]) {
  require move.to < plots.size, every planting in before.plantings { planting.plot < plots.size }
  require is_moved(before, after, move)
  require removes_a_threat(move, before.plantings, plots)
  claim any zone in plots[move.from].zones {
    wipes_out(zone, before.plantings, plots) and not wipes_out(zone, after.plantings, plots)
  }
}
