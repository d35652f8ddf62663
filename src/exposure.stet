// Tests a plan against the loss of each hazard zone.
import ./plan { Plan, Planting }
import ./survey { Plot, VarietyId, ZoneId }

// A zone's loss wipes out a planted variety if no copy grows outside the zone. A reserve doesn't
// save it, since tubers don't keep until the next season.
pub spec fn wipes_out(zone: ZoneId, plantings: [Planting], plots: [Plot]) -> Bool {
  plantings.size > 0 and every planting in plantings {
    planting.plot < plots.size and plots[planting.plot].zones.has(zone)
  }
}

pub spec fn wiped_out_count(plan: Plan, zone: ZoneId) -> Int {
  plan.allotments.count(allotment => wipes_out(zone, allotment.plantings, plan.survey.plots))
}

// Returns the zones whose loss would wipe out a variety with these plantings.
pub fn threats(plantings: [Planting], plots: [Plot]) -> List<ZoneId> {
  proved require every planting in plantings { planting.plot < plots.size }
  claim every zone: ZoneId { result.has(zone) == wipes_out(zone, plantings, plots) }

  first = plantings.first() else return []
  plots[first.plot].zones.filter(
    zone => plantings.all(planting => plots[planting.plot].zones.has(zone))
  )
}

// Returns how many varieties the loss of this zone would wipe out.
pub fn losses(plan: Plan, zone: ZoneId) -> Int {
  claim result == wiped_out_count(plan, zone)

  plan.allotments.count(allotment => threats(allotment.plantings, plan.survey.plots).has(zone))
}

// Returns the varieties that the loss of some one zone would wipe out.
pub fn threatened(plan: Plan) -> List<VarietyId> {
  claim every id, allotment in plan.allotments {
    result.has(id) == any zone: ZoneId { wipes_out(zone, allotment.plantings, plan.survey.plots) }
  }

  var found = List<VarietyId>()
  for id, allotment in plan.allotments {
    zones = threats(allotment.plantings, plan.survey.plots)
    prove zones.is_empty() or zones.has(zones[0])
    if not zones.is_empty() { found.push(id) }
  }

  found
}
