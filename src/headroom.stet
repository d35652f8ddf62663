// The number of varieties that one zone's loss would wipe out may not rise above the old plan's. An
// unplanted variety is in no count, so one that's planted and stays exposed needs headroom.
import ./exposure
import ./plan { Plan }
import ./survey { ZoneId }

// How far each of a plan's counts is below the old plan's.
pub type Headroom { by_zone: List<Int>, total: Int }

pub fn Headroom.new(nearest: Plan, plan: Plan) -> Headroom {
  Headroom {
    by_zone: List.filled_by(
      plan.survey.zones.size,
      zone => exposure.losses(nearest, zone) - exposure.losses(plan, zone),
    ),
    total: exposure.total_exposed(nearest) - exposure.total_exposed(plan),
  }
}

// Returns whether one more variety may be exposed to these zones.
pub fn Headroom.allows(self, threats: [ZoneId]) -> Bool {
  threats.is_empty() or (@total > 0 and threats.all(zone => @by_zone[zone] > 0))
}

// Counts a newly planted variety that's exposed to these zones.
pub fn Headroom.spend(edit self, threats: [ZoneId]) {
  require @allows(threats)

  if threats.is_empty() { return }
  @total -= 1
  for zone in 0..@by_zone.size {
    if threats.has(zone) { @by_zone[zone] -= 1 }
  }
}
