// The number of varieties that one zone's loss would wipe out may not rise above the old plan's. An
// unplanted variety is in no count, so one that's planted and stays exposed needs headroom.
import ./exposure { exposed_count, raises_no_count, wiped_out_count }
import ./plan { Plan }
import ./survey { ZoneId }

// How far each of a plan's counts is below the old plan's.
pub type Headroom { by_zone: List<Int>, total: Int }

spec fn Headroom.of_zone(self, zone: ZoneId) -> Int { @by_zone.get(zone) else 0 }

// The plan's counts are below the old plan's by at least this much.
pub spec fn Headroom.is_left(self, nearest: Plan, plan: Plan) -> Bool {
  0 <= @total <= exposed_count(nearest) - exposed_count(plan) and every zone: ZoneId {
    0 <= @of_zone(zone) <= wiped_out_count(nearest, zone) - wiped_out_count(plan, zone)
  }
}

pub fn Headroom.new(nearest: Plan, plan: Plan) -> Headroom {
  claim if raises_no_count(nearest, plan) { result.is_left(nearest, plan) }

  Headroom {
    by_zone: List.filled_by(
      plan.survey.zones.size,
      zone => exposure.losses(nearest, zone) - exposure.losses(plan, zone),
    ),
    total: exposure.total_exposed(nearest) - exposure.total_exposed(plan),
  }
}

// Returns whether one more variety may be exposed to these zones.
pub fn Headroom.allows(self, threats: [ZoneId]) -> Bool {
  threats.is_empty() or (@total > 0 and threats.all(zone => @by_zone[zone] > 0))
}

// Counts a newly planted variety that's exposed to these zones.
pub fn Headroom.spend(edit self, threats: [ZoneId]) {
  require @allows(threats)
  claim @total == old @total - Int(not threats.is_empty())
  claim every zone: ZoneId {
    @of_zone(zone) == (old self).of_zone(zone) - Int(threats.has(zone))
  }

  if threats.is_empty() { return }
  @total -= 1
  for zone in 0..@by_zone.size {
    if threats.has(zone) { @by_zone[zone] -= 1 }
  }
}
