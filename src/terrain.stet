// Where each variety may grow and which plots each zone has, as sets of bits. The search for
// a chain and the choice of a rescue ask about these too often to go through lists of zones.
// Nothing is proved about the bits, so code whose answer is proved, such as single_move, uses the
// lists.
import bitset { BitSet }
import ./plan { Plan, Planting }
import ./survey { PlotId, VarietyId }

// No change to a plan changes its Terrain.
pub type Terrain {
  pub readonly allowed: List<BitSet>,  // the permitted, suitable plots, by variety
  zones_of: List<BitSet>,              // by plot
  plots_of: List<BitSet>,              // by zone
}

pub fn Terrain.new(plan: Plan) -> Terrain {
  survey = plan.survey
  var allowed = List.filled(survey.varieties.size, BitSet.new())
  for variety in 0..survey.varieties.size {
    for plot in 0..survey.plots.size {
      if plan.may_grow(variety, plot) { allowed[variety].add(plot) }
    }
  }

  var plots_of = List.filled(survey.zones.size, BitSet.new())
  for id, plot in survey.plots {
    for zone in plot.zones { plots_of[zone].add(id) }
  }

  Terrain { allowed, zones_of: survey.plots.map(plot => BitSet.of(plot.zones)), plots_of }
}

// Returns the zones whose loss would wipe out a variety with these plantings.
pub fn Terrain.threats(self, plantings: [Planting]) -> BitSet {
  first = plantings.first() else return BitSet.new()
  var zones = copy @zones_of[first.plot]
  for planting in plantings[1..] { zones.retain_all(@zones_of[planting.plot]) }
  zones
}

// Returns how many of these zones the plot is in.
pub fn Terrain.count_at(self, plot: PlotId, zones: BitSet) -> Size {
  zones.count_shared(@zones_of[plot])
}

// Returns the allowed plots that the planting at `index` could move to, if there were room, without
// exposing its variety to a new zone or joining another of its copies.
pub fn Terrain.destinations(
  self,
  variety: VarietyId,
  plantings: [Planting],
  index: Size,
) -> BitSet {
  var plots = copy @allowed[variety]

  // The zones that the variety survives only because of this planting.
  var guarded = @zones_of[plantings[index].plot].complement(@plots_of.size)
  for at, planting in plantings {
    plots.remove(planting.plot)
    if at != index { guarded.retain_all(@zones_of[planting.plot]) }
  }

  for zone in guarded.iter() { plots.remove_all(@plots_of[zone]) }
  plots
}
