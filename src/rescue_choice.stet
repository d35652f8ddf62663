// Chooses how a variety gets out of a zone, when copies may be added or cut.
import ./cutting
import ./land { Land }
import ./plan { Plan, Planting }
import ./survey { PlotId, VarietyId, ZoneId }

// A copy that moves is first cut to the arrival's tubers.
pub data Rescue { source: Source, arrival: Planting }
pub type Source = new_copy | moved_copy(index: Size)

pub fn best(plan: Plan, land: Land, variety: VarietyId) -> Rescue? {
  has_seed = cutting.can_raise_a_copy(plan, variety, land.min_copy)
  best_from(plan.allotments[variety].plantings, has_seed, plan, land, variety)
}

// Returns the zones that an unplanted variety would be exposed to, if it planted this first copy
// and then made every rescue that it could. That needs no copy of the plan, since no rescue goes to
// a plot that the variety has been in, and the others' room wouldn't change.
pub fn forecast(plan: Plan, land: Land, variety: VarietyId, first: Planting) -> List<ZoneId> {
  var plantings: List<Planting> = [first]

  // Each rescue gets it out of at least one of the first plot's zones.
  for _ in plan.survey.plots[first.plot].zones {
    // None of its copies is large enough to cut.
    seed = plan.spare_seed(variety) - plantings.sum(planting => planting.tubers)
    rescue = best_from(plantings, seed >= land.min_copy, plan, land, variety) else break
    match rescue.source {
      :new_copy => plantings.push(rescue.arrival)
      :moved_copy(index) => plantings[index] = rescue.arrival
    }
  }

  land.terrain.threats(plantings).list()
}

// The variety is taken to have these plantings, whatever the plan says.
fn best_from(
  plantings: [Planting],
  has_seed: Bool,
  plan: Plan,
  land: Land,
  variety: VarietyId,
) -> Rescue? {
  terrain = land.terrain
  threats = terrain.threats(plantings)
  if threats.is_empty() { return none }

  var sources = List<Source>()
  if has_seed and plantings.size < plan.survey.varieties[variety].copies { sources.push(:new_copy) }
  if plantings.size >= 2 {
    for index in 0..plantings.size { sources.push(:moved_copy(index)) }
  }

  // A plot that leaves more zones than this is no use. That rules out those that have a copy.
  var most_left = threats.count() - 1, possible = List<(Rank, Rescue)>()
  for source in sources {
    (tubers, plots) = match source {
      :new_copy => (land.min_copy, copy terrain.allowed[variety])
      :moved_copy(index) => (
        cutting.kept(plantings[index], land.min_copy),
        terrain.destinations(variety, plantings, index),
      )
    }

    for plot in plots.iter() {
      zones_left = terrain.count_at(plot, threats)
      if zones_left > most_left or land.rooms[plot] < tubers { continue }
      most_left = zones_left
      rescue = Rescue { source, arrival: Planting { plot, tubers } }
      possible.push((rank(plan, plantings, rescue, zones_left), rescue))
    }
  }

  possible.min_by(((rank, _)) => rank)?.1
}

// The lowest is preferred, and the fields are compared in order.
data Rank {
  zones_left: Int,
  is_move: Bool,
  cut_from_others: Int,
  to: PlotId,
  leaving: (Size, PlotId) = (0, 0),  // the moving copy's size before it's cut, and its plot
}

Rank is Ordered

fn rank(plan: Plan, plantings: [Planting], rescue: Rescue, zones_left: Int) -> Rank {
  to = rescue.arrival.plot
  cut_from_others = cutting.from_others(plan, rescue.arrival)
  match rescue.source {
    :new_copy => Rank { zones_left, is_move: false, cut_from_others, to }
    :moved_copy(index) => {
      Planting { plot, tubers } = plantings[index]
      Rank { zones_left, is_move: true, cut_from_others, to, leaving: (tubers, plot) }
    }
  }
}
