// Chooses where a variety that the old plan left out plants its first copy.
import ./cutting
import ./exposure
import ./headroom { Headroom }
import ./plan { Plan, Planting }
import ./land { Land }
import ./rescue_choice
import ./survey { PlotId, Positive, VarietyId }

// The plot is permitted and suitable, and could make room for the unplanted variety's first copy.
pub spec fn has_room(plan: Plan, id: VarietyId, plot: PlotId, min_copy: Positive) -> Bool {
  variety = plan.survey.varieties[id]
  tubers = min(plan.allotments[id].reserved - variety.reserve, min_copy)
  plan.suitable[id].has(plot)
    and variety.permitted.has(plan.survey.plots[plot].community)
    and 0 < tubers <= cutting.room_for_rescue(plan, plot, min_copy)
}

// Returns each first copy that a plot could make room for, in the order of the sheet of plots.
pub fn choices(plan: Plan, land: Land, variety: VarietyId) -> List<Planting> {
  claim every first in result {
    first.plot < plan.survey.plots.size
      and first.tubers == min(plan.spare_seed(variety), land.min_copy)
  }

  // It begins with the first plot that has room, and is empty only if none has.
  claim if land.has_rooms_of(plan) {
    (result.is_empty() or has_room(plan, variety, result[0].plot, land.min_copy))
      and every plot in 0..(result.first()?.plot else plan.survey.plots.size) {
        not has_room(plan, variety, plot, land.min_copy)
      }
  }

  tubers = Positive.of(min(plan.spare_seed(variety), land.min_copy)) else return []
  var found = List<Planting>()
  for plot, room in land.rooms {
    if tubers <= room and plan.may_grow(variety, plot) { found.push(Planting { plot, tubers }) }
  }

  found
}

// Returns the most preferred choice that leaves the counts within the old plan's, once the variety
// has made its rescues.
pub fn best(plan: Plan, land: Land, headroom: Headroom, variety: VarietyId) -> Planting? {
  claim if result is some(first) { first.tubers == min(plan.spare_seed(variety), land.min_copy) }

  plots = plan.survey.plots
  var possible = choices(plan, land, variety)

  // No rescue gets out of a zone that has all of these plots, so this saves forecasting each.
  if not headroom.allows(exposure.threats(possible, plots)) { return none }

  possible.sort_by(
    first => (plots[first.plot].zones.size, cutting.from_others(plan, first), first.plot)
  )
  possible.first_where(first => headroom.allows(rescue_choice.forecast(plan, land, variety, first)))
}
