// The second stage of resizing. Each variety that the old plan left out may plant a first copy.
import ./cutting
import ./exposure { is_no_worse, raises_no_count }
import ./headroom { Headroom }
import ./land { Land }
import ./plan { Plan, Planting }
import ./rescue
import ./rescue_choice
import ./resize_rules { keeps_the_rules }
import ./survey { PlotId, Positive, VarietyId }

// Gives each unplanted variety a turn, to plant a first copy and make its rescues. These turns only
// use up room, so no other variety needs another.
pub fn plant_the_unplanted(edit plan: Plan, edit land: Land, nearest: Plan) {
  claim terminates
  claim keeps_the_rules(old plan, plan, land.min_copy)
  claim if raises_no_count(nearest, old plan) { raises_no_count(nearest, plan) }

  var headroom = Headroom.new(nearest, plan)
  for variety in 0..plan.allotments.size {
    invariant keeps_the_rules(old plan, plan, land.min_copy)
    invariant if raises_no_count(nearest, old plan) { headroom.is_left(nearest, plan) }

    if not plan.allotments[variety].plantings.is_empty() { continue }
    first = best(plan, land, headroom, variety) else continue
    spec before = plan
    plant_first(edit plan, edit land, variety, first)
    proof exposure.counts_with_newcomer(before, plan, variety)

    // The forecast isn't proved, so `spend` checks where the variety really ended up.
    headroom.spend(exposure.threats(plan.allotments[variety].plantings, plan.survey.plots))
  }
}

fn plant_first(edit plan: Plan, edit land: Land, variety: VarietyId, first: Planting) {
  proved require variety < plan.allotments.size, plan.allotments[variety].plantings.is_empty()
  proved require first.tubers == min(plan.spare_seed(variety), land.min_copy)
  claim terminates
  claim keeps_the_rules(old plan, plan, land.min_copy)
  claim every id, allotment in plan.allotments {
    id == variety or is_no_worse((old plan).allotments[id], allotment, plan.survey.plots)
  }

  land.make_room(edit plan, first)

  // allow(slow-guard): this checks the choice, and the variety has no copies to go through.
  plan.add_copy(variety, first)
  land.record_new_copy(plan, variety)
  _ = rescue.make_rescues(edit plan, edit land, variety)
}

// The plot is permitted and suitable, and could make room for the unplanted variety's first copy.
pub spec fn has_room(plan: Plan, id: VarietyId, plot: PlotId, min_copy: Positive) -> Bool {
  variety = plan.survey.varieties[id]
  tubers = min(plan.allotments[id].reserved - variety.reserve, min_copy)
  plan.suitable[id].has(plot)
    and variety.permitted.has(plan.survey.plots[plot].community)
    and 0 < tubers <= cutting.room_for_rescue(plan, plot, min_copy)
}

// Returns each first copy that a plot could make room for, in the order of the sheet of plots.
pub fn choices(plan: Plan, land: Land, variety: VarietyId) -> List<Planting> {
  claim every first in result {
    first.plot < plan.survey.plots.size
      and first.tubers == min(plan.spare_seed(variety), land.min_copy)
  }

  // It begins with the first plot that has room, and is empty only if none has.
  claim if land.has_rooms_of(plan) {
    (result.is_empty() or has_room(plan, variety, result[0].plot, land.min_copy))
      and every plot in 0..(result.first()?.plot else plan.survey.plots.size) {
        not has_room(plan, variety, plot, land.min_copy)
      }
  }

  tubers = Positive.of(min(plan.spare_seed(variety), land.min_copy)) else return []
  var found = List<Planting>()
  for plot, room in land.rooms {
    if tubers <= room and plan.may_grow(variety, plot) { found.push(Planting { plot, tubers }) }
  }

  found
}

// Returns the most preferred choice that leaves the counts within the old plan's, once the variety
// has made its rescues.
fn best(plan: Plan, land: Land, headroom: Headroom, variety: VarietyId) -> Planting? {
  claim if result is some(first) { first.tubers == min(plan.spare_seed(variety), land.min_copy) }

  plots = plan.survey.plots
  var possible = choices(plan, land, variety)

  // No rescue gets out of a zone that has all of these plots, so this saves forecasting each.
  if not headroom.allows(exposure.threats(possible, plots)) { return none }

  possible.sort_by(
    first => (plots[first.plot].zones.size, cutting.from_others(plan, first), first.plot)
  )
  possible.first_where(first => headroom.allows(rescue_choice.forecast(plan, land, variety, first)))
}
