// Says why a variety is still exposed, so that the growers know what to change.
import ./plan { Allotment, Plan }
import ./survey { Plot, VarietyId, ZoneId }

pub type Obstacle =
  | no_seed
  | one_tuber
  | one_copy_asked
  | no_suitable_plot
  | needs_permission(communities: List<Text>)
  | no_room
  | other_zone(plot: Text)  // A copy would fit, but the search never trades one threat for another.
  | spare_seed(plot: Text)  // The old plan had no room for it, but the exchanges have left some.

pub fn why_unplanted(plan: Plan, id: VarietyId) -> Obstacle {
  variety = plan.survey.varieties[id]
  if variety.stock == variety.reserve { return :no_seed }
  why_not_in(plan, id, _ => true)
}

// Says why the variety has no copy outside this zone.
pub fn why_confined(plan: Plan, id: VarietyId, zone: ZoneId) -> Obstacle {
  variety = plan.survey.varieties[id]
  if variety.stock - variety.reserve == 1 { return :one_tuber }
  if variety.copies == 1 { return :one_copy_asked }
  why_not_in(plan, id, plot => not plot.zones.has(zone))
}

fn why_not_in(plan: Plan, id: VarietyId, would_help: fn(Plot) -> Bool) -> Obstacle {
  Allotment { plantings, reserved } = plan.allotments[id]
  has_spare_seed = reserved > plan.survey.varieties[id].reserve
  var to_ask = Set<Text>(), is_any_permitted = false, roomy: Text? = none
  for plot_id, plot in plan.survey.plots {
    if plot.capacity == 0 or not plan.suitable[id].has(plot_id) or not would_help(plot) { continue }
    if not plan.may_grow(id, plot_id) {
      to_ask.add(plot.community)
      continue
    }

    room = plot.capacity - plan.loads[plot_id]
    if has_spare_seed and room > 0 { return :spare_seed(plot.name) }
    if roomy is none and plantings.any(planting => planting.tubers <= room) { roomy = plot.name }
    is_any_permitted = true
  }

  if roomy is some(name) { return :other_zone(name) }
  if is_any_permitted { return :no_room }
  if to_ask.is_empty() { :no_suitable_plot } else { :needs_permission(to_ask.keys()) }
}
