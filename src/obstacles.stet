// Says why a variety is still exposed, so that the growers know what to change.
import ./cutting
import ./first_copy
import ./plan { Plan }
import ./land { Land }
import ./survey { PlotId, Positive, VarietyId, ZoneId }

pub type Obstacle =
  | no_seed
  | one_tuber
  | one_copy_asked
  | too_little_seed
  | no_suitable_plot
  | needs_permission(communities: List<Text>)
  | no_room
  | other_zone(plot: Text)  // A copy would fit, but the search never trades one threat for another.
  | spare_seed(plot: Text)  // The old plan had no room for it, but the exchanges have left some.
  | raises_count(plot: Text)  // A first copy would fit, but the old plan's counts are a limit.

// What each obstacle tells the growers, about a copy outside the zone, or anywhere if there's none.
// `min_copy` is given in a resized plan, for a planted variety and for `raises_count`.
spec fn is_so(
  obstacle: Obstacle,
  plan: Plan,
  id: VarietyId,
  zone: ZoneId?,
  min_copy: Positive?,
) -> Bool {
  variety = plan.survey.varieties[id]
  plots = plan.survey.plots
  match obstacle {
    :no_seed => variety.stock == variety.reserve
    :one_tuber => variety.stock == variety.reserve + 1
    :one_copy_asked => variety.copies == 1
    :too_little_seed => min_copy is some(tubers)
      and plan.allotments[id].plantings.size == 1
      and cutting.seed_for_rescue(plan, id, tubers) < tubers
    :no_suitable_plot => every at in 0..plots.size { not would_help(plan, id, at, zone) }

    // None of these communities is permitted yet, each has a plot that would help, and no other
    // has.
    :needs_permission(communities) => communities.size > 0
      and (every community in communities {
        not variety.permitted.has(community) and any at, plot in plots {
          plot.community == community and would_help(plan, id, at, zone)
        }
      })
      and every at, plot in plots {
        if would_help(plan, id, at, zone) { communities.has(plot.community) }
      }

    :no_room => (any at in 0..plots.size { is_open(plan, id, at, zone) })
      and every at in 0..plots.size {
        if is_open(plan, id, at, zone) {
          not fits_a_copy(plan, id, at, min_copy) and not fits_spare_seed(plan, id, at, min_copy)
        }
      }

    // That the move would add a threat isn't proved. It's so if the search left no helpful move.
    :other_zone(name) => any at, plot in plots {
      plot.name == name and is_first_with_room(plan, id, at, zone, min_copy)
    }

    :spare_seed(name) => any at, plot in plots {
      plot.name == name and is_open(plan, id, at, zone) and fits_spare_seed(plan, id, at, min_copy)
    }

    // That a copy there would raise a count isn't proved. It's so if the variety had its turn.
    :raises_count(name) => min_copy is some(tubers) and any at, plot in plots {
      plot.name == name
        and first_copy.has_room(plan, id, at, tubers)
        and every earlier in 0..at { not first_copy.has_room(plan, id, earlier, tubers) }
    }
  }
}

spec fn would_help(plan: Plan, id: VarietyId, at: PlotId, zone: ZoneId?) -> Bool {
  plan.suitable[id].has(at)
    and plan.survey.plots[at].capacity > 0
    and if zone is some(lost) { not plan.survey.plots[at].zones.has(lost) } else { true }
}

spec fn is_open(plan: Plan, id: VarietyId, at: PlotId, zone: ZoneId?) -> Bool {
  would_help(plan, id, at, zone)
    and plan.survey.varieties[id].permitted.has(plan.survey.plots[at].community)
}

spec fn is_first_with_room(
  plan: Plan,
  id: VarietyId,
  at: PlotId,
  zone: ZoneId?,
  min_copy: Positive?,
) -> Bool {
  is_open(plan, id, at, zone) and fits_a_copy(plan, id, at, min_copy) and every earlier in 0..at {
    not (is_open(plan, id, earlier, zone) and fits_a_copy(plan, id, earlier, min_copy))
  }
}

spec fn fits_a_copy(plan: Plan, id: VarietyId, at: PlotId, min_copy: Positive?) -> Bool {
  plantings = plan.allotments[id].plantings
  if min_copy is some(tubers) {
    room = cutting.room_for_rescue(plan, at, tubers)
    tubers <= room
      or (plantings.size >= 2 and any planting in plantings { planting.tubers <= room })
  } else {
    any planting in plantings {
      plan.loads[at] + planting.tubers <= plan.survey.plots[at].capacity
    }
  }
}

spec fn fits_spare_seed(plan: Plan, id: VarietyId, at: PlotId, min_copy: Positive?) -> Bool {
  min_copy is none
    and plan.allotments[id].reserved > plan.survey.varieties[id].reserve
    and plan.loads[at] < plan.survey.plots[at].capacity
}

spec fn is_current(land: Land?, plan: Plan) -> Bool {
  if land is some(resized) { resized.has_rooms_of(plan) } else { true }
}

// If the plan was resized, pass its Land.
pub fn why_unplanted(plan: Plan, id: VarietyId, land: Land? = none) -> Obstacle {
  proved require is_current(land, plan)
  spec min_copy = land?.min_copy
  claim is_so(result, plan, id, none, if result is :raises_count(_) { min_copy } else { none })

  // Land isn't blamed if cutting could make room for a first copy.
  claim if min_copy is some(tubers) and result is not :raises_count(_) {
    every at in 0..plan.survey.plots.size { not first_copy.has_room(plan, id, at, tubers) }
  }

  // Nobody is sent to look for land when there's no seed to plant in it.
  claim (result is :no_seed) == is_so(:no_seed, plan, id, none, none)

  variety = plan.survey.varieties[id]
  if variety.stock == variety.reserve { return :no_seed }
  if land is some(resized) and first_copy.choices(plan, resized, id).first() is some(first) {
    return :raises_count(plan.survey.plots[first.plot].name)
  }

  why_not_in(plan, id, none, none)
}

// Says why the variety has no copy outside this zone. If the plan was resized, pass its Land.
pub fn why_confined(plan: Plan, id: VarietyId, zone: ZoneId, land: Land? = none) -> Obstacle {
  proved require is_current(land, plan)
  spec min_copy = land?.min_copy
  claim is_so(result, plan, id, zone, min_copy)

  // Nor when the variety would have only one copy, whatever land there was.
  claim (result is :one_tuber | :one_copy_asked)
    == (is_so(:one_tuber, plan, id, zone, min_copy)
      or is_so(:one_copy_asked, plan, id, zone, min_copy))
  claim if result is not :one_tuber | :one_copy_asked {
    (result is :too_little_seed) == is_so(:too_little_seed, plan, id, zone, min_copy)
  }

  variety = plan.survey.varieties[id]
  if variety.stock - variety.reserve == 1 { return :one_tuber }
  if variety.copies == 1 { return :one_copy_asked }
  if land is some(resized) and plan.allotments[id].plantings.size == 1 {
    if not cutting.can_raise_a_copy(plan, id, resized.min_copy) { return :too_little_seed }
  }

  why_not_in(plan, id, zone, land)
}

fn why_not_in(plan: Plan, id: VarietyId, zone: ZoneId?, land: Land?) -> Obstacle {
  proved require id < plan.allotments.size, is_current(land, plan)
  spec min_copy = land?.min_copy
  claim is_so(result, plan, id, zone, min_copy)
  claim result is not :no_seed | :one_tuber | :one_copy_asked | :too_little_seed | :raises_count(_)

  offers_spare_seed = land is none and plan.spare_seed(id) > 0
  var to_ask = Set<Text>(), is_any_permitted = false, roomy: PlotId? = none
  for plot_id, plot in plan.survey.plots {
    invariant is_any_permitted == any at in 0..plot_id { is_open(plan, id, at, zone) }
    invariant every at in 0..plot_id {
      if is_open(plan, id, at, zone) {
        not fits_spare_seed(plan, id, at, min_copy)
          and (roomy is not none or not fits_a_copy(plan, id, at, min_copy))
      } else {
        not would_help(plan, id, at, zone) or to_ask.has(plan.survey.plots[at].community)
      }
    }

    invariant if roomy is some(at) {
      at < plot_id and is_first_with_room(plan, id, at, zone, min_copy)
    }

    invariant every community in to_ask {
      not plan.survey.varieties[id].permitted.has(community) and any at in 0..plot_id {
        plan.survey.plots[at].community == community and would_help(plan, id, at, zone)
      }
    }

    is_lost = zone is some(lost) and plot.zones.has(lost)
    if plot.capacity == 0 or not plan.suitable[id].has(plot_id) or is_lost { continue }
    if not plan.may_grow(id, plot_id) {
      to_ask.add(plot.community)
      continue
    }

    if offers_spare_seed and plan.empty_places(plot_id) > 0 { return :spare_seed(plot.name) }
    if roomy is none and has_room_for_a_copy(plan, id, plot_id, land) { roomy = plot_id }
    is_any_permitted = true
  }

  if roomy is some(plot_id) { return :other_zone(plan.survey.plots[plot_id].name) }
  if is_any_permitted { return :no_room }
  if to_ask.is_empty() { :no_suitable_plot } else { :needs_permission(to_ask.keys()) }
}

fn has_room_for_a_copy(plan: Plan, id: VarietyId, at: PlotId, land: Land?) -> Bool {
  proved require is_current(land, plan)
  claim result == fits_a_copy(plan, id, at, land?.min_copy)

  plantings = plan.allotments[id].plantings
  resized = land else return plantings.any(planting => planting.tubers <= plan.empty_places(at))

  // A rescue never moves a lone copy, so however small that is, the room is for a new one.
  if plantings.size < 2 { return resized.min_copy <= resized.rooms[at] }
  plantings.any(planting => cutting.kept(planting, resized.min_copy) <= resized.rooms[at])
}
