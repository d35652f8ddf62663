// Says why a variety is still exposed, so that the growers know what to change. It's given the
// first reason that applies, in the order in which `why_unplanted` or `why_confined` tries them.
part obstacle_meanings

import ./cutting
import ./first_copy
import ./land { Land }
import ./plan { Plan }
import ./survey { PlotId, Positive, VarietyId, ZoneId }

pub type Obstacle =
  | no_seed
  | one_tuber
  | one_copy_asked
  | too_little_seed
  | raises_count(plot: Text)  // A first copy would fit, but the old plan's counts are a limit.
  | spare_seed(plot: Text)  // The old plan had no room for it, but the exchanges have left some.
  | other_zone(plot: Text)  // A copy would fit, but the search never trades one threat for another.
  | no_room
  | needs_permission(communities: List<Text>)
  | no_suitable_plot

// How the plan was made.
pub type Sizing = whole_copies | resized(Land)

// Where the variety needs a copy.
type Goal = anywhere | outside(ZoneId)

pub fn why_unplanted(plan: Plan, id: VarietyId, sizing: Sizing) -> Obstacle {
  proved require is_current(sizing, plan)
  proved require id < plan.allotments.size, plan.allotments[id].plantings.is_empty()
  claim is_so_of_unplanted(result, plan, id, sizing)

  // Land isn't blamed if cutting could make room for a first copy.
  claim if sizing is :resized(land) and result is not :raises_count(_) {
    every at in 0..plan.survey.plots.size { not first_copy.has_room(plan, id, at, land.min_copy) }
  }

  // Nobody is sent to look for land when there's no seed to plant in it.
  claim (result is :no_seed) == is_so_of_unplanted(:no_seed, plan, id, sizing)

  variety = plan.survey.varieties[id]
  plots = plan.survey.plots
  if variety.stock == variety.reserve { return :no_seed }
  if sizing is :resized(land) and first_copy.choices(plan, land, id).first() is some(first) {
    return :raises_count(plots[first.plot].name)
  }

  // A resized plan gets this reason too, for empty places that are too few for a first copy.
  if plot_for_spare_seed(plan, id, :anywhere) is some(at) { return :spare_seed(plots[at].name) }
  lack_of_land(plan, id, :anywhere)
}

// Says why the variety has no copy outside this zone.
pub fn why_confined(plan: Plan, id: VarietyId, zone: ZoneId, sizing: Sizing) -> Obstacle {
  proved require is_current(sizing, plan)
  claim is_so_of_confined(result, plan, id, zone, sizing)

  // Nobody is sent to look for land when the variety would have one copy, whatever land there was.
  claim (result is :one_tuber | :one_copy_asked)
    == (is_so_of_confined(:one_tuber, plan, id, zone, sizing)
      or is_so_of_confined(:one_copy_asked, plan, id, zone, sizing))
  claim if result is not :one_tuber | :one_copy_asked {
    (result is :too_little_seed) == is_so_of_confined(:too_little_seed, plan, id, zone, sizing)
  }

  variety = plan.survey.varieties[id]
  plots = plan.survey.plots
  goal: Goal = :outside(zone)
  if variety.stock - variety.reserve == 1 { return :one_tuber }
  if variety.copies == 1 { return :one_copy_asked }
  match sizing {
    :resized(land) => {
      is_lone = plan.allotments[id].plantings.size == 1
      if is_lone and not cutting.can_raise_a_copy(plan, id, land.min_copy) {
        return :too_little_seed
      }
    }
    :whole_copies => {
      if plot_for_spare_seed(plan, id, goal) is some(at) { return :spare_seed(plots[at].name) }
    }
  }

  if plot_for_a_copy(plan, id, goal, sizing) is some(at) { return :other_zone(plots[at].name) }
  lack_of_land(plan, id, goal)
}

// Returns the first usable plot with an empty place, if the variety has spare seed to put there.
fn plot_for_spare_seed(plan: Plan, id: VarietyId, goal: Goal) -> PlotId? {
  claim if result is some(at) {
    at < plan.survey.plots.size and is_open(plan, id, at, goal) and fits_spare_seed(plan, id, at)
  } else {
    has_no_room_for_spare_seed(plan, id, goal)
  }

  if plan.spare_seed(id) == 0 { return none }
  for at in 0..plan.survey.plots.size {
    if plan.empty_places(at) > 0 and is_usable(plan, id, at, goal) { return at }
  }

  none
}

// Returns the first usable plot with room for one of the variety's copies.
fn plot_for_a_copy(plan: Plan, id: VarietyId, goal: Goal, sizing: Sizing) -> PlotId? {
  proved require is_current(sizing, plan)
  claim if result is some(at) {
    at < plan.survey.plots.size and is_first_with_room(plan, id, at, goal, sizing)
  } else {
    has_no_room_for_a_copy(plan, id, goal, sizing, plan.survey.plots.size)
  }

  needed = room_needed(plan, id, sizing) else return none
  for at in 0..plan.survey.plots.size {
    invariant has_no_room_for_a_copy(plan, id, goal, sizing, at)

    room = match sizing {
      :whole_copies => Int(plan.empty_places(at))
      :resized(land) => land.rooms[at]
    }

    if needed <= room and is_usable(plan, id, at, goal) { return at }
  }

  none
}

// Returns the fewest tubers that a copy could arrive with, or none if there's no copy to send.
fn room_needed(plan: Plan, id: VarietyId, sizing: Sizing) -> Positive? {
  plantings = plan.allotments[id].plantings
  match sizing {
    :whole_copies => plantings.map(planting => planting.tubers).min()

    // A rescue never moves a lone copy, so however small that is, the room is for a new one.
    :resized(land) if plantings.size < 2 => land.min_copy
    :resized(land) => plantings.map(planting => cutting.kept(planting, land.min_copy)).min()
  }
}

// Gives one of the last three reasons, once no usable plot has been found to have room.
fn lack_of_land(plan: Plan, id: VarietyId, goal: Goal) -> Obstacle {
  proved require id < plan.allotments.size
  claim match result {
    :no_room => has_open_plot(plan, id, goal)
    :needs_permission(communities) => are_those_to_ask(communities, plan, id, goal)
    :no_suitable_plot => has_no_suitable_plot(plan, id, goal)
    else => false
  }

  var to_ask = Set<Text>()
  for plot_id, plot in plan.survey.plots {
    invariant every at in 0..plot_id {
      not would_help(plan, id, at, goal) or to_ask.has(plan.survey.plots[at].community)
    }

    invariant every community in to_ask {
      not plan.survey.varieties[id].permitted.has(community) and any at in 0..plot_id {
        plan.survey.plots[at].community == community and would_help(plan, id, at, goal)
      }
    }

    if not is_helpful(plan, id, plot_id, goal) { continue }
    if plan.may_grow(id, plot_id) { return :no_room }
    to_ask.add(plot.community)
  }

  if to_ask.is_empty() { :no_suitable_plot } else { :needs_permission(to_ask.keys()) }
}

// A copy there would meet the goal, given permission and room. A plot of capacity 0 is no plot.
fn is_helpful(plan: Plan, id: VarietyId, at: PlotId, goal: Goal) -> Bool {
  plot = plan.survey.plots[at]
  is_lost = goal is :outside(zone) and plot.zones.has(zone)
  plot.capacity > 0 and not is_lost and plan.suitable[id].has(at)
}

fn is_usable(plan: Plan, id: VarietyId, at: PlotId, goal: Goal) -> Bool {
  is_helpful(plan, id, at, goal) and plan.may_grow(id, at)
}
