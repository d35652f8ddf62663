// What each obstacle tells the growers, as the claims state it.
part of obstacles

spec fn is_so_of_unplanted(obstacle: Obstacle, plan: Plan, id: VarietyId, sizing: Sizing) -> Bool {
  variety = plan.survey.varieties[id]
  match obstacle {
    :no_seed => variety.stock == variety.reserve

    // That a copy there would raise a count isn't proved. It's so if the variety had its turn.
    :raises_count(name) => sizing is :resized(land) and any at, plot in plan.survey.plots {
      plot.name == name
        and first_copy.has_room(plan, id, at, land.min_copy)
        and every earlier in 0..at { not first_copy.has_room(plan, id, earlier, land.min_copy) }
    }

    :spare_seed(name) => names_room_for_spare_seed(name, plan, id, :anywhere)
    :no_room =>
      has_open_plot(plan, id, :anywhere) and has_no_room_for_spare_seed(plan, id, :anywhere)
    :needs_permission(communities) => are_those_to_ask(communities, plan, id, :anywhere)
    :no_suitable_plot => has_no_suitable_plot(plan, id, :anywhere)
    :one_tuber | :one_copy_asked | :too_little_seed | :other_zone(_) => false
  }
}

spec fn is_so_of_confined(
  obstacle: Obstacle,
  plan: Plan,
  id: VarietyId,
  zone: ZoneId,
  sizing: Sizing,
) -> Bool {
  variety = plan.survey.varieties[id]
  goal: Goal = :outside(zone)
  match obstacle {
    :one_tuber => variety.stock == variety.reserve + 1
    :one_copy_asked => variety.copies == 1
    :too_little_seed => sizing is :resized(land)
      and plan.allotments[id].plantings.size == 1
      and cutting.seed_for_rescue(plan, id, land.min_copy) < land.min_copy
    :spare_seed(name) => sizing is :whole_copies and names_room_for_spare_seed(name, plan, id, goal)

    // That the move would add a threat isn't proved. It's so if the search left no helpful move.
    :other_zone(name) => any at, plot in plan.survey.plots {
      plot.name == name and is_first_with_room(plan, id, at, goal, sizing)
    }

    :no_room => has_open_plot(plan, id, goal)
      and has_no_room_for_a_copy(plan, id, goal, sizing, plan.survey.plots.size)
      and (sizing is :resized(_) or has_no_room_for_spare_seed(plan, id, goal))
    :needs_permission(communities) => are_those_to_ask(communities, plan, id, goal)
    :no_suitable_plot => has_no_suitable_plot(plan, id, goal)
    :no_seed | :raises_count(_) => false
  }
}

spec fn is_current(sizing: Sizing, plan: Plan) -> Bool {
  if sizing is :resized(land) { land.has_rooms_of(plan) } else { true }
}

spec fn would_help(plan: Plan, id: VarietyId, at: PlotId, goal: Goal) -> Bool {
  plan.suitable[id].has(at)
    and plan.survey.plots[at].capacity > 0
    and if goal is :outside(zone) { not plan.survey.plots[at].zones.has(zone) } else { true }
}

spec fn has_no_suitable_plot(plan: Plan, id: VarietyId, goal: Goal) -> Bool {
  every at in 0..plan.survey.plots.size { not would_help(plan, id, at, goal) }
}

// None of these communities is permitted yet, each has a plot that would help, and no other has.
spec fn are_those_to_ask(communities: [Text], plan: Plan, id: VarietyId, goal: Goal) -> Bool {
  communities.size > 0
    and (every community in communities {
      not plan.survey.varieties[id].permitted.has(community) and any at, plot in plan.survey.plots {
        plot.community == community and would_help(plan, id, at, goal)
      }
    })
    and every at, plot in plan.survey.plots {
      if would_help(plan, id, at, goal) { communities.has(plot.community) }
    }
}

spec fn is_open(plan: Plan, id: VarietyId, at: PlotId, goal: Goal) -> Bool {
  would_help(plan, id, at, goal)
    and plan.survey.varieties[id].permitted.has(plan.survey.plots[at].community)
}

spec fn has_open_plot(plan: Plan, id: VarietyId, goal: Goal) -> Bool {
  any at in 0..plan.survey.plots.size { is_open(plan, id, at, goal) }
}

spec fn fits_spare_seed(plan: Plan, id: VarietyId, at: PlotId) -> Bool {
  plan.allotments[id].reserved > plan.survey.varieties[id].reserve
    and plan.loads[at] < plan.survey.plots[at].capacity
}

spec fn names_room_for_spare_seed(name: Str, plan: Plan, id: VarietyId, goal: Goal) -> Bool {
  any at, plot in plan.survey.plots {
    plot.name == name and is_open(plan, id, at, goal) and fits_spare_seed(plan, id, at)
  }
}

spec fn has_no_room_for_spare_seed(plan: Plan, id: VarietyId, goal: Goal) -> Bool {
  every at in 0..plan.survey.plots.size {
    not (is_open(plan, id, at, goal) and fits_spare_seed(plan, id, at))
  }
}

spec fn fits_a_copy(plan: Plan, id: VarietyId, at: PlotId, sizing: Sizing) -> Bool {
  plantings = plan.allotments[id].plantings
  match sizing {
    :whole_copies => any planting in plantings {
      plan.loads[at] + planting.tubers <= plan.survey.plots[at].capacity
    }

    :resized(land) => {
      room = cutting.room_for_rescue(plan, at, land.min_copy)
      land.min_copy <= room
        or (plantings.size >= 2 and any planting in plantings { planting.tubers <= room })
    }
  }
}

spec fn is_first_with_room(
  plan: Plan,
  id: VarietyId,
  at: PlotId,
  goal: Goal,
  sizing: Sizing,
) -> Bool {
  is_open(plan, id, at, goal)
    and fits_a_copy(plan, id, at, sizing)
    and has_no_room_for_a_copy(plan, id, goal, sizing, at)
}

// This is about the first `count` plots.
spec fn has_no_room_for_a_copy(
  plan: Plan,
  id: VarietyId,
  goal: Goal,
  sizing: Sizing,
  count: Int,
) -> Bool {
  every at in 0..count {
    not (is_open(plan, id, at, goal) and fits_a_copy(plan, id, at, sizing))
  }
}
