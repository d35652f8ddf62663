// A variety's simplest way out of a zone, which is to move one whole copy into empty places.
import ./exposure { is_exposed }
import ./plan { Plan, Planting }
import ./survey { PlotId, VarietyId }

pub spec fn could_make_safe(plan: Plan, variety: VarietyId) -> Bool {
  any index in 0..plan.allotments[variety].plantings.size {
    any to in 0..plan.survey.plots.size {
      is_open(plan, variety, index, to) and makes_safe(plan, variety, index, to)
    }
  }
}

// The plot is permitted and suitable, has no copy of the variety, and has room for all of this one.
spec fn is_open(plan: Plan, variety: VarietyId, index: Size, to: PlotId) -> Bool {
  plantings = plan.allotments[variety].plantings
  plan.suitable[variety].has(to)
    and plan.survey.varieties[variety].permitted.has(plan.survey.plots[to].community)
    and (every planting in plantings { planting.plot != to })
    and plan.loads[to] + plantings[index].tubers <= plan.survey.plots[to].capacity
}

pub spec fn makes_safe(plan: Plan, variety: VarietyId, index: Size, to: PlotId) -> Bool {
  plantings = plan.allotments[variety].plantings
  moved = Planting { plot: to, tubers: plantings[index].tubers }
  not is_exposed(plantings.with_item_at(index, moved), plan.survey.plots)
}
