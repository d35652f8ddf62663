// Cuts copies down to raise seed or room, but never below `min_copy`, the fewest tubers that are
// worth planting as a copy.
import ./leveling { Column }
import ./plan { CopyId, Plan, Planting }
import ./survey { Positive, VarietyId }

// Returns how many of a copy's tubers can't be cut.
pub fn kept(planting: Planting, min_copy: Positive) -> Positive { min(planting.tubers, min_copy) }

fn surplus(planting: Planting, min_copy: Positive) -> Size {
  planting.tubers - kept(planting, min_copy)
}

// Returns whether the variety's spare seed, and cutting its own copies, could supply another copy.
pub fn can_raise_a_copy(plan: Plan, variety: VarietyId, min_copy: Positive) -> Bool {
  cuttable = plan.allotments[variety].plantings.sum(planting => surplus(planting, min_copy))
  plan.spare_seed(variety) + cuttable >= min_copy
}

// Returns each plot's empty places, plus what cutting could free there.
pub fn rooms(plan: Plan, min_copy: Positive) -> List<Int> {
  var left: List<Int> = plan.survey.plots.map(plot => Int(plot.capacity))
  for allotment in plan.allotments {
    for planting in allotment.plantings { left[planting.plot] -= kept(planting, min_copy) }
  }

  left
}

// Turns this many tubers into spare seed, each from the largest of these copies, or from the first
// on a tie.
pub fn cut(edit plan: Plan, copies: [CopyId], tubers: Int, min_copy: Positive) {
  if tubers <= 0 { return }

  // Upside down, the largest copy is the lowest column.
  columns = copies.map(id => {
    planting = plan.planting(id)
    Column { height: -planting.tubers, room: surplus(planting, min_copy) }
  })

  for at, share in leveling.shares(columns, tubers) { plan.resize_copy(copies[at], -share) }
}
