// Cuts copies down to raise seed or room, but never below `min_copy`, the fewest tubers that are
// worth planting as a copy.
import ./leveling { Column }
import ./plan { CopyId, Plan, Planting }
import ./survey { Positive, VarietyId }

// Returns how many of a copy's tubers can't be cut.
pub fn kept(planting: Planting, min_copy: Positive) -> Positive { min(planting.tubers, min_copy) }

fn surplus(planting: Planting, min_copy: Positive) -> Size {
  planting.tubers - kept(planting, min_copy)
}

// Returns whether the variety's spare seed, and cutting its own copies, could supply another copy.
pub fn can_raise_a_copy(plan: Plan, variety: VarietyId, min_copy: Positive) -> Bool {
  cuttable = plan.allotments[variety].plantings.sum(planting => surplus(planting, min_copy))
  plan.spare_seed(variety) + cuttable >= min_copy
}

// Returns each plot's empty places, plus what cutting could free there.
pub fn rooms(plan: Plan, min_copy: Positive) -> List<Int> {
  var left: List<Int> = plan.survey.plots.map(plot => Int(plot.capacity))
  for allotment in plan.allotments {
    for planting in allotment.plantings { left[planting.plot] -= kept(planting, min_copy) }
  }

  left
}

// Every copy stays where it was, and none is cut below `min_copy`.
pub spec fn only_resizes(before: Plan, after: Plan, min_copy: Positive) -> Bool {
  identical(after.survey, before.survey)
    and identical(after.suitable, before.suitable)
    and every id, allotment in after.allotments {
      is_resized(before.allotments[id].plantings, allotment.plantings, min_copy)
    }
}

pub spec fn is_resized(before: [Planting], after: [Planting], min_copy: Positive) -> Bool {
  after.size == before.size and every index, planting in after {
    planting.plot == before[index].plot and planting.tubers >= min(before[index].tubers, min_copy)
  }
}

// Turns this many tubers into spare seed, each from the largest of these copies, or from the first
// on a tie.
pub fn cut(edit plan: Plan, copies: [CopyId], tubers: Int, min_copy: Positive) {
  claim only_resizes(old plan, plan, min_copy)

  if tubers <= 0 { return }

  // Upside down, the largest copy is the lowest column.
  columns = copies.map(id => {
    planting = plan.planting(id)
    Column { height: -planting.tubers, room: surplus(planting, min_copy) }
  })

  for at, share in leveling.shares(columns, tubers) {
    invariant only_resizes(old plan, plan, min_copy)

    resize_safely(edit plan, copies[at], -share, min_copy)
  }
}

// The shares that leveling works out aren't proved, so they're checked, here and in `resize_copy`.
pub fn resize_safely(edit plan: Plan, id: CopyId, extra: Int, min_copy: Positive) {
  require -extra <= surplus(plan.planting(id), min_copy)
  claim only_resizes(old plan, plan, min_copy)

  plan.resize_copy(id, extra)
}
