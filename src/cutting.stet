// Cuts copies down to raise seed or room, but never below `min_copy`, the fewest tubers that are
// worth planting as a copy.
import ./leveling { Column }
import ./plan { Allotment, CopyId, Plan, Planting }
import ./survey { PlotId, Positive, VarietyId }

// Returns how many of a copy's tubers can't be cut.
pub fn kept(planting: Planting, min_copy: Positive) -> Positive { min(planting.tubers, min_copy) }

fn surplus(planting: Planting, min_copy: Positive) -> Size {
  planting.tubers - kept(planting, min_copy)
}

// Returns how many tubers have to be cut from the other copies in its plot, for this one to fit.
pub fn from_others(plan: Plan, arrival: Planting) -> Size {
  max(arrival.tubers - plan.empty_places(arrival.plot), 0)
}

// The variety's spare seed, plus what cutting its own copies could free.
pub spec fn seed_for_rescue(plan: Plan, variety: VarietyId, min_copy: Positive) -> Int {
  plan.allotments[variety].reserved
    - plan.survey.varieties[variety].reserve
    + plan.allotments[variety].plantings.sum(planting => max(planting.tubers - min_copy, 0))
}

// The plot's empty places, plus what cutting the copies there could free.
pub spec fn room_for_rescue(plan: Plan, plot: PlotId, min_copy: Positive) -> Int {
  plan.survey.plots[plot].capacity - plan.loads[plot] + cuttable_in(plan.allotments, plot, min_copy)
}

spec fn cuttable_in(allotments: [Allotment], plot: Int, min_copy: Positive) -> Int {
  allotments.sum(allotment => cuttable_share(allotment.plantings, plot, min_copy))
}

spec fn cuttable_share(plantings: [Planting], plot: Int, min_copy: Positive) -> Int {
  plantings.sum(planting => if planting.plot == plot {
    max(planting.tubers - min_copy, 0)
  } else {
    0
  })
}

pub fn can_raise_a_copy(plan: Plan, variety: VarietyId, min_copy: Positive) -> Bool {
  claim result == (seed_for_rescue(plan, variety, min_copy) >= min_copy)

  cuttable = plan.allotments[variety].plantings.sum(planting => surplus(planting, min_copy))
  plan.spare_seed(variety) + cuttable >= min_copy
}

pub fn rooms(plan: Plan, min_copy: Positive) -> List<Int> {
  claim result.size == plan.survey.plots.size
  claim every id, room in result { room == room_for_rescue(plan, id, min_copy) }

  var found = List<Int>.filled_by(plan.survey.plots.size, plot => plan.empty_places(plot))
  for done, allotment in plan.allotments {
    for at, planting in allotment.plantings {
      invariant every id, room in found {
        room
          == plan.survey.plots[id].capacity
            - plan.loads[id]
            + cuttable_in(plan.allotments[..done], id, min_copy)
            + cuttable_share(allotment.plantings[..at], id, min_copy)
      }

      found[planting.plot] += surplus(planting, min_copy)
    }
  }

  found
}

// Every copy stays where it was, and none is cut below `min_copy`.
pub spec fn only_resizes(before: Plan, after: Plan, min_copy: Positive) -> Bool {
  identical(after.survey, before.survey)
    and identical(after.suitable, before.suitable)
    and every id, allotment in after.allotments {
      is_resized(before.allotments[id].plantings, allotment.plantings, min_copy)
    }
}

pub spec fn is_resized(before: [Planting], after: [Planting], min_copy: Positive) -> Bool {
  after.size == before.size and every index, planting in after {
    planting.plot == before[index].plot and planting.tubers >= min(before[index].tubers, min_copy)
  }
}

// Turns this many tubers into spare seed, each from the largest of these copies, or from the first
// on a tie.
pub fn cut(edit plan: Plan, copies: [CopyId], tubers: Int, min_copy: Positive) {
  claim only_resizes(old plan, plan, min_copy)

  if tubers <= 0 { return }

  // Upside down, the largest copy is the lowest column.
  columns = copies.map(id => {
    planting = plan.planting(id)
    Column { height: -planting.tubers, room: surplus(planting, min_copy) }
  })

  for at, share in leveling.shares(columns, tubers) {
    resize_safely(edit plan, copies[at], -share, min_copy)
  }
}

// The shares that leveling works out aren't proved, so they're checked, here and in `resize_copy`.
pub fn resize_safely(edit plan: Plan, id: CopyId, extra: Int, min_copy: Positive) {
  require -extra <= surplus(plan.planting(id), min_copy)
  claim only_resizes(old plan, plan, min_copy)

  plan.resize_copy(id, extra)
}
