// The last stage of resizing. Each variety plants its spare seed in the copies that it has.
import ./cutting { only_resizes }
import ./leveling { Column }
import ./plan { Plan }
import ./resize_rules { only_adjusts }
import ./survey { Positive, VarietyId }

// Gives each variety a turn, beginning with the one that has the fewest tubers planted.
pub fn top_up_all(edit plan: Plan, min_copy: Positive) {
  claim terminates
  claim only_adjusts(old plan, plan, min_copy)

  for variety in by_tubers_planted(plan) {
    invariant only_adjusts(old plan, plan, min_copy)

    top_up(edit plan, variety, min_copy)
  }
}

fn by_tubers_planted(plan: Plan) -> List<VarietyId> {
  List<VarietyId>
    .filled_by(plan.allotments.size, id => id)
    .sorted_by(id => plan.allotments[id].planted())
}

// Plants the variety's spare seed in its smallest copies, as far as their plots have empty places.
fn top_up(edit plan: Plan, variety: VarietyId, min_copy: Positive) {
  claim only_resizes(old plan, plan, min_copy)

  own = plan.copies_of(variety)
  columns = own.map(id => {
    planting = plan.planting(id)
    Column { height: planting.tubers, room: plan.empty_places(planting.plot) }
  })

  for at, extra in leveling.shares(columns, plan.spare_seed(variety)) {
    cutting.resize_safely(edit plan, own[at], extra, min_copy)
  }
}
