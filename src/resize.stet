// The stages that follow the exchanges when copies may change in size.
import ./leveling { Column }
import ./plan { Plan }
import ./survey { VarietyId }

pub fn copies(edit plan: Plan) {
  for variety in by_tubers_planted(plan) { top_up(edit plan, variety) }
}

fn by_tubers_planted(plan: Plan) -> List<VarietyId> {
  List<VarietyId>
    .filled_by(plan.allotments.size, id => id)
    .sorted_by(id => plan.allotments[id].planted())
}

// Plants the variety's spare seed in its smallest copies, as far as their plots have empty places.
fn top_up(edit plan: Plan, variety: VarietyId) {
  own = plan.copies_of(variety)
  columns = own.map(id => {
    planting = plan.planting(id)
    Column { height: planting.tubers, room: plan.empty_places(planting.plot) }
  })

  for at, extra in leveling.shares(columns, plan.spare_seed(variety)) {
    plan.resize_copy(own[at], extra)
  }
}
