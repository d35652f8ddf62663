// The stages that follow the exchanges when copies may change in size.
import ./cutting
import ./leveling { Column }
import ./plan { CopyId, Move, Plan, Planting }
import ./rescue { Land, Rescue }
import ./spread
import ./survey { PlotId, Positive, VarietyId }

// `min_copy` is the fewest tubers worth planting as a copy.
pub fn copies(edit plan: Plan, min_copy: Positive) {
  // A copy that moves frees room for a variety that was stuck, so it takes several rounds.
  var land = Land.new(plan, min_copy)
  while take_turns(edit plan, edit land) {}

  for variety in by_tubers_planted(plan) { top_up(edit plan, variety) }
}

// Has each variety in turn make every rescue that it can. Returns whether there were any.
fn take_turns(edit plan: Plan, edit land: Land) -> Bool {
  var has_rescued = false
  for variety in 0..plan.allotments.size {
    while land.best_rescue(plan, variety) is some(rescue) {
      make(edit plan, land, variety, rescue)
      land.record(plan, variety, rescue)
      has_rescued = true
    }
  }

  has_rescued
}

fn make(edit plan: Plan, land: Land, variety: VarietyId, rescue: Rescue) {
  Planting { plot, tubers } = rescue.arrival()
  cutting.cut(edit plan, land.residents[plot], tubers - plan.empty_places(plot), land.min_copy)
  match rescue {
    :add(_) => add_copy(edit plan, variety, plot, land.min_copy)
    :move(move) => move_copy(edit plan, move, land.min_copy)
  }
}

fn add_copy(edit plan: Plan, variety: VarietyId, plot: PlotId, min_copy: Positive) {
  own = plan.copies_of(variety)
  cutting.cut(edit plan, own, min_copy - plan.spare_seed(variety), min_copy)
  plan.add_copy(variety, Planting { plot, tubers: min_copy })
}

fn move_copy(edit plan: Plan, move: Move, min_copy: Positive) {
  id = CopyId { variety: move.variety, index: move.index }
  cutting.cut(edit plan, [id], plan.planting(id).tubers - move.tubers, min_copy)
  spread.exchange_safely(edit plan, [move])
}

fn by_tubers_planted(plan: Plan) -> List<VarietyId> {
  List<VarietyId>
    .filled_by(plan.allotments.size, id => id)
    .sorted_by(id => plan.allotments[id].planted())
}

// Plants the variety's spare seed in its smallest copies, as far as their plots have empty places.
fn top_up(edit plan: Plan, variety: VarietyId) {
  own = plan.copies_of(variety)
  columns = own.map(id => {
    planting = plan.planting(id)
    Column { height: planting.tubers, room: plan.empty_places(planting.plot) }
  })

  for at, extra in leveling.shares(columns, plan.spare_seed(variety)) {
    plan.resize_copy(own[at], extra)
  }
}
