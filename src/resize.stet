// The stages that follow the exchanges when copies may change in size: rescues, first copies, and
// then topping up. `min_copy` is the fewest tubers worth planting as a copy.
import ./cutting { only_resizes }
import ./exposure { is_no_worse, is_saved, raises_no_count, saves_a_variety, total_threats }
import ./first_copy
import ./headroom { Headroom }
import ./leveling { Column }
import ./plan { CopyId, Move, Plan, Planting }
import ./land { Land }
import ./rescue_choice { Rescue }
import ./resize_rules { keeps_the_rules, only_adjusts, resizing_is_harmless }
import ./spread
import ./survey { PlotId, Positive, VarietyId }

// `nearest` is the old plan, and `plan` is what the exchanges made of it.
pub fn copies(edit plan: Plan, nearest: Plan, min_copy: Positive) {
  claim terminates
  claim keeps_the_rules(old plan, plan, min_copy)

  // The number of varieties that one zone's loss would wipe out never rises above the old plan's.
  claim if raises_no_count(nearest, old plan) { raises_no_count(nearest, plan) }

  var land = Land.new(plan, min_copy)
  rescue_all(edit plan, edit land)
  proof exposure.no_count_rises(old plan, plan)
  plant_the_unplanted(edit plan, edit land, nearest)

  spec planted = plan
  for variety in by_tubers_planted(plan) {
    invariant only_adjusts(planted, plan, min_copy)

    spec before = plan
    top_up(edit plan, variety, min_copy)
    proof resizing_is_harmless(before, plan, min_copy)
  }

  proof exposure.no_count_rises(planted, plan)
}

fn rescue_all(edit plan: Plan, edit land: Land) {
  claim terminates
  claim only_adjusts(old plan, plan, land.min_copy)

  // A copy that moves frees room for a variety that was stuck, so it takes several rounds.
  var is_improving = true
  while is_improving {
    invariant only_adjusts(old plan, plan, land.min_copy)

    // Each rescue removes a threat and adds none, so this ends.
    decreases total_threats(plan.allotments, (old plan).survey.plots) + Int(is_improving)

    spec before = plan
    is_improving = take_turns(edit plan, edit land)
    if is_improving {
      proof exposure.threats_fall(before, plan)
    }
  }
}

// Has each variety in turn make every rescue that it can. Returns whether there were any.
fn take_turns(edit plan: Plan, edit land: Land) -> Bool {
  claim terminates
  claim only_adjusts(old plan, plan, land.min_copy)
  claim if result { saves_a_variety(old plan, plan) } else { identical(plan, old plan) }

  var has_rescued = false
  for variety in 0..plan.allotments.size {
    if make_rescues(edit plan, edit land, variety) { has_rescued = true }
  }

  has_rescued
}

// Makes every rescue that the variety can. Returns whether there were any.
fn make_rescues(edit plan: Plan, edit land: Land, variety: VarietyId) -> Bool {
  claim terminates
  claim only_adjusts(old plan, plan, land.min_copy)
  claim if result { saves_a_variety(old plan, plan) } else { identical(plan, old plan) }

  var has_rescued = false
  while rescue_choice.best(plan, land, variety) is some(rescue) {
    invariant only_adjusts(old plan, plan, land.min_copy)
    invariant if has_rescued { saves_a_variety(old plan, plan) } else { identical(plan, old plan) }
    decreases total_threats(plan.allotments, (old plan).survey.plots)

    spec before = plan
    carry_out(edit plan, edit land, variety, rescue)
    proof exposure.threats_fall(before, plan)
    has_rescued = true
  }

  has_rescued
}

// Cuts what's needed for room and seed, and then adds or moves the copy.
fn carry_out(edit plan: Plan, edit land: Land, variety: VarietyId, rescue: Rescue) {
  claim only_adjusts(old plan, plan, land.min_copy) and saves_a_variety(old plan, plan)

  min_copy = land.min_copy
  Planting { plot, tubers } = rescue.arrival
  land.make_room(edit plan, rescue.arrival)
  match rescue.source {
    :new_copy => {
      cutting.cut(edit plan, plan.copies_of(variety), tubers - plan.spare_seed(variety), min_copy)
      proof resizing_is_harmless(old plan, plan, min_copy)
      add_safely(edit plan, variety, plot, min_copy)
      land.record_new_copy(plan, variety)
    }
    :moved_copy(index) => {
      id = CopyId { variety, index }
      leaving = plan.planting(id)
      cutting.cut(edit plan, [id], leaving.tubers - tubers, min_copy)
      proof resizing_is_harmless(old plan, plan, min_copy)
      move = Move { variety, index, tubers, from: leaving.plot, to: plot }
      spread.exchange_safely(edit plan, [move])
      land.record_move(move)
    }
  }
}

// The choice of a rescue isn't proved, so it's checked, here and in `add_copy`.
fn add_safely(edit plan: Plan, variety: VarietyId, plot: PlotId, min_copy: Positive) {
  require plan.allotments[variety].plantings.size < plan.survey.varieties[variety].copies
  claim only_adjusts(old plan, plan, min_copy) and saves_a_variety(old plan, plan)

  threats = exposure.threats(plan.allotments[variety].plantings, plan.survey.plots)
  if threats.all(zone => plan.survey.plots[plot].zones.has(zone)) {
    panic("a rescue gets its variety out of a zone")
  }

  plan.add_copy(variety, Planting { plot, tubers: min_copy })
  prove is_saved((old plan).allotments[variety], plan.allotments[variety], plan.survey.plots)
}

// Gives each unplanted variety a turn, to plant a first copy and make its rescues. These turns only
// use up room, so no other variety needs another.
fn plant_the_unplanted(edit plan: Plan, edit land: Land, nearest: Plan) {
  claim terminates
  claim keeps_the_rules(old plan, plan, land.min_copy)
  claim if raises_no_count(nearest, old plan) { raises_no_count(nearest, plan) }

  var headroom = Headroom.new(nearest, plan)
  for variety in 0..plan.allotments.size {
    invariant keeps_the_rules(old plan, plan, land.min_copy)
    invariant if raises_no_count(nearest, old plan) { headroom.is_left(nearest, plan) }

    if not plan.allotments[variety].plantings.is_empty() { continue }
    first = first_copy.best(plan, land, headroom, variety) else continue
    spec before = plan
    plant_first(edit plan, edit land, variety, first)
    proof exposure.counts_with_newcomer(before, plan, variety)

    // The forecast isn't proved, so `spend` checks where the variety really ended up.
    headroom.spend(exposure.threats(plan.allotments[variety].plantings, plan.survey.plots))
  }
}

fn plant_first(edit plan: Plan, edit land: Land, variety: VarietyId, first: Planting) {
  proved require variety < plan.allotments.size, plan.allotments[variety].plantings.is_empty()
  proved require first.tubers == min(plan.spare_seed(variety), land.min_copy)
  claim terminates
  claim keeps_the_rules(old plan, plan, land.min_copy)
  claim every id, allotment in plan.allotments {
    id == variety or is_no_worse((old plan).allotments[id], allotment, plan.survey.plots)
  }

  land.make_room(edit plan, first)
  proof resizing_is_harmless(old plan, plan, land.min_copy)
  plan.add_copy(variety, first)
  land.record_new_copy(plan, variety)
  _ = make_rescues(edit plan, edit land, variety)
}

fn by_tubers_planted(plan: Plan) -> List<VarietyId> {
  List<VarietyId>
    .filled_by(plan.allotments.size, id => id)
    .sorted_by(id => plan.allotments[id].planted())
}

// Plants the variety's spare seed in its smallest copies, as far as their plots have empty places.
fn top_up(edit plan: Plan, variety: VarietyId, min_copy: Positive) {
  claim only_resizes(old plan, plan, min_copy)

  own = plan.copies_of(variety)
  columns = own.map(id => {
    planting = plan.planting(id)
    Column { height: planting.tubers, room: plan.empty_places(planting.plot) }
  })

  for at, extra in leveling.shares(columns, plan.spare_seed(variety)) {
    cutting.resize_safely(edit plan, own[at], extra, min_copy)
  }
}
