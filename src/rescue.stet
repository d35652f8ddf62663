// The first stage of resizing. An exposed variety adds or moves a copy to get out of a zone, and
// copies are cut to raise the seed and the room.
import ./cutting
import ./exposure { is_saved, saves_a_variety, total_threats }
import ./land { Land }
import ./plan { CopyId, Move, Plan, Planting }
import ./rescue_choice { Rescue }
import ./resize_rules { only_adjusts, resizing_is_harmless }
import ./spread
import ./survey { PlotId, Positive, VarietyId }

pub fn rescue_all(edit plan: Plan, edit land: Land) {
  claim terminates
  claim only_adjusts(old plan, plan, land.min_copy)

  // A copy that moves frees room for a variety that was stuck, so it takes several rounds.
  var is_improving = true
  while is_improving {
    invariant only_adjusts(old plan, plan, land.min_copy)

    // Each rescue removes a threat and adds none, so this ends.
    decreases total_threats(plan.allotments, (old plan).survey.plots) + Int(is_improving)

    spec before = plan
    is_improving = take_turns(edit plan, edit land)
    if is_improving {
      proof exposure.threats_fall(before, plan)
    }
  }
}

// Has each variety in turn make every rescue that it can. Returns whether there were any.
pub fn take_turns(edit plan: Plan, edit land: Land) -> Bool {
  claim terminates
  claim only_adjusts(old plan, plan, land.min_copy)
  claim if result { saves_a_variety(old plan, plan) } else { identical(plan, old plan) }

  var has_rescued = false
  for variety in 0..plan.allotments.size {
    if make_rescues(edit plan, edit land, variety) { has_rescued = true }
  }

  has_rescued
}

// Makes every rescue that the variety can. Returns whether there were any.
pub fn make_rescues(edit plan: Plan, edit land: Land, variety: VarietyId) -> Bool {
  claim terminates
  claim only_adjusts(old plan, plan, land.min_copy)
  claim if result { saves_a_variety(old plan, plan) } else { identical(plan, old plan) }

  var has_rescued = false
  while rescue_choice.best(plan, land, variety) is some(rescue) {
    invariant only_adjusts(old plan, plan, land.min_copy)

    // The plan changes only by a rescue, and each rescue removes a threat.
    invariant if has_rescued { saves_a_variety(old plan, plan) } else { identical(plan, old plan) }
    decreases total_threats(plan.allotments, (old plan).survey.plots)

    spec before = plan
    carry_out(edit plan, edit land, variety, rescue)
    proof exposure.threats_fall(before, plan)
    has_rescued = true
  }

  has_rescued
}

// Cuts what's needed for room and seed, and then adds or moves the copy.
fn carry_out(edit plan: Plan, edit land: Land, variety: VarietyId, rescue: Rescue) {
  claim only_adjusts(old plan, plan, land.min_copy) and saves_a_variety(old plan, plan)

  min_copy = land.min_copy
  Planting { plot, tubers } = rescue.arrival
  land.make_room(edit plan, rescue.arrival)
  match rescue.source {
    :new_copy => {
      cutting.cut(edit plan, plan.copies_of(variety), tubers - plan.spare_seed(variety), min_copy)
      proof resizing_is_harmless(old plan, plan, min_copy)
      add_safely(edit plan, variety, plot, min_copy)
      land.record_new_copy(plan, variety)
    }
    :moved_copy(index) => {
      id = CopyId { variety, index }
      leaving = plan.planting(id)
      cutting.cut(edit plan, [id], leaving.tubers - tubers, min_copy)
      proof resizing_is_harmless(old plan, plan, min_copy)
      move = Move { variety, index, tubers, from: leaving.plot, to: plot }

      // allow(slow-guard): this checks the choice, and looks at only one variety's copies.
      spread.exchange_safely(edit plan, [move])
      land.record_move(move)
    }
  }
}

// The choice of a rescue isn't proved, so it's checked, here and in `add_copy`.
fn add_safely(edit plan: Plan, variety: VarietyId, plot: PlotId, min_copy: Positive) {
  require plan.allotments[variety].plantings.size < plan.survey.varieties[variety].copies
  claim only_adjusts(old plan, plan, min_copy) and saves_a_variety(old plan, plan)

  threats = exposure.threats(plan.allotments[variety].plantings, plan.survey.plots)
  if threats.all(zone => plan.survey.plots[plot].zones.has(zone)) {
    panic("a rescue gets its variety out of a zone")
  }

  // allow(slow-guard): this checks the choice, and goes through only the variety's own copies.
  plan.add_copy(variety, Planting { plot, tubers: min_copy })
}
