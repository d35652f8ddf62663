// The new placement stage, which exchanges plantings until it finds no more that help.
import ./exposure {
  exposed_count, is_exposed, is_no_worse, is_saved, saves_a_variety, total_threats, wiped_out_count,
}
import ./plan { Allotment, Move, Plan, is_moved }
import ./search { Search }
import ./single_move
import ./survey { Plot, VarietyId, ZoneId }

// The variety keeps its reserve and the size of each copy, and survives every zone that it did.
spec fn is_unharmed(before: Allotment, after: Allotment, plots: [Plot]) -> Bool {
  after.reserved == before.reserved
    and after.plantings.size == before.plantings.size
    and (every index, planting in after.plantings {
      planting.tubers == before.plantings[index].tubers
    })
    and is_no_worse(before, after, plots)
}

pub spec fn harms_no_variety(before: Plan, after: Plan) -> Bool {
  identical(after.survey, before.survey)
    and identical(after.suitable, before.suitable)
    and every id, allotment in after.allotments {
      is_unharmed(before.allotments[id], allotment, before.survey.plots)
    }
}

pub fn across_zones(nearest: Plan) -> Plan {
  claim terminates
  claim harms_no_variety(nearest, result)

  // The number of varieties that one zone's loss would wipe out never rises.
  claim every zone: ZoneId {
    wiped_out_count(result, zone) <= wiped_out_count(nearest, zone)
  } by {
    exposure.count_never_rises(nearest.allotments, result.allotments, nearest.survey.plots, zone)
  }

  // Nor does the number that are exposed to any zone.
  claim exposed_count(result) <= exposed_count(nearest) by {
    exposure.total_never_rises(nearest.allotments, result.allotments, nearest.survey.plots)
  }

  // The old plan is kept unless the new one saves some variety from some zone.
  claim result.allotments == nearest.allotments or saves_a_variety(nearest, result)

  // A lone copy can shed a threat but is usually still exposed, so it only gets room that's left.
  planted = by_size(nearest)
  several = planted.filter(id => nearest.allotments[id].plantings.size > 1)
  lone = planted.filter(id => nearest.allotments[id].plantings.size == 1)

  // One exchange can clear the way for a variety that was stuck, so it takes several passes.
  var plan = nearest, search = Search.new(nearest), is_improving = true
  while is_improving {
    // Harmless exchanges add up to a harmless whole, so it would be safe to stop after any of them.
    invariant harms_no_variety(nearest, plan)

    // Each exchange removes a threat and adds none, so this ends.
    decreases total_threats(plan.allotments, nearest.survey.plots) + Int(is_improving)

    spec before = plan
    is_improving =
      take_turns(edit plan, edit search, several) or take_turns(edit plan, edit search, lone)
    if is_improving {
      proof exposure.threats_fall(before, plan)
    }
  }

  plan
}

// Gives each variety a turn. Returns whether anything moved.
fn take_turns(edit plan: Plan, edit search: Search, varieties: [VarietyId]) -> Bool {
  claim terminates
  claim harms_no_variety(old plan, plan)
  claim if result { saves_a_variety(old plan, plan) } else { identical(plan, old plan) }

  var has_moved = false
  for variety in varieties {
    if take_turn(edit plan, edit search, variety) { has_moved = true }
  }

  has_moved
}

// Gets the variety out of as many zones as it can. Returns whether anything moved.
fn take_turn(edit plan: Plan, edit search: Search, variety: VarietyId) -> Bool {
  claim terminates
  claim harms_no_variety(old plan, plan)
  claim if result { saves_a_variety(old plan, plan) } else { identical(plan, old plan) }

  // If one move into empty places would make it safe, it ends safe. No later turn harms it.
  claim if single_move.could_make_safe(old plan, variety) {
    not is_exposed(plan.allotments[variety].plantings, plan.survey.plots)
  }

  var has_moved = false
  while search.find_exchange(plan, variety) is some(moves) {
    // The proof is found without this, but only by a much longer search.
    invariant if has_moved { saves_a_variety(old plan, plan) } else { identical(plan, old plan) }
    invariant if has_moved and single_move.could_make_safe(old plan, variety) {
      not is_exposed(plan.allotments[variety].plantings, plan.survey.plots)
    }

    decreases total_threats(plan.allotments, (old plan).survey.plots)

    spec before = plan

    // allow(slow-guard): an exchange has only a few moves.
    exchange_safely(edit plan, moves)
    proof exposure.threats_fall(before, plan)
    search.record(plan, moves)
    has_moved = true
  }

  has_moved
}

// Room outside a zone may be scarce, and it saves the most varieties if those with the smallest
// plantings get it first.
fn by_size(plan: Plan) -> List<VarietyId> {
  var planted = List<VarietyId>()
  for id, allotment in plan.allotments {
    if not allotment.plantings.is_empty() { planted.push(id) }
  }

  planted.sort_with((a, b) => has_smaller_average(plan.allotments[a], plan.allotments[b]))
  planted
}

// Dividing would lose fractions of a tuber.
fn has_smaller_average(a: Allotment, b: Allotment) -> Bool {
  i128(a.planted()) * b.plantings.size < i128(b.planted()) * a.plantings.size
}

// The search isn't proved, so what it proposes is checked, here and in `exchange`.
pub fn exchange_safely(edit plan: Plan, moves: [Move]) {
  require every move in moves {
    exposure.adds_no_threat(move, plan.allotments[move.variety].plantings, plan.survey.plots)
  }

  // The first move gets its variety out of a zone, and the others have to make room.
  require moves.first() is some(escape)
    and exposure.removes_a_threat(
      escape,
      plan.allotments[escape.variety].plantings,
      plan.survey.plots,
    )
  require every move in moves[1..] { not plan.has_room_to_stay(moves, move) }

  claim harms_no_variety(old plan, plan) and saves_a_variety(old plan, plan)
  claim every move in moves {
    is_moved((old plan).allotments[move.variety], plan.allotments[move.variety], move)
  }

  spec before = plan.allotments
  spec plots = plan.survey.plots
  plan.exchange(moves)
  prove every move in moves {
    is_unharmed(before[move.variety], plan.allotments[move.variety], plots)
  } by {
    exposure.no_threat_is_added(move, before[move.variety], plan.allotments[move.variety], plots)
  }

  spec saved = moves[0].variety
  prove is_saved(before[saved], plan.allotments[saved], plots) by {
    exposure.a_threat_is_removed(moves[0], before[saved], plan.allotments[saved], plots)
  }
}
