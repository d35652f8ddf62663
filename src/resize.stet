// The stages that follow the exchanges when copies may change in size: rescues, first copies, and
// then topping up. `min_copy` is the fewest tubers worth planting as a copy.
import ./cutting { only_resizes }
import ./exposure {
  exposed_count, is_no_worse, is_saved, saves_a_variety, total_threats, wiped_out_count,
}
import ./first_copy
import ./headroom { Headroom }
import ./leveling { Column }
import ./plan { CopyId, Plan, Planting }
import ./rescue { Land, Rescue }
import ./spread
import ./survey { PlotId, Positive, VarietyId, ZoneId }

// The variety loses no copy, and gains none beyond those asked for. No copy is cut below
// `min_copy`, and no new one is smaller.
spec fn keeps_its_copies(
  before: [Planting],
  after: [Planting],
  asked: Int,
  min_copy: Positive,
) -> Bool {
  before.size <= after.size <= max(before.size, asked) and every index, planting in after {
    planting.tubers
      >= if index < before.size { min(before[index].tubers, min_copy) } else { min_copy }
  }
}

pub spec fn harms_no_variety(before: Plan, after: Plan, min_copy: Positive) -> Bool {
  identical(after.survey, before.survey)
    and identical(after.suitable, before.suitable)
    and (every id, allotment in after.allotments {
      keeps_its_copies(
        before.allotments[id].plantings,
        allotment.plantings,
        before.survey.varieties[id].copies,
        min_copy,
      )
    })
    and every id, allotment in after.allotments {
      is_no_worse(before.allotments[id], allotment, before.survey.plots)
    }
}

// `nearest` is the old plan, and `plan` is what the exchanges made of it.
pub fn copies(edit plan: Plan, nearest: Plan, min_copy: Positive) {
  claim terminates
  claim harms_no_variety(old plan, plan, min_copy)

  // The number of varieties that one zone's loss would wipe out never rises.
  claim every zone: ZoneId {
    wiped_out_count(plan, zone) <= wiped_out_count(old plan, zone)
  } by {
    exposure.count_never_rises((old plan).allotments, plan.allotments, plan.survey.plots, zone)
  }

  // Nor does the number that are exposed to any zone.
  claim exposed_count(plan) <= exposed_count(old plan) by {
    exposure.total_never_rises((old plan).allotments, plan.allotments, plan.survey.plots)
  }

  // A copy that moves frees room for a variety that was stuck, so it takes several rounds.
  var land = Land.new(plan, min_copy), is_improving = true
  while is_improving {
    invariant land.min_copy == min_copy and harms_no_variety(old plan, plan, min_copy)

    // Each rescue removes a threat and adds none, so this ends.
    decreases total_threats(plan.allotments, (old plan).survey.plots) + Int(is_improving)

    spec before = plan
    is_improving = take_turns(edit plan, edit land)
    if is_improving {
      proof exposure.threats_fall(before, plan)
    }
  }

  plant_the_unplanted(edit plan, edit land, nearest)
  for variety in by_tubers_planted(plan) {
    spec before = plan
    top_up(edit plan, variety, min_copy)
    proof resizing_is_harmless(before, plan, min_copy)
  }
}

// Has each variety in turn make every rescue that it can. Returns whether there were any.
fn take_turns(edit plan: Plan, edit land: Land) -> Bool {
  claim terminates
  claim land.min_copy == old land.min_copy and harms_no_variety(old plan, plan, land.min_copy)
  claim if result { saves_a_variety(old plan, plan) } else { identical(plan, old plan) }

  var has_rescued = false
  for variety in 0..plan.allotments.size {
    if make_rescues(edit plan, edit land, variety) { has_rescued = true }
  }

  has_rescued
}

// Makes every rescue that the variety can. Returns whether there were any.
fn make_rescues(edit plan: Plan, edit land: Land, variety: VarietyId) -> Bool {
  claim terminates
  claim land.min_copy == old land.min_copy and harms_no_variety(old plan, plan, land.min_copy)
  claim if result { saves_a_variety(old plan, plan) } else { identical(plan, old plan) }

  var has_rescued = false
  while land.best_rescue(plan, variety) is some(rescue) {
    invariant land.min_copy == old land.min_copy and harms_no_variety(old plan, plan, land.min_copy)
    invariant if has_rescued { saves_a_variety(old plan, plan) } else { identical(plan, old plan) }
    decreases total_threats(plan.allotments, (old plan).survey.plots)

    spec before = plan
    make(edit plan, land, variety, rescue)
    proof exposure.threats_fall(before, plan)
    land.record(plan, variety, rescue)
    has_rescued = true
  }

  has_rescued
}

// Cuts what's needed for room and seed, and then adds or moves the copy.
fn make(edit plan: Plan, land: Land, variety: VarietyId, rescue: Rescue) {
  claim harms_no_variety(old plan, plan, land.min_copy) and saves_a_variety(old plan, plan)

  min_copy = land.min_copy
  Planting { plot, tubers } = rescue.arrival()
  cutting.cut(edit plan, land.residents[plot], tubers - plan.empty_places(plot), min_copy)
  match rescue {
    :add(_) => {
      cutting.cut(edit plan, plan.copies_of(variety), tubers - plan.spare_seed(variety), min_copy)
      proof resizing_is_harmless(old plan, plan, min_copy)
      add_safely(edit plan, variety, plot, min_copy)
    }
    :move(move) => {
      id = CopyId { variety, index: move.index }
      cutting.cut(edit plan, [id], plan.planting(id).tubers - tubers, min_copy)
      proof resizing_is_harmless(old plan, plan, min_copy)
      spread.exchange_safely(edit plan, [move])
    }
  }
}

// The choice of a rescue isn't proved, so it's checked, here and in `add_copy`.
fn add_safely(edit plan: Plan, variety: VarietyId, plot: PlotId, min_copy: Positive) {
  require plan.allotments[variety].plantings.size < plan.survey.varieties[variety].copies
  claim harms_no_variety(old plan, plan, min_copy) and saves_a_variety(old plan, plan)

  threats = exposure.threats(plan.allotments[variety].plantings, plan.survey.plots)
  if threats.all(zone => plan.survey.plots[plot].zones.has(zone)) {
    panic("a rescue gets its variety out of a zone")
  }

  plan.add_copy(variety, Planting { plot, tubers: min_copy })
  prove is_saved((old plan).allotments[variety], plan.allotments[variety], plan.survey.plots)
}

// Gives each unplanted variety a turn, to plant a first copy and make its rescues. These turns only
// use up room, so no other variety needs another.
fn plant_the_unplanted(edit plan: Plan, edit land: Land, nearest: Plan) {
  var headroom = Headroom.new(nearest, plan)
  for variety in 0..plan.allotments.size {
    if not plan.allotments[variety].plantings.is_empty() { continue }
    first = first_copy.best(plan, land, headroom, variety) else continue
    plant_first(edit plan, edit land, variety, first)

    // The forecast isn't proved, so `spend` checks where the variety really ended up.
    headroom.spend(exposure.threats(plan.allotments[variety].plantings, plan.survey.plots))
  }
}

fn plant_first(edit plan: Plan, edit land: Land, variety: VarietyId, first: Planting) {
  Planting { plot, tubers } = first
  cutting.cut(edit plan, land.residents[plot], tubers - plan.empty_places(plot), land.min_copy)
  plan.add_copy(variety, first)
  land.record(plan, variety, :add(first))
  _ = make_rescues(edit plan, edit land, variety)
}

fn by_tubers_planted(plan: Plan) -> List<VarietyId> {
  List<VarietyId>
    .filled_by(plan.allotments.size, id => id)
    .sorted_by(id => plan.allotments[id].planted())
}

// Plants the variety's spare seed in its smallest copies, as far as their plots have empty places.
fn top_up(edit plan: Plan, variety: VarietyId, min_copy: Positive) {
  claim only_resizes(old plan, plan, min_copy)

  own = plan.copies_of(variety)
  columns = own.map(id => {
    planting = plan.planting(id)
    Column { height: planting.tubers, room: plan.empty_places(planting.plot) }
  })

  for at, extra in leveling.shares(columns, plan.spare_seed(variety)) {
    cutting.resize_safely(edit plan, own[at], extra, min_copy)
  }
}

// A copy's size doesn't bear on which zones its variety survives.
proof fn resizing_is_harmless(before: Plan, after: Plan, min_copy: Positive) {
  require only_resizes(before, after, min_copy)
  claim harms_no_variety(before, after, min_copy)
}
