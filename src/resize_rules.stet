// The rules of resizing, as the claims state them. `min_copy` is the fewest tubers worth planting
// as a copy.
import ./cutting { only_resizes }
import ./exposure { is_no_worse }
import ./plan { Plan, Planting }
import ./survey { Positive, Variety }

// No planted variety is harmed. An unplanted one would survive nothing, so it may end up exposed.
pub spec fn keeps_the_rules(before: Plan, after: Plan, min_copy: Positive) -> Bool {
  identical(after.survey, before.survey)
    and identical(after.suitable, before.suitable)
    and every id, allotment in after.allotments {
      (had, variety) = (before.allotments[id], before.survey.varieties[id])
      if had.plantings.is_empty() {
        is_well_started(allotment.plantings, variety, min_copy)
      } else {
        keeps_its_copies(had.plantings, allotment.plantings, variety.copies, min_copy)
          and is_no_worse(had, allotment, before.survey.plots)
      }
    }
}

// The rules are kept, and no variety gets a first copy, so none of the counts can rise.
pub spec fn only_adjusts(before: Plan, after: Plan, min_copy: Positive) -> Bool {
  keeps_the_rules(before, after, min_copy) and every id, allotment in after.allotments {
    if before.allotments[id].plantings.is_empty() { allotment.plantings.is_empty() }
  }
}

// The variety loses no copy, and gains none beyond those asked for. No copy is cut below
// `min_copy`, and no new one is smaller.
spec fn keeps_its_copies(
  before: [Planting],
  after: [Planting],
  asked: Int,
  min_copy: Positive,
) -> Bool {
  before.size <= after.size <= max(before.size, asked) and every index, planting in after {
    planting.tubers
      >= if index < before.size { min(before[index].tubers, min_copy) } else { min_copy }
  }
}

// The variety has no more copies than were asked for. None is smaller than `min_copy`, except a
// first that has all of its seed.
spec fn is_well_started(plantings: [Planting], variety: Variety, min_copy: Positive) -> Bool {
  plantings.size <= variety.copies and every index, planting in plantings {
    planting.tubers >= min_copy
      or (index == 0 and planting.tubers >= variety.stock - variety.reserve)
  }
}

// A copy's size doesn't bear on which zones its variety survives.
pub proof fn resizing_is_harmless(before: Plan, after: Plan, min_copy: Positive) {
  require only_resizes(before, after, min_copy)
  claim only_adjusts(before, after, min_copy)
}
