// The three stages that follow the exchanges when copies may change in size.
import ./exposure { raises_no_count }
import ./first_copy
import ./land { Land }
import ./plan { Plan }
import ./rescue
import ./resize_rules { keeps_the_rules }
import ./survey { Positive }
import ./top_up

// `nearest` is the old plan, and `plan` is what the exchanges made of it. `min_copy` is the fewest
// tubers worth planting as a copy.
pub fn rescue_plant_and_top_up(edit plan: Plan, nearest: Plan, min_copy: Positive) {
  claim terminates
  claim keeps_the_rules(old plan, plan, min_copy)

  // The number of varieties that one zone's loss would wipe out never rises above the old plan's.
  claim if raises_no_count(nearest, old plan) { raises_no_count(nearest, plan) }

  var land = Land.new(plan, min_copy)
  rescue.rescue_all(edit plan, edit land)
  proof exposure.no_count_rises(old plan, plan)

  first_copy.plant_the_unplanted(edit plan, edit land, nearest)

  spec planted = plan
  top_up.top_up_all(edit plan, min_copy)
  proof exposure.no_count_rises(planted, plan)
}
