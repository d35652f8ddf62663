import ./fixtures { allotment_of, plan_of, plot_of, variety_of }
import ./survey { Variety }

// The first variety has 3 tubers in plot 0. The second, which is given, has 10 and must reserve 2.
// Plot 2 isn't permitted, and plot 3 isn't suitable.
fn plan_with(second: Allotment) -> Plan {
  survey = Survey {
    varieties: [variety_of(3), Variety { ..variety_of(10), reserve: 2 }],
    plots: [plot_of(7), plot_of(9), plot_of(9, community: "Sacaca"), plot_of(9)],
    zones: [],
  }

  suitable = Set<PlotId>.of([0, 1, 2])
  Plan.checked(survey, [suitable, suitable], [allotment_of([(0, 3)]), second])
}

test "a plan may fill a plot exactly, and may reserve more than was asked" {
  expect plan_with(allotment_of([(0, 4), (1, 4)], 2)).loads == [7, 4, 0, 0]
  expect plan_with(allotment_of([], 10)).loads == [3, 0, 0, 0]
}

test "a plan that breaks a rule is refused" {
  expect plan_with(allotment_of([(4, 8)], 2)) fails :unknown_plot
  expect plan_with(allotment_of([(2, 8)], 2)) fails :not_permitted
  expect plan_with(allotment_of([(3, 8)], 2)) fails :unsuitable
  expect plan_with(allotment_of([(1, 4), (1, 4)], 2)) fails :same_plot
  expect plan_with(allotment_of([(1, each(7, 9))], 2)) fails :wrong_total
  expect plan_with(allotment_of([(1, 9)], 1)) fails :reserve_planted
  expect plan_with(allotment_of([(0, 5), (1, 3)], 2)) fails :overfilled

  survey = Survey { varieties: [variety_of(3)], plots: [], zones: [] }
  expect Plan.checked(survey, [Set()], []) fails :wrong_varieties
}

// Plots 0 and 1 are full, plot 3 isn't permitted, and plot 4 isn't suitable.
fn crowded() -> Plan {
  plots = [
    plot_of(5),
    plot_of(5),
    plot_of(20),
    plot_of(9, community: "Sacaca"),
    plot_of(9, altitude: 0),
    plot_of(20),
  ]
  plan_of(plots, [allotment_of([(0, 5), (2, 5)]), allotment_of([(1, 5)])])
}

const outward = Move { variety: 0, index: 0, tubers: 5, from: 0, to: 1 }
const back = Move { variety: 1, index: 0, tubers: 5, from: 1, to: 0 }

test "two full plots can trade plantings" {
  var plan = crowded()
  plan.exchange([outward, back])
  expect plan.allotments == [allotment_of([(1, 5), (2, 5)]), allotment_of([(0, 5)])]
  expect plan.loads == crowded().loads
}

test "a lone move needs a permitted, suitable plot with room and no other copy" {
  to = each(0..7)
  expect crowded().can_exchange([Move { ..outward, to }]) == (to == 5)
}

test "an exchange can't invent a planting, or move a variety twice" {
  move = Move { ..outward, to: 5 }
  expect not crowded().can_exchange([Move { ..move, tubers: 4 }])
  expect not crowded().can_exchange([Move { ..move, from: 1 }])
  expect not crowded().can_exchange([move, Move { ..move, index: 1, from: 2 }])
}
