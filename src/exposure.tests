import ./fixtures { allotment_of, blight, frost, hail, plan_of, plot_of }

test "a zone wipes out the planted varieties that have no copy outside it" {
  plots = [plot_of(9, [frost, hail]), plot_of(9, [frost]), plot_of(9, [blight]), plot_of(9)]
  plan = plan_of(plots, [
    allotment_of([(0, 1), (1, 1)], reserved: 5),
    allotment_of([(0, 1), (2, 1)]),
    allotment_of([(0, 1)]),
    allotment_of([(3, 1)]),
    allotment_of([], reserved: 5),
  ])

  expect plan.allotments.map(allotment => threats(allotment.plantings, plots))
    == [[frost], [], [frost, hail], [], []]
  expect [frost, blight, hail].map(zone => losses(plan, zone)) == [2, 0, 1]
  expect plan.allotments.map(allotment => is_threatened(allotment.plantings, plots))
    == [true, false, true, false, false]
  expect total_exposed(plan) == 2  // The variety that two zones threaten counts once.
}
