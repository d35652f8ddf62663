import ./fixtures { allotment_of, plan_of, plot_of }

// With copies of at least 4, the varieties could spare 3, 1 and 5 tubers.
fn sample() -> Plan {
  plan_of(
    [plot_of(25), plot_of(2)],
    [allotment_of([(0, 7), (1, 2)]), allotment_of([(0, 2)], 1), allotment_of([(0, 8)], 1)],
  )
}

fn after_cutting(tubers: Int) -> List<(Int, Int)> {
  var plan = sample()
  cut(edit plan, List.filled_by(3, variety => CopyId { variety, index: 0 }), tubers, 4)
  plan.allotments.map(allotment => (Int(allotment.plantings[0].tubers), Int(allotment.reserved)))
}

test "cutting takes from the largest copy, or the first on a tie, and makes spare seed" {
  expect after_cutting(each(-1, 0)) == [(7, 0), (2, 1), (8, 1)]
  expect after_cutting(1) == [(7, 0), (2, 1), (7, 2)]
  expect after_cutting(4) == [(5, 2), (2, 1), (6, 3)]
  expect after_cutting(each(7, 8)) == [(4, 3), (2, 1), (4, 5)]
}

test "room and seed count what cutting could free" {
  expect rooms(sample(), 4) == [15, 0]
  expect [0, 1, 2].map(variety => can_raise_a_copy(sample(), variety, 4)) == [false, false, true]
  expect can_raise_a_copy(sample(), 0, 3) and can_raise_a_copy(sample(), 1, 1)
}
