import ./fixtures { allotment_of, plan_of, plot_of }
import ./plan { Allotment }
import ./survey { Plot }

fn resized(plots: [Plot], allotments: [Allotment]) -> List<Allotment> {
  var plan = plan_of(plots, allotments)
  copies(edit plan)
  plan.allotments
}

test "spare seed goes to the smallest copy that has an empty place, or the first plot's on a tie" {
  plots = [plot_of(9), plot_of(9), plot_of(2)]
  expect resized(plots, [allotment_of([(1, 3), (2, 1), (0, 4)], 3)])
    == [allotment_of([(1, 4), (2, 2), (0, 5)])]
}

test "the variety with the fewest planted tubers tops up first, or the first on a tie" {
  (large, small) = (allotment_of([(0, 3)], 4), allotment_of([(0, 2)], 4))
  expect resized([plot_of(12)], [large, small, small, allotment_of([], 4)])
    == [large, allotment_of([(0, 6)]), allotment_of([(0, 3)], 3), allotment_of([], 4)]
}
