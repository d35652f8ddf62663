import ./drawn { ShortSeason }
import ./fixtures { allotment_of, blight, frost, hail, plan_of, plot_of }
import ./one_by_one
import ./plan { Allotment }
import ./survey { Plot }

fn resized(plots: [Plot], allotments: [Allotment], min_copy: Positive = 3) -> List<Allotment> {
  var plan = plan_of(plots, allotments)
  copies(edit plan, min_copy)
  plan.allotments
}

test "spare seed goes to the smallest copy that has an empty place, or the first plot's on a tie" {
  plots = [plot_of(9), plot_of(9), plot_of(2)]
  expect resized(plots, [allotment_of([(1, 3), (2, 1), (0, 4)], 3)])
    == [allotment_of([(1, 4), (2, 2), (0, 5)])]
}

test "the variety with the fewest planted tubers tops up first, or the first on a tie" {
  (large, small) = (allotment_of([(0, 3)], 4), allotment_of([(0, 2)], 4))
  expect resized([plot_of(12)], [large, small, small, allotment_of([], 4)])
    == [large, allotment_of([(0, 6)]), allotment_of([(0, 3)], 3), allotment_of([], 4)]
}

test "a variety adds a copy from its spare seed, and then by cutting its own" {
  plots = [plot_of(5, [frost]), plot_of(3, [blight])]
  expect resized(plots, [allotment_of([(0, 5)], 1)]) == [allotment_of([(0, 3), (1, 3)])]
  expect resized(plots, [allotment_of([(0, 5)])]) == [allotment_of([(0, 5)])]
}

test "the smallest copy moves, and is cut on the way unless it's small already" {
  plots = [plot_of(6, [frost]), plot_of(5, [frost]), plot_of(3, [blight])]
  expect resized(plots, [allotment_of([(0, 6), (1, 5)])]) == [allotment_of([(0, 6), (2, 3)], 2)]
  expect resized(plots, [allotment_of([(0, 6), (1, 2)])]) == [allotment_of([(0, 6), (2, 2)])]
}

test "room that a move frees goes to an earlier variety in the next round" {
  plots = [plot_of(3, [frost]), plot_of(3, [blight]), plot_of(3, [blight]), plot_of(2, [hail])]
  expect resized(plots, [allotment_of([(0, 3)], 3), allotment_of([(1, 3), (2, 2)])])
    == [allotment_of([(0, 3), (2, 3)]), allotment_of([(1, 3), (3, 2)])]
}

type MinCopy = Int where 1 <= it <= 4

test "resizing gives the plan that the slow model does" (season: ShortSeason, min_copy: MinCopy) {
  var plan = season.plan()
  expected = one_by_one.resized(plan, min_copy)
  copies(edit plan, min_copy)
  expect plan.allotments == expected
}

test "what's kept between rescues is never stale" (season: ShortSeason, min_copy: MinCopy) {
  var plan = season.plan(), land = Land.new(plan, min_copy)
  _ = take_turns(edit plan, edit land)
  expect land == Land.new(plan, min_copy)
}
