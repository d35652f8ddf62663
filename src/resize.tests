import ./drawn { CrowdedSeason, ShortSeason, Tangle }
import ./fixtures { allotment_of, blight, frost, hail, plan_of, plot_of }
import ./one_by_one
import ./plan { Allotment }
import ./survey { Plot }
import ./spread

fn resized(plots: [Plot], allotments: [Allotment], min_copy: Positive = 3) -> List<Allotment> {
  nearest = plan_of(plots, allotments)
  var plan = copy nearest
  rescue_plant_and_top_up(edit plan, nearest, min_copy)
  plan.allotments
}

test "spare seed goes to the smallest copy that has an empty place, or the first plot's on a tie" {
  plots = [plot_of(9), plot_of(9), plot_of(2)]
  expect resized(plots, [allotment_of([(1, 3), (2, 1), (0, 4)], 3)])
    == [allotment_of([(1, 4), (2, 2), (0, 5)])]
}

test "the variety with the fewest planted tubers tops up first, or the first on a tie" {
  (large, small) = (allotment_of([(0, 3)], 4), allotment_of([(0, 2)], 4))
  expect resized([plot_of(12)], [large, small, small])
    == [large, allotment_of([(0, 6)]), allotment_of([(0, 3)], 3)]
}

test "a first copy gets its room before anyone tops up" {
  (large, small) = (allotment_of([(0, 3)], 4), allotment_of([(0, 2)], 4))
  expect resized([plot_of(12)], [large, small, small, allotment_of([], 4)])
    == [large, allotment_of([(0, 4)], 2), small, allotment_of([(0, 3)], 1)]
}

test "a variety adds a copy from its spare seed, and then by cutting its own" {
  plots = [plot_of(5, [frost]), plot_of(3, [blight])]
  expect resized(plots, [allotment_of([(0, 5)], 1)]) == [allotment_of([(0, 3), (1, 3)])]
  expect resized(plots, [allotment_of([(0, 5)])]) == [allotment_of([(0, 5)])]
}

test "the smallest copy moves, and is cut on the way unless it's small already" {
  plots = [plot_of(6, [frost]), plot_of(5, [frost]), plot_of(3, [blight])]
  expect resized(plots, [allotment_of([(0, 6), (1, 5)])]) == [allotment_of([(0, 6), (2, 3)], 2)]
  expect resized(plots, [allotment_of([(0, 6), (1, 2)])]) == [allotment_of([(0, 6), (2, 2)])]
}

test "room that a move frees goes to an earlier variety in the next round" {
  plots = [plot_of(3, [frost]), plot_of(3, [blight]), plot_of(3, [blight]), plot_of(2, [hail])]
  expect resized(plots, [allotment_of([(0, 3)], 3), allotment_of([(1, 3), (2, 2)])])
    == [allotment_of([(0, 3), (2, 3)]), allotment_of([(1, 3), (3, 2)])]
}

test "a first copy may go where a rescue then makes it safe" {
  plots = [plot_of(3, [frost]), plot_of(3, [blight])]
  expect resized(plots, [allotment_of([], 6)]) == [allotment_of([(0, 3), (1, 3)])]
}

test "a first copy isn't planted, and nothing is cut, if it would raise a zone's count" {
  allotments = [allotment_of([(0, 9)]), allotment_of([], 4)]
  expect resized([plot_of(9, [frost])], allotments) == allotments
}

test "one rescue lets one first copy stay exposed, and only to the zone that it left" {
  plots = [plot_of(9, [blight]), plot_of(12, [frost])]
  (rescued, unplanted) = (allotment_of([(1, 3)], 3), allotment_of([], 3))
  expect resized(plots, [unplanted, unplanted, rescued])
    == [allotment_of([(1, 3)]), unplanted, allotment_of([(1, 3), (0, 3)])]
}

type MinCopy = Int where 1 <= it <= 4

test "resizing gives the plan that the slow model does" (season: ShortSeason, min_copy: MinCopy) {
  nearest = season.plan()
  var plan = copy nearest
  rescue_plant_and_top_up(edit plan, nearest, min_copy)
  expect plan.allotments == one_by_one.resized(nearest, min_copy, limit: nearest)
}

test "what's kept between rescues is never stale" (season: ShortSeason, min_copy: MinCopy) {
  var plan = season.plan(), land = Land.new(plan, min_copy)
  _ = rescue.take_turns(edit plan, edit land)
  expect land == Land.new(plan, min_copy)
}

test "first copies go where the slow model puts them" (season: CrowdedSeason, min_copy: MinCopy) {
  nearest = season.plan()
  exchanged = spread.across_zones(nearest)
  var plan = copy exchanged
  rescue_plant_and_top_up(edit plan, nearest, min_copy)
  expect plan.allotments == one_by_one.resized(exchanged, min_copy, limit: nearest)

  // The rule on the counts is kept, and changes only the plans that would have broken it.
  unlimited = one_by_one.resized(exchanged, min_copy, limit: none)
  expect not one_by_one.raises_a_count(nearest, plan.allotments)
  expect plan.allotments == unlimited or one_by_one.raises_a_count(nearest, unlimited)
}

test "many overlapping zones give the slow model's plan too" (
  season: CrowdedSeason,
  tangle: Tangle,
  min_copy: MinCopy,
) {
  nearest = tangle.added_to(season.plan())
  var plan = copy nearest
  rescue_plant_and_top_up(edit plan, nearest, min_copy)
  expect plan.allotments == one_by_one.resized(nearest, min_copy, limit: nearest)
}

test "first copies leave nothing stale, and no rescue to make" (
  season: CrowdedSeason,
  min_copy: MinCopy,
) {
  nearest = season.plan()
  var plan = copy nearest, land = Land.new(plan, min_copy)
  rescue.rescue_all(edit plan, edit land)
  first_copy.plant_the_unplanted(edit plan, edit land, nearest)
  expect land == Land.new(plan, min_copy)
  expect not rescue.take_turns(edit plan, edit land)
}
