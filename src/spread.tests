import ./drawn { Season }
import ./fixtures { allotment_of, blight, frost, hail, plan_of, plot_of }
import ./plan { Planting }
import ./survey { PlotId, Positive, Survey }

// Returns each variety's plots after spreading.
fn spread_plots(plots: [Plot], allotments: [Allotment]) -> List<List<PlotId>> {
  plots_of(across_zones(plan_of(plots, allotments)))
}

fn plots_of(plan: Plan) -> List<List<PlotId>> {
  plan.allotments.map(allotment => allotment.plantings.map(planting => planting.plot))
}

fn in_first_two() -> Allotment { allotment_of([(0, 4), (1, 4)]) }

test "a copy leaves the zone for a permitted, suitable plot with room" {
  plots = [
    plot_of(4, [frost]),
    plot_of(4, [frost]),
    plot_of(4, [blight], community: "Sacaca"),
    plot_of(4, [blight], altitude: 0),
    plot_of(3, [blight]),
    plot_of(4, [blight]),
  ]
  expect spread_plots(plots, [in_first_two()]) == [[0, 5]]
  expect spread_plots(plots[..5], [in_first_two()]) == [[0, 1]]
}

test "one swap between full plots saves two varieties" {
  plots = [plot_of(4, [frost]), plot_of(4, [frost]), plot_of(4, [blight]), plot_of(4, [blight])]
  expect spread_plots(plots, [in_first_two(), allotment_of([(2, 4), (3, 4)])]) == [[0, 2], [1, 3]]
}

test "a safe variety isn't exposed to save another" {
  plots = [plot_of(8, [frost]), plot_of(4, [frost]), plot_of(4, [blight])]
  expect spread_plots(plots, [in_first_two(), allotment_of([(0, 4), (2, 4)])]) == [[0, 1], [0, 2]]
}

test "a lone copy sheds a threat, but doesn't trade two for a new one" {
  plots = [plot_of(4, [frost, hail]), plot_of(4, [blight]), plot_of(4, [hail])]
  expect spread_plots(plots[..2], [allotment_of([(0, 4)])]) == [[0]]
  expect spread_plots(plots, [allotment_of([(0, 4)])]) == [[2]]
}

test "three varieties move in a ring when no two can swap" {
  plots = [
    plot_of(4, [frost]),
    plot_of(4, [frost]),
    plot_of(4, [blight]),
    plot_of(4, [blight]),
    plot_of(8, [hail]),
  ]
  loose =
    plan_of(plots, [in_first_two(), allotment_of([(4, 4), (2, 4)]), allotment_of([(4, 4), (3, 4)])])
  suitable = [Set<PlotId>.of([0, 1, 2]), Set<PlotId>.of([4, 2, 3]), Set<PlotId>.of([4, 3, 1])]
  nearest = Plan.checked(loose.survey, suitable, loose.allotments)
  expect plots_of(across_zones(nearest)) == [[0, 2], [4, 3], [4, 1]]
}

test "a large planting trades places with two small ones" {
  plots = [plot_of(4, [frost]), plot_of(4, [frost]), plot_of(4, [blight]), plot_of(2, [hail])]
  small = allotment_of([(2, 2), (3, 1)])
  expect spread_plots(plots, [in_first_two(), small, small]) == [[0, 2], [1, 3], [1, 3]]
}

test "a small planting stays if larger ones make enough room without it" {
  plots = [plot_of(4, [frost]), plot_of(5, [frost]), plot_of(5, [blight]), plot_of(3, [hail])]
  (small, larger) = (allotment_of([(2, 1), (3, 1)]), allotment_of([(2, 2), (3, 1)]))
  expect spread_plots(plots, [in_first_two(), small, larger, larger])
    == [[0, 2], [2, 3], [1, 3], [1, 3]]
}

test "scarce room goes where it saves the most varieties" {
  plots = [plot_of(9, [frost, blight]), plot_of(8, [frost]), plot_of(4, [blight])]
  (lone, small) = (allotment_of([(0, 1)]), allotment_of([(1, 2), (0, 2)]))
  expect spread_plots(plots, [lone, in_first_two(), small, small]) == [[0], [0, 1], [1, 2], [1, 2]]
}

test "a lone copy doesn't take the room that a variety needs to leave its second zone" {
  plots = [
    plot_of(4, [frost, hail]),
    plot_of(4, [frost, hail]),
    plot_of(4, [frost]),
    plot_of(4, [blight]),
    plot_of(4, [blight, hail]),
  ]
  nearest = plan_of(plots, [in_first_two(), allotment_of([(4, 4)])])
  suitable = [Set<PlotId>.of([0, 1, 2, 3]), Set<PlotId>.of([3, 4])]
  expect plots_of(across_zones(Plan.checked(nearest.survey, suitable, nearest.allotments)))
    == [[0, 3], [4]]
}

// Returns whether the variety survives every zone in `plan` that it does in `other`.
fn fares_as_well(id: VarietyId, plan: Plan, other: Plan) -> Bool {
  exposure.threats(plan.allotments[id].plantings, plan.survey.plots).all(zone => {
    exposure.threats(other.allotments[id].plantings, other.survey.plots).has(zone)
  })
}

// No drawn variety has more than four copies, so this is exact.
fn average_in_twelfths(allotment: Allotment) -> Int {
  allotment.planted() * (12 / allotment.plantings.size)
}

type Lot = Int where 1 <= it <= 3
type Rival = List<Lot> where 1 <= it.size <= 3

test "room for one variety goes to the smallest average, or the first" (
  rivals: [Rival; 5],
  is_huge: Bool,
) {
  // Each has a copy of one tuber, which could move, and others that may be too large for a float.
  extra = if is_huge { 1 << 53 } else { 0 }
  allotments = rivals.map(lots => {
    allotment_of(
      [(0, 1)] + List.filled_by(lots.size, at => (PlotId(at + 1), Positive(lots[at] + extra)))
    )
  })

  plots = List.filled(4, plot_of(Size.largest(), [frost])) + [plot_of(1, [hail])]
  expect spread_plots(plots, allotments).find_where(spread => spread.has(4))
    == allotments.find_min_by(allotment => average_in_twelfths(allotment))
}

test "the smallest variety fares as well as if no other could move" (season: Season) {
  nearest = season.plan()
  smallest = nearest.allotments.find_min_by(allotment => {
    (allotment.plantings.size == 1, average_in_twelfths(allotment))
  }) else panic("a season has varieties")

  var pinned = plots_of(nearest).map(plots => Set.of(plots))
  pinned[smallest] = nearest.suitable[smallest]
  alone = across_zones(Plan.checked(nearest.survey, pinned, nearest.allotments))
  expect fares_as_well(smallest, across_zones(nearest), alone)
}

test "lone copies that want room never cost another variety a zone" (season: Season) {
  nearest = season.plan()
  (survey, allotments) = (nearest.survey, nearest.allotments)

  // The lone copies either aren't planted, or start in a plot of their own that's in every zone.
  home = survey.plots.size
  plots = survey.plots + [plot_of(99, [frost, blight, hail], "amaru")]
  var varieties = copy survey.varieties, suitable = copy nearest.suitable
  var unplanted = copy allotments, planted = copy allotments
  for id, allotment in allotments {
    [Planting { tubers, .. }] = allotment.plantings else continue
    varieties[id].permitted.add("amaru")
    suitable[id].add(home)
    unplanted[id] = allotment_of([], tubers)
    planted[id] = allotment_of([(home, tubers)])
  }

  larger = Survey { ..survey, varieties, plots }
  with_lone = across_zones(Plan.checked(larger, suitable, planted))
  without = across_zones(Plan.checked(larger, suitable, unplanted))
  for id, allotment in allotments {
    if allotment.plantings.size > 1 { expect fares_as_well(id, with_lone, without) }
  }
}

// The model: does this rearrangement keep the rules, save a variety from a zone and expose none?
fn is_better(plan: Plan, other: [Allotment]) -> Bool {
  plots = plan.survey.plots
  var room: List<Int> = plots.map(plot => Int(plot.capacity)), saves_one = false
  for id, allotment in other {
    var used = Set<PlotId>()
    for planting in allotment.plantings {
      room[planting.plot] -= planting.tubers
      if not used.add(planting.plot) or not plan.suitable[id].has(planting.plot) { return false }
      if not plan.survey.varieties[id].permitted.has(plots[planting.plot].community) {
        return false
      }
    }

    for zone in [frost, blight, hail] {
      survived = plan.allotments[id].plantings.any(each => not plots[each.plot].zones.has(zone))
      survives = allotment.plantings.any(each => not plots[each.plot].zones.has(zone))
      if survived and not survives { return false }
      if survives and not survived { saves_one = true }
    }
  }

  saves_one and room.all(left => left >= 0)
}

test "no single move or swap that would help is left" (season: Season) {
  plan = across_zones(season.plan())
  for id, allotment in plan.allotments {
    for index, planting in allotment.plantings {
      for to in 0..plan.survey.plots.size {
        var moved = copy plan.allotments
        moved[id].plantings[index].plot = to
        expect not is_better(plan, moved)

        for partner, other in plan.allotments {
          at = other.plantings.find_where(each => each.plot == to) else continue
          var swapped = copy moved
          swapped[partner].plantings[at].plot = planting.plot
          expect not is_better(plan, swapped)
        }
      }
    }
  }
}
