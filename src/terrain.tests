import ./drawn { Season, Tangle }
import ./exposure
import ./plan { Move }

test "the bits say what the lists of zones do" (season: Season, tangle: Tangle) {
  plan = tangle.added_to(season.plan())
  terrain = Terrain.new(plan)
  plots = plan.survey.plots
  for variety, allotment in plan.allotments {
    plantings = allotment.plantings
    threats = exposure.threats(plantings, plots)
    expect terrain.threats(plantings) == BitSet.of(threats)

    for index, Planting { plot: from, tubers } in plantings {
      destinations = terrain.destinations(variety, plantings, index)
      for to, plot in plots {
        expect terrain.count_at(to, BitSet.of(threats))
          == threats.count(zone => plot.zones.has(zone))
        is_safe = plan.may_grow(variety, to)
          and plantings.all(planting => planting.plot != to)
          and exposure.adds_no_threat(Move { variety, index, tubers, from, to }, plantings, plots)
        expect destinations.has(to) == is_safe
      }
    }
  }
}
