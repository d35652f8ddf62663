import ./drawn { Season }

test "the vacancies are just the plots with room" (season: Season, is_wanted: [Bool; 6]) {
  plan = season.plan()
  wanted = List.filled_by(is_wanted.size, plot => PlotId(plot)).filter(plot => is_wanted[plot])
  for tubers in 1..=3 {
    expect Vacancies.new(plan).among(BitSet.of(wanted), tubers)
      == wanted.filter(plot => plan.loads[plot] + tubers <= plan.survey.plots[plot].capacity)
  }
}
