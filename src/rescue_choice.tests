import ./fixtures { allotment_of, blight, frost, hail, plan_of, plot_of }
import ./survey { Plot }

// The variety may have two copies, of 3 tubers each, and its first is in the first plot.
fn forecast_in(plots: [Plot], seed: Size) -> List<ZoneId> {
  plan = plan_of(plots, [allotment_of([], seed)])
  forecast(plan, Land.new(plan, 3), 0, Planting { plot: 0, tubers: 3 })
}

test "a forecast adds a second copy only if there's seed and room for it" {
  expect forecast_in([plot_of(3, [frost]), plot_of(3, [blight])], seed: 6) == []
  expect forecast_in([plot_of(3, [frost]), plot_of(3, [blight])], seed: 5) == [frost]
  expect forecast_in([plot_of(3, [frost]), plot_of(2, [blight])], seed: 6) == [frost]
}

test "a forecast goes on to move a copy, and adds none beyond those asked for" {
  everywhere = plot_of(3, [frost, blight, hail])
  expect forecast_in([everywhere, plot_of(3, [frost]), plot_of(3, [blight])], seed: 9) == []
  expect forecast_in(
    [plot_of(3, [frost, blight]), plot_of(3, [frost, hail]), plot_of(3, [blight, hail])],
    seed: 9,
  ) == [frost]
}
