import ./fixtures { allotment_of, blight, frost, hail, plan_of, plot_of }
import ./survey { PlotId }

const in_frost: PlotId = 0
const in_blight: PlotId = 1
const in_both: PlotId = 2
const safe: PlotId = 3

// Each variety has one copy, and these are their plots in the old plan and the new.
fn headroom_between(before: [PlotId], after: [PlotId]) -> Headroom {
  plots = [plot_of(9, [frost]), plot_of(9, [blight]), plot_of(9, [frost, blight]), plot_of(9)]
  Headroom.new(
    plan_of(plots, before.map(plot => allotment_of([(plot, 1)]))),
    plan_of(plots, after.map(plot => allotment_of([(plot, 1)]))),
  )
}

test "a safe variety needs no headroom" {
  headroom = headroom_between([in_frost], [in_frost])
  expect headroom.allows([]) and not headroom.allows([frost])
}

test "an exposed variety needs headroom in each of its zones" {
  headroom = headroom_between([in_frost, in_blight], [safe, in_blight])
  expect headroom.allows([frost])
  expect not headroom.allows(each([blight], [hail]))
  expect not headroom.allows([frost, blight])
}

test "it needs headroom in the total too" {
  expect not headroom_between([in_both], [in_blight]).allows([frost])
}

test "what's spent is what the new variety adds to the counts" {
  before = [in_both, in_both]
  var headroom = headroom_between(before, [safe, safe])
  headroom.spend([])
  headroom.spend([frost])
  expect headroom == headroom_between(before, [safe, in_frost])
  headroom.spend([blight, frost])
  expect headroom == headroom_between(before, [in_both, in_frost])
}
