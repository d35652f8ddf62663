import ./fixtures { allotment_of, blight, frost, hail, plan_of, plot_of }
import ./plan { Allotment }
import ./survey { Plot }

fn obstacle_with(other: Plot, tubers: Size = 8) -> Obstacle {
  why_confined(
    plan_of([plot_of(8, [frost]), other], [allotment_of([(0, tubers)])]),
    0,
    frost,
    :whole_copies,
  )
}

test "why a variety has no copy outside a zone" {
  expect obstacle_with(plot_of(8, [blight]), tubers: 1) == :one_tuber
  expect obstacle_with(plot_of(8, [frost])) == :no_suitable_plot
  expect obstacle_with(plot_of(0, [blight])) == :no_suitable_plot
  expect obstacle_with(plot_of(8, [blight], "Sacaca", altitude: 0)) == :no_suitable_plot
  expect obstacle_with(plot_of(8, [blight], "Sacaca")) == :needs_permission(["Sacaca"])
  expect obstacle_with(plot_of(1, [blight])) == :no_room
}

test "why a variety isn't planted" {
  plan = plan_of([plot_of(8)], [allotment_of([(0, 8)]), allotment_of([]), allotment_of([], 5)])
  expect why_unplanted(plan, 1, :whole_copies) == :no_seed
  expect why_unplanted(plan, 2, :whole_copies) == :no_room
}

test "room that has come free is pointed out" {
  plan = plan_of([plot_of(8)], [allotment_of([(0, 7)]), allotment_of([], 5)])
  expect why_unplanted(plan, 1, :whole_copies) == :spare_seed("Pampa")
}

test "room isn't blamed when a move would only trade one zone for another" {
  plots = [plot_of(4, [frost, hail]), plot_of(4, [frost, blight]), plot_of(4, [hail, blight])]
  expect why_confined(plan_of(plots, [allotment_of([(0, 4), (1, 4)])]), 0, frost, :whole_copies)
    == :other_zone("Pampa")
  expect obstacle_with(plot_of(8, [blight])) == :other_zone("Pampa")
  expect obstacle_with(plot_of(7, [blight])) == :no_room
}

// The first variety is the one that frost threatens, and a copy needs 4 tubers.
fn obstacle_when_resized(plots: [Plot], allotments: [Allotment]) -> Obstacle {
  plan = plan_of(plots, allotments)
  why_confined(plan, 0, frost, :resized(Land.new(plan, 4)))
}

test "a lone copy that can't raise a second has too little seed, whatever land there is" {
  plots = [plot_of(7, [frost]), plot_of(each(0, 3, 9), [blight])]
  expect obstacle_when_resized(plots, [allotment_of([(0, 1)])]) == :one_tuber
  expect obstacle_when_resized(plots, [allotment_of([(0, 7)])]) == :too_little_seed
  expect obstacle_when_resized(plots, [allotment_of([(0, 2)], 3)]) == :too_little_seed
}

test "a small lone copy with spare seed needs room for a whole new copy" {
  plots = [plot_of(2, [frost]), plot_of(3, [blight])]
  expect obstacle_when_resized(plots, [allotment_of([(0, 2)], 4)]) == :no_room
}

test "room for a rescue counts what cutting could free, and the first such plot is named" {
  safe = ["Tight", "Mayu", "Moqo"].map(name => Plot { ..plot_of(8, [hail, blight]), name })
  plots = [plot_of(9, [frost, hail]), plot_of(9, [frost, blight])] + safe
  others = [allotment_of([(2, 7), (3, 8)]), allotment_of([(2, 1)])]
  expect obstacle_when_resized(plots, [allotment_of([(0, 9), (1, 9)], 5)] + others)
    == :other_zone("Mayu")
  expect obstacle_when_resized(plots, [allotment_of([(0, 9), (1, 3)], 5)] + others)
    == :other_zone("Tight")
}

// The second variety is unplanted, and a copy needs 4 tubers.
fn obstacle_to_first_copy(planted: Positive, seed: Size) -> Obstacle {
  plan = plan_of([plot_of(7, [frost])], [allotment_of([(0, planted)]), allotment_of([], seed)])
  why_unplanted(plan, 1, :resized(Land.new(plan, 4)))
}

test "room isn't blamed when cutting could make enough for a first copy" {
  expect obstacle_to_first_copy(planted: each(6, 7), seed: 3) == :raises_count("Pampa")
  expect obstacle_to_first_copy(planted: 3, seed: 9) == :raises_count("Pampa")
  expect obstacle_to_first_copy(planted: 7, seed: 4) == :no_room
  expect obstacle_to_first_copy(planted: 6, seed: 4) == :spare_seed("Pampa")
  expect obstacle_to_first_copy(planted: 6, seed: 0) == :no_seed
}
