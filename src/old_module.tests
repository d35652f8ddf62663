import ./fixtures { allotment_of, plot_of, variety_of }

fn hillside() -> Survey {
  Survey {
    varieties: [Variety { ..variety_of(11), reserve: 2 }],
    plots: [
      Plot { ..plot_of(9), name: "far", location: (0.3, 0.0) },
      Plot { ..plot_of(9, altitude: 3799), name: "low" },
      Plot { ..plot_of(9, community: "Sacaca"), name: "forbidden" },
      Plot { ..plot_of(9), name: "next", location: (0.0, 0.2) },
      Plot { ..plot_of(9), name: "near", location: (0.1, 0.0) },
    ],
    zones: [],
  }
}

test "Python finds the suitable plots, and fills the nearest" {
  nearest = nearest_plan(hillside())
  expect nearest.suitable[0] == Set.of([0, 2, 3, 4])
  expect nearest.allotments == [allotment_of([(4, 5), (3, 4)], 2)]
}

test "a wrong answer from Python is refused" {
  OldModule.place.answer_next([allotment_of([(2, 9)], 2)])
  expect nearest_plan(hillside()) fails :not_permitted
}
