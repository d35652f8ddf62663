// How --resize plants the spare seed that is left at the end.
import server/scenarios
import ./seasons { Season, plot, variety }

test "seed that the old module leaves over tops up a copy" with scenarios {
  season = Season {
    varieties: [variety("Puka", stock: 104, reserve: 4)],
    plots: [plot("Pampa", capacity: 1000, zones: ["Frost"]), plot("Moqo", capacity: 5)],
  }

  report = season.report(resize: 4)
  expect report.contains(
    "    Puka  95  (old plan: 50 in Pampa)\n  Moqo: 5 of 5 tubers\n    Puka  5\n"
  )
  expect report.ends_with("\n\nTubers planted: 55 in the old plan, 100 in the new")
}

test "a newly planted variety tops up like any other" with scenarios {
  season = Season {
    varieties: [
      variety("Leqechu", stock: 8, copies: 1, only_in: ["Chawaytire"]),
      variety("Yana Suytu", stock: 12, copies: 1, only_in: ["Sacaca"]),
      variety("Puma Maki", stock: 20, only_in: ["Amaru", "Paru Paru", "Sacaca"]),
      variety("Ruk'i", stock: 13, reserve: 1, only_in: ["Chawaytire", "Amaru", "Sacaca"]),
    ],
    plots: [
      plot("Inti Moqo", capacity: 8, zones: ["Frost"], community: "Chawaytire"),
      plot("Hatun Pampa", capacity: 10, zones: ["Frost"]),
      plot("Qocha Pata", capacity: 10, zones: ["Frost"], community: "Paru Paru"),
      plot("Mayu Pata", capacity: 12, zones: ["Blight"], community: "Sacaca"),
    ],
  }

  expect season.report(resize: 3) == """
    Varieties that one zone's loss would wipe out
      Zone lost              Old plan  New plan
      Frost                         2         1
      Blight                        1         1
      (exposed to any zone)         3         2

    Varieties still exposed
      Leqechu     Frost   only one copy was asked for
      Yana Suytu  Blight  only one copy was asked for

    Planting list for Chawaytire
      Inti Moqo: 8 of 8 tubers
        Leqechu  8

    Planting list for Amaru
      Hatun Pampa: 9 of 10 tubers
        Ruk'i  9  (new copy)

    Planting list for Paru Paru
      Qocha Pata: 10 of 10 tubers
        Puma Maki  10

    Planting list for Sacaca
      Mayu Pata: 12 of 12 tubers
        Yana Suytu  6  (old plan: 12 in Mayu Pata)
        Puma Maki   3  (old plan: 10 in Hatun Pampa)
        Ruk'i       3  (new copy)

    Seed stock
      Variety     Copies  Planted  Reserved  Stock
      Leqechu     1 of 1        8         0      8
      Yana Suytu  1 of 1        6         6     12
      Puma Maki   2 of 2       13         7     20
      Ruk'i       2 of 2       12         1     13

    Tubers planted: 40 in the old plan, 39 in the new
    """
}
