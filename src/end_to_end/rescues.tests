// How --resize gets a planted variety out of a zone, and what it cuts.
import server/scenarios
import ./seasons { Season, plot, variety }

// The copies have 50 tubers each, and the safe plot holds 49.
fn with_a_small_safe_plot() -> Season {
  Season {
    varieties: [variety("Puma Maki", stock: 104, reserve: 4)],
    plots: [
      plot("Hatun Pampa", capacity: 60, zones: ["Frost"]),
      plot("Qocha Pata", capacity: 60, zones: ["Frost"]),
      plot("Mayu Pata", capacity: 49, zones: ["Blight"], community: "Sacaca"),
    ],
  }
}

test "without --resize, a copy isn't cut to fit" with scenarios {
  expect with_a_small_safe_plot().report() == """
    Varieties that one zone's loss would wipe out
      Zone lost              Old plan  New plan
      Frost                         1         1
      Blight                        0         0
      (exposed to any zone)         1         1

    Varieties still exposed
      Puma Maki  Frost  no room was found for a safe copy

    Planting list for Amaru
      Hatun Pampa: 50 of 60 tubers
        Puma Maki  50
      Qocha Pata: 50 of 60 tubers
        Puma Maki  50

    Planting list for Sacaca
      Mayu Pata: 0 of 49 tubers

    Seed stock
      Variety    Copies  Planted  Reserved  Stock
      Puma Maki  2 of 2      100         4    104
    """
}

test "a copy is cut to fit a safe plot, and the rest tops up the other" with scenarios {
  expect with_a_small_safe_plot().report(resize: 5) == """
    Varieties that one zone's loss would wipe out
      Zone lost              Old plan  New plan
      Frost                         1         0
      Blight                        0         0
      (exposed to any zone)         1         0

    No variety is still exposed.

    Planting list for Amaru
      Hatun Pampa: 0 of 60 tubers
      Qocha Pata: 51 of 60 tubers
        Puma Maki  51  (old plan: 50 in Qocha Pata)

    Planting list for Sacaca
      Mayu Pata: 49 of 49 tubers
        Puma Maki  49  (old plan: 50 in Hatun Pampa)

    Seed stock
      Variety    Copies  Planted  Reserved  Stock
      Puma Maki  2 of 2      100         4    104

    Tubers planted: 100 in the old plan, 100 in the new
    """
}

test "a rescue that leaves two zones comes before one that cuts nothing" with scenarios {
  season = Season {
    varieties: [
      variety("Puma Maki", stock: 41),
      variety("Ruk'i", stock: 12, copies: 1, altitudes: (4100, 4300)),
      variety("Leqechu", stock: 10, copies: 1, altitudes: (3600, 3700)),
    ],
    plots: [
      plot("Hatun Pampa", capacity: 21, zones: ["Frost", "Hail"]),
      plot("Qocha Pata", capacity: 20, zones: ["Frost", "Hail"]),
      plot("Inti Moqo", capacity: 8, zones: ["Frost"], community: "Sacaca"),
      plot("Rumi Kancha", capacity: 12, zones: ["Wind"], community: "Paru Paru", altitude: 4200),
      plot("Mayu Pata", capacity: 12, zones: ["Blight"], community: "Paru Paru", altitude: 3650),
    ],
  }

  expect season.report(resize: 4) == """
    Varieties that one zone's loss would wipe out
      Zone lost              Old plan  New plan
      Frost                         1         0
      Hail                          1         0
      Wind                          1         1
      Blight                        1         1
      (exposed to any zone)         3         2

    Varieties still exposed
      Ruk'i    Wind    only one copy was asked for
      Leqechu  Blight  only one copy was asked for

    Planting list for Amaru
      Hatun Pampa: 21 of 21 tubers
        Puma Maki  21
      Qocha Pata: 0 of 20 tubers

    Planting list for Sacaca
      Inti Moqo: 0 of 8 tubers

    Planting list for Paru Paru
      Rumi Kancha: 12 of 12 tubers
        Ruk'i  12
      Mayu Pata: 12 of 12 tubers
        Puma Maki  4  (old plan: 20 in Qocha Pata)
        Leqechu    8  (old plan: 10 in Mayu Pata)

    Seed stock
      Variety    Copies  Planted  Reserved  Stock
      Puma Maki  2 of 2       25        16     41
      Ruk'i      1 of 1       12         0     12
      Leqechu    1 of 1        8         2     10

    Tubers planted: 63 in the old plan, 45 in the new
    """
}

test "new copies are cut from a variety's own, and one variety has too little seed" with scenarios {
  season = Season {
    varieties: [
      variety("Puma Maki", stock: 22, reserve: 2),
      variety("Yana Suytu", stock: 18),
      variety("Leqechu", stock: 5),
      variety("Ruk'i", stock: 16),
      variety("Puka Huayro", stock: 18),
      variety("Alqa Warmi", stock: 12, only_in: ["Amaru"]),
    ],
    plots: [
      plot("Hatun Pampa", capacity: 22, zones: ["Frost"]),
      plot("Mayu Pata", capacity: 23, zones: ["Blight"], community: "Sacaca"),
    ],
  }

  expect season.report(resize: 3) == """
    Varieties that one zone's loss would wipe out
      Zone lost              Old plan  New plan
      Frost                         2         1
      Blight                        2         1
      (exposed to any zone)         4         2

    Varieties still exposed
      Leqechu     Blight  there's too little seed for a second copy
      Alqa Warmi  Frost   needs permission for Sacaca

    Planting list for Amaru
      Hatun Pampa: 22 of 22 tubers
        Puma Maki    6  (old plan: 10 in Hatun Pampa)
        Yana Suytu   3  (new copy)
        Ruk'i        3  (new copy)
        Puka Huayro  3  (new copy)
        Alqa Warmi   7  (old plan: 12 in Hatun Pampa)

    Planting list for Sacaca
      Mayu Pata: 23 of 23 tubers
        Puma Maki    3  (new copy)
        Yana Suytu   9  (old plan: 18 in Mayu Pata)
        Leqechu      5
        Ruk'i        3  (new copy)
        Puka Huayro  3  (new copy)

    Seed stock
      Variety      Copies  Planted  Reserved  Stock
      Puma Maki    2 of 2        9        13     22
      Yana Suytu   2 of 2       12         6     18
      Leqechu      1 of 2        5         0      5
      Ruk'i        2 of 2        6        10     16
      Puka Huayro  2 of 2        6        12     18
      Alqa Warmi   1 of 2        7         5     12

    Tubers planted: 45 in the old plan, 45 in the new
    """
}

test "huge stocks are cut and topped up at once" with scenarios {
  season = Season {
    varieties: [
      variety("Puma Maki", stock: 2000000000000),
      variety("Leqechu", stock: 1200000000000, copies: 1, altitudes: (3600, 3700)),
      variety("Puka Huayro", stock: 1000000000000, copies: 1, altitudes: (3600, 3700)),
    ],
    plots: [
      plot("Hatun Pampa", capacity: 1500000000000, zones: ["Frost"]),
      plot("Qocha Pata", capacity: 1500000000000, zones: ["Frost"]),
      plot(
        "Mayu Pata",
        capacity: 2200000000000,
        zones: ["Blight"],
        community: "Sacaca",
        altitude: 3650,
      ),
    ],
  }

  expect season.report(resize: 400000000000) == """
    Varieties that one zone's loss would wipe out
      Zone lost              Old plan  New plan
      Frost                         1         0
      Blight                        2         2
      (exposed to any zone)         3         2

    Varieties still exposed
      Leqechu      Blight  only one copy was asked for
      Puka Huayro  Blight  only one copy was asked for

    Planting list for Amaru
      Hatun Pampa: 0 of 1500000000000 tubers
      Qocha Pata: 1500000000000 of 1500000000000 tubers
        Puma Maki  1500000000000  (old plan: 1000000000000 in Qocha Pata)

    Planting list for Sacaca
      Mayu Pata: 2200000000000 of 2200000000000 tubers
        Puma Maki    400000000000  (old plan: 1000000000000 in Hatun Pampa)
        Leqechu      900000000000  (old plan: 1200000000000 in Mayu Pata)
        Puka Huayro  900000000000  (old plan: 1000000000000 in Mayu Pata)

    Seed stock
      Variety      Copies        Planted      Reserved          Stock
      Puma Maki    2 of 2  1900000000000  100000000000  2000000000000
      Leqechu      1 of 1   900000000000  300000000000  1200000000000
      Puka Huayro  1 of 1   900000000000  100000000000  1000000000000

    Tubers planted: 4200000000000 in the old plan, 3700000000000 in the new
    """
}
