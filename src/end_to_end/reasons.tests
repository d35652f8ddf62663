// What the report tells the growers about a variety that is still exposed.
import server/scenarios { run_command, write_file }
import ../main { with_example }
import ./seasons { Season, plot, variety, variety_columns }

test "a planted variety with no room for a rescue is told so" with scenarios {
  season = Season {
    varieties: [
      variety("Puma Maki", stock: 20),
      variety("Leqechu", stock: 4),
      variety("Puka Huayro", stock: 7, copies: 1, altitudes: (3600, 3700)),
      variety("Ruk'i", stock: 6, altitudes: (4400, 4600)),
    ],
    plots: [
      plot("Hatun Pampa", capacity: 12, zones: ["Frost"]),
      plot("Qocha Pata", capacity: 12, zones: ["Frost"]),
      plot("Mayu Pata", capacity: 7, zones: ["Blight"], community: "Sacaca", altitude: 3650),
    ],
  }

  expect season.report(resize: 5) == """
    Varieties that one zone's loss would wipe out
      Zone lost              Old plan  New plan
      Frost                         2         1
      Blight                        1         1
      (exposed to any zone)         3         2

    Varieties still exposed
      Puma Maki    Frost          no room was found for a safe copy
      Puka Huayro  Blight         only one copy was asked for
      Ruk'i        (not planted)  there's no plot at the right altitude for it

    Planting list for Amaru
      Hatun Pampa: 10 of 12 tubers
        Puma Maki  10
      Qocha Pata: 12 of 12 tubers
        Puma Maki  10
        Leqechu     2

    Planting list for Sacaca
      Mayu Pata: 7 of 7 tubers
        Leqechu      2  (old plan: Hatun Pampa)
        Puka Huayro  5  (old plan: 7 in Mayu Pata)

    Seed stock
      Variety      Copies  Planted  Reserved  Stock
      Puma Maki    2 of 2       20         0     20
      Leqechu      2 of 2        4         0      4
      Puka Huayro  1 of 1        5         2      7
      Ruk'i        0 of 2        0         6      6

    Tubers planted: 31 in the old plan, 29 in the new
    """
}

test "the report names a plot where a cut copy would fit, but trade zones" with scenarios {
  season = Season {
    varieties: [
      variety("Puma Maki", stock: 20, altitudes: (3800, 4300)),
      variety("Puka Huayro", stock: 100, altitudes: (3600, 3700)),
    ],
    plots: [
      plot("Hatun Pampa", capacity: 10, zones: ["Frost", "Hail"]),
      plot("Qocha Pata", capacity: 10, zones: ["Frost", "Wind"]),
      plot("Inti Moqo", capacity: 6, zones: ["Hail", "Wind"], community: "Sacaca"),
      plot("Mayu Pata", capacity: 1000, zones: ["Blight"], community: "Sacaca", altitude: 3650),
      plot("Wayq'o", capacity: 5, zones: ["Flood"], community: "Paru Paru", altitude: 3650),
    ],
  }

  expect season.report(resize: 4) == """
    Varieties that one zone's loss would wipe out
      Zone lost              Old plan  New plan
      Frost                         1         1
      Hail                          0         0
      Wind                          0         0
      Blight                        0         0
      Flood                         0         0
      (exposed to any zone)         1         1

    Varieties still exposed
      Puma Maki  Frost  moving a copy to Inti Moqo would expose it to another zone

    Planting list for Amaru
      Hatun Pampa: 10 of 10 tubers
        Puma Maki  10
      Qocha Pata: 10 of 10 tubers
        Puma Maki  10

    Planting list for Sacaca
      Inti Moqo: 0 of 6 tubers
      Mayu Pata: 95 of 1000 tubers
        Puka Huayro  95  (old plan: 50 in Mayu Pata)

    Planting list for Paru Paru
      Wayq'o: 5 of 5 tubers
        Puka Huayro  5

    Seed stock
      Variety      Copies  Planted  Reserved  Stock
      Puma Maki    2 of 2       20         0     20
      Puka Huayro  2 of 2      100         0    100

    Tubers planted: 75 in the old plan, 120 in the new
    """
}

test "a variety stays unplanted rather than raise a zone's count, and is told so" with scenarios {
  season = Season {
    varieties: [variety("Puka", stock: 10, copies: 1), variety("Yana", stock: 5, copies: 1)],
    plots: [plot("P1", capacity: 10, zones: ["Frost"])],
  }

  expect season.report(resize: 3) == """
    Varieties that one zone's loss would wipe out
      Zone lost              Old plan  New plan
      Frost                         1         1
      (exposed to any zone)         1         1

    Varieties still exposed
      Puka  Frost          only one copy was asked for
      Yana  (not planted)  planting it in P1 would raise the number that one zone's loss would wipe out

    Planting list for Amaru
      P1: 10 of 10 tubers
        Puka  10

    Seed stock
      Variety  Copies  Planted  Reserved  Stock
      Puka     1 of 1       10         0     10
      Yana     0 of 1        0         5      5

    Tubers planted: 10 in the old plan, 10 in the new
    """
}

test "a variety with no permission stays in reserve, and is listed as exposed" with scenarios {
  with_example(() => {
    write_file(
      "varieties.csv",
      "{variety_columns}\nPuka,9,1,2,3700,3900,0,0\nYana,9,1,1,3750,3750,0,0\n",
    )
    write_file("permissions.csv", "variety,community\nYana,Sacaca\n")
    lines = run_command(".").stdout.lines().map(line => line.words().list().join(" "))
    expect lines.has("Puka (not planted) needs permission for Sacaca or Paru Paru")
    expect lines.has("Puka 0 of 2 0 9 9")
    expect lines.has("Yana River blight only one copy was asked for")
  })
}

test "one variety needs permission, another has one tuber, and two zones look alike"
    with scenarios {
  season = Season {
    varieties: [
      variety("Puka", stock: 9, reserve: 1, only_in: ["Amaru"]),
      variety("Yana", stock: 3, reserve: 2, only_in: ["Amaru"]),
    ],
    plots: [
      plot("P1", capacity: 9, zones: ["Frost"]),
      plot("P2", capacity: 9, zones: ["Frost"]),
      plot("P3", capacity: 9, zones: ["Río alto"], community: "Sacaca"),
      plot("P4", capacity: 9, zones: ["Rio alto"], community: "Paru Paru"),
    ],
  }

  expect season.report() == """
    Varieties that one zone's loss would wipe out
      Zone lost              Old plan  New plan
      Frost                         2         2
      Río alto                      0         0
      Rio alto                      0         0
      (exposed to any zone)         2         2
      These zones have nearly the same name, but were tested apart: "Río alto" and "Rio alto"

    Varieties still exposed
      Puka  Frost  needs permission for Sacaca or Paru Paru
      Yana  Frost  there's only one tuber to plant

    Planting list for Amaru
      P1: 5 of 9 tubers
        Puka  4
        Yana  1
      P2: 4 of 9 tubers
        Puka  4

    Planting list for Sacaca
      P3: 0 of 9 tubers

    Planting list for Paru Paru
      P4: 0 of 9 tubers

    Seed stock
      Variety  Copies  Planted  Reserved  Stock
      Puka     2 of 2        8         1      9
      Yana     1 of 2        1         2      3
    """
}

test "an unplanted variety is pointed to places that an exchange has emptied" with scenarios {
  season = Season {
    varieties: [
      variety("Puka", stock: 4, copies: 1, altitudes: (3900, 4000)),
      variety("Yana", stock: 9, copies: 1, altitudes: (3800, 3900)),
    ],
    plots: [
      plot("P1", capacity: 4, zones: ["Frost"]),
      plot("P2", capacity: 4, altitude: 4000),
      plot("P3", capacity: 0, altitude: 3800),
    ],
  }

  expect season.report(resize: 5) == """
    Varieties that one zone's loss would wipe out
      Zone lost              Old plan  New plan
      Frost                         1         0
      (exposed to any zone)         1         0
      These plots are in no zone, so they count as safe: P2, P3

    Varieties still exposed
      Yana  (not planted)  some of its spare seed would now fit in P1

    Planting list for Amaru
      P1: 0 of 4 tubers
      P2: 4 of 4 tubers
        Puka  4  (old plan: P1)
      P3: 0 of 0 tubers

    Seed stock
      Variety  Copies  Planted  Reserved  Stock
      Puka     1 of 1        4         0      4
      Yana     0 of 1        0         9      9

    Tubers planted: 4 in the old plan, 4 in the new
    """
}
