// Which whole plantings move, and who gets scarce room.
import server/scenarios
import ./seasons { Season, plot, variety }

test "a variety takes the one move that makes it safe, with or without --resize" with scenarios {
  season = Season {
    varieties: [variety("Puka", stock: 8)],
    plots: [
      plot("P1", capacity: 50, zones: ["Frost", "Hail", "Blight"]),
      plot("P2", capacity: 50, zones: ["Frost", "Hail"]),
      plot("P3", capacity: 50, zones: ["Frost", "Flood"]),
      plot("P4", capacity: 50, zones: ["Blight", "Flood"]),
    ],
  }

  expected = """
    Varieties that one zone's loss would wipe out
      Zone lost              Old plan  New plan
      Frost                         1         0
      Hail                          1         0
      Blight                        0         0
      Flood                         0         0
      (exposed to any zone)         1         0

    No variety is still exposed.

    Planting list for Amaru
      P1: 0 of 50 tubers
      P2: 4 of 50 tubers
        Puka  4
      P3: 0 of 50 tubers
      P4: 4 of 50 tubers
        Puka  4  (old plan: P1)

    Seed stock
      Variety  Copies  Planted  Reserved  Stock
      Puka     2 of 2        8         0      8
    """
  expect season.report() == expected
  expect season.report(resize: 3) == "{expected}\n\nTubers planted: 8 in the old plan, 8 in the new"
}

test "a lone copy goes where it's exposed to the fewest zones" with scenarios {
  season = Season {
    varieties: [variety("Puka", stock: 4, copies: 1)],
    plots: [
      plot("P1", capacity: 50, zones: ["Frost", "Hail", "Blight"]),
      plot("P2", capacity: 50, zones: ["Frost", "Hail"]),
      plot("P3", capacity: 50, zones: ["Blight"]),
      plot("P4", capacity: 50, zones: ["Hail"]),
    ],
  }

  expect season.report() == """
    Varieties that one zone's loss would wipe out
      Zone lost              Old plan  New plan
      Frost                         1         0
      Hail                          1         0
      Blight                        1         1
      (exposed to any zone)         1         1

    Varieties still exposed
      Puka  Blight  only one copy was asked for

    Planting list for Amaru
      P1: 0 of 50 tubers
      P2: 0 of 50 tubers
      P3: 4 of 50 tubers
        Puka  4  (old plan: P1)
      P4: 0 of 50 tubers

    Seed stock
      Variety  Copies  Planted  Reserved  Stock
      Puka     1 of 1        4         0      4
    """
}

test "of equally good moves, the last copy takes the one to the first plot" with scenarios {
  season = Season {
    varieties: [variety("Puka", stock: 9)],
    plots: [
      plot("P1", capacity: 50, zones: ["Frost", "Hail"]),
      plot("P2", capacity: 50, zones: ["Frost", "Hail"]),
      plot("P3", capacity: 50, zones: ["Frost"]),
      plot("P4", capacity: 50, zones: ["Blight"]),
      plot("P5", capacity: 50, zones: ["Blight"]),
    ],
  }

  expect season.report() == """
    Varieties that one zone's loss would wipe out
      Zone lost              Old plan  New plan
      Frost                         1         0
      Hail                          1         0
      Blight                        0         0
      (exposed to any zone)         1         0

    No variety is still exposed.

    Planting list for Amaru
      P1: 5 of 50 tubers
        Puka  5
      P2: 0 of 50 tubers
      P3: 0 of 50 tubers
      P4: 4 of 50 tubers
        Puka  4  (old plan: P2)
      P5: 0 of 50 tubers

    Seed stock
      Variety  Copies  Planted  Reserved  Stock
      Puka     2 of 2        9         0      9
    """
}

test "scarce room goes to an average planting of 3 before one of 3.5" with scenarios {
  season = Season {
    varieties: [variety("Puka", stock: 7), variety("Yana", stock: 6)],
    plots: [
      plot("P1", capacity: 50, zones: ["Frost"]),
      plot("P2", capacity: 50, zones: ["Frost"]),
      plot("P3", capacity: 3, zones: ["Hail"]),
    ],
  }

  expect season.report() == """
    Varieties that one zone's loss would wipe out
      Zone lost              Old plan  New plan
      Frost                         2         1
      Hail                          0         0
      (exposed to any zone)         2         1

    Varieties still exposed
      Puka  Frost  no room was found for a safe copy

    Planting list for Amaru
      P1: 7 of 50 tubers
        Puka  4
        Yana  3
      P2: 3 of 50 tubers
        Puka  3
      P3: 3 of 3 tubers
        Yana  3  (old plan: P2)

    Seed stock
      Variety  Copies  Planted  Reserved  Stock
      Puka     2 of 2        7         0      7
      Yana     2 of 2        6         0      6
    """
}

test "of equal average plantings, the first in the sheet gets the room" with scenarios {
  season = Season {
    varieties: [
      variety("Puka", stock: 7),
      variety("Yana", stock: 10, copies: 3),
      variety("Qello", stock: 10, copies: 3),
    ],
    plots: [
      plot("P1", capacity: 50, zones: ["Frost"]),
      plot("P2", capacity: 50, zones: ["Frost"]),
      plot("P3", capacity: 50, zones: ["Frost"]),
      plot("P4", capacity: 3, zones: ["Hail"]),
    ],
  }

  expect season.report() == """
    Varieties that one zone's loss would wipe out
      Zone lost              Old plan  New plan
      Frost                         3         2
      Hail                          0         0
      (exposed to any zone)         3         2

    Varieties still exposed
      Puka   Frost  no room was found for a safe copy
      Qello  Frost  no room was found for a safe copy

    Planting list for Amaru
      P1: 12 of 50 tubers
        Puka   4
        Yana   4
        Qello  4
      P2: 9 of 50 tubers
        Puka   3
        Yana   3
        Qello  3
      P3: 3 of 50 tubers
        Qello  3
      P4: 3 of 3 tubers
        Yana  3  (old plan: P3)

    Seed stock
      Variety  Copies  Planted  Reserved  Stock
      Puka     2 of 2        7         0      7
      Yana     3 of 3       10         0     10
      Qello    3 of 3       10         0     10
    """
}

// The old plan has Puka in both plots of Frost, and Yana in both of Blight.
pub fn with_four_full_plots() -> Season {
  Season {
    varieties: [
      variety("Puka", stock: 8, altitudes: (3800, 4300)),
      variety("Yana", stock: 8, altitudes: (3600, 4000)),
    ],
    plots: [
      plot("P1", capacity: 4, zones: ["Frost"], altitude: 4200),
      plot("P2", capacity: 4, zones: ["Blight"]),
      plot("P3", capacity: 4, zones: ["Frost"], community: "Sacaca"),
      plot("P4", capacity: 4, zones: ["Blight"], community: "Sacaca", altitude: 3650),
    ],
  }
}

test "two full plots trade plantings, which saves both varieties" with scenarios {
  expect with_four_full_plots().report() == """
    Varieties that one zone's loss would wipe out
      Zone lost              Old plan  New plan
      Frost                         1         0
      Blight                        1         0
      (exposed to any zone)         2         0

    No variety is still exposed.

    Planting list for Amaru
      P1: 4 of 4 tubers
        Puka  4
      P2: 4 of 4 tubers
        Puka  4  (old plan: P3)

    Planting list for Sacaca
      P3: 4 of 4 tubers
        Yana  4  (old plan: P2)
      P4: 4 of 4 tubers
        Yana  4

    Seed stock
      Variety  Copies  Planted  Reserved  Stock
      Puka     2 of 2        8         0      8
      Yana     2 of 2        8         0      8
    """
}

test "a large planting trades places with two small ones" with scenarios {
  season = Season {
    varieties: [
      variety("Puka", stock: 8, altitudes: (3800, 4300)),
      variety("Yana", stock: 4, altitudes: (3600, 4000)),
      variety("Qello", stock: 4, altitudes: (3600, 4000)),
    ],
    plots: [
      plot("P1", capacity: 4, zones: ["Frost"], altitude: 4200),
      plot("P2", capacity: 4, zones: ["Blight"]),
      plot("P3", capacity: 4, zones: ["Hail"], community: "Sacaca", altitude: 3650),
      plot("P4", capacity: 4, zones: ["Frost"], community: "Sacaca"),
    ],
  }

  expect season.report() == """
    Varieties that one zone's loss would wipe out
      Zone lost              Old plan  New plan
      Frost                         1         0
      Blight                        0         0
      Hail                          0         0
      (exposed to any zone)         1         0

    No variety is still exposed.

    Planting list for Amaru
      P1: 4 of 4 tubers
        Puka  4
      P2: 4 of 4 tubers
        Puka  4  (old plan: P4)

    Planting list for Sacaca
      P3: 4 of 4 tubers
        Yana   2
        Qello  2
      P4: 4 of 4 tubers
        Yana   2  (old plan: P2)
        Qello  2  (old plan: P2)

    Seed stock
      Variety  Copies  Planted  Reserved  Stock
      Puka     2 of 2        8         0      8
      Yana     2 of 2        4         0      4
      Qello    2 of 2        4         0      4
    """
}
