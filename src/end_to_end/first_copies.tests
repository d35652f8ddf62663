// How --resize plants a variety that the old plan left out.
import server/scenarios
import ./seasons { Season, plot, variety }

// The first three varieties fill the plots, and Ruk'i is left out.
fn with_one_left_out() -> Season {
  Season {
    varieties: [
      variety("Puma Maki", stock: 12, copies: 1),
      variety("Yana Suytu", stock: 14, copies: 1),
      variety("Leqechu", stock: 11, copies: 1),
      variety("Ruk'i", stock: 12, reserve: 2, copies: 3),
    ],
    plots: [
      plot("Hatun Pampa", capacity: 12, zones: ["Frost", "Hail"]),
      plot("Qocha Pata", capacity: 14, zones: ["Frost"]),
      plot("Mayu Pata", capacity: 11, zones: ["Blight"], community: "Sacaca"),
    ],
  }
}

test "without --resize, an unplanted variety gets no turn" with scenarios {
  expect with_one_left_out().report() == """
    Varieties that one zone's loss would wipe out
      Zone lost              Old plan  New plan
      Frost                         2         2
      Hail                          1         1
      Blight                        1         1
      (exposed to any zone)         3         3

    Varieties still exposed
      Puma Maki   Frost          only one copy was asked for
      Puma Maki   Hail           only one copy was asked for
      Yana Suytu  Frost          only one copy was asked for
      Leqechu     Blight         only one copy was asked for
      Ruk'i       (not planted)  no room was found for it

    Planting list for Amaru
      Hatun Pampa: 12 of 12 tubers
        Puma Maki  12
      Qocha Pata: 14 of 14 tubers
        Yana Suytu  14

    Planting list for Sacaca
      Mayu Pata: 11 of 11 tubers
        Leqechu  11

    Seed stock
      Variety     Copies  Planted  Reserved  Stock
      Puma Maki   1 of 1       12         0     12
      Yana Suytu  1 of 1       14         0     14
      Leqechu     1 of 1       11         0     11
      Ruk'i       0 of 3        0        12     12
    """
}

test "a first copy goes to the plot in the fewest zones, and a rescue follows" with scenarios {
  expect with_one_left_out().report(resize: 3) == """
    Varieties that one zone's loss would wipe out
      Zone lost              Old plan  New plan
      Frost                         2         2
      Hail                          1         1
      Blight                        1         1
      (exposed to any zone)         3         3

    Varieties still exposed
      Puma Maki   Frost   only one copy was asked for
      Puma Maki   Hail    only one copy was asked for
      Yana Suytu  Frost   only one copy was asked for
      Leqechu     Blight  only one copy was asked for

    Planting list for Amaru
      Hatun Pampa: 12 of 12 tubers
        Puma Maki  12
      Qocha Pata: 14 of 14 tubers
        Yana Suytu  11  (old plan: 14 in Qocha Pata)
        Ruk'i        3  (new copy)

    Planting list for Sacaca
      Mayu Pata: 11 of 11 tubers
        Leqechu  8  (old plan: 11 in Mayu Pata)
        Ruk'i    3  (new copy)

    Seed stock
      Variety     Copies  Planted  Reserved  Stock
      Puma Maki   1 of 1       12         0     12
      Yana Suytu  1 of 1       11         3     14
      Leqechu     1 of 1        8         3     11
      Ruk'i       2 of 3        6         6     12

    Tubers planted: 37 in the old plan, 37 in the new
    """
}

test "room for a first copy is cut from the largest copies" with scenarios {
  season = Season {
    varieties: [
      variety("Puma Maki", stock: 10, copies: 1),
      variety("Yana Suytu", stock: 7, copies: 1),
      variety("Leqechu", stock: 8, copies: 1),
      variety("Ruk'i", stock: 9, reserve: 1, copies: 1),
    ],
    plots: [
      plot("Hatun Pampa", capacity: 10, zones: ["Frost"]),
      plot("Wayq'o", capacity: 15, community: "Sacaca"),
    ],
  }

  expect season.report(resize: 4) == """
    Varieties that one zone's loss would wipe out
      Zone lost              Old plan  New plan
      Frost                         1         1
      (exposed to any zone)         1         1
      These plots are in no zone, so they count as safe: Wayq'o

    Varieties still exposed
      Puma Maki  Frost  only one copy was asked for

    Planting list for Amaru
      Hatun Pampa: 10 of 10 tubers
        Puma Maki  10

    Planting list for Sacaca
      Wayq'o: 15 of 15 tubers
        Yana Suytu  5  (old plan: 7 in Wayq'o)
        Leqechu     6  (old plan: 8 in Wayq'o)
        Ruk'i       4  (new copy)

    Seed stock
      Variety     Copies  Planted  Reserved  Stock
      Puma Maki   1 of 1       10         0     10
      Yana Suytu  1 of 1        5         2      7
      Leqechu     1 of 1        6         2      8
      Ruk'i       1 of 1        4         5      9

    Tubers planted: 25 in the old plan, 25 in the new
    """
}

test "a variety with fewer than N spare tubers plants them all" with scenarios {
  season = Season {
    varieties: [
      variety("Puma Maki", stock: 10, copies: 1),
      variety("Yana Suytu", stock: 7, copies: 1),
      variety("Ruk'i", stock: 6, reserve: 4),
    ],
    plots: [
      plot("Hatun Pampa", capacity: 10, zones: ["Frost"]),
      plot("Wayq'o", capacity: 7, community: "Sacaca"),
    ],
  }

  expect season.report(resize: 5) == """
    Varieties that one zone's loss would wipe out
      Zone lost              Old plan  New plan
      Frost                         1         1
      (exposed to any zone)         1         1
      These plots are in no zone, so they count as safe: Wayq'o

    Varieties still exposed
      Puma Maki  Frost  only one copy was asked for

    Planting list for Amaru
      Hatun Pampa: 10 of 10 tubers
        Puma Maki  10

    Planting list for Sacaca
      Wayq'o: 7 of 7 tubers
        Yana Suytu  5  (old plan: 7 in Wayq'o)
        Ruk'i       2  (new copy)

    Seed stock
      Variety     Copies  Planted  Reserved  Stock
      Puma Maki   1 of 1       10         0     10
      Yana Suytu  1 of 1        5         2      7
      Ruk'i       1 of 2        2         4      6

    Tubers planted: 17 in the old plan, 17 in the new
    """
}

test "first copies follow the rescues, in sheet order, while there's room" with scenarios {
  season = Season {
    varieties: [
      variety("Alqa Warmi", stock: 2, reserve: 2, copies: 1),
      variety("Yana Suytu", stock: 9, copies: 1, only_in: ["Sacaca"]),
      variety("Puma Maki", stock: 20),
      variety("Ruk'i", stock: 6, copies: 1),
      variety("Puka Huayro", stock: 4, copies: 1),
    ],
    plots: [
      plot("Hatun Pampa", capacity: 5, zones: ["Frost"]),
      plot("Wayq'o", capacity: 9, community: "Sacaca"),
    ],
  }

  expect season.report(resize: 3) == """
    Varieties that one zone's loss would wipe out
      Zone lost              Old plan  New plan
      Frost                         1         0
      (exposed to any zone)         1         0
      These plots are in no zone, so they count as safe: Wayq'o

    Varieties still exposed
      Alqa Warmi   (not planted)  there's no seed beyond the reserve
      Puka Huayro  (not planted)  no room was found for it

    Planting list for Amaru
      Hatun Pampa: 5 of 5 tubers
        Puma Maki  5

    Planting list for Sacaca
      Wayq'o: 9 of 9 tubers
        Yana Suytu  3  (old plan: 9 in Wayq'o)
        Puma Maki   3  (new copy)
        Ruk'i       3  (new copy)

    Seed stock
      Variety      Copies  Planted  Reserved  Stock
      Alqa Warmi   0 of 1        0         2      2
      Yana Suytu   1 of 1        3         6      9
      Puma Maki    2 of 2        8        12     20
      Ruk'i        1 of 1        3         3      6
      Puka Huayro  0 of 1        0         4      4

    Tubers planted: 14 in the old plan, 14 in the new
    """
}
