// Which ways of typing a name match, and which only get a warning.
import server/scenarios { CommandResult, read_file, run_command, write_file }
import ../main { example_report, with_example }
import ../sheets { Sheets }
import ./seasons { Season, plot, report_on, run_on, variety }

test "every style of apostrophe names one zone, or one plot" with scenarios {
  season = Season {
    varieties: [variety("Puka", stock: 14, copies: 7)],
    plots: ["Hatun Pampa", "Qocha Pata", "Wayq'o", "P4", "P5", "P6", "P7"].map(
      name => plot(name, capacity: 50)
    ),
  }

  zones = """
    zone,plot
    Q'asa,Hatun Pampa
    Qꞌasa,P4
    Qʹasa,P5
    Qʽasa,P6
    Qˈasa,P7
    Qʻasa,Qocha Pata
    Q′asa,Wayqʻo
    """
  expect report_on(Sheets { ..season.sheets(), zones }) == """
    Varieties that one zone's loss would wipe out
      Zone lost              Old plan  New plan
      Q'asa                         1         1
      (exposed to any zone)         1         1

    Varieties still exposed
      Puka  Q'asa  there's no plot at the right altitude for a safe copy

    Planting list for Amaru
      Hatun Pampa: 2 of 50 tubers
        Puka  2
      Qocha Pata: 2 of 50 tubers
        Puka  2
      Wayq'o: 2 of 50 tubers
        Puka  2
      P4: 2 of 50 tubers
        Puka  2
      P5: 2 of 50 tubers
        Puka  2
      P6: 2 of 50 tubers
        Puka  2
      P7: 2 of 50 tubers
        Puka  2

    Seed stock
      Variety  Copies  Planted  Reserved  Stock
      Puka     7 of 7       14         0     14
    """
}

test "º and ° name one zone, which prints as it was first typed" with scenarios {
  season = Season {
    varieties: [variety("Puka", stock: 8)],
    plots: [
      plot("P1", capacity: 50, zones: ["Zona Nº 1"]),
      plot("P2", capacity: 50, zones: ["Zona N° 1"]),
      plot("P3", capacity: 50, zones: ["Zona Nº 2"]),
    ],
  }

  expect season.report() == """
    Varieties that one zone's loss would wipe out
      Zone lost              Old plan  New plan
      Zona Nº 1                     1         0
      Zona Nº 2                     0         0
      (exposed to any zone)         1         0

    No variety is still exposed.

    Planting list for Amaru
      P1: 4 of 50 tubers
        Puka  4
      P2: 0 of 50 tubers
      P3: 4 of 50 tubers
        Puka  4  (old plan: P2)

    Seed stock
      Variety  Copies  Planted  Reserved  Stock
      Puka     2 of 2        8         0      8
    """
}

// Returns the example's report, with one of the two plots of Plateau frost put in this zone.
fn report_with_frost_as(zone: Str) -> Text {
  zones = read_file("zones.csv") else panic("the example has zones")
  write_file("zones.csv", zones.replace("Plateau frost,Qocha Pata", "{zone},Qocha Pata"))
  run_command(".").stdout
}

test "a stray space or an invisible character doesn't split a zone" with scenarios {
  zone = each("Plateau  frost", "Plateau\u{a0}frost", "Plateau frost\u{200b}")
  with_example(() => {
    expect report_with_frost_as(zone) == example_report.utf8_lossy()
  })
}

test "a zone that's typed two ways still exposes its varieties" with scenarios {
  (first, second) = each(("Zona Nº 1", "Zona N° 1"), ("Q'asa", "Q\u{a78c}asa"))
  with_example(() => {
    zones = read_file("zones.csv") else panic("the example has zones")
    typed_once = zones.replace("Plateau frost", first)
    write_file("zones.csv", typed_once)
    expected = run_command(".")
    expect expected.stdout.lines()[2].words().list().last_items(2) == ["3", "2"]

    write_file("zones.csv", typed_once.replace("{first},Qocha Pata", "{second},Qocha Pata"))
    expect run_command(".") == expected
  })
}

test "zones whose names differ only by an accent are pointed out" with scenarios {
  with_example(() => {
    expect report_with_frost_as("Platéau frost").contains(
      "  These zones have nearly the same name, but were tested apart: \"Plateau frost\" and \"Platéau frost\"\n"
    )
  })
}

test "two plots whose names match are refused, even in different communities" with scenarios {
  season = Season {
    varieties: [variety("Puka", stock: 8)],
    plots: [
      plot("Lote Nº 1", capacity: 9, zones: ["Frost"]),
      plot("lote n° 1", capacity: 9, community: "Sacaca"),
    ],
  }

  expect run_on(season.sheets()) == CommandResult {
    exit_code: 2,
    stderr: "papas: plots.csv: the plot \"lote n° 1\" is listed twice, on line 3\n",
  }
}
