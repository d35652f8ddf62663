// These tests run the real main, and the real Python, on a simulated machine.
import server/scenarios { CommandResult, read_file, run_command, write_file }
import ./fixtures { allotment_of }
import ./old_module { OldModule }

const example = embed "../example/"
const example_report: [u8] = embed "../test/example.out"

pub fn with_files(files: [(Str, [u8])], scene: fn()) {
  scenarios.run(main, autostart: false, files: files, scene)
}

fn with_example(scene: fn()) { with_files(example, scene) }

test "the example" with scenarios {
  with_example(() => {
    expect run_command(".") == CommandResult { stdout: example_report.utf8_lossy() }
  })
}

test "a missing or mistaken sheet gives no plan" with scenarios {
  with_example(() => {
    expect run_command("nowhere") == CommandResult {
      exit_code: 2,
      stderr: "papas: \"nowhere/varieties.csv\": no such file or folder\n",
    }

    write_file("zones.csv", "zone,plot\nFrost,Lima\n")
    expect run_command(".") == CommandResult {
      exit_code: 2,
      stderr: "papas: zones.csv: there's no plot \"Lima\", on line 2\n",
    }
  })
}

test "plots that are in no zone are named" with scenarios {
  with_example(() => {
    write_file("zones.csv", "zone,plot\nFrost,Hatun Pampa\nFrost,Qocha Pata\nFrost,Wayq'o\n")
    expect run_command(".").stdout.contains("so they count as safe: Mayu Pata, Inti Moqo\n")
  })
}

// Returns the example's report, with one of the two plots of Plateau frost put in this zone.
fn report_with_frost_as(zone: Str) -> Text {
  zones = read_file("zones.csv") else panic("the example has zones")
  write_file("zones.csv", zones.replace("Plateau frost,Qocha Pata", "{zone},Qocha Pata"))
  run_command(".").stdout
}

test "a stray space or an invisible character doesn't split a zone" with scenarios {
  zone = each("Plateau  frost", "Plateau\u{a0}frost", "Plateau frost\u{200b}")
  with_example(() => {
    expect report_with_frost_as(zone) == example_report.utf8_lossy()
  })
}

test "a zone that's typed two ways still exposes its varieties" with scenarios {
  (first, second) = each(("Zona Nº 1", "Zona N° 1"), ("Q'asa", "Q\u{a78c}asa"))
  with_example(() => {
    zones = read_file("zones.csv") else panic("the example has zones")
    typed_once = zones.replace("Plateau frost", first)
    write_file("zones.csv", typed_once)
    expected = run_command(".")
    expect expected.stdout.lines()[2].words().list().last_items(2) == ["3", "2"]

    write_file("zones.csv", typed_once.replace("{first},Qocha Pata", "{second},Qocha Pata"))
    expect run_command(".") == expected
  })
}

test "zones whose names differ only by an accent are pointed out" with scenarios {
  with_example(() => {
    expect report_with_frost_as("Platéau frost").contains(
      "  These zones have nearly the same name, but were tested apart: \"Plateau frost\" and \"Platéau frost\"\n"
    )
  })
}

const variety_columns = "variety,stock,reserve,copies,min_altitude,max_altitude,latitude,longitude"

test "a variety with no permission stays in reserve, and is listed as exposed" with scenarios {
  with_example(() => {
    write_file(
      "varieties.csv",
      "{variety_columns}\nPuka,9,1,2,3700,3900,0,0\nYana,9,1,1,3750,3750,0,0\n",
    )
    write_file("permissions.csv", "variety,community\nYana,Sacaca\n")
    lines = run_command(".").stdout.lines().map(line => line.words().list().join(" "))
    expect lines.has("Puka (not planted) needs permission for Sacaca or Paru Paru")
    expect lines.has("Puka 0 of 2 0 9 9")
    expect lines.has("Yana River blight only one copy was asked for")
  })
}

test "a season with no varieties" with scenarios {
  with_example(() => {
    write_file("varieties.csv", variety_columns)
    write_file("permissions.csv", "variety,community")
    expect run_command(".").stdout.contains("No variety is still exposed.\n")
  })
}

test "an old plan that breaks a rule gives no plan" with scenarios {
  // Puma Maki isn't permitted in Inti Moqo's community.
  unplanted = [22, 18, 13, 3].map(stock => allotment_of([], stock))
  OldModule.place.answer_next([allotment_of([(4, 10)], 14)] + unplanted)
  with_example(() => {
    expect run_command(".") == CommandResult {
      exit_code: 1,
      stderr: "papas: the old module's plan can't be used: it sends a variety to a community without permission\n",
    }
  })
}

// The sheets are given without their headings.
fn with_season(rows: Sheets, scene: fn()) {
  scenarios.run(main, autostart: false, () => {
    write_file("season/varieties.csv", "{variety_columns}\n{rows.varieties}")
    write_file(
      "season/plots.csv",
      "plot,community,altitude,capacity,latitude,longitude\n{rows.plots}",
    )
    write_file("season/permissions.csv", "variety,community\n{rows.permissions}")
    write_file("season/zones.csv", "zone,plot\n{rows.zones}")
    scene()
  })
}

fn expect_report(rows: Sheets, options: Str, expected: Str) {
  with_season(rows, () => {
    expect run_command("season {options}") == CommandResult { stdout: "{expected}\n" }
  })
}

test "--resize needs a whole number of at least 1" with scenarios {
  value = each("0", "-3", "2.5", "1e3", "many", "")
  with_example(() => {
    outcome = run_command(". --resize={value}")
    expect outcome.exit_code == 2 and outcome.stdout == ""
    expect outcome.stderr.contains("--resize")
      and outcome.stderr.contains("a whole number of at least 1")
  })
}

test "--resize takes a number of any size" with scenarios {
  with_example(() => {
    expect run_command("--resize 1{"0".repeat(40)} .") == CommandResult {
      stdout: "{example_report.utf8_lossy()}\nTubers planted: 69 in the old plan, 69 in the new\n",
    }
  })
}

test "every style of apostrophe names one zone, or one plot" with scenarios {
  season = Sheets {
    varieties: """
      Puka,14,0,7,3600,4300,-13.4,-71.8
      """,
    plots: """
      Hatun Pampa,Amaru,3900,50,-13.41,-71.8
      Qocha Pata,Amaru,3900,50,-13.42,-71.8
      Wayq'o,Amaru,3900,50,-13.43,-71.8
      P4,Amaru,3900,50,-13.44,-71.8
      P5,Amaru,3900,50,-13.45,-71.8
      P6,Amaru,3900,50,-13.46,-71.8
      P7,Amaru,3900,50,-13.47,-71.8
      """,
    permissions: """
      Puka,Amaru
      """,
    zones: """
      Q'asa,Hatun Pampa
      Qꞌasa,P4
      Qʹasa,P5
      Qʽasa,P6
      Qˈasa,P7
      Qʻasa,Qocha Pata
      Q′asa,Wayqʻo
      """,
  }

  expect_report(
    season,
    "",
    """
      Varieties that one zone's loss would wipe out
        Zone lost              Old plan  New plan
        Q'asa                         1         1
        (exposed to any zone)         1         1

      Varieties still exposed
        Puka  Q'asa  there's no plot at the right altitude for a safe copy

      Planting list for Amaru
        Hatun Pampa: 2 of 50 tubers
          Puka  2
        Qocha Pata: 2 of 50 tubers
          Puka  2
        Wayq'o: 2 of 50 tubers
          Puka  2
        P4: 2 of 50 tubers
          Puka  2
        P5: 2 of 50 tubers
          Puka  2
        P6: 2 of 50 tubers
          Puka  2
        P7: 2 of 50 tubers
          Puka  2

      Seed stock
        Variety  Copies  Planted  Reserved  Stock
        Puka     7 of 7       14         0     14
      """,
  )
}

test "º and ° name one zone, which prints as it was first typed" with scenarios {
  season = Sheets {
    varieties: """
      Puka,8,0,2,3600,4300,-13.4,-71.8
      """,
    plots: """
      P1,Amaru,3900,50,-13.41,-71.8
      P2,Amaru,3900,50,-13.42,-71.8
      P3,Amaru,3900,50,-13.43,-71.8
      """,
    permissions: """
      Puka,Amaru
      """,
    zones: """
      Zona Nº 1,P1
      Zona N° 1,P2
      Zona Nº 2,P3
      """,
  }

  expect_report(
    season,
    "",
    """
      Varieties that one zone's loss would wipe out
        Zone lost              Old plan  New plan
        Zona Nº 1                     1         0
        Zona Nº 2                     0         0
        (exposed to any zone)         1         0

      No variety is still exposed.

      Planting list for Amaru
        P1: 4 of 50 tubers
          Puka  4
        P2: 0 of 50 tubers
        P3: 4 of 50 tubers
          Puka  4  (old plan: P2)

      Seed stock
        Variety  Copies  Planted  Reserved  Stock
        Puka     2 of 2        8         0      8
      """,
  )
}
