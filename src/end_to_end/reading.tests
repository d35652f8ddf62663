// What the command makes of sheets that are missing, mistaken or untidy.
import server/scenarios { CommandResult, run_command, write_file }
import ../main { with_example }
import ../sheets { Sheets }
import ./exchanges
import ./seasons { Season, plot, report_on, run_on, variety, variety_columns }

test "a missing or mistaken sheet gives no plan" with scenarios {
  with_example(() => {
    expect run_command("nowhere") == CommandResult {
      exit_code: 2,
      stderr: "papas: \"nowhere/varieties.csv\": no such file or folder\n",
    }

    write_file("zones.csv", "zone,plot\nFrost,Lima\n")
    expect run_command(".") == CommandResult {
      exit_code: 2,
      stderr: "papas: zones.csv: there's no plot \"Lima\", on line 2\n",
    }
  })
}

test "a season with no varieties" with scenarios {
  with_example(() => {
    write_file("varieties.csv", variety_columns)
    write_file("permissions.csv", "variety,community")
    expect run_command(".").stdout.contains("No variety is still exposed.\n")
  })
}

test "plots that are in no zone are named" with scenarios {
  with_example(() => {
    write_file("zones.csv", "zone,plot\nFrost,Hatun Pampa\nFrost,Qocha Pata\nFrost,Wayq'o\n")
    expect run_command(".").stdout.contains("so they count as safe: Mayu Pata, Inti Moqo\n")
  })
}

test "untidy sheets give the same report as tidy ones" with scenarios {
  season = exchanges.with_four_full_plots()
  untidy = Sheets {
    ..season.sheets(),
    permissions: "community,variety\nAMARU,puka\nsacaca,Puka\nAmaru,YANA\nSacaca, Yana\nAmaru,Puka\n",
    zones: "\u{feff}Plot, Zone,Notes\r\nP1,Frost,\"bad in June, again\"\r\n,,\r\n p3 ,FROST,\r\n"
      + "P2,Blight,\r\nP4,blight,\r\nP1,Frost,\r\n",
  }

  expect report_on(untidy) == season.report()
}

test "a zone with an unknown plot is refused, though its other rows are right" with scenarios {
  season = Season {
    varieties: [variety("Puka", stock: 8)],
    plots: [plot("P1", capacity: 9), plot("P2", capacity: 9)],
  }

  expect run_on(Sheets { ..season.sheets(), zones: "zone,plot\nFrost,P1\nFrost,P9\n" })
    == CommandResult {
      exit_code: 2,
      stderr: "papas: zones.csv: there's no plot \"P9\", on line 3\n",
    }
}
