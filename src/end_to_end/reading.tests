// What the command makes of sheets that are missing, mistaken or untidy.
import server/scenarios { CommandResult, run_command, write_file }
import ../main { with_example }
import ./seasons { variety_columns }

test "a missing or mistaken sheet gives no plan" with scenarios {
  with_example(() => {
    expect run_command("nowhere") == CommandResult {
      exit_code: 2,
      stderr: "papas: \"nowhere/varieties.csv\": no such file or folder\n",
    }

    write_file("zones.csv", "zone,plot\nFrost,Lima\n")
    expect run_command(".") == CommandResult {
      exit_code: 2,
      stderr: "papas: zones.csv: there's no plot \"Lima\", on line 2\n",
    }
  })
}

test "a season with no varieties" with scenarios {
  with_example(() => {
    write_file("varieties.csv", variety_columns)
    write_file("permissions.csv", "variety,community")
    expect run_command(".").stdout.contains("No variety is still exposed.\n")
  })
}

test "plots that are in no zone are named" with scenarios {
  with_example(() => {
    write_file("zones.csv", "zone,plot\nFrost,Hatun Pampa\nFrost,Qocha Pata\nFrost,Wayq'o\n")
    expect run_command(".").stdout.contains("so they count as safe: Mayu Pata, Inti Moqo\n")
  })
}
