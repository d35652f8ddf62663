// These tests run the real main, and the real Python, on a simulated machine.
import server/scenarios { CommandResult, run_command, write_file }
import ./fixtures { allotment_of }
import ./old_module { OldModule }

const example = embed "../example/"
pub const example_report: [u8] = embed "../test/example.out"

pub fn with_files(files: [(Str, [u8])], scene: fn()) {
  scenarios.run(main, autostart: false, files: files, scene)
}

pub fn with_example(scene: fn()) { with_files(example, scene) }

test "the example" with scenarios {
  with_example(() => {
    expect run_command(".") == CommandResult { stdout: example_report.utf8_lossy() }
  })
}

test "a missing or mistaken sheet gives no plan" with scenarios {
  with_example(() => {
    expect run_command("nowhere") == CommandResult {
      exit_code: 2,
      stderr: "papas: \"nowhere/varieties.csv\": no such file or folder\n",
    }

    write_file("zones.csv", "zone,plot\nFrost,Lima\n")
    expect run_command(".") == CommandResult {
      exit_code: 2,
      stderr: "papas: zones.csv: there's no plot \"Lima\", on line 2\n",
    }
  })
}

test "plots that are in no zone are named" with scenarios {
  with_example(() => {
    write_file("zones.csv", "zone,plot\nFrost,Hatun Pampa\nFrost,Qocha Pata\nFrost,Wayq'o\n")
    expect run_command(".").stdout.contains("so they count as safe: Mayu Pata, Inti Moqo\n")
  })
}

const variety_columns = "variety,stock,reserve,copies,min_altitude,max_altitude,latitude,longitude"

test "a variety with no permission stays in reserve, and is listed as exposed" with scenarios {
  with_example(() => {
    write_file(
      "varieties.csv",
      "{variety_columns}\nPuka,9,1,2,3700,3900,0,0\nYana,9,1,1,3750,3750,0,0\n",
    )
    write_file("permissions.csv", "variety,community\nYana,Sacaca\n")
    lines = run_command(".").stdout.lines().map(line => line.words().list().join(" "))
    expect lines.has("Puka (not planted) needs permission for Sacaca or Paru Paru")
    expect lines.has("Puka 0 of 2 0 9 9")
    expect lines.has("Yana River blight only one copy was asked for")
  })
}

test "a season with no varieties" with scenarios {
  with_example(() => {
    write_file("varieties.csv", variety_columns)
    write_file("permissions.csv", "variety,community")
    expect run_command(".").stdout.contains("No variety is still exposed.\n")
  })
}

test "an old plan that breaks a rule gives no plan" with scenarios {
  // Puma Maki isn't permitted in Inti Moqo's community.
  unplanted = [22, 18, 13, 3].map(stock => allotment_of([], stock))
  OldModule.place.answer_next([allotment_of([(4, 10)], 14)] + unplanted)
  with_example(() => {
    expect run_command(".") == CommandResult {
      exit_code: 1,
      stderr: "papas: the old module's plan can't be used: it sends a variety to a community without permission\n",
    }
  })
}

test "--resize needs a whole number of at least 1" with scenarios {
  value = each("0", "-3", "2.5", "1e3", "many", "")
  with_example(() => {
    outcome = run_command(". --resize={value}")
    expect outcome.exit_code == 2 and outcome.stdout == ""
    expect outcome.stderr.contains("--resize")
      and outcome.stderr.contains("a whole number of at least 1")
  })
}

test "--resize takes a number of any size" with scenarios {
  with_example(() => {
    expect run_command("--resize 1{"0".repeat(40)} .") == CommandResult {
      stdout: "{example_report.utf8_lossy()}\nTubers planted: 69 in the old plan, 69 in the new\n",
    }
  })
}
