// These tests run the real main, and the real Python, on a simulated machine. This file has the
// example and the command line, and end_to_end/ has a file for each group of rules.
import server/scenarios { CommandResult, read_file, run_command, write_file }
import ./fixtures { allotment_of }
import ./old_module { OldModule }

const example = embed "../example/"
pub const example_report: [u8] = embed "../test/example.out"

pub fn with_files(files: [(Str, [u8])], scene: fn()) {
  scenarios.run(main, autostart: false, files: files, scene)
}

pub fn with_example(scene: fn()) { with_files(example, scene) }

test "the example" with scenarios {
  with_example(() => {
    expect run_command(".") == CommandResult { stdout: example_report.utf8_lossy() }
  })
}

test "README.md's example of a new permission, and of --resize" with scenarios {
  with_example(() => {
    permissions = read_file("permissions.csv") else panic("the example has permissions")
    write_file("permissions.csv", "{permissions}Yana Suytu,Paru Paru\n")
    expect run_command(".").stdout.contains("(exposed to any zone)         5         4\n")

    resized = run_command(". --resize 3").stdout
    expect resized.contains("(exposed to any zone)         5         2\n")
    expect resized.contains("""
      Planting list for Paru Paru
        Inti Moqo: 10 of 10 tubers
          Qachun Waqachi  4  (old plan: 10 in Mayu Pata)
          Yana Suytu      6  (old plan: Qocha Pata)
      """)
    expect resized.ends_with("Tubers planted: 69 in the old plan, 63 in the new\n")
  })
}

test "an old plan that breaks a rule gives no plan" with scenarios {
  // Puma Maki isn't permitted in Inti Moqo's community.
  unplanted = [22, 18, 13, 3].map(stock => allotment_of([], stock))
  OldModule.place.answer_next([allotment_of([(4, 10)], 14)] + unplanted)
  with_example(() => {
    expect run_command(".") == CommandResult {
      exit_code: 1,
      stderr: "papas: the old module's plan can't be used: it sends a variety to a community without permission\n",
    }
  })
}

test "--resize needs a whole number of at least 1" with scenarios {
  value = each("0", "-3", "2.5", "1e3", "many", "")
  with_example(() => {
    outcome = run_command(". --resize={value}")
    expect outcome.exit_code == 2 and outcome.stdout == ""
    expect outcome.stderr.contains("--resize")
      and outcome.stderr.contains("a whole number of at least 1")
  })
}

test "--resize takes a number of any size" with scenarios {
  with_example(() => {
    expect run_command("--resize 1{"0".repeat(40)} .") == CommandResult {
      stdout: "{example_report.utf8_lossy()}\nTubers planted: 69 in the old plan, 69 in the new\n",
    }
  })
}
