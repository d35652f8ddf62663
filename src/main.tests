// These tests run the real main, and the real Python, on a simulated machine.
import server/scenarios { CommandResult, run_command, write_file }

const example = embed "../example/"
const example_report: [u8] = embed "../test/example.out"

fn with_example(scene: fn()) { scenarios.run(main, autostart: false, files: example, scene) }

test "the example" with scenarios {
  with_example(() => {
    expect run_command(".") == CommandResult { stdout: example_report.utf8_lossy() }
  })
}

test "a missing or mistaken sheet gives no plan" with scenarios {
  with_example(() => {
    expect run_command("nowhere") == CommandResult {
      exit_code: 2,
      stderr: "papas: \"nowhere/varieties.csv\": no such file or folder\n",
    }

    write_file("zones.csv", "zone,plot\nFrost,Lima\n")
    expect run_command(".") == CommandResult {
      exit_code: 2,
      stderr: "papas: zones.csv: there's no plot \"Lima\", on line 2\n",
    }
  })
}

test "plots that are in no zone are named" with scenarios {
  with_example(() => {
    write_file("zones.csv", "zone,plot\nFrost,Hatun Pampa\nFrost,Qocha Pata\nFrost,Wayq'o\n")
    expect run_command(".").stdout.contains("so they count as safe: Mayu Pata, Inti Moqo\n")
  })
}
