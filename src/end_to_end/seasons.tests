// A short way to write a season's sheets, and to run the command on them. A test gives only the
// facts that it's about. Unless it says otherwise, every variety asks for two copies, and is
// permitted and suitable everywhere.
import server/scenarios { CommandResult, run_command, write_file }
import ../main
import ../sheets { Sheets }

pub const variety_columns =
  "variety,stock,reserve,copies,min_altitude,max_altitude,latitude,longitude"

// The plots are listed nearest first, which is the order in which the old module fills them.
pub data Season { varieties: List<Variety>, plots: List<Plot> }

pub data Variety {
  name: Text,
  stock: Int,
  reserve: Int,
  copies: Int,
  altitudes: (Int, Int),
  only_in: List<Text>?,  // the communities that are permitted, if not all are
}

pub data Plot { name: Text, capacity: Int, zones: List<Text>, community: Text, altitude: Int }

pub fn variety(
  name: Str,
  stock: Int,
  reserve: Int = 0,
  copies: Int = 2,
  altitudes: (Int, Int) = (3600, 4300),
  only_in: List<Text>? = none,
) -> Variety {
  Variety { name, stock, reserve, copies, altitudes, only_in }
}

pub fn plot(
  name: Str,
  capacity: Int,
  zones: List<Text> = [],
  community: Str = "Amaru",
  altitude: Int = 3900,
) -> Plot {
  Plot { name, capacity, zones, community, altitude }
}

pub fn Season.sheets(self) -> Sheets {
  var sheets = Sheets {
    varieties: "{variety_columns}\n",
    plots: "plot,community,altitude,capacity,latitude,longitude\n",
    permissions: "variety,community\n",
    zones: "zone,plot\n",
  }

  var communities = List<Text>()
  for at, Plot { name, capacity, zones, community, altitude } in @plots {
    sheets.plots.add("{name},{community},{altitude},{capacity},-13.{41 + at},-71.8\n")
    for zone in zones { sheets.zones.add("{zone},{name}\n") }
    communities.push_unique(community)
  }

  for Variety { name, stock, reserve, copies, altitudes: (low, high), only_in } in @varieties {
    sheets.varieties.add("{name},{stock},{reserve},{copies},{low},{high},-13.4,-71.8\n")
    for community in (only_in else communities) { sheets.permissions.add("{name},{community}\n") }
  }

  sheets
}

pub fn Season.report(self, resize: Int? = none) -> Text { report_on(@sheets(), resize) }

// Expects the command to succeed, and returns what it prints, without the last newline.
pub fn report_on(sheets: Sheets, resize: Int? = none) -> Text {
  outcome = run_on(sheets, if resize is some(tubers) { "--resize {tubers}" } else { "" })
  expect outcome.exit_code == 0 and outcome.stderr == "" and outcome.stdout.ends_with("\n")
  outcome.stdout.trim_suffix("\n")
}

pub fn run_on(sheets: Sheets, options: Str = "") -> CommandResult {
  var outcome: CommandResult? = none
  main.with_files([], () => {
    write_file("season/varieties.csv", sheets.varieties)
    write_file("season/plots.csv", sheets.plots)
    write_file("season/permissions.csv", sheets.permissions)
    write_file("season/zones.csv", sheets.zones)
    outcome = run_command("season {options}")
  })

  outcome else panic("the scene ran")
}
