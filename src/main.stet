// papas FOLDER [--resize N]
//
// Reads the growers' sheets from FOLDER, and prints where to plant each variety.
import cli
import io
import system
import ./old_module
import ./report
import ./resize
import ./sheets { Sheet, Sheets }
import ./spread
import ./survey { Positive }

// Spreads seed potatoes across hazard zones, and prints the planting lists.
data Options {
  folder: cli.File,   // has varieties.csv, plots.csv, permissions.csv and zones.csv
  resize: CopySize?,  // resize copies too, where N is the fewest tubers worth planting as one
}

Options is cli.Cli { folder as "FOLDER", resize as "--resize N" }

data CopySize { tubers: Positive }

CopySize is Shown {
  fn text(self) -> Text { "{@tubers}" }
}

CopySize is FromText {
  misfit = "must be a whole number of at least 1"

  // No stock is above the largest Size, so any larger number gives the same plan as that does.
  fn read(text: Str) -> CopySize? {
    CopySize { tubers: try Positive.of(try text.bytes.parse_size_clamped()) }
  }
}

const bad_old_plan: u8 = 1
const bad_input: u8 = 2
const lost_output: u8 = 3

fn read_sheet(folder: Path, sheet: Sheet) -> Text { io.read_text("{folder}/{sheet.file}") }

fn read_sheets(folder: Path) -> Sheets {
  Sheets {
    varieties: read_sheet(folder, :varieties),
    plots: read_sheet(folder, :plots),
    permissions: read_sheet(folder, :permissions),
    zones: read_sheet(folder, :zones),
  }
}

fn complain(exit_code: u8, message: Str) -> u8 {
  io.report(exit_code, "papas: {system.unquoted_line(message)}")
}

fn main() -> u8 {
  options = cli.read<Options>("papas") catch e { return cli.report(e) }
  texts = read_sheets(options.folder.path()) catch e { return complain(bad_input, "{e}") }
  survey = texts.parse() catch e { return complain(bad_input, "{e.sheet.file}: {e.message}") }
  nearest = old_module.nearest_plan(survey) catch rule {
    return complain(bad_old_plan, "the old module's plan can't be used: {rule.message}")
  }

  min_copy = options.resize?.tubers
  var plan = spread.across_zones(nearest)
  if min_copy is some(tubers) { resize.rescue_plant_and_top_up(edit plan, nearest, tubers) }
  io.write_stdout(report.render(nearest, plan, min_copy)) catch e {
    return complain(lost_output, "the output is incomplete: {e}")
  }

  0
}
