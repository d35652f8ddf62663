// Lays out what the command prints.
import unicode { Align }
import ./plan { Plan }

type Row = List<Text>

pub fn render(plan: Plan) -> Text { (planting_lists(plan) + [stock(plan)]).join("\n") }

// Returns a section for each community, with its plots in the order of the sheet.
fn planting_lists(plan: Plan) -> List<Text> {
  survey = plan.survey
  var rows_by_plot = List.filled(survey.plots.size, List<Row>())
  for id, allotment in plan.allotments {
    for planting in allotment.plantings {
      rows_by_plot[planting.plot].push([survey.varieties[id].name, "{planting.tubers}"])
    }
  }

  var lists = Map<Text, Text>()
  for id, plot in survey.plots {
    title = "{plot.name}: {plan.loads[id]} of {plot.capacity} tubers"
    lists.get_or_insert(plot.community, "").add(section(title, rows_by_plot[id], [:left, :right]))
  }

  lists.map((community, list) => "Planting list for {community}\n{indented(list)}")
}

fn stock(plan: Plan) -> Text {
  var rows: List<Row> = [["Variety", "Copies", "Planted", "Reserved", "Stock"]]
  for id, variety in plan.survey.varieties {
    allotment = plan.allotments[id]
    rows.push([
      variety.name,
      "{allotment.plantings.size} of {variety.copies}",
      "{allotment.planted()}",
      "{allotment.reserved}",
      "{variety.stock}",
    ])
  }

  section("Seed stock", rows, [:left, :right, :right, :right, :right])
}

fn section(title: Str, rows: [Row], alignments: [Align]) -> Text {
  "{title}\n{indented(unicode.format_table(rows, alignments))}"
}

fn indented(text: Str) -> Text { text.lines().map(line => "  {line}\n").join("") }
