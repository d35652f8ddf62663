// Lays out what the command prints.
import unicode { Align }
import ./exposure
import ./obstacles { Obstacle, Sizing }
import ./plan { Plan, Planting }
import ./land { Land }
import ./resize_rules
import ./spelling
import ./spread
import ./survey { Plot, Positive }

type Row = List<Text>

// `min_copy` is the fewest tubers worth planting as a copy, or none if the plan wasn't resized.
pub fn render(nearest: Plan, plan: Plan, min_copy: Positive? = none) -> Text {
  // The plan whose lists are printed is never the worse of the two.
  proved require if min_copy is some(tubers) {
    resize_rules.keeps_the_rules(nearest, plan, tubers) and exposure.raises_no_count(nearest, plan)
  } else {
    spread.harms_no_variety(nearest, plan)
  }

  var sections: List<Text> = [zone_losses(nearest, plan), still_exposed(plan, min_copy)]
  sections.append(planting_lists(nearest, plan))
  sections.push(stock(plan))
  if min_copy is not none { sections.push(totals(nearest, plan)) }
  sections.join("\n")
}

fn zone_losses(nearest: Plan, plan: Plan) -> Text {
  var rows: List<Row> = [["Zone lost", "Old plan", "New plan"]]
  for zone, name in plan.survey.zones {
    rows.push([name, "{exposure.losses(nearest, zone)}", "{exposure.losses(plan, zone)}"])
  }

  rows.push([
    "(exposed to any zone)",
    "{exposure.total_exposed(nearest)}",
    "{exposure.total_exposed(plan)}",
  ])
  section("Varieties that one zone's loss would wipe out", rows, [:left, :right, :right])
    + unzoned_warning(plan)
    + look_alike_warnings(plan.survey.zones)
}

fn unzoned_warning(plan: Plan) -> Text {
  names = plan.survey.plots.filter(plot => plot.zones.is_empty()).map(plot => plot.name)
  if names.is_empty() { return "" }
  "  These plots are in no zone, so they count as safe: {names.join(", ")}\n"
}

// No other sheet lists the zones, so a mistyped name makes a new one, and can hide a threat.
fn look_alike_warnings(zones: [Text]) -> Text {
  var warnings = ""
  for _, alike in zones.group_by(zone => spelling.outline(zone)) {
    if alike.size == 1 { continue }
    names = alike.map(zone => "\"{zone}\"").join(" and ")
    warnings.add("  These zones have nearly the same name, but were tested apart: {names}\n")
  }

  warnings
}

fn still_exposed(plan: Plan, min_copy: Positive?) -> Text {
  sizing: Sizing = if min_copy is some(tubers) {
    :resized(Land.new(plan, tubers))
  } else {
    :whole_copies
  }

  var rows = List<Row>()
  for id, variety in plan.survey.varieties {
    plantings = plan.allotments[id].plantings
    if plantings.is_empty() {
      rows.push([
        variety.name,
        "(not planted)",
        explain(obstacles.why_unplanted(plan, id, sizing), "for it"),
      ])
    }

    for zone in exposure.threats(plantings, plan.survey.plots) {
      why = explain(obstacles.why_confined(plan, id, zone, sizing), "for a safe copy")
      rows.push([variety.name, plan.survey.zones[zone], why])
    }
  }

  if rows.is_empty() {
    "No variety is still exposed.\n"
  } else {
    section("Varieties still exposed", rows, [])
  }
}

fn explain(obstacle: Obstacle, purpose: Str) -> Text {
  match obstacle {
    :no_seed => "there's no seed beyond the reserve"
    :one_tuber => "there's only one tuber to plant"
    :one_copy_asked => "only one copy was asked for"
    :too_little_seed => "there's too little seed for a second copy"
    :no_suitable_plot => "there's no plot at the right altitude {purpose}"
    :needs_permission(communities) => "needs permission for {communities.join(" or ")}"
    :no_room => "no room was found {purpose}"
    :other_zone(plot) => "moving a copy to {plot} would expose it to another zone"
    :spare_seed(plot) => "some of its spare seed would now fit in {plot}"
    :raises_count(plot) =>
      "planting it in {plot} would raise the number that one zone's loss would wipe out"
  }
}

// Returns a section for each community, with its plots in the order of the sheet.
fn planting_lists(nearest: Plan, plan: Plan) -> List<Text> {
  survey = plan.survey
  var rows_by_plot = List.filled(survey.plots.size, List<Row>())
  for id, allotment in plan.allotments {
    for index, planting in allotment.plantings {
      var row: Row = [survey.varieties[id].name, "{planting.tubers}"]
      before = nearest.allotments[id].plantings.get(index)
      if change_note(before, planting, survey.plots) is some(note) { row.push(note) }
      rows_by_plot[planting.plot].push(row)
    }
  }

  var lists = Map<Text, Text>()
  for id, plot in survey.plots {
    title = "{plot.name}: {plan.loads[id]} of {plot.capacity} tubers"
    lists.get_or_insert(plot.community, "").add(section(title, rows_by_plot[id], [:left, :right]))
  }

  lists.map((community, list) => "Planting list for {community}\n{indented(list)}")
}

fn change_note(old_copy: Planting?, after: Planting, plots: [Plot]) -> Text? {
  before = old_copy else return "(new copy)"
  old_plot = plots[before.plot].name
  if after.tubers != before.tubers { return "(old plan: {before.tubers} in {old_plot})" }
  if after.plot != before.plot { return "(old plan: {old_plot})" }
  none
}

fn stock(plan: Plan) -> Text {
  var rows: List<Row> = [["Variety", "Copies", "Planted", "Reserved", "Stock"]]
  for id, variety in plan.survey.varieties {
    allotment = plan.allotments[id]
    rows.push([
      variety.name,
      "{allotment.plantings.size} of {variety.copies}",
      "{allotment.planted()}",
      "{allotment.reserved}",
      "{variety.stock}",
    ])
  }

  section("Seed stock", rows, [:left, :right, :right, :right, :right])
}

fn totals(nearest: Plan, plan: Plan) -> Text {
  "Tubers planted: {total_planted(nearest)} in the old plan, {total_planted(plan)} in the new\n"
}

// Each plot's load fits in an Int, but their sum may not.
fn total_planted(plan: Plan) -> i128 { plan.loads.sum(load => i128(load)) }

fn section(title: Str, rows: [Row], alignments: [Align]) -> Text {
  "{title}\n{indented(unicode.format_table(rows, alignments))}"
}

fn indented(text: Str) -> Text { text.lines().map(line => "  {line}\n").join("") }
