import ./fixtures { allotment_of, plan_of, plot_of }
import ./survey { Survey }

// Each row has names that one zone might be given by mistake, and that aren't matched when the
// sheets are read.
const near_names: List<List<Text>> = [
  ["Río alto", "Rio alto", "RIO-ALTO", "Ríoalto", "Río alto.", "(Rìo) alto"],
  ["Wayq'o", "Wayqo", "Wayq o"],
  ["Ñawin 1", "Nawin 1", "N\u{303}awin1", "Ñawin #1"],
  ["Ñawin 2", "nawin_2"],
  ["Río bajo"],
]

test "the warnings name just the zones that may be one" (picks: [(u8, u8); 5]) {
  var zones = List<Text>(), meant = Map<Int, List<Text>>()
  for (row, column) in picks {
    family = Int(row) % near_names.size
    name = near_names[family][Int(column) % near_names[family].size]
    zones.push_unique(name)
    meant.get_or_insert(family, []).push_unique("\"{name}\"")
  }

  plan = Plan.checked(Survey { varieties: [], plots: [plot_of(1, [0])], zones }, [], [])
  report = render(plan, plan)
  warned: List<Text> = report.lines().filter_map(line => {
    line.strip_prefix("  These zones have nearly the same name, but were tested apart: ")
      .map(names => "{names}")
  })

  expect warned == meant.values().filter(names => names.size > 1).map(names => names.join(" and "))
}

test "the tubers planted may add up to more than an Int holds" {
  most = Size.largest()
  plan = plan_of(
    List.filled(128, plot_of(most)),
    List.filled_by(128, plot => allotment_of([(plot, most)])),
  )
  expect render(plan, plan, min_copy: 1).ends_with(
    "\n\nTubers planted: 9223372036854775808 in the old plan, 9223372036854775808 in the new\n"
  )
}
