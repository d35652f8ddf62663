// Short ways to write small surveys and plans.
import ./plan { Allotment, Plan, Planting }
import ./survey { Plot, PlotId, Positive, Survey, Variety, ZoneId }

pub const frost: ZoneId = 0
pub const blight: ZoneId = 1
pub const hail: ZoneId = 2

pub fn variety_of(stock: Size) -> Variety {
  Variety {
    name: "Puka",
    stock,
    reserve: 0,
    copies: 2,
    min_altitude: 3800,
    max_altitude: 4200,
    location: (0.0, 0.0),
    permitted: Set.of(["Amaru"]),
  }
}

pub fn plot_of(
  capacity: Size,
  zones: [ZoneId] = [],
  community: Str = "Amaru",
  altitude: Int = 4000,
) -> Plot {
  Plot { name: "Pampa", community, altitude, capacity, location: (0.0, 0.0), zones }
}

pub fn allotment_of(plantings: [(PlotId, Positive)], reserved: Size = 0) -> Allotment {
  Allotment { plantings: plantings.map(((plot, tubers)) => Planting { plot, tubers }), reserved }
}

// Returns a plan in which each variety's stock is just what it's allotted.
pub fn plan_of(plots: [Plot], allotments: [Allotment]) -> Plan {
  varieties = allotments.map(allotment => variety_of(allotment.planted() + allotment.reserved))
  var suitable = Set<PlotId>()
  for id, plot in plots {
    if plot.altitude == 4000 { suitable.add(id) }
  }

  survey = Survey { varieties, plots, zones: ["Frost", "Blight", "Hail"] }
  Plan.checked(survey, List.filled(varieties.size, suitable), allotments)
}
