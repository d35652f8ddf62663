// Short ways to write small surveys and plans.
import ./plan { Allotment, Planting }
import ./survey { Plot, PlotId, Positive, Variety, ZoneId }

pub fn variety_of(stock: Size) -> Variety {
  Variety {
    name: "Puka",
    stock,
    reserve: 0,
    copies: 2,
    min_altitude: 3800,
    max_altitude: 4200,
    location: (0.0, 0.0),
    permitted: Set.of(["Amaru"]),
  }
}

pub fn plot_of(
  capacity: Size,
  zones: [ZoneId] = [],
  community: Str = "Amaru",
  altitude: Int = 4000,
) -> Plot {
  Plot { name: "Pampa", community, altitude, capacity, location: (0.0, 0.0), zones }
}

pub fn allotment_of(plantings: [(PlotId, Positive)], reserved: Size = 0) -> Allotment {
  Allotment { plantings: plantings.map(((plot, tubers)) => Planting { plot, tubers }), reserved }
}
